# Reviews

## 2027-01-09, at cbe51bf

**No bug was found.**

### What was tried

All of it was through the routes of the release build, on Postgres 15.

- **Answers.** 17,000 drawn writes and plans, with hosts that are off, ties, free products and names such as `null`. Refusals, records, bills, previews and suggestions all matched a model written for this review.
- **Odd input.** Repeated, null and unknown fields, extreme numbers, odd paths and page markers, and callers with no token or a wrong one.
- **Callers at once.** 4,255 rounds of five writes or plans, on two copies. The accepted ones always fitted some order. In 241 more, a write waited for a plan that made it unsafe, and each was refused.
- **Restarts.** The server was killed at 25 moments during or just after a plan of 500 changes, and each plan was saved whole or not at all. Dropped database connections and an upgrade from the build before `off` lost nothing.
- **Size.** Chains, rings and meshes at the quotas, some with half of the hosts off. The slowest request alone was 7 s, for 100 suggestions. While an empty database was being filled, a plan of 400 workloads took up to 5 s, and a like one took 0.2 s afterward.

### For the owner to decide

Each of these was seen, and could hurt a user. The worst is first.

1. **Should an older build be stopped from serving?** It charges for hosts that are off, with no warning to the caller. With `prod-1` (8 cores) and `prod-2` (64, off) in one cluster at 100.00 a core, this build's bill is 800.00. The build at 130167a, on the same database, gave 7,200.00, and applied a plan at that total. It also starts afresh on that database, with only a line in its log, so a rollback would break rule 16. It isn't counted as a bug, since the wrong answer is the older build's.
2. **Should a suggested move have to fit?** A workload on a host of 64 cores was told to move to one of 1, to save 7,100.00. README.md warns of this, but the reply doesn't.
3. **Is any one host enough for a recovery site?** With `orders` on 64 cores, its site's 64-core host could be switched off, leaving only a host of 1. Switching that off too got 409, so a cold standby can't be recorded. That's the open question in NOTES.md.
4. **May a report wait for a plan?** NOTES.md says that reads don't, but they do once 14 plans or writes are under way on one copy. With every quota full, `GET /bill` took 0.2 s alone, 2.1 s behind 20 plans, and 9.6 s behind 60. Lists didn't wait. It isn't counted as a bug, since that's the server library's limit on connections.
5. **Should requests for suggestions be rationed?** With every quota full, 3 of 12 at once got 504. Of 24, 11 got 504 and 8 got 429. Bills and plans were still served.
6. **Should a plan notice a change that leaves its total alone?** A plan that puts `spare` with `"off":false` was previewed. Someone then switched `spare` off, and applying the plan switched it on again with 200. Rule 13 holds, since the total was the same.

## 2027-01-09, a second review, at 8e5a248

**No bug was found.** This one looked where the review above didn't. It didn't check README.md's proved section again.

### What was tried

All of it was through the routes, on Postgres 15. Older builds were made by `stet build`, as was this one when timed against them. The rest used the release build.

- **Accounts.** Each role on others' routes and in mixed plans, two admins deleting each other, and six tokens issued for one account at once. One admin and one token were always left. An account that kept 30 plans under way was deleted in 5 s, and got only 401 afterward.
- **HTTP.** Chunked, cut-off, compressed, pipelined and deeply nested bodies, method overrides, and bodies on each side of 65,536 bytes. Nothing that should be refused was saved.
- **A failing database.** The connection was cut at each round trip of a plan, a PUT, a DELETE and a bill, 90 times in all. No write was half saved, and each that was cut at its commit said that it may have been done. A copy that was frozen during a plan held up another's write for 3 s.
- **Running it.** Four copies starting at once on an empty database, a dump and restore, and an upgrade from the first finished build, eb4c65d. Bills and the database's rules came through.
- **A bulk import.** 7,920 PUTs to a large estate, up to 16 at once, by one token and by many. All got 200, the slowest in 9 s. While a new database is being filled, plans of workloads take 2 to 5 s. `analyze` took one from 2.2 s to 0.7 s, which bears out stale statistics as the cause.
- **Size.** Five more shapes at the quotas, aimed at the search for suggestions, such as a chain in which no link can be cut. The slowest took 4 s. All 14,750 lines of a product's bill in those led back to the workload that they named.

### For the owner to decide

These are besides the six above. Each was seen, and the worst is first.

1. **Should a restore bring back ended tokens?** An admin was deleted after a `pg_dump`, and their token got 401. After `pg_restore`, it listed the accounts again. README.md doesn't say to delete such accounts again, or to give out new tokens. It isn't counted as a bug, since a restore undoes every later write.
2. **May a suggestion fill another workload's recovery site?** `wiki` requires the 4-core host `b-dr`. The only suggestion was to move `orders` there from 64 cores, to save 6,000.00. NOTES.md allows it, but the reply doesn't say that the host is a recovery site.
3. **Should the log say which record was changed?** A contract's PUT is logged as `PUT /contracts/:product caller sum:… on -`, and a plan with none of its changes. No history is kept, so a past price or bill can't be looked up.
4. **Should unread replies be limited?** With every quota full, a finance token sent the longest preview 60 times in about 20 s, and read no reply. The server grew by 50 MB for each, to 3.1 GB, and refused none. Bills were still served, and the memory came back when the connections closed.
5. **Should `/healthz` notice the database?** It still gave 200 after 12 s without one, while reports and lists got 503. So a load balancer would keep a copy that can't serve.
6. **Should an empty list of suggestions say that it only tried single changes?** Take the ticket's estate, with both links recorded twice and a second `bigdb` workload on `prod-1`. There were no suggestions, though a plan that cuts both links to `hop` saves 3,600.00 of 10,800.00. SPEC.md only asks for single changes.
7. **Is 6 to 14% too much for the ticket's "nothing is slower"?** With every host on, PUTs and plans of hosts and workloads are that much slower than at 130167a: about 0.5 ms for a PUT, and 40 to 100 ms for a plan of 500. Reports and writes to links were within 3%. The replies were the same, apart from `off`.
8. **Should a write refuse a condition that it ignores?** `PUT /hosts/tiny` with `If-None-Match: *`, or with an `If-Match` that fits nothing, replaced the saved host with 200. A query string is refused for a like reason.
