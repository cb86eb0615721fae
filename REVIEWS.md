# Reviews

## 2027-01-09, at cbe51bf

**No bug was found.**

### What was tried

All of it was through the routes of the release build, on Postgres 15.

- **Answers.** 17,000 drawn writes and plans, with hosts that are off, ties, free products and names such as `null`. Refusals, records, bills, previews and suggestions all matched a model written for this review.
- **Odd input.** Repeated, null and unknown fields, extreme numbers, odd paths and page markers, and callers with no token or a wrong one.
- **Callers at once.** 4,255 rounds of five writes or plans, on two copies. The accepted ones always fitted some order. In 241 more, a write waited for a plan that made it unsafe, and each was refused.
- **Restarts.** The server was killed at 25 moments during or just after a plan of 500 changes, and each plan was saved whole or not at all. Dropped database connections and an upgrade from the build before `off` lost nothing.
- **Size.** Chains, rings and meshes at the quotas, some with half of the hosts off. The slowest request alone was 7 s, for 100 suggestions. While an empty database was being filled, a plan of 400 workloads took up to 5 s, and a like one took 0.2 s afterward.

### For the owner to decide

Each of these was seen, and could hurt a user. The worst is first.

1. **Should an older build be stopped from serving?** It charges for hosts that are off, with no warning to the caller. With `prod-1` (8 cores) and `prod-2` (64, off) in one cluster at 100.00 a core, this build's bill is 800.00. The build at 130167a, on the same database, gave 7,200.00, and applied a plan at that total. It also starts afresh on that database, with only a line in its log, so a rollback would break rule 16. It isn't counted as a bug, since the wrong answer is the older build's.
2. **Should a suggested move have to fit?** A workload on a host of 64 cores was told to move to one of 1, to save 7,100.00. README.md warns of this, but the reply doesn't.
3. **Is any one host enough for a recovery site?** With `orders` on 64 cores, its site's 64-core host could be switched off, leaving only a host of 1. Switching that off too got 409, so a cold standby can't be recorded. That's the open question in NOTES.md.
4. **May a report wait for a plan?** NOTES.md says that reads don't, but they do once 14 plans or writes are under way on one copy. With every quota full, `GET /bill` took 0.2 s alone, 2.1 s behind 20 plans, and 9.6 s behind 60. Lists didn't wait. It isn't counted as a bug, since that's the server library's limit on connections.
5. **Should requests for suggestions be rationed?** With every quota full, 3 of 12 at once got 504. Of 24, 11 got 504 and 8 got 429. Bills and plans were still served.
6. **Should a plan notice a change that leaves its total alone?** A plan that puts `spare` with `"off":false` was previewed. Someone then switched `spare` off, and applying the plan switched it on again with 200. Rule 13 holds, since the total was the same.
