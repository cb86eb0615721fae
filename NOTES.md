# Notes

## Rules that must always hold

1. We're charged for every host that a product could run on, and for no other. Nothing can run on a host that's off, so we're never charged for one, and no workload is ever on one.
2. A host's cores are charged once for each product, however many installations can reach it.
3. Only the kinds of link that a contract counts are followed.
4. A link's preview shows the bill that we'd get by adding the link, and saves nothing.
5. If we follow a suggestion, the bill falls by exactly what it said, to the cent.
6. No write or suggestion leaves a workload without its required recovery site.
7. A suggested move onto a required recovery site always says so.
8. Platform teams can't change a contract, finance staff can't change the infrastructure, and only an admin can see or change the accounts.
9. Once an account has been deleted or given a new token, nothing more is saved with its old token.
10. After a restore by README.md's steps, no account's earlier token works.
11. A workload's recovery site, a host's cluster and a host's being off are only changed by a request that says so, or that deletes that record. That's so even when two people write to the record at once.
12. Switching a host off and then on again leaves the bill and every record as they were.
13. A refused write changes nothing.
14. No write is saved while a condition that was sent with it is ignored. Only the headers `If-Match`, `If-None-Match` and `If-Unmodified-Since` are conditions.
15. A plan is saved whole or not at all, and no report shows part of one. Once saved, it leaves exactly the bill that we agreed to, even if someone else is writing at that moment.
16. A plan's preview gives exactly the figures, or the 409, that applying it to the same records with the right total would give.
17. No plan gets around a rule that holds for single writes.

## Other rules

### Records

- A name is 1 to 100 lower-case letters, digits, dots, dashes or underscores, and doesn't begin with a dot. A path with any other name gets 404. A host and a cluster may share a name.
- A link's two ends have to differ. Several links may join the same places, and cutting one of those may then save nothing.
- A link to or from a host that's off can be saved or previewed. It carries nothing until the host is on.
- A contract is one product at one price for each core. There are no core factors, minimums, currencies or periods. A price with a fraction of a cent is refused, not rounded.
- A product needs a contract before it can be installed.

### Recovery sites

- A workload has its recovery site if the site has a host that's on, it runs outside the site, and one recovery link leads straight from its host or cluster to all of the site. A chain of links doesn't count, since a stop on the way can be down too.
- So a site can't be a cold standby. All but one of its hosts can be off, but not the last, even if it's empty.
- A site that's a cluster has to have a link to the cluster itself. A link to each of its hosts won't do.

### Bills and suggestions

- Sharing a cluster is a kind of link, called `cluster`. A contract that doesn't count it treats a workload as pinned to its host, but still pays for the whole cluster if counted links lead back into it through hosts that are on.
- A link from a cluster can be taken from any of its hosts, and a link to a cluster reaches all of them that are on. Moves of different kinds chain, as long as the contract counts each.
- A recovery link that a contract counts is charged whether or not the workload requires that site.
- A link's preview is of adding it, and not of replacing one. It ignores the quota on links.
- A cut removes both directions of a two-way link. Splitting a cluster is never suggested.
- Each workload gets at most one suggested move, to the cheapest host that's on and keeps its recovery site, whether or not a link leads there. It takes all of its products along.
- Ties go to cuts before moves, and then by name. So does the choice between equally cheap hosts.

### Requests

- The 400 for a write's condition, its query string or a DELETE's body comes after 401 and before 403. If there's a condition, the message names it, or the first in rule 14's order if there are several. A `?` with nothing after it is no query string. Reads, including both previews, ignore a query that they have no use for.
- A write that's under way when its token ends is either refused, or saved before the admin gets their reply. So one account's writes take turns. A read that's under way may still finish.
- Each record that a plan lists is a change, and needs its role, even if it's put just as it's saved. An empty list is no change.
- A plan's preview refuses `total_after`, as it would any field that it doesn't know.
- A read doesn't wait for a plan's lock, but a report can wait for a connection while many plans or writes are under way. A bill took 4.7 s behind 60 plans.
- A copy is healthy if its database has answered it in the last 10 s, so a shorter outage may not show. It asks every 2 s, and only for a read.
