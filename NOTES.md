# Notes

## Open questions about the spec

- Does rule 19 cover more than the headers `If-Match`, `If-None-Match` and `If-Unmodified-Since`? For now it doesn't. A write ignores `If-Modified-Since` and `If-Range`, and any condition in a chunked body's trailer, since HTTP gives those no meaning on a write.

## Rules that must always hold

1. We're charged for every host that a product could run on, and for no other.
2. A host's cores are charged once for each product, however many installations can reach it.
3. Only the kinds of link that a contract counts are followed.
4. A link's preview shows the bill that we'd get by adding the link, and saves nothing.
5. If we follow a suggestion, the bill falls by exactly what it said, to the cent.
6. No suggestion takes away a workload's required recovery site.
7. Platform teams can't change a contract, and finance staff can't change the infrastructure.
8. No write leaves a workload without its required recovery site.
9. Only an admin can see or change the accounts.
10. Once an account has been deleted or given a new token, nothing more is saved with its old token.
11. A workload's recovery site, or a host's cluster, is only changed or removed by a request that says so, or that deletes that record. That's so even when two people write to the record at once.
12. A refused write changes nothing.
13. A plan is saved whole or not at all, and no report shows part of one. Once saved, it leaves exactly the bill that we agreed to, even if someone else is writing at that moment.
14. A plan's preview gives exactly the figures, or the 409, that applying it to the same records with the right total would give.
15. No plan gets around a rule that holds for single writes.
16. We're never charged for a host that's off, and no workload is ever on one.
17. Switching a host off and then on again leaves the bill and every record as they were.
18. After a restore by README.md's steps, no account's earlier token works.
19. No write is saved while a condition that was sent with it is ignored.
20. A suggested move onto a required recovery site always says so.

## Other rules

- A workload has its recovery site if the site has a host that's on, it runs outside the site, and one recovery link leads straight from its host or cluster to all of the site. A chain of links doesn't count, since a stop on the way can be down too.
- A required recovery site can't be a cold standby. Its last host that's on can't be switched off, even if it's empty.
- Sharing a cluster is a kind of link, called `cluster`. A contract that doesn't count it treats a workload as pinned to its host.
- A contract is one product at one price for each core. There are no core factors, minimums, currencies or periods.
- A suggested move takes no account of a host's capacity. It can go to any host that's on and keeps the workload's recovery site, including another workload's site.
- The limits in README.md are high enough, and a write that would pass one is refused.
- Suggestions aren't rationed, though many requests for them at once can all time out.
- A link from a cluster can be taken from any of its hosts, and a link to a cluster reaches all of them that are on. Moves of different kinds chain, as long as the contract counts each.
- A contract that counts migration and not `cluster` still pays for a whole cluster if a link leads back into it. The way back has to be through hosts that are on.
- A recovery link that a contract counts is charged whether or not the workload requires that site.
- A cluster that's a required recovery site has to have a link to the cluster itself. A link to each of its hosts won't do. All but one of its hosts can be off.
- A host is only switched on by a request that says so, even when two people write to it at once.
- Only builds from before hosts could be off are refused a database. An older build that knows of `off` still starts.
- A link to or from a host that's off can still be saved or previewed. It carries nothing until the host is on.
- A product needs a contract before it can be installed. A price with a fraction of a cent is refused, not rounded.
- A name is 1 to 100 lower-case letters, digits, dots, dashes or underscores, and doesn't begin with a dot. A path with any other name gets 404. A host and a cluster may share a name.
- A link's two ends have to differ. Several links may join the same places, and cutting one of those may then save nothing.
- A cut removes both directions of a two-way link. Splitting a cluster is never suggested.
- Each workload gets at most one suggested move, to its cheapest host, whether or not a link leads there. It takes all of its products along.
- Ties go to cuts before moves, and then by name. So does the choice between equally cheap hosts.
- A link's preview is of adding it, and not of replacing one. It ignores the quota on links.
- Amounts are JSON numbers with two places, so a client should read them as decimals.
- A write that's under way when its token ends is either refused, or saved before the admin gets their reply. So one account's writes take turns. A read that's under way may still finish.
- A write with a query string, or a DELETE with any body but none or `{}`, gets 400. That comes after 401 and before 403. A `?` with nothing after it is no query string. Reads, including both previews, ignore a query that they have no use for.
- A write with a condition gets 400 after 401 and before 403 too. The message names the header, or the first of `If-Match`, `If-None-Match` and `If-Unmodified-Since` if there are several.
- Only the estate at the end of a plan is judged, quotas included, so the order of its changes never matters.
- Each record that a plan lists is a change, and needs its role, even if it's put just as it's saved. An empty list is no change.
- A plan's preview refuses `total_after`, as it would any field that it doesn't know.
- While a plan is being applied, other plans and writes to the estate wait for it. Reads don't.
- A copy is healthy if its database has answered it in the last 10 s, so a shorter outage may not show. It asks every 2 s, and only for a read.
