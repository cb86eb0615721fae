# Notes

## Open questions about the spec

- **When does a workload have its recovery site?** The spec doesn't say. Here it takes one recovery
  link, straight from the workload's host or cluster to the whole site, and the workload has to run
  outside the site. A chain of links doesn't count, since a stop on the way can be down too. So that
  a site can't be named and then quietly go unprotected, a write that would leave a workload without
  its site is refused.
- **Is sharing a cluster a kind of link?** Here it is, and is called `cluster`. A contract that
  doesn't count it treats a workload as pinned to its host.
- **What does a contract cover?** One product, at one price for each core. There are no core
  factors, minimums, currencies or periods.
- **Which hosts can take a moved workload?** The spec gives no capacities, so any host that keeps
  its recovery site. That can be a move from 64 cores to a host of 1, or onto another workload's
  recovery site. The alternative is to record each workload's size, or hosts to leave out.
- **Are the limits high enough?** The spec gives none. A workload with 11 products is refused, as is
  a 101st contract, and what isn't recorded isn't on the bill.
- **How many people ask for suggestions at once?** Nothing rations them. With the quotas full, a
  dozen requests for 100 can all time out, though bills are still answered. The alternative is to
  run a few at a time and refuse the rest at once.

## Rules that must always hold

1. We're charged for every host that a product could run on, and for no other.
2. A host's cores are charged once for each product, however many installations can reach it.
3. Only the kinds of link that a contract counts are followed.
4. A preview shows the bill that we'd get by adding the link, and saves nothing.
5. If we follow a suggestion, the bill falls by exactly what it said, to the cent.
6. No suggestion takes away a workload's required recovery site.
7. Platform teams can't change a contract, and finance staff can't change the infrastructure.
8. No write leaves a workload without its required recovery site.
9. Only an admin can see or change the accounts.
10. Once an account has been deleted or given a new token, nothing more is saved with its old token.
11. A workload's recovery site, or a host's cluster, is only changed or removed by a request that says so, or that deletes that record. That's so even when two people write to the record at once.
12. A refused write changes nothing.

## Other rules

- A link from a cluster can be taken from any of its hosts, and a link to a cluster reaches all of them. Moves of different kinds chain, as long as the contract counts each.
- A contract that counts migration and not `cluster` still pays for a whole cluster if a link leads back into it.
- A recovery link that a contract counts is charged whether or not the workload requires that site.
- A cluster that's a required recovery site has to have a host, and a link to the cluster itself. A link to each of its hosts won't do.
- A product needs a contract before it can be installed. A price with a fraction of a cent is refused, not rounded.
- A name is 1 to 100 lower-case letters, digits, dots, dashes or underscores, and doesn't begin with a dot. A path with any other name gets 404. A host and a cluster may share a name.
- A link's two ends have to differ. Several links may join the same places, and cutting one of those may then save nothing.
- A cut removes both directions of a two-way link. Splitting a cluster is never suggested.
- Each workload gets at most one suggested move, to its cheapest host, whether or not a link leads there. It takes all of its products along.
- Ties go to cuts before moves, and then by name. So does the choice between equally cheap hosts.
- A preview is of adding a link, and not of replacing one. It ignores the quota on links.
- Amounts are JSON numbers with two places, so a client should read them as decimals.
- A write that's under way when its token ends is either refused, or saved before the admin gets their reply. So one account's writes take turns. A read that's under way may still finish.
