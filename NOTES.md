# Notes

## Open questions about the spec

- **When does a workload have its recovery site?** The spec doesn't say. Here it takes one recovery
  link, straight from the workload's host or cluster to the whole site, and the workload has to run
  outside the site. A chain of links doesn't count, since a stop on the way can be down too. So that
  a site can't be named and then quietly go unprotected, a write that would leave a workload without
  its site is refused.
- **Is sharing a cluster a kind of link?** Here it is, and is called `cluster`. A contract that
  doesn't count it treats a workload as pinned to its host.
- **What does a contract cover?** One product, at one price for each core. There are no core
  factors, minimums, currencies or periods.
- **Which hosts can take a moved workload?** The spec gives no capacities, so any host that keeps
  its recovery site.

## Rules that must always hold

1. We're charged for every host that a product could run on, and for no other.
2. A host's cores are charged once for each product, however many installations can reach it.
3. Only the kinds of link that a contract counts are followed.
4. A preview shows the bill that we'd get by adding the link, and saves nothing.
5. If we follow a suggestion, the bill falls by exactly what it said, to the cent.
6. No suggestion takes away a workload's required recovery site.
7. Platform teams can't change a contract, and finance staff can't change the infrastructure.
