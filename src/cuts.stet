// Works out what cutting each link would save, for all links at once. These figures only rank the
// links, since each suggestion is priced again by the proved bill.
//
// Cutting a link frees the hosts that can't be reached without it, which are the ones that it
// *dominates*. So each product's graph has the search's stops, then a node for each link, and last
// a root that leads to the installations.
import graph { Graph }
import ./estate { Estate, Money, Place }
import ./reach { Arc }

// Returns a saving for each link.
pub fn savings(estate: Estate) -> List<Money> {
  arcs = usable_arcs(estate)
  first_link = reach.stop_count(estate)
  var saved = List<Money>.filled(estate.links.size, 0)
  for product, contract in estate.contracts {
    price: Money = contract.price_per_core
    cores = dominated_cores(estate, product_graph(estate, arcs, product))
    for link in 0..estate.links.size { saved[link] += price * cores[first_link + link] }
  }

  saved
}

// Both directions of a link share its node, so that they're cut together. That also leads from
// either end back to all of that end, as a trip there and back would. A link to a cluster with no
// host that's on allows no such trip, or any other, so it's left out.
fn usable_arcs(estate: Estate) -> List<Arc> {
  with_hosts = Set.of(estate.hosts.filter_map(host => if host.off { none } else { host.cluster }))
  reach.arcs_of(estate).filter(arc => {
    :link(at) = arc.via else return true
    has_host(estate.links[at].from, with_hosts) and has_host(estate.links[at].to, with_hosts)
  })
}

fn has_host(place: Place, clusters_with_hosts: Set<Size>) -> Bool {
  match place {
    :host(_) => true
    :cluster(cluster) => clusters_with_hosts.has(cluster)
  }
}

fn product_graph(estate: Estate, arcs: [Arc], product: Size) -> Graph {
  first_link = reach.stop_count(estate)
  root = first_link + estate.links.size
  var edges = List<(Int, Int)>()
  for workload in estate.workloads {
    if workload.products.has(product) { edges.push((root, workload.host)) }
  }

  for arc in arcs {
    if not arc.is_followed(estate, estate.contracts[product].counts) { continue }
    if arc.via is :link(link) {
      edges.push((arc.from, first_link + link))
      edges.push((first_link + link, arc.to))
    } else {
      edges.push((arc.from, arc.to))
    }
  }

  Graph.from_edges(root + 1, edges) else panic("each edge joins two of the graph's nodes")
}

// For each node, the cores of the hosts that the root can only reach through it.
fn dominated_cores(estate: Estate, routes: Graph) -> List<Int> {
  root = routes.node_count - 1
  dominators = routes.dominators(root)
  var cores = List.filled(routes.node_count, 0)
  for node in dominators.tree.postorder([root]) {
    if node < estate.hosts.size { cores[node] += estate.hosts[node].cores }
    if dominators.immediate_dominator(node) is some(parent) { cores[parent] += cores[node] }
  }

  cores
}
