// When a record says the same as its row. Each position has to lead to the name that the row has.
part of loading

spec fn is_host_of(estate: Estate, host: Host, row: HostRow) -> Bool {
  host.name == row.name and host.cores == row.cores and host.off == row.off and match host.cluster {
    none => row.cluster is none
    some(at) => row.cluster is some(name) and estate.is_named(:cluster(at), :cluster(name))
  }
}

spec fn is_place_of(estate: Estate, place: Place, host: Name?, cluster: Name?) -> Bool {
  if host is some(name) { return estate.is_named(place, :host(name)) }
  cluster is some(name) and estate.is_named(place, :cluster(name))
}

spec fn is_link_of(estate: Estate, link: Link, row: LinkRow) -> Bool {
  link.name == row.name
    and link.kind == row.kind
    and is_place_of(estate, link.from, row.from_host, row.from_cluster)
    and is_place_of(estate, link.to, row.to_host, row.to_cluster)
    and link.two_way == row.two_way
}

spec fn is_workload_of(estate: Estate, workload: Workload, row: WorkloadRow) -> Bool {
  workload.name == row.name
    and estate.is_named(:host(workload.host), :host(row.host))
    and workload.products.size == row.products.size
    and (every at, product in workload.products {
      estate.contracts.get(product) is some(contract) and contract.product == row.products[at]
    })
    and match workload.recovery_site {
      none => row.site_host is none and row.site_cluster is none
      some(site) => is_place_of(estate, site, row.site_host, row.site_cluster)
    }
}
