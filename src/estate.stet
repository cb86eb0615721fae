// Everything that a bill depends on, as one value. Records name each other by their positions.
import json { Json }
import sql { Row }
import ./places { PlaceName }

// Hosts that share a cluster are joined by the kind `cluster`, without a link being recorded.
pub type Kind = cluster | migration | recovery
pub Kind is Json
pub Kind is Row

pub type Cores = Int where 1 <= it <= 10_000
pub type Money = Decimal(2)
pub type Price = Money where 0 <= it <= 1_000_000

pub type Place = host(Size) | cluster(Size)

pub data Host { name: Text, cores: Cores, cluster: Size?, off: Bool = false }
pub data Link { name: Text, kind: Kind, from: Place, to: Place, two_way: Bool }
pub data Contract is Json, Row { product: Text, price_per_core: Price, counts: List<Kind> }

// A product is known by the position of its contract.
pub data Workload { name: Text, host: Size, products: List<Size>, recovery_site: Place? }

pub data Estate {
  clusters: List<Text>,
  hosts: List<Host>,
  links: List<Link>,
  contracts: List<Contract>,
  workloads: List<Workload>,
}
  where every host in hosts {
    if host.cluster is some(cluster) { cluster < clusters.size }
  },
    every link in links {
      link.from.is_among(hosts.size, clusters.size) and link.to.is_among(hosts.size, clusters.size)
    },
    every workload in workloads { workload.host < hosts.size }

pub fn Place.is_among(self, host_count: Size, cluster_count: Size) -> Bool {
  match self {
    :host(host) => host < host_count
    :cluster(cluster) => cluster < cluster_count
  }
}

pub spec fn Estate.is_named(self, place: Place, name: PlaceName) -> Bool {
  match place {
    :host(at) => name is :host(wanted) and at < @hosts.size and @hosts[at].name == wanted
    :cluster(at) => name is :cluster(wanted) and at < @clusters.size and @clusters[at] == wanted
  }
}

pub fn Estate.find_place(self, name: PlaceName) -> Place? {
  claim match result {
    some(place) => @is_named(place, name)
    none => every place: Place { not @is_named(place, name) }
  }

  match name {
    :host(wanted) => :host(try @hosts.find_where(host => host.name == wanted))
    :cluster(wanted) => :cluster(try @clusters.find_where(cluster => cluster == wanted))
  }
}
