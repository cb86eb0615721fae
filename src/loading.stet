// Reads the whole estate from the database, as it was at one moment.
import server/db { Db, Tx }
import server/http { SignedIn }
import ./access { User }
import ./clusters { ClusterRow }
import ./contracts { ContractRow }
import ./estate { Estate, Host, Link, Place, Workload }
import ./hosts { HostRow }
import ./links { LinkRow }
import ./names { Name }
import ./places { PlaceName }
import ./workloads { WorkloadRow }

part proofs/loading

// Each list is in order of name, which is what breaks ties later. No name is in a list twice, so a
// name in a reply means one record.
pub data Records {
  clusters: List<ClusterRow>,
  hosts: List<HostRow>,
  links: List<LinkRow>,
  contracts: List<ContractRow>,
  workloads: List<WorkloadRow>,
}
  where every at in 1..clusters.size { clusters[at - 1].name < clusters[at].name },
    every at in 1..hosts.size { hosts[at - 1].name < hosts[at].name },
    every at in 1..links.size { links[at - 1].name < links[at].name },
    every at in 1..contracts.size { contracts[at - 1].product < contracts[at].product },
    every at in 1..workloads.size { workloads[at - 1].name < workloads[at].name }

pub fn read_records(caller: SignedIn<User>) -> Records {
  // Tables that were read at different moments could give a bill that was never owed.
  claim db.snapshot.calls.size <= 1
  claim never uses Db except [db.snapshot, db.Tx.all]

  db.snapshot(tx => read_tables(caller, edit tx))
}

// Nobody else can change these records until the transaction ends. It has to be at read committed,
// or it would see them as they were before it waited for the lock.
pub fn lock_records(caller: SignedIn<User>, edit tx: Tx) -> Records {
  claim before read_tables(_, _) { access.lock_estate returned _ }

  access.lock_estate(edit tx)
  read_tables(caller, edit tx)
}

fn read_tables(caller: SignedIn<User>, edit tx: Tx) -> Records {
  Records {
    clusters: tx.all<ClusterRow>("select * from {access.clusters(caller)} order by name"),
    hosts: tx.all<HostRow>("select * from {access.hosts(caller)} order by name"),
    links: tx.all<LinkRow>("select * from {access.links(caller)} order by name"),
    contracts: tx.all<ContractRow>("select * from {access.contracts(caller)} order by product"),
    workloads: tx.all<WorkloadRow>("select * from {workloads.with_products(caller)} order by name"),
  }
}

type Positions { of_name: Map<Text, Size> }

fn Positions.new(names: [Text]) -> Positions {
  claim every name, at in result.of_name { at < names.size and names[at] == name }

  var of_name = Map<Text, Size>()
  for at, name in names { of_name[name] = at }
  Positions { of_name }
}

fn Positions.of(self, name: Str) -> Size {
  @of_name.get(name) else panic("a foreign key covers each name that a record has")
}

fn place_of(name: PlaceName, hosts: Positions, clusters: Positions) -> Place {
  match name {
    :host(host) => :host(hosts.of(host))
    :cluster(cluster) => :cluster(clusters.of(cluster))
  }
}

pub fn Records.estate(self) -> Estate {
  claim result.clusters.size == @clusters.size
    and every at, row in @clusters { result.clusters[at] == row.name }
  claim result.hosts.size == @hosts.size
    and every at, row in @hosts { is_host_of(result, result.hosts[at], row) }
  claim result.links.size == @links.size
    and every at, row in @links { is_link_of(result, result.links[at], row) }
  claim result.contracts == @contracts
  claim result.workloads.size == @workloads.size
    and every at, row in @workloads { is_workload_of(result, result.workloads[at], row) }

  cluster_names: List<Text> = @clusters.map(cluster => cluster.name)
  cluster_at = Positions(cluster_names)
  host_at = Positions(@hosts.map(host => host.name))
  product_at = Positions(@contracts.map(contract => contract.product))
  Estate {
    clusters: cluster_names,
    hosts: @hosts.map(host => Host {
      name: host.name,
      cores: host.cores,
      cluster: host.cluster.map(name => cluster_at.of(name)),
      off: host.off,
    }),
    links: @links.map(row => {
      link = row.link()
      Link {
        name: link.name,
        kind: link.kind,
        from: place_of(link.from, host_at, cluster_at),
        to: place_of(link.to, host_at, cluster_at),
        two_way: link.two_way,
      }
    }),
    contracts: @contracts,
    workloads: @workloads.map(row => Workload {
      name: row.name,
      host: host_at.of(row.host),
      products: row.products.map(name => product_at.of(name)),
      recovery_site: row.recovery_site().map(site => place_of(site, host_at, cluster_at)),
    }),
  }
}
