// A plan is several changes, which are priced as one and saved as one.
import error
import format { Flat }
import json { Json }
import ./clusters { ClusterRow }
import ./contracts { ContractRow, ContractSettings }
import ./hosts { HostRow, HostSettings }
import ./links { LinkRow, LinkSettings }
import ./names { Name }
import ./paths
import ./workloads { WorkloadRow, WorkloadSettings }

const max_changes = 500

// Each is a PUT's body, with the name that would be in its path. A cluster has only that name,
// so it's put as its row.
pub data HostPut { name: Name, settings: Flat<HostSettings> }
pub data LinkPut { name: Name, settings: Flat<LinkSettings> }
pub data WorkloadPut { name: Name, settings: Flat<WorkloadSettings> }
pub data ContractPut { product: Name, settings: Flat<ContractSettings> }

pub fn HostPut.row(self) -> HostRow { @settings.value.row(@name) }
pub fn LinkPut.row(self) -> LinkRow { @settings.value.row(@name) }
pub fn WorkloadPut.row(self) -> WorkloadRow { @settings.value.row(@name) }
pub fn ContractPut.row(self) -> ContractRow { @settings.value.row(@product) }

pub data Puts {
  clusters: List<ClusterRow> = [],
  hosts: List<HostPut> = [],
  links: List<LinkPut> = [],
  workloads: List<WorkloadPut> = [],
  contracts: List<ContractPut> = [],
}

// Some records of each kind, by name.
pub data Names {
  clusters: List<Name> = [],
  hosts: List<Name> = [],
  links: List<Name> = [],
  workloads: List<Name> = [],
  contracts: List<Name> = [],
}

pub data Plan is Json { put: Puts = Puts {}, delete: Names = Names {} }

pub fn Puts.names(self) -> Names {
  Names {
    clusters: @clusters.map(cluster => cluster.name),
    hosts: @hosts.map(host => host.name),
    links: @links.map(link => link.name),
    workloads: @workloads.map(workload => workload.name),
    contracts: @contracts.map(contract => contract.product),
  }
}

pub fn Names.paths(self) -> List<Text> {
  @clusters.map(name => paths.of_cluster(name))
    + @hosts.map(name => paths.of_host(name))
    + @links.map(name => paths.of_link(name))
    + @workloads.map(name => paths.of_workload(name))
    + @contracts.map(name => paths.of_contract(name))
}

fn Names.has_infrastructure(self) -> Bool {
  @clusters.size + @hosts.size + @links.size + @workloads.size > 0
}

pub fn Plan.changes_infrastructure(self) -> Bool {
  @put.names().has_infrastructure() or @delete.has_infrastructure()
}

pub fn Plan.changes_contracts(self) -> Bool { @put.contracts.size + @delete.contracts.size > 0 }

// Fails with 400 for what's wrong with the plan itself, whatever is saved.
pub fn Plan.validate(self) {
  changed = @put.names().paths() + @delete.paths()
  error.check(1 <= changed.size <= max_changes, "A plan has to have 1 to {max_changes} changes.")
  error.check(Set.of(changed).size == changed.size, "A plan can't change a record twice.")
  for at, link in @put.links {
    link.settings.value.validate() catch e {
      fail error.with_field(e, "put.links[{at}].{error.field_of(e)}")
    }
  }
}
