// Works out what a plan would leave, or why it's refused. Previewing and applying both ask here.
// Only the estate at the end is judged, so the order of the changes never matters.
import ./estate { Estate, Money }
import ./left_out { LeftOut }
import ./loading { Records }
import ./names { Name }
import ./paths
import ./plans { Plan }
import ./recovery
import ./rules { has_recovery_site, is_on }

// The database keeps the same quotas, by its migrations.
pub table Quota | most: Int {
  clusters      | 2_000
  hosts         | 5_000
  links         | 10_000
  workloads     | 10_000
  contracts     | 100
}

// They're in the order that they're looked for. A `record` is a path.
pub type Refusal =
  | field_left_out(record: Text, LeftOut)
  | not_recorded(record: Text)
  | in_use(record: Text)
  | host_off(record: Text)
  | recovery_site_lost(record: Text)
  | over_quota(Quota)
  | bill_changed(total_after: Money)

// The rows of one kind that a plan leaves, in order of name.
fn merged<Row: Copy + Owned>(
  saved: [Row],
  put: List<Row>,
  deleted: [Name],
  name_of: fn(Row) -> Text,
) -> List<Row> {
  var changed = Set.of(put.map(name_of))
  for name in deleted { changed.add(name) }
  (saved.filter(row => not changed.has(name_of(row))) + put).sorted_by(name_of)
}

// They may name records that aren't among them.
fn records_after(saved: Records, plan: Plan) -> Records {
  Plan { put, delete } = plan
  hosts = put.hosts.map(new => new.row())
  links = put.links.map(new => new.row())
  contracts = put.contracts.map(new => new.row())
  workloads = put.workloads.map(new => new.row())
  Records {
    clusters: merged(saved.clusters, put.clusters, delete.clusters, row => row.name),
    hosts: merged(saved.hosts, hosts, delete.hosts, row => row.name),
    links: merged(saved.links, links, delete.links, row => row.name),
    contracts: merged(saved.contracts, contracts, delete.contracts, row => row.product),
    workloads: merged(saved.workloads, workloads, delete.workloads, row => row.name),
  }
}

// No record that has a cluster or a recovery site, or is off, is put with that field left out.
spec fn says_what_it_removes(saved: Records, plan: Plan) -> Bool {
  (every host in saved.hosts {
    every put in plan.put.hosts {
      put.name != host.name
        or ((host.cluster is none or put.settings.value.cluster is not none)
          and (not host.off or put.settings.value.off is not none))
    }
  })
    and every workload in saved.workloads {
      (workload.site_host is none and workload.site_cluster is none)
        or every put in plan.put.workloads {
          put.name != workload.name or put.settings.value.recovery_site is not none
        }
    }
}

// The paths of hosts come before those of workloads, and each list is in order of name.
// The sets of names spare most saved records a search through the plan.
fn first_left_out(saved: Records, plan: Plan) -> Refusal? {
  claim (result is none) == says_what_it_removes(saved, plan)

  host_puts = plan.put.hosts.filter(put => not left_out.is_whole_host(put.settings.value))
  host_names: Set<Text> = Set.of(host_puts.map(put => put.name))
  for row in saved.hosts {
    if not host_names.has(row.name) { continue }
    for put in host_puts {
      if put.name == row.name and left_out.of_host(put.settings.value, row) is some(field) {
        return :field_left_out(paths.of_host(row.name), field)
      }
    }
  }

  workload_puts =
    plan.put.workloads.filter(put => not left_out.is_whole_workload(put.settings.value))
  workload_names: Set<Text> = Set.of(workload_puts.map(put => put.name))
  for row in saved.workloads {
    if not workload_names.has(row.name) { continue }
    for put in workload_puts {
      if put.name == row.name
          and left_out.of_workload(put.settings.value, row.recovery_site()) is some(field) {
        return :field_left_out(paths.of_workload(row.name), field)
      }
    }
  }

  none
}

fn paths_of(records: Records) -> Set<Text> {
  var known = Set<Text>()
  for row in records.clusters { known.add(paths.of_cluster(row.name)) }
  for row in records.hosts { known.add(paths.of_host(row.name)) }
  for row in records.links { known.add(paths.of_link(row.name)) }
  for row in records.workloads { known.add(paths.of_workload(row.name)) }
  for row in records.contracts { known.add(paths.of_contract(row.product)) }
  known
}

// The paths of the records that name one which isn't there.
fn dangling(records: Records) -> List<Text> {
  known = paths_of(records)
  var broken = List<Text>()
  for host in records.hosts {
    if host.cluster is some(cluster) and not known.has(paths.of_cluster(cluster)) {
      broken.push(paths.of_host(host.name))
    }
  }

  for row in records.links {
    link = row.link()
    if not known.has(link.from.path()) or not known.has(link.to.path()) {
      broken.push(paths.of_link(link.name))
    }
  }

  for workload in records.workloads {
    if not known.has(paths.of_host(workload.host))
        or workload.products.any(product => not known.has(paths.of_contract(product)))
        or (workload.recovery_site() is some(site) and not known.has(site.path())) {
      broken.push(paths.of_workload(workload.name))
    }
  }

  broken
}

fn check_names(saved: Records, plan: Plan, after: Records) {
  (existing, put, broken) = (paths_of(saved), Set.of(plan.put.names().paths()), dangling(after))
  unknown = plan.delete.paths().filter(path => not existing.has(path))
    + broken.filter(path => put.has(path))
  if unknown.min() is some(path) { fail Refusal.not_recorded(path) }
  if broken.min() is some(path) { fail Refusal.in_use(path) }
}

fn Quota.used(self, estate: Estate) -> Int {
  match self {
    :clusters => estate.clusters.size
    :hosts => estate.hosts.size
    :links => estate.links.size
    :workloads => estate.workloads.size
    :contracts => estate.contracts.size
  }
}

// The plan has to have passed `validate`.
pub fn estate_after(saved: Records, plan: Plan) -> Estate {
  // A plan that's accepted gets around none of these rules for single writes.
  claim if succeeds { says_what_it_removes(saved, plan) }
  claim if succeeds {
    every workload in result.workloads {
      is_on(result, workload.host) and has_recovery_site(result, workload)
    }
  }

  claim if succeeds {
    result.clusters.size <= 2_000
      and result.hosts.size <= 5_000
      and result.links.size <= 10_000
      and result.workloads.size <= 10_000
      and result.contracts.size <= 100
  }

  if first_left_out(saved, plan) is some(refusal) { fail refusal }
  records = records_after(saved, plan)
  check_names(saved, plan, records)

  after = records.estate()
  if after.workloads.first_where(workload => after.hosts[workload.host].off) is some(stranded) {
    fail Refusal.host_off(paths.of_workload(stranded.name))
  }

  if recovery.first_unprotected(after) is some(at) {
    fail Refusal.recovery_site_lost(paths.of_workload(after.workloads[at].name))
  }

  for quota in Quota.all {
    if quota.used(after) > quota.most { fail Refusal.over_quota(quota) }
  }

  after
}
