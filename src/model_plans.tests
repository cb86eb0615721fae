// A slow, plain version of README.md's rules for plans, and random plans to try. It calls none of
// the code that it checks. Its estates are too small to reach a quota.
import json
import random
import ./estate { Contract, Cores, Estate, Host, Kind, Link, Place, Price, Workload }
import ./model { EditKind }

// A record names each other one by its path.
pub type Record =
  | cluster
  | host(cores: Cores, cluster: Text?, off: Bool)
  | link(kind: Kind, from: Text, to: Text, two_way: Bool)
  | workload(host: Text, products: List<Text>, site: Text?)
  | contract(price: Price, counts: List<Kind>)

// `record` is none for a deletion. `leaves_out` is whether it says nothing of a cluster or a site,
// and `leaves_out_off` whether it says nothing of being off.
pub data Change {
  path: Text,
  record: Record?,
  leaves_out: Bool = false,
  leaves_out_off: Bool = false,
}

const lists: List<Text> = ["clusters", "hosts", "links", "workloads", "contracts"]

fn name_in(path: Str) -> Str { path.cut_last('/').1 else panic("a path has a slash") }

fn path_of(estate: Estate, place: Place) -> Text {
  match place {
    :host(at) => "/hosts/{estate.hosts[at].name}"
    :cluster(at) => "/clusters/{estate.clusters[at]}"
  }
}

fn records_of(estate: Estate) -> Map<Text, Record> {
  var records = Map<Text, Record>()
  for name in estate.clusters { records["/clusters/{name}"] = :cluster }
  for host in estate.hosts {
    records["/hosts/{host.name}"] =
      :host(host.cores, host.cluster.map(at => path_of(estate, :cluster(at))), host.off)
  }

  for link in estate.links {
    records["/links/{link.name}"] =
      :link(link.kind, path_of(estate, link.from), path_of(estate, link.to), link.two_way)
  }

  for workload in estate.workloads {
    records["/workloads/{workload.name}"] = :workload(
      path_of(estate, :host(workload.host)),
      workload.products.map(at => "/contracts/{estate.contracts[at].product}"),
      workload.recovery_site.map(site => path_of(estate, site)),
    )
  }

  for contract in estate.contracts {
    records["/contracts/{contract.product}"] = :contract(contract.price_per_core, contract.counts)
  }

  records
}

fn position(paths: [Text], path: Str) -> Size {
  list = path[..path.size - name_in(path).size]
  paths.count(other => other.starts_with(list) and other < path)
}

fn place_at(paths: [Text], path: Str) -> Place {
  at = position(paths, path)
  if path.starts_with("/hosts/") { :host(at) } else { :cluster(at) }
}

fn estate_of(records: Map<Text, Record>) -> Estate {
  paths = records.keys().sorted()
  var clusters = List<Text>(), hosts = List<Host>(), links = List<Link>()
  var workloads = List<Workload>(), contracts = List<Contract>()
  for path in paths {
    name = name_in(path)
    match records[path] {
      :cluster => clusters.push(name)
      :host(cores, cluster, off) =>
        hosts.push(Host { name, cores, cluster: cluster.map(named => position(paths, named)), off })
      :link(kind, from, to, two_way) => links.push(Link {
        name,
        kind,
        from: place_at(paths, from),
        to: place_at(paths, to),
        two_way,
      })
      :workload(host, products, site) => workloads.push(Workload {
        name,
        host: position(paths, host),
        products: products.map(named => position(paths, named)),
        recovery_site: site.map(named => place_at(paths, named)),
      })
      :contract(price, counts) =>
        contracts.push(Contract { product: name, price_per_core: price, counts })
    }
  }

  Estate { clusters, hosts, links, contracts, workloads }
}

fn Record.optional_place(self) -> Text? {
  match self {
    :host(_, cluster, _) => cluster
    :workload(_, _, site) => site
    :cluster | :link(_, _, _, _) | :contract(_, _) => none
  }
}

fn Record.named(self) -> List<Text> {
  var paths: List<Text> = match self {
    :link(_, from, to, _) => [from, to]
    :workload(host, products, _) => products + [host]
    :cluster | :host(_, _, _) | :contract(_, _) => []
  }

  if @optional_place() is some(path) { paths.push(path) }
  paths
}

pub type Verdict = leaves(Estate) | refused(code: Text, record: Text)

pub fn verdict(before: Estate, changes: [Change]) -> Verdict {
  saved = records_of(before)
  var left = copy saved
  for change in changes {
    if change.record is some(record) {
      left[change.path] = record
    } else {
      _ = left.swap_remove(change.path)
    }
  }

  in_order = changes.sorted_by(change => change.path[..])
  for change in in_order {
    if (change.leaves_out and saved.get(change.path)?.optional_place() is not none)
        or (change.leaves_out_off and saved.get(change.path) is some(:host(_, _, true))) {
      return :refused("field_left_out", change.path)
    }
  }

  for change in in_order {
    is_known = match change.record {
      none => saved.has(change.path)
      some(record) => record.named().all(path => left.has(path))
    }

    if not is_known { return :refused("not_recorded", change.path) }
  }

  deleted: List<Text> = changes.filter(change => change.record is none).map(change => change.path)
  for path in saved.keys().sorted() {
    if changes.all(change => change.path != path)
        and saved[path].named().any(named => deleted.has(named)) {
      return :refused("in_use", path)
    }
  }

  after = estate_of(left)
  for workload in after.workloads {
    if after.hosts[workload.host].off { return :refused("host_off", "/workloads/{workload.name}") }
  }

  for workload in after.workloads {
    if workload.recovery_site is some(site) and not model.can_recover(after, workload.host, site) {
      return :refused("recovery_site_lost", "/workloads/{workload.name}")
    }
  }

  :leaves(after)
}

// ## As JSON

fn place_json(path: Str) -> Text {
  json.object()
    .put(if path.starts_with("/hosts/") { "host" } else { "cluster" }, name_in(path))
    .finish()
}

fn Change.json(self) -> Text {
  name = json.quote(name_in(@path))
  fields = match @record else return name {
    :cluster => "\"name\":{name}"
    :host(cores, cluster, off) => "\"name\":{name},\"cores\":{cores}"
      + @optional_field("cluster", cluster.map(path => json.quote(name_in(path))))
      + if @leaves_out_off { "" } else { ",\"off\":{off}" }
    :link(kind, from, to, two_way) => "\"name\":{name},\"kind\":\"{kind.name}\","
      + "\"from\":{place_json(from)},\"to\":{place_json(to)},\"two_way\":{two_way}"
    :workload(host, products, site) => "\"name\":{name},\"host\":{json.quote(name_in(host))},"
      + "\"products\":[{products.map(path => json.quote(name_in(path))).join(",")}]"
      + @optional_field("recovery_site", site.map(path => place_json(path)))
    :contract(price, counts) =>
      "\"product\":{name},\"price_per_core\":{price},\"counts\":{json.encode(counts)}"
  }

  "\{{fields}}"
}

fn Change.optional_field(self, field: Str, value: Text?) -> Text {
  if @leaves_out { "" } else { ",\"{field}\":{value else "null"}" }
}

fn lists_json(changes: [Change]) -> Text {
  members = lists.map(list => {
    items =
      changes.filter(change => change.path.starts_with("/{list}/")).map(change => change.json())
    "\"{list}\":[{items.join(",")}]"
  })

  "\{{members.join(",")}}"
}

pub fn plan_json(changes: [Change]) -> Text {
  put = lists_json(changes.filter(change => change.record is not none))
  "\{\"put\":{put},\"delete\":{lists_json(changes.filter(change => change.record is none))}}"
}

// ## Random plans

// The changes that make one estate into the other.
pub fn changes_between(before: Estate, after: Estate) -> List<Change> {
  (saved, wanted) = (records_of(before), records_of(after))
  wanted.filter_map((path, record) => if saved.get(path) == record {
    none
  } else {
    Change { path, record }
  })
    + saved.filter_map((path, _) => if wanted.has(path) {
      none
    } else {
      Change { path, record: none }
    })
}

pub fn empty_estate() -> Estate {
  Estate { clusters: [], hosts: [], links: [], contracts: [], workloads: [] }
}

// Either another estate altogether, or this one with a few edits, which may not be allowed.
fn random_target(edit rng: random.Rng, before: Estate) -> Estate {
  if before.links.is_empty() or before.workloads.is_empty() or rng.below(3) == 0 {
    return model.random_named_estate(edit rng)
  }

  var target = before
  for _ in 0..=rng.below(3) {
    kind = EditKind.all[rng.below(EditKind.all.size)]
    target = model.with_edit(target, model.random_edit(edit rng, target, kind))
  }

  if rng.below(3) == 0 { model.without_link(target, rng.below(target.links.size)) } else { target }
}

fn Change.without_place(self) -> Change {
  match @record {
    some(:host(cores, _, off)) => Change {
      path: @path,
      record: :host(cores, none, off),
      leaves_out: true,
    }
    some(:workload(host, products, _)) => Change {
      path: @path,
      record: :workload(host, products, none),
      leaves_out: true,
    }
    else => self
  }
}

fn Change.without_off(self) -> Change {
  some(:host(cores, cluster, _)) = @record else return self
  Change { ..self, record: :host(cores, cluster, false), leaves_out_off: true }
}

// Some forget a change, leave a field out, or delete a record that may be in use or not be there.
pub fn random_plan(edit rng: random.Rng, before: Estate) -> List<Change> {
  loop {
    var changes = changes_between(before, random_target(edit rng, before))
    if rng.below(6) == 0 { changes = changes.filter(_ => rng.below(5) > 0) }
    if rng.below(4) == 0 {
      changes =
        changes.map(change => if rng.below(2) == 0 { change.without_place() } else { change })
    }

    if rng.below(4) == 0 {
      changes = changes.map(change => if rng.below(2) == 0 { change.without_off() } else { change })
    }

    if rng.below(4) == 0 {
      paths = records_of(before).keys() + lists.map(list => "/{list}/unknown")
      for _ in 0..2 {
        path = paths[rng.below(paths.size)]
        changes = changes.filter(change => change.path != path) + [Change { path, record: none }]
      }
    }

    rng.shuffle(edit changes)
    if not changes.is_empty() { return changes }
  }
}
