// The JSON that each list and report should reply with, worked out from the plain version alone.
import json
import ./estate { Estate, Link, Money, Place }
import ./model

fn cores_of(estate: Estate, hosts: Set<Size>) -> Int {
  hosts.keys().sum(host => estate.hosts[host].cores)
}

pub fn cost_of(estate: Estate, product: Size, cores: Int) -> Money {
  Money.units(estate.contracts[product].price_per_core.units * cores)
}

pub fn total(estate: Estate) -> Money { Money.units(model.cents(estate)) }

fn array(items: [Text]) -> Text { "[{items.join(",")}]" }

pub fn place_json(estate: Estate, place: Place) -> Text {
  match place {
    :host(at) => json.object().put("host", estate.hosts[at].name).finish()
    :cluster(at) => json.object().put("cluster", estate.clusters[at]).finish()
  }
}

pub fn clusters(estate: Estate) -> Text {
  array(estate.clusters.map(name => json.object().put("name", name).finish()))
}

pub fn contracts(estate: Estate) -> Text {
  array(estate.contracts.map(contract => {
    json.object()
      .put("product", contract.product)
      .put("price_per_core", contract.price_per_core)
      .put("counts", contract.counts)
      .finish()
  }))
}

pub fn hosts(estate: Estate) -> Text {
  array(estate.hosts.map(host => {
    in_cluster = host.cluster.map(at => ",\"cluster\":{json.quote(estate.clusters[at])}") else ""
    "\{\"name\":{json.quote(host.name)},\"cores\":{host.cores}{in_cluster},\"off\":{host.off}}"
  }))
}

pub fn links(estate: Estate) -> Text {
  array(estate.links.map(link => {
    "\{\"name\":{json.quote(link.name)},\"kind\":\"{link.kind.name}\","
      + "\"from\":{place_json(estate, link.from)},\"to\":{place_json(estate, link.to)},"
      + "\"two_way\":{link.two_way}}"
  }))
}

pub fn workloads(estate: Estate) -> Text {
  array(estate.workloads.map(workload => {
    products: List<Text> = workload.products.map(at => estate.contracts[at].product)
    site = workload.recovery_site.map(place => ",\"recovery_site\":{place_json(estate, place)}")
    "\{\"name\":{json.quote(workload.name)},\"host\":{json.quote(estate.hosts[workload.host].name)},"
      + "\"products\":{json.encode(products)}{site else ""}}"
  }))
}

// The fields that a product's own bill shares with its line in the whole bill.
pub fn product_fields(estate: Estate, product: Size) -> Text {
  contract = estate.contracts[product]
  installed_on = estate.workloads
    .filter(workload => workload.products.has(product))
    .map(workload => workload.host)
  cores = cores_of(estate, model.reached(estate, product))
  `"product":`
    + json.quote(contract.product)
    + ",\"price_per_core\":{contract.price_per_core}"
    + ",\"installed_cores\":{cores_of(estate, Set.of(installed_on))}"
    + ",\"charged_cores\":{cores},\"cost\":{cost_of(estate, product, cores)}"
}

pub fn bill(estate: Estate) -> Text {
  lines = List.filled_by(estate.contracts.size, product => "\{{product_fields(estate, product)}}")
  "\{\"total\":{total(estate)},\"products\":{array(lines)}}"
}

pub fn preview(estate: Estate, link: Link) -> Text {
  linked = model.with_link(estate, link)
  var lines = List<Text>()
  for product, contract in estate.contracts {
    added = model.reached(linked, product).difference(model.reached(estate, product))
    if added.is_empty() { continue }
    lines.push(
      json.object()
        .put("product", contract.product)
        .put("increase", cost_of(estate, product, cores_of(estate, added)))
        .put("added_cores", cores_of(estate, added))
        .put("added_hosts", added.keys().map(host => estate.hosts[host].name).sorted())
        .finish()
    )
  }

  "\{\"total_before\":{total(estate)},\"total_after\":{total(linked)},"
    + "\"increase\":{total(linked) - total(estate)},\"products\":{array(lines)}}"
}

pub fn suggestions(estate: Estate, limit: Size) -> Text {
  lines = model.every_suggestion(estate, model.cents).first_items(limit).map(suggestion => {
    change = match suggestion.change {
      :cut(link) => json.object().put("action", "cut_link").put("link", estate.links[link].name)
      :move(workload, to) => json.object()
        .put("action", "move_workload")
        .put("workload", estate.workloads[workload].name)
        .put("from_host", estate.hosts[estate.workloads[workload].host].name)
        .put("to_host", estate.hosts[to].name)
    }

    line =
      change.put("saving", suggestion.saving).put("total_after", total(estate) - suggestion.saving)
    if suggestion.change is :move(_, to) and model.site_owners(estate, to) is [first, ..] {
      return line.put("to_site_of", first).finish()
    }

    line.finish()
  })

  "\{\"total\":{total(estate)},\"suggestions\":{array(lines)}}"
}

// A product's cost, its cores and the names of its hosts.
fn charged(estate: Estate, name: Str) -> (Money, Int, Set<Text>) {
  for product, contract in estate.contracts {
    if contract.product != name { continue }
    reached = model.reached(estate, product)
    cores = cores_of(estate, reached)
    names: List<Text> = reached.keys().map(host => estate.hosts[host].name)
    return (cost_of(estate, product, cores), cores, Set.of(names))
  }

  (0, 0, Set<Text>())
}

// The reply to a plan that makes one estate into the other.
pub fn comparison(before: Estate, after: Estate) -> Text {
  var names: List<Text> = (before.contracts + after.contracts).map(contract => contract.product)
  names.sort()
  names.dedup()

  var lines = List<Text>()
  for name in names {
    (cost_before, cores_before, hosts_before) = charged(before, name)
    (cost_after, cores_after, hosts_after) = charged(after, name)
    if cost_before == cost_after and cores_before == cores_after and hosts_before == hosts_after {
      continue
    }

    lines.push(
      json.object()
        .put("product", name)
        .put("cost_before", cost_before)
        .put("cost_after", cost_after)
        .put("cores_before", cores_before)
        .put("cores_after", cores_after)
        .put("added_hosts", hosts_after.difference(hosts_before).keys().sorted())
        .put("removed_hosts", hosts_before.difference(hosts_after).keys().sorted())
        .finish()
    )
  }

  "\{\"total_before\":{total(before)},\"total_after\":{total(after)},"
    + "\"increase\":{total(after) - total(before)},\"products\":{array(lines)}}"
}
