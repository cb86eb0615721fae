// Sends an estate that model.tests drew to the server, and compares the server's answers with the
// plain version's.
import json
import server/scenarios { Reply }
import /src/estate { Estate, Host, Link, Money, Workload }
import /src/model { Edit }
import /src/model_replies { place_json }
import ./bodies { link, workload }
import ./calls { admin, delete, put }
import ./refusals { is_refused_as_off, is_refused_for_recovery }

pub fn link_json(estate: Estate, saved: Link) -> Text {
  link(saved.kind.name, place_json(estate, saved.from), place_json(estate, saved.to), saved.two_way)
}

pub fn send_link(estate: Estate, saved: Link) -> Reply {
  admin().put("/links/{saved.name}", link_json(estate, saved))
}

pub fn put_link_of(estate: Estate, at: Size) {
  expect send_link(estate, estate.links[at]).status() == 200
}

fn send_host(estate: Estate, saved: Host) -> Reply {
  in_cluster = saved.cluster.map(at => json.quote(estate.clusters[at])) else "null"
  body = "\{\"cores\":{saved.cores},\"cluster\":{in_cluster},\"off\":{saved.off}}"
  admin().put("/hosts/{saved.name}", body)
}

pub fn send_workload(estate: Estate, saved: Workload, on_host: Str) -> Reply {
  products: List<Text> = saved.products.map(at => estate.contracts[at].product)
  site = saved.recovery_site.map(place => place_json(estate, place)) else "null"
  admin().put("/workloads/{saved.name}", workload(on_host, products.map(name => name[..]), site))
}

pub fn send_edit(estate: Estate, change: Edit) -> Reply {
  match change {
    :host(_, saved) => send_host(estate, saved)
    :link(_, saved) => send_link(estate, saved)
    :workload(_, saved) => send_workload(estate, saved, estate.hosts[saved.host].name)
  }
}

// The records go in backward, so that the order of the rows isn't that of their names.
pub fn put_estate(estate: Estate) {
  for name in reverse estate.clusters { put("/clusters/{name}", "") }
  for saved in reverse estate.hosts { expect send_host(estate, saved).status() == 200 }
  for at in reverse 0..estate.links.size { put_link_of(estate, at) }
  for contract in reverse estate.contracts {
    terms =
      json.object().put("price_per_core", contract.price_per_core).put("counts", contract.counts)
    put("/contracts/{contract.product}", terms.finish())
  }

  for saved in reverse estate.workloads {
    expect send_workload(estate, saved, estate.hosts[saved.host].name).status() == 200
  }
}

pub fn delete_estate(estate: Estate) {
  for saved in estate.workloads { delete("/workloads/{saved.name}") }
  for contract in estate.contracts { delete("/contracts/{contract.product}") }
  for saved in estate.links { delete("/links/{saved.name}") }
  for saved in estate.hosts { delete("/hosts/{saved.name}") }
  for name in estate.clusters { delete("/clusters/{name}") }
}

pub fn owed(estate: Estate) -> Text { Money.units(model.cents(estate)).text() }

// The PUT would leave `after`. It has to be saved if that's allowed, and otherwise refused for a
// rule that it breaks.
pub fn expect_judged(reply: Reply, after: Estate) {
  expect if model.is_allowed(after) {
    reply.status() == 200
  } else {
    (not model.has_recovery_sites(after) and is_refused_for_recovery(reply))
      or (not model.off_hosts_are_empty(after) and is_refused_as_off(reply))
  }
}

pub fn expect_listed(estate: Estate) {
  expect admin().get("/clusters").json_at("items") == model_replies.clusters(estate)
  expect admin().get("/contracts").json_at("items") == model_replies.contracts(estate)
  expect admin().get("/hosts").json_at("items") == model_replies.hosts(estate)
  expect admin().get("/links").json_at("items") == model_replies.links(estate)
  expect admin().get("/workloads").json_at("items") == model_replies.workloads(estate)
}
