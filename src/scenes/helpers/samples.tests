// The sample estates that the scenes start from, and a plan for one of them.
import json
import ./bodies { cluster, host, link, named, workload }
import ./calls { put }

// Two clusters of one host each, and no links.
pub fn put_prod_and_dr() {
  for name in ["prod", "dr"] {
    put("/clusters/{name}", "")
    put("/hosts/{name}-1", `{"cores":8,"cluster":"` + name + `"}`)
  }
}

// The bill is 1,200.00, for `orders` on `a` and its recovery site `b`. The host `spare` is off.
pub fn put_small_estate() {
  put("/clusters/prod", "")
  put("/hosts/a", `{"cores":8,"cluster":"prod"}`)
  put("/hosts/b", `{"cores":4}`)
  put("/hosts/spare", `{"cores":2,"off":true}`)
  put("/links/r", link("recovery", cluster("prod"), host("b")))
  put("/contracts/db", `{"price_per_core":100.00,"counts":["cluster","migration","recovery"]}`)
  put("/workloads/orders", workload("a", ["db"], host("b")))
}

// A database on an 8-core host. Its cluster has 40 cores, its recovery site 16, and the lab that it
// can migrate to 200. There's also a lone host of 2.
pub fn put_sample_estate() {
  put_prod_and_dr()
  put("/clusters/lab", "")
  put("/hosts/prod-2", `{"cores":32,"cluster":"prod"}`)
  put("/hosts/dr-2", `{"cores":8,"cluster":"dr"}`)
  put("/hosts/lab-1", `{"cores":200,"cluster":"lab"}`)
  put("/hosts/lone", `{"cores":2}`)
  put("/links/prod-dr", link("recovery", cluster("prod"), cluster("dr")))
  put("/links/lab-prod", link("migration", cluster("lab"), cluster("prod"), two_way: true))
  put_contract(`"cluster","migration","recovery"`)
  put("/workloads/orders", workload("prod-1", ["db"], cluster("dr")))
}

pub fn put_contract(counts: Str) {
  put("/contracts/db", `{"price_per_core":100.01,"counts":[` + counts + "]}")
}

// The bill is 6,400.00. The cheapest host for `orders` is `b-dr`, which `wiki` requires.
pub fn put_wiki_and_its_site() {
  for name in ["a", "b"] { put("/hosts/{name}", `{"cores":64}`) }
  put("/hosts/b-dr", `{"cores":4}`)
  put("/links/r", link("recovery", host("b"), host("b-dr")))
  put("/contracts/bigdb", `{"price_per_core":100.00,"counts":["cluster","migration","recovery"]}`)
  put("/workloads/orders", workload("a", ["bigdb"]))
  put("/workloads/wiki", workload("b", [], host("b-dr")))
}

// The bill is 12,000.00, and the only link is the one that `orders` needs.
pub fn put_protected_database() {
  for name in ["prod", "dr"] { put("/clusters/{name}", "") }
  put("/hosts/prod-1", `{"cores":8,"cluster":"prod"}`)
  put("/hosts/prod-2", `{"cores":64,"cluster":"prod"}`)
  put("/hosts/prod-3", `{"cores":32,"cluster":"prod"}`)
  put("/hosts/dr-1", `{"cores":16,"cluster":"dr"}`)
  put("/links/prod-dr", link("recovery", cluster("prod"), cluster("dr")))
  put("/contracts/bigdb", `{"price_per_core":100.00,"counts":["cluster","migration","recovery"]}`)
  put("/workloads/orders", workload("prod-1", ["bigdb"], cluster("dr")))
}

// The bill is 10,800.00, and the only way to the lab is through `hop`.
pub fn put_estate_with_a_hop() {
  for name in ["prod", "lab"] { put("/clusters/{name}", "") }
  put("/hosts/prod-1", `{"cores":8,"cluster":"prod"}`)
  put("/hosts/prod-2", `{"cores":64,"cluster":"prod"}`)
  put("/hosts/lab-1", `{"cores":32,"cluster":"lab"}`)
  put("/hosts/hop", `{"cores":4}`)
  put("/hosts/tiny", `{"cores":2}`)
  put("/links/prod-hop", link("migration", cluster("prod"), host("hop")))
  put("/links/hop-lab", link("migration", host("hop"), cluster("lab")))
  put("/contracts/bigdb", `{"price_per_core":100.00,"counts":["cluster","migration","recovery"]}`)
  put("/workloads/orders", workload("prod-1", ["bigdb"]))
}

// The bill is 11,120.72, and moving either database alone saves nothing.
pub fn put_two_databases() {
  for name in ["prod", "dr", "pod", "vault"] { put("/clusters/{name}", "") }
  for (name, cores) in [
    ("prod-1", 8),
    ("prod-2", 64),
    ("dr-1", 32),
    ("pod-1", 16),
    ("vault-1", 16),
  ] {
    put("/hosts/{name}", json.object().put("cores", cores).put("cluster", name.cut('-').0).finish())
  }

  put("/links/prod-dr", link("recovery", cluster("prod"), cluster("dr")))
  put("/contracts/bigdb", `{"price_per_core":100.00,"counts":["cluster","migration","recovery"]}`)
  put("/contracts/mail", `{"price_per_core":10.01,"counts":["cluster"]}`)
  put("/workloads/orders", workload("prod-1", ["bigdb"], cluster("dr")))
  put("/workloads/hr", workload("prod-2", ["bigdb"], cluster("dr")))
  put("/workloads/post", workload("prod-1", ["mail"]))
}

pub fn on_pod(name: Str) -> Text { named(name, workload("pod-1", ["bigdb"], cluster("vault"))) }

pub fn pod_plan_with(moved: [Text], deleted: Str = `{"links":["prod-dr"]}`) -> Text {
  new_link = named("pod-vault", link("recovery", cluster("pod"), cluster("vault")))
  "\{\"put\":\{\"links\":[{new_link}],\"workloads\":[{moved.join(",")}]},\"delete\":{deleted}}"
}

pub fn pod_plan() -> Text { pod_plan_with([on_pod("orders"), on_pod("hr")]) }
