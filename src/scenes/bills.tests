// The bill, a product's bill and a link's preview.
import server/scenarios { kill, start }
import /src/main { with_server }
import ./helpers/bodies { cluster, host, link, workload }
import ./helpers/calls { add_account, admin, put, total }
import ./helpers/refusals { refusal }
import ./helpers/samples { put_contract, put_sample_estate }

with main

test "one small database is charged for hundreds of cores, even after a restart" {
  with_server(() => {
    expect admin().get("/bill").body == `{"total":0.00,"products":[]}`
    put_sample_estate()
    kill()
    start([])
    expect admin().get("/bill").body
      == `{"total":25602.56,"products":[{"product":"db","price_per_core":100.01,`
        + `"installed_cores":8,"charged_cores":256,"cost":25602.56}]}`
  })
}

test "only the kinds of link that a contract counts are followed" {
  with_server(() => {
    put_sample_estate()
    for (counts, cores) in [
      ("", 8),
      (`"cluster"`, 40),
      (`"recovery"`, 24),
      (`"cluster","recovery"`, 56),
      (`"migration"`, 240),  // It can come back from the lab to any host of its cluster.
    ] {
      put_contract(counts)
      expect admin().get("/bill").int_at("products.0.charged_cores") == cores
    }
  })
}

test "a host is charged once for each product, however many installations reach it" {
  with_server(() => {
    put_sample_estate()
    put("/workloads/stock", workload("prod-1", ["db"]))
    put("/workloads/trial", workload("lab-1", ["db"]))
    expect total() == "25602.56"
    expect admin().get("/bill").int_at("products.0.installed_cores") == 208

    put("/contracts/etl", `{"price_per_core":1,"counts":["cluster"]}`)
    expect total() == "25602.56"
    put("/workloads/stock", workload("prod-1", ["db", "etl"]))
    expect total() == "25642.56"
  })
}

test "a product's bill says how each host is reached" {
  with_server(() => {
    put_sample_estate()
    reply = admin().get("/bill/db")
    expect reply.json_at("cost") == "25602.56" and reply.int_at("hosts.size") == 5
    expect reply.json_at("hosts.2")
      == `{"host":"lab-1","cores":200,"cost":20002.00,"workload":"orders",`
        + `"reached_by":{"link":"lab-prod"},"from_host":"prod-1"}`
    expect reply.json_at("hosts.3")
      == `{"host":"prod-1","cores":8,"cost":800.08,"workload":"orders","reached_by":"installation"}`
    expect reply.json_at("hosts.4.reached_by") == `{"cluster":"prod"}`
    expect admin().get("/bill/crm").status() == 404
  })
}

test "a preview saves nothing, and shows the bill that the link then gives" {
  with_server(() => {
    put_sample_estate()
    put("/contracts/etl", `{"price_per_core":1,"counts":["recovery"]}`)
    put("/workloads/loader", workload("dr-1", ["etl"]))
    new_link = link("migration", cluster("dr"), host("lone"))
    expect add_account("fay", "finance").post("/preview", new_link).body
      == `{"total_before":25610.56,"total_after":25810.58,"increase":200.02,"products":`
        + `[{"product":"db","increase":200.02,"added_cores":2,"added_hosts":["lone"]}]}`

    expect total() == "25610.56"
    put("/links/new", new_link)
    expect total() == "25810.58"
    expect admin().post("/preview", new_link).json_at("increase") == "0.00"
  })
}

test "a preview follows a link's direction, and refuses a link that couldn't be saved" {
  with_server(() => {
    put_sample_estate()
    for (two_way, increase) in [(false, "0.00"), (true, "200.02")] {
      new_link = link("recovery", host("lone"), cluster("dr"), two_way)
      expect admin().post("/preview", new_link).json_at("increase") == increase
    }

    expect admin().post("/preview", link("cluster", host("lone"), cluster("dr"))).status() == 400
    expect refusal(admin().post("/preview", link("recovery", host("dr"), cluster("dr"))))
      == "not_recorded"
  })
}
