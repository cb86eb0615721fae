// Every report against the plain version, on drawn estates.
import json
import random
import server/scenarios { Reply }
import /src/estate { Estate }
import /src/main { with_server }
import /src/model
import /src/model_replies
import ./helpers/bodies { ChargedHost, ReachedBy }
import ./helpers/calls { admin, delete, total }
import ./helpers/drawn {
  delete_estate, link_json, put_estate, put_link_of, send_link, send_workload,
}

with main

fn host_named(estate: Estate, name: Str) -> Size {
  estate.hosts.find_where(saved => saved.name == name) else panic("there's no such host")
}

fn is_counted_move(estate: Estate, product: Size, by: ReachedBy, from: Size, to: Size) -> Bool {
  counts = estate.contracts[product].counts
  match by {
    :installation => false
    :cluster(name) => {
      members = model.hosts_in(estate, :cluster(estate.clusters.find(name) else return false))
      counts.has(:cluster) and members.has(from) and members.has(to)
    }
    :link(name) => {
      only_that_link = Estate { ..estate, links: estate.links.filter(saved => saved.name == name) }
      model.moves(only_that_link, counts.filter(kind => kind != :cluster)).has((from, to))
    }
  }
}

// A host may have several true reasons, so this follows the one that's given back to its workload.
fn expect_product_bill(estate: Estate, product: Size) {
  reply = admin().get("/bill/{estate.contracts[product].product}")
  expect reply.body.starts_with("\{{model_replies.product_fields(estate, product)},\"hosts\":[")

  lines = json.decode_strict<List<ChargedHost>>(reply.json_at("hosts"))
  expect lines.map(line => host_named(estate, line.host))
    == model.reached(estate, product).keys().sorted()
  for line in lines {
    expect line.cores == estate.hosts[host_named(estate, line.host)].cores
    expect line.cost == model_replies.cost_of(estate, product, line.cores)

    var here = line
    for _ in lines {
      from = here.from_host else break
      expect is_counted_move(
        estate,
        product,
        here.reached_by,
        host_named(estate, from),
        host_named(estate, here.host),
      )
      here = lines.first_where(other => other.host == from) else panic("it isn't charged")
    }

    expect here.reached_by is :installation and here.from_host is none
    expect estate.workloads.any(saved => {
      saved.name == line.workload
        and saved.host == host_named(estate, here.host)
        and saved.products.has(product)
    })
  }
}

// Makes each change by the names in the reply, as a user would, and then undoes it.
fn follow_suggestions(estate: Estate, reply: Reply) {
  for n in 0..reply.int_at("suggestions.size") {
    (line, promised) = ("suggestions.{n}", reply.json_at("suggestions.{n}.total_after"))
    if reply.text_at("{line}.action") == "cut_link" {
      name = reply.text_at("{line}.link")
      delete("/links/{name}")
      expect total() == promised
      put_link_of(
        estate,
        estate.links.find_where(saved => saved.name == name) else panic("no link"),
      )
    } else {
      name = reply.text_at("{line}.workload")
      moved = estate.workloads.first_where(saved => saved.name == name) else panic("no workload")
      expect send_workload(estate, moved, reply.text_at("{line}.to_host")).status() == 200
      expect total() == promised
      expect send_workload(estate, moved, reply.text_at("{line}.from_host")).status() == 200
    }
  }
}

test "each report is the plain version's, and each preview and suggestion comes true" {
  set_time_limit(5m)
  var rng = random.new(u64(each(100..104)))
  with_server(() => {
    var increase_count = 0, suggestion_count = 0
    for _ in 0..50 {
      drawn = model.random_estate(edit rng)
      estate = model.with_awkward_names(edit rng, drawn)
      put_estate(estate)
      for product in 0..estate.contracts.size { expect_product_bill(estate, product) }

      for _ in 0..4 {
        new = model.random_link(edit rng, "new", estate.hosts.size, estate.clusters.size)
        previewed = admin().post("/preview", link_json(estate, new))
        expect previewed.body == model_replies.preview(estate, new)
        if previewed.int_at("products.size") == 0 { continue }

        increase_count += 1
        expect admin().get("/bill").body == model_replies.bill(estate)
        expect send_link(estate, new).status() == 200
          and total() == previewed.json_at("total_after")
        delete("/links/new")
      }

      expect admin().get("/suggestions?limit=2").body == model_replies.suggestions(estate, 2)
      suggested = admin().get("/suggestions")
      expect suggested.body == model_replies.suggestions(estate, 20)
      follow_suggestions(estate, suggested)
      suggestion_count += suggested.int_at("suggestions.size")

      expect admin().get("/bill").body == model_replies.bill(estate)
      delete_estate(estate)
    }

    expect increase_count >= 10 and suggestion_count >= 20
  })
}
