// POST /preview: what one more link would add to the bill, and to each product.
import json { Json }
import server/http { Request, SignedIn }
import ./access { User }
import ./errors
import ./estate { Estate, Link, Money }
import ./links { LinkSettings }
import ./loading
import ./preview
import ./rules { cents_owed, cents_owed_for, cores_owed, cores_owed_for, could_run, host_name }

part proofs/preview_report

data ProductIncrease is Json {
  product: Text,
  increase: Money,
  added_cores: Int,
  added_hosts: List<Text>,
}

// `products` has those that would reach more hosts.
data PreviewReply is Json {
  total_before: Money,
  total_after: Money,
  increase: Money,
  products: List<ProductIncrease>,
}

fn preview_reply(estate: Estate, link: Link) -> PreviewReply {
  spec linked = preview.with_link(estate, link)
  claim result.total_before.units == cents_owed(estate)
  claim result.total_after.units == cents_owed(linked)
  claim result.increase.units == cents_owed(linked) - cents_owed(estate)
  claim shows_increases(result.products, estate, linked, estate.contracts.size)

  // The lines account for every cent of the increase.
  claim result.products.sum(line => line.increase.units) == result.increase.units

  priced = preview.preview_link(estate, link)
  var products = List<ProductIncrease>()
  for product, contract in estate.contracts {
    invariant shows_increases(products, estate, linked, product)
    invariant products.sum(line => line.increase.units)
      == range_list(0, product).sum(done => cents_owed_for(linked, done))
        - range_list(0, product).sum(done => cents_owed_for(estate, done))

    (before, after) = (priced.before.charges[product], priced.after.charges[product])
    var added_hosts = List<Text>()
    for at, host in estate.hosts {
      invariant added_hosts
        == range_list(0, at)
          .filter(done => could_run(linked, product, done) and not could_run(estate, product, done))
          .map(done => host_name(estate, done))

      if after.is_charged[at] and not before.is_charged[at] { added_hosts.push(host.name) }
    }

    proof same_hosts_cost_the_same(estate, link, linked, product)
    if added_hosts.is_empty() { continue }
    products.push(ProductIncrease {
      product: contract.product,
      increase: after.cost - before.cost,
      added_cores: after.cores - before.cores,
      added_hosts,
    })
  }

  PreviewReply {
    total_before: priced.before.total,
    total_after: priced.after.total,
    increase: priced.increase,
    products,
  }
}

// Returns none if either end isn't recorded.
fn proposed_link(estate: Estate, new: LinkSettings) -> Link? {
  claim (result is none)
    == (estate.find_place(new.from) is none or estate.find_place(new.to) is none)
  claim if result is some(link) {
    estate.is_named(link.from, new.from)
      and estate.is_named(link.to, new.to)
      and link.kind == new.kind
      and link.two_way == new.two_way
  }

  (from, to) = (try estate.find_place(new.from), try estate.find_place(new.to))
  Link { name: "preview", kind: new.kind, from, to, two_way: new.two_way }
}

pub fn show_preview(caller: SignedIn<User>, request: Request, new: LinkSettings) -> http.Response {
  new.validate()
  records = loading.read_records(caller)

  // The reply can be 50 MB, so encoding it outside `compute` could pass the request's CPU limit.
  body = request.compute(() => {
    estate = records.estate()
    link = proposed_link(estate, new) else fail errors.not_recorded()
    json.encode(preview_reply(estate, link))
  })

  http.json(200, body)
}
