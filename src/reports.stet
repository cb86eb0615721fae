// The routes that price the estate. Each reads it once, and then computes without holding a
// connection or keeping other requests waiting.
import json { Json }
import server/http { Request, SignedIn }
import server/verbs { Verbs }
import ./access { User }
import ./bill_report
import ./errors
import ./estate { Estate, Link, Money }
import ./links { LinkSettings }
import ./loading
import ./preview
import ./product_report
import ./recovery
import ./rules {
  cents_owed, cents_owed_for, cores_owed, cores_owed_for, could_run, host_name,
  keeps_recovery_sites,
}
import ./suggestions { Change, Suggestion, is_changed }

part proofs/reports

pub fn add_routes(edit router: http.Router<User>) {
  // No report saves anything, a preview included.
  claim before http.Router.adds(_, route, _) { not route.writes }

  // On the largest estate these can pass a request's CPU limit. They then go on behind other work.
  router.with(http.Options { slow: :finish }, group => {
    group.read("GET /bill", bill_report.show_bill)
    group.read("GET /bill/:product", product_report.show_product_bill)
    group.read("POST /preview", preview_link)
    group.read("GET /suggestions", suggest)
  })
}

data ProductIncrease is Json {
  product: Text,
  increase: Money,
  added_cores: Int,
  added_hosts: List<Text>,
}

// `products` has those that would reach more hosts.
data PreviewReply is Json {
  total_before: Money,
  total_after: Money,
  increase: Money,
  products: List<ProductIncrease>,
}

fn preview_reply(estate: Estate, link: Link) -> PreviewReply {
  spec linked = preview.with_link(estate, link)
  claim result.total_before.units == cents_owed(estate)
  claim result.total_after.units == cents_owed(linked)
  claim result.increase.units == cents_owed(linked) - cents_owed(estate)
  claim shows_increases(result.products, estate, linked, estate.contracts.size)

  // The lines account for every cent of the increase.
  claim result.products.sum(line => line.increase.units) == result.increase.units

  priced = preview.preview_link(estate, link)
  var products = List<ProductIncrease>()
  for product, contract in estate.contracts {
    invariant shows_increases(products, estate, linked, product)
    invariant products.sum(line => line.increase.units)
      == range_list(0, product).sum(done => cents_owed_for(linked, done))
        - range_list(0, product).sum(done => cents_owed_for(estate, done))

    (before, after) = (priced.before.charges[product], priced.after.charges[product])
    var added_hosts = List<Text>()
    for at, host in estate.hosts {
      invariant added_hosts
        == range_list(0, at)
          .filter(done => could_run(linked, product, done) and not could_run(estate, product, done))
          .map(done => host_name(estate, done))

      if after.is_charged[at] and not before.is_charged[at] { added_hosts.push(host.name) }
    }

    proof same_hosts_cost_the_same(estate, link, linked, product)
    if added_hosts.is_empty() { continue }
    products.push(ProductIncrease {
      product: contract.product,
      increase: after.cost - before.cost,
      added_cores: after.cores - before.cores,
      added_hosts,
    })
  }

  PreviewReply {
    total_before: priced.before.total,
    total_after: priced.after.total,
    increase: priced.increase,
    products,
  }
}

// Returns none if either end isn't recorded.
fn proposed_link(estate: Estate, new: LinkSettings) -> Link? {
  claim (result is none)
    == (estate.find_place(new.from) is none or estate.find_place(new.to) is none)
  claim if result is some(link) {
    estate.is_named(link.from, new.from)
      and estate.is_named(link.to, new.to)
      and link.kind == new.kind
      and link.two_way == new.two_way
  }

  (from, to) = (try estate.find_place(new.from), try estate.find_place(new.to))
  Link { name: "preview", kind: new.kind, from, to, two_way: new.two_way }
}

fn preview_link(caller: SignedIn<User>, request: Request, new: LinkSettings) -> http.Response {
  new.validate()
  records = loading.read_records(caller)

  // The reply can be 50 MB, so encoding it outside `compute` could pass the request's CPU limit.
  body = request.compute(() => {
    estate = records.estate()
    link = proposed_link(estate, new) else fail errors.not_recorded()
    json.encode(preview_reply(estate, link))
  })

  http.json(200, body)
}

type SuggestionCount = Int where 1 <= it <= 100
data Wanted is http.Query { limit: SuggestionCount = 20 }

data CutLine { link: Text, saving: Money, total_after: Money }

// `to_site_of` is a workload whose required recovery site has the new host in it.
data MoveLine {
  workload: Text,
  from_host: Text,
  to_host: Text,
  saving: Money,
  total_after: Money,
  to_site_of: Text?,
}

type SuggestionLine = cut_link(CutLine) | move_workload(MoveLine)
SuggestionLine is Json { tag = :member("action") }

fn suggestion_line(estate: Estate, total: Money, suggestion: Suggestion) -> SuggestionLine {
  claim if total.units == cents_owed(estate) and suggestions.is_sound(estate, suggestion) {
    can_be_followed(result, estate)
  }

  (saving, total_after) = (suggestion.saving, total - suggestion.saving)
  match suggestion.change {
    :cut(link) => :cut_link(CutLine { link: estate.links[link].name, saving, total_after })
    :move(workload, to) => :move_workload(MoveLine {
      workload: estate.workloads[workload].name,
      from_host: estate.hosts[estate.workloads[workload].host].name,
      to_host: estate.hosts[to].name,
      saving,
      total_after,
      to_site_of: recovery.site_owner(estate, to),
    })
  }
}

data SuggestionsReply is Json { total: Money, suggestions: List<SuggestionLine> }

fn suggestions_reply(estate: Estate, limit: Size) -> SuggestionsReply {
  claim result.total.units == cents_owed(estate)
  claim result.suggestions.size <= limit
  claim every line in result.suggestions { can_be_followed(line, estate) }

  advice = suggestions.advise(estate, limit)
  lines = advice.suggestions.map(suggestion => suggestion_line(estate, advice.total, suggestion))
  SuggestionsReply { total: advice.total, suggestions: lines }
}

fn suggest(caller: SignedIn<User>, request: Request, wanted: Wanted) -> SuggestionsReply {
  records = loading.read_records(caller)
  request.compute(() => suggestions_reply(records.estate(), wanted.limit))
}
