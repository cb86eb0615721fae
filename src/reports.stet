// The routes that price the estate. Each reads it once, and then computes without holding a
// connection or keeping other requests waiting.
import error
import format
import json { Json }
import server/http { Request, SignedIn }
import server/verbs { Verbs }
import ./access { User }
import ./bill { Charge, is_right }
import ./errors
import ./estate { Estate, Link, Money }
import ./links { LinkSettings }
import ./loading
import ./names { Name }
import ./preview
import ./reach { Network }
import ./reasons { Reason }
import ./recovery
import ./rules {
  cents_owed, cents_owed_for, cores_owed, cores_owed_for, could_run, is_installed,
  keeps_recovery_sites,
}
import ./suggestions { Change, Suggestion, is_changed }

part proofs/reports

pub fn add_routes(edit router: http.Router<User>) {
  // No report saves anything, a preview included.
  claim before http.Router.adds(_, route, _) { not route.writes }

  // On the largest estate these can pass a request's CPU limit. They then go on behind other work.
  router.with(http.Options { slow: :finish }, group => {
    group.read("GET /bill", show_bill)
    group.read("GET /bill/:product", explain_product)
    group.read("POST /preview", preview_link)
    group.read("GET /suggestions", suggest)
  })
}

// `installed_cores` are those of the hosts that the product is on today, for comparison.
data ProductLine is Json {
  product: Text,
  price_per_core: Money,
  installed_cores: Int,
  charged_cores: Int,
  cost: Money,
}

fn product_line(estate: Estate, product: Size, charge: Charge) -> ProductLine {
  require product < estate.contracts.size
  claim if is_right(charge, estate, product) { shows_charge(result, estate, product) }

  contract = estate.contracts[product]
  ProductLine {
    product: contract.product,
    price_per_core: contract.price_per_core,
    installed_cores: installed_cores(estate, product),
    charged_cores: charge.cores,
    cost: charge.cost,
  }
}

fn installed_cores(estate: Estate, product: Size) -> Int {
  claim result == cores_installed_on(estate, product)

  var is_on = List.filled(estate.hosts.size, false)
  for at, workload in estate.workloads {
    invariant every host, is_marked in is_on {
      is_marked
        == any done in estate.workloads[..at] { done.host == host and done.products.has(product) }
    }

    if workload.products.has(product) { is_on[workload.host] = true }
  }

  var cores = 0
  for at, host in estate.hosts {
    if is_on[at] { cores += host.cores }
  }

  cores
}

data BillReply is Json { total: Money, products: List<ProductLine> }

fn bill_reply(estate: Estate) -> BillReply {
  claim result.total.units == cents_owed(estate)
  claim result.products.size == estate.contracts.size
  claim every product, line in result.products { shows_charge(line, estate, product) }

  priced = bill.bill_for(estate)
  products = List.filled_by(priced.charges.size, at => product_line(estate, at, priced.charges[at]))
  BillReply { total: priced.total, products }
}

fn show_bill(caller: SignedIn<User>, request: Request) -> BillReply {
  records = loading.read_records(caller)
  request.compute(() => bill_reply(records.estate()))
}

// In JSON, it's "installation", {"cluster":"prod"} or {"link":"prod-dr"}.
type ReachedBy = installation | cluster(Text) | link(Text)

data HostLine is Json {
  host: Text,
  cores: Int,
  cost: Money,
  workload: Text,
  reached_by: ReachedBy,
  from_host: Text?,
}

fn host_line(estate: Estate, price: Money, reason: Reason) -> HostLine {
  claim shows_reason(result, estate, price, reason)

  host = estate.hosts[reason.host]
  HostLine {
    host: host.name,
    cores: host.cores,
    cost: price * host.cores,
    workload: estate.workloads[reason.workload].name,
    reached_by: match reason.step?.via {
      none => :installation
      some(:cluster(cluster)) => :cluster(estate.clusters[cluster])
      some(:link(link)) => :link(estate.links[link].name)
      some(:membership) => panic("a move between hosts is within a cluster or over a link")
    },
    from_host: reason.step.map(step => estate.hosts[step.from].name),
  }
}

data ProductReply is Json { summary: format.Flat<ProductLine>, hosts: List<HostLine> }

fn product_reply(estate: Estate, product: Size) -> ProductReply {
  claim shows_charge(result.summary.value, estate, product)
  claim lists_hosts(result.hosts, estate, product)

  // The lines account for every cent that the product costs.
  claim result.hosts.sum(line => line.cost.units) == result.summary.value.cost.units

  network = Network(estate)
  summary = product_line(estate, product, bill.charge_for(network, product))
  hosts = reasons.reasons_for(network, product)
    .map(reason => host_line(estate, summary.price_per_core, reason))
  proof host_lines_add_up(hosts, estate, product)
  ProductReply { summary: format.Flat(summary), hosts }
}

fn explain_product(caller: SignedIn<User>, request: Request, product: Name) -> ProductReply {
  records = loading.read_records(caller)
  at = error.found(records.contracts.find_where(contract => contract.product == product))
  request.compute(() => product_reply(records.estate(), at))
}

data ProductIncrease is Json {
  product: Text,
  increase: Money,
  added_cores: Int,
  added_hosts: List<Text>,
}

// `products` has those that would reach more hosts.
data PreviewReply is Json {
  total_before: Money,
  total_after: Money,
  increase: Money,
  products: List<ProductIncrease>,
}

fn preview_reply(estate: Estate, link: Link) -> PreviewReply {
  spec linked = preview.with_link(estate, link)
  claim result.total_before.units == cents_owed(estate)
  claim result.total_after.units == cents_owed(linked)
  claim result.increase.units == cents_owed(linked) - cents_owed(estate)
  claim shows_increases(result.products, estate, linked, estate.contracts.size)

  // The lines account for every cent of the increase.
  claim result.products.sum(line => line.increase.units) == result.increase.units

  priced = preview.preview_link(estate, link)
  var products = List<ProductIncrease>()
  for product, contract in estate.contracts {
    invariant shows_increases(products, estate, linked, product)
    invariant products.sum(line => line.increase.units)
      == range_list(0, product).sum(done => cents_owed_for(linked, done))
        - range_list(0, product).sum(done => cents_owed_for(estate, done))

    (before, after) = (priced.before.charges[product], priced.after.charges[product])
    var added_hosts = List<Text>()
    for at, host in estate.hosts {
      invariant added_hosts
        == range_list(0, at)
          .filter(done => could_run(linked, product, done) and not could_run(estate, product, done))
          .map(done => host_name(estate, done))

      if after.is_charged[at] and not before.is_charged[at] { added_hosts.push(host.name) }
    }

    proof same_hosts_cost_the_same(estate, link, linked, product)
    if added_hosts.is_empty() { continue }
    products.push(ProductIncrease {
      product: contract.product,
      increase: after.cost - before.cost,
      added_cores: after.cores - before.cores,
      added_hosts,
    })
  }

  PreviewReply {
    total_before: priced.before.total,
    total_after: priced.after.total,
    increase: priced.increase,
    products,
  }
}

// Returns none if either end isn't recorded.
fn proposed_link(estate: Estate, new: LinkSettings) -> Link? {
  claim (result is none)
    == (estate.find_place(new.from) is none or estate.find_place(new.to) is none)
  claim if result is some(link) {
    estate.is_named(link.from, new.from)
      and estate.is_named(link.to, new.to)
      and link.kind == new.kind
      and link.two_way == new.two_way
  }

  (from, to) = (try estate.find_place(new.from), try estate.find_place(new.to))
  Link { name: "preview", kind: new.kind, from, to, two_way: new.two_way }
}

fn preview_link(caller: SignedIn<User>, request: Request, new: LinkSettings) -> http.Response {
  new.validate()
  records = loading.read_records(caller)

  // The reply can be 50 MB, so encoding it outside `compute` could pass the request's CPU limit.
  body = request.compute(() => {
    estate = records.estate()
    link = proposed_link(estate, new) else fail errors.not_recorded()
    json.encode(preview_reply(estate, link))
  })

  http.json(200, body)
}

type SuggestionCount = Int where 1 <= it <= 100
data Wanted is http.Query { limit: SuggestionCount = 20 }

data CutLine { link: Text, saving: Money, total_after: Money }

// `to_site_of` is a workload whose required recovery site has the new host in it.
data MoveLine {
  workload: Text,
  from_host: Text,
  to_host: Text,
  saving: Money,
  total_after: Money,
  to_site_of: Text?,
}

type SuggestionLine = cut_link(CutLine) | move_workload(MoveLine)
SuggestionLine is Json { tag = :member("action") }

fn suggestion_line(estate: Estate, total: Money, suggestion: Suggestion) -> SuggestionLine {
  claim if total.units == cents_owed(estate) and suggestions.is_sound(estate, suggestion) {
    can_be_followed(result, estate)
  }

  (saving, total_after) = (suggestion.saving, total - suggestion.saving)
  match suggestion.change {
    :cut(link) => :cut_link(CutLine { link: estate.links[link].name, saving, total_after })
    :move(workload, to) => :move_workload(MoveLine {
      workload: estate.workloads[workload].name,
      from_host: estate.hosts[estate.workloads[workload].host].name,
      to_host: estate.hosts[to].name,
      saving,
      total_after,
      to_site_of: recovery.site_owner(estate, to),
    })
  }
}

data SuggestionsReply is Json { total: Money, suggestions: List<SuggestionLine> }

fn suggestions_reply(estate: Estate, limit: Size) -> SuggestionsReply {
  claim result.total.units == cents_owed(estate)
  claim result.suggestions.size <= limit
  claim every line in result.suggestions { can_be_followed(line, estate) }

  advice = suggestions.advise(estate, limit)
  lines = advice.suggestions.map(suggestion => suggestion_line(estate, advice.total, suggestion))
  SuggestionsReply { total: advice.total, suggestions: lines }
}

fn suggest(caller: SignedIn<User>, request: Request, wanted: Wanted) -> SuggestionsReply {
  records = loading.read_records(caller)
  request.compute(() => suggestions_reply(records.estate(), wanted.limit))
}
