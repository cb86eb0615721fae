// The server's routes, each with a request that works. They're asked of the server, so a test that
// walks them also covers any that's added later.
import server/scenarios { fill_in_path, served_routes }
import ./bodies { host, link, workload }
import ./calls { admin, put }

// The request works after `put_prod_and_dr`. A write changes the record named "spare", and a read
// of one product asks for "db". A GET and a DELETE have no body.
pub data Route { method: Text, pattern: Text, writes: Bool, path: Text, body: Text }

// The least role that may use a route, and a body for its PUT or POST.
fn sample(pattern: Str) -> (Text, Text) {
  new_link = link("recovery", host("prod-1"), host("dr-1"))
  match pattern {
    "/accounts/:name" => ("admin", `{"role":"admin"}`)
    "/clusters/:name" => ("platform", "\{}")
    "/hosts/:name" => ("platform", `{"cores":2}`)
    "/links/:name" => ("platform", new_link)
    "/workloads/:name" => ("platform", workload("dr-1", []))
    "/contracts/:product" => ("finance", `{"price_per_core":2,"counts":[]}`)
    "/preview" => ("finance", new_link)
    "/plans/preview" => ("finance", `{"put":{"clusters":[{"name":"spare"}]}}`)
    "/plans/apply" => ("platform", `{"put":{"clusters":[{"name":"spare"}]},"total_after":0}`)
    else => panic("every route but a GET has a sample")
  }
}

pub fn every_route() -> List<Route> {
  served_routes().map(((method, pattern)) => {
    writes = method != "GET" and not pattern.ends_with("/preview")
    path = fill_in_path(pattern, [if writes { "spare" } else { "db" }])[0]
    body: Text = if method is "GET" | "DELETE" { "" } else { sample(pattern).1 }
    Route { method, pattern, writes, path, body }
  })
}

pub fn every_write() -> List<Route> { every_route().filter(route => route.writes) }

pub fn every_put() -> List<Route> { every_route().filter(route => route.method == "PUT") }

pub fn Route.least_role(self) -> Text { sample(@pattern).0 }

pub fn Route.success(self) -> Int {
  if @method == "DELETE" { 204 } else { 200 }
}

// For "/contracts/:product", it's ("contracts", "product").
pub fn Route.list_and_key(self) -> (Text, Text) {
  (list, key) = @pattern[1..].cut_text("/:")
  (list, key else panic("the route is for one record"))
}

// Readies the record that a write changes, so that its request would make a difference.
pub fn Route.prepare(self) {
  if @method == "DELETE" { return put(@path, sample(@pattern).1) }
  _ = admin().delete(if @path == "/plans/apply" { "/clusters/spare" } else { @path })
}
