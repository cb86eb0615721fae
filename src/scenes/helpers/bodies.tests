// The JSON that the scenes send, and a reply that several of them read.
import json { Json }
import /src/estate { Money }

pub fn host(name: Str) -> Text { `{"host":"` + name + `"}` }
pub fn cluster(name: Str) -> Text { `{"cluster":"` + name + `"}` }

pub fn link(kind: Str, from: Str, to: Str, two_way: Bool = false) -> Text {
  "\{\"kind\":\"{kind}\",\"from\":{from},\"to\":{to},\"two_way\":{two_way}}"
}

pub fn workload(on_host: Str, products: [Str], site: Str = "null") -> Text {
  "\{\"host\":\"{on_host}\",\"products\":{json.encode(products)},\"recovery_site\":{site}}"
}

// A PUT's body as a plan lists it.
pub fn named(name: Str, body: Str) -> Text { "\{\"name\":\"{name}\",{body[1..]}" }

pub fn hosts_plan(records: [Text]) -> Text { `{"put":{"hosts":[` + records.join(",") + "]}}" }

pub fn with_total(plan: Str, agreed: Str) -> Text { "\{\"total_after\":{agreed},{plan[1..]}" }

pub type ReachedBy = installation | cluster(Text) | link(Text)

// A line of a product's bill.
pub data ChargedHost is Json {
  host: Text,
  cores: Int,
  cost: Money,
  workload: Text,
  reached_by: ReachedBy,
  from_host: Text?,
}
