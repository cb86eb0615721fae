// The path of each kind of record. Records of different kinds can share a name, but not a path, so
// a plan tells them apart by this, and its refusals name them by it.

pub fn of_cluster(name: Str) -> Text { "/clusters/{name}" }
pub fn of_host(name: Str) -> Text { "/hosts/{name}" }
pub fn of_link(name: Str) -> Text { "/links/{name}" }
pub fn of_workload(name: Str) -> Text { "/workloads/{name}" }
pub fn of_contract(product: Str) -> Text { "/contracts/{product}" }
