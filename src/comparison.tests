import random
import ./estate { Contract, Host, Workload }
import ./model
import ./model_replies

test "two estates compare as they do in the plain version" {
  for seed in 0..2_000 {
    var rng = random.new(u64(seed))
    (before, other) = (model.random_named_estate(edit rng), model.random_named_estate(edit rng))
    expect json.encode(compare(before, other)) == model_replies.comparison(before, other)

    // Most of these leave some products as they were.
    link = model.random_link(edit rng, "new", before.hosts.size, before.clusters.size)
    linked = model.with_link(before, link)
    expect json.encode(compare(linked, before)) == model_replies.comparison(linked, before)
  }
}

fn one_installation(host: Str, cores: estate.Cores, price: estate.Price) -> Estate {
  Estate {
    clusters: [],
    hosts: [Host { name: host, cores, cluster: none }],
    links: [],
    contracts: [Contract { product: "db", price_per_core: price, counts: [] }],
    workloads: [Workload { name: "w", host: 0, products: [0], recovery_site: none }],
  }
}

test "a product has a line if only its cost, only its cores or only its hosts differ" {
  free = one_installation("a", 8, 0)
  changed =
    each(one_installation("a", 8, 1), one_installation("a", 9, 0), one_installation("b", 8, 0))
  expect compare(free, changed).products.size == 1
  expect compare(changed, changed).products.is_empty()
}
