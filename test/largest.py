#!/usr/bin/env python3
"""Fills every quota, in a few shapes that are hard in different ways, and calls each route."""
import random
from service import call, replace_rows, running_server

HOSTS, CLUSTERS, LINKS, CONTRACTS, WORKLOADS, PRODUCTS_EACH = 5000, 2000, 10000, 100, 10000, 10
CORES, PRICE = 10000, 1000000
KINDS = ["cluster", "migration", "recovery"]


def name(prefix, number):
    return f"{prefix}{number:05}".ljust(100, "x")


def host(number):
    return {"host": name("h", number)}


def cluster(number):
    return {"cluster": name("c", number)}


def mixed_kinds(contract):
    return [kind for i, kind in enumerate(KINDS) if ~contract >> i & 1]


def load(links, workloads, kinds_of=mixed_kinds):
    def columns(place):
        return [(place or {}).get("host"), (place or {}).get("cluster")]

    replace_rows({
        "cluster": [[name("c", n)] for n in range(CLUSTERS)],
        "host": [[name("h", n), CORES, name("c", n * CLUSTERS // HOSTS)] for n in range(HOSTS)],
        "link": [
            [name("l", n), kind, *columns(start), *columns(end), two_way]
            for n, (kind, start, end, two_way) in enumerate(links)
        ],
        "contract": [[name("p", n), PRICE, "{%s}" % ",".join(kinds_of(n))] for n in range(CONTRACTS)],
        "workload": [
            [name("w", n), name("h", on), *columns(site)] for n, (on, site) in enumerate(workloads)
        ],
        "installation": [
            [name("w", n), name("p", (n * PRODUCTS_EACH + i) % CONTRACTS)]
            for n in range(WORKLOADS)
            for i in range(PRODUCTS_EACH)
        ],
    })


def chain():
    """Each host leads to the next, and the workloads are spread over the last few."""
    links = [(kind, host(n), host(n + 1), False) for kind in KINDS[1:] for n in range(HOSTS - 1)]
    links += [("migration", host(n), host(n + 2), False) for n in range(LINKS - len(links))]
    starts = [HOSTS - 2 - n // 10 for n in range(WORKLOADS)]
    return links, [(on, host(on + 1)) for on in starts]


def star():
    """Every workload is on one host, which has a recovery link to each of their sites."""
    ends = [host(n) for n in range(1, HOSTS)] + [cluster(n) for n in range(1, CLUSTERS)]
    links = [("recovery", host(0), end, False) for end in ends]
    links += [("migration", host(n + 1), host(n), False) for n in range(LINKS - len(links))]
    return links, [(0, ends[n % len(ends)]) for n in range(WORKLOADS)]


def mesh():
    """Random links, which join most hosts to most others."""
    rng = random.Random(1)
    places = [host(n) for n in range(HOSTS)] + [cluster(n) for n in range(CLUSTERS)]
    links = [(rng.choice(KINDS[1:]), *rng.sample(places, 2), True) for _ in range(LINKS)]
    return links, [(rng.randrange(HOSTS), None) for _ in range(WORKLOADS)]


def follow(suggestion, workloads):
    if suggestion["action"] == "cut_link":
        call("DELETE", f"/links/{suggestion['link']}", status=204)
        return
    number = int(suggestion["workload"][1:6])
    call("PUT", f"/workloads/{suggestion['workload']}", {
        "host": suggestion["to_host"],
        "products": [name("p", (number * PRODUCTS_EACH + i) % CONTRACTS) for i in range(PRODUCTS_EACH)],
        "recovery_site": workloads[number][1],
    })


def try_shape(shape, suggestion_count):
    print(shape.__name__)
    links, workloads = shape()
    load(links, workloads)
    new_link = {"kind": "migration", "from": host(HOSTS - 1), "to": host(0), "two_way": True}
    for path, body in [
        ("clusters", None),
        ("hosts", {"cores": 1}),
        ("links", new_link),
        ("workloads", {"host": name("h", 0), "products": []}),
        ("contracts", {"price_per_core": 1, "counts": []}),
    ]:
        assert call("GET", f"/{path}")["items"]
        assert "at most" in call("PUT", f"/{path}/one-too-many", body, status=409)["error"]

    assert name("c", 0) in call("PUT", f"/hosts/{name('h', 0)}", {"cores": 1}, status=409)["error"]
    if site := workloads[0][1]:
        moved = {"host": name("h", 1), "products": []}
        assert site["host"] in call("PUT", f"/workloads/{name('w', 0)}", moved, status=409)["error"]

    call("PUT", f"/hosts/{name('h', 0)}", {"cores": CORES, "cluster": name("c", 0)})
    bill = call("GET", "/bill")
    assert bill["total"] == PRICE * sum(line["charged_cores"] for line in bill["products"])
    explained = call("GET", f"/bill/{name('p', 0)}")
    assert sum(line["cost"] for line in explained["hosts"]) == bill["products"][0]["cost"]

    suggestions = call("GET", "/suggestions?limit=100")["suggestions"]
    assert len(suggestions) == suggestion_count, len(suggestions)
    if suggestions:
        follow(suggestions[0], workloads)
        assert call("GET", "/bill")["total"] == bill["total"] - suggestions[0]["saving"]

    call("DELETE", f"/links/{name('l', LINKS - 1)}", status=204)
    previewed = call("POST", "/preview", new_link)
    call("PUT", "/links/previewed", new_link)
    assert call("GET", "/bill")["total"] == previewed["total_after"]


def try_longest_reply():
    """One link opens all the other hosts to every product, so its preview names each 100 times."""
    print("longest reply")
    links = [("migration", host(n), host(n + 1), False) for n in range(HOSTS - 1)]
    load(links, [(HOSTS - 1, None)] * WORKLOADS, kinds_of=lambda _: ["migration"])
    new_link = {"kind": "migration", "from": host(HOSTS - 1), "to": host(0), "two_way": False}
    previewed = call("POST", "/preview", new_link)
    assert previewed["total_after"] == CONTRACTS * HOSTS * CORES * PRICE
    added = [name("h", n) for n in range(HOSTS - 1)]
    assert [line["added_hosts"] for line in previewed["products"]] == [added] * CONTRACTS


with running_server():
    try_longest_reply()
    try_shape(chain, 1)
    try_shape(star, 0)
    try_shape(mesh, 100)
