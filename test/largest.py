#!/usr/bin/env python3
"""Fills every quota, in a few shapes that are hard in different ways, and calls each route."""
from estates import CONTRACTS, CORES, HOSTS, LINKS, LONG, PRICE, PRODUCTS_EACH, WORKLOADS
from service import call, running_server

host, load, name = LONG.host, LONG.load, LONG.name


def follow(suggestion, workloads):
    if suggestion["action"] == "cut_link":
        call("DELETE", f"/links/{suggestion['link']}", status=204)
        return
    number = int(suggestion["workload"][1:6])
    call("PUT", f"/workloads/{suggestion['workload']}", {
        "host": suggestion["to_host"],
        "products": [name("p", (number * PRODUCTS_EACH + i) % CONTRACTS) for i in range(PRODUCTS_EACH)],
        "recovery_site": workloads[number][1],
    })


def try_shape(shape, suggestion_count):
    print(shape.__name__)
    links, workloads = shape()
    load(links, workloads)
    new_link = {"kind": "migration", "from": host(HOSTS - 1), "to": host(0), "two_way": True}
    for path, body in [
        ("clusters", None),
        ("hosts", {"cores": 1}),
        ("links", new_link),
        ("workloads", {"host": name("h", 0), "products": []}),
        ("contracts", {"price_per_core": 1, "counts": []}),
    ]:
        assert call("GET", f"/{path}")["items"]
        assert "at most" in call("PUT", f"/{path}/one-too-many", body, status=409)["error"]

    assert name("c", 0) in call("PUT", f"/hosts/{name('h', 0)}", {"cores": 1}, status=409)["error"]
    if site := workloads[0][1]:
        moved = {"host": name("h", 1), "products": []}
        assert site["host"] in call("PUT", f"/workloads/{name('w', 0)}", moved, status=409)["error"]

    call("PUT", f"/hosts/{name('h', 0)}", {"cores": CORES, "cluster": name("c", 0)})
    bill = call("GET", "/bill")
    assert bill["total"] == PRICE * sum(line["charged_cores"] for line in bill["products"])
    explained = call("GET", f"/bill/{name('p', 0)}")
    assert sum(line["cost"] for line in explained["hosts"]) == bill["products"][0]["cost"]

    suggestions = call("GET", "/suggestions?limit=100")["suggestions"]
    assert len(suggestions) == suggestion_count, len(suggestions)
    if suggestions:
        follow(suggestions[0], workloads)
        assert call("GET", "/bill")["total"] == bill["total"] - suggestions[0]["saving"]

    call("DELETE", f"/links/{name('l', LINKS - 1)}", status=204)
    previewed = call("POST", "/preview", new_link)
    call("PUT", "/links/previewed", new_link)
    assert call("GET", "/bill")["total"] == previewed["total_after"]


def try_longest_reply():
    """One link opens all the other hosts to every product, so its preview names each 100 times."""
    print("longest reply")
    links = [("migration", host(n), host(n + 1), False) for n in range(HOSTS - 1)]
    load(links, [(HOSTS - 1, None)] * WORKLOADS, kinds_of=lambda _: ["migration"])
    new_link = {"kind": "migration", "from": host(HOSTS - 1), "to": host(0), "two_way": False}
    previewed = call("POST", "/preview", new_link)
    assert previewed["total_after"] == CONTRACTS * HOSTS * CORES * PRICE
    added = [name("h", n) for n in range(HOSTS - 1)]
    assert [line["added_hosts"] for line in previewed["products"]] == [added] * CONTRACTS


with running_server():
    try_longest_reply()
    try_shape(LONG.chain, 1)
    try_shape(LONG.star, 0)
    try_shape(LONG.mesh, 100)
