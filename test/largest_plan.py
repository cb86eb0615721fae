#!/usr/bin/env python3
"""With every quota full, each route answers a plan of 500 changes within 10 seconds."""
import time
from estates import CONTRACTS, CORES, HOSTS, LINKS, LONG, PRICE, SHORT, WORKLOADS
from service import call, running_server

CHANGES, MOST_SECONDS = 500, 10


def timed(path, body, status=200):
    began = time.monotonic()
    reply = call("POST", path, body, status)
    assert time.monotonic() - began < MOST_SECONDS, f"{path} took too long"
    return reply


def preview_and_apply(plan):
    assert sum(len(changes) for lists in plan.values() for changes in lists.values()) == CHANGES
    previewed = timed("/plans/preview", plan)
    assert timed("/plans/apply", {**plan, "total_after": int(previewed["total_after"])}) == previewed
    assert call("GET", "/bill")["total"] == previewed["total_after"]
    return previewed


def try_longest_reply():
    """The plan opens all the other hosts to every product, and then another closes them."""
    print("longest reply")
    links, _ = LONG.chain()
    LONG.load(links, [(HOSTS - 1, None)] * WORKLOADS, kinds_of=lambda _: ["migration"])
    back = {"name": "back", "kind": "migration", "from": LONG.host(HOSTS - 1), "to": LONG.host(0), "two_way": False}
    others = [LONG.name("h", n) for n in range(HOSTS - 1)]

    spare_links = [LONG.name("l", LINKS - n) for n in range(1, CHANGES)]
    opened = preview_and_apply({"put": {"links": [back]}, "delete": {"links": spare_links}})
    assert opened["total_after"] == CONTRACTS * HOSTS * CORES * PRICE
    assert [line["added_hosts"] for line in opened["products"]] == [others] * CONTRACTS

    spare_workloads = [LONG.name("w", n) for n in range(1, CHANGES)]
    closed = preview_and_apply({"delete": {"links": ["back"], "workloads": spare_workloads}})
    assert [line["removed_hosts"] for line in closed["products"]] == [others] * CONTRACTS


def try_switching_off():
    """A plan switches off 500 hosts of a chain, which cuts it, and another switches them on again."""
    print("switching off")
    links, _ = SHORT.chain()
    SHORT.load(links, [(0, None)] * WORKLOADS, kinds_of=lambda _: ["migration"])

    def switch(off):
        numbers = range(100, 100 + CHANGES)
        hosts = [
            {"name": SHORT.name("h", n), "cores": CORES, "cluster": SHORT.cluster_of(n), "off": off} for n in numbers
        ]
        return preview_and_apply({"put": {"hosts": hosts}})["total_after"]

    assert switch(True) == CONTRACTS * 100 * CORES * PRICE
    moved = {"host": SHORT.name("h", 100), "products": []}
    assert "that's off" in call("PUT", f"/workloads/{SHORT.name('w', 0)}", moved, status=409)["error"]

    # The links before this one each have a way around them.
    assert call("GET", "/suggestions?limit=1")["suggestions"][0]["link"] == SHORT.name("l", 3)
    assert switch(False) == CONTRACTS * HOSTS * CORES * PRICE


def try_quotas():
    """The preview has its own copy of the quotas. The plans that pass show that none is too low."""
    for kind, record in [
        ("clusters", {"name": "new"}),
        ("hosts", {"name": "new", "cores": 1}),
        ("links", {"name": "new", "kind": "migration", "from": SHORT.host(0), "to": SHORT.host(1), "two_way": False}),
        ("workloads", {"name": "new", "host": SHORT.name("h", 0), "products": []}),
        ("contracts", {"product": "new", "price_per_core": 1, "counts": []}),
    ]:
        body = {field: value for field, value in record.items() if value != "new"}
        alone = call("PUT", f"/{kind}/new", body, status=409)
        assert timed("/plans/preview", {"put": {kind: [record]}}, 409) == {"error": alone["error"], "code": "over_quota"}


def try_shape(shape):
    """Each plan has the database check its rules for many rows, and leaves every quota full."""
    print(shape.__name__)
    links, workloads = shape()
    SHORT.load(links, workloads)

    def workload(new_name, n):
        on, site = workloads[n]
        products = [SHORT.name("p", i) for i in range(5)]
        return {"name": new_name, "host": SHORT.name("h", on), "products": products, "recovery_site": site}

    def link(n):
        kind, start, end, _ = links[n]
        return {"name": SHORT.name("l", n), "kind": kind, "from": end, "to": start, "two_way": True}

    preview_and_apply({"put": {"workloads": [workload(SHORT.name("w", n), n) for n in range(CHANGES)]}})
    preview_and_apply({
        "put": {
            "hosts": [{"name": SHORT.name("h", n), "cores": 1, "cluster": SHORT.cluster_of(n)} for n in range(100)],
            "links": [link(n * 50) for n in range(200)],
            "workloads": [workload(f"new-{n}", n) for n in range(100)],
        },
        "delete": {"workloads": [SHORT.name("w", n) for n in range(100)]},
    })


with running_server():
    try_longest_reply()
    try_switching_off()
    for shape in [SHORT.chain, SHORT.star, SHORT.mesh]:
        try_shape(shape)
    try_quotas()
