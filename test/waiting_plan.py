#!/usr/bin/env python3
"""Holds a plan or a write halfway, which a scene can't do, and sends the other."""
import os, time, urllib.request
from concurrent.futures import ThreadPoolExecutor
from service import call, count_waiting, holding, replace_rows, running_server, wait_for

# It moves `orders` to the pod, with `vault` as its site, and makes the hundredth contract.
PLAN = {
    "put": {
        "hosts": [{"name": "solo", "cores": 1, "cluster": "lab"}, {"name": "spare", "cores": 1, "off": True}],
        "contracts": [{"product": "last", "price_per_core": 0, "counts": []}],
        "workloads": [
            {"name": "orders", "host": "pod-1", "products": ["db", "p1"], "recovery_site": {"cluster": "vault"}},
            {"name": "wiki", "host": "unused", "products": [], "recovery_site": {"cluster": "vault"}},
        ],
    },
    "delete": {"links": ["prod-dr"], "hosts": ["retired"]},
    "total_after": 16,
}


def reset():
    replace_rows({
        "cluster": [["dr"], ["vault"], ["lab"], ["pod"]],
        "host": [
            ["prod-1", 8, None, False], ["dr-1", 32, "dr", False], ["pod-1", 16, "pod", False],
            ["vault-1", 16, "vault", False], ["solo", 1, None, False], ["retired", 1, None, False],
            ["unused", 1, "pod", False], ["spare", 1, None, False],
        ],
        "link": [
            ["prod-dr", "recovery", "prod-1", None, None, "dr", False],
            ["pod-vault", "recovery", None, "pod", None, "vault", False],
        ],
        "contract": [["db", 1, "{}"]] + [[f"p{n}", 0, "{}"] for n in range(98)],
        "workload": [["orders", "prod-1", None, "dr"]],
        "installation": [["orders", "db"]],
    })


def write_during_plan(method, path, body, status):
    """The write begins after the plan was priced, and before it's saved."""
    reset()
    with ThreadPoolExecutor() as threads:
        with holding("select from workload where name = 'orders' for update"):
            plan = threads.submit(call, "POST", "/plans/apply", PLAN)
            wait_for(lambda: count_waiting() == 1)
            write = threads.submit(call, method, path, body, status)
            wait_for(lambda: write.done() or count_waiting() == 2)
            assert not write.done(), f"{method} {path} didn't wait for the plan"
            assert call("GET", "/bill")["total"] == 8
        assert plan.result()["total_after"] == 16
        return write.result()


def try_writes_during_a_plan():
    write_during_plan("PUT", "/hosts/pod-1", {"cores": 24, "cluster": "pod"}, 200)
    assert call("GET", "/bill")["total"] == 24

    # Each of these was allowed when it began, and isn't once the plan has been saved.
    needs_prod_dr = {"host": "prod-1", "products": [], "recovery_site": {"cluster": "dr"}}
    for method, path, body, reason in [
        ("PUT", "/hosts/solo", {"cores": 2}, "was left out"),
        ("PUT", "/workloads/wiki", {"host": "solo", "products": []}, "was left out"),
        ("PUT", "/workloads/new", {"host": "retired", "products": []}, "hasn't been recorded"),
        ("PUT", "/hosts/spare", {"cores": 2, "cluster": None}, "was left out"),
        ("PUT", "/workloads/new", {"host": "spare", "products": []}, "that's off"),
        ("PUT", "/hosts/unused", {"cores": 1, "cluster": "pod", "off": True}, "that's off"),
        ("DELETE", "/contracts/p1", None, "still names"),
        ("DELETE", "/clusters/lab", None, "still names"),
        ("DELETE", "/hosts/unused", None, "still names"),
        ("DELETE", "/links/pod-vault", None, "recovery site"),
        ("DELETE", "/hosts/vault-1", None, "recovery site"),
        ("PUT", "/hosts/pod-1", {"cores": 16, "cluster": None}, "recovery site"),
        ("PUT", "/hosts/vault-1", {"cores": 16, "cluster": "vault", "off": True}, "recovery site"),
        ("PUT", "/workloads/new", needs_prod_dr, "recovery site"),
        ("PUT", "/contracts/one-too-many", {"price_per_core": 0, "counts": []}, "at most"),
    ]:
        assert reason in write_during_plan(method, path, body, 409)["error"], path
        assert call("GET", "/bill")["total"] == 16


def try_plan_during_write(statement, total_after):
    """The plan is sent before the write has committed, and has to be priced with it."""
    reset()
    with ThreadPoolExecutor() as threads:
        with holding(statement):
            plan = threads.submit(call, "POST", "/plans/apply", PLAN, 409)
            wait_for(lambda: plan.done() or count_waiting() == 1)
        assert plan.result()["total_after"] == total_after


def try_health_behind_plans():
    """Plans hold every connection, for longer than a lost database may go unnoticed."""
    reset()
    token = call("PUT", "/accounts/pat", {"role": "platform"})["token"]
    plans = [{"put": {"clusters": [{"name": f"new-{n}"}]}, "total_after": 8} for n in range(60)]
    with ThreadPoolExecutor(len(plans)) as threads:
        with holding("lock table cluster, account"):
            # Transactions can't have the last two connections, so the rest wait to look up a token.
            replies = [threads.submit(call, "POST", "/plans/apply", plan) for plan in plans[:50]]
            wait_for(lambda: count_waiting() >= 14)
            replies += [threads.submit(call, "POST", "/plans/apply", plan, token=token) for plan in plans[50:]]
            for _ in range(32):
                assert urllib.request.urlopen(os.environ["URL"] + "/healthz").status == 200
                time.sleep(0.5)
            assert not any(reply.done() for reply in replies)
        for reply in replies:
            reply.result()


with running_server():
    try_health_behind_plans()
    try_writes_during_a_plan()
    try_plan_during_write("update host set cores = 24 where name = 'pod-1'", 24)
    try_plan_during_write("update contract set price_per_core = 2 where product = 'db'", 32)
    try_plan_during_write(
        "insert into workload values ('new', 'solo'); insert into installation values ('new', 'db')", 17
    )
