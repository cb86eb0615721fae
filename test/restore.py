#!/usr/bin/env python3
"""Backs up and restores by README.md's own commands."""
import pathlib, re, subprocess
from service import call, running_server, sql

README = (pathlib.Path(__file__).parent.parent / "README.md").read_text()
SECTION = README.split("\n## Backing up and restoring\n")[1].split("\n## ")[0]
BACK_UP, RESTORE = re.findall(r"(?:^    .*\n)+", SECTION, re.MULTILINE)


def run(commands):
    subprocess.run(commands, shell=True, stdout=subprocess.DEVNULL, check=True)


def empty_the_database():
    """A script isn't allowed to create another."""
    sql("set client_min_messages = warning; drop owned by current_user cascade")


def add_account(name, role):
    return call("PUT", f"/accounts/{name}", {"role": role})["token"]


def put_estate():
    for name, cores in [("a", 64), ("b", 64), ("b-dr", 4)]:
        call("PUT", f"/hosts/{name}", {"cores": cores})
    call("PUT", "/links/r", {"kind": "recovery", "from": {"host": "b"}, "to": {"host": "b-dr"}, "two_way": False})
    call("PUT", "/contracts/bigdb", {"price_per_core": 100, "counts": ["cluster", "migration", "recovery"]})
    call("PUT", "/workloads/orders", {"host": "a", "products": ["bigdb"]})
    call("PUT", "/workloads/wiki", {"host": "b", "products": [], "recovery_site": {"host": "b-dr"}})


def try_a_deleted_admin():
    with running_server():
        put_estate()
        ann, bob = add_account("ann", "admin"), add_account("bob", "finance")
        run(BACK_UP)
        call("DELETE", "/accounts/ann", status=204)

    empty_the_database()
    run(RESTORE)
    with running_server():
        for token in [ann, bob]:
            call("GET", "/bill", status=401, token=token)
        assert call("GET", "/accounts")["items"] == []
        assert call("GET", "/bill")["total"] == 6400
        bob = add_account("bob", "finance")
        call("GET", "/bill", token=bob)

    with running_server():
        call("GET", "/bill", token=bob)


try_a_deleted_admin()
