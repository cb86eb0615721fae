#!/usr/bin/env python3
"""Backs up and restores by README.md's own commands."""
import itertools, pathlib, re, subprocess
from service import call, running_server, sql

README = (pathlib.Path(__file__).parent.parent / "README.md").read_text()
SECTION = README.split("\n## Backing up and restoring\n")[1].split("\n## ")[0]
BACK_UP, RESTORE = re.findall(r"(?:^    .*\n)+", SECTION, re.MULTILINE)
UNPACK, LOAD = RESTORE.split("&&")

KINDS = ["clusters", "hosts", "links", "contracts", "workloads"]
ROLES = ["platform", "finance", "admin"]


def run(commands):
    subprocess.run(commands, shell=True, stdout=subprocess.DEVNULL, check=True)


def empty_the_database():
    """A script isn't allowed to create another."""
    sql("set client_min_messages = warning; drop owned by current_user cascade")


def add_account(name, role):
    return call("PUT", f"/accounts/{name}", {"role": role})["token"]


def put_estate():
    for name, cores in [("a", 64), ("b", 64), ("b-dr", 4)]:
        call("PUT", f"/hosts/{name}", {"cores": cores})
    call("PUT", "/links/r", {"kind": "recovery", "from": {"host": "b"}, "to": {"host": "b-dr"}, "two_way": False})
    call("PUT", "/contracts/bigdb", {"price_per_core": 100, "counts": ["cluster", "migration", "recovery"]})
    call("PUT", "/workloads/orders", {"host": "a", "products": ["bigdb"]})
    call("PUT", "/workloads/wiki", {"host": "b", "products": [], "recovery_site": {"host": "b-dr"}})


def every_record():
    return [call("GET", f"/{kind}") for kind in KINDS]


def try_a_deleted_admin():
    with running_server():
        put_estate()
        ann, bob = add_account("ann", "admin"), add_account("bob", "finance")
        run(BACK_UP)
        call("DELETE", "/accounts/ann", status=204)

    empty_the_database()
    run(RESTORE)
    with running_server():
        for token in [ann, bob]:
            call("GET", "/bill", status=401, token=token)
        assert call("GET", "/accounts")["items"] == []
        assert call("GET", "/bill")["total"] == 6400
        bob = add_account("bob", "finance")
        call("GET", "/bill", token=bob)

    with running_server():
        call("GET", "/bill", token=bob)


def try_every_token(back_up, restore):
    """Whatever became of an account after the backup, none of its tokens works after the restore."""
    fates = ["kept", "deleted", "renewed", "late"]
    accounts = [(f"{role}-{fate}", role, fate) for role, fate in itertools.product(ROLES, fates)]
    empty_the_database()
    with running_server():
        put_estate()
        call("PUT", "/clusters/lab")
        call("PUT", "/hosts/spare", {"cores": 1, "cluster": "lab", "off": True})
        tokens = [add_account(name, role) for name, role, fate in accounts if fate != "late"]
        backed_up = every_record()
        run(back_up)

        call("DELETE", "/workloads/orders", status=204)
        for name, role, fate in accounts:
            if fate == "deleted":
                call("DELETE", f"/accounts/{name}", status=204)
            elif fate != "kept":
                tokens.append(add_account(name, role))

    empty_the_database()
    run(restore)
    with running_server():
        assert call("GET", "/accounts")["items"] == []

        # Nor does making an account again bring its old token back.
        for name, role, _ in accounts:
            call("GET", "/bill", token=add_account(name, role))
        for token in tokens:
            call("GET", "/bill", status=401, token=token)
            call("DELETE", "/contracts/bigdb", status=401, token=token)

        assert every_record() == backed_up
        assert "recovery site" in call("DELETE", "/links/r", status=409)["error"]


def try_a_restore_that_fails():
    """It fails once the accounts have been loaded, and mustn't leave them for a server to start on."""
    empty_the_database()
    with running_server():
        token = add_account("ann", "admin")
    run(BACK_UP)
    run(UNPACK)
    with open("licenses.sql", "a") as backup:
        print("select 1 / 0;", file=backup)

    empty_the_database()
    assert subprocess.run(LOAD, shell=True, capture_output=True).returncode != 0
    with running_server():
        call("GET", "/bill", status=401, token=token)


try_a_deleted_admin()
try_every_token(BACK_UP, RESTORE)

# A backup from before README.md had these steps was taken some other way, and has the tokens in it.
try_every_token('pg_dump -Fc "$DATABASE_URL" > licenses.dump', RESTORE)
try_every_token('pg_dump "$DATABASE_URL" > licenses.sql', LOAD)
try_a_restore_that_fails()
