#!/usr/bin/env python3
"""No write makes the database's rules read more than a few rows for each record.

The estates are drawn lopsided, since Postgres plans for an average place, and the costly one is
that which most links or workloads name. Rows are counted, so the machine's speed doesn't matter.
"""
import random, time
from service import call, replace_rows, running_server, sql

HOSTS, WORKLOADS, EXTRA_LINKS = 600, 1200, 1200
MOST_READS_PER_RECORD = 20

ROWS_READ = """
    select sum(pg_stat_get_xact_tuples_returned(oid)) from pg_class
    where relnamespace = 'public'::regnamespace;
"""


def draw_estate(rng):
    cluster_count = rng.choice([3, 30, 300])
    cluster_of = [f"c{n * cluster_count // HOSTS}" for n in range(HOSTS)]

    def draw_hosts():
        return rng.sample(range(HOSTS), rng.choice([1, 3, HOSTS]))

    # A place is its two columns, and names a host's cluster this often.
    def place_maker():
        share = rng.choice([0, 0.5, 1])
        return lambda n: (None, cluster_of[n]) if rng.random() < share else (f"h{n}", None)

    standbys = draw_hosts()
    homes = []
    while not homes:
        homes = [n for n in draw_hosts() if cluster_of[n] != cluster_of[standbys[0]]]

    start_of, end_of, site_of = place_maker(), place_maker(), place_maker()
    backward_share = rng.choice([0, 0.5, 1])
    workloads, links = [], {}
    while len(workloads) < WORKLOADS:
        home, standby = rng.choice(homes), rng.choice(standbys)
        if cluster_of[home] == cluster_of[standby]:
            continue
        site = site_of(standby)
        start, end = start_of(home), end_of(standby) if site[0] else site
        is_backward = rng.random() < backward_share
        links.setdefault((start, end), (*end, *start, True) if is_backward else (*start, *end, False))
        workloads.append([f"w{len(workloads)}", f"h{home}", *site])

    # These come first, so that a search meets them first: ways back, and ways to anywhere.
    extra = []
    for start, end in rng.choices(list(links), k=EXTRA_LINKS):
        other = (f"h{rng.randrange(HOSTS)}", None)
        ends = rng.choice([(*end, *start), (*end, *other), (*start, *other), (*other, *end)])
        extra.append((rng.choice(["migration", "recovery"]), *ends, False))

    needed = [("recovery", *columns) for columns in links.values()]
    return {
        "cluster": [[f"c{n}"] for n in range(cluster_count)],
        "host": [[f"h{n}", 1, cluster_of[n], False] for n in range(HOSTS)],
        "link": [[f"l{n}", *columns] for n, columns in enumerate(extra + needed)],
        "workload": workloads,
    }


def writes_to(estate):
    _, home, site_host, site_cluster = estate["workload"][0]
    standby = site_host or next(name for name, _, cluster, _ in estate["host"] if cluster == site_cluster)
    yield "insert into link values ('new', 'migration', 'h0', null, 'h1', null, false)"
    yield "update link set two_way = true where name = 'l0'"
    yield "delete from link where name = 'l0'"
    yield f"insert into host select 'new', 1, cluster from host where name = '{standby}'"
    for host in [home, standby]:
        yield f"update host set cluster = null where name = '{host}'"
        yield f"update host set off = true where name = '{host}'"
        yield f"delete from host where name = '{host}'"
    yield "insert into workload select 'new', host, site_host, site_cluster from workload where name = 'w0'"
    yield "update workload set host = 'h0' where name = 'w0'"


def count_reads(writes, plan):
    """Tries each write and undoes it. One that's refused counts too."""
    settings = f"set plan_cache_mode = force_{plan}_plan; set max_parallel_workers_per_gather = 0;"
    counts = sql(settings + "".join(f"""
        begin;
        {ROWS_READ}
        do $$ begin
          {write};
          set constraints all immediate;
        exception when integrity_constraint_violation then
        end $$;
        {ROWS_READ}
        rollback;
    """ for write in writes)).split()
    return [int(after) - int(before) for before, after in zip(counts[::2], counts[1::2])]


def try_drawn_estates():
    too_costly = []
    for seed in range(20):
        estate = draw_estate(random.Random(seed))
        replace_rows(estate)
        sql("vacuum cluster, host, link, workload")  # or the last estate's rows would count as reads
        record_count = sum(len(rows) for rows in estate.values())
        writes = list(writes_to(estate))

        # A connection may come to use either kind of plan.
        for plan in ["custom", "generic"]:
            for write, reads in zip(writes, count_reads(writes, plan), strict=True):
                assert reads > 0, "Postgres isn't counting"
                if reads > MOST_READS_PER_RECORD * record_count:
                    too_costly.append(f"seed {seed}, {plan}: {reads // record_count} reads a record: {write}")

    assert not too_costly, "\n".join([*too_costly, f"{len(too_costly)} writes read too much"])


def try_one_recovery_site():
    """At the quotas, each host has a link to fail over to the same cluster, and one to fail back."""
    hosts = [f"h{n}" for n in range(4999)]
    ends = [(name, None, None, "dr") for name in hosts] + [(None, "dr", name, None) for name in hosts]
    replace_rows({
        "cluster": [["dr"]],
        "host": [[name, 1, None, False] for name in hosts] + [["standby", 1, "dr", False]],
        "link": [[f"l{n}", "recovery", *columns, False] for n, columns in enumerate(ends)],
        "workload": [[f"w{n}", hosts[n % len(hosts)], None, "dr"] for n in range(10000)],
    })

    new_link = {"kind": "migration", "from": {"host": "h0"}, "to": {"host": "h1"}, "two_way": False}
    began = time.monotonic()
    call("PUT", "/links/new", new_link)
    assert time.monotonic() - began < 3, "saving one link took seconds"


def try_site_that_is_mostly_off():
    """Every workload requires one cluster, and only the last of its hosts is on."""
    estate = {
        "cluster": [["dr"]],
        "host": [[f"h{n}", 1, "dr", n < HOSTS - 1] for n in range(HOSTS)] + [["home", 1, None, False]],
        "link": [["l", "recovery", "home", None, None, "dr", False]],
        "workload": [[f"w{n}", "home", None, "dr"] for n in range(WORKLOADS)],
    }
    replace_rows(estate)
    sql("vacuum cluster, host, link, workload")
    writes = [f"update host set off = not off where name = '{name}'" for name in ["h0", f"h{HOSTS - 1}", "home"]]
    for plan in ["custom", "generic"]:
        assert max(count_reads(writes, plan)) <= MOST_READS_PER_RECORD * (HOSTS + WORKLOADS)


with running_server():
    try_drawn_estates()
    try_site_that_is_mostly_off()
    try_one_recovery_site()
