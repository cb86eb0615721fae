"""Estates that fill every quota, in a few shapes that are hard in different ways."""
import random
from service import replace_rows

HOSTS, CLUSTERS, LINKS, CONTRACTS, WORKLOADS, PRODUCTS_EACH = 5000, 2000, 10000, 100, 10000, 10
CORES, PRICE = 10000, 1000000
KINDS = ["cluster", "migration", "recovery"]

# A script may lower this, to fit more changes in a body.
name_size = 100


def name(prefix, number):
    return f"{prefix}{number:05}".ljust(name_size, "x")


def host(number):
    return {"host": name("h", number)}


def cluster(number):
    return {"cluster": name("c", number)}


def mixed_kinds(contract):
    return [kind for i, kind in enumerate(KINDS) if ~contract >> i & 1]


def load(links, workloads, kinds_of=mixed_kinds):
    def columns(place):
        return [(place or {}).get("host"), (place or {}).get("cluster")]

    replace_rows({
        "cluster": [[name("c", n)] for n in range(CLUSTERS)],
        "host": [[name("h", n), CORES, name("c", n * CLUSTERS // HOSTS), False] for n in range(HOSTS)],
        "link": [
            [name("l", n), kind, *columns(start), *columns(end), two_way]
            for n, (kind, start, end, two_way) in enumerate(links)
        ],
        "contract": [[name("p", n), PRICE, "{%s}" % ",".join(kinds_of(n))] for n in range(CONTRACTS)],
        "workload": [
            [name("w", n), name("h", on), *columns(site)] for n, (on, site) in enumerate(workloads)
        ],
        "installation": [
            [name("w", n), name("p", (n * PRODUCTS_EACH + i) % CONTRACTS)]
            for n in range(WORKLOADS)
            for i in range(PRODUCTS_EACH)
        ],
    })


def chain():
    """Each host leads to the next, and the workloads are spread over the last few."""
    links = [(kind, host(n), host(n + 1), False) for kind in KINDS[1:] for n in range(HOSTS - 1)]
    links += [("migration", host(n), host(n + 2), False) for n in range(LINKS - len(links))]
    starts = [HOSTS - 2 - n // 10 for n in range(WORKLOADS)]
    return links, [(on, host(on + 1)) for on in starts]


def star():
    """Every workload is on one host, which has a recovery link to each of their sites."""
    ends = [host(n) for n in range(1, HOSTS)] + [cluster(n) for n in range(1, CLUSTERS)]
    links = [("recovery", host(0), end, False) for end in ends]
    links += [("migration", host(n + 1), host(n), False) for n in range(LINKS - len(links))]
    return links, [(0, ends[n % len(ends)]) for n in range(WORKLOADS)]


def mesh():
    """Random links, which join most hosts to most others."""
    rng = random.Random(1)
    places = [host(n) for n in range(HOSTS)] + [cluster(n) for n in range(CLUSTERS)]
    links = [(rng.choice(KINDS[1:]), *rng.sample(places, 2), True) for _ in range(LINKS)]
    return links, [(rng.randrange(HOSTS), None) for _ in range(WORKLOADS)]
