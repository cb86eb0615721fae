"""Estates that fill every quota, in a few shapes that are hard in different ways."""
import random
from service import replace_rows

HOSTS, CLUSTERS, LINKS, CONTRACTS, WORKLOADS, PRODUCTS_EACH = 5000, 2000, 10000, 100, 10000, 10
CORES, PRICE = 10000, 1000000
KINDS = ["cluster", "migration", "recovery"]


def mixed_kinds(contract):
    return [kind for i, kind in enumerate(KINDS) if ~contract >> i & 1]


class Estates:
    """Names records by their numbers, and makes and loads estates with those names."""

    def __init__(self, name_size):
        self.name_size = name_size

    def name(self, prefix, number):
        return f"{prefix}{number:05}".ljust(self.name_size, "x")

    def host(self, number):
        return {"host": self.name("h", number)}

    def cluster(self, number):
        return {"cluster": self.name("c", number)}

    def cluster_of(self, host_number):
        """The hosts are spread evenly over the clusters, in order."""
        return self.name("c", host_number * CLUSTERS // HOSTS)

    def load(self, links, workloads, kinds_of=mixed_kinds):
        name = self.name

        def columns(place):
            return [(place or {}).get("host"), (place or {}).get("cluster")]

        replace_rows({
            "cluster": [[name("c", n)] for n in range(CLUSTERS)],
            "host": [[name("h", n), CORES, self.cluster_of(n), False] for n in range(HOSTS)],
            "link": [
                [name("l", n), kind, *columns(start), *columns(end), two_way]
                for n, (kind, start, end, two_way) in enumerate(links)
            ],
            "contract": [[name("p", n), PRICE, "{%s}" % ",".join(kinds_of(n))] for n in range(CONTRACTS)],
            "workload": [
                [name("w", n), name("h", on), *columns(site)] for n, (on, site) in enumerate(workloads)
            ],
            "installation": [
                [name("w", n), name("p", (n * PRODUCTS_EACH + i) % CONTRACTS)]
                for n in range(WORKLOADS)
                for i in range(PRODUCTS_EACH)
            ],
        })

    def chain(self):
        """Each host leads to the next, and the workloads are spread over the last few."""
        host = self.host
        links = [(kind, host(n), host(n + 1), False) for kind in KINDS[1:] for n in range(HOSTS - 1)]
        links += [("migration", host(n), host(n + 2), False) for n in range(LINKS - len(links))]
        starts = [HOSTS - 2 - n // 10 for n in range(WORKLOADS)]
        return links, [(on, host(on + 1)) for on in starts]

    def star(self):
        """Every workload is on one host, which has a recovery link to each of their sites."""
        host, cluster = self.host, self.cluster
        ends = [host(n) for n in range(1, HOSTS)] + [cluster(n) for n in range(1, CLUSTERS)]
        links = [("recovery", host(0), end, False) for end in ends]
        links += [("migration", host(n + 1), host(n), False) for n in range(LINKS - len(links))]
        return links, [(0, ends[n % len(ends)]) for n in range(WORKLOADS)]

    def mesh(self):
        """Random links, which join most hosts to most others."""
        rng = random.Random(1)
        places = [self.host(n) for n in range(HOSTS)] + [self.cluster(n) for n in range(CLUSTERS)]
        links = [(rng.choice(KINDS[1:]), *rng.sample(places, 2), True) for _ in range(LINKS)]
        return links, [(rng.randrange(HOSTS), None) for _ in range(WORKLOADS)]


# The longest names give the longest replies. A body only has room for 500 whole records if their
# names are short.
LONG, SHORT = Estates(name_size=100), Estates(name_size=6)
