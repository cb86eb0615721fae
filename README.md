# Everywhere It Could Run

Some software contracts charge for every physical machine that a program *could* run on. This HTTP service follows where virtual machines can move or fail over, prices the hosts that they reach, previews the bill for a new link, suggests single links to cut or workloads to move, and prices and saves a plan of several changes as one. It keeps one company's records in Postgres 14 or later.

## Running it

    stet release
    export ADMIN_TOKEN=$(openssl rand -hex 16)
    DATABASE_URL=postgres://user:password@localhost/licenses out/main

It creates its tables, and listens on 127.0.0.1:8080 unless `HOST` or `PORT` says otherwise. Set `HOSTS` to the names that it's called by. Several copies can share a database.

`GET /healthz` gives 503 within 15 s of a copy losing its database, and 200 within 15 s of getting it back. A copy whose writes are only waiting their turn is healthy. Each copy uses up to 16 connections for requests, and one more for this check.

A build from before hosts could be off would charge for them, so it refuses to start on any database that this build has started on. **A copy of one that's already running goes on serving, and has to be stopped by hand.**

## Backing up and restoring

To back up, run this. The service can keep running.

    pg_dump --format=custom --file=licenses.dump --dbname="$DATABASE_URL"

To restore, stop every copy of the service. Create an empty database that the service's user owns, and set `DATABASE_URL` to it. Then run this. If the backup is plain SQL, name it licenses.sql and run only the `psql` command.

    pg_restore --no-owner --no-privileges --file=licenses.sql licenses.dump &&
      psql --no-psqlrc --set=ON_ERROR_STOP=1 --dbname="$DATABASE_URL" --single-transaction \
        --file=licenses.sql --command='delete from public.account'

If that fails, nothing has been restored. Otherwise start this build on the new database. These steps also work for a backup of an older build's database.

A backup can't know which tokens ended later, so **these steps delete every account,** and all of their tokens get 401. Make the accounts again with `ADMIN_TOKEN`, which still works. All other records are as in the backup. **A restore that's done any other way can bring ended tokens back.** A restart or an upgrade ends no token.

## An example

One database runs on an 8-core host, whose cluster can migrate to a lab and fail over to a recovery site.

```sh
api() {
  curl -sS -X "$1" "${URL:-http://127.0.0.1:8080}$2" -H "Authorization: Bearer $ADMIN_TOKEN" \
    -H 'Content-Type: application/json' -d "${3:-}" -w '\n'
}

for cluster in prod dr lab; do api PUT /clusters/$cluster; done
api PUT /hosts/prod-1 '{"cores":8,"cluster":"prod"}'
api PUT /hosts/prod-2 '{"cores":64,"cluster":"prod"}'
api PUT /hosts/dr-1 '{"cores":16,"cluster":"dr"}'
api PUT /hosts/lab-1 '{"cores":256,"cluster":"lab"}'
api PUT /hosts/solo '{"cores":4}'
api PUT /links/prod-lab '{"kind":"migration","from":{"cluster":"prod"},"to":{"cluster":"lab"},"two_way":true}'
api PUT /links/prod-dr '{"kind":"recovery","from":{"cluster":"prod"},"to":{"cluster":"dr"},"two_way":false}'
api PUT /links/solo-dr '{"kind":"recovery","from":{"host":"solo"},"to":{"cluster":"dr"},"two_way":false}'
api PUT /contracts/bigdb '{"price_per_core":2375.50,"counts":["cluster","migration","recovery"]}'
api PUT /workloads/orders '{"host":"prod-1","products":["bigdb"],"recovery_site":{"cluster":"dr"}}'

api GET /bill
api POST /preview '{"kind":"migration","from":{"cluster":"lab"},"to":{"host":"solo"},"two_way":false}'
api GET /suggestions
```

The last three reply:

```json
{"total":817172.00,"products":[{"product":"bigdb","price_per_core":2375.50,"installed_cores":8,"charged_cores":344,"cost":817172.00}]}
{"total_before":817172.00,"total_after":826674.00,"increase":9502.00,"products":[{"product":"bigdb","increase":9502.00,"added_cores":4,"added_hosts":["solo"]}]}
{"total":817172.00,"suggestions":[{"action":"move_workload","workload":"orders","from_host":"prod-1","to_host":"solo","saving":769662.00,"total_after":47510.00},{"action":"cut_link","link":"prod-lab","saving":608128.00,"total_after":209044.00}]}
```

Cutting `prod-dr` would save money too, but `orders` needs it.

## Routes

Every route but `GET /healthz` needs a bearer token. Any role may read anything except the accounts, and an admin may change anything.

A PUT creates a record or replaces all of it. Each kind also has a DELETE at the same path, and a list, such as `GET /hosts`. A list has up to 500 `items`, and a `next` to pass as `?after=`. A *place* is `{"host":NAME}` or `{"cluster":NAME}`.

An amount in a reply is a JSON number with two places, so read it as a decimal. You can send one as a number or as a string, such as `"19.99"`.

| PUT | Role | Body | Quota |
|-|-|-|-:|
| `/accounts/NAME` | admin | `role`: `platform`, `finance` or `admin`. The reply has a new `token`, and the old one ends | |
| `/clusters/NAME` | platform | None, or `{}`. A host joins by its own `cluster` | 2,000 |
| `/hosts/NAME` | platform | `cores` (1 to 10,000), an optional `cluster`, and `off` (`true` or `false`) | 5,000 |
| `/links/NAME` | platform | `kind` (`migration` or `recovery`), the places `from` and `to`, and `two_way` | 10,000 |
| `/workloads/NAME` | platform | `host`, up to 10 `products`, and an optional place, `recovery_site` | 10,000 |
| `/contracts/PRODUCT` | finance | `price_per_core` (0 to 1,000,000.00), and `counts`: any of `cluster`, `migration` and `recovery` | 100 |

A PUT can only leave out `cluster` or `recovery_site` if the record is new or has none. Otherwise it gets 409, with the `code` `field_left_out`, the field's name in `field`, and the saved place in `error`. Send that place again to keep it, or `null` to remove it. This refusal comes after 400, 401 and 403, and before any other 409.

A host with `"off":true` is switched off. Nothing can run on it, or move to it or through it, so it's charged for no product and no workload is suggested to move there. It keeps its cluster and its links, and counts toward the quota. A write gets 409 if it would leave a workload on a host that's off, or a required recovery site with no host that's on.

`off` can be left out if the host is new or on, and is then `false`. Leaving it out for a host that's off gets `field_left_out` too, with the `field` `off`, or `cluster` if a saved cluster is left out as well. The PUT's reply and the list show `off` for every host.

| Report | What it gives |
|-|-|
| `GET /bill` | The total, and each product's cores and cost |
| `GET /bill/PRODUCT` | Each host that's charged, with a workload that reaches it and the last move on the way |
| `POST /preview` | For a link's body, the bill before and after, and the hosts that it adds. Nothing is saved |
| `GET /suggestions?limit=20` | Up to 100 changes, largest saving first. Each is priced alone, so their savings don't add up |

A suggested move takes no account of a host's capacity. It can go from 64 cores to a host of 1, so check that the workload fits. A move onto a required recovery site could use up room that another workload needs, so it has one more field, `to_site_of`. That names the workload whose site is the `to_host` or that host's cluster, or the first in byte order if there are several. Every other suggestion leaves the field out.

Bad input gets 400, as does a write with a query string, or a DELETE with any body but none or `{}`. There are no conditional writes, so one with an `If-Match`, `If-None-Match` or `If-Unmodified-Since` header gets 400 too, whatever its value. Reads, including both previews, ignore those headers.

A write gets 409 if it names something that isn't recorded, deletes something that's in use, passes a quota, or would leave a workload on a host that's off or without its recovery site. NOTES.md has the finer rules.

## Plans

A plan is several changes, priced as one and saved as one. This one goes on from the example. It replaces the recovery site's host, which `orders` can't be without, and cuts the link to the lab.

```sh
plan='"put":{"hosts":[{"name":"dr-2","cores":48,"cluster":"dr"}]},
  "delete":{"hosts":["dr-1"],"links":["prod-lab"]}'
api POST /plans/preview "{$plan}"
api POST /plans/apply "{$plan,\"total_after\":285060.00}"
```

Both reply in the same way:

```json
{"total_before":817172.00,"total_after":285060.00,"increase":-532112.00,"products":[{"product":"bigdb","cost_before":817172.00,"cost_after":285060.00,"cores_before":344,"cores_after":120,"added_hosts":["dr-2"],"removed_hosts":["dr-1","lab-1"]}]}
{"total_before":817172.00,"total_after":285060.00,"increase":-532112.00,"products":[{"product":"bigdb","cost_before":817172.00,"cost_after":285060.00,"cores_before":344,"cores_after":120,"added_hosts":["dr-2"],"removed_hosts":["dr-1","lab-1"]}]}
```

- `put` and `delete` can each have `clusters`, `hosts`, `links`, `workloads` and `contracts`. `delete` lists names. `put` lists whole records: the PUT's body plus `name`, or `product` for a contract.
- A plan has 1 to 500 changes, and changes no record twice. Otherwise it gets 400. Like any body, it can be at most 65,536 bytes, or it gets 413.
- Only the estate at the end is judged, quotas included, so the order of the changes never matters.
- `products` has a line for each product whose cost, charged cores or charged hosts would differ. Products and hosts are in order of name.
- Any role may preview a plan, which saves nothing. Applying one takes the bill that was agreed to, as `total_after`, and needs the role for every change. So only an admin can mix contracts with infrastructure.

After 401, 400 and 403, both routes give 409 with the first `code` here that fits. `record` is a path, such as `/workloads/orders`, and the first in byte order if several fit.

| `code` | When | Also in the reply |
|-|-|-|
| `field_left_out` | A record leaves out its saved cluster or recovery site, or a host that's off leaves out `off` | That `record`, and the `field` |
| `not_recorded` | The plan deletes a record that doesn't exist, or puts one that names something that wouldn't | That `record` |
| `in_use` | A record that the plan leaves alone names one that it deletes | The `record` left alone |
| `host_off` | A workload would be on a host that's off | That workload, as `record` |
| `recovery_site_lost` | A workload wouldn't have its recovery site | That `record` |
| `over_quota` | A quota would be passed | |
| `bill_changed` | On applying, the bill wouldn't be the `total_after` that was sent | The `total_after` that it would be |

## What's proved, and what's tested

These are **proved** for any records, against the definitions in src/rules.stet. The proofs go from the rows that were read to the fields of a reply. They don't cover the SQL, the JSON or the few lines that join each route to the proved code, and they don't rule out a 500. They're about this build alone.

- **The bill.** A product is charged for just the hosts that it's installed on or can reach by moves that its contract counts. A host that's off is never charged or moved through. Each charged host's cores count once for that product. Each line has its own product's figures, and the total is their sum.
- **A product's bill** lists each charged host once, and those lines add up to its cost. Each line names a workload that has the product. Either that workload is on the host, or the line shows a counted move to it from a charged host.
- **A link's preview** gives the bills without and with the link that was sent. It has a line for just the products that would reach more hosts, with the right hosts, cores and increase, and the lines add up to the whole increase. A new link never lowers the bill.
- **A suggestion** lowers the bill by exactly the saving that it gives, which is never zero. It moves no workload to a host that's off, and takes away no workload's recovery site. A move has `to_site_of` just when its new host is in a required recovery site, and that's the first name of a workload that requires one. The search for suggestions isn't proved, so each one that it finds is priced and checked on every call, and dropped if it fails.
- **Recovery.** A workload has its site if the site has a host that's on, the workload runs outside it, and one recovery link leads to all of it. The safety check on a suggestion fails only if some workload would be without its site, or the move is to a host that's off.
- **A plan's figures** are the bills of the saved records and of the records that the plan would leave. There's a line for just the products whose cost, cores or hosts differ, with the right figures and the hosts added and removed. Working out which records the plan would leave is only tested.
- **A plan is accepted only if** the records that it would leave are within the quotas, and every workload in them has its recovery site and is on a host that's on. Nor can a record in the plan leave out its saved `cluster` or `recovery_site`, or `off` if the host is off.
- **A plan is saved only if** the caller has the role for every change, and its bill is the total that was sent. That bill is worked out after asking the database to hold up other writers. That they do wait, and that all of the plan's changes are then saved, is only tested.
- **Reading.** A report or a preview reads the records as they were at one moment. The four routes in the table of reports save nothing. That a plan's preview saves nothing is only tested.
- **Roles.** The checks on a write admit only platform staff to the infrastructure, only finance staff to contracts, and admins to both. Only admins are admitted to the accounts. Someone with the right role is turned away only if looking up their token again fails. That lookup, and that each route uses the right check, are only tested.

These are **checked at run time:**

- By the database, on every write: that each workload has its recovery site and is on a host that's on, that names refer to records, and the quotas.
- By the server, on every report: that the records came in order of name, with no name twice.

These are **only tested:**

- That no better suggestion is missed, and their order. An empty list would pass the proofs. They're compared with trying every change, on 2,000 small random estates and 60 of up to 180 hosts.
- That the database's rules on recovery and on hosts that are off, which are in SQL, are the ones that the proofs use. Both are compared with a plain version. The database gets drawn cuts and moves, 5,400 drawn edits of hosts, links and workloads, and racing pairs of edits that are only safe one at a time.
- The SQL statements, the few lines of each handler around the proved code, and the JSON. On 200 drawn estates, every report is compared with the plain version through the routes. Each suggestion there is followed, and each previewed link that raises the bill is saved.
- That the moves on a product's bill lead all the way back to the workload that it names.
- That a token gets its own account's role, that each route asks for the right role, and that only an admin can tell who has an account.
- That nothing is saved with a token once it has ended, on any route, even by a request that had already begun.
- That no token works after a restore, and that the other records are as in the backup. test/restore.py runs the commands above, on archives and on plain SQL.
- That an upgrade ends no token, and that a build from before hosts could be off then refuses to start. The tests try that build's migrations, and not the build itself.
- That a PUT never removes a cluster or a recovery site by leaving it out, even if another write races it. Every kind of record is sent back with each choice of fields missing, and 200 drawn edits are compared with the plain version.
- That a PUT never switches a host on by leaving `off` out, even in a race, and that hosts which were saved before that field existed are on.
- That switching a host off and on again leaves the records and the bill as they were. It's tried for each host that's on in 25 drawn estates.
- That no PUT or POST accepts a body with a field that it doesn't know, or one that isn't a JSON object. That no write accepts a query string or one of the three conditional headers, and no DELETE a body but `{}`.
- That a refused write changes nothing. Each write is one transaction, and the tests read the records back after refusals.
- That checking a write reads only a few rows for each record, even if most links lead to one site.
- That `/healthz` follows the database within 15 s, whether that refuses connections, drops them or goes silent, and gives 200 while 60 plans wait.
- That a bill never shows half of a write or of a plan, and that a plan is saved whole or not at all, even with crashes and lost replies.
- The records that a plan leaves, which refusal it gets, and that its lines are in order with no product twice. 10,000 drawn plans are compared with a plain version. Another 300 go through both routes, which have to agree, and the records are read back.
- That a plan leaves the agreed bill while others write. Plans race each other and single writes, and test/waiting_plan.py stops each halfway to send the other. A write that waited for a plan is still refused if the plan has made it unsafe.

test/largest.py fills every quota and calls each report. On four cores, a bill, a preview or a change to a link then took 0.2 to 0.7 s, and 100 suggestions 5 to 13 s, depending on the machine. A dozen such requests for suggestions at once can all pass the limit of 30 s and get 504. The longest preview is about 50 MB. The server used 600 to 800 MB for 32 such bills at once.

test/largest_plan.py does the same for plans of 500 changes, and fails if either route takes 10 s. Each took 0.2 to 0.7 s, and the longest reply is about 50 MB. Plans are applied one at a time, and other writes to the estate wait meanwhile, so 20 at once took 9 s in all.
