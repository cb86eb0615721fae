# Everywhere It Could Run

Some software contracts charge for every physical machine that a program *could* run on, so one small database can need licenses for hundreds of cores. This HTTP service works out that bill for one company.

Platform teams record their hosts, clusters and virtual machines, and the migration and recovery links between them. Finance staff enter each product's price, and which kinds of link its contract counts. The service follows those links from every installation, and prices the hosts that it reaches. It can also preview the bill for a new link, suggest links to cut or workloads to move, and price and save a plan of several changes as one.

## From start to bill

You need Stet, Postgres 14 or later, curl and openssl. Run all of these commands in one shell, in this folder.

First make a token for the admin, start the server in the background, and wait until it answers. If `DATABASE_URL` isn't set, `stet run` starts a Postgres of its own for you to try things on.

```sh
export ADMIN_TOKEN=$(openssl rand -hex 16)
stet run > server.log 2>&1 &
server=$!
curl -fs --retry 300 --retry-delay 1 --retry-connrefused -w '\n' http://127.0.0.1:8080/healthz

api() {
  curl -sS -X "$1" "http://127.0.0.1:8080$2" -H "Authorization: Bearer $ADMIN_TOKEN" \
    -H 'Content-Type: application/json' -d "${3:-}" -w '\n'
}
```

Then record an estate, and ask for its bill. Here one database runs on an 8-core host, whose cluster can migrate to a lab and fail over to a recovery site.

```sh
for cluster in prod dr lab; do api PUT /clusters/$cluster; done
api PUT /hosts/prod-1 '{"cores":8,"cluster":"prod"}'
api PUT /hosts/prod-2 '{"cores":64,"cluster":"prod"}'
api PUT /hosts/dr-1 '{"cores":16,"cluster":"dr"}'
api PUT /hosts/lab-1 '{"cores":256,"cluster":"lab"}'
api PUT /hosts/solo '{"cores":4}'
api PUT /links/prod-lab '{"kind":"migration","from":{"cluster":"prod"},"to":{"cluster":"lab"},"two_way":true}'
api PUT /links/prod-dr '{"kind":"recovery","from":{"cluster":"prod"},"to":{"cluster":"dr"},"two_way":false}'
api PUT /links/solo-dr '{"kind":"recovery","from":{"host":"solo"},"to":{"cluster":"dr"},"two_way":false}'
api PUT /contracts/bigdb '{"price_per_core":2375.50,"counts":["cluster","migration","recovery"]}'
api PUT /workloads/orders '{"host":"prod-1","products":["bigdb"],"recovery_site":{"cluster":"dr"}}'

api GET /bill
```

The database is installed on 8 cores, but it could run on 344, and all of those are charged:

```json
{"total":817172.00,"products":[{"product":"bigdb","price_per_core":2375.50,"installed_cores":8,"charged_cores":344,"cost":817172.00}]}
```

You can now ask what one more link would cost, and how to pay less.

```sh
api POST /preview '{"kind":"migration","from":{"cluster":"lab"},"to":{"host":"solo"},"two_way":false}'
api GET /suggestions
```

```json
{"total_before":817172.00,"total_after":826674.00,"increase":9502.00,"products":[{"product":"bigdb","increase":9502.00,"added_cores":4,"added_hosts":["solo"]}]}
{"total":817172.00,"suggestions":[{"action":"move_workload","workload":"orders","from_host":"prod-1","to_host":"solo","saving":769662.00,"total_after":47510.00},{"action":"cut_link","link":"prod-lab","saving":608128.00,"total_after":209044.00}]}
```

Cutting `prod-dr` would save money too, but `orders` needs it.

When you're done, stop the server with `kill $server`. The section on plans goes on from this example.

## Running it for real

Build a release, and give it a Postgres database of your own.

    stet release
    DATABASE_URL=postgres://user:password@localhost/licenses out/main

`ADMIN_TOKEN` has to be set to a secret of at least 16 bytes, or the program exits with 2. Use that token to give each person an account, which has a token of its own.

The server creates its tables, and listens on 127.0.0.1:8080 unless `HOST` or `PORT` says otherwise. Set `HOSTS` to the names that it's called by. Several copies can share a database.

`GET /healthz` gives 503 within 15 s of a copy losing its database, and 200 within 15 s of getting it back. A copy whose writes are only waiting their turn is healthy. Each copy uses up to 16 connections for requests, and one more for this check.

A build from before hosts could be off would charge for them, so it refuses to start on any database that this build has started on. **A copy of one that's already running goes on serving, and has to be stopped by hand.** An older build that knows of `off` still starts.

## Routes

Every route but `GET /healthz` needs a bearer token. Any role may read anything except the accounts, and an admin may change anything.

A PUT creates a record or replaces all of it. Each kind also has a DELETE at the same path, and a list, such as `GET /hosts`. A list has up to 500 `items`, and a `next` to pass as `?after=`. For shorter pages, pass a `limit` from 1 to 500. A *place* is `{"host":NAME}` or `{"cluster":NAME}`.

An amount in a reply is a JSON number with two places, so read it as a decimal. You can send one as a number or as a string, such as `"19.99"`.

| PUT | Role | Body | Quota |
|-|-|-|-:|
| `/accounts/NAME` | admin | `role`: `platform`, `finance` or `admin`. The reply has a new `token`, and the old one ends | |
| `/clusters/NAME` | platform | None, or `{}`. A host joins by its own `cluster` | 2,000 |
| `/hosts/NAME` | platform | `cores` (1 to 10,000), an optional `cluster`, and `off` (`true` or `false`) | 5,000 |
| `/links/NAME` | platform | `kind` (`migration` or `recovery`), the places `from` and `to`, and `two_way` | 10,000 |
| `/workloads/NAME` | platform | `host`, up to 10 `products`, and an optional place, `recovery_site` | 10,000 |
| `/contracts/PRODUCT` | finance | `price_per_core` (0 to 1,000,000.00), and `counts`: any of `cluster`, `migration` and `recovery` | 100 |

A PUT can only leave out `cluster` or `recovery_site` if the record is new or has none. Otherwise it gets 409, with the `code` `field_left_out`, the field's name in `field`, and the saved place in `error`. Send that place again to keep it, or `null` to remove it. This refusal comes after 400, 401 and 403, and before any other 409.

A host with `"off":true` is switched off. Nothing can run on it, or move to it or through it, so it's charged for no product and no workload is suggested to move there. It keeps its cluster and its links, and counts toward the quota. A write gets 409 if it would leave a workload on a host that's off, or a required recovery site with no host that's on.

`off` can be left out if the host is new or on, and is then `false`. Leaving it out for a host that's off gets `field_left_out` too, with the `field` `off`, or `cluster` if a saved cluster is left out as well. The PUT's reply and the list show `off` for every host.

| Report | What it gives |
|-|-|
| `GET /bill` | The total, and each product's cores and cost |
| `GET /bill/PRODUCT` | Each host that's charged, with a workload that reaches it and the last move on the way |
| `POST /preview` | For a link's body, the bill before and after, and the hosts that it adds. Nothing is saved |
| `GET /suggestions?limit=20` | Changes that lower the bill, largest saving first. `limit` can be 1 to 100, and is 20 if it's left out. Each is priced alone, so their savings don't add up |

A suggested move takes no account of a host's capacity. It can go from 64 cores to a host of 1, so check that the workload fits. A move onto a required recovery site could use up room that another workload needs, so it has one more field, `to_site_of`. That names the workload whose site is the `to_host` or that host's cluster, or the first in byte order if there are several. Every other suggestion leaves the field out.

Bad input gets 400, as does a write with a query string, or a DELETE with any body but none or `{}`. There are no conditional writes, so one with an `If-Match`, `If-None-Match` or `If-Unmodified-Since` header gets 400 too, whatever its value. Reads, including both previews, ignore those headers.

A write gets 409 if it names something that isn't recorded, deletes something that's in use, passes a quota, or would leave a workload on a host that's off or without its recovery site. NOTES.md has the finer rules.

## Plans

A plan is several changes, priced as one and saved as one. This one goes on from the example above. It replaces the recovery site's host, which `orders` can't be without, and cuts the link to the lab.

```sh
plan='"put":{"hosts":[{"name":"dr-2","cores":48,"cluster":"dr"}]},
  "delete":{"hosts":["dr-1"],"links":["prod-lab"]}'
api POST /plans/preview "{$plan}"
api POST /plans/apply "{$plan,\"total_after\":285060.00}"
```

Both reply in the same way:

```json
{"total_before":817172.00,"total_after":285060.00,"increase":-532112.00,"products":[{"product":"bigdb","cost_before":817172.00,"cost_after":285060.00,"cores_before":344,"cores_after":120,"added_hosts":["dr-2"],"removed_hosts":["dr-1","lab-1"]}]}
{"total_before":817172.00,"total_after":285060.00,"increase":-532112.00,"products":[{"product":"bigdb","cost_before":817172.00,"cost_after":285060.00,"cores_before":344,"cores_after":120,"added_hosts":["dr-2"],"removed_hosts":["dr-1","lab-1"]}]}
```

- `put` and `delete` can each have `clusters`, `hosts`, `links`, `workloads` and `contracts`. `delete` lists names. `put` lists whole records: the PUT's body plus `name`, or `product` for a contract.
- A plan has 1 to 500 changes, and changes no record twice. Otherwise it gets 400. Like any body, it can be at most 65,536 bytes, or it gets 413.
- Only the estate at the end is judged, quotas included, so the order of the changes never matters.
- `products` has a line for each product whose cost, charged cores or charged hosts would differ. Products and hosts are in order of name.
- Any role may preview a plan, which saves nothing. Applying one takes the bill that was agreed to, as `total_after`, and needs the role for every change. So only an admin can mix contracts with infrastructure.

After 401, 400 and 403, both routes give 409 with the first `code` here that fits. `record` is a path, such as `/workloads/orders`, and the first in byte order if several fit.

| `code` | When | Also in the reply |
|-|-|-|
| `field_left_out` | A record leaves out its saved cluster or recovery site, or a host that's off leaves out `off` | That `record`, and the `field` |
| `not_recorded` | The plan deletes a record that doesn't exist, or puts one that names something that wouldn't | That `record` |
| `in_use` | A record that the plan leaves alone names one that it deletes | The `record` left alone |
| `host_off` | A workload would be on a host that's off | That workload, as `record` |
| `recovery_site_lost` | A workload wouldn't have its recovery site | That `record` |
| `over_quota` | A quota would be passed | |
| `bill_changed` | On applying, the bill wouldn't be the `total_after` that was sent | The `total_after` that it would be |

## Backing up and restoring

To back up, run this. The service can keep running.

    pg_dump --format=custom --file=licenses.dump --dbname="$DATABASE_URL"

To restore, stop every copy of the service. Create an empty database that the service's user owns, and set `DATABASE_URL` to it. Then run this. If the backup is plain SQL, name it licenses.sql and run only the `psql` command.

    pg_restore --no-owner --no-privileges --file=licenses.sql licenses.dump &&
      psql --no-psqlrc --set=ON_ERROR_STOP=1 --dbname="$DATABASE_URL" --single-transaction \
        --file=licenses.sql --command='delete from public.account'

If that fails, nothing has been restored. Otherwise start this build on the new database. These steps also work for a backup of an older build's database.

A backup can't know which tokens ended later, so **these steps delete every account,** and all of their tokens get 401. Make the accounts again with `ADMIN_TOKEN`, which still works. All other records are as in the backup. **A restore that's done any other way can bring ended tokens back.** A restart or an upgrade ends no token.

## What's proved, and what's tested

### Proved

The compiler proves these for any records, against the definitions in src/rules.stet. The proofs go from the rows that were read to the fields of a reply. They don't cover the SQL, the JSON or the few lines that join each route to the proved code. They don't rule out a 500, and they're about this build alone.

- **The bill is right.** A product is charged for just the hosts that it's installed on or can reach by moves that its contract counts, and each host's cores count once. A host that's off is never charged or moved through. A product's own bill lists just those hosts, and its lines add up to its cost.
- **A link's preview is right.** It gives the bills without and with the link, and the hosts that each product would gain.
- **A suggestion saves exactly what it says.** It takes away no recovery site, moves nothing to a host that's off, and names the workload whose site it would fill. The search isn't proved, so each change that it finds is priced and checked on every call, and dropped if it fails.
- **A plan's figures are right** for the records that it would leave. It's accepted only if those are within the quotas, every workload has its recovery site and is on a host that's on, and the plan leaves out no saved cluster, site or `off`. It's saved only if its bill is the total that was sent, and the caller has the role for every change.
- **A report reads the records as they were at one moment,** and the four routes in the table of reports save nothing.
- **The checks of a caller's role** admit only platform staff to the infrastructure, only finance staff to contracts, and admins to both and to the accounts.

### Checked as it runs

On every write, the database checks that names refer to records, that the quotas hold, and that each workload has its recovery site and is on a host that's on. On every report, the server checks that the records came in order of name, with no name twice.

### Only tested

Everything else is only tested. Many of the tests compare the server with a slow, plain version of the rules, on drawn estates, edits and plans. They cover these in particular:

- No better suggestion is missed, and they come in the right order. An empty list would pass the proofs.
- The moves on a product's bill lead all the way back to the workload that it names.
- The database's rules, which are in SQL, are the ones that the proofs use, even when two writes race.
- A plan leaves the right records, gets the right refusal, and saves nothing when it's previewed. Other writers wait for it, and it's saved and shown whole or not at all, even with crashes and lost replies.
- A token gets its own account's role, and each route asks for the right role. Nothing is saved with a token that has ended, and no token works after a restore.
- A PUT never removes a cluster or a recovery site, or switches a host on, by leaving a field out. Switching a host off and on again changes nothing.
- A write with an unknown field, a query string or a condition is refused, and a refused write changes nothing.
- `/healthz` follows the database within 15 s.
- An upgrade ends no token, and a build from before hosts could be off then refuses to start. The tests try that build's migrations, and not the build itself.

To check all of this, run `stet prove --thorough` and then `stet test --thorough --scripts`. The tests of the whole server are in src/scenes, with a file for each subject. The scripts in test/ run the built program, including this page's examples and its steps to restore.

## How fast it is

test/largest.py fills every quota and calls each report. On four cores, a bill, a preview or a change to a link then took 0.2 to 0.7 s, and 100 suggestions 5 to 13 s, depending on the machine. A dozen such requests for suggestions at once can all pass the limit of 30 s and get 504. The longest preview is about 50 MB. The server used 600 to 800 MB for 32 such bills at once.

test/largest_plan.py does the same for plans of 500 changes, and fails if either route takes 10 s. Each took 0.2 to 0.7 s, and the longest reply is about 50 MB. Plans are applied one at a time, and other writes to the estate wait meanwhile, so 20 at once took 9 s in all.
