// The tables, and the rules that the database itself keeps.
//
// The steps are a history, so a later one may drop a rule. Besides the tables' own constraints and
// the five quotas, these rules hold today:
// - `workload_can_recover`: a workload runs outside its recovery site, with a link to all of it.
// - `recovery_host_is_on` and `recovery_cluster_is_on`: that site has a host that's on.
// - `off_host_is_empty`: no workload is on a host that's off.
import server/db
import server/db_rules

pub type Migrations {}

// At startup the server runs any of these that it hasn't run before. To change a table, add a step
// at the end, and never edit one that has run. If an older build would give wrong answers without a
// step, have it block a rollback. Names sort by their bytes, whatever the locale.
pub Migrations is db.Schema {
  steps = [
    // Another app has another id, so neither starts on the other's database.
    db.app_id("2aae7aefce8dfdfc"),
    db.step("create_cluster", `create table cluster (name text collate "C" primary key)`),
    db.step(
      "create_account",
      """
        create table account (
          name text collate "C" primary key,
          role text not null check (role in ('platform', 'finance', 'admin')),
          token_hash bytea not null unique)
        """,
    ),
    db.step(
      "create_host",
      """
        create table host (
          name text collate "C" primary key,
          cores integer not null check (cores between 1 and 10000),
          cluster text collate "C" references cluster);
        create index on host (cluster)
        """,
    ),

    // A bill is worked out in memory from all of the records, so each table has a quota.
    db_rules.on_insert(
      "cluster_quota",
      "cluster",
      "(select count(*) from cluster) <= 2000",
      message: "There can be at most 2,000 clusters.",
    ),
    db_rules.on_insert(
      "host_quota",
      "host",
      "(select count(*) from host) <= 5000",
      message: "There can be at most 5,000 hosts.",
    ),
    db.step(
      "create_link",
      """
        create table link (
          name text collate "C" primary key,
          kind text not null check (kind in ('migration', 'recovery')),
          from_host text collate "C" references host,
          from_cluster text collate "C" references cluster,
          to_host text collate "C" references host,
          to_cluster text collate "C" references cluster,
          two_way boolean not null,
          check (num_nonnulls(from_host, from_cluster) = 1),
          check (num_nonnulls(to_host, to_cluster) = 1));
        create index on link (from_host);
        create index on link (from_cluster);
        create index on link (to_host);
        create index on link (to_cluster)
        """,
    ),
    db_rules.on_insert(
      "link_quota",
      "link",
      "(select count(*) from link) <= 10000",
      message: "There can be at most 10,000 links.",
    ),
    db.step(
      "create_contract",
      """
        create table contract (
          product text collate "C" primary key,
          price_per_core numeric(9, 2) not null check (price_per_core between 0 and 1000000),
          counts text[] not null check (counts <@ array['cluster', 'migration', 'recovery']))
        """,
    ),
    db_rules.on_insert(
      "contract_quota",
      "contract",
      "(select count(*) from contract) <= 100",
      message: "There can be at most 100 contracts.",
    ),
    db.step(
      "create_workload",
      """
        create table workload (
          name text collate "C" primary key,
          host text collate "C" not null references host,
          site_host text collate "C" references host,
          site_cluster text collate "C" references cluster,
          check (num_nonnulls(site_host, site_cluster) <= 1));
        create index on workload (host);
        create index on workload (site_host);
        create index on workload (site_cluster);
        create table installation (
          workload text collate "C" references workload on delete cascade,
          product text collate "C" references contract,
          primary key (workload, product));
        create index on installation (product)
        """,
    ),
    db_rules.on_insert(
      "workload_quota",
      "workload",
      "(select count(*) from workload) <= 10000",
      message: "There can be at most 10,000 workloads.",
    ),

    // This is dropped below. `workload_can_recover` is the same rule, and is faster to check.
    db_rules.always(
      "workload_has_recovery_site",
      "workload",
      """
        (site_host is null and site_cluster is null) or exists (
          select 1 from host here, link
          where here.name = workload.host
            and (here.name = workload.site_host or here.cluster = workload.site_cluster) is not true
            and link.kind = 'recovery'
            and (
              ((link.from_host = here.name or link.from_cluster = here.cluster)
                and (link.to_host = workload.site_host or link.to_cluster = coalesce(
                  workload.site_cluster,
                  (select site.cluster from host site where site.name = workload.site_host))))
              or (link.two_way
                and (link.to_host = here.name or link.to_cluster = here.cluster)
                and (link.from_host = workload.site_host or link.from_cluster = coalesce(
                  workload.site_cluster,
                  (select site.cluster from host site where site.name = workload.site_host))))))
        """,
      message: "A workload has to run outside its recovery site, with a recovery link to all of it.",
    ),

    // This is dropped below. `recovery_cluster_is_on` also asks that the host be on.
    db_rules.always(
      "recovery_site_has_a_host",
      "workload",
      "site_cluster is null or exists (select 1 from host where cluster = workload.site_cluster)",
      message: "A workload's recovery site has to have a host.",
    ),

    // Changing a link checks every workload, so each has to find its link by both ends at once. One
    // end may have thousands. An end is spelled as one value so that no other index can be chosen.
    db.step(
      "index_recovery_links",
      """
        create index recovery_link_by_ends on link (
          coalesce('host ' || from_host, 'cluster ' || from_cluster),
          coalesce('host ' || to_host, 'cluster ' || to_cluster),
          two_way)
        where kind = 'recovery'
        """,
    ),

    // Changing a host, a link or a workload can break this, so it's kept here for all of them.
    db_rules.always(
      "workload_can_recover",
      "workload",
      """
        (site_host is null and site_cluster is null) or exists (
          select 1
          from host here,
            unnest(array['host ' || here.name, 'cluster ' || here.cluster]) as near (place),
            unnest(array['host ' || workload.site_host, 'cluster ' || coalesce(
              workload.site_cluster,
              (select site.cluster from host site where site.name = workload.site_host))]) as far (place)
          where here.name = workload.host
            and (here.name = workload.site_host or here.cluster = workload.site_cluster) is not true
            and (
              exists (
                select 1 from link
                where kind = 'recovery'
                  and coalesce('host ' || from_host, 'cluster ' || from_cluster) = near.place
                  and coalesce('host ' || to_host, 'cluster ' || to_cluster) = far.place)
              or exists (
                select 1 from link
                where kind = 'recovery' and two_way
                  and coalesce('host ' || from_host, 'cluster ' || from_cluster) = far.place
                  and coalesce('host ' || to_host, 'cluster ' || to_cluster) = near.place)))
        """,
      message: "A workload has to run outside its recovery site, with a recovery link to all of it.",
    ).ignorable(),
    db_rules.drop("workload_has_recovery_site").ignorable(),

    // A build that doesn't know this column would charge for hosts that are off.
    db.step("add_host_off", "alter table host add column off boolean not null default false")
      .block_rollback(),
    db_rules.always(
      "off_host_is_empty",
      "host",
      "not off or not exists (select 1 from workload where workload.host = host.name)",
      message: "No workload can be on a host that's off.",
    ),

    // Nothing can fail over to a host that's off. With a rule for each kind of site, a write looks
    // at a site once, and not once for each workload that requires it.
    db_rules.always(
      "recovery_host_is_on",
      "host",
      "not off or not exists (select 1 from workload where workload.site_host = host.name)",
      message: "A workload's recovery site has to have a host that's on.",
    ),
    db_rules.always(
      "recovery_cluster_is_on",
      "workload",
      """
        site_cluster is null
          or exists (select 1 from host where cluster = workload.site_cluster and not off)
        """,
      message: "A workload's recovery site has to have a host that's on.",
    ),
    db_rules.drop("recovery_site_has_a_host"),
  ]
}
