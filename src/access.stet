// Who is calling, and which tables they may change. A statement takes each table from one of these
// functions, so a handler can't write to one without the right kind of caller.

import error
import json { Json }
import keys
import sql { Row }
import server/auth
import server/http { SignedIn, Staff }
import server/tables
import server/verbs { NoDatabase }

// ## Callers

// The library knows a role by its position. The admin comes last, as its only staff.
pub type Role = platform | finance | admin
pub Role is Json
pub Role is Row

data TokenOwner is Row { name: Text, role: Role }

// The first admin's token is a setting. Every other is stored, as its hash.
pub fn sign_in(request: http.SignInRequest, admin_token: keys.Key) -> auth.SignIn<Text> {
  proof = auth.verify_key("ADMIN_TOKEN", request.bearer(), admin_token) catch e {
    return auth.key_unavailable(e)
  }

  if proof is not none {
    return auth.by_proof_lookup(proof, _ => :found("ADMIN_TOKEN", Int(Role.admin)))
  }

  auth.by_hash(request.bearer(), hash => {
    owner = Accounts.whole().find_by_token<TokenOwner>("token_hash", hash) else return :unknown
    :found(owner.name, Int(owner.role))
  })
}

fn require_role(caller: SignedIn<Text>, role: Role) {
  claim succeeds == (caller.role == Int(role) or caller.role == Int(Role.admin))

  if caller.role != Int(role) and caller.role != Int(Role.admin) { fail error.forbidden() }
}

// Someone who may record the infrastructure.
pub check Platform {}

pub Platform is verbs.Caller<Text> {
  checks = ["not finance"]
  fn admit(take by: SignedIn<Text>, _given: (), edit _tx: NoDatabase) -> Platform {
    claim succeeds == (by.role == Int(Role.platform) or by.role == Int(Role.admin))

    require_role(by, :platform)
    Platform {}
  }
}

// Someone who may enter contracts.
pub check Finance {}

pub Finance is verbs.Caller<Text> {
  checks = ["not platform"]
  fn admit(take by: SignedIn<Text>, _given: (), edit _tx: NoDatabase) -> Finance {
    claim succeeds == (by.role == Int(Role.finance) or by.role == Int(Role.admin))

    require_role(by, :finance)
    Finance {}
  }
}

// ## Tables

pub type Accounts {}
Accounts is tables.Shared { name = "account" }

pub fn accounts(_: Staff<Text>) -> sql.Writable<Accounts, sql.Everyone> { Accounts.rows() }

pub type Clusters {}
Clusters is tables.Shared { name = "cluster" }

pub fn clusters(_: SignedIn<Text>) -> sql.Rows<Clusters> { Clusters.rows().read_only() }
pub fn clusters_to_edit(_: Platform) -> sql.Writable<Clusters, sql.Everyone> { Clusters.rows() }

pub type Hosts {}
Hosts is tables.Shared { name = "host" }

pub fn hosts(_: SignedIn<Text>) -> sql.Rows<Hosts> { Hosts.rows().read_only() }
pub fn hosts_to_edit(_: Platform) -> sql.Writable<Hosts, sql.Everyone> { Hosts.rows() }

pub type Links {}
Links is tables.Shared { name = "link" }

pub fn links(_: SignedIn<Text>) -> sql.Rows<Links> { Links.rows().read_only() }
pub fn links_to_edit(_: Platform) -> sql.Writable<Links, sql.Everyone> { Links.rows() }

pub type Contracts {}
Contracts is tables.Shared { name = "contract" }

pub fn contracts(_: SignedIn<Text>) -> sql.Rows<Contracts> { Contracts.rows().read_only() }
pub fn contracts_to_edit(_: Finance) -> sql.Writable<Contracts, sql.Everyone> { Contracts.rows() }

pub type Workloads {}
Workloads is tables.Shared { name = "workload" }

pub fn workloads(_: SignedIn<Text>) -> sql.Rows<Workloads> { Workloads.rows().read_only() }
pub fn workloads_to_edit(_: Platform) -> sql.Writable<Workloads, sql.Everyone> { Workloads.rows() }

pub type Installations {}
Installations is tables.Shared { name = "installation" }

pub fn installations(_: SignedIn<Text>) -> sql.Rows<Installations> {
  Installations.rows().read_only()
}

pub fn installations_to_edit(_: Platform) -> sql.Writable<Installations, sql.Everyone> {
  Installations.rows()
}
