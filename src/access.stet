// Who is calling, and which tables they may change. A statement takes each table from one of these
// functions, so a handler can't write to one without the right kind of caller.

import error
import json { Json }
import keys
import sql { Row }
import server/auth
import server/db { Tx }
import server/http { SignedIn, Staff }
import server/tables
import server/verbs

// ## Callers

// The library knows a role by its position. The admin comes last, as its only staff.
pub type Role = platform | finance | admin
pub Role is Json
pub Role is Row

data TokenOwner is Row { name: Text, role: Role }

// The first admin's token is a setting, and has no hash here. Every other is stored, as its hash.
pub type User { name: Text, token_hash: [u8; 32]? }

pub fn sign_in(request: http.SignInRequest, admin_token: keys.Key) -> auth.SignIn<User> {
  proof = auth.verify_key("ADMIN_TOKEN", request.bearer(), admin_token) catch e {
    return auth.key_unavailable(e)
  }

  if proof is not none {
    return auth.by_proof_lookup_with_id(
      proof,
      _ => :found(User { name: "ADMIN_TOKEN", token_hash: none }, Int(Role.admin)),
      user => user.name,
    )
  }

  auth.by_hash_with_id(
    request.bearer(),
    hash => {
      owner = Accounts.whole().find_by_token<TokenOwner>("token_hash", hash) else return :unknown
      :found(User { name: owner.name, token_hash: hash }, Int(owner.role))
    },
    user => user.name,
  )
}

// A token can end between signing in and a write's commit, as it does with any change of role. So
// the write looks it up again and locks its account, which makes ending it wait for the commit.
// With a shared lock, a stream of overlapping writes could keep their account from being deleted.
fn hold_token(edit tx: Tx, user: User) {
  hash = user.token_hash else return
  held = tx.one<Text>("select name from {Accounts.rows()} where token_hash = {hash} for update")
  if held is none { fail error.new(401, code: "token_ended") }
}

fn require_role(caller: SignedIn<User>, role: Role) {
  claim succeeds == (caller.role == Int(role) or caller.role == Int(Role.admin))

  if caller.role != Int(role) and caller.role != Int(Role.admin) { fail error.forbidden() }
}

// Someone who may record the infrastructure.
pub check Platform {}

pub Platform is verbs.Caller<User> {
  checks = ["not finance"]
  fn admit(take by: SignedIn<User>, _given: (), edit tx: Tx) -> Platform {
    spec has_role = (old by).role == Int(Role.platform) or (old by).role == Int(Role.admin)
    claim if succeeds { has_role and hold_token returned _ }
    claim if fails { not has_role or hold_token failed }

    require_role(by, :platform)
    hold_token(edit tx, by.id)
    Platform {}
  }
}

// Someone who may enter contracts.
pub check Finance {}

pub Finance is verbs.Caller<User> {
  checks = ["not platform"]
  fn admit(take by: SignedIn<User>, _given: (), edit tx: Tx) -> Finance {
    spec has_role = (old by).role == Int(Role.finance) or (old by).role == Int(Role.admin)
    claim if succeeds { has_role and hold_token returned _ }
    claim if fails { not has_role or hold_token failed }

    require_role(by, :finance)
    hold_token(edit tx, by.id)
    Finance {}
  }
}

// Someone who may change the accounts.
pub check Admin {}

pub Admin is verbs.Caller<User> {
  checks = ["not platform", "not finance"]
  role = Int(Role.admin)
  fn admit(take by: SignedIn<User>, _given: (), edit tx: Tx) -> Admin {
    spec has_role = (old by).role == Int(Role.admin)
    claim if succeeds { has_role and hold_token returned _ }
    claim if fails { not has_role or hold_token failed }

    require_role(by, :admin)
    hold_token(edit tx, by.id)
    Admin {}
  }
}

// ## Tables

pub type Accounts {}
Accounts is tables.Shared { name = "account" }

pub fn accounts(_: Staff<User>) -> sql.Rows<Accounts> { Accounts.rows().read_only() }
pub fn accounts_to_edit(_: Admin) -> sql.Writable<Accounts, sql.Everyone> { Accounts.rows() }

pub type Clusters {}
Clusters is tables.Shared { name = "cluster" }

pub fn clusters(_: SignedIn<User>) -> sql.Rows<Clusters> { Clusters.rows().read_only() }
pub fn clusters_to_edit(_: Platform) -> sql.Writable<Clusters, sql.Everyone> { Clusters.rows() }

pub type Hosts {}
Hosts is tables.Shared { name = "host" }

pub fn hosts(_: SignedIn<User>) -> sql.Rows<Hosts> { Hosts.rows().read_only() }
pub fn hosts_to_edit(_: Platform) -> sql.Writable<Hosts, sql.Everyone> { Hosts.rows() }

pub type Links {}
Links is tables.Shared { name = "link" }

pub fn links(_: SignedIn<User>) -> sql.Rows<Links> { Links.rows().read_only() }
pub fn links_to_edit(_: Platform) -> sql.Writable<Links, sql.Everyone> { Links.rows() }

pub type Contracts {}
Contracts is tables.Shared { name = "contract" }

pub fn contracts(_: SignedIn<User>) -> sql.Rows<Contracts> { Contracts.rows().read_only() }
pub fn contracts_to_edit(_: Finance) -> sql.Writable<Contracts, sql.Everyone> { Contracts.rows() }

pub type Workloads {}
Workloads is tables.Shared { name = "workload" }

pub fn workloads(_: SignedIn<User>) -> sql.Rows<Workloads> { Workloads.rows().read_only() }
pub fn workloads_to_edit(_: Platform) -> sql.Writable<Workloads, sql.Everyone> { Workloads.rows() }

pub type Installations {}
Installations is tables.Shared { name = "installation" }

pub fn installations(_: SignedIn<User>) -> sql.Rows<Installations> {
  Installations.rows().read_only()
}

pub fn installations_to_edit(_: Platform) -> sql.Writable<Installations, sql.Everyone> {
  Installations.rows()
}

// Waits for the writes that are under way, and holds up the rest until the transaction ends. Reads
// go on. A workload is written before its installations, so this order can't deadlock with that.
pub fn lock_estate(edit tx: Tx) {
  tx.execute("""
    lock table cluster, host, link, contract, workload, installation
    in share row exclusive mode
    """)
}
