// Who is calling, and which tables they may change. A statement takes each table from one of these
// functions, so a handler can't write to one without the right kind of caller.

import keys
import sql
import server/auth
import server/http { SignedIn }
import server/tables

// The admin's token is a setting.
pub fn sign_in(request: http.SignInRequest, admin_token: keys.Key) -> auth.SignIn<Text> {
  proof = auth.verify_key("ADMIN_TOKEN", request.bearer(), admin_token) catch e {
    return auth.key_unavailable(e)
  }

  auth.by_proof_lookup(proof, _ => :found("admin", 0))
}

// ## Tables

pub type Clusters {}
Clusters is tables.Shared { name = "cluster" }

pub fn clusters_to_edit(_: SignedIn<Text>) -> sql.Writable<Clusters, sql.Everyone> {
  Clusters.rows()
}
