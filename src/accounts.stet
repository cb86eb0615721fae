// Admins give people a role and a token, and take them away.
import json { Json }
import sql { Row }
import server/auth
import server/db { Page, Tx }
import server/http { Staff }
import server/verbs { Verbs }
import ./access { Admin, Role, User }
import ./lists { Paging }
import ./names { Name }

pub fn add_routes(edit router: http.Router<User>) {
  router.read("GET /accounts", list_accounts)
  router.change("PUT /accounts/:name", put_account)
  router.change("DELETE /accounts/:name", delete_account)
}

data AccountSettings is Json { role: Role }
data Account is Json, Row { name: Name, role: Role }

fn list_accounts(admin: Staff<User>, paging: Paging) -> Page<Account> {
  db.page<Account>(access.accounts(admin), "name", paging.page())
}

// Replies with a new token. The account's last one stops working.
fn put_account(admin: Admin, edit tx: Tx, name: Name, new: AccountSettings) -> http.Response {
  token = auth.new_token()
  tx.execute("""
    insert into {access.accounts_to_edit(admin)} (name, role, token_hash)
    values ({name}, {new.role}, {token.hash})
    on conflict (name) do update set role = excluded.role, token_hash = excluded.token_hash
    """)
  http.json_with_token(200, "token", token)
}

fn delete_account(admin: Admin, edit tx: Tx, name: Name) {
  tx.must_change("delete from {access.accounts_to_edit(admin)} where name = {name}")
}
