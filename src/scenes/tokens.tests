// Admins hand out tokens, and nothing is saved with one that has ended.
import tasks
import server/scenarios { TestClient, run_command, wait }
import /src/main { with_server }
import ./helpers/calls { add_account, admin, delete, every_record }
import ./helpers/routes { Route, every_write }
import ./helpers/samples { put_prod_and_dr }

with main

test "only admins hand out tokens, and a token ends when it's replaced or its account is deleted" {
  with_server(() => {
    pat = add_account("pat", "platform")
    expect pat.put("/accounts/pat", `{"role":"admin"}`).status() == 403
    expect pat.get("/accounts").status() == 403 and pat.delete("/accounts/pat").status() == 403
    expect admin().get("/accounts").json_at("items") == `[{"name":"pat","role":"platform"}]`
    expect pat.put("/clusters/prod", "").status() == 200

    pat_in_finance = add_account("pat", "finance")
    expect pat.put("/clusters/prod", "").status() == 401
    expect pat_in_finance.put("/clusters/prod", "").status() == 403
    expect add_account("ada", "admin").delete("/accounts/pat").status() == 204
    expect pat_in_finance.put("/clusters/prod", "").status() == 401
  })
}

test "the server doesn't start without an ADMIN_TOKEN of at least 16 bytes" {
  _ = Keys.known.swap_remove("ADMIN_TOKEN")
  if each(false, true) { Keys.put("ADMIN_TOKEN", "x".repeat(15)) }
  with_server(autostart: false, () => {
    ended = run_command("")
    expect ended.exit_code == 2 and ended.stderr.contains("ADMIN_TOKEN")
  })
}

// Sends the request's headers at once and its body over a second, and calls `meanwhile` in between.
fn send_slowly(client: TestClient, method: Str, path: Str, body: Str, meanwhile: fn()) -> Int {
  (_, reply) = tasks.all(
    () => {
      wait(300ms)
      meanwhile()
    },
    () => client.with_slow_body(1s).call(method, path, body),
  )

  reply.status()
}

test "an admin who's removed can't come back by a request that they had begun" {
  with_server(() => {
    eve = add_account("eve", "admin")
    status = send_slowly(eve, "PUT", "/accounts/back-door", `{"role":"admin"}`, () => {
      expect admin().delete("/accounts/eve").status() == 204
      expect admin().get("/accounts").json_at("items") == "[]"
    })

    expect status == 401
    expect admin().get("/accounts").json_at("items") == "[]"
  })
}

type Ending = deleted | new_token | other_role

fn end_token(name: Str, role: Str, ending: Ending) {
  match ending {
    :deleted => delete("/accounts/{name}")
    :new_token => _ = add_account(name, role)
    :other_role => _ = add_account(name, if role == "finance" { "platform" } else { "finance" })
  }
}

test "once a token has ended, no request that began with it changes anything" {
  ending = each(Ending.all)
  with_server(() => {
    put_prod_and_dr()
    for route in every_write() {
      Route { method, path, .. } = route

      // A request needs a body to be sent slowly.
      body: Text = if method == "DELETE" { `{}` } else { route.body }
      for role in [route.least_role(), "admin"] {
        route.prepare()
        var before = List<Text>()
        status = send_slowly(add_account("eve", role), method, path, body, () => {
          end_token("eve", role, ending)
          before = every_record()
        })

        expect status == 401 and every_record() == before

        // The same request works with a token that lasts.
        expect send_slowly(add_account("eve", role), method, path, body, () => {}) is 200 | 204
        expect every_record() != before
      }
    }
  })
}
