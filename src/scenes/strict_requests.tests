// A write is refused if it says more than its route would read.
import server/scenarios { Call, Reply, anonymous }
import /src/main { admin_token, with_server }
import ./helpers/bodies { cluster, host, link }
import ./helpers/calls { add_account, admin, apply, delete, every_record, put, total }
import ./helpers/routes { Route, every_route, every_write }
import ./helpers/samples {
  put_prod_and_dr, put_protected_database, put_small_estate, put_wiki_and_its_site,
}

with main

// ## Bodies and query strings

test "a cluster takes no body or an empty object, so hosts can't seem to join it that way" {
  with_server(() => {
    put_protected_database()
    for body in [`{"hosts":["prod-3"]}`, "[]", "garbage"] {
      expect admin().put("/clusters/lab", body).status() == 400
      expect admin().get("/clusters").json_at("items") == `[{"name":"dr"},{"name":"prod"}]`
    }

    for body in ["", `{}`] {
      expect admin().put("/clusters/lab", body).body == `{"name":"lab"}`
      delete("/clusters/lab")
    }
  })
}

// Bodies that a route which takes `good` has no use for: what isn't one object, and `good` with a
// field that no route reads.
fn spoiled_bodies(good: Str) -> List<Text> {
  var bodies: List<Text> = [" ", "garbage", "null", "0", `""`, "[]", "[{good}]", "{good}{good}"]
  rest = if good == `{}` { "}" } else { ",{good[1..]}" }
  for field in ["name", "hosts", ""] {
    for value in ["null", "[]", `"spare"`, `["prod-1"]`] {
      bodies.push("\{\"{field}\":{value}{rest}")
    }
  }

  bodies
}

test "no PUT or POST ignores any of its body" {
  with_server(() => {
    put_prod_and_dr()
    for route in every_route() {
      Route { method, path, body: good, .. } = route
      if method is "GET" | "DELETE" { continue }

      // The record is new the first time, and saved the second.
      for _ in 0..2 {
        before = every_record()
        for body in spoiled_bodies(good) {
          expect admin().call(method, path, body).status() == 400
          expect admin().call(method, path, body, :text).status() == 400
        }

        expect every_record() == before
        expect admin().call(method, path, good).status() == 200
      }
    }
  })
}

test "a product can't seem to be uninstalled by a DELETE's body, or a host to join by a query" {
  with_server(() => {
    put_protected_database()
    before = every_record()
    expect admin().call("DELETE", "/workloads/orders", `{"products":["bigdb"]}`).status() == 400
    expect admin().put("/clusters/lab?hosts=prod-1", "").status() == 400
    expect anonymous().call("DELETE", "/workloads/orders", "[]").status() == 401
    expect anonymous().put("/clusters/lab?hosts=prod-1", "").status() == 401
    expect every_record() == before

    put("/clusters/lab?", "")
    expect admin().post("/preview?a=1", link("recovery", host("dr-1"), cluster("lab"))).status()
      == 200
  })
}

test "no write ignores a query string, and no DELETE a body" {
  with_server(() => {
    put_prod_and_dr()
    for route in every_write() {
      Route { method, path, .. } = route
      good_bodies: List<Text> = if method == "DELETE" { ["", `{}`, `{ }`] } else { [route.body] }
      for good in good_bodies {
        route.prepare()
        before = every_record()
        for query in ["dry_run=true", "a", "=", "&", "?"] {
          expect admin().call(method, "{path}?{query}", good).status() == 400
        }

        if method == "DELETE" {
          for body in spoiled_bodies(`{}`) {
            expect admin().call(method, path, body).status() == 400
          }
        }

        expect every_record() == before
        expect admin().call(method, path, good).status() == route.success()
      }
    }
  })
}

test "a query string or a DELETE's body is refused after 401 and before 403, on every write" {
  with_server(() => {
    callers = ["platform", "finance"].map(role => add_account(role, role))
    for route in every_write() {
      Route { method, path, .. } = route
      (target, body) = if method == "DELETE" { (path, "[]") } else { ("{path}?a", route.body) }
      expect anonymous().call(method, target, body).status() == 401
      for caller in callers { expect caller.call(method, target, body).status() == 400 }
    }
  })
}

// ## Conditions

fn expect_condition_refused(reply: Reply, header: Str) {
  expect reply.status() == 400 and reply.text_at("error") == "A write takes no {header} header."
}

const long_ago: Str = "Mon, 01 Jan 2001 00:00:00 GMT"

test "a write with a condition is refused, after 401 and before 403" {
  with_server(() => {
    put_wiki_and_its_site()
    fay = add_account("fay", "finance")
    before = every_record()
    for (method, path, body, header, value) in [
      ("PUT", "/hosts/a", `{"cores":96}`, "If-None-Match", "*"),
      ("PUT", "/hosts/c", `{"cores":96}`, "If-None-Match", "*"),
      ("DELETE", "/workloads/orders", "", "If-Match", `"x"`),
      ("PUT", "/accounts/bob", `{"role":"finance"}`, "If-Unmodified-Since", long_ago),
    ] {
      for client in [admin(), fay] {
        expect_condition_refused(client.with_header(header, value).call(method, path, body), header)
      }

      expect anonymous().with_header(header, value).call(method, path, body).status() == 401
    }

    expect every_record() == before
  })
}

test "which condition is named doesn't hang on the order they're sent in, or on a query string" {
  with_server(() => {
    put_small_estate()
    client = admin().with_header("If-Unmodified-Since", long_ago).with_header("If-None-Match", "*")
    expect_condition_refused(client.put("/clusters/lab?a=1", ""), "If-None-Match")
  })
}

test "If-Modified-Since and If-Range aren't conditions" {
  with_server(() => {
    put_small_estate()
    client = admin().with_header("If-Modified-Since", long_ago).with_header("If-Range", `"x"`)
    expect client.put("/clusters/lab", "").status() == 200
  })
}

test "a plan with a condition can be previewed, but not applied" {
  with_server(() => {
    put_wiki_and_its_site()
    (conditional, plan) =
      (admin().with_header("if-match", "*"), `{"delete":{"workloads":["orders"]}}`)
    expect conditional.post("/plans/preview", plan).json_at("total_after") == "0.00"
    expect_condition_refused(apply(conditional, plan, "0.00"), "If-Match")
    expect total() == "6400.00"
    expect apply(admin(), plan, "0.00").status() == 200
  })
}

// The values of a header, with one for each line that it's sent on.
const condition_values: List<List<Text>> = [
  ["*"],
  [`"x"`],
  [`W/"x", "y"`],
  ["Mon, 01 Jan 2001 00:00:00 GMT"],
  ["Fri, 01 Jan 2100 00:00:00 GMT"],
  ["soon"],
  ["*", "*"],
]

fn send_with_header(take call: Call, header: Str, values: [Text]) -> Reply {
  for value in values { call.headers.push((header, value)) }
  call.send()
}

test "every write refuses each condition, whatever its value, and every read ignores it" {
  header = each("If-Match", "If-None-Match", "If-Unmodified-Since")
  with_server(() => {
    put_prod_and_dr()
    put("/contracts/db", `{"price_per_core":1,"counts":[]}`)
    for route in every_route() {
      if route.writes { route.prepare() }
      call = admin().new_request(route.method, route.path, route.body)
      before = every_record()
      for spelling in [header, header.lower_ascii(), header.upper_ascii()] {
        for values in condition_values {
          reply = send_with_header(call, spelling, values)
          if route.writes {
            expect_condition_refused(reply, header)
          } else {
            expect reply.status() == 200 and reply.body == call.send().body
          }
        }
      }

      expect every_record() == before
      expect call.send().status() == route.success()
    }
  })
}

// A test's client can't send these.
test "a condition is refused even if it's empty, isn't UTF-8, or is only meant for the next hop" {
  header = each("If-Match", "If-None-Match", "If-Unmodified-Since")
  value: List<u8> =
    each([], copy "\r\n{header}:".bytes, [0xff], copy "*\r\nConnection: {header}".bytes)
  with_server(() => {
    head =
      "PUT /clusters/lab HTTP/1.1\r\nHost: localhost\r\nAuthorization: Bearer {admin_token}\r\n"
    reply = scenarios.write_bytes(
      "raw",
      concat([head, "{header}: ", value, "\r\nContent-Length: 0\r\n\r\n"]),
      5s,
    )
    expect reply.bytes().starts_with("HTTP/1.1 400") and reply.bytes().contains(header)
    expect admin().get("/clusters").json_at("items") == "[]"
  })
}
