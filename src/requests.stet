// Refuses a write that says more than its route would read, since ignoring part of it could change
// the wrong thing. Every request comes through here, so this covers routes that are added later.
import error
import json { Json }
import server/http
import ./access { User }

pub const max_body = 65_536

// The headers that make a write conditional, which none of ours can be.
const conditions: List<Literal> = ["If-Match", "If-None-Match", "If-Unmodified-Since"]

data NoFields is Json {}

pub data StrictWrites {}

pub StrictWrites is http.Order<User> {
  fn answer(self, edit arrived: http.Arrived<User>, steps: http.OrderSteps<User>) -> http.Response {
    arrived.require_path()
    route = arrived.require_route()
    if route.writes {
      // This would also refuse a known caller for their role, which has to come after these checks.
      if arrived.caller() is none { arrived.require_caller() }
      for header in conditions {
        error.check(not has_header(arrived.request(), header), "A write takes no {header} header.")
      }

      error.check(not has_query(arrived.request().target()), "A write takes no query string.")
    }

    if route.method == "DELETE" {
      arrived.read_body(steps, max_body)
      error.check(says_nothing(arrived.body()), "A DELETE takes no body, or an empty object.")
    }

    arrived.run(steps, route)
  }
}

fn has_header(request: http.Request, name: Str) -> Bool {
  // Reading one fails if it was sent twice.
  value = request.header_bytes(http.HeaderToRead.of(name)) catch error.Error { status: 400, .. } {
    return true
  }

  value is not none
}

fn has_query(target: Str) -> Bool { target.cut('?').1 is some(query) and not query.is_empty() }

fn says_nothing(body: [u8]) -> Bool {
  if body.is_empty() { return true }
  _ = json.decode_strict<NoFields>(body) catch _ { return false }
  true
}
