// Refuses a body or a query parameter that a route doesn't take, before the route runs. The library
// would ignore those, and so do something other than what the caller meant.
import error
import json { Json }
import url
import server/http
import ./access { User }

// The library itself refuses a body's unknown fields, on the routes that read one.
data Takes { body: Bool = false, query: List<Text> = [] }

const paged: List<Text> = ["after", "limit"]

// A route that isn't listed takes nothing.
table takes(method: Str, pattern: Str) -> Takes {
  "POST" | "/accounts" or "/appeals"         => Takes { body: true }
  "POST" | "/appeals/:appeal/funds"          => Takes { body: true }
  "POST" | "/appeals/:appeal/gifts"          => Takes { body: true }
  "POST" | "/appeals/:appeal/gifts/:id/void" => Takes { body: true }
  "POST" | "/appeals/:appeal/pledges"        => Takes { body: true }
  "GET"  | "/accounts" or "/appeals"         => Takes { query: paged }
  "GET"  | "/appeals/:appeal/funds"          => Takes { query: paged }
  "GET"  | "/appeals/:appeal/gifts"          => Takes { query: paged }
  "GET"  | "/appeals/:appeal/pledges"        => Takes { query: paged + ["donor_id", "status"] }
  "GET"  | "/appeals/:appeal/due"            => Takes { query: paged + ["status"] }
  "GET"  | "/appeals/:appeal/preview"        => Takes { query: ["fund_id", "cents", "donor_id"] }
  "GET"  | "/appeals/:appeal/smallest-gifts" => Takes { query: paged + ["donor_id"] }
  _      | _                                 => Takes {}
}

data Empty is Json {}

// Every request comes through here, apart from a health check.
pub data Inputs { max_body: Size }

pub Inputs is http.Order<User> {
  fn answer(self, edit arrived: http.Arrived<User>, steps: http.OrderSteps<User>) -> http.Response {
    // The usual refusals come first, such as 404, 401 and 403.
    arrived.require_path()
    route = arrived.require_route()
    arrived.require_caller()

    method: Str = if route.method == "HEAD" { "GET" } else { route.method }
    taken = takes(method, arrived.pattern(route))
    check_query(arrived.request().target(), taken.query)
    if not taken.body {
      arrived.read_body(steps, @max_body)
      check_no_body(arrived.body())
    }

    arrived.run(steps, route)
  }
}

fn check_query(target: Str, names: [Text]) {
  for sent in url.parse_query(target.cut('?').1 else "") {
    if not names.has(sent.name) {
      refusal = error.bad_request("isn't a parameter of this route", code: "unknown_name")
      fail error.with_field(refusal, sent.name)
    }
  }
}

fn check_no_body(body: [u8]) {
  if body.is_empty() { return }
  _ = json.decode_strict<Empty>(body) catch _ {
    fail error.bad_request("This route takes no body.")
  }
}
