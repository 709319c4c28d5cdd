// Refuses a body or a query parameter that a route doesn't take, before the route runs. The library
// would ignore those, and so do something other than what the caller meant. What a route takes is
// worked out from the types of its handler's parameters, as the route is added.
import error
import format
import json { Json }
import serving
import url
import server/db { Tx }
import server/http { Input, Reply }
import server/marks
import server/repeats
import server/row_ids
import server/verbs { Caller, Outcome, Route, Verbs }
import ./access { User }

// ## What a handler takes

// The library itself refuses a body's unknown fields, on the routes that read one.
pub data Takes { body: Bool = false, query: List<Text> = [] }

// What a handler takes by having a parameter of this type. With any other type, it doesn't compile.
pub trait Parameter { const takes: Takes }

// These are a number in the path, and the request itself.
Int is Parameter { takes = Takes {} }
http.Request is Parameter { takes = Takes {} }

every http.Query is Parameter {
  takes = Takes { query: format.names_of<Self, http.InQuery>().map(name => copy name) }
}

every Json is Parameter {
  takes = Takes { body: true }
}

const taken_by<A: record of Input + Parameter>: Takes = {
  var all = Takes {}
  for _<P> in A {
    all.body = all.body or P.takes.body
    all.query += P.takes.query
  }

  all
}

// ## Adding routes

// The server's routes are added twice: to the library's router, which serves them, and to a
// `Checker`, which records what each takes.
pub trait Routes: Verbs { record(edit self, route: Str, takes: Takes) }

pub http.Router<C: Copy + Owned> is Routes {
  fn record(edit self, _route: Str, _takes: Takes) {}
}

pub Checker is Verbs {
  fn add(edit self, _to: fn(edit http.Router<User>)) {}
}

pub Checker is Routes {
  fn record(edit self, route: Str, takes: Takes) { @takes[route] = takes }
}

// Add each route by one of these three, which wrap the library's verbs of the same names
// (`stet doc ROUTES`).
pub inline fn read<S: Routes, W: Caller<S.Id>, A: record of Input + Parameter, R: Reply>(
  edit routes: S,
  route: Route<http.Reads, S.Id, W, A, R>,
  handler: exposed fn(W, ..A) -> R fails error.Error allowing serving.Traceless and marks.InRead,
) {
  from handler

  routes.record(route.text(), taken_by<A>)
  routes.read(route, handler)
}

pub inline fn query<S: Routes, W: Caller<S.Id>, A: record of Input + Parameter, R: Reply>(
  edit routes: S,
  route: Route<http.Reads, S.Id, W, A, R>,
  handler: readonly fn(W, edit Tx, ..A) -> R fails error.Error allowing serving.Reads,
) {
  from handler

  routes.record(route.text(), taken_by<A>)
  routes.query(route, handler)
}

pub inline fn change<S: Routes, W: Caller<S.Id>, A: record of Input + Parameter, R: row_ids.Searchable + Outcome of db.Recorded>(
  edit routes: S,
  route: Route<http.Writes, S.Id, W, A, R>,
  handler: pure fn(W, edit Tx, ..A) -> R fails error.Error allowing marks.InTx,
  key: repeats.Use = :optional,
) {
  from handler

  routes.record(route.text(), taken_by<A>)
  routes.change(route, handler, key)
}

// ## Checking requests

// Every request comes through here, apart from a health check. A route that wasn't added to this
// takes nothing.
pub data Checker { max_body: Size, takes: Map<Text, Takes> = Map() }

pub Checker is http.Order<User> {
  fn answer(self, edit arrived: http.Arrived<User>, steps: http.OrderSteps<User>) -> http.Response {
    // The usual refusals come first, such as 404, 401 and 403.
    arrived.require_path()
    route = arrived.require_route()
    arrived.require_caller()

    method: Str = if route.method == "HEAD" { "GET" } else { route.method }
    taken = @takes.get("{method} {arrived.pattern(route)}") else Takes {}
    check_query(arrived.request().target(), taken.query)
    if not taken.body {
      arrived.read_body(steps, @max_body)
      check_no_body(arrived.body())
    }

    arrived.run(steps, route)
  }
}

fn check_query(target: Str, names: [Text]) {
  for sent in url.parse_query(target.cut('?').1 else "") {
    if not names.has(sent.name) {
      refusal = error.bad_request("isn't a parameter of this route", code: "unknown_name")
      fail error.with_field(refusal, sent.name)
    }
  }
}

data Empty is Json {}

fn check_no_body(body: [u8]) {
  if body.is_empty() { return }
  _ = json.decode_strict<Empty>(body) catch _ {
    fail error.bad_request("This route takes no body.")
  }
}
