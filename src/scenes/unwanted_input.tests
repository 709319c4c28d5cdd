// A body or a query parameter that a route doesn't take.
import keys
import server/scenarios { Reply, TestClient, anonymous }
import server/test_db
import ../scene {
  add_donor, add_library_and_roof, add_two_due, admin, gift_body, if_donor_gives, if_fund_reaches,
  mark_paid, released_ids, roof_id, void_body, with_server,
}

with scenarios
with Keys, keys.KeyChecks = scene.test_keys()

test "saying no doesn't agree, part of a payment doesn't mark it, and a misspelt filter lists nothing" {
  with_server(() => {
    (appeal, ann, bo) = (add_library_and_roof(), add_donor("Ann"), add_donor("Bo"))
    _ = ann.pledge(appeal, roof_id, 5000, if_donor_gives(bo.id))
    _ = bo.pledge(appeal, roof_id, 3000, if_donor_gives(ann.id))
    _ = bo.agree(appeal, 2)

    pledge = "{appeal}/pledges/1"
    expect ann.client.put("{pledge}/agreement", `{"is_agreed": false}`).status() == 400
    expect ann.client.put("{pledge}/agreement?is_agreed=false", "").status() == 400
    waiting = ann.client.get(pledge)
    expect waiting.text_at("status") == "waiting" and waiting.json_at("is_agreed") == "false"
    expect released_ids(ann.client.put("{pledge}/agreement", "\{}")) == [1, 2]

    expect admin().put("{pledge}/payment", `{"cents": 500}`).status() == 400
    expect admin().get(pledge).text_at("status") == "due"
    expect mark_paid(appeal, 1).status() == 200
    expect admin().call("DELETE", "{pledge}/payment", `{"cents": 500}`).status() == 400
    expect admin().get(pledge).text_at("status") == "paid"

    for list in ["due?staus=due", "due?donor_id={ann.id}", "circles?limit=1"] {
      expect admin().get("{appeal}/{list}").status() == 400
    }

    expect admin().post("{appeal}/gifts?donor_id={ann.id}", gift_body(roof_id, 5)).status() == 400
    expect admin().get("{appeal}/gifts").int_at("items.size") == 0
    expect admin().get("{appeal}/pledges?status=paid&donor_id={ann.id}&limit=1").json_at("items")
      == "[{admin().get(pledge).body}]"
  })
}

// A request that works. `takes` has all the query parameters that README.md gives its route.
data Example {
  by: TestClient,
  route: Text,
  id: Int = 1,
  query: Text = "",
  body: Text = "",
  takes: List<Text> = [],
}

fn Example.send(self, extra: Str, body: Str) -> Reply {
  (method, some(pattern)) = @route.cut(' ') else panic("a route has a method and a path")
  path = pattern.replace(":appeal", "1").replace(":id", "{@id}")
  @by.call(method, "{path}?{@query}&{extra}", body)
}

// These can be sent in turn, and each write then changes something.
fn example_of_each_route() -> List<Example> {
  (appeal, ann, cy) = add_two_due()
  waiting = ann.pledge(appeal, roof_id, 5, if_fund_reaches(roof_id, 9_000_000)).int_at("pledge.id")
  paged: List<Text> = ["after", "limit"]
  [
    Example { by: admin(), route: "POST /accounts", body: `{"name":"Di","role":"donor"}` },
    Example { by: admin(), route: "GET /accounts", takes: paged },
    Example { by: admin(), route: "POST /accounts/:id/token", id: cy.id },
    Example { by: admin(), route: "POST /appeals", body: `{"name":"Spring"}` },
    Example { by: ann.client, route: "GET /appeals", takes: paged },
    Example { by: ann.client, route: "GET /appeals/:appeal" },
    Example {
      by: admin(),
      route: "POST /appeals/:appeal/funds",
      body: `{"name":"Pool","target_cents":5}`,
    },
    Example { by: ann.client, route: "GET /appeals/:appeal/funds", takes: paged },
    Example { by: admin(), route: "POST /appeals/:appeal/gifts", body: gift_body(roof_id, 5) },
    Example { by: ann.client, route: "GET /appeals/:appeal/gifts", takes: paged },
    Example {
      by: ann.client,
      route: "POST /appeals/:appeal/pledges",
      body: `{"fund_id":1,"cents":5,"condition":` + if_donor_gives(cy.id) + "}",
    },
    Example {
      by: ann.client,
      route: "GET /appeals/:appeal/pledges",
      takes: paged + ["donor_id", "status"],
    },
    Example { by: ann.client, route: "GET /appeals/:appeal/pledges/:id" },
    Example { by: ann.client, route: "PUT /appeals/:appeal/pledges/:id/agreement", id: waiting },
    Example { by: ann.client, route: "DELETE /appeals/:appeal/pledges/:id/agreement", id: waiting },
    Example { by: ann.client, route: "DELETE /appeals/:appeal/pledges/:id", id: waiting },
    Example { by: admin(), route: "PUT /appeals/:appeal/pledges/:id/payment" },
    Example { by: admin(), route: "DELETE /appeals/:appeal/pledges/:id/payment" },
    Example { by: admin(), route: "POST /appeals/:appeal/gifts/:id/void", body: void_body() },
    Example { by: ann.client, route: "GET /appeals/:appeal/due", takes: paged + ["status"] },
    Example { by: ann.client, route: "GET /appeals/:appeal/circles" },
    Example {
      by: ann.client,
      route: "GET /appeals/:appeal/preview",
      query: "fund_id=1&cents=5",
      takes: ["fund_id", "cents", "donor_id"],
    },
    Example {
      by: ann.client,
      route: "GET /appeals/:appeal/smallest-gifts",
      takes: paged + ["donor_id"],
    },
  ]
}

fn every_row() -> List<List<Text?>> {
  test_db.rows("""
    select account::text from account union all select appeal::text from appeal
    union all select fund::text from fund union all select gift::text from gift
    union all select pledge::text from pledge union all select due::text from due order by 1
    """)
}

// A route that's added later fails this until it has an example.
test "every route refuses a body or a query parameter that it doesn't take, and changes nothing" {
  set_time_limit(5m)
  with_server(() => {
    examples = example_of_each_route()
    served = scenarios.served_routes().filter(((_, path)) => path != "/healthz")
    expect examples.map(each => copy each.route).sorted()
      == served.map(((method, path)) => "{method} {path}").sorted()

    names = Set.of(examples.flat_map(each => copy each.takes) + ["staus", "Limit", "limit%20", ""])
    for example in examples {
      before = every_row()
      for name in names {
        // A route can only refuse a bad value of a name that it takes by reading it.
        for value in if example.takes.has(name) { ["nonsense", "1.5"] } else { ["1", ""] } {
          expect example.send("{name}={value}", example.body).status() == 400
        }
      }

      expect example.send("flag", example.body).status() == 400
      for body in [`{"is_agreed":false}`, `{"cents":null}`, "false", "null", "[]", "no", "\{}\{}"] {
        expect example.send("", body).status() == 400
      }

      if example.body.strip_suffix("}") is some(fields) {
        expect example.send("", fields + `,"note":"x"}`).status() == 400
      }

      expect every_row() == before

      // What it does take still works, and an empty object is no body.
      query = example.takes
        .filter(name => name is "after" | "donor_id" | "status")
        .map(name => "{name}=")
        .join("&")
      body = if example.body.is_empty() { "\{ }\n" } else { copy example.body }
      expect example.send(query, body).status() is 200 | 201 | 204
      expect (every_row() == before) == example.route.starts_with("GET")
    }
  })
}

test "a caller who may not use a route is told that first, and a health check takes anything" {
  with_server(() => {
    (appeal, ann, _) = add_two_due()
    (path, body) = ("{appeal}/pledges/1/payment?cents=500", `{"cents":500}`)
    expect anonymous().put(path, body).status() == 401
    expect ann.client.put(path, body).status() == 403
    expect admin().post(path, body).status() == 405
    expect admin().put("/nowhere?cents=500", body).status() == 404
    expect anonymous().call("GET", "/healthz?probe=1", body).status() == 200
    expect ann.client.call("HEAD", "{appeal}/due?status=due", "").status() == 200
  })
}

test "unwanted input is refused before the pledge's donor or the appeal is looked up" {
  with_server(() => {
    (appeal, ann, bo) = (add_library_and_roof(), add_donor("Ann"), add_donor("Bo"))
    _ = ann.pledge(appeal, roof_id, 5000, if_donor_gives(bo.id))
    expect bo.client.put("{appeal}/pledges/1/agreement", `{"is_agreed": false}`).status() == 400
    expect bo.agree(appeal, 1).status() == 403

    misspelt = bo.client.get("/appeals/99/due?staus=due")
    expect misspelt.status() == 400
    expect misspelt.text_at("code") == "unknown_name" and misspelt.text_at("field") == "staus"
    expect bo.client.get("/appeals/99/due?status=due").status() == 404
  })
}

test "a list refuses a status that none of its items can have, as it does an unknown one" {
  with_server(() => {
    appeal = add_library_and_roof()
    for (list, status) in [("pledges", "withdrawn"), ("due", "waiting")] {
      refused = admin().get("{appeal}/{list}?status={status}")
      expect refused.status() == 400
      expect refused.body == admin().get("{appeal}/{list}?status=nonsense").body
    }
  })
}
