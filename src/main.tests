// These tests run the real server beside an empty database, on a simulated network and clock.
import keys
import tasks
import server/scenarios { Reply, TestClient, anonymous }
import server/test_db
import ./scene {
  Donor, Numbered, OfCents, add_appeal, add_circle, add_donor, add_five_donors, add_fund,
  add_library_and_roof, add_two_due, admin, every_change, gift_body, give, if_donor_gives,
  if_fund_reaches, if_trustees_give, mark_paid, paged_cents, paged_ids, pages, released_ids,
  roof_id, void_body, with_server, with_token,
}

with scenarios
with Keys, keys.KeyChecks = scene.test_keys()

test "only staff hand out tokens, and a new token ends the last one" {
  with_server(() => {
    ann = add_donor("Ann")
    expect ann.client.post("/accounts/{ann.id}/token", "").status() == 403
    expect admin().post("/accounts/{ann.id}/token", "").status() == 201
    expect ann.client.post("/accounts/{ann.id}/token", "").status() == 401
  })
}

test "the admin can't be given a second token, which would outlast ADMIN_TOKEN" {
  with_server(() => {
    for staff in [admin(), add_donor("Sam", "staff").client] {
      expect staff.post("/accounts/1/token", "").status() == 409
    }
  })
}

test "a write that's still arriving when its token is ended does nothing" {
  with_server(() => {
    (appeal, sam) = (add_appeal(), add_donor("Sam", "staff"))
    library = add_fund(appeal, "Library")
    _ = sam.pledge(appeal, library, 5, if_fund_reaches(library))
    (method, path, body) = each(
      ("POST", "/accounts/{sam.id}/token", "\{}"),
      ("POST", "{appeal}/gifts", gift_body(library, 5)),
      ("PUT", "{appeal}/pledges/1/agreement", "\{}"),
    )

    statuses = tasks.map_index(2, i => {
      if i == 0 {
        return sam.client.with_slow_body(1s).call(method, path, body).status()
      }

      scenarios.wait(300ms)
      admin().post("/accounts/{sam.id}/token", "").status()
    })

    expect statuses == [401, 201]
    expect admin().get("{appeal}/gifts").int_at("items.size") == 0
    expect admin().get("{appeal}/pledges/1").json_at("is_agreed") == "false"
  })
}

test "staff who keep renewing their own token can still be shut out" {
  with_server(() => {
    sam = add_donor("Sam", "staff")
    path = "/accounts/{sam.id}/token"
    replies = simulate(only: [], () => tasks.map_index(3, i => {
      [sam.client, sam.client, admin()][i].post(path, "")
    }))

    // Whichever came first, the admin's is the one that works.
    working = replies.map(reply => {
      reply.status() == 201
        and with_token("Sam", reply.text_at("token")).get("/accounts").status() == 200
    })

    expect working == [false, false, true]
  })
}

test "only staff start an appeal" {
  with_server(() => {
    body = `{"name":"Year end"}`
    expect anonymous().post("/appeals", body).status() == 401
    expect add_donor("Ann").client.post("/appeals", body).status() == 403
    expect admin().post("/appeals", body).text_at("name") == "Year end"
  })
}

test "only staff list the accounts" {
  with_server(() => {
    expect add_donor("Ann").client.get("/accounts").status() == 403
    expect admin().get("/accounts").text_at("items.1.name") == "Ann"
  })
}

test "an appeal's trustees are accounts, each listed once" {
  with_server(() => {
    ann = add_donor("Ann")
    expect ann.client.get(add_appeal([ann.id])).text_at("trustees.0.name") == "Ann"
    for ids in ["[99]", "[2,2]"] {
      expect admin().post("/appeals", `{"name":"Spring","trustee_ids":` + ids + "}").status() == 400
    }

    expect ann.client.get("/appeals").int_at("items.size") == 1
    expect ann.client.get("/appeals/99").status() == 404
  })
}

// ## Funds and gifts

test "only staff add a fund, and its name is its own within the appeal" {
  with_server(() => {
    (appeal, body) = (add_appeal(), `{"name":"Library","target_cents":5000}`)
    expect add_donor("Ann").client.post("{appeal}/funds", body).status() == 403
    expect admin().post("{appeal}/funds", body).status() == 201
    expect admin().post("{appeal}/funds", body).status() == 409
    expect admin().post("{add_appeal()}/funds", body).status() == 201
    expect admin().post("/appeals/99/funds", body).status() == 404
  })
}

test "staff record gifts, and a donor sees the totals and their own" {
  with_server(() => {
    (appeal, ann, bo) = (add_appeal(), add_donor("Ann"), add_donor("Bo"))
    library = add_fund(appeal, "Library")
    expect ann.client.post("{appeal}/gifts", gift_body(library, 5, ann.id)).status() == 403
    expect give(appeal, library, 300, ann.id).status() == 201
    expect give(appeal, library, 50).status() == 201

    expect bo.client.get("{appeal}/funds").int_at("items.0.gift_cents") == 350
    expect admin().get("{appeal}/gifts").int_at("items.size") == 2
    expect ann.client.get("{appeal}/gifts").int_at("items.size") == 1
    expect bo.client.get("{appeal}/gifts").int_at("items.size") == 0
    expect admin().get("{appeal}/gifts").int_at("items.1.id") == 2
    expect ann.client.get("{appeal}/gifts").json_at("items.0.id") == "null"
  })
}

test "a gift needs an amount in range, a fund of its appeal and a known donor" {
  with_server(() => {
    appeal = add_appeal()
    (library, elsewhere) = (add_fund(appeal, "Library"), add_fund(add_appeal(), "Roof"))
    for cents in [-1, 0, 100_000_000_001] { expect give(appeal, library, cents).status() == 400 }
    expect give(appeal, elsewhere, 5).text_at("code") == "unknown_fund"
    expect give(appeal, library, 5, 99).text_at("code") == "unknown_donor"
    expect admin().get("{appeal}/gifts").int_at("items.size") == 0
  })
}

// ## Pledges

test "a pledge shows its condition, whose goal is the fund's target unless it names one" {
  with_server(() => {
    (ann, bo) = (add_donor("Ann"), add_donor("Bo"))
    appeal = add_appeal([bo.id])
    library = add_fund(appeal, "Library", 7000)
    for condition in [if_fund_reaches(library, 20), if_trustees_give(1), if_donor_gives(bo.id)] {
      expect ann.pledge(appeal, library, 5, condition).json_at("pledge.condition") == condition
    }

    expect bo.pledge(appeal, library, 5, if_fund_reaches(library)).int_at("pledge.condition.cents")
      == 7000
    expect bo.client.get("{appeal}/pledges").int_at("items.size") == 4
    expect bo.client.get("{appeal}/pledges?donor_id={ann.id}").int_at("items.size") == 3
    expect bo.client.get("{add_appeal()}/pledges/1").status() == 404
  })
}

test "a condition that could never be met is refused" {
  with_server(() => {
    (appeal, ann) = (add_appeal(), add_donor("Ann"))
    (library, elsewhere) = (add_fund(appeal, "Library"), add_fund(add_appeal(), "Roof"))
    for condition in [
      if_fund_reaches(elsewhere),
      if_fund_reaches(library, 0),
      if_trustees_give(0),
      if_trustees_give(1),
      if_donor_gives(99),
    ] {
      expect ann.pledge(appeal, library, 5, condition).status() == 400
    }

    expect ann.pledge(appeal, elsewhere, 5, if_fund_reaches(library)).status() == 400
  })
}

test "only its donor withdraws a pledge" {
  with_server(() => {
    (appeal, ann, bo) = (add_appeal(), add_donor("Ann"), add_donor("Bo"))
    id = ann.pledge(appeal, add_fund(appeal, "Library"), 5, if_donor_gives(bo.id))
      .int_at("pledge.id")
    expect bo.client.delete("{appeal}/pledges/{id}").status() == 403
    expect admin().delete("{appeal}/pledges/{id}").status() == 403
    expect ann.client.delete("{appeal}/pledges/{id}").status() == 204
    expect ann.client.get("{appeal}/pledges/{id}").status() == 404
  })
}

test "one donor can't fill an appeal" {
  with_server(() => {
    (appeal, ann) = (add_appeal(), add_donor("Ann"))
    library = add_fund(appeal, "Library")
    for _ in 0..50 {
      expect ann.pledge(appeal, library, 1, if_fund_reaches(library)).status() == 201
    }

    expect ann.pledge(appeal, library, 1, if_fund_reaches(library)).text_at("code")
      == "too_many_pledges"
    expect add_donor("Bo").pledge(appeal, library, 1, if_fund_reaches(library)).status() == 201
  })
}

// Each write that's sent with a new key leaves its reply in the database for a day.
fn with_key(donor: Donor, key: Int) -> Donor {
  Donor { id: donor.id, client: donor.client.with_header("idempotency-key", "write {key}") }
}

test "one donor can't fill the database by sending the same write again and again" {
  set_time_limit(5m)
  with_server(() => {
    (appeal, ann, _, _) = add_circle()
    expect List.filled_by(600, n => with_key(ann, n).agree(appeal, 1).status()).has(429)
    expect test_db.rows("select 1 from acted_once").size <= 510
  })
}

test "a donor can use every route on all their pledges at once, but no mix of writes is unlimited" {
  set_time_limit(5m)
  with_server(() => {
    (appeal, ann, bo) = (add_appeal(), add_donor("Ann"), add_donor("Bo"))
    library = add_fund(appeal, "Library")
    condition = if_fund_reaches(library)
    began = Clock.now()
    for _ in 0..125 {
      id = ann.pledge(appeal, library, 1, condition).int_at("pledge.id")
      expect every_change(ann, appeal, id) == [200, 204, 204]
    }

    // She earns another write every 7.2 s, including while she sent those.
    scenarios.wait(began + 74s - Clock.now())
    for _ in 0..10 {
      expect ann.pledge(appeal, library, 1, condition).status() == 201
    }

    expect ann.pledge(appeal, library, 1, condition).status() == 429
    expect every_change(ann, appeal, 1) == [429, 429, 429]

    // Nobody else is held up, and she's soon let in again.
    expect bo.pledge(appeal, library, 1, condition).status() == 201
    expect ann.client.get("{appeal}/pledges").status() == 200
    scenarios.wait(8s)
    expect ann.pledge(appeal, library, 1, condition).status() == 201
  })
}

// ## Cascades

test "one gift sets off the spec's three pledges, and each is explained" {
  with_server(() => {
    (ann, bo, cy, di, ed) = add_five_donors()
    appeal = add_appeal([ann.id, di.id, ed.id])
    (library, roof) = (add_fund(appeal, "Library", 1000), add_fund(appeal, "Roof"))
    _ = ann.pledge(appeal, roof, 100, if_fund_reaches(library))
    _ = bo.pledge(appeal, roof, 20, if_trustees_give(3))
    _ = cy.pledge(appeal, library, 3, if_donor_gives(ann.id))

    expect released_ids(give(appeal, library, 500, di.id)).is_empty()
    expect released_ids(give(appeal, library, 499, ed.id)).is_empty()
    expect bo.client.get("{appeal}/pledges/2").text_at("status") == "waiting"
    expect released_ids(give(appeal, library, 1)) == [1, 2, 3]
    expect released_ids(give(appeal, library, 1000)).is_empty()

    pledge = bo.client.get("{appeal}/pledges/2")
    expect pledge.text_at("status") == "due"
    expect pledge.text_at("explanation")
      .contains("Ann, Di and Ed have. It was set off by Ann's pledge 1.")

    due = cy.client.get("{appeal}/due")
    expect due.int_at("items.size") == 3 and due.int_at("items.2.round") == 2
    expect due.text_at("items.2.cause") == "gift" and due.json_at("items.2.cause_id") == "null"
    expect admin().get("{appeal}/due").int_at("items.2.cause_id") == 3
    funds = cy.client.get("{appeal}/funds")
    expect funds.int_at("items.0.due_cents") == 3 and funds.int_at("items.1.due_cents") == 120
  })
}

test "a pledge whose condition is already met falls due at once, and can't be withdrawn" {
  with_server(() => {
    (appeal, ann, bo) = (add_appeal(), add_donor("Ann"), add_donor("Bo"))
    library = add_fund(appeal, "Library")
    _ = give(appeal, library, 1, bo.id)
    expect released_ids(ann.pledge(appeal, library, 5, if_donor_gives(bo.id))) == [1]
    expect ann.client.delete("{appeal}/pledges/1").text_at("code") == "already_due"
  })
}

test "a gift doesn't reach a withdrawn pledge, or another appeal's" {
  with_server(() => {
    (appeal, other, ann, bo) = (add_appeal(), add_appeal(), add_donor("Ann"), add_donor("Bo"))
    (library, roof) = (add_fund(appeal, "Library"), add_fund(other, "Roof"))
    _ = ann.pledge(appeal, library, 5, if_donor_gives(bo.id))
    _ = ann.pledge(other, roof, 5, if_donor_gives(bo.id))
    _ = ann.client.delete("{appeal}/pledges/1")
    expect released_ids(give(appeal, library, 1, bo.id)).is_empty()
    expect released_ids(give(other, roof, 1)).is_empty()
  })
}

// ## Circles

test "a circle is listed until its last donor agrees, and is then released" {
  with_server(() => {
    (appeal, ann, bo, cy) = add_circle()
    expect released_ids(ann.agree(appeal, 1)).is_empty()
    expect released_ids(cy.agree(appeal, 3)).is_empty()
    expect cy.client.get("{appeal}/circles").json_at("items")
      == `[{"pledge_ids":[1,2],"cents":120,"donor_ids_yet_to_agree":[3]}]`

    expect cy.client.delete("{appeal}/pledges/3/agreement").status() == 204
    last = bo.agree(appeal, 2)
    expect released_ids(last) == [1, 2, 3] and last.json_at("released.0.restored") == "false"
    expect last.json_at("released.1.in_circle") == "true"
    expect last.json_at("released.2.in_circle") == "false"
    expect cy.client.get("{appeal}/circles").int_at("items.size") == 0
    expect cy.client.get("{appeal}/due").int_at("items.0.cause_id") == 2
    expect released_ids(bo.agree(appeal, 2)).is_empty()
    expect bo.client.delete("{appeal}/pledges/2/agreement").text_at("code") == "already_due"
  })
}

test "a donor who only follows a circle isn't told that they're in it, even if they've agreed" {
  with_server(() => {
    (appeal, ann, bo, cy) = add_circle()
    _ = cy.agree(appeal, 3)
    _ = ann.agree(appeal, 1)
    expect cy.client.get("{appeal}/circles").json_at("items.0.pledge_ids") == "[1,2]"
    expect released_ids(bo.agree(appeal, 2)) == [1, 2, 3]
    expect not cy.client.get("{appeal}/pledges/3").text_at("explanation").contains("its circle")
  })
}

test "nobody agrees for a donor, and an agreement that's taken back doesn't count" {
  with_server(() => {
    (appeal, ann, bo, _) = add_circle()
    _ = ann.agree(appeal, 1)
    expect ann.agree(appeal, 2).status() == 403
    expect admin().put("{appeal}/pledges/2/agreement", "").status() == 403
    expect bo.client.delete("{appeal}/pledges/1/agreement").status() == 403

    expect ann.client.delete("{appeal}/pledges/1/agreement").status() == 204
    expect released_ids(bo.agree(appeal, 2)).is_empty()
  })
}

// ## One more gift

test "a preview saves nothing, and shows just what the gift then releases" {
  with_server(() => {
    (appeal, ann, bo, _) = add_circle()
    query = "{appeal}/preview?fund_id=1&cents=1"
    expect ann.client.get(query).int_at("released_cents") == 0
    expect ann.client.get("{query}&donor_id={bo.id}").status() == 403
    expect admin().get("{query}&donor_id=99").status() == 400
    expect admin().get("{appeal}/preview?fund_id=99&cents=1").status() == 400

    preview = bo.client.get("{query}&donor_id={bo.id}")
    expect preview.int_at("released_cents") == 123
    expect admin().get("{appeal}/due").int_at("items.size") == 0
    expect give(appeal, 1, 1, bo.id).json_at("released") == preview.json_at("released")
  })
}

test "each fund's smallest gift starts the cascade that's shown, and one cent less doesn't" {
  with_server(() => {
    (appeal, ann, bo) = (add_appeal(), add_donor("Ann"), add_donor("Bo"))
    (library, roof) = (add_fund(appeal, "Library", 1000), add_fund(appeal, "Roof"))
    _ = ann.pledge(appeal, roof, 100, if_fund_reaches(library))
    _ = bo.pledge(appeal, roof, 20, if_donor_gives(ann.id))
    _ = give(appeal, library, 700)

    smallest = bo.client.get("{appeal}/smallest-gifts")
    expect smallest.json_at("items.0")
      == `{"fund_id":1,"fund_name":"Library","cents":300,"released_cents":120,"released_pledge_ids":[1,2]}`
    expect smallest.json_at("items.1.cents") == "null"
    expect ann.client.get("{appeal}/smallest-gifts?donor_id={ann.id}").int_at("items.1.cents") == 1
    expect bo.client.get("{appeal}/smallest-gifts?donor_id={ann.id}").status() == 403

    expect released_ids(give(appeal, library, 299)).is_empty()
    expect released_ids(give(appeal, library, 1)) == [1, 2]
  })
}

// ## Pages

test "each list's pages show every row once, in order, and none of another appeal's" {
  with_server(() => {
    (ann, bo) = (add_donor("Ann"), add_donor("Bo"))
    appeals = [add_appeal(), add_appeal(), add_appeal()]
    appeal = appeals[0]

    // The two appeals take turns, so neither's ids are consecutive. Each gift releases one pledge.
    for n in 1..=6 {
      for path in appeals[..2] {
        (fund, donor) = (add_fund(path, "Fund {n}"), if n % 3 == 0 { bo } else { ann })
        _ = donor.pledge(path, fund, 10 + n, if_fund_reaches(fund, 1))
        _ = donor.pledge(path, fund, 20 + n, if_fund_reaches(fund, 100 + n))
        _ = give(path, fund, 10 - n, donor.id)
      }
    }

    expect paged_ids(admin(), "/accounts") == [[1, 2], [3]]
    expect paged_ids(bo.client, "/appeals") == [[1, 2], [3]]
    expect paged_ids(bo.client, "{appeal}/funds") == [[1, 3], [5, 7], [9, 11]]
    expect paged_cents(admin(), "{appeal}/gifts") == [9, 8, 7, 6, 5, 4]
    expect paged_cents(ann.client, "{appeal}/gifts") == [9, 8, 6, 5]
    expect paged_cents(bo.client, "{appeal}/due") == [11, 12, 13, 14, 15, 16]
    expect paged_cents(bo.client, "{appeal}/pledges")
      == [11, 21, 12, 22, 13, 23, 14, 24, 15, 25, 16, 26]
    expect paged_cents(ann.client, "{appeal}/pledges?donor_id={bo.id}") == [13, 23, 16, 26]
    expect paged_cents(bo.client, "{appeal}/smallest-gifts") == [81, 82, 83, 84, 85, 86]
  })
}

test "a cascade that spans pages is listed as it fell, though more falls due between them" {
  with_server(() => {
    (appeal, ann) = (add_appeal(), add_donor("Ann"))
    library = add_fund(appeal, "Library")

    // One cent sets off the first five, and the last of them to be entered goes first.
    for (cents, goal) in [(1, 15), (2, 13), (3, 10), (4, 6), (5, 1), (6, 100), (7, 200)] {
      _ = ann.pledge(appeal, library, cents, if_fund_reaches(library, goal))
    }

    _ = give(appeal, library, 1)
    due = pages<OfCents>(ann.client, "{appeal}/due", 2, () => { _ = give(appeal, library, 100) })
    expect due.map(page => page.map(item => item.cents)) == [[5, 4], [3, 2], [1, 6], [7]]
  })
}

test "a withdrawal between pages doesn't make the next one skip a pledge" {
  with_server(() => {
    (appeal, ann, _, _) = add_circle()
    listed = pages<Numbered>(ann.client, "{appeal}/pledges", 1, () => {
      _ = ann.client.delete("{appeal}/pledges/1")
    })

    expect listed.map(page => page[0].id) == [1, 2, 3]
  })
}

test "a page has up to 100 items, or 20 smallest gifts, and an altered cursor is refused" {
  with_server(() => {
    appeal = add_appeal()
    for (list, most) in [
      ("funds", 100),
      ("gifts", 100),
      ("pledges", 100),
      ("due", 100),
      ("smallest-gifts", 20),
    ] {
      expect admin().get("{appeal}/{list}?limit={most}").status() == 200
      for query in ["limit={most + 1}", "limit=0", "after=nonsense"] {
        expect admin().get("{appeal}/{list}?{query}").status() == 400
      }
    }
  })
}

// ## Input that a route doesn't take

test "saying no doesn't agree, part of a payment doesn't mark it, and a misspelt filter lists nothing" {
  with_server(() => {
    (appeal, ann, bo) = (add_library_and_roof(), add_donor("Ann"), add_donor("Bo"))
    _ = ann.pledge(appeal, roof_id, 5000, if_donor_gives(bo.id))
    _ = bo.pledge(appeal, roof_id, 3000, if_donor_gives(ann.id))
    _ = bo.agree(appeal, 2)

    pledge = "{appeal}/pledges/1"
    expect ann.client.put("{pledge}/agreement", `{"is_agreed": false}`).status() == 400
    expect ann.client.put("{pledge}/agreement?is_agreed=false", "").status() == 400
    waiting = ann.client.get(pledge)
    expect waiting.text_at("status") == "waiting" and waiting.json_at("is_agreed") == "false"
    expect released_ids(ann.client.put("{pledge}/agreement", "\{}")) == [1, 2]

    expect admin().put("{pledge}/payment", `{"cents": 500}`).status() == 400
    expect admin().get(pledge).text_at("status") == "due"
    expect mark_paid(appeal, 1).status() == 200
    expect admin().call("DELETE", "{pledge}/payment", `{"cents": 500}`).status() == 400
    expect admin().get(pledge).text_at("status") == "paid"

    for list in ["due?staus=due", "due?donor_id={ann.id}", "circles?limit=1"] {
      expect admin().get("{appeal}/{list}").status() == 400
    }

    expect admin().post("{appeal}/gifts?donor_id={ann.id}", gift_body(roof_id, 5)).status() == 400
    expect admin().get("{appeal}/gifts").int_at("items.size") == 0
    expect admin().get("{appeal}/pledges?status=paid&donor_id={ann.id}&limit=1").json_at("items")
      == "[{admin().get(pledge).body}]"
  })
}

// A request that works. `takes` has all the query parameters that README.md gives its route.
data Example {
  by: TestClient,
  route: Text,
  id: Int = 1,
  query: Text = "",
  body: Text = "",
  takes: List<Text> = [],
}

fn Example.send(self, extra: Str, body: Str) -> Reply {
  (method, some(pattern)) = @route.cut(' ') else panic("a route has a method and a path")
  path = pattern.replace(":appeal", "1").replace(":id", "{@id}")
  @by.call(method, "{path}?{@query}&{extra}", body)
}

// These can be sent in turn, and each write then changes something.
fn example_of_each_route() -> List<Example> {
  (appeal, ann, cy) = add_two_due()
  waiting = ann.pledge(appeal, roof_id, 5, if_fund_reaches(roof_id, 9_000_000)).int_at("pledge.id")
  paged: List<Text> = ["after", "limit"]
  [
    Example { by: admin(), route: "POST /accounts", body: `{"name":"Di","role":"donor"}` },
    Example { by: admin(), route: "GET /accounts", takes: paged },
    Example { by: admin(), route: "POST /accounts/:id/token", id: cy.id },
    Example { by: admin(), route: "POST /appeals", body: `{"name":"Spring"}` },
    Example { by: ann.client, route: "GET /appeals", takes: paged },
    Example { by: ann.client, route: "GET /appeals/:appeal" },
    Example {
      by: admin(),
      route: "POST /appeals/:appeal/funds",
      body: `{"name":"Pool","target_cents":5}`,
    },
    Example { by: ann.client, route: "GET /appeals/:appeal/funds", takes: paged },
    Example { by: admin(), route: "POST /appeals/:appeal/gifts", body: gift_body(roof_id, 5) },
    Example { by: ann.client, route: "GET /appeals/:appeal/gifts", takes: paged },
    Example {
      by: ann.client,
      route: "POST /appeals/:appeal/pledges",
      body: `{"fund_id":1,"cents":5,"condition":` + if_donor_gives(cy.id) + "}",
    },
    Example {
      by: ann.client,
      route: "GET /appeals/:appeal/pledges",
      takes: paged + ["donor_id", "status"],
    },
    Example { by: ann.client, route: "GET /appeals/:appeal/pledges/:id" },
    Example { by: ann.client, route: "PUT /appeals/:appeal/pledges/:id/agreement", id: waiting },
    Example { by: ann.client, route: "DELETE /appeals/:appeal/pledges/:id/agreement", id: waiting },
    Example { by: ann.client, route: "DELETE /appeals/:appeal/pledges/:id", id: waiting },
    Example { by: admin(), route: "PUT /appeals/:appeal/pledges/:id/payment" },
    Example { by: admin(), route: "DELETE /appeals/:appeal/pledges/:id/payment" },
    Example { by: admin(), route: "POST /appeals/:appeal/gifts/:id/void", body: void_body() },
    Example { by: ann.client, route: "GET /appeals/:appeal/due", takes: paged + ["status"] },
    Example { by: ann.client, route: "GET /appeals/:appeal/circles" },
    Example {
      by: ann.client,
      route: "GET /appeals/:appeal/preview",
      query: "fund_id=1&cents=5",
      takes: ["fund_id", "cents", "donor_id"],
    },
    Example {
      by: ann.client,
      route: "GET /appeals/:appeal/smallest-gifts",
      takes: paged + ["donor_id"],
    },
  ]
}

fn every_row() -> List<List<Text?>> {
  test_db.rows("""
    select account::text from account union all select appeal::text from appeal
    union all select fund::text from fund union all select gift::text from gift
    union all select pledge::text from pledge union all select due::text from due order by 1
    """)
}

// A route that's added later fails this until it has an example.
test "every route refuses a body or a query parameter that it doesn't take, and changes nothing" {
  set_time_limit(5m)
  with_server(() => {
    examples = example_of_each_route()
    served = scenarios.served_routes().filter(((_, path)) => path != "/healthz")
    expect examples.map(each => copy each.route).sorted()
      == served.map(((method, path)) => "{method} {path}").sorted()

    names = Set.of(examples.flat_map(each => copy each.takes) + ["staus", "Limit", "limit%20", ""])
    for example in examples {
      before = every_row()
      for name in names {
        // A route can only refuse a bad value of a name that it takes by reading it.
        for value in if example.takes.has(name) { ["nonsense", "1.5"] } else { ["1", ""] } {
          expect example.send("{name}={value}", example.body).status() == 400
        }
      }

      expect example.send("flag", example.body).status() == 400
      for body in [`{"is_agreed":false}`, `{"cents":null}`, "false", "null", "[]", "no", "\{}\{}"] {
        expect example.send("", body).status() == 400
      }

      if example.body.strip_suffix("}") is some(fields) {
        expect example.send("", fields + `,"note":"x"}`).status() == 400
      }

      expect every_row() == before

      // What it does take still works, and an empty object is no body.
      query = example.takes
        .filter(name => name is "after" | "donor_id" | "status")
        .map(name => "{name}=")
        .join("&")
      body = if example.body.is_empty() { "\{ }\n" } else { copy example.body }
      expect example.send(query, body).status() is 200 | 201 | 204
      expect (every_row() == before) == example.route.starts_with("GET")
    }
  })
}

test "a caller who may not use a route is told that first, and a health check takes anything" {
  with_server(() => {
    (appeal, ann, _) = add_two_due()
    (path, body) = ("{appeal}/pledges/1/payment?cents=500", `{"cents":500}`)
    expect anonymous().put(path, body).status() == 401
    expect ann.client.put(path, body).status() == 403
    expect admin().post(path, body).status() == 405
    expect admin().put("/nowhere?cents=500", body).status() == 404
    expect anonymous().call("GET", "/healthz?probe=1", body).status() == 200
    expect ann.client.call("HEAD", "{appeal}/due?status=due", "").status() == 200
  })
}
