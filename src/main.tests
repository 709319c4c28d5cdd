// These tests run the real server beside an empty database, on a simulated network and clock.
import keys { FakeKeys }
import server/db { Schema }
import server/scenarios { Reply, TestClient, anonymous, as_user }
import server/test_db
import ./scene {
  add_appeal, add_donor, add_fund, admin, admin_token, gift_body, give, if_donor_gives,
  if_fund_reaches, if_trustees_give,
}

with scenarios

// The test database accepts any client, so its password is empty.
with Keys, KeyChecks =
  FakeKeys.with_keys([("DATABASE_URL", "".bytes), ("ADMIN_TOKEN", admin_token.bytes)])

fn with_server(steps: fn()) { test_db.run(main, database.Migrations.steps, steps) }

test "only staff hand out tokens, and a new token ends the last one" {
  with_server(() => {
    ann = add_donor("Ann")
    expect ann.client.post("/accounts/{ann.id}/token", "").status() == 403
    expect admin().post("/accounts/{ann.id}/token", "").status() == 201
    expect ann.client.post("/accounts/{ann.id}/token", "").status() == 401
  })
}

test "only staff start an appeal" {
  with_server(() => {
    body = `{"name":"Year end"}`
    expect anonymous().post("/appeals", body).status() == 401
    expect add_donor("Ann").client.post("/appeals", body).status() == 403
    expect admin().post("/appeals", body).text_at("name") == "Year end"
  })
}

test "only staff list the accounts" {
  with_server(() => {
    expect add_donor("Ann").client.get("/accounts").status() == 403
    expect admin().get("/accounts").text_at("items.1.name") == "Ann"
  })
}

test "an appeal's trustees are accounts, each listed once" {
  with_server(() => {
    ann = add_donor("Ann")
    expect ann.client.get(add_appeal([ann.id])).text_at("trustees.0.name") == "Ann"
    for ids in ["[99]", "[2,2]"] {
      expect admin().post("/appeals", `{"name":"Spring","trustee_ids":` + ids + "}").status() == 400
    }

    expect ann.client.get("/appeals").int_at("items.size") == 1
    expect ann.client.get("/appeals/99").status() == 404
  })
}

// ## Funds and gifts

test "only staff add a fund, and its name is its own within the appeal" {
  with_server(() => {
    (appeal, body) = (add_appeal(), `{"name":"Library","target_cents":5000}`)
    expect add_donor("Ann").client.post("{appeal}/funds", body).status() == 403
    expect admin().post("{appeal}/funds", body).status() == 201
    expect admin().post("{appeal}/funds", body).status() == 409
    expect admin().post("{add_appeal()}/funds", body).status() == 201
    expect admin().post("/appeals/99/funds", body).status() == 404
  })
}

test "staff record gifts, and a donor sees the totals and their own" {
  with_server(() => {
    (appeal, ann, bo) = (add_appeal(), add_donor("Ann"), add_donor("Bo"))
    library = add_fund(appeal, "Library")
    expect ann.client.post("{appeal}/gifts", gift_body(library, 5, ann.id)).status() == 403
    expect give(appeal, library, 300, ann.id).status() == 201
    expect give(appeal, library, 50).status() == 201

    expect bo.client.get("{appeal}/funds").int_at("items.0.gift_cents") == 350
    expect admin().get("{appeal}/gifts").int_at("items.size") == 2
    expect ann.client.get("{appeal}/gifts").int_at("items.size") == 1
    expect bo.client.get("{appeal}/gifts").int_at("items.size") == 0
  })
}

test "a gift needs an amount in range, a fund of its appeal and a known donor" {
  with_server(() => {
    appeal = add_appeal()
    (library, elsewhere) = (add_fund(appeal, "Library"), add_fund(add_appeal(), "Roof"))
    for cents in [-1, 0, 100_000_000_001] { expect give(appeal, library, cents).status() == 400 }
    expect give(appeal, elsewhere, 5).text_at("code") == "unknown_fund"
    expect give(appeal, library, 5, 99).text_at("code") == "unknown_donor"
    expect admin().get("{appeal}/gifts").int_at("items.size") == 0
  })
}

// ## Pledges

test "a pledge shows its condition, whose goal is the fund's target unless it names one" {
  with_server(() => {
    (ann, bo) = (add_donor("Ann"), add_donor("Bo"))
    appeal = add_appeal([bo.id])
    library = add_fund(appeal, "Library", 7000)
    for condition in [if_fund_reaches(library, 20), if_trustees_give(1), if_donor_gives(bo.id)] {
      expect ann.pledge(appeal, library, 5, condition).json_at("condition") == condition
    }

    expect bo.pledge(appeal, library, 5, if_fund_reaches(library)).int_at("condition.cents") == 7000
    expect bo.client.get("{appeal}/pledges").int_at("items.size") == 4
    expect bo.client.get("{appeal}/pledges?donor_id={ann.id}").int_at("items.size") == 3
    expect bo.client.get("{add_appeal()}/pledges/1").status() == 404
  })
}

test "a condition that could never be met is refused" {
  with_server(() => {
    (appeal, ann) = (add_appeal(), add_donor("Ann"))
    (library, elsewhere) = (add_fund(appeal, "Library"), add_fund(add_appeal(), "Roof"))
    for condition in [
      if_fund_reaches(elsewhere),
      if_fund_reaches(library, 0),
      if_trustees_give(0),
      if_trustees_give(1),
      if_donor_gives(99),
    ] {
      expect ann.pledge(appeal, library, 5, condition).status() == 400
    }

    expect ann.pledge(appeal, elsewhere, 5, if_fund_reaches(library)).status() == 400
  })
}

test "only its donor withdraws a pledge" {
  with_server(() => {
    (appeal, ann, bo) = (add_appeal(), add_donor("Ann"), add_donor("Bo"))
    id = ann.pledge(appeal, add_fund(appeal, "Library"), 5, if_donor_gives(bo.id)).int_at("id")
    expect bo.client.delete("{appeal}/pledges/{id}").status() == 403
    expect admin().delete("{appeal}/pledges/{id}").status() == 403
    expect ann.client.delete("{appeal}/pledges/{id}").status() == 204
    expect ann.client.get("{appeal}/pledges/{id}").status() == 404
  })
}

test "one donor can't fill an appeal" {
  with_server(() => {
    (appeal, ann) = (add_appeal(), add_donor("Ann"))
    library = add_fund(appeal, "Library")
    for _ in 0..50 {
      expect ann.pledge(appeal, library, 1, if_fund_reaches(library)).status() == 201
    }

    expect ann.pledge(appeal, library, 1, if_fund_reaches(library)).text_at("code")
      == "too_many_pledges"
    expect add_donor("Bo").pledge(appeal, library, 1, if_fund_reaches(library)).status() == 201
  })
}
