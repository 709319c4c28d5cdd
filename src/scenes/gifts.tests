// Appeals, their funds, and recording gifts.
import keys
import server/scenarios { anonymous }
import ../scene { add_appeal, add_donor, add_fund, admin, gift_body, give, with_server }

with scenarios
with Keys, keys.KeyChecks = scene.test_keys()

test "only staff start an appeal" {
  with_server(() => {
    body = `{"name":"Year end"}`
    expect anonymous().post("/appeals", body).status() == 401
    expect add_donor("Ann").client.post("/appeals", body).status() == 403
    expect admin().post("/appeals", body).text_at("name") == "Year end"
  })
}

test "an appeal's trustees are accounts, each listed once" {
  with_server(() => {
    ann = add_donor("Ann")
    expect ann.client.get(add_appeal([ann.id])).text_at("trustees.0.name") == "Ann"
    for ids in ["[99]", "[2,2]"] {
      expect admin().post("/appeals", `{"name":"Spring","trustee_ids":` + ids + "}").status() == 400
    }

    expect ann.client.get("/appeals").int_at("items.size") == 1
    expect ann.client.get("/appeals/99").status() == 404
  })
}

test "only staff add a fund, and its name is its own within the appeal" {
  with_server(() => {
    (appeal, body) = (add_appeal(), `{"name":"Library","target_cents":5000}`)
    expect add_donor("Ann").client.post("{appeal}/funds", body).status() == 403
    expect admin().post("{appeal}/funds", body).status() == 201
    expect admin().post("{appeal}/funds", body).status() == 409
    expect admin().post("{add_appeal()}/funds", body).status() == 201
    expect admin().post("/appeals/99/funds", body).status() == 404
  })
}

test "staff record gifts, and a donor sees the totals and their own" {
  with_server(() => {
    (appeal, ann, bo) = (add_appeal(), add_donor("Ann"), add_donor("Bo"))
    library = add_fund(appeal, "Library")
    expect ann.client.post("{appeal}/gifts", gift_body(library, 5, ann.id)).status() == 403
    expect give(appeal, library, 300, ann.id).status() == 201
    expect give(appeal, library, 50).status() == 201

    expect bo.client.get("{appeal}/funds").int_at("items.0.gift_cents") == 350
    expect admin().get("{appeal}/gifts").int_at("items.size") == 2
    expect ann.client.get("{appeal}/gifts").int_at("items.size") == 1
    expect bo.client.get("{appeal}/gifts").int_at("items.size") == 0
    expect admin().get("{appeal}/gifts").int_at("items.1.id") == 2
    expect ann.client.get("{appeal}/gifts").json_at("items.0.id") == "null"
  })
}

test "a gift needs an amount in range, a fund of its appeal and a known donor" {
  with_server(() => {
    appeal = add_appeal()
    (library, elsewhere) = (add_fund(appeal, "Library"), add_fund(add_appeal(), "Roof"))
    for cents in [-1, 0, 100_000_000_001] { expect give(appeal, library, cents).status() == 400 }
    expect give(appeal, elsewhere, 5).text_at("code") == "unknown_fund"
    expect give(appeal, library, 5, 99).text_at("code") == "unknown_donor"
    expect admin().get("{appeal}/gifts").int_at("items.size") == 0
  })
}
