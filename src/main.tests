// These tests run the real server beside an empty database, on a simulated network and clock.
import keys { FakeKeys }
import server/db { Schema }
import server/scenarios { Reply, TestClient, anonymous, as_user }
import server/test_db
import ./scene { add_appeal, add_donor, admin, admin_token }

with scenarios

// The test database accepts any client, so its password is empty.
with Keys, KeyChecks =
  FakeKeys.with_keys([("DATABASE_URL", "".bytes), ("ADMIN_TOKEN", admin_token.bytes)])

fn with_server(steps: fn()) { test_db.run(main, database.Migrations.steps, steps) }

test "only staff hand out tokens, and a new token ends the last one" {
  with_server(() => {
    ann = add_donor("Ann")
    expect ann.client.post("/accounts/{ann.id}/token", "").status() == 403
    expect admin().post("/accounts/{ann.id}/token", "").status() == 201
    expect ann.client.post("/accounts/{ann.id}/token", "").status() == 401
  })
}

test "only staff start an appeal" {
  with_server(() => {
    body = `{"name":"Year end"}`
    expect anonymous().post("/appeals", body).status() == 401
    expect add_donor("Ann").client.post("/appeals", body).status() == 403
    expect admin().post("/appeals", body).text_at("name") == "Year end"
  })
}

test "only staff list the accounts" {
  with_server(() => {
    expect add_donor("Ann").client.get("/accounts").status() == 403
    expect admin().get("/accounts").text_at("items.1.name") == "Ann"
  })
}

test "an appeal's trustees are accounts, each listed once" {
  with_server(() => {
    ann = add_donor("Ann")
    expect ann.client.get(add_appeal([ann.id])).text_at("trustees.0.name") == "Ann"
    for ids in ["[99]", "[2,2]"] {
      expect admin().post("/appeals", `{"name":"Spring","trustee_ids":` + ids + "}").status() == 400
    }

    expect ann.client.get("/appeals").int_at("items.size") == 1
    expect ann.client.get("/appeals/99").status() == 404
  })
}
