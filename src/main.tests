// These tests run the real server beside an empty database, on a simulated network and clock.
import json
import keys { FakeKeys }
import server/db { Schema }
import server/scenarios { Reply, TestClient, anonymous, as_user }
import server/test_db

with scenarios

const admin_token: Str = "the admin's token for tests"

// The test database accepts any client, so its password is empty.
with Keys, KeyChecks =
  FakeKeys.with_keys([("DATABASE_URL", "".bytes), ("ADMIN_TOKEN", admin_token.bytes)])

fn with_server(scene: fn()) { test_db.run(main, database.Migrations.steps, scene) }

fn with_token(name: Str, token: Str) -> TestClient {
  as_user(name).with_header("authorization", "Bearer {token}")
}

fn admin() -> TestClient { with_token("admin", admin_token) }

data Donor { id: Int, client: TestClient }

fn add_donor(name: Str) -> Donor {
  body = json.object().put("name", name).put("role", "donor").finish()
  id = admin().post("/accounts", body).int_at("id")
  Donor { id, client: with_token(name, admin().post("/accounts/{id}/token", "").text_at("token")) }
}

test "only staff hand out tokens, and a new token ends the last one" {
  with_server(() => {
    ann = add_donor("Ann")
    expect ann.client.post("/accounts/{ann.id}/token", "").status() == 403
    expect admin().post("/accounts/{ann.id}/token", "").status() == 201
    expect ann.client.post("/accounts/{ann.id}/token", "").status() == 401
  })
}

test "only staff start an appeal" {
  with_server(() => {
    body = `{"name":"Year end"}`
    expect anonymous().post("/appeals", body).status() == 401
    expect add_donor("Ann").client.post("/appeals", body).status() == 403
    expect admin().post("/appeals", body).text_at("name") == "Year end"
  })
}
