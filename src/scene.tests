// Steps that the server's scenes share.
import json
import server/scenarios { TestClient, as_user }

pub const admin_token: Str = "the admin's token for tests"

fn with_token(name: Str, token: Str) -> TestClient {
  as_user(name).with_header("authorization", "Bearer {token}")
}

pub fn admin() -> TestClient { with_token("admin", admin_token) }

pub data Donor { id: Int, client: TestClient }

pub fn add_donor(name: Str) -> Donor {
  body = json.object().put("name", name).put("role", "donor").finish()
  id = admin().post("/accounts", body).int_at("id")
  Donor { id, client: with_token(name, admin().post("/accounts/{id}/token", "").text_at("token")) }
}

// Returns the appeal's path.
pub fn add_appeal(trustee_ids: [Int] = []) -> Text {
  body = json.object().put("name", "Year end").put("trustee_ids", trustee_ids).finish()
  "/appeals/{admin().post("/appeals", body).int_at("id")}"
}
