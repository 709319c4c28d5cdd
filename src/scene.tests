// Steps that the server's scenes share.
import json { Json }
import server/scenarios { Reply, TestClient, as_user }

pub const admin_token: Str = "the admin's token for tests"

pub fn with_token(name: Str, token: Str) -> TestClient {
  as_user(name).with_header("authorization", "Bearer {token}")
}

pub fn admin() -> TestClient { with_token("admin", admin_token) }

pub data Donor { id: Int, client: TestClient }

pub fn add_donor(name: Str, role: Str = "donor") -> Donor {
  body = json.object().put("name", name).put("role", role).finish()
  id = admin().post("/accounts", body).int_at("id")
  Donor { id, client: with_token(name, admin().post("/accounts/{id}/token", "").text_at("token")) }
}

pub fn add_five_donors() -> (Donor, Donor, Donor, Donor, Donor) {
  (add_donor("Ann"), add_donor("Bo"), add_donor("Cy"), add_donor("Di"), add_donor("Ed"))
}

// Returns the appeal's path.
pub fn add_appeal(trustee_ids: [Int] = []) -> Text {
  body = json.object().put("name", "Year end").put("trustee_ids", trustee_ids).finish()
  "/appeals/{admin().post("/appeals", body).int_at("id")}"
}

pub fn add_fund(appeal: Str, name: Str, target_cents: Int = 100_000) -> Int {
  body = json.object().put("name", name).put("target_cents", target_cents).finish()
  admin().post("{appeal}/funds", body).int_at("id")
}

// `donor_id` is left out if it's none, and is null if it's `some(none)`.
data NewGift is Json { fund_id: Int, cents: Int, donor_id: Int?? }

pub fn gift_body(fund_id: Int, cents: Int, donor_id: Int?? = none) -> Text {
  json.encode(NewGift { fund_id, cents, donor_id })
}

pub fn give(appeal: Str, fund_id: Int, cents: Int, donor_id: Int? = none) -> Reply {
  admin().post("{appeal}/gifts", gift_body(fund_id, cents, donor_id.map(id => some(id))))
}

// `replacement` is a `gift_body`.
pub fn void_body(replacement: Str = "null", reason: Str = "Mistyped") -> Text {
  "\{\"reason\":{json.quote(reason)},\"replacement\":{replacement}}"
}

pub fn void(
  appeal: Str,
  gift_id: Int,
  replacement: Str = "null",
  reason: Str = "Mistyped",
) -> Reply {
  admin().post("{appeal}/gifts/{gift_id}/void", void_body(replacement, reason))
}

pub fn if_fund_reaches(fund_id: Int, cents: Int? = none) -> Text {
  amount = if cents is some(goal) { ",\"cents\":{goal}" } else { "" }
  "\{\"type\":\"fund_reaches\",\"fund_id\":{fund_id}{amount}}"
}

pub fn if_trustees_give(count: Int) -> Text {
  json.object().put("type", "trustees_give").put("count", count).finish()
}

pub fn if_donor_gives(donor_id: Int) -> Text {
  json.object().put("type", "donor_gives").put("donor_id", donor_id).finish()
}

pub fn Donor.pledge(self, appeal: Str, fund_id: Int, cents: Int, condition: Str) -> Reply {
  body = "\{\"fund_id\":{fund_id},\"cents\":{cents},\"condition\":{condition}}"
  @client.post("{appeal}/pledges", body)
}

pub fn Donor.agree(self, appeal: Str, pledge_id: Int) -> Reply {
  @client.put("{appeal}/pledges/{pledge_id}/agreement", "")
}

pub fn mark_paid(appeal: Str, pledge_id: Int) -> Reply {
  admin().put("{appeal}/pledges/{pledge_id}/payment", "")
}

pub fn take_mark_off(appeal: Str, pledge_id: Int) -> Reply {
  admin().delete("{appeal}/pledges/{pledge_id}/payment")
}

data Listed<T> { items: List<T>, next: Text? = none }
Listed<T: Json> is Json

// Follows a list's `next` to its end, and calls `between` before each page after the first.
pub fn pages<T: Json + Owned>(
  client: TestClient,
  path: Str,
  limit: Int,
  between: fn(),
) -> List<List<T>> {
  first = "{path}{if path.has('?') { "&" } else { "?" }}limit={limit}"
  var found = List<List<T>>(), address = copy first
  loop {
    reply = client.get(address)
    expect reply.status() == 200 and found.size < 100
    Listed { items, next } = take json.decode<Listed<T>>(reply.body)
    found.push(items)
    address = "{first}&after={next else return found}"
    between()
  }
}

data Explained is Json { pledge_id: Int, status: Text, explanation: Text }

// The explanation of each pledge that's due or paid, by its id, in the order that they first fell
// due.
pub fn explanations(appeal: Str) -> Map<Int, Text> {
  entries = pages<Explained>(admin(), "{appeal}/due", 20, () => {}).flat_map(page => copy page)
  owed = entries.filter(entry => entry.status is "due" | "paid")
  Map.of(owed, entry => (entry.pledge_id, copy entry.explanation))
}
