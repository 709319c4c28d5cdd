// Steps that the scenes in src/scenes/ share. A scene runs the real server beside an empty
// database, on a simulated network and clock.
import json { Json }
import keys { FakeKeys }
import server/db { Schema }
import server/scenarios { Reply, TestClient, as_user }
import server/test_db
import ./database
import ./main

// ## The server and its accounts

pub const admin_token: Str = "the admin's token for tests"

// The test database accepts any client, so its password is empty.
pub fn test_keys() -> FakeKeys {
  FakeKeys.with_keys([("DATABASE_URL", "".bytes), ("ADMIN_TOKEN", admin_token.bytes)])
}

pub fn with_server(steps: fn()) { test_db.run(main.main, database.Migrations.steps, steps) }

pub fn with_token(name: Str, token: Str) -> TestClient {
  as_user(name).with_header("authorization", "Bearer {token}")
}

pub fn admin() -> TestClient { with_token("admin", admin_token) }

pub data Donor { id: Int, client: TestClient }

pub fn add_donor(name: Str, role: Str = "donor") -> Donor {
  body = json.object().put("name", name).put("role", role).finish()
  id = admin().post("/accounts", body).int_at("id")
  Donor { id, client: with_token(name, admin().post("/accounts/{id}/token", "").text_at("token")) }
}

pub fn add_five_donors() -> (Donor, Donor, Donor, Donor, Donor) {
  (add_donor("Ann"), add_donor("Bo"), add_donor("Cy"), add_donor("Di"), add_donor("Ed"))
}

// ## Writing

// Returns the appeal's path.
pub fn add_appeal(trustee_ids: [Int] = []) -> Text {
  body = json.object().put("name", "Year end").put("trustee_ids", trustee_ids).finish()
  "/appeals/{admin().post("/appeals", body).int_at("id")}"
}

pub fn add_fund(appeal: Str, name: Str, target_cents: Int = 100_000) -> Int {
  body = json.object().put("name", name).put("target_cents", target_cents).finish()
  admin().post("{appeal}/funds", body).int_at("id")
}

// `donor_id` is left out if it's none, and is null if it's `some(none)`.
data NewGift is Json { fund_id: Int, cents: Int, donor_id: Int?? }

pub fn gift_body(fund_id: Int, cents: Int, donor_id: Int?? = none) -> Text {
  json.encode(NewGift { fund_id, cents, donor_id })
}

pub fn give(appeal: Str, fund_id: Int, cents: Int, donor_id: Int? = none) -> Reply {
  admin().post("{appeal}/gifts", gift_body(fund_id, cents, donor_id.map(id => some(id))))
}

// `replacement` is a `gift_body`.
pub fn void_body(replacement: Str = "null", reason: Str = "Mistyped") -> Text {
  "\{\"reason\":{json.quote(reason)},\"replacement\":{replacement}}"
}

pub fn void(
  appeal: Str,
  gift_id: Int,
  replacement: Str = "null",
  reason: Str = "Mistyped",
) -> Reply {
  admin().post("{appeal}/gifts/{gift_id}/void", void_body(replacement, reason))
}

pub fn give_and_void_a_cent(appeal: Str, fund_id: Int) {
  expect void(appeal, give(appeal, fund_id, 1).int_at("gift.id")).status() == 200
}

pub fn if_fund_reaches(fund_id: Int, cents: Int? = none) -> Text {
  amount = if cents is some(goal) { ",\"cents\":{goal}" } else { "" }
  "\{\"type\":\"fund_reaches\",\"fund_id\":{fund_id}{amount}}"
}

pub fn if_trustees_give(count: Int) -> Text {
  json.object().put("type", "trustees_give").put("count", count).finish()
}

pub fn if_donor_gives(donor_id: Int) -> Text {
  json.object().put("type", "donor_gives").put("donor_id", donor_id).finish()
}

pub fn Donor.pledge(self, appeal: Str, fund_id: Int, cents: Int, condition: Str) -> Reply {
  body = "\{\"fund_id\":{fund_id},\"cents\":{cents},\"condition\":{condition}}"
  @client.post("{appeal}/pledges", body)
}

pub fn Donor.agree(self, appeal: Str, pledge_id: Int) -> Reply {
  @client.put("{appeal}/pledges/{pledge_id}/agreement", "")
}

// Agrees to a pledge, takes that back and withdraws it.
pub fn every_change(donor: Donor, appeal: Str, id: Int) -> List<Int> {
  [
    donor.agree(appeal, id).status(),
    donor.client.delete("{appeal}/pledges/{id}/agreement").status(),
    donor.client.delete("{appeal}/pledges/{id}").status(),
  ]
}

pub fn mark_paid(appeal: Str, pledge_id: Int) -> Reply {
  admin().put("{appeal}/pledges/{pledge_id}/payment", "")
}

pub fn take_mark_off(appeal: Str, pledge_id: Int) -> Reply {
  admin().delete("{appeal}/pledges/{pledge_id}/payment")
}

// ## Appeals to start from

pub const library_id = 1
pub const roof_id = 2

pub fn add_library_and_roof(trustee_ids: [Int] = []) -> Text {
  appeal = add_appeal(trustee_ids)
  expect [add_fund(appeal, "Library"), add_fund(appeal, "Roof")] == [library_id, roof_id]
  appeal
}

// Ann's pledge 1 and Bo's pledge 2 wait on each other, and Cy's pledge 3 follows Ann's.
pub fn add_circle() -> (Text, Donor, Donor, Donor) {
  (appeal, ann, bo, cy) = (add_appeal(), add_donor("Ann"), add_donor("Bo"), add_donor("Cy"))
  library = add_fund(appeal, "Library")
  _ = ann.pledge(appeal, library, 100, if_donor_gives(bo.id))
  _ = bo.pledge(appeal, library, 20, if_donor_gives(ann.id))
  _ = cy.pledge(appeal, library, 3, if_donor_gives(ann.id))
  (appeal, ann, bo, cy)
}

// Gift 1 has released Ann's pledge 1, which set off Cy's pledge 2.
pub fn add_two_due() -> (Text, Donor, Donor) {
  (appeal, ann, cy) = (add_library_and_roof(), add_donor("Ann"), add_donor("Cy"))
  _ = ann.pledge(appeal, roof_id, 1_000_000, if_fund_reaches(library_id, 5_000_000))
  _ = cy.pledge(appeal, roof_id, 25_000, if_donor_gives(ann.id))
  expect released_ids(give(appeal, library_id, 5_000_000)) == [1, 2]
  (appeal, ann, cy)
}

// ## Reading

pub fn released_ids(reply: Reply) -> List<Int> {
  List.filled_by(reply.int_at("released.size"), at => reply.int_at("released.{at}.pledge_id"))
}

// Each fund's `gift_cents`, `due_cents` and `paid_cents`.
pub fn fund_cents(appeal: Str) -> List<(Int, Int, Int)> {
  funds = admin().get("{appeal}/funds")
  List.filled_by(
    funds.int_at("items.size"),
    at => (
      funds.int_at("items.{at}.gift_cents"),
      funds.int_at("items.{at}.due_cents"),
      funds.int_at("items.{at}.paid_cents"),
    ),
  )
}

data Listed<T> { items: List<T>, next: Text? = none }
Listed<T: Json> is Json

// Follows a list's `next` to its end, and calls `between` before each page after the first.
pub fn pages<T: Json + Owned>(
  client: TestClient,
  path: Str,
  limit: Int,
  between: fn(),
) -> List<List<T>> {
  first = "{path}{if path.has('?') { "&" } else { "?" }}limit={limit}"
  var found = List<List<T>>(), address = copy first
  loop {
    reply = client.get(address)
    expect reply.status() == 200 and found.size < 100
    Listed { items, next } = take json.decode<Listed<T>>(reply.body)
    found.push(items)
    address = "{first}&after={next else return found}"
    between()
  }
}

pub data Numbered is Json { id: Int }
pub data OfCents is Json { cents: Int }

// The amounts in a list, which has to show the same ones whatever the size of its pages.
pub fn paged_cents(client: TestClient, path: Str) -> List<Int> {
  whole = pages<OfCents>(client, path, 20, () => {}).flat_map(page => page.map(item => item.cents))
  for limit in 1..=3 {
    expect pages<OfCents>(client, path, limit, () => {}).map(page => page.map(item => item.cents))
      == whole.chunks(limit).map(chunk => copy chunk)
  }

  whole
}

pub fn paged_ids(client: TestClient, path: Str) -> List<List<Int>> {
  pages<Numbered>(client, path, 2, () => {}).map(page => page.map(item => item.id))
}

data Explained is Json { pledge_id: Int, status: Text, explanation: Text }

// The explanation of each pledge that's due or paid, by its id, in the order that they first fell
// due.
pub fn explanations(appeal: Str) -> Map<Int, Text> {
  entries = pages<Explained>(admin(), "{appeal}/due", 20, () => {}).flat_map(page => copy page)
  owed = entries.filter(entry => entry.status is "due" | "paid")
  Map.of(owed, entry => (entry.pledge_id, copy entry.explanation))
}
