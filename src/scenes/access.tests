// Who may change what, on every route that the server lists.
import keys
import server/access_test { Customer }
import server/request_search
import server/scenarios
import server/test_db
import ../scene {
  add_appeal, add_donor, add_fund, admin, gift_body, give, if_donor_gives, if_fund_reaches,
  if_trustees_give, mark_paid, void, with_server,
}

with scenarios
with Keys, keys.KeyChecks = scene.test_keys()

fn set_up_donor(name: Str) -> Customer {
  (donor, other) = (add_donor(name), add_donor("{name}'s friend"))
  appeal = add_appeal([other.id])
  fund = add_fund(appeal, "Library")
  for cents in [10, 20] { _ = give(appeal, fund, cents, donor.id) }
  _ = donor.pledge(appeal, fund, 5, if_fund_reaches(fund, 1))
  for condition in [if_trustees_give(1), if_donor_gives(other.id)] {
    _ = donor.pledge(appeal, fund, 5, condition)
  }

  for each in [donor, other] {
    _ = each.agree(appeal, each.pledge(appeal, fund, 5, if_fund_reaches(fund)).int_at("pledge.id"))
  }

  // With the first, the donor has one pledge that's due and one that's paid.
  paid = donor.pledge(appeal, fund, 5, if_fund_reaches(fund, 1)).int_at("pledge.id")
  _ = mark_paid(appeal, paid)

  // This leaves the donor a void gift and a suspended pledge.
  wrong = give(appeal, fund, 900, donor.id).int_at("gift.id")
  suspended = donor.pledge(appeal, fund, 5, if_fund_reaches(fund, 900)).int_at("pledge.id")
  _ = void(appeal, wrong, gift_body(fund, 9, donor.id), "{name}'s was mistyped")

  Customer {
    people: [donor.client, other.client],
    staff: [admin()],
    staff_only: [
      "/accounts/*",
      "POST /appeals",
      "POST /appeals/:appeal/funds",
      "POST /appeals/:appeal/gifts",
      "POST /appeals/:appeal/gifts/:id/void",
      "PUT /appeals/:appeal/pledges/:id/payment",
      "DELETE /appeals/:appeal/pledges/:id/payment",
    ],
    never_changes: [
      ([other.client, admin()], "select * from pledge where donor_id = {donor.id}"),
      ([donor.client, other.client], "select * from gift"),
      ([donor.client, other.client], "select id, paid_at from due where paid_at is not null"),
      (
        [other.client, admin()],
        "select status = 'withdrawn' from due where pledge_id = {suspended}",
      ),
    ],
    never_sees: [
      ([donor.client, other.client], "select reason from gift where reason is not null"),
    ],
  }
}

// This finds each route by itself, including any that's added later. All donors share the appeals,
// so what it tests is who may change what.
test "no route lets anyone change another's pledge, or a donor record a gift, a void or a payment" {
  set_time_limit(5m)
  access_test.run(with_server, set_up_donor, [:shared("/appeals/*")], read_rows: test_db.rows)
}

test "no run of generated requests breaks a rule of the database, or gets a 500" (
  seed: request_search.Seed,
) {
  set_time_limit(5m)
  request_search.run(with_server, seed, set_up_donor, requests: 300)
}
