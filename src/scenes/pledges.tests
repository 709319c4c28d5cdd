// Entering and withdrawing pledges, and the limits on that.
import keys
import server/scenarios
import server/test_db
import ../scene {
  Donor, add_appeal, add_circle, add_donor, add_five_donors, add_fund, add_library_and_roof, admin,
  every_change, fund_cents, give, if_donor_gives, if_fund_reaches, if_trustees_give, library_id,
  roof_id, with_server,
}

with scenarios
with Keys, keys.KeyChecks = scene.test_keys()

test "a pledge shows its condition, whose goal is the fund's target unless it names one" {
  with_server(() => {
    (ann, bo) = (add_donor("Ann"), add_donor("Bo"))
    appeal = add_appeal([bo.id])
    library = add_fund(appeal, "Library", 7000)
    for condition in [if_fund_reaches(library, 20), if_trustees_give(1), if_donor_gives(bo.id)] {
      expect ann.pledge(appeal, library, 5, condition).json_at("pledge.condition") == condition
    }

    expect bo.pledge(appeal, library, 5, if_fund_reaches(library)).int_at("pledge.condition.cents")
      == 7000
    expect bo.client.get("{appeal}/pledges").int_at("items.size") == 4
    expect bo.client.get("{appeal}/pledges?donor_id={ann.id}").int_at("items.size") == 3
    expect bo.client.get("{add_appeal()}/pledges/1").status() == 404
  })
}

test "a condition that could never be met is refused" {
  with_server(() => {
    (appeal, ann) = (add_appeal(), add_donor("Ann"))
    (library, elsewhere) = (add_fund(appeal, "Library"), add_fund(add_appeal(), "Roof"))
    for condition in [
      if_fund_reaches(elsewhere),
      if_fund_reaches(library, 0),
      if_trustees_give(0),
      if_trustees_give(1),
      if_donor_gives(99),
    ] {
      expect ann.pledge(appeal, library, 5, condition).status() == 400
    }

    expect ann.pledge(appeal, elsewhere, 5, if_fund_reaches(library)).status() == 400
  })
}

test "only its donor withdraws a pledge" {
  with_server(() => {
    (appeal, ann, bo) = (add_appeal(), add_donor("Ann"), add_donor("Bo"))
    id = ann.pledge(appeal, add_fund(appeal, "Library"), 5, if_donor_gives(bo.id))
      .int_at("pledge.id")
    expect bo.client.delete("{appeal}/pledges/{id}").status() == 403
    expect admin().delete("{appeal}/pledges/{id}").status() == 403
    expect ann.client.delete("{appeal}/pledges/{id}").status() == 204
    expect ann.client.get("{appeal}/pledges/{id}").status() == 404
  })
}

test "one donor can't fill an appeal" {
  with_server(() => {
    (appeal, ann) = (add_appeal(), add_donor("Ann"))
    library = add_fund(appeal, "Library")
    for _ in 0..50 {
      expect ann.pledge(appeal, library, 1, if_fund_reaches(library)).status() == 201
    }

    expect ann.pledge(appeal, library, 1, if_fund_reaches(library)).text_at("code")
      == "too_many_pledges"
    expect add_donor("Bo").pledge(appeal, library, 1, if_fund_reaches(library)).status() == 201
  })
}

// Each write that's sent with a new key leaves its reply in the database for a day.
fn with_key(donor: Donor, key: Int) -> Donor {
  Donor { id: donor.id, client: donor.client.with_header("idempotency-key", "write {key}") }
}

test "a pledge that's sent again is owed again, unless the same donor sends the same key" {
  with_server(() => {
    (ann, bo, cy, _, _) = add_five_donors()
    appeal = add_library_and_roof()
    _ = give(appeal, library_id, 1, cy.id)
    condition = if_donor_gives(cy.id)
    first = with_key(ann, 1).pledge(appeal, roof_id, 700, condition)
    again = with_key(ann, 1).pledge(appeal, roof_id, 700, condition)
    expect first.status() == 201 and again.status() == 201 and again.body == first.body
    expect fund_cents(appeal)[1] == (0, 700, 0)

    _ = with_key(bo, 1).pledge(appeal, roof_id, 700, condition)
    expect fund_cents(appeal)[1] == (0, 1400, 0)
    _ = ann.pledge(appeal, roof_id, 700, condition)
    expect fund_cents(appeal)[1] == (0, 2100, 0)
  })
}

test "one donor can't fill the database by sending the same write again and again" {
  set_time_limit(5m)
  with_server(() => {
    (appeal, ann, _, _) = add_circle()
    expect List.filled_by(600, n => with_key(ann, n).agree(appeal, 1).status()).has(429)
    expect test_db.rows("select 1 from acted_once").size <= 510
  })
}

test "a donor can use every route on all their pledges at once, but no mix of writes is unlimited" {
  set_time_limit(5m)
  with_server(() => {
    (appeal, ann, bo) = (add_appeal(), add_donor("Ann"), add_donor("Bo"))
    library = add_fund(appeal, "Library")
    condition = if_fund_reaches(library)
    began = Clock.now()
    for _ in 0..125 {
      id = ann.pledge(appeal, library, 1, condition).int_at("pledge.id")
      expect every_change(ann, appeal, id) == [200, 204, 204]
    }

    // She earns another write every 7.2 s, including while she sent those.
    scenarios.wait(began + 74s - Clock.now())
    for _ in 0..10 {
      expect ann.pledge(appeal, library, 1, condition).status() == 201
    }

    expect ann.pledge(appeal, library, 1, condition).status() == 429
    expect every_change(ann, appeal, 1) == [429, 429, 429]

    // Nobody else is held up, and she's soon let in again.
    expect bo.pledge(appeal, library, 1, condition).status() == 201
    expect ann.client.get("{appeal}/pledges").status() == 200
    scenarios.wait(8s)
    expect ann.pledge(appeal, library, 1, condition).status() == 201
  })
}
