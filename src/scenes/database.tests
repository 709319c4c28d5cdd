// The rules that the database keeps by itself, and upgrades from older builds.
import error
import keys
import sql
import server/db { Db, Schema }
import server/scenarios
import server/test_db
import ../database
import ../main
import ../scene {
  add_appeal, add_circle, add_donor, add_fund, add_library_and_roof, add_two_due, admin, fund_cents,
  give, if_fund_reaches, library_id, mark_paid, paged_cents, released_ids, void, with_server,
  with_token,
}

with scenarios
with Keys, keys.KeyChecks = scene.test_keys()

// ## Rules

fn add_due(pledge_id: Int, cents: Int, in_circle: Bool = false) -> Int {
  db.execute("""
    insert into due (pledge_id, appeal_id, donor_id, fund_id, cents, cause, cause_id, round, in_circle, explanation)
    values ({pledge_id}, 1, 2, 1, {cents}, 'gift', 1, 1, {in_circle}, '')
    """)
}

test "the database refuses to repeat, resize or undo a pledge that's due" {
  with_server(() => {
    (appeal, ann) = (add_appeal(), add_donor("Ann"))
    library = add_fund(appeal, "Library")
    for goal in [1, 1000] {
      _ = ann.pledge(appeal, library, 5, if_fund_reaches(library, goal))
    }

    _ = give(appeal, library, 1)

    with db.Pool = db.new_pool(), Db = test_db.of_scene() {
      expect add_due(1, 5) fails error.Error { cause: :duplicate(_), .. }
      expect add_due(2, 6) fails error.Error { cause: :foreign_key(_), .. }
      expect db.execute("update pledge set cents = 6 where id = 1") fails error.Error { .. }
      expect db.execute("delete from pledge where id = 1") fails error.Error { .. }
      expect db.execute("update due set round = 2") fails error.Error { .. }
      expect db.execute("delete from due") fails error.Error { .. }
      expect db.execute("update gift set cents = 2") fails error.Error { .. }
      expect db.execute("delete from gift") fails error.Error { .. }
      expect add_due(2, 5) == 1
    }
  })
}

test "the database refuses to change what a pledge promises, or what it rests on" {
  with_server(() => {
    (ann, bo) = (add_donor("Ann"), add_donor("Bo"))
    appeal = add_appeal([bo.id])
    library = add_fund(appeal, "Library")
    for goal in [1, 1000] {
      id = ann.pledge(appeal, library, 5, if_fund_reaches(library, goal)).int_at("pledge.id")
      _ = ann.agree(appeal, id)
    }

    expect released_ids(give(appeal, library, 1)) == [1]
    with db.Pool = db.new_pool(), Db = test_db.of_scene() {
      expect db.execute("update pledge set awaited_cents = 9 where id = 1") fails error.Error { .. }
      expect db.execute("update pledge set cents = 6 where id = 2") fails error.Error { .. }
      expect db.execute("update pledge set is_agreed = false where id = 1") fails error.Error { .. }
      expect db.execute("update fund set target_cents = 1") fails error.Error { .. }
      expect db.execute("insert into trustee values (1, {ann.id})") fails error.Error { .. }
      expect db.execute("update trustee set donor_id = {ann.id}") fails error.Error { .. }
      expect db.execute("delete from trustee") fails error.Error { .. }
      expect db.execute("update pledge set is_agreed = false where id = 2") == 1
    }
  })
}

test "the database refuses a circle's pledge that its donor hasn't agreed to" {
  with_server(() => {
    (appeal, ann, _, _) = add_circle()
    with db.Pool = db.new_pool(), Db = test_db.of_scene() {
      expect add_due(1, 100, in_circle: true) fails error.Error { .. }
      _ = ann.agree(appeal, 1)
      expect add_due(1, 100, in_circle: true) == 1
    }
  })
}

test "the database only restores or withdraws an entry that's suspended, and never moves one" {
  with_server(() => {
    (appeal, _, bo, _) = add_circle()
    _ = give(appeal, 1, 1, bo.id)
    with db.Pool = db.new_pool(), Db = test_db.of_scene() {
      expect db.execute("update due set restored_at = now()") fails error.Error { .. }
      expect db.execute("update due set status = 'withdrawn'") fails error.Error { .. }
      expect db.execute("update due set due_at = due_at + {1s}") fails error.Error { .. }
      expect db.execute("update due set id = id + 10") fails error.Error { .. }
      expect db.execute("update due set status = 'suspended'") == 3
      expect db.execute("update due set status = 'due'") fails error.Error { .. }
      expect db.execute("update due set status = 'withdrawn' where id = 1") == 1
      expect db.execute(
        "update due set status = 'due', restored_at = now() where id = 1"
      ) fails error.Error { .. }
      expect db.execute("update due set status = 'due', restored_at = now() where id = 2") == 1
    }
  })
}

test "the database refuses to undo or alter a void, or to record half of one" {
  with_server(() => {
    appeal = add_library_and_roof()
    for _ in 0..2 { _ = give(appeal, library_id, 5) }
    _ = void(appeal, 1)
    with db.Pool = db.new_pool(), Db = test_db.of_scene() {
      expect db.execute(
        "update gift set voided_at = null, reason = null, voided_by = null where id = 1"
      ) fails error.Error { .. }
      expect db.execute("update gift set reason = 'Other' where id = 1") fails error.Error { .. }
      expect db.execute("delete from gift where id = 1") fails error.Error { .. }
      expect db.execute("update gift set voided_at = now() where id = 2") fails error.Error { .. }
      expect db.execute("update gift set replacement_id = 1 where id = 2") fails error.Error { .. }
    }
  })
}

test "the database never marks a withdrawn entry, and never changes its mark and status together" {
  with_server(() => {
    (appeal, _, _) = add_two_due()
    _ = mark_paid(appeal, 1)
    with db.Pool = db.new_pool(), Db = test_db.of_scene() {
      expect db.execute("update due set paid_at = paid_at + {1s}") fails error.Error { .. }
      expect db.execute("update due set status = 'suspended', paid_at = null") fails error.Error {
        ..,
      }

      expect db.execute("update due set status = 'suspended'") == 2
      expect db.execute(
        "update due set status = 'due', restored_at = now(), paid_at = now() where id = 2"
      ) fails error.Error { .. }
      expect db.execute("update due set status = 'withdrawn' where id = 1") fails error.Error { .. }
      expect db.execute(
        "update due set status = 'due', restored_at = now(), paid_at = null"
      ) fails error.Error { .. }
      expect db.execute("update due set paid_at = null") == 2
      expect db.execute("update due set status = 'withdrawn' where id = 1") == 1
      expect db.execute("update due set paid_at = now() where id = 1") fails error.Error { .. }
      expect db.execute("update due set paid_at = now() where id = 2") == 1
    }
  })
}

// ## Upgrades

// How many migrations each older build had. Steps are only added at the end, so these never change.
const steps_before_admin_rule = 20  // The next is admin_has_no_stored_token.
const steps_before_voids = 23       // The next is due_has_a_status.
const steps_before_payments = 36    // The next is due_can_be_paid.

// Starts today's server on a database that an older build left with these rows.
fn after_upgrade(step_count: Int, rows: [Sql], steps: fn()) {
  test_db.run(main.main, database.Migrations.steps[..step_count], inserts: rows, steps)
}

// Library has gifts of 500 and 120. Pledges of 7 and 9 waited for it to reach 100 and 400.
const two_due_pledges: List<Sql> = [
  "insert into appeal (name) values ('Year end')",
  "insert into fund (appeal_id, name, target_cents) values (1, 'Library', 100)",
  "insert into gift (appeal_id, fund_id, cents) values (1, 1, 500), (1, 1, 120)",
  """
    insert into pledge (appeal_id, donor_id, fund_id, cents, awaited_fund_id, awaited_cents)
    values (1, 1, 1, 7, 1, 100), (1, 1, 1, 9, 1, 400)
    """,
  """
    insert into due (pledge_id, appeal_id, donor_id, fund_id, cents, cause, cause_id, round, in_circle, explanation)
    select id, 1, 1, 1, cents, 'gift', 1, 1, false, 'That fund has 5.00.' from pledge order by id
    """,
]

test "an upgrade ends a token that was stored for the admin, and nobody else's" {
  rows: List<Sql> = [
    "update account set token_hash = sha256('the first old token')",
    "insert into account (name, role, token_hash) values ('Sam', 'staff', sha256('the second old token'))",
  ]

  after_upgrade(steps_before_admin_rule, rows, () => {
    expect with_token("old admin", "the first old token").get("/accounts").status() == 401
    expect with_token("Sam", "the second old token").get("/accounts").status() == 200
  })
}

test "a gift that was recorded before there were voids can be voided" {
  after_upgrade(steps_before_voids, two_due_pledges, () => {
    expect paged_cents(admin(), "/appeals/1/due?status=due") == [7, 9]
    expect void("/appeals/1", 1).json_at("suspended") == "[2]"
    expect admin().get("/appeals/1/pledges/1").text_at("explanation").ends_with("has 1.20.")
  })
}

test "a pledge that fell due before there were payments has no mark, and can be given one" {
  after_upgrade(steps_before_payments, two_due_pledges, () => {
    expect admin().get("/appeals/1/due?status=due").json_at("items.0.paid_at") == "null"
    expect fund_cents("/appeals/1") == [(620, 16, 0)]
    expect mark_paid("/appeals/1", 1).text_at("status") == "paid"
    expect fund_cents("/appeals/1") == [(620, 16, 7)]
  })
}
