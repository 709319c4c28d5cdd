// These tests run the real server beside an empty database, on a simulated network and clock.
import json { Json }
import keys
import tasks
import server/db { Db }
import server/scenarios { Reply, TestClient, anonymous }
import server/test_db
import ./books { Book }
import ./scene {
  Donor, Numbered, OfCents, add_appeal, add_circle, add_donor, add_five_donors, add_fund,
  add_library_and_roof, add_two_due, admin, every_change, explanations, fund_cents, gift_body, give,
  give_and_void_a_cent, if_donor_gives, if_fund_reaches, if_trustees_give, library_id, mark_paid,
  paged_cents, paged_ids, pages, released_ids, roof_id, take_mark_off, void, void_body, with_server,
  with_token,
}
import ./story { Story, busy_turns, paying_turns }
import ./wording

with scenarios
with Keys, keys.KeyChecks = scene.test_keys()

test "only staff hand out tokens, and a new token ends the last one" {
  with_server(() => {
    ann = add_donor("Ann")
    expect ann.client.post("/accounts/{ann.id}/token", "").status() == 403
    expect admin().post("/accounts/{ann.id}/token", "").status() == 201
    expect ann.client.post("/accounts/{ann.id}/token", "").status() == 401
  })
}

test "the admin can't be given a second token, which would outlast ADMIN_TOKEN" {
  with_server(() => {
    for staff in [admin(), add_donor("Sam", "staff").client] {
      expect staff.post("/accounts/1/token", "").status() == 409
    }
  })
}

test "a write that's still arriving when its token is ended does nothing" {
  with_server(() => {
    (appeal, sam) = (add_appeal(), add_donor("Sam", "staff"))
    library = add_fund(appeal, "Library")
    _ = sam.pledge(appeal, library, 5, if_fund_reaches(library))
    (method, path, body) = each(
      ("POST", "/accounts/{sam.id}/token", "\{}"),
      ("POST", "{appeal}/gifts", gift_body(library, 5)),
      ("PUT", "{appeal}/pledges/1/agreement", "\{}"),
    )

    statuses = tasks.map_index(2, i => {
      if i == 0 {
        return sam.client.with_slow_body(1s).call(method, path, body).status()
      }

      scenarios.wait(300ms)
      admin().post("/accounts/{sam.id}/token", "").status()
    })

    expect statuses == [401, 201]
    expect admin().get("{appeal}/gifts").int_at("items.size") == 0
    expect admin().get("{appeal}/pledges/1").json_at("is_agreed") == "false"
  })
}

test "staff who keep renewing their own token can still be shut out" {
  with_server(() => {
    sam = add_donor("Sam", "staff")
    path = "/accounts/{sam.id}/token"
    replies = simulate(only: [], () => tasks.map_index(3, i => {
      [sam.client, sam.client, admin()][i].post(path, "")
    }))

    // Whichever came first, the admin's is the one that works.
    working = replies.map(reply => {
      reply.status() == 201
        and with_token("Sam", reply.text_at("token")).get("/accounts").status() == 200
    })

    expect working == [false, false, true]
  })
}

test "only staff start an appeal" {
  with_server(() => {
    body = `{"name":"Year end"}`
    expect anonymous().post("/appeals", body).status() == 401
    expect add_donor("Ann").client.post("/appeals", body).status() == 403
    expect admin().post("/appeals", body).text_at("name") == "Year end"
  })
}

test "only staff list the accounts" {
  with_server(() => {
    expect add_donor("Ann").client.get("/accounts").status() == 403
    expect admin().get("/accounts").text_at("items.1.name") == "Ann"
  })
}

test "an appeal's trustees are accounts, each listed once" {
  with_server(() => {
    ann = add_donor("Ann")
    expect ann.client.get(add_appeal([ann.id])).text_at("trustees.0.name") == "Ann"
    for ids in ["[99]", "[2,2]"] {
      expect admin().post("/appeals", `{"name":"Spring","trustee_ids":` + ids + "}").status() == 400
    }

    expect ann.client.get("/appeals").int_at("items.size") == 1
    expect ann.client.get("/appeals/99").status() == 404
  })
}

// ## Funds and gifts

test "only staff add a fund, and its name is its own within the appeal" {
  with_server(() => {
    (appeal, body) = (add_appeal(), `{"name":"Library","target_cents":5000}`)
    expect add_donor("Ann").client.post("{appeal}/funds", body).status() == 403
    expect admin().post("{appeal}/funds", body).status() == 201
    expect admin().post("{appeal}/funds", body).status() == 409
    expect admin().post("{add_appeal()}/funds", body).status() == 201
    expect admin().post("/appeals/99/funds", body).status() == 404
  })
}

test "staff record gifts, and a donor sees the totals and their own" {
  with_server(() => {
    (appeal, ann, bo) = (add_appeal(), add_donor("Ann"), add_donor("Bo"))
    library = add_fund(appeal, "Library")
    expect ann.client.post("{appeal}/gifts", gift_body(library, 5, ann.id)).status() == 403
    expect give(appeal, library, 300, ann.id).status() == 201
    expect give(appeal, library, 50).status() == 201

    expect bo.client.get("{appeal}/funds").int_at("items.0.gift_cents") == 350
    expect admin().get("{appeal}/gifts").int_at("items.size") == 2
    expect ann.client.get("{appeal}/gifts").int_at("items.size") == 1
    expect bo.client.get("{appeal}/gifts").int_at("items.size") == 0
    expect admin().get("{appeal}/gifts").int_at("items.1.id") == 2
    expect ann.client.get("{appeal}/gifts").json_at("items.0.id") == "null"
  })
}

test "a gift needs an amount in range, a fund of its appeal and a known donor" {
  with_server(() => {
    appeal = add_appeal()
    (library, elsewhere) = (add_fund(appeal, "Library"), add_fund(add_appeal(), "Roof"))
    for cents in [-1, 0, 100_000_000_001] { expect give(appeal, library, cents).status() == 400 }
    expect give(appeal, elsewhere, 5).text_at("code") == "unknown_fund"
    expect give(appeal, library, 5, 99).text_at("code") == "unknown_donor"
    expect admin().get("{appeal}/gifts").int_at("items.size") == 0
  })
}

// ## Pledges

test "a pledge shows its condition, whose goal is the fund's target unless it names one" {
  with_server(() => {
    (ann, bo) = (add_donor("Ann"), add_donor("Bo"))
    appeal = add_appeal([bo.id])
    library = add_fund(appeal, "Library", 7000)
    for condition in [if_fund_reaches(library, 20), if_trustees_give(1), if_donor_gives(bo.id)] {
      expect ann.pledge(appeal, library, 5, condition).json_at("pledge.condition") == condition
    }

    expect bo.pledge(appeal, library, 5, if_fund_reaches(library)).int_at("pledge.condition.cents")
      == 7000
    expect bo.client.get("{appeal}/pledges").int_at("items.size") == 4
    expect bo.client.get("{appeal}/pledges?donor_id={ann.id}").int_at("items.size") == 3
    expect bo.client.get("{add_appeal()}/pledges/1").status() == 404
  })
}

test "a condition that could never be met is refused" {
  with_server(() => {
    (appeal, ann) = (add_appeal(), add_donor("Ann"))
    (library, elsewhere) = (add_fund(appeal, "Library"), add_fund(add_appeal(), "Roof"))
    for condition in [
      if_fund_reaches(elsewhere),
      if_fund_reaches(library, 0),
      if_trustees_give(0),
      if_trustees_give(1),
      if_donor_gives(99),
    ] {
      expect ann.pledge(appeal, library, 5, condition).status() == 400
    }

    expect ann.pledge(appeal, elsewhere, 5, if_fund_reaches(library)).status() == 400
  })
}

test "only its donor withdraws a pledge" {
  with_server(() => {
    (appeal, ann, bo) = (add_appeal(), add_donor("Ann"), add_donor("Bo"))
    id = ann.pledge(appeal, add_fund(appeal, "Library"), 5, if_donor_gives(bo.id))
      .int_at("pledge.id")
    expect bo.client.delete("{appeal}/pledges/{id}").status() == 403
    expect admin().delete("{appeal}/pledges/{id}").status() == 403
    expect ann.client.delete("{appeal}/pledges/{id}").status() == 204
    expect ann.client.get("{appeal}/pledges/{id}").status() == 404
  })
}

test "one donor can't fill an appeal" {
  with_server(() => {
    (appeal, ann) = (add_appeal(), add_donor("Ann"))
    library = add_fund(appeal, "Library")
    for _ in 0..50 {
      expect ann.pledge(appeal, library, 1, if_fund_reaches(library)).status() == 201
    }

    expect ann.pledge(appeal, library, 1, if_fund_reaches(library)).text_at("code")
      == "too_many_pledges"
    expect add_donor("Bo").pledge(appeal, library, 1, if_fund_reaches(library)).status() == 201
  })
}

// Each write that's sent with a new key leaves its reply in the database for a day.
fn with_key(donor: Donor, key: Int) -> Donor {
  Donor { id: donor.id, client: donor.client.with_header("idempotency-key", "write {key}") }
}

test "one donor can't fill the database by sending the same write again and again" {
  set_time_limit(5m)
  with_server(() => {
    (appeal, ann, _, _) = add_circle()
    expect List.filled_by(600, n => with_key(ann, n).agree(appeal, 1).status()).has(429)
    expect test_db.rows("select 1 from acted_once").size <= 510
  })
}

test "a donor can use every route on all their pledges at once, but no mix of writes is unlimited" {
  set_time_limit(5m)
  with_server(() => {
    (appeal, ann, bo) = (add_appeal(), add_donor("Ann"), add_donor("Bo"))
    library = add_fund(appeal, "Library")
    condition = if_fund_reaches(library)
    began = Clock.now()
    for _ in 0..125 {
      id = ann.pledge(appeal, library, 1, condition).int_at("pledge.id")
      expect every_change(ann, appeal, id) == [200, 204, 204]
    }

    // She earns another write every 7.2 s, including while she sent those.
    scenarios.wait(began + 74s - Clock.now())
    for _ in 0..10 {
      expect ann.pledge(appeal, library, 1, condition).status() == 201
    }

    expect ann.pledge(appeal, library, 1, condition).status() == 429
    expect every_change(ann, appeal, 1) == [429, 429, 429]

    // Nobody else is held up, and she's soon let in again.
    expect bo.pledge(appeal, library, 1, condition).status() == 201
    expect ann.client.get("{appeal}/pledges").status() == 200
    scenarios.wait(8s)
    expect ann.pledge(appeal, library, 1, condition).status() == 201
  })
}

// ## Cascades

test "one gift sets off the spec's three pledges, and each is explained" {
  with_server(() => {
    (ann, bo, cy, di, ed) = add_five_donors()
    appeal = add_appeal([ann.id, di.id, ed.id])
    (library, roof) = (add_fund(appeal, "Library", 1000), add_fund(appeal, "Roof"))
    _ = ann.pledge(appeal, roof, 100, if_fund_reaches(library))
    _ = bo.pledge(appeal, roof, 20, if_trustees_give(3))
    _ = cy.pledge(appeal, library, 3, if_donor_gives(ann.id))

    expect released_ids(give(appeal, library, 500, di.id)).is_empty()
    expect released_ids(give(appeal, library, 499, ed.id)).is_empty()
    expect bo.client.get("{appeal}/pledges/2").text_at("status") == "waiting"
    expect released_ids(give(appeal, library, 1)) == [1, 2, 3]
    expect released_ids(give(appeal, library, 1000)).is_empty()

    pledge = bo.client.get("{appeal}/pledges/2")
    expect pledge.text_at("status") == "due"
    expect pledge.text_at("explanation")
      .contains("Ann, Di and Ed have. It was set off by Ann's pledge 1.")

    due = cy.client.get("{appeal}/due")
    expect due.int_at("items.size") == 3 and due.int_at("items.2.round") == 2
    expect due.text_at("items.2.cause") == "gift" and due.json_at("items.2.cause_id") == "null"
    expect admin().get("{appeal}/due").int_at("items.2.cause_id") == 3
    funds = cy.client.get("{appeal}/funds")
    expect funds.int_at("items.0.due_cents") == 3 and funds.int_at("items.1.due_cents") == 120
  })
}

test "a pledge whose condition is already met falls due at once, and can't be withdrawn" {
  with_server(() => {
    (appeal, ann, bo) = (add_appeal(), add_donor("Ann"), add_donor("Bo"))
    library = add_fund(appeal, "Library")
    _ = give(appeal, library, 1, bo.id)
    expect released_ids(ann.pledge(appeal, library, 5, if_donor_gives(bo.id))) == [1]
    expect ann.client.delete("{appeal}/pledges/1").text_at("code") == "already_due"
  })
}

test "a gift doesn't reach a withdrawn pledge, or another appeal's" {
  with_server(() => {
    (appeal, other, ann, bo) = (add_appeal(), add_appeal(), add_donor("Ann"), add_donor("Bo"))
    (library, roof) = (add_fund(appeal, "Library"), add_fund(other, "Roof"))
    _ = ann.pledge(appeal, library, 5, if_donor_gives(bo.id))
    _ = ann.pledge(other, roof, 5, if_donor_gives(bo.id))
    _ = ann.client.delete("{appeal}/pledges/1")
    expect released_ids(give(appeal, library, 1, bo.id)).is_empty()
    expect released_ids(give(other, roof, 1)).is_empty()
  })
}

// ## Circles

test "a circle is listed until its last donor agrees, and is then released" {
  with_server(() => {
    (appeal, ann, bo, cy) = add_circle()
    expect released_ids(ann.agree(appeal, 1)).is_empty()
    expect released_ids(cy.agree(appeal, 3)).is_empty()
    expect cy.client.get("{appeal}/circles").json_at("items")
      == `[{"pledge_ids":[1,2],"cents":120,"donor_ids_yet_to_agree":[3]}]`

    expect cy.client.delete("{appeal}/pledges/3/agreement").status() == 204
    last = bo.agree(appeal, 2)
    expect released_ids(last) == [1, 2, 3]
    expect last.json_at("released.1.in_circle") == "true"
    expect last.json_at("released.2.in_circle") == "false"
    expect cy.client.get("{appeal}/circles").int_at("items.size") == 0
    expect cy.client.get("{appeal}/due").int_at("items.0.cause_id") == 2
    expect released_ids(bo.agree(appeal, 2)).is_empty()
    expect bo.client.delete("{appeal}/pledges/2/agreement").text_at("code") == "already_due"
  })
}

test "a donor who only follows a circle isn't told that they're in it, even if they've agreed" {
  with_server(() => {
    (appeal, ann, bo, cy) = add_circle()
    _ = cy.agree(appeal, 3)
    _ = ann.agree(appeal, 1)
    expect cy.client.get("{appeal}/circles").json_at("items.0.pledge_ids") == "[1,2]"
    expect released_ids(bo.agree(appeal, 2)) == [1, 2, 3]
    expect not cy.client.get("{appeal}/pledges/3").text_at("explanation").contains("its circle")
  })
}

test "nobody agrees for a donor, and an agreement that's taken back doesn't count" {
  with_server(() => {
    (appeal, ann, bo, _) = add_circle()
    _ = ann.agree(appeal, 1)
    expect ann.agree(appeal, 2).status() == 403
    expect admin().put("{appeal}/pledges/2/agreement", "").status() == 403
    expect bo.client.delete("{appeal}/pledges/1/agreement").status() == 403

    expect ann.client.delete("{appeal}/pledges/1/agreement").status() == 204
    expect released_ids(bo.agree(appeal, 2)).is_empty()
  })
}

// ## Suspended pledges

fn suspend_all() {
  with db.Pool = db.new_pool(), Db = test_db.of_scene() {
    _ = db.execute("update due set status = 'suspended', in_circle = false")
  }
}

test "a suspended pledge owes nothing, can be withdrawn, and is otherwise restored in its entry" {
  with_server(() => {
    (appeal, ann, bo, cy) = add_circle()
    _ = ann.agree(appeal, 1)
    expect bo.agree(appeal, 2).json_at("released.0.restored") == "false"
    suspend_all()
    expect cy.client.get("{appeal}/funds").int_at("items.0.due_cents") == 0
    expect ann.client.delete("{appeal}/pledges/1/agreement").status() == 204
    expect cy.client.delete("{appeal}/pledges/3").status() == 204
    expect cy.client.get("{appeal}/pledges/3").status() == 404
    expect paged_cents(cy.client, "{appeal}/pledges?status=suspended") == [100, 20]
    expect paged_cents(cy.client, "{appeal}/pledges?status=suspended&donor_id={bo.id}") == [20]
    expect paged_cents(cy.client, "{appeal}/due?status=withdrawn") == [3]

    restored = ann.agree(appeal, 1)
    expect released_ids(restored) == [1, 2] and restored.json_at("released.0.restored") == "true"
    expect paged_ids(cy.client, "{appeal}/due?status=due") == [[1, 2]]
    expect cy.client.get("{appeal}/funds").int_at("items.0.due_cents") == 120
  })
}

// ## Voiding a gift

test "a mistyped gift's pledges are suspended, and restored once their conditions are really met" {
  with_server(() => {
    (ann, cy, gus) = (add_donor("Ann"), add_donor("Cy"), add_donor("Gus"))
    appeal = add_library_and_roof()
    _ = ann.pledge(appeal, roof_id, 1_000_000, if_fund_reaches(library_id, 5_000_000))
    _ = cy.pledge(appeal, roof_id, 25_000, if_donor_gives(ann.id))
    expect released_ids(give(appeal, library_id, 5_000_000, gus.id)) == [1, 2]
    first = admin().get("{appeal}/due")

    voided = void(appeal, 1, gift_body(library_id, 50_000, gus.id))
    expect voided.status() == 200
    expect voided.json_at("suspended") == "[1,2]" and released_ids(voided).is_empty()
    funds = ann.client.get("{appeal}/funds")
    expect funds.int_at("items.0.gift_cents") == 50_000 and funds.int_at("items.1.due_cents") == 0
    expect paged_ids(admin(), "{appeal}/due?status=suspended") == [[1, 2]]
    expect paged_ids(admin(), "{appeal}/due?status=due") == [[]]
    expect ann.client.get("{appeal}/pledges/1").text_at("explanation")
      == "This pledge was suspended because a gift was corrected, so nothing is owed on it."
    smallest = ann.client.get("{appeal}/smallest-gifts")
    expect smallest.int_at("items.0.cents") == 4_950_000
    expect smallest.int_at("items.0.released_cents") == 1_025_000

    scenarios.wait(1m)
    expect released_ids(give(appeal, library_id, 4_949_999)).is_empty()
    last = give(appeal, library_id, 1)
    due = admin().get("{appeal}/due")
    expect released_ids(last) == [1, 2] and due.int_at("items.size") == 2
    for at in 0..2 {
      expect last.int_at("released.{at}.round") == at + 1
      expect last.json_at("released.{at}.restored") == "true"
      for field in ["id", "due_at"] {
        expect due.json_at("items.{at}.{field}") == first.json_at("items.{at}.{field}")
      }

      expect due.text_at("items.{at}.status") == "due"
      expect due.text_at("items.{at}.restored_at") > due.text_at("items.{at}.due_at")
      expect due.int_at("items.{at}.cause_id") == last.int_at("gift.id")
    }

    expect ann.client.get("{appeal}/funds").int_at("items.1.due_cents") == 1_025_000
  })
}

test "pledges that a void leaves meeting only each other's conditions wait for their donors to agree" {
  with_server(() => {
    (appeal, ann, bo) = (add_library_and_roof(), add_donor("Ann"), add_donor("Bo"))
    for donor in [ann, bo] {
      _ = donor.pledge(appeal, library_id, 10_000, if_fund_reaches(library_id, 10_000))
    }

    expect released_ids(give(appeal, library_id, 10_000)) == [1, 2]
    voided = admin().post("{appeal}/gifts/1/void", `{"reason":"It bounced"}`)
    expect voided.json_at("suspended") == "[1,2]" and voided.json_at("replacement") == "null"
    expect ann.client.get("{appeal}/circles").json_at("items.0.pledge_ids") == "[1,2]"

    expect released_ids(ann.agree(appeal, 1)).is_empty()
    last = bo.agree(appeal, 2)
    expect released_ids(last) == [1, 2]
    for field in ["0.restored", "0.in_circle", "1.restored", "1.in_circle"] {
      expect last.json_at("released.{field}") == "true"
    }
  })
}

test "a pledge that stays due keeps its entry, and its explanation stops counting the void gift" {
  with_server(() => {
    (appeal, ann) = (add_library_and_roof(), add_donor("Ann"))
    _ = ann.pledge(appeal, roof_id, 7000, if_fund_reaches(library_id, 10_000))
    for cents in [50_000, 12_000] { _ = give(appeal, library_id, cents) }
    before = admin().get("{appeal}/due")
    expect before.text_at("items.0.status") == "due"
    expect before.json_at("items.0.restored_at") == "null"

    voided = void(appeal, 1)
    expect voided.json_at("suspended") == "[]" and released_ids(voided).is_empty()
    expect before.body.contains("has 500.00")
    expect admin().get("{appeal}/due").body == before.body.replace("has 500.00", "has 120.00")
  })
}

test "a gift that's put down to the right trustee moves the pledges that wait on each" {
  with_server(() => {
    (ann, bo, cy, di, ed) = add_five_donors()
    appeal = add_library_and_roof([di.id, ed.id])
    _ = ann.pledge(appeal, roof_id, 5000, if_donor_gives(di.id))
    _ = bo.pledge(appeal, roof_id, 3000, if_donor_gives(ed.id))
    _ = cy.pledge(appeal, roof_id, 2000, if_trustees_give(1))
    expect released_ids(give(appeal, library_id, 100, di.id)) == [1, 3]

    sam = add_donor("Sam", "staff")
    body = void_body(gift_body(library_id, 100, ed.id), "It was Ed's")
    voided = sam.client.post("{appeal}/gifts/1/void", body)
    expect voided.json_at("suspended") == "[1]" and released_ids(voided) == [2]
    expect voided.json_at("released.0.restored") == "false"
    expect admin().get("{appeal}/due").int_at("items.2.cause_id") == voided.int_at("replacement.id")
    stays = cy.client.get("{appeal}/pledges/3")
    expect stays.text_at("status") == "due"
    expect stays.text_at("explanation").ends_with("1 trustee to give, and Ed has.")

    expect voided.text_at("gift.reason") == "It was Ed's"
    expect voided.int_at("gift.voided_by") == sam.id and voided.int_at("gift.replacement_id") == 2
    expect admin().get("{appeal}/gifts").json_at("items")
      == "[{voided.json_at("gift")},{voided.json_at("replacement")}]"
    (dis, eds) = (di.client.get("{appeal}/gifts"), ed.client.get("{appeal}/gifts"))
    expect dis.int_at("items.size") == 1 and eds.int_at("items.size") == 1
    expect dis.text_at("items.0.voided_at") == voided.text_at("gift.voided_at")
    expect eds.json_at("items.0.voided_at") == "null"
    for field in ["id", "reason", "voided_by", "replacement_id"] {
      expect dis.json_at("items.0.{field}") == "null"
    }

    expect ann.client.get("{appeal}/gifts").int_at("items.size") == 0

    // Ann withdraws, so Di's real gift comes too late for her.
    expect ann.client.delete("{appeal}/pledges/1").status() == 204
    expect paged_ids(ann.client, "{appeal}/pledges") == [[2, 3]]
    expect released_ids(give(appeal, library_id, 100, di.id)).is_empty()
    expect ann.client.get("{appeal}/due").text_at("items.0.status") == "withdrawn"
    expect ann.client.get("{appeal}/funds").int_at("items.1.due_cents") == 5000
    expect cy.client.delete("{appeal}/pledges/3").text_at("code") == "already_due"
  })
}

test "a void that's refused changes nothing, and one that's sent again is done once" {
  with_server(() => {
    (appeal, other, ann) = (add_library_and_roof(), add_appeal(), add_donor("Ann"))
    _ = give(appeal, library_id, 500, ann.id)
    before = admin().get("{appeal}/gifts").body
    expect ann.client.post("{appeal}/gifts/1/void", void_body()).status() == 403
    expect void(other, 1).status() == 404 and void(appeal, 2).status() == 404
    for reason in ["", " ", "é".repeat(201), "a\u{0}"] {
      expect void(appeal, 1, gift_body(library_id, 5, ann.id), reason).status() == 400
    }

    expect void(appeal, 1, gift_body(add_fund(other, "Roof"), 5)).text_at("code") == "unknown_fund"
    expect void(appeal, 1, gift_body(library_id, 5, 99)).text_at("code") == "unknown_donor"
    expect void(appeal, 1, gift_body(library_id, 0)).status() == 400
    expect admin().get("{appeal}/gifts").body == before

    staff = admin().with_header("idempotency-key", "cheque 1")
    body = void_body(gift_body(library_id, 5, ann.id), "é".repeat(200))
    voided = staff.post("{appeal}/gifts/1/void", body)
    expect voided.status() == 200 and staff.post("{appeal}/gifts/1/void", body).body == voided.body
    again = admin().post("{appeal}/gifts/1/void", body)
    expect again.status() == 409 and again.text_at("code") == "already_void"
    expect paged_cents(admin(), "{appeal}/gifts") == [500, 5]

    expect void(appeal, voided.int_at("replacement.id")).status() == 200
    for list in ["pledges?status=withdrawn", "due?status=waiting"] {
      expect admin().get("{appeal}/{list}").status() == 400
    }
  })
}

test "correcting an amount can't lose the gift's donor, unless staff say that it has none" {
  with_server(() => {
    (appeal, ann, bo) = (add_library_and_roof(), add_donor("Ann"), add_donor("Bo"))
    _ = bo.pledge(appeal, roof_id, 3000, if_donor_gives(ann.id))
    expect released_ids(give(appeal, library_id, 5_000_000, ann.id)) == [1]

    unnamed = `{"fund_id":1,"cents":50000}`
    refused = void(appeal, 1, unnamed)
    expect refused.status() == 400 and refused.text_at("code") == "donor_needed"
    expect void(appeal, 1, `{"fund_id":99,"cents":50000}`).text_at("code") == "unknown_fund"
    expect void(appeal, 1, `{"fund_id":1,"cents":0}`).text_at("field") == "replacement.cents"
    expect fund_cents(appeal)[0] == (5_000_000, 0, 0)

    named = void(appeal, 1, gift_body(library_id, 50_000, ann.id))
    expect named.status() == 200 and named.json_at("suspended") == "[]"
    expect void(appeal, 1, unnamed).text_at("code") == "already_void"
    anonymous_gift = void(appeal, 2, `{"fund_id":1,"cents":50000,"donor_id":null}`)
    expect anonymous_gift.json_at("suspended") == "[1]"
    expect void(appeal, 3, unnamed).status() == 200
  })
}

test "a suspended pledge counts toward its donor's limit until it's withdrawn" {
  with_server(() => {
    (appeal, ann) = (add_library_and_roof(), add_donor("Ann"))
    condition = if_fund_reaches(library_id, 1)
    for _ in 0..50 { _ = ann.pledge(appeal, roof_id, 1, condition) }
    _ = give(appeal, library_id, 1)
    expect void(appeal, 1).int_at("suspended.size") == 50
    expect ann.pledge(appeal, roof_id, 1, condition).text_at("code") == "too_many_pledges"
    _ = ann.client.delete("{appeal}/pledges/1")
    expect ann.pledge(appeal, roof_id, 1, condition).status() == 201
  })
}

// ## Explanations after a void

test "a void leaves other funds' figures alone, and gives all that its own fund has raised" {
  with_server(() => {
    (appeal, ann, bo, cy) =
      (add_library_and_roof(), add_donor("Ann"), add_donor("Bo"), add_donor("Cy"))
    _ = give(appeal, library_id, 10_000)
    _ = ann.pledge(appeal, library_id, 5000, if_fund_reaches(library_id, 10_000))
    _ = bo.pledge(appeal, roof_id, 100, if_fund_reaches(library_id, 15_000))
    _ = cy.pledge(appeal, library_id, 700, if_fund_reaches(library_id, 10_000))
    expect endings(appeal, "that fund has ") == ["100.00.", "150.00.", "150.00."]

    before = admin().get("{appeal}/due").body
    give_and_void_a_cent(appeal, roof_id)
    expect admin().get("{appeal}/due").body == before
    give_and_void_a_cent(appeal, library_id)
    expect endings(appeal, "that fund has ") == ["107.00.", "157.00.", "150.00."]
  })
}

// What follows these words in each explanation.
fn endings(appeal: Str, after: Str) -> List<Text> {
  explanations(appeal).values().map(words => copy (words.cut_text(after).1 else panic("{words}")))
}

test "an explanation names the pledge that set it off until that one is suspended" {
  with_server(() => {
    (appeal, ann, bo, cy) =
      (add_library_and_roof(), add_donor("Ann"), add_donor("Bo"), add_donor("Cy"))
    _ = ann.pledge(appeal, roof_id, 5000, if_fund_reaches(library_id, 10_000))
    _ = cy.pledge(appeal, library_id, 700, if_donor_gives(ann.id))
    _ = bo.pledge(appeal, library_id, 100, if_fund_reaches(roof_id, 5000))
    expect released_ids(give(appeal, library_id, 10_000)) == [1, 2, 3]
    _ = give(appeal, roof_id, 6000, ann.id)

    give_and_void_a_cent(appeal, library_id)
    expect explanations(appeal)[1].ends_with("that fund has 108.00.")
    for id in [2, 3] {
      expect explanations(appeal)[id].ends_with("set off by Ann's pledge 1.")
    }

    expect void(appeal, 1).json_at("suspended") == "[1]"
    expect explanations(appeal).values() == [
      "Cy's pledge of 7.00 to Library falls due because Ann has given.",
      "Bo's pledge of 1.00 to Library falls due because it waited for Roof to reach 50.00, and without it that fund has 60.00.",
    ]

    for at in 1..3 {
      expect admin().get("{appeal}/due").int_at("items.{at}.round") == 2
    }
  })
}

test "new words still say that a circle released a pledge, and drop a trustee with their last gift" {
  with_server(() => {
    (ann, bo, cy, di, ed) = add_five_donors()
    appeal = add_library_and_roof([di.id, ed.id])
    for at, donor in [ann, bo] {
      _ = donor.pledge(appeal, library_id, 10_000, if_fund_reaches(library_id, 10_000))
      _ = donor.agree(appeal, at + 1)
    }

    _ = give(appeal, library_id, 500)
    _ = void(appeal, 1, gift_body(library_id, 300))
    expect admin().get("{appeal}/due").json_at("items.0.in_circle") == "true"
    expect explanations(appeal)[1]
      == "Ann's pledge of 100.00 to Library falls due because it waited for Library to reach 100.00, and without it that fund has 103.00. It was released once a circle's donors had all agreed."

    _ = cy.pledge(appeal, roof_id, 2000, if_trustees_give(1))
    gifts = [di, di, ed].map(donor => give(appeal, roof_id, 100, donor.id).int_at("gift.id"))
    _ = void(appeal, gifts[0])
    expect explanations(appeal)[3].ends_with("1 trustee to give, and Di has.")
    _ = void(appeal, gifts[1])
    expect explanations(appeal)[3].ends_with("1 trustee to give, and Ed has.")
  })
}

test "a trustee's own pledge stops naming them once their gift is void" {
  with_server(() => {
    (di, ed) = (add_donor("Di"), add_donor("Ed"))
    appeal = add_library_and_roof([di.id, ed.id])
    _ = di.pledge(appeal, roof_id, 2000, if_trustees_give(1))
    for donor in [di, ed] { _ = give(appeal, library_id, 100, donor.id) }
    expect endings(appeal, "to give, and ") == ["Di has."]
    _ = void(appeal, 1)
    expect endings(appeal, "to give, and ") == ["Ed has."]
  })
}

// ## Payments

test "a pledge that's marked as paid leaves what's owed, and still counts as a due one does" {
  with_server(() => {
    (appeal, ann, cy) = add_two_due()
    before = admin().get("{appeal}/due")
    for at in 0..2 { expect before.json_at("items.{at}.paid_at") == "null" }

    scenarios.wait(1m)
    paid = mark_paid(appeal, 1)
    expect paid.status() == 200 and paid.text_at("paid_at") > paid.text_at("due_at")
    expect paid.body
      == before.json_at("items.0")
        .replace(`"status":"due"`, `"status":"paid"`)
        .replace(`"paid_at":null`, `"paid_at":` + paid.json_at("paid_at"))
    expect admin().get("{appeal}/due").json_at("items.0") == paid.body
    for client in [admin(), cy.client] {
      expect paged_ids(client, "{appeal}/due?status=due") == [[2]]
      expect paged_ids(client, "{appeal}/due?status=paid") == [[1]]
      expect client.get("{appeal}/due").text_at("items.0.paid_at") == paid.text_at("paid_at")
    }

    expect fund_cents(appeal) == [(5_000_000, 0, 0), (0, 1_025_000, 1_000_000)]
    expect paged_cents(admin(), "{appeal}/gifts") == [5_000_000]

    // Marking it again changes nothing, and nor can its donor.
    scenarios.wait(1m)
    expect mark_paid(appeal, 1).body == paid.body
    expect paged_ids(cy.client, "{appeal}/pledges?status=paid") == [[1]]
    expect paged_ids(cy.client, "{appeal}/pledges?status=due&donor_id={ann.id}") == [[]]
    for path in ["pledges/1", "pledges/1/agreement"] {
      refused = ann.client.delete("{appeal}/{path}")
      expect refused.status() == 409 and refused.text_at("code") == "already_due"
    }

    agreed = ann.agree(appeal, 1)
    expect agreed.text_at("pledge.status") == "paid"
      and agreed.json_at("pledge.is_agreed") == "false"

    // It meets later conditions, once, and isn't released again.
    (bo, di) = (add_donor("Bo"), add_donor("Di"))
    expect released_ids(bo.pledge(appeal, library_id, 3000, if_donor_gives(ann.id))) == [3]
    expect released_ids(di.pledge(appeal, library_id, 4000, if_fund_reaches(roof_id, 1_025_001)))
      .is_empty()
    smallest = di.client.get("{appeal}/smallest-gifts")
    expect smallest.int_at("items.1.cents") == 1
      and smallest.int_at("items.1.released_cents") == 4000
    expect released_ids(give(appeal, roof_id, 1)) == [4]
    due = admin().get("{appeal}/due")
    expect due.json_at("items.0") == paid.body and due.int_at("items.size") == 4

    // Taking the mark off leaves the entry as it first was.
    for _ in 0..2 {
      expect take_mark_off(appeal, 1).status() == 204
      expect admin().get("{appeal}/due").json_at("items.0") == before.json_at("items.0")
      expect fund_cents(appeal) == [(5_000_000, 7000, 0), (1, 1_025_000, 0)]
    }

    expect mark_paid(appeal, 1).text_at("paid_at") > paid.text_at("paid_at")
  })
}

test "only staff mark a due pledge or take the mark off, and only through its own appeal" {
  with_server(() => {
    (appeal, other, ann) = (add_library_and_roof(), add_appeal(), add_donor("Ann"))
    _ = ann.pledge(appeal, roof_id, 5000, if_fund_reaches(library_id, 10_000))
    early = mark_paid(appeal, 1)
    expect early.status() == 409 and early.text_at("code") == "not_due"
    expect take_mark_off(appeal, 1).status() == 204

    expect released_ids(give(appeal, library_id, 10_000)) == [1]
    expect ann.client.put("{appeal}/pledges/1/payment", "").status() == 403
    expect mark_paid(other, 1).status() == 404 and mark_paid(appeal, 2).status() == 404
    expect ann.client.get("{appeal}/pledges/1").text_at("status") == "due"

    expect mark_paid(appeal, 1).status() == 200
    expect ann.client.delete("{appeal}/pledges/1/payment").status() == 403
    expect take_mark_off(other, 1).status() == 404 and take_mark_off(appeal, 2).status() == 404
    expect ann.client.get("{appeal}/pledges/1").text_at("status") == "paid"
  })
}

test "a void suspends a paid pledge too, and it isn't billed again when it's restored" {
  with_server(() => {
    (appeal, ann, _) = add_two_due()
    paid_at = mark_paid(appeal, 1).text_at("paid_at")
    scenarios.wait(1m)
    expect void(appeal, 1).json_at("suspended") == "[1,2]"
    expect fund_cents(appeal) == [(0, 0, 0), (0, 0, 0)]
    for list in ["pledges", "due"] {
      expect paged_ids(ann.client, "{appeal}/{list}?status=suspended") == [[1, 2]]
      expect paged_ids(ann.client, "{appeal}/{list}?status=paid") == [[]]
    }

    again = mark_paid(appeal, 1)
    expect again.text_at("status") == "suspended" and again.text_at("paid_at") == paid_at
    expect every_change(ann, appeal, 1) == [200, 409, 409]

    expect released_ids(give(appeal, library_id, 5_000_000)) == [1, 2]
    expect paged_ids(admin(), "{appeal}/due?status=due") == [[2]]
    expect admin().get("{appeal}/due?status=paid").text_at("items.0.paid_at") == paid_at
    expect fund_cents(appeal) == [(5_000_000, 0, 0), (0, 1_025_000, 1_000_000)]
  })
}

test "a cheque that arrives while its pledge is suspended is marked, shown, and not billed again" {
  with_server(() => {
    (appeal, ann, bo) = (add_library_and_roof(), add_donor("Ann"), add_donor("Bo"))
    _ = ann.pledge(appeal, roof_id, 5000, if_fund_reaches(library_id, 10_000))
    _ = bo.pledge(appeal, roof_id, 100, if_donor_gives(ann.id))
    early = mark_paid(appeal, 1)
    expect early.status() == 409 and early.text_at("code") == "not_due"
    first = give(appeal, library_id, 10_000)
    expect void(appeal, 1).json_at("suspended") == "[1,2]"

    marked = mark_paid(appeal, 1)
    expect marked.status() == 200 and marked.text_at("status") == "suspended"
    expect marked.json_at("paid_at") != "null"
    expect take_mark_off(appeal, 1).status() == 204
    paid_at = mark_paid(appeal, 1).text_at("paid_at")
    expect bo.client.get("{appeal}/due").text_at("items.0.paid_at") == paid_at
    pledges = bo.client.get("{appeal}/pledges")
    expect pledges.text_at("items.0.paid_at") == paid_at
    expect not pledges.json_at("items.1").contains("paid_at")
    expect bo.client.get("{appeal}/pledges/1").text_at("paid_at") == paid_at
    expect ann.agree(appeal, 1).text_at("pledge.paid_at") == paid_at
    expect paged_ids(bo.client, "{appeal}/pledges?status=suspended") == [[1, 2]]
    expect fund_cents(appeal)[1] == (0, 0, 0)
    refused = ann.client.delete("{appeal}/pledges/1")
    expect refused.status() == 409 and refused.text_at("code") == "already_due"

    preview = bo.client.get("{appeal}/preview?fund_id={library_id}&cents=10000")
    restored = give(appeal, library_id, 10_000)
    for (reply, was_paid) in [(first, false), (preview, true), (restored, true)] {
      expect released_ids(reply) == [1, 2]
      expect reply.json_at("released.0.already_paid") == "{was_paid}"
      expect reply.json_at("released.1.already_paid") == "false"
    }

    expect paged_ids(admin(), "{appeal}/due?status=due") == [[2]]
    expect fund_cents(appeal)[1] == (0, 5100, 5000)
  })
}

test "taking the mark off a suspended pledge doesn't make it due, and lets its donor withdraw it" {
  with_server(() => {
    (appeal, ann, _) = add_two_due()
    _ = mark_paid(appeal, 1)
    _ = void(appeal, 1)
    expect take_mark_off(appeal, 1).status() == 204
    due = admin().get("{appeal}/due")
    expect due.text_at("items.0.status") == "suspended" and due.json_at("items.0.paid_at") == "null"
    expect fund_cents(appeal) == [(0, 0, 0), (0, 0, 0)]

    expect every_change(ann, appeal, 1) == [200, 204, 204]
    expect mark_paid(appeal, 1).status() == 404 and take_mark_off(appeal, 1).status() == 404
  })
}

test "a paid pledge that outlasts a void stays paid, and its explanation stops counting the gift" {
  with_server(() => {
    (appeal, _, _) = add_two_due()
    paid = mark_paid(appeal, 1).body
    voided = void(appeal, 1, gift_body(library_id, 6_000_000))
    expect voided.json_at("suspended") == "[]" and released_ids(voided).is_empty()
    expect paid.contains("has 50,000.00")
    expect admin().get("{appeal}/due").json_at("items.0")
      == paid.replace("has 50,000.00", "has 60,000.00")
  })
}

test "staff who have used up their own pledge writes can still mark a pledge, and take that off" {
  set_time_limit(5m)
  with_server(() => {
    (appeal, _, _) = add_two_due()
    sam = add_donor("Sam", "staff")
    expect List.filled_by(520, _ => sam.agree(appeal, 1).status()).has(429)
    for _ in 0..3 {
      expect sam.client.put("{appeal}/pledges/1/payment", "").status() == 200
      expect sam.client.delete("{appeal}/pledges/1/payment").status() == 204
    }
  })
}

// ## One more gift

test "a preview saves nothing, and shows just what the gift then releases" {
  with_server(() => {
    (appeal, ann, bo, _) = add_circle()
    query = "{appeal}/preview?fund_id=1&cents=1"
    expect ann.client.get(query).int_at("released_cents") == 0
    expect ann.client.get("{query}&donor_id={bo.id}").status() == 403
    expect admin().get("{query}&donor_id=99").status() == 400
    expect admin().get("{appeal}/preview?fund_id=99&cents=1").status() == 400

    preview = bo.client.get("{query}&donor_id={bo.id}")
    expect preview.int_at("released_cents") == 123
    expect admin().get("{appeal}/due").int_at("items.size") == 0
    expect give(appeal, 1, 1, bo.id).json_at("released") == preview.json_at("released")
  })
}

test "each fund's smallest gift starts the cascade that's shown, and one cent less doesn't" {
  with_server(() => {
    (appeal, ann, bo) = (add_appeal(), add_donor("Ann"), add_donor("Bo"))
    (library, roof) = (add_fund(appeal, "Library", 1000), add_fund(appeal, "Roof"))
    _ = ann.pledge(appeal, roof, 100, if_fund_reaches(library))
    _ = bo.pledge(appeal, roof, 20, if_donor_gives(ann.id))
    _ = give(appeal, library, 700)

    smallest = bo.client.get("{appeal}/smallest-gifts")
    expect smallest.json_at("items.0")
      == `{"fund_id":1,"fund_name":"Library","cents":300,"released_cents":120,"released_pledge_ids":[1,2]}`
    expect smallest.json_at("items.1.cents") == "null"
    expect ann.client.get("{appeal}/smallest-gifts?donor_id={ann.id}").int_at("items.1.cents") == 1
    expect bo.client.get("{appeal}/smallest-gifts?donor_id={ann.id}").status() == 403

    expect released_ids(give(appeal, library, 299)).is_empty()
    expect released_ids(give(appeal, library, 1)) == [1, 2]
  })
}

// ## Pages

test "each list's pages show every row once, in order, and none of another appeal's" {
  with_server(() => {
    (ann, bo) = (add_donor("Ann"), add_donor("Bo"))
    appeals = [add_appeal(), add_appeal(), add_appeal()]
    appeal = appeals[0]

    // The two appeals take turns, so neither's ids are consecutive. Each gift releases one pledge.
    for n in 1..=6 {
      for path in appeals[..2] {
        (fund, donor) = (add_fund(path, "Fund {n}"), if n % 3 == 0 { bo } else { ann })
        _ = donor.pledge(path, fund, 10 + n, if_fund_reaches(fund, 1))
        _ = donor.pledge(path, fund, 20 + n, if_fund_reaches(fund, 100 + n))
        _ = give(path, fund, 10 - n, donor.id)
      }
    }

    expect paged_ids(admin(), "/accounts") == [[1, 2], [3]]
    expect paged_ids(bo.client, "/appeals") == [[1, 2], [3]]
    expect paged_ids(bo.client, "{appeal}/funds") == [[1, 3], [5, 7], [9, 11]]
    expect paged_cents(admin(), "{appeal}/gifts") == [9, 8, 7, 6, 5, 4]
    expect paged_cents(ann.client, "{appeal}/gifts") == [9, 8, 6, 5]
    expect paged_cents(bo.client, "{appeal}/due") == [11, 12, 13, 14, 15, 16]
    expect paged_cents(bo.client, "{appeal}/pledges")
      == [11, 21, 12, 22, 13, 23, 14, 24, 15, 25, 16, 26]
    expect paged_cents(ann.client, "{appeal}/pledges?donor_id={bo.id}") == [13, 23, 16, 26]
    expect paged_cents(bo.client, "{appeal}/smallest-gifts") == [81, 82, 83, 84, 85, 86]
  })
}

test "a cascade that spans pages is listed as it fell, though more falls due between them" {
  with_server(() => {
    (appeal, ann) = (add_appeal(), add_donor("Ann"))
    library = add_fund(appeal, "Library")

    // One cent sets off the first five, and the last of them to be entered goes first.
    for (cents, goal) in [(1, 15), (2, 13), (3, 10), (4, 6), (5, 1), (6, 100), (7, 200)] {
      _ = ann.pledge(appeal, library, cents, if_fund_reaches(library, goal))
    }

    _ = give(appeal, library, 1)
    due = pages<OfCents>(ann.client, "{appeal}/due", 2, () => { _ = give(appeal, library, 100) })
    expect due.map(page => page.map(item => item.cents)) == [[5, 4], [3, 2], [1, 6], [7]]
  })
}

test "a withdrawal between pages doesn't make the next one skip a pledge" {
  with_server(() => {
    (appeal, ann, _, _) = add_circle()
    listed = pages<Numbered>(ann.client, "{appeal}/pledges", 1, () => {
      _ = ann.client.delete("{appeal}/pledges/1")
    })

    expect listed.map(page => page[0].id) == [1, 2, 3]
  })
}

test "a page has up to 100 items, or 20 smallest gifts, and an altered cursor is refused" {
  with_server(() => {
    appeal = add_appeal()
    for (list, most) in [
      ("funds", 100),
      ("gifts", 100),
      ("pledges", 100),
      ("due", 100),
      ("smallest-gifts", 20),
    ] {
      expect admin().get("{appeal}/{list}?limit={most}").status() == 200
      for query in ["limit={most + 1}", "limit=0", "after=nonsense"] {
        expect admin().get("{appeal}/{list}?{query}").status() == 400
      }
    }
  })
}

// ## Input that a route doesn't take

test "saying no doesn't agree, part of a payment doesn't mark it, and a misspelt filter lists nothing" {
  with_server(() => {
    (appeal, ann, bo) = (add_library_and_roof(), add_donor("Ann"), add_donor("Bo"))
    _ = ann.pledge(appeal, roof_id, 5000, if_donor_gives(bo.id))
    _ = bo.pledge(appeal, roof_id, 3000, if_donor_gives(ann.id))
    _ = bo.agree(appeal, 2)

    pledge = "{appeal}/pledges/1"
    expect ann.client.put("{pledge}/agreement", `{"is_agreed": false}`).status() == 400
    expect ann.client.put("{pledge}/agreement?is_agreed=false", "").status() == 400
    waiting = ann.client.get(pledge)
    expect waiting.text_at("status") == "waiting" and waiting.json_at("is_agreed") == "false"
    expect released_ids(ann.client.put("{pledge}/agreement", "\{}")) == [1, 2]

    expect admin().put("{pledge}/payment", `{"cents": 500}`).status() == 400
    expect admin().get(pledge).text_at("status") == "due"
    expect mark_paid(appeal, 1).status() == 200
    expect admin().call("DELETE", "{pledge}/payment", `{"cents": 500}`).status() == 400
    expect admin().get(pledge).text_at("status") == "paid"

    for list in ["due?staus=due", "due?donor_id={ann.id}", "circles?limit=1"] {
      expect admin().get("{appeal}/{list}").status() == 400
    }

    expect admin().post("{appeal}/gifts?donor_id={ann.id}", gift_body(roof_id, 5)).status() == 400
    expect admin().get("{appeal}/gifts").int_at("items.size") == 0
    expect admin().get("{appeal}/pledges?status=paid&donor_id={ann.id}&limit=1").json_at("items")
      == "[{admin().get(pledge).body}]"
  })
}

// A request that works. `takes` has all the query parameters that README.md gives its route.
data Example {
  by: TestClient,
  route: Text,
  id: Int = 1,
  query: Text = "",
  body: Text = "",
  takes: List<Text> = [],
}

fn Example.send(self, extra: Str, body: Str) -> Reply {
  (method, some(pattern)) = @route.cut(' ') else panic("a route has a method and a path")
  path = pattern.replace(":appeal", "1").replace(":id", "{@id}")
  @by.call(method, "{path}?{@query}&{extra}", body)
}

// These can be sent in turn, and each write then changes something.
fn example_of_each_route() -> List<Example> {
  (appeal, ann, cy) = add_two_due()
  waiting = ann.pledge(appeal, roof_id, 5, if_fund_reaches(roof_id, 9_000_000)).int_at("pledge.id")
  paged: List<Text> = ["after", "limit"]
  [
    Example { by: admin(), route: "POST /accounts", body: `{"name":"Di","role":"donor"}` },
    Example { by: admin(), route: "GET /accounts", takes: paged },
    Example { by: admin(), route: "POST /accounts/:id/token", id: cy.id },
    Example { by: admin(), route: "POST /appeals", body: `{"name":"Spring"}` },
    Example { by: ann.client, route: "GET /appeals", takes: paged },
    Example { by: ann.client, route: "GET /appeals/:appeal" },
    Example {
      by: admin(),
      route: "POST /appeals/:appeal/funds",
      body: `{"name":"Pool","target_cents":5}`,
    },
    Example { by: ann.client, route: "GET /appeals/:appeal/funds", takes: paged },
    Example { by: admin(), route: "POST /appeals/:appeal/gifts", body: gift_body(roof_id, 5) },
    Example { by: ann.client, route: "GET /appeals/:appeal/gifts", takes: paged },
    Example {
      by: ann.client,
      route: "POST /appeals/:appeal/pledges",
      body: `{"fund_id":1,"cents":5,"condition":` + if_donor_gives(cy.id) + "}",
    },
    Example {
      by: ann.client,
      route: "GET /appeals/:appeal/pledges",
      takes: paged + ["donor_id", "status"],
    },
    Example { by: ann.client, route: "GET /appeals/:appeal/pledges/:id" },
    Example { by: ann.client, route: "PUT /appeals/:appeal/pledges/:id/agreement", id: waiting },
    Example { by: ann.client, route: "DELETE /appeals/:appeal/pledges/:id/agreement", id: waiting },
    Example { by: ann.client, route: "DELETE /appeals/:appeal/pledges/:id", id: waiting },
    Example { by: admin(), route: "PUT /appeals/:appeal/pledges/:id/payment" },
    Example { by: admin(), route: "DELETE /appeals/:appeal/pledges/:id/payment" },
    Example { by: admin(), route: "POST /appeals/:appeal/gifts/:id/void", body: void_body() },
    Example { by: ann.client, route: "GET /appeals/:appeal/due", takes: paged + ["status"] },
    Example { by: ann.client, route: "GET /appeals/:appeal/circles" },
    Example {
      by: ann.client,
      route: "GET /appeals/:appeal/preview",
      query: "fund_id=1&cents=5",
      takes: ["fund_id", "cents", "donor_id"],
    },
    Example {
      by: ann.client,
      route: "GET /appeals/:appeal/smallest-gifts",
      takes: paged + ["donor_id"],
    },
  ]
}

fn every_row() -> List<List<Text?>> {
  test_db.rows("""
    select account::text from account union all select appeal::text from appeal
    union all select fund::text from fund union all select gift::text from gift
    union all select pledge::text from pledge union all select due::text from due order by 1
    """)
}

// A route that's added later fails this until it has an example.
test "every route refuses a body or a query parameter that it doesn't take, and changes nothing" {
  set_time_limit(5m)
  with_server(() => {
    examples = example_of_each_route()
    served = scenarios.served_routes().filter(((_, path)) => path != "/healthz")
    expect examples.map(each => copy each.route).sorted()
      == served.map(((method, path)) => "{method} {path}").sorted()

    names = Set.of(examples.flat_map(each => copy each.takes) + ["staus", "Limit", "limit%20", ""])
    for example in examples {
      before = every_row()
      for name in names {
        // A route can only refuse a bad value of a name that it takes by reading it.
        for value in if example.takes.has(name) { ["nonsense", "1.5"] } else { ["1", ""] } {
          expect example.send("{name}={value}", example.body).status() == 400
        }
      }

      expect example.send("flag", example.body).status() == 400
      for body in [`{"is_agreed":false}`, `{"cents":null}`, "false", "null", "[]", "no", "\{}\{}"] {
        expect example.send("", body).status() == 400
      }

      if example.body.strip_suffix("}") is some(fields) {
        expect example.send("", fields + `,"note":"x"}`).status() == 400
      }

      expect every_row() == before

      // What it does take still works, and an empty object is no body.
      query = example.takes
        .filter(name => name is "after" | "donor_id" | "status")
        .map(name => "{name}=")
        .join("&")
      body = if example.body.is_empty() { "\{ }\n" } else { copy example.body }
      expect example.send(query, body).status() is 200 | 201 | 204
      expect (every_row() == before) == example.route.starts_with("GET")
    }
  })
}

test "a caller who may not use a route is told that first, and a health check takes anything" {
  with_server(() => {
    (appeal, ann, _) = add_two_due()
    (path, body) = ("{appeal}/pledges/1/payment?cents=500", `{"cents":500}`)
    expect anonymous().put(path, body).status() == 401
    expect ann.client.put(path, body).status() == 403
    expect admin().post(path, body).status() == 405
    expect admin().put("/nowhere?cents=500", body).status() == 404
    expect anonymous().call("GET", "/healthz?probe=1", body).status() == 200
    expect ann.client.call("HEAD", "{appeal}/due?status=due", "").status() == 200
  })
}

// ## The whole server

data Billed is Json { pledge_id: Int }

test "a cheque can be marked once its pledge has fallen due, and that pledge is never billed again" {
  set_time_limit(5m)
  var restored = 0
  for seed in 0..8 {
    with_server(() => {
      var story = Story(), paid = Set<Int>()
      for turn in paying_turns(seed, 40) {
        write = story.write_for(turn)
        path = copy story.books.appeals[write.appeal].path
        outcome = story.send(write)
        _ = story.books.apply(write)
        match write.action {
          :mark(id) => {
            pledge = admin().get("{path}/pledges/{id}")
            if pledge.status() == 200 and pledge.text_at("status") != "waiting" { paid.add(id) }
          }
          :unmark(id) => if outcome.status == 204 { _ = paid.swap_remove(id) }
          else => {}
        }

        bills = json.decode<List<Billed>>(admin().get("{path}/due?status=due").json_at("items"))
        expect not bills.any(bill => paid.has(bill.pledge_id))
        for each in outcome.released { expect each.already_paid == paid.has(each.pledge_id) }
        restored += outcome.released.count(each => each.already_paid)
      }
    })
  }

  expect restored > 5
}

// No explanation counts more than now stands, and one that `is_fresh` counts all of it.
fn check_words(book: Book, id: Int, words: Str, is_fresh: Bool) {
  pledge = book.world.pledge(id)
  given = book.world.given_by_others(book.due_ids(), pledge)
  for part in words.split_text("'s pledge ").list()[1..] {
    other = part.split_in(ascii_set(" ,.")).first()?.to_int() else continue
    expect book.due_ids().has(other) and not is_fresh
  }

  match pledge.condition {
    :fund_reaches(fund, _) => {
      figure = (words.cut_text("that fund has ").1 else panic("{words}")).cut(' ').0
      cents = figure.replace(".", "").to_int() else panic("{words}")
      total = given.filter(gift => gift.fund == fund).sum(gift => Int(gift.cents))
      expect if is_fresh { cents == total } else { cents <= total }
    }
    :trustees_give(_) => {
      names = (words.cut_text("to give, and ").1 else panic("{words}")).cut('.').0
      for who in book.world.trustees {
        (is_named, has_given) =
          (names.contains(wording.donor_name(who)), given.any(gift => gift.donor == who))
        expect if is_fresh { is_named == has_given } else { has_given or not is_named }
      }
    }
    :donor_gives(who) => expect given.any(gift => gift.donor == who)
  }
}

test "whatever a void writes of a pledge that stays due is true, and what it leaves counts nothing lost" {
  set_time_limit(5m)
  var rewritten = 0
  for seed in 0..16 {
    with_server(() => {
      var story = Story()
      for turn in busy_turns(seed, 50, has_voids: true) {
        write = story.write_for(turn)
        (:void(gift_id, _) | :amend(gift_id, _, _)) = write.action else {
          _ = story.carry_out(write)
          continue
        }

        before = explanations(story.books.appeals[write.appeal].path)
        if story.carry_out(write) != 200 { continue }
        book = story.books.appeals[write.appeal]
        voided = book.gifts.first_where(each => each.id == gift_id) else panic("it was recorded")
        for id, words in explanations(book.path) {
          is_fresh = before.get(id) is some(was)
            and (was != words or book.world.pledge(id).condition.gauge() == :fund(voided.gift.fund))
          check_words(book, id, words, is_fresh)
          if is_fresh { rewritten += 1 }
        }
      }
    })
  }

  expect rewritten > 50
}
