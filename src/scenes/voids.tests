// Voiding a gift, and the pledges that this suspends.
import keys
import server/scenarios
import ../scene {
  add_appeal, add_circle, add_donor, add_five_donors, add_fund, add_library_and_roof, admin,
  explanations, fund_cents, gift_body, give, if_donor_gives, if_fund_reaches, if_trustees_give,
  library_id, paged_cents, paged_ids, released_ids, roof_id, void, void_body, with_server,
}

with scenarios
with Keys, keys.KeyChecks = scene.test_keys()

test "a mistyped gift's pledges are suspended, and restored once their conditions are really met" {
  with_server(() => {
    (ann, cy, gus) = (add_donor("Ann"), add_donor("Cy"), add_donor("Gus"))
    appeal = add_library_and_roof()
    _ = ann.pledge(appeal, roof_id, 1_000_000, if_fund_reaches(library_id, 5_000_000))
    _ = cy.pledge(appeal, roof_id, 25_000, if_donor_gives(ann.id))
    expect released_ids(give(appeal, library_id, 5_000_000, gus.id)) == [1, 2]
    first = admin().get("{appeal}/due")

    voided = void(appeal, 1, gift_body(library_id, 50_000, gus.id))
    expect voided.status() == 200
    expect voided.json_at("suspended") == "[1,2]" and released_ids(voided).is_empty()
    funds = ann.client.get("{appeal}/funds")
    expect funds.int_at("items.0.gift_cents") == 50_000 and funds.int_at("items.1.due_cents") == 0
    expect paged_ids(admin(), "{appeal}/due?status=suspended") == [[1, 2]]
    expect paged_ids(admin(), "{appeal}/due?status=due") == [[]]
    expect ann.client.get("{appeal}/pledges/1").text_at("explanation")
      == "This pledge was suspended because a gift was corrected, so nothing is owed on it."
    smallest = ann.client.get("{appeal}/smallest-gifts")
    expect smallest.int_at("items.0.cents") == 4_950_000
    expect smallest.int_at("items.0.released_cents") == 1_025_000

    scenarios.wait(1m)
    expect released_ids(give(appeal, library_id, 4_949_999)).is_empty()
    last = give(appeal, library_id, 1)
    due = admin().get("{appeal}/due")
    expect released_ids(last) == [1, 2] and due.int_at("items.size") == 2
    for at in 0..2 {
      expect last.int_at("released.{at}.round") == at + 1
      expect last.json_at("released.{at}.restored") == "true"
      for field in ["id", "due_at"] {
        expect due.json_at("items.{at}.{field}") == first.json_at("items.{at}.{field}")
      }

      expect due.text_at("items.{at}.status") == "due"
      expect due.text_at("items.{at}.restored_at") > due.text_at("items.{at}.due_at")
      expect due.int_at("items.{at}.cause_id") == last.int_at("gift.id")
    }

    expect ann.client.get("{appeal}/funds").int_at("items.1.due_cents") == 1_025_000
  })
}

test "pledges that a void leaves meeting only each other's conditions wait for their donors to agree" {
  with_server(() => {
    (appeal, ann, bo) = (add_library_and_roof(), add_donor("Ann"), add_donor("Bo"))
    for donor in [ann, bo] {
      _ = donor.pledge(appeal, library_id, 10_000, if_fund_reaches(library_id, 10_000))
    }

    expect released_ids(give(appeal, library_id, 10_000)) == [1, 2]
    voided = admin().post("{appeal}/gifts/1/void", `{"reason":"It bounced"}`)
    expect voided.json_at("suspended") == "[1,2]" and voided.json_at("replacement") == "null"
    expect ann.client.get("{appeal}/circles").json_at("items.0.pledge_ids") == "[1,2]"

    expect released_ids(ann.agree(appeal, 1)).is_empty()
    last = bo.agree(appeal, 2)
    expect released_ids(last) == [1, 2]
    for field in ["0.restored", "0.in_circle", "1.restored", "1.in_circle"] {
      expect last.json_at("released.{field}") == "true"
    }
  })
}

test "a gift that's put down to the right trustee moves the pledges that wait on each" {
  with_server(() => {
    (ann, bo, cy, di, ed) = add_five_donors()
    appeal = add_library_and_roof([di.id, ed.id])
    _ = ann.pledge(appeal, roof_id, 5000, if_donor_gives(di.id))
    _ = bo.pledge(appeal, roof_id, 3000, if_donor_gives(ed.id))
    _ = cy.pledge(appeal, roof_id, 2000, if_trustees_give(1))
    expect released_ids(give(appeal, library_id, 100, di.id)) == [1, 3]

    sam = add_donor("Sam", "staff")
    body = void_body(gift_body(library_id, 100, ed.id), "It was Ed's")
    voided = sam.client.post("{appeal}/gifts/1/void", body)
    expect voided.json_at("suspended") == "[1]" and released_ids(voided) == [2]
    expect voided.json_at("released.0.restored") == "false"
    expect admin().get("{appeal}/due").int_at("items.2.cause_id") == voided.int_at("replacement.id")
    stays = cy.client.get("{appeal}/pledges/3")
    expect stays.text_at("status") == "due"
    expect stays.text_at("explanation").ends_with("1 trustee to give, and Ed has.")

    expect voided.text_at("gift.reason") == "It was Ed's"
    expect voided.int_at("gift.voided_by") == sam.id and voided.int_at("gift.replacement_id") == 2
    expect admin().get("{appeal}/gifts").json_at("items")
      == "[{voided.json_at("gift")},{voided.json_at("replacement")}]"
    (dis, eds) = (di.client.get("{appeal}/gifts"), ed.client.get("{appeal}/gifts"))
    expect dis.int_at("items.size") == 1 and eds.int_at("items.size") == 1
    expect dis.text_at("items.0.voided_at") == voided.text_at("gift.voided_at")
    expect eds.json_at("items.0.voided_at") == "null"
    for field in ["id", "reason", "voided_by", "replacement_id"] {
      expect dis.json_at("items.0.{field}") == "null"
    }

    expect ann.client.get("{appeal}/gifts").int_at("items.size") == 0

    // Ann withdraws, so Di's real gift comes too late for her.
    expect ann.client.delete("{appeal}/pledges/1").status() == 204
    expect paged_ids(ann.client, "{appeal}/pledges") == [[2, 3]]
    expect released_ids(give(appeal, library_id, 100, di.id)).is_empty()
    expect ann.client.get("{appeal}/due").text_at("items.0.status") == "withdrawn"
    expect ann.client.get("{appeal}/funds").int_at("items.1.due_cents") == 5000
    expect cy.client.delete("{appeal}/pledges/3").text_at("code") == "already_due"
  })
}

test "a void that's refused changes nothing, and one that's sent again is done once" {
  with_server(() => {
    (appeal, other, ann) = (add_library_and_roof(), add_appeal(), add_donor("Ann"))
    _ = give(appeal, library_id, 500, ann.id)
    before = admin().get("{appeal}/gifts").body
    expect ann.client.post("{appeal}/gifts/1/void", void_body()).status() == 403
    expect void(other, 1).status() == 404 and void(appeal, 2).status() == 404
    for reason in ["", " ", "é".repeat(201), "a\u{0}"] {
      expect void(appeal, 1, gift_body(library_id, 5, ann.id), reason).status() == 400
    }

    expect void(appeal, 1, gift_body(add_fund(other, "Roof"), 5)).text_at("code") == "unknown_fund"
    expect void(appeal, 1, gift_body(library_id, 5, 99)).text_at("code") == "unknown_donor"
    expect void(appeal, 1, gift_body(library_id, 0)).status() == 400
    expect admin().get("{appeal}/gifts").body == before

    staff = admin().with_header("idempotency-key", "cheque 1")
    body = void_body(gift_body(library_id, 5, ann.id), "é".repeat(200))
    voided = staff.post("{appeal}/gifts/1/void", body)
    expect voided.status() == 200 and staff.post("{appeal}/gifts/1/void", body).body == voided.body
    again = admin().post("{appeal}/gifts/1/void", body)
    expect again.status() == 409 and again.text_at("code") == "already_void"
    expect paged_cents(admin(), "{appeal}/gifts") == [500, 5]

    expect void(appeal, voided.int_at("replacement.id")).status() == 200
  })
}

test "correcting an amount can't lose the gift's donor, unless staff say that it has none" {
  with_server(() => {
    (appeal, ann, bo) = (add_library_and_roof(), add_donor("Ann"), add_donor("Bo"))
    _ = bo.pledge(appeal, roof_id, 3000, if_donor_gives(ann.id))
    expect released_ids(give(appeal, library_id, 5_000_000, ann.id)) == [1]

    unnamed = `{"fund_id":1,"cents":50000}`
    refused = void(appeal, 1, unnamed)
    expect refused.status() == 400 and refused.text_at("code") == "donor_needed"
    expect void(appeal, 1, `{"fund_id":99,"cents":50000}`).text_at("code") == "unknown_fund"
    expect void(appeal, 1, `{"fund_id":1,"cents":0}`).text_at("field") == "replacement.cents"
    expect fund_cents(appeal)[0] == (5_000_000, 0, 0)

    named = void(appeal, 1, gift_body(library_id, 50_000, ann.id))
    expect named.status() == 200 and named.json_at("suspended") == "[]"
    expect void(appeal, 1, unnamed).text_at("code") == "already_void"
    anonymous_gift = void(appeal, 2, `{"fund_id":1,"cents":50000,"donor_id":null}`)
    expect anonymous_gift.json_at("suspended") == "[1]"
    expect void(appeal, 3, unnamed).status() == 200
  })
}

test "a pledge that stays due through a replacement's releases takes a round, and keeps its entry" {
  with_server(() => {
    (ann, bo, cy, di, _) = add_five_donors()
    appeal = add_library_and_roof()
    _ = ann.pledge(appeal, roof_id, 5000, if_fund_reaches(library_id, 10_000))
    _ = bo.pledge(appeal, library_id, 10_000, if_donor_gives(di.id))
    _ = cy.pledge(appeal, roof_id, 100, if_fund_reaches(roof_id, 5100))
    expect released_ids(give(appeal, library_id, 10_000)) == [1]

    voided = void(appeal, 1, gift_body(roof_id, 100, di.id))
    expect voided.json_at("suspended") == "[]" and released_ids(voided) == [2, 3]
    expect voided.int_at("released.0.round") == 1 and voided.int_at("released.1.round") == 3
    expect explanations(appeal)[3].ends_with("has 51.00. It was set off by Ann's pledge 1.")

    due = admin().get("{appeal}/due")
    expect due.int_at("items.0.round") == 1 and due.json_at("items.0.restored_at") == "null"
    expect [0, 1, 2].map(at => due.int_at("items.{at}.cause_id")) == [1, 2, 2]
  })
}

test "pledges that come to stand only as a circle keep their entries, until a void suspends them" {
  with_server(() => {
    (appeal, ann, bo) = (add_library_and_roof(), add_donor("Ann"), add_donor("Bo"))
    for at, donor in [ann, bo] {
      _ = donor.pledge(appeal, library_id, 10_000, if_fund_reaches(library_id, 15_000))
      expect released_ids(donor.agree(appeal, at + 1)).is_empty()
    }

    expect released_ids(give(appeal, library_id, 20_000)) == [1, 2]
    kept = void(appeal, 1, gift_body(library_id, 5000))
    expect kept.json_at("suspended") == "[]" and released_ids(kept).is_empty()
    due = admin().get("{appeal}/due")
    for at in 0..2 {
      expect due.json_at("items.{at}.in_circle") == "false"
      expect due.text_at("items.{at}.explanation").ends_with("that fund has 150.00.")
    }

    expect void(appeal, 2, gift_body(library_id, 4999)).json_at("suspended") == "[1,2]"
    last = give(appeal, library_id, 1)
    expect released_ids(last) == [1, 2]
    for field in ["0.restored", "0.in_circle", "1.restored", "1.in_circle"] {
      expect last.json_at("released.{field}") == "true"
    }
  })
}

// ## Suspended pledges

test "a suspended pledge owes nothing, can be withdrawn, and is otherwise restored in its entry" {
  with_server(() => {
    (appeal, ann, bo, cy) = add_circle()
    _ = ann.agree(appeal, 1)
    expect give(appeal, library_id, 1, bo.id).json_at("released.0.restored") == "false"
    expect void(appeal, 1).json_at("suspended") == "[1,2,3]"
    expect cy.client.get("{appeal}/funds").int_at("items.0.due_cents") == 0
    expect ann.client.delete("{appeal}/pledges/1/agreement").status() == 204
    expect cy.client.delete("{appeal}/pledges/3").status() == 204
    expect cy.client.get("{appeal}/pledges/3").status() == 404
    expect paged_cents(cy.client, "{appeal}/pledges?status=suspended") == [100, 20]
    expect paged_cents(cy.client, "{appeal}/pledges?status=suspended&donor_id={bo.id}") == [20]
    expect paged_cents(cy.client, "{appeal}/due?status=withdrawn") == [3]

    expect released_ids(bo.agree(appeal, 2)).is_empty()
    restored = ann.agree(appeal, 1)
    expect released_ids(restored) == [1, 2] and restored.json_at("released.0.restored") == "true"
    expect paged_ids(cy.client, "{appeal}/due?status=due") == [[1, 2]]
    expect cy.client.get("{appeal}/funds").int_at("items.0.due_cents") == 120
  })
}

test "a suspended pledge counts toward its donor's limit until it's withdrawn" {
  with_server(() => {
    (appeal, ann) = (add_library_and_roof(), add_donor("Ann"))
    condition = if_fund_reaches(library_id, 1)
    for _ in 0..50 { _ = ann.pledge(appeal, roof_id, 1, condition) }
    _ = give(appeal, library_id, 1)
    expect void(appeal, 1).int_at("suspended.size") == 50
    expect ann.pledge(appeal, roof_id, 1, condition).text_at("code") == "too_many_pledges"
    _ = ann.client.delete("{appeal}/pledges/1")
    expect ann.pledge(appeal, roof_id, 1, condition).status() == 201
  })
}
