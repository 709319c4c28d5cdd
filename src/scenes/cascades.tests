// Pledges that set one another off, and circles that are released together.
import keys
import server/scenarios
import ../scene {
  add_appeal, add_circle, add_donor, add_five_donors, add_fund, admin, give, if_donor_gives,
  if_fund_reaches, if_trustees_give, released_ids, with_server,
}

with scenarios
with Keys, keys.KeyChecks = scene.test_keys()

test "one gift sets off the spec's three pledges, and each is explained" {
  with_server(() => {
    (ann, bo, cy, di, ed) = add_five_donors()
    appeal = add_appeal([ann.id, di.id, ed.id])
    (library, roof) = (add_fund(appeal, "Library", 1000), add_fund(appeal, "Roof"))
    _ = ann.pledge(appeal, roof, 100, if_fund_reaches(library))
    _ = bo.pledge(appeal, roof, 20, if_trustees_give(3))
    _ = cy.pledge(appeal, library, 3, if_donor_gives(ann.id))

    expect released_ids(give(appeal, library, 500, di.id)).is_empty()
    expect released_ids(give(appeal, library, 499, ed.id)).is_empty()
    expect bo.client.get("{appeal}/pledges/2").text_at("status") == "waiting"
    expect released_ids(give(appeal, library, 1)) == [1, 2, 3]
    expect released_ids(give(appeal, library, 1000)).is_empty()

    pledge = bo.client.get("{appeal}/pledges/2")
    expect pledge.text_at("status") == "due"
    expect pledge.text_at("explanation")
      .contains("Ann, Di and Ed have. It was set off by Ann's pledge 1.")

    due = cy.client.get("{appeal}/due")
    expect due.int_at("items.size") == 3 and due.int_at("items.2.round") == 2
    expect due.text_at("items.2.cause") == "gift" and due.json_at("items.2.cause_id") == "null"
    expect admin().get("{appeal}/due").int_at("items.2.cause_id") == 3
    funds = cy.client.get("{appeal}/funds")
    expect funds.int_at("items.0.due_cents") == 3 and funds.int_at("items.1.due_cents") == 120
  })
}

test "a pledge whose condition is already met falls due at once, and can't be withdrawn" {
  with_server(() => {
    (appeal, ann, bo) = (add_appeal(), add_donor("Ann"), add_donor("Bo"))
    library = add_fund(appeal, "Library")
    _ = give(appeal, library, 1, bo.id)
    expect released_ids(ann.pledge(appeal, library, 5, if_donor_gives(bo.id))) == [1]
    expect ann.client.delete("{appeal}/pledges/1").text_at("code") == "already_due"
  })
}

test "a gift doesn't reach a withdrawn pledge, or another appeal's" {
  with_server(() => {
    (appeal, other, ann, bo) = (add_appeal(), add_appeal(), add_donor("Ann"), add_donor("Bo"))
    (library, roof) = (add_fund(appeal, "Library"), add_fund(other, "Roof"))
    _ = ann.pledge(appeal, library, 5, if_donor_gives(bo.id))
    _ = ann.pledge(other, roof, 5, if_donor_gives(bo.id))
    _ = ann.client.delete("{appeal}/pledges/1")
    expect released_ids(give(appeal, library, 1, bo.id)).is_empty()
    expect released_ids(give(other, roof, 1)).is_empty()
  })
}

// ## Circles

test "a circle is listed until its last donor agrees, and is then released" {
  with_server(() => {
    (appeal, ann, bo, cy) = add_circle()
    expect released_ids(ann.agree(appeal, 1)).is_empty()
    expect released_ids(cy.agree(appeal, 3)).is_empty()
    expect cy.client.get("{appeal}/circles").json_at("items")
      == `[{"pledge_ids":[1,2],"cents":120,"donor_ids_yet_to_agree":[3]}]`

    expect cy.client.delete("{appeal}/pledges/3/agreement").status() == 204
    last = bo.agree(appeal, 2)
    expect released_ids(last) == [1, 2, 3] and last.json_at("released.0.restored") == "false"
    expect last.json_at("released.1.in_circle") == "true"
    expect last.json_at("released.2.in_circle") == "false"
    expect cy.client.get("{appeal}/circles").int_at("items.size") == 0
    expect cy.client.get("{appeal}/due").int_at("items.0.cause_id") == 2
    expect released_ids(bo.agree(appeal, 2)).is_empty()
    expect bo.client.delete("{appeal}/pledges/2/agreement").text_at("code") == "already_due"
  })
}

test "a donor who only follows a circle isn't told that they're in it, even if they've agreed" {
  with_server(() => {
    (appeal, ann, bo, cy) = add_circle()
    _ = cy.agree(appeal, 3)
    _ = ann.agree(appeal, 1)
    expect cy.client.get("{appeal}/circles").json_at("items.0.pledge_ids") == "[1,2]"
    expect released_ids(bo.agree(appeal, 2)) == [1, 2, 3]
    expect not cy.client.get("{appeal}/pledges/3").text_at("explanation").contains("its circle")
  })
}

test "nobody agrees for a donor, and an agreement that's taken back doesn't count" {
  with_server(() => {
    (appeal, ann, bo, _) = add_circle()
    _ = ann.agree(appeal, 1)
    expect ann.agree(appeal, 2).status() == 403
    expect admin().put("{appeal}/pledges/2/agreement", "").status() == 403
    expect bo.client.delete("{appeal}/pledges/1/agreement").status() == 403

    expect ann.client.delete("{appeal}/pledges/1/agreement").status() == 204
    expect released_ids(bo.agree(appeal, 2)).is_empty()
  })
}
