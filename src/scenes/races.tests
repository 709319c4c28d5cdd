// Writes that reach one appeal at the same time.
import keys
import tasks
import server/scenarios
import ../scene {
  add_appeal, add_circle, add_donor, add_fund, add_library_and_roof, add_two_due, admin, gift_body,
  give, if_fund_reaches, library_id, mark_paid, paged_cents, released_ids, void, void_body,
  with_server,
}
import ../story { Story, Turn, busy_turns, paying_turns }

with scenarios
with Keys, keys.KeyChecks = scene.test_keys()

test "gifts that arrive together release a pledge exactly once" {
  with_server(() => {
    (appeal, ann) = (add_appeal(), add_donor("Ann"))
    library = add_fund(appeal, "Library", 400)
    for goal in [200, 400] {
      _ = ann.pledge(appeal, add_fund(appeal, "For {goal}"), 5, if_fund_reaches(library, goal))
    }

    released = tasks.map_index(4, _ => released_ids(give(appeal, library, 100)))
    expect released.flat_map(ids => copy ids).sorted() == [1, 2]
  })
}

test "donors who agree at the same time release their circle once" {
  with_server(() => {
    (appeal, ann, bo, _) = add_circle()
    released = tasks.map_index(2, i => released_ids([ann, bo][i].agree(appeal, i + 1)))
    expect released.sorted() == [[], [1, 2, 3]]
  })
}

test "a withdrawal that races the last agreement either stops the circle or is refused" {
  with_server(() => {
    (appeal, ann, bo, _) = add_circle()
    _ = ann.agree(appeal, 1)
    statuses = simulate(only: [], () => tasks.map_index(2, i => {
      reply = if i == 0 { ann.client.delete("{appeal}/pledges/1") } else { bo.agree(appeal, 2) }
      reply.status()
    }))

    due = admin().get("{appeal}/due").int_at("items.size")
    expect (statuses == [204, 200] and due == 0) or (statuses == [409, 200] and due == 3)
  })
}

test "staff who void one gift at the same time replace it once" {
  with_server(() => {
    (appeal, staff) = (add_library_and_roof(), [admin(), add_donor("Sam", "staff").client])
    _ = give(appeal, library_id, 500)
    statuses = simulate(only: [], () => tasks.map_index(2, i => {
      staff[i].post("{appeal}/gifts/1/void", void_body(gift_body(library_id, 5))).status()
    }))

    expect statuses.sorted() == [200, 409] and paged_cents(admin(), "{appeal}/gifts") == [500, 5]
  })
}

test "staff who mark one pledge as its gift is voided get one mark between them" {
  with_server(() => {
    (appeal, _, _) = add_two_due()
    staff = ["Sam", "Tess"].map(name => add_donor(name, "staff").client)
    replies = simulate(only: [], () => tasks.map_index(3, i => {
      if i == 2 { void(appeal, 1) } else { staff[i].put("{appeal}/pledges/1/payment", "") }
    }))

    due = admin().get("{appeal}/due")
    expect due.text_at("items.0.status") == "suspended"
    for reply in replies[..2] {
      expect reply.text_at("paid_at") == due.text_at("items.0.paid_at")
    }
  })
}

test "a withdrawal that races the mark on a suspended pledge either comes first or is refused" {
  with_server(() => {
    (appeal, ann, _) = add_two_due()
    _ = void(appeal, 1)
    statuses = simulate(only: [], () => tasks.map_index(2, i => {
      (if i == 0 { ann.client.delete("{appeal}/pledges/1") } else { mark_paid(appeal, 1) }).status()
    }))

    due = admin().get("{appeal}/due")
    expect (statuses, due.text_at("items.0.status"), due.json_at("items.0.paid_at") == "null") is (
      [204, 404],
      "withdrawn",
      true,
    ) | ([409, 200], "suspended", false)
  })
}

// ## In drawn stories

fn race_in_threes(turns: [Turn]) {
  with_server(() => {
    var story = Story()
    for three in turns.chunks(3) { story.race(three) }
  })
}

test "writes that arrive three at a time act as if they had taken turns" (seed: u16) {
  set_time_limit(5m)
  race_in_threes(busy_turns(seed, 24))
}

test "voids that race other writes act as if they had taken turns" (seed: u16) {
  set_time_limit(5m)
  race_in_threes(busy_turns(seed, 30, has_voids: true))
}

test "payments that race other writes act as if they had taken turns" (seed: u16) {
  set_time_limit(5m)
  race_in_threes(paying_turns(seed, 24))
}
