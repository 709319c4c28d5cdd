// What one donor can learn of another's gifts. Most of these run two servers that differ in one
// secret, and compare all that an outsider is sent.
import keys
import server/scenarios { Reply, TestClient }
import server/two_worlds
import ../books { Write }
import ../rules { Gift }
import ../scene {
  Donor, add_appeal, add_donor, add_five_donors, add_fund, add_library_and_roof, admin,
  every_change, gift_body, give, give_and_void_a_cent, if_donor_gives, if_fund_reaches,
  if_trustees_give, library_id, roof_id, void, with_server,
}
import ../story { Story, busy_turns }

with scenarios
with Keys, keys.KeyChecks = scene.test_keys()

// ## Gifts

// Bo and Cy have pledges of each kind, and wait on Di and on Ed, who's a trustee. Nothing names
// Ann. After her secret, Bo gives enough to release one pledge, so that he's shown later ids too.
fn keep_from_others(
  first: fn(Str, Int) -> Reply,
  second: fn(Str, Int) -> Reply,
  except: [Str] = [],
) {
  two_worlds.run(with_server, worlds => {
    (ann, bo, cy, di, ed) = add_five_donors()
    appeal = add_appeal([ed.id])
    (library, roof) = (add_fund(appeal, "Library"), add_fund(appeal, "Roof"))
    _ = bo.pledge(appeal, roof, 5, if_fund_reaches(library, 510))
    _ = bo.pledge(appeal, library, 5, if_donor_gives(di.id))
    _ = cy.pledge(appeal, library, 5, if_trustees_give(1))
    for donor in [bo, cy] {
      _ = donor.pledge(appeal, library, 500, if_fund_reaches(library, 1000))
    }

    _ = worlds.secretly_either(
      owner: ann.client,
      outsiders: [bo.client],
      () => first(appeal, ann.id),
      () => second(appeal, ann.id),
    )

    for cents in [4, 3, 3] { _ = give(appeal, library, cents, bo.id) }
    expect bo.client.get("{appeal}/due").int_at("items.size") == 1
    worlds.also_get([
      "{appeal}/gifts?limit=1",
      "{appeal}/gifts?donor_id={ann.id}",
      "{appeal}/preview?fund_id={library}&cents=500",
      "{appeal}/preview?fund_id={library}&cents=500&donor_id={ann.id}",
      "{appeal}/smallest-gifts?donor_id={ann.id}",
      "{appeal}/smallest-gifts?donor_id={bo.id}",
    ])
  }, except)
}

// A pledge that waits on Ann is meant to show whether she has given. The next test tries that
// route.
test "other donors can't tell who gave a gift" {
  set_time_limit(5m)
  keep_from_others(
    (appeal, ann) => give(appeal, 1, 500, ann),
    (appeal, _) => give(appeal, 1, 500),
    except: ["POST /appeals/:appeal/pledges"],
  )
}

test "other donors can't tell how much of a total a donor gave, or how many gifts are in it" {
  set_time_limit(5m)
  keep_from_others(
    (appeal, ann) => {
      _ = give(appeal, 1, 200, ann)
      give(appeal, 1, 300)
    },
    (appeal, ann) => give(appeal, 1, 500, ann),
  )
}

test "someone else's cursor shows a donor no gifts but their own" {
  with_server(() => {
    (appeal, ann, bo) = (add_appeal(), add_donor("Ann"), add_donor("Bo"))
    library = add_fund(appeal, "Library")
    for cents, donor in [ann, bo, ann, bo, ann] { _ = give(appeal, library, 1 + cents, donor.id) }
    for other in [admin(), ann.client] {
      next = other.get("{appeal}/gifts?limit=1").text_at("next")
      page = bo.client.get("{appeal}/gifts?after={next}")
      expect page.int_at("items.size") == 1 and page.int_at("items.0.cents") == 4
    }
  })
}

// ## Voids

test "other donors can't tell whose gift was voided or replaced, or why" {
  set_time_limit(5m)
  keep_from_others(
    (appeal, ann) => {
      _ = give(appeal, 1, 600, ann)
      void(appeal, 1, gift_body(1, 500, ann), "Ann's was mistyped")
    },
    (appeal, _) => {
      _ = give(appeal, 1, 600)
      void(appeal, 1, gift_body(1, 500))
    },
    except: ["POST /appeals/:appeal/pledges"],
  )
}

// Her pledge already meets Bo's condition, so recording her gift shows him nothing.
test "which explanations a void rewords doesn't show whose gift it was" {
  set_time_limit(5m)
  two_worlds.run(with_server, worlds => {
    (appeal, ann, bo) = (add_library_and_roof(), add_donor("Ann"), add_donor("Bo"))
    _ = give(appeal, roof_id, 1)
    _ = ann.pledge(appeal, roof_id, 5, if_fund_reaches(roof_id, 1))
    for condition in [if_donor_gives(ann.id), if_fund_reaches(library_id)] {
      _ = bo.pledge(appeal, roof_id, 5, condition)
    }

    _ = worlds.secretly_either(
      owner: ann.client,
      outsiders: [bo.client],
      () => give(appeal, library_id, 500, ann.id),
      () => give(appeal, library_id, 500),
    )

    expect void(appeal, 2).status() == 200
    expect every_change(bo, appeal, 3) == [200, 204, 204]
  })
}

// Ann already counts as having given, by her pledge. `record` records the 777,700 as gift 2.
fn void_beside_a_due_pledge(waits_for_trustee: Bool, record: fn(Str, [Donor]) -> Reply) {
  donors = ["Ann", "Bo", "Cy"].map(name => add_donor(name))
  (ann, bo) = (donors[0], donors[1])
  appeal = add_library_and_roof(if waits_for_trustee { [ann.id] } else { [] })
  (condition, reason) = if waits_for_trustee {
    (if_trustees_give(1), "it waited for 1 trustee to give, and Ann has")
  } else {
    (if_donor_gives(ann.id), "Ann has given")
  }

  _ = give(appeal, library_id, 10_000)
  _ = ann.pledge(appeal, library_id, 5000, if_fund_reaches(library_id, 10_000))
  _ = bo.pledge(appeal, roof_id, 100, condition)
  for step in 0..5 {
    match step {
      1 => expect record(appeal, donors).status() == 201
      2 => expect give(appeal, roof_id, 123_400).status() == 201
      3 => give_and_void_a_cent(appeal, library_id)
      4 => expect void(appeal, 2).status() == 200
      else => {}
    }

    expect bo.client.get("{appeal}/pledges/2").text_at("explanation")
      == "Bo's pledge of 1.00 to Roof falls due because {reason}."
  }

  // This shows two_worlds how he can use those routes.
  _ = bo.pledge(appeal, roof_id, 5, if_fund_reaches(library_id))
  expect every_change(bo, appeal, 3) == [200, 204, 204]
}

test "a pledge that waits on a donor keeps its words, whether the void gift was theirs or not" {
  (waits_for_trustee, giver) = (each(false, true), each(0, 2))
  with_server(() => void_beside_a_due_pledge(waits_for_trustee, (appeal, donors) => {
    give(appeal, roof_id, 777_700, donors[giver].id)
  }))
}

test "all that a donor sees is the same whoever's gift was voided, even after an earlier void" {
  set_time_limit(5m)
  two_worlds.run(
    with_server,
    worlds => void_beside_a_due_pledge(false, (appeal, donors) => {
      worlds.secretly_either(
        owner: donors[0].client,
        outsiders: [donors[1].client],
        () => give(appeal, roof_id, 777_700, donors[0].id),
        () => give(appeal, roof_id, 777_700, donors[2].id),
      )
    }),
    except: ["POST /appeals/:appeal/pledges"],
  )
}

test "a circle's entries don't change when a gift from one of its donors is voided" {
  with_server(() => {
    (appeal, ann, bo) = (add_library_and_roof(), add_donor("Ann"), add_donor("Bo"))
    _ = ann.pledge(appeal, roof_id, 5000, if_donor_gives(bo.id))
    _ = bo.pledge(appeal, roof_id, 3000, if_donor_gives(ann.id))
    _ = ann.agree(appeal, 1)
    _ = bo.agree(appeal, 2)
    due = bo.client.get("{appeal}/due")
    for at in 0..2 { expect due.json_at("items.{at}.in_circle") == "true" }

    _ = give(appeal, library_id, 777_700, ann.id)
    expect bo.client.get("{appeal}/due").body == due.body
    give_and_void_a_cent(appeal, library_id)
    expect bo.client.get("{appeal}/due").body == due.body
    expect void(appeal, 1).status() == 200
    expect bo.client.get("{appeal}/due").body == due.body
  })
}

// All that a donor is shown of an appeal, apart from times.
fn seen_by(client: TestClient, appeal: Str) -> List<Text> {
  ["funds", "gifts", "pledges", "due", "circles", "smallest-gifts"].map(list => {
    client.get("{appeal}/{list}").body
      .split(',')
      .filter(part => not part.contains("_at\":"))
      .join(",")
  })
}

// After a busy story, a gift is recorded and voided, beside an anonymous one. It's from the donor
// at `who`, or else anonymous. Returns what an outsider saw at each step, and who has given, as
// they'd count toward each pledge.
fn seen_around_void(seed: Int, who: Int?) -> (List<List<Text>>, List<List<Int>>) {
  var seen = List<List<Text>>(), counted = List<List<Int>>()
  with_server(() => {
    var story = Story()
    outsider = add_donor("Ed").client
    for turn in busy_turns(seed, 30, has_voids: true) { _ = story.carry_out(story.write_for(turn)) }

    (funds, secret_id) = (copy story.books.appeals[0].funds, story.books.gift_count + 1)
    secret = Gift { donor: who.map(at => story.donors[at].id), fund: funds[seed % 2], cents: 2 }
    moved = Gift { ..secret, fund: funds[1 - seed % 2] }
    actions: List<books.Action> = [
      :give(secret),
      :give(Gift { fund: funds[0], cents: 1 }),
      :void(secret_id + 1, none),
      :void(secret_id, moved),
      :void(secret_id + 2, none),
    ]

    for action in actions {
      before = story.books.appeals[0].due_ids()
      _ = story.carry_out(Write { appeal: 0, action })
      book = story.books.appeals[0]
      seen.push(seen_by(outsider, book.path))

      // A gift that comes just ahead of its donor's pledge does make them count.
      kept = book.due_ids().filter(id => before.has(id))
      counted += book.world.pledges.map(pledge => book.world.givers_for(kept, pledge))
    }
  })

  (seen, counted)
}

test "if a gift makes nobody count as having given, voiding it doesn't show whose it was" {
  set_time_limit(5m)
  var compared = 0
  for seed in 0..8 {
    (anonymous_seen, anonymous_counted) = seen_around_void(seed, none)
    for who in 0..4 {
      (seen, counted) = seen_around_void(seed, who)
      if counted != anonymous_counted { continue }
      expect seen == anonymous_seen
      compared += 1
    }
  }

  expect compared > 10
}
