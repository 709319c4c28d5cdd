// Compares the whole server with the model, in generated and drawn stories.
import keys
import random
import server/scenarios
import ../model { SmallGifts, SmallPledges }
import ../scene {
  Donor, add_appeal, add_donor, add_fund, admin, give, if_donor_gives, if_fund_reaches,
  if_trustees_give, with_server,
}
import ../story { Story, Turn, busy_turns, compare_saved, paying_turns }

with scenarios
with Keys, keys.KeyChecks = scene.test_keys()

// The model's donors and funds are numbered from 0, and the server's from 2 and 1.
fn enter(appeal: Str, donors: [Donor], small: model.SmallPledge) {
  condition = match small.wish {
    :reaches(fund, goal) => if_fund_reaches(fund + 1, goal)
    :trustees(count) => if_trustees_give(count)
    :gives(donor) => if_donor_gives(donors[donor].id)
  }

  id = donors[small.donor].pledge(appeal, small.fund + 1, small.cents, condition)
    .int_at("pledge.id")
  if small.is_agreed { expect donors[small.donor].agree(appeal, id).status() == 200 }
}

test "the server agrees with the model, wherever the gifts come among the pledges" (
  pledges: SmallPledges,
  gifts: SmallGifts,
  seed: u8,
) {
  set_time_limit(5m)
  with_server(() => {
    donors = ["Ann", "Bo", "Cy", "Di"].map(name => add_donor(name))

    // The admin never gives, and is a trustee so that a condition may ask for four.
    appeal = add_appeal(model.trustees.map(who => donors[who].id) + [1])
    for name in ["Library", "Roof"] { _ = add_fund(appeal, name) }

    var rng = random.new(seed), gifts_left = copy gifts, entered = 0
    rng.shuffle(edit gifts_left)
    while entered < pledges.size or not gifts_left.is_empty() {
      if rng.below(gifts_left.size + pledges.size - entered) < gifts_left.size {
        small = gifts_left.remove(0)
        expect give(appeal, small.fund + 1, small.cents, small.donor.map(who => donors[who].id))
            .status()
          == 201
      } else {
        enter(appeal, donors, pledges[entered])
        entered += 1
      }
    }

    world = model.world_of(pledges, gifts)
    due = admin().get("{appeal}/due")
    due_ids = List.filled_by(due.int_at("items.size"), at => due.int_at("items.{at}.pledge_id") - 1)
    expect due_ids.sorted() == world.due()
    expect admin().get("{appeal}/circles").int_at("items.size") == world.circles().size
  })
}

type Turns = List<Turn> where it.size <= 20

test "after each write to two appeals, its reply and every view agree with the model" (
  turns: Turns,
) {
  set_time_limit(5m)
  with_server(() => {
    var story = Story()
    for turn in turns { _ = story.play(turn) }
    for book in story.books.appeals { compare_saved(book) }
  })
}

test "long, busy stories agree with the model, through many kinds of release and refusal" {
  set_time_limit(5m)
  var seen = Set<Text>()
  for seed in 0..12 {
    with_server(() => {
      var story = Story()
      for turn in busy_turns(seed, 40) {
        seen.add("{story.play(turn).status}")
        if story.books.appeals[0].world.circles().size > 0 { seen.add("a circle listed") }
      }

      for book in story.books.appeals {
        compare_saved(book)
        for due in book.due {
          release = due.release.value
          seen.add(
            "{due.cause}: {if release.in_circle { "circle" } else if release.round > 1 { "set off" } else { "met" }}"
          )
        }
      }
    })
  }

  expect seen == Set.of<Text>([
    "200", "201", "204", "400", "403", "404", "409", "a circle listed",
    "gift: met", "gift: set off", "gift: circle", "pledge: met", "pledge: set off",
    "agreement: circle", "agreement: set off",
  ])
}

test "long stories with voids agree with the model, as pledges are suspended, restored and withdrawn" {
  set_time_limit(5m)
  var seen = Set<Text>()
  for seed in 0..12 {
    with_server(() => {
      var story = Story()
      for turn in busy_turns(seed, 40, has_voids: true) {
        outcome = story.play(turn)
        by = if turn.move is (:void(_, _) | :amend(_, _, _)) and outcome.status == 200 {
          "replacement"
        } else {
          "other write"
        }

        for each in outcome.released {
          seen.add("{if each.restored { "restored" } else { "released" }} by {by}")
        }

        for due in story.books.appeals[0].due { seen.add(due.status) }
        if turn.move is :amend(_, _, _) and outcome.status != 201 {
          seen.add("amended with {outcome.status}")
        }
      }
    })
  }

  expect seen == Set.of<Text>([
    "due",
    "suspended",
    "withdrawn",
    "released by replacement",
    "restored by replacement",
    "released by other write",
    "restored by other write",
    "amended with 200",
    "amended with 400",
  ])
}

test "long stories with payments agree with the model, as paid pledges are suspended and restored" {
  set_time_limit(5m)
  var seen = Set<Text>()
  for seed in 0..10 {
    with_server(() => {
      var story = Story()
      for turn in paying_turns(seed, 40) {
        before = copy story.books.appeals[0].due
        _ = story.play(turn)
        for at, was in before {
          now = story.books.appeals[0].due[at]
          if (was.is_marked or now.is_marked) and was.status != now.status {
            seen.add("{was.status} to {now.status}")
          } else if was.is_marked and not now.is_marked {
            seen.add("unmarked while {now.status}")
          } else if now.is_marked and not was.is_marked {
            seen.add("marked while {now.status}")
          }
        }
      }
    })
  }

  expect seen == Set.of<Text>([
    "due to paid",
    "paid to due",
    "paid to suspended",
    "suspended to paid",
    "marked while suspended",
    "unmarked while suspended",
  ])
}
