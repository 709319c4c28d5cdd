import random
import ./model { SmallGift, SmallGifts, SmallPledges }
import ./reword
import ./rules { Gift }
import ./samples { library, pledge, roof }

fn ids_of(fallen: [Grounds]) -> List<Int> { fallen.map(each => each.pledge.id) }

test "pledges that only meet each other's conditions stay due only if both have agreed" {
  is_agreed = each(false, true)
  pledges = [
    pledge(1, library, :fund_reaches(library, 100), true),
    pledge(2, library, :fund_reaches(library, 100), is_agreed),
  ]

  recount = of(Appeal { pledges: copy pledges }, [true, true])
  expect recount.suspended == if is_agreed { [] } else { [11, 12] }
  expect recount.due == [is_agreed, is_agreed] and recount.released.is_empty()
}

test "what a replacement releases starts at round 1, and counts the pledges that stay due" {
  var appeal = Appeal {
    pledges: [
      pledge(1, library, :fund_reaches(library, 50)),
      pledge(2, roof, :fund_reaches(library, 300)),
    ],
  }

  appeal.record(Gift { fund: library, cents: 200 })
  [released] = of(appeal, [true, false]).released else panic("one")
  expect released.round == 1 and released.reason == :fund_has(library, 300, 300)
}

test "a pledge that stays due through a new release doesn't count toward that" {
  var appeal = Appeal {
    pledges: [
      pledge(1, roof, :fund_reaches(library, 100)),
      pledge(2, library, :fund_reaches(roof, 150)),
    ],
  }

  appeal.record(Gift { fund: roof, cents: 150 })
  recount = of(appeal, [true, false])
  expect recount.suspended.is_empty() and recount.due == [true, true]
  expect recount.released[0].reason == :fund_has(roof, 150, 150)
}

fn check_recount(
  pledges: SmallPledges,
  others: [SmallGift],
  wrong: SmallGift,
  replacement: SmallGift?,
) -> Recount {
  standing = if replacement is some(gift) { others + [gift] } else { copy others }
  (earlier, world) = (model.world_of(pledges, others + [wrong]), model.world_of(pledges, standing))
  (before, after) = (earlier.due(), world.due())

  appeal = model.appeal_of(pledges, standing)
  due = appeal.pledges.map(each => before.has(each.id))
  recount = of(appeal, due)
  expect recount.suspended == before.filter(id => not after.has(id))
  expect recount.due == appeal.pledges.map(each => after.has(each.id))
  expect ids_of(recount.released).sorted() == after.filter(id => not before.has(id))
  if replacement is none { expect recount.released.is_empty() }

  // No explanation counts anything but the gifts that stand and other pledges that are due.
  for each in recount.released {
    given = world.given_by_others(after, each.pledge)
    expect each.helpers.first.all(helper => after.has(helper.id))
    expect match each.reason {
      :fund_has(fund, goal, cents) =>
        goal <= cents <= given.filter(gift => gift.fund == fund).sum(gift => Int(gift.cents))
      :trustees_gave(_, givers) => givers.first.all(who => given.any(gift => gift.donor == who))
      :donor_gave(who) => given.any(gift => gift.donor == who)
    }
  }

  // Just those whose conditions lost something are reworded, with all that now counts for them.
  reworded = reword.of(appeal, due, recount.due, wrong.gift())
  expect reworded.map(each => each.pledge.id) == before.filter(
    id => after.has(id) and earlier.has_lost(world.pledge(id), wrong.gift(), world)
  )
  for each in reworded {
    given = world.given_by_others(after, each.pledge)
    expect match each.reason {
      :fund_has(fund, _, cents) =>
        cents == given.filter(gift => gift.fund == fund).sum(gift => Int(gift.cents))
      :trustees_gave(_, givers) => givers.first == world.givers_for(after, each.pledge)
      :donor_gave(who) => [who] == world.givers_for(after, each.pledge)
    }
  }

  recount
}

test "a recount agrees with the model" (
  pledges: SmallPledges,
  others: SmallGifts,
  wrong: SmallGift,
  replacement: SmallGift?,
) {
  _ = check_recount(pledges, others, wrong, replacement)
}

test "recounts of crowded appeals agree with the model, and some suspend, keep and release at once" {
  set_time_limit(120s)
  var rng = random.new(1), mixed = 0
  for seed in 0..1000 {
    gifts = List.filled_by(3, _ => SmallGift {
      donor: rng.below(4),
      fund: rng.below(2),
      cents: 1 + rng.below(4),
    })

    recount = check_recount(model.crowded(seed), gifts[2..], gifts[0], gifts[1])
    kept = recount.due.count(is_due => is_due) - recount.released.size
    if recount.suspended.size * kept * recount.released.size > 0 { mixed += 1 }
  }

  expect mixed > 0
}
