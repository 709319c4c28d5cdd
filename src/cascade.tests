import ./model { SmallGifts, SmallPledges }
import ./rules { Gift, Pledge }
import ./samples { library, pledge, roof }

fn from_scratch(appeal: Appeal) -> List<Round> { follow(appeal, appeal.pledges.map(_ => false)) }

fn fallen(rounds: [Round]) -> List<Int> { rounds.flat_map(round => copy round.pledges).sorted() }

test "a fund's target, three trustees and another donor each set a pledge off" {
  var appeal = Appeal {
    trustees: Set.of([1, 8, 9]),
    pledges: [
      pledge(1, roof, :fund_reaches(library, 1000)),
      pledge(2, roof, :trustees_give(3)),
      pledge(3, roof, :donor_gives(1)),
    ],
  }

  appeal.record(Gift { donor: 8, fund: library, cents: 500 })
  appeal.record(Gift { donor: 9, fund: library, cents: 499 })
  expect from_scratch(appeal).is_empty()

  appeal.record(Gift { fund: library, cents: 1 })
  expect from_scratch(appeal) == [Round { pledges: [0] }, Round { pledges: [1, 2] }]
}

test "a pledge doesn't count toward its own condition" {
  var appeal = Appeal {
    trustees: Set.of([2]),
    pledges: [
      pledge(1, library, :fund_reaches(library, 101)),
      pledge(2, roof, :trustees_give(1)),
      pledge(3, roof, :donor_gives(3)),
    ],
  }

  appeal.record(Gift { fund: library, cents: 100 })
  expect from_scratch(appeal).is_empty()
}

test "a trustee who gives twice is one trustee" {
  var appeal = Appeal {
    trustees: Set.of([1, 2]),
    pledges: [pledge(1, roof, :donor_gives(1)), pledge(3, roof, :trustees_give(2))],
  }

  appeal.record(Gift { donor: 1, fund: library, cents: 1 })
  expect fallen(from_scratch(appeal)) == [0]
}

fn agreed(take waiting: Pledge) -> Pledge { Pledge { ..waiting, is_agreed: true } }

test "a circle is released only when all of its donors agree" {
  var appeal = Appeal {
    pledges: [
      agreed(pledge(1, roof, :donor_gives(2))),
      agreed(pledge(2, roof, :donor_gives(3))),
      pledge(3, roof, :donor_gives(1)),
      pledge(4, library, :fund_reaches(roof, 300)),
    ],
  }

  expect from_scratch(appeal).is_empty()
  appeal.pledges[2].is_agreed = true
  expect from_scratch(appeal)
    == [Round { pledges: [0, 1, 2], is_circle: true }, Round { pledges: [3] }]
}

test "agreeing doesn't let a pledge count toward its own condition" {
  appeal = Appeal {
    trustees: Set.of([1, 2]),
    pledges: [
      agreed(pledge(1, roof, :trustees_give(2))),
      agreed(pledge(2, roof, :trustees_give(2))),
      agreed(pledge(3, library, :fund_reaches(library, 101))),
      agreed(pledge(4, library, :fund_reaches(library, 101))),
      agreed(pledge(5, roof, :donor_gives(5))),
    ],
  }

  expect from_scratch(appeal).is_empty()
}

test "a donor who holds out doesn't block a circle that stands without them" {
  waiting = [1, 2, 3].map(donor => pledge(donor, roof, :fund_reaches(roof, 100)))
  appeal = Appeal { pledges: [agreed(waiting[0]), agreed(waiting[1]), waiting[2]] }
  expect from_scratch(appeal)
    == [Round { pledges: [0, 1], is_circle: true }, Round { pledges: [2] }]
}

test "a cascade agrees with the model" (pledges: SmallPledges, gifts: SmallGifts) {
  expect fallen(from_scratch(model.appeal_of(pledges, gifts)))
    == model.world_of(pledges, gifts).due()
}

test "gifts that arrive one at a time unlock the same pledges, in either order" (
  pledges: SmallPledges,
  gifts: SmallGifts,
) {
  var appeal = model.appeal_of(pledges, []), due = fallen(from_scratch(appeal))
  for small in if each(false, true) { gifts.reversed() } else { copy gifts } {
    appeal.record(small.gift())
    due += fallen(follow(appeal, appeal.pledges.map(each => due.has(each.id))))
  }

  expect due.sorted() == model.world_of(pledges, gifts).due()
}
