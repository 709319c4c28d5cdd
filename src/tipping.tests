import ./model { SmallGifts, SmallPledges, Where, Who, World }
import ./rules { Condition, Pledge }

fn two_pledges(condition: Condition, is_agreed: Bool = false) -> Appeal {
  Appeal {
    trustees: Set.of([7]),
    pledges: [1, 2].map(id => Pledge { id, donor: id, fund: 1, cents: 100, condition, is_agreed }),
  }
}

test "a circle that has agreed needs less than either of its pledges" {
  expect smallest_gift(two_pledges(:fund_reaches(1, 500)), [false, false], 1, none) == 500
  expect smallest_gift(two_pledges(:fund_reaches(1, 500), true), [false, false], 1, none) == 400
}

test "one cent is enough from a trustee, and nothing is from anyone else" {
  expect smallest_gift(two_pledges(:trustees_give(1)), [false, false], 1, 7) == 1
  expect smallest_gift(two_pledges(:trustees_give(1)), [false, false], 1, none) is none
}

test "the largest goal can be reached by one gift" {
  appeal = two_pledges(:fund_reaches(1, max_cents))
  expect smallest_gift(appeal, [false, false], 1, none) == max_cents
  expect smallest_gift(appeal, [false, false], 2, none) is none
}

test "the smallest gift agrees with the model" (
  pledges: SmallPledges,
  gifts: SmallGifts,
  fund: Where,
  donor: Who?,
) {
  (appeal, world) = (model.appeal_of(pledges, gifts), model.world_of(pledges, gifts))
  due = world.due()

  var expected: Int? = none
  for cents in 1..=model.largest_goal {
    after = World { ..copy world, gifts: world.gifts + [Gift { donor, fund, cents }] }
    if after.due() != due {
      expected = cents
      break
    }
  }

  expect smallest_gift(appeal, appeal.pledges.map(each => due.has(each.id)), fund, donor)
    == expected
}
