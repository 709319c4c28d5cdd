import random
import ./model { SmallGift, SmallGifts, SmallPledge, SmallPledges }

// A search runs for each circle of a cascade, so a gift can only be recorded in time if a search
// makes a fixed number of passes. Returns how many pledges were dropped by following the others.
fn expect_one_pass_is_enough(appeal: Appeal) -> Int {
  candidates = appeal.pledges.map(pledge => pledge.id)
  due = candidates.map(_ => false)
  hoped = Tally(appeal, candidates.map(_ => true))
  var search = Search { appeal, due, candidates, hoped }
  var watchers = watchers_among(appeal, candidates)
  dropped = search.drop_each_unmet()
  search.drop_dependents(edit watchers, dropped)
  expect search.drop_each_unmet().is_empty()
  search.hoped.counted.count(is_hoped => not is_hoped) - dropped.size
}

test "a search's second pass finds nothing to drop" (pledges: SmallPledges, gifts: SmallGifts) {
  _ = expect_one_pass_is_enough(model.appeal_of(pledges, gifts))
}

test "nor does it in crowded appeals, in which many pledges ask for the same" {
  set_time_limit(120s)
  var followed = 0
  for seed in 0..10_000 {
    var rng = random.new(u64(seed))
    pledges = model.crowded(seed).map(pledge => {
      if rng.below(3) > 0 { return pledge }
      SmallPledge { ..pledge, wish: :trustees(1 + rng.below(3)) }
    })

    gifts = List.filled(rng.below(2), SmallGift { donor: rng.below(4), fund: 0, cents: 1 })
    followed += expect_one_pass_is_enough(model.appeal_of(pledges, gifts))
  }

  expect followed >= 3000
}
