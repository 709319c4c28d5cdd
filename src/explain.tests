import ./cascade
import ./model { SmallGift, SmallGifts, SmallPledges }
import ./rules { Appeal, Gift, Pledge }
import ./samples { library, pledge, roof }

data Explained { pledge: Pledge, explanation: Text }

fn explained(appeal: Appeal) -> List<Explained> {
  names = Names {
    donors: Map.of_pairs([(0, "Ann"), (1, "Bo"), (2, "Cy"), (3, "Di")]),
    funds: Map.of_pairs([(library, "Library"), (roof, "Roof")]),
  }

  due = appeal.pledges.map(_ => false)
  grounds.of_cascade(appeal, due, cascade.follow(appeal, due))
    .map(each => Explained { pledge: each.pledge, explanation: in_words(each, names) })
}

test "an explanation says what was met, and which pledges set it off" {
  var appeal = Appeal {
    trustees: Set.of([0, 3]),
    pledges: [
      pledge(0, roof, :fund_reaches(library, 100_000), cents: 50_000),
      pledge(1, roof, :trustees_give(2), cents: 50_000),
      pledge(2, roof, :donor_gives(1), cents: 50_000),
    ],
  }

  appeal.record(Gift { donor: 3, fund: library, cents: 100_005 })
  expect explained(appeal).map(each => copy each.explanation) == [
    "Ann's pledge of 500.00 to Roof falls due because it waited for Library to reach 1,000.00, and without it that fund has 1,000.05.",
    "Bo's pledge of 500.00 to Roof falls due because it waited for 2 trustees to give, and Ann and Di have. It was set off by Ann's pledge 10.",
    "Cy's pledge of 500.00 to Roof falls due because Bo has given. It was set off by Bo's pledge 11.",
  ]
}

test "a circle's explanation leaves the pledge itself out" {
  pledges = [0, 1, 2].map(donor => pledge(donor, roof, :fund_reaches(roof, 90_000), true, 50_000))
  expect explained(Appeal { pledges })[0].explanation
    == "Ann's pledge of 500.00 to Roof falls due because it waited for Roof to reach 900.00, and without it that fund has 1,000.00. That counts Bo's pledge 11 and Cy's pledge 12, released with it once a circle's donors had all agreed."
}

expect listed(Few.of<Int>([1, 2, 3, 4, 5]), n => "{n}") == "1, 2, 3, 4 and 5"
expect listed(Few.of<Int>([1, 2, 3, 4, 5, 6, 7]), n => "{n}") == "1, 2, 3, 4, 5 and 2 more"

test "each pledge that falls due is explained once" (pledges: SmallPledges, gifts: SmallGifts) {
  expect explained(model.appeal_of(pledges, gifts)).map(each => each.pledge.id).sorted()
    == model.world_of(pledges, gifts).due()
}

test "each pledge of a crowded appeal is explained without naming itself" {
  set_time_limit(120s)
  for seed in 0..1000 {
    for each in explained(model.appeal_of(model.crowded(seed), [
      SmallGift { donor: 0, fund: 0, cents: 2 },
    ])) {
      expect not each.explanation.contains("'s pledge {each.pledge.id}")
    }
  }
}
