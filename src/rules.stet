// An appeal as plain values, and what its conditions mean. The spec functions here are slow and
// obvious, and the claims in other modules are written in their terms.
//
// A set of an appeal's pledges is a list of flags, with one for each of `Appeal.pledges`.

part proofs/rules

pub const max_cents = 100_000_000_000
pub type Cents = Int where 1 <= it <= max_cents

// Donors and funds go by their ids.
pub type Condition =
  | fund_reaches(fund: Int, cents: Cents)
  | trustees_give(count: Int)
  | donor_gives(donor: Int)

pub data Pledge {
  id: Int,
  donor: Int,
  fund: Int,
  cents: Cents,
  condition: Condition,
  is_agreed: Bool = false,  // Its donor has agreed to its release with a circle.
}

// What a condition watches. Pledges only affect each other through these.
pub type Gauge = fund(Int) | trustees | donor(Int)

pub fn Condition.gauge(self) -> Gauge {
  match self {
    :fund_reaches(fund, _) => :fund(fund)
    :trustees_give(_) => :trustees
    :donor_gives(donor) => :donor(donor)
  }
}

// An anonymous gift has no donor.
pub data Gift { donor: Int? = none, fund: Int, cents: Cents }

// Conditions see ordinary gifts only through `cents_by_fund` and `givers`.
pub data Appeal {
  trustees: Set<Int> = Set(),
  pledges: List<Pledge> = [],
  cents_by_fund: Map<Int, Int> = Map(),
  givers: Set<Int> = Set(),
}

pub fn Appeal.gift_cents(self, fund: Int) -> Int { @cents_by_fund.get(fund) else 0 }

pub fn Appeal.record(edit self, gift: Gift) {
  claim follows_gift(old self, gift, self)

  @cents_by_fund[gift.fund] = @gift_cents(gift.fund) + gift.cents
  if gift.donor is some(donor) { @givers.add(donor) }
}

pub fn Appeal.with_gift(take self, gift: Gift) -> Appeal {
  claim follows_gift(old self, gift, result)

  @record(gift)
  self
}

pub spec fn has(set: [Bool], at: Int) -> Bool { 0 <= at < set.size and set[at] }

// What a fund has from ordinary gifts and the `counted` pledges.
pub spec fn raised(appeal: Appeal, counted: [Bool], fund: Int) -> Int {
  appeal.gift_cents(fund)
    + range_list(0, appeal.pledges.size).sum(at => share(appeal, counted, fund, at))
}

pub spec fn share(appeal: Appeal, counted: [Bool], fund: Int, at: Int) -> Int {
  pledge = appeal.pledges.get(at) else return 0
  if has(counted, at) and pledge.fund == fund { pledge.cents } else { 0 }
}

pub spec fn has_given(appeal: Appeal, counted: [Bool], donor: Int) -> Bool {
  appeal.givers.has(donor)
    or any at in 0..appeal.pledges.size { has(counted, at) and appeal.pledges[at].donor == donor }
}

pub spec fn trustees_giving(appeal: Appeal, counted: [Bool]) -> Int {
  appeal.trustees.keys().count(trustee => has_given(appeal, counted, trustee))
}

// Whether ordinary gifts and the `counted` pledges meet a condition.
pub spec fn is_met(appeal: Appeal, counted: [Bool], condition: Condition) -> Bool {
  match condition {
    :fund_reaches(fund, cents) => raised(appeal, counted, fund) >= cents
    :trustees_give(count) => trustees_giving(appeal, counted) >= count
    :donor_gives(donor) => has_given(appeal, counted, donor)
  }
}

pub spec fn is_subset(small: [Bool], large: [Bool]) -> Bool {
  small.size == large.size and every at in 0..small.size {
    if small[at] { large[at] }
  }
}

// A set with the pledges at these positions added.
pub spec fn with_all(set: [Bool], positions: [Int]) -> [Bool] {
  claim result.size == set.size
  claim every at in 0..set.size { result[at] == (set[at] or positions.has(at)) }

  range_list(0, set.size).map(at => has(set, at) or positions.has(at))
}

pub spec fn is_ascending(positions: [Int]) -> Bool {
  every i in 0..positions.size {
    every j in 0..i { positions[j] < positions[i] }
  }
}

pub spec fn is_waiting(appeal: Appeal, due: [Bool], at: Int) -> Bool {
  0 <= at < appeal.pledges.size and at < due.size and not due[at]
}

// Whether a pledge's condition is met by the `counted` pledges other than itself.
pub spec fn others_meet(appeal: Appeal, counted: [Bool], at: Int) -> Bool {
  0 <= at < appeal.pledges.size
    and at < counted.size
    and is_met(appeal, counted.with_item_at(at, false), appeal.pledges[at].condition)
}

// Whether another pledge would bring a condition any closer than the `counted` ones do.
pub spec fn brings_closer(
  appeal: Appeal,
  counted: [Bool],
  other: Int,
  condition: Condition,
) -> Bool {
  pledge = appeal.pledges.get(other) else return false
  is_new_giver = not has_given(appeal, counted, pledge.donor)
  match condition {
    :fund_reaches(fund, _) => pledge.fund == fund
    :trustees_give(_) => is_new_giver and appeal.trustees.has(pledge.donor)
    :donor_gives(donor) => is_new_giver and pledge.donor == donor
  }
}

pub spec fn waits_on(appeal: Appeal, due: [Bool], at: Int, other: Int) -> Bool {
  0 <= at < appeal.pledges.size
    and other != at
    and brings_closer(appeal, due, other, appeal.pledges[at].condition)
}

// A group of waiting pledges stands if each one's condition is met by what's been given and by the
// others in the group.
pub spec fn stands(appeal: Appeal, due: [Bool], group: [Int]) -> Bool {
  every at in group {
    is_waiting(appeal, due, at) and others_meet(appeal, with_all(due, group), at)
  }
}

// Whether `after` is `before` with this gift added, and nothing else changed.
pub spec fn follows_gift(before: Appeal, gift: Gift, after: Appeal) -> Bool {
  identical(before.pledges, after.pledges)
    and identical(before.trustees, after.trustees)
    and (every fund: Int {
      after.gift_cents(fund)
        == before.gift_cents(fund) + if fund == gift.fund { gift.cents } else { 0 }
    })
    and every donor: Int {
      after.givers.has(donor) == (before.givers.has(donor) or gift.donor == donor)
    }
}

// Whether `later` has the same pledges and trustees, and at least the same gifts.
pub spec fn has_grown(earlier: Appeal, later: Appeal) -> Bool {
  identical(earlier.pledges, later.pledges)
    and identical(earlier.trustees, later.trustees)
    and (every fund: Int { earlier.gift_cents(fund) <= later.gift_cents(fund) })
    and every donor: Int {
      if earlier.givers.has(donor) { later.givers.has(donor) }
    }
}

pub spec fn have_agreed(appeal: Appeal, group: [Int]) -> Bool {
  every at in group {
    0 <= at < appeal.pledges.size and appeal.pledges[at].is_agreed
  }
}

// Whether nothing more unlocks: no waiting pledge has its condition met, and no group stands whose
// donors have all agreed.
pub spec fn is_settled(appeal: Appeal, due: [Bool]) -> Bool {
  due.size == appeal.pledges.size
    and (every at, pledge in appeal.pledges {
      due[at] or not is_met(appeal, due, pledge.condition)
    })
    and every group: List<Int> {
      group.is_empty() or not (have_agreed(appeal, group) and stands(appeal, due, group))
    }
}
