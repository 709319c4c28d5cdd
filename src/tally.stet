// Running totals of an appeal's ordinary gifts and some of its pledges, so that testing a condition
// takes one lookup.
import ./rules { Appeal, Condition }

pub type Tally {
  pub readonly counted: List<Bool>,
  pledged_cents: Map<Int, Int>,  // by fund
  pledge_counts: Map<Int, Int>,  // by donor
  giving_trustees: Int,
}

pub fn Tally.new(appeal: Appeal, counted: [Bool]) -> Tally {
  require counted.size == appeal.pledges.size

  var tally = Tally {
    counted: List.filled(counted.size, false),
    pledged_cents: Map(),
    pledge_counts: Map(),
    giving_trustees: appeal.trustees.keys().count(trustee => appeal.givers.has(trustee)),
  }

  for at, is_counted in counted { tally.set(appeal, at, is_counted) }
  tally
}

// Counts the pledge at this position, or stops counting it.
pub fn Tally.set(edit self, appeal: Appeal, at: Int, is_counted: Bool) {
  if @counted[at] == is_counted { return }
  pledge = appeal.pledges[at]
  had_given = @has_given(appeal, pledge.donor)
  sign = if is_counted { 1 } else { -1 }

  @counted[at] = is_counted
  @pledged_cents.get_or_insert(pledge.fund, 0) += sign * pledge.cents
  @pledge_counts.get_or_insert(pledge.donor, 0) += sign
  if appeal.trustees.has(pledge.donor) and @has_given(appeal, pledge.donor) != had_given {
    @giving_trustees += sign
  }
}

pub fn Tally.raised(self, appeal: Appeal, fund: Int) -> Int {
  appeal.gift_cents(fund) + (@pledged_cents.get(fund) else 0)
}

pub fn Tally.has_given(self, appeal: Appeal, donor: Int) -> Bool {
  appeal.givers.has(donor) or (@pledge_counts.get(donor) else 0) > 0
}

pub fn Tally.meets(self, appeal: Appeal, condition: Condition) -> Bool {
  match condition {
    :fund_reaches(fund, cents) => @raised(appeal, fund) >= cents
    :trustees_give(count) => @giving_trustees >= count
    :donor_gives(donor) => @has_given(appeal, donor)
  }
}
