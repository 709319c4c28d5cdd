// Running totals of an appeal's ordinary gifts and some of its pledges, so that testing a condition
// takes one lookup.
part proofs/tally

import ./rules { Appeal, Condition, Gauge, has }

pub type Tally {
  pub readonly counted: List<Bool>,
  pledged_cents: Map<Int, Int>,  // by fund
  pledge_counts: Map<Int, Int>,  // by donor
  giving_trustees: Int,
}

// Whether the totals are those of this appeal's gifts and counted pledges.
pub spec fn Tally.is_of(self, appeal: Appeal) -> Bool {
  @counted.size == appeal.pledges.size
    and (every fund: Int {
      appeal.gift_cents(fund) + (@pledged_cents.get(fund) else 0)
        == rules.raised(appeal, @counted, fund)
    })
    and (every donor: Int {
      (@pledge_counts.get(donor) else 0) == pledge_count(appeal, @counted, donor)
    })
    and @giving_trustees == rules.trustees_giving(appeal, @counted)
}

spec fn pledge_count(appeal: Appeal, counted: [Bool], donor: Int) -> Int {
  range_list(0, appeal.pledges.size)
    .count(at => has(counted, at) and appeal.pledges[at].donor == donor)
}

pub fn Tally.new(appeal: Appeal, counted: [Bool]) -> Tally {
  require counted.size == appeal.pledges.size
  claim result.is_of(appeal) and result.counted == counted

  var tally = Tally {
    counted: List.filled(counted.size, false),
    pledged_cents: Map(),
    pledge_counts: Map(),
    giving_trustees: appeal.trustees.keys().count(trustee => appeal.givers.has(trustee)),
  }

  for at, is_counted in counted { tally.set(appeal, at, is_counted) }
  tally
}

// Counts the pledge at this position, or stops counting it.
pub fn Tally.set(edit self, appeal: Appeal, at: Int, is_counted: Bool) {
  claim if (old self).is_of(appeal) { @is_of(appeal) }
  claim @counted == (old @counted).with_item_at(at, is_counted)

  if @counted[at] == is_counted { return }
  spec before = self
  pledge = appeal.pledges[at]
  had_given = @has_given(appeal, pledge.donor)
  sign = if is_counted { 1 } else { -1 }

  @counted[at] = is_counted
  @pledged_cents.get_or_insert(pledge.fund, 0) += sign * pledge.cents
  @pledge_counts.get_or_insert(pledge.donor, 0) += sign
  if appeal.trustees.has(pledge.donor) and @has_given(appeal, pledge.donor) != had_given {
    @giving_trustees += sign
  }

  proof if before.is_of(appeal) { stays_right(appeal, before, self, at) }
}

pub fn Tally.add_all(edit self, appeal: Appeal, positions: [Int]) {
  claim if (old self).is_of(appeal) { @is_of(appeal) }
  claim @counted == rules.with_all(old @counted, positions)

  for done, at in positions {
    invariant @counted == rules.with_all(old @counted, positions[..done])

    @set(appeal, at, true)
  }
}

pub fn Tally.raised(self, appeal: Appeal, fund: Int) -> Int {
  claim if @is_of(appeal) { result == rules.raised(appeal, @counted, fund) }

  appeal.gift_cents(fund) + (@pledged_cents.get(fund) else 0)
}

pub fn Tally.has_given(self, appeal: Appeal, donor: Int) -> Bool {
  claim if @is_of(appeal) { result == rules.has_given(appeal, @counted, donor) }

  appeal.givers.has(donor) or (@pledge_counts.get(donor) else 0) > 0
}

// A donor's gauge is the number of their pledges that are counted.
pub fn Tally.level(self, appeal: Appeal, gauge: Gauge) -> Int {
  match gauge {
    :fund(fund) => @raised(appeal, fund)
    :trustees => @giving_trustees
    :donor(donor) => @pledge_counts.get(donor) else 0
  }
}

pub fn Tally.meets(self, appeal: Appeal, condition: Condition) -> Bool {
  claim if @is_of(appeal) { result == rules.is_met(appeal, @counted, condition) }

  match condition {
    :fund_reaches(fund, cents) => @raised(appeal, fund) >= cents
    :trustees_give(count) => @giving_trustees >= count
    :donor_gives(donor) => @has_given(appeal, donor)
  }
}
