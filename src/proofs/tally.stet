part of tally

// Counting one more pledge, or one fewer, moves each total by just that pledge's share.
proof fn stays_right(appeal: Appeal, before: Tally, after: Tally, at: Int) {
  spec pledge = appeal.pledges[at]
  spec sign = if before.counted[at] { -1 } else { 1 }

  require before.is_of(appeal), 0 <= at < appeal.pledges.size
  require after.counted == before.counted.with_item_at(at, not before.counted[at])
  require every fund: Int {
    (after.pledged_cents.get(fund) else 0)
      == (before.pledged_cents.get(fund) else 0)
        + if fund == pledge.fund { sign * pledge.cents } else { 0 }
  }

  require every donor: Int {
    (after.pledge_counts.get(donor) else 0)
      == (before.pledge_counts.get(donor) else 0) + if donor == pledge.donor { sign } else { 0 }
  }

  require after.giving_trustees
    == before.giving_trustees
      + if appeal.trustees.has(pledge.donor)
          and after.has_given(appeal, pledge.donor) != before.has_given(appeal, pledge.donor) {
            sign
          } else {
            0
          }

  claim after.is_of(appeal)

  prove every fund: Int {
    appeal.gift_cents(fund) + (after.pledged_cents.get(fund) else 0)
      == rules.raised(appeal, after.counted, fund)
  } by {
    raised_moves(appeal, before.counted, at, fund)
  }

  prove every donor: Int {
    (after.pledge_counts.get(donor) else 0) == pledge_count(appeal, after.counted, donor)
  } by {
    count_moves(appeal, before.counted, at, donor)
  }

  count_shows_giving(appeal, after.counted, pledge.donor)
  trustees_move(appeal, before.counted, at)
}

pub proof fn raised_moves(appeal: Appeal, counted: [Bool], at: Int, fund: Int) {
  require counted.size == appeal.pledges.size, 0 <= at < counted.size
  claim rules.raised(appeal, counted.with_item_at(at, not counted[at]), fund)
    == rules.raised(appeal, counted, fund)
      + if appeal.pledges[at].fund != fund {
        0
      } else if counted[at] {
        -appeal.pledges[at].cents
      } else {
        appeal.pledges[at].cents
      }

  flipped = counted.with_item_at(at, not counted[at])
  sum_differs_at(
    range_list(0, counted.size),
    at,
    i => rules.share(appeal, counted, fund, i),
    i => rules.share(appeal, flipped, fund, i),
  )
}

proof fn count_moves(appeal: Appeal, counted: [Bool], at: Int, donor: Int) {
  require counted.size == appeal.pledges.size, 0 <= at < counted.size
  claim pledge_count(appeal, counted.with_item_at(at, not counted[at]), donor)
    == pledge_count(appeal, counted, donor)
      + if appeal.pledges[at].donor != donor { 0 } else if counted[at] { -1 } else { 1 }

  flipped = counted.with_item_at(at, not counted[at])
  count_differs_at(
    range_list(0, counted.size),
    at,
    i => has(counted, i) and appeal.pledges[i].donor == donor,
    i => has(flipped, i) and appeal.pledges[i].donor == donor,
  )
}

proof fn count_shows_giving(appeal: Appeal, counted: [Bool], donor: Int) {
  claim rules.has_given(appeal, counted, donor)
    == (appeal.givers.has(donor) or pledge_count(appeal, counted, donor) > 0)
}

proof fn trustees_move(appeal: Appeal, counted: [Bool], at: Int) {
  spec flipped = counted.with_item_at(at, not counted[at])
  spec donor = appeal.pledges[at].donor

  require counted.size == appeal.pledges.size, 0 <= at < counted.size

  claim rules.trustees_giving(appeal, flipped)
    == rules.trustees_giving(appeal, counted)
      + if appeal.trustees.has(donor) {
        Int(rules.has_given(appeal, flipped, donor)) - Int(rules.has_given(appeal, counted, donor))
      } else {
        0
      }
}
