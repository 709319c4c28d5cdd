part of order

// ## Carrying a condition from one appeal to another

pub proof fn is_placed(state: State, at: Int) {
  require state.is_valid(), 0 <= at < state.due.size
  claim state.place(state.appeal.pledges[at]) == at
}

// The due pledges are matched off, one at a time, with the same ones in the other appeal.
proof fn pledged_is_carried(from: State, to: State, fund: Int, count: Int) {
  require from.is_valid(), to.is_valid(), from.owes_no_more_than(to), 0 <= count <= from.due.size
  require every at in count..from.due.size { not from.due[at] }
  claim rules.raised(from.appeal, from.due, fund) - from.appeal.gift_cents(fund)
    <= rules.raised(to.appeal, to.due, fund) - to.appeal.gift_cents(fund)
  decreases count

  if count > 0 {
    at = count - 1
    if from.due[at] {
      place = to.place(from.appeal.pledges[at])
      pledged_is_carried(from.without(at), to.without(place), fund, at)
      tally.raised_moves(from.appeal, from.due, at, fund)
      tally.raised_moves(to.appeal, to.due, place, fund)
    } else {
      pledged_is_carried(from, to, fund, at)
    }
  }
}

// The same appeal, in which one pledge isn't counted.
spec fn State.without(self, at: Int) -> State {
  if 0 <= at < @due.size { State { ..self, due: @due.with_item_at(at, false) } } else { self }
}

proof fn met_is_carried(from: State, to: State, condition: rules.Condition) {
  require from.is_valid(),
    to.is_valid(),
    from.owes_no_more_than(to),
    keeps_gifts(from.appeal, to.appeal)
  require is_met(from.appeal, from.due, condition)
  claim is_met(to.appeal, to.due, condition)

  prove every donor: Int {
    if rules.has_given(from.appeal, from.due, donor) { rules.has_given(to.appeal, to.due, donor) }
  }

  if condition is :fund_reaches(fund, _) { pledged_is_carried(from, to, fund, from.due.size) }
}

proof fn others_are_carried(from: State, to: State, at: Int) {
  require from.is_valid(),
    to.is_valid(),
    from.owes_no_more_than(to),
    keeps_gifts(from.appeal, to.appeal)
  require has(from.due, at), others_meet(from.appeal, from.due, at)
  claim others_meet(to.appeal, to.due, to.place(from.appeal.pledges[at]))

  pledge = from.appeal.pledges[at]
  met_is_carried(from.without(at), to.without(to.place(pledge)), pledge.condition)
}

proof fn ignores_agreements(
  one: Appeal,
  other: Appeal,
  counted: [Bool],
  condition: rules.Condition,
) {
  require identical(other, Appeal { ..one, pledges: other.pledges }),
    one.pledges.size == other.pledges.size
  require every at, pledge in one.pledges {
    (pledge.donor, pledge.fund, pledge.cents)
      == (other.pledges[at].donor, other.pledges[at].fund, other.pledges[at].cents)
  }

  claim is_met(one, counted, condition) == is_met(other, counted, condition)
}

// ## Nothing outside a settled appeal's due pledges can be the first to fall due

// Whether `end` is settled, and has at least these gifts and these due pledges.
spec fn State.is_within(self, end: State) -> Bool {
  @is_valid()
    and end.is_valid()
    and is_settled(end.appeal, end.due)
    and keeps_gifts(@appeal, end.appeal)
    and @owes_no_more_than(end)
}

// Whether each pledge that's due here is in `end`, due or not.
spec fn State.owes_only_from(self, end: State) -> Bool {
  every at, pledge in @appeal.pledges {
    if has(@due, at) { end.appeal.pledges.has(pledge) }
  }
}

proof fn circle_stays_within(end: State, state: State, group: [Int]) {
  require state.is_within(end),
    stands(state.appeal, state.due, group),
    rules.have_agreed(state.appeal, group)
  require every at in group { end.appeal.pledges.has(state.appeal.pledges[at]) }
  claim every at in group { end.owes(state.appeal.pledges[at]) }

  // Any of the circle that were left out would stand, and have all agreed.
  pledges = state.appeal.pledges
  left_out = range_list(0, end.due.size).filter(
    place => not has(end.due, place)
      and end.appeal.pledges.get(place) is some(pledge)
      and group.has(state.place(pledge))
  )
  hoped = State { ..state, due: with_all(state.due, group) }
  hoped_at_end = State { ..end, due: with_all(end.due, left_out) }
  prove every at in group {
    end.owes(pledges[at]) or left_out.has(end.place(pledges[at]))
  } by {
    is_placed(state, at)
  }

  prove hoped.owes_no_more_than(hoped_at_end)
  prove every place in left_out { others_meet(end.appeal, hoped_at_end.due, place) } by {
    others_are_carried(hoped, hoped_at_end, state.place(end.appeal.pledges[place]))
  }

  prove stands(end.appeal, end.due, left_out) and rules.have_agreed(end.appeal, left_out)

  // But a settled appeal has no such group.
  prove left_out.is_empty()
}

spec fn State.after(self, rounds: [Round]) -> State {
  State { ..self, due: due_after(@due, rounds) }
}

proof fn cascade_stays_within(end: State, state: State, rounds: [Round]) {
  require state.is_within(end),
    is_cascade(state.appeal, state.due, rounds),
    state.after(rounds).owes_only_from(end)
  claim state.after(rounds).is_within(end)

  if rounds.last() is some(last) {
    earlier = rounds[..rounds.size - 1]
    cascade_stays_within(end, state, earlier)
    if last.is_circle {
      circle_stays_within(end, state.after(earlier), last.pledges)
    } else {
      // A condition that's met here is met in the end, where no such pledge is left waiting.
      prove every at in last.pledges { end.owes(state.appeal.pledges[at]) } by {
        met_is_carried(state.after(earlier), end, state.appeal.pledges[at].condition)
      }
    }
  }
}

proof fn history_stays_within(end: State, start: State, history: [Step]) {
  require is_history(start, history),
    end.is_valid(),
    is_settled(end.appeal, end.due),
    start.owes_no_more_than(end)
  require keeps_gifts(end_of(start, history).appeal, end.appeal),
    end_of(start, history).owes_only_from(end)
  claim end_of(start, history).owes_no_more_than(end)

  if history.last() is some(last) {
    earlier = history[..history.size - 1]
    prove end_of(start, earlier).owes_only_from(end)
    history_stays_within(end, start, earlier)
    prove last.written.owes_no_more_than(end)
    cascade_stays_within(end, last.written, last.rounds)
  }
}

proof fn only_grows(start: State, history: [Step]) {
  require is_history(start, history)
  claim end_of(start, history).is_valid() and start.owes_no_more_than(end_of(start, history))

  if history.size > 0 { only_grows(start, history[..history.size - 1]) }
}

// ## A due pledge's condition stays met

proof fn write_is_fair(before: State, after: State) {
  require before.is_fair(), may_follow(before, after)
  claim after.is_fair()

  prove every at, is_due in after.due {
    if is_due { others_meet(after.appeal, after.due, at) }
  } by {
    others_are_carried(before, after, before.place(after.appeal.pledges[at]))
  }
}

proof fn cascade_is_fair(state: State, rounds: [Round]) {
  require state.is_valid(), state.is_fair(), is_cascade(state.appeal, state.due, rounds)
  claim state.after(rounds).is_fair()

  if rounds.last() is some(last) {
    earlier = rounds[..rounds.size - 1]
    (before, after) = (due_after(state.due, earlier), due_after(state.due, rounds))
    cascade_is_fair(state, earlier)
    prove every at in 0..before.size {
      if others_meet(state.appeal, before, at) { others_meet(state.appeal, after, at) }
    }

    prove every at in last.pledges { others_meet(state.appeal, after, at) }
  }
}
