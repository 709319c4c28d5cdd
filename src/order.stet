// Proves that the same gifts unlock the same pledges in whatever order they arrive. None of this is
// built into the program.
import ./cascade { Round, due_after, is_cascade, may_fall_due }
import ./rules { Appeal, has, has_grown, is_settled, is_subset, stands, with_all }

// An appeal as it stood after a gift arrived, and the rounds that then fell due.
pub spec data Step { appeal: Appeal, rounds: List<Round> }

pub spec fn due_at_end(due: [Bool], history: [Step]) -> [Bool] {
  claim is_subset(due, result)

  last = history.last() else return due
  due_after(due_at_end(due, history[..history.size - 1]), last.rounds)
}

// Whether each step had some of the gifts that the appeal has in the `end`, and was a cascade from
// what was due by then. `cascade.follow` claims that of its result.
pub spec fn leads_to(end: Appeal, due: [Bool], history: [Step]) -> Bool {
  last = history.last() else return true
  earlier = history[..history.size - 1]
  leads_to(end, due, earlier)
    and has_grown(last.appeal, end)
    and is_cascade(last.appeal, due_at_end(due, earlier), last.rounds)
}

// Two histories that arrive at the same gifts, and leave the appeal settled, as `cascade.follow`
// also claims to, have made the same pledges due.
pub proof fn order_is_ignored(end: Appeal, due: [Bool], one: [Step], other: [Step]) {
  require leads_to(end, due, one), is_settled(end, due_at_end(due, one))
  require leads_to(end, due, other), is_settled(end, due_at_end(due, other))
  claim due_at_end(due, one) == due_at_end(due, other)

  // One's outcome is within the other's.
  history_stays_within(end, due_at_end(due, other), due, one)

  // And the other way around.
  history_stays_within(end, due_at_end(due, one), due, other)
}

// Nothing outside a settled set can be the first to fall due.
proof fn history_stays_within(end: Appeal, settled: [Bool], due: [Bool], history: [Step]) {
  require is_settled(end, settled), is_subset(due, settled), leads_to(end, due, history)
  claim is_subset(due_at_end(due, history), settled)

  if history.last() is some(last) {
    earlier = history[..history.size - 1]
    history_stays_within(end, settled, due, earlier)
    cascade_stays_within(end, settled, last.appeal, due_at_end(due, earlier), last.rounds)
  }
}

proof fn cascade_stays_within(
  end: Appeal,
  settled: [Bool],
  appeal: Appeal,
  due: [Bool],
  rounds: [Round],
) {
  require is_settled(end, settled), is_subset(due, settled)
  require has_grown(appeal, end), is_cascade(appeal, due, rounds)
  claim is_subset(due_after(due, rounds), settled)

  if rounds.last() is some(last) {
    earlier = rounds[..rounds.size - 1]
    cascade_stays_within(end, settled, appeal, due, earlier)
    round_stays_within(end, settled, appeal, due_after(due, earlier), last)
  }
}

proof fn round_stays_within(
  end: Appeal,
  settled: [Bool],
  appeal: Appeal,
  due: [Bool],
  round: Round,
) {
  require is_settled(end, settled), is_subset(due, settled)
  require has_grown(appeal, end), may_fall_due(appeal, due, round)
  claim every at in round.pledges { has(settled, at) }

  if round.is_circle {
    // Any of the circle that were left out would stand, and have all agreed.
    left_out = round.pledges.filter(at => not has(settled, at))
    prove every at in left_out { rules.others_meet(end, with_all(settled, left_out), at) } by {
      rules.others_still_meet(
        appeal,
        with_all(due, round.pledges),
        end,
        with_all(settled, left_out),
        at,
      )
    }

    prove stands(end, settled, left_out) and rules.have_agreed(end, left_out)

    // But a settled appeal has no such group.
    prove left_out.is_empty()
  } else {
    prove every at in round.pledges { has(settled, at) } by {
      rules.stays_met(appeal, due, end, settled, appeal.pledges[at].condition)
    }
  }
}
