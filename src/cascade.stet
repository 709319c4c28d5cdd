// Follows pledges as they set one another off, until nothing more unlocks.
part proofs/cascade

import ./groups
import ./rules {
  Appeal, have_agreed, is_ascending, is_met, is_settled, is_subset, is_waiting, stands, with_all,
}
import ./tally { Tally }

// Pledges that fall due at the same step, by their positions in the appeal. Those of a circle count
// toward each other's conditions. Others rest only on what came before.
pub data Round { pledges: List<Int>, is_circle: Bool = false }

// Whether these pledges may fall due next. Each is still waiting, so it isn't among those that are
// counted as `due`, and each is listed once.
pub spec fn may_fall_due(appeal: Appeal, due: [Bool], round: Round) -> Bool {
  round.pledges.size > 0
    and is_ascending(round.pledges)
    and (every at in round.pledges { is_waiting(appeal, due, at) })
    and if round.is_circle {
      have_agreed(appeal, round.pledges) and stands(appeal, due, round.pledges)
    } else {
      every at in round.pledges { is_met(appeal, due, appeal.pledges[at].condition) }
    }
}

pub spec fn due_after(due: [Bool], rounds: [Round]) -> [Bool] {
  claim is_subset(due, result)

  last = rounds.last() else return due
  with_all(due_after(due, rounds[..rounds.size - 1]), last.pledges)
}

// All the pledges of these rounds, in the order that they fall due.
pub spec fn positions(rounds: [Round]) -> [Int] {
  last = rounds.last() else return []
  positions(rounds[..rounds.size - 1]) + last.pledges
}

// Whether each round may fall due after those before it.
pub spec fn is_cascade(appeal: Appeal, due: [Bool], rounds: [Round]) -> Bool {
  last = rounds.last() else return true
  earlier = rounds[..rounds.size - 1]
  is_cascade(appeal, due, earlier) and may_fall_due(appeal, due_after(due, earlier), last)
}

// Whether the round takes every pledge whose condition is met, and is a circle only if there's
// none.
pub spec fn leaves_none_met(appeal: Appeal, due: [Bool], round: Round) -> Bool {
  every at, pledge in appeal.pledges {
    if is_waiting(appeal, due, at) and is_met(appeal, due, pledge.condition) {
      round.pledges.has(at) and not round.is_circle
    }
  }
}

// Whether each pledge falls due in the first round that it can by itself, or else with a circle.
pub spec fn is_prompt(appeal: Appeal, due: [Bool], rounds: [Round]) -> Bool {
  last = rounds.last() else return true
  earlier = rounds[..rounds.size - 1]
  is_prompt(appeal, due, earlier) and leaves_none_met(appeal, due_after(due, earlier), last)
}

// Returns what falls due, beyond the pledges that are `due` already.
pub fn follow(appeal: Appeal, due: [Bool]) -> List<Round> {
  claim is_cascade(appeal, due, result) and is_prompt(appeal, due, result)
  claim is_settled(appeal, due_after(due, result))

  // No donor ends up owing while all that others owe or have given falls short of their condition.
  claim every round in result {
    every at in round.pledges { rules.others_meet(appeal, due_after(due, result), at) }
  }

  // No donor is asked twice for one pledge.
  claim every i, round in result {
    every at in round.pledges {
      is_waiting(appeal, due, at) and every j in 0..i { not result[j].pledges.has(at) }
    }
  }

  // Listed one after another, they're just the pledges that have become due, with none repeated.
  claim every at: Int {
    positions(result).count_of(at)
      == Int(rules.has(due_after(due, result), at) and not rules.has(due, at))
  }

  var tally = Tally(appeal, due), rounds = List<Round>()
  while next_round(appeal, tally) is some(round) {
    invariant tally.is_of(appeal) and tally.counted == due_after(due, rounds)

    tally.add_all(appeal, round.pledges)
    rounds.push(round)
  }

  proof nobody_is_wronged(appeal, due, rounds)
  proof each_is_listed_once(appeal, due, rounds)
  rounds
}

// Whether `follow` would find nothing.
pub fn is_over(appeal: Appeal, due: [Bool]) -> Bool {
  claim result == is_settled(appeal, due)

  next_round(appeal, Tally(appeal, due)) is none
}

// A pledge whose condition is met outright goes first, so a circle is only called on when needed.
fn next_round(appeal: Appeal, due: Tally) -> Round? {
  proved require due.is_of(appeal)
  claim if result is some(round) {
    may_fall_due(appeal, due.counted, round) and leaves_none_met(appeal, due.counted, round)
  }

  claim (result is none) == is_settled(appeal, due.counted)

  var ready = List<Int>(), agreed = List<Int>()
  for at, pledge in appeal.pledges {
    invariant is_ascending(ready) and is_ascending(agreed)
    invariant every each: Int {
      ready.has(each)
        == (each < at
          and is_waiting(appeal, due.counted, each)
          and is_met(appeal, due.counted, appeal.pledges[each].condition))
    }

    invariant every each: Int {
      agreed.has(each)
        == (each < at and is_waiting(appeal, due.counted, each) and appeal.pledges[each].is_agreed)
    }

    if due.counted[at] { continue }
    if due.meets(appeal, pledge.condition) { ready.push(at) }
    if pledge.is_agreed { agreed.push(at) }
  }

  if not ready.is_empty() { return Round { pledges: ready } }
  circle = groups.largest_standing(appeal, due, agreed)
  if circle.is_empty() { none } else { Round { pledges: circle, is_circle: true } }
}
