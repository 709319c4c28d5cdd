// Proves that what's due depends only on the gifts, pledges and agreements that an appeal ends up
// with, and not on the order that they came in, or on what was withdrawn along the way. None of
// this is built into the program.
part proofs/order

import ./cascade { Round, due_after, is_cascade }
import ./rules { Appeal, Pledge, has, is_met, is_settled, others_meet, stands, with_all }
import ./tally

// An appeal at one moment. It has every giver, where `ledger.load` skips those that nothing awaits.
pub spec data State { appeal: Appeal, due: List<Bool> }

pub spec fn State.is_valid(self) -> Bool {
  @due.size == @appeal.pledges.size and every i, pledge in @appeal.pledges {
    every j in 0..i { @appeal.pledges[j].id != pledge.id }
  }
}

// A pledge's position changes as others are withdrawn. It's -1 if the pledge isn't there.
pub spec fn State.place(self, pledge: Pledge) -> Int { @appeal.pledges.find(pledge) else -1 }

pub spec fn State.owes(self, pledge: Pledge) -> Bool { has(@due, @place(pledge)) }

// Whether each pledge that's due here is due in `other` too, unchanged.
pub spec fn State.owes_no_more_than(self, other: State) -> Bool {
  every at, pledge in @appeal.pledges {
    if has(@due, at) { other.owes(pledge) }
  }
}

// Whether `later` has the same trustees, and at least the same gifts.
pub spec fn keeps_gifts(earlier: Appeal, later: Appeal) -> Bool {
  identical(earlier.trustees, later.trustees)
    and (every fund: Int { earlier.gift_cents(fund) <= later.gift_cents(fund) })
    and every donor: Int {
      if earlier.givers.has(donor) { later.givers.has(donor) }
    }
}

// What a write may do. It can add gifts, and add, remove or change any pledges that aren't due.
pub spec fn may_follow(before: State, after: State) -> Bool {
  before.is_valid()
    and after.is_valid()
    and keeps_gifts(before.appeal, after.appeal)
    and before.owes_no_more_than(after)
    and after.owes_no_more_than(before)
}

// Each of the service's writes is one of those, apart from a void. That leaves the appeal as a new
// history would have (recount.of), so the lemmas below carry on from there.
pub proof fn every_write_may_follow(before: State, after: State) {
  spec pledges = before.appeal.pledges

  require before.is_valid(), keeps_gifts(before.appeal, after.appeal)

  claim if after.appeal.pledges == pledges and after.due == before.due { may_follow(before, after) }
  claim every new: Pledge {
    if after.appeal.pledges == pledges + [new]
        and after.due == before.due + [false]
        and (every pledge in pledges { pledge.id != new.id }) {
      may_follow(before, after)
    }
  }

  claim every at, _ in pledges {
    if not before.due[at]
        and after.appeal.pledges == pledges.without(at)
        and after.due == before.due.without(at) {
      may_follow(before, after)
    }
  }

  claim every at, pledge in pledges {
    if not before.due[at]
        and after.due == before.due
        and after.appeal.pledges
          == pledges.with_item_at(at, Pledge { ..pledge, is_agreed: not pledge.is_agreed }) {
      may_follow(before, after)
    }
  }
}

// The appeal as a write left it, and the rounds that then fell due.
pub spec data Step { written: State, rounds: List<Round> }

pub spec fn end_of(start: State, history: [Step]) -> State {
  last = history.last() else return start
  State { appeal: last.written.appeal, due: due_after(last.written.due, last.rounds) }
}

// `cascade.follow` claims that its result is a cascade, and so is a step with no rounds.
pub spec fn is_history(start: State, history: [Step]) -> Bool {
  last = history.last() else return start.is_valid()
  earlier = history[..history.size - 1]
  is_history(start, earlier)
    and may_follow(end_of(start, earlier), last.written)
    and is_cascade(last.written.appeal, last.written.due, last.rounds)
}

// The pledges may be listed in another order.
pub spec fn have_same_promises(one: Appeal, other: Appeal) -> Bool {
  keeps_gifts(one, other)
    and keeps_gifts(other, one)
    and (every pledge in one.pledges { other.pledges.has(pledge) })
    and every pledge in other.pledges { one.pledges.has(pledge) }
}

// Two histories that arrive at the same gifts, pledges and agreements have made the same pledges
// due. Each has to leave the appeal settled, as `cascade.follow` claims to, and as the last two
// lemmas here show of the writes that don't call it.
pub proof fn order_is_ignored(start: State, one: [Step], other: [Step]) {
  spec first = end_of(start, one)
  spec second = end_of(start, other)

  require is_history(start, one), is_settled(first.appeal, first.due)
  require is_history(start, other), is_settled(second.appeal, second.due)
  require have_same_promises(first.appeal, second.appeal)

  claim every pledge in first.appeal.pledges { first.owes(pledge) == second.owes(pledge) }

  // One keeps what was due at the start.
  only_grows(start, one)

  // So does the other.
  only_grows(start, other)

  // One's outcome is within the other's.
  history_stays_within(second, start, one)

  // And the other way around.
  history_stays_within(first, start, other)
}

pub spec fn State.is_fair(self) -> Bool {
  every at, is_due in @due {
    if is_due { others_meet(@appeal, @due, at) }
  }
}

// Whatever others go on to withdraw, no donor is left owing on a condition that isn't met.
pub proof fn nobody_is_left_owing(start: State, history: [Step]) {
  require start.is_fair(), is_history(start, history)
  claim end_of(start, history).is_fair()

  if history.last() is some(last) {
    earlier = history[..history.size - 1]
    nobody_is_left_owing(start, earlier)
    write_is_fair(end_of(start, earlier), last.written)
    cascade_is_fair(last.written, last.rounds)
  }
}

// `after` has some of the pledges, including all that are due.
pub proof fn withdrawing_unlocks_nothing(before: State, after: State) {
  require may_follow(before, after), keeps_gifts(after.appeal, before.appeal)
  require every pledge in after.appeal.pledges { before.appeal.pledges.has(pledge) }
  require is_settled(before.appeal, before.due)
  claim is_settled(after.appeal, after.due)

  prove every at, pledge in after.appeal.pledges {
    if is_met(after.appeal, after.due, pledge.condition) { after.due[at] }
  } by {
    is_placed(after, at)
  }

  prove every group: List<Int> {
    if rules.have_agreed(after.appeal, group) and stands(after.appeal, after.due, group) {
      group.is_empty()
    }
  } by {
    circle_stays_within(before, after, group)
    if group.size > 0 { is_placed(after, group[0]) }
  }
}

pub proof fn taking_back_unlocks_nothing(before: Appeal, after: Appeal, due: [Bool], at: Int) {
  require is_settled(before, due), 0 <= at < before.pledges.size
  require identical(after, Appeal { ..before, pledges: after.pledges })
  require after.pledges
    == before.pledges.with_item_at(at, Pledge { ..before.pledges[at], is_agreed: false })
  claim is_settled(after, due)

  prove every pledge in after.pledges {
    is_met(after, due, pledge.condition) == is_met(before, due, pledge.condition)
  }

  prove every group: List<Int> {
    if stands(after, due, group) { stands(before, due, group) }
  } by {
    prove every each in group { others_meet(before, with_all(due, group), each) } by {
      ignores_agreements(
        before,
        after,
        with_all(due, group).with_item_at(each, false),
        after.pledges[each].condition,
      )
    }
  }
}
