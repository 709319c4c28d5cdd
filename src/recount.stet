// Works out afresh what's due once a gift has been voided. It starts from nothing, since pledges
// that the gift released may now be all that meets each other's conditions.
part proofs/recount

import ./cascade { Round, due_after, is_cascade }
import ./grounds { Grounds }
import ./order { State }
import ./rules { Appeal, Pledge, has, is_settled }

// `due` is all that's now due. `suspended` has ids, in the appeal's order.
pub data Recount { due: List<Bool>, suspended: List<Int>, released: List<Grounds> }

spec fn none_due(appeal: Appeal) -> [Bool] { appeal.pledges.map(_ => false) }

// Whether these rounds follow the appeal's gifts to the end, as if they had only now been recorded.
// order.stet shows that recording them at any other times would have made the same pledges due.
spec fn is_from_scratch(appeal: Appeal, rounds: [Round]) -> Bool {
  is_cascade(appeal, none_due(appeal), rounds)
    and is_settled(appeal, due_after(none_due(appeal), rounds))
}

// Whether following the appeal to the end from these pledges ends where it would from nothing.
spec fn is_head_start(appeal: Appeal, due: [Bool]) -> Bool {
  every later: List<Round> {
    every at_once: List<Round> {
      if is_cascade(appeal, due, later)
          and is_settled(appeal, due_after(due, later))
          and is_from_scratch(appeal, at_once) {
        due_after(due, later) == due_after(none_due(appeal), at_once)
      }
    }
  }
}

spec fn explains(fallen: [Grounds], pledge: Pledge) -> Bool {
  any each in fallen { each.pledge == pledge }
}

// Whether this says just how to get from one set of due pledges to the other.
spec fn Recount.leads(self, appeal: Appeal, before: [Bool], after: [Bool]) -> Bool {
  @due == after and every at, pledge in appeal.pledges {
    @suspended.has(pledge.id) == (has(before, at) and not has(after, at))
      and explains(@released, pledge) == (not has(before, at) and has(after, at))
  }
}

// `appeal` has the gifts that now stand, and `due` is what was due before.
pub fn of(appeal: Appeal, due: [Bool]) -> Recount {
  // What's due afterward is exactly what those gifts would have made due by themselves.
  claim every rounds: List<Round> {
    if (State { appeal, due }).is_valid() and is_from_scratch(appeal, rounds) {
      result.leads(appeal, due, due_after(none_due(appeal), rounds))
    }
  }

  // Nobody is asked for anything but what they promised.
  claim every each in result.released { appeal.pledges.has(each.pledge) }

  // The pledges that were due go first. So what a replacement releases counts those that stand
  // without it, and has the rounds and the figures that any other gift would give it.
  kept = due_by_themselves(appeal, due)
  later = cascade.follow(appeal, kept)
  fallen = grounds.of_cascade(appeal, kept, later)
  proof if (State { appeal, due }).is_valid() { explains_just(appeal, kept, later, fallen) }

  compare(appeal, due, with_rounds(kept, later), fallen)
}

// Those of the `due` pledges that would fall due again if the appeal had no others.
fn due_by_themselves(appeal: Appeal, due: [Bool]) -> List<Bool> {
  claim result.size == due.size
  claim rules.is_subset(result, due)
  claim if (State { appeal, due }).is_valid() { is_head_start(appeal, result) }

  positions = positions_of(due)
  owed = Appeal { ..copy appeal, pledges: positions.map(at => appeal.pledges[at]) }
  nothing = positions.map(_ => false)
  rounds = cascade.follow(owed, nothing)

  var kept = due.map(_ => false)
  for place, is_due in with_rounds(nothing, rounds) { kept[positions[place]] = is_due }
  proof if (State { appeal, due }).is_valid() {
    some_may_go_first(owed, rounds, State { appeal, due: kept }, positions)
  }

  kept
}

fn positions_of(flags: [Bool]) -> List<Int> {
  claim rules.is_ascending(result)
  claim every at: Int { result.has(at) == has(flags, at) }

  var positions = List<Int>()
  for at, is_set in flags {
    if is_set { positions.push(at) }
  }

  positions
}

fn with_rounds(due: [Bool], rounds: [Round]) -> List<Bool> {
  claim result == due_after(due, rounds)

  var after = copy due
  for round in rounds {
    for at in round.pledges { after[at] = true }
  }

  after
}

// `fallen` explains all that has become due, and may explain some that stay due.
fn compare(appeal: Appeal, before: [Bool], after: [Bool], fallen: [Grounds]) -> Recount {
  claim if (State { appeal, due: before }).is_valid()
      and (every each in fallen { appeal.pledges.get(each.at) == some(each.pledge) })
      and (every at, pledge in appeal.pledges {
        if not has(before, at) { has(after, at) == explains(fallen, pledge) }
      }) {
    result.leads(appeal, before, after)
  }

  claim every each in result.released { fallen.has(each) }

  Recount {
    due: copy after,
    suspended: positions_of(before).filter(at => not after[at]).map(at => appeal.pledges[at].id),
    released: fallen.filter(each => not before[each.at]),
  }
}
