// Works out afresh what's due once a gift has been voided. It starts from nothing, since pledges
// that the gift released may now be all that meets each other's conditions.
part proofs/recount

import ./cascade { Round, due_after, is_cascade }
import ./grounds { Grounds }
import ./order { State }
import ./rules { Appeal, Pledge, has, is_settled }

// `due` is all that's now due. `suspended` has ids, in the appeal's order.
pub data Recount { due: List<Bool>, suspended: List<Int>, released: List<Grounds> }

spec fn none_due(appeal: Appeal) -> [Bool] { appeal.pledges.map(_ => false) }

// Whether these rounds follow the appeal's gifts to the end, as if they had only now been recorded.
// order.stet shows that recording them at any other times would have made the same pledges due.
spec fn is_from_scratch(appeal: Appeal, rounds: [Round]) -> Bool {
  is_cascade(appeal, none_due(appeal), rounds)
    and is_settled(appeal, due_after(none_due(appeal), rounds))
}

spec fn explains(fallen: [Grounds], pledge: Pledge) -> Bool {
  any each in fallen { each.pledge == pledge }
}

// Whether this says just how to get from one set of due pledges to the other.
spec fn Recount.leads(self, appeal: Appeal, before: [Bool], after: [Bool]) -> Bool {
  @due == after and every at, pledge in appeal.pledges {
    @suspended.has(pledge.id) == (has(before, at) and not has(after, at))
      and explains(@released, pledge) == (not has(before, at) and has(after, at))
  }
}

// `appeal` has the gifts that now stand, and `due` is what was due before.
pub fn of(appeal: Appeal, due: [Bool]) -> Recount {
  // What's due afterward is exactly what those gifts would have made due by themselves.
  claim every rounds: List<Round> {
    if (State { appeal, due }).is_valid() and is_from_scratch(appeal, rounds) {
      result.leads(appeal, due, due_after(none_due(appeal), rounds))
    }
  }

  // Nobody is asked for anything but what they promised.
  claim every each in result.released { appeal.pledges.has(each.pledge) }

  // The pledges that were due go first. So what a replacement releases counts those that stand
  // without it, and has the rounds and the figures that any other gift would give it.
  owed = only(appeal, due)
  nothing = owed.pledges.map(_ => false)
  first_rounds = cascade.follow(owed, nothing)
  standing = flags_of(appeal, only(owed, with_rounds(nothing, first_rounds)).pledges)
  later_rounds = cascade.follow(appeal, standing)
  later = grounds.of_cascade(appeal, standing, later_rounds)

  proof if (State { appeal, due }).is_valid() {
    explains_just(appeal, standing, later_rounds, later)
    prove every rounds: List<Round> {
      if is_from_scratch(appeal, rounds) {
        due_after(standing, later_rounds) == due_after(none_due(appeal), rounds)
      }
    } by {
      two_cascades_are_one(
        owed,
        first_rounds,
        State { appeal, due: standing },
        later_rounds,
        rounds,
      )
    }
  }

  compare(appeal, due, with_rounds(standing, later_rounds), later)
}

fn only(appeal: Appeal, chosen: [Bool]) -> Appeal {
  claim identical(result, Appeal { ..appeal, pledges: result.pledges })
  claim every pledge in result.pledges {
    any at in 0..appeal.pledges.size { has(chosen, at) and appeal.pledges[at] == pledge }
  }

  claim every at, pledge in appeal.pledges {
    if has(chosen, at) { result.pledges.has(pledge) }
  }

  claim if has_distinct_ids(appeal.pledges) { has_distinct_ids(result.pledges) }

  var pledges = List<Pledge>()
  for at, pledge in appeal.pledges {
    invariant every each in pledges {
      any i in 0..at { has(chosen, i) and appeal.pledges[i] == each }
    }

    if chosen[at] { pledges.push(pledge) }
  }

  Appeal { ..copy appeal, pledges }
}

fn flags_of(appeal: Appeal, pledges: [Pledge]) -> List<Bool> {
  claim result.size == appeal.pledges.size
  claim every at, pledge in appeal.pledges { result[at] == pledges.has(pledge) }

  chosen = Set.of(pledges)
  appeal.pledges.map(pledge => chosen.has(pledge))
}

fn with_rounds(due: [Bool], rounds: [Round]) -> List<Bool> {
  claim result == due_after(due, rounds)

  var after = copy due
  for round in rounds {
    for at in round.pledges { after[at] = true }
  }

  after
}

// `fallen` explains all that has become due, and may explain some that stay due.
fn compare(appeal: Appeal, before: [Bool], after: [Bool], fallen: [Grounds]) -> Recount {
  claim if (State { appeal, due: before }).is_valid()
      and (every at, pledge in appeal.pledges {
        if not has(before, at) { has(after, at) == explains(fallen, pledge) }
      }) {
    result.leads(appeal, before, after)
  }

  claim every each in result.released { fallen.has(each) }

  owed = only(appeal, before).pledges
  (were_due, are_due) = (Set.of(owed), Set.of(only(appeal, after).pledges))
  Recount {
    due: copy after,
    suspended: owed.filter(pledge => not are_due.has(pledge)).map(pledge => pledge.id),
    released: fallen.filter(each => not were_due.has(each.pledge)),
  }
}
