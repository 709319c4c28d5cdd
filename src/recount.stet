// Works out afresh what's due once a gift has been voided. It starts from nothing, since pledges
// that the gift released may now be all that meets each other's conditions.
import ./cascade
import ./grounds { Grounds }
import ./rules { Appeal }

// `suspended` has ids, in the appeal's order. The pledges in `kept` were due and still are.
pub data Recount { suspended: List<Int>, kept: List<Grounds>, released: List<Grounds> }

// `appeal` has the gifts that now stand, and `due` is what was due before.
pub fn of(appeal: Appeal, due: [Bool]) -> Recount {
  // The pledges that were due go first. So what a replacement releases counts those that stand
  // without it, and has the rounds and the figures that any other gift would give it.
  owed = only(appeal, due)
  first = follow_from(owed, [])
  later = follow_from(appeal, ids_of(first))

  was_due = Set.of(owed.pledges.map(pledge => pledge.id))
  kept = first + later.filter(each => was_due.has(each.pledge.id))
  stays_due = Set.of(ids_of(kept))
  Recount {
    suspended: owed.pledges.map(pledge => pledge.id).filter(id => not stays_due.has(id)),
    kept,
    released: later.filter(each => not was_due.has(each.pledge.id)),
  }
}

fn only(appeal: Appeal, chosen: [Bool]) -> Appeal {
  var some_of = Appeal { ..copy appeal, pledges: [] }
  for at, pledge in appeal.pledges {
    if chosen[at] { some_of.pledges.push(pledge) }
  }

  some_of
}

// What falls due beyond the pledges with these ids.
fn follow_from(appeal: Appeal, due_ids: [Int]) -> List<Grounds> {
  ids = Set.of(due_ids)
  due = appeal.pledges.map(pledge => ids.has(pledge.id))
  grounds.of_cascade(appeal, due, cascade.follow(appeal, due))
}

fn ids_of(fallen: [Grounds]) -> List<Int> { fallen.map(each => each.pledge.id) }
