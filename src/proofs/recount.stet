part of recount

spec fn has_distinct_ids(pledges: [Pledge]) -> Bool {
  every i, pledge in pledges {
    every j in 0..i { pledges[j].id != pledge.id }
  }
}

// A cascade's grounds are about just the pledges that it makes due.
proof fn explains_just(appeal: Appeal, due: [Bool], rounds: [Round], fallen: [Grounds]) {
  require (State { appeal, due }).is_valid(), is_cascade(appeal, due, rounds)
  require fallen.map(each => each.at) == cascade.positions(rounds)
  require every each in fallen { appeal.pledges.get(each.at) == some(each.pledge) }
  claim every at, pledge in appeal.pledges {
    explains(fallen, pledge) == (has(due_after(due, rounds), at) and not has(due, at))
  }

  cascade.each_is_listed_once(appeal, due, rounds)
}

// Following some of the pledges and then all of them is one history, and following them all at
// once is another. Both end with the same gifts and pledges.
proof fn two_cascades_are_one(
  some_of: Appeal,
  first: [Round],
  all: State,
  later: [Round],
  at_once: [Round],
) {
  spec start = State { appeal: some_of, due: none_due(some_of) }
  spec blank = State { appeal: all.appeal, due: none_due(all.appeal) }

  require start.is_valid(), is_cascade(some_of, start.due, first)
  require order.may_follow(State { appeal: some_of, due: due_after(start.due, first) }, all)
  require is_cascade(all.appeal, all.due, later), is_settled(all.appeal, due_after(all.due, later))
  require is_from_scratch(all.appeal, at_once)

  claim due_after(all.due, later) == due_after(blank.due, at_once)

  one = [order.Step { written: start, rounds: first }, order.Step { written: all, rounds: later }]
  other = [order.Step { written: blank, rounds: at_once }]
  order.order_is_ignored(start, one, other)
  prove every at in 0..all.due.size {
    due_after(all.due, later)[at] == due_after(blank.due, at_once)[at]
  } by {
    order.is_placed(all, at)
  }
}
