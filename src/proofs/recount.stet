part of recount

// A cascade's grounds are about just the pledges that it makes due.
proof fn explains_just(appeal: Appeal, due: [Bool], rounds: [Round], fallen: [Grounds]) {
  require (State { appeal, due }).is_valid(), is_cascade(appeal, due, rounds)
  require fallen.map(each => each.at) == cascade.positions(rounds)
  require every each in fallen { appeal.pledges.get(each.at) == some(each.pledge) }
  claim every at, pledge in appeal.pledges {
    explains(fallen, pledge) == (has(due_after(due, rounds), at) and not has(due, at))
  }

  cascade.each_is_listed_once(appeal, due, rounds)
}

// Following some of the pledges and then all of them is one history, and following them all at
// once is another. Both end with the same gifts and pledges.
proof fn two_cascades_are_one(
  some_of: Appeal,
  first: [Round],
  all: State,
  later: [Round],
  at_once: [Round],
) {
  spec start = State { appeal: some_of, due: none_due(some_of) }
  spec blank = State { appeal: all.appeal, due: none_due(all.appeal) }

  require start.is_valid(), is_cascade(some_of, start.due, first)
  require order.may_follow(State { appeal: some_of, due: due_after(start.due, first) }, all)
  require is_cascade(all.appeal, all.due, later), is_settled(all.appeal, due_after(all.due, later))
  require is_from_scratch(all.appeal, at_once)

  claim due_after(all.due, later) == due_after(blank.due, at_once)

  one = [order.Step { written: start, rounds: first }, order.Step { written: all, rounds: later }]
  other = [order.Step { written: blank, rounds: at_once }]
  order.order_is_ignored(start, one, other)
  prove every at in 0..all.due.size {
    due_after(all.due, later)[at] == due_after(blank.due, at_once)[at]
  } by {
    order.is_placed(all, at)
  }
}

// `some_of` has the pledges at these positions, and `all` starts with just those that they made
// due.
proof fn some_may_go_first(some_of: Appeal, first: [Round], all: State, positions: [Int]) {
  spec end = State { appeal: some_of, due: due_after(none_due(some_of), first) }

  require all.is_valid(), rules.is_ascending(positions)
  require identical(some_of, Appeal { ..all.appeal, pledges: some_of.pledges })
  require some_of.pledges.size == positions.size, is_cascade(some_of, none_due(some_of), first)
  require every place, at in positions {
    all.appeal.pledges.get(at) == some(some_of.pledges[place])
      and has(all.due, at) == has(end.due, place)
  }

  require every at, is_due in all.due {
    if is_due { positions.has(at) }
  }

  claim is_head_start(all.appeal, all.due)

  // Adding the other pledges is a write like any other, so the two cascades make one history.
  prove order.may_follow(end, all)
  prove every later: List<Round> {
    every at_once: List<Round> {
      if is_cascade(all.appeal, all.due, later)
          and is_settled(all.appeal, due_after(all.due, later))
          and is_from_scratch(all.appeal, at_once) {
        due_after(all.due, later) == due_after(none_due(all.appeal), at_once)
      }
    }
  } by {
    two_cascades_are_one(some_of, first, all, later, at_once)
  }
}
