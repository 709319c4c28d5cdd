part of grounds

// The code finds the figures and the helpers. That they show the condition to be met, and that
// there is a helper, follows from the cascade.
proof fn grounds_are_true(appeal: Appeal, due: [Bool], rounds: [Round], each: Grounds) {
  spec index = each.round - 1
  spec round = rounds[index]
  spec before = due_after(due, rounds[..index])
  spec others = counted_for(before, round).with_item_at(each.at, false)
  spec source = if round.is_circle { index } else { index - 1 }

  require is_cascade(appeal, due, rounds), is_prompt(appeal, due, rounds), 0 <= index < rounds.size
  require due.size == appeal.pledges.size, 0 <= each.at < due.size
  require round.pledges.has(each.at),
    each.pledge == appeal.pledges[each.at],
    each.in_circle == round.is_circle
  require if is_met(appeal, others, each.pledge.condition) {
    each.reason.is_true(appeal, others, each.pledge.condition)
  }

  require if source < 0 {
    each.helpers.count == 0
  } else {
    are_awaited(
      each.helpers,
      appeal,
      due_after(due, rounds[..source]),
      rounds[source].pledges,
      each.at,
    )
  }

  claim each.are_true(appeal, due, rounds)

  cascade.holds_at(appeal, due, rounds, index)
  prove if not round.is_circle { others == before }
  if source >= 0 {
    cascade.holds_at(appeal, due, rounds, source)
    earlier = due_after(due, rounds[..source])
    rules.something_helped(appeal, earlier, others, each.pledge.condition)
    prove any other in rounds[source].pledges { waits_on(appeal, earlier, each.at, other) }
  }
}
