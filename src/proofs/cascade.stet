part of cascade

proof fn nobody_is_wronged(appeal: Appeal, due: [Bool], rounds: [Round]) {
  require is_cascade(appeal, due, rounds)
  claim every round in rounds {
    every at in round.pledges {
      is_waiting(appeal, due, at)
        and rules.has(due_after(due, rounds), at)
        and rules.others_meet(appeal, due_after(due, rounds), at)
    }
  }

  claim every i, round in rounds {
    every j in 0..i {
      every at in round.pledges { not rounds[j].pledges.has(at) }
    }
  }

  if rounds.last() is some(last) {
    earlier = rounds[..rounds.size - 1]
    (before, after) = (due_after(due, earlier), due_after(due, rounds))
    nobody_is_wronged(appeal, due, earlier)
    prove every at in 0..due.size {
      if rules.others_meet(appeal, before, at) { rules.others_meet(appeal, after, at) }
    }
  }
}

// What a cascade says of any one of its rounds.
pub proof fn holds_at(appeal: Appeal, due: [Bool], rounds: [Round], index: Int) {
  spec before = due_after(due, rounds[..index])

  require is_cascade(appeal, due, rounds), is_prompt(appeal, due, rounds), 0 <= index < rounds.size

  claim may_fall_due(appeal, before, rounds[index])
    and leaves_none_met(appeal, before, rounds[index])
  claim due_after(due, rounds[..index + 1]) == with_all(before, rounds[index].pledges)
  claim positions(rounds[..index + 1]) == positions(rounds[..index]) + rounds[index].pledges

  if index < rounds.size - 1 { holds_at(appeal, due, rounds[..rounds.size - 1], index) }
}

pub proof fn each_is_listed_once(appeal: Appeal, due: [Bool], rounds: [Round]) {
  require is_cascade(appeal, due, rounds)
  claim every at: Int {
    positions(rounds).count_of(at)
      == Int(rules.has(due_after(due, rounds), at) and not rules.has(due, at))
  }

  if rounds.last() is some(last) {
    each_is_listed_once(appeal, due, rounds[..rounds.size - 1])
    prove every at: Int { last.pledges.count_of(at) == Int(last.pledges.has(at)) }
  }
}
