part of cascade

proof fn nobody_is_wronged(appeal: Appeal, due: [Bool], rounds: [Round]) {
  require is_cascade(appeal, due, rounds)
  claim every round in rounds {
    every at in round.pledges {
      is_waiting(appeal, due, at)
        and rules.has(due_after(due, rounds), at)
        and rules.others_meet(appeal, due_after(due, rounds), at)
    }
  }

  claim every i, round in rounds {
    every j in 0..i {
      every at in round.pledges { not rounds[j].pledges.has(at) }
    }
  }

  if rounds.last() is some(last) {
    earlier = rounds[..rounds.size - 1]
    (before, after) = (due_after(due, earlier), due_after(due, rounds))
    nobody_is_wronged(appeal, due, earlier)
    prove every at in 0..due.size {
      if rules.others_meet(appeal, before, at) { rules.others_meet(appeal, after, at) }
    }
  }
}
