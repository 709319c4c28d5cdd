// Follows pledges as they set one another off, until nothing more unlocks.
import ./rules { Appeal }
import ./tally { Tally }

// Pledges that fall due at the same step, by their positions in the appeal.
pub data Round { pledges: List<Int> }

// Returns what falls due, beyond the pledges that are `due` already.
pub fn follow(appeal: Appeal, due: [Bool]) -> List<Round> {
  var tally = Tally(appeal, due), rounds = List<Round>()
  while next_round(appeal, tally) is some(round) {
    for at in round.pledges { tally.set(appeal, at, true) }
    rounds.push(round)
  }

  rounds
}

// The tally counts the pledges that are due.
fn next_round(appeal: Appeal, tally: Tally) -> Round? {
  var ready = List<Int>()
  for at, pledge in appeal.pledges {
    if not tally.counted[at] and tally.meets(appeal, pledge.condition) { ready.push(at) }
  }

  if ready.is_empty() { none } else { Round { pledges: ready } }
}
