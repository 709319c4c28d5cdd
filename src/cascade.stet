// Follows pledges as they set one another off, until nothing more unlocks.
import ./groups
import ./rules { Appeal }
import ./tally { Tally }

// Pledges that fall due at the same step, by their positions in the appeal. Those of a circle count
// toward each other's conditions. Others rest only on what came before.
pub data Round { pledges: List<Int>, is_circle: Bool = false }

// Returns what falls due, beyond the pledges that are `due` already.
pub fn follow(appeal: Appeal, due: [Bool]) -> List<Round> {
  var tally = Tally(appeal, due), rounds = List<Round>()
  while next_round(appeal, tally) is some(round) {
    for at in round.pledges { tally.set(appeal, at, true) }
    rounds.push(round)
  }

  rounds
}

// Whether `follow` would find nothing.
pub fn is_over(appeal: Appeal, due: [Bool]) -> Bool {
  next_round(appeal, Tally(appeal, due)) is none
}

// A pledge whose condition is met outright goes first, so a circle is only called on when needed.
fn next_round(appeal: Appeal, due: Tally) -> Round? {
  var ready = List<Int>(), agreed = List<Int>()
  for at, pledge in appeal.pledges {
    if due.counted[at] { continue }
    if due.meets(appeal, pledge.condition) { ready.push(at) }
    if pledge.is_agreed { agreed.push(at) }
  }

  if not ready.is_empty() { return Round { pledges: ready } }
  circle = groups.largest_standing(appeal, due, agreed)
  if circle.is_empty() { none } else { Round { pledges: circle, is_circle: true } }
}
