// A group of waiting pledges stands if each one's condition is met by what's been given and by the
// others in the group. Two groups that stand also stand together, so there's one largest.
import ./rules { Appeal }
import ./tally { Tally }

// Returns the largest group of the candidates that stands, in their order. It may be empty.
pub fn largest_standing(appeal: Appeal, due: Tally, candidates: [Int]) -> List<Int> {
  var hoped = copy due
  for at in candidates { hoped.set(appeal, at, true) }

  loop {
    var has_shrunk = false
    for at in candidates {
      if drop_if_unmet(appeal, edit hoped, at) { has_shrunk = true }
    }

    if not has_shrunk { break }
  }

  candidates.filter(at => hoped.counted[at])
}

// Stops counting a pledge whose condition the others don't meet, and returns whether it did that.
fn drop_if_unmet(appeal: Appeal, edit hoped: Tally, at: Int) -> Bool {
  if not hoped.counted[at] { return false }
  hoped.set(appeal, at, false)
  if not hoped.meets(appeal, appeal.pledges[at].condition) { return true }
  hoped.set(appeal, at, true)
  false
}
