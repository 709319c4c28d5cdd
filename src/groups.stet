// A group of waiting pledges stands if each one's condition is met by what's been given and by the
// others in the group. Two groups that stand also stand together, so there's one largest.
import ./rules { Appeal, Gauge, Pledge }
import ./tally { Tally }

// Returns the largest group of the candidates that stands, in their order. It may be empty.
pub fn largest_standing(appeal: Appeal, due: Tally, candidates: [Int]) -> List<Int> {
  var hoped = copy due
  for at in candidates { hoped.set(appeal, at, true) }

  var watchers = watchers_among(appeal, candidates)
  loop {
    var dropped = List<Int>()
    for at in candidates {
      if drop_if_unmet(appeal, edit hoped, at) { dropped.push(at) }
    }

    if dropped.is_empty() { break }
    drop_dependents(appeal, edit hoped, edit watchers, dropped)
  }

  candidates.filter(at => hoped.counted[at])
}

// Stops counting a pledge whose condition the others don't meet, and returns whether it did that.
fn drop_if_unmet(appeal: Appeal, edit hoped: Tally, at: Int) -> Bool {
  if not hoped.counted[at] { return false }
  hoped.set(appeal, at, false)
  if not hoped.meets(appeal, appeal.pledges[at].condition) { return true }
  hoped.set(appeal, at, true)
  false
}

// The pledges that watch each gauge, with those that ask the most of it last.
type Watchers = Map<Gauge, List<Int>>

fn watchers_among(appeal: Appeal, candidates: [Int]) -> Watchers {
  var watchers = Watchers()
  for at in candidates.sorted_by(at => demand(appeal.pledges[at])) {
    watchers.get_or_insert(appeal.pledges[at].condition.gauge(), []).push(at)
  }

  watchers
}

// How high a pledge needs its gauge to be, while the pledge itself is counted in that.
fn demand(pledge: Pledge) -> Int {
  match pledge.condition {
    :fund_reaches(fund, cents) => cents + if fund == pledge.fund { pledge.cents } else { 0 }
    :trustees_give(count) => count
    :donor_gives(donor) => if donor == pledge.donor { 2 } else { 1 }
  }
}

// This is only for speed. Without it, a chain of pledges would lose one link in each pass over all
// of them. It may miss a pledge, such as a trustee's own, which the next pass then finds.
fn drop_dependents(
  appeal: Appeal,
  edit hoped: Tally,
  edit watchers: Watchers,
  take dropped: List<Int>,
) {
  while dropped.pop() is some(gone) {
    pledge = appeal.pledges[gone]
    for gauge in [Gauge.fund(pledge.fund), :donor(pledge.donor), :trustees] {
      edit watching = watchers.get(gauge) else continue
      while watching.last() is some(at) {
        if drop_if_unmet(appeal, edit hoped, at) { dropped.push(at) }
        if hoped.counted[at] { break }
        _ = watching.pop()
      }
    }
  }
}
