// Finds the waiting pledges that would meet each other's conditions (rules.stands). Two groups that
// stand also stand together, so there's one largest.
part proofs/groups

import ./rules { Appeal, Gauge, is_subset, is_waiting, others_meet, stands, with_all }
import ./tally { Tally }

// Returns the largest group of the candidates that stands, in their order. It may be empty.
pub fn largest_standing(appeal: Appeal, due: Tally, candidates: [Int]) -> List<Int> {
  require every at in candidates { 0 <= at < due.counted.size and not due.counted[at] }
  proved require due.is_of(appeal)
  claim stands(appeal, due.counted, result)
  claim every at in result { candidates.has(at) }
  claim if rules.is_ascending(candidates) { rules.is_ascending(result) }
  claim every group: List<Int> {
    if stands(appeal, due.counted, group) and (every at in group { candidates.has(at) }) {
      every at in group { result.has(at) }
    }
  }

  var hoped = copy due
  hoped.add_all(appeal, candidates)
  var search = Search { appeal, due: due.counted, candidates, hoped }
  var watchers = watchers_among(appeal, candidates)
  loop {
    invariant search.is_on_track()

    dropped = search.drop_each_unmet()
    if dropped.is_empty() { break }
    search.drop_dependents(edit watchers, dropped)
  }

  standing = candidates.filter(at => search.hoped.counted[at])
  prove with_all(due.counted, standing) == search.hoped.counted
  standing
}

// It starts by hoping for every candidate, and drops those that the rest can't carry.
type Search { appeal: read Appeal, due: [Bool], candidates: [Int], hoped: Tally }

// Stops hoping for a pledge whose condition the others don't meet, and returns whether it did that.
fn Search.drop_if_unmet(edit self, at: Int) -> Bool {
  require not @due[at]
  claim @carries_on_from(old self)
  claim if (old self).is_on_track() and not result {
    @hoped.counted == old @hoped.counted
      and if @hoped.counted[at] { others_meet(@appeal, @hoped.counted, at) } else { true }
  }

  if not @hoped.counted[at] { return false }
  spec before = self
  @hoped.set(@appeal, at, false)
  if not @hoped.meets(@appeal, @appeal.pledges[at].condition) {
    proof if before.is_on_track() { no_group_is_lost(before, self, at) }
    return true
  }

  @hoped.set(@appeal, at, true)
  false
}

// Makes one pass over the candidates, and returns those that it dropped.
fn Search.drop_each_unmet(edit self) -> List<Int> {
  claim @carries_on_from(old self)
  claim if (old self).is_on_track() and result.is_empty() {
    every at in @candidates {
      if @hoped.counted[at] { others_meet(@appeal, @hoped.counted, at) }
    }
  }

  var dropped = List<Int>()
  for done in 0..@candidates.size {
    invariant @carries_on_from(old self)
    invariant if (old self).is_on_track() and dropped.is_empty() {
      every at in @candidates[..done] {
        if @hoped.counted[at] { others_meet(@appeal, @hoped.counted, at) }
      }
    }

    at = @candidates[done]
    if @drop_if_unmet(at) { dropped.push(at) }
  }

  dropped
}

// The pledge at this position has to be looked at again once a gauge falls below this level. The
// pledge itself is counted in the gauge.
data Mark { level: Int, at: Int }

// Each gauge's marks, with the highest last.
type Watchers = Map<Gauge, List<Mark>>

fn add_mark(edit watchers: Watchers, gauge: Gauge, level: Int, at: Int) {
  watchers.get_or_insert(gauge, []).push(Mark { level, at })
}

// A condition can only stop being met as a gauge falls below one of its pledge's marks.
fn watchers_among(appeal: Appeal, candidates: [Int]) -> Watchers {
  var watchers = Watchers()
  for at in candidates {
    pledge = appeal.pledges[at]
    match pledge.condition {
      :fund_reaches(fund, cents) => {
        own_cents = if fund == pledge.fund { Int(pledge.cents) } else { 0 }
        add_mark(edit watchers, :fund(fund), cents + own_cents, at)
      }
      :donor_gives(donor) =>
        add_mark(edit watchers, :donor(donor), if donor == pledge.donor { 2 } else { 1 }, at)
      :trustees_give(count) => {
        add_mark(edit watchers, :trustees, count, at)

        // A trustee needs one more, once this is the last of their own pledges.
        if appeal.trustees.has(pledge.donor) {
          add_mark(edit watchers, :trustees, count + 1, at)
          add_mark(edit watchers, :donor(pledge.donor), 2, at)
        }
      }
    }
  }

  for _, edit marks in watchers { marks.sort_by_int(mark => mark.level) }
  watchers
}

// This is only for speed. Without it, a chain of pledges would lose one link in each pass over all
// of them. It misses none, so the next pass only confirms its answer.
fn Search.drop_dependents(edit self, edit watchers: Watchers, take dropped: List<Int>) {
  claim @carries_on_from(old self)

  while dropped.pop() is some(gone) {
    invariant @carries_on_from(old self)

    pledge = @appeal.pledges[gone]
    for gauge in [Gauge.fund(pledge.fund), :donor(pledge.donor), :trustees] {
      edit marks = watchers.get(gauge) else continue
      while marks.last() is some(mark) and @hoped.level(@appeal, gauge) < mark.level {
        if @drop_if_unmet(mark.at) { dropped.push(mark.at) }
        _ = marks.pop()
      }
    }
  }
}
