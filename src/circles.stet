// Finds the groups of pledges that wait only on each other.
part proofs/circles

import ./groups
import ./links { holds, is_interdependent, times_in }
import ./rules { Appeal, is_ascending, is_waiting, stands }
import ./tally { Tally }

// A circle is a group that stands, in which each pledge waits on every other, directly or not. So
// it leaves out pledges that would merely follow.
pub spec fn is_circle(appeal: Appeal, due: [Bool], group: [Int]) -> Bool {
  group.size >= 2
    and is_ascending(group)
    and stands(appeal, due, group)
    and is_interdependent(appeal, due, group)
}

// Returns the largest circles, as positions in ascending order.
pub fn find(appeal: Appeal, due: [Bool]) -> List<List<Int>> {
  claim every circle in result { is_circle(appeal, due, circle) }

  // They don't overlap.
  claim every at: Int { result.count(circle => circle.has(at)) <= 1 }

  // None is missed.
  claim every group: List<Int> {
    if is_circle(appeal, due, group) {
      any circle in result { holds(circle, group) }
    }
  }

  tally = Tally(appeal, due)
  var waiting = List<Int>()
  for at, is_due in due {
    invariant is_ascending(waiting)
    invariant every each: Int {
      waiting.has(each) == (each < at and is_waiting(appeal, due, each))
    }

    if not is_due { waiting.push(at) }
  }

  // Splitting a group can leave a part that no longer stands, and shrinking that can split it.
  var circles = List<List<Int>>(), unsure: List<List<Int>> = [waiting]
  while unsure.pop() is some(candidates) {
    invariant every circle in circles { is_circle(appeal, due, circle) }
    invariant every each in unsure { is_ascending(each) }
    invariant every at: Int { times_in(circles, at) + times_in(unsure, at) <= 1 }
    invariant every sought: List<Int> {
      if is_circle(appeal, due, sought) { holders(circles, sought) + holders(unsure, sought) >= 1 }
    }

    group = groups.largest_standing(appeal, tally, candidates)
    prove every sought: List<Int> {
      if is_circle(appeal, due, sought) and holds(candidates, sought) {
        holds(group, sought) and group.size >= 2
      }
    } by {
      prove group.has(sought[0]) and group.has(sought[1])
    }

    if group.size < 2 { continue }
    parts = links.split(appeal, tally, group)
    if parts.size == 1 {
      circles.push(group)
    } else {
      larger = parts.filter(part => part.size > 1)
      prove every at: Int { times_in(larger, at) <= Int(group.has(at)) }

      prove every sought: List<Int> {
        if is_circle(appeal, due, sought) and holds(group, sought) { holders(larger, sought) >= 1 }
      } by {
        circle_is_kept(parts, sought)
      }

      unsure += larger
    }
  }

  circles.sorted()
}
