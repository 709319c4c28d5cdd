// Finds the groups of pledges that wait only on each other.
import graph
import ./groups
import ./rules { Appeal, Gauge }
import ./tally { Tally }

// A circle is a group that stands, in which each pledge waits on every other, directly or not. So
// it leaves out pledges that would merely follow. This returns the largest ones, which never
// overlap, as positions in ascending order.
pub fn find(appeal: Appeal, due: [Bool]) -> List<List<Int>> {
  claim every circle in result { rules.stands(appeal, due, circle) }

  tally = Tally(appeal, due)
  var waiting = List<Int>()
  for at, is_due in due {
    if not is_due { waiting.push(at) }
  }

  // Splitting a group can leave a part that no longer stands, and shrinking that can split it.
  var circles = List<List<Int>>(), unsure: List<List<Int>> = [waiting]
  while unsure.pop() is some(candidates) {
    invariant every circle in circles { rules.stands(appeal, due, circle) }

    group = groups.largest_standing(appeal, tally, candidates)
    parts = interdependent_parts(appeal, tally, group)
    if parts.size == 1 {
      circles.push(group)
    } else {
      unsure += parts.filter(part => part.size > 1)
    }
  }

  circles.sorted()
}

// Pledges are linked through what they wait for, since linking each pair could take millions of
// edges.
type Node = pledge(Int) | gauge(Gauge)

fn interdependent_parts(appeal: Appeal, due: Tally, group: [Int]) -> List<List<Int>> {
  var edges = List<(Node, Node)>()
  for at in group {
    pledge = appeal.pledges[at]
    edges.push((:pledge(at), :gauge(pledge.condition.gauge())))
    edges.push((:gauge(:fund(pledge.fund)), :pledge(at)))
    if due.has_given(appeal, pledge.donor) { continue }
    edges.push((:gauge(:donor(pledge.donor)), :pledge(at)))
    if appeal.trustees.has(pledge.donor) { edges.push((:gauge(:trustees), :pledge(at))) }
  }

  graph.strongly_connected_components(group.map(at => Node.pledge(at)), edges)
    .map(nodes => nodes.filter_map(node => if node is :pledge(at) { at } else { none }).sorted())
    .filter(part => not part.is_empty())
}
