// Splits a group of pledges into the parts whose pledges all wait on each other, directly or not.
// The graph library proposes the parts. It isn't proved, so its answer is checked on every call.
part proofs/links

import graph
import ./rules { Appeal, Gauge, has_given, is_ascending, waits_on }
import ./tally { Tally }

// Whether none of the group's pledges on this side waits on one that's off it.
pub spec fn is_closed(appeal: Appeal, due: [Bool], group: [Int], side: [Int]) -> Bool {
  every at in group {
    every other in group {
      if side.has(at) and waits_on(appeal, due, at, other) { side.has(other) }
    }
  }
}

// However the group is cut in two, each side waits on the other.
pub spec fn is_interdependent(appeal: Appeal, due: [Bool], group: [Int]) -> Bool {
  every side: List<Int> {
    if is_closed(appeal, due, group, side) {
      (every at in group { side.has(at) }) or every at in group { not side.has(at) }
    }
  }
}

pub spec fn holds(whole: [Int], part: [Int]) -> Bool {
  every at in part { whole.has(at) }
}

pub spec fn times_in(lists: [List<Int>], at: Int) -> Int { lists.count(list => list.has(at)) }

pub fn split(appeal: Appeal, due: Tally, group: [Int]) -> List<List<Int>> {
  proved require due.is_of(appeal) and is_ascending(group)
  claim every part in result { is_ascending(part) }
  claim every at: Int { times_in(result, at) <= Int(group.has(at)) }
  claim if result.size == 1 { is_interdependent(appeal, due.counted, group) }
  claim every inner: List<Int> {
    if inner.size > 0 and holds(group, inner) and is_interdependent(appeal, due.counted, inner) {
      any part in result { holds(part, inner) }
    }
  }

  links = links_among(appeal, due, group)
  ranks = rank(group, links)
  by_rank = group.group_by(at => ranks.of(:pledge(at)))
  parts = by_rank.values()
  prove every i, part in parts {
    part == group.filter(at => ranks.of(:pledge(at)) == by_rank.keys()[i])
  }

  prove every at: Int { times_in(parts, at) <= Int(group.has(at)) } by {
    in_one_part(group, ranks, by_rank.keys(), parts, at)
  }

  prove every inner: List<Int> {
    if inner.size > 0 and holds(group, inner) and is_interdependent(appeal, due.counted, inner) {
      any part in parts { holds(part, inner) }
    }
  } by {
    prove every at in inner { ranks.of(:pledge(at)) == ranks.of(:pledge(inner[0])) } by {
      none_outranks(appeal, due.counted, group, links, ranks, inner, at)
      none_outranks(appeal, due.counted, group, links, ranks, inner, inner[0])
    }

    prove by_rank.keys().has(ranks.of(:pledge(inner[0])))
    prove every i, key in by_rank.keys() {
      if key == ranks.of(:pledge(inner[0])) { holds(parts[i], inner) }
    }
  }

  if parts.size == 1 { check_connected(appeal, due, group, links) }
  parts
}

// The first pledge has to lead to every other, both along the links and against them.
fn check_connected(appeal: Appeal, due: Tally, group: [Int], links: [Link]) {
  proved require are_links(appeal, due.counted, group, links)
  claim is_interdependent(appeal, due.counted, group)

  first = group.first() else return
  reversed = links.map(((from, to)) => (to, from))
  (ahead, behind) = (search(:pledge(first), links), search(:pledge(first), reversed))
  if not group.all(at => ahead.has(:pledge(at)) and behind.has(:pledge(at))) {
    panic("a component's nodes all lead to each other")
  }

  prove every side: List<Int> {
    if is_closed(appeal, due.counted, group, side) {
      every at in group { side.has(at) == side.has(first) }
    }
  } by {
    if side.has(first) {
      search_keeps(
        :pledge(first),
        links,
        ahead.keys(),
        node => is_inside(appeal, group, side, node),
      )
    } else {
      search_keeps(
        :pledge(first),
        reversed,
        behind.keys(),
        node => not is_inside(appeal, group, side, node),
      )
    }
  }
}

spec fn is_search(start: Node, links: [Link], found: [Node]) -> Bool {
  every i, node in found {
    node == start or any earlier in 0..i { links.has((found[earlier], node)) }
  }
}

fn search(start: Node, links: [Link]) -> Set<Node> {
  claim is_search(start, links, result.keys())

  var targets = Map<Node, List<Node>>()
  for (from, to) in links {
    invariant every source, nodes in targets {
      every node in nodes { links.has((source, node)) }
    }

    targets.get_or_insert(from, []).push(to)
  }

  graph.reachable([start], node => copy targets.get(node) else [])
}

// Pledges are linked through what they wait for, since linking each pair could take millions of
// edges.
type Node = pledge(Int) | gauge(Gauge)
type Link = (Node, Node)

spec fn is_link(appeal: Appeal, due: [Bool], group: [Int], link: Link) -> Bool {
  match link {
    (:pledge(at), :gauge(gauge)) =>
      group.has(at) and appeal.pledges.get(at) is some(pledge) and gauge == pledge.condition.gauge()
    (:gauge(gauge), :pledge(at)) => group.has(at) and raises(appeal, due, at, gauge)
    else => false
  }
}

spec fn raises(appeal: Appeal, due: [Bool], at: Int, gauge: Gauge) -> Bool {
  pledge = appeal.pledges.get(at) else return false
  match gauge {
    :fund(fund) => pledge.fund == fund
    :trustees => appeal.trustees.has(pledge.donor) and not has_given(appeal, due, pledge.donor)
    :donor(donor) => pledge.donor == donor and not has_given(appeal, due, donor)
  }
}

spec fn are_links(appeal: Appeal, due: [Bool], group: [Int], links: [Link]) -> Bool {
  every link: Link { links.has(link) == is_link(appeal, due, group, link) }
}

fn links_among(appeal: Appeal, due: Tally, group: [Int]) -> List<Link> {
  proved require due.is_of(appeal)
  claim are_links(appeal, due.counted, group, result)

  var links = List<Link>()
  for at in group {
    pledge = appeal.pledges[at]
    links.push((:pledge(at), :gauge(pledge.condition.gauge())))
    links.push((:gauge(:fund(pledge.fund)), :pledge(at)))
    if due.has_given(appeal, pledge.donor) { continue }
    links.push((:gauge(:donor(pledge.donor)), :pledge(at)))
    if appeal.trustees.has(pledge.donor) { links.push((:gauge(:trustees), :pledge(at))) }
  }

  links
}

// Nodes that lead to each other have the same rank.
type Ranks { by_node: Map<Node, Int> = Map() }

// A gauge that no pledge watches is in no component. Nothing leads to it, so it ranks above them
// all.
fn Ranks.of(self, node: Node) -> Int { @by_node.get(node) else Int.max_value() }

fn rank(group: [Int], links: [Link]) -> Ranks {
  claim every (from, to) in links { result.of(from) >= result.of(to) }

  var ranks = Ranks {}
  for index, nodes in graph.strongly_connected_components(group.map(at => Node.pledge(at)), links) {
    for node in nodes { ranks.by_node[node] = index }
  }

  if not links.all(((from, to)) => ranks.of(from) >= ranks.of(to)) {
    panic("each component comes after those that it points to")
  }

  ranks
}
