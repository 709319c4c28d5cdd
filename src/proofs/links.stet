part of links

proof fn in_one_part(group: [Int], ranks: Ranks, keys: [Int], parts: [List<Int>], at: Int) {
  require keys.size == parts.size,
    every i, key in keys {
      every j in 0..i { keys[j] != key }
    }

  require every i, part in parts {
    every each in part { group.has(each) and ranks.of(:pledge(each)) == keys[i] }
  }

  claim times_in(parts, at) <= Int(group.has(at) and keys.has(ranks.of(:pledge(at))))

  if keys.size > 0 {
    in_one_part(group, ranks, keys[..keys.size - 1], parts[..parts.size - 1], at)
  }
}

// Links never lead to a higher rank, so those that rank no higher than `top` make a closed side.
proof fn none_outranks(
  appeal: Appeal,
  due: [Bool],
  group: [Int],
  links: [Link],
  ranks: Ranks,
  inner: List<Int>,
  top: Int,
) {
  require are_links(appeal, due, group, links),
    every (from, to) in links { ranks.of(from) >= ranks.of(to) }
  require holds(group, inner), is_interdependent(appeal, due, inner), inner.has(top)
  claim every at in inner { ranks.of(:pledge(at)) <= ranks.of(:pledge(top)) }

  side = inner.filter(at => ranks.of(:pledge(at)) <= ranks.of(:pledge(top)))
  prove every at in inner {
    every other in inner {
      if waits_on(appeal, due, at, other) { ranks.of(:pledge(at)) >= ranks.of(:pledge(other)) }
    }
  } by {
    gauge = Node.gauge(appeal.pledges[at].condition.gauge())
    prove links.has((:pledge(at), gauge)) and links.has((gauge, :pledge(other)))
  }

  prove is_closed(appeal, due, inner, side) and side.has(top)
}

// The pledges on one side, and the gauges that they watch.
spec fn is_inside(appeal: Appeal, group: [Int], side: [Int], node: Node) -> Bool {
  match node {
    :pledge(at) => side.has(at)
    :gauge(gauge) => any at in group {
      side.has(at) and appeal.pledges.get(at) is some(pledge) and pledge.condition.gauge() == gauge
    }
  }
}

// What's true of the start, and is passed along each link, is true of all that's found.
proof fn search_keeps(start: Node, links: [Link], found: [Node], is_kept: fn(Node) -> Bool) {
  require is_search(start, links, found), is_kept(start)
  require every (from, to) in links {
    if is_kept(from) { is_kept(to) }
  }

  claim every node in found { is_kept(node) }

  if found.size > 0 { search_keeps(start, links, found[..found.size - 1], is_kept) }
}
