part of circles

spec fn holders(lists: [List<Int>], group: [Int]) -> Int { lists.count(list => holds(list, group)) }

proof fn circle_is_kept(parts: [List<Int>], circle: [Int]) {
  require circle.size >= 2, is_ascending(circle), any part in parts { holds(part, circle) }
  claim holders(parts.filter(part => part.size > 1), circle) >= 1

  prove every part in parts {
    if holds(part, circle) { part.size > 1 }
  }
}
