part of groups

// The search hopes for what's due and for some of the candidates, including each group that stands.
spec fn Search.is_on_track(self) -> Bool {
  @hoped.is_of(@appeal)
    and is_subset(@due, @hoped.counted)
    and is_subset(@hoped.counted, with_all(@due, @candidates))
    and every group: List<Int> {
      if @looks_for(group) {
        every at in group { rules.has(@hoped.counted, at) }
      }
    }
}

spec fn Search.looks_for(self, group: [Int]) -> Bool {
  stands(@appeal, @due, group) and every at in group { @candidates.has(at) }
}

spec fn Search.carries_on_from(self, before: Search) -> Bool {
  identical(@appeal, before.appeal)
    and @due == before.due
    and @candidates == before.candidates
    and (not before.is_on_track() or @is_on_track())
}

// If all that's hoped for doesn't meet a pledge's condition, then no part of it does.
proof fn no_group_is_lost(before: Search, after: Search, at: Int) {
  require before.is_on_track(), is_waiting(before.appeal, before.due, at)
  require not others_meet(before.appeal, before.hoped.counted, at)
  require identical(after, Search { ..before, hoped: after.hoped }), after.hoped.is_of(after.appeal)
  require after.hoped.counted == before.hoped.counted.with_item_at(at, false)
  claim after.is_on_track()

  prove every group: List<Int> {
    if before.looks_for(group) { not group.has(at) }
  } by {
    if group.has(at) {
      rules.others_still_meet(
        before.appeal,
        with_all(before.due, group),
        before.appeal,
        before.hoped.counted,
        at,
      )
    }
  }
}
