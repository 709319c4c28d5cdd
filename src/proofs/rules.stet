part of rules

// More gifts, or more counted pledges, never undo a condition.
pub proof fn stays_met(
  earlier: Appeal,
  few: [Bool],
  later: Appeal,
  many: [Bool],
  condition: Condition,
) {
  require has_grown(earlier, later), is_subset(few, many), is_met(earlier, few, condition)
  claim is_met(later, many, condition)
}

pub proof fn others_still_meet(earlier: Appeal, few: [Bool], later: Appeal, many: [Bool], at: Int) {
  require has_grown(earlier, later), is_subset(few, many), others_meet(earlier, few, at)
  claim others_meet(later, many, at)

  stays_met(
    earlier,
    few.with_item_at(at, false),
    later,
    many.with_item_at(at, false),
    earlier.pledges[at].condition,
  )
}

// If nothing unlocks with more gifts, then nothing does with fewer.
pub proof fn was_settled(earlier: Appeal, later: Appeal, due: [Bool]) {
  require has_grown(earlier, later), is_settled(later, due)
  claim is_settled(earlier, due)

  prove every group: List<Int> {
    if stands(earlier, due, group) { stands(later, due, group) }
  } by {
    prove every at in group { others_meet(later, with_all(due, group), at) } by {
      others_still_meet(earlier, with_all(due, group), later, with_all(due, group), at)
    }
  }
}

// A condition can only come to be met through a pledge that brings it closer.
pub proof fn something_helped(appeal: Appeal, few: [Bool], many: [Bool], condition: Condition) {
  require is_subset(few, many), not is_met(appeal, few, condition), is_met(appeal, many, condition)
  claim any other in 0..many.size {
    many[other] and not few[other] and brings_closer(appeal, few, other, condition)
  }
}
