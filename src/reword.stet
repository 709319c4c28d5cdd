// Finds the pledges that stay due through a void but need a new explanation, and the facts for it.
// The others keep their words, since changing those could show other donors whose gift it was.
import ./grounds { Reason }
import ./rules { Appeal, Condition, Gauge, Gift, Pledge, has, has_given, others_meet }
import ./tally { Tally }

// `at` is the pledge's position.
pub data Reworded { at: Int, pledge: Pledge, reason: Reason }

// Whether this is of a pledge that stays due, and has the facts as they now are, without it.
spec fn Reworded.is_true(self, appeal: Appeal, before: [Bool], after: [Bool]) -> Bool {
  appeal.pledges.get(@at) == some(@pledge)
    and has(before, @at)
    and has(after, @at)
    and if others_meet(appeal, after, @at) {
      @reason.is_true(appeal, after.with_item_at(@at, false), @pledge.condition)
    }
}

spec fn lists(reworded: [Reworded], at: Int) -> Bool {
  any each in reworded { each.at == at }
}

spec fn counts_toward(appeal: Appeal, pledge: Pledge, condition: Condition) -> Bool {
  match condition {
    :fund_reaches(fund, _) => pledge.fund == fund
    :trustees_give(_) => appeal.trustees.has(pledge.donor)
    :donor_gives(donor) => pledge.donor == donor
  }
}

// Whether all that an explanation of this pledge could have counted before the void still counts.
spec fn keeps_all(appeal: Appeal, before: [Bool], after: [Bool], voided: Gift, at: Int) -> Bool {
  pledge = appeal.pledges.get(at) else return false
  (every other, helper in appeal.pledges {
    if has(before, other) and counts_toward(appeal, helper, pledge.condition) { has(after, other) }
  })
    and match pledge.condition {
      :fund_reaches(fund, _) => voided.fund != fund
      :trustees_give(_) => if voided.donor is some(giver) and appeal.trustees.has(giver) {
        has(after, at) and has_given(appeal, after.with_item_at(at, false), giver)
      }
      // Its words name no gift, and the donor has given for as long as it's due.
      :donor_gives(_) => true
    }
}

// Whether the giver counts as having given toward each due pledge that waits for trustees.
spec fn still_counts(appeal: Appeal, due: [Bool], gift: Gift) -> Bool {
  giver = gift.donor else return true
  every at, pledge in appeal.pledges {
    if has(due, at) and pledge.condition is :trustees_give(_) and appeal.trustees.has(giver) {
      has_given(appeal, due.with_item_at(at, false), giver)
    }
  }
}

// `appeal` has the gifts that now stand. `before` and `after` are what was due, and what now is.
pub fn of(appeal: Appeal, before: [Bool], after: [Bool], voided: Gift) -> List<Reworded> {
  require before.size == appeal.pledges.size and after.size == appeal.pledges.size

  claim every each in result { each.is_true(appeal, before, after) }

  // Words that are left alone don't go on counting what's gone.
  claim every at in 0..appeal.pledges.size {
    if before[at] and after[at] and not lists(result, at) {
      keeps_all(appeal, before, after, voided, at)
    }
  }

  // If nothing is suspended and the giver still counts, the gift's fund alone decides which change.
  claim if rules.is_subset(before, after) and still_counts(appeal, after, voided) {
    every at, pledge in appeal.pledges {
      lists(result, at) == (before[at] and pledge.condition.gauge() == :fund(voided.fund))
    }
  }

  losses = Losses(appeal, before, after, voided)
  var others = Tally(appeal, after), found = List<Reworded>()
  for at, pledge in appeal.pledges {
    invariant others.is_of(appeal) and others.counted == after
    invariant every each in found { each.at < at and each.is_true(appeal, before, after) }
    invariant every done in 0..at {
      if before[done] and after[done] and not lists(found, done) {
        keeps_all(appeal, before, after, voided, done)
      }
    }

    invariant if rules.is_subset(before, after) and still_counts(appeal, after, voided) {
      every done in 0..at {
        lists(found, done)
          == (before[done] and appeal.pledges[done].condition.gauge() == :fund(voided.fund))
      }
    }

    if not (before[at] and after[at]) { continue }

    others.set(appeal, at, false)
    if losses.affect(appeal, others, pledge.condition) {
      reason = grounds.reason_for(appeal, others, pledge.condition)
      found.push(Reworded { at, pledge, reason })
    }

    others.set(appeal, at, true)
  }

  found
}

// All that a void has taken from conditions.
type Losses {
  gauges: Set<Gauge>,  // The void gift's fund, and what each suspended pledge had added to.
  trustee: Int?,       // The void gift's donor, if they're a trustee.
}

fn Losses.new(appeal: Appeal, before: [Bool], after: [Bool], voided: Gift) -> Losses {
  claim result.gauges.has(:fund(voided.fund))
  claim every at, pledge in appeal.pledges {
    if has(before, at) and not has(after, at) {
      result.gauges.has(:fund(pledge.fund))
        and result.gauges.has(:donor(pledge.donor))
        and if appeal.trustees.has(pledge.donor) { result.gauges.has(:trustees) }
    }
  }

  claim if rules.is_subset(before, after) {
    every gauge in result.gauges { gauge == :fund(voided.fund) }
  }

  claim every giver: Int {
    (result.trustee == some(giver)) == (voided.donor == some(giver) and appeal.trustees.has(giver))
  }

  var gauges = Set.of<Gauge>([:fund(voided.fund)])
  for at, pledge in appeal.pledges {
    if after[at] or not before[at] { continue }
    gauges.add(:fund(pledge.fund))
    gauges.add(:donor(pledge.donor))
    if appeal.trustees.has(pledge.donor) { gauges.add(:trustees) }
  }

  is_trustee = voided.donor is some(giver) and appeal.trustees.has(giver)
  Losses { gauges, trustee: if is_trustee { voided.donor } else { none } }
}

// Whether a pledge's condition has lost something. A trustee is only lost if they no longer count
// as having given, and `others` leaves the pledge out, since it can't make them count toward
// itself.
fn Losses.affect(self, appeal: Appeal, others: Tally, condition: Condition) -> Bool {
  if @gauges.has(condition.gauge()) { return true }

  condition is :trustees_give(_) and @trustee is some(giver) and not others.has_given(appeal, giver)
}
