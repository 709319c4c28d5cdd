// Finds the pledges that stay due through a void but need a new explanation, and the facts for it.
// The others keep their words, since changing those could show other donors whose gift it was.
import ./grounds { Reason }
import ./rules { Appeal, Gauge, Gift, Pledge, has, has_given }
import ./tally { Tally }

// `at` is the pledge's position.
pub data Restated { at: Int, pledge: Pledge, reason: Reason }

// `appeal` has the gifts that now stand. `before` and `after` are what was due, and what now is.
pub fn of(appeal: Appeal, before: [Bool], after: [Bool], voided: Gift) -> List<Restated> {
  require before.size == appeal.pledges.size and after.size == appeal.pledges.size

  var lost = Set.of<Gauge>([:fund(voided.fund)])
  for at, pledge in appeal.pledges {
    if after[at] or not before[at] { continue }
    lost.add(:fund(pledge.fund))
    lost.add(:donor(pledge.donor))
    if appeal.trustees.has(pledge.donor) { lost.add(:trustees) }
  }

  var others = Tally(appeal, after), found = List<Restated>()
  for at, pledge in appeal.pledges {
    if not (before[at] and after[at]) { continue }

    // A trustee's pledge doesn't make them count toward its own condition.
    others.set(appeal, at, false)
    has_lost_trustee = pledge.condition is :trustees_give(_)
      and voided.donor is some(giver)
      and appeal.trustees.has(giver)
      and not others.has_given(appeal, giver)
    if has_lost_trustee or lost.has(pledge.condition.gauge()) {
      found.push(Restated {
        at,
        pledge,
        reason: grounds.reason_for(appeal, others, pledge.condition),
      })
    }

    others.set(appeal, at, true)
  }

  found
}
