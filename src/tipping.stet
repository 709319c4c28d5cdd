// Finds the smallest gift to a fund that would start another cascade.
import ./cascade
import ./rules { Appeal, Cents, Gift, max_cents }

// Who gives matters, since a trustee's one cent may be enough. Returns none if no gift would do.
//
// This searches, where it might have subtracted from the nearest goal, because a circle that has
// agreed can need less than any one of its pledges does.
pub fn smallest_gift(appeal: Appeal, due: [Bool], fund: Int, donor: Int?) -> Cents? {
  if not would_unlock(appeal, due, Gift { donor, fund, cents: max_cents }) { return none }

  var too_little = 0, enough: Cents = max_cents
  while enough - too_little > 1 {
    cents = (too_little + enough) / 2
    if would_unlock(appeal, due, Gift { donor, fund, cents }) {
      enough = cents
    } else {
      too_little = cents
    }
  }

  enough
}

fn would_unlock(appeal: Appeal, due: [Bool], gift: Gift) -> Bool {
  not cascade.is_over(appeal.with_gift(gift), due)
}
