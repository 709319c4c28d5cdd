// Finds the smallest gift to a fund that would start another cascade.
part proofs/tipping

import ./cascade
import ./rules { Appeal, Cents, Gift, follows_gift, is_settled, max_cents }

// Whether this gift would leave nothing to unlock.
pub spec fn is_too_little(appeal: Appeal, due: [Bool], gift: Gift) -> Bool {
  every after: Appeal {
    if follows_gift(appeal, gift, after) { is_settled(after, due) }
  }
}

// Who gives matters, since a trustee's one cent may be enough. Returns none if no gift would do.
//
// This searches, where it might have subtracted from the nearest goal, because a circle that has
// agreed can need less than any one of its pledges does.
pub fn smallest_gift(appeal: Appeal, due: [Bool], fund: Int, donor: Int?) -> Cents? {
  claim if result is some(cents) { not is_too_little(appeal, due, Gift { donor, fund, cents }) }
  claim every cents: Cents {
    if cents < (result else max_cents + 1) {
      is_too_little(appeal, due, Gift { donor, fund, cents })
    }
  }

  if not would_unlock(appeal, due, Gift { donor, fund, cents: max_cents }) { return none }

  var too_little = 0, enough: Cents = max_cents
  while enough - too_little > 1 {
    cents = (too_little + enough) / 2
    if would_unlock(appeal, due, Gift { donor, fund, cents }) {
      enough = cents
    } else {
      too_little = cents
    }
  }

  enough
}

fn would_unlock(appeal: Appeal, due: [Bool], gift: Gift) -> Bool {
  claim if result { not is_too_little(appeal, due, gift) }
  claim every cents: Cents {
    if not result and cents <= gift.cents { is_too_little(appeal, due, Gift { ..gift, cents }) }
  }

  after = appeal.with_gift(gift)
  is_over = cascade.is_over(after, due)
  proof if is_over {
    prove every cents: Cents {
      if cents <= gift.cents { is_too_little(appeal, due, Gift { ..gift, cents }) }
    } by {
      less_is_too_little(appeal, due, gift, after, cents)
    }
  }

  not is_over
}
