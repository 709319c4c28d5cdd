// Pledges for the calculation's hand-written tests. Funds are numbered as in model.tests.
import ./rules { Cents, Condition, Pledge }

pub const library = 0
pub const roof = 1

// Its id is 10 more than its donor's, so that a test notices if those are mixed up.
pub fn pledge(
  donor: Int,
  fund: Int,
  condition: Condition,
  is_agreed: Bool = false,
  cents: Cents = 100,
) -> Pledge {
  Pledge { id: 10 + donor, donor, fund, cents, condition, is_agreed }
}
