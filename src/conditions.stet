// A condition as it's sent, as it's shown and as it's stored.
import json { Json }
import sql { Row }
import ./rules { Cents, Condition }

type Count = Int where it >= 1

// If `cents` is left out of a new pledge, it's the fund's target.
pub data FundReaches { fund_id: Int, cents: Cents? = none }
pub data TrusteesGive { count: Count }
pub data DonorGives { donor_id: Int }

pub type Terms = fund_reaches(FundReaches) | trustees_give(TrusteesGive) | donor_gives(DonorGives)
pub Terms is Json { tag = :member("type") }

// A constraint keeps the columns of exactly one kind filled in.
pub data Columns {
  awaited_fund_id: Int? = none,
  awaited_cents: Cents? = none,
  awaited_trustees: Count? = none,
  awaited_donor_id: Int? = none,
}

pub Columns is Row

pub fn Columns.condition(self) -> Condition {
  if @awaited_fund_id is some(fund) and @awaited_cents is some(cents) {
    return :fund_reaches(fund, cents)
  }

  if @awaited_trustees is some(count) { return :trustees_give(count) }
  :donor_gives(@awaited_donor_id else panic("a stored pledge has one condition"))
}

pub fn terms_of(condition: Condition) -> Terms {
  match condition {
    :fund_reaches(fund_id, cents) => :fund_reaches(FundReaches { fund_id, cents })
    :trustees_give(count) => :trustees_give(TrusteesGive { count })
    :donor_gives(donor_id) => :donor_gives(DonorGives { donor_id })
  }
}
