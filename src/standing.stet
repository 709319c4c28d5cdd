// Where a pledge stands. A pledge gets an entry when it first falls due, and its status comes from
// two columns of that. Marking it only changes `paid_at`, and nothing else changes that.
//
//     Stored `status` | Without a mark | With a mark in `paid_at`
//     (no entry)      | waiting        | (never)
//     due             | due            | paid
//     suspended       | suspended      | suspended
//     withdrawn       | withdrawn      | (never)
import json { Json }
import sql { Row }

pub type Status = waiting | due | paid | suspended | withdrawn
pub Status is Json, Row

// What each list can be filtered by. A withdrawn pledge isn't listed, and a waiting one has no
// entry.
pub type PledgeFilter = waiting | due | paid | suspended
pub PledgeFilter is Json, Row
pub type EntryFilter = due | paid | suspended | withdrawn
pub EntryFilter is Json, Row

pub data Standing { status: Status, paid_at: Moment? }
pub Standing is Row

// Selects a Standing from `due`, which may be the empty side of a left join.
pub const columns: Sql = """
  case when due.status = 'due' and due.paid_at is not null then 'paid'
    else coalesce(due.status, 'waiting') end as status,
  due.paid_at
  """

// A paid pledge counts toward conditions and totals as any due one does.
pub fn Standing.counts_as_due(self) -> Bool { @status is :due | :paid }

pub fn Standing.is_marked(self) -> Bool { @paid_at is not none }
