// Reads an appeal's rows into plain values, for the calculation.
import sql { Row }
import server/db { Tx }
import ./access { Person }
import ./conditions { Columns }
import ./explain { Names }
import ./rules { Appeal, Cents, Pledge }
import ./standing { Standing }

// Both lists have an item for each of the appeal's pledges. The calculation only sees `due`, so to
// that a paid pledge is a due one, and a suspended pledge is a waiting one.
pub data Loaded { appeal: Appeal, due: List<Bool>, standings: List<Standing> }

data PledgeRow is Row {
  id: Int,
  donor_id: Int,
  fund_id: Int,
  cents: Cents,
  awaited: Columns,
  is_agreed: Bool,
  standing: Standing,
}

data FundTotal is Row { fund_id: Int, cents: Int }

// The statements have to see one moment, so call this in a snapshot or under the appeal's lock.
pub fn load(edit tx: Tx, appeal: Int) -> Loaded {
  // Every write runs this, and each column that isn't needed slows it in a full appeal.
  rows = tx.all<PledgeRow>("""
    select pledge.id, pledge.donor_id, pledge.fund_id, pledge.cents, is_agreed, awaited_fund_id,
      awaited_cents, awaited_trustees, awaited_donor_id, {standing.columns}
    from {access.pledges(appeal)} left join {access.all_entries()} on due.pledge_id = pledge.id
    order by pledge.id
    """)
  trustees = tx.all<Int>("select donor_id from {access.trustees(appeal)} order by donor_id")
  totals = tx.all<FundTotal>("""
    select fund_id, sum(cents)::bigint as cents from {access.gifts_to_tally(appeal)}
    group by fund_id
    """)

  // There may be very many givers, and only those that a condition can name make a difference.
  awaited = trustees + rows.filter_map(row => row.awaited.awaited_donor_id)
  givers = tx.all<Int>("""
    select distinct donor_id from {access.gifts_to_tally(appeal)} where donor_id = any({awaited})
    """)

  Loaded {
    appeal: Appeal {
      trustees: Set.of(trustees),
      pledges: rows.map(row => row.pledge()),
      cents_by_fund: Map.of(totals, total => (total.fund_id, total.cents)),
      givers: Set.of(givers),
    },
    due: rows.map(row => row.standing.counts_as_due()),
    standings: rows.map(row => row.standing),
  }
}

fn PledgeRow.pledge(self) -> Pledge {
  Pledge {
    id: @id,
    donor: @donor_id,
    fund: @fund_id,
    cents: @cents,
    condition: @awaited.condition(),
    is_agreed: @is_agreed,
  }
}

data FundName is Row { id: Int, name: Text }

pub fn load_names(edit tx: Tx, appeal: Int) -> Names {
  donors = tx.all<Person>("""
    select * from {access.people()} where id in (
      select donor_id from {access.pledges(appeal)}
      union select awaited_donor_id from {access.pledges(appeal)}
      union select donor_id from {access.trustees(appeal)})
    """)
  funds = tx.all<FundName>("select id, name from {access.funds(appeal)}")
  Names {
    donors: Map.of(donors, donor => (donor.id.value, copy donor.name)),
    funds: Map.of(funds, fund => (fund.id, copy fund.name)),
  }
}
