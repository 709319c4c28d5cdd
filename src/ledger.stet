// Reads an appeal's rows into plain values, and saves what falls due.
import json { Json }
import sql { Row }
import server/db { Db, Tx }
import server/row_ids { Id }
import ./access { Locked, Person, Pledges }
import ./cascade { Round }
import ./conditions { Columns }
import ./explain { Names }
import ./grounds { Grounds }
import ./recount
import ./restate { Restated }
import ./rules { Appeal, Cents, Gift, Pledge }
import ./standing { Standing }

// ## Reading

// Both lists have an item for each of the appeal's pledges. The calculation only sees `due`, so to
// that a paid pledge is a due one, and a suspended pledge is a waiting one.
pub data Loaded { appeal: Appeal, due: List<Bool>, standings: List<Standing> }

data PledgeRow is Row {
  id: Int,
  donor_id: Int,
  fund_id: Int,
  cents: Cents,
  awaited: Columns,
  is_agreed: Bool,
  standing: Standing,
}

data FundTotal is Row { fund_id: Int, cents: Int }

// The statements have to see one moment, so call this in a snapshot or under the appeal's lock.
pub fn load(edit tx: Tx, appeal: Int) -> Loaded {
  rows = tx.all<PledgeRow>("""
    select pledge.*, {standing.columns}
    from {access.pledges(appeal)} left join {access.all_entries()} on due.pledge_id = pledge.id
    order by pledge.id
    """)
  trustees = tx.all<Int>("select donor_id from {access.trustees(appeal)} order by donor_id")
  totals = tx.all<FundTotal>("""
    select fund_id, sum(cents)::bigint as cents from {access.gifts_to_tally(appeal)}
    group by fund_id
    """)

  // There may be very many givers, and only those that a condition can name make a difference.
  awaited = trustees + rows.filter_map(row => row.awaited.awaited_donor_id)
  givers = tx.all<Int>("""
    select distinct donor_id from {access.gifts_to_tally(appeal)} where donor_id = any({awaited})
    """)

  Loaded {
    appeal: Appeal {
      trustees: Set.of(trustees),
      pledges: rows.map(row => row.pledge()),
      cents_by_fund: Map.of(totals, total => (total.fund_id, total.cents)),
      givers: Set.of(givers),
    },
    due: rows.map(row => row.standing.counts_as_due()),
    standings: rows.map(row => row.standing),
  }
}

fn PledgeRow.pledge(self) -> Pledge {
  Pledge {
    id: @id,
    donor: @donor_id,
    fund: @fund_id,
    cents: @cents,
    condition: @awaited.condition(),
    is_agreed: @is_agreed,
  }
}

data FundName is Row { id: Int, name: Text }

pub fn load_names(edit tx: Tx, appeal: Int) -> Names {
  donors = tx.all<Person>("""
    select * from {access.people()} where id in (
      select donor_id from {access.pledges(appeal)}
      union select awaited_donor_id from {access.pledges(appeal)}
      union select donor_id from {access.trustees(appeal)})
    """)
  funds = tx.all<FundName>("select id, name from {access.funds(appeal)}")
  Names {
    donors: Map.of(donors, donor => (donor.id.value, copy donor.name)),
    funds: Map.of(funds, fund => (fund.id, copy fund.name)),
  }
}

// ## Saving

// What started a cascade: a gift that was recorded, or a pledge that was entered or agreed to.
pub type Cause = gift | pledge | agreement
pub Cause is Json
pub Cause is Row

pub data Release is Json {
  pledge_id: Id<Pledges>,
  donor_id: Int,
  fund_id: Int,
  cents: Int,
  round: Int,
  in_circle: Bool,
  explanation: Text,
  restored: Bool = false,
  already_paid: Bool = false,
}

pub Release is Row {
  skip restored
  skip already_paid
}

pub Release is row_ids.Searchable

// Whether these are just the cascade's pledges, in order, each for exactly what was promised.
spec fn are_releases(releases: [Release], appeal: Appeal, rounds: [Round]) -> Bool {
  positions = cascade.positions(rounds)
  releases.size == positions.size and every i, release in releases {
    appeal.pledges.get(positions[i]) is some(pledge)
      and release.pledge_id.value == pledge.id
      and (release.donor_id, release.fund_id, release.cents)
        == (pledge.donor, pledge.fund, Int(pledge.cents))
      and rounds.get(release.round - 1) is some(round)
      and round.pledges.has(positions[i])
      and release.in_circle == round.is_circle
  }
}

pub fn releases_of(
  appeal: Appeal,
  due: [Bool],
  rounds: [Round],
  standings: [Standing],
  names: Names,
) -> List<Release> {
  proved require cascade.is_cascade(appeal, due, rounds) and cascade.is_prompt(appeal, due, rounds)
  claim are_releases(result, appeal, rounds)

  grounds.of_cascade(appeal, due, rounds).map(each => release_of(each, standings[each.at], names))
}

fn release_of(each: Grounds, before: Standing, names: Names) -> Release {
  Release {
    pledge_id: Id<Pledges>(each.pledge.id),
    donor_id: each.pledge.donor,
    fund_id: each.pledge.fund,
    cents: each.pledge.cents,
    round: each.round,
    in_circle: each.in_circle,
    explanation: explain.in_words(each, names),
    restored: before.status is :suspended,
    already_paid: before.is_marked(),
  }
}

data DueRow is Row { appeal_id: Int, cause: Cause, cause_id: Int, release: Release }

// Makes due all that now unlocks, and returns it in order. Every write that could meet a condition
// has to end with this, apart from a void.
pub fn settle(edit tx: Tx, locked: Locked, cause: Cause, cause_id: Int) -> List<Release> {
  // It follows the locked appeal, as that was loaded, and returns what falls due in it.
  claim before cascade.follow(appeal, due) {
    any load(_, id) returned loaded {
      id == locked.appeal and identical(loaded.appeal, appeal) and loaded.due == due
    }
  }

  claim if succeeds {
    any cascade.follow(appeal, _) returned rounds { are_releases(result, appeal, rounds) }
  }

  // It saves just those, and doesn't return until it has.
  claim before save_releases(_, _, _, _, releases) {
    not save_releases called
      and any cascade.follow(appeal, _) returned rounds { are_releases(releases, appeal, rounds) }
  }

  claim if succeeds {
    result.is_empty() or save_releases(releases: result) returned _
  }

  Loaded { appeal, due, standings } = load(edit tx, locked.appeal)
  rounds = cascade.follow(appeal, due)
  if rounds.is_empty() { return [] }

  names = load_names(edit tx, locked.appeal)
  releases = releases_of(appeal, due, rounds, standings, names)
  save_releases(edit tx, locked, cause, cause_id, releases)
  releases
}

// A pledge that's restored has an entry already.
fn save_releases(edit tx: Tx, locked: Locked, cause: Cause, cause_id: Int, releases: [Release]) {
  _ = tx.insert_all(
    access.entries_to_settle(locked),
    releases.map(release => DueRow { appeal_id: locked.appeal, cause, cause_id, release }),
    on_conflict: """
      (pledge_id) do update set status = 'due', restored_at = statement_timestamp(),
        cause = excluded.cause, cause_id = excluded.cause_id, round = excluded.round,
        in_circle = excluded.in_circle, explanation = excluded.explanation
      """,
  )
}

// What a handler that could meet a condition claims. It follows the cascade under the appeal's
// lock, writes nothing after that, and replies with what was released.
pub spec fn ends_settled(appeal: Int, released: [Release]) -> Bool {
  (after settle returned _ { Db.write never called })
    and any settle(_, locked, _, _) returned fallen {
      fallen == released and access.lock_appeal(_, appeal) returned locked
    }
}

// ## After a void

pub data Resettled { suspended: List<Int>, released: List<Release> }

spec fn are_as_promised(releases: [Release], fallen: [Grounds]) -> Bool {
  releases.size == fallen.size and every i, release in releases {
    pledge = fallen[i].pledge
    (release.pledge_id.value, release.donor_id, release.fund_id, release.cents)
      == (pledge.id, pledge.donor, pledge.fund, Int(pledge.cents))
  }
}

// Makes due just what the gifts that stand would have, and suspends the rest. Whatever it releases
// has the gift `cause_id` as its cause.
pub fn resettle(edit tx: Tx, locked: Locked, voided: Gift, cause_id: Int) -> Resettled {
  // It recounts the locked appeal, as that was loaded.
  claim before recount.of(appeal, due) {
    any load(_, id) returned loaded {
      id == locked.appeal and identical(loaded.appeal, appeal) and loaded.due == due
    }
  }

  // It saves and returns just what that finds.
  claim suspend.calls.size <= 1 and reword.calls.size <= 1 and save_releases.calls.size <= 1
  claim if succeeds {
    any recount.of(_, _) returned found {
      result.suspended == found.suspended
        and are_as_promised(result.released, found.released)
        and suspend(pledge_ids: found.suspended) returned _
        and save_releases(releases: result.released) returned _
    }
  }

  // It rewords just the pledges that are found for that recount, and for this gift.
  claim before restate.of(appeal, before, after, gift) {
    gift == voided and any recount.of(recounted, due) returned found {
      identical(recounted, appeal) and due == before and found.due == after
    }
  }

  claim if succeeds {
    any restate.of(_, _, _, _) returned found { reword(restated: found) returned _ }
  }

  Loaded { appeal, due, standings } = load(edit tx, locked.appeal)
  found = recount.of(appeal, due)
  names = load_names(edit tx, locked.appeal)
  released = found.released.map(each => release_of(each, standings[each.at], names))

  suspend(edit tx, locked, found.suspended)
  reword(edit tx, locked, restate.of(appeal, due, found.due, voided), names)
  save_releases(edit tx, locked, :gift, cause_id, released)
  Resettled { suspended: found.suspended, released }
}

fn suspend(edit tx: Tx, locked: Locked, pledge_ids: [Int]) {
  tx.execute("""
    update {access.entries_to_settle(locked)}
    set status = 'suspended', in_circle = false, explanation = {explain.suspended}
    where pledge_id = any({pledge_ids})
    """)
}

fn reword(edit tx: Tx, locked: Locked, restated: [Restated], names: Names) {
  for each in restated {
    tx.must_change("""
      update {access.entries_to_settle(locked)}
      set explanation = {explain.facts(each.pledge, each.reason, names)}
        || case when in_circle then {explain.after_circle} else '' end
      where pledge_id = {each.pledge.id}
      """)
  }
}

// What voiding a gift claims, in place of `ends_settled`.
pub spec fn ends_resettled(appeal: Int, suspended: [Int], released: [Release]) -> Bool {
  (after resettle returned _ { Db.write never called })
    and any resettle(_, locked, _, _) returned changes {
      changes.suspended == suspended
        and changes.released == released
        and access.lock_appeal(_, appeal) returned locked
    }
}
