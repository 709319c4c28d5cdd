// Follows the cascade that a write has started, and saves what falls due.
import json { Json }
import sql { Row }
import server/db { Db, Tx }
import server/row_ids { Id }
import ./access { Locked, Pledges }
import ./cascade { Round }
import ./explain { Names }
import ./grounds { Grounds }
import ./ledger { Loaded }
import ./rules { Appeal }
import ./standing { Standing }

// What started a cascade: a gift that was recorded, or a pledge that was entered or agreed to.
pub type Cause = gift | pledge | agreement
pub Cause is Json
pub Cause is Row

// A pledge that falls due, as a reply shows it.
pub data Release is Json {
  pledge_id: Id<Pledges>,
  donor_id: Int,
  fund_id: Int,
  cents: Int,
  round: Int,
  in_circle: Bool,
  explanation: Text,
  restored: Bool,
  already_paid: Bool,
}

pub Release is row_ids.Searchable

// Whether these are just the cascade's pledges, in order, each for exactly what was promised.
spec fn are_releases(releases: [Release], appeal: Appeal, rounds: [Round]) -> Bool {
  positions = cascade.positions(rounds)
  releases.size == positions.size and every i, release in releases {
    appeal.pledges.get(positions[i]) is some(pledge)
      and release.pledge_id.value == pledge.id
      and (release.donor_id, release.fund_id, release.cents)
        == (pledge.donor, pledge.fund, Int(pledge.cents))
      and rounds.get(release.round - 1) is some(round)
      and round.pledges.has(positions[i])
      and release.in_circle == round.is_circle
  }
}

pub fn releases_of(
  appeal: Appeal,
  due: [Bool],
  rounds: [Round],
  standings: [Standing],
  names: Names,
) -> List<Release> {
  proved require cascade.is_cascade(appeal, due, rounds) and cascade.is_prompt(appeal, due, rounds)
  claim are_releases(result, appeal, rounds)

  grounds.of_cascade(appeal, due, rounds).map(each => release_of(each, standings[each.at], names))
}

pub fn release_of(each: Grounds, before: Standing, names: Names) -> Release {
  Release {
    pledge_id: Id<Pledges>(each.pledge.id),
    donor_id: each.pledge.donor,
    fund_id: each.pledge.fund,
    cents: each.pledge.cents,
    round: each.round,
    in_circle: each.in_circle,
    explanation: explain.in_words(each, names),
    restored: before.status is :suspended,
    already_paid: before.is_marked(),
  }
}

// Makes due all that now unlocks, and returns it in order. Every write that could meet a condition
// has to end with this, apart from a void.
pub fn settle(edit tx: Tx, locked: Locked, cause: Cause, cause_id: Int) -> List<Release> {
  // It follows the locked appeal, as that was loaded, and returns what falls due in it.
  claim before cascade.follow(appeal, due) {
    any ledger.load(_, id) returned loaded {
      id == locked.appeal and identical(loaded.appeal, appeal) and loaded.due == due
    }
  }

  claim if succeeds {
    any cascade.follow(appeal, _) returned rounds { are_releases(result, appeal, rounds) }
  }

  // It saves just those, and doesn't return until it has.
  claim before save_releases(_, _, _, _, releases) {
    not save_releases called
      and any cascade.follow(appeal, _) returned rounds { are_releases(releases, appeal, rounds) }
  }

  claim if succeeds {
    result.is_empty() or save_releases(releases: result) returned _
  }

  Loaded { appeal, due, standings } = ledger.load(edit tx, locked.appeal)
  rounds = cascade.follow(appeal, due)
  if rounds.is_empty() { return [] }

  names = ledger.load_names(edit tx, locked.appeal)
  releases = releases_of(appeal, due, rounds, standings, names)
  save_releases(edit tx, locked, cause, cause_id, releases)
  releases
}

data NewEntry is Row {
  appeal_id: Int,
  cause: Cause,
  cause_id: Int,
  pledge_id: Int,
  donor_id: Int,
  fund_id: Int,
  cents: Int,
  round: Int,
  in_circle: Bool,
  explanation: Text,
}

fn Release.entry(self, appeal_id: Int, cause: Cause, cause_id: Int) -> NewEntry {
  // What's saved is what the reply shows.
  claim (result.pledge_id, result.donor_id, result.fund_id, result.cents)
    == (@pledge_id.value, @donor_id, @fund_id, @cents)
  claim (result.round, result.in_circle) == (@round, @in_circle)
  claim result.explanation == @explanation

  Release { donor_id, fund_id, cents, round, in_circle, explanation, .. } = self
  pledge_id = @pledge_id.value
  NewEntry {
    appeal_id,
    cause,
    cause_id,
    pledge_id,
    donor_id,
    fund_id,
    cents,
    round,
    in_circle,
    explanation,
  }
}

// A pledge that's restored has an entry already.
pub fn save_releases(
  edit tx: Tx,
  locked: Locked,
  cause: Cause,
  cause_id: Int,
  releases: [Release],
) {
  _ = tx.insert_all(
    access.entries_to_settle(locked),
    releases.map(release => release.entry(locked.appeal, cause, cause_id)),
    on_conflict: """
      (pledge_id) do update set status = 'due', restored_at = statement_timestamp(),
        cause = excluded.cause, cause_id = excluded.cause_id, round = excluded.round,
        in_circle = excluded.in_circle, explanation = excluded.explanation
      """,
  )
}

// What a handler that could meet a condition claims. It follows the cascade under the appeal's
// lock, writes nothing after that, and replies with what was released.
pub spec fn ends_settled(appeal: Int, released: [Release]) -> Bool {
  (after settle returned _ { Db.write never called })
    and any settle(_, locked, _, _) returned fallen {
      fallen == released and access.lock_appeal(_, appeal) returned locked
    }
}
