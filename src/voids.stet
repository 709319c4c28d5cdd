// Staff void a wrong gift, and may replace it. The appeal is then recounted, and pledges that
// rested on that gift are suspended.
import error
import json { Json }
import server/db { Db, Tx }
import server/row
import ./access { GiftView, Locked, StaffWriter, User }
import ./explain { Names }
import ./gifts { NewGift }
import ./grounds { Grounds }
import ./ledger { Loaded }
import ./recount
import ./reword { Reworded }
import ./rules { Gift }
import ./settling { Release }
import ./strict { Routes }

pub fn add_routes(edit routes: any Routes of User) {
  strict.change(edit routes, "POST /appeals/:appeal/gifts/:id/void", void_gift)
}

type VoidReason = Text where 1 <= it.char_count() <= 200 and not it.is_blank()

data Correction is Json { reason: VoidReason, replacement: NewGift? = none }

data Voided {
  gift: GiftView,
  replacement: GiftView?,
  suspended: List<Int>,
  released: List<Release>,
}

Voided is Json { writes_null = true }

fn void_gift(
  staff: StaffWriter,
  edit tx: Tx,
  appeal: Int,
  id: Int,
  correction: Correction,
) -> Voided {
  claim if succeeds { ends_resettled(appeal, result.suspended, result.released) }

  locked = access.lock_appeal(edit tx, appeal)
  recorded = access.gifts_for_staff(staff, locked)
  wrong = error.found(tx.find<GiftView>(recorded, id))
  if wrong.voided_at is not none {
    fail error.conflict("The gift is already void.", code: "already_void")
  }

  replacement =
    correction.replacement.map(new => gifts.add_gift(edit tx, staff, locked, new, replaced: wrong))
  replacement_id = replacement?.id.value
  gift = row.required(tx.execute_one<GiftView>("""
    update {recorded} set voided_at = statement_timestamp(), reason = {correction.reason},
      voided_by = {staff.id()}, replacement_id = {replacement_id}
    where id = {id} returning *
    """))

  voided = Gift { donor: gift.donor_id, fund: gift.fund_id, cents: gift.cents }
  changes = resettle(edit tx, locked, voided, replacement_id)
  Voided { gift, replacement, suspended: changes.suspended, released: changes.released }
}

// ## What it changes

data Resettled { suspended: List<Int>, released: List<Release> }

spec fn are_as_promised(releases: [Release], fallen: [Grounds]) -> Bool {
  releases.size == fallen.size and every i, release in releases {
    pledge = fallen[i].pledge
    (release.pledge_id.value, release.donor_id, release.fund_id, release.cents)
      == (pledge.id, pledge.donor, pledge.fund, Int(pledge.cents))
  }
}

// Makes due just what the gifts that stand would have, and suspends the rest. What it releases has
// the replacement as its cause.
fn resettle(edit tx: Tx, locked: Locked, voided: Gift, replacement_id: Int?) -> Resettled {
  // It recounts the locked appeal, as that was loaded.
  claim before recount.of(appeal, due) {
    any ledger.load(_, id) returned loaded {
      id == locked.appeal and identical(loaded.appeal, appeal) and loaded.due == due
    }
  }

  // It saves and returns just what that finds.
  claim suspend.calls.size <= 1
    and save_words.calls.size <= 1
    and settling.save_releases.calls.size <= 1
  claim if succeeds {
    any recount.of(_, _) returned found {
      result.suspended == found.suspended
        and are_as_promised(result.released, found.released)
        and suspend(pledge_ids: found.suspended) returned _
        and if result.released.is_empty() {
          settling.save_releases never called
        } else {
          settling.save_releases(releases: result.released) returned _
        }
    }
  }

  // It rewords just the pledges that are found for that recount, and for this gift.
  claim before reword.of(appeal, before, after, gift) {
    gift == voided and any recount.of(recounted, due) returned found {
      identical(recounted, appeal) and due == before and found.due == after
    }
  }

  claim if succeeds {
    any reword.of(_, _, _, _) returned found { save_words(reworded: found) returned _ }
  }

  Loaded { appeal, due, standings } = ledger.load(edit tx, locked.appeal)
  found = recount.of(appeal, due)
  reworded = reword.of(appeal, due, found.due, voided)
  names = ledger.load_names(edit tx, locked.appeal)
  released = found.released.map(each => settling.release_of(each, standings[each.at], names))

  suspend(edit tx, locked, found.suspended)
  save_words(edit tx, locked, reworded, names)
  if not released.is_empty() {
    // Every write leaves the appeal settled, and taking a gift away meets no new condition.
    cause_id = replacement_id else panic("only a replacement can release a pledge")
    settling.save_releases(edit tx, locked, :gift, cause_id, released)
  }

  Resettled { suspended: found.suspended, released }
}

fn suspend(edit tx: Tx, locked: Locked, pledge_ids: [Int]) {
  tx.execute("""
    update {access.entries_to_settle(locked)}
    set status = 'suspended', in_circle = false, explanation = {explain.suspended}
    where pledge_id = any({pledge_ids})
    """)
}

fn save_words(edit tx: Tx, locked: Locked, reworded: [Reworded], names: Names) {
  if reworded.is_empty() { return }

  in_circles =
    Set.of(tx.all<Int>("select pledge_id from {access.entries(locked.appeal)} where in_circle"))
  for each in reworded {
    words = explain.after_void(each.pledge, each.reason, in_circles.has(each.pledge.id), names)
    tx.must_change("""
      update {access.entries_to_settle(locked)} set explanation = {words}
      where pledge_id = {each.pledge.id}
      """)
  }
}

// What voiding a gift claims, in place of `settling.ends_settled`.
spec fn ends_resettled(appeal: Int, suspended: [Int], released: [Release]) -> Bool {
  (after resettle returned _ { Db.write never called })
    and any resettle(_, locked, _, _) returned changes {
      changes.suspended == suspended
        and changes.released == released
        and access.lock_appeal(_, appeal) returned locked
    }
}
