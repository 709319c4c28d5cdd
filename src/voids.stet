// Staff void a wrong gift, and may replace it.
import error
import json { Json }
import server/db { Tx }
import server/http
import server/row
import server/verbs { Verbs }
import ./access { GiftView, StaffWriter, User }
import ./gifts { NewGift }
import ./ledger { Release }
import ./rules { Gift }

pub fn add_routes(edit router: http.Router<User>) {
  router.change("POST /appeals/:appeal/gifts/:id/void", void_gift)
}

type VoidReason = Text where 1 <= it.char_count() <= 200 and not it.is_blank()

data Correction is Json { reason: VoidReason, replacement: NewGift? = none }

data Voided {
  gift: GiftView,
  replacement: GiftView?,
  suspended: List<Int>,
  released: List<Release>,
}

Voided is Json { writes_null = true }

fn void_gift(
  staff: StaffWriter,
  edit tx: Tx,
  appeal: Int,
  id: Int,
  correction: Correction,
) -> Voided {
  claim if succeeds {
    ledger.ends_resettled(appeal, result.suspended, result.released)
  }

  locked = access.lock_appeal(edit tx, appeal)
  recorded = access.gifts_for_staff(staff, locked)
  wrong = error.found(tx.find<GiftView>(recorded, id))
  if wrong.voided_at is not none {
    fail error.conflict("The gift is already void.", code: "already_void")
  }

  replacement =
    correction.replacement.map(new => gifts.add_gift(edit tx, staff, locked, new, replaced: wrong))
  replacement_id = replacement?.id.value
  gift = row.required(tx.execute_one<GiftView>("""
    update {recorded} set voided_at = statement_timestamp(), reason = {correction.reason},
      voided_by = {staff.id()}, replacement_id = {replacement_id}
    where id = {id} returning *
    """))

  // Only a replacement can release anything.
  voided = Gift { donor: gift.donor_id, fund: gift.fund_id, cents: gift.cents }
  changes = ledger.resettle(edit tx, locked, voided, replacement_id else id)
  Voided { gift, replacement, suspended: changes.suspended, released: changes.released }
}
