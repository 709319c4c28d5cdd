// The ordinary gifts that staff record. voids.stet corrects one that's wrong.
import json { Json }
import sql { Row }
import server/db { Page, Tx }
import server/http { Created, MaybeStaff }
import server/row
import server/row_ids { Id }
import server/verbs { Verbs }
import ./access { Gifts, Locked, StaffWriter, User, VisibleGift }
import ./accounts
import ./funds
import ./inputs { Paging }
import ./ledger { Release }
import ./rules { Cents }

pub fn add_routes(edit router: http.Router<User>) {
  router.change("POST /appeals/:appeal/gifts", record_gift)
  router.query("GET /appeals/:appeal/gifts", list_gifts)
}

pub data NewGift is Json { fund_id: Int, cents: Cents, donor_id: Int? = none }

pub data GiftView is Row {
  id: Id<Gifts>,
  fund_id: Int,
  cents: Int,
  donor_id: Int?,
  recorded_at: Moment,
  voided_at: Moment?,
  reason: Text?,
  voided_by: Int?,
  replacement_id: Int?,
}

pub GiftView is Json { writes_null = true }

data Recorded is Json { gift: GiftView, released: List<Release> }

fn record_gift(staff: StaffWriter, edit tx: Tx, appeal: Int, new: NewGift) -> Created<Recorded> {
  claim if succeeds { ledger.ends_settled(appeal, result.value.released) }

  locked = access.lock_appeal(edit tx, appeal)
  gift = add_gift(edit tx, staff, locked, new)
  Created(Recorded { gift, released: ledger.settle(edit tx, locked, :gift, gift.id.value) })
}

pub fn add_gift(edit tx: Tx, staff: StaffWriter, locked: Locked, new: NewGift) -> GiftView {
  _ = funds.require_fund(edit tx, locked.appeal, new.fund_id)
  if new.donor_id is some(id) { accounts.require_donor(edit tx, id) }

  row.required(tx.execute_one<GiftView>("""
    insert into {access.gifts_for_staff(staff, locked)} (appeal_id, fund_id, cents, donor_id)
    values ({locked.appeal}, {new.fund_id}, {new.cents}, {new.donor_id}) returning *
    """))
}

fn list_gifts(
  user: MaybeStaff<User>,
  edit tx: Tx,
  appeal: Int,
  paging: Paging,
) -> Page<VisibleGift> {
  access.require_appeal(edit tx, appeal)
  tx.page<VisibleGift>(access.visible_gifts(user, appeal), "place", paging.page())
}
