// An appeal's funds, and the ordinary gifts that staff record for them, or void.
import error
import json { Json }
import sql { Row }
import server/db { Page, Tx }
import server/http { Created, MaybeStaff, SignedIn }
import server/row
import server/row_ids { Id }
import server/verbs { Verbs }
import ./access { Funds, Gifts, Locked, StaffWriter, User, VisibleGift }
import ./accounts
import ./inputs { Name, Paging }
import ./ledger { Release }
import ./rules { Cents, Gift }

pub fn add_routes(edit router: http.Router<User>) {
  router.change("POST /appeals/:appeal/funds", add_fund)
  router.query("GET /appeals/:appeal/funds", list_funds)
  router.change("POST /appeals/:appeal/gifts", record_gift)
  router.query("GET /appeals/:appeal/gifts", list_gifts)
  router.change("POST /appeals/:appeal/gifts/:id/void", void_gift)
}

data NewFund is Json { name: Name, target_cents: Cents }
pub data Fund is Json, Row { id: Id<Funds>, name: Text, target_cents: Cents }

fn add_fund(staff: StaffWriter, edit tx: Tx, appeal: Int, new: NewFund) -> Created<Fund> {
  funds = access.funds_for_staff(staff, access.lock_appeal(edit tx, appeal))
  added = tx.execute_one<Fund>("""
    insert into {funds} (appeal_id, name, target_cents)
    values ({appeal}, {new.name}, {new.target_cents})
    on conflict (appeal_id, name) do nothing returning *
    """)
  Created(added else fail error.conflict("The appeal has a fund of that name.", code: "name_taken"))
}

data Progress is Json, Row {
  id: Int,
  name: Text,
  target_cents: Int,
  gift_cents: Int,
  due_cents: Int,
  paid_cents: Int,  // This is part of `due_cents`.
}

fn list_funds(_: SignedIn<User>, edit tx: Tx, appeal: Int, paging: Paging) -> Page<Progress> {
  access.require_appeal(edit tx, appeal)
  rows: sql.Rows<Progress> = """
    select id, name, target_cents, due_cents, paid_cents,
      (select coalesce(sum(cents), 0)::bigint from {access.gifts_to_tally(appeal)}
        where gift.fund_id = fund.id) as gift_cents
    from {access.funds(appeal)} cross join lateral (
      select coalesce(sum(cents), 0)::bigint as due_cents,
        coalesce(sum(cents) filter (where paid_at is not null), 0)::bigint as paid_cents
      from {access.entries(appeal)} where due.fund_id = fund.id and due.status = 'due') pledged
    """
  tx.page<Progress>(rows, "id", paging.page())
}

// Fails with 400 unless a fund that a request names is one of this appeal's.
pub fn require_fund(edit tx: Tx, appeal: Int, id: Int) -> Fund {
  tx.find<Fund>(access.funds(appeal), id)
    else fail error.bad_request("The appeal has no such fund.", code: "unknown_fund")
}

data NewGift is Json { fund_id: Int, cents: Cents, donor_id: Int? = none }

data GiftView is Row {
  id: Id<Gifts>,
  fund_id: Int,
  cents: Int,
  donor_id: Int?,
  recorded_at: Moment,
  voided_at: Moment?,
  reason: Text?,
  voided_by: Int?,
  replacement_id: Int?,
}

GiftView is Json { writes_null = true }

data Recorded is Json { gift: GiftView, released: List<Release> }

fn record_gift(staff: StaffWriter, edit tx: Tx, appeal: Int, new: NewGift) -> Created<Recorded> {
  claim if succeeds { ledger.ends_settled(appeal, result.value.released) }

  locked = access.lock_appeal(edit tx, appeal)
  gift = add_gift(edit tx, staff, locked, new)
  Created(Recorded { gift, released: ledger.settle(edit tx, locked, :gift, gift.id.value) })
}

fn add_gift(edit tx: Tx, staff: StaffWriter, locked: Locked, new: NewGift) -> GiftView {
  _ = require_fund(edit tx, locked.appeal, new.fund_id)
  if new.donor_id is some(id) { accounts.require_donor(edit tx, id) }

  row.required(tx.execute_one<GiftView>("""
    insert into {access.gifts_for_staff(staff, locked)} (appeal_id, fund_id, cents, donor_id)
    values ({locked.appeal}, {new.fund_id}, {new.cents}, {new.donor_id}) returning *
    """))
}

type Reason = Text where 1 <= it.char_count() <= 200 and not it.is_blank()

// `donor_id` is none if it's left out, and `some(none)` if it's null.
data Replacement is Json { fund_id: Int, cents: Cents, donor_id: Int?? }

data Correction is Json { reason: Reason, replacement: Replacement? = none }

data Voided {
  gift: GiftView,
  replacement: GiftView?,
  suspended: List<Int>,
  released: List<Release>,
}

Voided is Json { writes_null = true }

fn void_gift(
  staff: StaffWriter,
  edit tx: Tx,
  appeal: Int,
  id: Int,
  correction: Correction,
) -> Voided {
  claim if succeeds {
    ledger.ends_resettled(appeal, result.suspended, result.released)
  }

  locked = access.lock_appeal(edit tx, appeal)
  gifts = access.gifts_for_staff(staff, locked)
  wrong = error.found(tx.find<GiftView>(gifts, id))
  if wrong.voided_at is not none {
    fail error.conflict("The gift is already void.", code: "already_void")
  }

  replacement =
    correction.replacement.map(new => add_replacement(edit tx, staff, locked, wrong, new))
  replacement_id = replacement?.id.value
  gift = row.required(tx.execute_one<GiftView>("""
    update {gifts} set voided_at = statement_timestamp(), reason = {correction.reason},
      voided_by = {staff.id()}, replacement_id = {replacement_id}
    where id = {id} returning *
    """))

  // Only a replacement can release anything.
  voided = Gift { donor: gift.donor_id, fund: gift.fund_id, cents: gift.cents }
  changes = ledger.resettle(edit tx, locked, voided, replacement_id else id)
  Voided { gift, replacement, suspended: changes.suspended, released: changes.released }
}

// A gift only loses its donor if staff say so.
fn add_replacement(
  edit tx: Tx,
  staff: StaffWriter,
  locked: Locked,
  wrong: GiftView,
  new: Replacement,
) -> GiftView {
  if wrong.donor_id is not none and new.donor_id is none {
    _ = require_fund(edit tx, locked.appeal, new.fund_id)  // That refusal comes first.
    fail error.bad_request(
      "The gift has a donor, so its replacement needs a donor_id, which may be null.",
      code: "donor_needed",
    )
  }

  gift = NewGift { fund_id: new.fund_id, cents: new.cents, donor_id: new.donor_id else none }
  add_gift(edit tx, staff, locked, gift)
}

fn list_gifts(
  user: MaybeStaff<User>,
  edit tx: Tx,
  appeal: Int,
  paging: Paging,
) -> Page<VisibleGift> {
  access.require_appeal(edit tx, appeal)
  tx.page<VisibleGift>(access.visible_gifts(user, appeal), "place", paging.page())
}
