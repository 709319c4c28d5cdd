// The ordinary gifts that staff record. voids.stet corrects one that's wrong.
import error
import json { Json }
import server/db { Page, Tx }
import server/http { Created, MaybeStaff }
import server/row
import ./access { GiftView, Locked, StaffWriter, User, VisibleGift }
import ./accounts
import ./funds
import ./inputs { Paging }
import ./rules { Cents }
import ./settling { Release }
import ./strict { Routes }

pub fn add_routes(edit routes: any Routes of User) {
  strict.change(edit routes, "POST /appeals/:appeal/gifts", record_gift)
  strict.query(edit routes, "GET /appeals/:appeal/gifts", list_gifts)
}

// `donor_id` is none if it's left out, and `some(none)` if it's null.
pub data NewGift is Json { fund_id: Int, cents: Cents, donor_id: Int?? }

data Recorded is Json { gift: GiftView, released: List<Release> }

fn record_gift(staff: StaffWriter, edit tx: Tx, appeal: Int, new: NewGift) -> Created<Recorded> {
  claim if succeeds { settling.ends_settled(appeal, result.value.released) }

  locked = access.lock_appeal(edit tx, appeal)
  gift = add_gift(edit tx, staff, locked, new)
  Created(Recorded { gift, released: settling.settle(edit tx, locked, :gift, gift.id.value) })
}

// If this replaces a gift that has a donor, it's only anonymous if staff say so.
pub fn add_gift(
  edit tx: Tx,
  staff: StaffWriter,
  locked: Locked,
  new: NewGift,
  replaced: GiftView? = none,
) -> GiftView {
  _ = funds.require_fund(edit tx, locked.appeal, new.fund_id)
  if new.donor_id is none and replaced?.donor_id is not none {
    fail error.bad_request(
      "The gift has a donor, so its replacement needs a donor_id, which may be null.",
      code: "donor_needed",
    )
  }

  donor_id = new.donor_id else none
  if donor_id is some(id) { accounts.require_donor(edit tx, id) }

  row.required(tx.execute_one<GiftView>("""
    insert into {access.gifts_for_staff(staff, locked)} (appeal_id, fund_id, cents, donor_id)
    values ({locked.appeal}, {new.fund_id}, {new.cents}, {donor_id}) returning *
    """))
}

fn list_gifts(
  user: MaybeStaff<User>,
  edit tx: Tx,
  appeal: Int,
  paging: Paging,
) -> Page<GiftView<Int?>> {
  access.require_appeal(edit tx, appeal)
  page = tx.page<VisibleGift>(access.visible_gifts(user, appeal), "place", paging.page())
  Page { items: page.items.map(visible => copy visible.gift), next: page.next }
}
