// Staff mark a pledge as paid, or take the mark off. A pledge counts the same with its mark as
// without, so neither has a cascade to follow.
import error
import server/db { Tx }
import ./access { StaffWriter, User }
import ./entries { Entry }
import ./pledges
import ./settling
import ./strict { Routes }

pub fn add_routes(edit routes: any Routes of User) {
  strict.change(edit routes, "PUT /appeals/:appeal/pledges/:id/payment", mark_paid)
  strict.change(edit routes, "DELETE /appeals/:appeal/pledges/:id/payment", take_mark_off)
}

fn mark_paid(staff: StaffWriter, edit tx: Tx, appeal: Int, id: Int) -> Entry {
  claim never uses settling.settle

  locked = access.lock_appeal(edit tx, appeal)
  pledge = pledges.standing_of(edit tx, appeal, id)
  if not pledge.is_marked() {
    if pledge.status is :waiting {
      fail error.conflict("The pledge isn't due.", code: "not_due")
    }

    tx.must_change("""
      update {access.entries_to_mark(staff, locked)} set paid_at = statement_timestamp()
      where pledge_id = {id}
      """)
  }

  entries.of_pledge(edit tx, appeal, id)
}

fn take_mark_off(staff: StaffWriter, edit tx: Tx, appeal: Int, id: Int) {
  claim never uses settling.settle

  locked = access.lock_appeal(edit tx, appeal)
  if not pledges.standing_of(edit tx, appeal, id).is_marked() { return }

  tx.must_change(
    "update {access.entries_to_mark(staff, locked)} set paid_at = null where pledge_id = {id}"
  )
}
