// Shows the entries in `/due`, one for each pledge that has ever fallen due.
import json { Json }
import sql { Row }
import server/db { Page, Tx }
import server/http { MaybeStaff }
import server/row
import server/row_ids { Id }
import ./access { Entries, User }
import ./inputs { Paging }
import ./settling { Cause }
import ./standing { Status }
import ./strict { Routes }

pub fn add_routes(edit routes: any Routes of User) {
  strict.query(edit routes, "GET /appeals/:appeal/due", list_entries)
}

pub data Entry is Row {
  id: Id<Entries>,
  pledge_id: Int,
  donor_id: Int,
  fund_id: Int,
  cents: Int,
  round: Int,
  in_circle: Bool,
  explanation: Text,
  cause: Cause,
  cause_id: Int?,
  due_at: Moment,
  status: Status,
  restored_at: Moment?,
  paid_at: Moment?,
}

pub Entry is Json { writes_null = true }

fn listed(appeal: Int) -> sql.Rows<Entry> {
  """
    select id, pledge_id, donor_id, fund_id, cents, round, in_circle, explanation, cause, cause_id,
      due_at, restored_at, {standing.columns}
    from {access.entries(appeal)}
    """
}

// The pledge has to have an entry.
pub fn of_pledge(edit tx: Tx, appeal: Int, pledge_id: Int) -> Entry {
  row.required(tx.one<Entry>("select * from {listed(appeal)} entry where pledge_id = {pledge_id}"))
}

data Filter is http.Query { status: standing.EntryFilter? = none }

// In the order that they first fell due.
fn list_entries(
  user: MaybeStaff<User>,
  edit tx: Tx,
  appeal: Int,
  filter: Filter,
  paging: Paging,
) -> Page<Entry> {
  access.require_appeal(edit tx, appeal)
  var rows = listed(appeal)
  if filter.status is some(status) { rows = rows.where("status = {status}") }
  var page = tx.page<Entry>(rows, "id", paging.page())
  for edit entry in page.items {
    if entry.cause is :gift and not access.sees_gift_ids(user) { entry.cause_id = none }
  }

  page
}
