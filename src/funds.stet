// An appeal's funds, and what each has raised.
import error
import json { Json }
import sql { Row }
import server/db { Page, Tx }
import server/http { Created, SignedIn }
import server/row_ids { Id }
import ./access { Funds, StaffWriter, User }
import ./inputs { Name, Paging }
import ./rules { Cents }
import ./strict { Routes }

pub fn add_routes(edit routes: any Routes of User) {
  strict.change(edit routes, "POST /appeals/:appeal/funds", add_fund)
  strict.query(edit routes, "GET /appeals/:appeal/funds", list_funds)
}

data NewFund is Json { name: Name, target_cents: Cents }
pub data Fund is Json, Row { id: Id<Funds>, name: Text, target_cents: Cents }

fn add_fund(staff: StaffWriter, edit tx: Tx, appeal: Int, new: NewFund) -> Created<Fund> {
  funds = access.funds_for_staff(staff, access.lock_appeal(edit tx, appeal))
  added = tx.execute_one<Fund>("""
    insert into {funds} (appeal_id, name, target_cents)
    values ({appeal}, {new.name}, {new.target_cents})
    on conflict (appeal_id, name) do nothing returning *
    """)
  Created(added else fail error.conflict("The appeal has a fund of that name.", code: "name_taken"))
}

data Progress is Json, Row {
  id: Int,
  name: Text,
  target_cents: Int,
  gift_cents: Int,
  due_cents: Int,
  paid_cents: Int,  // This is part of `due_cents`.
}

fn list_funds(_: SignedIn<User>, edit tx: Tx, appeal: Int, paging: Paging) -> Page<Progress> {
  access.require_appeal(edit tx, appeal)
  rows: sql.Rows<Progress> = """
    select id, name, target_cents, due_cents, paid_cents,
      (select coalesce(sum(cents), 0)::bigint from {access.gifts_to_tally(appeal)}
        where gift.fund_id = fund.id) as gift_cents
    from {access.funds(appeal)} cross join lateral (
      select coalesce(sum(cents), 0)::bigint as due_cents,
        coalesce(sum(cents) filter (where paid_at is not null), 0)::bigint as paid_cents
      from {access.entries(appeal)} where due.fund_id = fund.id and due.status = 'due') pledged
    """
  tx.page<Progress>(rows, "id", paging.page())
}

// Fails with 400 unless a fund that a request names is one of this appeal's.
pub fn require_fund(edit tx: Tx, appeal: Int, id: Int) -> Fund {
  tx.find<Fund>(access.funds(appeal), id)
    else fail error.bad_request("The appeal has no such fund.", code: "unknown_fund")
}
