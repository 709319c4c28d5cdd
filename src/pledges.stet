// Donors enter their pledges. While one waits or is suspended, its donor may withdraw it, or agree
// to its release with a circle.
import error
import json { Json }
import sql { Row }
import server/db { Page, Tx }
import server/http { Created, SignedIn }
import server/row
import server/row_ids { Id }
import ./access { Locked, Pledger, Pledges, User }
import ./accounts
import ./conditions { Columns, Terms }
import ./funds
import ./inputs { Paging }
import ./rules { Cents }
import ./settling { Release }
import ./standing { Standing, Status }
import ./strict { Routes }

pub fn add_routes(edit routes: any Routes of User) {
  strict.change(edit routes, "POST /appeals/:appeal/pledges", enter_pledge)
  strict.query(edit routes, "GET /appeals/:appeal/pledges", list_pledges)
  strict.query(edit routes, "GET /appeals/:appeal/pledges/:id", show_pledge)
  strict.change(edit routes, "DELETE /appeals/:appeal/pledges/:id", withdraw)
  strict.change(edit routes, "PUT /appeals/:appeal/pledges/:id/agreement", agree)
  strict.change(edit routes, "DELETE /appeals/:appeal/pledges/:id/agreement", take_back_agreement)
}

// Each write follows all of the appeal's pledges, so their number bounds its time.
const max_pledges = 2_000
const max_pledges_per_donor = 50

// ## Showing pledges

data Stored is Row {
  id: Id<Pledges>,
  donor_id: Int,
  donor_name: Text,
  fund_id: Int,
  cents: Int,
  awaited: Columns,
  is_agreed: Bool,
  standing: Standing,
  explanation: Text?,  // It has one unless it's waiting.
}

fn stored(appeal: Int) -> sql.Rows<Stored> {
  """
    select pledge.*, person.name as donor_name, {standing.columns}, due.explanation
    from {access.pledges(appeal)} join {access.people()} person on person.id = pledge.donor_id
      left join {access.all_entries()} on due.pledge_id = pledge.id
    """
}

data PledgeView is Json {
  id: Id<Pledges>,
  donor_id: Int,
  donor_name: Text,
  fund_id: Int,
  cents: Int,
  condition: Terms,
  is_agreed: Bool,
  status: Status,
  explanation: Text?,
  paid_at: Moment?,
}

fn Stored.view(self) -> PledgeView {
  PledgeView {
    id: @id,
    donor_id: @donor_id,
    donor_name: @donor_name,
    fund_id: @fund_id,
    cents: @cents,
    condition: conditions.terms_of(@awaited.condition()),
    is_agreed: @is_agreed,
    status: @standing.status,
    explanation: @explanation,
    paid_at: @standing.paid_at,
  }
}

fn find(edit tx: Tx, appeal: Int, id: Int) -> Stored {
  error.found(tx.find<Stored>(stored(appeal), id))
}

// Fails with 404 if the appeal has no such pledge, or it has been withdrawn.
pub fn standing_of(edit tx: Tx, appeal: Int, id: Int) -> Standing {
  find(edit tx, appeal, id).standing
}

fn show_pledge(_: SignedIn<User>, edit tx: Tx, appeal: Int, id: Int) -> PledgeView {
  find(edit tx, appeal, id).view()
}

data Filter is http.Query { donor_id: Int? = none, status: standing.PledgeFilter? = none }

fn list_pledges(
  _: SignedIn<User>,
  edit tx: Tx,
  appeal: Int,
  filter: Filter,
  paging: Paging,
) -> Page<PledgeView> {
  access.require_appeal(edit tx, appeal)
  var rows = stored(appeal)
  if filter.donor_id is some(donor_id) { rows = rows.where("donor_id = {donor_id}") }
  if filter.status is some(status) { rows = rows.where("status = {status}") }
  page = tx.page<Stored>(rows, "id", paging.page())
  Page { items: page.items.map(pledge => pledge.view()), next: page.next }
}

// ## Changing pledges

data NewPledge is Json { fund_id: Int, cents: Cents, condition: Terms }
data Changed is Json { pledge: PledgeView, released: List<Release> }

fn enter_pledge(donor: Pledger, edit tx: Tx, appeal: Int, new: NewPledge) -> Created<Changed> {
  claim if succeeds { settling.ends_settled(appeal, result.value.released) }

  locked = access.lock_appeal(edit tx, appeal)
  _ = funds.require_fund(edit tx, appeal, new.fund_id)
  awaited = check_terms(edit tx, appeal, new.condition)
  check_room(edit tx, locked, donor.id)

  id = row.required(tx.execute_one<Int>("""
    insert into {access.own_pledges(donor, locked)} (appeal_id, donor_id, fund_id, cents,
      awaited_fund_id, awaited_cents, awaited_trustees, awaited_donor_id)
    values ({appeal}, {donor.id}, {new.fund_id}, {new.cents}, {awaited.awaited_fund_id},
      {awaited.awaited_cents}, {awaited.awaited_trustees}, {awaited.awaited_donor_id})
    returning id
    """))
  released = settling.settle(edit tx, locked, :pledge, id)
  Created(Changed { pledge: find(edit tx, appeal, id).view(), released })
}

// Refuses a condition that could never be met.
fn check_terms(edit tx: Tx, appeal: Int, terms: Terms) -> Columns {
  match terms {
    :fund_reaches(goal) => {
      fund = funds.require_fund(edit tx, appeal, goal.fund_id)
      Columns { awaited_fund_id: goal.fund_id, awaited_cents: goal.cents else fund.target_cents }
    }
    :trustees_give(wanted) => {
      trustees = row.required(tx.one<Int>("select count(*) from {access.trustees(appeal)}"))
      error.check(
        wanted.count <= trustees,
        "The appeal doesn't have that many trustees.",
        code: "too_few_trustees",
      )
      Columns { awaited_trustees: wanted.count }
    }
    :donor_gives(other) => {
      accounts.require_donor(edit tx, other.donor_id)
      Columns { awaited_donor_id: other.donor_id }
    }
  }
}

data Counts is Row { everyone: Int, own: Int }

fn check_room(edit tx: Tx, locked: Locked, donor_id: Int) {
  counts = row.required(tx.one<Counts>("""
    select count(*) as everyone, count(*) filter (where donor_id = {donor_id}) as own
    from {access.pledges(locked.appeal)}
    """))

  if counts.own >= max_pledges_per_donor {
    fail error.conflict("You have as many pledges as a donor may.", code: "too_many_pledges")
  }

  if counts.everyone >= max_pledges {
    fail error.conflict("The appeal has as many pledges as it may.", code: "appeal_full")
  }
}

fn withdraw(donor: Pledger, edit tx: Tx, appeal: Int, id: Int) {
  locked = access.lock_appeal(edit tx, appeal)
  pledge = find_own(edit tx, donor, locked, id)
  require_free_to_back_out(pledge.standing)
  if pledge.standing.status is :suspended {
    tx.must_change(
      "update {access.own_entries(donor, locked)} set status = 'withdrawn' where pledge_id = {id}"
    )
  } else {
    tx.must_change("delete from {access.own_pledges(donor, locked)} where id = {id}")
  }
}

// Agreeing to a pledge that's due or paid changes nothing, so it's safe to send this again.
fn agree(donor: Pledger, edit tx: Tx, appeal: Int, id: Int) -> Changed {
  claim if succeeds { settling.ends_settled(appeal, result.released) }

  locked = access.lock_appeal(edit tx, appeal)
  if not find_own(edit tx, donor, locked, id).standing.counts_as_due() {
    tx.must_change(
      "update {access.own_pledges(donor, locked)} set is_agreed = true where id = {id}"
    )
  }

  released = settling.settle(edit tx, locked, :agreement, id)
  Changed { pledge: find(edit tx, appeal, id).view(), released }
}

fn take_back_agreement(donor: Pledger, edit tx: Tx, appeal: Int, id: Int) {
  locked = access.lock_appeal(edit tx, appeal)
  require_free_to_back_out(find_own(edit tx, donor, locked, id).standing)
  tx.must_change("update {access.own_pledges(donor, locked)} set is_agreed = false where id = {id}")
}

fn find_own(edit tx: Tx, donor: Pledger, locked: Locked, id: Int) -> Stored {
  pledge = find(edit tx, locked.appeal, id)
  if pledge.donor_id != donor.id { fail error.forbidden("Only its donor can change a pledge.") }

  pledge
}

// A donor is held to a pledge that has a mark, even while it's suspended, and to one that's due.
fn require_free_to_back_out(pledge: Standing) {
  if pledge.is_marked() {
    fail error.conflict("The pledge has been paid.", code: "already_due")
  }

  if pledge.counts_as_due() {
    fail error.conflict("The pledge has fallen due.", code: "already_due")
  }
}
