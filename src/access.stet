// Who is calling, and which rows they may reach. A statement takes each table from one of these
// functions, and the library adds the owner's condition, so a handler can't forget it.

import error
import json { Json }
import keys
import sql { Row }
import server/auth
import server/db { Tx }
import server/http { MaybeStaff, SignedIn, Staff }
import server/rate
import server/row_ids { Id }
import server/tables
import server/verbs

// ## Callers

// In order of rank, since the library knows a role by its number.
pub type Role = donor | staff
pub Role is Json
pub Role is Row

// The first migration adds this account, which is staff.
pub const admin_id = 1

// An account, and the stored token that it signed in with, which the admin doesn't have.
pub type User { id: Int, token_hash: [u8; 32]? }

data TokenOwner is Row { id: Int, role: Role }

// The admin's token is a setting. Every other is stored, as its hash.
pub fn sign_in(request: http.SignInRequest, admin_token: keys.Key) -> auth.SignIn<User> {
  proof = auth.verify_key("ADMIN_TOKEN", request.bearer(), admin_token) catch e {
    return auth.key_unavailable(e)
  }

  if proof is not none {
    admin = User { id: admin_id, token_hash: none }
    return auth.by_proof_lookup_with_id(
      proof,
      _ => :found(admin, Int(Role.staff)),
      user => "{user.id}",
    )
  }

  auth.by_hash_with_id(
    request.bearer(),
    hash => {
      owner = Accounts.whole().find_by_token<TokenOwner>("token_hash", hash) else return :unknown
      :found(User { id: owner.id, token_hash: hash }, Int(owner.role))
    },
    user => "{user.id}",
  )
}

// Fails with 401 if the caller's token has been replaced since they signed in, and otherwise keeps
// that from happening until the commit. A shared lock would do that too, but overlapping writes
// could then keep it for good.
pub fn hold_token(edit tx: Tx, user: User) {
  hash = user.token_hash else return
  held = tx.one<Int>("""
    select id from {Accounts.whole().shared()} where id = {user.id} and token_hash = {hash}
    for no key update
    """)
  if held is none { fail error.new(401, "That token has been replaced.") }
}

// The caller of a route that writes is one of these two.
pub check StaffWriter { pub staff: Staff<User> }

pub StaffWriter is verbs.Caller<User> {
  checks = ["current token"]
  fn admit(take by: Staff<User>, _: (), edit tx: Tx) -> StaffWriter {
    hold_token(edit tx, by.id)
    StaffWriter { staff: by }
  }
}

pub fn StaffWriter.id(self) -> Int { @staff.id.id }

// Anyone with an account, who's changing their own pledges.
pub check Pledger { pub id: Int }

// A write with an idempotency key leaves its reply in the database for a day. The burst is enough
// to enter, agree to, take back and withdraw all of one's pledges in two appeals.
const pledge_writes = rate.Rate { name: "pledge_writes", n: 500, per: 1h, burst: 500 }

pub Pledger is verbs.Caller<User> {
  checks = ["current token"]
  fn enter(by: SignedIn<User>, _: http.Request) { rate.enforce(pledge_writes, "{account_id(by)}") }

  fn admit(take by: SignedIn<User>, _: (), edit tx: Tx) -> Pledger {
    hold_token(edit tx, by.id)
    Pledger { id: account_id(by) }
  }
}

fn account_id(caller: SignedIn<User>) -> Int { caller.id.id }

// What a donor's gift would release can show whether they've given, so others may not ask that.
pub fn require_self_or_staff(user: MaybeStaff<User>, donor_id: Int) {
  if user.staff is none and account_id(user.caller) != donor_id {
    fail error.forbidden("Only staff can ask about another donor's gift.")
  }
}

// ## Tables

pub type Accounts {}

Accounts is tables.OfMember {
  name = "account"
  member_column = "id"
}

pub Accounts is row_ids.Table {
  Key = Int
  fn column() -> row_ids.Column { Accounts.whole().ids_in("id") }
}

pub data Person is Json, Row { id: Id<Accounts>, name: Text }

// All that one donor is shown of another's account.
pub fn people() -> sql.Rows<Person> { "select id, name from {Accounts.whole().shared()}" }

pub fn accounts_for_staff(staff: Staff<User>) -> sql.Writable<Accounts, sql.Everyone> {
  Accounts.whole().for_staff(staff)
}

pub type Appeals {}
Appeals is tables.Shared { name = "appeal" }

pub Appeals is row_ids.Table {
  Key = Int
  fn column() -> row_ids.Column { Appeals.whole().ids_in("id") }
}

pub fn appeals_for_staff(_: StaffWriter) -> sql.Writable<Appeals, sql.Everyone> { Appeals.rows() }

pub fn appeals() -> sql.Rows<Appeals> { Appeals.rows().read_only() }

data AppealKey is Row { id: Int }

// Fails with 404 if there's no such appeal.
pub fn require_appeal(edit tx: Tx, id: Int) { _ = error.found(tx.find<AppealKey>(appeals(), id)) }

// Any write to an appeal can change what falls due, so they all take turns. Its rows can only be
// written with one of these.
pub check Locked { pub appeal: Int }

pub fn lock_appeal(edit tx: Tx, id: Int) -> Locked {
  Locked { appeal: error.found(tx.find_for_update<AppealKey>(Appeals.rows(), id)).id }
}

pub type Trustees {}
Trustees is tables.Shared { name = "trustee" }

pub fn trustees_for_staff(_: StaffWriter) -> sql.Writable<Trustees, sql.Everyone> {
  Trustees.rows()
}

pub fn trustees(appeal: Int) -> sql.Rows<Trustees> {
  Trustees.rows().where("appeal_id = {appeal}").read_only()
}

pub type Funds {}
Funds is tables.Shared { name = "fund" }

pub Funds is row_ids.Table {
  Key = Int
  fn column() -> row_ids.Column { Funds.whole().ids_in("id") }
}

pub fn funds(appeal: Int) -> sql.Rows<Funds> {
  Funds.rows().where("appeal_id = {appeal}").read_only()
}

pub fn funds_for_staff(_: StaffWriter, locked: Locked) -> sql.Writable<Funds, sql.Everyone> {
  Funds.rows().restrict_to("appeal_id = {locked.appeal}")
}

pub type Gifts {}
Gifts is tables.Shared { name = "gift" }

pub Gifts is row_ids.Table {
  Key = Int
  fn column() -> row_ids.Column { Gifts.whole().ids_in("id") }
}

// src/main.stet says what may call this.
pub fn recorded_gifts(appeal: Int) -> sql.Rows<Gifts> {
  Gifts.rows().where("appeal_id = {appeal}").read_only()
}

// Everyone's gifts that stand, which may only be shown as totals.
pub fn gifts_to_tally(appeal: Int) -> sql.Rows<Gifts> {
  recorded_gifts(appeal).where("voided_at is null")
}

// Gifts are numbered in turn, so the gap between two ids counts the gifts that others have made.
pub fn sees_gift_ids(user: MaybeStaff<User>) -> Bool { user.staff is not none }

// A gift as it's shown. Its id is optional in a list, since a donor isn't shown that.
pub data GiftView<Key = Id<Gifts>> {
  id: Key,
  fund_id: Int,
  cents: Int,
  donor_id: Int?,
  recorded_at: Moment,
  voided_at: Moment?,
  reason: Text?,
  voided_by: Int?,
  replacement_id: Int?,
}

pub GiftView<Key: Row> is Row
pub GiftView<Key: Json> is Json { writes_null = true }

// A page's `next` shows its sort key, so gifts are paged by `place`, which for a donor counts
// nobody else's gifts.
pub data VisibleGift is Row { place: Int, gift: GiftView<Int?> }

// Staff see everyone's gifts, and a donor only their own, without who voided one or why.
pub fn visible_gifts(user: MaybeStaff<User>, appeal: Int) -> sql.Rows<VisibleGift> {
  if user.staff is not none {
    return "select id as place, gift.* from {recorded_gifts(appeal)}"
  }

  """
    select row_number() over (order by id) as place, null::bigint as id,
      fund_id, cents, donor_id, recorded_at, voided_at,
      null::text as reason, null::bigint as voided_by, null::bigint as replacement_id
    from {recorded_gifts(appeal)} where donor_id = {account_id(user.caller)}
    """
}

pub fn gifts_for_staff(_: StaffWriter, locked: Locked) -> sql.Writable<Gifts, sql.Everyone> {
  Gifts.rows().restrict_to("appeal_id = {locked.appeal}")
}

pub type Pledges {}
Pledges is tables.Shared { name = "pledge" }

pub Pledges is row_ids.Table {
  Key = Int
  fn column() -> row_ids.Column { Pledges.whole().ids_in("id") }
}

// A pledge is a challenge to others, so everyone who's signed in sees it. One that's withdrawn
// while suspended keeps its row, which its entry in what's due refers to.
pub fn pledges(appeal: Int) -> sql.Rows<Pledges> {
  Pledges.rows()
    .where("""
      appeal_id = {appeal}
      and id not in (select due.pledge_id from {entries(appeal)} where due.status = 'withdrawn')
      """)
    .read_only()
}

// This is the only way to write a pledge, so staff can't make one, or agree to one, for a donor.
pub fn own_pledges(donor: Pledger, locked: Locked) -> sql.Writable<Pledges, sql.Everyone> {
  Pledges.rows().restrict_to("appeal_id = {locked.appeal} and donor_id = {donor.id}")
}

// An entry for each pledge that has ever fallen due, whether or not it still is. The table and its
// route are called "due".
pub type Entries = DuePledges

// Keep this name. A reply that's saved for an idempotency key has it, and a build that doesn't know
// it can't send that reply again.
pub type DuePledges {}
DuePledges is tables.Shared { name = "due" }

pub DuePledges is row_ids.Table {
  Key = Int
  fn column() -> row_ids.Column { Entries.whole().ids_in("id") }
}

pub fn entries(appeal: Int) -> sql.Rows<Entries> {
  Entries.rows().where("appeal_id = {appeal}").read_only()
}

// For joining to an appeal's pledges. Given the appeal too, Postgres may go through all of its
// entries for each pledge, until it has statistics on that appeal.
pub fn all_entries() -> sql.Rows<Entries> { Entries.rows().read_only() }

// package.stet lets only settling.stet and voids.stet call this.
pub fn entries_to_settle(locked: Locked) -> sql.Writable<Entries, sql.Everyone> {
  Entries.rows().restrict_to("appeal_id = {locked.appeal}")
}

pub fn entries_to_mark(_: StaffWriter, locked: Locked) -> sql.Writable<Entries, sql.Everyone> {
  Entries.rows().restrict_to("appeal_id = {locked.appeal}")
}

pub fn own_entries(donor: Pledger, locked: Locked) -> sql.Writable<Entries, sql.Everyone> {
  Entries.rows().restrict_to("appeal_id = {locked.appeal} and donor_id = {donor.id}")
}
