// The tables, and the rules that the database keeps by itself.
import server/db
import server/db_rules
import server/idempotency_sql

pub type Migrations {}

// At startup the server runs any of these that it hasn't run before. To change a table, add a step
// at the end, and never edit one that has run. So the list still has what was later dropped, and
// each such step has a comment that begins with "Dropped later". Every other rule is in force.
pub Migrations is db.Schema {
  steps = [
    // Another app has another id, so neither starts on the other's database. Only change it if you
    // copy this project to begin a new app.
    db.app_id("9e35bbeb385e06dc"),
    idempotency_sql.create_table,
    db.step(
      "create_account",
      """
        create table account (
          id bigserial primary key,
          name text not null,
          role text not null,
          token_hash bytea unique);
        insert into account (name, role) values ('admin', 'staff')
        """,
    ),
    db.step("create_appeal", "create table appeal (id bigserial primary key, name text not null)"),
    db.step(
      "create_trustee",
      """
        create table trustee (
          appeal_id bigint not null references appeal,
          donor_id bigint not null references account,
          primary key (appeal_id, donor_id))
        """,
    ),
    db.step(
      "create_fund",
      """
        create table fund (
          id bigserial primary key,
          appeal_id bigint not null references appeal,
          name text not null,
          target_cents bigint not null check (target_cents > 0),
          unique (appeal_id, id),
          unique (appeal_id, name))
        """,
    ),
    // Dropped later: the index gift_by_fund, for standing_gift_by_fund.
    db.step(
      "create_gift",
      """
        create table gift (
          id bigserial primary key,
          appeal_id bigint not null,
          fund_id bigint not null,
          cents bigint not null check (cents > 0),
          donor_id bigint references account,
          recorded_at timestamptz not null default now(),
          foreign key (appeal_id, fund_id) references fund (appeal_id, id));
        create index gift_by_appeal on gift (appeal_id, id);
        create index gift_by_fund on gift (appeal_id, fund_id) include (cents);
        create index gift_by_donor on gift (appeal_id, donor_id, id)
        """,
    ),
    // Dropped later, for gift_is_only_voided_once.
    db_rules.on_update("gift_is_never_changed", "gift", "false"),
    db_rules.on_delete("gift_is_never_deleted", "gift", "false"),
    db.step(
      "create_pledge",
      """
        create table pledge (
          id bigserial primary key,
          appeal_id bigint not null,
          donor_id bigint not null references account,
          fund_id bigint not null,
          cents bigint not null check (cents > 0),
          awaited_fund_id bigint,
          awaited_cents bigint check (awaited_cents > 0),
          awaited_trustees bigint check (awaited_trustees > 0),
          awaited_donor_id bigint references account,
          is_agreed boolean not null default false,
          constraint one_condition check (
            num_nonnulls(awaited_fund_id, awaited_trustees, awaited_donor_id) = 1
            and (awaited_fund_id is null) = (awaited_cents is null)),
          foreign key (appeal_id, fund_id) references fund (appeal_id, id),
          foreign key (appeal_id, awaited_fund_id) references fund (appeal_id, id));
        create index pledge_by_appeal on pledge (appeal_id, id)
        """,
    ),
    // The unique key gives a pledge at most one entry. The foreign key makes that for exactly what
    // was promised, and keeps the pledge's row from being deleted. So a suspended pledge is
    // withdrawn by setting its entry's status.
    db.step(
      "create_due",
      """
        alter table pledge add unique (id, appeal_id, donor_id, fund_id, cents);
        create table due (
          id bigserial primary key,
          pledge_id bigint not null unique,
          appeal_id bigint not null,
          donor_id bigint not null,
          fund_id bigint not null,
          cents bigint not null,
          cause text not null,
          cause_id bigint not null,
          round bigint not null,
          in_circle boolean not null,
          explanation text not null,
          due_at timestamptz not null default now(),
          foreign key (pledge_id, appeal_id, donor_id, fund_id, cents)
            references pledge (id, appeal_id, donor_id, fund_id, cents));
        create index due_by_appeal on due (appeal_id, id)
        """,
    ),
    // Dropped later, for due_keeps_its_entry and the two rules after that.
    db_rules.on_update("due_is_never_changed", "due", "false"),
    db_rules.on_delete("due_is_never_deleted", "due", "false"),
    db_rules.always(
      "circle_has_agreed",
      "due",
      "not in_circle or exists (select 1 from pledge where pledge.id = due.pledge_id and is_agreed)",
    ),
    // What a due pledge rested on has to stay as it was, which src/order.stet supposes.
    db_rules.on_update(
      "pledge_keeps_its_terms",
      "pledge",
      """
        (new.appeal_id, new.donor_id, new.fund_id, new.cents, new.awaited_fund_id,
          new.awaited_cents, new.awaited_trustees, new.awaited_donor_id)
        is not distinct from (old.appeal_id, old.donor_id, old.fund_id, old.cents,
          old.awaited_fund_id, old.awaited_cents, old.awaited_trustees, old.awaited_donor_id)
        """,
    ),
    // Dropped later, for only_due_pledge_stays_agreed, which leaves out suspended pledges.
    db_rules.on_update(
      "due_pledge_stays_agreed",
      "pledge",
      "new.is_agreed or not old.is_agreed or not exists (select 1 from due where due.pledge_id = new.id)",
    ),
    db_rules.on_update("fund_keeps_its_target", "fund", "new.target_cents = old.target_cents"),
    db_rules.on_insert(
      "trustee_precedes_pledges",
      "trustee",
      "not exists (select 1 from pledge where pledge.appeal_id = new.appeal_id)",
    ),
    db_rules.on_update("trustee_is_never_changed", "trustee", "false"),
    db_rules.on_delete("trustee_is_never_deleted", "trustee", "false"),
    // The admin's only token is ADMIN_TOKEN, so changing that has to shut out all who had it.
    db.step(
      "admin_has_no_stored_token",
      """
        update account set token_hash = null where id = 1;
        alter table account add constraint admin_has_no_stored_token
          check (id <> 1 or token_hash is null)
        """,
    ),
    // now() is when the transaction began, which is before it waited for the appeal's lock.
    db.step(
      "gift_is_dated_in_its_turn",
      "alter table gift alter column recorded_at set default statement_timestamp()",
    ).ignorable(),
    db.step(
      "due_is_dated_in_its_turn",
      "alter table due alter column due_at set default statement_timestamp()",
    ).ignorable(),
    // An older build would bill for a suspended pledge.
    db.step(
      "due_has_a_status",
      """
        alter table due
          add column status text not null default 'due'
            check (status in ('due', 'suspended', 'withdrawn')),
          add column restored_at timestamptz;
        create index due_withdrawn on due (appeal_id) where status = 'withdrawn'
        """,
    ).block_rollback(),
    db_rules.on_update(
      "due_keeps_its_entry",
      "due",
      """
        (new.id, new.pledge_id, new.appeal_id, new.donor_id, new.fund_id, new.cents, new.due_at)
        = (old.id, old.pledge_id, old.appeal_id, old.donor_id, old.fund_id, old.cents, old.due_at)
        """,
    ),
    // So a pledge that's due can't be released again.
    db_rules.on_update(
      "only_suspended_is_restored",
      "due",
      """
        case when old.status = 'suspended' and new.status = 'due' then new.restored_at is not null
        else (new.cause, new.cause_id, new.round, new.restored_at)
          is not distinct from (old.cause, old.cause_id, old.round, old.restored_at) end
        """,
    ),
    db_rules.on_update(
      "only_suspended_is_withdrawn",
      "due",
      "old.status = 'suspended' or (old.status = 'due' and new.status <> 'withdrawn')",
    ),
    db_rules.drop("due_is_never_changed"),
    db_rules.on_update(
      "only_due_pledge_stays_agreed",
      "pledge",
      """
        new.is_agreed or not old.is_agreed
        or not exists (select 1 from due where due.pledge_id = new.id and due.status = 'due')
        """,
    ),
    db_rules.drop("due_pledge_stays_agreed"),
    // An older build would count a void gift.
    db.step(
      "gift_can_be_void",
      """
        alter table gift
          add column voided_at timestamptz,
          add column reason text,
          add column voided_by bigint references account,
          add column replacement_id bigint references gift,
          add constraint void_is_recorded check (
            num_nonnulls(voided_at, reason, voided_by) in (0, 3)
            and (replacement_id is null or voided_at is not null))
        """,
    ).block_rollback(),
    db_rules.on_update(
      "gift_is_only_voided_once",
      "gift",
      """
        old.voided_at is null
        and (new.id, new.appeal_id, new.fund_id, new.cents, new.donor_id, new.recorded_at)
          is not distinct from
          (old.id, old.appeal_id, old.fund_id, old.cents, old.donor_id, old.recorded_at)
        """,
    ),
    db_rules.drop("gift_is_never_changed"),
    // With these, tallying the gifts that stand still reads only an index.
    db.step(
      "index_standing_gift_by_fund",
      """
        create index concurrently if not exists standing_gift_by_fund on gift (appeal_id, fund_id)
        include (cents) where voided_at is null
        """,
    ),
    db.step(
      "index_standing_gift_by_donor",
      """
        create index concurrently if not exists standing_gift_by_donor on gift (appeal_id, donor_id)
        where voided_at is null
        """,
    ),
    db.step("drop_gift_by_fund", "drop index concurrently if exists gift_by_fund"),
    // The mark is kept apart from the status, so that a paid pledge counts as any due one does. An
    // older build would bill for it again.
    db.step(
      "due_can_be_paid",
      """
        alter table due
          add column paid_at timestamptz,
          add constraint paid_is_not_withdrawn check (paid_at is null or status <> 'withdrawn')
        """,
    ).block_rollback(),
    // Dropped later, for mark_goes_on_or_off_by_itself, which lets a suspended pledge be marked.
    db_rules.on_update(
      "mark_changes_by_itself",
      "due",
      """
        new.paid_at is not distinct from old.paid_at
        or (new.status = old.status
          and (new.paid_at is null or (old.paid_at is null and old.status = 'due')))
        """,
    ),
    // So marking can't change what's due, and suspending or restoring can't lose a mark.
    db_rules.on_update(
      "mark_goes_on_or_off_by_itself",
      "due",
      """
        new.paid_at is not distinct from old.paid_at
        or (new.status = old.status and (new.paid_at is null or old.paid_at is null))
        """,
    ),
    db_rules.drop("mark_changes_by_itself"),
  ]
}
