// The steps that made the tables, release by release. For the tables and rules as they are today,
// read database.md. The tests check every statement in the program against these.
import server/db
import server/db_group
import server/db_rules
import server/idempotency_sql
import server/jobs_sql
import server/members_sql
import server/session_sql

pub type Migrations {}

// At startup the server runs any steps that it hasn't run before. To change a table, add a list at
// the end of this file, name it here, and update database.md. Never edit a step that has run.
pub Migrations is db.Schema { steps = with_address_changes }

pub const first_release: List<db.Step> = [
  // Another app has another id, so neither starts on the other's database.
  db.app_id("294733918df41a28"),
  idempotency_sql.create_table,
  db.step(
    "create_ticket",
    """
      create table ticket (
        id bigserial primary key,
        email text not null,
        bike text not null,
        problem text not null,
        taken_in_at timestamptz not null default now());
      create index ticket_by_email on ticket (email, id)
      """,
  ),
  jobs_sql.create_calls_table,
  members_sql.create_email_code_table,
  session_sql.create_table,
  db_group.create_table,
  db.step(
    "create_ticket_line",
    """
      alter table ticket add estimate_cents bigint not null default 0;
      create table ticket_line (
        ticket_id bigint not null references ticket,
        id bigserial,
        kind text not null,
        description text not null,
        quantity bigint not null,
        unit_cents bigint not null,
        primary key (ticket_id, id))
      """,
  ),
  db.step(
    "create_approval",
    """
      alter table ticket add status text not null default 'draft', add approved_cents bigint;
      create index ticket_by_status on ticket (status, id);
      create table approval (
        ticket_id bigint not null references ticket,
        number bigint not null,
        email text not null,
        total_cents bigint not null,
        approved_at timestamptz not null,
        primary key (ticket_id, number))
      """,
  ),
  db.step(
    "add_storage",
    """
      alter table ticket
        add is_waiting_for_parts boolean not null default false,
        add storage_cents_per_day bigint not null default 0,
        add next_storage_at timestamptz;
      create index ticket_by_storage_time on ticket (next_storage_at, id)
        where next_storage_at is not null
      """,
  ),

  // The server's own changes are proved to keep these rules. The database checks them too, for
  // the sake of migrations and edits by hand.
  db.step(
    "check_work_is_approved",
    """
      alter table ticket add constraint work_is_approved check (
        status not in ('approved', 'in_progress', 'finished')
        or (approved_cents is not null and 10 * estimate_cents <= 11 * approved_cents))
      """,
  ),
  db_rules.always(
    "estimate_adds_up",
    "ticket",
    """
      estimate_cents =
        (select coalesce(sum(quantity * unit_cents), 0) from ticket_line where ticket_id = ticket.id)
      """,
  ),

  // `with_corrections` drops this.
  db_rules.always(
    "last_approval_counts",
    "ticket",
    """
      approved_cents is not distinct from
        (select total_cents from approval where ticket_id = ticket.id order by number desc limit 1)
      """,
  ),
  db_rules.on_insert(
    "approved_by_owner",
    "approval",
    "new.email = (select email from ticket where id = new.ticket_id)",
  ),
  db_rules.on_update("approval_is_final", "approval", "false"),
]

const with_stricter_rules: List<db.Step> = first_release + [
  // `with_corrections` drops these two. The first said that the approvals were numbered 1, 2, 3 and
  // so on, all by the ticket's owner. It comes before the next two steps, which would keep a ticket
  // that breaks it from being repaired.
  db_rules.always(
    "approvals_are_in_order",
    "ticket",
    """
      (select coalesce(max(number), 0) = count(*) from approval where ticket_id = ticket.id)
      and not exists (select 1 from approval
        where ticket_id = ticket.id and (number < 1 or email <> ticket.email))
      """,
  ),
  db_rules.on_update("address_is_final", "ticket", "new.email = old.email"),

  // An approval only goes when its whole ticket is erased.
  db_rules.on_delete(
    "approval_is_kept",
    "approval",
    "not exists (select 1 from ticket where id = old.ticket_id)",
  ),
  db.step(
    "check_waits_for_parts",
    """
      alter table ticket
        add constraint no_work_while_waiting check (
          not (status = 'in_progress' and is_waiting_for_parts)),
        add constraint storage_follows_the_wait check (
          (next_storage_at is not null)
          = (status = 'approved' and is_waiting_for_parts and storage_cents_per_day > 0));
      alter table ticket_line
        add constraint storage_is_one_line check ((kind = 'storage') = (id = 0))
      """,
  ),
  db_rules.always(
    "storage_has_its_price",
    "ticket",
    """
      not exists (select 1 from ticket_line
        where ticket_id = ticket.id and id = 0 and unit_cents <> ticket.storage_cents_per_day)
      """,
  ),
  db_rules.on_update(
    "storage_price_is_final",
    "ticket",
    "new.storage_cents_per_day = old.storage_cents_per_day",
  ),

  // The server can't read a row with any other value. These are `not valid`, which leaves stored
  // rows unchecked, because an approval or a price that broke one couldn't be repaired.
  db.step(
    "check_ticket_values",
    """
      alter table ticket
        add constraint status_is_known check (status in ('draft', 'quoted', 'approved',
          'in_progress', 'paused', 'finished', 'declined', 'canceled')) not valid,
        add constraint ticket_is_in_range check (
          estimate_cents between 0 and 1000000000000
          and storage_cents_per_day between 0 and 100000000
          and isfinite(taken_in_at) and isfinite(next_storage_at)) not valid
      """,
  ).ignorable(),
  db.step(
    "check_line_values",
    """
      alter table ticket_line
        add constraint kind_is_known check (kind in ('labor', 'part', 'storage')) not valid,
        add constraint line_is_in_range check (
          quantity between 1 and 100000 and unit_cents between 0 and 100000000) not valid
      """,
  ).ignorable(),
  db.step(
    "check_approval_values",
    """
      alter table approval add constraint approval_is_in_range check (
        total_cents between 0 and 1000000000000 and isfinite(approved_at)) not valid
      """,
  ).ignorable(),
]

const with_offers: List<db.Step> = with_stricter_rules + [
  // An older build wouldn't lapse an offer when it changed the offer's ticket, so it mustn't
  // start.
  db.step(
    "create_offer",
    """
      create table offer (
        ticket_id bigint not null references ticket on delete cascade,
        id bigserial,
        terms jsonb not null,
        status text not null,
        primary key (ticket_id, id))
      """,
  ).block_rollback(),
  db.step(
    "check_offer_values",
    """
      alter table offer
        add constraint offer_status_is_known check (
          status in ('open', 'accepted', 'rejected', 'withdrawn', 'lapsed')),
        add constraint offered_lines_are_in_range check (
          terms -> 'lines' is not distinct from jsonb_path_query_array(terms, '$.lines[*] ? (
            (@.kind == "labor" || @.kind == "part")
            && @.quantity >= 1 && @.quantity <= 100000
            && @.unit_cents >= 0 && @.unit_cents <= 100000000)'))
      """,
  ),
  db_rules.on_update(
    "offer_ends_once",
    "offer",
    """
      old.status = 'open'
      and new.ticket_id = old.ticket_id and new.id = old.id and new.terms = old.terms
      """,
  ),
  db_rules.on_delete(
    "offer_is_kept",
    "offer",
    "not exists (select 1 from ticket where id = old.ticket_id)",
  ),

  // These two also stop an older build that's still running from leaving an offer open.
  db_rules.always(
    "open_offers_can_be_taken",
    "ticket",
    """
      not exists (select 1 from offer
        where offer.ticket_id = ticket.id and offer.status = 'open' and (
          ticket.status not in ('quoted', 'approved', 'in_progress', 'paused')
          or not (offer.terms -> 'replaces') <@ (
            select coalesce(jsonb_agg(ticket_line.id), '[]') from ticket_line
            where ticket_line.ticket_id = ticket.id and ticket_line.id <> 0)))
      """,
  ),
  db_rules.on_update(
    "edit_lapses_offers",
    "ticket_line",
    """
      not exists (select 1 from offer
        where offer.ticket_id = old.ticket_id and offer.status = 'open'
          and (offer.terms -> 'replaces') @> to_jsonb(old.id))
      """,
  ),
]

pub const with_corrections: List<db.Step> = with_offers + [
  // An address can now be corrected, so these three take over from the three that are dropped
  // below. An approval by an earlier address is kept, but doesn't count.
  db_rules.always(
    "owners_last_approval_counts",
    "ticket",
    """
      approved_cents is not distinct from
        (select case when email = ticket.email then total_cents end from approval
          where ticket_id = ticket.id order by number desc limit 1)
      """,
  ),
  db_rules.always(
    "approvals_are_numbered",
    "ticket",
    """
      (select coalesce(max(number), 0) = count(*) from approval where ticket_id = ticket.id)
      and not exists (select 1 from approval where ticket_id = ticket.id and number < 1)
      """,
  ),
  db_rules.on_update(
    "new_address_is_asked",
    "ticket",
    """
      new.email = old.email
      or (old.status not in ('finished', 'declined', 'canceled')
        and new.status in ('draft', 'quoted', 'paused'))
      """,
  ),
  db_rules.drop("last_approval_counts"),
  db_rules.drop("approvals_are_in_order"),

  // An older build couldn't change a ticket that an earlier address had approved, and could
  // finish sending a mail to that address, so it mustn't start.
  db_rules.drop("address_is_final").block_rollback(),
  db.step("count_corrections", "alter table ticket add corrections bigint not null default 0"),
]

const with_address_changes: List<db.Step> = with_corrections + [
  // An older build would correct an address and keep no record of it, so it mustn't start.
  db.step(
    "create_address_change",
    """
      create table address_change (
        ticket_id bigint not null references ticket on delete cascade,
        id bigserial,
        from_email text not null,
        to_email text not null,
        mechanic text not null,
        changed_at timestamptz not null constraint changed_at_is_finite check (isfinite(changed_at)),
        primary key (ticket_id, id))
      """,
  ).block_rollback(),
  db_rules.on_update("address_change_is_final", "address_change", "false"),
  db_rules.on_delete(
    "address_change_is_kept",
    "address_change",
    "not exists (select 1 from ticket where id = old.ticket_id)",
  ),

  // This stops such a build that's still running. An edit by hand isn't counted as a correction.
  db_rules.on_update(
    "correction_is_recorded",
    "ticket",
    """
      new.corrections = old.corrections
      or (select from_email = old.email and to_email = new.email from address_change
        where ticket_id = new.id order by id desc limit 1)
      """,
  ),
]
