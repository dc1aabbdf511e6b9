// The tables, and the rules that the database itself enforces.
import server/db
import server/db_rules
import server/idempotency_sql

pub type Migrations {}

// At startup the server runs any of these that it hasn't run before. To change a table, add a step
// at the end, and never edit one that has run.
pub Migrations is db.Schema {
  steps = [
    db.app_id("f54f1fc26b24b999"),
    idempotency_sql.create_table,
    db.step(
      "create_family",
      """
        create table family (
          id bigserial primary key,
          name text not null,
          time_zone text not null,
          created_at timestamptz not null default now())
        """,
    ),
    db.step(
      "create_member",
      """
        create table member (
          id bigserial primary key,
          family_id bigint not null references family,
          name text not null,
          role text not null check (role in ('sibling', 'helper')),
          token_hash bytea unique,
          unique (family_id, id))
        """,
    ),
    db.step(
      "create_schedule",
      """
        create table schedule (
          id bigserial primary key,
          family_id bigint not null references family,
          kind text not null check (kind in ('need', 'day_center', 'availability')),
          sibling_id bigint check ((sibling_id is not null) = (kind = 'availability')),
          first_day date not null,
          last_day date check (last_day >= first_day),
          weekdays text[] not null,
          skipped_days date[] not null,
          start_time time not null,
          end_time time not null,
          foreign key (family_id, sibling_id) references member (family_id, id));
        create index schedule_by_family on schedule (family_id, id)
        """,
    ),
    db.step(
      "create_visit",
      """
        create table visit (
          id bigserial primary key,
          family_id bigint not null references family,
          sibling_id bigint not null,
          starts_at timestamptz not null,
          ends_at timestamptz not null check (ends_at > starts_at),
          foreign key (family_id, sibling_id) references member (family_id, id));
        create index visit_by_start on visit (family_id, starts_at, id)
        """,
    ),
    db.step(
      "remove_helpers",
      """
        alter table member
          add is_removed boolean not null default false,
          add constraint removed_has_no_token check (not is_removed or token_hash is null)
        """,
    ),
    db.step(
      "create_shift",
      """
        create table shift (
          id bigserial primary key,
          family_id bigint not null references family,
          helper_id bigint not null,
          starts_at timestamptz not null,
          ends_at timestamptz not null check (ends_at > starts_at),
          is_confirmed boolean not null default false,
          foreign key (family_id, helper_id) references member (family_id, id));
        create index shift_by_start on shift (family_id, starts_at, id);
        create index shift_by_helper on shift (family_id, helper_id, starts_at, id)
        """,
    ),
    db.step(
      "create_share",
      """
        alter table member
          add opening_share int check (opening_share between 0 and 1000),
          add constraint siblings_have_shares check ((opening_share is not null) = (role = 'sibling'));
        create table share (
          family_id bigint not null references family,
          starts_at timestamptz not null,
          sibling_id bigint not null,
          share int not null check (share between 0 and 1000),
          set_by bigint not null,
          primary key (family_id, starts_at, sibling_id),
          foreign key (family_id, sibling_id) references member (family_id, id),
          foreign key (family_id, set_by) references member (family_id, id))
        """,
    ),

    // Whichever route or program tries, the shares of a time that has passed stay as they were.
    db_rules.on_insert("share_is_not_backdated", "share", "new.starts_at >= now()"),
    db_rules.on_update("share_is_not_edited", "share", "false"),
    db_rules.on_delete("share_that_began_is_kept", "share", "old.starts_at >= now()"),
    db_rules.on_update(
      "opening_share_is_final",
      "member",
      "new.opening_share is not distinct from old.opening_share",
    ),

    db.step(
      "create_decline",
      """
        create table decline (
          id bigserial primary key,
          family_id bigint not null references family,
          sibling_id bigint not null,
          starts_at timestamptz not null,
          ends_at timestamptz not null check (ends_at > starts_at),
          foreign key (family_id, sibling_id) references member (family_id, id));
        create index decline_by_start on decline (family_id, starts_at, id)
        """,
    ),
  ]
}
