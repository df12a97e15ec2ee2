// The tables. `stet test` checks every statement in the program against them.
import sql
import server/db
import server/db_rules
import server/idempotency_sql

pub type Migrations {}

// What names.key makes of a key from before twin dashes matched. It's part of migrations that have
// landed, so never edit it.
const twins_folded: Sql = """
  replace(replace(replace(replace(name_key,
    '\u{2212}', '-'), '\u{301c}', '~'), '\u{2225}', '\u{2016}'), '\u{2226}', '\u{2016}\u{338}')
  """

// At startup the server runs any of these that it hasn't run before. To change a table, add a step
// at the end, and never edit one that has run. For a rule that spans rows, such as a total, add a
// step from server/db_rules (`stet doc SQL-RULES.checked`).
pub Migrations is db.Schema {
  steps = [
    // Another app has another id, so neither starts on the other's database. Only change it if you
    // copy this project to begin a new app.
    db.app_id("77fa299ed584371e"),
    idempotency_sql.create_table,
    db.step(
      "create_account",
      """
        create table account (
          id bigserial primary key,
          name text not null,
          role text not null,
          token_hash bytea unique);
        insert into account (name, role) values ('admin', 'admin')
        """,
    ),
    db.step(
      "create_cell",
      """
        create table cell (
          id bigserial primary key,
          name text not null,
          name_key text not null unique,
          positions integer not null check (positions >= 0),
          tools integer not null check (tools >= 0),
          inputs integer not null check (inputs >= 0),
          outputs integer not null check (outputs >= 0))
        """,
    ),
    db.step(
      "create_slot",
      """
        create table slot (
          cell_id bigint not null references cell,
          kind text not null check (kind in ('position', 'tool', 'input', 'output')),
          number integer not null check (number >= 1),
          name_key text not null,
          definition jsonb not null check (definition ->> 'kind' = kind),
          primary key (cell_id, kind, number));
        create unique index signal_by_name on slot (cell_id, kind, name_key)
          where kind in ('input', 'output')
        """,
    ),
    db.step(
      "create_routine",
      """
        create table routine (
          id bigserial primary key,
          cell_id bigint not null references cell,
          name text not null,
          name_key text not null,
          steps jsonb not null,
          created_by bigint not null references account,
          created_at timestamptz not null default now(),
          unique (cell_id, name_key),
          unique (cell_id, id));
        create table slot_use (
          routine_id bigint not null,
          cell_id bigint not null,
          kind text not null,
          number integer not null,
          primary key (routine_id, kind, number),
          foreign key (cell_id, routine_id) references routine (cell_id, id) on delete cascade,
          foreign key (cell_id, kind, number) references slot);
        create index slot_use_by_slot on slot_use (cell_id, kind, number)
        """,
    ),
    db.step(
      "create_routine_origin",
      """
        create table routine_origin (
          routine_id bigint primary key references routine on delete cascade,
          origin jsonb not null)
        """,
    ),
    db.step(
      "add_confirmation",
      """
        alter table slot
          add confirmed_by bigint references account,
          add confirmed_at timestamptz,
          add check ((confirmed_by is null) = (confirmed_at is null)),
          add check (confirmed_at is null or kind = 'position')
        """,
    ),
    db_rules.on_update(
      "only_teaching_changes_a_slot",
      "slot",
      """
        new.definition = old.definition
          or (new.definition - 'pose' = old.definition - 'pose' and new.confirmed_at is null)
        """,
    ),
    db.step(
      "add_release",
      """
        alter table routine
          add released_by bigint references account,
          add released_at timestamptz,
          add check ((released_by is null) = (released_at is null))
        """,
    ),
    db_rules.always(
      "released_is_confirmed",
      "routine",
      """
        released_at is null or not exists (
          select 1 from slot_use
          join slot on slot.cell_id = slot_use.cell_id
            and slot.kind = slot_use.kind and slot.number = slot_use.number
          where slot_use.routine_id = routine.id
            and slot.kind = 'position' and slot.confirmed_at is null)
        """,
    ),
    // The rules about slots in use go by slot_use, so it has to list just the slots that the steps
    // use. A step keeps its slot's number in a member that's named for the slot's kind.
    db_rules.always(
      "uses_match_steps",
      "routine",
      """
        array(
          select kind || ' ' || number from slot_use
          where slot_use.routine_id = routine.id order by 1)
        = array(
          select distinct member.key || ' ' || member.value
          from jsonb_array_elements(routine.steps) step, jsonb_each_text(step.value) member
          where member.key in ('position', 'tool', 'input', 'output') order by 1)
        """,
    ),
    db_rules.on_delete(
      "slot_is_not_replaced",
      "slot",
      """
        not exists (
          select 1 from slot
          where slot.cell_id = old.cell_id and slot.kind = old.kind and slot.number = old.number)
        """,
    ),
    db_rules.on_update(
      "steps_never_change",
      "routine",
      "new.cell_id = old.cell_id and new.steps = old.steps",
    ),
    db_rules.on_delete("released_is_not_deleted", "routine", "old.released_at is null"),
    db_rules.on_insert("slot_starts_unconfirmed", "slot", "new.confirmed_at is null"),
    db_rules.on_insert("routine_starts_unreleased", "routine", "new.released_at is null"),
    db_rules.on_update(
      "only_a_supervisor_confirms",
      "slot",
      """
        new.confirmed_by is null or exists (
          select 1 from account where account.id = new.confirmed_by and account.role = 'supervisor')
        """,
    ),
    db_rules.on_update(
      "only_a_supervisor_releases",
      "routine",
      """
        new.released_by is null or exists (
          select 1 from account where account.id = new.released_by and account.role = 'supervisor')
        """,
    ),
    // A stored token would outlast a change of ADMIN_TOKEN, and no route could revoke it.
    db.step(
      "first_admin_has_no_stored_token",
      """
        update account set token_hash = null where id = 1;
        alter table account
          add constraint first_admin_has_no_stored_token check (id <> 1 or token_hash is null)
        """,
    ).ignorable(),
    // This is the check that only a position is confirmed.
    db.step("confirm_any_slot", "alter table slot drop constraint slot_check2").ignorable(),
    // A slot that's already stored never waits. One that an older server adds while it's still
    // running does, since a copy may have added it.
    db.step(
      "add_is_from_copy",
      """
        alter table slot add is_from_copy boolean not null default false;
        alter table slot alter is_from_copy set default true
        """,
    ).block_rollback(),
    db_rules.on_update("is_from_copy_never_changes", "slot", "new.is_from_copy = old.is_from_copy"),
    db_rules.always(
      "released_has_no_waiting_slot",
      "routine",
      """
        released_at is null or not exists (
          select 1 from slot_use
          join slot on slot.cell_id = slot_use.cell_id
            and slot.kind = slot_use.kind and slot.number = slot_use.number
          where slot_use.routine_id = routine.id
            and slot.is_from_copy and slot.confirmed_at is null)
        """,
    ),
    // Names that differed may now share a key, and they all stay. So a row whose key changes gets a
    // `tiebreak`. The unique indexes then miss a clash with that row, and the routes look for one.
    db.step(
      "fold_twins_in_cell",
      """
        alter table cell add tiebreak bigint not null default 0;
        alter table cell drop constraint cell_name_key_key;
        alter table cell add constraint cell_name_key_key unique (name_key, tiebreak);
        update cell set name_key = {twins_folded}, tiebreak = id
        where name_key <> {twins_folded}
        """,
    ).block_rollback(),
    db.step(
      "fold_twins_in_routine",
      """
        alter table routine add tiebreak bigint not null default 0;
        alter table routine drop constraint routine_cell_id_name_key_key;
        alter table routine
          add constraint routine_cell_id_name_key_key unique (cell_id, name_key, tiebreak);
        update routine set name_key = {twins_folded}, tiebreak = id
        where name_key <> {twins_folded}
        """,
    ).block_rollback(),
    db.step(
      "fold_twins_in_slot",
      """
        alter table slot add tiebreak bigint not null default 0;
        drop index signal_by_name;
        create unique index signal_by_name on slot (cell_id, kind, name_key, tiebreak)
          where kind in ('input', 'output');
        update slot set name_key = {twins_folded}, tiebreak = number
        where name_key <> {twins_folded}
        """,
    ).block_rollback(),
    // A link goes with either of its slots, or when its source is taught. The trigger fires for any
    // update that sets the definition, even to what it was, which a rule on the row couldn't see.
    db.step(
      "create_position_link",
      """
        create table position_link (
          source_cell_id bigint not null,
          source_number integer not null,
          target_cell_id bigint not null check (target_cell_id <> source_cell_id),
          target_number integer not null,
          kind text not null default 'position' check (kind = 'position'),
          primary key (source_cell_id, source_number, target_cell_id),
          foreign key (source_cell_id, kind, source_number) references slot on delete cascade,
          foreign key (target_cell_id, kind, target_number) references slot on delete cascade);
        create index position_link_by_target on position_link (target_cell_id, target_number);
        create function end_links() returns trigger language plpgsql as $$
          begin
            delete from position_link
            where source_cell_id = old.cell_id and kind = old.kind and source_number = old.number;
            return null;
          end $$;
        create trigger teaching_ends_links after update of definition on slot
          for each row execute function end_links()
        """,
    ),
    // While this has a row, a server makes every name's key again before it serves.
    db.step("create_stale_keys", "create table stale_keys (reason text not null)").ignorable(),
    db.step("keep_numbers_apart", "insert into stale_keys values ('1② is not 12')")
      .block_rollback(),
    db.step("join_wide_marks", "insert into stale_keys values ('ト゛ is ド')").block_rollback(),
    // A link that a choice set also goes with the copy that last chose it. Stored links have none.
    db.step(
      "add_chosen_by",
      """
        alter table position_link
          add chosen_by bigint,
          add foreign key (target_cell_id, chosen_by) references routine (cell_id, id)
            on delete cascade;
        create index position_link_by_chooser on position_link (chosen_by)
          where chosen_by is not null
        """,
    ).block_rollback(),
    // A position that `separate` added is never a match. One that's already stored still is.
    db.step(
      "add_is_separate",
      """
        alter table slot
          add is_separate boolean not null default false check (kind = 'position' or not is_separate)
        """,
    ).block_rollback(),
    db_rules.on_update("is_separate_never_changes", "slot", "new.is_separate = old.is_separate"),
  ]
}
