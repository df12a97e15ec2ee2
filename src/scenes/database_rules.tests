// Tries the database's own rules with plain SQL, as a route that forgot a check would.
import /src/access { Role }
import /src/main
import /src/slots { Kind }
import ./helpers/factories { open_factory }
import ./helpers/samples { input, position }
import ./helpers/service { with_server }
import ./helpers/stored { stored_links, verdict_on }

with main

test "the database refuses to overwrite a slot, or to keep a confirmation for another pose" {
  with_server(() => {
    factory = open_factory()
    _ = factory.add_picking()
    expect factory.confirm(factory.cell_a, 1, 0).status() == 204
    expect verdict_on("insert into slot select * from slot where kind = 'tool'")
      .contains("slot_pkey")
    expect verdict_on("delete from slot where kind = 'tool'").contains("slot_use")
    expect verdict_on("""
      update slot set definition = jsonb_set(definition, '\{name}', '"x"') where kind = 'input'
      """)
      .contains("only_teaching_changes_a_slot")
    expect verdict_on("""
      update slot set definition = jsonb_set(definition, '\{pose,x}', '9')
      where kind = 'position' and number = 1
      """)
      .contains("only_teaching_changes_a_slot")
    expect verdict_on("""
      update slot set definition = jsonb_set(definition, '\{pose,x}', '9')
      where kind = 'position' and number = 2
      """)
      == "accepted"
  })
}

test "the database refuses a routine whose steps and recorded uses differ" {
  with_server(() => {
    factory = open_factory()
    _ = factory.add_picking()
    factory.define(factory.cell_a, 3, position("予備", 0))
    verdicts = [
      verdict_on("delete from slot_use where kind = {each(Kind.all)} and number = 1"),
      verdict_on("update slot_use set number = 3 where number = 2"),
      verdict_on("insert into slot_use select id, cell_id, 'position', 3 from routine"),
      verdict_on("update routine set steps = jsonb_set(steps, '\{1,position}', '3')"),
      verdict_on("""
        insert into routine (cell_id, name, name_key, steps, created_by)
        select cell_id, 'x', 'x', steps, created_by from routine
        """),
    ]

    for verdict in verdicts { expect verdict.contains("uses_match_steps") }
  })
}

test "the database refuses to replace a slot, reorder steps or delete what's released" {
  with_server(() => {
    factory = open_factory()
    _ = factory.add_released_picking()
    factory.define(factory.cell_a, 2, input("予備"))
    expect verdict_on("""
      with freed as (delete from slot where kind = 'input' and number = 2 returning *)
      insert into slot (cell_id, kind, number, name_key, definition)
      select cell_id, kind, number, 'x', jsonb_set(definition, '\{name}', '"x"') from freed
      """)
      .contains("slot_is_not_replaced")
    expect verdict_on("update routine set steps = (steps - 0) || (steps -> 0)")
      .contains("steps_never_change")
    expect verdict_on("delete from routine").contains("released_is_not_deleted")
  })
}

test "the database refuses a confirmation or a release that's copied, or isn't a supervisor's" {
  with_server(() => {
    factory = open_factory()
    _ = factory.add_released_picking()
    expect verdict_on("""
      insert into slot (cell_id, kind, number, name_key, definition, confirmed_by, confirmed_at)
      select {factory.cell_b}, kind, number, name_key, definition, confirmed_by, confirmed_at
      from slot
      """)
      .contains("slot_starts_unconfirmed")
    expect verdict_on("""
      insert into routine (cell_id, name, name_key, steps, created_by, released_by, released_at)
      select {factory.cell_b}, name, name_key, jsonb_build_array(steps -> 5), created_by,
        released_by, released_at
      from routine
      """)
      .contains("routine_starts_unreleased")

    role = each(Role.all)
    confirming = verdict_on("""
      update slot set confirmed_by = (select id from account where role = {role})
      where kind = 'position'
      """)
    releasing =
      verdict_on("update routine set released_by = (select id from account where role = {role})")
    if role == :supervisor {
      expect confirming == "accepted" and releasing == "accepted"
    } else {
      expect confirming.contains("only_a_supervisor_confirms")
      expect releasing.contains("only_a_supervisor_releases")
    }
  })
}

test "the database refuses a release with a waiting slot, or a wait that ends unconfirmed" {
  with_server(() => {
    factory = open_factory()
    id = factory.copy_to_b(factory.add_gripping())
    expect verdict_on("update routine set released_by = 2, released_at = now()")
      .contains("released_has_no_waiting_slot")
    expect verdict_on("update slot set is_from_copy = false").contains("is_from_copy_never_changes")
    expect verdict_on("update slot set confirmed_by = 3, confirmed_at = now()")
      .contains("only_a_supervisor_confirms")

    expect verdict_on("update slot set confirmed_by = 2, confirmed_at = now()") == "accepted"
    expect factory.release(id).status() == 200
    expect verdict_on("""
      update slot set confirmed_by = null, confirmed_at = null where kind = {each("tool", "output")}
      """)
      .contains("released_has_no_waiting_slot")
  })
}

test "the database ends a link when either slot is freed, or its source is given any pose" {
  with_server(() => {
    factory = open_factory()
    _ = factory.copy_to_b(factory.add_moves(1)[0])
    expect verdict_on("delete from routine") == "accepted" and stored_links() == ["1/1→2/1"]
    expect verdict_on("update position_link set target_number = 2").contains("target_number_fkey")

    verdict = match each(0, 1, 2) {
      0 => verdict_on("update slot set definition = definition where cell_id = 1")
      cell => verdict_on("delete from slot where cell_id = {cell}")
    }

    expect verdict == "accepted" and stored_links().is_empty()
  })
}
