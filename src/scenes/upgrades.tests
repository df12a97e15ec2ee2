// Starts the server on databases that earlier builds wrote.
import sql
import server/scenarios { kill, start }
import server/test_db
import /src/main
import /src/names
import ./helpers/factories { open_factory }
import ./helpers/replies { is_conflict, origin_of, shown_by }
import ./helpers/samples { input, into, new_cell, output, pause, renamed_into, turn_on }
import ./helpers/service { admin, with_token, with_upgrade }
import ./helpers/stored { all_rows, verdict_on }

with main

test "an older database loses the first admin's stored token, and keeps the others" {
  rows: Sql = """
    update account set token_hash = sha256('spare');
    insert into account (name, role, token_hash) values ('sato', 'supervisor', sha256('sato'))
    """
  with_upgrade(:before_first_admin_has_no_stored_token, rows, () => {
    expect with_token("spare", "spare").get("/cells").status() == 401
    expect with_token("sato", "sato").get("/cells").status() == 200
    expect verdict_on("update account set token_hash = 'x' where id = 1")
      .contains("first_admin_has_no_stored_token")
  })
}

test "a database from before the rule on slot_use keeps its released routine, and gains the rule" {
  rows: Sql = """
    insert into account (name, role) values ('sato', 'supervisor');
    insert into cell (name, name_key, positions, tools, inputs, outputs) values ('a', 'a', 9, 0, 0, 0);
    insert into slot values (1, 'position', 7, 'p', '\{"kind": "position", "name": "p"}', 2, now());
    insert into routine (cell_id, name, name_key, steps, created_by, released_by, released_at)
    values (1, 'r', 'r', '[\{"type": "move", "position": 7, "motion": "joint", "speed_percent": 5}]',
      2, 2, now());
    insert into slot_use values (1, 1, 'position', 7)
    """
  with_upgrade(:before_uses_match_steps, rows, () => {
    expect admin().get("/routines/1").int_at("released_by") == 2
    expect verdict_on("delete from slot_use").contains("uses_match_steps")
  })
}

// ## Copies

// Routine 2 is a copy of routine 1. It reused position 4, and added 1, which was then taught.
const older_copy_rows: Sql = """
  insert into cell (name, name_key, positions, tools, inputs, outputs)
  values ('J', 'j', 20, 20, 20, 20), ('K', 'k', 20, 20, 20, 20);
  insert into slot (cell_id, kind, number, name_key, definition)
  select cell_id, 'position', number, name, jsonb_build_object('kind', 'position', 'name', name,
    'pose', jsonb_build_object('x', x, 'y', 0, 'z', 0, 'rx', 0, 'ry', 0, 'rz', 0))
  from (values (1, 1, 'home', 0), (1, 2, 'pick', 100), (2, 4, 'home', 0), (2, 1, 'pick', 105))
    held (cell_id, number, name, x);
  with uses as (
    insert into slot_use values
      (1, 1, 'position', 1), (1, 1, 'position', 2), (2, 2, 'position', 4), (2, 2, 'position', 1))
  insert into routine (cell_id, name, name_key, steps, created_by) values
    (1, 'r', 'r', '[\{"type": "move", "position": 1, "motion": "joint", "speed_percent": 5},
      \{"type": "move", "position": 2, "motion": "joint", "speed_percent": 5}]', 1),
    (2, 'old', 'old', '[\{"type": "move", "position": 4, "motion": "joint", "speed_percent": 5},
      \{"type": "move", "position": 1, "motion": "joint", "speed_percent": 5}]', 1);
  insert into routine_origin values (2, '\{"routine_id": 1, "cell_id": 1, "slots": [
    \{"kind": "position", "from": 1, "to": 4, "is_new": false},
    \{"kind": "position", "from": 2, "to": 1, "is_new": true}]}')
  """

test "an older copy shows what it reused as a match, and left no links" {
  with_upgrade(:before_confirm_any_slot, older_copy_rows, () => {
    factory = open_factory()
    expect origin_of(factory.review(2)) == ["1→4 match", "2→1 new"]
    expect origin_of(factory.try_copy(1, into(2))) == ["1→4 match", "2→2 new"]
  })
}

// Routine 2 is a copy of routine 1. It reused 1 for 1, and kept 2 separate.
const older_choice_rows: Sql = """
  insert into cell (name, name_key, positions, tools, inputs, outputs)
  values ('K', 'k', 20, 20, 20, 20), ('L', 'l', 20, 20, 20, 20);
  insert into slot (cell_id, kind, number, name_key, definition)
  select cell_id, 'position', number, name, jsonb_build_object('kind', 'position', 'name', name,
    'pose', jsonb_build_object('x', x, 'y', 0, 'z', 0, 'rx', 0, 'ry', 0, 'rz', 0))
  from (values (1, 1, '取る', 100), (1, 2, '置く', 200), (2, 1, '廃棄', 900), (2, 2, '置く', 200))
    held (cell_id, number, name, x);
  with uses as (insert into slot_use select cell_id, cell_id, kind, number from slot)
  insert into routine (cell_id, name, name_key, steps, created_by)
  select id, 'r', 'r', '[\{"type": "move", "position": 1, "motion": "joint", "speed_percent": 5},
    \{"type": "move", "position": 2, "motion": "joint", "speed_percent": 5}]', 1
  from cell order by id;
  insert into routine_origin values (2, '\{"routine_id": 1, "cell_id": 1, "slots": [
    \{"kind": "position", "from": 1, "to": 1, "is_new": false, "reused_by": "choice"},
    \{"kind": "position", "from": 2, "to": 2, "is_new": true}]}');
  insert into position_link values (1, 1, 2, 1)
  """

test "an older copy's chosen link outlasts it, and its separate position is still a match" {
  with_upgrade(:before_create_stale_keys, older_choice_rows, () => {
    factory = open_factory()
    factory.delete("/routines/2")
    expect shown_by(factory.preview(1, renamed_into(2))) == ["1→1 link", "2→2 match"]
  })
}

// ## Names

// Cell 1 has twin outputs, and twin routines. The first is released, and the second uses both.
const twin_rows: Sql = """
  insert into account (name, role) values ('old', 'supervisor');
  insert into cell (name, name_key, positions, tools, inputs, outputs)
  values ('F', 'f', 20, 20, 20, 20);
  insert into slot (cell_id, kind, number, name_key, definition) values
    (1, 'output', 12, 'sol-1', '\{"kind": "output", "name": "SOL\u{ff0d}1"}'),
    (1, 'output', 1, 'sol\u{2212}1', '\{"kind": "output", "name": "SOL\u{2212}1"}');
  with uses as (
    insert into slot_use values (1, 1, 'output', 1), (2, 1, 'output', 1), (2, 1, 'output', 12))
  insert into routine (cell_id, name, name_key, steps, created_by) values
    (1, '1\u{301c}3', '1\u{301c}3', '[\{"type": "set_output", "output": 1, "is_on": true}]', 2),
    (1, '1\u{ff5e}3', '1~3', '[\{"type": "set_output", "output": 1, "is_on": true},
      \{"type": "set_output", "output": 12, "is_on": true}]', 2);
  update routine set released_by = 2, released_at = now() where id = 1
  """

test "stored twins stay as they were, and a copy never guesses between two signals" {
  with_upgrade(:before_confirm_any_slot, twin_rows, () => {
    (factory, f) = (open_factory(size_of_b: 20), 1)
    expect factory.slots(f).text_at("items.0.definition.name") == "SOL\u{2212}1"
    expect factory.slots(f).text_at("items.1.definition.name") == "SOL\u{ff0d}1"
    expect factory.waiting(f).is_empty()
    listed = factory.programmer.get("/cells/{f}/routines")
    expect listed.text_at("items.0.name") == "1\u{301c}3"
      and listed.int_at("items.0.released_by") == 2
    expect listed.text_at("items.1.name") == "1\u{ff5e}3"
    expect is_conflict(factory.try_add_routine(f, "1~3", [turn_on(1)]), "name_taken")

    expect factory.try_copy(1, into(factory.cell_b)).status() == 201
    uses_both = factory.try_copy(2, into(factory.cell_a))
    expect is_conflict(uses_both, "ambiguous_signal")
    expect uses_both.text_at("error").starts_with("the routine's outputs 1, 12 have the same name")

    factory.define(factory.cell_a, 5, output("SOL-1"))
    g = factory.add_routine(factory.cell_a, "G", [turn_on(5)])
    before = all_rows()
    has_two = factory.try_copy(g, into(f))
    expect is_conflict(has_two, "ambiguous_signal") and all_rows() == before
    expect has_two.text_at("error")
      .starts_with("the target cell's outputs 1, 12 have the same name")

    factory.delete("/routines/2")
    factory.delete("/cells/{f}/slots/output/12")
    expect factory.steps(factory.try_copy(g, into(f)).int_at("routine.id")) == [turn_on(1)]

    // The twins that are left still hold their names.
    expect is_conflict(factory.try_add_routine(f, "1~3", [turn_on(1)]), "name_taken")
    expect is_conflict(factory.try_define(f, 12, output("SOL-1")), "name_taken")
  })
}

// Cell 1's routines and inputs have the same names as the cells. Each has its old key.
const stored_name_rows: Sql = """
  insert into cell (name, name_key, positions, tools, inputs, outputs)
  select name, lower(normalize(name, nfkc)), 20, 20, 20, 20 from unnest(array[
    'a\u{2212}', 'b\u{301c}', 'c\u{2016}', 'd\u{2225}', 'e\u{2226}',
    'f--', 'f-\u{2212}', 'f\u{2212}-', 'f\u{2212}\u{2212}',
    'G1②', 'h⑫', 'i\u{2212}①②', 'i-1²', 'ハント゛', 'ﾊﾝﾄﾞ', 'ハ゜', 'ハ ﾞ']) name;
  insert into routine (cell_id, name, name_key, steps, created_by)
  select 1, name, name_key, '[\{"type": "pause", "milliseconds": 1}]', 1 from cell;
  insert into slot (cell_id, kind, number, name_key, definition)
  select 1, 'input', id, name_key, jsonb_build_object('kind', 'input', 'name', name) from cell
  """

test "every stored name gets its new key, and nothing new can take it" {
  with_upgrade(:before_confirm_any_slot, stored_name_rows, () => {
    stored = test_db.rows("""
      select name, name_key from cell union all select name, name_key from routine
      union all select definition ->> 'name', name_key from slot
      """)
    expect stored.size == 51

    factory = open_factory()
    original = factory.add_routine(factory.cell_a, "R", [pause(1)])
    for row in stored {
      [some(name), some(key)] = row else panic("neither can be null")
      expect key == names.key(name)
      twin = key.replace("\t2", "₂")  // A name can't have the tab that parts two numbers.
      expect is_conflict(factory.supervisor.post("/cells", new_cell(twin)), "name_taken")
      expect is_conflict(factory.try_define(1, 20, input(twin)), "name_taken")
      expect is_conflict(factory.try_add_routine(1, twin, [pause(1)]), "name_taken")
      expect is_conflict(factory.try_copy(original, into(1).put("name", twin)), "name_taken")
    }
  })
}

test "a stored name gives up its old key" {
  with_upgrade(:before_confirm_any_slot, stored_name_rows, () => {
    factory = open_factory()
    expect factory.supervisor.post("/cells", new_cell("g12")).status() == 201
    factory.define(1, 20, input("g12"))
    expect factory.try_add_routine(1, "g12", [pause(1)]).status() == 201
  })
}

// Cell 1 has three outputs, and a released routine that sets the first.
const wide_mark_rows: Sql = """
  insert into account (name, role) values ('old', 'supervisor');
  insert into cell (name, name_key, positions, tools, inputs, outputs)
  values ('K', 'k', 20, 20, 20, 20);
  insert into slot (cell_id, kind, number, name_key, is_from_copy, definition)
  select 1, 'output', number, normalize(name, nfkc), false,
    jsonb_build_object('kind', 'output', 'name', name)
  from (values (1, 'ハント゛閉'), (2, 'ﾊﾝﾄﾞ閉'), (3, 'シリンダ1②')) held (number, name);
  with uses as (insert into slot_use values (1, 1, 'output', 1))
  insert into routine (cell_id, name, name_key, steps, created_by)
  values (1, 'r', 'r', '[\{"type": "set_output", "output": 1, "is_on": true}]', 2);
  update routine set released_by = 2, released_at = now()
  """

test "stored outputs with ゛ and ② stay as they were, and are compared as new ones are" {
  with_upgrade(:before_create_stale_keys, wide_mark_rows, () => {
    (factory, k) = (open_factory(), 1)
    for index, name in ["ハント゛閉", "ﾊﾝﾄﾞ閉", "シリンダ1②"] {
      expect factory.slots(k).text_at("items.{index}.definition.name") == name
    }

    expect factory.review(1).int_at("routine.released_by") == 2 and factory.waiting(k).is_empty()
    steps = factory.define_outputs(factory.cell_a, 1, ["ハンド閉"])
    expect factory.refusal(factory.add_routine(factory.cell_a, "G", steps), renamed_into(k))
      == "ambiguous_signal"
    factory.define(k, 4, output("シリンダ12"))
    expect is_conflict(factory.try_define(k, 5, output("シリンダ①2")), "name_taken")
  })
}

test "a server never serves with stale keys, whatever fails as it starts" {
  set_time_limit(5m)
  with_upgrade(:before_create_stale_keys, wide_mark_rows, () => {
    factory = open_factory()
    kill()
    expect verdict_on("""
      with marked as (insert into stale_keys values ('a test')) update slot set name_key = number
      """)
      == "accepted"
    simulate(() => start([]))
    for name in ["ハンド閉", "シリンダ①2"] {
      expect is_conflict(factory.try_define(1, 5, output(name)), "name_taken")
    }
  })
}
