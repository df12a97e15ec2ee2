// What a copy saves, and that it saves all of it or none.
import tasks
import server/test_db
import /src/main
import ./helpers/factories { open_factory }
import ./helpers/replies { is_conflict }
import ./helpers/samples { into, move_to, output, pause, picking, position, tool }
import ./helpers/service { with_server }
import ./helpers/stored { all_rows }

with main

test "a copy reuses what matches, fills free slots, and leaves the rest alone" {
  with_server(() => {
    factory = open_factory()
    (original, b) = (factory.add_picking(), factory.cell_b)
    factory.define(b, 1, position("取る", -300))
    factory.define(b, 7, position("原点", 0))
    factory.define(b, 1, tool("トーチ", 5))
    factory.define(b, 1, output("ワーク有り"))
    factory.define(b, 5, output("ﾊﾝﾄﾞ閉"))
    _ = factory.add_routine(b, "溶接", [move_to(7), move_to(1)])
    before = all_rows()

    copied = factory.try_copy(original, into(b))
    expect copied.status() == 201 and copied.text_at("routine.name") == "取り出し"
    expect factory.steps(copied.int_at("routine.id"))
      == picking(home: 7, part: 2, tool: 2, ready: 1, grip: 5)
    expect copied.json_at("origin.slots.0") == `{"kind":"tool","from":1,"to":2,"is_new":true}`
    expect copied.json_at("origin.slots.1")
      == `{"kind":"position","from":1,"to":7,"is_new":false,"reused_by":"match"}`

    after = all_rows()
    expect before.all(row => after.has(row))
    expect factory.slots(b).int_at("items.size") == 8
    positions = factory.programmer.get("/cells/{b}/slots?kind=position")
    expect positions.json_at("items.1.definition.pose.x") == "420.000"
  })
}

test "a copy that doesn't fit changes nothing, and says what's short" {
  with_server(() => {
    factory = open_factory(size_of_b: 1)
    original = factory.add_picking()
    factory.define(factory.cell_b, 1, output("溶接"))
    before = all_rows()

    refused = factory.try_copy(original, into(factory.cell_b))
    expect is_conflict(refused, "too_few_slots")
    expect refused.text_at("error")
      == "too few free slots: positions (2 needed, 1 free), outputs (1 needed, 0 free)"
    expect all_rows() == before
  })
}

test "a copy whose name is taken changes nothing, and can be given another" {
  with_server(() => {
    factory = open_factory()
    (original, b) = (factory.add_picking(), factory.cell_b)
    _ = factory.add_routine(b, "取り出し", [pause(1)])
    before = all_rows()
    expect is_conflict(factory.try_copy(original, into(b)), "name_taken")
    expect is_conflict(factory.try_copy(original, into(factory.cell_a)), "same_cell")
    expect factory.try_copy(original, into(99)).status() == 404
    expect factory.try_copy(99, into(b)).status() == 404
    expect all_rows() == before

    // The second of these finds every slot that the first added.
    for name in ["取り出し2", "取り出し3"] {
      expect factory.try_copy(original, into(b).put("name", name)).text_at("routine.name") == name
      expect factory.slots(b).int_at("items.size") == 5
    }
  })
}

test "a copy keeps its origin after the original is deleted" {
  with_server(() => {
    factory = open_factory()
    original = factory.add_picking()
    id = factory.copy_to_b(original)
    expect not factory.review(original).contains("origin")
    factory.delete("/routines/{original}")
    expect factory.review(id).int_at("origin.cell_id") == factory.cell_a
    factory.delete("/routines/{id}")
  })
}

test "copies that race for the last slots never share one" {
  with_server(() => {
    factory = open_factory(size_of_b: 2)
    routines = factory.add_moves(3)
    replies = tasks.map_index(3, i => factory.try_copy(routines[i], into(factory.cell_b)))
    expect replies.count(reply => is_conflict(reply, "too_few_slots")) == 1

    held = factory.slots(factory.cell_b)
    for i, reply in replies {
      if reply.status() != 201 { continue }
      number = reply.int_at("origin.slots.0.to")
      expect held.text_at("items.{number - 1}.definition.name") == "P{i + 1}"
    }
  })
}

test "copies that race to add the same signal add it once" {
  with_server(() => {
    factory = open_factory()
    steps = picking(home: 1, part: 2, tool: 1, ready: 1, grip: 1)
    routines = [factory.add_picking(), factory.add_routine(factory.cell_a, "別", steps)]
    statuses = tasks.map_index(2, i => factory.try_copy(routines[i], into(factory.cell_b)).status())
    expect statuses == [201, 201] and factory.slots(factory.cell_b).int_at("items.size") == 5
  })
}

test "a copy is whole or absent whatever fails, and a retry doesn't make two" {
  set_time_limit(5m)
  with_server(() => {
    var factory = open_factory()
    original = factory.add_picking()
    factory.programmer = factory.programmer.with_header("idempotency-key", "k")
    _ = simulate(() => factory.try_copy(original, into(factory.cell_b)))

    routines = "/cells/{factory.cell_b}/routines"
    made = factory.programmer.get(routines).int_at("items.size")
    expect factory.slots(factory.cell_b).int_at("items.size") == 5 * made
    expect test_db.rows("select routine_id from routine_origin").size == made
    expect test_db.rows("select source_number from position_link").size == 2 * made

    expect factory.try_copy(original, into(factory.cell_b)).status() == 201
    expect factory.programmer.get(routines).int_at("items.size") == 1
  })
}

test "a copy that's repeated under its key after it was deleted isn't made again" {
  with_server(() => {
    factory = open_factory()
    path = "/routines/{factory.add_picking()}/copies"
    keyed = factory.programmer.with_header("idempotency-key", "k")
    body = into(factory.cell_b).finish()
    factory.delete("/routines/{keyed.post(path, body).int_at("routine.id")}")
    before = all_rows()
    expect is_conflict(keyed.post(path, body), "already_done") and all_rows() == before
  })
}
