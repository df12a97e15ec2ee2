// These tests run the real server beside an empty database, on a simulated network and clock.
import json
import tasks
import server/scenarios { anonymous }
import server/test_db
import ./scenes/helpers/factories { Factory, open_factory }
import ./scenes/helpers/replies { is_conflict, outcome_of, remapping_in }
import ./scenes/helpers/samples {
  input, into, move_to, named, new_cell, output, pause, picking, pose, position, select_tool, tool,
  wait_for,
}
import ./scenes/helpers/service { add_person, admin, with_server }
import ./scenes/helpers/stored { all_rows, verdict_on }

with main

// ## Accounts and cells

test "only an admin hands out tokens, and a new token ends the last one" {
  with_server(() => {
    sato = add_person("sato", :supervisor)
    expect sato.post("/accounts", `{"name":"mori","role":"admin"}`).status() == 403
    expect sato.post("/accounts/2/token", "").status() == 403
    expect admin().post("/accounts/2/token", "").status() == 201
    expect sato.post("/cells", new_cell("A")).status() == 401
  })
}

test "an admin lists the accounts, and revokes a token" {
  with_server(() => {
    sato = add_person("sato", :supervisor)
    expect admin().get("/accounts").json_at("items.1")
      == `{"id":2,"name":"sato","role":"supervisor"}`
    expect sato.get("/accounts").status() == 403
    expect sato.delete("/accounts/2/token").status() == 403
    expect admin().delete("/accounts/2/token").status() == 204
    expect sato.get("/cells").status() == 401
  })
}

test "revoking the first admin's token is refused, since ADMIN_TOKEN would go on working" {
  with_server(() => {
    expect is_conflict(admin().delete("/accounts/1/token"), "token_is_setting")
    expect is_conflict(admin().post("/accounts/1/token", ""), "token_is_setting")
    expect admin().get("/accounts").status() == 200
  })
}

test "any account's token has ended if, and only if, the admin is told so" {
  with_server(() => {
    // The first admin, and then one of each role, in the order of their ids.
    holders = [admin()] + Role.all.map(role => add_person(role.name, role))
    id = each(1..=holders.size)
    is_done = admin().call(each("POST", "DELETE"), "/accounts/{id}/token", "").status() < 300
    for index, holder in holders {
      expect holder.get("/cells").status() == if is_done and index + 1 == id { 401 } else { 200 }
    }
  })
}

test "a supervisor adds a cell, under a name of its own" {
  with_server(() => {
    (sato, ito) = (add_person("sato", :supervisor), add_person("ito", :programmer))
    expect anonymous().post("/cells", new_cell("溶接1")).status() == 401
    expect ito.post("/cells", new_cell("溶接1")).status() == 403

    added = sato.post("/cells", new_cell("溶接1"))
    expect added.status() == 201 and added.int_at("capacity.tools") == 10
    expect ito.get("/cells/{added.int_at("id")}").body == added.body
    expect ito.get("/cells").text_at("items.0.name") == "溶接1"
    expect ito.get("/cells/99").status() == 404
    expect is_conflict(sato.post("/cells", new_cell("溶接１")), "name_taken")
    for bad in [new_cell(" "), new_cell("B", -1), new_cell("B", 10_000)] {
      expect sato.post("/cells", bad).status() == 400
    }
  })
}

// ## Slots

test "a slot is only defined if the cell has it and it's free" {
  with_server(() => {
    factory = open_factory()
    cell = factory.cell_a
    factory.define(cell, 10, position("原点", 100.125))
    factory.define(cell, 10, tool("ハンド", 3))
    factory.define(factory.cell_b, 10, position("別", 1))

    expect is_conflict(factory.try_define(cell, 10, position("置く", 1)), "slot_occupied")
    expect is_conflict(factory.try_define(cell, 11, position("置く", 1)), "beyond_capacity")
    expect factory.try_define(cell, 0, position("置く", 1)).status() == 400
    expect factory.try_define(99, 1, position("置く", 1)).status() == 404

    expect factory.slots(cell).int_at("items.size") == 2
    expect factory.slots(cell).text_at("items.0.definition.name") == "原点"
    expect factory.slots(cell).json_at("items.0.definition.pose.x") == "100.125"
    tools = factory.programmer.get("/cells/{cell}/slots?kind=tool")
    expect tools.int_at("items.size") == 1 and tools.text_at("items.0.definition.name") == "ハンド"

    factory.delete("/cells/{cell}/slots/position/10")
    expect factory.programmer.delete("/cells/{cell}/slots/position/10").status() == 404
    expect factory.slots(cell).int_at("items.size") == 1
    expect factory.slots(factory.cell_b).int_at("items.size") == 1
    factory.define(cell, 10, position("置く", 1))
  })
}

test "a cell has one signal for each name and direction" {
  with_server(() => {
    factory = open_factory()
    factory.define(factory.cell_a, 1, input("クランプ"))
    factory.define(factory.cell_a, 1, output("クランプ"))
    factory.define(factory.cell_b, 1, input("クランプ"))
    expect is_conflict(factory.try_define(factory.cell_a, 2, input("ｸﾗﾝﾌﾟ")), "name_taken")
  })
}

test "a list of slots can be read a page at a time" {
  with_server(() => {
    factory = open_factory()
    factory.define(factory.cell_a, 2, input("a"))
    factory.define(factory.cell_a, 1, output("b"))
    path = "/cells/{factory.cell_a}/slots?limit=1"
    first = factory.programmer.get(path)
    expect first.text_at("items.0.definition.name") == "a"
    second = factory.programmer.get("{path}&after={first.text_at("next")}")
    expect second.text_at("items.0.definition.name") == "b"
  })
}

// ## Routines

test "a routine reads back as it was written, and only from its own cell" {
  with_server(() => {
    factory = open_factory()
    id = factory.add_picking()
    expect factory.steps(id) == picking(home: 1, part: 2, tool: 1, ready: 1, grip: 1)
    expect factory.programmer.get("/routines/{id}").text_at("name") == "取り出し"
    expect factory.programmer.get("/cells/{factory.cell_a}/routines").int_at("items.0.id") == id
    expect factory.programmer.get("/cells/{factory.cell_b}/routines").int_at("items.size") == 0
  })
}

test "a routine needs a name of its own, some steps, and slots that its cell defines" {
  with_server(() => {
    factory = open_factory()
    _ = factory.add_picking()
    (a, b) = (factory.cell_a, factory.cell_b)
    expect is_conflict(factory.try_add_routine(a, "取り出し", [move_to(1)]), "name_taken")
    expect factory.try_add_routine(a, "空", []).status() == 400
    expect is_conflict(factory.try_add_routine(b, "戻る", [move_to(1)]), "slot_undefined")

    // The cell has a position 2, but no tool 2.
    refused = factory.try_add_routine(a, "戻る", [move_to(2), select_tool(2)])
    expect refused.text_at("error") == "step 2 uses tool 2, which isn't defined"
  })
}

test "a slot can't be freed until its last routine is deleted" {
  with_server(() => {
    factory = open_factory()
    routines = [factory.add_picking(), factory.add_routine(factory.cell_a, "戻る", [move_to(1)])]
    home = "/cells/{factory.cell_a}/slots/position/1"
    for id in routines {
      expect is_conflict(factory.programmer.delete(home), "slot_in_use")
      factory.delete("/routines/{id}")
      expect factory.programmer.get("/routines/{id}").status() == 404
    }

    factory.delete(home)
  })
}

// ## Copies

test "a copy reuses what matches, fills free slots, and leaves the rest alone" {
  with_server(() => {
    factory = open_factory()
    (original, b) = (factory.add_picking(), factory.cell_b)
    factory.define(b, 1, position("取る", -300))
    factory.define(b, 7, position("原点", 0))
    factory.define(b, 1, tool("トーチ", 5))
    factory.define(b, 1, output("ワーク有り"))
    factory.define(b, 5, output("ﾊﾝﾄﾞ閉"))
    _ = factory.add_routine(b, "溶接", [move_to(7), move_to(1)])
    before = all_rows()

    copied = factory.try_copy(original, into(b))
    expect copied.status() == 201 and copied.text_at("routine.name") == "取り出し"
    expect factory.steps(copied.int_at("routine.id"))
      == picking(home: 7, part: 2, tool: 2, ready: 1, grip: 5)
    expect copied.json_at("origin.slots.0") == `{"kind":"tool","from":1,"to":2,"is_new":true}`
    expect copied.json_at("origin.slots.1")
      == `{"kind":"position","from":1,"to":7,"is_new":false,"reused_by":"match"}`

    after = all_rows()
    expect before.all(row => after.has(row))
    expect factory.slots(b).int_at("items.size") == 8
    positions = factory.programmer.get("/cells/{b}/slots?kind=position")
    expect positions.json_at("items.1.definition.pose.x") == "420.000"
  })
}

test "a copy that doesn't fit changes nothing, and says what's short" {
  with_server(() => {
    factory = open_factory(size_of_b: 1)
    original = factory.add_picking()
    factory.define(factory.cell_b, 1, output("溶接"))
    before = all_rows()

    refused = factory.try_copy(original, into(factory.cell_b))
    expect is_conflict(refused, "too_few_slots")
    expect refused.text_at("error")
      == "too few free slots: positions (2 needed, 1 free), outputs (1 needed, 0 free)"
    expect all_rows() == before
  })
}

test "a copy whose name is taken changes nothing, and can be given another" {
  with_server(() => {
    factory = open_factory()
    (original, b) = (factory.add_picking(), factory.cell_b)
    _ = factory.add_routine(b, "取り出し", [pause(1)])
    before = all_rows()
    expect is_conflict(factory.try_copy(original, into(b)), "name_taken")
    expect is_conflict(factory.try_copy(original, into(factory.cell_a)), "same_cell")
    expect factory.try_copy(original, into(99)).status() == 404
    expect factory.try_copy(99, into(b)).status() == 404
    expect all_rows() == before

    // The second of these finds every slot that the first added.
    for name in ["取り出し2", "取り出し3"] {
      expect factory.try_copy(original, into(b).put("name", name)).text_at("routine.name") == name
      expect factory.slots(b).int_at("items.size") == 5
    }
  })
}

test "copies that race for the last slots never share one" {
  with_server(() => {
    factory = open_factory(size_of_b: 2)
    routines = factory.add_moves(3)
    replies = tasks.map_index(3, i => factory.try_copy(routines[i], into(factory.cell_b)))
    expect replies.count(reply => is_conflict(reply, "too_few_slots")) == 1

    held = factory.slots(factory.cell_b)
    for i, reply in replies {
      if reply.status() != 201 { continue }
      number = reply.int_at("origin.slots.0.to")
      expect held.text_at("items.{number - 1}.definition.name") == "P{i + 1}"
    }
  })
}

test "copies that race to add the same signal add it once" {
  with_server(() => {
    factory = open_factory()
    steps = picking(home: 1, part: 2, tool: 1, ready: 1, grip: 1)
    routines = [factory.add_picking(), factory.add_routine(factory.cell_a, "別", steps)]
    statuses = tasks.map_index(2, i => factory.try_copy(routines[i], into(factory.cell_b)).status())
    expect statuses == [201, 201] and factory.slots(factory.cell_b).int_at("items.size") == 5
  })
}

test "a copy is whole or absent whatever fails, and a retry doesn't make two" {
  set_time_limit(5m)
  with_server(() => {
    var factory = open_factory()
    original = factory.add_picking()
    factory.programmer = factory.programmer.with_header("idempotency-key", "k")
    _ = simulate(() => factory.try_copy(original, into(factory.cell_b)))

    routines = "/cells/{factory.cell_b}/routines"
    made = factory.programmer.get(routines).int_at("items.size")
    expect factory.slots(factory.cell_b).int_at("items.size") == 5 * made
    expect test_db.rows("select routine_id from routine_origin").size == made
    expect test_db.rows("select source_number from position_link").size == 2 * made

    expect factory.try_copy(original, into(factory.cell_b)).status() == 201
    expect factory.programmer.get(routines).int_at("items.size") == 1
  })
}

// ## Teaching

test "a supervisor confirms the pose that they checked, until it's taught again" {
  with_server(() => {
    factory = open_factory()
    cell = factory.cell_a
    factory.define(cell, 1, position("原点", 0))
    expect not factory.slots(cell).contains("confirmed_by")
    for other in [factory.programmer, admin()] {
      expect other.post("/cells/{cell}/slots/position/1/confirmation", json.encode(pose(0)))
          .status()
        == 403
    }

    expect factory.confirm(cell, 1, 0).status() == 204
    expect factory.slots(cell).int_at("items.0.confirmed_by") == 2

    expect factory.teach(cell, 1, 1.5).status() == 204
    expect factory.slots(cell).json_at("items.0.definition.pose.x") == "1.500"
    expect is_conflict(factory.confirm(cell, 1, 0), "pose_differs")
    expect not factory.slots(cell).contains("confirmed_by")

    expect factory.teach(cell, 2, 0).status() == 404
    expect factory.confirm(factory.cell_b, 1, 1.5).status() == 404
  })
}

test "a pose is the same however its numbers are written, and they have at most three places" {
  with_server(() => {
    factory = open_factory()
    (original, b) = (factory.add_moves(1)[0], factory.cell_b)
    brief = `{"x":1,"y":0,"z":250.5,"rx":180,"ry":0,"rz":-90}`
    too_fine = brief.replace("250.5", "0.0001")
    expect factory.try_define(b, 7, named("position", "P1").raw("pose", too_fine)).status() == 400

    factory.define(b, 7, named("position", "P1").raw("pose", brief))
    expect factory.steps(factory.copy_to_b(original)) == [move_to(7)]
    path = "/cells/{factory.cell_a}/slots/position/1"
    expect factory.supervisor.post("{path}/confirmation", brief).status() == 204
    expect factory.programmer.put("{path}/pose", brief).status() == 204
    expect factory.slots(factory.cell_a).json_at("items.0.definition.pose.z") == "250.500"
  })
}

test "a supervisor confirms the tool or signal that they checked, however they spell its name" {
  with_server(() => {
    factory = open_factory()
    cell = factory.cell_a
    (slot, defined, checked) = each(
      ("tool/1", tool("ハンド", 3), tool("ﾊﾝﾄﾞ", 3)),
      ("input/1", input("ハンド"), input("ﾊﾝﾄﾞ")),
      ("output/1", output("ハンド"), output("ﾊﾝﾄﾞ")),
    )
    factory.define(cell, 1, defined)
    for other in [factory.programmer, admin()] {
      reply = other.post("/cells/{cell}/slots/{slot}/confirmation", (copy checked).finish())
      expect reply.status() == 403
    }

    for wrong in [position("ハンド", 0), tool("ハンド", 4), input("扉"), output("扉")] {
      expect is_conflict(factory.confirm_slot(cell, slot, wrong), "definition_differs")
    }

    expect factory.confirm_slot(factory.cell_b, slot, checked).status() == 404
    expect not factory.slots(cell).contains("confirmed_by")

    expect factory.confirm_slot(cell, slot, checked).status() == 204
    listed = factory.slots(cell)
    expect listed.int_at("items.0.confirmed_by") == 2 and listed.contains("confirmed_at")
    expect listed.text_at("items.0.definition.name") == "ハンド"
  })
}

test "a position is confirmed by its pose, and not by its definition" {
  with_server(() => {
    factory = open_factory()
    factory.define(factory.cell_a, 1, position("原点", 0))
    expect factory.confirm_slot(factory.cell_a, "position/1", position("原点", 0)).status() == 400
  })
}

// ## Releases

test "a copy isn't released until its new positions are confirmed in its own cell" {
  with_server(() => {
    factory = open_factory()
    (original, b) = (factory.add_released_picking(), factory.cell_b)
    factory.define(b, 1, position("原点", 0))
    factory.define(b, 9, position("使わない", 0))
    expect factory.confirm(b, 1, 0).status() == 204

    id = factory.copy_to_b(original)
    review = factory.review(id)
    expect review.json_at("needs_teaching") == "[2]" and not review.contains("released_at")
    expect review.int_at("slots.size") == 5 and review.int_at("origin.routine_id") == original
    expect is_conflict(factory.release(id), "unconfirmed_positions")

    // Teaching isn't enough, and doesn't reach the original.
    expect factory.teach(b, 2, 418.5).status() == 204
    expect is_conflict(factory.release(id), "unconfirmed_positions")
    expect factory.review(original).json_at("slots.3.definition.pose.x") == "420.000"

    expect factory.confirm(b, 2, 418.5).status() == 204
    expect factory.review(id).json_at("needs_teaching") == "[]"
    factory.confirm_picking_equipment(b)
    expect factory.release(id).int_at("released_by") == 2
    expect is_conflict(factory.release(id), "released")
  })
}

test "a reused position that's unconfirmed holds up a release too" {
  with_server(() => {
    factory = open_factory()
    original = factory.add_released_picking()
    factory.define(factory.cell_b, 4, position("原点", 0))
    id = factory.copy_to_b(original)
    expect factory.review(id).json_at("needs_teaching") == "[4,1]"
    expect factory.confirm(factory.cell_b, 1, 420).status() == 204
    expect is_conflict(factory.release(id), "unconfirmed_positions")
  })
}

test "a released routine is left alone until a supervisor withdraws it" {
  with_server(() => {
    factory = open_factory()
    id = factory.add_released_picking()
    expect is_conflict(factory.teach(factory.cell_a, 2, 1), "released")
    expect is_conflict(factory.programmer.delete("/routines/{id}"), "released")
    expect verdict_on("update slot set confirmed_by = null, confirmed_at = null")
      .contains("released_is_confirmed")

    // The same number in another cell is another position.
    factory.define(factory.cell_b, 2, position("別", 0))
    expect factory.teach(factory.cell_b, 2, 1).status() == 204

    for other in [factory.programmer, admin()] {
      expect other.delete("/routines/{id}/release").status() == 403
    }

    expect factory.supervisor.delete("/routines/{id}/release").status() == 204
    for other in [factory.programmer, admin()] {
      expect other.post("/routines/{id}/release", "").status() == 403
    }

    expect factory.teach(factory.cell_a, 2, 1).status() == 204
    expect is_conflict(factory.release(id), "unconfirmed_positions")
    expect verdict_on("update routine set released_by = 2, released_at = now()")
      .contains("released_is_confirmed")
  })
}

test "a teaching that's refused names the first released routine that uses the position" {
  with_server(() => {
    factory = open_factory()
    a = factory.cell_a
    _ = factory.add_moves(1)
    others = ["S", "T"].map(name => factory.add_routine(a, name, [move_to(1)]))
    expect factory.confirm(a, 1, 1).status() == 204
    for id in reverse others { expect factory.release(id).status() == 200 }
    expect factory.teach(a, 1, 2).text_at("error")
      == "routine {others[0]} is released and uses that position"
  })
}

test "when a release races with teaching, only one of them happens" {
  with_server(() => {
    factory = open_factory()
    id = factory.add_moves(1)[0]
    expect factory.confirm(factory.cell_a, 1, 1).status() == 204
    releasing = each(0, 1)
    statuses = tasks.map_index(2, i => {
      if i == releasing { return factory.release(id).status() }
      factory.teach(factory.cell_a, 1, 2).status()
    })

    expect statuses.count(status => status == 409) == 1
    review = factory.review(id)
    expect review.contains("released_at") == (review.json_at("needs_teaching") == "[]")
  })
}

test "a copy keeps its origin after the original is deleted" {
  with_server(() => {
    factory = open_factory()
    original = factory.add_picking()
    id = factory.copy_to_b(original)
    expect not factory.review(original).contains("origin")
    factory.delete("/routines/{original}")
    expect factory.review(id).int_at("origin.cell_id") == factory.cell_a
    factory.delete("/routines/{id}")
  })
}

// ## Waiting tools and signals

test "a copy that's deleted and made again isn't released with a tool and an output nobody fitted" {
  with_server(() => {
    factory = open_factory(size_of_b: 20)
    original = factory.add_gripping()
    factory.delete("/routines/{factory.copy_to_b(original)}")

    again = factory.try_copy(original, into(factory.cell_b))
    expect remapping_in(again).map(line => line.is_new) == [false, false]
    expect outcome_of(factory.release(again.int_at("routine.id"))) == "unconfirmed_equipment"
  })
}

fn Factory.needs_confirming(self, routine: Int) -> Text {
  @review(routine).json_at("needs_confirming")
}

test "a tool or a signal that a copy adds waits until it's confirmed in that cell" {
  with_server(() => {
    factory = open_factory(size_of_b: 20)
    (original, b) = (factory.add_gripping(), factory.cell_b)
    expect factory.needs_confirming(original) == "[]" and factory.release(original).status() == 200

    first = factory.copy_to_b(original)
    both = `[{"kind":"output","number":1},{"kind":"tool","number":2}]`
    expect factory.review(first).json_at("needs_teaching") == "[]"
    expect factory.needs_confirming(first) == both
    expect is_conflict(factory.release(first), "unconfirmed_equipment")
    expect factory.waiting(b) == ["output/1", "tool/2"]
    factory.delete("/routines/{first}")
    id = factory.copy_to_b(original)
    expect factory.needs_confirming(id) == both

    expect factory.confirm_slot(b, "output/1", output("ﾊﾝﾄﾞ閉")).status() == 204
    expect is_conflict(factory.confirm_slot(b, "output/1", input("ﾊﾝﾄﾞ閉")), "definition_differs")
    expect is_conflict(
      factory.confirm_slot(b, "tool/2", tool("ハンド", 2, length: 100)),
      "definition_differs",
    )
    expect factory.confirm_slot(b, "input/1", input("ﾊﾝﾄﾞ閉")).status() == 404
    expect factory.needs_confirming(id) == `[{"kind":"tool","number":2}]`
    expect is_conflict(factory.release(id), "unconfirmed_equipment")
    expect factory.confirm_slot(b, "tool/2", tool("ハンド", 2)).status() == 204
    expect factory.release(id).status() == 200

    // A confirmation doesn't travel with a copy, or outlast its slot.
    c = factory.add_cell("C")
    in_c = factory.try_copy(id, into(c)).int_at("routine.id")
    expect factory.needs_confirming(in_c)
      == `[{"kind":"output","number":1},{"kind":"tool","number":1}]`
    expect factory.confirm_slot(c, "output/1", output("ハンド閉")).status() == 204
    expect factory.confirm_slot(c, "tool/1", tool("ハンド", 2)).status() == 204
    factory.delete("/routines/{in_c}")
    factory.delete("/cells/{c}/slots/output/1")
    expect factory.needs_confirming(factory.try_copy(id, into(c)).int_at("routine.id"))
      == `[{"kind":"output","number":1}]`
  })
}

test "a release is refused for its positions first, and then for its equipment" {
  with_server(() => {
    factory = open_factory(size_of_b: 20)
    (a, b) = (factory.cell_a, factory.cell_b)
    factory.define(a, 1, input("ワーク有り"))
    factory.define(a, 1, position("原点", 0))
    steps = [wait_for(1), move_to(1)]
    id = factory.copy_to_b(factory.add_routine(a, "R", steps))
    expect factory.waiting(b) == ["input/1", "position/1"]
    expect is_conflict(factory.release(id), "unconfirmed_positions")
    expect factory.confirm(b, 1, 0).status() == 204
    expect is_conflict(factory.release(id), "unconfirmed_equipment")
    expect factory.confirm_slot(b, "input/1", input("ワーク有り")).status() == 204
    expect factory.release(id).status() == 200
  })
}
