// These tests run the real server beside an empty database, on a simulated network and clock.
import json
import tasks
import unicode
import server/scenarios { anonymous }
import server/test_db
import ./scenes/helpers/factories { Factory, open_factory }
import ./scenes/helpers/replies { is_conflict, origin_of, outcome_of, remapping_in, shown_by }
import ./scenes/helpers/samples {
  input, into, move_to, named, new_cell, output, pause, picking, pose, position, renamed_into,
  select_tool, tool, turn_on, wait_for,
}
import ./scenes/helpers/service { add_person, admin, with_server }
import ./scenes/helpers/stored { all_rows, stored_links, verdict_on }
import ./slots { Pose }
import ./steps { Step }

with main

// ## Accounts and cells

test "only an admin hands out tokens, and a new token ends the last one" {
  with_server(() => {
    sato = add_person("sato", :supervisor)
    expect sato.post("/accounts", `{"name":"mori","role":"admin"}`).status() == 403
    expect sato.post("/accounts/2/token", "").status() == 403
    expect admin().post("/accounts/2/token", "").status() == 201
    expect sato.post("/cells", new_cell("A")).status() == 401
  })
}

test "an admin lists the accounts, and revokes a token" {
  with_server(() => {
    sato = add_person("sato", :supervisor)
    expect admin().get("/accounts").json_at("items.1")
      == `{"id":2,"name":"sato","role":"supervisor"}`
    expect sato.get("/accounts").status() == 403
    expect sato.delete("/accounts/2/token").status() == 403
    expect admin().delete("/accounts/2/token").status() == 204
    expect sato.get("/cells").status() == 401
  })
}

test "revoking the first admin's token is refused, since ADMIN_TOKEN would go on working" {
  with_server(() => {
    expect is_conflict(admin().delete("/accounts/1/token"), "token_is_setting")
    expect is_conflict(admin().post("/accounts/1/token", ""), "token_is_setting")
    expect admin().get("/accounts").status() == 200
  })
}

test "any account's token has ended if, and only if, the admin is told so" {
  with_server(() => {
    // The first admin, and then one of each role, in the order of their ids.
    holders = [admin()] + Role.all.map(role => add_person(role.name, role))
    id = each(1..=holders.size)
    is_done = admin().call(each("POST", "DELETE"), "/accounts/{id}/token", "").status() < 300
    for index, holder in holders {
      expect holder.get("/cells").status() == if is_done and index + 1 == id { 401 } else { 200 }
    }
  })
}

test "a supervisor adds a cell, under a name of its own" {
  with_server(() => {
    (sato, ito) = (add_person("sato", :supervisor), add_person("ito", :programmer))
    expect anonymous().post("/cells", new_cell("溶接1")).status() == 401
    expect ito.post("/cells", new_cell("溶接1")).status() == 403

    added = sato.post("/cells", new_cell("溶接1"))
    expect added.status() == 201 and added.int_at("capacity.tools") == 10
    expect ito.get("/cells/{added.int_at("id")}").body == added.body
    expect ito.get("/cells").text_at("items.0.name") == "溶接1"
    expect ito.get("/cells/99").status() == 404
    expect is_conflict(sato.post("/cells", new_cell("溶接１")), "name_taken")
    for bad in [new_cell(" "), new_cell("B", -1), new_cell("B", 10_000)] {
      expect sato.post("/cells", bad).status() == 400
    }
  })
}

// ## Slots

test "a slot is only defined if the cell has it and it's free" {
  with_server(() => {
    factory = open_factory()
    cell = factory.cell_a
    factory.define(cell, 10, position("原点", 100.125))
    factory.define(cell, 10, tool("ハンド", 3))
    factory.define(factory.cell_b, 10, position("別", 1))

    expect is_conflict(factory.try_define(cell, 10, position("置く", 1)), "slot_occupied")
    expect is_conflict(factory.try_define(cell, 11, position("置く", 1)), "beyond_capacity")
    expect factory.try_define(cell, 0, position("置く", 1)).status() == 400
    expect factory.try_define(99, 1, position("置く", 1)).status() == 404

    expect factory.slots(cell).int_at("items.size") == 2
    expect factory.slots(cell).text_at("items.0.definition.name") == "原点"
    expect factory.slots(cell).json_at("items.0.definition.pose.x") == "100.125"
    tools = factory.programmer.get("/cells/{cell}/slots?kind=tool")
    expect tools.int_at("items.size") == 1 and tools.text_at("items.0.definition.name") == "ハンド"

    factory.delete("/cells/{cell}/slots/position/10")
    expect factory.programmer.delete("/cells/{cell}/slots/position/10").status() == 404
    expect factory.slots(cell).int_at("items.size") == 1
    expect factory.slots(factory.cell_b).int_at("items.size") == 1
    factory.define(cell, 10, position("置く", 1))
  })
}

test "a cell has one signal for each name and direction" {
  with_server(() => {
    factory = open_factory()
    factory.define(factory.cell_a, 1, input("クランプ"))
    factory.define(factory.cell_a, 1, output("クランプ"))
    factory.define(factory.cell_b, 1, input("クランプ"))
    expect is_conflict(factory.try_define(factory.cell_a, 2, input("ｸﾗﾝﾌﾟ")), "name_taken")
  })
}

test "a signal's name can't be invisible, or hide a byte order mark that stops it from matching" {
  with_server(() => {
    factory = open_factory()
    name = each("\u{200b}", "\u{feff}ハンド閉")
    expect factory.try_define(factory.cell_a, 1, output(name)).status() == 400
  })
}

test "a list of slots can be read a page at a time" {
  with_server(() => {
    factory = open_factory()
    factory.define(factory.cell_a, 2, input("a"))
    factory.define(factory.cell_a, 1, output("b"))
    path = "/cells/{factory.cell_a}/slots?limit=1"
    first = factory.programmer.get(path)
    expect first.text_at("items.0.definition.name") == "a"
    second = factory.programmer.get("{path}&after={first.text_at("next")}")
    expect second.text_at("items.0.definition.name") == "b"
  })
}

// ## Routines

test "a routine reads back as it was written, and only from its own cell" {
  with_server(() => {
    factory = open_factory()
    id = factory.add_picking()
    expect factory.steps(id) == picking(home: 1, part: 2, tool: 1, ready: 1, grip: 1)
    expect factory.programmer.get("/routines/{id}").text_at("name") == "取り出し"
    expect factory.programmer.get("/cells/{factory.cell_a}/routines").int_at("items.0.id") == id
    expect factory.programmer.get("/cells/{factory.cell_b}/routines").int_at("items.size") == 0
  })
}

test "a routine needs a name of its own, some steps, and slots that its cell defines" {
  with_server(() => {
    factory = open_factory()
    _ = factory.add_picking()
    (a, b) = (factory.cell_a, factory.cell_b)
    expect is_conflict(factory.try_add_routine(a, "取り出し", [move_to(1)]), "name_taken")
    expect factory.try_add_routine(a, "空", []).status() == 400
    expect is_conflict(factory.try_add_routine(b, "戻る", [move_to(1)]), "slot_undefined")

    // The cell has a position 2, but no tool 2.
    refused = factory.try_add_routine(a, "戻る", [move_to(2), select_tool(2)])
    expect refused.text_at("error") == "step 2 uses tool 2, which isn't defined"
  })
}

test "a slot can't be freed until its last routine is deleted" {
  with_server(() => {
    factory = open_factory()
    routines = [factory.add_picking(), factory.add_routine(factory.cell_a, "戻る", [move_to(1)])]
    home = "/cells/{factory.cell_a}/slots/position/1"
    for id in routines {
      expect is_conflict(factory.programmer.delete(home), "slot_in_use")
      factory.delete("/routines/{id}")
      expect factory.programmer.get("/routines/{id}").status() == 404
    }

    factory.delete(home)
  })
}

// ## Copies

test "a copy reuses what matches, fills free slots, and leaves the rest alone" {
  with_server(() => {
    factory = open_factory()
    (original, b) = (factory.add_picking(), factory.cell_b)
    factory.define(b, 1, position("取る", -300))
    factory.define(b, 7, position("原点", 0))
    factory.define(b, 1, tool("トーチ", 5))
    factory.define(b, 1, output("ワーク有り"))
    factory.define(b, 5, output("ﾊﾝﾄﾞ閉"))
    _ = factory.add_routine(b, "溶接", [move_to(7), move_to(1)])
    before = all_rows()

    copied = factory.try_copy(original, into(b))
    expect copied.status() == 201 and copied.text_at("routine.name") == "取り出し"
    expect factory.steps(copied.int_at("routine.id"))
      == picking(home: 7, part: 2, tool: 2, ready: 1, grip: 5)
    expect copied.json_at("origin.slots.0") == `{"kind":"tool","from":1,"to":2,"is_new":true}`
    expect copied.json_at("origin.slots.1")
      == `{"kind":"position","from":1,"to":7,"is_new":false,"reused_by":"match"}`

    after = all_rows()
    expect before.all(row => after.has(row))
    expect factory.slots(b).int_at("items.size") == 8
    positions = factory.programmer.get("/cells/{b}/slots?kind=position")
    expect positions.json_at("items.1.definition.pose.x") == "420.000"
  })
}

test "a copy that doesn't fit changes nothing, and says what's short" {
  with_server(() => {
    factory = open_factory(size_of_b: 1)
    original = factory.add_picking()
    factory.define(factory.cell_b, 1, output("溶接"))
    before = all_rows()

    refused = factory.try_copy(original, into(factory.cell_b))
    expect is_conflict(refused, "too_few_slots")
    expect refused.text_at("error")
      == "too few free slots: positions (2 needed, 1 free), outputs (1 needed, 0 free)"
    expect all_rows() == before
  })
}

test "a copy whose name is taken changes nothing, and can be given another" {
  with_server(() => {
    factory = open_factory()
    (original, b) = (factory.add_picking(), factory.cell_b)
    _ = factory.add_routine(b, "取り出し", [pause(1)])
    before = all_rows()
    expect is_conflict(factory.try_copy(original, into(b)), "name_taken")
    expect is_conflict(factory.try_copy(original, into(factory.cell_a)), "same_cell")
    expect factory.try_copy(original, into(99)).status() == 404
    expect factory.try_copy(99, into(b)).status() == 404
    expect all_rows() == before

    // The second of these finds every slot that the first added.
    for name in ["取り出し2", "取り出し3"] {
      expect factory.try_copy(original, into(b).put("name", name)).text_at("routine.name") == name
      expect factory.slots(b).int_at("items.size") == 5
    }
  })
}

test "copies that race for the last slots never share one" {
  with_server(() => {
    factory = open_factory(size_of_b: 2)
    routines = factory.add_moves(3)
    replies = tasks.map_index(3, i => factory.try_copy(routines[i], into(factory.cell_b)))
    expect replies.count(reply => is_conflict(reply, "too_few_slots")) == 1

    held = factory.slots(factory.cell_b)
    for i, reply in replies {
      if reply.status() != 201 { continue }
      number = reply.int_at("origin.slots.0.to")
      expect held.text_at("items.{number - 1}.definition.name") == "P{i + 1}"
    }
  })
}

test "copies that race to add the same signal add it once" {
  with_server(() => {
    factory = open_factory()
    steps = picking(home: 1, part: 2, tool: 1, ready: 1, grip: 1)
    routines = [factory.add_picking(), factory.add_routine(factory.cell_a, "別", steps)]
    statuses = tasks.map_index(2, i => factory.try_copy(routines[i], into(factory.cell_b)).status())
    expect statuses == [201, 201] and factory.slots(factory.cell_b).int_at("items.size") == 5
  })
}

test "a copy is whole or absent whatever fails, and a retry doesn't make two" {
  set_time_limit(5m)
  with_server(() => {
    var factory = open_factory()
    original = factory.add_picking()
    factory.programmer = factory.programmer.with_header("idempotency-key", "k")
    _ = simulate(() => factory.try_copy(original, into(factory.cell_b)))

    routines = "/cells/{factory.cell_b}/routines"
    made = factory.programmer.get(routines).int_at("items.size")
    expect factory.slots(factory.cell_b).int_at("items.size") == 5 * made
    expect test_db.rows("select routine_id from routine_origin").size == made
    expect test_db.rows("select source_number from position_link").size == 2 * made

    expect factory.try_copy(original, into(factory.cell_b)).status() == 201
    expect factory.programmer.get(routines).int_at("items.size") == 1
  })
}

// ## Teaching

test "a supervisor confirms the pose that they checked, until it's taught again" {
  with_server(() => {
    factory = open_factory()
    cell = factory.cell_a
    factory.define(cell, 1, position("原点", 0))
    expect not factory.slots(cell).contains("confirmed_by")
    for other in [factory.programmer, admin()] {
      expect other.post("/cells/{cell}/slots/position/1/confirmation", json.encode(pose(0)))
          .status()
        == 403
    }

    expect factory.confirm(cell, 1, 0).status() == 204
    expect factory.slots(cell).int_at("items.0.confirmed_by") == 2

    expect factory.teach(cell, 1, 1.5).status() == 204
    expect factory.slots(cell).json_at("items.0.definition.pose.x") == "1.500"
    expect is_conflict(factory.confirm(cell, 1, 0), "pose_differs")
    expect not factory.slots(cell).contains("confirmed_by")

    expect factory.teach(cell, 2, 0).status() == 404
    expect factory.confirm(factory.cell_b, 1, 1.5).status() == 404
  })
}

test "a pose is the same however its numbers are written, and they have at most three places" {
  with_server(() => {
    factory = open_factory()
    (original, b) = (factory.add_moves(1)[0], factory.cell_b)
    brief = `{"x":1,"y":0,"z":250.5,"rx":180,"ry":0,"rz":-90}`
    too_fine = brief.replace("250.5", "0.0001")
    expect factory.try_define(b, 7, named("position", "P1").raw("pose", too_fine)).status() == 400

    factory.define(b, 7, named("position", "P1").raw("pose", brief))
    expect factory.steps(factory.copy_to_b(original)) == [move_to(7)]
    path = "/cells/{factory.cell_a}/slots/position/1"
    expect factory.supervisor.post("{path}/confirmation", brief).status() == 204
    expect factory.programmer.put("{path}/pose", brief).status() == 204
    expect factory.slots(factory.cell_a).json_at("items.0.definition.pose.z") == "250.500"
  })
}

test "a supervisor confirms the tool or signal that they checked, however they spell its name" {
  with_server(() => {
    factory = open_factory()
    cell = factory.cell_a
    (slot, defined, checked) = each(
      ("tool/1", tool("ハンド", 3), tool("ﾊﾝﾄﾞ", 3)),
      ("input/1", input("ハンド"), input("ﾊﾝﾄﾞ")),
      ("output/1", output("ハンド"), output("ﾊﾝﾄﾞ")),
    )
    factory.define(cell, 1, defined)
    for other in [factory.programmer, admin()] {
      reply = other.post("/cells/{cell}/slots/{slot}/confirmation", (copy checked).finish())
      expect reply.status() == 403
    }

    for wrong in [position("ハンド", 0), tool("ハンド", 4), input("扉"), output("扉")] {
      expect is_conflict(factory.confirm_slot(cell, slot, wrong), "definition_differs")
    }

    expect factory.confirm_slot(factory.cell_b, slot, checked).status() == 404
    expect not factory.slots(cell).contains("confirmed_by")

    expect factory.confirm_slot(cell, slot, checked).status() == 204
    listed = factory.slots(cell)
    expect listed.int_at("items.0.confirmed_by") == 2 and listed.contains("confirmed_at")
    expect listed.text_at("items.0.definition.name") == "ハンド"
  })
}

test "a position is confirmed by its pose, and not by its definition" {
  with_server(() => {
    factory = open_factory()
    factory.define(factory.cell_a, 1, position("原点", 0))
    expect factory.confirm_slot(factory.cell_a, "position/1", position("原点", 0)).status() == 400
  })
}

// ## Releases

test "a copy isn't released until its new positions are confirmed in its own cell" {
  with_server(() => {
    factory = open_factory()
    (original, b) = (factory.add_released_picking(), factory.cell_b)
    factory.define(b, 1, position("原点", 0))
    factory.define(b, 9, position("使わない", 0))
    expect factory.confirm(b, 1, 0).status() == 204

    id = factory.copy_to_b(original)
    review = factory.review(id)
    expect review.json_at("needs_teaching") == "[2]" and not review.contains("released_at")
    expect review.int_at("slots.size") == 5 and review.int_at("origin.routine_id") == original
    expect is_conflict(factory.release(id), "unconfirmed_positions")

    // Teaching isn't enough, and doesn't reach the original.
    expect factory.teach(b, 2, 418.5).status() == 204
    expect is_conflict(factory.release(id), "unconfirmed_positions")
    expect factory.review(original).json_at("slots.3.definition.pose.x") == "420.000"

    expect factory.confirm(b, 2, 418.5).status() == 204
    expect factory.review(id).json_at("needs_teaching") == "[]"
    factory.confirm_picking_equipment(b)
    expect factory.release(id).int_at("released_by") == 2
    expect is_conflict(factory.release(id), "released")
  })
}

test "a reused position that's unconfirmed holds up a release too" {
  with_server(() => {
    factory = open_factory()
    original = factory.add_released_picking()
    factory.define(factory.cell_b, 4, position("原点", 0))
    id = factory.copy_to_b(original)
    expect factory.review(id).json_at("needs_teaching") == "[4,1]"
    expect factory.confirm(factory.cell_b, 1, 420).status() == 204
    expect is_conflict(factory.release(id), "unconfirmed_positions")
  })
}

test "a released routine is left alone until a supervisor withdraws it" {
  with_server(() => {
    factory = open_factory()
    id = factory.add_released_picking()
    expect is_conflict(factory.teach(factory.cell_a, 2, 1), "released")
    expect is_conflict(factory.programmer.delete("/routines/{id}"), "released")
    expect verdict_on("update slot set confirmed_by = null, confirmed_at = null")
      .contains("released_is_confirmed")

    // The same number in another cell is another position.
    factory.define(factory.cell_b, 2, position("別", 0))
    expect factory.teach(factory.cell_b, 2, 1).status() == 204

    for other in [factory.programmer, admin()] {
      expect other.delete("/routines/{id}/release").status() == 403
    }

    expect factory.supervisor.delete("/routines/{id}/release").status() == 204
    for other in [factory.programmer, admin()] {
      expect other.post("/routines/{id}/release", "").status() == 403
    }

    expect factory.teach(factory.cell_a, 2, 1).status() == 204
    expect is_conflict(factory.release(id), "unconfirmed_positions")
    expect verdict_on("update routine set released_by = 2, released_at = now()")
      .contains("released_is_confirmed")
  })
}

test "a teaching that's refused names the first released routine that uses the position" {
  with_server(() => {
    factory = open_factory()
    a = factory.cell_a
    _ = factory.add_moves(1)
    others = ["S", "T"].map(name => factory.add_routine(a, name, [move_to(1)]))
    expect factory.confirm(a, 1, 1).status() == 204
    for id in reverse others { expect factory.release(id).status() == 200 }
    expect factory.teach(a, 1, 2).text_at("error")
      == "routine {others[0]} is released and uses that position"
  })
}

test "when a release races with teaching, only one of them happens" {
  with_server(() => {
    factory = open_factory()
    id = factory.add_moves(1)[0]
    expect factory.confirm(factory.cell_a, 1, 1).status() == 204
    releasing = each(0, 1)
    statuses = tasks.map_index(2, i => {
      if i == releasing { return factory.release(id).status() }
      factory.teach(factory.cell_a, 1, 2).status()
    })

    expect statuses.count(status => status == 409) == 1
    review = factory.review(id)
    expect review.contains("released_at") == (review.json_at("needs_teaching") == "[]")
  })
}

test "a copy keeps its origin after the original is deleted" {
  with_server(() => {
    factory = open_factory()
    original = factory.add_picking()
    id = factory.copy_to_b(original)
    expect not factory.review(original).contains("origin")
    factory.delete("/routines/{original}")
    expect factory.review(id).int_at("origin.cell_id") == factory.cell_a
    factory.delete("/routines/{id}")
  })
}

// ## Waiting tools and signals

test "a copy that's deleted and made again isn't released with a tool and an output nobody fitted" {
  with_server(() => {
    factory = open_factory(size_of_b: 20)
    original = factory.add_gripping()
    factory.delete("/routines/{factory.copy_to_b(original)}")

    again = factory.try_copy(original, into(factory.cell_b))
    expect remapping_in(again).map(line => line.is_new) == [false, false]
    expect outcome_of(factory.release(again.int_at("routine.id"))) == "unconfirmed_equipment"
  })
}

fn Factory.needs_confirming(self, routine: Int) -> Text {
  @review(routine).json_at("needs_confirming")
}

test "a tool or a signal that a copy adds waits until it's confirmed in that cell" {
  with_server(() => {
    factory = open_factory(size_of_b: 20)
    (original, b) = (factory.add_gripping(), factory.cell_b)
    expect factory.needs_confirming(original) == "[]" and factory.release(original).status() == 200

    first = factory.copy_to_b(original)
    both = `[{"kind":"output","number":1},{"kind":"tool","number":2}]`
    expect factory.review(first).json_at("needs_teaching") == "[]"
    expect factory.needs_confirming(first) == both
    expect is_conflict(factory.release(first), "unconfirmed_equipment")
    expect factory.waiting(b) == ["output/1", "tool/2"]
    factory.delete("/routines/{first}")
    id = factory.copy_to_b(original)
    expect factory.needs_confirming(id) == both

    expect factory.confirm_slot(b, "output/1", output("ﾊﾝﾄﾞ閉")).status() == 204
    expect is_conflict(factory.confirm_slot(b, "output/1", input("ﾊﾝﾄﾞ閉")), "definition_differs")
    expect is_conflict(
      factory.confirm_slot(b, "tool/2", tool("ハンド", 2, length: 100)),
      "definition_differs",
    )
    expect factory.confirm_slot(b, "input/1", input("ﾊﾝﾄﾞ閉")).status() == 404
    expect factory.needs_confirming(id) == `[{"kind":"tool","number":2}]`
    expect is_conflict(factory.release(id), "unconfirmed_equipment")
    expect factory.confirm_slot(b, "tool/2", tool("ハンド", 2)).status() == 204
    expect factory.release(id).status() == 200

    // A confirmation doesn't travel with a copy, or outlast its slot.
    c = factory.add_cell("C")
    in_c = factory.try_copy(id, into(c)).int_at("routine.id")
    expect factory.needs_confirming(in_c)
      == `[{"kind":"output","number":1},{"kind":"tool","number":1}]`
    expect factory.confirm_slot(c, "output/1", output("ハンド閉")).status() == 204
    expect factory.confirm_slot(c, "tool/1", tool("ハンド", 2)).status() == 204
    factory.delete("/routines/{in_c}")
    factory.delete("/cells/{c}/slots/output/1")
    expect factory.needs_confirming(factory.try_copy(id, into(c)).int_at("routine.id"))
      == `[{"kind":"output","number":1}]`
  })
}

test "a release is refused for its positions first, and then for its equipment" {
  with_server(() => {
    factory = open_factory(size_of_b: 20)
    (a, b) = (factory.cell_a, factory.cell_b)
    factory.define(a, 1, input("ワーク有り"))
    factory.define(a, 1, position("原点", 0))
    steps = [wait_for(1), move_to(1)]
    id = factory.copy_to_b(factory.add_routine(a, "R", steps))
    expect factory.waiting(b) == ["input/1", "position/1"]
    expect is_conflict(factory.release(id), "unconfirmed_positions")
    expect factory.confirm(b, 1, 0).status() == 204
    expect is_conflict(factory.release(id), "unconfirmed_equipment")
    expect factory.confirm_slot(b, "input/1", input("ワーク有り")).status() == 204
    expect factory.release(id).status() == 200
  })
}

// ## Shifts

// The poses of the cell's positions, from the lowest number up.
fn Factory.poses(self, cell: Int) -> List<Pose> {
  listed = json.parse(@programmer.get("/cells/{cell}/slots?kind=position").json_at("items"))
  listed.root().items().map(item => item.at("definition").at("pose").decode<Pose>())
}

// Returns the status of a shift that changes nothing, or a 409's code and message.
fn Factory.refused_shift(self, routine: Int, body: Str) -> Text {
  before = all_rows()
  reply = @shift(routine, body)
  expect all_rows() == before
  if reply.status() != 409 { return "{reply.status()}" }
  "{reply.text_at("code")}: {reply.text_at("error")}"
}

// It moves to position 7 twice, and never to 9.
fn placing() -> List<Step> {
  [select_tool(1), move_to(8), move_to(7), move_to(1), move_to(7)]
}

// Adds that routine to cell A, with its slots.
fn Factory.add_placing(self) -> Int {
  @define_all(@cell_a, [
    (1, position("原点", 0, 0, 500)),
    (7, position("取る", 100, 20, 250.5)),
    (8, position("置く", 200, -20, 250.5)),
    (9, position("退避", 900, 0, 0)),
    (1, tool("ハンド", 2)),
  ])
  @add_routine(@cell_a, "R", placing())
}

test "any account shifts each of a routine's positions once, apart from those in except" {
  with_server(() => {
    factory = open_factory().with_each_role()
    (r, a) = (factory.add_placing(), factory.cell_a)
    defined = factory.slots(a)

    shifted = factory.shift(r, `{"x":15,"y":-2.5,"z":0.001}`)
    expect shifted.status() == 200 and shifted.body == `{"shifted":[8,7,1]}`
    expect factory.poses(a) == [
      pose(15, -2.5, 500.001),
      pose(115, 17.5, 250.501),
      pose(215, -22.5, 250.501),
      pose(900, 0, 0),
    ]
    expect factory.slots(a).json_at("items.4") == defined.json_at("items.4")
    expect factory.steps(r) == placing()
    for index, name in ["原点", "取る", "置く", "退避"] {
      expect factory.slots(a).text_at("items.{index}.definition.name") == name
    }

    back = `{"x":-15,"y":2.5,"z":-0.001,"except":[1]}`
    expect factory.shift(r, back).json_at("shifted") == "[8,7]"
    expect factory.poses(a)[0] == pose(15, -2.5, 500.001)
    for item in ["items.1", "items.2"] {
      expect factory.slots(a).json_at(item) == defined.json_at(item)
    }
  })
}

test "a shift only moves positions in the routine's own cell" {
  with_server(() => {
    factory = open_factory().with_each_role()
    original = factory.add_placing()
    in_a = factory.slots(factory.cell_a).body
    copied = factory.copy_to_b(original)
    expect factory.shift(copied, `{"x":0,"y":40,"z":0}`).json_at("shifted") == "[1,2,3]"
    expect factory.poses(factory.cell_b)
      == [pose(200, 20, 250.5), pose(100, 60, 250.5), pose(0, 40, 500)]
    expect factory.slots(factory.cell_a).body == in_a
  })
}

test "a shift that has no position to move changes nothing" {
  with_server(() => {
    factory = open_factory().with_each_role()
    (r, pausing) = (factory.add_placing(), factory.add_routine(factory.cell_a, "待つ", [pause(1)]))
    before = all_rows()
    expect factory.shift(r, `{"x":1,"y":0,"z":0,"except":[1,7,8]}`).body == `{"shifted":[]}`
    expect factory.shift(pausing, `{"x":1,"y":0,"z":0}`).body == `{"shifted":[]}`
    expect all_rows() == before
  })
}

test "a shift needs a valid body, a routine and an account" {
  with_server(() => {
    factory = open_factory().with_each_role()
    r = factory.add_placing()
    for body in [
      `{"x":0,"y":0,"z":0}`,
      `{"x":-0.000,"y":0,"z":0}`,
      `{"x":1,"y":0}`,
      `{"x":0.0001,"y":0,"z":0}`,
      `{"x":1000000.001,"y":0,"z":0}`,
      `{"x":1,"y":0,"z":0,"rx":0}`,
      `{"x":1,"y":0,"z":0,"except":[7,7]}`,
      `{"x":1,"y":0,"z":0,"except":[9,1,9]}`,
      `{"x":1,"y":0,"z":0,"except":[0]}`,
      `{"x":1,"y":0,"z":0,"except":null}`,
      `{"x":1,"y":0,"z":0,"move_shared":null}`,
      `{"x":1,"y":0,"z":0,"move_shared":"true"}`,
    ] {
      expect (body, factory.refused_shift(r, body), factory.refused_shift(99, body))
        == (body, "400", "400")
    }

    expect factory.refused_shift(r, `{"x":1,"y":0,"z":0,"except":[9]}`)
      == "position_unused: the routine doesn't use position 9"
    expect factory.refused_shift(99, `{"x":1,"y":0,"z":0}`) == "404"
    stranger = Factory { ..copy factory, programmer: anonymous() }
    expect stranger.refused_shift(r, `{"x":1,"y":0,"z":0}`) == "401"
  })
}

test "a shift that would take one position out of range moves none" {
  with_server(() => {
    factory = open_factory()
    c = factory.add_cell("C")
    factory.define_all(c, [
      (1, position("P", 0, 0, 0)),
      (2, position("P", 999_990, 0, 0)),
      (3, position("P", 999_995, 0, 0)),
    ])
    id = factory.add_routine(c, "R", [move_to(1), move_to(3), move_to(2)])
    expect factory.refused_shift(id, `{"x":10.001,"y":0,"z":0}`)
      == "out_of_range: position 3 would be beyond a pose's limits"
    expect factory.refused_shift(id, `{"x":10.001,"y":0,"z":0,"except":[3]}`)
      == "out_of_range: position 2 would be beyond a pose's limits"
    expect factory.refused_shift(id, `{"x":10.001,"y":0,"z":0,"except":[4]}`)
      == "position_unused: the routine doesn't use position 4"

    expect factory.shift(id, `{"x":10,"y":0,"z":0,"except":[3]}`).json_at("shifted") == "[1,2]"
    expect factory.poses(c) == [pose(10, 0, 0), pose(1_000_000, 0, 0), pose(999_995, 0, 0)]
  })
}

test "a repeated shift counts once, and two at the same time both count" {
  with_server(() => {
    factory = open_factory()
    d = factory.add_cell("D")
    factory.define_all(d, [(1, position("P", 0, 0, 0))])
    (id, body) = (factory.add_routine(d, "R", [move_to(1)]), `{"x":0.1,"y":0,"z":0}`)
    keyed = factory.programmer.with_header("idempotency-key", "k")
    for _ in 0..2 {
      expect keyed.post("/routines/{id}/shift", body).json_at("shifted") == "[1]"
    }

    expect factory.poses(d) == [pose(0.1, 0, 0)]

    expect simulate(only: [], () => tasks.map_index(2, _ => factory.shift(id, body).status()))
      == [200, 200]
    expect factory.poses(d) == [pose(0.3, 0, 0)]
  })
}

test "a shift is whole or absent whatever fails, and a retry doesn't add it twice" {
  set_time_limit(5m)
  with_server(() => {
    var factory = open_factory()
    (id, body) = (factory.add_picking(), `{"x":1,"y":0,"z":0}`)
    (before, after) = (factory.poses(factory.cell_a), [pose(1, 0, 250.5), pose(421, 0, 250.5)])
    factory.programmer = factory.programmer.with_header("idempotency-key", "k")
    reply = simulate(() => factory.shift(id, body))

    poses = factory.poses(factory.cell_a)
    expect poses == after or (poses == before and reply.end is not :status(200))
    expect factory.shift(id, body).json_at("shifted") == "[1,2]"
    expect factory.poses(factory.cell_a) == after
  })
}

test "a shift that races with teaching never undoes it" {
  with_server(() => {
    factory = open_factory()
    id = factory.add_picking()
    statuses = simulate(only: [], () => tasks.map_index(2, i => {
      if i == 0 { return factory.shift(id, `{"x":1,"y":0,"z":0}`).status() }
      factory.teach(factory.cell_a, 2, 50).status()
    }))

    poses = factory.poses(factory.cell_a)
    expect statuses == [200, 204] and poses[0].x == 1 and (poses[1].x == 50 or poses[1].x == 51)
  })
}

test "a shift never moves a position that a released routine uses" {
  with_server(() => {
    factory = open_factory()
    (released, a) = (factory.add_released_picking(), factory.cell_a)
    factory.define(a, 3, position("置く", 0))
    draft = factory.add_routine(a, "S", [move_to(3), move_to(2), move_to(1)])
    refusal = "released: routine {released} is released and uses position"
    expect factory.refused_shift(released, `{"x":1,"y":0,"z":0}`) == "{refusal} 1"
    expect factory.refused_shift(draft, `{"x":1,"y":0,"z":0}`) == "{refusal} 2"
    expect factory.refused_shift(draft, `{"x":1,"y":0,"z":0,"except":[2]}`) == "{refusal} 1"
    expect factory.refused_shift(released, `{"x":1,"y":0,"z":0,"except":[5,3]}`)
      == "position_unused: the routine doesn't use position 5"
    expect factory.refused_shift(released, `{"x":1000000,"y":0,"z":0}`)
      == "out_of_range: position 2 would be beyond a pose's limits"

    before = factory.review(released).body
    expect factory.shift(released, `{"x":1,"y":0,"z":0,"except":[1,2]}`).json_at("shifted") == "[]"
    expect factory.shift(draft, `{"x":1,"y":0,"z":0,"except":[1,2]}`).json_at("shifted") == "[3]"
    expect factory.review(released).body == before

    expect factory.supervisor.delete("/routines/{released}/release").status() == 204
    body = `{"x":1,"y":0,"z":0,"except":[1],"move_shared":true}`
    expect factory.shift(draft, body).json_at("shifted") == "[3,2]"
    expect factory.review(released).json_at("needs_teaching") == "[2]"
    expect is_conflict(factory.release(released), "unconfirmed_positions")
  })
}

test "a shift ends the links from the positions that it moves, and leaves those to them" {
  with_server(() => {
    factory = open_factory()
    (original, b) = (factory.add_picking(), factory.cell_b)
    expect factory.shift(factory.copy_to_b(original), `{"x":0,"y":40,"z":0}`).status() == 200
    expect stored_links() == ["1/1→2/1", "1/2→2/2"]
    expect factory.shift(original, `{"x":5,"y":0,"z":0,"except":[1]}`).status() == 200
    expect shown_by(factory.preview(original, renamed_into(b))).filter(line => line[0].is_digit())
      == ["1→1 link", "2→3 new [2]"]
  })
}

test "a shift only moves a position that another routine uses if it's told to" {
  with_server(() => {
    factory = open_factory()
    h = factory.add_cell("H")
    factory.define_all(h, [
      (1, position("取る", 100)),
      (5, position("原点", 0)),
      (6, position("置く", 300)),
    ])
    expect factory.confirm(h, 5, 0).status() == 204
    q = factory.add_routine(h, "Q", [move_to(5), move_to(6)])
    r = factory.add_routine(h, "R", [move_to(1), move_to(5), move_to(5)])

    (plain, told) = (`{"x":15,"y":0,"z":0}`, `{"x":15,"y":0,"z":0,"move_shared":true}`)
    for body in [plain, `{"x":15,"y":0,"z":0,"move_shared":false}`] {
      expect factory.refused_shift(r, body) == "position_shared: routine {q} also uses position 5"
    }

    for id in [q, r] {
      expect factory.review(id).json_at("shared_positions") == "[5]"
    }

    expect factory.shift(r, `{"x":15,"y":0,"z":0,"except":[5]}`).json_at("shifted") == "[1]"
    expect factory.shift(q, told).json_at("shifted") == "[5,6]"
    expect factory.poses(h).map(pose => pose.x) == [115, 15, 315]

    expect factory.confirm(h, 5, 15).status() == 204 and factory.confirm(h, 6, 315).status() == 204
    expect factory.release(q).status() == 200
    for body in [plain, told] {
      expect factory.refused_shift(r, body)
        == "released: routine {q} is released and uses position 5"
    }

    expect factory.supervisor.delete("/routines/{q}/release").status() == 204
    factory.delete("/routines/{q}")
    expect factory.review(r).json_at("shared_positions") == "[]"
    expect factory.shift(r, plain).json_at("shifted") == "[1,5]"
  })
}

test "a shared position is refused last, and is the first to be used, with its lowest other user" {
  with_server(() => {
    factory = open_factory()
    a = factory.cell_a
    _ = factory.copy_to_b(factory.add_picking())
    factory.define_all(a, [(3, position("P", 3)), (4, position("P", 4)), (5, position("P", 5))])
    factory.define(a, 3, output("弁"))
    r = factory.add_routine(a, "R", [move_to(3), move_to(5), move_to(1), move_to(4), turn_on(3)])
    s = factory.add_routine(a, "S", [move_to(5), turn_on(3)])
    t = factory.add_routine(a, "T", [move_to(5), move_to(4)])
    expect factory.review(r).json_at("shared_positions") == "[5,1,4]"
    expect factory.refused_shift(r, `{"x":1,"y":0,"z":0}`)
      == "position_shared: routine {s} also uses position 5"
    expect factory.refused_shift(r, `{"x":1,"y":0,"z":0,"except":[5,1]}`)
      == "position_shared: routine {t} also uses position 4"

    // The released routine only uses a later position.
    expect factory.confirm(a, 1, 0).status() == 204 and factory.confirm(a, 2, 420).status() == 204
    expect factory.release(1).status() == 200
    told = each("false", "true")
    for (x, except, code) in [
      (1, "[2]", "position_unused"),
      (1_000_000, "[]", "out_of_range"),
      (1, "[]", "released"),
    ] {
      body = "\{\"x\":{x},\"y\":0,\"z\":0,\"except\":{except},\"move_shared\":{told}}"
      expect factory.refused_shift(r, body).starts_with(code)
    }
  })
}

// ## Names

// Gives the name to one of each thing that has one, and returns the statuses.
fn Factory.try_name(self, name: Str, routine: Int) -> List<Int> {
  account = json.object().put("name", name).put("role", Role.programmer).finish()
  replies = [
    admin().post("/accounts", account),
    @supervisor.post("/cells", new_cell(name)),
    @try_define(@cell_a, 9, position(name, 0)),
    @try_define(@cell_a, 9, tool(name, 1)),
    @try_define(@cell_a, 9, input(name)),
    @try_define(@cell_a, 9, output(name)),
    @try_add_routine(@cell_a, name, [move_to(1)]),
    @try_copy(routine, into(@cell_b).put("name", name)),
  ]

  replies.map(reply => reply.status())
}

test "nothing can be given a name with a character that can't be seen" {
  with_server(() => {
    factory = open_factory()
    routine = factory.add_moves(1)[0]

    // The first of each run of invisible characters in Unicode.
    ranges = unicode.property_ranges("Default_Ignorable_Code_Point") else panic("it's a property")
    for index in 0..ranges.size by 2 {
      hidden = Char.of(u32(ranges[index])) else panic("it's a character")
      for name in ["{hidden}", "{hidden}ハンド", "ハンド {hidden}", "ハ{hidden}{hidden}ンド"] {
        expect (name, factory.try_name(name, routine)) == (name, List.filled(8, 400))
      }
    }
  })
}

test "a name may have a variant of a kanji or a symbol, a separate dakuten or a wide space" {
  with_server(() => {
    factory = open_factory()
    name = each("葛\u{e0100}飾", "\u{26a0}\u{fe0f}停止", "ハント\u{3099}", "ワーク　有り")
    expect factory.try_name(name, factory.add_moves(1)[0]) == List.filled(8, 201)
  })
}

test "a routine and a signal that are stored with invisible names are still read, copied and confirmed" {
  with_server(() => {
    factory = open_factory()
    hidden = "\u{200b}"
    expect verdict_on("""
      insert into slot (cell_id, kind, number, name_key, definition)
      values ({factory.cell_a}, 'output', 1, {hidden}, {output(hidden).finish()}::text::jsonb)
      """)
      == "accepted"
    original = factory.add_routine(factory.cell_a, "R", [turn_on(1)])
    expect verdict_on("update routine set name = {hidden}") == "accepted"

    review = factory.review(factory.copy_to_b(original))
    expect review.text_at("routine.name") == hidden
    expect review.text_at("slots.0.definition.name") == hidden
    expect factory.confirm_slot(factory.cell_b, "output/1", output(hidden)).status() == 204
  })
}

test "a copy finds a signal whose name another computer converted from Shift_JIS" {
  with_server(() => {
    factory = open_factory(size_of_b: 20)
    (d, e) = (factory.cell_a, factory.cell_b)
    for index, name in ["SOL\u{2212}1", "1\u{301c}3", "A\u{2016}B", "ワーク"] {
      factory.define(d, 1 + index, output(name))
    }

    for index, name in ["SOL\u{ff0d}1", "1\u{ff5e}3", "A\u{2225}B", "ワ\u{ff0d}ク"] {
      factory.define(e, 12 + index, output(name))
    }

    id = factory.copy_to_b(factory.add_routine(d, "R", [1, 2, 3, 4].map(number => turn_on(number))))
    expect factory.steps(id) == [12, 13, 14, 1].map(number => turn_on(number))
    expect factory.waiting(e) == ["output/1"]
    expect factory.slots(e).text_at("items.1.definition.name") == "SOL\u{ff0d}1"
    expect is_conflict(factory.try_define(d, 5, output("sol-1")), "name_taken")
    expect factory.try_define(d, 5, input("sol-1")).status() == 201
  })
}

test "a copy doesn't take シリンダ1② for シリンダ12" {
  with_server(() => {
    factory = open_factory(size_of_b: 20)
    (a, b) = (factory.add_cell("C"), factory.cell_b)
    steps = factory.define_outputs(a, 1, ["シリンダ1②", "弁①②", "軸10²", "弁③", "軸１２"])
    _ = factory.define_outputs(b, 11, ["シリンダ12", "弁⑫", "軸102", "弁3", "軸⑫"])

    copied = factory.try_copy(factory.add_routine(a, "R", steps), into(b))
    expect origin_of(copied)
      == ["1→1 new", "2→2 new", "3→3 new", "4→14 match", "5→15 match"].map(it => "output {it}")
    expect is_conflict(factory.release(copied.int_at("routine.id")), "unconfirmed_equipment")

    _ = factory.define_outputs(a, 6, ["シリンダ12", "シリンダ1 2"])
    expect is_conflict(factory.try_define(a, 8, output("シリンダ①2")), "name_taken")
  })
}

test "a copy takes ハント゛閉 for ﾊﾝﾄﾞ閉, but not a yen sign for a backslash" {
  with_server(() => {
    factory = open_factory()
    (i, j) = (factory.add_cell("I"), factory.add_cell("J"))
    steps = factory.define_outputs(i, 1, ["ハント゛閉", "ハ゜レット", "¥1"])
    _ = factory.define_outputs(j, 12, ["ﾊﾝﾄﾞ閉", "パレット", `\1`])

    expect origin_of(factory.try_copy(factory.add_routine(i, "R", steps), into(j)))
      == ["output 1→12 match", "output 2→13 match", "output 3→1 new"]
    expect is_conflict(factory.try_define(i, 4, output("ハンド閉")), "name_taken")
    factory.define(i, 4, output("ハント閉"))
  })
}

test "of two requests that race for twin names, one is told that it's taken" {
  with_server(() => {
    factory = open_factory()
    (twins, thing) = (["1\u{301c}3", "1\u{ff5e}3"], each("cell", "routine", "signal"))
    outcomes = simulate(only: [], () => tasks.map_index(2, i => outcome_of(match thing {
      "cell" => factory.supervisor.post("/cells", new_cell(twins[i]))
      "routine" => factory.try_add_routine(factory.cell_a, twins[i], [pause(1)])
      else => factory.try_define(factory.cell_a, 1 + i, input(twins[i]))
    })))

    expect outcomes.sorted() == ["done", "name_taken"]
  })
}
