// Cells, and the slots and routines that are added to them by hand.
import json
import server/scenarios { Reply }
import server/scenarios { anonymous }
import /src/main
import ./helpers/factories { open_factory }
import ./helpers/replies { is_conflict, refusal_in }
import ./helpers/samples { input, move_to, new_cell, output, picking, position, select_tool, tool }
import ./helpers/service { add_person, with_server }

with main

fn names_in(page: Reply) -> List<Text> {
  json.parse(page.json_at("items")).root().items().map(item => item.at("name").text())
}

test "a supervisor adds a cell, under a name of its own" {
  with_server(() => {
    (sato, ito) = (add_person("sato", :supervisor), add_person("ito", :programmer))
    expect anonymous().post("/cells", new_cell("溶接1")).status() == 401
    expect ito.post("/cells", new_cell("溶接1")).status() == 403

    added = sato.post("/cells", new_cell("溶接1"))
    expect added.status() == 201 and added.int_at("capacity.tools") == 10
    expect ito.get("/cells/{added.int_at("id")}").body == added.body
    expect ito.get("/cells").text_at("items.0.name") == "溶接1"
    expect ito.get("/cells/99").status() == 404
    expect is_conflict(sato.post("/cells", new_cell("溶接１")), "name_taken")
    for bad in [new_cell(" "), new_cell("B", -1), new_cell("B", 10_000)] {
      expect sato.post("/cells", bad).status() == 400
    }
  })
}

test "cells are listed a page at a time, in the order that they were added" {
  with_server(() => {
    factory = open_factory()
    _ = factory.add_cell("C")
    first = factory.programmer.get("/cells?limit=2")
    expect names_in(first) == ["A", "B"]
    second = factory.programmer.get("/cells?limit=2&after={first.text_at("next")}")
    expect names_in(second) == ["C"] and not second.body.contains("next")
  })
}

test "a slot is only defined if the cell has it and it's free" {
  with_server(() => {
    factory = open_factory()
    cell = factory.cell_a
    factory.define(cell, 10, position("原点", 100.125))
    factory.define(cell, 10, tool("ハンド", 3))
    factory.define(factory.cell_b, 10, position("別", 1))

    expect is_conflict(factory.try_define(cell, 10, position("置く", 1)), "slot_occupied")
    expect is_conflict(factory.try_define(cell, 11, position("置く", 1)), "beyond_capacity")
    expect factory.try_define(cell, 0, position("置く", 1)).status() == 400
    expect factory.try_define(99, 1, position("置く", 1)).status() == 404

    expect factory.slots(cell).int_at("items.size") == 2
    expect factory.slots(cell).text_at("items.0.definition.name") == "原点"
    expect factory.slots(cell).json_at("items.0.definition.pose.x") == "100.125"
    tools = factory.programmer.get("/cells/{cell}/slots?kind=tool")
    expect tools.int_at("items.size") == 1 and tools.text_at("items.0.definition.name") == "ハンド"

    factory.delete("/cells/{cell}/slots/position/10")
    expect factory.programmer.delete("/cells/{cell}/slots/position/10").status() == 404
    expect factory.slots(cell).int_at("items.size") == 1
    expect factory.slots(factory.cell_b).int_at("items.size") == 1
    factory.define(cell, 10, position("置く", 1))
  })
}

test "a cell has one signal for each name and direction" {
  with_server(() => {
    factory = open_factory()
    factory.define(factory.cell_a, 1, input("クランプ"))
    factory.define(factory.cell_a, 1, output("クランプ"))
    factory.define(factory.cell_b, 1, input("クランプ"))
    expect is_conflict(factory.try_define(factory.cell_a, 2, input("ｸﾗﾝﾌﾟ")), "name_taken")
  })
}

test "a list of slots can be read a page at a time" {
  with_server(() => {
    factory = open_factory()
    factory.define(factory.cell_a, 2, input("a"))
    factory.define(factory.cell_a, 1, output("b"))
    path = "/cells/{factory.cell_a}/slots?limit=1"
    first = factory.programmer.get(path)
    expect first.text_at("items.0.definition.name") == "a"
    second = factory.programmer.get("{path}&after={first.text_at("next")}")
    expect second.text_at("items.0.definition.name") == "b"
  })
}

test "a routine reads back as it was written, and only from its own cell" {
  with_server(() => {
    factory = open_factory()
    id = factory.add_picking()
    expect factory.steps(id) == picking(home: 1, part: 2, tool: 1, ready: 1, grip: 1)
    expect factory.programmer.get("/routines/{id}").text_at("name") == "取り出し"
    expect factory.programmer.get("/cells/{factory.cell_a}/routines").int_at("items.0.id") == id
    expect factory.programmer.get("/cells/{factory.cell_b}/routines").int_at("items.size") == 0
  })
}

test "a routine needs a name of its own, some steps, and slots that its cell defines" {
  with_server(() => {
    factory = open_factory()
    _ = factory.add_picking()
    (a, b) = (factory.cell_a, factory.cell_b)
    expect is_conflict(factory.try_add_routine(a, "取り出し", [move_to(1)]), "name_taken")
    expect factory.try_add_routine(a, "空", []).status() == 400
    expect is_conflict(factory.try_add_routine(b, "戻る", [move_to(1)]), "slot_undefined")

    // The cell has a position 2, but no tool 2.
    refused = factory.try_add_routine(a, "戻る", [move_to(2), select_tool(2)])
    expect refused.text_at("error") == "step 2 uses tool 2, which isn't defined"
  })
}

test "a slot can't be freed until its last routine is deleted" {
  with_server(() => {
    factory = open_factory()
    routines = [factory.add_picking(), factory.add_routine(factory.cell_a, "戻る", [move_to(1)])]
    home = "/cells/{factory.cell_a}/slots/position/1"
    for id in routines {
      expect is_conflict(factory.programmer.delete(home), "slot_in_use")
      factory.delete("/routines/{id}")
      expect factory.programmer.get("/routines/{id}").status() == 404
    }

    factory.delete(home)
  })
}

test "a page of routines follows on from a deleted one, and a slot's first user is the one named" {
  with_server(() => {
    factory = open_factory()
    a = factory.cell_a
    factory.define(a, 1, position("原点", 0))
    [z, y, _] = ["Z", "Y", "X"].map(name => factory.add_routine(a, name, [move_to(1)]))
      else panic("there are three")
    path = "/cells/{a}/routines?limit=2"
    first = factory.programmer.get(path)
    expect names_in(first) == ["Z", "Y"]

    factory.delete("/routines/{y}")
    expect names_in(factory.programmer.get("{path}&after={first.text_at("next")}")) == ["X"]
    expect refusal_in(factory.programmer.delete("/cells/{a}/slots/position/1"))
      == "slot_in_use: routine {z} uses that slot"
  })
}
