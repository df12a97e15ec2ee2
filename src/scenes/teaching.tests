// Recording a pose, and confirming a slot.
import json
import /src/main
import ./helpers/factories { open_factory }
import ./helpers/replies { is_conflict }
import ./helpers/samples { input, move_to, named, output, pose, position, tool }
import ./helpers/service { admin, with_server }

with main

test "a supervisor confirms the pose that they checked, until it's taught again" {
  with_server(() => {
    factory = open_factory()
    cell = factory.cell_a
    factory.define(cell, 1, position("原点", 0))
    expect not factory.slots(cell).contains("confirmed_by")
    for other in [factory.programmer, admin()] {
      expect other.post("/cells/{cell}/slots/position/1/confirmation", json.encode(pose(0)))
          .status()
        == 403
    }

    expect factory.confirm(cell, 1, 0).status() == 204
    expect factory.slots(cell).int_at("items.0.confirmed_by") == 2

    expect factory.teach(cell, 1, 1.5).status() == 204
    expect factory.slots(cell).json_at("items.0.definition.pose.x") == "1.500"
    expect is_conflict(factory.confirm(cell, 1, 0), "pose_differs")
    expect not factory.slots(cell).contains("confirmed_by")

    expect factory.teach(cell, 2, 0).status() == 404
    expect factory.confirm(factory.cell_b, 1, 1.5).status() == 404
  })
}

test "a pose is the same however its numbers are written, and they have at most three places" {
  with_server(() => {
    factory = open_factory()
    (original, b) = (factory.add_moves(1)[0], factory.cell_b)
    brief = `{"x":1,"y":0,"z":250.5,"rx":180,"ry":0,"rz":-90}`
    too_fine = brief.replace("250.5", "0.0001")
    expect factory.try_define(b, 7, named("position", "P1").raw("pose", too_fine)).status() == 400

    factory.define(b, 7, named("position", "P1").raw("pose", brief))
    expect factory.steps(factory.copy_to_b(original)) == [move_to(7)]
    path = "/cells/{factory.cell_a}/slots/position/1"
    expect factory.supervisor.post("{path}/confirmation", brief).status() == 204
    expect factory.programmer.put("{path}/pose", brief).status() == 204
    expect factory.slots(factory.cell_a).json_at("items.0.definition.pose.z") == "250.500"
  })
}

test "a supervisor confirms the tool or signal that they checked, however they spell its name" {
  with_server(() => {
    factory = open_factory()
    cell = factory.cell_a
    (slot, defined, checked) = each(
      ("tool/1", tool("ハンド", 3), tool("ﾊﾝﾄﾞ", 3)),
      ("input/1", input("ハンド"), input("ﾊﾝﾄﾞ")),
      ("output/1", output("ハンド"), output("ﾊﾝﾄﾞ")),
    )
    factory.define(cell, 1, defined)
    for other in [factory.programmer, admin()] {
      reply = other.post("/cells/{cell}/slots/{slot}/confirmation", (copy checked).finish())
      expect reply.status() == 403
    }

    for wrong in [position("ハンド", 0), tool("ハンド", 4), input("扉"), output("扉")] {
      expect is_conflict(factory.confirm_slot(cell, slot, wrong), "definition_differs")
    }

    expect factory.confirm_slot(factory.cell_b, slot, checked).status() == 404
    expect not factory.slots(cell).contains("confirmed_by")

    expect factory.confirm_slot(cell, slot, checked).status() == 204
    listed = factory.slots(cell)
    expect listed.int_at("items.0.confirmed_by") == 2 and listed.contains("confirmed_at")
    expect listed.text_at("items.0.definition.name") == "ハンド"
  })
}

test "a position is confirmed by its pose, and not by its definition" {
  with_server(() => {
    factory = open_factory()
    factory.define(factory.cell_a, 1, position("原点", 0))
    expect factory.confirm_slot(factory.cell_a, "position/1", position("原点", 0)).status() == 400
  })
}

test "a teaching that's refused names the first released routine that uses the position" {
  with_server(() => {
    factory = open_factory()
    a = factory.cell_a
    _ = factory.add_moves(1)
    others = ["S", "T"].map(name => factory.add_routine(a, name, [move_to(1)]))
    expect factory.confirm(a, 1, 1).status() == 204
    for id in reverse others { expect factory.release(id).status() == 200 }
    expect factory.teach(a, 1, 2).text_at("error")
      == "routine {others[0]} is released and uses that position"
  })
}
