// What holds up a release, and what a release protects.
import tasks
import /src/main
import ./helpers/factories { Factory, open_factory }
import ./helpers/replies { is_conflict, outcome_of, refusal_in, remapping_in }
import ./helpers/samples {
  input, into, move_to, output, position, select_tool, tool, turn_on, wait_for,
}
import ./helpers/service { admin, with_server }
import ./helpers/stored { verdict_on }

with main

fn Factory.needs_confirming(self, routine: Int) -> Text {
  @review(routine).json_at("needs_confirming")
}

test "a copy isn't released until its new positions are confirmed in its own cell" {
  with_server(() => {
    factory = open_factory()
    (original, b) = (factory.add_released_picking(), factory.cell_b)
    factory.define(b, 1, position("原点", 0))
    factory.define(b, 9, position("使わない", 0))
    expect factory.confirm(b, 1, 0).status() == 204

    id = factory.copy_to_b(original)
    review = factory.review(id)
    expect review.json_at("needs_teaching") == "[2]" and not review.contains("released_at")
    expect review.int_at("slots.size") == 5 and review.int_at("origin.routine_id") == original
    expect is_conflict(factory.release(id), "unconfirmed_positions")

    // Teaching isn't enough, and doesn't reach the original.
    expect factory.teach(b, 2, 418.5).status() == 204
    expect is_conflict(factory.release(id), "unconfirmed_positions")
    expect factory.review(original).json_at("slots.3.definition.pose.x") == "420.000"

    expect factory.confirm(b, 2, 418.5).status() == 204
    expect factory.review(id).json_at("needs_teaching") == "[]"
    factory.confirm_picking_equipment(b)
    expect factory.release(id).int_at("released_by") == 2
    expect is_conflict(factory.release(id), "released")
  })
}

test "a reused position that's unconfirmed holds up a release too" {
  with_server(() => {
    factory = open_factory()
    original = factory.add_released_picking()
    factory.define(factory.cell_b, 4, position("原点", 0))
    id = factory.copy_to_b(original)
    expect factory.review(id).json_at("needs_teaching") == "[4,1]"
    expect factory.confirm(factory.cell_b, 1, 420).status() == 204
    expect is_conflict(factory.release(id), "unconfirmed_positions")
  })
}

test "a released routine is left alone until a supervisor withdraws it" {
  with_server(() => {
    factory = open_factory()
    id = factory.add_released_picking()
    expect is_conflict(factory.teach(factory.cell_a, 2, 1), "released")
    expect is_conflict(factory.programmer.delete("/routines/{id}"), "released")
    expect verdict_on("update slot set confirmed_by = null, confirmed_at = null")
      .contains("released_is_confirmed")

    // The same number in another cell is another position.
    factory.define(factory.cell_b, 2, position("別", 0))
    expect factory.teach(factory.cell_b, 2, 1).status() == 204

    for other in [factory.programmer, admin()] {
      expect other.delete("/routines/{id}/release").status() == 403
    }

    expect factory.supervisor.delete("/routines/{id}/release").status() == 204
    for other in [factory.programmer, admin()] {
      expect other.post("/routines/{id}/release", "").status() == 403
    }

    expect factory.teach(factory.cell_a, 2, 1).status() == 204
    expect is_conflict(factory.release(id), "unconfirmed_positions")
    expect verdict_on("update routine set released_by = 2, released_at = now()")
      .contains("released_is_confirmed")
  })
}

test "when a release races with teaching, only one of them happens" {
  with_server(() => {
    factory = open_factory()
    id = factory.add_moves(1)[0]
    expect factory.confirm(factory.cell_a, 1, 1).status() == 204
    releasing = each(0, 1)
    statuses = tasks.map_index(2, i => {
      if i == releasing { return factory.release(id).status() }
      factory.teach(factory.cell_a, 1, 2).status()
    })

    expect statuses.count(status => status == 409) == 1
    review = factory.review(id)
    expect review.contains("released_at") == (review.json_at("needs_teaching") == "[]")
  })
}

// ## Waiting tools and signals

test "a copy that's deleted and made again isn't released with a tool and an output nobody fitted" {
  with_server(() => {
    factory = open_factory(size_of_b: 20)
    original = factory.add_gripping()
    factory.delete("/routines/{factory.copy_to_b(original)}")

    again = factory.try_copy(original, into(factory.cell_b))
    expect remapping_in(again).map(line => line.is_new) == [false, false]
    expect outcome_of(factory.release(again.int_at("routine.id"))) == "unconfirmed_equipment"
  })
}

test "a tool or a signal that a copy adds waits until it's confirmed in that cell" {
  with_server(() => {
    factory = open_factory(size_of_b: 20)
    (original, b) = (factory.add_gripping(), factory.cell_b)
    expect factory.needs_confirming(original) == "[]" and factory.release(original).status() == 200

    first = factory.copy_to_b(original)
    both = `[{"kind":"output","number":1},{"kind":"tool","number":2}]`
    expect factory.review(first).json_at("needs_teaching") == "[]"
    expect factory.needs_confirming(first) == both
    expect is_conflict(factory.release(first), "unconfirmed_equipment")
    expect factory.waiting(b) == ["output/1", "tool/2"]
    factory.delete("/routines/{first}")
    id = factory.copy_to_b(original)
    expect factory.needs_confirming(id) == both

    expect factory.confirm_slot(b, "output/1", output("ﾊﾝﾄﾞ閉")).status() == 204
    expect is_conflict(factory.confirm_slot(b, "output/1", input("ﾊﾝﾄﾞ閉")), "definition_differs")
    expect is_conflict(
      factory.confirm_slot(b, "tool/2", tool("ハンド", 2, length: 100)),
      "definition_differs",
    )
    expect factory.confirm_slot(b, "input/1", input("ﾊﾝﾄﾞ閉")).status() == 404
    expect factory.needs_confirming(id) == `[{"kind":"tool","number":2}]`
    expect is_conflict(factory.release(id), "unconfirmed_equipment")
    expect factory.confirm_slot(b, "tool/2", tool("ハンド", 2)).status() == 204
    expect factory.release(id).status() == 200

    // A confirmation doesn't travel with a copy, or outlast its slot.
    c = factory.add_cell("C")
    in_c = factory.try_copy(id, into(c)).int_at("routine.id")
    expect factory.needs_confirming(in_c)
      == `[{"kind":"output","number":1},{"kind":"tool","number":1}]`
    expect factory.confirm_slot(c, "output/1", output("ハンド閉")).status() == 204
    expect factory.confirm_slot(c, "tool/1", tool("ハンド", 2)).status() == 204
    factory.delete("/routines/{in_c}")
    factory.delete("/cells/{c}/slots/output/1")
    expect factory.needs_confirming(factory.try_copy(id, into(c)).int_at("routine.id"))
      == `[{"kind":"output","number":1}]`
  })
}

test "a release is refused for its positions first, and then for its equipment" {
  with_server(() => {
    factory = open_factory(size_of_b: 20)
    (a, b) = (factory.cell_a, factory.cell_b)
    factory.define(a, 1, input("ワーク有り"))
    factory.define(a, 1, position("原点", 0))
    steps = [wait_for(1), move_to(1)]
    id = factory.copy_to_b(factory.add_routine(a, "R", steps))
    expect factory.waiting(b) == ["input/1", "position/1"]
    expect is_conflict(factory.release(id), "unconfirmed_positions")
    expect factory.confirm(b, 1, 0).status() == 204
    expect is_conflict(factory.release(id), "unconfirmed_equipment")
    expect factory.confirm_slot(b, "input/1", input("ワーク有り")).status() == 204
    expect factory.release(id).status() == 200
  })
}

// Adds a routine to cell A that uses an output, a tool and two positions. Cell B gets a match for
// the first position, as its 9.
fn Factory.add_clamping(self) -> Int {
  @define_all(@cell_a, [
    (1, position("原点", 0)),
    (2, position("取る", 100)),
    (3, output("弁")),
    (4, tool("ハンド", 2)),
  ])
  @define(@cell_b, 9, position("原点", 0))
  @add_routine(@cell_a, "R", [turn_on(3), select_tool(4), move_to(1), move_to(2), move_to(1)])
}

test "a refused release names the first slot that holds it up, and says how many do" {
  with_server(() => {
    factory = open_factory()
    (id, b) = (factory.copy_to_b(factory.add_clamping()), factory.cell_b)
    expect refusal_in(factory.release(id))
      == "unconfirmed_positions: position 9 is unconfirmed (2 in all, which the review lists)"
    expect factory.confirm(b, 9, 0).status() == 204 and factory.confirm(b, 1, 100).status() == 204
    expect refusal_in(factory.release(id))
      == "unconfirmed_equipment: output 1 is unconfirmed (2 in all, which the review lists)"
  })
}

test "a waiting signal holds up a routine that's written by hand, until it's defined by hand too" {
  with_server(() => {
    factory = open_factory()
    (original, b) = (factory.add_clamping(), factory.cell_b)
    copied = factory.copy_to_b(original)
    expect factory.confirm(b, 9, 0).status() == 204 and factory.confirm(b, 1, 100).status() == 204
    factory.delete("/routines/{copied}")
    by_hand = factory.add_routine(b, "S", [turn_on(1)])
    expect is_conflict(factory.release(by_hand), "unconfirmed_equipment")

    factory.delete("/routines/{by_hand}")
    factory.delete("/cells/{b}/slots/output/1")
    factory.define(b, 1, output("弁"))
    preview = factory.preview(original, into(b))
    expect preview.json_at("needs_teaching") == "[]"
    expect preview.json_at("needs_confirming") == `[{"kind":"tool","number":1}]`
    expect factory.release(factory.add_routine(b, "S", [turn_on(1)])).status() == 200
  })
}
