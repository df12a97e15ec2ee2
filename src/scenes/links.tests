// How a copy remembers where each position went, and when that ends.
import tasks
import /src/main
import ./helpers/factories { open_factory }
import ./helpers/replies { is_conflict, origin_of, shown_by }
import ./helpers/samples { into, move_to, position, renamed_into, reusing, tool }
import ./helpers/service { with_server }

with main

test "routines that share positions are taught once, and their links run one way" {
  with_server(() => {
    factory = open_factory()
    (r, a, b) = (factory.add_approach(), factory.cell_a, factory.cell_b)
    factory.define(a, 8, position("置く", 200))
    s = factory.add_routine(a, "S", [move_to(8), move_to(7), move_to(1)])

    r_in_b = factory.expect_copy(r, into(b), ["1→1 new", "7→2 new"])
    factory.teach_and_confirm(b, 1, 5)
    factory.teach_and_confirm(b, 2, 105)
    expect factory.release(r_in_b).status() == 200
    taught = factory.slots(b)

    s_in_b = factory.expect_copy(s, into(b), ["8→3 new", "7→2 link", "1→1 link"])
    expect factory.review(s_in_b).json_at("needs_teaching") == "[3]"
    held = factory.slots(b)
    expect held.int_at("items.size") == 3 and factory.review(r_in_b).contains("released_at")
    for item in ["items.0", "items.1"] { expect held.json_at(item) == taught.json_at(item) }
    expect shown_by(factory.preview(r_in_b, renamed_into(a))) == ["1→2 new [1]", "2→3 new [7]"]
  })
}

test "a position has a link of its own for each cell that it's copied to" {
  with_server(() => {
    factory = open_factory()
    (r, b, c) = (factory.add_approach(), factory.cell_b, factory.add_cell("C"))
    factory.define(c, 1, position("退避", 900))
    _ = factory.expect_copy(r, into(b), ["1→1 new", "7→2 new"])
    _ = factory.expect_copy(r, into(c), ["1→2 new", "7→3 new"])
    expect shown_by(factory.preview(r, renamed_into(b))) == ["1→1 link", "7→2 link"]
    expect shown_by(factory.preview(r, renamed_into(c))) == ["1→2 link", "7→3 link"]
  })
}

test "a position's link leads to one cell, and never on through it" {
  with_server(() => {
    factory = open_factory()
    (original, b) = (factory.add_moves(1)[0], factory.cell_b)
    c = factory.add_cell("C")
    expect origin_of(factory.try_copy(factory.copy_to_b(original), into(c))) == ["1→1 new"]
    expect factory.teach(c, 1, 5).status() == 204
    expect shown_by(factory.preview(original, renamed_into(c))) == ["1→2 new [1]"]
    expect shown_by(factory.preview(original, renamed_into(b))) == ["1→1 link"]
  })
}

test "a refused copy leaves no link, and one that's made links even what it reused" {
  with_server(() => {
    factory = open_factory(size_of_b: 2)
    (r, b) = (factory.add_approach(), factory.cell_b)
    factory.define_all(b, [(1, position("HOME", 50)), (2, position("取る", 100))])
    factory.define(factory.cell_a, 8, position("置く", 200))
    expect factory.refusal(r, reusing(into(b), [(1, 1)]).raw("separate", "[1]")) == "400"
    expect factory.refusal(r, reusing(into(b), [(8, 1)])) == "position_unused"
    expect factory.refusal(r, reusing(into(b), [(1, 3)])) == "slot_undefined"
    expect factory.refusal(r, reusing(into(b), [(1, 2)])) == "positions_merged"
    expect factory.refusal(r, reusing(into(b), [(1, 1)]).raw("separate", "[7]")) == "too_few_slots"
    expect factory.refusal(r, into(b)) == "too_few_slots"

    _ = factory.expect_copy(r, reusing(into(b), [(1, 1)]), ["1→1 choice", "7→2 match"])
    expect factory.teach(b, 2, 101).status() == 204
    expect shown_by(factory.preview(r, renamed_into(b))) == ["1→1 link", "7→2 link"]
  })
}

test "a position that's taught to match another doesn't merge the two" {
  with_server(() => {
    factory = open_factory()
    (a, b) = (factory.cell_a, factory.cell_b)
    factory.define(a, 3, position("P", 0))
    factory.define(a, 4, position("P", 9))
    _ = factory.copy_to_b(factory.add_routine(a, "R", [move_to(3)]))
    expect factory.teach(b, 1, 9).status() == 204

    refused = factory.try_copy(factory.add_routine(a, "S", [move_to(3), move_to(4)]), into(b))
    expect is_conflict(refused, "positions_merged")
    expect refused.text_at("error")
      == "positions 3 and 4 don't match, but would share the target cell's position 1"
  })
}

// ## How a link ends

test "recording a source's pose, even the same one, ends that position's link and no other" {
  with_server(() => {
    factory = open_factory()
    (a, b) = (factory.cell_a, factory.cell_b)
    factory.define_all(a, [(1, position("原点", 0)), (7, position("取る", 100))])
    factory.define(a, 8, position("置く", 200))
    r = factory.add_routine(a, "R", [move_to(1), move_to(7), move_to(8)])
    _ = factory.expect_copy(r, into(b), ["1→1 new", "7→2 new", "8→3 new"])
    factory.teach_and_confirm(b, 1, 5)
    factory.teach_and_confirm(b, 2, 105)

    expect factory.teach(a, 7, 100).status() == 204
    preview = factory.preview(r, renamed_into(b))
    expect shown_by(preview) == ["1→1 link", "7→4 new [2]", "8→3 link"]
    expect preview.json_at("needs_teaching") == "[4,3]"
    expect preview.json_at("needs_confirming") == "[]"
    expect factory.slots(b).int_at("items.size") == 3
    expect factory.programmer.get("/cells/{b}/routines").int_at("items.size") == 1
    expect factory.refusal(r, into(b)) == "name_taken"
    _ = factory.expect_copy(r, renamed_into(b), ["1→1 link", "7→4 new", "8→3 link"])
  })
}

test "a link ends when either of its slots is freed, even if that's filled again" {
  with_server(() => {
    factory = open_factory()
    (r, a, b) = (factory.add_approach(), factory.cell_a, factory.cell_b)
    first = factory.expect_copy(r, into(b), ["1→1 new", "7→2 new"])
    factory.delete("/routines/{first}")
    factory.delete("/cells/{b}/slots/position/2")
    factory.define(b, 2, position("退避", 900))
    _ = factory.expect_copy(r, into(b), ["1→1 link", "7→3 new"])

    expect factory.teach(b, 1, 6).status() == 204
    factory.delete("/routines/{r}")
    factory.delete("/cells/{a}/slots/position/1")
    factory.define(a, 1, position("原点", 0))
    again = factory.add_routine(a, "R", [move_to(1), move_to(7)])
    expect shown_by(factory.preview(again, renamed_into(b))) == ["1→4 new [1]", "7→3 link"]
  })
}

test "a link outlasts a refused teaching, a confirmation, and the freeing of another kind of slot" {
  with_server(() => {
    factory = open_factory()
    (original, a, b) = (factory.add_moves(1)[0], factory.cell_a, factory.cell_b)
    _ = factory.copy_to_b(original)
    expect factory.confirm(a, 1, 1).status() == 204 and factory.release(original).status() == 200
    expect is_conflict(factory.teach(a, 1, 2), "released")
    for cell in [a, b] {
      factory.define(cell, 1, tool("ハンド", 3))
      factory.delete("/cells/{cell}/slots/tool/1")
    }

    expect shown_by(factory.preview(original, renamed_into(b))) == ["1→1 link"]
  })
}

test "a copy that races with the teaching of its source is only linked if it has the new pose" {
  with_server(() => {
    factory = open_factory()
    (original, copying) = (factory.add_moves(1)[0], each(0, 1))
    statuses = simulate(only: [], () => tasks.map_index(2, i => {
      if i == copying {
        return factory.try_copy(original, into(factory.cell_b)).status()
      }

      factory.teach(factory.cell_a, 1, 2).status()
    }))

    expect statuses.sorted() == [201, 204]
    has_new_pose = factory.slots(factory.cell_b).json_at("items.0.definition.pose.x") == "2.000"
    expect shown_by(factory.preview(original, renamed_into(factory.cell_b)))
      == [if has_new_pose { "1→1 link" } else { "1→2 new [1]" }]
  })
}

test "a mistaken choice ends with the copy that last made it" {
  with_server(() => {
    factory = open_factory(size_of_b: 20)
    (c, d) = (factory.cell_a, factory.cell_b)
    factory.define(c, 1, position("取る", 100))
    factory.define_all(d, [(1, position("取る", 100)), (2, position("廃棄", 900))])
    r = factory.add_routine(c, "R", [move_to(1)])

    mistaken = factory.expect_copy(r, reusing(renamed_into(d), [(1, 2)]), ["1→2 choice"])
    following = factory.expect_copy(r, renamed_into(d), ["1→2 link"])
    factory.delete("/routines/{mistaken}")
    expect shown_by(factory.preview(r, renamed_into(d))) == ["1→1 match"]
    expect factory.steps(following) == [move_to(2)]
  })
}

test "deleting a copy only ends a link if that copy was the last to choose it" {
  with_server(() => {
    factory = open_factory()
    (r, b) = (factory.add_moves(1)[0], factory.cell_b)
    factory.define_all(b, [(1, position("P1", 1)), (2, position("廃棄", 900))])
    matched = factory.expect_copy(r, renamed_into(b), ["1→1 match"])
    expect factory.teach(b, 1, 104).status() == 204
    factory.delete("/routines/{matched}")
    expect shown_by(factory.preview(r, renamed_into(b))) == ["1→1 link"]

    earlier = factory.expect_copy(r, reusing(renamed_into(b), [(1, 2)]), ["1→2 choice"])
    later = factory.expect_copy(r, reusing(renamed_into(b), [(1, 2)]), ["1→2 choice"])
    factory.delete("/routines/{earlier}")
    expect shown_by(factory.preview(r, renamed_into(b))) == ["1→2 link"]

    expect factory.confirm(b, 2, 900).status() == 204 and factory.release(later).status() == 200
    expect is_conflict(factory.programmer.delete("/routines/{later}"), "released")
    expect shown_by(factory.preview(r, renamed_into(b))) == ["1→2 link"]

    expect factory.supervisor.delete("/routines/{later}/release").status() == 204
    factory.delete("/routines/{later}")
    expect shown_by(factory.preview(r, renamed_into(b))) == ["1→3 new [1]"]
  })
}

test "a copy that races with a chooser's deletion only keeps the link by choosing it again" {
  with_server(() => {
    factory = open_factory()
    (r, b) = (factory.add_moves(1)[0], factory.cell_b)
    factory.define_all(b, [(1, position("P1", 1)), (2, position("廃棄", 900))])
    mistaken = factory.expect_copy(r, reusing(renamed_into(b), [(1, 2)]), ["1→2 choice"])
    (body, copying) = (each(renamed_into(b), reusing(renamed_into(b), [(1, 2)])), each(0, 1))
    replies = simulate(only: [], () => tasks.map_index(2, i => {
      if i == copying { return factory.try_copy(r, copy body) }
      factory.programmer.delete("/routines/{mistaken}")
    }))

    expect replies[1 - copying].status() == 204
    outcome = (origin_of(replies[copying])[0], shown_by(factory.preview(r, renamed_into(b)))[0])
    expect outcome is ("1→2 choice", "1→2 link")
      | ("1→2 link", "1→1 match")
      | ("1→1 match", "1→1 link")
  })
}
