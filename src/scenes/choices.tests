// A copy's `reuse` and `separate`.
import json
import /src/main
import ./helpers/factories { open_factory }
import ./helpers/replies { origin_of, outcome_of, refusal_in, shown_by }
import ./helpers/samples { into, move_to, output, position, renamed_into, reusing, turn_on }
import ./helpers/service { with_server }
import ./helpers/stored { verdict_on }

with main

test "a position can't be named twice, and that's refused before anything else" {
  with_server(() => {
    factory = open_factory()
    (original, a) = (factory.add_moves(1)[0], factory.cell_a)
    body = each(
      reusing(renamed_into(a), [(1, 1), (1, 1)]),
      reusing(renamed_into(a), [(1, 1), (1, 2)]),
      renamed_into(a).raw("separate", "[1, 1]"),
      reusing(renamed_into(a), [(1, 1)]).raw("separate", "[1]"),
    )
    expect factory.refusal(original, body) == "400"
    expect factory.refusal(original, reusing(renamed_into(a), [(2, 2)])) == "same_cell"
  })
}

test "a list of choices may be empty, but not null" {
  with_server(() => {
    factory = open_factory()
    (original, list) = (factory.add_moves(1)[0], each("reuse", "separate"))
    expect factory.refusal(original, renamed_into(factory.cell_b).raw(list, "null")) == "400"
    expect origin_of(factory.try_copy(original, renamed_into(factory.cell_b).raw(list, "[]")))
      == ["1→1 new"]
  })
}

test "a chosen position is left as it was, and holds up a release only if it's unconfirmed" {
  with_server(() => {
    factory = open_factory()
    (original, b) = (factory.add_moves(1)[0], factory.cell_b)
    for number in [4, 5] { factory.define(b, number, position("HOME", 50)) }
    expect factory.confirm(b, 4, 50).status() == 204
    before = factory.slots(b).body

    for (to, outcome) in [(4, "done"), (5, "unconfirmed_positions")] {
      id = factory.try_copy(original, reusing(renamed_into(b), [(1, to)])).int_at("routine.id")
      expect origin_of(factory.review(id)) == ["1→{to} choice"]
      expect factory.steps(id) == [move_to(to)] and factory.slots(b).body == before
      expect outcome_of(factory.release(id)) == outcome
    }
  })
}

test "a choice replaces a link for good, but keeping a position separate leaves its link" {
  with_server(() => {
    factory = open_factory()
    (r, b) = (factory.add_approach(), factory.cell_b)
    _ = factory.expect_copy(r, into(b), ["1→1 new", "7→2 new"])
    factory.teach_and_confirm(b, 1, 5)
    factory.define(b, 9, position("取る", 105))
    expect factory.confirm(b, 9, 105).status() == 204
    expect factory.release(factory.add_routine(b, "S", [move_to(1), move_to(9)])).status() == 200

    chosen = factory.expect_copy(r, reusing(renamed_into(b), [(7, 9)]), ["1→1 link", "7→9 choice"])
    expect factory.review(chosen).json_at("needs_teaching") == "[]"
    expect shown_by(factory.preview(r, renamed_into(b))) == ["1→1 link", "7→9 link"]

    factory.delete("/routines/{chosen}")
    _ = factory.expect_copy(r, renamed_into(b).raw("separate", "[1]"), ["1→3 new", "7→2 match"])
    expect shown_by(factory.preview(r, renamed_into(b))) == ["1→1 link", "7→2 link"]
  })
}

test "two positions may be linked to one slot, but no one copy puts both there" {
  with_server(() => {
    factory = open_factory()
    (h, i) = (factory.add_cell("H"), factory.add_cell("I"))
    factory.define_all(h, [(1, position("上", 1)), (2, position("下", 2))])
    factory.define(i, 6, position("中", 3))
    for from in 1..=2 {
      one = factory.add_routine(h, "R{from}", [move_to(from)])
      expect origin_of(factory.try_copy(one, reusing(renamed_into(i), [(from, 6)])))
        == ["{from}→6 choice"]
    }

    both = factory.add_routine(h, "both", [move_to(1), move_to(2)])
    expect factory.refusal(both, renamed_into(i)) == "positions_merged"
    expect origin_of(factory.try_copy(both, renamed_into(i).raw("separate", "[2]")))
      == ["1→6 link", "2→1 new"]
  })
}

test "identical positions share a match, unless one is kept separate or they're linked apart" {
  with_server(() => {
    factory = open_factory()
    (e, f, g) = (factory.add_cell("E"), factory.add_cell("F"), factory.add_cell("G"))
    factory.define_all(e, [(1, position("待機", 0)), (2, position("待機", 0))])
    factory.define(e, 3, output("ハンド閉"))
    factory.define(f, 9, position("待機", 0))
    id = factory.add_routine(e, "R", [move_to(1), move_to(2), turn_on(3)])

    preview = factory.preview(id, renamed_into(f))
    expect shown_by(preview) == ["1→9 match", "2→9 match", "output 3→1 new"]
    expect preview.json_at("needs_teaching") == "[9]"
    expect preview.json_at("needs_confirming") == `[{"kind":"output","number":1}]`
    expect shown_by(factory.preview(id, renamed_into(f).raw("separate", "[2]")))
      == ["1→9 match", "2→1 new [9]", "output 3→1 new"]

    expect factory.try_copy(id, renamed_into(g)).status() == 201
    expect origin_of(factory.try_copy(id, renamed_into(g)))
      == ["1→1 link", "2→2 link", "output 3→1 match"]
  })
}

test "a position that's kept separate is only reached by a choice, until it's freed" {
  with_server(() => {
    factory = open_factory()
    (e, f, g) = (factory.add_cell("E"), factory.add_cell("F"), factory.add_cell("G"))
    factory.define(e, 7, position("取る", 100))
    (r, s) = (factory.add_routine(e, "R", [move_to(7)]), factory.add_routine(e, "S", [move_to(7)]))

    apart = factory.expect_copy(r, renamed_into(f).raw("separate", "[7]"), ["7→1 new"])
    expect shown_by(factory.preview(s, renamed_into(f))) == ["7→2 new [1]"]
    _ = factory.expect_copy(s, renamed_into(f), ["7→2 new"])

    // Being separate doesn't travel with a copy, but does outlast it.
    _ = factory.expect_copy(apart, renamed_into(g), ["1→1 new"])
    expect shown_by(factory.preview(s, renamed_into(g))) == ["7→1 match"]
    factory.delete("/routines/{apart}")
    expect factory.teach(e, 7, 100).status() == 204
    expect shown_by(factory.preview(s, renamed_into(f))) == ["7→2 match"]

    chosen = factory.expect_copy(s, reusing(renamed_into(f), [(7, 1)]), ["7→1 choice"])
    expect shown_by(factory.preview(s, renamed_into(f))) == ["7→1 link"]
    factory.delete("/routines/{chosen}")
    factory.delete("/cells/{f}/slots/position/1")
    factory.define(f, 1, position("取る", 100))
    expect shown_by(factory.preview(s, renamed_into(f))) == ["7→1 match"]
  })
}

test "a separate position stays so when it's taught, and the database refuses to unmark it" {
  with_server(() => {
    factory = open_factory()
    (r, b) = (factory.add_moves(1)[0], factory.cell_b)
    _ = factory.expect_copy(r, renamed_into(b).raw("separate", "[1]"), ["1→1 new"])
    expect factory.teach(b, 1, 1).status() == 204
    expect verdict_on("update slot set is_separate = false").contains("is_separate_never_changes")
    expect shown_by(factory.preview(r, renamed_into(b))) == ["1→2 new [1]"]
    expect not factory.slots(b).contains("separate")
  })
}

test "only the position that's named is kept separate, and a routine written by hand may share it" {
  with_server(() => {
    factory = open_factory()
    (g, h) = (factory.add_cell("G"), factory.add_cell("H"))
    factory.define_all(g, [
      (7, position("取る", 100)),
      (8, position("取る", 200)),
      (7, output("弁")),
    ])
    r = factory.add_routine(g, "R", [move_to(7), move_to(8), turn_on(7)])
    separating = into(h).raw("separate", "[7]")
    expect shown_by(factory.preview(r, copy separating))
      == ["7→1 new []", "8→2 new []", "output 7→1 new"]
    copied = factory.try_copy(r, separating).int_at("routine.id")
    expect shown_by(factory.preview(r, renamed_into(h)))
      == ["7→3 new [1,2]", "8→2 link", "output 7→1 match"]

    by_hand = factory.add_routine(h, "S", [move_to(1)])
    expect factory.review(copied).json_at("shared_positions") == "[1]"
    expect refusal_in(factory.shift(copied, `{"x":5,"y":0,"z":0}`))
      == "position_shared: routine {by_hand} also uses position 1"

    for listed in [factory.slots(h).json_at("items"), factory.review(copied).json_at("slots")] {
      expect json.decode<List<Map<Text, json.RawJson>>>(listed).map(slot => slot.keys().join(" "))
        == List.filled(3, "kind number definition is_waiting")
    }
  })
}
