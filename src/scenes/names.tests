// Which names are accepted, and which count as the same.
import json
import tasks
import unicode
import /src/access { Role }
import /src/main
import ./helpers/factories { Factory, open_factory }
import ./helpers/replies { is_conflict, origin_of, outcome_of, refusal_in }
import ./helpers/samples { input, into, move_to, new_cell, output, pause, position, tool, turn_on }
import ./helpers/service { admin, with_server }
import ./helpers/stored { verdict_on }

with main

// Gives the name to one of each thing that has one, and returns the statuses.
fn Factory.try_name(self, name: Str, routine: Int) -> List<Int> {
  account = json.object().put("name", name).put("role", Role.programmer).finish()
  replies = [
    admin().post("/accounts", account),
    @supervisor.post("/cells", new_cell(name)),
    @try_define(@cell_a, 9, position(name, 0)),
    @try_define(@cell_a, 9, tool(name, 1)),
    @try_define(@cell_a, 9, input(name)),
    @try_define(@cell_a, 9, output(name)),
    @try_add_routine(@cell_a, name, [move_to(1)]),
    @try_copy(routine, into(@cell_b).put("name", name)),
  ]

  replies.map(reply => reply.status())
}

test "a signal's name can't be invisible, or hide a byte order mark that stops it from matching" {
  with_server(() => {
    factory = open_factory()
    name = each("\u{200b}", "\u{feff}ハンド閉")
    expect factory.try_define(factory.cell_a, 1, output(name)).status() == 400
  })
}

test "nothing can be given a name with a character that can't be seen" {
  with_server(() => {
    factory = open_factory()
    routine = factory.add_moves(1)[0]

    // The first of each run of invisible characters in Unicode.
    ranges = unicode.property_ranges("Default_Ignorable_Code_Point") else panic("it's a property")
    for index in 0..ranges.size by 2 {
      hidden = Char.of(u32(ranges[index])) else panic("it's a character")
      for name in ["{hidden}", "{hidden}ハンド", "ハンド {hidden}", "ハ{hidden}{hidden}ンド"] {
        expect (name, factory.try_name(name, routine)) == (name, List.filled(8, 400))
      }
    }
  })
}

test "a name may have a variant of a kanji or a symbol, a separate dakuten or a wide space" {
  with_server(() => {
    factory = open_factory()
    name = each("葛\u{e0100}飾", "\u{26a0}\u{fe0f}停止", "ハント\u{3099}", "ワーク　有り")
    expect factory.try_name(name, factory.add_moves(1)[0]) == List.filled(8, 201)
  })
}

test "a routine and a signal that are stored with invisible names are still read, copied and confirmed" {
  with_server(() => {
    factory = open_factory()
    hidden = "\u{200b}"
    expect verdict_on("""
      insert into slot (cell_id, kind, number, name_key, definition)
      values ({factory.cell_a}, 'output', 1, {hidden}, {output(hidden).finish()}::text::jsonb)
      """)
      == "accepted"
    original = factory.add_routine(factory.cell_a, "R", [turn_on(1)])
    expect verdict_on("update routine set name = {hidden}") == "accepted"

    review = factory.review(factory.copy_to_b(original))
    expect review.text_at("routine.name") == hidden
    expect review.text_at("slots.0.definition.name") == hidden
    expect factory.confirm_slot(factory.cell_b, "output/1", output(hidden)).status() == 204
  })
}

test "a copy finds a signal whose name another computer converted from Shift_JIS" {
  with_server(() => {
    factory = open_factory(size_of_b: 20)
    (d, e) = (factory.cell_a, factory.cell_b)
    for index, name in ["SOL\u{2212}1", "1\u{301c}3", "A\u{2016}B", "ワーク"] {
      factory.define(d, 1 + index, output(name))
    }

    for index, name in ["SOL\u{ff0d}1", "1\u{ff5e}3", "A\u{2225}B", "ワ\u{ff0d}ク"] {
      factory.define(e, 12 + index, output(name))
    }

    id = factory.copy_to_b(factory.add_routine(d, "R", [1, 2, 3, 4].map(number => turn_on(number))))
    expect factory.steps(id) == [12, 13, 14, 1].map(number => turn_on(number))
    expect factory.waiting(e) == ["output/1"]
    expect factory.slots(e).text_at("items.1.definition.name") == "SOL\u{ff0d}1"
    expect is_conflict(factory.try_define(d, 5, output("sol-1")), "name_taken")
    expect factory.try_define(d, 5, input("sol-1")).status() == 201
  })
}

test "a copy doesn't take シリンダ1② for シリンダ12" {
  with_server(() => {
    factory = open_factory(size_of_b: 20)
    (a, b) = (factory.add_cell("C"), factory.cell_b)
    steps = factory.define_outputs(a, 1, ["シリンダ1②", "弁①②", "軸10²", "弁③", "軸１２"])
    _ = factory.define_outputs(b, 11, ["シリンダ12", "弁⑫", "軸102", "弁3", "軸⑫"])

    copied = factory.try_copy(factory.add_routine(a, "R", steps), into(b))
    expect origin_of(copied)
      == ["1→1 new", "2→2 new", "3→3 new", "4→14 match", "5→15 match"].map(it => "output {it}")
    expect is_conflict(factory.release(copied.int_at("routine.id")), "unconfirmed_equipment")

    _ = factory.define_outputs(a, 6, ["シリンダ12", "シリンダ1 2"])
    expect is_conflict(factory.try_define(a, 8, output("シリンダ①2")), "name_taken")
  })
}

test "a copy takes ハント゛閉 for ﾊﾝﾄﾞ閉, but not a yen sign for a backslash" {
  with_server(() => {
    factory = open_factory()
    (i, j) = (factory.add_cell("I"), factory.add_cell("J"))
    steps = factory.define_outputs(i, 1, ["ハント゛閉", "ハ゜レット", "¥1"])
    _ = factory.define_outputs(j, 12, ["ﾊﾝﾄﾞ閉", "パレット", `\1`])

    expect origin_of(factory.try_copy(factory.add_routine(i, "R", steps), into(j)))
      == ["output 1→12 match", "output 2→13 match", "output 3→1 new"]
    expect is_conflict(factory.try_define(i, 4, output("ハンド閉")), "name_taken")
    factory.define(i, 4, output("ハント閉"))
  })
}

test "a Roman numeral is letters, a variant is another name, and a name is refused after its slot" {
  with_server(() => {
    factory = open_factory()
    i = factory.add_cell("I")
    factory.define(i, 4, output("弁Ⅲ"))
    for name in ["弁iii", "弁ⅠⅡ"] {
      expect refusal_in(factory.try_define(i, 5, output(name)))
        == "name_taken: output 4 has that name"
    }

    _ = factory.define_outputs(i, 5, ["弁3", "葛", "葛\u{e0100}"])
    expect refusal_in(factory.try_define(i, 4, output("弁Ⅲ")))
      == "slot_occupied: output 4 is occupied"
    expect refusal_in(factory.try_define(i, 21, output("弁Ⅲ")))
      == "beyond_capacity: the cell only has 20 output slots"
  })
}

test "of two requests that race for twin names, one is told that it's taken" {
  with_server(() => {
    factory = open_factory()
    (twins, thing) = (["1\u{301c}3", "1\u{ff5e}3"], each("cell", "routine", "signal"))
    outcomes = simulate(only: [], () => tasks.map_index(2, i => outcome_of(match thing {
      "cell" => factory.supervisor.post("/cells", new_cell(twins[i]))
      "routine" => factory.try_add_routine(factory.cell_a, twins[i], [pause(1)])
      else => factory.try_define(factory.cell_a, 1 + i, input(twins[i]))
    })))

    expect outcomes.sorted() == ["done", "name_taken"]
  })
}
