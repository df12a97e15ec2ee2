// What a preview shows.
import /src/main
import /src/slots { Thousandths }
import ./helpers/factories { Factory, open_factory }
import ./helpers/replies { origin_of, shown_by }
import ./helpers/samples { into, move_to, output, position, renamed_into, tool }
import ./helpers/service { with_server }

with main

test "any account can preview a copy, and sees what its review would" {
  with_server(() => {
    var factory = open_factory()
    (original, b) = (factory.add_picking(), factory.cell_b)
    factory.define(b, 7, position("原点", 0))
    expect factory.confirm(b, 7, 0).status() == 204
    factory.define(b, 5, output("ﾊﾝﾄﾞ閉"))

    factory = factory.with_each_role()
    preview = factory.preview(original, renamed_into(b))
    expect shown_by(preview)
      == ["tool 1→1 new", "1→7 match", "input 1→1 new", "2→1 new []", "output 1→5 match"]
    expect preview.json_at("needs_teaching") == "[1]"

    review = factory.review(factory.copy_to_b(original))
    expect preview.json_at("slots").replace(`,"namesakes":[]`, "") == review.json_at("origin.slots")
    for list in ["needs_teaching", "needs_confirming"] {
      expect preview.json_at(list) == review.json_at(list)
    }
  })
}

test "a new position's namesakes are the lowest five positions of its name, however it's spelled" {
  with_server(() => {
    factory = open_factory()
    (a, b) = (factory.cell_a, factory.cell_b)
    factory.define(a, 1, position("ハンド", 0))
    factory.define(b, 1, tool("ハンド", 3))
    factory.define(b, 2, position("はんど", 0))
    for number in [10, 9, 4, 8, 3, 6] {
      factory.define(
        b,
        number,
        position(if number < 5 { "ﾊﾝﾄﾞ" } else { "ハンド" }, Thousandths(number)),
      )
    }

    expect shown_by(factory.preview(factory.add_routine(a, "R", [move_to(1)]), renamed_into(b)))
      == ["1→1 new [3,4,6,8,9]"]
  })
}

test "a preview neither uses up an idempotency key, nor repeats what it showed under one" {
  with_server(() => {
    var factory = open_factory()
    (original, b) = (factory.add_moves(1)[0], factory.cell_b)
    keyed = Factory {
      ..copy factory,
      programmer: factory.programmer.with_header("idempotency-key", "k"),
    }

    expect shown_by(keyed.preview(original, renamed_into(b))) == ["1→1 new []"]
    factory.define(b, 4, position("P1", 1))
    expect shown_by(keyed.preview(original, renamed_into(b))) == ["1→4 match"]
    expect origin_of(keyed.try_copy(original, into(b))) == ["1→4 match"]
  })
}
