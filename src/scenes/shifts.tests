// Shifting a routine's positions by one offset.
import json
import tasks
import server/scenarios { anonymous }
import /src/main
import /src/slots { Pose }
import /src/steps { Step }
import ./helpers/factories { Factory, open_factory }
import ./helpers/replies { is_conflict, refusal_in, shown_by }
import ./helpers/samples {
  move_to, output, pause, pose, position, renamed_into, select_tool, tool, turn_on,
}
import ./helpers/service { with_server }
import ./helpers/stored { all_rows, stored_links }

with main

// The poses of the cell's positions, from the lowest number up.
fn Factory.poses(self, cell: Int) -> List<Pose> {
  listed = json.parse(@programmer.get("/cells/{cell}/slots?kind=position").json_at("items"))
  listed.root().items().map(item => item.at("definition").at("pose").decode<Pose>())
}

// Returns the status of a shift that changes nothing, or a 409's code and message.
fn Factory.refused_shift(self, routine: Int, body: Str) -> Text {
  before = all_rows()
  reply = @shift(routine, body)
  expect all_rows() == before
  refusal_in(reply)
}

// It moves to position 7 twice, and never to 9.
fn placing() -> List<Step> {
  [select_tool(1), move_to(8), move_to(7), move_to(1), move_to(7)]
}

// Adds that routine to cell A, with its slots.
fn Factory.add_placing(self) -> Int {
  @define_all(@cell_a, [
    (1, position("原点", 0, 0, 500)),
    (7, position("取る", 100, 20, 250.5)),
    (8, position("置く", 200, -20, 250.5)),
    (9, position("退避", 900, 0, 0)),
    (1, tool("ハンド", 2)),
  ])
  @add_routine(@cell_a, "R", placing())
}

test "any account shifts each of a routine's positions once, apart from those in except" {
  with_server(() => {
    factory = open_factory().with_each_role()
    (r, a) = (factory.add_placing(), factory.cell_a)
    defined = factory.slots(a)

    shifted = factory.shift(r, `{"x":15,"y":-2.5,"z":0.001}`)
    expect shifted.status() == 200 and shifted.body == `{"shifted":[8,7,1]}`
    expect factory.poses(a) == [
      pose(15, -2.5, 500.001),
      pose(115, 17.5, 250.501),
      pose(215, -22.5, 250.501),
      pose(900, 0, 0),
    ]
    expect factory.slots(a).json_at("items.4") == defined.json_at("items.4")
    expect factory.steps(r) == placing()
    for index, name in ["原点", "取る", "置く", "退避"] {
      expect factory.slots(a).text_at("items.{index}.definition.name") == name
    }

    back = `{"x":-15,"y":2.5,"z":-0.001,"except":[1]}`
    expect factory.shift(r, back).json_at("shifted") == "[8,7]"
    expect factory.poses(a)[0] == pose(15, -2.5, 500.001)
    for item in ["items.1", "items.2"] {
      expect factory.slots(a).json_at(item) == defined.json_at(item)
    }
  })
}

test "a shift only moves positions in the routine's own cell" {
  with_server(() => {
    factory = open_factory().with_each_role()
    original = factory.add_placing()
    in_a = factory.slots(factory.cell_a).body
    copied = factory.copy_to_b(original)
    expect factory.shift(copied, `{"x":0,"y":40,"z":0}`).json_at("shifted") == "[1,2,3]"
    expect factory.poses(factory.cell_b)
      == [pose(200, 20, 250.5), pose(100, 60, 250.5), pose(0, 40, 500)]
    expect factory.slots(factory.cell_a).body == in_a
  })
}

test "a shift that has no position to move changes nothing" {
  with_server(() => {
    factory = open_factory().with_each_role()
    (r, pausing) = (factory.add_placing(), factory.add_routine(factory.cell_a, "待つ", [pause(1)]))
    before = all_rows()
    expect factory.shift(r, `{"x":1,"y":0,"z":0,"except":[1,7,8]}`).body == `{"shifted":[]}`
    expect factory.shift(pausing, `{"x":1,"y":0,"z":0}`).body == `{"shifted":[]}`
    expect all_rows() == before
  })
}

test "a shift needs a valid body, a routine and an account" {
  with_server(() => {
    factory = open_factory().with_each_role()
    r = factory.add_placing()
    for body in [
      `{"x":0,"y":0,"z":0}`,
      `{"x":-0.000,"y":0,"z":0}`,
      `{"x":1,"y":0}`,
      `{"x":0.0001,"y":0,"z":0}`,
      `{"x":1000000.001,"y":0,"z":0}`,
      `{"x":1,"y":0,"z":0,"rx":0}`,
      `{"x":1,"y":0,"z":0,"except":[7,7]}`,
      `{"x":1,"y":0,"z":0,"except":[9,1,9]}`,
      `{"x":1,"y":0,"z":0,"except":[0]}`,
      `{"x":1,"y":0,"z":0,"except":null}`,
      `{"x":1,"y":0,"z":0,"move_shared":null}`,
      `{"x":1,"y":0,"z":0,"move_shared":"true"}`,
    ] {
      expect (body, factory.refused_shift(r, body), factory.refused_shift(99, body))
        == (body, "400", "400")
    }

    expect factory.refused_shift(r, `{"x":1,"y":0,"z":0,"except":[9]}`)
      == "position_unused: the routine doesn't use position 9"
    expect factory.refused_shift(99, `{"x":1,"y":0,"z":0}`) == "404"
    stranger = Factory { ..copy factory, programmer: anonymous() }
    expect stranger.refused_shift(r, `{"x":1,"y":0,"z":0}`) == "401"
  })
}

test "a shift that would take one position out of range moves none" {
  with_server(() => {
    factory = open_factory()
    c = factory.add_cell("C")
    factory.define_all(c, [
      (1, position("P", 0, 0, 0)),
      (2, position("P", 999_990, 0, 0)),
      (3, position("P", 999_995, 0, 0)),
    ])
    id = factory.add_routine(c, "R", [move_to(1), move_to(3), move_to(2)])
    expect factory.refused_shift(id, `{"x":10.001,"y":0,"z":0}`)
      == "out_of_range: position 3 would be beyond a pose's limits"
    expect factory.refused_shift(id, `{"x":10.001,"y":0,"z":0,"except":[3]}`)
      == "out_of_range: position 2 would be beyond a pose's limits"
    expect factory.refused_shift(id, `{"x":10.001,"y":0,"z":0,"except":[4]}`)
      == "position_unused: the routine doesn't use position 4"

    expect factory.shift(id, `{"x":10,"y":0,"z":0,"except":[3]}`).json_at("shifted") == "[1,2]"
    expect factory.poses(c) == [pose(10, 0, 0), pose(1_000_000, 0, 0), pose(999_995, 0, 0)]
  })
}

test "a repeated shift counts once, and two at the same time both count" {
  with_server(() => {
    factory = open_factory()
    d = factory.add_cell("D")
    factory.define_all(d, [(1, position("P", 0, 0, 0))])
    (id, body) = (factory.add_routine(d, "R", [move_to(1)]), `{"x":0.1,"y":0,"z":0}`)
    keyed = factory.programmer.with_header("idempotency-key", "k")
    for _ in 0..2 {
      expect keyed.post("/routines/{id}/shift", body).json_at("shifted") == "[1]"
    }

    expect is_conflict(keyed.post("/routines/{id}/shift", `{"x":9,"y":0,"z":0}`), "key_reused")
    expect factory.poses(d) == [pose(0.1, 0, 0)]

    expect simulate(only: [], () => tasks.map_index(2, _ => factory.shift(id, body).status()))
      == [200, 200]
    expect factory.poses(d) == [pose(0.3, 0, 0)]
  })
}

test "a shift is whole or absent whatever fails, and a retry doesn't add it twice" {
  set_time_limit(5m)
  with_server(() => {
    var factory = open_factory()
    (id, body) = (factory.add_picking(), `{"x":1,"y":0,"z":0}`)
    (before, after) = (factory.poses(factory.cell_a), [pose(1, 0, 250.5), pose(421, 0, 250.5)])
    factory.programmer = factory.programmer.with_header("idempotency-key", "k")
    reply = simulate(() => factory.shift(id, body))

    poses = factory.poses(factory.cell_a)
    expect poses == after or (poses == before and reply.end is not :status(200))
    expect factory.shift(id, body).json_at("shifted") == "[1,2]"
    expect factory.poses(factory.cell_a) == after
  })
}

test "a shift that races with teaching never undoes it" {
  with_server(() => {
    factory = open_factory()
    id = factory.add_picking()
    statuses = simulate(only: [], () => tasks.map_index(2, i => {
      if i == 0 { return factory.shift(id, `{"x":1,"y":0,"z":0}`).status() }
      factory.teach(factory.cell_a, 2, 50).status()
    }))

    poses = factory.poses(factory.cell_a)
    expect statuses == [200, 204] and poses[0].x == 1 and (poses[1].x == 50 or poses[1].x == 51)
  })
}

test "a shift never moves a position that a released routine uses" {
  with_server(() => {
    factory = open_factory()
    (released, a) = (factory.add_released_picking(), factory.cell_a)
    factory.define(a, 3, position("置く", 0))
    draft = factory.add_routine(a, "S", [move_to(3), move_to(2), move_to(1)])
    refusal = "released: routine {released} is released and uses position"
    expect factory.refused_shift(released, `{"x":1,"y":0,"z":0}`) == "{refusal} 1"
    expect factory.refused_shift(draft, `{"x":1,"y":0,"z":0}`) == "{refusal} 2"
    expect factory.refused_shift(draft, `{"x":1,"y":0,"z":0,"except":[2]}`) == "{refusal} 1"
    expect factory.refused_shift(released, `{"x":1,"y":0,"z":0,"except":[5,3]}`)
      == "position_unused: the routine doesn't use position 5"
    expect factory.refused_shift(released, `{"x":1000000,"y":0,"z":0}`)
      == "out_of_range: position 2 would be beyond a pose's limits"

    before = factory.review(released).body
    expect factory.shift(released, `{"x":1,"y":0,"z":0,"except":[1,2]}`).json_at("shifted") == "[]"
    expect factory.shift(draft, `{"x":1,"y":0,"z":0,"except":[1,2]}`).json_at("shifted") == "[3]"
    expect factory.review(released).body == before

    expect factory.supervisor.delete("/routines/{released}/release").status() == 204
    body = `{"x":1,"y":0,"z":0,"except":[1],"move_shared":true}`
    expect factory.shift(draft, body).json_at("shifted") == "[3,2]"
    expect factory.review(released).json_at("needs_teaching") == "[2]"
    expect is_conflict(factory.release(released), "unconfirmed_positions")
  })
}

test "a shift ends the links from the positions that it moves, and leaves those to them" {
  with_server(() => {
    factory = open_factory()
    (original, b) = (factory.add_picking(), factory.cell_b)
    expect factory.shift(factory.copy_to_b(original), `{"x":0,"y":40,"z":0}`).status() == 200
    expect stored_links() == ["1/1→2/1", "1/2→2/2"]
    expect factory.shift(original, `{"x":5,"y":0,"z":0,"except":[1]}`).status() == 200
    expect shown_by(factory.preview(original, renamed_into(b))).filter(line => line[0].is_digit())
      == ["1→1 link", "2→3 new [2]"]
  })
}

test "a shift only moves a position that another routine uses if it's told to" {
  with_server(() => {
    factory = open_factory()
    h = factory.add_cell("H")
    factory.define_all(h, [
      (1, position("取る", 100)),
      (5, position("原点", 0)),
      (6, position("置く", 300)),
    ])
    expect factory.confirm(h, 5, 0).status() == 204
    q = factory.add_routine(h, "Q", [move_to(5), move_to(6)])
    r = factory.add_routine(h, "R", [move_to(1), move_to(5), move_to(5)])

    (plain, told) = (`{"x":15,"y":0,"z":0}`, `{"x":15,"y":0,"z":0,"move_shared":true}`)
    for body in [plain, `{"x":15,"y":0,"z":0,"move_shared":false}`] {
      expect factory.refused_shift(r, body) == "position_shared: routine {q} also uses position 5"
    }

    for id in [q, r] {
      expect factory.review(id).json_at("shared_positions") == "[5]"
    }

    expect factory.shift(r, `{"x":15,"y":0,"z":0,"except":[5]}`).json_at("shifted") == "[1]"
    expect factory.shift(q, told).json_at("shifted") == "[5,6]"
    expect factory.poses(h).map(pose => pose.x) == [115, 15, 315]

    expect factory.confirm(h, 5, 15).status() == 204 and factory.confirm(h, 6, 315).status() == 204
    expect factory.release(q).status() == 200
    for body in [plain, told] {
      expect factory.refused_shift(r, body)
        == "released: routine {q} is released and uses position 5"
    }

    expect factory.supervisor.delete("/routines/{q}/release").status() == 204
    factory.delete("/routines/{q}")
    expect factory.review(r).json_at("shared_positions") == "[]"
    expect factory.shift(r, plain).json_at("shifted") == "[1,5]"
  })
}

test "a shared position is refused last, and is the first to be used, with its lowest other user" {
  with_server(() => {
    factory = open_factory()
    a = factory.cell_a
    _ = factory.copy_to_b(factory.add_picking())
    factory.define_all(a, [(3, position("P", 3)), (4, position("P", 4)), (5, position("P", 5))])
    factory.define(a, 3, output("弁"))
    r = factory.add_routine(a, "R", [move_to(3), move_to(5), move_to(1), move_to(4), turn_on(3)])
    s = factory.add_routine(a, "S", [move_to(5), turn_on(3)])
    t = factory.add_routine(a, "T", [move_to(5), move_to(4)])
    expect factory.review(r).json_at("shared_positions") == "[5,1,4]"
    expect factory.refused_shift(r, `{"x":1,"y":0,"z":0}`)
      == "position_shared: routine {s} also uses position 5"
    expect factory.refused_shift(r, `{"x":1,"y":0,"z":0,"except":[5,1]}`)
      == "position_shared: routine {t} also uses position 4"

    // The released routine only uses a later position.
    expect factory.confirm(a, 1, 0).status() == 204 and factory.confirm(a, 2, 420).status() == 204
    expect factory.release(1).status() == 200
    told = each("false", "true")
    for (x, except, code) in [
      (1, "[2]", "position_unused"),
      (1_000_000, "[]", "out_of_range"),
      (1, "[]", "released"),
    ] {
      body = "\{\"x\":{x},\"y\":0,\"z\":0,\"except\":{except},\"move_shared\":{told}}"
      expect factory.refused_shift(r, body).starts_with(code)
    }
  })
}

test "a released routine's position doesn't hold up a shift of those numbered on either side" {
  with_server(() => {
    factory = open_factory()
    f = factory.add_cell("F")
    factory.define_all(f, [
      (1, position("P", 100)),
      (2, position("P", 200)),
      (3, position("P", 300)),
    ])
    expect factory.confirm(f, 2, 200).status() == 204
    expect factory.release(factory.add_routine(f, "Q", [move_to(2)])).status() == 200
    r = factory.add_routine(f, "R", [move_to(3), move_to(1)])

    expect factory.review(r).json_at("shared_positions") == "[]"
    expect factory.shift(r, `{"x":5,"y":0,"z":0}`).json_at("shifted") == "[3,1]"
    expect factory.poses(f) == [pose(105), pose(200), pose(305)]
    expect factory.waiting(f) == ["position/1", "position/3"]
  })
}
