// Sends the same requests to the server and to the plain model in src/model.tests, and compares.
import format
import json
import sql
import tasks
import server/scenarios { Reply, TestClient }
import /src/access { Role }
import /src/cell_slots
import /src/drafts
import /src/main
import /src/model { Action, Choices, Held, Model, Shift }
import /src/names { Name }
import /src/origins
import /src/routines
import /src/slots { Definition, Number, Position, Signal, Slot }
import ./helpers/replies { outcome_of, remapping_in }
import ./helpers/samples { into, move_to, pose, reusing, turn_on }
import ./helpers/service { add_person, admin, with_upgrade }
import ./helpers/stored { all_rows, stored_links }

with main

// The server's ids for the model's cells and routines.
data Ids { cells: List<Int> = [], routines: List<Int> = [] }

fn Ids.send(self, client: TestClient, action: Action, copy_route: Str = "copies") -> Reply {
  match action {
    :define(cell, number, definition) => {
      body = json.object().put("number", number).put("definition", definition).finish()
      client.post("/cells/{@cells[cell]}/slots", body)
    }
    :free(cell, slot) => client.delete("/cells/{@cells[cell]}/slots/{slot.kind}/{slot.number}")
    :add_routine(cell, name, steps) => {
      body = json.object().put("name", name).put("steps", steps).finish()
      client.post("/cells/{@cells[cell]}/routines", body)
    }
    :delete_routine(id) => client.delete("/routines/{@routines[id]}")
    :copy_routine(id, cell, name, choices) => {
      var body = into(@cells[cell]).put("name", name)
      if not choices.reuse.is_empty() {
        body = reusing(body, choices.reuse.map(it => (it.from, it.to)))
      }

      if not choices.separate.is_empty() { body = body.put("separate", choices.separate) }
      client.post("/routines/{@routines[id]}/{copy_route}", body.finish())
    }
    :teach(cell, number, pose) => {
      client.put("/cells/{@cells[cell]}/slots/position/{number}/pose", json.encode(pose))
    }
    :shift(id, shift) => {
      var body = json.object().put("x", shift.x).put("y", shift.y).put("z", shift.z)
      if not shift.except.is_empty() { body = body.put("except", shift.except) }
      if shift.move_shared { body = body.put("move_shared", true) }
      client.post("/routines/{@routines[id]}/shift", body.finish())
    }
    :confirm(cell, number, pose) => {
      client.post("/cells/{@cells[cell]}/slots/position/{number}/confirmation", json.encode(pose))
    }
    :confirm_equipment(cell, slot, definition) => {
      path = "/cells/{@cells[cell]}/slots/{slot.kind}/{slot.number}/confirmation"
      client.post(path, json.encode(definition))
    }
    :release(id) => client.post("/routines/{@routines[id]}/release", "")
    :withdraw(id) => client.delete("/routines/{@routines[id]}/release")
  }
}

// Each slot, and whether it's waiting.
fn held_in(cell: Int, slots_json: Str) -> List<(Held, Bool)> {
  json.decode<List<cell_slots.OccupiedSlot>>(slots_json).map(row => {
    held = Held {
      cell,
      slot: Slot { kind: row.kind, number: row.number },
      definition: row.definition.value,
      is_confirmed: row.confirmed_at is not none,
    }

    (held, row.is_waiting)
  })
}

fn as_listed(expected: Model, is_listed: fn(Held) -> Bool) -> List<(Held, Bool)> {
  expected.held.filter(is_listed)
    .sorted_by(held => (held.slot.kind.name, Int(held.slot.number)))
    .map(held => (copy held, expected.is_waiting(held)))
}

fn Ids.expect_cells(self, client: TestClient, expected: Model) {
  for cell, id in @cells {
    expect held_in(cell, client.get("/cells/{id}/slots").json_at("items"))
      == as_listed(expected, held => held.cell == cell)

    listed =
      json.decode<List<routines.Summary>>(client.get("/cells/{id}/routines").json_at("items"))
    expect listed.map(routine => (routine.id.value, routine.name, routine.released_at is not none))
      == expected.routines
        .filter(routine => routine.cell == cell)
        .map(routine => (@routines[routine.id], routine.name, routine.is_released))
  }

  expect stored_links()
    == expected.links
      .map(link => "{@cells[link.from_cell]}/{link.from}→{@cells[link.cell]}/{link.to}")
      .sorted()
}

fn Ids.expect_routine(self, client: TestClient, expected: Model, routine: model.Routine) {
  path = "/routines/{@routines[routine.id]}"
  expect client.get(path).json_at("steps") == json.encode(routine.steps)

  review = client.get("{path}/review")
  expect review.json_at("needs_teaching") == json.encode(expected.needs_teaching(routine))
  expect review.json_at("needs_confirming") == json.encode(expected.needs_confirming(routine))
  expect review.json_at("shared_positions") == json.encode(expected.shared_positions(routine))
  expect held_in(routine.cell, review.json_at("slots"))
    == as_listed(expected, held => routine.uses(held))
  match routine.remapping {
    some(lines) => expect remapping_in(review) == lines
    none => expect not review.contains("origin")
  }
}

// The server, beside the model that it should agree with.
data Comparison { clients: List<TestClient>, ids: Ids, expected: Model }

// The model's cells and its stored twins.
const model_rows: Sql = """
  insert into cell (name, name_key, positions, tools, inputs, outputs)
  values ('0', '0', 5, 3, 4, 2), ('1', '1', 4, 2, 1, 3), ('2', '2', 6, 4, 2, 0);
  insert into slot (cell_id, kind, number, name_key, definition) values
    (1, 'input', 3, 'sol\u{2212}1', '\{"kind": "input", "name": "SOL\u{2212}1"}'),
    (1, 'input', 4, 'sol-1', '\{"kind": "input", "name": "SOL\u{ff0d}1"}'),
    (2, 'output', 2, 'sol-1', '\{"kind": "output", "name": "SOL\u{ff0d}1"}'),
    (2, 'output', 3, 'sol\u{2212}1', '\{"kind": "output", "name": "SOL\u{2212}1"}')
  """

fn start_comparison() -> Comparison {
  (ito, sato) = (add_person("ito", :programmer), add_person("sato", :supervisor))
  Comparison { clients: [ito, sato, admin()], ids: Ids { cells: [1, 2, 3] }, expected: Model {} }
}

fn Comparison.send(self, role: Role, action: Action) -> Reply {
  @ids.send(@clients[Int(role)], action)
}

// Gives the model a request that the server has answered.
fn Comparison.follow(edit self, role: Role, action: Action, reply: Reply) {
  expect (action, outcome_of(reply)) == (action, @expected.request(role, action))
  if action is :shift(id, shift) and reply.status() == 200 {
    expect reply.json_at("shifted") == json.encode(@expected.shifted(id, shift))
  }

  if @expected.routines_added == @ids.routines.size { return }

  added = @expected.routines.last() else panic("one was just added")
  @ids.routines.push(reply.int_at(if added.remapping is none { "id" } else { "routine.id" }))
  if added.remapping is some(lines) { expect remapping_in(reply) == lines }
}

data ShownLine is json.Json { line: format.Flat<origins.Remapping>, namesakes: List<Number>? }

// Previews a copy, which has to show what the model would do, and change nothing.
fn Comparison.expect_preview(self, role: Role, action: Action) {
  :copy_routine(id, cell, _, _) = action else return
  before = all_rows()
  preview = @ids.send(@clients[Int(role)], action, copy_route: "copy-preview")
  expect all_rows() == before

  var after = copy @expected
  expect (action, outcome_of(preview)) == (action, after.request(role, action))
  if preview.status() != 200 { return }

  original = after.routines.first_where(routine => routine.id == id) else panic("it was copied")
  copied = after.routines.last() else panic("one was just added")
  shown = json.decode<List<ShownLine>>(preview.json_at("slots"))
  expect copied.remapping == shown.map(each => each.line.value)
  expect preview.json_at("needs_teaching") == json.encode(after.needs_teaching(copied))
  expect preview.json_at("needs_confirming") == json.encode(after.needs_confirming(copied))
  for one in shown {
    slot = Slot { kind: one.line.value.kind, number: one.line.value.from }
    if slot.kind == :position and one.line.value.is_new {
      expect one.namesakes == @expected.namesakes(original.cell, slot, cell)
    } else {
      expect one.namesakes is none
    }
  }
}

fn Comparison.expect_everything(self) {
  @ids.expect_cells(@clients[0], @expected)
  for routine in @expected.routines { @ids.expect_routine(@clients[0], @expected, routine) }
}

// ## One request at a time

fn expect_agreement(requests: [(Role, Action)]) {
  with_upgrade(:before_confirm_any_slot, model_rows, () => {
    var both = start_comparison()
    for (role, action) in requests {
      both.expect_preview(role, action)
      both.follow(role, action, both.send(role, action))
      both.ids.expect_cells(both.clients[0], both.expected)
      if both.expected.routines.last() is some(newest) {
        both.ids.expect_routine(both.clients[0], both.expected, newest)
      }
    }

    both.expect_everything()
  })
}

test "the server agrees with a plain model, whatever is sent and by whom" (seed: model.Seed) {
  set_time_limit(5m)
  expect_agreement(model.draw_requests(seed))
}

test "the server agrees with the model on where positions go" (seed: model.PositionSeed) {
  set_time_limit(5m)
  expect_agreement(model.draw_position_requests(seed))
}

test "the server agrees with the model on shifts, among copies and releases" (
  seed: model.ShiftSeed,
) {
  set_time_limit(5m)
  expect_agreement(model.draw_shift_requests(seed))
}

// ## Races

fn place(name: Name) -> Definition { :position(Position { name, pose: pose(0) }) }

fn clamp() -> Definition { :output(Signal { name: "clamp" }) }

// Cell 1 has a match for routine 0's first position, which it doesn't use. Routine 1 is in cell 2,
// and is ready for release. Cell 1's output 1 is waiting, and was left by a copy of routine 2.
fn before_races() -> List<Action> {
  [
    :define(0, 1, place("原点")),
    :define(0, 2, place("clamp")),
    :add_routine(0, "R0", [move_to(1), move_to(2)]),
    :define(1, 3, place("原点")),
    :define(2, 1, place("原点")),
    :confirm(2, 1, pose(0)),
    :add_routine(2, "R1", [move_to(1)]),
    :define(0, 1, clamp()),
    :add_routine(0, "R2", [turn_on(1)]),
    :copy_routine(2, 1, none, Choices {}),
    :delete_routine(3),
  ]
}

// Each pair's replies show which of the two went first.
fn races() -> List<(Action, Action)> {
  (copying, spare) =
    (Action.copy_routine(0, 1, none, Choices {}), Slot { kind: :position, number: 3 })
  unwired = Slot { kind: :output, number: 1 }
  [
    (copying, :define(1, 1, place("ハンド"))),
    (copying, :free(1, spare)),
    (copying, :delete_routine(0)),
    (:add_routine(1, "R3", [move_to(3)]), :free(1, spare)),
    (:confirm(1, 3, pose(0)), :teach(1, 3, pose(5))),
    (:release(1), :teach(2, 1, pose(5))),
    (:release(1), :delete_routine(1)),
    (:release(1), :shift(1, Shift { x: 5 })),
    (:confirm(0, 2, pose(0)), :shift(0, Shift { x: 5 })),
    (:shift(0, Shift { x: 5 }), :delete_routine(0)),
    (:shift(0, Shift { x: 5 }), :add_routine(0, "R3", [move_to(2)])),
    (:confirm_equipment(1, unwired, clamp()), :free(1, unwired)),
    (:copy_routine(2, 1, none, Choices {}), :free(1, unwired)),
    (
      :copy_routine(0, 1, none, Choices {
        reuse: [drafts.ChosenSlot { from: 2, to: 3 }],
        separate: [1],
      }),
      :free(1, spare),
    ),
  ]
}

test "two requests that race end as if one had followed the other" {
  set_time_limit(5m)
  with_upgrade(:before_confirm_any_slot, model_rows, () => {
    var both = start_comparison()
    for action in before_races() {
      both.follow(:supervisor, action, both.send(:supervisor, action))
    }

    (a, b) = each(races())
    actions = [a, b]
    replies = simulate(only: [], () => tasks.map_index(2, i => both.send(:supervisor, actions[i])))

    var in_order = copy both.expected
    is_in_order =
      [0, 1].all(i => in_order.request(:supervisor, actions[i]) == outcome_of(replies[i]))
    for i in if is_in_order { [0, 1] } else { [1, 0] } {
      both.follow(:supervisor, actions[i], replies[i])
    }

    both.expect_everything()
  })
}
