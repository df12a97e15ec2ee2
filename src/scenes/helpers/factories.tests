// The requests that scenes share, each sent by someone whose role allows it. A helper that only one
// file needs is in that file.
import json
import server/scenarios { Reply, TestClient }
import /src/cell_slots
import /src/slots { Millimeters, Number, Thousandths }
import /src/steps { SetOutput, Step }
import ./replies { origin_of, outcome_of }
import ./samples {
  input, into, move_to, new_cell, output, picking, pose, position, select_tool, tool, turn_on,
}
import ./service { add_person, admin }
import ./stored { all_rows }

// The people in a scene, and two empty cells.
pub data Factory { programmer: TestClient, supervisor: TestClient, cell_a: Int, cell_b: Int }

fn add_cell_as(supervisor: TestClient, name: Str, size: Int) -> Int {
  supervisor.post("/cells", new_cell(name, size)).int_at("id")
}

// A scene with several factories gives each a `team`, which begins its names.
pub fn open_factory(size_of_a: Int = 10, size_of_b: Int = 10, team: Str = "") -> Factory {
  supervisor = add_person("{team}sato", :supervisor)
  Factory {
    programmer: add_person("{team}ito", :programmer),
    cell_a: add_cell_as(supervisor, "{team}A", size_of_a),
    cell_b: add_cell_as(supervisor, "{team}B", size_of_b),
    supervisor,
  }
}

// Runs the rest of the test once for each role, with that account in the programmer's place.
pub fn Factory.with_each_role(self) -> Factory {
  Factory { ..copy self, programmer: each(@programmer, @supervisor, admin()) }
}

pub fn Factory.add_cell(self, name: Str, size: Int = 20) -> Int {
  add_cell_as(@supervisor, name, size)
}

pub fn Factory.delete(self, path: Str) { expect @programmer.delete(path).status() == 204 }

// ## Slots

pub fn Factory.try_define(self, cell: Int, number: Int, take definition: json.Writer) -> Reply {
  body = json.object().put("number", number).object("definition", definition).finish()
  @programmer.post("/cells/{cell}/slots", body)
}

pub fn Factory.define(self, cell: Int, number: Int, take definition: json.Writer) {
  expect @try_define(cell, number, definition).status() == 201
}

pub fn Factory.define_all(self, cell: Int, slots: [(Number, json.Writer)]) {
  for (number, definition) in slots { @define(cell, number, copy definition) }
}

pub fn Factory.slots(self, cell: Int) -> Reply { @programmer.get("/cells/{cell}/slots") }

// The cell's waiting slots, each like "tool/2".
pub fn Factory.waiting(self, cell: Int) -> List<Text> {
  json.decode<List<cell_slots.OccupiedSlot>>(@slots(cell).json_at("items"))
    .filter(row => row.is_waiting)
    .map(row => "{row.kind}/{row.number}")
}

pub fn Factory.teach(self, cell: Int, number: Int, x: Millimeters) -> Reply {
  @programmer.put("/cells/{cell}/slots/position/{number}/pose", json.encode(pose(x)))
}

pub fn Factory.confirm(self, cell: Int, number: Int, x: Millimeters) -> Reply {
  @supervisor.post("/cells/{cell}/slots/position/{number}/confirmation", json.encode(pose(x)))
}

// `slot` is like "tool/2".
pub fn Factory.confirm_slot(self, cell: Int, slot: Str, take checked: json.Writer) -> Reply {
  @supervisor.post("/cells/{cell}/slots/{slot}/confirmation", checked.finish())
}

pub fn Factory.teach_and_confirm(self, cell: Int, number: Int, x: Millimeters) {
  expect @teach(cell, number, x).status() == 204 and @confirm(cell, number, x).status() == 204
}

// ## Routines

pub fn Factory.try_add_routine(self, cell: Int, name: Str, steps: [Step]) -> Reply {
  body = json.object().put("name", name).put("steps", steps).finish()
  @programmer.post("/cells/{cell}/routines", body)
}

pub fn Factory.add_routine(self, cell: Int, name: Str, steps: [Step]) -> Int {
  @try_add_routine(cell, name, steps).int_at("id")
}

pub fn Factory.steps(self, routine: Int) -> List<Step> {
  json.decode<List<Step>>(@programmer.get("/routines/{routine}").json_at("steps"))
}

pub fn Factory.shift(self, routine: Int, body: Str) -> Reply {
  @programmer.post("/routines/{routine}/shift", body)
}

pub fn Factory.review(self, routine: Int) -> Reply { @supervisor.get("/routines/{routine}/review") }

pub fn Factory.release(self, routine: Int) -> Reply {
  @supervisor.post("/routines/{routine}/release", "")
}

// ## Copies

pub fn Factory.try_copy(self, routine: Int, take body: json.Writer) -> Reply {
  @programmer.post("/routines/{routine}/copies", body.finish())
}

pub fn Factory.copy_to_b(self, routine: Int) -> Int {
  @try_copy(routine, into(@cell_b)).int_at("routine.id")
}

// Returns the id of a copy that has these lines.
pub fn Factory.expect_copy(self, routine: Int, take body: json.Writer, lines: [Text]) -> Int {
  copied = @try_copy(routine, body)
  expect origin_of(copied) == lines
  copied.int_at("routine.id")
}

pub fn Factory.preview(self, routine: Int, take body: json.Writer) -> Reply {
  before = all_rows()
  reply = @programmer.post("/routines/{routine}/copy-preview", body.finish())
  expect all_rows() == before
  reply
}

// The copy and its preview get the same refusal, and change nothing.
pub fn Factory.refusal(self, routine: Int, take body: json.Writer) -> Text {
  before = all_rows()
  (preview, copied) = (@preview(routine, copy body), @try_copy(routine, body))
  expect (preview.status(), preview.body) == (copied.status(), copied.body) and all_rows() == before
  outcome_of(copied)
}

// ## Sample routines

// Adds a routine with the steps of `picking` to cell A, and its slots.
pub fn Factory.add_picking(self) -> Int {
  @define(@cell_a, 1, position("原点", 0))
  @define(@cell_a, 2, position("取る", 420))
  @define(@cell_a, 1, tool("ハンド", 3))
  @define(@cell_a, 1, input("ワーク有り"))
  @define(@cell_a, 1, output("ハンド閉"))
  @add_routine(@cell_a, "取り出し", picking(home: 1, part: 2, tool: 1, ready: 1, grip: 1))
}

pub fn Factory.add_released_picking(self) -> Int {
  id = @add_picking()
  expect @confirm(@cell_a, 1, 0).status() == 204 and @confirm(@cell_a, 2, 420).status() == 204
  expect @release(id).status() == 200
  id
}

pub fn Factory.confirm_picking_equipment(self, cell: Int) {
  expect @confirm_slot(cell, "tool/1", tool("ハンド", 3)).status() == 204
  expect @confirm_slot(cell, "input/1", input("ワーク有り")).status() == 204
  expect @confirm_slot(cell, "output/1", output("ハンド閉")).status() == 204
}

// Adds a routine to cell A that uses a hand and its output. Cell B gets a shorter hand.
pub fn Factory.add_gripping(self) -> Int {
  @define(@cell_a, 2, tool("ハンド", 2))
  @define(@cell_a, 3, output("ハンド閉"))
  @define(@cell_b, 1, tool("ハンド", 2, length: 100))
  turn_off = Step.set_output(SetOutput { output: 3, is_on: false })
  @add_routine(@cell_a, "R", [turn_on(3), select_tool(2), turn_off])
}

// Adds routines to cell A that each move to a position of their own: 1 is P1 at x 1, and so on.
pub fn Factory.add_moves(self, count: Number) -> List<Int> {
  var routines = List<Int>()
  for number in 1..=count {
    @define(@cell_a, number, position("P{number}", Thousandths(number)))
    routines.push(@add_routine(@cell_a, "R{number}", [move_to(number)]))
  }

  routines
}

// Adds a routine to cell A that moves to 1, 原点 (x 0), and then to 7, 取る (x 100).
pub fn Factory.add_approach(self) -> Int {
  @define_all(@cell_a, [(1, position("原点", 0)), (7, position("取る", 100))])
  @add_routine(@cell_a, "R", [move_to(1), move_to(7)])
}

// Gives the outputs consecutive numbers, and returns a step that sets each.
pub fn Factory.define_outputs(self, cell: Int, first: Number, outputs: [Str]) -> List<Step> {
  for index, name in outputs { @define(cell, first + index, output(name)) }
  List.filled_by(outputs.size, index => turn_on(first + index))
}
