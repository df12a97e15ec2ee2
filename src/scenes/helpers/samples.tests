// The values and bodies that scenes send. A definition is built as JSON, so that it can have a name
// that the program's types would refuse.
import json
import server/test_db
import /src/slots { Millimeters, Number, Pose }
import /src/steps { Move, Pause, SelectTool, SetOutput, Step, WaitForInput }

// ## Cells and slots

// The cell has `size` slots of each kind.
pub fn new_cell(name: Str, size: Int = 10) -> Text {
  capacity =
    json.object().put("positions", size).put("tools", size).put("inputs", size).put("outputs", size)
  json.object().put("name", name).object("capacity", capacity).finish()
}

pub fn pose(x: Millimeters, y: Millimeters = 0, z: Millimeters = 250.5) -> Pose {
  Pose { x, y, z, rx: 180, ry: 0, rz: -90 }
}

pub fn named(kind: Str, name: Str) -> json.Writer {
  json.object().put("kind", kind).put("name", name)
}

pub fn position(
  name: Str,
  x: Millimeters,
  y: Millimeters = 0,
  z: Millimeters = 250.5,
) -> json.Writer {
  named("position", name).put("pose", pose(x, y, z))
}

pub fn tool(name: Str, payload_kg: Int, length: Millimeters = 300) -> json.Writer {
  named("tool", name).put("offset", pose(0, 0, length)).put("payload_kg", payload_kg)
}

pub fn input(name: Str) -> json.Writer { named("input", name) }

pub fn output(name: Str) -> json.Writer { named("output", name) }

// ## Steps

pub fn move_to(position: Number) -> Step {
  :move(Move { position, motion: :linear, speed_percent: 40 })
}

pub fn select_tool(tool: Number) -> Step { :select_tool(SelectTool { tool }) }

pub fn turn_on(output: Number) -> Step { :set_output(SetOutput { output, is_on: true }) }

pub fn wait_for(input: Number) -> Step { :wait_for_input(WaitForInput { input, is_on: true }) }

pub fn pause(milliseconds: Size) -> Step { :pause(Pause { milliseconds }) }

// The steps of a routine that picks up a part, with the slots that it has in some cell.
pub fn picking(
  home: Number,
  part: Number,
  tool: Number,
  ready: Number,
  grip: Number,
) -> List<Step> {
  [
    select_tool(tool),
    move_to(home),
    wait_for(ready),
    move_to(part),
    turn_on(grip),
    pause(200),
    move_to(home),
  ]
}

// ## Copies

// The body of a copy that keeps the original's name.
pub fn into(cell: Int) -> json.Writer { json.object().put("cell_id", cell) }

// The body of a copy whose name is free.
pub fn renamed_into(cell: Int) -> json.Writer {
  into(cell).put("name", "copy {test_db.rows("select max(id) from routine")[0][0] else ""}")
}

// Adds a `reuse` for each `from` and `to`.
pub fn reusing(take body: json.Writer, pairs: [(Number, Number)]) -> json.Writer {
  listed = pairs.map(((from, to)) => json.object().put("from", from).put("to", to).finish())
  body.raw("reuse", "[{listed.join(",")}]")
}
