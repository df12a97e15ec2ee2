// A cell's numbered slots, and what they hold.
import json { Json }
import sql { Row }
import ./names { Name }

const max_number = 9999

pub type Number = Int where 1 <= it <= max_number
pub type Count = Int where 0 <= it <= max_number

// A signal's direction is its kind: it's an input or an output.
pub type Kind = position | tool | input | output
pub Kind is Json
pub Kind is Row

pub type EquipmentKind = Kind where it != :position

pub data Slot is Json, Row { kind: Kind, number: Number }

// How many slots of each kind a cell's controller has. Each kind is numbered from 1.
pub data Capacity is Json, Row { positions: Count, tools: Count, inputs: Count, outputs: Count }

pub fn Capacity.of(self, kind: Kind) -> Count {
  match kind {
    :position => @positions
    :tool => @tools
    :input => @inputs
    :output => @outputs
  }
}

expect Kind.all.map(kind => Capacity { positions: 1, tools: 2, inputs: 3, outputs: 4 }.of(kind))
  == [1, 2, 3, 4]

// These are exact, so that a definition equals its copy however it was stored or sent.
pub type Thousandths = Decimal(3)
pub type Millimeters = Thousandths where -1_000_000 <= it <= 1_000_000
pub type Degrees = Thousandths where -360 <= it <= 360
pub type Kilograms = Thousandths where 0 <= it <= 100_000

pub data Pose is Json {
  x: Millimeters,
  y: Millimeters,
  z: Millimeters,
  rx: Degrees,
  ry: Degrees,
  rz: Degrees,
}

pub data Position { name: Name, pose: Pose }

// `offset` goes from the robot's flange to the tool's center point.
pub data Tool { name: Name, offset: Pose, payload_kg: Kilograms }
pub data Signal { name: Name }

pub type Definition = position(Position) | tool(Tool) | input(Signal) | output(Signal)

pub Definition is Json {
  tag = :member("kind")
  is_saved = true
}

pub fn Definition.kind(self) -> Kind {
  match self {
    :position(_) => :position
    :tool(_) => :tool
    :input(_) => :input
    :output(_) => :output
  }
}

pub fn Definition.name(self) -> Str {
  match self {
    :position(position) => position.name
    :tool(tool) => tool.name
    :input(signal) | :output(signal) => signal.name
  }
}

// A cell's slots. Those that have no definition are free. `separate` has the positions that a copy
// was told to keep separate, which are never a match.
pub data Layout {
  capacity: Capacity,
  definitions: Map<Slot, Definition>,
  separate: Set<Number> = Set(),
}
  where every slot, definition in definitions { slot.kind == definition.kind() },
    every number in separate { definitions.has(Slot { kind: :position, number }) }
