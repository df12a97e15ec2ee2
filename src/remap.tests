import ./slots { Capacity, Millimeters, Position, Signal, Tool }
import ./names { Name }
import ./steps { Move, Pause, SelectTool, SetOutput, WaitForInput }

fn at(x: Millimeters) -> Pose { Pose { x, y: 0, z: 0, rx: 0, ry: 0, rz: 0 } }

fn position(name: Name, x: Millimeters) -> Definition { :position(Position { name, pose: at(x) }) }

fn tool(name: Name, x: Millimeters, payload_kg: Kilograms) -> Definition {
  :tool(Tool { name, offset: at(x), payload_kg })
}

fn input(name: Name) -> Definition { :input(Signal { name }) }

fn output(name: Name) -> Definition { :output(Signal { name }) }

// A cell with three slots of each kind.
fn cell(entries: [(Number, Definition)]) -> Layout {
  Layout {
    capacity: Capacity { positions: 3, tools: 3, inputs: 3, outputs: 3 },
    definitions: Map.of(entries, ((number, held)) => (Slot { kind: held.kind(), number }, held)),
  }
}

fn step_using(slot: Slot) -> Step {
  match slot.kind {
    :position => :move(Move { position: slot.number, motion: :linear, speed_percent: 30 })
    :tool => :select_tool(SelectTool { tool: slot.number })
    :input => :wait_for_input(WaitForInput { input: slot.number, is_on: true })
    :output => :set_output(SetOutput { output: slot.number, is_on: false })
  }
}

// Copies a routine that has a step for each of the source's slots, and returns the steps' numbers.
fn numbers_after(source: Layout, target: Layout, guide: Guide = Guide {}) -> List<Int> {
  copied = plan(source.definitions.keys().map(step_using), source, target, guide)
  copied.steps.filter_map(step => step.slot().map(slot => Int(slot.number)))
}

test "a step refers to a slot of its own kind" (slot: Slot) {
  expect step_using(slot).slot() == slot
}

test "a signal is matched by its name and direction, whatever its number" {
  source = cell([(1, input("クランプ")), (1, output("クランプ"))])
  target = cell([(1, input("扉")), (3, input("ｸﾗﾝﾌﾟ")), (2, output("クランプ"))])
  expect numbers_after(source, target) == [3, 2]
  expect numbers_after(source, cell([(3, output("クランプ"))])) == [1, 3]
}

test "a position or a tool is only reused if its name and all of its numbers match" {
  source = cell([(1, position("home", 5)), (1, tool("hand", 5, 2))])
  expect numbers_after(source, cell([(3, position("HOME", 5)), (3, tool("hand", 5, 2))])) == [3, 3]

  other_position = each(position("home", 5.001), position("wait", 5))
  other_tool = each(tool("hand", 5.001, 2), tool("hand", 5, 2.001), tool("claw", 5, 2))
  expect numbers_after(source, cell([(1, other_position), (1, other_tool)])) == [2, 2]
}

test "numbers that trade places are each rewritten once" {
  source = cell([(1, input("a")), (2, input("b"))])
  expect numbers_after(source, cell([(1, input("b")), (2, input("a"))])) == [2, 1]
}

test "new slots fill the gaps from the lowest up, and the lowest match is reused" {
  source = cell([(3, input("a")), (1, input("b")), (2, position("home", 0))])
  target = cell([(2, input("c")), (3, position("home", 0)), (1, position("home", 0))])
  expect numbers_after(source, target) == [1, 3, 1]
}

test "a copy takes one slot for each that the routine uses, however often it does" {
  source = cell([(2, input("used")), (3, input("unused"))])
  wait = step_using(Slot { kind: :input, number: 2 })
  copied = plan([wait, :pause(Pause { milliseconds: 5 }), wait], source, cell([]), Guide {})
  expect copied.added == cell([(1, input("used"))]).definitions
  expect copied.steps[1] == :pause(Pause { milliseconds: 5 })
}

test "a full cell takes a routine whose slots all match" {
  full = cell([(1, input("a")), (2, input("b")), (3, input("c"))])
  expect numbers_after(full, full) == [1, 2, 3]
}

test "a refusal lists each kind that's short" {
  source = cell([(1, input("a")), (2, input("b")), (1, tool("hand", 0, 1)), (1, output("c"))])
  var target = cell([(1, input("x")), (3, input("y"))])
  target.capacity.tools = 0
  expect numbers_after(source, target) fails TooFewSlots {
    shortages: [
      Shortage { kind: :tool, needed: 1, free: 0 },
      Shortage { kind: :input, needed: 2, free: 1 },
    ],
  }
}

test "a signal with several matches is refused with their numbers, before slots are counted" {
  var target = cell([(3, output("a")), (1, output("A")), (2, output("ａ"))])
  target.capacity.tools = 0
  expect numbers_after(
    cell([(1, tool("hand", 0, 1)), (2, output("a"))]),
    target,
  ) fails AmbiguousSignal { kind: :output, numbers: [1, 2, 3], is_in_target: true }
}

test "a routine that uses two signals of one name is refused, whether or not they have a match" {
  source = cell([(3, input("a")), (2, input("b")), (1, input("A"))])
  expect numbers_after(source, each(cell([]), cell([(2, input("a"))]))) fails AmbiguousSignal {
    kind: :input,
    numbers: [1, 3],
    is_in_target: false,
  }
}

test "twins that a routine doesn't need, or that aren't signals, don't stop its copy" {
  hands = cell([(1, tool("hand", 0, 1)), (2, tool("hand", 0, 1))])
  twins = cell([(1, input("a")), (2, input("A"))])
  expect numbers_after(cell([(1, output("a")), (1, input("b"))]), twins) == [1, 3]
  expect numbers_after(hands, hands) == [1, 1]
  expect plan([step_using(Slot { kind: :input, number: 2 })], twins, cell([]), Guide {}).added
    == cell([(1, input("A"))]).definitions
}

fn linking(links: [(Number, Number)]) -> Guide { Guide { links: Map.of_pairs(links) } }

test "a link comes before a match, and only guides a position" {
  source = cell([(1, position("home", 0)), (1, tool("hand", 0, 1)), (1, input("a"))])
  target = cell([(1, position("home", 0)), (3, position("home", 5)), (3, tool("claw", 0, 1))])
  expect numbers_after(source, target, linking([(1, 3)])) == [3, 1, 1]
}

test "positions only share a slot if they match each other, and that's checked before free slots" {
  var target = cell([(2, position("pick", 5))])
  twins = cell([(1, position("home", 0)), (3, position("HOME", 0))])
  expect numbers_after(twins, target, linking([(1, 2), (3, 2)])) == [2, 2]

  target.capacity.tools = 0
  source = cell([(1, tool("hand", 0, 1)), (3, position("pick", 0)), (1, position("pick", 5))])
  guide = each(linking([(3, 2)]), linking([(3, 2), (1, 2)]))
  expect numbers_after(source, target, guide) fails PositionsMerged { first: 3, second: 1, to: 2 }
}

test "an ambiguous signal is refused before merged positions are" {
  source = cell([(1, position("a", 0)), (2, position("b", 0)), (1, input("a")), (2, input("A"))])
  expect numbers_after(
    source,
    cell([(3, position("a", 0))]),
    linking([(2, 3)]),
  ) fails AmbiguousSignal { .. }
}

fn choosing(choices: [(Number, Choice)]) -> Guide { Guide { choices: Map.of_pairs(choices) } }

test "a choice comes before a link and a match, and only guides a position" {
  source = cell([(1, position("home", 0)), (1, tool("hand", 0, 1))])
  target = cell([(1, position("home", 0)), (2, position("wait", 5)), (3, tool("hand", 0, 1))])
  links = each(linking([]), linking([(1, 1)])).links
  expect numbers_after(source, target, Guide { ..choosing([(1, :reuse(2))]), links }) == [2, 3]
  expect numbers_after(source, target, Guide { ..choosing([(1, :separate)]), links }) == [3, 3]
}

test "a separate position is never a match, but a tool of its number is, and it can be chosen" {
  source = cell([(1, position("home", 0)), (1, tool("hand", 0, 1))])
  var target = cell([(1, position("home", 0)), (3, position("home", 0)), (1, tool("hand", 0, 1))])
  target.separate.add(1)
  expect numbers_after(source, target) == [3, 1]

  target.separate.add(3)
  expect numbers_after(source, target) == [2, 1]
  expect numbers_after(source, target, each(linking([(1, 3)]), choosing([(1, :reuse(3))])))
    == [3, 1]
}

test "a choice is refused as unused first, then as undefined, and both before an ambiguous signal" {
  source = cell([(1, position("a", 0)), (2, input("a")), (3, input("A"))])
  target = cell([(1, tool("hand", 0, 1))])
  unused = choosing([(1, :reuse(1)), (2, each(Choice.separate, Choice.reuse(1)))])
  expect numbers_after(source, target, unused) fails BadChoice.unused(2)

  // The copy would fill position 1, but it can't be chosen until then.
  expect numbers_after(source, target, choosing([(1, :reuse(1))])) fails BadChoice.undefined(1)
}
