// A routine's steps, and the slots that they refer to.
import json { Json }
import ./slots { Number, Slot }

pub type Motion = joint | linear
pub type Percent = Int where 1 <= it <= 100
pub type Milliseconds = Int where it >= 0

pub data Move { position: Number, motion: Motion, speed_percent: Percent }
pub data SelectTool { tool: Number }
pub data SetOutput { output: Number, is_on: Bool }
pub data WaitForInput { input: Number, is_on: Bool }
pub data Pause { milliseconds: Milliseconds }

pub type Step =
  | move(Move)
  | select_tool(SelectTool)
  | set_output(SetOutput)
  | wait_for_input(WaitForInput)
  | pause(Pause)

pub Step is Json {
  tag = :member("type")
  is_saved = true
}

pub fn Step.slot(self) -> Slot? {
  match self {
    :move(step) => Slot { kind: :position, number: step.position }
    :select_tool(step) => Slot { kind: :tool, number: step.tool }
    :set_output(step) => Slot { kind: :output, number: step.output }
    :wait_for_input(step) => Slot { kind: :input, number: step.input }
    :pause(_) => none
  }
}

// The same step, for another slot of the same kind.
pub fn Step.with_number(self, number: Number) -> Step {
  match self {
    :move(step) => :move(Move { ..step, position: number })
    :select_tool(_) => :select_tool(SelectTool { tool: number })
    :set_output(step) => :set_output(SetOutput { ..step, output: number })
    :wait_for_input(step) => :wait_for_input(WaitForInput { ..step, input: number })
    :pause(step) => :pause(step)
  }
}

// Each slot once, in the order in which they're first used.
pub fn used_slots(steps: [Step]) -> List<Slot> {
  claim every slot: Slot { result.has(slot) == steps.any(step => step.slot() == slot) }
  claim every i in 0..result.size {
    every j in 0..i { first_use(steps, result[j]) < first_use(steps, result[i]) }
  }

  var used = Set<Slot>()
  for step in steps {
    if step.slot() is some(slot) { used.add(slot) }
  }

  used.keys()
}

// Each position once, in the order in which the robot first reaches them.
pub fn used_positions(steps: [Step]) -> List<Number> {
  claim every number: Number { result.has(number) == moves_to(steps, number) }
  claim are_in_order(result, steps)

  used_slots(steps).filter(slot => slot.kind == :position).map(slot => slot.number)
}

// The index of the first step that uses the slot, or the number of steps if none does.
pub spec fn first_use(steps: [Step], slot: Slot) -> Int {
  steps.find_where(step => step.slot() == slot) else steps.size
}

pub spec fn moves_to(steps: [Step], number: Number) -> Bool {
  steps.any(step => step is :move(to) and to.position == number)
}

pub spec fn first_move(steps: [Step], number: Number) -> Int {
  first_use(steps, Slot { kind: :position, number })
}

// Each position is listed once, in the order of first use.
pub spec fn are_in_order(positions: [Number], steps: [Step]) -> Bool {
  every i in 0..positions.size {
    every j in 0..i {
      first_move(steps, positions[j]) < first_move(steps, positions[i])
    }
  }
}
