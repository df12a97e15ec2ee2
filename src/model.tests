// A plain model of the service, written from SPEC.md and NOTES.md, and the requests that are drawn
// for it. scenes/against_model.tests sends them to the server too, and compares. It uses the
// program's data types, but none of its functions.
import random { Rng }
import ./access { Role }
import ./drafts { ChosenSlot }
import ./origins { Remapping }
import ./remap { ReusedBy }
import ./slots { Definition, Kind, Millimeters, Number, Pose, Position, Signal, Slot, Tool }
import ./steps { Move, Pause, SelectTool, SetOutput, Step, WaitForInput }

// A cell or a routine is named by its place in the order that they were added.
pub type Action =
  | define(cell: Int, number: Number, definition: Definition)
  | free(cell: Int, slot: Slot)
  | add_routine(cell: Int, name: Text, steps: List<Step>)
  | delete_routine(routine: Int)
  | copy_routine(routine: Int, cell: Int, name: Text?, choices: Choices)
  | teach(cell: Int, number: Number, pose: Pose)
  | shift(routine: Int, shift: Shift)
  | confirm(cell: Int, number: Number, pose: Pose)
  | confirm_equipment(cell: Int, slot: Slot, definition: Definition)
  | release(routine: Int)
  | withdraw(routine: Int)

pub data Choices { reuse: List<ChosenSlot> = [], separate: List<Number> = [] }

pub data Shift {
  x: Millimeters = 0,
  y: Millimeters = 0,
  z: Millimeters = 0,
  except: List<Number> = [],
  move_shared: Bool = false,
}

pub data Held { cell: Int, slot: Slot, definition: Definition, is_confirmed: Bool = false }

pub data Routine {
  id: Int,
  cell: Int,
  name: Text,
  steps: List<Step>,
  remapping: List<Remapping>? = none,
  is_released: Bool = false,
}

// `chosen_by` is the copy whose `reuse` last named it.
pub data Link { from_cell: Int, from: Number, cell: Int, to: Number, chosen_by: Int? }

pub data Model {
  held: List<Held> = stored_twins(),
  waiting: Set<(Int, Slot)> = Set(),   // Tools and signals, each with its cell.
  separate: Set<(Int, Slot)> = Set(),  // The positions that `separate` added.
  links: List<Link> = [],
  routines: List<Routine> = [],
  routines_added: Int = 0,
}

// Each cell's number of positions, tools, inputs and outputs.
const capacities: List<List<Int>> = [[5, 3, 4, 2], [4, 2, 1, 3], [6, 4, 2, 0]]

// The spellings in each list are the same name.
const spellings: List<List<Text>> = [
  ["ハンド", "ﾊﾝﾄﾞ", "ハント゛"],
  ["はんど"],
  ["clamp", "ＣＬＡＭＰ　"],
  ["原点"],
  ["SOL\u{2212}1", "SOL\u{ff0d}1", "sol-1"],
  ["弁1②", "弁①2", "弁①②"],
  ["弁12", "弁⑫"],
]

// No request can give a cell two signals of one name, so these are in the database at the start.
pub fn stored_twins() -> List<Held> {
  (minus, hyphen) = (Signal { name: "SOL\u{2212}1" }, Signal { name: "SOL\u{ff0d}1" })
  [
    Held { cell: 0, slot: Slot { kind: :input, number: 3 }, definition: :input(minus) },
    Held { cell: 0, slot: Slot { kind: :input, number: 4 }, definition: :input(hyphen) },
    Held { cell: 1, slot: Slot { kind: :output, number: 2 }, definition: :output(hyphen) },
    Held { cell: 1, slot: Slot { kind: :output, number: 3 }, definition: :output(minus) },
  ]
}

fn is_same_name(a: Str, b: Str) -> Bool {
  a == b or spellings.any(names => names.has(a) and names.has(b))
}

fn is_match(a: Definition, b: Definition) -> Bool {
  match (a, b) {
    (:position(x), :position(y)) => is_same_name(x.name, y.name) and x.pose == y.pose
    (:tool(x), :tool(y)) => is_same_name(x.name, y.name) and Tool { ..x, name: y.name } == y
    (:input(x), :input(y)) | (:output(x), :output(y)) => is_same_name(x.name, y.name)
    else => false
  }
}

fn kind_of(definition: Definition) -> Kind {
  match definition {
    :position(_) => :position
    :tool(_) => :tool
    :input(_) => :input
    :output(_) => :output
  }
}

fn slot_of(step: Step) -> Slot? {
  match step {
    :move(to) => Slot { kind: :position, number: to.position }
    :select_tool(to) => Slot { kind: :tool, number: to.tool }
    :wait_for_input(to) => Slot { kind: :input, number: to.input }
    :set_output(to) => Slot { kind: :output, number: to.output }
    :pause(_) => none
  }
}

pub fn Routine.uses(self, held: Held) -> Bool {
  @cell == held.cell and @steps.any(step => slot_of(step) == held.slot)
}

// ## The rules

// `outcome` is a 409's code, or else a status.
data Refused { outcome: Text }

fn refuse_if(is_refused: Bool, outcome: Str) {
  if is_refused { fail Refused { outcome } }
}

fn Model.find_slot(self, cell: Int, slot: Slot) -> Int? {
  @held.find_where(held => held.cell == cell and held.slot == slot)
}

fn Model.slot_at(self, cell: Int, slot: Slot) -> Int {
  @find_slot(cell, slot) else fail Refused { outcome: "404" }
}

fn Model.routine_at(self, id: Int) -> Int {
  @routines.find_where(routine => routine.id == id) else fail Refused { outcome: "404" }
}

fn Model.lowest_match(self, cell: Int, wanted: Definition) -> Number? {
  @held
    .filter(held => held.cell == cell and is_match(held.definition, wanted))
    .filter(held => not @separate.has((cell, held.slot)))
    .map(held => held.slot.number)
    .min()
}

fn Model.lowest_free(self, cell: Int, kind: Kind) -> Number {
  for number in 1..=capacities[cell][Int(kind)] {
    if @find_slot(cell, Slot { kind, number }) is none { return number }
  }

  fail Refused { outcome: "too_few_slots" }
}

pub fn Model.needs_teaching(self, routine: Routine) -> List<Int> {
  var numbers = List<Int>()
  for slot in routine.steps.filter_map(slot_of) {
    if slot.kind == :position and not @held[@slot_at(routine.cell, slot)].is_confirmed {
      numbers.push_unique(slot.number)
    }
  }

  numbers
}

pub fn Model.is_waiting(self, held: Held) -> Bool {
  if held.slot.kind == :position {
    not held.is_confirmed
  } else {
    @waiting.has((held.cell, held.slot))
  }
}

pub fn Model.needs_confirming(self, routine: Routine) -> List<Slot> {
  var slots = List<Slot>()
  for slot in routine.steps.filter_map(slot_of) {
    if @waiting.has((routine.cell, slot)) { slots.push_unique(slot) }
  }

  slots
}

// The lowest five positions that a cell has with the name of the slot's own.
pub fn Model.namesakes(self, from_cell: Int, slot: Slot, cell: Int) -> List<Number> {
  :position(wanted) = @held[@slot_at(from_cell, slot)].definition else panic("it's a position")
  numbers = @held
    .filter(held => held.cell == cell)
    .filter(held => held.definition is :position(other) and is_same_name(other.name, wanted.name))
    .map(held => held.slot.number)
  copy numbers.sorted().first_items(5)
}

// Returns "done", or how it was refused, in which case nothing has changed.
pub fn Model.request(edit self, role: Role, action: Action) -> Text {
  needs_supervisor =
    action is :confirm(_, _, _) | :confirm_equipment(_, _, _) | :release(_) | :withdraw(_)
  if needs_supervisor and role != :supervisor { return "403" }

  var after = copy self
  after.apply(action) catch e { return e.outcome }
  self = after
  "done"
}

fn Model.apply(edit self, action: Action) {
  match action {
    :define(cell, number, definition) => {
      slot = Slot { kind: kind_of(definition), number }
      refuse_if(number > capacities[cell][Int(slot.kind)], "beyond_capacity")
      refuse_if(@find_slot(cell, slot) is not none, "slot_occupied")
      is_signal = slot.kind is :input | :output
      refuse_if(is_signal and @lowest_match(cell, definition) is not none, "name_taken")
      @held.push(Held { cell, slot, definition })
    }
    :free(cell, slot) => {
      at = @slot_at(cell, slot)
      refuse_if(@routines.any(routine => routine.uses(@held[at])), "slot_in_use")
      @held.remove(at)
      if slot.kind == :position {
        @links.retain(link => (link.from_cell, link.from) != (cell, slot.number))
        @links.retain(link => (link.cell, link.to) != (cell, slot.number))
      }

      @waiting.swap_remove((cell, slot))
      @separate.swap_remove((cell, slot))
    }
    :add_routine(cell, name, steps) => {
      used = steps.filter_map(slot_of)
      refuse_if(used.any(slot => @find_slot(cell, slot) is none), "slot_undefined")
      @add(Routine { id: @routines_added, cell, name, steps })
    }
    :delete_routine(id) => {
      refuse_if(@routines[@routine_at(id)].is_released, "released")
      @routines.remove(@routine_at(id))
      @links.retain(link => link.chosen_by != id)
    }
    :copy_routine(id, cell, name, choices) => {
      refuse_if(choices.named().any(from => choices.named().count(it => it == from) > 1), "400")
      @copy_routine(@routines[@routine_at(id)], cell, name, choices)
    }
    :teach(cell, number, pose) => {
      at = @slot_at(cell, Slot { kind: :position, number })
      refuse_if(@routines.any(each => each.is_released and each.uses(@held[at])), "released")
      if edit @held[at].definition is :position(position) { position.pose = pose }
      @held[at].is_confirmed = false
      @links.retain(link => (link.from_cell, link.from) != (cell, number))
    }
    :shift(id, shift) => {
      refuse_if(shift.x == 0 and shift.y == 0 and shift.z == 0, "400")
      refuse_if(shift.except.any(left => shift.except.count(it => it == left) > 1), "400")
      @shift(@routines[@routine_at(id)], shift)
    }
    :confirm(cell, number, pose) => {
      edit held = @held[@slot_at(cell, Slot { kind: :position, number })]
      refuse_if(held.definition is :position(position) and position.pose != pose, "pose_differs")
      held.is_confirmed = true
    }
    :confirm_equipment(cell, slot, definition) => {
      edit held = @held[@slot_at(cell, slot)]
      refuse_if(not is_match(held.definition, definition), "definition_differs")
      held.is_confirmed = true
      @waiting.swap_remove((cell, slot))
    }
    :release(id) => {
      at = @routine_at(id)
      refuse_if(@routines[at].is_released, "released")
      refuse_if(not @needs_teaching(@routines[at]).is_empty(), "unconfirmed_positions")
      refuse_if(not @needs_confirming(@routines[at]).is_empty(), "unconfirmed_equipment")
      @routines[at].is_released = true
    }
    :withdraw(id) => @routines[@routine_at(id)].is_released = false
  }
}

fn Model.add(edit self, take new: Routine) {
  namesakes =
    @routines.count(other => other.cell == new.cell and is_same_name(other.name, new.name))
  refuse_if(namesakes > 0, "name_taken")
  @routines.push(new)
  @routines_added += 1
}

fn positions_of(routine: Routine) -> List<Number> {
  var numbers = List<Number>()
  for step in routine.steps {
    if step is :move(to) { numbers.push_unique(to.position) }
  }

  numbers
}

pub fn Model.shifted(self, id: Int, shift: Shift) -> List<Number> {
  positions_of(@routines[@routine_at(id)]).filter(number => not shift.except.has(number))
}

pub fn Model.shared_positions(self, routine: Routine) -> List<Number> {
  others = @routines.filter(other => other.cell == routine.cell and other.id != routine.id)
  positions_of(routine).filter(number => others.any(other => positions_of(other).has(number)))
}

// Each position of every routine but this one, as it is now.
fn Model.others_positions(self, routine: Routine) -> List<Held> {
  @held.filter(held => {
    held.slot.kind == :position
      and @routines.any(other => other.id != routine.id and other.uses(held))
  })
}

// Does what a programmer would by hand: works out every sum, and then teaches each position.
fn Model.shift(edit self, routine: Routine, shift: Shift) {
  refuse_if(shift.except.any(left => not positions_of(routine).has(left)), "position_unused")
  var teachings = List<Action>()
  for number in @shifted(routine.id, shift) {
    held = @held[@slot_at(routine.cell, Slot { kind: :position, number })]
    :position(Position { pose, .. }) = held.definition else panic("it's a position")
    (x, y, z) = (pose.x + shift.x, pose.y + shift.y, pose.z + shift.z)
    refuse_if([x, y, z].any(sum => sum < -1_000_000 or sum > 1_000_000), "out_of_range")
    teachings.push(:teach(routine.cell, number, Pose { ..pose, x, y, z }))
  }

  others = @others_positions(routine)
  for teaching in teachings { @apply(teaching) }
  refuse_if(@others_positions(routine) != others and not shift.move_shared, "position_shared")
}

fn Choices.named(self) -> List<Number> { @reuse.map(chosen => chosen.from) + @separate }

// The slot that's already in the cell, if any, that a copy there would use for this one.
fn Model.reuse(self, held: Held, cell: Int, choices: Choices) -> (Number, ReusedBy)? {
  if held.slot.kind == :position {
    if choices.separate.has(held.slot.number) { return none }
    for chosen in choices.reuse {
      if chosen.from == held.slot.number { return (chosen.to, :choice) }
    }
  }

  for link in @links {
    if held.slot == Slot { kind: :position, number: link.from }
        and link.from_cell == held.cell
        and link.cell == cell {
      return (link.to, :link)
    }
  }

  (try @lowest_match(cell, held.definition), :match)
}

// Goes through the steps, and places each slot when it's first used.
fn Model.copy_routine(edit self, original: Routine, cell: Int, name: Text?, choices: Choices) {
  refuse_if(cell == original.cell, "same_cell")
  for from in choices.named() {
    refuse_if(
      not original.steps.any(step => step is :move(to) and to.position == from),
      "position_unused",
    )
  }

  for chosen in choices.reuse {
    refuse_if(
      @find_slot(cell, Slot { kind: :position, number: chosen.to }) is none,
      "slot_undefined",
    )
  }

  signals = @held.filter(held => original.uses(held) and held.slot.kind is :input | :output)
  for signal in signals {
    twins = @held.filter(held => is_match(held.definition, signal.definition))
    refuse_if(twins.count(held => held.cell == cell) > 1, "ambiguous_signal")
    refuse_if(twins.count(held => original.uses(held)) > 1, "ambiguous_signal")
  }

  positions = @held.filter(held => original.uses(held) and held.slot.kind == :position)
  for a in positions {
    for b in positions {
      is_shared = @reuse(a, cell, choices) is some((to, _))
        and @reuse(b, cell, choices) is some((other, _))
        and to == other
      refuse_if(is_shared and not is_match(a.definition, b.definition), "positions_merged")
    }
  }

  before = copy self
  var steps = copy original.steps, lines = List<Remapping>()
  for edit step in steps {
    Slot { kind, number: from } = slot_of(step) else continue
    if not lines.any(line => line.kind == kind and line.from == from) {
      held = before.held[@slot_at(original.cell, Slot { kind, number: from })]
      found = before.reuse(held, cell, choices)
      to = found.map(reuse => reuse.0) else @lowest_free(cell, kind)
      if found is none {
        @held.push(Held { cell, slot: Slot { kind, number: to }, definition: held.definition })
        if kind != :position { @waiting.add((cell, Slot { kind, number: to })) }
        if kind == :position and choices.separate.has(from) {
          @separate.add((cell, Slot { kind, number: to }))
        }
      }

      reused_by = found.map(reuse => reuse.1)
      if kind == :position and not choices.separate.has(from) and reused_by != :link {
        chosen_by = if reused_by == :choice { some(@routines_added) } else { none }
        @links.retain(link => (link.from_cell, link.from, link.cell) != (original.cell, from, cell))
        @links.push(Link { from_cell: original.cell, from, cell, to, chosen_by })
      }

      lines.push(Remapping { kind, from, to, is_new: found is none, reused_by })
    }

    line = lines.first_where(each => each.kind == kind and each.from == from) else panic("placed")
    match edit step {
      :move(it) => it.position = line.to
      :select_tool(it) => it.tool = line.to
      :wait_for_input(it) => it.input = line.to
      :set_output(it) => it.output = line.to
      :pause(_) => {}
    }
  }

  @add(Routine {
    id: @routines_added,
    cell,
    name: name else original.name,
    steps,
    remapping: lines,
  })
}

// ## Drawing requests
// Generated values would seldom name a slot that exists, so these look at the model first. There
// are few names and poses, so that definitions often match, or nearly do.

const seed_count = 24

pub type Seed = Int where 0 <= it < seed_count

pub fn draw_requests(seed: Seed) -> List<(Role, Action)> {
  var rng = random.new(seed), model = Model {}, requests = List<(Role, Action)>()
  for index in 0..160 {
    action = if index < 20 { draw_define(edit rng) } else { model.draw(edit rng) }
    role = if rng.below(3) == 0 { pick(edit rng, Role.all) } else { Role.supervisor }
    _ = model.request(role, action)
    requests.push((role, action))
  }

  requests
}

fn pick<T: Copy>(edit rng: Rng, items: [T]) -> T { items[rng.below(items.size)] }

fn draw_name(edit rng: Rng) -> Text { pick(edit rng, pick(edit rng, spellings)) }

fn draw_pose(edit rng: Rng) -> Pose {
  Pose { x: if rng.below(3) == 0 { 420.001 } else { 420 }, y: -1, z: 2, rx: 180, ry: 0, rz: -90 }
}

fn draw_slot(edit rng: Rng) -> Slot {
  kind = if rng.below(4) == 0 { Kind.position } else { pick(edit rng, Kind.all) }
  Slot { kind, number: 1 + rng.below(if kind == :position { 5 } else { 3 }) }
}

fn draw_definition(edit rng: Rng, kind: Kind) -> Definition {
  (name, pose) = (draw_name(edit rng), draw_pose(edit rng))
  match kind {
    :position => :position(Position { name, pose })
    :tool => :tool(Tool { name, offset: pose, payload_kg: if rng.below(3) == 0 { 3 } else { 2.5 } })
    :input => :input(Signal { name })
    :output => :output(Signal { name })
  }
}

fn draw_define(edit rng: Rng) -> Action {
  slot = draw_slot(edit rng)
  :define(rng.below(capacities.size), slot.number, draw_definition(edit rng, slot.kind))
}

// One time in ten it's any slot, which may be free.
fn draw_slot_among(edit rng: Rng, held: [Held]) -> Slot {
  if held.is_empty() or rng.below(10) == 0 {
    draw_slot(edit rng)
  } else {
    pick(edit rng, held).slot
  }
}

fn draw_step(edit rng: Rng, held: [Held]) -> Step {
  if rng.below(8) == 0 { return :pause(Pause { milliseconds: rng.below(500) }) }
  (Slot { kind, number }, is_on) = (draw_slot_among(edit rng, held), rng.below(2) == 0)
  match kind {
    :position => :move(Move {
      position: number,
      motion: if is_on { :joint } else { :linear },
      speed_percent: 1 + rng.below(100),
    })
    :tool => :select_tool(SelectTool { tool: number })
    :input => :wait_for_input(WaitForInput { input: number, is_on })
    :output => :set_output(SetOutput { output: number, is_on })
  }
}

fn Model.draw(self, edit rng: Rng) -> Action {
  cell = rng.below(capacities.size)
  held = @held.filter(each => each.cell == cell)
  name = if rng.below(3) == 0 { draw_name(edit rng) } else { "R{@routines_added}" }
  match rng.below(if @routines.is_empty() { 6 } else { 20 }) {
    0..=1 => {
      :add_routine(cell, name, List.filled_by(1 + rng.below(7), _ => draw_step(edit rng, held)))
    }
    2..=3 => draw_define(edit rng)
    4..=5 => :free(cell, draw_slot_among(edit rng, held))
    else => @draw_for(edit rng, pick(edit rng, @routines.last_items(4)), name)
  }
}

// Mostly helps the routine toward a release.
fn Model.draw_for(self, edit rng: Rng, routine: Routine, name: Text) -> Action {
  // Now and then it's another routine, which may have been deleted.
  id = if rng.below(5) == 0 { rng.below(@routines_added) } else { routine.id }
  positions = @held.filter(held => held.slot.kind == :position and routine.uses(held))
  unconfirmed = positions.filter(held => not held.is_confirmed)
  choice = rng.below(22)
  slot = draw_slot_among(edit rng, if choice < 4 { unconfirmed } else { positions })
  match choice {
    0..=3 => :confirm(routine.cell, slot.number, draw_pose(edit rng))
    4..=7 => {
      cell = (routine.cell + pick(edit rng, [0, 1, 1, 1, 2, 2, 2])) % capacities.size
      :copy_routine(id, cell, if rng.below(4) == 0 { none } else { name }, Choices {})
    }
    8..=10 => :release(id)
    11 => :teach(routine.cell, slot.number, draw_pose(edit rng))
    12 => :delete_routine(id)
    13 => :withdraw(id)
    14..=16 => @draw_confirm_equipment(edit rng, routine)
    else => @next_toward_release(routine)
  }
}

fn Model.next_toward_release(self, routine: Routine) -> Action {
  held = @held.first_where(each => routine.uses(each) and @is_waiting(each))
    else return :release(routine.id)
  match held.definition {
    :position(position) => :confirm(held.cell, held.slot.number, position.pose)
    else => :confirm_equipment(held.cell, held.slot, held.definition)
  }
}

// Mostly sends the slot's own definition, and otherwise one of any kind.
fn Model.draw_confirm_equipment(self, edit rng: Rng, routine: Routine) -> Action {
  equipment = @held.filter(held => held.slot.kind != :position and routine.uses(held))
  waiting = equipment.filter(held => @is_waiting(held))
  var slot = draw_slot_among(edit rng, if waiting.is_empty() { equipment } else { waiting })
  if slot.kind == :position { slot.kind = :tool }
  definition = match @find_slot(routine.cell, slot) {
    some(at) if rng.below(4) > 0 => copy @held[at].definition
    else => draw_definition(edit rng, pick(edit rng, Kind.all))
  }

  :confirm_equipment(routine.cell, slot, definition)
}

// These only copy, teach and free a few positions, so that links are often followed and ended.
const position_seed_count = 8

pub type PositionSeed = Int where 0 <= it < position_seed_count

pub fn draw_position_requests(seed: PositionSeed) -> List<(Role, Action)> {
  var rng = random.new(seed), model = Model {}, requests = List<(Role, Action)>()
  for _ in 0..160 {
    action = model.draw_for_positions(edit rng)
    _ = model.request(:programmer, action)
    requests.push((:programmer, action))
  }

  requests
}

fn Model.draw_for_positions(self, edit rng: Rng) -> Action {
  (cell, name) = (pick(edit rng, [0, 0, 1, 2]), "R{@routines_added}")
  positions = @held.filter(held => held.cell == cell and held.slot.kind == :position)
  if positions.size < 2 or rng.below(10) == 0 {
    position = Position { name: pick(edit rng, spellings[0]), pose: draw_pose(edit rng) }
    return :define(cell, 1 + rng.below(4), :position(position))
  }

  slot = pick(edit rng, positions).slot
  match rng.below(if @routines.is_empty() { 2 } else { 16 }) {
    0..=1 => :add_routine(cell, name, List.filled_by(3, _ => draw_step(edit rng, positions)))
    2..=3 => :free(cell, slot)
    4..=6 => :teach(cell, slot.number, draw_pose(edit rng))
    7..=10 => :delete_routine(pick(edit rng, @routines).id)
    else => {
      routine = pick(edit rng, @routines)
      :copy_routine(
        routine.id,
        (routine.cell + 1 + rng.below(2)) % capacities.size,
        name,
        draw_choices(edit rng, routine),
      )
    }
  }
}

// Mostly names positions that the routine uses.
fn draw_choices(edit rng: Rng, routine: Routine) -> Choices {
  var choices = Choices {}
  for slot in routine.steps.filter_map(slot_of) {
    from = if rng.below(8) == 0 { draw_slot(edit rng).number } else { slot.number }
    match rng.below(8) {
      0 => choices.separate.push(from)
      1..=2 => choices.reuse.push(ChosenSlot { from, to: 1 + rng.below(4) })
      else => {}
    }
  }

  choices
}

// These mix shifts with copies and releases.
const shift_seed_count = 6

pub type ShiftSeed = Int where 0 <= it < shift_seed_count

pub fn draw_shift_requests(seed: ShiftSeed) -> List<(Role, Action)> {
  var rng = random.new(seed), model = Model {}, requests = List<(Role, Action)>()
  for _ in 0..160 {
    action = match if model.routines.is_empty() { 0 } else { rng.below(8) } {
      0..=2 => model.draw_for_positions(edit rng)
      3..=4 => model.next_toward_release(pick(edit rng, model.routines.last_items(2)))
      else => model.draw_shift(edit rng)
    }

    role = if action is :shift(_, _) { pick(edit rng, Role.all) } else { Role.supervisor }
    _ = model.request(role, action)
    requests.push((role, action))
  }

  requests
}

fn Model.draw_shift(self, edit rng: Rng) -> Action {
  routine = pick(edit rng, @routines.last_items(3))
  var shift = Shift { x: draw_offset(edit rng), y: draw_offset(edit rng), z: draw_offset(edit rng) }
  for slot in routine.steps.filter_map(slot_of) {
    if rng.below(5) > 0 { continue }
    shift.except.push(if rng.below(5) == 0 { draw_slot(edit rng).number } else { slot.number })
  }

  shift.move_shared = rng.below(2) == 0
  :shift(if rng.below(8) == 0 { rng.below(@routines_added) } else { routine.id }, shift)
}

fn draw_offset(edit rng: Rng) -> Millimeters {
  offsets: List<Millimeters> = [0, 0, 0, 0.001, -0.001, 15, -2.5, 1_000_000, -1_000_000]
  pick(edit rng, offsets)
}

test "the drawn shifts reach every outcome, and end links and confirmations" {
  var seen = Set<Text>()
  for seed in 0..shift_seed_count {
    var model = Model {}
    for (role, action) in draw_shift_requests(seed) {
      (links, confirmed) = (model.links.size, model.held.count(held => held.is_confirmed))
      outcome = model.request(role, action)
      if action is not :shift(_, _) { continue }
      seen.add(outcome)
      if model.links.size < links { seen.add("unlinked") }
      if model.held.count(held => held.is_confirmed) < confirmed { seen.add("unconfirmed") }
    }
  }

  expect seen.keys().sorted().join(" ")
    == "400 404 done out_of_range position_shared position_unused released unconfirmed unlinked"
}

test "the drawn requests for positions reach each way to reuse one, end a link or refuse a copy" {
  var seen = Set<Text>()
  for seed in 0..position_seed_count {
    var model = Model {}
    for (role, action) in draw_position_requests(seed) {
      before = copy model.links
      outcome = model.request(role, action)
      for link in before.filter(each => not model.links.has(each)) {
        seen.add(match action {
          :free(cell, _) => if cell == link.cell { "target freed" } else { "source freed" }
          :teach(_, _, _) => "source taught"
          :delete_routine(_) => "chooser deleted"
          else => if model.links.any(now => now == Link { ..link, chosen_by: now.chosen_by }) {
            "taken over"
          } else {
            "replaced"
          }
        })
      }

      if action is :copy_routine(_, _, _, _) { seen.add(outcome) }
      for line in model.routines.last()?.remapping else [] {
        if line.reused_by is some(reason) { seen.add(reason.name) }
      }
    }
  }

  expect seen.keys().sorted().join(", ")
    == "400, choice, chooser deleted, done, link, match, position_unused, positions_merged, "
      + "replaced, slot_undefined, source freed, source taught, taken over, target freed, "
      + "too_few_slots"
}

// This is the harm itself, whatever the rules above say of matches and links.
test "the drawn copies only enter a separate position by a choice, and pass over some that match" {
  var seen = Set<Text>()
  for seed in 0..position_seed_count {
    var model = Model {}
    for (role, action) in draw_position_requests(seed) {
      before = copy model
      if model.request(role, action) != "done" { continue }
      if model.separate.size < before.separate.size { seen.add("freed") }
      :copy_routine(id, cell, _, _) = action else continue

      source = before.routines[before.routine_at(id)].cell
      kept =
        before.held.filter(held => held.cell == cell and before.separate.has((cell, held.slot)))
      for line in model.routines.last()?.remapping else [] {
        wanted = before.held[before.slot_at(source, Slot { kind: line.kind, number: line.from })]
        if kept.any(held => held.slot == Slot { kind: line.kind, number: line.to }) {
          expect model.links.any(link => {
            (link.from_cell, link.from, link.cell) == (source, line.from, cell)
              and link.chosen_by is not none
          })

          seen.add(line.reused_by?.name else "new")
        } else if line.is_new and kept.any(held => is_match(held.definition, wanted.definition)) {
          seen.add("passed over")
        }
      }
    }
  }

  expect seen.keys().sorted().join(", ") == "choice, freed, link, passed over"
}

// Otherwise a change to the drawing could leave the server's comparison with little to compare.
test "the drawn requests reach every outcome, and release copies that brought each kind of slot" {
  var outcomes = Map<Text, Set<Text>>(), brought = Set<Kind>(), has_refused_reuse = false
  for seed in 0..seed_count {
    var model = Model {}
    for (role, action) in draw_requests(seed) {
      outcome = model.request(role, action)
      outcomes.get_or_insert("{action}".cut('(').0, Set()).add(outcome)
      if outcome == "unconfirmed_equipment" and action is :release(id) {
        lines = model.routines[model.routine_at(id)].remapping else continue
        if not lines.any(line => line.is_new) { has_refused_reuse = true }
      }
    }

    for routine in model.routines {
      if routine.is_released and routine.remapping is some(lines) {
        brought.extend(lines.filter(line => line.is_new).map(line => line.kind))
      }
    }
  }

  expect brought == Set.of(Kind.all) and has_refused_reuse
  expect outcomes.map((action, seen) => "{action}: {seen.keys().sorted().join(" ")}").sorted() == [
    "add_routine: done name_taken slot_undefined",
    "confirm: 403 404 done pose_differs",
    "confirm_equipment: 403 404 definition_differs done",
    "copy_routine: 404 ambiguous_signal done name_taken positions_merged same_cell too_few_slots",
    "define: beyond_capacity done name_taken slot_occupied",
    "delete_routine: 404 done released",
    "free: 404 done slot_in_use",
    "release: 403 404 done released unconfirmed_equipment unconfirmed_positions",
    "teach: 404 done released",
    "withdraw: 403 404 done",
  ]
}
