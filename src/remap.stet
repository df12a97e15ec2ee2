// Works out how a routine is copied into another cell. Nothing here reads or saves anything.
import ./names
import ./slots { Definition, Kilograms, Kind, Layout, Number, Pose, Slot }
import ./steps { Step, used_slots }

// `numbers` has the target's number for each slot that the routine uses in its source, and `added`
// has the target's slots that the copy fills.
pub data Plan { steps: List<Step>, numbers: Map<Slot, Number>, added: Map<Slot, Definition> }

pub data Shortage { kind: Kind, needed: Int, free: Int }
pub data TooFewSlots { shortages: List<Shortage> }

pub fn plan(steps: [Step], source: Map<Slot, Definition>, target: Layout) -> Plan {
  require steps.all(step => step.slot() is not some(slot) or source.has(slot))

  existing = by_identity(target.definitions)
  var numbers = Map<Slot, Number>(), unmatched = List<Slot>()
  for slot in used_slots(steps) {
    match existing.get(identity(slot.kind, source[slot])) {
      some(number) => numbers[slot] = number
      none => unmatched.push(slot)
    }
  }

  var added = Map<Slot, Definition>(), shortages = List<Shortage>()
  for kind in Kind.all {
    needy = unmatched.filter(slot => slot.kind == kind)
    free = free_numbers(target, kind)
    if needy.size > free.size {
      shortages.push(Shortage { kind, needed: needy.size, free: free.size })
      continue
    }

    for index, slot in needy {
      numbers[slot] = free[index]
      added[Slot { kind, number: free[index] }] = source[slot]
    }
  }

  if not shortages.is_empty() { fail TooFewSlots { shortages } }
  Plan { steps: steps.map(step => renumbered(step, numbers)), numbers, added }
}

fn renumbered(step: Step, numbers: Map<Slot, Number>) -> Step {
  step.with_number(numbers[step.slot() else return step])
}

// Two definitions match if these are equal. A slot's number is no part of it.
data Identity { kind: Kind, name_key: Text, pose: Pose? = none, payload_kg: Kilograms? = none }

fn identity(kind: Kind, definition: Definition) -> Identity {
  name_key = names.key(definition.name())
  match definition {
    :position(position) => Identity { kind, name_key, pose: position.pose }
    :tool(tool) => Identity { kind, name_key, pose: tool.offset, payload_kg: tool.payload_kg }
    :input(_) | :output(_) => Identity { kind, name_key }
  }
}

// If several slots hold the same thing, this has the lowest.
fn by_identity(definitions: Map<Slot, Definition>) -> Map<Identity, Number> {
  var numbers = Map<Identity, Number>()
  for slot, definition in definitions {
    edit lowest = numbers.get_or_insert(identity(slot.kind, definition), slot.number)
    lowest = min(lowest, slot.number)
  }

  numbers
}

// From the lowest up.
fn free_numbers(layout: Layout, kind: Kind) -> List<Number> {
  var free = List<Number>()
  for number in 1..layout.capacity.of(kind) + 1 {
    if not layout.definitions.has(Slot { kind, number }) { free.push(number) }
  }

  free
}
