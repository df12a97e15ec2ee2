// Reads what a copy needs, and works it out without saving it. A copy and its preview share this.
import error
import json { Json }
import server/db { Tx }
import ./cell_slots
import ./copy_refusals
import ./links
import ./names { NewName }
import ./origins { Origin }
import ./remap { AmbiguousSignal, BadChoice, Choice, Guide, Plan, PositionsMerged, TooFewSlots }
import ./routines
import ./slots { Layout, Number }

pub data ChosenSlot { from: Number, to: Number }

// `reuse` and `separate` name the source's positions. Only `choices` reads those lists.
pub data NewCopy is Json {
  cell_id: Int,
  name: NewName? = none,
  reuse: List<ChosenSlot> = [],
  separate: List<Number> = [],
}

fn NewCopy.choices(self) -> Map<Number, Choice> {
  claim if succeeds { are_choices_in(self, result) }

  var choices = Map<Number, Choice>()
  for chosen in @reuse { choose(edit choices, chosen.from, :reuse(chosen.to)) }
  for from in @separate { choose(edit choices, from, :separate) }
  choices
}

fn choose(edit choices: Map<Number, Choice>, from: Number, choice: Choice) {
  if choices.has(from) {
    fail error.bad_request("position {from} has more than one choice")
  }

  choices[from] = choice
}

// A copy that nothing stands in the way of, and the cells that it was planned from.
pub data Draft {
  name: Text,
  choices: Map<Number, Choice>,
  plan: Plan,
  origin: Origin,
  source: Layout,
  target: Layout,
}

// Every refusal of a copy is here, so that a preview gets them too.
pub fn prepare(edit tx: Tx, id: Int, new: NewCopy) -> Draft {
  // The plan is for this routine's steps, from its own cell to the one that was asked for.
  claim before routines.find(_, routine_id) { routine_id == id }
  claim before cell_slots.layout(_, cell_id) { cell_id == new.cell_id }
  claim before cell_slots.layout_used_by(_, cell_id, routine_id) {
    routine_id == id and last routines.find returned found and cell_id == found.summary.cell_id
  }

  claim before links.between(_, source_id, target_id) {
    target_id == new.cell_id
      and last routines.find returned found
      and source_id == found.summary.cell_id
  }

  claim before remap.plan(steps, source, target, guide) {
    last routines.find returned found
      and steps == found.steps.value
      and found.summary.cell_id != new.cell_id
      and last cell_slots.layout_used_by returned used
      and identical(used, source)
      and last cell_slots.layout returned whole
      and identical(whole, target)
      and last links.between returned linked
      and identical(linked, guide.links)
      and are_choices_in(new, guide.choices)
  }

  claim remap.plan.calls.size <= 1

  // The draft has those choices and that plan, and the remapping between the two routines' steps.
  claim if succeeds { are_choices_in(new, result.choices) }
  claim if succeeds {
    result.origin.routine_id == id
      and any routines.find(_, _) returned found { result.origin.cell_id == found.summary.cell_id }
      and any remap.plan(steps, _, _, _) returned made {
        result.plan == made and origins.are_remappings(result.origin.slots, steps, made)
      }
  }

  choices = new.choices()
  original = routines.find(edit tx, id)
  source_id = original.summary.cell_id
  if new.cell_id == source_id {
    fail error.conflict("the routine is already in that cell", code: "same_cell")
  }

  target = cell_slots.layout(edit tx, new.cell_id)
  source = cell_slots.layout_used_by(edit tx, source_id, id)
  guide = Guide { choices, links: links.between(edit tx, source_id, new.cell_id) }
  plan = remap.plan(original.steps.value, source, target, guide) catch e {
    fail match e {
      BadChoice(choice) => copy_refusals.bad_choice(choice)
      AmbiguousSignal(twins) => copy_refusals.ambiguous_signal(twins)
      PositionsMerged(merged) => copy_refusals.positions_merged(merged)
      TooFewSlots(few) => copy_refusals.too_few_slots(few)
    }
  }

  origin = Origin {
    routine_id: id,
    cell_id: source_id,
    slots: origins.remappings(original.steps.value, plan),
  }

  name = new.name else original.summary.name
  routines.check_name_is_free(edit tx, new.cell_id, name)
  Draft { name, choices: guide.choices, plan, origin, source, target }
}

// They're just the choices that the request lists.
spec fn are_choices_in(new: NewCopy, choices: Map<Number, Choice>) -> Bool {
  every chosen in new.reuse { choices.get(chosen.from) == Choice.reuse(chosen.to) }
    and every from in new.separate { choices.get(from) == Choice.separate }
    and every from, _ in choices {
      new.separate.has(from) or any chosen in new.reuse { chosen.from == from }
    }
}
