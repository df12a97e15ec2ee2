// The route that copies a routine into another cell. It's one transaction, so a copy that's refused
// at any point leaves nothing behind.
import error { Sentence }
import json { AsText, Json }
import server/db { Db, Tx }
import server/http { Created }
import server/verbs { Verbs }
import ./access { Employee, Login }
import ./cell_slots
import ./links { Link }
import ./names { NewName }
import ./origins { Origin }
import ./remap {
  AmbiguousSignal, BadChoice, Choice, Guide, Plan, PositionsMerged, ReusedBy, Shortage, TooFewSlots,
}
import ./routines { Summary }
import ./slots { Kind, Layout, Number, Slot }

// Comparing the costliest names in the largest cell takes 3 to 7 s. This allows for a slow machine.
pub const max_planning_time = 20s

// A preview has the same ones. The body has room for a choice for every position.
pub const limits = http.Options { cpu: max_planning_time, max_body: 2_000_000 }

pub fn add_routes(edit router: http.Router<Login>) {
  router.with(limits, group => group.change("POST /routines/:id/copies", copy_routine))
}

pub data ChosenSlot { from: Number, to: Number }

pub data NewCopy is Json {
  cell_id: Int,
  name: NewName? = none,
  reuse: List<ChosenSlot> = [],
  separate: List<Number> = [],
}

fn NewCopy.choices(self) -> Map<Number, Choice> {
  claim if succeeds { are_choices_in(self, result) }

  var choices = Map<Number, Choice>()
  for chosen in @reuse { choose(edit choices, chosen.from, :reuse(chosen.to)) }
  for from in @separate { choose(edit choices, from, :separate) }
  choices
}

fn choose(edit choices: Map<Number, Choice>, from: Number, choice: Choice) {
  if choices.has(from) {
    fail error.bad_request("position {from} has more than one choice")
  }

  choices[from] = choice
}

// A copy that nothing stands in the way of, and the cells that it was planned from.
pub data Draft { name: Text, plan: Plan, origin: Origin, source: Layout, target: Layout }

// Works out a copy without saving it. Every refusal is here, so that a preview gets them too.
pub fn prepare(edit tx: Tx, id: Int, new: NewCopy) -> Draft {
  // The plan is for this routine's steps, from its own cell to the one that was asked for.
  claim before routines.find(_, routine_id) { routine_id == id }
  claim before cell_slots.layout(_, cell_id) { cell_id == new.cell_id }
  claim before cell_slots.layout_used_by(_, cell_id, routine_id) {
    routine_id == id and last routines.find returned found and cell_id == found.summary.cell_id
  }

  claim before links.between(_, source_id, target_id) {
    target_id == new.cell_id
      and last routines.find returned found
      and source_id == found.summary.cell_id
  }

  claim before remap.plan(steps, source, target, guide) {
    last routines.find returned found
      and steps == found.steps.value
      and found.summary.cell_id != new.cell_id
      and last cell_slots.layout_used_by returned used
      and identical(used, source)
      and last cell_slots.layout returned whole
      and identical(whole, target)
      and last links.between returned linked
      and identical(linked, guide.links)
      and are_choices_in(new, guide.choices)
  }

  claim remap.plan.calls.size <= 1

  // The draft has that plan, and its remapping is the one between the two routines' steps.
  claim if succeeds {
    result.origin.routine_id == id
      and any routines.find(_, _) returned found { result.origin.cell_id == found.summary.cell_id }
      and any remap.plan(steps, _, _, _) returned made {
        result.plan == made and origins.are_remappings(result.origin.slots, steps, made)
      }
  }

  choices = new.choices()
  original = routines.find(edit tx, id)
  source_id = original.summary.cell_id
  if new.cell_id == source_id {
    fail error.conflict("the routine is already in that cell", code: "same_cell")
  }

  target = cell_slots.layout(edit tx, new.cell_id)
  source = cell_slots.layout_used_by(edit tx, source_id, id)
  guide = Guide { choices, links: links.between(edit tx, source_id, new.cell_id) }
  plan = remap.plan(original.steps.value, source, target, guide) catch e {
    fail match e {
      BadChoice(:unused(from)) => {
        error.conflict("the routine doesn't use position {from}", code: "position_unused")
      }
      BadChoice(:undefined(to)) => {
        error.conflict("the target cell has no position {to}", code: "slot_undefined")
      }
      AmbiguousSignal(twins) => error.conflict(describe_twins(twins), code: "ambiguous_signal")
      PositionsMerged(merged) => error.conflict(describe_merged(merged), code: "positions_merged")
      TooFewSlots(few) => {
        error.conflict("too few free slots: {describe(few.shortages)}", code: "too_few_slots")
      }
    }
  }

  origin = Origin {
    routine_id: id,
    cell_id: source_id,
    slots: origins.remappings(original.steps.value, plan),
  }

  name = new.name else original.summary.name
  routines.check_name_is_free(edit tx, new.cell_id, name)
  Draft { name, plan, origin, source, target }
}

data Copied is Json { routine: Summary, origin: Origin }

fn copy_routine(caller: Employee, edit tx: Tx, id: Int, new: NewCopy) -> Created<Copied> {
  claim before prepare(_, routine_id, request) { routine_id == id and request == new }
  claim prepare.calls.size <= 1

  // What's saved is what was planned, so the plan's claims hold of it.
  claim before cell_slots.fill(_, cell_id, definitions, _, _) {
    cell_id == new.cell_id and last prepare returned made and made.plan.added == definitions
  }

  claim before routines.insert(_, _, cell_id, _, steps) {
    cell_id == new.cell_id and last prepare returned made and made.plan.steps == steps
  }

  // Each slot that it adds is marked as a copy's, which makes it wait.
  claim before cell_slots.fill(_, _, _, is_from_copy, _) { is_from_copy }

  // Those that were to be kept separate are marked as that too, and no others are.
  claim before cell_slots.fill(_, _, _, _, separate) {
    last prepare returned made and separate == kept_separate(made.origin, new)
  }

  // The draft's origin is kept for the copy's review.
  claim before origins.save(_, copy_id, origin) {
    last prepare returned made
      and origin == made.origin
      and any routines.insert(_, _, _, _, _) returned copied { copy_id == copied.id.value }
  }

  claim before links.save(_, saved) {
    last prepare returned made and any routines.insert(_, _, _, _, _) returned copied {
      saved == new_links(made.origin, new, copied.id.value)
    }
  }

  // A success has saved all four parts, and replies with what it saved.
  claim if succeeds {
    cell_slots.fill returned _
      and routines.insert(_, _, _, _, _) returned result.value.routine
      and origins.save(_, _, result.value.origin) returned _
      and links.save returned _
  }

  claim never uses Db.write except [cell_slots.fill, routines.insert, origins.save, links.save]

  draft = prepare(edit tx, id, new)
  apart = kept_separate(draft.origin, new)
  cell_slots.fill(edit tx, new.cell_id, draft.plan.added, is_from_copy: true, separate: apart)
  routine = routines.insert(edit tx, caller, new.cell_id, draft.name, draft.plan.steps)
  origins.save(edit tx, routine.id.value, draft.origin)
  links.save(edit tx, new_links(draft.origin, new, routine.id.value))
  Created(Copied { routine, origin: draft.origin })
}

// The target's numbers for the positions in `separate`.
fn kept_separate(origin: Origin, new: NewCopy) -> Set<Number> {
  claim every number: Number {
    result.has(number) == any line in origin.slots {
      line.kind == :position and new.separate.has(line.from) and line.to == number
    }
  }

  separate = Set.of(new.separate)
  lines = origin.slots.filter(line => line.kind == :position and separate.has(line.from))
  Set.of(lines.map(line => line.to))
}

// A link that the copy followed is already as it should be, and a separate position gets none.
fn new_links(origin: Origin, new: NewCopy, copy_id: Int) -> List<Link> {
  claim every link: Link {
    result.has(link)
      == (link.source_cell_id == origin.cell_id
        and link.target_cell_id == new.cell_id
        and not new.separate.has(link.source_number)
        and any line in origin.slots {
          line.kind == :position
            and line.from == link.source_number
            and line.to == link.target_number
            and line.reused_by != :link
            and link.chosen_by == if line.reused_by == :choice { some(copy_id) } else { none }
        })
  }

  separate = Set.of(new.separate)
  origin.slots
    .filter(
      line => line.kind == :position and line.reused_by != :link and not separate.has(line.from)
    )
    .map(line => Link {
      source_cell_id: origin.cell_id,
      source_number: line.from,
      target_cell_id: new.cell_id,
      target_number: line.to,
      chosen_by: if line.reused_by == :choice { copy_id } else { none },
    })
}

fn describe(shortages: [Shortage]) -> Sentence {
  var all: Sentence = ""
  for index, short in shortages {
    one: Sentence = "{short.kind}s ({short.needed} needed, {short.free} free)"
    all = if index == 0 { one } else { "{all}, {one}" }
  }

  all
}

fn describe_twins(twins: AmbiguousSignal) -> Sentence {
  var numbers: Sentence = ""
  for index, number in twins.numbers {
    numbers = if index == 0 { "{number}" } else { "{numbers}, {number}" }
  }

  whose: Sentence = if twins.is_in_target { "the target cell's" } else { "the routine's" }
  "{whose} {twins.kind}s {numbers} have the same name, so nobody can tell which is wired"
}

fn describe_merged(merged: PositionsMerged) -> Sentence {
  PositionsMerged { first, second, to } = merged
  "positions {first} and {second} don't match, but would share the target cell's position {to}"
}

// They're just the choices that the request lists.
spec fn are_choices_in(new: NewCopy, choices: Map<Number, Choice>) -> Bool {
  every chosen in new.reuse { choices.get(chosen.from) == Choice.reuse(chosen.to) }
    and every from in new.separate { choices.get(from) == Choice.separate }
    and every from, _ in choices {
      new.separate.has(from) or any chosen in new.reuse { chosen.from == from }
    }
}
