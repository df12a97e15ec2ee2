// The route that shows what a copy would do. It's a query, so it can't save anything.
import format
import json { Json }
import server/db { Tx }
import server/http
import server/verbs { Verbs }
import ./access { Employee, Login }
import ./cell_slots
import ./copies
import ./drafts { NewCopy }
import ./names
import ./origins { Remapping }
import ./releases
import ./slots { Layout, Number, Slot }

const most_namesakes = 5

pub fn add_routes(edit router: http.Router<Login>) {
  router.with(copies.limits, group => group.query("POST /routines/:id/copy-preview", preview))
}

// Only a new position has `namesakes`.
data Line { remapping: format.Flat<Remapping>, namesakes: List<Number>? }

data Preview is Json {
  slots: List<Line>,
  needs_teaching: List<Number>,
  needs_confirming: List<Slot>,
}

fn preview(_: Employee, edit tx: Tx, id: Int, new: NewCopy) -> Preview {
  // It's worked out, or refused, by the same call as a copy is.
  claim before drafts.prepare(_, routine_id, request) { routine_id == id and request == new }
  claim if succeeds {
    last drafts.prepare returned prepared
      and result.slots.map(line => line.remapping.value) == prepared.origin.slots
  }

  // It lists what a review would for the copied steps, in the target cell.
  claim before releases.confirmed_positions(_, cell_id) { cell_id == new.cell_id }
  claim before cell_slots.waiting_equipment(_, cell_id) { cell_id == new.cell_id }
  claim if succeeds {
    last drafts.prepare returned prepared
      and last releases.confirmed_positions returned numbers
      and result.needs_teaching == releases.needs_teaching(prepared.plan.steps, numbers)
  }

  claim if succeeds {
    last drafts.prepare returned prepared
      and last cell_slots.waiting_equipment returned slots
      and every slot: Slot {
        result.needs_confirming.has(slot)
          == (prepared.plan.steps.any(step => step.slot() == slot)
            and (slots.has(slot) or (slot.kind != :position and prepared.plan.added.has(slot))))
      }
  }

  draft = drafts.prepare(edit tx, id, new)
  confirmed = releases.confirmed_positions(edit tx, new.cell_id)

  // The tools and signals that the copy adds would wait too.
  var waiting = cell_slots.waiting_equipment(edit tx, new.cell_id)
  waiting.extend(draft.plan.added.keys().filter(slot => slot.kind != :position))

  by_name = lowest_positions_by_name(draft.target)
  Preview {
    slots: draft.origin.slots.map(line => Line {
      remapping: format.Flat(line),
      namesakes: namesakes(line, draft.source, by_name),
    }),
    needs_teaching: releases.needs_teaching(draft.plan.steps, confirmed),
    needs_confirming: releases.needs_confirming(draft.plan.steps, waiting),
  }
}

fn namesakes(line: Remapping, source: Layout, by_name: Map<Text, List<Number>>) -> List<Number>? {
  if line.kind != :position or not line.is_new { return none }
  name = source.definitions[Slot { kind: :position, number: line.from }].name()
  some(by_name.get(names.key(name)) else [])
}

// The first few numbers for each name's key, from the lowest up.
fn lowest_positions_by_name(cell: Layout) -> Map<Text, List<Number>> {
  positions = cell.definitions.keys().filter(slot => slot.kind == :position)
  var by_name = Map<Text, List<Number>>()
  for slot in positions.sorted_by(each => Int(each.number)) {
    edit numbers = by_name.get_or_insert(names.key(cell.definitions[slot].name()), [])
    if numbers.size < most_namesakes { numbers.push(slot.number) }
  }

  by_name
}
