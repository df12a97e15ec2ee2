// The route that shows what a copy would do. It's a query, so it can't save anything.
import format
import json { Json }
import server/db { Tx }
import server/http
import server/verbs { Verbs }
import ./access { Employee, Login }
import ./copies
import ./drafts { NewCopy }
import ./names
import ./origins { Remapping }
import ./slots { Layout, Number, Slot }
import ./waiting { Needs }

const most_namesakes = 5

pub fn add_routes(edit router: http.Router<Login>) {
  router.with(copies.limits, group => group.query("POST /routines/:id/copy-preview", preview))
}

// Only a new position has `namesakes`.
data Line { remapping: format.Flat<Remapping>, namesakes: List<Number>? }

data Preview is Json { slots: List<Line>, needs: format.Flat<Needs> }

fn preview(_: Employee, edit tx: Tx, id: Int, new: NewCopy) -> Preview {
  // It's worked out, or refused, by the same call as a copy is.
  claim before drafts.prepare(_, routine_id, request) { routine_id == id and request == new }
  claim if succeeds {
    last drafts.prepare returned prepared
      and result.slots.map(line => line.remapping.value) == prepared.origin.slots
  }

  // It lists what a review would for the copied steps, in the target cell.
  claim before waiting.needs(_, cell_id, steps) {
    last drafts.prepare returned prepared
      and cell_id == new.cell_id
      and steps == prepared.plan.steps
  }

  claim if succeeds {
    last waiting.needs returned listed and result.needs.value == listed
  }

  draft = drafts.prepare(edit tx, id, new)
  needs = waiting.needs(edit tx, new.cell_id, draft.plan.steps)
  by_name = lowest_positions_by_name(draft.target)
  Preview {
    slots: draft.origin.slots.map(line => Line {
      remapping: format.Flat(line),
      namesakes: namesakes(line, draft.source, by_name),
    }),
    needs: format.Flat(needs),
  }
}

fn namesakes(line: Remapping, source: Layout, by_name: Map<Text, List<Number>>) -> List<Number>? {
  if line.kind != :position or not line.is_new { return none }
  name = source.definitions[Slot { kind: :position, number: line.from }].name()
  some(by_name.get(names.key(name)) else [])
}

// The first few numbers for each name's key, from the lowest up.
fn lowest_positions_by_name(cell: Layout) -> Map<Text, List<Number>> {
  positions = cell.definitions.keys().filter(slot => slot.kind == :position)
  var by_name = Map<Text, List<Number>>()
  for slot in positions.sorted_by(each => Int(each.number)) {
    edit numbers = by_name.get_or_insert(names.key(cell.definitions[slot].name()), [])
    if numbers.size < most_namesakes { numbers.push(slot.number) }
  }

  by_name
}
