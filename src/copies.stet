// The route that copies a routine into another cell. It's one transaction, so a copy that's refused
// at any point leaves nothing behind.
import error { Sentence }
import json { AsText, Json }
import server/db { Tx }
import server/http { Created, SignedIn }
import server/verbs { Verbs }
import ./access
import ./cell_slots
import ./names { Name }
import ./remap { Plan, Shortage }
import ./routines { NewRoutine, Summary }
import ./slots { Kind, Number }
import ./steps { Step, used_slots }

pub fn add_routes(edit router: http.Router<Text>) {
  // Comparing the names in the largest cell takes more than the usual 250 ms.
  router.with(http.Options { cpu: 3s }, group => {
    group.change("POST /routines/:id/copies", copy_routine)
  })
}

// `from` is a slot's number in the source, and `to` is its number in the copy.
pub data Remapping { kind: Kind, from: Number, to: Number, is_new: Bool }

// Where a copy came from. It's kept for the review, even if the original is deleted.
pub data Origin { routine_id: Int, cell_id: Int, slots: List<Remapping> }
pub Origin is Json { is_saved = true }

data NewCopy is Json { cell_id: Int, name: Name? = none }
data Copied is Json { routine: Summary, origin: Origin }

fn copy_routine(caller: SignedIn<Text>, edit tx: Tx, id: Int, new: NewCopy) -> Created<Copied> {
  // What's saved is what was planned, so the plan's claims hold of it.
  claim before cell_slots.fill(_, cell_id, definitions) {
    cell_id == new.cell_id and any remap.plan(_, _, _) returned made { made.added == definitions }
  }

  claim before routines.insert(_, _, cell_id, routine) {
    cell_id == new.cell_id and any remap.plan(_, _, _) returned made { made.steps == routine.steps }
  }

  original = routines.find(edit tx, id)
  source_id = original.summary.cell_id
  if new.cell_id == source_id {
    fail error.conflict("the routine is already in that cell", code: "same_cell")
  }

  target = cell_slots.layout(edit tx, new.cell_id)
  source = cell_slots.layout_used_by(edit tx, source_id, id)
  plan = remap.plan(original.steps.value, source, target) catch e {
    fail error.conflict("too few free slots: {describe(e.shortages)}", code: "too_few_slots")
  }

  origin = Origin {
    routine_id: id,
    cell_id: source_id,
    slots: remappings(original.steps.value, plan),
  }

  cell_slots.fill(edit tx, new.cell_id, plan.added)
  name = new.name else original.summary.name
  routine = routines.insert(edit tx, caller, new.cell_id, NewRoutine { name, steps: plan.steps })
  tx.execute("""
    insert into {access.origins()} (routine_id, origin) values ({routine.id}, {AsText(origin)})
    """)
  Created(Copied { routine, origin })
}

fn remappings(steps: [Step], plan: Plan) -> List<Remapping> {
  used_slots(steps).map(slot => Remapping {
    kind: slot.kind,
    from: slot.number,
    to: plan.reused.get(slot) else plan.assigned[slot],
    is_new: plan.assigned.has(slot),
  })
}

fn describe(shortages: [Shortage]) -> Sentence {
  var all: Sentence = ""
  for index, short in shortages {
    one: Sentence = "{short.kind}s ({short.needed} needed, {short.free} free)"
    all = if index == 0 { one } else { "{all}, {one}" }
  }

  all
}
