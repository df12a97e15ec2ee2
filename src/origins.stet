// Where a copy came from, and which of the target's slots it has for each of the source's.
import json { AsText, Json }
import server/db { Tx }
import ./access
import ./remap { Plan, ReusedBy }
import ./slots { Kind, Number, Slot }
import ./steps { Step, used_slots }

// `from` is a slot's number in the source, and `to` is its number in the copy.
pub data Remapping {
  kind: Kind,
  from: Number,
  to: Number,
  is_new: Bool,
  reused_by: ReusedBy? = none,
}

// It's kept for the review, even if the original is deleted.
pub data Origin { routine_id: Int, cell_id: Int, slots: List<Remapping> }
pub Origin is Json { is_saved = true }

pub fn remappings(steps: [Step], plan: Plan) -> List<Remapping> {
  proved require plan.steps.size == steps.size and every i in 0..steps.size {
    if steps[i].slot() is some(from) {
      plan.steps[i].slot() is some(to)
        and to.kind == from.kind
        and to.number == (plan.reused.get(from)?.number else plan.assigned.get(from))
        and plan.added.has(to) == plan.assigned.has(from)
    }
  }

  claim are_remappings(result, steps, plan)

  used_slots(steps).map(slot => Remapping {
    kind: slot.kind,
    from: slot.number,
    to: plan.reused.get(slot)?.number else plan.assigned[slot],
    is_new: plan.assigned.has(slot),
    reused_by: plan.reused.get(slot)?.by,
  })
}

pub fn save(edit tx: Tx, copy_id: Int, origin: Origin) {
  tx.execute("""
    insert into {access.origins()} (routine_id, origin) values ({copy_id}, {AsText(origin)})
    """)
}

// Returns none unless the routine is a copy.
pub fn find(edit tx: Tx, id: Int) -> Origin? {
  stored = tx.one<AsText<Origin>>("select origin from {access.origins()} where routine_id = {id}")
  var origin = (try stored).value

  // Older copies didn't record why they reused a slot, and could only match.
  for edit line in origin.slots {
    if not line.is_new and line.reused_by is none { line.reused_by = :match }
  }

  origin
}

// There's one line for each slot that the original's steps use. It has the number that the copy's
// steps have in its place, and is new only if the copy fills that slot. Otherwise it says why not.
pub spec fn are_remappings(lines: [Remapping], original: [Step], plan: Plan) -> Bool {
  plan.steps.size == original.size
    and every i in 0..original.size {
      if original[i].slot() is some(from) {
        plan.steps[i].slot() is some(to) and lines.has(Remapping {
          kind: from.kind,
          from: from.number,
          to: to.number,
          is_new: plan.added.has(to),
          reused_by: plan.reused.get(from)?.by,
        })
      }
    }
    and every i, line in lines {
      original.any(step => step.slot() == Slot { kind: line.kind, number: line.from })
        and every earlier in lines[..i] { earlier.kind != line.kind or earlier.from != line.from }
    }
}
