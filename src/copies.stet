// The route that copies a routine into another cell. It's one transaction, so a copy that's refused
// at any point leaves nothing behind.
import json { Json }
import server/db { Db, Tx }
import server/http { Created }
import server/verbs { Verbs }
import ./access { Employee, Login }
import ./cell_slots { Addition }
import ./drafts { Draft, NewCopy }
import ./links
import ./origins { Origin }
import ./remap { Choice }
import ./routines { Summary }
import ./slots { Slot }

// Comparing the costliest names in the largest cell takes 3 to 7 s. This allows for a slow machine.
pub const max_planning_time = 20s

// A preview has the same ones. The body has room for a choice for every position.
pub const limits = http.Options { cpu: max_planning_time, max_body: 2_000_000 }

pub fn add_routes(edit router: http.Router<Login>) {
  router.with(limits, group => group.change("POST /routines/:id/copies", copy_routine))
}

data Copied is Json { routine: Summary, origin: Origin }

fn copy_routine(caller: Employee, edit tx: Tx, id: Int, new: NewCopy) -> Created<Copied> {
  claim before drafts.prepare(_, routine_id, request) { routine_id == id and request == new }
  claim drafts.prepare.calls.size <= 1

  // What's saved is what was planned, so the plan's claims hold of it.
  claim before cell_slots.fill(_, cell_id, filled) {
    cell_id == new.cell_id and last drafts.prepare returned made and filled == additions(made)
  }

  claim before routines.insert(_, _, cell_id, _, steps) {
    cell_id == new.cell_id and last drafts.prepare returned made and made.plan.steps == steps
  }

  // The draft's origin is kept for the copy's review.
  claim before origins.save(_, copy_id, origin) {
    last drafts.prepare returned made
      and origin == made.origin
      and any routines.insert(_, _, _, _, _) returned copied { copy_id == copied.id.value }
  }

  claim before links.save(_, saved) {
    last drafts.prepare returned made and any routines.insert(_, _, _, _, _) returned copied {
      saved == links.made_by(made.origin, made.choices, new.cell_id, copied.id.value)
    }
  }

  // A success has saved all four parts, and replies with what it saved.
  claim if succeeds {
    cell_slots.fill returned _
      and routines.insert(_, _, _, _, _) returned result.value.routine
      and origins.save(_, _, result.value.origin) returned _
      and links.save returned _
  }

  claim never uses Db.write except [cell_slots.fill, routines.insert, origins.save, links.save]

  draft = drafts.prepare(edit tx, id, new)
  cell_slots.fill(edit tx, new.cell_id, additions(draft))
  routine = routines.insert(edit tx, caller, new.cell_id, draft.name, draft.plan.steps)
  origins.save(edit tx, routine.id.value, draft.origin)
  links.save(edit tx, links.made_by(draft.origin, draft.choices, new.cell_id, routine.id.value))
  Created(Copied { routine, origin: draft.origin })
}

// The plan's new slots, each marked as a copy's. Just those that are to be kept separate are marked
// as that too.
fn additions(draft: Draft) -> List<Addition> {
  claim result.size == draft.plan.added.size
  claim every new: Addition {
    result.has(new)
      == (draft.plan.added.get(new.slot) == new.definition
        and new.added.is_from_copy
        and new.added.is_separate == separate_in_target(draft).has(new.slot))
  }

  marked = separate_in_target(draft)
  draft.plan.added.map((slot, definition) => Addition {
    slot,
    definition,
    added: if marked.has(slot) { :as_separate } else { :by_copy },
  })
}

// The target's slots for the positions that are to be kept separate.
fn separate_in_target(draft: Draft) -> Set<Slot> {
  claim every slot: Slot {
    result.has(slot) == any line in draft.origin.slots {
      line.kind == :position
        and draft.choices.get(line.from) == Choice.separate
        and slot == Slot { kind: :position, number: line.to }
    }
  }

  lines = draft.origin.slots.filter(
    line => line.kind == :position and draft.choices.get(line.from) == Choice.separate
  )
  Set.of(lines.map(line => Slot { kind: :position, number: line.to }))
}
