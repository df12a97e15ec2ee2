// The route that copies a routine into another cell. It's one transaction, so a copy that's refused
// at any point leaves nothing behind.
import json { Json }
import server/db { Db, Tx }
import server/http { Created }
import server/verbs { Verbs }
import ./access { Employee, Login }
import ./cell_slots
import ./drafts { NewCopy }
import ./links { Link }
import ./origins { Origin }
import ./routines { Summary }
import ./slots { Number }

// Comparing the costliest names in the largest cell takes 3 to 7 s. This allows for a slow machine.
pub const max_planning_time = 20s

// A preview has the same ones. The body has room for a choice for every position.
pub const limits = http.Options { cpu: max_planning_time, max_body: 2_000_000 }

pub fn add_routes(edit router: http.Router<Login>) {
  router.with(limits, group => group.change("POST /routines/:id/copies", copy_routine))
}

data Copied is Json { routine: Summary, origin: Origin }

fn copy_routine(caller: Employee, edit tx: Tx, id: Int, new: NewCopy) -> Created<Copied> {
  claim before drafts.prepare(_, routine_id, request) { routine_id == id and request == new }
  claim drafts.prepare.calls.size <= 1

  // What's saved is what was planned, so the plan's claims hold of it.
  claim before cell_slots.fill(_, cell_id, definitions, _, _) {
    cell_id == new.cell_id and last drafts.prepare returned made and made.plan.added == definitions
  }

  claim before routines.insert(_, _, cell_id, _, steps) {
    cell_id == new.cell_id and last drafts.prepare returned made and made.plan.steps == steps
  }

  // Each slot that it adds is marked as a copy's, which makes it wait.
  claim before cell_slots.fill(_, _, _, is_from_copy, _) { is_from_copy }

  // Those that were to be kept separate are marked as that too, and no others are.
  claim before cell_slots.fill(_, _, _, _, separate) {
    last drafts.prepare returned made and separate == kept_separate(made.origin, new)
  }

  // The draft's origin is kept for the copy's review.
  claim before origins.save(_, copy_id, origin) {
    last drafts.prepare returned made
      and origin == made.origin
      and any routines.insert(_, _, _, _, _) returned copied { copy_id == copied.id.value }
  }

  claim before links.save(_, saved) {
    last drafts.prepare returned made and any routines.insert(_, _, _, _, _) returned copied {
      saved == new_links(made.origin, new, copied.id.value)
    }
  }

  // A success has saved all four parts, and replies with what it saved.
  claim if succeeds {
    cell_slots.fill returned _
      and routines.insert(_, _, _, _, _) returned result.value.routine
      and origins.save(_, _, result.value.origin) returned _
      and links.save returned _
  }

  claim never uses Db.write except [cell_slots.fill, routines.insert, origins.save, links.save]

  draft = drafts.prepare(edit tx, id, new)
  apart = kept_separate(draft.origin, new)
  cell_slots.fill(edit tx, new.cell_id, draft.plan.added, is_from_copy: true, separate: apart)
  routine = routines.insert(edit tx, caller, new.cell_id, draft.name, draft.plan.steps)
  origins.save(edit tx, routine.id.value, draft.origin)
  links.save(edit tx, new_links(draft.origin, new, routine.id.value))
  Created(Copied { routine, origin: draft.origin })
}

// The target's numbers for the positions in `separate`.
fn kept_separate(origin: Origin, new: NewCopy) -> Set<Number> {
  claim every number: Number {
    result.has(number) == any line in origin.slots {
      line.kind == :position and new.separate.has(line.from) and line.to == number
    }
  }

  separate = Set.of(new.separate)
  lines = origin.slots.filter(line => line.kind == :position and separate.has(line.from))
  Set.of(lines.map(line => line.to))
}

// A link that the copy followed is already as it should be, and a separate position gets none.
fn new_links(origin: Origin, new: NewCopy, copy_id: Int) -> List<Link> {
  claim every link: Link {
    result.has(link)
      == (link.source_cell_id == origin.cell_id
        and link.target_cell_id == new.cell_id
        and not new.separate.has(link.source_number)
        and any line in origin.slots {
          line.kind == :position
            and line.from == link.source_number
            and line.to == link.target_number
            and line.reused_by != :link
            and link.chosen_by == if line.reused_by == :choice { some(copy_id) } else { none }
        })
  }

  separate = Set.of(new.separate)
  origin.slots
    .filter(
      line => line.kind == :position and line.reused_by != :link and not separate.has(line.from)
    )
    .map(line => Link {
      source_cell_id: origin.cell_id,
      source_number: line.from,
      target_cell_id: new.cell_id,
      target_number: line.to,
      chosen_by: if line.reused_by == :choice { copy_id } else { none },
    })
}
