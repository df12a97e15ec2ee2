// The routes that review a routine, release it and withdraw it.
import error
import format
import json { Json }
import server/db { Db, Tx }
import server/http
import server/verbs { Verbs }
import ./access { Employee, Login, Supervisor }
import ./cell_slots { OccupiedSlot }
import ./origins { Origin }
import ./routines { Summary }
import ./sharing
import ./slots { Number, Slot }
import ./steps { used_positions }
import ./waiting { Needs }

pub fn add_routes(edit router: http.Router<Login>) {
  router.with(http.Options { cpu: 1s }, group => group.query("GET /routines/:id/review", review))
  router.change("POST /routines/:id/release", release)
  router.change("DELETE /routines/:id/release", withdraw)
}

// `slots` has what the routine uses, and `origin` is left out unless it's a copy.
data Review is Json {
  routine: Summary,
  needs: format.Flat<Needs>,
  shared_positions: List<Number>,
  slots: List<OccupiedSlot>,
  origin: Origin?,
}

fn review(_: Employee, edit tx: Tx, id: Int) -> Review {
  // It lists what needs teaching or confirming for this routine's steps, in its own cell.
  claim before routines.find(_, routine_id) { routine_id == id }
  claim before waiting.needs(_, cell_id, steps) {
    last routines.find returned found
      and cell_id == found.summary.cell_id
      and steps == found.steps.value
  }

  claim if succeeds {
    last waiting.needs returned listed and result.needs.value == listed
  }

  // It lists this routine's positions that others use.
  claim before sharing.find(_, cell_id, positions, users) {
    last routines.find returned found
      and cell_id == found.summary.cell_id
      and positions == used_positions(found.steps.value)
      and users == :other_than(id)
  }

  claim if succeeds {
    last sharing.find returned uses and result.shared_positions == uses.map(use => use.number)
  }

  routine = routines.find(edit tx, id)
  needs = waiting.needs(edit tx, routine.summary.cell_id, routine.steps.value)
  positions = used_positions(routine.steps.value)
  shared = sharing.find(edit tx, routine.summary.cell_id, positions, :other_than(id))
  used = cell_slots.used_by(edit tx, id)
  Review {
    routine: routine.summary,
    needs: format.Flat(needs),
    shared_positions: shared.map(use => use.number),
    slots: used,
    origin: origins.find(edit tx, id),
  }
}

fn release(supervisor: Supervisor, edit tx: Tx, id: Int) -> Summary {
  // The routine that's released is the one that was read. Every slot that it uses is ready in its
  // own cell.
  claim before routines.find(_, routine_id) { routine_id == id }
  claim before waiting.needs(_, cell_id, steps) {
    last routines.find returned found
      and cell_id == found.summary.cell_id
      and steps == found.steps.value
  }

  claim before mark_released(_, _, routine_id) { routine_id == id and is_found_ready() }
  claim before mark_released(_, _, _) {
    last routines.find returned found
      and last cell_slots.ready returned ready
      and every step in found.steps.value { step.slot() is not some(slot) or ready.has(slot) }
  }

  // Nothing else holds up the release, and it writes nothing else.
  claim not is_found_unreleased() or waiting.needs called
  claim not is_found_ready() or mark_released called
  claim never uses Db.write except [mark_released]

  routine = routines.find(edit tx, id)
  if routine.summary.is_released() {
    fail error.conflict("the routine is already released", code: "released")
  }

  needs = waiting.needs(edit tx, routine.summary.cell_id, routine.steps.value)
  if needs.teaching.first() is some(first) {
    fail error.conflict(
      "position {first} is unconfirmed ({needs.teaching.size} in all, which the review lists)",
      code: "unconfirmed_positions",
    )
  }

  if needs.confirming.first() is some(Slot { kind, number }) {
    fail error.conflict(
      "{kind} {number} is unconfirmed ({needs.confirming.size} in all, which the review lists)",
      code: "unconfirmed_equipment",
    )
  }

  mark_released(edit tx, supervisor, id)
}

spec fn is_found_ready() -> Bool {
  is_found_unreleased()
    and last waiting.needs returned needs
    and needs.teaching.is_empty()
    and needs.confirming.is_empty()
}

spec fn is_found_unreleased() -> Bool {
  last routines.find returned routine and routine.summary.released_at is none
}

fn mark_released(edit tx: Tx, supervisor: Supervisor, id: Int) -> Summary {
  error.found(tx.execute_one<Summary>("""
    update {access.routines()} set released_by = {supervisor.account_id}, released_at = now()
    where id = {id} returning *
    """))
}

fn withdraw(_: Supervisor, edit tx: Tx, id: Int) {
  tx.must_change(
    "update {access.routines()} set released_by = null, released_at = null where id = {id}"
  )
}
