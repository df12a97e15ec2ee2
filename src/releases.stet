// The routes that review a routine, release it and withdraw it.
import error
import json { Json }
import server/db { Db, Tx }
import server/http
import server/verbs { Verbs }
import ./access { Employee, Login, Supervisor }
import ./cell_slots { OccupiedSlot }
import ./origins { Origin }
import ./routines { Summary }
import ./sharing
import ./slots { Number, Slot }
import ./steps { Step, first_use, moves_to, used_positions, used_slots }

pub fn add_routes(edit router: http.Router<Login>) {
  router.with(http.Options { cpu: 1s }, group => group.query("GET /routines/:id/review", review))
  router.change("POST /routines/:id/release", release)
  router.change("DELETE /routines/:id/release", withdraw)
}

// The positions that hold up a release, in the order in which the robot reaches them.
pub fn needs_teaching(steps: [Step], confirmed: Set<Number>) -> List<Number> {
  claim every number: Number {
    result.has(number) == (not confirmed.has(number) and moves_to(steps, number))
  }

  used_positions(steps).filter(number => not confirmed.has(number))
}

// The tools and signals that hold up a release.
pub fn needs_confirming(steps: [Step], waiting: Set<Slot>) -> List<Slot> {
  claim every slot: Slot {
    result.has(slot) == (waiting.has(slot) and steps.any(step => step.slot() == slot))
  }

  // Each is listed once, in the order of first use.
  claim every i in 0..result.size {
    every j in 0..i { first_use(steps, result[j]) < first_use(steps, result[i]) }
  }

  used_slots(steps).filter(slot => waiting.has(slot))
}

pub fn confirmed_positions(edit tx: Tx, cell_id: Int) -> Set<Number> {
  Set.of(tx.all<Number>("""
    select number from {access.slots()}
    where cell_id = {cell_id} and kind = 'position' and confirmed_at is not null
    """))
}

// `slots` has what the routine uses, and `origin` is left out unless it's a copy.
data Review is Json {
  routine: Summary,
  needs_teaching: List<Number>,
  needs_confirming: List<Slot>,
  shared_positions: List<Number>,
  slots: List<OccupiedSlot>,
  origin: Origin?,
}

fn review(_: Employee, edit tx: Tx, id: Int) -> Review {
  // It lists what needs teaching or confirming for this routine's steps, in its own cell.
  claim before routines.find(_, routine_id) { routine_id == id }
  claim before confirmed_positions(_, cell_id) {
    last routines.find returned found and cell_id == found.summary.cell_id
  }

  claim before cell_slots.waiting_equipment(_, cell_id) {
    last routines.find returned found and cell_id == found.summary.cell_id
  }

  claim if succeeds {
    last routines.find returned found
      and last confirmed_positions returned numbers
      and result.needs_teaching == needs_teaching(found.steps.value, numbers)
      and last cell_slots.waiting_equipment returned slots
      and result.needs_confirming == needs_confirming(found.steps.value, slots)
  }

  // It lists this routine's positions that others use.
  claim before sharing.find(_, cell_id, positions, users) {
    last routines.find returned found
      and cell_id == found.summary.cell_id
      and positions == used_positions(found.steps.value)
      and users == :other_than(id)
  }

  claim if succeeds {
    last sharing.find returned uses and result.shared_positions == uses.map(use => use.number)
  }

  routine = routines.find(edit tx, id)
  confirmed = confirmed_positions(edit tx, routine.summary.cell_id)
  waiting = cell_slots.waiting_equipment(edit tx, routine.summary.cell_id)
  positions = used_positions(routine.steps.value)
  shared = sharing.find(edit tx, routine.summary.cell_id, positions, :other_than(id))
  used = cell_slots.used_by(edit tx, id)
  Review {
    routine: routine.summary,
    needs_teaching: needs_teaching(routine.steps.value, confirmed),
    needs_confirming: needs_confirming(routine.steps.value, waiting),
    shared_positions: shared.map(use => use.number),
    slots: used,
    origin: origins.find(edit tx, id),
  }
}

fn release(supervisor: Supervisor, edit tx: Tx, id: Int) -> Summary {
  // The routine that's released is the one that was read. Its own cell has confirmed every
  // position that it moves to, and none of its tools and signals is waiting there.
  claim before routines.find(_, routine_id) { routine_id == id }
  claim before confirmed_positions(_, cell_id) {
    last routines.find returned found and cell_id == found.summary.cell_id
  }

  claim before cell_slots.waiting_equipment(_, cell_id) {
    last routines.find returned found and cell_id == found.summary.cell_id
  }

  claim before mark_released(_, _, routine_id) { routine_id == id and is_found_ready() }

  // Nothing else holds up the release, and it writes nothing else.
  claim not is_found_taught() or cell_slots.waiting_equipment called
  claim not is_found_ready() or mark_released called
  claim never uses Db.write except [mark_released]

  routine = routines.find(edit tx, id)
  if routine.summary.is_released() {
    fail error.conflict("the routine is already released", code: "released")
  }

  cell_id = routine.summary.cell_id
  positions = needs_teaching(routine.steps.value, confirmed_positions(edit tx, cell_id))
  if positions.first() is some(first) {
    fail error.conflict(
      "position {first} is unconfirmed ({positions.size} in all, which the review lists)",
      code: "unconfirmed_positions",
    )
  }

  equipment = needs_confirming(routine.steps.value, cell_slots.waiting_equipment(edit tx, cell_id))
  if equipment.first() is some(Slot { kind, number }) {
    fail error.conflict(
      "{kind} {number} is unconfirmed ({equipment.size} in all, which the review lists)",
      code: "unconfirmed_equipment",
    )
  }

  mark_released(edit tx, supervisor, id)
}

spec fn is_found_ready() -> Bool {
  is_found_taught()
    and last routines.find returned routine
    and last cell_slots.waiting_equipment returned waiting
    and every step in routine.steps.value { step.slot() is not some(slot) or not waiting.has(slot) }
}

spec fn is_found_taught() -> Bool {
  last routines.find returned routine
    and routine.summary.released_at is none
    and last confirmed_positions returned confirmed
    and every step in routine.steps.value { step is not :move(to) or confirmed.has(to.position) }
}

fn mark_released(edit tx: Tx, supervisor: Supervisor, id: Int) -> Summary {
  error.found(tx.execute_one<Summary>("""
    update {access.routines()} set released_by = {supervisor.account_id}, released_at = now()
    where id = {id} returning *
    """))
}

fn withdraw(_: Supervisor, edit tx: Tx, id: Int) {
  tx.must_change(
    "update {access.routines()} set released_by = null, released_at = null where id = {id}"
  )
}
