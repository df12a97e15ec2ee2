// The routes for routines. A routine's steps never change, so what's reviewed is what's released.
import error
import format
import json { AsText, Json }
import sql { Row }
import server/db { Page, Tx }
import server/http { Created }
import server/owned
import server/row_ids { Id }
import server/verbs { Verbs }
import ./access { Employee, Login, Routines }
import ./cell_slots
import ./cells
import ./names { NewName }
import ./slots { Slot }
import ./steps { Step, used_slots }

pub fn add_routes(edit router: http.Router<Login>) {
  router.with(http.Options { max_body: 2_000_000 }, group => {
    group.change("POST /cells/:cell_id/routines", add_routine)
  })

  router.query("GET /cells/:cell_id/routines", list_routines)
  router.query("GET /routines/:id", show_routine)
  router.change("DELETE /routines/:id", delete_routine)
}

pub data Summary is Json, Row {
  id: Id<Routines>,
  cell_id: Int,
  name: Text,
  created_by: Int,
  created_at: Moment,
  released_by: Int?,
  released_at: Moment?,
}

pub fn Summary.is_released(self) -> Bool { @released_at is not none }

pub data Routine is Row { summary: Summary, steps: AsText<List<Step>> }

pub fn find(edit tx: Tx, id: Int) -> Routine {
  tx.find<Routine>(access.routines(), id) else fail error.not_found("there's no such routine")
}

fn name_taken() -> error.Error {
  error.conflict("the cell has a routine with that name", code: "name_taken")
}

pub fn check_name_is_free(edit tx: Tx, cell_id: Int, name: Str) {
  namesake = tx.one<Int>("""
    select id from {access.routines()}
    where cell_id = {cell_id} and name_key = {names.key(name)} limit 1
    """)
  if namesake is not none { fail name_taken() }
}

pub data Use is Row { routine_id: Int, cell_id: Int, slot: Slot }

// Also records the slots that the routine uses, which the database's rules go by.
pub fn insert(
  edit tx: Tx,
  caller: Employee,
  cell_id: Int,
  name: Str,
  steps: List<Step>,
) -> Summary {
  // The unique index misses a stored name that has a tiebreak.
  check_name_is_free(edit tx, cell_id, name)
  added = tx.execute_one<Summary>("""
    insert into {access.routines()} (cell_id, name, name_key, steps, created_by)
    values ({cell_id}, {name}, {names.key(name)}, {AsText(steps)}, {caller.account_id})
    on conflict (cell_id, name_key, tiebreak) do nothing returning *
    """)
    else fail name_taken()

  uses = used_slots(steps).map(slot => Use { routine_id: added.id.value, cell_id, slot })
  _ = tx.insert_all(access.uses(), uses)
  added
}

type Steps = List<Step> where 1 <= it.size <= 10_000
data NewRoutine is Json { name: NewName, steps: Steps }

fn add_routine(caller: Employee, edit tx: Tx, cell_id: Int, new: NewRoutine) -> Created<Summary> {
  _ = cells.find(edit tx, cell_id)
  occupied = cell_slots.occupied(edit tx, cell_id)
  for index, step in new.steps {
    if step.slot() is some(slot) and not occupied.has(slot) {
      fail error.conflict(
        "step {index + 1} uses {slot.kind} {slot.number}, which isn't defined",
        code: "slot_undefined",
      )
    }
  }

  Created(insert(edit tx, caller, cell_id, new.name, new.steps))
}

fn list_routines(
  _: Employee,
  edit tx: Tx,
  cell_id: Int,
  paging: owned.Wanted<100>,
) -> Page<Summary> {
  _ = cells.find(edit tx, cell_id)
  tx.page<Summary>(access.routines().where("cell_id = {cell_id}"), "id", paging.page())
}

data RoutineView is Json { summary: format.Flat<Summary>, steps: List<Step> }

fn show_routine(_: Employee, edit tx: Tx, id: Int) -> RoutineView {
  routine = find(edit tx, id)
  RoutineView { summary: format.Flat(routine.summary), steps: routine.steps.value }
}

// Its slots stay defined, since other routines may use them.
fn delete_routine(_: Employee, edit tx: Tx, id: Int) {
  if find(edit tx, id).summary.is_released() {
    fail error.conflict("the routine is released, so withdraw it first", code: "released")
  }

  tx.must_change("delete from {access.routines()} where id = {id}")
}
