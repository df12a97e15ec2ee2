// The routes that record a position's pose as it was taught on the robot, and that confirm a
// position, a tool or a signal.
import error
import json { AsText }
import server/db { Tx }
import server/http
import server/verbs { Verbs }
import ./access { Employee, Login, Supervisor }
import ./cell_slots { is_slot }
import ./remap
import ./slots { Definition, EquipmentKind, Number, Pose, Position, Slot }

pub fn add_routes(edit router: http.Router<Login>) {
  router.change("PUT /cells/:cell_id/slots/position/:number/pose", teach)
  router.change("POST /cells/:cell_id/slots/position/:number/confirmation", confirm)
  router.change("POST /cells/:cell_id/slots/:kind/:number/confirmation", confirm_equipment)
}

fn find_position(edit tx: Tx, cell_id: Int, slot: Slot) -> Position {
  found =
    cell_slots.find(edit tx, cell_id, slot) else fail error.not_found("there's no such position")
  :position(position) = found.definition.value else panic("a position's slot holds a position")
  position
}

// The position is unconfirmed afterward, and the database ends the links from it, even if its pose
// is the same.
fn teach(_: Employee, edit tx: Tx, cell_id: Int, number: Number, pose: Pose) {
  slot = Slot { kind: :position, number }
  taught = Definition.position(Position { ..find_position(edit tx, cell_id, slot), pose })
  released = tx.one<Int>("""
    select id from {access.routines()}
    where released_at is not null
      and id in (select routine_id from {access.uses()} where {is_slot(cell_id, slot)})
    order by id limit 1
    """)
  if released is some(id) {
    fail error.conflict("routine {id} is released and uses that position", code: "released")
  }

  tx.must_change("""
    update {access.slots()}
    set definition = {AsText(taught)}, confirmed_by = null, confirmed_at = null
    where {is_slot(cell_id, slot)}
    """)
}

// The supervisor sends the pose that they checked, so they can't confirm one that was taught since.
fn confirm(supervisor: Supervisor, edit tx: Tx, cell_id: Int, number: Number, checked: Pose) {
  slot = Slot { kind: :position, number }
  if find_position(edit tx, cell_id, slot).pose != checked {
    fail error.conflict("position {number} doesn't have that pose", code: "pose_differs")
  }

  mark_confirmed(edit tx, supervisor, cell_id, slot)
}

// The supervisor sends the definition that they checked, since the slot may have been refilled.
fn confirm_equipment(
  supervisor: Supervisor,
  edit tx: Tx,
  cell_id: Int,
  kind: EquipmentKind,
  number: Number,
  checked: Definition,
) {
  slot = Slot { kind, number }
  found = cell_slots.find(edit tx, cell_id, slot) else fail error.not_found("that slot is free")
  if not remap.is_match(found.definition.value, checked) {
    fail error.conflict("{kind} {number} doesn't have that definition", code: "definition_differs")
  }

  mark_confirmed(edit tx, supervisor, cell_id, slot)
}

fn mark_confirmed(edit tx: Tx, supervisor: Supervisor, cell_id: Int, slot: Slot) {
  tx.must_change("""
    update {access.slots()} set confirmed_by = {supervisor.account_id}, confirmed_at = now()
    where {is_slot(cell_id, slot)}
    """)
}
