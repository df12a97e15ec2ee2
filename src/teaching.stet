// The routes that record a position's pose as it was taught on the robot, and that confirm a
// position, a tool or a signal.
import error
import json { AsText }
import server/db { Tx }
import server/http
import server/verbs { Verbs }
import ./access { Employee, Login, Supervisor }
import ./cell_slots { is_slot }
import ./remap
import ./sharing { PositionUse }
import ./slots { Definition, EquipmentKind, Number, Pose, Position, Slot }

pub fn add_routes(edit router: http.Router<Login>) {
  router.change("PUT /cells/:cell_id/slots/position/:number/pose", teach)
  router.change("POST /cells/:cell_id/slots/position/:number/confirmation", confirm)
  router.change("POST /cells/:cell_id/slots/:kind/:number/confirmation", confirm_equipment)
}

fn find_position(edit tx: Tx, cell_id: Int, slot: Slot) -> Position {
  found =
    cell_slots.find(edit tx, cell_id, slot) else fail error.not_found("there's no such position")
  :position(position) = found.definition.value else panic("a position's slot holds a position")
  position
}

fn teach(_: Employee, edit tx: Tx, cell_id: Int, number: Number, pose: Pose) {
  _ = find_position(edit tx, cell_id, Slot { kind: :position, number })
  poses = [NewPose { number, pose }]
  unreleased = check_unreleased(edit tx, cell_id, poses) catch PositionUse(use) {
    fail error.conflict(
      "routine {use.routine_id} is released and uses that position",
      code: "released",
    )
  }

  record_poses(edit tx, unreleased)
}

pub data NewPose { number: Number, pose: Pose }

// New poses for positions that no released routine uses.
pub check Unreleased { pub cell_id: Int, pub poses: [NewPose] }

// If released routines use any of the positions, it fails with the first one's PositionUse.
pub fn check_unreleased(edit tx: Tx, cell_id: Int, poses: [NewPose]) -> Unreleased {
  released = sharing.find(edit tx, cell_id, poses.map(new => new.number), :released)
  if released.first() is some(use) { fail use }
  Unreleased { cell_id, poses }
}

// Each position is unconfirmed afterward, and the database ends the links from it, even if its pose
// is the same.
pub fn record_poses(edit tx: Tx, unreleased: Unreleased) {
  Unreleased { cell_id, poses } = unreleased
  if poses.is_empty() { return }
  numbers = poses.map(new => Int(new.number))
  by_number = Map.of(poses, new => ("{new.number}", new.pose))
  tx.must_change("""
    update {access.slots()}
    set definition = jsonb_set(definition, '\{pose}', {AsText(by_number)}::jsonb -> number::text),
      confirmed_by = null, confirmed_at = null
    where cell_id = {cell_id} and kind = 'position' and number = any({numbers})
    """)
}

// The supervisor sends the pose that they checked, so they can't confirm one that was taught since.
fn confirm(supervisor: Supervisor, edit tx: Tx, cell_id: Int, number: Number, checked: Pose) {
  slot = Slot { kind: :position, number }
  if find_position(edit tx, cell_id, slot).pose != checked {
    fail error.conflict("position {number} doesn't have that pose", code: "pose_differs")
  }

  mark_confirmed(edit tx, supervisor, cell_id, slot)
}

// The supervisor sends the definition that they checked, since the slot may have been refilled.
fn confirm_equipment(
  supervisor: Supervisor,
  edit tx: Tx,
  cell_id: Int,
  kind: EquipmentKind,
  number: Number,
  checked: Definition,
) {
  slot = Slot { kind, number }
  found = cell_slots.find(edit tx, cell_id, slot) else fail error.not_found("that slot is free")
  if not remap.is_match(found.definition.value, checked) {
    fail error.conflict("{kind} {number} doesn't have that definition", code: "definition_differs")
  }

  mark_confirmed(edit tx, supervisor, cell_id, slot)
}

fn mark_confirmed(edit tx: Tx, supervisor: Supervisor, cell_id: Int, slot: Slot) {
  tx.must_change("""
    update {access.slots()} set confirmed_by = {supervisor.account_id}, confirmed_at = now()
    where {is_slot(cell_id, slot)}
    """)
}
