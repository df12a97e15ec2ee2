// The route that moves a routine's positions by one offset. It records each new pose as teaching
// does, all in one transaction.
import error
import json { Json }
import server/db { Db, Tx }
import server/http
import server/verbs { Verbs }
import ./access { Employee, Login }
import ./cell_slots
import ./routines
import ./sharing { PositionUse }
import ./slots { Layout, Millimeters, Number, Pose, Slot }
import ./steps { Step, are_in_order, first_move, moves_to, used_positions }
import ./teaching { NewPose }

// The body has room to list every position in `except`.
const limits = http.Options { cpu: 5s, max_body: 2_000_000 }

pub fn add_routes(edit router: http.Router<Login>) {
  router.with(limits, group => group.change("POST /routines/:id/shift", shift_routine))
}

data Shift is Json {
  x: Millimeters,
  y: Millimeters,
  z: Millimeters,
  except: List<Number> = [],
  move_shared: Bool = false,
}
  where x != 0 or y != 0 or z != 0, "x, y and z can't all be zero",
    Set.of(except).size == except.size, "except can't name a position twice"

// Returns none if it would be beyond a pose's limits.
fn Shift.applied_to(self, pose: Pose) -> Pose? {
  Pose {
    ..pose,
    x: try Millimeters.of(pose.x + @x),
    y: try Millimeters.of(pose.y + @y),
    z: try Millimeters.of(pose.z + @z),
  }
}

fn pose_at(cell: Layout, number: Number) -> Pose {
  :position(position) = cell.definitions[Slot { kind: :position, number }]
    else panic("a position's slot holds a position")
  position.pose
}

type Refusal = unused(Number) | out_of_range(Number)

// The new pose of each position that moves, in order of first use.
fn plan(steps: [Step], cell: Layout, shift: Shift) -> List<NewPose> {
  // A position moves just if the routine moves to it and it isn't in `except`.
  claim if succeeds {
    every number: Number {
      result.any(new => new.number == number) == is_moved(steps, shift, number)
    }
  }

  claim if succeeds {
    every i in 0..result.size {
      every j in 0..i {
        first_move(steps, result[j].number) < first_move(steps, result[i].number)
      }
    }
  }

  // Each moves by exactly the offset, and doesn't turn.
  claim if succeeds {
    every new in result {
      held_at(cell, new.number) is some(was)
        and new.pose.x - was.x == shift.x
        and new.pose.y - was.y == shift.y
        and new.pose.z - was.z == shift.z
        and (new.pose.rx, new.pose.ry, new.pose.rz) == (was.rx, was.ry, was.rz)
    }
  }

  // It's refused for one of two reasons, in this order, and names a position that's at fault.
  claim if fails Refusal.unused(number) { shift.except.has(number) and not moves_to(steps, number) }
  claim (fails Refusal.unused(_)) == any number in shift.except { not moves_to(steps, number) }
  claim if fails Refusal.out_of_range(number) {
    is_moved(steps, shift, number) and is_too_far(cell, shift, number) and every other: Number {
      if is_moved(steps, shift, other) and is_too_far(cell, shift, other) {
        first_move(steps, number) <= first_move(steps, other)
      }
    }
  }

  numbers = moved_positions(steps, shift)
  var poses = List<NewPose>()
  for at, number in numbers {
    invariant poses.size == at and every i in 0..at {
      poses[i].number == numbers[i] and not is_too_far(cell, shift, numbers[i])
    }

    pose = shift.applied_to(pose_at(cell, number)) else fail Refusal.out_of_range(number)
    poses.push(NewPose { number, pose })
  }

  poses
}

// Fails if `except` has a position that the routine doesn't move to.
fn moved_positions(steps: [Step], shift: Shift) -> List<Number> {
  claim fails == any number in shift.except { not moves_to(steps, number) }
  claim if succeeds {
    every number: Number { result.has(number) == is_moved(steps, shift, number) }
  }

  claim if succeeds { are_in_order(result, steps) }

  positions = used_positions(steps)
  (used, left) = (Set.of(positions), Set.of(shift.except))
  for number in shift.except {
    if not used.has(number) { fail Refusal.unused(number) }
  }

  positions.filter(number => not left.has(number))
}

data Shifted is Json { shifted: List<Number> }

fn shift_routine(_: Employee, edit tx: Tx, id: Int, shift: Shift) -> Shifted {
  // The plan is for this routine's steps, and the poses that were read in its own cell.
  claim before routines.find(_, routine_id) { routine_id == id }
  claim before cell_slots.layout_used_by(_, cell_id, routine_id) {
    routine_id == id and last routines.find returned found and cell_id == found.summary.cell_id
  }

  claim before plan(steps, layout, asked) {
    asked == shift
      and last routines.find returned found
      and steps == found.steps.value
      and last cell_slots.layout_used_by returned used
      and identical(used, layout)
  }

  // The whole plan is recorded once, in that cell, and the reply lists it.
  claim before teaching.record_poses(_, recorded) {
    last plan returned planned
      and recorded.poses == planned
      and last routines.find returned found
      and recorded.cell_id == found.summary.cell_id
  }

  // No other routine's position moves, unless the request says that it may.
  claim before teaching.record_poses(_, recorded) {
    shift.move_shared
      or (last sharing.find(_, cell_id, positions, users) returned shared
        and cell_id == recorded.cell_id
        and positions == recorded.poses.map(new => new.number)
        and users == :other_than(id)
        and shared.is_empty())
  }

  claim teaching.record_poses.calls.size <= 1
  claim if succeeds {
    any teaching.record_poses(_, recorded) returned _ {
      result.shifted == recorded.poses.map(new => new.number)
    }
  }

  claim never uses Db.write except [teaching.record_poses]

  routine = routines.find(edit tx, id)
  cell_id = routine.summary.cell_id
  cell = cell_slots.layout_used_by(edit tx, cell_id, id)
  poses = plan(routine.steps.value, cell, shift) catch e {
    fail match e {
      :unused(number) => {
        error.conflict("the routine doesn't use position {number}", code: "position_unused")
      }
      :out_of_range(number) => {
        error.conflict("position {number} would be beyond a pose's limits", code: "out_of_range")
      }
    }
  }

  // `released` comes before `position_shared`, since `move_shared` wouldn't lift it.
  unreleased = teaching.check_unreleased(edit tx, cell_id, poses) catch PositionUse(use) {
    fail error.conflict(
      "routine {use.routine_id} is released and uses position {use.number}",
      code: "released",
    )
  }

  shifted = poses.map(new => new.number)
  if not shift.move_shared
      and sharing.find(edit tx, cell_id, shifted, :other_than(id)).first() is some(use) {
    fail error.conflict(
      "routine {use.routine_id} also uses position {use.number}",
      code: "position_shared",
    )
  }

  teaching.record_poses(edit tx, unreleased)
  Shifted { shifted }
}

spec fn is_moved(steps: [Step], shift: Shift, number: Number) -> Bool {
  moves_to(steps, number) and not shift.except.has(number)
}

spec fn held_at(cell: Layout, number: Number) -> Pose? {
  match cell.definitions.get(Slot { kind: :position, number }) {
    some(:position(position)) => position.pose
    else => none
  }
}

spec fn is_too_far(cell: Layout, shift: Shift, number: Number) -> Bool {
  held_at(cell, number) is some(was)
    and not (-1_000_000 <= was.x + shift.x <= 1_000_000
      and -1_000_000 <= was.y + shift.y <= 1_000_000
      and -1_000_000 <= was.z + shift.z <= 1_000_000)
}
