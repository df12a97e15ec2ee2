// The route that moves a routine's positions by one offset. It records each new pose as teaching
// does, all in one transaction.
import error
import json { Json }
import server/db { Db, Tx }
import server/http
import server/verbs { Verbs }
import ./access { Employee, Login }
import ./cell_slots
import ./routines
import ./slots { Layout, Millimeters, Number, Pose, Slot }
import ./steps { Step, used_slots }
import ./teaching { NewPose, ReleasedUse }

// The body has room to list every position in `except`.
const limits = http.Options { cpu: 5s, max_body: 2_000_000 }

pub fn add_routes(edit router: http.Router<Login>) {
  router.with(limits, group => group.change("POST /routines/:id/shift", shift_routine))
}

data Shift is Json { x: Millimeters, y: Millimeters, z: Millimeters, except: List<Number> = [] }
  where x != 0 or y != 0 or z != 0, "x, y and z can't all be zero",
    Set.of(except).size == except.size, "except can't name a position twice"

// Returns none if it would be beyond a pose's limits.
fn Shift.applied_to(self, pose: Pose) -> Pose? {
  Pose {
    ..pose,
    x: try Millimeters.of(pose.x + @x),
    y: try Millimeters.of(pose.y + @y),
    z: try Millimeters.of(pose.z + @z),
  }
}

fn pose_at(cell: Layout, number: Number) -> Pose {
  :position(position) = cell.definitions[Slot { kind: :position, number }]
    else panic("a position's slot holds a position")
  position.pose
}

type Refusal = unused(Number) | out_of_range(Number)

// The new pose of each position that moves, in order of first use.
fn plan(steps: [Step], cell: Layout, shift: Shift) -> List<NewPose> {
  used = used_slots(steps)
  (is_used, is_left) = (Set.of(used), Set.of(shift.except))
  for number in shift.except {
    if not is_used.has(Slot { kind: :position, number }) { fail Refusal.unused(number) }
  }

  var poses = List<NewPose>()
  for slot in used {
    if slot.kind != :position or is_left.has(slot.number) { continue }
    pose = shift.applied_to(pose_at(cell, slot.number)) else fail Refusal.out_of_range(slot.number)
    poses.push(NewPose { number: slot.number, pose })
  }

  poses
}

data Shifted is Json { shifted: List<Number> }

fn shift_routine(_: Employee, edit tx: Tx, id: Int, shift: Shift) -> Shifted {
  routine = routines.find(edit tx, id)
  cell_id = routine.summary.cell_id
  cell = cell_slots.layout_used_by(edit tx, cell_id, id)
  poses = plan(routine.steps.value, cell, shift) catch e {
    fail match e {
      :unused(number) => {
        error.conflict("the routine doesn't use position {number}", code: "position_unused")
      }
      :out_of_range(number) => {
        error.conflict("position {number} would be beyond a pose's limits", code: "out_of_range")
      }
    }
  }

  teaching.record_poses(edit tx, cell_id, poses) catch ReleasedUse(used) {
    fail error.conflict(
      "routine {used.routine_id} is released and uses position {used.number}",
      code: "released",
    )
  }

  Shifted { shifted: poses.map(new => new.number) }
}
