// Which of a routine's positions other routines use too.
import sql { Row }
import server/db { Tx }
import ./access
import ./routines { Routine }
import ./slots { Number, Slot }
import ./steps { Step, first_use, used_slots }

data OtherUse is Row { number: Number, routine_id: Int }

// The lowest id among the cell's other routines that use each position. It may also have positions
// that this one doesn't use, since it asks for a range, as `teaching.check_unreleased` does.
pub fn other_users(edit tx: Tx, routine: Routine) -> Map<Number, Int> {
  numbers = routine.steps.value.filter_map(step => match step {
    :move(to) => some(Int(to.position))
    else => none
  })

  (some(lowest), some(highest)) = (numbers.min(), numbers.max()) else return Map()
  uses = tx.all<OtherUse>("""
    select number, min(routine_id) as routine_id from {access.uses()}
    where cell_id = {routine.summary.cell_id} and kind = 'position'
      and number between {lowest} and {highest} and routine_id <> {routine.summary.id.value}
    group by number
    """)
  Map.of(uses, use => (use.number, use.routine_id))
}

pub fn shared_positions(steps: [Step], others: Map<Number, Int>) -> List<Number> {
  claim every number: Number {
    result.has(number)
      == (others.has(number) and steps.any(step => step is :move(to) and to.position == number))
  }

  // Each is listed once, in the order of first use.
  claim every i in 0..result.size {
    every j in 0..i {
      first_use(steps, Slot { kind: :position, number: result[j] })
        < first_use(steps, Slot { kind: :position, number: result[i] })
    }
  }

  used_slots(steps)
    .filter(slot => slot.kind == :position and others.has(slot.number))
    .map(slot => slot.number)
}
