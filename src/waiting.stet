// What holds up a routine's release: the slots that it uses, and that are waiting to be confirmed.
import json { Json }
import server/db { Tx }
import ./cell_slots
import ./slots { Number, Slot }
import ./steps { Step, are_in_order, first_use, moves_to, used_slots }

// A position needs teaching, and a tool or a signal needs confirming.
pub data Needs { teaching: List<Number>, confirming: List<Slot> }

pub Needs is Json {
  teaching as "needs_teaching"
  confirming as "needs_confirming"
}

// The steps may be a preview's. A slot that its copy would add isn't ready, so it's listed too.
pub fn needs(edit tx: Tx, cell_id: Int, steps: [Step]) -> Needs {
  // It asks that cell about these steps' slots, and only fails if that read does.
  claim before cell_slots.ready(_, cell, asked) { cell == cell_id and asked == used_slots(steps) }
  claim succeeds or cell_slots.ready failed

  // It lists just the slots that the steps use, and that weren't found ready.
  claim if succeeds {
    last cell_slots.ready returned found and every number: Number {
      result.teaching.has(number)
        == (moves_to(steps, number) and not found.has(Slot { kind: :position, number }))
    }
  }

  claim if succeeds {
    last cell_slots.ready returned found and every slot: Slot {
      result.confirming.has(slot)
        == (slot.kind != :position
          and steps.any(step => step.slot() == slot)
          and not found.has(slot))
    }
  }

  // Each is listed once, in the order of first use.
  claim if succeeds { are_in_order(result.teaching, steps) }
  claim if succeeds {
    every i in 0..result.confirming.size {
      every j in 0..i {
        first_use(steps, result.confirming[j]) < first_use(steps, result.confirming[i])
      }
    }
  }

  used = used_slots(steps)
  ready = cell_slots.ready(edit tx, cell_id, used)
  waiting = used.filter(slot => not ready.has(slot))
  Needs {
    teaching: waiting.filter(slot => slot.kind == :position).map(slot => slot.number),
    confirming: waiting.filter(slot => slot.kind != :position),
  }
}
