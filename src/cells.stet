// The routes for cells. A cell is one robot and its equipment.
import error
import json { Json }
import sql { Row }
import server/db { Tx }
import server/http { Created }
import server/row_ids { Id }
import server/verbs { Verbs }
import ./access { Cells, Supervisor }
import ./names { Name }
import ./slots { Capacity }

pub fn add_routes(edit router: http.Router<Text>) { router.change("POST /cells", add_cell) }

pub data Cell is Json, Row { id: Id<Cells>, name: Text, capacity: Capacity }

data NewCell is Json { name: Name, capacity: Capacity }

fn add_cell(_: Supervisor, edit tx: Tx, new: NewCell) -> Created<Cell> {
  Capacity { positions, tools, inputs, outputs } = new.capacity
  Created(
    tx.execute_one<Cell>("""
      insert into {access.cells()} (name, name_key, positions, tools, inputs, outputs)
      values ({new.name}, {names.key(new.name)}, {positions}, {tools}, {inputs}, {outputs})
      on conflict (name_key) do nothing returning *
      """)
      else fail error.conflict("another cell has that name", code: "name_taken")
  )
}
