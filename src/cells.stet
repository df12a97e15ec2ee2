// The routes for cells. A cell is one robot and its equipment.
import error
import json { Json }
import sql { Row }
import server/db { Page, Tx }
import server/http { Created }
import server/owned
import server/row_ids { Id }
import server/verbs { Verbs }
import ./access { Cells, Employee, Login, Supervisor }
import ./names { NewName }
import ./slots { Capacity }

pub fn add_routes(edit router: http.Router<Login>) {
  router.change("POST /cells", add_cell)
  router.read("GET /cells", list_cells)
  router.query("GET /cells/:id", show_cell)
}

pub data Cell is Json, Row { id: Id<Cells>, name: Text, capacity: Capacity }

pub fn find(edit tx: Tx, id: Int) -> Cell {
  tx.find<Cell>(access.cells(), id) else fail error.not_found("there's no such cell")
}

data NewCell is Json { name: NewName, capacity: Capacity }

fn add_cell(_: Supervisor, edit tx: Tx, new: NewCell) -> Created<Cell> {
  Capacity { positions, tools, inputs, outputs } = new.capacity
  key = names.key(new.name)
  taken = error.conflict("another cell has that name", code: "name_taken")

  // The unique index misses a stored name that has a tiebreak.
  if tx.one<Int>("select id from {access.cells()} where name_key = {key} limit 1") is not none {
    fail taken
  }

  Created(
    tx.execute_one<Cell>("""
      insert into {access.cells()} (name, name_key, positions, tools, inputs, outputs)
      values ({new.name}, {key}, {positions}, {tools}, {inputs}, {outputs})
      on conflict (name_key, tiebreak) do nothing returning *
      """)
      else fail taken
  )
}

fn list_cells(_: Employee, paging: owned.Wanted<100>) -> Page<Cell> {
  db.page<Cell>(access.cells(), "id", paging.page())
}

fn show_cell(_: Employee, edit tx: Tx, id: Int) -> Cell { find(edit tx, id) }
