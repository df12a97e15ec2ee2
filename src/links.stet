// Where earlier copies put each position. The database ends a link, when either slot is freed, its
// source is taught, or the copy that chose it is deleted.
import sql { Row }
import server/db { Tx }
import ./access
import ./slots { Number }

pub data Link is Row {
  source_cell_id: Int,
  source_number: Number,
  target_cell_id: Int,
  target_number: Number,
  chosen_by: Int?,  // The copy whose `reuse` set it.
}

// The target's number for each of the source's positions that's linked to it.
pub fn between(edit tx: Tx, source_id: Int, target_id: Int) -> Map<Number, Number> {
  found = tx.all<Link>("""
    select * from {access.links()}
    where source_cell_id = {source_id} and target_cell_id = {target_id}
    """)
  Map.of(found, link => (link.source_number, link.target_number))
}

// Each replaces any link that its position had to that cell.
pub fn save(edit tx: Tx, links: [Link]) {
  _ = tx.insert_all(access.links(), links, on_conflict: """
    (source_cell_id, source_number, target_cell_id)
    do update set target_number = excluded.target_number, chosen_by = excluded.chosen_by
    """)
}
