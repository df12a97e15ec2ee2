// Where earlier copies put each position. The database ends a link, when either slot is freed, its
// source is taught, or the copy that chose it is deleted.
import sql { Row }
import server/db { Tx }
import ./access
import ./origins { Origin }
import ./remap { Choice }
import ./slots { Number }

pub data Link is Row {
  source_cell_id: Int,
  source_number: Number,
  target_cell_id: Int,
  target_number: Number,
  chosen_by: Int?,  // The copy whose `reuse` set it.
}

// The links that a copy sets. One that it followed is already as it should be, and a position that
// it keeps separate gets none.
pub fn made_by(
  origin: Origin,
  choices: Map<Number, Choice>,
  target_id: Int,
  copy_id: Int,
) -> List<Link> {
  claim every link: Link {
    result.has(link)
      == (link.source_cell_id == origin.cell_id
        and link.target_cell_id == target_id
        and choices.get(link.source_number) != Choice.separate
        and any line in origin.slots {
          line.kind == :position
            and line.from == link.source_number
            and line.to == link.target_number
            and line.reused_by != :link
            and link.chosen_by == if line.reused_by == :choice { some(copy_id) } else { none }
        })
  }

  origin.slots
    .filter(line => {
      line.kind == :position
        and line.reused_by != :link
        and choices.get(line.from) != Choice.separate
    })
    .map(line => Link {
      source_cell_id: origin.cell_id,
      source_number: line.from,
      target_cell_id: target_id,
      target_number: line.to,
      chosen_by: if line.reused_by == :choice { copy_id } else { none },
    })
}

// The target's number for each of the source's positions that's linked to it.
pub fn between(edit tx: Tx, source_id: Int, target_id: Int) -> Map<Number, Number> {
  found = tx.all<Link>("""
    select * from {access.links()}
    where source_cell_id = {source_id} and target_cell_id = {target_id}
    """)
  Map.of(found, link => (link.source_number, link.target_number))
}

// Each replaces any link that its position had to that cell.
pub fn save(edit tx: Tx, links: [Link]) {
  _ = tx.insert_all(access.links(), links, on_conflict: """
    (source_cell_id, source_number, target_cell_id)
    do update set target_number = excluded.target_number, chosen_by = excluded.chosen_by
    """)
}
