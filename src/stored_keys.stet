// Makes the stored names' keys again, after a change to `names.key`. A migration can't, since
// Postgres folds case in its own way, so it adds a row to stale_keys, and the server does the rest.
import backoff
import sql { Row }
import server/db { Tx }
import ./access
import ./cell_slots { is_slot }
import ./names
import ./slots { Kind, Slot }

// It's one transaction, so a server that starts at the same time waits for it, and a crash leaves
// it all for the next start. Like a migration, it's tried again if the database fails.
pub fn refresh() {
  backoff.retry_any_failure(() => db.transaction(tx => refresh_all(edit tx)))
}

fn refresh_all(edit tx: Tx) {
  reasons = tx.execute_all<Text>("delete from {access.stale_keys()} returning reason")
  if reasons.is_empty() { return }
  for cell in tx.all<Named>("select id, name, name_key from {access.cells()}") {
    refresh_cell(edit tx, cell)
    refresh_routines(edit tx, cell.id)
    for kind in Kind.all { refresh_slots(edit tx, cell.id, kind) }
  }
}

// A slot's `id` is its number.
data Named is Row { id: Int, name: Text, name_key: Text }

// Names that differed may now share a key, and they all stay. So a row that has a new key also gets
// its id as a `tiebreak`.
fn Named.new_key(self) -> Text? {
  key = names.key(@name)
  if key == @name_key { none } else { key }
}

fn refresh_cell(edit tx: Tx, cell: Named) {
  key = cell.new_key() else return
  tx.must_change("update {access.cells()} set name_key = {key}, tiebreak = id where id = {cell.id}")
}

fn refresh_routines(edit tx: Tx, cell_id: Int) {
  stored =
    tx.all<Named>("select id, name, name_key from {access.routines()} where cell_id = {cell_id}")
  for routine in stored {
    key = routine.new_key() else continue
    tx.must_change("""
      update {access.routines()} set name_key = {key}, tiebreak = id where id = {routine.id}
      """)
  }
}

fn refresh_slots(edit tx: Tx, cell_id: Int, kind: Kind) {
  stored = tx.all<Named>("""
    select number as id, definition ->> 'name' as name, name_key from {access.slots()}
    where cell_id = {cell_id} and kind = {kind}
    """)
  for held in stored {
    key = held.new_key() else continue
    tx.must_change("""
      update {access.slots()} set name_key = {key}, tiebreak = number
      where {is_slot(cell_id, Slot { kind, number: held.id })}
      """)
  }
}
