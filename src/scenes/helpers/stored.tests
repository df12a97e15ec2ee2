// Reaches a scene's database directly, past the server.
import sql
import server/db
import server/test_db

pub fn all_rows() -> List<List<Text?>> {
  test_db.rows("""
    select slot::text from slot union all select routine::text from routine
    union all select slot_use::text from slot_use
    union all select routine_origin::text from routine_origin
    union all select position_link::text from position_link order by 1
    """)
}

// Each is like "1/7→2/3", from cell 1's position 7 to cell 2's position 3.
pub fn stored_links() -> List<Text> {
  test_db.rows("""
    select concat(source_cell_id, '/', source_number, '→', target_cell_id, '/', target_number)
    from position_link
    """)
    .filter_map(row => row[0])
    .sorted()
}

// Sends a statement straight to the database, as a route that forgot a check would. Returns why it
// was refused, or "accepted".
pub fn verdict_on(statement: sql.Statement) -> Text {
  with db.Pool = db.new_pool(), db.Db = test_db.of_scene() {
    db.transaction(tx => tx.execute(statement)) catch e { return e.operator_message() }
  }

  "accepted"
}
