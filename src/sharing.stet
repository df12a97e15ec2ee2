// Which routines would be affected by a change to a cell's positions.
import sql { Row }
import server/db { Tx }
import ./access
import ./routines { Use }
import ./slots { Number }

// The routines to look among.
pub type Users = released | other_than(routine_id: Int)

pub data PositionUse is Row { number: Number, routine_id: Int }

// Those of the positions that any of the `users` moves to, in the order given. Each has the lowest
// id among those that do.
pub fn find(edit tx: Tx, cell_id: Int, positions: [Number], users: Users) -> List<PositionUse> {
  claim before read_range(_, cell, asked, among) {
    cell == cell_id and asked == positions and among == users
  }

  claim if succeeds {
    last read_range returned found
      and result.map(use => use.number) == positions.filter(number => found.has(number))
  }

  in_range = read_range(edit tx, cell_id, positions, users)
  positions
    .filter(number => in_range.has(number))
    .map(number => PositionUse { number, routine_id: in_range[number] })
}

// The lowest user of each position from the lowest of these to the highest. It asks for a range,
// since Postgres may search a whole list for each of the cell's uses.
fn read_range(edit tx: Tx, cell_id: Int, positions: [Number], users: Users) -> Map<Number, Int> {
  (some(lowest), some(highest)) = (positions.min(), positions.max()) else return Map()
  theirs: sql.Rows<Use> = match users {
    :released => """
      select * from {access.uses()}
      where routine_id in (select id from {access.routines()} where released_at is not null)
      """
    :other_than(routine_id) => "select * from {access.uses()} where routine_id <> {routine_id}"
  }

  uses = tx.all<PositionUse>("""
    select number, min(routine_id) as routine_id from {theirs}
    where cell_id = {cell_id} and kind = 'position' and number between {lowest} and {highest}
    group by number
    """)
  Map.of(uses, use => (use.number, use.routine_id))
}
