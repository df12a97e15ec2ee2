// The routes for a cell's slots, and the statements that read and fill them.
import error
import json { AsText, Json }
import sql { Row }
import server/db { Page, Tx }
import server/http { Created }
import server/owned
import server/verbs { Verbs }
import ./access { Employee, Login }
import ./cells
import ./names
import ./slots { Definition, Kind, Layout, Number, Slot }

pub fn add_routes(edit router: http.Router<Login>) {
  router.change("POST /cells/:cell_id/slots", define_slot)
  router.query("GET /cells/:cell_id/slots", list_slots)
  router.change("DELETE /cells/:cell_id/slots/:kind/:number", free_slot)
}

// How a slot came to be filled, and the marks that it's stored with.
pub table Added | is_from_copy: Bool | is_separate: Bool {
  by_hand       | false              | false
  by_copy       | true               | false
  as_separate   | true               | true
}

pub data Addition { slot: Slot, definition: Definition, added: Added }

data NewRow is Row {
  cell_id: Int,
  kind: Kind,
  number: Number,
  name_key: Text,
  definition: AsText<Definition>,
  is_from_copy: Bool,
  is_separate: Bool,
}

// Only ever inserts, so if a slot is occupied, the primary key fails the whole transaction.
pub fn fill(edit tx: Tx, cell_id: Int, additions: [Addition]) {
  rows = additions.map(new => NewRow {
    cell_id,
    kind: new.slot.kind,
    number: new.slot.number,
    name_key: names.key(new.definition.name()),
    definition: AsText(new.definition),
    is_from_copy: new.added.is_from_copy,
    is_separate: new.added.is_separate,
  })

  _ = tx.insert_all(access.slots(), rows)
}

pub fn is_slot(cell_id: Int, slot: Slot) -> sql.Fragment<Slot> {
  "cell_id = {cell_id} and kind = {slot.kind} and number = {slot.number}"
}

// A slot as a list or a review shows it.
pub data OccupiedSlot is Json, Row {
  kind: Kind,
  number: Number,
  definition: AsText<Definition>,
  confirmed_by: Int?,
  confirmed_at: Moment?,
  is_waiting: Bool,
}

// Any position waits until it's confirmed, and so does a tool or a signal that a copy added.
const is_waiting: Sql = "(confirmed_at is null and (kind = 'position' or is_from_copy))"

fn in_cell(cell_id: Int) -> sql.Rows<OccupiedSlot> {
  "select *, {is_waiting} as is_waiting from {access.slots()} where cell_id = {cell_id}"
}

// The slots that are occupied and aren't waiting, from the lowest of each kind in `wanted` to the
// highest. It asks for ranges, since Postgres may search a whole list for each of the cell's slots.
pub fn ready(edit tx: Tx, cell_id: Int, wanted: [Slot]) -> Set<Slot> {
  var in_range: sql.Fragment<SlotRange> = "false"
  for kind in Kind.all {
    numbers = wanted.filter(slot => slot.kind == kind).map(slot => slot.number)
    (some(lowest), some(highest)) = (numbers.min(), numbers.max()) else continue
    in_range = "({in_range} or (kind = {kind} and number between {lowest} and {highest}))"
  }

  Set.of(tx.all<Slot>("""
    select kind, number from {in_cell(cell_id)} where not is_waiting and {in_range}
    """))
}

// Only names that query's fragments, so that `stet test` can try them.
type SlotRange {}

pub fn find(edit tx: Tx, cell_id: Int, slot: Slot) -> OccupiedSlot? {
  tx.one<OccupiedSlot>("""
    select * from {in_cell(cell_id)} where kind = {slot.kind} and number = {slot.number}
    """)
}

pub fn occupied(edit tx: Tx, cell_id: Int) -> Set<Slot> {
  Set.of(tx.all<Slot>("select kind, number from {access.slots()} where cell_id = {cell_id}"))
}

pub fn used_by(edit tx: Tx, routine_id: Int) -> List<OccupiedSlot> {
  tx.all<OccupiedSlot>("""
    select slot.*, {is_waiting} as is_waiting
    from {access.slots()} join {access.uses()} using (cell_id, kind, number)
    where routine_id = {routine_id} order by kind, number
    """)
}

// What a plan needs to know of a slot.
data LayoutRow is Row { slot: Slot, definition: AsText<Definition>, is_separate: Bool }

pub fn layout(edit tx: Tx, cell_id: Int) -> Layout {
  rows = tx.all<LayoutRow>("select * from {access.slots()} where cell_id = {cell_id}")
  layout_of(edit tx, cell_id, rows)
}

// Leaves out the slots that the routine doesn't use, so it can't tell which are free.
pub fn layout_used_by(edit tx: Tx, cell_id: Int, routine_id: Int) -> Layout {
  rows = tx.all<LayoutRow>("""
    select slot.* from {access.slots()} join {access.uses()} using (cell_id, kind, number)
    where routine_id = {routine_id} order by kind, number
    """)
  layout_of(edit tx, cell_id, rows)
}

fn layout_of(edit tx: Tx, cell_id: Int, rows: [LayoutRow]) -> Layout {
  // The table's checks keep to Layout's rules, but a proof can't see them, so they're tested here.
  // allow(slow-guard): it's one more pass over rows that were just read and parsed.
  Layout {
    capacity: cells.find(edit tx, cell_id).capacity,
    definitions: Map.of(rows, row => (row.slot, row.definition.value)),
    separate: Set.of(rows.filter(row => row.is_separate).map(row => row.slot.number)),
  }
}

data NewSlot is Json { number: Number, definition: Definition }
  where names.is_visible(definition.name()), "a name can't have a character that can't be seen"

fn define_slot(_: Employee, edit tx: Tx, cell_id: Int, new: NewSlot) -> Created<Slot> {
  slot = Slot { kind: new.definition.kind(), number: new.number }
  capacity = cells.find(edit tx, cell_id).capacity.of(slot.kind)
  if slot.number > capacity {
    fail error.conflict("the cell only has {capacity} {slot.kind} slots", code: "beyond_capacity")
  }

  if find(edit tx, cell_id, slot) is not none {
    fail error.conflict("{slot.kind} {slot.number} is occupied", code: "slot_occupied")
  }

  // A copy finds a signal by its name and direction, so a new one can't share them.
  namesake = tx.one<Int>("""
    select number from {access.slots()}
    where cell_id = {cell_id} and kind = {slot.kind} and kind in ('input', 'output')
      and name_key = {names.key(new.definition.name())}
    order by tiebreak limit 1
    """)
  if namesake is some(number) {
    fail error.conflict("{slot.kind} {number} has that name", code: "name_taken")
  }

  fill(edit tx, cell_id, [Addition { slot, definition: new.definition, added: :by_hand }])
  Created(slot)
}

data Filter is http.Query { kind: Kind? = none }

fn list_slots(
  _: Employee,
  edit tx: Tx,
  cell_id: Int,
  filter: Filter,
  paging: owned.Wanted<500>,
) -> Page<OccupiedSlot> {
  _ = cells.find(edit tx, cell_id)
  var rows = in_cell(cell_id)
  if filter.kind is some(kind) { rows = rows.where("kind = {kind}") }
  tx.page<OccupiedSlot>(rows, "kind, number", paging.page())
}

fn free_slot(_: Employee, edit tx: Tx, cell_id: Int, kind: Kind, number: Number) {
  slot = Slot { kind, number }
  user = tx.one<Int>("""
    select routine_id from {access.uses()} where {is_slot(cell_id, slot)}
    order by routine_id limit 1
    """)
  if user is some(routine_id) {
    fail error.conflict("routine {routine_id} uses that slot", code: "slot_in_use")
  }

  tx.must_change("delete from {access.slots()} where {is_slot(cell_id, slot)}")
}
