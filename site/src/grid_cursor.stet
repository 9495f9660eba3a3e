// Where the registrar is in the grid.
import extra/data_table/cells
import ../../share/duty { Duty }
import ../../src/grid { Cell, Column, Grid, Row }

// The cursor keeps ids, so that it stays on the same person and panel when the rows are sorted or
// someone else changes the roster.
pub data Cursor { person_id: Text = "", panel_id: Int = 0 }

// The cell that the cursor is on, with its row and its column.
pub data Spot { at: cells.Cell, row: Row, column: Column, cell: Cell }

pub fn Cursor.new(row: Row, column: Column) -> Cursor {
  Cursor { person_id: row.id, panel_id: column.sitting.id }
}

// If the cursor's row or column isn't showing, the first stands in for it.
pub fn Cursor.spot(self, rows: [Row], columns: [Column]) -> Spot? {
  at = cells.Cell {
    line: rows.find_where(row => row.id == @person_id) else 0,
    column: columns.find_where(column => column.sitting.id == @panel_id) else 0,
  }

  row = try rows.get(at.line)
  Spot { at, row, column: try columns.get(at.column), cell: row.cells[at.column] }
}

// Whether the person or the panel that it was put on has since left the grid.
pub fn Cursor.is_stranded(self, grid: Grid) -> Bool {
  is_listed = grid.rows.any(row => row.id == @person_id)
    and grid.columns.any(column => column.sitting.id == @panel_id)
  not @person_id.is_empty() and not is_listed
}

// Returns where a key such as an arrow takes the cursor, or none for any other key.
pub fn Cursor.after(self, key: KeyEvent, rows: [Row], columns: [Column]) -> Cursor? {
  if key.alt { return none }
  move = try cells.move_for(key.key, is_jump: key.ctrl or key.meta, is_right_to_left: false)
  from = (try @spot(rows, columns)).at
  to = from.after(move, cells.Cell { line: rows.size - 1, column: columns.size - 1 }, page: 10)
  Cursor(rows[to.line], columns[to.column])
}

// The next cell whose person could fill one of its panel's places. It looks down each column in
// turn, and wraps round.
pub fn Cursor.next_candidate(self, rows: [Row], columns: [Column]) -> Cursor? {
  from = (try @spot(rows, columns)).at
  count = rows.size * columns.size
  for step in 1..=count {
    position = (from.column * rows.size + from.line + step) % count
    (row, column) = (rows[position % rows.size], position / rows.size)
    if not open_duties(row.cells[column]).is_empty() { return Cursor(row, columns[column]) }
  }

  none
}

// The places that someone who isn't on this panel could be given.
pub fn open_duties(cell: Cell) -> List<Duty> {
  if cell.standing is :placed(_) { return [] }
  cell.offers.filter(offer => offer.obstacle is none).map(offer => offer.duty)
}

pub fn Cursor.element_id(self) -> HtmlName { "cell-{@person_id}-{@panel_id}" }
