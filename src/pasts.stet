// A group of cells, which have had the same happen to them one after another, share one past. So a
// long passage costs little more to undo than to type. They stay alike for as long as they're
// hidden, and so come back together.
import ./cells { Cell }

// The first cell of the current group, before and after it was rewritten.
pub type PastCache { pub readonly first: (Cell, Cell)? = none }

pub fn PastCache.new() -> PastCache { PastCache {} }

// Only calls `rewrite` for a cell that starts a group.
pub fn PastCache.rewritten(edit self, cell: Cell, rewrite: fn() -> Cell) -> Cell {
  if @first is some((was, now)) and are_alike(cell, was) { return Cell { ..now, char: cell.char } }
  next = rewrite()
  @first = (cell, next)
  next
}

fn are_alike(cell: Cell, other: Cell) -> Bool {
  cell.typed_in == other.typed_in
    and cell.deleted_in == other.deleted_in
    and cell.past == other.past
}

// Cells that have been read from the disk each have a past of their own.
pub fn sharing_pasts(cells: [Cell]) -> List<Cell> {
  claim result == cells

  var out = List<Cell>(), cache = PastCache.new()
  out.reserve(cells.size)
  for at, cell in cells {
    invariant out == cells[..at] and if cache.first is some((was, now)) { was == now } else { true }

    out.push(if cell.past is none { cell } else { cache.rewritten(cell, () => cell) })
  }

  out
}
