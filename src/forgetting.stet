// Hidden cells and old deletions can't be kept forever. This drops those that no undo or redo will
// need, and sheet.stet chooses when.
import ./cells { Cell, Deletion, Past, all_as_of, letters_of }
import ./runs { Runs }
import ./stories { remembered, stories_of }
import ./terms { Revision }

// No step that began up to `steps` can be undone, and no undo up to `undos` can be redone.
pub data Horizon { steps: Revision, undos: Revision }

// Whether a cell can never be shown again. One that's deleted stays as long as its deletion does,
// since the rest of that is found by counting.
fn Horizon.drops(self, cell: Cell) -> Bool {
  if cell.deleted_by() is some(step) { return step <= @steps }
  cell.undone_in() is some(undo) and undo <= @undos
}

// Whether a deletion has been undone for good.
fn Horizon.cancels(self, deletion: Deletion) -> Bool {
  deletion is :undone(undo) and undo <= @undos
}

pub fn Horizon.changes(self, cell: Cell) -> Bool {
  @drops(cell) or (cell.past is some(past) and past.deletions.any(it => @cancels(it)))
}

pub fn Horizon.left_of(self, cells: [Cell]) -> List<Cell> {
  claim every revision: Revision {
    if all_as_of(cells, revision) {
      all_as_of(result, revision) and letters_of(result) == letters_of(cells)
    }
  }

  claim remembered(stories_of(result), self) == remembered(stories_of(cells), self)

  var left = List<Cell>(), runs = Runs.new()
  left.reserve(cells.size)
  for cell in cells {
    if not @drops(cell) {
      left.push(if @changes(cell) { runs.rewritten(cell, () => @trimmed(cell)) } else { cell })
    }
  }

  left
}

fn Horizon.trimmed(self, cell: Cell) -> Cell {
  var past = cell.past?.value else return cell
  past.deletions.retain(it => not @cancels(it))
  Cell { ..cell, past: if past == Past {} { none } else { Frozen.of(past) } }
}
