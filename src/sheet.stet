// A document's text at one revision. Each character remembers which revision typed it, and a
// deleted one stays in its place, hidden. So an undo finds exactly the characters that its edit
// touched, whatever has happened around them since.
import server/store
import ./changes { Change, Count, Part }
import ./terms { Refusal, Revision }

data Cell { char: Char, typed_in: Revision, deleted_in: Revision? = none }

fn Cell.is_shown(self) -> Bool { @deleted_in is none }

pub type Sheet { cells: List<Cell> = [], pub readonly revision: Revision = 0 }

pub Sheet is store.Row

pub fn Sheet.new() -> Sheet { Sheet {} }

pub fn Sheet.text(self) -> Text {
  var text = ""
  for cell in @cells {
    if cell.is_shown() { text.push_char(cell.char) }
  }

  text
}

// In characters.
pub fn Sheet.length(self) -> Size { @cells.count(cell => cell.is_shown()) }

fn Sheet.next_revision(self) -> Revision { Revision.of(Int(@revision) + 1) else fail Refusal.full }

// Returns the next revision, which has this change.
pub fn Sheet.edited(self, change: [Part]) -> Sheet {
  revision = @next_revision()
  var cells = List<Cell>(), at = 0
  cells.reserve(
    @cells.size + change.sum(part => if part is :insert(typed) { typed.size } else { 0 })
  )
  for part in change { at += apply_part(edit cells, part, @cells[at..], revision) }

  cells.extend(@cells[at..])
  Sheet { cells, revision }
}

// Adds to `out` what a part makes of the first cells of `rest`, and returns how many of them it
// read.
fn apply_part(edit out: List<Cell>, part: Part, rest: [Cell], revision: Revision) -> Size {
  match part {
    :insert(typed) => {
      out.append(typed.map(char => Cell { char, typed_in: revision }))
      0
    }
    :keep(count) => {
      end = span(rest, count)
      out.extend(rest[..end])
      end
    }
    :delete(count) => {
      end = span(rest, count)
      out.append(rest[..end].map(cell => Cell {
        ..cell,
        deleted_in: cell.deleted_in else revision,
      }))

      end
    }
  }
}

// Returns how many cells it takes to show `count` characters.
fn span(cells: [Cell], count: Count) -> Size {
  var shown = 0
  for at, cell in cells {
    if cell.is_shown() { shown += 1 }
    if shown == count { return at + 1 }
  }

  fail Refusal.out_of_range
}

// Returns the next revision, in which the edit `undone` is taken back, and the change that gets
// there. What that edit typed goes for good, so that nobody else's undo can bring it back.
pub fn Sheet.without(self, undone: Revision) -> (Sheet, Change) {
  revision = @next_revision()
  var cells = List<Cell>(), change = Change(), kept = 0
  cells.reserve(@cells.size)
  for cell in @cells {
    if cell.typed_in == undone {
      if cell.is_shown() { add_after(edit change, edit kept, :delete(1)) }
    } else if cell.deleted_in == undone {
      cells.push(Cell { ..cell, deleted_in: none })
      add_after(edit change, edit kept, :insert([cell.char]))
    } else {
      cells.push(cell)
      if cell.is_shown() { kept += 1 }
    }
  }

  (Sheet { cells, revision }, change)
}

// Adds a part to a change, after the characters that have been kept since its last one.
fn add_after(edit change: Change, edit kept: Int, take part: Part) {
  if kept > 0 { changes.add(edit change, :keep(kept)) }
  kept = 0
  changes.add(edit change, part)
}
