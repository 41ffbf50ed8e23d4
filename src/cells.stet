// A stretch of text in which each character remembers which revision typed it, and a deleted one
// stays in its place, hidden. So an undo finds exactly the characters that its edit touched,
// whatever has happened around them since.
import ./changes { Change, Count, Part }
import ./terms { Revision }

pub data Cell { char: Char, typed_in: Revision, deleted_in: Revision? = none }

pub fn Cell.is_shown(self) -> Bool { @deleted_in is none }

pub fn Cell.was_touched_in(self, revision: Revision) -> Bool {
  @typed_in == revision or @deleted_in == revision
}

// The change mustn't reach past the cells that are shown.
pub fn edited(cells: [Cell], change: [Part], revision: Revision) -> List<Cell> {
  var out = List<Cell>(), at = 0
  for part in change { at += apply_part(edit out, part, cells[at..], revision) }

  out.extend(cells[at..])
  out
}

// Adds to `out` what a part makes of the first cells of `rest`, and returns how many it read.
fn apply_part(edit out: List<Cell>, part: Part, rest: [Cell], revision: Revision) -> Size {
  match part {
    :insert(typed) => {
      out.append(typed.map(char => Cell { char, typed_in: revision }))
      0
    }
    :keep(count) => {
      end = span(rest, count)
      out.extend(rest[..end])
      end
    }
    :delete(count) => {
      end = span(rest, count)
      out.append(rest[..end].map(cell => Cell {
        ..cell,
        deleted_in: cell.deleted_in else revision,
      }))

      end
    }
  }
}

// Returns how many cells it takes to show `count` characters.
fn span(cells: [Cell], count: Count) -> Size {
  var shown = 0
  for at, cell in cells {
    if cell.is_shown() { shown += 1 }
    if shown == count { return at + 1 }
  }

  panic("the change reaches past the end")
}

// Takes back the edit `undone`, and returns the change that does so too, which starts by keeping
// `before` characters. What that edit typed goes for good, so nobody else's undo can bring it back.
pub fn without(cells: [Cell], undone: Revision, before: Size) -> (List<Cell>, Change) {
  var out = List<Cell>(), change = Change(), kept: Int = before
  for cell in cells {
    if cell.typed_in == undone {
      if cell.is_shown() { add_after(edit change, edit kept, :delete(1)) }
    } else if cell.deleted_in == undone {
      out.push(Cell { ..cell, deleted_in: none })
      add_after(edit change, edit kept, :insert([cell.char]))
    } else {
      out.push(cell)
      if cell.is_shown() { kept += 1 }
    }
  }

  (out, change)
}

// Adds a part to a change, after the characters that have been kept since its last one.
fn add_after(edit change: Change, edit kept: Int, take part: Part) {
  if kept > 0 { changes.add(edit change, :keep(kept)) }
  kept = 0
  changes.add(edit change, part)
}
