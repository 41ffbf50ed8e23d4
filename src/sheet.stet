// A document's text at one revision. Each character remembers which revision typed it, and a
// deleted one stays in its place, hidden. So an undo finds exactly the characters that its edit
// touched, whatever has happened around them since.
import server/store
import ./changes { Change, Count, Part }
import ./terms { Refusal, Revision }

pub const max_length = 1_000_000

// Beyond this many deleted characters, the oldest are forgotten until `max_length` are left. So
// even deleting the longest text can be undone. Saved revisions replay by these numbers.
const max_hidden = 1_500_000

data Cell { char: Char, typed_in: Revision, deleted_in: Revision? = none }

fn Cell.is_shown(self) -> Bool { @deleted_in is none }

pub type Sheet {
  cells: List<Cell> = [],
  pub readonly length: Size = 0,  // How many cells are shown.
  pub readonly revision: Revision = 0,
  forgotten_through: Revision = 0,  // What was deleted up to this revision is gone.
}

pub Sheet is store.Row

pub fn Sheet.new() -> Sheet { Sheet {} }

pub fn Sheet.text(self) -> Text {
  var text = ""
  for cell in @cells {
    if cell.is_shown() { text.push_char(cell.char) }
  }

  text
}

pub fn Sheet.can_undo(self, revision: Revision) -> Bool { revision > @forgotten_through }

fn Sheet.next_revision(self) -> Revision { Revision.of(Int(@revision) + 1) else fail Refusal.full }

// Returns the revision after this one, which has these cells.
fn Sheet.followed_by(self, take cells: List<Cell>) -> Sheet {
  length = cells.count(cell => cell.is_shown())
  if length > max_length { fail Refusal.too_long }
  Sheet { cells, length, revision: @next_revision(), forgotten_through: @forgotten_through }
}

// Forgets whole deletions, oldest first, until at most `kept` characters are hidden.
fn Sheet.forget_deletions(edit self, kept: Size) {
  var deletions = @cells.filter_map(cell => cell.deleted_in)
  deletions.sort_by_int(revision => -Int(revision))
  last = deletions.get(kept) else return
  @cells.retain(cell => not (cell.deleted_in is some(revision) and revision <= last))
  @forgotten_through = last
}

// Returns the next revision, which has this change.
pub fn Sheet.edited(self, change: [Part]) -> Sheet {
  revision = @next_revision()
  var cells = List<Cell>(), at = 0
  cells.reserve(
    @cells.size + change.sum(part => if part is :insert(typed) { typed.size } else { 0 })
  )
  for part in change { at += apply_part(edit cells, part, @cells[at..], revision) }

  cells.extend(@cells[at..])
  var next = @followed_by(cells)
  if next.cells.size - next.length > max_hidden { next.forget_deletions(max_length) }
  next
}

// Adds to `out` what a part makes of the first cells of `rest`, and returns how many of them it
// read.
fn apply_part(edit out: List<Cell>, part: Part, rest: [Cell], revision: Revision) -> Size {
  match part {
    :insert(typed) => {
      out.append(typed.map(char => Cell { char, typed_in: revision }))
      0
    }
    :keep(count) => {
      end = span(rest, count)
      out.extend(rest[..end])
      end
    }
    :delete(count) => {
      end = span(rest, count)
      out.append(rest[..end].map(cell => Cell {
        ..cell,
        deleted_in: cell.deleted_in else revision,
      }))

      end
    }
  }
}

// Returns how many cells it takes to show `count` characters.
fn span(cells: [Cell], count: Count) -> Size {
  var shown = 0
  for at, cell in cells {
    if cell.is_shown() { shown += 1 }
    if shown == count { return at + 1 }
  }

  fail Refusal.out_of_range
}

// Returns the next revision, in which the edit `undone` is taken back, and the change that gets
// there. What that edit typed goes for good, so that nobody else's undo can bring it back.
pub fn Sheet.without(self, undone: Revision) -> (Sheet, Change) {
  require @can_undo(undone)

  var cells = List<Cell>(), change = Change(), kept = 0
  cells.reserve(@cells.size)
  for cell in @cells {
    if cell.typed_in == undone {
      if cell.is_shown() { add_after(edit change, edit kept, :delete(1)) }
    } else if cell.deleted_in == undone {
      cells.push(Cell { ..cell, deleted_in: none })
      add_after(edit change, edit kept, :insert([cell.char]))
    } else {
      cells.push(cell)
      if cell.is_shown() { kept += 1 }
    }
  }

  (@followed_by(cells), change)
}

// Adds a part to a change, after the characters that have been kept since its last one.
fn add_after(edit change: Change, edit kept: Int, take part: Part) {
  if kept > 0 { changes.add(edit change, :keep(kept)) }
  kept = 0
  changes.add(edit change, part)
}
