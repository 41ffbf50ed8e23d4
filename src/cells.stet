// A stretch of text in which each character remembers which step typed it, and one that's taken out
// stays in its place, hidden. So an undo or a redo finds exactly the characters that its step
// touched, whatever has happened around them since.
part proofs/cells

import ./changes { Count, Part, atoms_of }
import ./terms { Revision, max_length }
import ./proofs/atoms { Atom, reach }
import ./proofs/letters { Letter, chars_of, traced, typed_by }

// A step is known by the revision of its first edit, or once it has been redone, by that redo's.
pub data Cell {
  char: Char,
  typed_in: Revision,            // The step that typed it.
  deleted_in: Revision? = none,  // The edit, undo or redo that took it out of the text.
  past: Frozen<Past>? = none,    // Most cells have none, which keeps them small.
}

pub data Past {
  undone_in: Revision? = none,     // The undo that has taken back its typing.
  deletions: List<Deletion> = [],  // Apart from a plain one.
  number: Int? = none,             // Its group's first, among those that `deleted_in` took out.
}

// A step that deleted a character, or the undo that has taken that step back.
pub type Deletion = stands(Revision) | undone(Revision)

// Before there was a redo, this was the `typed_in` of a deleted character whose typing was undone.
const withdrawn: Revision = 0

pub fn Cell.is_shown(self) -> Bool { @deleted_in is none }

pub fn Cell.undone_in(self) -> Revision? {
  if @typed_in == withdrawn { return withdrawn }
  past = @past else return none
  past.undone_in
}

pub fn Cell.number(self) -> Int? {
  past = @past else return none
  past.number
}

// An edit that starts a step sets nothing but `deleted_in`. That's a plain deletion. It hides all
// its cells until it's undone, so their numbers can be found by counting.
pub fn Cell.plain_deletion(self) -> Revision? {
  if @number() is none { @deleted_in } else { none }
}

// Whether it has that deletion, plain or not.
pub fn Cell.has(self, deletion: Deletion) -> Bool {
  (deletion is :stands(step) and @plain_deletion() == step)
    or (@past is some(past) and past.deletions.has(deletion))
}

// The earliest step that has deleted it and stands.
pub fn Cell.deleted_by(self) -> Revision? {
  claim if result is some(step) { @has(:stands(step)) }
  claim every step: Revision {
    if @has(:stands(step)) { result is some(earliest) and earliest <= step }
  }

  var earliest = @plain_deletion()
  past = @past else return earliest
  for deletion in past.deletions {
    if deletion is :stands(step) { earliest = min(step, earliest else step) }
  }

  earliest
}

// A character is there just when the step that typed it stands, and no step that deleted it does.
pub fn Cell.belongs_in_text(self) -> Bool { @undone_in() is none and @deleted_by() is none }

// The cell with its plain deletion listed as that step's.
pub fn Cell.listing(self, step: Revision, number: Int) -> Cell {
  claim result.is_listing(self, step)

  var past = @past?.value else Past {}
  past.deletions.push(:stands(step))
  past.number = number
  Cell { ..self, past: Frozen.of(past) }
}

pub spec fn Cell.is_listing(self, was: Cell, step: Revision) -> Bool {
  earlier = was.past?.value else Past {}
  (@char, @typed_in, @deleted_in) == (was.char, was.typed_in, was.deleted_in)
    and @past is some(past)
    and past.number is not none
    and past.undone_in == earlier.undone_in
    and past.deletions == earlier.deletions + [Deletion.stands(step)]
}

pub fn Cell.shown_again(self) -> Cell {
  past: Frozen<Past>? = if @past is some(past) and not past.deletions.is_empty() {
    Frozen.of(Past { deletions: past.deletions })
  } else {
    none
  }

  Cell { ..self, deleted_in: none, past }
}

// Whether a revision could have this cell: nothing later has touched it, and it's shown just if it
// should be.
pub fn Cell.is_as_of(self, revision: Revision) -> Bool {
  @typed_in <= revision
    and (@deleted_in else 0) <= revision
    and (if @past is some(past) { past.is_as_of(revision) } else { true })
    and @is_shown() == @belongs_in_text()
    and not (@is_shown() and @number() is not none)
}

fn Past.is_as_of(self, revision: Revision) -> Bool {
  (@undone_in else 0) <= revision and @deletions.all(deletion => deletion.revision() <= revision)
}

pub fn Deletion.revision(self) -> Revision {
  match self {
    :stands(revision) | :undone(revision) => revision
  }
}

pub spec fn all_as_of(cells: [Cell], revision: Revision) -> Bool {
  every cell in cells { cell.is_as_of(revision) }
}

// Whether that's later than any revision that has touched the cells.
pub spec fn all_before(cells: [Cell], revision: Revision) -> Bool {
  revision > 0 and all_as_of(cells, revision - 1)
}

// Whether that's the latest revision to have touched them, and all that it typed is shown.
pub spec fn is_just_edited(cells: [Cell], revision: Revision) -> Bool {
  every cell in cells {
    cell.is_as_of(revision) and (cell.typed_in != revision or cell.is_shown())
  }
}

pub spec fn text_of(cells: [Cell]) -> [Char] {
  cells.filter(cell => cell.is_shown()).map(cell => cell.char)
}

// The same, with the step that typed each character.
pub spec fn letters_of(cells: [Cell]) -> [Letter] {
  claim chars_of(result) == text_of(cells)

  cells.filter(cell => cell.is_shown()).map(cell => Letter { char: cell.char, mark: cell.typed_in })
}

// The characters that `revision` didn't type, deleted or not, each with the step that typed it.
pub spec fn typed_by_others(cells: [Cell], revision: Revision) -> [(Char, Revision)] {
  cells.filter(cell => cell.typed_in != revision).map(cell => (cell.char, cell.typed_in))
}

// ## Editing

pub fn edited(cells: [Cell], change: [Part], revision: Revision) -> List<Cell> {
  proved require reach(atoms_of(change)) <= letters_of(cells).size

  // A line can hold far more typing than a request has the memory to make cells for.
  proved require typed_by(atoms_of(change)).size <= max_length
  claim letters_of(result) == traced(atoms_of(change), letters_of(cells), revision)

  // An edit never takes the credit for an earlier character, or gives away the credit for its own.
  claim typed_by_others(result, revision) == typed_by_others(cells, revision)

  // Taking it straight back would leave every cell as it was.
  claim if all_before(cells, revision) {
    before_edit(result, revision) == cells and is_just_edited(result, revision)
  }

  var out = List<Cell>(), at = 0
  for index, part in change {
    invariant if all_before(cells, revision) {
      before_edit(out, revision) == cells[..at] and is_just_edited(out, revision)
    }

    invariant reach(atoms_of(change[index..])) <= letters_of(cells[at..]).size
    invariant letters_of(out) + traced(atoms_of(change[index..]), letters_of(cells[at..]), revision)
      == traced(atoms_of(change), letters_of(cells), revision)
    invariant typed_by_others(out, revision) == typed_by_others(cells[..at], revision)

    spec later_atoms = atoms_of(change[index + 1..])
    prove atoms_of(change[index..]) == part.atoms() + later_atoms
    proof apply_first_part(part, later_atoms, letters_of(cells[at..]), revision)
    at += apply_part(edit out, part, cells[at..], revision)
  }

  proof undo_passes_by(cells[at..], revision)
  out.extend(cells[at..])
  out
}

// Adds to `out` what a part makes of the first cells of `rest`, and returns how many it read.
fn apply_part(edit out: List<Cell>, part: Part, rest: [Cell], revision: Revision) -> Size {
  proved require reach(part.atoms()) <= letters_of(rest).size
  claim result <= rest.size
    and letters_of(rest[result..]) == letters_of(rest)[reach(part.atoms())..]
  claim letters_of(out) == letters_of(old out) + output_of(part, letters_of(rest), revision)
  claim typed_by_others(out, revision)
    == typed_by_others(old out, revision) + typed_by_others(rest[..result], revision)
  claim if all_before(rest, revision) {
    before_edit(out, revision) == before_edit(old out, revision) + rest[..result]
  }

  claim if all_before(rest, revision) and is_just_edited(old out, revision) {
    is_just_edited(out, revision)
  }

  match part {
    :insert(typed) => {
      out.append(typed.map(char => Cell { char, typed_in: revision }))
      0
    }
    :keep(count) => {
      end = span(rest, count)
      proof undo_passes_by(rest[..end], revision)
      proof edit_keeps_dates(rest[..end], revision)
      out.extend(rest[..end])
      end
    }
    :delete(count) => {
      end = span(rest, count)
      proof undo_restores(rest[..end], revision)
      out.append(rest[..end].map(cell => cell.hidden_by(revision)))
      end
    }

    // An edit is made by `protocol.from_wire`, which gives no blanks, and shifting it adds none.
    :blank(_) => panic("a blank got out of a writer's missed revisions, and into an edit")
  }
}

fn Cell.hidden_by(self, revision: Revision) -> Cell {
  Cell { ..self, deleted_in: @deleted_in else revision }
}

// Returns how many cells it takes to show `count` characters.
fn span(cells: [Cell], count: Count) -> Size {
  proved require count <= letters_of(cells).size
  claim result <= cells.size and letters_of(cells[..result]) == letters_of(cells)[..count]
  claim letters_of(cells[result..]) == letters_of(cells)[count..]

  var shown = 0
  for at, cell in cells {
    invariant shown == letters_of(cells[..at]).size and shown < count

    if cell.is_shown() { shown += 1 }
    if shown == count { return at + 1 }
  }

  panic("the change reaches past the end")
}

// The cells as they were before the edit that has just been made to them.
pub spec fn before_edit(cells: [Cell], revision: Revision) -> [Cell] {
  cells.flat_map(cell => cell_before_edit(cell, revision))
}

spec fn cell_before_edit(cell: Cell, revision: Revision) -> [Cell] {
  if cell.typed_in == revision { return [] }
  if cell.deleted_in == revision { [Cell { ..cell, deleted_in: none }] } else { [cell] }
}
