// A stretch of text in which each character remembers which revision typed it, and a deleted one
// stays in its place, hidden. So an undo finds exactly the characters that its edit touched,
// whatever has happened around them since.
import ./changes { Change, Count, Part, steps_of }
import ./letters { Letter, apart_from, chars_of, is_within, traced, typed_by }
import ./steps { Step, applied, reach, repeated }
import ./terms { Revision, max_length }

pub data Cell { char: Char, typed_in: Revision, deleted_in: Revision? = none }

// The `typed_in` of a deleted character whose typing has since been undone. It's never shown again,
// and is only kept so that the rest of its deletion can still be found by counting.
const withdrawn: Revision = 0

pub fn Cell.is_shown(self) -> Bool { @deleted_in is none }

pub fn Cell.was_touched_in(self, revision: Revision) -> Bool {
  @typed_in == revision or @deleted_in == revision
}

// Whether a revision could have this cell: nothing later has touched it.
pub fn Cell.is_as_of(self, revision: Revision) -> Bool {
  @typed_in <= revision
    and if @deleted_in is some(deleted_in) {
      deleted_in <= revision
    } else {
      @typed_in != withdrawn
    }
}

pub spec fn all_as_of(cells: [Cell], revision: Revision) -> Bool {
  every cell in cells { cell.is_as_of(revision) }
}

// Whether that's later than any revision that has touched the cells.
pub spec fn all_before(cells: [Cell], revision: Revision) -> Bool {
  revision > 0 and all_as_of(cells, revision - 1)
}

// Whether that's the latest revision to have touched them, and all that it typed is shown.
pub spec fn is_just_edited(cells: [Cell], revision: Revision) -> Bool {
  every cell in cells {
    cell.is_as_of(revision) and (cell.typed_in != revision or cell.is_shown())
  }
}

pub spec fn text_of(cells: [Cell]) -> [Char] {
  cells.filter(cell => cell.is_shown()).map(cell => cell.char)
}

// The same, with the revision that typed each character.
pub spec fn letters_of(cells: [Cell]) -> [Letter] {
  claim chars_of(result) == text_of(cells)

  cells.filter(cell => cell.is_shown()).map(cell => Letter { char: cell.char, mark: cell.typed_in })
}

// The characters that other revisions typed, deleted or not, each with the revision that typed it.
pub spec fn typed_by_others(cells: [Cell], revision: Revision) -> [(Char, Revision)] {
  cells.filter(cell => cell.typed_in != revision).map(cell => (cell.char, cell.typed_in))
}

// The cells apart from what was deleted up to that revision.
pub spec fn remembered(cells: [Cell], forgotten_through: Revision) -> [Cell] {
  cells.filter(cell => not (cell.deleted_in is some(revision) and revision <= forgotten_through))
}

// ## Editing

pub fn edited(cells: [Cell], change: [Part], revision: Revision) -> List<Cell> {
  proved require reach(steps_of(change)) <= letters_of(cells).size

  // A line can hold far more typing than a request has the memory to make cells for.
  proved require typed_by(steps_of(change)).size <= max_length
  claim letters_of(result) == traced(steps_of(change), letters_of(cells), revision)

  // An edit never takes the credit for an earlier character, or gives away the credit for its own.
  claim typed_by_others(result, revision) == typed_by_others(cells, revision)

  // Taking it straight back would leave every cell as it was.
  claim if all_before(cells, revision) {
    after_undo(result, revision) == cells and is_just_edited(result, revision)
  }

  var out = List<Cell>(), at = 0
  for index, part in change {
    invariant if all_before(cells, revision) {
      after_undo(out, revision) == cells[..at] and is_just_edited(out, revision)
    }

    invariant reach(steps_of(change[index..])) <= letters_of(cells[at..]).size
    invariant letters_of(out) + traced(steps_of(change[index..]), letters_of(cells[at..]), revision)
      == traced(steps_of(change), letters_of(cells), revision)
    invariant typed_by_others(out, revision) == typed_by_others(cells[..at], revision)

    spec later_steps = steps_of(change[index + 1..])
    prove steps_of(change[index..]) == part.steps() + later_steps
    proof apply_first_part(part, later_steps, letters_of(cells[at..]), revision)
    at += apply_part(edit out, part, cells[at..], revision)
  }

  proof undo_passes_by(cells[at..], revision)
  out.extend(cells[at..])
  out
}

// What a part leaves of the characters that it reads.
spec fn output_of(part: Part, text: [Letter], mark: Revision) -> [Letter] {
  match part {
    :insert(typed) => typed.map(char => Letter { char, mark })
    :keep(count) => text[..min(count, text.size)]
    :delete(_) => []
  }
}

proof fn apply_first_part(part: Part, later_steps: [Step], text: [Letter], mark: Revision) {
  require reach(part.steps()) <= text.size

  claim traced(part.steps() + later_steps, text, mark)
    == output_of(part, text, mark) + traced(later_steps, text[reach(part.steps())..], mark)

  match part {
    :insert(typed) => letters.trace_inserts(typed, later_steps, text, mark)
    :keep(count) => letters.trace_keeps(count, later_steps, text, mark)
    :delete(count) => letters.trace_deletes(count, later_steps, text, mark)
  }
}

// Adds to `out` what a part makes of the first cells of `rest`, and returns how many it read.
fn apply_part(edit out: List<Cell>, part: Part, rest: [Cell], revision: Revision) -> Size {
  proved require reach(part.steps()) <= letters_of(rest).size
  claim result <= rest.size
    and letters_of(rest[result..]) == letters_of(rest)[reach(part.steps())..]
  claim letters_of(out) == letters_of(old out) + output_of(part, letters_of(rest), revision)
  claim typed_by_others(out, revision)
    == typed_by_others(old out, revision) + typed_by_others(rest[..result], revision)
  claim if all_before(rest, revision) {
    after_undo(out, revision) == after_undo(old out, revision) + rest[..result]
  }

  claim if all_before(rest, revision) and is_just_edited(old out, revision) {
    is_just_edited(out, revision)
  }

  match part {
    :insert(typed) => {
      out.append(typed.map(char => Cell { char, typed_in: revision }))
      0
    }
    :keep(count) => {
      end = span(rest, count)
      proof undo_passes_by(rest[..end], revision)
      out.extend(rest[..end])
      end
    }
    :delete(count) => {
      end = span(rest, count)
      proof undo_restores(rest[..end], revision)
      out.append(rest[..end].map(cell => cell.hidden_by(revision)))
      end
    }
  }
}

fn Cell.hidden_by(self, revision: Revision) -> Cell {
  Cell { ..self, deleted_in: @deleted_in else revision }
}

// Returns how many cells it takes to show `count` characters.
fn span(cells: [Cell], count: Count) -> Size {
  proved require count <= letters_of(cells).size
  claim result <= cells.size and letters_of(cells[..result]) == letters_of(cells)[..count]
  claim letters_of(cells[result..]) == letters_of(cells)[count..]

  var shown = 0
  for at, cell in cells {
    invariant shown == letters_of(cells[..at]).size and shown < count

    if cell.is_shown() { shown += 1 }
    if shown == count { return at + 1 }
  }

  panic("the change reaches past the end")
}

// ## Undoing

// The cells once the edit `undone` is taken back. What it typed goes for good, so that nobody
// else's undo can bring it back.
pub spec fn after_undo(cells: [Cell], undone: Revision) -> [Cell] {
  cells.flat_map(cell => undo_cell(cell, undone))
}

spec fn undo_cell(cell: Cell, undone: Revision) -> [Cell] {
  if cell.typed_in == undone {
    return if cell.is_shown() { [] } else { [Cell { ..cell, typed_in: withdrawn }] }
  }

  if cell.deleted_in != undone { return [cell] }
  if cell.typed_in == withdrawn { [] } else { [Cell { ..cell, deleted_in: none }] }
}

spec fn undo_step(cell: Cell, undone: Revision) -> [Step] {
  if cell.is_shown() {
    return [if cell.typed_in == undone { Step.delete } else { Step.keep }]
  }

  if cell.deleted_in == undone and cell.typed_in != undone and cell.typed_in != withdrawn {
    [Step.insert(cell.char)]
  } else {
    []
  }
}

pub spec fn undo_steps(cells: [Cell], undone: Revision) -> [Step] {
  cells.flat_map(cell => undo_step(cell, undone))
}

pub proof fn undo_steps_undo(cells: [Cell], undone: Revision) {
  claim reach(undo_steps(cells, undone)) == text_of(cells).size
  claim applied(undo_steps(cells, undone), text_of(cells)) == text_of(after_undo(cells, undone))

  if cells.size > 0 {
    undo_steps_undo(cells[1..], undone)
    prove undo_steps(cells, undone) == undo_step(cells[0], undone) + undo_steps(cells[1..], undone)
    prove text_of(cells) == text_of([cells[0]]) + text_of(cells[1..])
    prove after_undo(cells, undone)
      == after_undo([cells[0]], undone) + after_undo(cells[1..], undone)
  }
}

// An undo leaves in the text every letter that another revision typed, in the same order, and none
// that its own edit did.
pub proof fn undo_spares(cells: [Cell], undone: Revision) {
  claim is_within(apart_from(letters_of(cells), [undone]), letters_of(after_undo(cells, undone)))
  claim every letter in letters_of(after_undo(cells, undone)) { letter.mark != undone }

  if cells.size > 0 {
    undo_spares(cells[1..], undone)
    prove letters_of(cells) == letters_of([cells[0]]) + letters_of(cells[1..])
    prove after_undo(cells, undone) == undo_cell(cells[0], undone) + after_undo(cells[1..], undone)
  }
}

pub proof fn undo_passes_by(cells: [Cell], undone: Revision) {
  claim if all_before(cells, undone) or every cell in cells { not cell.was_touched_in(undone) } {
    after_undo(cells, undone) == cells
  }

  if cells.size > 0 { undo_passes_by(cells[1..], undone) }
}

pub proof fn undo_removes(cells: [Cell], undone: Revision) {
  claim if every cell in cells { cell.typed_in == undone and cell.is_shown() } {
    after_undo(cells, undone) == []
  }

  if cells.size > 0 { undo_removes(cells[1..], undone) }
}

proof fn undo_restores(cells: [Cell], undone: Revision) {
  claim if all_before(cells, undone) {
    after_undo(cells.map(cell => cell.hidden_by(undone)), undone) == cells
  }

  if cells.size > 0 { undo_restores(cells[1..], undone) }
}

// Forgetting earlier deletions doesn't get in the way of an undo.
pub proof fn undo_after_forgetting(cells: [Cell], undone: Revision, through: Revision) {
  claim if through < undone {
    after_undo(remembered(cells, through), undone) == remembered(after_undo(cells, undone), through)
  }

  if cells.size > 0 { undo_after_forgetting(cells[1..], undone, through) }
}

pub proof fn undo_keeps_dates(cells: [Cell], undone: Revision, revision: Revision) {
  require all_as_of(cells, revision)

  claim all_as_of(after_undo(cells, undone), revision)

  if cells.size > 0 { undo_keeps_dates(cells[1..], undone, revision) }
}

// Takes back the edit `undone`, and returns the change that does so too, which starts by keeping
// `before` characters.
pub fn without(cells: [Cell], undone: Revision, before: Size) -> (List<Cell>, Change) {
  claim result.0 == after_undo(cells, undone)
  spec all_steps = repeated(:keep, before) + undo_steps(cells, undone)
  claim steps_of(result.1) + repeated(:keep, all_steps.size - steps_of(result.1).size) == all_steps

  var out = List<Cell>(), change = Change(), kept: Int = before
  for at, cell in cells {
    invariant kept >= 0
    invariant steps_of(change) + repeated(:keep, kept)
      == repeated(:keep, before) + undo_steps(cells[..at], undone)

    if cell.typed_in == undone {
      if cell.is_shown() {
        add_after(edit change, edit kept, :delete(1))
      } else {
        out.push(Cell { ..cell, typed_in: withdrawn })
      }
    } else if cell.deleted_in == undone {
      if cell.typed_in == withdrawn { continue }
      out.push(Cell { ..cell, deleted_in: none })
      add_after(edit change, edit kept, :insert([cell.char]))
    } else {
      out.push(cell)
      if cell.is_shown() { kept += 1 }
    }
  }

  (out, change)
}

// Adds a part to a change, after the characters that have been kept since its last one.
fn add_after(edit change: Change, edit kept: Int, take part: Part) {
  claim kept == 0
  claim steps_of(change) == steps_of(old change) + repeated(:keep, old kept) + (old part).steps()

  if kept > 0 { changes.add(edit change, :keep(kept)) }
  kept = 0
  changes.add(edit change, part)
}
