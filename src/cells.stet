// A stretch of text in which each character remembers which revision typed it, and a deleted one
// stays in its place, hidden. So an undo finds exactly the characters that its edit touched,
// whatever has happened around them since.
import ./changes { Change, Count, Part, steps_of }
import ./letters { Letter, chars_of, traced }
import ./steps { Step, applied, reach, repeated }
import ./terms { Revision }

pub data Cell { char: Char, typed_in: Revision, deleted_in: Revision? = none }

// The `typed_in` of a deleted character whose typing has since been undone. It's never shown again,
// and is only kept so that the rest of its deletion can still be found by counting.
const withdrawn: Revision = 0

pub fn Cell.is_shown(self) -> Bool { @deleted_in is none }

pub fn Cell.was_touched_in(self, revision: Revision) -> Bool {
  @typed_in == revision or @deleted_in == revision
}

pub spec fn text_of(cells: [Cell]) -> [Char] {
  cells.filter(cell => cell.is_shown()).map(cell => cell.char)
}

// The same, with the revision that typed each character.
pub spec fn letters_of(cells: [Cell]) -> [Letter] {
  claim chars_of(result) == text_of(cells)

  cells.filter(cell => cell.is_shown()).map(cell => Letter { char: cell.char, mark: cell.typed_in })
}

// The characters that other revisions typed, deleted or not, each with the revision that typed it.
pub spec fn typed_by_others(cells: [Cell], revision: Revision) -> [(Char, Revision)] {
  cells.filter(cell => cell.typed_in != revision).map(cell => (cell.char, cell.typed_in))
}

// ## Editing

pub fn edited(cells: [Cell], change: [Part], revision: Revision) -> List<Cell> {
  proved require reach(steps_of(change)) <= letters_of(cells).size
  claim letters_of(result) == traced(steps_of(change), letters_of(cells), revision)

  // An edit never takes the credit for an earlier character, or gives away the credit for its own.
  claim typed_by_others(result, revision) == typed_by_others(cells, revision)

  var out = List<Cell>(), at = 0
  for index, part in change {
    invariant reach(steps_of(change[index..])) <= letters_of(cells[at..]).size
    invariant letters_of(out) + traced(steps_of(change[index..]), letters_of(cells[at..]), revision)
      == traced(steps_of(change), letters_of(cells), revision)
    invariant typed_by_others(out, revision) == typed_by_others(cells[..at], revision)

    spec later_steps = steps_of(change[index + 1..])
    prove steps_of(change[index..]) == part.steps() + later_steps
    proof apply_first_part(part, later_steps, letters_of(cells[at..]), revision)
    at += apply_part(edit out, part, cells[at..], revision)
  }

  out.extend(cells[at..])
  out
}

// What a part leaves of the characters that it reads.
spec fn output_of(part: Part, text: [Letter], mark: Revision) -> [Letter] {
  match part {
    :insert(typed) => typed.map(char => Letter { char, mark })
    :keep(count) => text[..min(count, text.size)]
    :delete(_) => []
  }
}

proof fn apply_first_part(part: Part, later_steps: [Step], text: [Letter], mark: Revision) {
  require reach(part.steps()) <= text.size

  claim traced(part.steps() + later_steps, text, mark)
    == output_of(part, text, mark) + traced(later_steps, text[reach(part.steps())..], mark)

  match part {
    :insert(typed) => letters.trace_inserts(typed, later_steps, text, mark)
    :keep(count) => letters.trace_keeps(count, later_steps, text, mark)
    :delete(count) => letters.trace_deletes(count, later_steps, text, mark)
  }
}

// Adds to `out` what a part makes of the first cells of `rest`, and returns how many it read.
fn apply_part(edit out: List<Cell>, part: Part, rest: [Cell], revision: Revision) -> Size {
  proved require reach(part.steps()) <= letters_of(rest).size
  claim result <= rest.size
    and letters_of(rest[result..]) == letters_of(rest)[reach(part.steps())..]
  claim letters_of(out) == letters_of(old out) + output_of(part, letters_of(rest), revision)
  claim typed_by_others(out, revision)
    == typed_by_others(old out, revision) + typed_by_others(rest[..result], revision)

  match part {
    :insert(typed) => {
      out.append(typed.map(char => Cell { char, typed_in: revision }))
      0
    }
    :keep(count) => {
      end = span(rest, count)
      out.extend(rest[..end])
      end
    }
    :delete(count) => {
      end = span(rest, count)
      out.append(rest[..end].map(cell => Cell {
        ..cell,
        deleted_in: cell.deleted_in else revision,
      }))

      end
    }
  }
}

// Returns how many cells it takes to show `count` characters.
fn span(cells: [Cell], count: Count) -> Size {
  proved require count <= letters_of(cells).size
  claim result <= cells.size and letters_of(cells[..result]) == letters_of(cells)[..count]
  claim letters_of(cells[result..]) == letters_of(cells)[count..]

  var shown = 0
  for at, cell in cells {
    invariant shown == letters_of(cells[..at]).size and shown < count

    if cell.is_shown() { shown += 1 }
    if shown == count { return at + 1 }
  }

  panic("the change reaches past the end")
}

// `edited` leaves typing in front of the hidden cells at its place. This moves it along until, for
// each character that `revision` typed, the number of older cells before it has reached the one
// that `places` gives. That counts the `skipped` cells that come before these. It never passes a
// cell that's shown, or its own earlier characters.
pub fn placed(
  cells: [Cell],
  revision: Revision,
  places: Map<Int, Int>,
  skipped: Size,
) -> List<Cell> {
  claim letters_of(result) == letters_of(cells)
  claim typed_by_others(result, revision) == typed_by_others(cells, revision)

  var out = List<Cell>(), typed = List<Cell>(), done = 0
  for at, cell in cells {
    invariant done <= typed.size and every it in typed { it.typed_in == revision }
    invariant letters_of(out) + letters_of(typed[done..]) == letters_of(cells[..at])
    invariant typed_by_others(out, revision) == typed_by_others(cells[..at], revision)

    if cell.typed_in == revision {
      typed.push(cell)
      continue
    }

    older = skipped + at - typed.size
    var ready = done
    while ready < typed.size
        and (cell.is_shown() or not (places.get(ready) is some(place) and older < place)) {
      ready += 1
    }

    out.extend(typed[done..ready])
    out.push(cell)
    done = ready
  }

  out.extend(typed[done..])
  out
}

// ## Undoing

// The cells once the edit `undone` is taken back. What it typed goes for good, so that nobody
// else's undo can bring it back.
pub spec fn after_undo(cells: [Cell], undone: Revision) -> [Cell] {
  cells.flat_map(cell => undo_cell(cell, undone))
}

spec fn undo_cell(cell: Cell, undone: Revision) -> [Cell] {
  if cell.typed_in == undone {
    return if cell.is_shown() { [] } else { [Cell { ..cell, typed_in: withdrawn }] }
  }

  if cell.deleted_in != undone { return [cell] }
  if cell.typed_in == withdrawn { [] } else { [Cell { ..cell, deleted_in: none }] }
}

spec fn undo_step(cell: Cell, undone: Revision) -> [Step] {
  if cell.is_shown() {
    return [if cell.typed_in == undone { Step.delete } else { Step.keep }]
  }

  if cell.deleted_in == undone and cell.typed_in != undone and cell.typed_in != withdrawn {
    [Step.insert(cell.char)]
  } else {
    []
  }
}

pub spec fn undo_steps(cells: [Cell], undone: Revision) -> [Step] {
  cells.flat_map(cell => undo_step(cell, undone))
}

pub proof fn undo_steps_undo(cells: [Cell], undone: Revision) {
  claim reach(undo_steps(cells, undone)) == text_of(cells).size
  claim applied(undo_steps(cells, undone), text_of(cells)) == text_of(after_undo(cells, undone))

  if cells.size > 0 {
    undo_steps_undo(cells[1..], undone)
    prove undo_steps(cells, undone) == undo_step(cells[0], undone) + undo_steps(cells[1..], undone)
    prove text_of(cells) == text_of([cells[0]]) + text_of(cells[1..])
    prove after_undo(cells, undone)
      == after_undo([cells[0]], undone) + after_undo(cells[1..], undone)
  }
}

pub proof fn undo_spares(cells: [Cell], undone: Revision, cell: Cell) {
  claim if cell.is_shown() and cell.typed_in != undone {
    after_undo(cells, undone).count_of(cell) >= cells.count_of(cell)
  }

  if cells.size > 0 { undo_spares(cells[1..], undone, cell) }
}

// Takes back the edit `undone`, and returns the change that does so too, which starts by keeping
// `before` characters.
pub fn without(cells: [Cell], undone: Revision, before: Size) -> (List<Cell>, Change) {
  claim result.0 == after_undo(cells, undone)
  spec all_steps = repeated(:keep, before) + undo_steps(cells, undone)
  claim steps_of(result.1) + repeated(:keep, all_steps.size - steps_of(result.1).size) == all_steps

  var out = List<Cell>(), change = Change(), kept: Int = before
  for at, cell in cells {
    invariant kept >= 0
    invariant steps_of(change) + repeated(:keep, kept)
      == repeated(:keep, before) + undo_steps(cells[..at], undone)

    if cell.typed_in == undone {
      if cell.is_shown() {
        add_after(edit change, edit kept, :delete(1))
      } else {
        out.push(Cell { ..cell, typed_in: withdrawn })
      }
    } else if cell.deleted_in == undone {
      if cell.typed_in == withdrawn { continue }
      out.push(Cell { ..cell, deleted_in: none })
      add_after(edit change, edit kept, :insert([cell.char]))
    } else {
      out.push(cell)
      if cell.is_shown() { kept += 1 }
    }
  }

  (out, change)
}

// Adds a part to a change, after the characters that have been kept since its last one.
fn add_after(edit change: Change, edit kept: Int, take part: Part) {
  claim kept == 0
  claim steps_of(change) == steps_of(old change) + repeated(:keep, old kept) + (old part).steps()

  if kept > 0 { changes.add(edit change, :keep(kept)) }
  kept = 0
  changes.add(edit change, part)
}
