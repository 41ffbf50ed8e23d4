// Moves typing that crossed a deletion, an undo or a redo to its place among the hidden cells.
part proofs/placing

import ./cells { Cell, before_edit, is_just_edited, letters_of, typed_by_others, undo_removes }
import ./notes { Notes }
import ./pages { Hidden, Pages }
import ./terms { Revision }

// For each displaced insert, by the number of its first character, how many cells belong before it.
pub data Destinations {
  past_any: Map<Int, Int> = Map(),

  // The same, for an insert that may only pass text whose typing is undone. If it passed deleted
  // text too, an undo of that would give another result than it did before there was a redo.
  past_undone: Map<Int, Int> = Map(),
  furthest: Int = 0,
}

// Looks up the hidden cell that each displaced insert was typed after. `has_steps` is the
// heading's.
pub fn find_destinations(all: Pages, notes: Notes, has_steps: Bool) -> Destinations {
  var destinations = Destinations {}
  if notes.displaced.is_empty() { return destinations }
  oldest = notes.by_revision.keys().min() else return destinations
  var found = Map<Revision, List<(Hidden, Bool)>>()
  pages.each_hidden(all, oldest, (cell, hidden) => {
    if notes.by_revision.has(hidden.revision) {
      passes_deleted = has_steps or cell.deleted_by() is not none
      found.get_or_insert(hidden.revision, []).push((hidden, passes_deleted))
    }
  })

  for revision, removed in found {
    for note in notes.by_revision.get(revision) else panic("only these were looked for") {
      if not notes.displaced.has(note.typed) { continue }

      // The character that it was typed after may be back in the text, or have been forgotten.
      count = removed.partition_point(it => it.0.number <= note.number)
      (hidden, passes_deleted) = removed[..count].last() else continue
      destinations.add(note.typed, hidden.index + 1, passes_deleted)
    }
  }

  destinations
}

fn Destinations.add(edit self, typed: Int, destination: Int, passes_deleted: Bool) {
  edit destinations = if passes_deleted { @past_any } else { @past_undone }
  destinations[typed] = max(destination, destinations.get(typed) else 0)
  @furthest = max(@furthest, destination)
}

pub fn Destinations.move_typing(
  self,
  cells: [Cell],
  revision: Revision,
  skipped: Size,
) -> List<Cell> {
  claim letters_of(result) == letters_of(cells)
  claim if is_just_edited(cells, revision) {
    is_just_edited(result, revision)
      and before_edit(result, revision) == before_edit(cells, revision)
  }

  moved = placed(cells, revision, @past_any, skipped)
  if @past_undone.is_empty() { return moved }
  placed(moved, revision, within_undone(moved, revision, @past_undone, skipped), skipped)
}

// Cuts each destination short at the first older cell after its character whose typing stands.
fn within_undone(
  cells: [Cell],
  revision: Revision,
  take destinations: Map<Int, Int>,
  skipped: Size,
) -> Map<Int, Int> {
  var typed = 0, done = 0
  for at, cell in cells {
    if cell.typed_in == revision {
      typed += 1
    } else if cell.undone_in() is none {
      for number in done..typed {
        if edit destinations.get(number) is some(destination) {
          destination = min(destination, skipped + at - typed)
        }
      }

      done = typed
    }
  }

  destinations
}

pub spec fn older_than(cells: [Cell], revision: Revision) -> [Cell] {
  cells.filter(cell => cell.typed_in != revision)
}

// For each cell that the revision typed, how many older ones come before it.
pub spec fn depths(cells: [Cell], revision: Revision) -> [Int] {
  claim result.size + older_than(cells, revision).size == cells.size
  claim every depth in result { 0 <= depth <= older_than(cells, revision).size }

  last = cells.last() else return []
  before = cells[..cells.size - 1]
  depths(before, revision)
    + if last.typed_in == revision { [older_than(before, revision).size] } else { [] }
}

// Whether the older cell at that index is hidden, and belongs before a character with that
// destination.
pub spec fn goes_ahead(older: [Cell], index: Int, destination: Int?, skipped: Int) -> Bool {
  older.get(index) is some(cell)
    and not cell.is_shown()
    and destination is some(it)
    and skipped + index < it
}

// Whether a typed character has moved on past all the cells that go ahead of it, and no further. It
// starts from where it was, or from the character before it, whichever is later.
pub spec fn is_placed(
  typed: Int,
  was: [Int],
  now: [Int],
  older: [Cell],
  destination: Int?,
  skipped: Int,
) -> Bool {
  (some(from), some(to)) = (was.get(typed), now.get(typed)) else return false
  start = max(from, now.get(typed - 1) else 0)
  start <= to
    and not goes_ahead(older, to, destination, skipped)
    and every index in start..to { goes_ahead(older, index, destination, skipped) }
}

// `cells.edited` leaves typing in front of the hidden cells at its place. This moves it along
// until, for each character that `revision` typed, the number of older cells before it has reached
// the one that `destinations` gives. That counts the `skipped` cells that come before these. It
// never passes a cell that's shown, or its own earlier characters.
pub fn placed(
  cells: [Cell],
  revision: Revision,
  destinations: Map<Int, Int>,
  skipped: Size,
) -> List<Cell> {
  claim letters_of(result) == letters_of(cells)
  claim typed_by_others(result, revision) == typed_by_others(cells, revision)
  claim if is_just_edited(cells, revision) {
    is_just_edited(result, revision)
      and before_edit(result, revision) == before_edit(cells, revision)
  }

  spec all_older = older_than(cells, revision)
  spec was = depths(cells, revision)
  claim older_than(result, revision) == all_older and result.size == cells.size
  claim every number in 0..was.size {
    is_placed(number, was, depths(result, revision), all_older, destinations.get(number), skipped)
  }

  var out = List<Cell>(), typed = List<Cell>(), done = 0
  for at, cell in cells {
    spec now = depths(out, revision)
    spec passed = at - typed.size

    invariant older_than(out, revision) == older_than(cells[..at], revision)
    invariant now.size == done and depths(cells[..at], revision).size == typed.size
    invariant every number in 0..done {
      is_placed(number, was, now, all_older, destinations.get(number), skipped)
    }

    invariant done == typed.size
      or every index in max(was.get(done) else 0, now.last() else 0)..passed {
        goes_ahead(all_older, index, destinations.get(done), skipped)
      }

    invariant done <= typed.size and every it in typed { it.typed_in == revision }
    invariant letters_of(out) + letters_of(typed[done..]) == letters_of(cells[..at])
    invariant typed_by_others(out, revision) == typed_by_others(cells[..at], revision)
    invariant if is_just_edited(cells, revision) {
      is_just_edited(out, revision)
        and is_just_edited(typed, revision)
        and before_edit(out, revision) == before_edit(cells[..at], revision)
    }

    proof depths_of_start(cells, at, revision)
    prove cells[..at + 1][..at] == cells[..at]
    proof one_more_cell(cells, at, revision)
    if cell.typed_in == revision {
      proof depths_of_start(cells, at + 1, revision)
      prove letters_of((typed + [cell])[done..]) == letters_of(typed[done..]) + letters_of([cell])
      proof undo_removes([cell], revision)
      typed.push(cell)
      continue
    }

    older = skipped + at - typed.size
    prove all_older.get(passed) == cell
    var ready = done
    while ready < typed.size
        and (cell.is_shown()
          or not (destinations.get(ready) is some(destination) and older < destination)) {
      invariant done <= ready <= typed.size and every number in done..ready {
        not goes_ahead(all_older, passed, destinations.get(number), skipped)
      }

      ready += 1
    }

    proof pass_one(out, typed[done..ready], typed[ready..], cell, revision)
    prove typed[done..] == typed[done..ready] + typed[ready..]
    proof place_some(out, typed[done..ready], revision, was, all_older, destinations, skipped)
    out.extend(typed[done..ready])
    out.push(cell)
    done = ready
  }

  proof undo_removes(typed[done..], revision)
  proof place_some(out, typed[done..], revision, was, all_older, destinations, skipped)
  out.extend(typed[done..])
  out
}
