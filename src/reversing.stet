// What an undo or a redo does to the cells.
import ./cells { Cell, Deletion, Past, all_as_of, all_before }
import ./changes { Change, Part, steps_of }
import ./runs { Runs }
import ./steps { repeated }
import ./stories { steps_for, stories_of, story_of }
import ./terms { Revision }

// An undo names the step that it takes back, and a redo names the undo of its step.
pub type Reversal = undo(Revision) | redo(Revision)

pub fn Reversal.target(self) -> Revision {
  match self {
    :undo(target) | :redo(target) => target
  }
}

// A deletion by its step, as that is before the reversal.
fn Reversal.deletion(self) -> Deletion {
  match self {
    :undo(step) => :stands(step)
    :redo(undo) => :undone(undo)
  }
}

fn Reversal.has_typed(self, cell: Cell) -> Bool {
  match self {
    :undo(step) => cell.typed_in == step and cell.undone_in() is none
    :redo(undo) => cell.undone_in() == undo
  }
}

pub fn Reversal.touches(self, cell: Cell) -> Bool { @has_typed(cell) or cell.has(@deletion()) }

// Reverses what the step did to a cell, whose deletion by that step mustn't be plain. If this takes
// the cell out of the text, it gets that number.
fn Reversal.applied_to(self, take cell: Cell, revision: Revision, number: Int) -> Cell {
  claim if @target() > 0
      and revision > 0
      and (old cell).is_as_of(revision - 1)
      and not (self is :undo(step) and (old cell).plain_deletion() == step) {
    story_of(result) == story_of(old cell).after(self, revision) and result.is_as_of(revision)
  }

  var typed_in = cell.typed_in, past = cell.past?.value else Past {}
  if @has_typed(cell) {
    past.undone_in = if self is :undo(_) { revision } else { none }
    if self is :redo(_) { typed_in = revision }
  }

  turned: Deletion = if self is :undo(_) { :undone(revision) } else { :stands(revision) }
  past.deletions = past.deletions.map(it => if it == @deletion() { turned } else { it })
  if cell.is_shown() { past.number = number }

  hidden = Cell {
    ..cell,
    typed_in,
    deleted_in: cell.deleted_in else revision,
    past: Frozen.of(past),
  }

  if hidden.belongs_in_text() { hidden.shown_again() } else { hidden }
}

// Returns the cells once `revision` has made that reversal, and the change that does so too, which
// starts by keeping `before` characters.
pub fn reversed(
  cells: [Cell],
  reversal: Reversal,
  revision: Revision,
  before: Size,
) -> (List<Cell>, Change) {
  proved require reversal.target() > 0 and all_before(cells, revision)
  claim stories_of(result.0) == stories.after(stories_of(cells), reversal, revision)
  claim all_as_of(result.0, revision)
  spec all_steps = repeated(:keep, before) + steps_for(stories_of(cells), reversal, revision)
  claim steps_of(result.1) + repeated(:keep, all_steps.size - steps_of(result.1).size) == all_steps

  var out = List<Cell>(), change = Change(), kept: Int = before, plain = 0, removed = 0
  var runs = Runs.new()
  out.reserve(cells.size)
  for at, cell in cells {
    invariant kept >= 0 and all_as_of(out, revision)
    invariant stories_of(out) == stories.after(stories_of(cells[..at]), reversal, revision)
    invariant steps_of(change) + repeated(:keep, kept)
      == repeated(:keep, before) + steps_for(stories_of(cells[..at]), reversal, revision)

    is_plain = reversal is :undo(step) and cell.plain_deletion() == step
    if is_plain { plain += 1 }

    var next = cell
    if reversal.touches(cell) {
      next = runs.rewritten(cell, () => {
        listed = if is_plain { cell.listing(reversal.target(), plain) } else { cell }
        reversal.applied_to(listed, revision, removed + 1)
      })
    }

    match (cell.is_shown(), next.is_shown()) {
      (true, true) => kept += 1
      (true, false) => {
        removed += 1
        add_after(edit change, edit kept, :delete(1))
      }
      (false, true) => add_after(edit change, edit kept, :insert([cell.char]))
      (false, false) => {}
    }

    out.push(next)
  }

  (out, change)
}

// Adds a part to a change, after the characters that have been kept since its last one.
fn add_after(edit change: Change, edit kept: Int, take part: Part) {
  claim kept == 0
  claim steps_of(change) == steps_of(old change) + repeated(:keep, old kept) + (old part).steps()

  if kept > 0 { changes.add(edit change, :keep(kept)) }
  kept = 0
  changes.add(edit change, part)
}
