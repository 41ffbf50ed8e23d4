// What an undo or a redo does to the cells.
import ./cells { Cell, Deletion, Past, all_as_of, all_before, text_of }
import ./changes { Change, Part, steps_of }
import ./runs { Runs }
import ./steps { Step, applied, reach, repeated }
import ./stories { steps_for, stories_of, story_of }
import ./terms { Revision }

// An undo names the step that it takes back, and a redo names the undo of its step.
pub type Reversal = undo(Revision) | redo(Revision)

pub fn Reversal.target(self) -> Revision {
  match self {
    :undo(target) | :redo(target) => target
  }
}

// A deletion by its step, as that is before the reversal.
fn Reversal.deletion(self) -> Deletion {
  match self {
    :undo(step) => :stands(step)
    :redo(undo) => :undone(undo)
  }
}

fn Reversal.has_typed(self, cell: Cell) -> Bool {
  match self {
    :undo(step) => cell.typed_in == step and cell.undone_in() is none
    :redo(undo) => cell.undone_in() == undo
  }
}

pub fn Reversal.touches(self, cell: Cell) -> Bool { @has_typed(cell) or cell.has(@deletion()) }

pub spec fn Reversal.passes_by(self, cells: [Cell]) -> Bool {
  every cell in cells { not @touches(cell) }
}

// Whether `revision` makes that of a cell.
spec fn Reversal.turns(self, was: Cell, now: Cell, revision: Revision) -> Bool {
  opaque

  story_of(now) == story_of(was).after(self, revision) and now.is_as_of(revision)
}

// Reverses what the step did to a cell, whose deletion by that step mustn't be plain. If this takes
// the cell out of the text, it gets that number.
fn Reversal.applied_to(self, cell: Cell, revision: Revision, number: Int) -> Cell {
  proved require @target() > 0 and revision > 0 and cell.is_as_of(revision - 1)
  proved require not (self is :undo(step) and cell.plain_deletion() == step)
  claim @turns(cell, result, revision)

  var typed_in = cell.typed_in, past = cell.past?.value else Past {}
  if @has_typed(cell) {
    past.undone_in = if self is :undo(_) { revision } else { none }
    if self is :redo(_) { typed_in = revision }
  }

  turned: Deletion = if self is :undo(_) { :undone(revision) } else { :stands(revision) }
  past.deletions = past.deletions.map(it => if it == @deletion() { turned } else { it })
  prove every deletion in past.deletions { deletion.revision() <= revision }
  if cell.is_shown() { past.number = number }

  hidden = Cell {
    ..cell,
    typed_in,
    deleted_in: cell.deleted_in else revision,
    past: Frozen.of(past),
  }

  prove hidden.plain_deletion() == cell.plain_deletion()
  prove story_of(hidden).deletions == story_of(cell).after(self, revision).deletions
  prove story_of(hidden) == story_of(cell).after(self, revision)
  if hidden.belongs_in_text() { hidden.shown_again() } else { hidden }
}

// Returns the cells once `revision` has made that reversal, and the change that does so too, which
// starts by keeping `before` characters.
pub fn reversed(
  cells: [Cell],
  reversal: Reversal,
  revision: Revision,
  before: Size,
) -> (List<Cell>, Change) {
  proved require reversal.target() > 0 and all_before(cells, revision)
  claim stories_of(result.0) == stories.after(stories_of(cells), reversal, revision)
  claim all_as_of(result.0, revision)
  spec all_steps = repeated(:keep, before) + steps_for(stories_of(cells), reversal, revision)
  claim steps_of(result.1) + repeated(:keep, all_steps.size - steps_of(result.1).size) == all_steps

  var out = List<Cell>(), change = Change(), kept: Int = before, plain = 0, removed = 0
  var runs = Runs.new()
  out.reserve(cells.size)
  for at, cell in cells {
    invariant kept >= 0 and all_as_of(out, revision)
    invariant stories_of(out) == stories.after(stories_of(cells[..at]), reversal, revision)
    invariant steps_of(change) + repeated(:keep, kept)
      == repeated(:keep, before) + steps_for(stories_of(cells[..at]), reversal, revision)
    invariant if runs.first is some((was, now)) { reversal.turns(was, now, revision) }

    is_plain = reversal is :undo(step) and cell.plain_deletion() == step
    if is_plain { plain += 1 }

    var next = cell
    if reversal.touches(cell) {
      proof turns_alike(runs.first, cell.char, reversal, revision)
      next = runs.rewritten(cell, () => {
        listed = if is_plain { cell.listing(reversal.target(), plain) } else { cell }
        proof listing_keeps_story(cell, listed, reversal.target(), revision - 1)
        reversal.applied_to(listed, revision, removed + 1)
      })
    }

    proof one_more(cells, at, next, reversal, revision)
    match (cell.is_shown(), next.is_shown()) {
      (true, true) => kept += 1
      (true, false) => {
        removed += 1
        add_after(edit change, edit kept, :delete(1))
      }
      (false, true) => add_after(edit change, edit kept, :insert([cell.char]))
      (false, false) => {}
    }

    out.push(next)
  }

  (out, change)
}

// Adds a part to a change, after the characters that have been kept since its last one.
fn add_after(edit change: Change, edit kept: Int, take part: Part) {
  claim kept == 0
  claim steps_of(change) == steps_of(old change) + repeated(:keep, old kept) + (old part).steps()

  if kept > 0 { changes.add(edit change, :keep(kept)) }
  kept = 0
  changes.add(edit change, part)
}

// ## Proofs

proof fn listing_keeps_story(was: Cell, now: Cell, step: Revision, revision: Revision) {
  require was.is_as_of(revision)
  require now == was or (was.plain_deletion() == step and now.is_listing(was, step))

  claim story_of(now) == story_of(was) and now.is_as_of(revision)
}

proof fn turns_alike(first: (Cell, Cell)?, char: Char, reversal: Reversal, revision: Revision) {
  claim if first is some((was, now)) and reversal.turns(was, now, revision) {
    reversal.turns(Cell { ..was, char }, Cell { ..now, char }, revision)
  }
}

proof fn one_more(cells: [Cell], at: Int, next: Cell, reversal: Reversal, revision: Revision) {
  require 0 <= at < cells.size and all_before(cells, revision)
  require reversal.turns(cells[at], next, revision)

  spec (done, more) = (stories_of(cells[..at]), stories_of(cells[..at + 1]))
  claim next.is_as_of(revision)
  claim stories.after(more, reversal, revision)
    == stories.after(done, reversal, revision) + [story_of(next)]
  claim steps_for(more, reversal, revision)
    == steps_for(done, reversal, revision) + step_between(cells[at], next)

  stories.belongs_if_there(cells[at])
}

spec fn step_between(was: Cell, now: Cell) -> [Step] {
  if was.is_shown() {
    return [if now.is_shown() { Step.keep } else { Step.delete }]
  }

  if now.is_shown() { [Step.insert(was.char)] } else { [] }
}

proof fn all_untouched(cells: [Cell], reversal: Reversal, revision: Revision) {
  require reversal.passes_by(cells)

  claim stories.after(stories_of(cells), reversal, revision) == stories_of(cells)
}

// Reversing the stretch that a step touched reverses the whole text.
pub proof fn reverse_within(
  before: [Cell],
  stretch: [Cell],
  after: [Cell],
  rewritten: [Cell],
  reversal: Reversal,
  revision: Revision,
  sent: [Step],
) {
  spec local = steps_for(stories_of(stretch), reversal, revision)
  spec all_steps = repeated(:keep, text_of(before).size) + local

  require reversal.passes_by(before) and reversal.passes_by(after)
  require all_before(stretch, revision) and all_as_of(rewritten, revision)
  require stories_of(rewritten) == stories.after(stories_of(stretch), reversal, revision)
  require sent + repeated(:keep, all_steps.size - sent.size) == all_steps

  spec (was, now) = (before + stretch + after, before + rewritten + after)
  claim stories_of(now) == stories.after(stories_of(was), reversal, revision)
  claim applied(sent, text_of(was)) == text_of(now) and reach(sent) <= text_of(was).size

  all_untouched(before, reversal, revision)
  all_untouched(after, reversal, revision)
  stories.shown_are_there(stretch, revision - 1)
  stories.shown_are_there(rewritten, revision)
  stories.steps_reverse(stories_of(stretch), reversal, revision)
  prove reach(local) == text_of(stretch).size
    and applied(local, text_of(stretch)) == text_of(rewritten)
  prove text_of(was) == text_of(before) + text_of(stretch) + text_of(after)
  steps.apply_within(local, text_of(before), text_of(stretch), text_of(after))
  prove reach(all_steps) == text_of(before).size + text_of(stretch).size
  prove reach(all_steps) == reach(sent) + reach(repeated(:keep, all_steps.size - sent.size))
  steps.apply_last_keeps(sent, all_steps.size - sent.size, text_of(was))
}
