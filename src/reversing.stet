// What an undo or a redo does to the cells.
part proofs/reversing

import ./cells { Cell, Deletion, Past, all_as_of, all_before, text_of }
import ./changes { Change, Part, atoms_of }
import ./pages { PageSize, Pages, are_as_of, joined, paginate }
import ./pasts { PastCache }
import ./terms { Revision }
import ./proofs/atoms { Atom, applied, reach, repeated }
import ./proofs/stories { atoms_for, stories_of, story_of }

// An undo names the step that it takes back, and a redo names the undo of its step.
pub type Reversal = undo(Revision) | redo(Revision)

pub fn Reversal.target(self) -> Revision {
  match self {
    :undo(target) | :redo(target) => target
  }
}

// A deletion by its step, as that is before the reversal.
fn Reversal.deletion(self) -> Deletion {
  match self {
    :undo(step) => :stands(step)
    :redo(undo) => :undone(undo)
  }
}

fn Reversal.has_typed(self, cell: Cell) -> Bool {
  match self {
    :undo(step) => cell.typed_in == step and cell.undone_in() is none
    :redo(undo) => cell.undone_in() == undo
  }
}

pub fn Reversal.touches(self, cell: Cell) -> Bool { @has_typed(cell) or cell.has(@deletion()) }

pub spec fn Reversal.passes_by(self, cells: [Cell]) -> Bool {
  every cell in cells { not @touches(cell) }
}

// Whether `revision` makes that of a cell.
spec fn Reversal.turns(self, was: Cell, now: Cell, revision: Revision) -> Bool {
  opaque

  story_of(now) == story_of(was).after(self, revision) and now.is_as_of(revision)
}

// Reverses what the step did to a cell, whose deletion by that step mustn't be plain. If this takes
// the cell out of the text, it gets that number.
fn Reversal.reverse_cell(self, cell: Cell, revision: Revision, number: Int) -> Cell {
  proved require @target() > 0 and revision > 0 and cell.is_as_of(revision - 1)
  proved require not (self is :undo(step) and cell.plain_deletion() == step)
  claim @turns(cell, result, revision)

  var typed_in = cell.typed_in, past = cell.past?.value else Past {}
  if @has_typed(cell) {
    past.undone_in = if self is :undo(_) { revision } else { none }
    if self is :redo(_) { typed_in = revision }
  }

  turned: Deletion = if self is :undo(_) { :undone(revision) } else { :stands(revision) }
  past.deletions = past.deletions.map(it => if it == @deletion() { turned } else { it })
  prove every deletion in past.deletions { deletion.revision() <= revision }
  if cell.is_shown() { past.number = number }

  hidden = Cell {
    ..cell,
    typed_in,
    deleted_in: cell.deleted_in else revision,
    past: Frozen.of(past),
  }

  prove hidden.plain_deletion() == cell.plain_deletion()
  prove story_of(hidden).deletions == story_of(cell).after(self, revision).deletions
  prove story_of(hidden) == story_of(cell).after(self, revision)
  if hidden.belongs_in_text() { hidden.shown_again() } else { hidden }
}

// Returns the pages once `revision` has made that reversal, the change that does so too, and the
// oldest revision that had taken out anything that's now back. Only the pages that it touches are
// rewritten.
pub fn Reversal.reverse_pages(
  self,
  all: Pages,
  revision: Revision,
  page_size: PageSize,
) -> (Pages, Change, Revision?) {
  proved require @target() > 0 and revision > 0 and are_as_of(all, revision - 1)
  spec was = joined(all)
  spec now = joined(result.0)
  claim are_as_of(result.0, revision)
  claim stories_of(now) == stories.after(stories_of(was), self, revision)
  claim applied(atoms_of(result.1), text_of(was)) == text_of(now)
    and reach(atoms_of(result.1)) <= text_of(was).size

  var out = Pages(), progress = Progress {}
  out.reserve(all.size)
  for at, page in all {
    invariant are_as_of(out, revision)
    invariant @leads(joined(all[..at]), joined(out), progress.atoms(), revision)

    spec (done, so_far) = (joined(out), progress.atoms())
    if page.is_touched_by(self) {
      rewritten = reversed(page.cells, self, revision, edit progress)
      out.append(paginate(rewritten, revision, page_size, out.size))
    } else {
      proof all_untouched(page.cells, self, revision)
      prove page.length == text_of(page.cells).size
      progress.keep(page.length)
      out.push(page)
    }

    proof leads_on(
      self,
      joined(all[..at]),
      done,
      so_far,
      page.cells,
      joined(out)[done.size..],
      revision,
    )
  }

  proof change_is_right(joined(all), joined(out), self, revision, atoms_of(progress.change))
  (out, progress.change, progress.oldest_restored)
}

// What a reversal has done to the cells so far.
data Progress {
  change: Change = [],
  kept: Size = 0,  // How many characters it has kept since the last part of that.
  plain: Int = 0,  // How many plain deletions it has taken back.
  removed: Int = 0,
  oldest_restored: Revision? = none,
}

spec fn Progress.atoms(self) -> [Atom] { atoms_of(@change) + repeated(:keep, @kept) }

// Whether `revision` makes that of the cells, by those atoms.
spec fn Reversal.leads(self, was: [Cell], now: [Cell], atoms: [Atom], revision: Revision) -> Bool {
  stories_of(now) == stories.after(stories_of(was), self, revision)
    and atoms == atoms_for(stories_of(was), self, revision)
}

fn reversed(
  cells: [Cell],
  reversal: Reversal,
  revision: Revision,
  edit progress: Progress,
) -> List<Cell> {
  proved require reversal.target() > 0 and all_before(cells, revision)
  claim stories_of(result) == stories.after(stories_of(cells), reversal, revision)
  claim all_as_of(result, revision)
  claim progress.atoms()
    == (old progress).atoms() + atoms_for(stories_of(cells), reversal, revision)

  var out = List<Cell>(), cache = PastCache.new()
  out.reserve(cells.size)
  for at, cell in cells {
    // The cells so far have been reversed, and the change has gained just their atoms.
    invariant stories_of(out) == stories.after(stories_of(cells[..at]), reversal, revision)
    invariant progress.atoms()
      == (old progress).atoms() + atoms_for(stories_of(cells[..at]), reversal, revision)
    invariant if cache.first is some((was, now)) { reversal.turns(was, now, revision) }

    is_plain = reversal is :undo(step) and cell.plain_deletion() == step
    if is_plain { progress.plain += 1 }

    var next = cell
    if reversal.touches(cell) {
      proof turns_alike(cache.first, cell.char, reversal, revision)
      next = cache.rewritten(cell, () => {
        listed = if is_plain { cell.listing(reversal.target(), progress.plain) } else { cell }
        proof listing_keeps_story(cell, listed, reversal.target(), revision - 1)
        reversal.reverse_cell(listed, revision, progress.removed + 1)
      })
    }

    proof one_more(cells, at, next, reversal, revision)
    progress.note(cell, next)
    out.push(next)
  }

  out
}

fn Progress.note(edit self, was: Cell, now: Cell) {
  claim @atoms() == (old self).atoms() + atom_between(was, now)

  match (was.deleted_in, now.is_shown()) {
    (none, true) => @keep(1)
    (none, false) => {
      @removed += 1
      @add(:delete(1))
    }
    (some(revision), true) => {
      @oldest_restored = min(revision, @oldest_restored else revision)
      @add(:insert([was.char]))
    }
    (some(_), false) => {}
  }
}

fn Progress.keep(edit self, count: Size) {
  claim @atoms() == (old self).atoms() + repeated(:keep, count)

  @kept += count
}

// Adds a part to the change, after the characters that have been kept since its last one.
fn Progress.add(edit self, take part: Part) {
  claim @atoms() == (old self).atoms() + (old part).atoms()

  if @kept > 0 { changes.add(edit @change, :keep(@kept)) }
  @kept = 0
  changes.add(edit @change, part)
}
