// Hidden cells and old deletions can't be kept forever. This chooses when to drop those that no
// undo or redo will need, and drops them.
part proofs/forgetting

import ./cells { Cell, Deletion, Past, all_as_of, letters_of }
import ./pages { PageSize, Pages, are_as_of, cells_of, joined, paginate }
import ./pasts { PastCache }
import ./sheet { Heading }
import ./terms { Revision }
import ./proofs/stories { remembered, stories_of, story_of }

// No step that began up to `steps` can be undone, and no undo up to `undos` can be redone.
pub data Horizon {
  steps: Revision = 0,
  undos: Revision = 0,
  discarded: Set<Revision> = Set(),  // Later undos that can't be redone either.
}

// ## When to forget

// Forgets what need no longer be kept, now that the heading's revision has removed that many
// characters. `kept` is how many can be removed before anything is forgotten.
pub fn forget_oldest(
  edit heading: Heading,
  edit all: Pages,
  removed: Int,
  kept: Size,
  page_size: PageSize,
) {
  proved require are_as_of(all, heading.revision)
  proved require heading.undos_forgotten_through <= heading.counted_from <= heading.revision
  claim heading.revision == old heading.revision and are_as_of(all, heading.revision)
  claim heading.undos_forgotten_through <= old heading.counted_from
  claim heading.undos_forgotten_through <= heading.counted_from <= heading.revision
  claim letters_of(joined(all)) == letters_of(joined(old all))
  claim remembered(stories_of(joined(all)), heading.horizon())
    == remembered(stories_of(joined(old all)), heading.horizon())

  was = heading.undos_forgotten_through
  last_step = last_step_to_forget(all, kept)
  count_removed(edit heading, removed, kept)
  heading.forgotten_through = max(heading.forgotten_through, last_step)
  if last_step > 0 or heading.undos_forgotten_through != was {
    all = heading.horizon().trim_pages(all, 0, heading.revision, page_size)
  }
}

// Once the count passes `kept`, the undos up to where it began are forgotten, and it begins again.
// So the undos that are remembered have removed no more than twice that.
fn count_removed(edit heading: Heading, removed: Int, kept: Size) {
  heading.removed += removed
  if heading.removed <= kept { return }
  heading.undos_forgotten_through = heading.counted_from
  heading.counted_from = heading.revision
  heading.removed = removed
}

// Once half as many again as `kept` characters are deleted, whole steps' deletions are forgotten,
// oldest first, until at most `kept` are left.
fn last_step_to_forget(all: Pages, kept: Size) -> Revision {
  deleted = all.sum(page => page.cells.size - page.length - page.undone)
  if deleted <= kept + kept / 2 { return 0 }
  var deleters = all.flat_map(page => page.cells.filter_map(cell => cell.deleted_by()))
  deleters.sort_by_int(step => -Int(step))
  deleters[kept]
}

// Drops from a revision's pages what was only kept for redoing those undos.
pub fn discard(edit all: Pages, undos: Set<Revision>, revision: Revision, page_size: PageSize) {
  proved require are_as_of(all, revision)
  spec horizon = Horizon { discarded: undos }
  claim are_as_of(all, revision) and letters_of(joined(all)) == letters_of(joined(old all))
  claim remembered(stories_of(joined(all)), horizon)
    == remembered(stories_of(joined(old all)), horizon)

  oldest = undos.keys().min() else return
  all = Horizon { discarded: undos }.trim_pages(all, oldest, revision, page_size)
}

// ## What to drop

fn Horizon.is_final(self, undo: Revision) -> Bool { undo <= @undos or @discarded.has(undo) }

// Whether a cell can never be shown again. One that's deleted stays as long as its deletion does,
// since the rest of that is found by counting.
fn Horizon.drops(self, cell: Cell) -> Bool {
  if cell.deleted_by() is some(step) { return step <= @steps }
  cell.undone_in() is some(undo) and @is_final(undo)
}

// Whether a deletion has been undone for good.
fn Horizon.cancels(self, deletion: Deletion) -> Bool {
  deletion is :undone(undo) and @is_final(undo)
}

fn Horizon.changes(self, cell: Cell) -> Bool {
  @drops(cell) or (cell.past is some(past) and past.deletions.any(it => @cancels(it)))
}

// Returns a revision's pages with those dropped. Any from before `oldest` are left as they are.
fn Horizon.trim_pages(
  self,
  all: Pages,
  oldest: Revision,
  revision: Revision,
  page_size: PageSize,
) -> Pages {
  proved require are_as_of(all, revision)
  claim are_as_of(result, revision) and letters_of(joined(result)) == letters_of(joined(all))
  claim remembered(stories_of(joined(result)), self) == remembered(stories_of(joined(all)), self)

  first_number = pages.unused_number(all, revision)
  var left = Pages(), at = 0
  left.reserve(all.size)
  while at < all.size {
    invariant @leaves(joined(all[..at]), joined(left), revision)

    count = all[at..].find_where(page => {
      page.stamp.revision < oldest or not page.cells.any(cell => @changes(cell))
    }) else (all.size - at)

    if count == 0 {
      proof more_pages(self, all, at, at + 1, left, [all[at]], revision)
      left.push(all[at])
      at += 1
    } else {
      proof pages.cells_are_as_of(all[at..at + count], revision)
      stretch = @left_of(cells_of(all[at..at + count]), revision)
      rewritten = paginate(stretch, revision, page_size, first_number + left.size)
      proof more_pages(self, all, at, at + count, left, rewritten, revision)
      left.append(rewritten)
      at += count
    }
  }

  left
}

fn Horizon.left_of(self, cells: [Cell], revision: Revision) -> List<Cell> {
  proved require all_as_of(cells, revision)
  claim @leaves(cells, result, revision)

  var left = List<Cell>(), cache = PastCache.new()
  left.reserve(cells.size)
  for at, cell in cells {
    invariant @leaves(cells[..at], left, revision)
    invariant if cache.first is some((was, now)) { @trims(was, now) }

    if @drops(cell) {
      proof leaves_both(self, cells[..at], left, [cell], [], revision)
      continue
    }

    next = if @changes(cell) { cache.rewritten(cell, () => @trimmed(cell)) } else { cell }
    proof one_trimmed(self, cell, next, revision)
    proof leaves_both(self, cells[..at], left, [cell], [next], revision)
    left.push(next)
  }

  left
}

fn Horizon.trimmed(self, cell: Cell) -> Cell {
  claim @trims(cell, result)

  var past = cell.past?.value else return cell
  past.deletions.retain(it => not @cancels(it))
  Cell { ..cell, past: if past == Past {} { none } else { Frozen.of(past) } }
}
