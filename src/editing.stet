// Makes an edit to a text's pages. Only those on which it types or deletes are rewritten, so what
// it costs doesn't depend on how much it keeps, or how much deleted text it passes.
part proofs/editing

import ./cells { Cell, all_as_of, all_before, letters_of }
import ./changes { Bookmark, Change, Part, atoms_of }
import ./continuing
import ./pages { Page, PageSize, Pages, are_as_of, cells_of, joined, length_of, paginate }
import ./placing { Destinations }
import ./terms { Revision, max_length }
import ./proofs/atoms { Atom, reach }
import ./proofs/letters { traced, typed_by }
import ./proofs/stories { erased, stories_of }

// An edit that becomes that revision, as part of that step.
pub data Rewrite { revision: Revision, step: Revision, destinations: Destinations }

// Whether `now` are the cells with those atoms made to them, and nothing else.
pub spec fn Rewrite.makes(self, was: [Cell], atoms: [Atom], now: [Cell]) -> Bool {
  reach(atoms) <= letters_of(was).size
    and letters_of(now) == traced(atoms, letters_of(was), @step)
    and erased(stories_of(now), @step) == erased(stories_of(was), @step)
}

pub fn Rewrite.edit_pages(self, all: Pages, change: [Part], page_size: PageSize) -> Pages {
  proved require 0 < @step <= @revision and are_as_of(all, @revision - 1)
  proved require reach(atoms_of(change)) <= letters_of(joined(all)).size
  proved require typed_by(atoms_of(change)).size <= max_length
  claim are_as_of(result, @revision) and @makes(joined(all), atoms_of(change), joined(result))

  placed_to = pages.holding(all, @destinations.furthest)
  var out = Pages(), bookmark = Bookmark.new(), at = 0, deleted = 0
  out.reserve(all.size)
  spec var done: [Atom] = []
  while not bookmark.has_read(change) {
    invariant bookmark.is_in(change) and done + bookmark.rest(change) == atoms_of(change)
    invariant 0 <= at <= all.size and are_as_of(out, @revision)
    invariant @makes(joined(all[..at]), done, joined(out))
    invariant bookmark.has_read(change) or reach(done) == letters_of(joined(all[..at])).size

    (to, local) = next_stretch(all, at, placed_to, change, edit bookmark)
    spec (was, before) = (joined(all[at..to]), joined(out))
    if only_keeps(local) {
      proof keeping_makes(self, was, local)
      out.extend(all[at..to])
    } else {
      proof pages.cells_are_as_of(all[at..to], @revision - 1)
      rewritten = @edit_stretch(all[..at], cells_of(all[at..to]), local, deleted, at < placed_to)
      out.append(paginate(rewritten, @revision, page_size, out.size))
      deleted += changes.count_deleted(local)
    }

    prove joined(all[..to]) == joined(all[..at]) + was
    proof in_turn(
      self,
      joined(all[..at]),
      done,
      before,
      was,
      atoms_of(local),
      joined(out)[before.size..],
    )
    spec done = done + atoms_of(local)
    at = to
  }

  spec rest = joined(all[at..])
  prove joined(all) == joined(all[..at]) + rest
  proof in_turn(self, joined(all[..at]), done, joined(out), rest, [], rest)
  out.extend(all[at..])
  out
}

fn only_keeps(change: [Part]) -> Bool { change.all(part => part is :keep(_)) }

// Returns where the stretch of pages that starts at `at` ends, and reads what the change does to
// it. It's one page, but typing that crossed a deletion may have to move as far as `placed_to`.
fn next_stretch(
  all: Pages,
  at: Size,
  placed_to: Size,
  change: [Part],
  edit bookmark: Bookmark,
) -> (Size, Change) {
  proved require at <= all.size and placed_to <= all.size and bookmark.is_in(change)
  spec length = letters_of(joined(all[at..result.0])).size
  claim at <= result.0 <= all.size and bookmark.is_in(change)
  claim atoms_of(result.1) + bookmark.rest(change) == (old bookmark).rest(change)
  claim reach(atoms_of(result.1)) <= length
  claim bookmark.has_read(change) or reach(atoms_of(result.1)) == length

  to = min(at + 1, all.size)
  var local = bookmark.read(change, length_of(all[at..to]))
  if to >= placed_to or only_keeps(local) { return (to, local) }
  local.append(bookmark.read(change, length_of(all[to..placed_to])))
  (placed_to, local)
}

// Edits the cells that come after the pages `before`, in which it has deleted that many characters.
fn Rewrite.edit_stretch(
  self,
  before: [Frozen<Page>],
  was: [Cell],
  change: [Part],
  deleted: Int,
  has_destinations: Bool,
) -> List<Cell> {
  proved require 0 < @step <= @revision and all_before(was, @revision)
  proved require reach(atoms_of(change)) <= letters_of(was).size
  proved require typed_by(atoms_of(change)).size <= max_length
  claim all_as_of(result, @revision) and @makes(was, atoms_of(change), result)

  var now = cells.edited(was, change, @revision)
  if has_destinations {
    now = @destinations.move_typing(now, @revision, before.sum(page => page.cells.size))
  }

  proof stories.edit_is_erased(now, @revision)
  proof letters.remark_typing(atoms_of(change), letters_of(was), @revision, @step)
  if @step != @revision { continuing.join_step(edit now, @revision, @step, deleted) }
  now
}
