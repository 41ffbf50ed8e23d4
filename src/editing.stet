// Makes an edit to a text's pages. Only those on which it types or deletes are rewritten, so what
// it costs doesn't depend on how much it keeps, or how much deleted text it passes.
import ./cells { Cell, all_as_of, all_before, before_edit, letters_of }
import ./changes { Part, Place, steps_of }
import ./continuing
import ./letters { traced, typed_by }
import ./pages { PageSize, Pages, are_as_of, cells_of, joined, length_of, paginate }
import ./placing { Places }
import ./steps { reach }
import ./stories { erased, stories_of }
import ./terms { Revision, max_length }

// An edit that becomes that revision, as part of that step.
pub data Rewrite { revision: Revision, step: Revision, places: Places }

// Whether `now` are the cells with those steps made to them, and nothing else.
pub spec fn Rewrite.makes(self, was: [Cell], steps: [steps.Step], now: [Cell]) -> Bool {
  reach(steps) <= letters_of(was).size
    and letters_of(now) == traced(steps, letters_of(was), @step)
    and erased(stories_of(now), @step) == erased(stories_of(was), @step)
}

pub fn Rewrite.applied_to(self, all: Pages, change: [Part], page_size: PageSize) -> Pages {
  proved require 0 < @step <= @revision and are_as_of(all, @revision - 1)
  proved require reach(steps_of(change)) <= letters_of(joined(all)).size
  proved require typed_by(steps_of(change)).size <= max_length
  claim are_as_of(result, @revision) and @makes(joined(all), steps_of(change), joined(result))

  // Typing that crossed a deletion may move as far as this page, and can't be parted from it.
  placed_to = pages.holding(all, @places.furthest)
  var out = Pages(), place = Place.new(), at = 0, deleted = 0
  out.reserve(all.size)
  while not place.has_read(change) {
    var to = min(at + 1, all.size)
    var local = place.read(change, length_of(all[at..to]))
    if local.all(part => part is :keep(_)) {
      out.extend(all[at..to])
    } else {
      if to < placed_to {
        local.append(place.read(change, length_of(all[to..placed_to])))
        to = placed_to
      }

      rewritten = @stretch(all[..at], cells_of(all[at..to]), local, deleted, at < placed_to)
      out.append(paginate(rewritten, @revision, page_size, out.size))
      deleted += changes.count_deleted(local)
    }

    at = to
  }

  out.extend(all[at..])
  out
}

// Edits the cells that come after the pages `before`, in which it has deleted that many characters.
fn Rewrite.stretch(
  self,
  before: [Frozen<pages.Page>],
  was: [Cell],
  change: [Part],
  deleted: Int,
  has_places: Bool,
) -> List<Cell> {
  proved require 0 < @step <= @revision and all_before(was, @revision)
  proved require reach(steps_of(change)) <= letters_of(was).size
  proved require typed_by(steps_of(change)).size <= max_length
  claim all_as_of(result, @revision) and @makes(was, steps_of(change), result)

  var now = cells.edited(was, change, @revision)
  if has_places {
    now = @places.applied_to(now, @revision, before.sum(page => page.cells.size))
  }

  proof stories.edit_is_erased(now, @revision)
  proof letters.remark_typing(steps_of(change), letters_of(was), @revision, @step)
  if @step != @revision { continuing.join_step(edit now, @revision, @step, deleted) }
  now
}
