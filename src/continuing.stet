// An edit that continues a step is made as any other is, and then credited to that step.
part proofs/continuing

import ./cells { Cell, all_as_of, all_before, before_edit, is_just_edited, letters_of }
import ./pasts { PastCache }
import ./terms { Revision }
import ./proofs/letters { remarked }
import ./proofs/stories { erased, stories_of, story_of }

// Makes all that the edit `revision` has just done part of an earlier step. It has deleted
// `deleted_before` characters ahead of these cells.
pub fn join_step(edit cells: List<Cell>, revision: Revision, step: Revision, deleted_before: Int) {
  proved require 0 < step < revision and is_just_edited(cells, revision)
  proved require all_before(before_edit(cells, revision), revision)
  claim all_as_of(cells, revision)
  claim letters_of(cells) == remarked(letters_of(old cells), revision, step)
  claim erased(stories_of(cells), step)
    == erased(stories_of(before_edit(old cells, revision)), step)

  var deleted = deleted_before, cache = PastCache.new()
  for edit cell in cells {
    invariant if cache.first is some((was, now)) { now.is_listing(was, step) }

    if cell.typed_in == revision {
      cell.typed_in = step
    } else if cell.deleted_in == revision {
      deleted += 1
      cell = cache.rewritten(cell, () => cell.listing(step, deleted))
    }
  }

  proof all_joined(old cells, cells, revision, step)
}
