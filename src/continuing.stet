// An edit that continues a step is made as any other is, and then credited to that step.
import ./cells { Cell, all_as_of, all_before, before_edit, is_just_edited, letters_of }
import ./runs { Runs }
import ./terms { Revision }
import ./proofs/letters { remarked }
import ./proofs/stories { erased, stories_of, story_of }

// Makes all that the edit `revision` has just done part of an earlier step. It has deleted
// `deleted_before` characters ahead of these cells.
pub fn join_step(edit cells: List<Cell>, revision: Revision, step: Revision, deleted_before: Int) {
  proved require 0 < step < revision and is_just_edited(cells, revision)
  proved require all_before(before_edit(cells, revision), revision)
  claim all_as_of(cells, revision)
  claim letters_of(cells) == remarked(letters_of(old cells), revision, step)
  claim erased(stories_of(cells), step)
    == erased(stories_of(before_edit(old cells, revision)), step)

  var deleted = deleted_before, runs = Runs.new()
  for edit cell in cells {
    invariant if runs.first is some((was, now)) { now.is_listing(was, step) }

    if cell.typed_in == revision {
      cell.typed_in = step
    } else if cell.deleted_in == revision {
      deleted += 1
      cell = runs.rewritten(cell, () => cell.listing(step, deleted))
    }
  }

  proof all_joined(old cells, cells, revision, step)
}

spec fn is_joined(was: Cell, now: Cell, revision: Revision, step: Revision) -> Bool {
  if was.typed_in == revision { return now == Cell { ..was, typed_in: step } }
  if was.deleted_in == revision { now.is_listing(was, step) } else { now == was }
}

proof fn one_joined(was: Cell, now: Cell, revision: Revision, step: Revision) {
  require 0 < step < revision and is_just_edited([was], revision)
  require all_before(before_edit([was], revision), revision) and is_joined(was, now, revision, step)

  claim now.is_as_of(revision)
  claim letters_of([now]) == remarked(letters_of([was]), revision, step)
  claim erased(stories_of([now]), step) == erased(stories_of(before_edit([was], revision)), step)

  prove was.is_as_of(revision)

  if was.typed_in != revision and was.deleted_in == revision {
    shown = Cell { ..was, deleted_in: none }
    prove before_edit([was], revision) == [shown]
    prove now.has(:stands(step))
    prove story_of(now).deletions == story_of(shown).deletions + [:stands(step)]
  }
}

proof fn all_joined(was: [Cell], now: [Cell], revision: Revision, step: Revision) {
  require 0 < step < revision and is_just_edited(was, revision)
  require all_before(before_edit(was, revision), revision) and was.size == now.size
  require every i in 0..was.size { is_joined(was[i], now[i], revision, step) }

  claim all_as_of(now, revision)
  claim letters_of(now) == remarked(letters_of(was), revision, step)
  claim erased(stories_of(now), step) == erased(stories_of(before_edit(was, revision)), step)

  if was.size > 0 {
    prove was == [was[0]] + was[1..] and now == [now[0]] + now[1..]
    prove before_edit(was, revision)
      == before_edit([was[0]], revision) + before_edit(was[1..], revision)
    prove letters_of(now) == letters_of([now[0]]) + letters_of(now[1..])
    prove remarked(letters_of(was), revision, step)
      == remarked(letters_of([was[0]]), revision, step)
        + remarked(letters_of(was[1..]), revision, step)
    stories.erase_both([now[0]], now[1..], step)
    stories.erase_both(before_edit([was[0]], revision), before_edit(was[1..], revision), step)
    one_joined(was[0], now[0], revision, step)
    all_joined(was[1..], now[1..], revision, step)
  }
}
