// Why forgetting changes neither the text nor what can still be undone or redone.
part of forgetting

// Whether the cells have the same text, and the same stories as far as those are remembered.
spec fn Horizon.leaves(self, was: [Cell], now: [Cell], revision: Revision) -> Bool {
  opaque

  all_as_of(now, revision)
    and letters_of(now) == letters_of(was)
    and remembered(stories_of(now), self) == remembered(stories_of(was), self)
}

spec fn Horizon.trims(self, was: Cell, now: Cell) -> Bool {
  (earlier, later) = (was.past?.value else Past {}, now.past?.value else Past {})
  (now.char, now.typed_in, now.deleted_in) == (was.char, was.typed_in, was.deleted_in)
    and (later.undone_in, later.number) == (earlier.undone_in, earlier.number)
    and later.deletions == earlier.deletions.filter(it => not @cancels(it))
}

proof fn one_trimmed(horizon: Horizon, was: Cell, now: Cell, revision: Revision) {
  require was.is_as_of(revision) and (now == was or horizon.trims(was, now))

  claim horizon.leaves([was], [now], revision)

  if now != was {
    prove story_of(now) == story_of(was).since(horizon)
    stories.forgetting_again(story_of(was), horizon)
    stories.belongs_if_there(was)
    stories.belongs_if_there(now)
    prove now.is_as_of(revision)
  }
}

proof fn leaves_both(
  horizon: Horizon,
  was: [Cell],
  now: [Cell],
  more_was: [Cell],
  more_now: [Cell],
  revision: Revision,
) {
  require horizon.leaves(was, now, revision) and horizon.leaves(more_was, more_now, revision)

  claim horizon.leaves(was + more_was, now + more_now, revision)
}

proof fn more_pages(
  horizon: Horizon,
  all: Pages,
  from: Int,
  to: Int,
  left: Pages,
  more: Pages,
  revision: Revision,
) {
  require 0 <= from <= to <= all.size
  require horizon.leaves(joined(all[..from]), joined(left), revision)
  require horizon.leaves(joined(all[from..to]), joined(more), revision)

  claim horizon.leaves(joined(all[..to]), joined(left + more), revision)

  leaves_both(
    horizon,
    joined(all[..from]),
    joined(left),
    joined(all[from..to]),
    joined(more),
    revision,
  )
}
