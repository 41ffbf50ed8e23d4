// Why an edit that joins a step changes nothing but whose work it is.
part of continuing

spec fn is_joined(was: Cell, now: Cell, revision: Revision, step: Revision) -> Bool {
  if was.typed_in == revision { return now == Cell { ..was, typed_in: step } }
  if was.deleted_in == revision { now.is_listing(was, step) } else { now == was }
}

proof fn one_joined(was: Cell, now: Cell, revision: Revision, step: Revision) {
  require 0 < step < revision and is_just_edited([was], revision)
  require all_before(before_edit([was], revision), revision) and is_joined(was, now, revision, step)

  claim now.is_as_of(revision)
  claim letters_of([now]) == remarked(letters_of([was]), revision, step)
  claim erased(stories_of([now]), step) == erased(stories_of(before_edit([was], revision)), step)

  prove was.is_as_of(revision)

  if was.typed_in != revision and was.deleted_in == revision {
    shown = Cell { ..was, deleted_in: none }
    prove before_edit([was], revision) == [shown]
    prove now.has(:stands(step))
    prove story_of(now).deletions == story_of(shown).deletions + [:stands(step)]
  }
}

proof fn all_joined(was: [Cell], now: [Cell], revision: Revision, step: Revision) {
  require 0 < step < revision and is_just_edited(was, revision)
  require all_before(before_edit(was, revision), revision) and was.size == now.size
  require every i in 0..was.size { is_joined(was[i], now[i], revision, step) }

  claim all_as_of(now, revision)
  claim letters_of(now) == remarked(letters_of(was), revision, step)
  claim erased(stories_of(now), step) == erased(stories_of(before_edit(was, revision)), step)

  if was.size > 0 {
    prove was == [was[0]] + was[1..] and now == [now[0]] + now[1..]
    prove before_edit(was, revision)
      == before_edit([was[0]], revision) + before_edit(was[1..], revision)
    prove letters_of(now) == letters_of([now[0]]) + letters_of(now[1..])
    prove remarked(letters_of(was), revision, step)
      == remarked(letters_of([was[0]]), revision, step)
        + remarked(letters_of(was[1..]), revision, step)
    stories.erase_both([now[0]], now[1..], step)
    stories.erase_both(before_edit([was[0]], revision), before_edit(was[1..], revision), step)
    one_joined(was[0], now[0], revision, step)
    all_joined(was[1..], now[1..], revision, step)
  }
}
