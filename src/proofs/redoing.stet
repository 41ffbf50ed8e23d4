// Why a redo only removes what its step deleted, and cancels the undo before it. This is only for
// proofs.
import ../cells { Cell, all_before }
import ../forgetting { Horizon }
import ../terms { Revision }
import ./letters { Letter, is_within, remarked }
import ./stories { Story, after, first_apart, letters_in, remembered, stories_of }

// The letters of a text, apart from those whose deletion that undo took back.
pub spec fn not_restored_by(stories: [Story], undo: Revision) -> [Letter] {
  letters_in(stories.filter(story => not story.deletions.has(:undone(undo))))
}

pub proof fn redo_spares(stories: [Story], undo: Revision, revision: Revision) {
  claim is_within(not_restored_by(stories, undo), letters_in(after(stories, :redo(undo), revision)))

  if stories.size > 0 {
    redo_spares(stories[1..], undo, revision)
    first_apart(stories, :redo(undo), revision)
    (was, now) = (stories[0], stories[0].after(:redo(undo), revision))
    prove not_restored_by(stories, undo)
      == not_restored_by([was], undo) + not_restored_by(stories[1..], undo)
  }
}

spec fn is_before(story: Story, undo: Revision) -> Bool {
  story.undone_in != undo and not story.deletions.has(:undone(undo))
}

// `undone` is what's left once that step is undone, and all up to the horizon is forgotten.
pub proof fn redo_cancels_undo(
  cells: [Cell],
  undone: [Story],
  step: Revision,
  undo: Revision,
  redo: Revision,
  horizon: Horizon,
) {
  spec whole = after(stories_of(cells), :undo(step), undo)

  require all_before(cells, undo) and undo > horizon.undos and not horizon.discarded.has(undo)
  require remembered(undone, horizon) == remembered(whole, horizon)

  claim letters_in(after(undone, :redo(undo), redo))
    == remarked(letters_in(stories_of(cells)), step, redo)

  there_and_back(stories_of(cells), step, undo, redo)
  redo_after_forgetting(undone, undo, redo, horizon)
  redo_after_forgetting(whole, undo, redo, horizon)
}

proof fn there_and_back(all: [Story], step: Revision, undo: Revision, redo: Revision) {
  require every story in all { is_before(story, undo) }

  spec undone = after(all, :undo(step), undo)
  claim letters_in(after(undone, :redo(undo), redo)) == remarked(letters_in(all), step, redo)

  if all.size > 0 {
    there_and_back(all[1..], step, undo, redo)
    first_apart(all, :undo(step), undo)
    first_apart(undone, :redo(undo), redo)
    one_there_and_back(all[0], step, undo, redo)
  }
}

proof fn one_there_and_back(story: Story, step: Revision, undo: Revision, redo: Revision) {
  require is_before(story, undo)

  spec back = story.after(:undo(step), undo).after(:redo(undo), redo)
  claim letters_in([back]) == remarked(letters_in([story]), step, redo)
}

proof fn redo_after_forgetting(all: [Story], undo: Revision, redo: Revision, horizon: Horizon) {
  require undo > horizon.undos and not horizon.discarded.has(undo)

  claim letters_in(after(remembered(all, horizon), :redo(undo), redo))
    == letters_in(after(all, :redo(undo), redo))

  if all.size > 0 {
    redo_after_forgetting(all[1..], undo, redo, horizon)
    first_apart(all, :redo(undo), redo)
    prove remembered(all, horizon) == remembered([all[0]], horizon) + remembered(all[1..], horizon)
    one_after_forgetting(all[0], undo, redo, horizon)
  }
}

proof fn one_after_forgetting(story: Story, undo: Revision, redo: Revision, horizon: Horizon) {
  require undo > horizon.undos and not horizon.discarded.has(undo)

  spec redone = story.after(:redo(undo), redo)
  claim letters_in(after(remembered([story], horizon), :redo(undo), redo)) == letters_in([redone])

  prove story.since(horizon).after(:redo(undo), redo).is_there() == redone.is_there()
}
