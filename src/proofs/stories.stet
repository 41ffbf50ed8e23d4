// What has happened to each character, however its cell stores that, and what an undo or a redo
// does to it. This is only for proofs.
import ../cells { Cell, Deletion, all_as_of, all_before, before_edit, letters_of }
import ../forgetting { Horizon }
import ../reversing { Reversal }
import ../terms { Revision }
import ./atoms { Atom, applied, reach }
import ./letters { Letter, apart_from, chars_of, is_within }

pub spec data Story {
  char: Char,
  typed_in: Revision,
  undone_in: Revision?,  // The undo that has taken back the step that typed it.
  deletions: List<Deletion>,
}

pub spec fn story_of(cell: Cell) -> Story {
  listed = if cell.past is some(past) { past.deletions } else { [] }
  plain = if cell.plain_deletion() is some(step) { [Deletion.stands(step)] } else { [] }
  Story {
    char: cell.char,
    typed_in: cell.typed_in,
    undone_in: cell.undone_in(),
    deletions: listed + plain,
  }
}

pub spec fn stories_of(cells: [Cell]) -> [Story] { cells.map(cell => story_of(cell)) }

// The step that typed it stands, and no step that deleted it stands.
pub spec fn Story.is_there(self) -> Bool {
  @undone_in is none and every deletion in @deletions { deletion is not :stands(_) }
}

pub spec fn letters_in(stories: [Story]) -> [Letter] {
  stories.filter(it => it.is_there()).map(it => Letter { char: it.char, mark: it.typed_in })
}

pub proof fn belongs_if_there(cell: Cell) {
  claim cell.belongs_in_text() == story_of(cell).is_there()
}

// The cells that are shown are just the characters that should be there.
pub proof fn shown_are_there(cells: [Cell], revision: Revision) {
  require all_as_of(cells, revision)

  claim letters_of(cells) == letters_in(stories_of(cells))

  if cells.size > 0 {
    belongs_if_there(cells[0])
    prove letters_of([cells[0]]) == letters_in([story_of(cells[0])])
    prove stories_of(cells) == [story_of(cells[0])] + stories_of(cells[1..])
    shown_are_there(cells[1..], revision)
  }
}

// ## Undoing and redoing

// An undo takes back all that its step did. A redo makes all that stand again, as its own step.
pub spec fn Story.after(self, reversal: Reversal, revision: Revision) -> Story {
  match reversal {
    :undo(step) => Story {
      ..self,
      undone_in: if @typed_in == step and @undone_in is none { revision } else { @undone_in },
      deletions: @deletions.map(it => if it == :stands(step) { :undone(revision) } else { it }),
    }
    :redo(undo) => Story {
      char: @char,
      typed_in: if @undone_in == undo { revision } else { @typed_in },
      undone_in: if @undone_in == undo { none } else { @undone_in },
      deletions: @deletions.map(it => if it == :undone(undo) { :stands(revision) } else { it }),
    }
  }
}

pub spec fn after(stories: [Story], reversal: Reversal, revision: Revision) -> [Story] {
  stories.map(story => story.after(reversal, revision))
}

pub spec fn atom_between(was: Story, now: Story) -> [Atom] {
  if was.is_there() {
    return [if now.is_there() { Atom.keep } else { Atom.delete }]
  }

  if now.is_there() { [Atom.insert(now.char)] } else { [] }
}

// What it does to the text.
pub spec fn atoms_for(stories: [Story], reversal: Reversal, revision: Revision) -> [Atom] {
  stories.flat_map(story => atom_between(story, story.after(reversal, revision)))
}

pub proof fn first_apart(stories: [Story], reversal: Reversal, revision: Revision) {
  require stories.size > 0

  claim letters_in(stories) == letters_in([stories[0]]) + letters_in(stories[1..])
  claim letters_in(after(stories, reversal, revision))
    == letters_in([stories[0].after(reversal, revision)])
      + letters_in(after(stories[1..], reversal, revision))
}

pub proof fn atoms_reverse(stories: [Story], reversal: Reversal, revision: Revision) {
  spec (atoms, text) = (atoms_for(stories, reversal, revision), chars_of(letters_in(stories)))
  claim reach(atoms) == text.size
  claim applied(atoms, text) == chars_of(letters_in(after(stories, reversal, revision)))

  if stories.size > 0 {
    atoms_reverse(stories[1..], reversal, revision)
    first_apart(stories, reversal, revision)
    prove atoms
      == atom_between(stories[0], stories[0].after(reversal, revision))
        + atoms_for(stories[1..], reversal, revision)
  }
}

// An undo leaves in the text every letter that another step typed, in the same order, and none
// that its own step did.
pub proof fn undo_spares(stories: [Story], step: Revision, revision: Revision) {
  spec left = letters_in(after(stories, :undo(step), revision))
  claim is_within(apart_from(letters_in(stories), [step]), left)
  claim every letter in left { letter.mark != step }

  if stories.size > 0 {
    undo_spares(stories[1..], step, revision)
    first_apart(stories, :undo(step), revision)
  }
}

// ## Editing and forgetting

// The stories as if that step had never been made.
pub spec fn erased(stories: [Story], step: Revision) -> [Story] {
  stories.filter(story => story.typed_in != step).map(story => story.undeleted_by(step))
}

spec fn Story.undeleted_by(self, step: Revision) -> Story {
  Story { ..self, deletions: @deletions.filter(it => it != :stands(step)) }
}

pub proof fn erase_both(first: [Cell], second: [Cell], step: Revision) {
  claim erased(stories_of(first + second), step)
    == erased(stories_of(first), step) + erased(stories_of(second), step)
}

pub proof fn edit_is_erased(cells: [Cell], revision: Revision) {
  require all_before(before_edit(cells, revision), revision)

  claim erased(stories_of(cells), revision)
    == erased(stories_of(before_edit(cells, revision)), revision)

  if cells.size > 0 {
    prove cells == [cells[0]] + cells[1..]
    prove before_edit(cells, revision)
      == before_edit([cells[0]], revision) + before_edit(cells[1..], revision)
    prove erased(stories_of([cells[0]]), revision)
      == erased(stories_of(before_edit([cells[0]], revision)), revision)
    edit_is_erased(cells[1..], revision)
  }
}

spec fn is_final(undo: Revision, horizon: Horizon) -> Bool {
  undo <= horizon.undos or horizon.discarded.has(undo)
}

pub spec fn Story.is_gone_for_good(self, horizon: Horizon) -> Bool {
  (@undone_in is some(undo) and is_final(undo, horizon))
    or any deletion in @deletions { deletion is :stands(step) and step <= horizon.steps }
}

pub spec fn Story.since(self, horizon: Horizon) -> Story {
  deletions = @deletions.filter(it => not (it is :undone(undo) and is_final(undo, horizon)))
  Story { ..self, deletions }
}

// The stories apart from what can no longer be undone or redone.
pub spec fn remembered(stories: [Story], horizon: Horizon) -> [Story] {
  stories.filter(story => not story.is_gone_for_good(horizon)).map(story => story.since(horizon))
}

pub proof fn forgetting_again(story: Story, horizon: Horizon) {
  claim story.since(horizon).is_there() == story.is_there()
  claim remembered([story.since(horizon)], horizon) == remembered([story], horizon)
}

// Forgetting what's older than a step doesn't get in the way of erasing it.
pub proof fn erase_after_forgetting(stories: [Story], step: Revision, horizon: Horizon) {
  claim if horizon.steps < step {
    erased(remembered(stories, horizon), step) == remembered(erased(stories, step), horizon)
  }

  if stories.size > 0 and horizon.steps < step {
    (first, rest) = ([stories[0]], stories[1..])
    erase_one_after_forgetting(stories[0], step, horizon)
    erase_after_forgetting(rest, step, horizon)
    in_two_parts(first, rest, step, horizon)
    in_two_parts(remembered(first, horizon), remembered(rest, horizon), step, horizon)
    in_two_parts(erased(first, step), erased(rest, step), step, horizon)
  }
}

proof fn in_two_parts(first: [Story], second: [Story], step: Revision, horizon: Horizon) {
  claim erased(first + second, step) == erased(first, step) + erased(second, step)
  claim remembered(first + second, horizon)
    == remembered(first, horizon) + remembered(second, horizon)
}

proof fn erase_one_after_forgetting(story: Story, step: Revision, horizon: Horizon) {
  require horizon.steps < step

  claim erased(remembered([story], horizon), step) == remembered(erased([story], step), horizon)

  prove story.undeleted_by(step).is_gone_for_good(horizon) == story.is_gone_for_good(horizon)

  in_either_order(story, step, horizon)
}

proof fn in_either_order(story: Story, step: Revision, horizon: Horizon) {
  decreases story.deletions.size

  claim story.undeleted_by(step).since(horizon) == story.since(horizon).undeleted_by(step)

  if story.deletions.size > 0 {
    in_either_order(Story { ..story, deletions: story.deletions[1..] }, step, horizon)
  }
}
