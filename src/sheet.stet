// A document's text at one revision, and the next one that an edit, an undo or a redo makes of it.
// The work on its pages is in editing.stet, reversing.stet and forgetting.stet.
part proofs/sheet

import ./cells { Cell, letters_of, text_of }
import ./changes { Change, Part, atoms_of }
import ./editing { Rewrite }
import ./forgetting { Horizon }
import ./notes { Notes }
import ./origins { Origin }
import ./pages { PageSize, Pages, are_as_of, joined, length_of }
import ./placing
import ./reversing { Reversal }
import ./terms { Refusal, Revision, max_length }
import ./proofs/atoms { applied, reach }
import ./proofs/letters { Letter, apart_from, is_within, marked, traced, typed_by }
import ./proofs/redoing { not_restored_by }
import ./proofs/stories { Story, erased, letters_in, remembered, stories_of }

pub data Heading {
  revision: Revision = 0,
  forgotten_through: Revision = 0,        // What steps up to this one deleted is gone.
  undos_forgotten_through: Revision = 0,  // So is what undos up to this one took back.
  counted_from: Revision = 0,
  removed: Int = 0,  // How many characters `counted_from` and the later revisions have removed.

  // Whether there has been a redo, or a step of several edits. Until then, the document has to
  // behave just as it did before there were any.
  has_steps: Bool = false,
}

pub fn Heading.horizon(self) -> Horizon {
  Horizon { steps: @forgotten_through, undos: @undos_forgotten_through }
}

pub type Sheet {
  pub readonly heading: Heading,
  pub readonly pages: Pages,
  page_size: PageSize,
  kept: Size,  // How many characters can be removed before anything is forgotten.
}
  claim are_as_of(@pages, @heading.revision)
  claim @heading.undos_forgotten_through <= @heading.counted_from <= @heading.revision

// By default, even deleting the longest text can be undone, and undoing it can be redone.
pub fn Sheet.new(
  heading: Heading = Heading {},
  take pages: Pages = [],
  page_size: PageSize = 1_024,
  kept: Size = max_length,
) -> Sheet {
  require are_as_of(pages, heading.revision)
  require heading.undos_forgotten_through <= heading.counted_from <= heading.revision

  Sheet { heading, pages, page_size, kept }
}

pub fn Sheet.revision(self) -> Revision { @heading.revision }

pub spec fn Sheet.cells(self) -> [Cell] { joined(@pages) }

pub spec fn Sheet.characters(self) -> [Char] { text_of(joined(@pages)) }

// Each character with the step that typed it.
pub spec fn Sheet.letters(self) -> [Letter] { letters_of(joined(@pages)) }

pub spec fn Sheet.stories(self) -> [Story] { stories_of(joined(@pages)) }

// In characters.
pub fn Sheet.length(self) -> Size { length_of(@pages) }

pub fn Sheet.text(self) -> Text {
  claim result.chars.remaining() == @characters()

  var text = ""
  for index, page in @pages {
    invariant text.chars.remaining() == text_of(joined(@pages[..index]))

    for at, cell in page.cells {
      invariant text.chars.remaining()
        == text_of(joined(@pages[..index])) + text_of(page.cells[..at])

      if cell.is_shown() { text.push_char(cell.char) }
    }
  }

  text
}

fn Sheet.next_revision(self) -> Revision {
  Revision.of(Int(@revision()) + 1) else fail Refusal.full
}

// Returns the next revision, which has those pages.
fn Sheet.followed_by(self, revision: Revision, take all: Pages) -> Sheet {
  proved require revision > @revision() and are_as_of(all, revision)
  claim if succeeds {
    identical(result.pages, old all) and result.heading == Heading { ..@heading, revision }
  }

  // It's only refused at a limit.
  claim if text_of(joined(old all)).size > max_length { fails Refusal.too_long } else { succeeds }

  if length_of(all) > max_length { fail Refusal.too_long }
  Sheet {
    heading: Heading { ..@heading, revision },
    pages: all,
    page_size: @page_size,
    kept: @kept,
  }
}

// ## Editing

// Returns the next revision, which has this change. Its inserts go in front of any deleted text at
// their places, except as far as `notes` says that they were made inside it. It starts a step,
// unless one is `continued`.
pub fn Sheet.edited(
  self,
  change: [Part],
  notes: Notes = Notes.new(),
  continued: Revision? = none,
) -> Sheet {
  require 0 < (continued else 1) and (continued else 0) <= @revision()
  claim if succeeds {
    result.characters() == applied(atoms_of(change), @characters())
  }

  claim if reach(atoms_of(change)) <= @characters().size {
    succeeds or fails Refusal.too_long or fails Refusal.full
  }

  // What it types is marked with its step, and all that it keeps has the mark that it had.
  claim if succeeds {
    result.revision() == @revision() + 1
      and reach(atoms_of(change)) <= @letters().size
      and result.letters() == traced(atoms_of(change), @letters(), continued else result.revision())
  }

  claim if succeeds and continued is none {
    marked(result.letters(), result.revision()) == typed_by(atoms_of(change))
  }

  // Apart from what its step has done, each character has the story that it had, unless forgotten.
  claim if succeeds and result.can_undo(continued else result.revision()) {
    (step, horizon) = (continued else result.revision(), result.heading.horizon())
    remembered(erased(result.stories(), step), horizon)
      == remembered(erased(@stories(), step), horizon)
  }

  if changes.reach(change) > @length() { fail Refusal.out_of_range }
  if changes.count_typed(change) > max_length { fail Refusal.too_long }

  proof pages.cells_are_as_of(@pages, @revision())
  revision = @next_revision()
  destinations = placing.find_destinations(@pages, notes, @heading.has_steps)
  rewrite = Rewrite { revision, step: continued else revision, destinations }
  var next = @followed_by(revision, rewrite.edit_pages(@pages, change, @page_size))
  if continued is not none { next.heading.has_steps = true }
  spec (whole, mark) = (next.stories(), continued else next.revision())
  removed = changes.count_deleted(change)
  forgetting.forget_oldest(edit next.heading, edit next.pages, removed, @kept, @page_size)
  proof stories.erase_after_forgetting(whole, mark, next.heading.horizon())
  proof letters.typing_is_marked(atoms_of(change), @letters(), next.revision())
  proof letters.tracing_applies(atoms_of(change), @letters(), mark)
  next
}

// ## Undoing and redoing

pub fn Sheet.can_undo(self, step: Revision) -> Bool { step > @heading.forgotten_through }

pub fn Sheet.can_redo(self, undo: Revision) -> Bool { undo > @heading.undos_forgotten_through }

pub fn Sheet.can_reverse(self, reversal: Reversal) -> Bool {
  match reversal {
    :undo(step) => @can_undo(step)
    :redo(undo) => @can_redo(undo)
  }
}

// Whether this is `before` with that reversal made to every character that's remembered.
pub spec fn Sheet.is_after(self, before: Sheet, reversal: Reversal) -> Bool {
  reversed = stories.after(before.stories(), reversal, @revision())
  @letters() == letters_in(reversed)
    and remembered(@stories(), @heading.horizon()) == remembered(reversed, @heading.horizon())
}

// Returns the next revision, which is that undo or redo, the change that gets there, and where its
// inserts came from if the document has steps.
pub fn Sheet.reversed(self, reversal: Reversal) -> (Sheet, Change, List<Origin>) {
  require @can_reverse(reversal)

  // The change that everyone is sent gives them the server's new text.
  claim if succeeds {
    result.0.characters() == applied(atoms_of(result.1), @characters())
  }

  claim if succeeds { reach(atoms_of(result.1)) <= @characters().size }
  claim succeeds or fails Refusal.too_long or fails Refusal.full

  // The whole step is reversed, on every page.
  claim if succeeds {
    result.0.revision() == @revision() + 1 and result.0.is_after(self, reversal)
  }

  // An undo leaves every letter that another step typed, in order, and none that its step did.
  claim if succeeds and reversal is :undo(step) {
    is_within(apart_from(@letters(), [step]), result.0.letters())
      and every letter in result.0.letters() { letter.mark != step }
  }

  // A redo leaves every letter that its step hadn't deleted, and an undo can be redone at once.
  claim if succeeds and reversal is :redo(undo) {
    is_within(not_restored_by(@stories(), undo), result.0.letters())
  }

  claim if succeeds { result.0.can_redo(result.0.revision()) }

  revision = @next_revision()
  (all, change, oldest) = reversal.reverse_pages(@pages, revision, @page_size)
  has_steps = @heading.has_steps or reversal is :redo(_)
  restores = if has_steps and oldest is some(from) {
    origins.origins_of(@pages, all, from)
  } else {
    []
  }

  var next = @followed_by(revision, all)
  proof stories.undo_spares(@stories(), reversal.target(), revision)
  proof redoing.redo_spares(@stories(), reversal.target(), revision)
  next.heading.has_steps = has_steps
  proof shows_its_stories(next)
  removed = changes.count_deleted(change)
  forgetting.forget_oldest(edit next.heading, edit next.pages, removed, @kept, @page_size)
  (next, change, restores)
}

// Drops what was only kept for redoing those undos.
pub fn Sheet.discard(edit self, undos: Set<Revision>) {
  spec horizon = Horizon { discarded: undos }
  claim @letters() == (old self).letters() and @heading == old @heading
  claim remembered(@stories(), horizon) == remembered((old self).stories(), horizon)

  forgetting.discard(edit @pages, undos, @heading.revision, @page_size)
}
