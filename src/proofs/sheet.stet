// What follows from a sheet's claims.
part of sheet

// A character is in the text just when the step that typed it stands, and none that deleted it
// does.
pub proof fn shows_its_stories(sheet: Sheet) {
  claim sheet.letters() == letters_in(sheet.stories())

  stories.shown_are_there(sheet.cells(), sheet.revision())
}

pub proof fn redo_cancels_undo(start: Sheet, undone: Sheet, redone: Sheet, step: Revision) {
  require undone.revision() == start.revision() + 1 and undone.is_after(start, :undo(step))
  require undone.can_redo(undone.revision()) and redone.is_after(undone, :redo(undone.revision()))

  claim redone.letters() == letters.remarked(start.letters(), step, redone.revision())
  claim redone.characters() == start.characters()

  pages.cells_are_as_of(start.pages, start.revision())
  shows_its_stories(start)
  redoing.redo_cancels_undo(
    start.cells(),
    undone.stories(),
    step,
    undone.revision(),
    redone.revision(),
    undone.heading.horizon(),
  )
}
