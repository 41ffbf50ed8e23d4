// Why an undo or a redo changes each cell as its story says, and sends the change that matches.
part of reversing

proof fn listing_keeps_story(was: Cell, now: Cell, step: Revision, revision: Revision) {
  require was.is_as_of(revision)
  require now == was or (was.plain_deletion() == step and now.is_listing(was, step))

  claim story_of(now) == story_of(was) and now.is_as_of(revision)
}

proof fn turns_alike(first: (Cell, Cell)?, char: Char, reversal: Reversal, revision: Revision) {
  claim if first is some((was, now)) and reversal.turns(was, now, revision) {
    reversal.turns(Cell { ..was, char }, Cell { ..now, char }, revision)
  }
}

proof fn one_more(cells: [Cell], at: Int, next: Cell, reversal: Reversal, revision: Revision) {
  require 0 <= at < cells.size and all_before(cells, revision)
  require reversal.turns(cells[at], next, revision)

  spec (done, more) = (stories_of(cells[..at]), stories_of(cells[..at + 1]))
  claim next.is_as_of(revision)
  claim stories.after(more, reversal, revision)
    == stories.after(done, reversal, revision) + [story_of(next)]
  claim atoms_for(more, reversal, revision)
    == atoms_for(done, reversal, revision) + atom_between(cells[at], next)

  stories.belongs_if_there(cells[at])
}

spec fn atom_between(was: Cell, now: Cell) -> [Atom] {
  if was.is_shown() {
    return [if now.is_shown() { Atom.keep } else { Atom.delete }]
  }

  if now.is_shown() { [Atom.insert(was.char)] } else { [] }
}

proof fn all_untouched(cells: [Cell], reversal: Reversal, revision: Revision) {
  require reversal.passes_by(cells) and all_before(cells, revision)

  claim reversal.leads(cells, cells, repeated(:keep, text_of(cells).size), revision)

  if cells.size > 0 {
    all_untouched(cells[1..], reversal, revision)
    stories.belongs_if_there(cells[0])
    prove story_of(cells[0]).after(reversal, revision) == story_of(cells[0])
  }
}

proof fn leads_on(
  reversal: Reversal,
  was: [Cell],
  now: [Cell],
  atoms: [Atom],
  more_was: [Cell],
  more_now: [Cell],
  revision: Revision,
) {
  spec more_atoms = atoms_for(stories_of(more_was), reversal, revision)

  require reversal.leads(was, now, atoms, revision)
  require reversal.leads(more_was, more_now, more_atoms, revision)

  claim reversal.leads(was + more_was, now + more_now, atoms + more_atoms, revision)
}

// `sent` are the reversal's atoms, without the keeps at their end.
proof fn change_is_right(
  was: [Cell],
  now: [Cell],
  reversal: Reversal,
  revision: Revision,
  sent: [Atom],
) {
  spec all_atoms = atoms_for(stories_of(was), reversal, revision)

  require all_before(was, revision) and all_as_of(now, revision)
  require reversal.leads(was, now, sent + repeated(:keep, all_atoms.size - sent.size), revision)

  claim applied(sent, text_of(was)) == text_of(now) and reach(sent) <= text_of(was).size

  stories.shown_are_there(now, revision)
  stories.atoms_reverse(stories_of(was), reversal, revision)
  atoms.apply_last_keeps(sent, all_atoms.size - sent.size, text_of(was))
}
