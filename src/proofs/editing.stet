// Why an edit can be made a stretch of pages at a time.
part of editing

proof fn keeping_makes(rewrite: Rewrite, cells: [Cell], change: [Part]) {
  require every part in change { part is :keep(_) }
  require reach(atoms_of(change)) <= letters_of(cells).size

  claim rewrite.makes(cells, atoms_of(change), cells)

  prove every atom in atoms_of(change) { atom is :keep }

  letters.trace_keeps(atoms_of(change).size, [], letters_of(cells), rewrite.step)
}

// Atoms that read all of one stretch can be followed by those for the next.
proof fn in_turn(
  rewrite: Rewrite,
  was: [Cell],
  atoms: [Atom],
  now: [Cell],
  next_was: [Cell],
  next_atoms: [Atom],
  next_now: [Cell],
) {
  require rewrite.makes(was, atoms, now) and rewrite.makes(next_was, next_atoms, next_now)
  require next_atoms.size == 0 or reach(atoms) == letters_of(was).size

  claim rewrite.makes(was + next_was, atoms + next_atoms, now + next_now)

  letters.trace_in_turn(atoms, next_atoms, letters_of(was), letters_of(next_was), rewrite.step)
  stories.erase_both(was, next_was, rewrite.step)
  stories.erase_both(now, next_now, rewrite.step)
}
