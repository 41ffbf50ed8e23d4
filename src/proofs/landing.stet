// Where an insert lands when it's shifted past another change. The characters that a change types
// are numbered from 0. This is only for proofs.
import ../changes { Waits }
import ./atoms { Atom, Tie, reach, shifted }
import ./letters { typed_by }
import ./positions { source }

// The position in the old text at which the atoms type that character.
pub spec fn spot(atoms: [Atom], typed: Int) -> Int {
  claim result >= 0

  if atoms.size == 0 { return 0 }
  if atoms[0] is not :insert(_) { return 1 + spot(atoms[1..], typed) }
  if typed <= 0 { 0 } else { spot(atoms[1..], typed - 1) }
}

// Whether the atoms delete the character at that position.
pub spec fn deletes(atoms: [Atom], at: Int) -> Bool {
  claim if result { 0 <= at < reach(atoms) }

  if atoms.size == 0 or at < 0 { return false }
  if atoms[0] is :insert(_) { return deletes(atoms[1..], at) }
  if at == 0 { atoms[0] is :delete } else { deletes(atoms[1..], at - 1) }
}

// How many characters they delete before it.
pub spec fn deleted_before(atoms: [Atom], at: Int) -> Int {
  claim 0 <= result <= max(at, 0)

  if atoms.size == 0 or at <= 0 { return 0 }
  if atoms[0] is :insert(_) { return deleted_before(atoms[1..], at) }
  deleted_before(atoms[1..], at - 1) + if atoms[0] is :delete { 1 } else { 0 }
}

// The position in the new text that's straight after what's left of the first `count` characters,
// and in front of anything that the atoms type there.
pub spec fn just_after(atoms: [Atom], count: Int) -> Int {
  claim result >= 0

  if count <= 0 { return 0 }
  if atoms.size == 0 { return count }
  if atoms[0] is :insert(_) { return 1 + just_after(atoms[1..], count) }
  just_after(atoms[1..], count - 1) + if atoms[0] is :keep { 1 } else { 0 }
}

// How many characters the atoms type before that position of the old text.
pub spec fn typed_before(atoms: [Atom], at: Int) -> Int {
  claim result >= 0

  if atoms.size == 0 or at <= 0 { return 0 }
  if atoms[0] is :insert(_) {
    1 + typed_before(atoms[1..], at)
  } else {
    typed_before(atoms[1..], at - 1)
  }
}

// How many they type at it.
pub spec fn typed_at(atoms: [Atom], at: Int) -> Int {
  claim result >= 0

  if atoms.size == 0 or at < 0 { return 0 }
  if atoms[0] is not :insert(_) { return typed_at(atoms[1..], at - 1) }
  typed_at(atoms[1..], at) + if at == 0 { 1 } else { 0 }
}

// A character waits as long as any that's before it in the same unbroken insert. The atoms' first
// character has the number `first` in `waits`.
pub spec fn wait_of(atoms: [Atom], typed: Int, waits: Waits, first: Int) -> Int {
  if atoms.size == 0 { return 0 }
  if atoms[0] is not :insert(_) { return wait_of(atoms[1..], typed, waits, first) }
  own = waits.get(first) else 0
  if typed <= 0 { return own }
  later = wait_of(atoms[1..], typed - 1, waits, first + 1)
  if spot(atoms, typed) == 0 { max(own, later) } else { later }
}

// A character of the later change lands straight after the one that it was typed after, or where
// that was. If the earlier change types there too, it goes behind just as much as it has to wait
// for.
pub proof fn lands(mine: [Atom], theirs: [Atom], tie: Tie, typed: Int) {
  require tie.turn is :later and 0 <= typed < typed_by(mine).size
  decreases mine.size + theirs.size

  spec at = spot(mine, typed)
  spec owed = wait_of(mine, typed, tie.waits, tie.mine) - tie.theirs - typed_before(theirs, at)
  claim spot(shifted(mine, theirs, tie), typed)
    == just_after(theirs, at) + min(max(owed, 0), typed_at(theirs, at))

  if theirs.size > 0 {
    if mine[0] is :insert(_) and (tie.is_mine() or theirs[0] is not :insert(_)) {
      if typed > 0 { lands(mine[1..], theirs, tie.after(1, 0), typed - 1) }
    } else if theirs[0] is :insert(_) {
      lands(mine, theirs[1..], tie.after(0, 1), typed)
    } else {
      lands(mine[1..], theirs[1..], tie, typed)
    }
  }
}

// `just_after` really is just after that character, unless it was deleted.
pub proof fn just_after_is_right(atoms: [Atom], count: Int) {
  claim if count > 0 and not deletes(atoms, count - 1) {
    just_after(atoms, count) > 0 and source(atoms, just_after(atoms, count) - 1) == count - 1
  }

  if count > 0 and atoms.size > 0 {
    just_after_is_right(atoms[1..], if atoms[0] is :insert(_) { count } else { count - 1 })
  }
}

// Typing from before a character that's kept stays before it.
pub proof fn kept_character_divides(atoms: [Atom], earlier: Int, later: Int) {
  require 0 <= earlier < later and not deletes(atoms, later - 1)

  claim just_after(atoms, earlier) + typed_at(atoms, earlier) < just_after(atoms, later)

  if atoms.size > 0 and atoms[0] is :insert(_) {
    kept_character_divides(atoms[1..], earlier, later)
  } else if atoms.size > 0 and earlier > 0 {
    kept_character_divides(atoms[1..], earlier - 1, later - 1)
  }
}

pub proof fn spots_are_in_order(atoms: [Atom], earlier: Int, later: Int) {
  require earlier <= later

  claim spot(atoms, earlier) <= spot(atoms, later)

  if atoms.size > 0 and atoms[0] is :insert(_) {
    spots_are_in_order(atoms[1..], earlier - 1, later - 1)
  } else if atoms.size > 0 {
    spots_are_in_order(atoms[1..], earlier, later)
  }
}

// Returns the character whose wait `wait_of` gives.
pub spec fn longest_waiting(atoms: [Atom], typed: Int, waits: Waits, first: Int) -> Int {
  claim if 0 <= typed < typed_by(atoms).size {
    0 <= result <= typed
      and spot(atoms, result) == spot(atoms, typed)
      and wait_of(atoms, typed, waits, first) == (waits.get(first + result) else 0)
  }

  if atoms.size == 0 { return 0 }
  prove typed_by(atoms).size
    == typed_by(atoms[1..]).size + if atoms[0] is :insert(_) { 1 } else { 0 }
  if atoms[0] is not :insert(_) { return longest_waiting(atoms[1..], typed, waits, first) }
  if typed <= 0 { return 0 }
  later = 1 + longest_waiting(atoms[1..], typed - 1, waits, first + 1)
  if spot(atoms, typed) == 0 and wait_of(atoms, typed, waits, first) == (waits.get(first) else 0) {
    0
  } else {
    later
  }
}

pub proof fn waits_for_earlier(atoms: [Atom], earlier: Int, typed: Int, waits: Waits, first: Int) {
  require 0 <= earlier <= typed < typed_by(atoms).size
    and spot(atoms, earlier) == spot(atoms, typed)

  claim wait_of(atoms, typed, waits, first) >= (waits.get(first + earlier) else 0)

  if atoms[0] is not :insert(_) {
    waits_for_earlier(atoms[1..], earlier, typed, waits, first)
  } else if earlier > 0 {
    waits_for_earlier(atoms[1..], earlier - 1, typed - 1, waits, first + 1)
  }
}

// ## Deletions and their undos

// Whether `deletion` only deletes, and `undo` only types a character in place of each of those.
pub spec fn restores(undo: [Atom], deletion: [Atom]) -> Bool {
  claim if result {
    every atom in deletion { atom is not :insert(_) }
  }

  if deletion.size == 0 or undo.size == 0 {
    return every atom in undo + deletion { atom is :keep }
  }

  (undo[0], deletion[0]) is (:keep, :keep) | (:insert(_), :delete)
    and restores(undo[1..], deletion[1..])
}

pub proof fn only_deleting(atoms: [Atom], at: Int) {
  require at >= 0 and every atom in atoms { atom is not :insert(_) }

  claim just_after(atoms, at) == at - deleted_before(atoms, at)
  claim typed_at(atoms, at) == 0 and typed_before(atoms, at) == 0
  claim if every atom in atoms { atom is :keep } { deleted_before(atoms, at) == 0 }

  if atoms.size > 0 and at > 0 { only_deleting(atoms[1..], at - 1) }
}

// Whatever position of the old text is taken, the undo types its way back past it.
pub proof fn restoring_makes_room(undo: [Atom], deletion: [Atom], at: Int) {
  require at >= 0 and restores(undo, deletion)

  spec deleted = deleted_before(deletion, at)
  spec before = typed_before(undo, at - deleted)
  claim before <= deleted <= before + typed_at(undo, at - deleted)
  claim just_after(undo, at - deleted) == at - deleted + before

  if deletion.size > 0 and undo.size > 0 and at > 0 {
    restoring_makes_room(undo[1..], deletion[1..], at - 1)
  }
}

pub proof fn one_more_deleted(atoms: [Atom], at: Int) {
  claim deleted_before(atoms, at + 1)
    == deleted_before(atoms, at) + if deletes(atoms, at) { 1 } else { 0 }

  if atoms.size > 0 {
    one_more_deleted(atoms[1..], if atoms[0] is :insert(_) { at } else { at - 1 })
  }
}

pub proof fn deleted_is_in_order(atoms: [Atom], earlier: Int, later: Int) {
  require earlier <= later
  decreases later - earlier

  claim deleted_before(atoms, earlier) <= deleted_before(atoms, later)

  if earlier < later {
    one_more_deleted(atoms, earlier)
    deleted_is_in_order(atoms, earlier + 1, later)
  }
}

// ## Joining atoms

pub proof fn spot_in_both(first: [Atom], second: [Atom], typed: Int) {
  require typed >= 0

  claim spot(first + second, typed)
    == if typed < typed_by(first).size {
      spot(first, typed)
    } else {
      reach(first) + spot(second, typed - typed_by(first).size)
    }

  if first.size > 0 {
    if first[0] is not :insert(_) {
      spot_in_both(first[1..], second, typed)
    } else if typed > 0 {
      spot_in_both(first[1..], second, typed - 1)
    }
  }
}

pub proof fn deletes_in_both(first: [Atom], second: [Atom], at: Int) {
  claim deletes(first + second, at) == (deletes(first, at) or deletes(second, at - reach(first)))
  claim deleted_before(first + second, at)
    == deleted_before(first, at) + deleted_before(second, at - reach(first))
  claim if at >= reach(first) { deleted_before(first, at) == first.count_of(:delete) }

  if first.size > 0 {
    deletes_in_both(first[1..], second, if first[0] is :insert(_) { at } else { at - 1 })
  }
}

// For atoms that are all of one kind.
pub proof fn in_one_part(part: [Atom], at: Int) {
  claim if every atom in part { atom is :delete } {
    deletes(part, at) == (0 <= at < part.size)
      and deleted_before(part, at) == min(max(at, 0), part.size)
  }

  claim if every atom in part { atom is not :delete } { not deletes(part, at) }
  claim if every atom in part { atom is :insert(_) } {
    spot(part, at) == 0 and typed_by(part).size == part.size
  }

  claim if every atom in part { atom is not :insert(_) } { typed_by(part).size == 0 }

  if part.size > 0 {
    in_one_part(part[1..], at)
    in_one_part(part[1..], at - 1)
  }
}
