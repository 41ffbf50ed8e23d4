// What a change means, a character at a time, and why shifting makes every copy agree. This is only
// for proofs. changes.stet proves that its code, which works on whole parts, does just this.
import ../changes { Turn, Waits }

// What a change does to one character.
pub spec type Atom = keep | insert(Char) | delete

pub spec fn repeated(atom: Atom, count: Int) -> [Atom] {
  claim result.size == max(count, 0)
  claim every i in 0..result.size { result[i] == atom }
  claim reach(result) == if atom is :insert(_) { 0 } else { result.size }

  if count <= 0 { [] } else { [atom] + repeated(atom, count - 1) }
}

// How many characters of a text the atoms read. They fit any text that's at least that long.
pub spec fn reach(atoms: [Atom]) -> Int { atoms.count(atom => atom is not :insert(_)) }

pub spec fn applied(atoms: [Atom], text: [Char]) -> [Char] {
  if atoms.size == 0 { return text }
  if atoms[0] is :insert(char) { return [char] + applied(atoms[1..], text) }
  if text.size == 0 { return [] }
  if atoms[0] is :keep {
    [text[0]] + applied(atoms[1..], text[1..])
  } else {
    applied(atoms[1..], text[1..])
  }
}

// What settles the order of two inserts at one place, as one of the two changes sees it. They have
// typed `mine` and `theirs` characters so far.
pub spec data Tie { turn: Turn, waits: Waits, mine: Int = 0, theirs: Int = 0 }

pub spec fn Tie.is_mine(self) -> Bool {
  match @turn {
    :later => (@waits.get(@mine) else 0) <= @theirs
    :earlier => @mine < (@waits.get(@theirs) else 0)
  }
}

pub spec fn Tie.after(self, mine: Int, theirs: Int) -> Tie {
  Tie { ..self, mine: @mine + mine, theirs: @theirs + theirs }
}

// As the other change sees it.
pub spec fn Tie.flipped(self) -> Tie {
  turn: Turn = if @turn is :earlier { :later } else { :earlier }
  Tie { turn, waits: @waits, mine: @theirs, theirs: @mine }
}

// What `mine` becomes after `theirs`.
pub spec fn shifted(mine: [Atom], theirs: [Atom], tie: Tie) -> [Atom] {
  decreases mine.size + theirs.size

  if mine.size == 0 or theirs.size == 0 { return mine }
  if mine[0] is :insert(_) and (tie.is_mine() or theirs[0] is not :insert(_)) {
    return [mine[0]] + shifted(mine[1..], theirs, tie.after(1, 0))
  }

  match theirs[0] {
    :insert(_) => [Atom.keep] + shifted(mine, theirs[1..], tie.after(0, 1))
    :keep => [mine[0]] + shifted(mine[1..], theirs[1..], tie)
    :delete => shifted(mine[1..], theirs[1..], tie)
  }
}

// ## The rules

// Whichever of two changes a copy gets first, it ends with the same text.
pub proof fn converge(mine: [Atom], theirs: [Atom], tie: Tie, text: [Char]) {
  require reach(mine) <= text.size and reach(theirs) <= text.size
  decreases mine.size + theirs.size

  claim applied(shifted(mine, theirs, tie), applied(theirs, text))
    == applied(shifted(theirs, mine, tie.flipped()), applied(mine, text))

  if mine.size > 0 and theirs.size > 0 {
    if mine[0] is :insert(_) and (tie.is_mine() or theirs[0] is not :insert(_)) {
      converge(mine[1..], theirs, tie.after(1, 0), text)
    } else if theirs[0] is :insert(_) {
      converge(mine, theirs[1..], tie.after(0, 1), text)
    } else {
      converge(mine[1..], theirs[1..], tie, text[1..])
    }
  }
}

// A change that fitted the text still fits once it has been shifted, so it's never refused for
// that.
pub proof fn still_fits(mine: [Atom], theirs: [Atom], tie: Tie, text: [Char]) {
  require reach(mine) <= text.size and reach(theirs) <= text.size
  decreases mine.size + theirs.size

  claim reach(shifted(mine, theirs, tie)) <= applied(theirs, text).size

  if mine.size > 0 and theirs.size > 0 {
    if mine[0] is :insert(_) and (tie.is_mine() or theirs[0] is not :insert(_)) {
      still_fits(mine[1..], theirs, tie.after(1, 0), text)
    } else if theirs[0] is :insert(_) {
      still_fits(mine, theirs[1..], tie.after(0, 1), text)
    } else {
      still_fits(mine[1..], theirs[1..], tie, text[1..])
    }
  }
}

// ## Blanks

// The same atoms, typing those characters in place of their own.
pub spec fn filled(atoms: [Atom], typed: [Char]) -> [Atom] {
  claim result.size == atoms.size and reach(result) == reach(atoms)

  if atoms.size == 0 { return [] }
  if atoms[0] is not :insert(_) { return [atoms[0]] + filled(atoms[1..], typed) }
  [Atom.insert(typed.first() else ' ')] + filled(atoms[1..], typed[min(1, typed.size)..])
}

// Shifting doesn't depend on which characters the other change types.
pub proof fn shift_filled(mine: [Atom], theirs: [Atom], tie: Tie, typed: [Char]) {
  decreases mine.size + theirs.size

  claim shifted(mine, filled(theirs, typed), tie) == shifted(mine, theirs, tie)
  claim shifted(filled(theirs, typed), mine, tie.flipped())
    == filled(shifted(theirs, mine, tie.flipped()), typed)

  if mine.size > 0 and theirs.size > 0 {
    if mine[0] is :insert(_) and (tie.is_mine() or theirs[0] is not :insert(_)) {
      shift_filled(mine[1..], theirs, tie.after(1, 0), typed)
    } else if theirs[0] is :insert(_) {
      shift_filled(mine, theirs[1..], tie.after(0, 1), typed[min(1, typed.size)..])
    } else {
      shift_filled(mine[1..], theirs[1..], tie, typed)
    }
  }
}

// Whether they differ only in which characters they type.
pub spec fn are_alike(atoms: [Atom], others: [Atom]) -> Bool {
  atoms.size == others.size and every i, atom in atoms {
    atom == others[i] or (atom is :insert(_) and others[i] is :insert(_))
  }
}

pub proof fn fill_alike(atoms: [Atom], others: [Atom], typed: [Char]) {
  require are_alike(atoms, others)

  claim filled(atoms, typed) == filled(others, typed)

  if atoms.size > 0 {
    rest = if atoms[0] is :insert(_) { typed[min(1, typed.size)..] } else { typed }
    fill_alike(atoms[1..], others[1..], rest)
  }
}

// ## Shifting a whole part at once

pub proof fn shift_own_typing(mine: [Atom], theirs: [Atom], tie: Tie, count: Int) {
  require 0 <= count <= mine.size
  require theirs.size == 0 or every i in 0..count {
    mine[i] is :insert(_) and (tie.after(i, 0).is_mine() or theirs[0] is not :insert(_))
  }

  claim shifted(mine, theirs, tie)
    == mine[..count] + shifted(mine[count..], theirs, tie.after(count, 0))

  if count > 0 {
    shift_own_typing(mine[1..], theirs, tie.after(1, 0), count - 1)
  }
}

pub proof fn shift_past_typing(mine: [Atom], theirs: [Atom], tie: Tie, count: Int) {
  require 0 <= count <= theirs.size and every i in 0..count { theirs[i] is :insert(_) }
  require mine.size > 0
  require mine[0] is not :insert(_) or every i in 0..count { tie.flipped().after(i, 0).is_mine() }

  claim shifted(mine, theirs, tie)
    == repeated(:keep, count) + shifted(mine, theirs[count..], tie.after(0, count))

  if count > 0 {
    shift_past_typing(mine, theirs[1..], tie.after(0, 1), count - 1)
  }
}

pub proof fn shift_past_text(mine: [Atom], theirs: [Atom], tie: Tie, count: Int, atom: Atom) {
  require 0 <= count <= mine.size and count <= theirs.size and atom is not :insert(_)
  require every i in 0..count { mine[i] is not :insert(_) and theirs[i] == atom }

  claim shifted(mine, theirs, tie)
    == mine[..if atom is :keep { count } else { 0 }] + shifted(mine[count..], theirs[count..], tie)

  if count > 0 {
    shift_past_text(mine[1..], theirs[1..], tie, count - 1, atom)
  }
}

// ## Applying a whole part at once

proof fn apply_keeps(count: Int, rest: [Atom], text: [Char]) {
  require 0 <= count <= text.size

  claim applied(repeated(:keep, count) + rest, text) == text[..count] + applied(rest, text[count..])

  if count > 0 { apply_keeps(count - 1, rest, text[1..]) }
}

// Keeping at the end of a change has no effect.
pub proof fn apply_last_keeps(atoms: [Atom], count: Int, text: [Char]) {
  require 0 <= count and reach(atoms) + count <= text.size

  claim applied(atoms + repeated(:keep, count), text) == applied(atoms, text)

  if atoms.size == 0 {
    apply_keeps(count, [], text)
  } else {
    apply_last_keeps(atoms[1..], count, if atoms[0] is :insert(_) { text } else { text[1..] })
  }
}
