// Follows each character through changes, so that a claim can tell it from another that looks the
// same. This is only for proofs.
import ../terms { Revision }
import ./atoms { Atom, Tie, applied, reach, repeated, shifted }

// A character, marked with the step that typed it. A claim about every text also covers those
// in which no two marks are alike, so it's about each single character.
pub data Letter { char: Char, mark: Revision }

pub spec fn chars_of(text: [Letter]) -> [Char] { text.map(letter => letter.char) }

// What the atoms type, in order.
pub spec fn typed_by(atoms: [Atom]) -> [Char] {
  atoms.flat_map(atom => if atom is :insert(char) { [char] } else { [] })
}

// The characters of a text that have that mark, in order.
pub spec fn marked(text: [Letter], mark: Revision) -> [Char] {
  chars_of(text.filter(letter => letter.mark == mark))
}

// The same letters, with one mark changed for another.
pub spec fn remarked(text: [Letter], was: Revision, now: Revision) -> [Letter] {
  claim chars_of(result) == chars_of(text)

  text.map(letter => if letter.mark == was { Letter { ..letter, mark: now } } else { letter })
}

// `applied`, for atoms whose typing gets that mark.
pub spec fn traced(atoms: [Atom], text: [Letter], mark: Revision) -> [Letter] {
  if atoms.size == 0 { return text }
  if atoms[0] is :insert(char) {
    return [Letter { char, mark }] + traced(atoms[1..], text, mark)
  }

  if text.size == 0 { return [] }
  if atoms[0] is :keep {
    [text[0]] + traced(atoms[1..], text[1..], mark)
  } else {
    traced(atoms[1..], text[1..], mark)
  }
}

// ## One change

pub proof fn tracing_applies(atoms: [Atom], text: [Letter], mark: Revision) {
  claim chars_of(traced(atoms, text, mark)) == applied(atoms, chars_of(text))

  if atoms.size > 0 and atoms[0] is :insert(_) {
    tracing_applies(atoms[1..], text, mark)
  } else if atoms.size > 0 and text.size > 0 {
    tracing_applies(atoms[1..], text[1..], mark)
  }
}

// A new mark is on just what the atoms typed.
pub proof fn typing_is_marked(atoms: [Atom], text: [Letter], mark: Revision) {
  require reach(atoms) <= text.size and every letter in text { letter.mark != mark }

  claim marked(traced(atoms, text, mark), mark) == typed_by(atoms)

  if atoms.size == 0 {
    prove marked(text, mark) == []
  } else if atoms[0] is :insert(_) {
    typing_is_marked(atoms[1..], text, mark)
  } else {
    prove text.size > 0 and reach(atoms[1..]) == reach(atoms) - 1
    typing_is_marked(atoms[1..], text[1..], mark)
    prove typed_by(atoms) == typed_by(atoms[1..])
  }
}

// Changing a new mark for another is the same as typing with that one.
pub proof fn remark_typing(atoms: [Atom], text: [Letter], was: Revision, now: Revision) {
  require every letter in text { letter.mark != was }

  claim remarked(traced(atoms, text, was), was, now) == traced(atoms, text, now)

  if atoms.size > 0 and atoms[0] is :insert(_) {
    remark_typing(atoms[1..], text, was, now)
  } else if atoms.size > 0 and text.size > 0 {
    remark_typing(atoms[1..], text[1..], was, now)
  }
}

// ## Tracing a whole part at once

pub proof fn trace_keeps(count: Int, rest: [Atom], text: [Letter], mark: Revision) {
  require 0 <= count <= text.size

  claim traced(repeated(:keep, count) + rest, text, mark)
    == text[..count] + traced(rest, text[count..], mark)

  if count > 0 { trace_keeps(count - 1, rest, text[1..], mark) }
}

pub proof fn trace_deletes(count: Int, rest: [Atom], text: [Letter], mark: Revision) {
  require 0 <= count <= text.size

  claim traced(repeated(:delete, count) + rest, text, mark) == traced(rest, text[count..], mark)

  if count > 0 { trace_deletes(count - 1, rest, text[1..], mark) }
}

pub proof fn trace_inserts(typed: [Char], rest: [Atom], text: [Letter], mark: Revision) {
  claim traced(typed.map(char => Atom.insert(char)) + rest, text, mark)
    == typed.map(char => Letter { char, mark }) + traced(rest, text, mark)

  if typed.size > 0 { trace_inserts(typed[1..], rest, text, mark) }
}

// A change can be traced through a text a stretch at a time.
pub proof fn trace_in_turn(
  first: [Atom],
  second: [Atom],
  stretch: [Letter],
  after: [Letter],
  mark: Revision,
) {
  require reach(first) <= stretch.size and (second.size == 0 or reach(first) == stretch.size)

  claim traced(first + second, stretch + after, mark)
    == traced(first, stretch, mark) + traced(second, after, mark)

  if first.size > 0 {
    rest = if first[0] is :insert(_) { stretch } else { stretch[1..] }
    trace_in_turn(first[1..], second, rest, after, mark)
  }
}

// ## Two changes that cross

// Shifting never adds to a change's typing, drops any or reorders it.
pub proof fn shifting_keeps_typing(mine: [Atom], theirs: [Atom], tie: Tie) {
  decreases mine.size + theirs.size

  claim typed_by(shifted(mine, theirs, tie)) == typed_by(mine)

  if mine.size > 0 and theirs.size > 0 {
    if mine[0] is :insert(_) and (tie.is_mine() or theirs[0] is not :insert(_)) {
      shifting_keeps_typing(mine[1..], theirs, tie.after(1, 0))
    } else if theirs[0] is :insert(_) {
      shifting_keeps_typing(mine, theirs[1..], tie.after(0, 1))
    } else {
      shifting_keeps_typing(mine[1..], theirs[1..], tie)
    }
  }
}

// The two copies have the very same characters, and not just ones that look alike.
pub proof fn letters_converge(
  mine: [Atom],
  theirs: [Atom],
  tie: Tie,
  text: [Letter],
  me: Revision,
  them: Revision,
) {
  require reach(mine) <= text.size and reach(theirs) <= text.size
  decreases mine.size + theirs.size

  claim traced(shifted(mine, theirs, tie), traced(theirs, text, them), me)
    == traced(shifted(theirs, mine, tie.flipped()), traced(mine, text, me), them)

  if mine.size > 0 and theirs.size > 0 {
    if mine[0] is :insert(_) and (tie.is_mine() or theirs[0] is not :insert(_)) {
      letters_converge(mine[1..], theirs, tie.after(1, 0), text, me, them)
    } else if theirs[0] is :insert(_) {
      letters_converge(mine, theirs[1..], tie.after(0, 1), text, me, them)
    } else {
      letters_converge(mine[1..], theirs[1..], tie, text[1..], me, them)
    }
  }
}

// The merged text has a letter that either change typed, and one that both kept.
pub proof fn nothing_is_lost(
  mine: [Atom],
  theirs: [Atom],
  tie: Tie,
  text: [Letter],
  me: Revision,
  them: Revision,
  letter: Letter,
) {
  require reach(mine) <= text.size and reach(theirs) <= text.size
  decreases mine.size + theirs.size

  claim traced(shifted(mine, theirs, tie), traced(theirs, text, them), me).count_of(letter)
    >= traced(mine, text, me).count_of(letter)
      + traced(theirs, text, them).count_of(letter)
      - text.count_of(letter)

  if mine.size > 0 and theirs.size > 0 {
    if mine[0] is :insert(_) and (tie.is_mine() or theirs[0] is not :insert(_)) {
      nothing_is_lost(mine[1..], theirs, tie.after(1, 0), text, me, them, letter)
    } else if theirs[0] is :insert(_) {
      nothing_is_lost(mine, theirs[1..], tie.after(0, 1), text, me, them, letter)
    } else {
      nothing_is_lost(mine[1..], theirs[1..], tie, text[1..], me, them, letter)
    }
  }
}

// ## Order

// Whether `whole` becomes `part` when some letters are left out.
pub spec fn is_within(part: [Letter], whole: [Letter]) -> Bool {
  if part.size == 0 { return true }
  if whole.size == 0 { return false }
  (part[0] == whole[0] and is_within(part[1..], whole[1..])) or is_within(part, whole[1..])
}

pub spec fn apart_from(text: [Letter], marks: [Revision]) -> [Letter] {
  text.filter(letter => not marks.has(letter.mark))
}

pub proof fn within_itself(text: [Letter]) { claim is_within(text, text) }

pub proof fn within_both(part: [Letter], middle: [Letter], whole: [Letter]) {
  require is_within(part, middle) and is_within(middle, whole)

  claim is_within(part, whole)

  if part.size > 0 {
    if is_within(middle, whole[1..]) {
      within_both(part, middle, whole[1..])
    } else if is_within(part, middle[1..]) {
      within_both(part, middle[1..], whole[1..])
    } else {
      within_both(part[1..], middle[1..], whole[1..])
    }
  }
}

// Apart from its own typing, a change only leaves letters out.
pub proof fn order_is_kept(atoms: [Atom], text: [Letter], mark: Revision, marks: [Revision]) {
  require marks.has(mark)

  claim is_within(apart_from(traced(atoms, text, mark), marks), apart_from(text, marks))

  if atoms.size == 0 {
    within_itself(apart_from(text, marks))
  } else if atoms[0] is :insert(_) {
    order_is_kept(atoms[1..], text, mark, marks)
  } else if text.size > 0 {
    order_is_kept(atoms[1..], text[1..], mark, marks)
  }
}
