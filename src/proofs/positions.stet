// Where a change moves things. A position is the number of characters before it. This is only for
// proofs.
import ../terms { Revision }
import ./atoms { Atom, reach }
import ./letters { Letter, traced }

// How many characters the atoms leave in place of those that they read.
pub spec fn written(atoms: [Atom]) -> Int { atoms.count(atom => atom is not :delete) }

// Where the character at that position of the new text was in the old, unless the atoms typed it.
pub spec fn source(atoms: [Atom], at: Int) -> Int? {
  claim if at >= 0 and result is some(from) {
    from >= 0 and (from < reach(atoms)) == (at < written(atoms))
  }

  claim if at >= written(atoms) { result == at - written(atoms) + reach(atoms) }

  if atoms.size == 0 { return at }
  if atoms[0] is :insert(_) {
    return if at <= 0 { none } else { source(atoms[1..], at - 1) }
  }

  if atoms[0] is :keep and at <= 0 { return 0 }
  from = source(atoms[1..], if atoms[0] is :keep { at - 1 } else { at }) else return none
  from + 1
}

// `source` really says where each letter came from.
pub proof fn source_is_right(atoms: [Atom], text: [Letter], mark: Revision, at: Int) {
  spec after = traced(atoms, text, mark)

  require reach(atoms) <= text.size

  claim after.size == text.size - reach(atoms) + written(atoms)
  claim if 0 <= at < after.size {
    if source(atoms, at) is some(from) {
      from < text.size and after[at] == text[from]
    } else {
      after[at].mark == mark
    }
  }

  if atoms.size > 0 and atoms[0] is :insert(_) {
    source_is_right(atoms[1..], text, mark, at - 1)
  } else if atoms.size > 0 {
    source_is_right(atoms[1..], text[1..], mark, if atoms[0] is :keep { at - 1 } else { at })
  }
}

pub proof fn source_of_both(first: [Atom], second: [Atom], at: Int) {
  require at >= 0

  claim source(first + second, at)
    == if at < written(first) {
      source(first, at)
    } else if source(second, at - written(first)) is some(from) {
      from + reach(first)
    } else {
      none
    }

  if first.size > 0 and (first[0] is :delete or at > 0) {
    source_of_both(first[1..], second, if first[0] is :delete { at } else { at - 1 })
  }
}

// For atoms that are all of one kind.
pub proof fn source_in_part(part: [Atom], at: Int) {
  require 0 <= at < part.size

  claim if every atom in part { atom is :keep } { source(part, at) == at }
  claim if every atom in part { atom is :insert(_) } { source(part, at) is none }

  if at > 0 { source_in_part(part[1..], at - 1) }
}
