// Cursors and selections, and how they travel with the text.
part proofs/selections

import ./changes { Part, atoms_of }
import ./proofs/atoms { Atom, reach }
import ./proofs/positions { source, written }

// Each end is the number of characters before it. A cursor has both ends at one place.
pub data Selection { anchor: Size, head: Size }

// Whether a change is an edit by the selection's owner.
pub type Author = owner | other

pub fn Selection.end(self) -> Int { max(@anchor, @head) }

// Whether the character at `at` of the new text is on the same side of an end as it was, and still
// touches it if the end clings to it. That end has gone from `was` to `now`.
pub spec fn side_stays(was: Int, now: Int, atoms: [Atom], clings_to_next: Bool, at: Int) -> Bool {
  from = source(atoms, at) else return true
  (at < now) == (from < was)
    and if clings_to_next { from != was or now == at } else { from != was - 1 or now == at + 1 }
}

// Whether an end has stayed with its text. Beyond the atoms, it moves as all the characters do.
pub spec fn end_stays(was: Int, now: Int, atoms: [Atom], clings_to_next: Bool) -> Bool {
  beyond = was - reach(atoms)
  is_inside = if beyond > 0 { now == written(atoms) + beyond } else { 0 <= now <= written(atoms) }
  is_inside
    and (clings_to_next or was > 0 or now == 0)
    and every at in 0..=written(atoms) { side_stays(was, now, atoms, clings_to_next, at) }
}

// An end clings to the character after it if it starts a selection, or if the change is its
// owner's.
pub spec fn Selection.stays(self, now: Selection, atoms: [Atom], author: Author) -> Bool {
  end_stays(@anchor, now.anchor, atoms, author is :owner or @anchor < @head)
    and end_stays(@head, now.head, atoms, author is :owner or @head < @anchor)
    and (@anchor > @head or now.anchor <= now.head)
    and (@anchor < @head or now.anchor >= now.head)
}

pub fn Selection.shifted(self, change: [Part], author: Author) -> Selection {
  claim @stays(result, atoms_of(change), author)

  var selection = self, at = 0
  for index, part in change {
    spec done = atoms_of(change[..index])

    invariant at == written(done)
    invariant @stays(selection, done, author)

    prove atoms_of(change[..index + 1]) == done + part.atoms()
    proof part_acts_at_end(done, part, 0)
    Selection { anchor, head } = selection
    selection = Selection {
      anchor: shift_end(anchor, head, part, at, author),
      head: shift_end(head, anchor, part, at, author),
    }

    proof end_moves(@anchor, anchor, @head, head, done, part, author, selection.anchor)
    proof end_moves(@head, head, @anchor, anchor, done, part, author, selection.head)
    if part is not :delete(_) { at += part.size() }
  }

  selection
}

// Moves one end of a selection past a part that acts at `at`. A writer's own typing pushes their
// cursor along. Someone else's goes after a cursor, and outside a selection that it only touches.
fn shift_end(end: Int, other_end: Int, part: Part, at: Int, author: Author) -> Int {
  match part {
    :keep(_) => end
    :delete(count) => if end > at { max(end - count, at) } else { end }
    :insert(_) | :blank(_) => {
      is_pushed = end > at or (end == at and (author is :owner or end < other_end))
      if is_pushed { end + part.size() } else { end }
    }
  }
}
