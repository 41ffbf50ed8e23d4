// Cursors and selections, and how they travel with the text.
import ./changes { Part }

// Each end is the number of characters before it. A cursor has both ends at one place.
pub data Selection { anchor: Int, head: Int }

// Whether a change is an edit by the selection's owner.
pub type Author = owner | other

pub fn Selection.end(self) -> Int { max(@anchor, @head) }

pub fn Selection.shifted(self, change: [Part], author: Author) -> Selection {
  var selection = self, at = 0
  for part in change {
    Selection { anchor, head } = selection
    selection = Selection {
      anchor: shift_end(anchor, head, part, at, author),
      head: shift_end(head, anchor, part, at, author),
    }

    if part is not :delete(_) { at += part.size() }
  }

  selection
}

// Moves one end of a selection past a part that acts at `at`. A writer's own typing pushes their
// cursor along. Someone else's goes after a cursor, and outside a selection that it only touches.
fn shift_end(end: Int, other_end: Int, part: Part, at: Int, author: Author) -> Int {
  match part {
    :keep(_) => end
    :delete(count) => if end > at { max(end - count, at) } else { end }
    :insert(typed) => {
      is_pushed = end > at or (end == at and (author is :owner or end < other_end))
      if is_pushed { end + typed.size } else { end }
    }
  }
}
