// Shifting an insert past a deletion loses its place in the deleted passage. This remembers that
// place, as a count of the characters that the revision deleted before it.
import ./changes { Part, Waits }
import ./terms { Revision }

// The characters that a revision deleted are numbered from 0, in the order of the text. This is
// those from `start` up to `end`.
pub data Span { start: Int, end: Int }

// `size` characters that a revision deletes from a writer's copy. The first is at the position
// `at`, and has that `number`.
pub data Cut { at: Int, size: Int, number: Int }

// `change` is a revision as it reaches a writer, so it no longer deletes what their own edits did.
// Those characters are `also_deleted`, and their numbers are skipped.
pub fn cuts_of(change: [Part], also_deleted: [Span]) -> List<Cut> {
  var cuts = List<Cut>(), at = 0, number = 0, skipped = 0
  for part in change {
    if part is :keep(count) { at += count }
    :delete(count) = part else continue
    end = at + count
    while at < end {
      next = also_deleted.get(skipped)
      if next is some(span) and span.start == number {
        number = span.end
        skipped += 1
      } else {
        size = if next is some(span) { min(end - at, span.start - number) } else { end - at }
        cuts.push(Cut { at, size, number })
        at += size
        number += size
      }
    }
  }

  cuts
}

// Returns `also_deleted` with whatever `change` deletes of the cuts, in order and in as few spans
// as it can.
pub fn with_overlap(also_deleted: [Span], change: [Part], cuts: [Cut]) -> List<Span> {
  var spans = copy also_deleted, at = 0
  for part in change {
    if part is :keep(count) { at += count }
    :delete(count) = part else continue
    for cut in cuts[cuts.partition_point(it => it.at + it.size <= at)..] {
      if cut.at >= at + count { break }
      start = cut.number + max(at - cut.at, 0)
      spans.push(Span { start, end: cut.number + min(at + count - cut.at, cut.size) })
    }

    at += count
  }

  spans.sort_by_int(span => span.start)
  var joined = List<Span>()
  for span in spans {
    if edit joined.last() is some(last) and last.end == span.start {
      last.end = span.end
    } else {
      joined.push(span)
    }
  }

  joined
}

// An insert, which starts at the character numbered `typed` of all that its edit types, was made
// after the first `deleted` characters that some revision deleted.
pub data Anchor { typed: Int, deleted: Int }

// Where an edit's inserts were made, among what's been deleted since.
pub type Anchors {
  pub readonly by_revision: Map<Revision, List<Anchor>> = Map(),

  // The inserts that have lost the character just before them. Such an insert was made beyond the
  // start of some deleted text, and new typing belongs in front of that. So these are the waits for
  // shifting past an edit, and they let all of it past.
  pub readonly displaced: Waits = Map(),
}

pub fn Anchors.new() -> Anchors { Anchors {} }

// Notes where the inserts of a change are among a revision's cuts in the same text.
pub fn Anchors.note(edit self, change: [Part], revision: Revision, cuts: [Cut]) {
  var at = 0, typed = 0
  for part in change {
    if part is not :insert(_) {
      at += part.size()
      continue
    }

    if cuts[..cuts.partition_point(it => it.at < at)].last() is some(cut) {
      deleted = cut.number + min(at - cut.at, cut.size)
      @by_revision.get_or_insert(revision, []).push(Anchor { typed, deleted })
      if at <= cut.at + cut.size { @displaced[typed] = Int.max_value() }
    }

    typed += part.size()
  }
}

// The waits for shifting past the undo of a revision, which restores what that deleted, in order.
// Each insert lets past the characters that it was made after.
pub fn Anchors.waits_for_undo(self, undone: Revision) -> Waits {
  anchors = @by_revision.get(undone) else return Map()
  Map.of(anchors, anchor => (anchor.typed, anchor.deleted))
}
