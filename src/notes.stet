// Shifting an insert past a deletion loses its place in the deleted passage. A note remembers that
// place, as a client's notes do.
part proofs/notes

import server/store
import ./changes { Count, Part, Waits, atoms_of }
import ./origins { Origin }
import ./terms { Revision }
import ./proofs/atoms { reach }
import ./proofs/landing { deleted_before, deletes, spot }
import ./proofs/letters { typed_by }

// The characters that a revision deleted are numbered from 1, in the order of the text. This is
// those numbered above `after`, up to and including `through`.
pub data Span { after: Int, through: Int }

pub Span is store.Row {
  after as "start"
  through as "end"
}

pub spec fn are_apart(spans: [Span]) -> Bool {
  every later, span in spans {
    0 <= span.after < span.through
      and every earlier in 0..later { spans[earlier].through <= span.after }
  }
}

// Whether `number` is outside the spans, and has `count` such numbers below it.
pub spec fn is_counted(number: Int, count: Int, spans: [Span]) -> Bool {
  skipped = spans.sum(span => if span.through < number { span.through - span.after } else { 0 })
  number == count + skipped + 1
    and every span in spans { number <= span.after or span.through < number }
}

// `size` characters that a revision deletes from a writer's copy. The first is at the position
// `at`, and they're numbered from `after` + 1.
pub data Cut { at: Size, size: Count, after: Int }

pub spec fn are_in_order(cuts: [Cut]) -> Bool {
  every later in 0..cuts.size {
    every earlier in 0..later { cuts[earlier].at + cuts[earlier].size <= cuts[later].at }
  }
}

// The number of the character at that position, if it's in one of the cuts.
pub spec fn number_at(cuts: [Cut], at: Int) -> Int? {
  cut = cuts.last() else return none
  if cut.at <= at < cut.at + cut.size {
    cut.after + 1 + at - cut.at
  } else {
    number_at(cuts[..cuts.size - 1], at)
  }
}

// The number of the last such character before that position.
pub spec fn number_before(cuts: [Cut], at: Int) -> Int? {
  if at <= 0 { return none }
  number_at(cuts, at - 1) else number_before(cuts, at - 1)
}

// `change` is a revision as it reaches a writer, so it no longer deletes what their own edits did.
// Those characters are `also_deleted`, and their numbers are skipped.
pub fn cuts_of(change: [Part], also_deleted: [Span]) -> List<Cut> {
  claim are_in_order(result)
  claim every position: Int {
    (number_at(result, position) is not none) == deletes(atoms_of(change), position)
  }

  claim if are_apart(also_deleted) {
    every position: Int {
      if number_at(result, position) is some(number) {
        is_counted(number, deleted_before(atoms_of(change), position), also_deleted)
      }
    }
  }

  var cuts = List<Cut>(), at = 0, last_number = 0, skipped = 0
  for index, part in change {
    spec done = atoms_of(change[..index])

    invariant at == reach(done)
      and are_in_order(cuts)
      and every cut in cuts { cut.at + cut.size <= at }

    // The cuts so far are just what the parts so far delete.
    invariant every position: Int {
      (number_at(cuts, position) is not none) == deletes(done, position)
    }

    invariant if are_apart(also_deleted) {
      has_skipped(also_deleted, skipped, last_number, done.count_of(:delete))
    }

    prove atoms_of(change[..index + 1]) == done + part.atoms()
    prove every position: Int {
      deletes(done + part.atoms(), position)
        == (deletes(done, position) or (part is :delete(_) and at <= position < at + part.size()))
    } by {
      landing.deletes_in_both(done, part.atoms(), position)
      landing.in_one_part(part.atoms(), position - at)
    }

    if part is :keep(count) { at += count }
    :delete(count) = part else continue
    end = at + count
    while at < end {
      invariant reach(done) <= at <= end
        and are_in_order(cuts)
        and every cut in cuts { cut.at + cut.size <= at }
      invariant every position: Int {
        (number_at(cuts, position) is not none)
          == (deletes(done, position) or reach(done) <= position < at)
      }

      invariant if are_apart(also_deleted) {
        has_skipped(also_deleted, skipped, last_number, done.count_of(:delete) + at - reach(done))
      }

      invariant if are_apart(also_deleted) {
        every position: Int {
          if number_at(cuts, position) is some(it) {
            is_counted(it, deleted_before(atoms_of(change), position), also_deleted)
          }
        }
      }

      next = also_deleted.get(skipped)
      if next is some(span) and span.after == last_number {
        last_number = span.through
        skipped += 1
      } else {
        size = if next is some(span) { min(end - at, span.after - last_number) } else { end - at }
        prove every position in at..at + size {
          not are_apart(also_deleted)
            or is_counted(
              last_number + 1 + position - at,
              deleted_before(atoms_of(change), position),
              also_deleted,
            )
        } by {
          deleted_in_part(change, index, position)
          counted_after_skipping(
            also_deleted,
            skipped,
            last_number + position - at,
            deleted_before(atoms_of(change), position),
          )
        }

        cuts.push(Cut { at, size, after: last_number })
        at += size
        last_number += size
      }
    }
  }

  cuts
}

// Returns `also_deleted` with whatever `change` deletes of the cuts, in order and in as few spans
// as it can.
pub fn with_overlap(also_deleted: [Span], change: [Part], cuts: [Cut]) -> List<Span> {
  var spans = copy also_deleted, at = 0
  for part in change {
    if part is :keep(count) { at += count }
    :delete(count) = part else continue
    for cut in cuts[cuts.partition_point(it => it.at + it.size <= at)..] {
      if cut.at >= at + count { break }
      after = cut.after + max(at - cut.at, 0)
      spans.push(Span { after, through: cut.after + min(at + count - cut.at, cut.size) })
    }

    at += count
  }

  spans.sort_by_int(span => span.after)
  var joined = List<Span>()
  for span in spans {
    if edit joined.last() is some(last) and last.through == span.after {
      last.through = span.through
    } else {
      joined.push(span)
    }
  }

  joined
}

// An insert, which starts at the character numbered `typed` of all that its edit types, was made
// after the character with that `number` among those that some revision deleted.
pub data Note { typed: Int, number: Int }

// Where an edit's inserts were made, among what's been deleted since.
pub type Notes {
  pub readonly by_revision: Map<Revision, List<Note>> = Map(),

  // The inserts that have lost the character just before them. Such an insert was made beyond the
  // start of some deleted text, and new typing belongs in front of that. So these are the waits for
  // shifting past an edit, and they let all of it past.
  pub readonly displaced: Waits = Map(),
}

pub fn Notes.new() -> Notes { Notes {} }

// One insert of a change: the number of its first character, and its position in the old text.
pub spec data Insert { typed: Int, at: Int }

pub spec fn inserts_of(change: [Part]) -> [Insert] {
  last = change.last() else return []
  before = change[..change.size - 1]
  insert = Insert { typed: typed_by(atoms_of(before)).size, at: reach(atoms_of(before)) }
  inserts_of(before) + if last.is_typing() { [insert] } else { [] }
}

// For each insert that has any of the cuts before it, its first character, and the number of the
// last character that's cut before it.
pub spec fn notes_on(inserts: [Insert], cuts: [Cut]) -> [(Int, Int)] {
  inserts.flat_map(insert => if number_before(cuts, insert.at) is some(number) {
    [(insert.typed, number)]
  } else {
    []
  })
}

pub spec fn Notes.noted_for(self, revision: Revision) -> [(Int, Int)] {
  notes = @by_revision.get(revision) else return []
  notes.map(note => (note.typed, note.number))
}

// Whether one of the inserts starts with that character, straight after one that's cut.
pub spec fn is_displaced(inserts: [Insert], cuts: [Cut], typed: Int) -> Bool {
  inserts.any(insert => insert.typed == typed and number_at(cuts, insert.at - 1) is not none)
}

// Notes where the inserts of a change are among a revision's cuts in the same text.
pub fn Notes.record(edit self, change: [Part], revision: Revision, cuts: [Cut]) {
  proved require are_in_order(cuts)
  claim reach(atoms_of(change)) <= Int.max_value()
    and typed_by(atoms_of(change)).size <= Int.max_value()
  claim @noted_for(revision) == (old self).noted_for(revision) + notes_on(inserts_of(change), cuts)
  claim every other: Revision {
    other == revision or @noted_for(other) == (old self).noted_for(other)
  }

  claim every first: Int {
    @displaced.get(first)
      == if is_displaced(inserts_of(change), cuts, first) {
        Int.max_value()
      } else {
        (old @displaced).get(first)
      }
  }

  var at = 0, typed = 0
  for index, part in change {
    spec done = change[..index]

    invariant at == reach(atoms_of(done)) and typed == typed_by(atoms_of(done)).size
    invariant @noted_for(revision)
      == (old self).noted_for(revision) + notes_on(inserts_of(done), cuts)
    invariant every other: Revision {
      other == revision or @noted_for(other) == (old self).noted_for(other)
    }

    invariant every first: Int {
      @displaced.get(first)
        == if is_displaced(inserts_of(done), cuts, first) {
          Int.max_value()
        } else {
          (old @displaced).get(first)
        }
    }

    prove atoms_of(change[..index + 1]) == atoms_of(done) + part.atoms()
    prove inserts_of(change[..index + 1])
      == inserts_of(done) + if part.is_typing() { [Insert { typed, at }] } else { [] }
    proof landing.in_one_part(part.atoms(), 0)
    if not part.is_typing() {
      at += part.size()
      continue
    }

    before = cuts.partition_point(it => it.at < at)
    proof last_cut_before(cuts, before, at)
    if cuts[..before].last() is some(cut) {
      number = cut.after + min(at - cut.at, cut.size)
      @by_revision.get_or_insert(revision, []).push(Note { typed, number })
      if at <= cut.at + cut.size { @displaced[typed] = Int.max_value() }
    }

    typed += part.size()
  }
}

// The waits for shifting past the undo of a revision, which restores what that deleted, in order.
// Each insert lets past the characters that it was made after.
pub fn Notes.waits_for_undo(self, undone: Revision) -> Waits {
  claim every typed, count in result { @noted_for(undone).has((typed, count)) }
  claim every noted in @noted_for(undone) { result.has(noted.0) }

  notes = @by_revision.get(undone) else return Map()
  Map.of(notes, note => (note.typed, note.number))
}

// The same, for a revision that says where its inserts came from. Only a displaced insert waits,
// since any other is still straight after the character that it was typed after.
pub fn Notes.waits_for_origins(self, origins: [Origin]) -> Waits {
  claim every typed: Int {
    result.get(typed) is none or @displaced.get(typed) is not none
  }

  var waits = Waits(), before = 0
  for origin in origins {
    if @by_revision.get(origin.revision) is some(notes) {
      for note in notes {
        if note.number >= origin.first and @displaced.has(note.typed) {
          waits[note.typed] = before + min(note.number - origin.first + 1, origin.count)
        }
      }
    }

    before += origin.count
  }

  waits
}
