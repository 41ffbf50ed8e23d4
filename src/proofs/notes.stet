// Why the cuts and the notes have the numbers that the protocol gives.
part of notes

// Counting has reached `number`, by passing `count` characters and the first `skipped` spans.
spec fn has_skipped(spans: [Span], skipped: Int, number: Int, count: Int) -> Bool {
  0 <= skipped <= spans.size
    and number == count + spans[..skipped].sum(span => span.through - span.after)
    and every i, span in spans {
      if i < skipped { span.through <= number } else { number <= span.after }
    }
}

proof fn counted_after_skipping(spans: [Span], skipped: Int, number: Int, count: Int) {
  claim if are_apart(spans)
      and has_skipped(spans, skipped, number, count)
      and (skipped == spans.size or number < spans[skipped].after) {
    is_counted(number + 1, count, spans)
  }
}

proof fn deleted_in_part(change: [Part], index: Int, at: Int) {
  require 0 <= index < change.size and change[index] is :delete(_)

  spec (done, part) = (atoms_of(change[..index]), change[index].atoms())

  require reach(done) <= at < reach(done) + part.size

  claim deleted_before(atoms_of(change), at) == done.count_of(:delete) + at - reach(done)

  prove atoms_of(change) == done + part + atoms_of(change[index + 1..])
  landing.deletes_in_both(done + part, atoms_of(change[index + 1..]), at)
  landing.deletes_in_both(done, part, at)
  landing.in_one_part(part, at - reach(done))
}

pub proof fn inserts_are_spots(change: [Part]) {
  claim every insert in inserts_of(change) {
    0 <= insert.typed < typed_by(atoms_of(change)).size
      and spot(atoms_of(change), insert.typed) == insert.at
      and insert.at <= reach(atoms_of(change))
  }

  if change.last() is some(last) {
    before = change[..change.size - 1]
    inserts_are_spots(before)
    landing.in_one_part(last.atoms(), 0)
    prove every insert in inserts_of(change) {
      spot(atoms_of(change), insert.typed) == insert.at
    } by {
      landing.spot_in_both(atoms_of(before), last.atoms(), insert.typed)
    }
  }
}

// The insert that types that character.
pub spec fn insert_holding(change: [Part], typed: Int) -> Insert {
  claim if 0 <= typed < typed_by(atoms_of(change)).size {
    inserts_of(change).has(result)
      and result.typed <= typed
      and result.at == spot(atoms_of(change), typed)
  }

  last = change.last() else return Insert { typed, at: 0 }
  before = atoms_of(change[..change.size - 1])
  prove atoms_of(change) == before + last.atoms()
  landing.spot_in_both(before, last.atoms(), max(typed, 0))
  landing.in_one_part(last.atoms(), typed - typed_by(before).size)
  if typed < typed_by(before).size { return insert_holding(change[..change.size - 1], typed) }
  Insert { typed: typed_by(before).size, at: reach(before) }
}

// `count` cuts start before that position.
proof fn last_cut_before(cuts: [Cut], count: Int, at: Int) {
  require are_in_order(cuts) and 0 <= count <= cuts.size
  require every i, cut in cuts { (cut.at < at) == (i < count) }
  decreases max(at, 0)

  claim number_before(cuts, at)
    == if count > 0 {
      cuts[count - 1].after + min(at - cuts[count - 1].at, cuts[count - 1].size)
    } else {
      none
    }

  claim (number_at(cuts, at - 1) is not none)
    == (count > 0 and at <= cuts[count - 1].at + cuts[count - 1].size)

  if at > 0 and number_at(cuts, at - 1) is none { last_cut_before(cuts, count, at - 1) }
}
