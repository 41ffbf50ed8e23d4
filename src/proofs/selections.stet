// Why a selection stays with its text, one part of a change at a time.
part of selections

proof fn end_moves(
  was: Int,
  now: Int,
  other_was: Int,
  other_now: Int,
  done: [Atom],
  part: Part,
  author: Author,
  next: Int,
) {
  spec (start, size) = (written(done), part.size())
  spec clings = author is :owner or was < other_was
  spec is_pushed = now > start or (now == start and (author is :owner or now < other_now))

  require next == match part {
    :keep(_) => now
    :delete(_) => if now > start { max(now - size, start) } else { now }
    :insert(_) | :blank(_) => if is_pushed { now + size } else { now }
  }

  spec held = was >= 0
    and other_was >= 0
    and end_stays(was, now, done, clings)
    and end_stays(other_was, other_now, done, author is :owner or other_was < was)
    and (was < other_was or now >= other_now)

  claim if held { end_stays(was, next, done + part.atoms(), clings) }

  if held {
    prove every at in 0..=written(done + part.atoms()) {
      side_stays(was, next, done + part.atoms(), clings, at)
    } by {
      part_acts_at_end(done, part, at)
    }
  }
}

// A part changes the text that those before it leave, just after what they've written.
proof fn part_acts_at_end(done: [Atom], part: Part, at: Int) {
  spec (atoms, start, size) = (done + part.atoms(), written(done), part.size())

  require at >= 0

  claim written(atoms) == start + if part is :delete(_) { 0 } else { size }
  claim source(atoms, at)
    == if at < start or part is :keep(_) {
      source(done, at)
    } else if part is :delete(_) {
      source(done, at + size)
    } else if at < start + size {
      none
    } else {
      source(done, at - size)
    }

  positions.source_of_both(done, part.atoms(), at)
  if 0 <= at - start < size { positions.source_in_part(part.atoms(), at - start) }
}
