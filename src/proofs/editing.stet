// Why an edit can be made a stretch of pages at a time.
part of editing

proof fn keeping_makes(rewrite: Rewrite, cells: [Cell], change: [Part]) {
  require every part in change { part is :keep(_) }
  require reach(steps_of(change)) <= letters_of(cells).size

  claim rewrite.makes(cells, steps_of(change), cells)

  prove every step in steps_of(change) { step is :keep }

  letters.trace_keeps(steps_of(change).size, [], letters_of(cells), rewrite.step)
}

// Steps that read all of one stretch can be followed by those for the next.
proof fn in_turn(
  rewrite: Rewrite,
  was: [Cell],
  steps: [Step],
  now: [Cell],
  next_was: [Cell],
  next_steps: [Step],
  next_now: [Cell],
) {
  require rewrite.makes(was, steps, now) and rewrite.makes(next_was, next_steps, next_now)
  require next_steps.size == 0 or reach(steps) == letters_of(was).size

  claim rewrite.makes(was + next_was, steps + next_steps, now + next_now)

  letters.trace_in_turn(steps, next_steps, letters_of(was), letters_of(next_was), rewrite.step)
  stories.erase_both(was, next_was, rewrite.step)
  stories.erase_both(now, next_now, rewrite.step)
}
