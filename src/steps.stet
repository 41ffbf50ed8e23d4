// What a change means, a character at a time, and why shifting makes every copy agree. This is only
// for proofs. changes.stet proves that its code, which works on whole runs, does just this.
import ./changes { Turn }

pub spec type Step = keep | insert(Char) | delete

pub spec fn repeated(step: Step, count: Int) -> [Step] {
  claim result.size == max(count, 0)
  claim every i in 0..result.size { result[i] == step }
  claim reach(result) == if step is :insert(_) { 0 } else { result.size }

  if count <= 0 { [] } else { [step] + repeated(step, count - 1) }
}

// How many characters of a text the steps read. They fit any text that's at least that long.
pub spec fn reach(steps: [Step]) -> Int { steps.count(step => step is not :insert(_)) }

pub spec fn applied(steps: [Step], text: [Char]) -> [Char] {
  if steps.size == 0 { return text }
  if steps[0] is :insert(char) { return [char] + applied(steps[1..], text) }
  if text.size == 0 { return [] }
  if steps[0] is :keep {
    [text[0]] + applied(steps[1..], text[1..])
  } else {
    applied(steps[1..], text[1..])
  }
}

// What `mine` becomes after `theirs`. `turn` is that of `mine`.
pub spec fn shifted(mine: [Step], theirs: [Step], turn: Turn) -> [Step] {
  decreases mine.size + theirs.size

  if mine.size == 0 or theirs.size == 0 { return mine }
  if mine[0] is :insert(_) and (turn is :later or theirs[0] is not :insert(_)) {
    return [mine[0]] + shifted(mine[1..], theirs, turn)
  }

  match theirs[0] {
    :insert(_) => [Step.keep] + shifted(mine, theirs[1..], turn)
    :keep => [mine[0]] + shifted(mine[1..], theirs[1..], turn)
    :delete => shifted(mine[1..], theirs[1..], turn)
  }
}

// ## The rules

// Whichever of two changes a copy gets first, it ends with the same text.
pub proof fn converge(earlier: [Step], later: [Step], text: [Char]) {
  require reach(earlier) <= text.size and reach(later) <= text.size
  decreases earlier.size + later.size

  claim applied(shifted(later, earlier, :later), applied(earlier, text))
    == applied(shifted(earlier, later, :earlier), applied(later, text))

  if earlier.size > 0 and later.size > 0 {
    if later[0] is :insert(_) {
      converge(earlier, later[1..], text)
    } else if earlier[0] is :insert(_) {
      converge(earlier[1..], later, text)
    } else {
      converge(earlier[1..], later[1..], text[1..])
    }
  }
}

// A change that fitted the text still fits once it has been shifted, so it's never refused for
// that.
pub proof fn still_fits(mine: [Step], theirs: [Step], turn: Turn, text: [Char]) {
  require reach(mine) <= text.size and reach(theirs) <= text.size
  decreases mine.size + theirs.size

  claim reach(shifted(mine, theirs, turn)) <= applied(theirs, text).size

  if mine.size > 0 and theirs.size > 0 {
    if mine[0] is :insert(_) and (turn is :later or theirs[0] is not :insert(_)) {
      still_fits(mine[1..], theirs, turn, text)
    } else if theirs[0] is :insert(_) {
      still_fits(mine, theirs[1..], turn, text)
    } else {
      still_fits(mine[1..], theirs[1..], turn, text[1..])
    }
  }
}

pub spec fn times_typed(steps: [Step], char: Char) -> Int {
  steps.count(step => step == :insert(char))
}

// All that either change typed is in the merged text, whatever the other deleted around it.
pub proof fn typing_survives(mine: [Step], theirs: [Step], turn: Turn, text: [Char], char: Char) {
  require reach(mine) <= text.size and reach(theirs) <= text.size
  decreases mine.size + theirs.size

  claim applied(shifted(mine, theirs, turn), applied(theirs, text)).count_of(char)
    >= times_typed(mine, char) + times_typed(theirs, char)

  if mine.size == 0 {
    typing_is_applied(theirs, text, char)
  } else if theirs.size == 0 {
    typing_is_applied(mine, text, char)  // With nothing left of one change, the other just applies.
  } else if mine[0] is :insert(_) and (turn is :later or theirs[0] is not :insert(_)) {
    typing_survives(mine[1..], theirs, turn, text, char)
  } else if theirs[0] is :insert(_) {
    typing_survives(mine, theirs[1..], turn, text, char)
  } else {
    typing_survives(mine[1..], theirs[1..], turn, text[1..], char)
  }
}

proof fn typing_is_applied(steps: [Step], text: [Char], char: Char) {
  require reach(steps) <= text.size

  claim applied(steps, text).count_of(char) >= times_typed(steps, char)

  if steps.size > 0 {
    typing_is_applied(steps[1..], if steps[0] is :insert(_) { text } else { text[1..] }, char)
  }
}

// ## Shifting a whole run at once

pub proof fn shift_own_typing(mine: [Step], theirs: [Step], turn: Turn, count: Int) {
  require 0 <= count <= mine.size
  require theirs.size == 0
    or ((turn is :later or theirs[0] is not :insert(_))
      and every i in 0..count { mine[i] is :insert(_) })

  claim shifted(mine, theirs, turn) == mine[..count] + shifted(mine[count..], theirs, turn)

  if count > 0 { shift_own_typing(mine[1..], theirs, turn, count - 1) }
}

pub proof fn shift_past_typing(mine: [Step], theirs: [Step], turn: Turn, count: Int) {
  require 0 <= count <= theirs.size and every i in 0..count { theirs[i] is :insert(_) }
  require mine.size > 0 and (turn is :earlier or mine[0] is not :insert(_))

  claim shifted(mine, theirs, turn) == repeated(:keep, count) + shifted(mine, theirs[count..], turn)

  if count > 0 { shift_past_typing(mine, theirs[1..], turn, count - 1) }
}

pub proof fn shift_past_text(mine: [Step], theirs: [Step], turn: Turn, count: Int, step: Step) {
  require 0 <= count <= mine.size and count <= theirs.size and step is not :insert(_)
  require every i in 0..count { mine[i] is not :insert(_) and theirs[i] == step }

  claim shifted(mine, theirs, turn)
    == mine[..if step is :keep { count } else { 0 }] + shifted(mine[count..], theirs[count..], turn)

  if count > 0 {
    shift_past_text(mine[1..], theirs[1..], turn, count - 1, step)
  }
}

// ## Applying a whole run at once

pub proof fn apply_keeps(count: Int, rest: [Step], text: [Char]) {
  require 0 <= count <= text.size

  claim applied(repeated(:keep, count) + rest, text) == text[..count] + applied(rest, text[count..])

  if count > 0 { apply_keeps(count - 1, rest, text[1..]) }
}

pub proof fn apply_deletes(count: Int, rest: [Step], text: [Char]) {
  require 0 <= count <= text.size

  claim applied(repeated(:delete, count) + rest, text) == applied(rest, text[count..])

  if count > 0 { apply_deletes(count - 1, rest, text[1..]) }
}

pub proof fn apply_inserts(typed: [Char], rest: [Step], text: [Char]) {
  claim applied(typed.map(char => Step.insert(char)) + rest, text) == typed + applied(rest, text)

  if typed.size > 0 { apply_inserts(typed[1..], rest, text) }
}

// Keeping at the end of a change has no effect.
pub proof fn apply_last_keeps(steps: [Step], count: Int, text: [Char]) {
  require 0 <= count and reach(steps) + count <= text.size

  claim applied(steps + repeated(:keep, count), text) == applied(steps, text)

  if steps.size == 0 {
    apply_keeps(count, [], text)
  } else {
    apply_last_keeps(steps[1..], count, if steps[0] is :insert(_) { text } else { text[1..] })
  }
}

// A change can be applied to just the stretch of a text that it reaches.
pub proof fn apply_within(steps: [Step], before: [Char], stretch: [Char], after: [Char]) {
  require reach(steps) <= stretch.size

  claim applied(repeated(:keep, before.size) + steps, before + stretch + after)
    == before + applied(steps, stretch) + after

  apply_keeps(before.size, steps, before + stretch + after)
  apply_at_start(steps, stretch, after)
}

proof fn apply_at_start(steps: [Step], stretch: [Char], after: [Char]) {
  require reach(steps) <= stretch.size

  claim applied(steps, stretch + after) == applied(steps, stretch) + after

  if steps.size > 0 {
    apply_at_start(steps[1..], if steps[0] is :insert(_) { stretch } else { stretch[1..] }, after)
  }
}
