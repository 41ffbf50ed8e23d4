// What a change means, a character at a time, and why shifting makes every copy agree. This is only
// for proofs. changes.stet proves that its code, which works on whole runs, does just this.
import ../changes { Turn, Waits }

pub spec type Step = keep | insert(Char) | delete

pub spec fn repeated(step: Step, count: Int) -> [Step] {
  claim result.size == max(count, 0)
  claim every i in 0..result.size { result[i] == step }
  claim reach(result) == if step is :insert(_) { 0 } else { result.size }

  if count <= 0 { [] } else { [step] + repeated(step, count - 1) }
}

// How many characters of a text the steps read. They fit any text that's at least that long.
pub spec fn reach(steps: [Step]) -> Int { steps.count(step => step is not :insert(_)) }

pub spec fn applied(steps: [Step], text: [Char]) -> [Char] {
  if steps.size == 0 { return text }
  if steps[0] is :insert(char) { return [char] + applied(steps[1..], text) }
  if text.size == 0 { return [] }
  if steps[0] is :keep {
    [text[0]] + applied(steps[1..], text[1..])
  } else {
    applied(steps[1..], text[1..])
  }
}

// What settles the order of two inserts at one place, as one of the two changes sees it. They have
// typed `mine` and `theirs` characters so far.
pub spec data Tie { turn: Turn, waits: Waits, mine: Int = 0, theirs: Int = 0 }

pub spec fn Tie.is_mine(self) -> Bool {
  match @turn {
    :later => (@waits.get(@mine) else 0) <= @theirs
    :earlier => @mine < (@waits.get(@theirs) else 0)
  }
}

pub spec fn Tie.after(self, mine: Int, theirs: Int) -> Tie {
  Tie { ..self, mine: @mine + mine, theirs: @theirs + theirs }
}

// As the other change sees it.
pub spec fn Tie.flipped(self) -> Tie {
  turn: Turn = if @turn is :earlier { :later } else { :earlier }
  Tie { turn, waits: @waits, mine: @theirs, theirs: @mine }
}

// What `mine` becomes after `theirs`.
pub spec fn shifted(mine: [Step], theirs: [Step], tie: Tie) -> [Step] {
  decreases mine.size + theirs.size

  if mine.size == 0 or theirs.size == 0 { return mine }
  if mine[0] is :insert(_) and (tie.is_mine() or theirs[0] is not :insert(_)) {
    return [mine[0]] + shifted(mine[1..], theirs, tie.after(1, 0))
  }

  match theirs[0] {
    :insert(_) => [Step.keep] + shifted(mine, theirs[1..], tie.after(0, 1))
    :keep => [mine[0]] + shifted(mine[1..], theirs[1..], tie)
    :delete => shifted(mine[1..], theirs[1..], tie)
  }
}

// ## The rules

// Whichever of two changes a copy gets first, it ends with the same text.
pub proof fn converge(mine: [Step], theirs: [Step], tie: Tie, text: [Char]) {
  require reach(mine) <= text.size and reach(theirs) <= text.size
  decreases mine.size + theirs.size

  claim applied(shifted(mine, theirs, tie), applied(theirs, text))
    == applied(shifted(theirs, mine, tie.flipped()), applied(mine, text))

  if mine.size > 0 and theirs.size > 0 {
    if mine[0] is :insert(_) and (tie.is_mine() or theirs[0] is not :insert(_)) {
      converge(mine[1..], theirs, tie.after(1, 0), text)
    } else if theirs[0] is :insert(_) {
      converge(mine, theirs[1..], tie.after(0, 1), text)
    } else {
      converge(mine[1..], theirs[1..], tie, text[1..])
    }
  }
}

// A change that fitted the text still fits once it has been shifted, so it's never refused for
// that.
pub proof fn still_fits(mine: [Step], theirs: [Step], tie: Tie, text: [Char]) {
  require reach(mine) <= text.size and reach(theirs) <= text.size
  decreases mine.size + theirs.size

  claim reach(shifted(mine, theirs, tie)) <= applied(theirs, text).size

  if mine.size > 0 and theirs.size > 0 {
    if mine[0] is :insert(_) and (tie.is_mine() or theirs[0] is not :insert(_)) {
      still_fits(mine[1..], theirs, tie.after(1, 0), text)
    } else if theirs[0] is :insert(_) {
      still_fits(mine, theirs[1..], tie.after(0, 1), text)
    } else {
      still_fits(mine[1..], theirs[1..], tie, text[1..])
    }
  }
}

// ## Blanks

// The same steps, typing those characters in place of their own.
pub spec fn filled(steps: [Step], typed: [Char]) -> [Step] {
  claim result.size == steps.size and reach(result) == reach(steps)

  if steps.size == 0 { return [] }
  if steps[0] is not :insert(_) { return [steps[0]] + filled(steps[1..], typed) }
  [Step.insert(typed.first() else ' ')] + filled(steps[1..], typed[min(1, typed.size)..])
}

// Shifting doesn't depend on which characters the other change types.
pub proof fn shift_filled(mine: [Step], theirs: [Step], tie: Tie, typed: [Char]) {
  decreases mine.size + theirs.size

  claim shifted(mine, filled(theirs, typed), tie) == shifted(mine, theirs, tie)
  claim shifted(filled(theirs, typed), mine, tie.flipped())
    == filled(shifted(theirs, mine, tie.flipped()), typed)

  if mine.size > 0 and theirs.size > 0 {
    if mine[0] is :insert(_) and (tie.is_mine() or theirs[0] is not :insert(_)) {
      shift_filled(mine[1..], theirs, tie.after(1, 0), typed)
    } else if theirs[0] is :insert(_) {
      shift_filled(mine, theirs[1..], tie.after(0, 1), typed[min(1, typed.size)..])
    } else {
      shift_filled(mine[1..], theirs[1..], tie, typed)
    }
  }
}

// Whether they differ only in which characters they type.
pub spec fn are_alike(steps: [Step], others: [Step]) -> Bool {
  steps.size == others.size and every i, step in steps {
    step == others[i] or (step is :insert(_) and others[i] is :insert(_))
  }
}

pub proof fn fill_alike(steps: [Step], others: [Step], typed: [Char]) {
  require are_alike(steps, others)

  claim filled(steps, typed) == filled(others, typed)

  if steps.size > 0 {
    rest = if steps[0] is :insert(_) { typed[min(1, typed.size)..] } else { typed }
    fill_alike(steps[1..], others[1..], rest)
  }
}

// ## Shifting a whole run at once

pub proof fn shift_own_typing(mine: [Step], theirs: [Step], tie: Tie, count: Int) {
  require 0 <= count <= mine.size
  require theirs.size == 0 or every i in 0..count {
    mine[i] is :insert(_) and (tie.after(i, 0).is_mine() or theirs[0] is not :insert(_))
  }

  claim shifted(mine, theirs, tie)
    == mine[..count] + shifted(mine[count..], theirs, tie.after(count, 0))

  if count > 0 {
    shift_own_typing(mine[1..], theirs, tie.after(1, 0), count - 1)
  }
}

pub proof fn shift_past_typing(mine: [Step], theirs: [Step], tie: Tie, count: Int) {
  require 0 <= count <= theirs.size and every i in 0..count { theirs[i] is :insert(_) }
  require mine.size > 0
  require mine[0] is not :insert(_) or every i in 0..count { tie.flipped().after(i, 0).is_mine() }

  claim shifted(mine, theirs, tie)
    == repeated(:keep, count) + shifted(mine, theirs[count..], tie.after(0, count))

  if count > 0 {
    shift_past_typing(mine, theirs[1..], tie.after(0, 1), count - 1)
  }
}

pub proof fn shift_past_text(mine: [Step], theirs: [Step], tie: Tie, count: Int, step: Step) {
  require 0 <= count <= mine.size and count <= theirs.size and step is not :insert(_)
  require every i in 0..count { mine[i] is not :insert(_) and theirs[i] == step }

  claim shifted(mine, theirs, tie)
    == mine[..if step is :keep { count } else { 0 }] + shifted(mine[count..], theirs[count..], tie)

  if count > 0 {
    shift_past_text(mine[1..], theirs[1..], tie, count - 1, step)
  }
}

// ## Applying a whole run at once

proof fn apply_keeps(count: Int, rest: [Step], text: [Char]) {
  require 0 <= count <= text.size

  claim applied(repeated(:keep, count) + rest, text) == text[..count] + applied(rest, text[count..])

  if count > 0 { apply_keeps(count - 1, rest, text[1..]) }
}

// Keeping at the end of a change has no effect.
pub proof fn apply_last_keeps(steps: [Step], count: Int, text: [Char]) {
  require 0 <= count and reach(steps) + count <= text.size

  claim applied(steps + repeated(:keep, count), text) == applied(steps, text)

  if steps.size == 0 {
    apply_keeps(count, [], text)
  } else {
    apply_last_keeps(steps[1..], count, if steps[0] is :insert(_) { text } else { text[1..] })
  }
}
