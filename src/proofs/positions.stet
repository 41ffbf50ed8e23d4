// Where a change moves things. A position is the number of characters before it. This is only for
// proofs.
import ../terms { Revision }
import ./letters { Letter, traced }
import ./steps { Step, reach }

// How many characters the steps leave in place of those that they read.
pub spec fn written(steps: [Step]) -> Int { steps.count(step => step is not :delete) }

// Where the character at that position of the new text was in the old, unless the steps typed it.
pub spec fn source(steps: [Step], at: Int) -> Int? {
  claim if at >= 0 and result is some(from) {
    from >= 0 and (from < reach(steps)) == (at < written(steps))
  }

  claim if at >= written(steps) { result == at - written(steps) + reach(steps) }

  if steps.size == 0 { return at }
  if steps[0] is :insert(_) {
    return if at <= 0 { none } else { source(steps[1..], at - 1) }
  }

  if steps[0] is :keep and at <= 0 { return 0 }
  from = source(steps[1..], if steps[0] is :keep { at - 1 } else { at }) else return none
  from + 1
}

// `source` really says where each letter came from.
pub proof fn source_is_right(steps: [Step], text: [Letter], mark: Revision, at: Int) {
  spec after = traced(steps, text, mark)

  require reach(steps) <= text.size

  claim after.size == text.size - reach(steps) + written(steps)
  claim if 0 <= at < after.size {
    if source(steps, at) is some(from) {
      from < text.size and after[at] == text[from]
    } else {
      after[at].mark == mark
    }
  }

  if steps.size > 0 and steps[0] is :insert(_) {
    source_is_right(steps[1..], text, mark, at - 1)
  } else if steps.size > 0 {
    source_is_right(steps[1..], text[1..], mark, if steps[0] is :keep { at - 1 } else { at })
  }
}

pub proof fn source_of_both(first: [Step], second: [Step], at: Int) {
  require at >= 0

  claim source(first + second, at)
    == if at < written(first) {
      source(first, at)
    } else if source(second, at - written(first)) is some(from) {
      from + reach(first)
    } else {
      none
    }

  if first.size > 0 and (first[0] is :delete or at > 0) {
    source_of_both(first[1..], second, if first[0] is :delete { at } else { at - 1 })
  }
}

// For steps that are all of one kind.
pub proof fn source_in_run(run: [Step], at: Int) {
  require 0 <= at < run.size

  claim if every step in run { step is :keep } { source(run, at) == at }
  claim if every step in run { step is :insert(_) } { source(run, at) is none }

  if at > 0 { source_in_run(run[1..], at - 1) }
}
