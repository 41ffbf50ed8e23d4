// Shifts an edit past the revisions that its writer hadn't seen when they made it.
//
// A writer needn't wait for one edit to be confirmed before sending the next. So the revisions that
// are still on their way to a writer are kept as they'll look on arrival, which is shifted past
// that writer's own edits. The next edit is then shifted past those.
import ./anchors { Anchors, Span }
import ./changes { Change, Part, Waits, shift, steps_of }
import ./steps { Step, Tie, applied, reach }
import ./terms { Refusal, Revision }

// These keep one request from holding up the server. A writer who meets them catches up and
// resends, so they never lose an edit.
const max_unseen_revisions = 10_000
const max_unseen_weight = 16 << 20
const max_weight_shifted = 256 << 20

// A revision that a writer hasn't seen, as a change to that writer's copy.
pub data Unseen {
  revision: Revision,
  change: Change,
  undoes: Revision? = none,       // The edit that it takes back, if it's an undo.
  also_deleted: List<Span> = [],  // What it deleted that the writer's own edits delete too.
}

// Roughly the bytes that a change takes, and so the work of shifting it.
fn weight(change: [Part]) -> Int {
  change.sum(part => if part is :insert(typed) { 32 + 4 * typed.size } else { 32 })
}

// The unseen revisions, oldest first, while they're being collected.
pub type Backlog { pub readonly revisions: List<Unseen> = [], weight: Int = 0 }

pub fn Backlog.new() -> Backlog { Backlog {} }

pub fn Backlog.add(edit self, take unseen: Unseen) {
  @weight += weight(unseen.change) + 16 * unseen.also_deleted.size
  if @revisions.size >= max_unseen_revisions or @weight > max_unseen_weight {
    fail Refusal.too_far_behind
  }

  @revisions.push(unseen)
}

// The text after each of these revisions in turn.
pub spec fn replayed(revisions: [Unseen], text: [Char]) -> [Char] {
  last = revisions.last() else return text
  applied(steps_of(last.change), replayed(revisions[..revisions.size - 1], text))
}

// Whether each revision fits the text that those before it leave.
pub spec fn all_fit(revisions: [Unseen], text: [Char]) -> Bool {
  last = revisions.last() else return true
  before = revisions[..revisions.size - 1]
  all_fit(before, text) and reach(steps_of(last.change)) <= replayed(before, text).size
}

// The server applies `unseen` and then `shifted`, and the writer applies `change` and then
// `arriving`. Each of those fits, and both end with the same text.
pub spec fn agree(
  text: [Char],
  change: [Part],
  unseen: [Unseen],
  shifted: [Part],
  arriving: [Unseen],
) -> Bool {
  (on_server, on_client) = (replayed(unseen, text), applied(steps_of(change), text))
  reach(steps_of(shifted)) <= on_server.size
    and all_fit(arriving, on_client)
    and applied(steps_of(shifted), on_server) == replayed(arriving, on_client)
}

// Returns the change as it applies after those revisions, those as they apply after the change, and
// where its inserts were made among what they deleted.
pub fn merge(change: [Part], unseen: [Unseen]) -> (Change, List<Unseen>, Anchors) {
  claim if succeeds {
    every text: [Char] {
      if reach(steps_of(change)) <= text.size and all_fit(unseen, text) {
        agree(text, change, unseen, result.0, result.1)
      }
    }
  }

  var shifted = copy change, arriving = List<Unseen>(), noted = Anchors.new(), weight_shifted = 0
  for at, other in unseen {
    invariant every text: [Char] {
      if reach(steps_of(change)) <= text.size and all_fit(unseen[..at], text) {
        agree(text, change, unseen[..at], shifted, arriving)
      }
    }

    weight_shifted += weight(shifted)
    if weight_shifted > max_weight_shifted { fail Refusal.too_far_behind }

    cuts = anchors.cuts_of(other.change, other.also_deleted)
    noted.note(shifted, other.revision, cuts)
    for_undo = other.undoes.map(undone => noted.waits_for_undo(undone))
    waits = for_undo else noted.displaced
    on_arrival = Unseen {
      ..other,
      change: shift(other.change, shifted, :earlier, waits),
      also_deleted: anchors.with_overlap(other.also_deleted, shifted, cuts),
    }

    further = shift(shifted, other.change, :later, waits)
    prove every text: [Char] {
      if reach(steps_of(change)) <= text.size and all_fit(unseen[..at + 1], text) {
        agree(text, change, unseen[..at + 1], further, arriving + [on_arrival])
      }
    } by {
      agree_one_further(
        text,
        change,
        unseen[..at + 1],
        shifted,
        arriving,
        further,
        on_arrival,
        waits,
      )
    }

    arriving.push(on_arrival)
    shifted = further
  }

  (shifted, arriving, noted)
}

proof fn agree_one_further(
  text: [Char],
  change: [Part],
  unseen: [Unseen],
  shifted: [Part],
  arriving: [Unseen],
  further: [Part],
  on_arrival: Unseen,
  waits: Waits,
) {
  require unseen.size > 0

  spec earlier = steps_of(unseen[unseen.size - 1].change)
  spec before = unseen[..unseen.size - 1]
  spec tie = Tie { turn: :later, waits }

  require steps_of(further) == steps.shifted(steps_of(shifted), earlier, tie)
  require steps_of(on_arrival.change) == steps.shifted(earlier, steps_of(shifted), tie.flipped())

  claim if all_fit(unseen, text) and agree(text, change, before, shifted, arriving) {
    agree(text, change, unseen, further, arriving + [on_arrival])
  }

  if all_fit(unseen, text) and agree(text, change, before, shifted, arriving) {
    steps.converge(steps_of(shifted), earlier, tie, replayed(before, text))
    steps.still_fits(earlier, steps_of(shifted), tie.flipped(), replayed(before, text))
    steps.still_fits(steps_of(shifted), earlier, tie, replayed(before, text))
  }
}
