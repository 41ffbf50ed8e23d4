// Shifts an edit past the revisions that its writer hadn't seen when they made it.
//
// A writer needn't wait for one edit to be confirmed before sending the next. So the revisions that
// are still on their way to a writer are kept as they'll look on arrival, which is shifted past
// that writer's own edits. The next edit is then shifted past those.
import ./changes { Change, Part, shift }
import ./terms { Refusal, Revision }

// These keep one request from holding up the server. A writer who meets them catches up and
// resends, so they never lose an edit.
const max_unseen_revisions = 10_000
const max_unseen_weight = 16 << 20
const max_weight_shifted = 256 << 20

// A revision that a writer hasn't seen, as a change to that writer's copy.
pub data Unseen { revision: Revision, change: Change }

// Roughly the bytes that a change takes, and so the work of shifting it.
fn weight(change: [Part]) -> Int {
  change.sum(part => if part is :insert(typed) { 32 + 4 * typed.size } else { 32 })
}

// The unseen revisions, oldest first, while they're being collected.
pub type Backlog { pub readonly revisions: List<Unseen> = [], weight: Int = 0 }

pub fn Backlog.new() -> Backlog { Backlog {} }

pub fn Backlog.add(edit self, take unseen: Unseen) {
  @weight += weight(unseen.change)
  if @revisions.size >= max_unseen_revisions or @weight > max_unseen_weight {
    fail Refusal.too_far_behind
  }

  @revisions.push(unseen)
}

// Returns the change as it applies after those revisions, and those as they apply after the change.
pub fn merge(change: [Part], unseen: [Unseen]) -> (Change, List<Unseen>) {
  var shifted = copy change, arriving = List<Unseen>(), weight_shifted = 0
  for other in unseen {
    weight_shifted += weight(shifted)
    if weight_shifted > max_weight_shifted { fail Refusal.too_far_behind }

    arriving.push(Unseen { ..other, change: shift(other.change, shifted, :earlier) })
    shifted = shift(shifted, other.change, :later)
  }

  (shifted, arriving)
}
