// Shifts an edit past the revisions that its writer hadn't seen when they made it.
//
// A writer needn't wait for one edit to be confirmed before sending the next. So the revisions that
// are still on their way to a writer are kept as they'll look on arrival, which is shifted past
// that writer's own edits. The next edit is then shifted past those.
part proofs/merging

import ./changes { Change, Part, Waits, atoms_of, shift }
import ./notes { Cut, Notes, Span, inserts_of, notes_on, number_at }
import ./origins { Origin }
import ./terms { Refusal, Revision }
import ./proofs/atoms { Atom, Tie, applied, reach }
import ./proofs/landing { deleted_before, deletes, just_after, spot }
import ./proofs/letters { Letter, apart_from, chars_of, is_within, marked, traced, typed_by }

// These keep one request from holding up the server. A writer who meets them catches up and
// resends, so they never lose an edit.
pub const max_unseen_revisions = 10_000
const max_unseen_weight = 16 << 20
const max_weight_shifted = 256 << 20

// An edit can cut the unseen revisions into many more parts. This has room for a deletion of the
// longest text with typing all through it.
pub const max_arriving_weight = 64 << 20

// A revision that a writer hasn't seen, as a change to that writer's copy.
pub data Unseen {
  revision: Revision,
  change: Change,
  undoes: Revision? = none,       // The edit that it takes back, unless it has `restores`.
  also_deleted: List<Span> = [],  // What it deleted that the writer's own edits delete too.
  restores: List<Origin> = [],    // Where its inserts came from, if it says.
}

// Roughly the bytes that a change takes with all its characters, and so the work of shifting it.
fn weight(change: [Part]) -> Int {
  claim result == exact_weight(change)

  change.sum(part => if part.is_typing() { 32 + 4 * part.size() } else { 32 })
}

fn Unseen.weight(self) -> Int {
  weight(@change) + 16 * @also_deleted.size + 24 * @restores.size
}

// The same revisions without the characters that they type, which shifting past them doesn't need.
pub fn blanked(revisions: [Unseen]) -> List<Unseen> {
  claim are_alike(result, revisions) and total_weight(result) == total_weight(revisions)

  var out = List<Unseen>()
  for at, unseen in revisions {
    invariant are_alike(out, revisions[..at]) and total_weight(out) == total_weight(revisions[..at])

    change = changes.blanked(unseen.change)
    out.push(Unseen { ..unseen, change })
  }

  out
}

spec fn exact_weight(change: [Part]) -> Int {
  change.sum(part => 32 + if part.is_typing() { 4 * part.size() } else { 0 })
}

pub spec fn total_weight(revisions: [Unseen]) -> Int {
  revisions.sum(it => exact_weight(it.change) + 16 * it.also_deleted.size + 24 * it.restores.size)
}

// The unseen revisions, oldest first, while they're being collected.
pub type Backlog { pub readonly revisions: List<Unseen> = [], weight: Int = 0 }
  claim @revisions.size <= max_unseen_revisions

pub fn Backlog.new() -> Backlog { Backlog {} }

pub fn Backlog.add(edit self, take unseen: Unseen) {
  @weight += unseen.weight()
  if @revisions.size >= max_unseen_revisions or @weight > max_unseen_weight {
    fail Refusal.too_far_behind
  }

  @revisions.push(unseen)
}

// What the last of these revisions does. `typing` has the change that each one was saved with,
// whose characters fill in its blanks. If that's empty, they're taken as they are.
pub spec fn last_atoms(revisions: [Unseen], typing: [Change]) -> [Atom] {
  last = revisions.last() else return []
  saved = typing.get(revisions.size - 1) else return atoms_of(last.change)
  atoms.filled(atoms_of(last.change), typed_by(atoms_of(saved)))
}

// Whether they're the same revisions, but for which characters they type.
pub spec fn are_alike(revisions: [Unseen], others: [Unseen]) -> Bool {
  revisions.size == others.size and every i, it in revisions {
    it.revision == others[i].revision
      and atoms.are_alike(atoms_of(it.change), atoms_of(others[i].change))
  }
}

// The text after each of these revisions in turn.
pub spec fn replayed(revisions: [Unseen], text: [Char], typing: [Change]) -> [Char] {
  if revisions.size == 0 { return text }
  applied(last_atoms(revisions, typing), replayed(revisions[..revisions.size - 1], text, typing))
}

// Whether each revision fits the text that those before it leave.
pub spec fn all_fit(revisions: [Unseen], text: [Char], typing: [Change]) -> Bool {
  last = revisions.last() else return true
  before = revisions[..revisions.size - 1]
  all_fit(before, text, typing)
    and reach(atoms_of(last.change)) <= replayed(before, text, typing).size
}

// The server applies `unseen` and then `shifted`, and the writer applies `change` and then
// `arriving`. Each of those fits, and both end with the same text.
pub spec fn agree(
  text: [Char],
  typing: [Change],
  change: [Part],
  unseen: [Unseen],
  shifted: [Part],
  arriving: [Unseen],
) -> Bool {
  (on_server, on_client) = (replayed(unseen, text, typing), applied(atoms_of(change), text))
  reach(atoms_of(shifted)) <= on_server.size
    and all_fit(arriving, on_client, typing)
    and applied(atoms_of(shifted), on_server) == replayed(arriving, on_client, typing)
}

// That's so whatever the text is, and whatever the blanks stand for.
pub spec fn always_agree(
  change: [Part],
  unseen: [Unseen],
  shifted: [Part],
  arriving: [Unseen],
) -> Bool {
  every text: [Char] {
    every typing: [Change] {
      if reach(atoms_of(change)) <= text.size and all_fit(unseen, text, typing) {
        agree(text, typing, change, unseen, shifted, arriving)
      }
    }
  }
}

// `replayed`, with what each revision types marked by its number.
pub spec fn retraced(revisions: [Unseen], text: [Letter]) -> [Letter] {
  claim chars_of(result) == replayed(revisions, chars_of(text), [])

  last = revisions.last() else return text
  before = retraced(revisions[..revisions.size - 1], text)
  letters.tracing_applies(atoms_of(last.change), before, last.revision)
  traced(atoms_of(last.change), before, last.revision)
}

pub spec fn numbers_of(revisions: [Unseen]) -> [Revision] { revisions.map(it => it.revision) }

// They're the same revisions, and each types the same.
pub spec fn is_shifted_from(arriving: [Unseen], unseen: [Unseen]) -> Bool {
  arriving.size == unseen.size and every i, other in unseen {
    arriving[i].revision == other.revision
      and arriving[i].undoes == other.undoes
      and typed_by(atoms_of(arriving[i].change)) == typed_by(atoms_of(other.change))
  }
}

// Both copies end with the very same letters, and those include any that one side typed or both
// kept. The writer's typing is marked `me`.
pub spec fn loses_nothing(
  text: [Letter],
  me: Revision,
  change: [Part],
  unseen: [Unseen],
  shifted: [Part],
  arriving: [Unseen],
) -> Bool {
  (on_server, on_client) = (retraced(unseen, text), traced(atoms_of(change), text, me))
  merged = traced(atoms_of(shifted), on_server, me)
  merged == retraced(arriving, on_client) and every letter: Letter {
    merged.count_of(letter)
      >= on_server.count_of(letter) + on_client.count_of(letter) - text.count_of(letter)
  }
}

// What that means for each side's typing.
pub spec fn typing_survives(
  text: [Letter],
  me: Revision,
  change: [Part],
  unseen: [Unseen],
  shifted: [Part],
) -> Bool {
  (on_server, on_client) = (retraced(unseen, text), traced(atoms_of(change), text, me))
  (merged, theirs) = (traced(atoms_of(shifted), on_server, me), numbers_of(unseen))

  // All that the writer typed is there, in order, whatever was deleted around it.
  mine_is_whole =
    on_server.any(letter => letter.mark == me) or marked(merged, me) == typed_by(atoms_of(change))

  // The writer deletes nothing that they hadn't seen.
  theirs_is_whole = every letter: Letter {
    text.has(letter) or merged.count_of(letter) >= on_server.count_of(letter)
  }

  // Each side's typing stands where it did among the old letters that are left, and those don't
  // include any that either side deleted.
  is_in_order = is_within(apart_from(merged, theirs), apart_from(on_client, theirs))
    and is_within(apart_from(merged, [me]), apart_from(on_server, [me]))

  mine_is_whole and theirs_is_whole and is_in_order
}

// Follows the position straight after a character through the revisions. It's none if one of them
// deletes that character, or is an undo of one of them.
pub spec fn followed(revisions: [Unseen], start: Int) -> Int? {
  last = revisions.last() else return start
  at = followed(revisions[..revisions.size - 1], start) else return none
  if last.undoes is some(undone) and numbers_of(revisions).has(undone) { return none }
  if deletes(atoms_of(last.change), at - 1) { none } else { just_after(atoms_of(last.change), at) }
}

// Whether they're just a deletion that the writer hasn't overlapped, and an undo that restores it.
pub spec fn cancel_out(revisions: [Unseen]) -> Bool {
  [deletion, undo] = revisions else return false
  deletion.undoes is none
    and deletion.also_deleted.size == 0
    and undo.revision != deletion.revision
    and undo.undoes == deletion.revision
    and landing.restores(atoms_of(undo.change), atoms_of(deletion.change))
}

// An insert waits for all of an edit or for none, but only for some of the text that's put back.
fn Unseen.waits_if_restoring(self, noted: Notes) -> Waits? {
  if @undoes is some(undone) { return noted.waits_for_undo(undone) }
  if @restores.is_empty() { none } else { noted.waits_for_origins(@restores) }
}

// Returns the change as it applies after those revisions, those as they apply after the change, and
// where its inserts were made among what they deleted.
pub fn merge(change: [Part], unseen: [Unseen]) -> (Change, List<Unseen>, Notes) {
  claim if succeeds { always_agree(change, unseen, result.0, result.1) }
  claim succeeds or fails Refusal.too_far_behind
  claim if succeeds { total_weight(result.1) <= max_arriving_weight }

  // Each side types just what it did before, in the same order.
  claim if succeeds { typed_by(atoms_of(result.0)) == typed_by(atoms_of(change)) }
  claim if succeeds { is_shifted_from(result.1, unseen) }

  claim if succeeds {
    every text: [Letter] {
      every me: Revision {
        if reach(atoms_of(change)) <= text.size and all_fit(unseen, chars_of(text), []) {
          loses_nothing(text, me, change, unseen, result.0, result.1)
            and typing_survives(text, me, change, unseen, result.0)
        }
      }
    }
  }

  // Each insert lands straight after the character that it was typed after, so long as that's
  // there. So it's in front of all that its writer hadn't seen, and never in the middle of it.
  claim if succeeds {
    every typed in 0..typed_by(atoms_of(change)).size {
      if followed(unseen, spot(atoms_of(change), typed)) is some(at) {
        spot(atoms_of(result.0), typed) == at
      }
    }
  }

  // Typing that arrives after a deletion and its undo lands just where it was typed.
  claim if succeeds and cancel_out(unseen) {
    every typed in 0..typed_by(atoms_of(change)).size {
      spot(atoms_of(result.0), typed) == spot(atoms_of(change), typed)
    }
  }

  var shifted = copy change, arriving = List<Unseen>(), noted = Notes.new()
  var weight_shifted = 0, arriving_weight = 0
  for at, other in unseen {
    invariant arriving_weight == total_weight(arriving) and arriving_weight <= max_arriving_weight
    invariant has_passed(change, unseen, at, shifted, arriving, noted)

    weight_shifted += weight(shifted) + 8 * shifted.size * other.restores.size
    if weight_shifted > max_weight_shifted { fail Refusal.too_far_behind }

    cuts = notes.cuts_of(other.change, other.also_deleted)
    spec had_noted = noted
    noted.record(shifted, other.revision, cuts)
    restoring = other.waits_if_restoring(noted)
    waits = restoring else noted.displaced
    on_arrival = Unseen {
      ..other,
      change: shift(other.change, shifted, :earlier, waits),
      also_deleted: notes.with_overlap(other.also_deleted, shifted, cuts),
    }

    arriving_weight += on_arrival.weight()
    if arriving_weight > max_arriving_weight { fail Refusal.too_far_behind }

    further = shift(shifted, other.change, :later, waits)
    spec pass = Pass { shifted, other, cuts, had_noted, noted, waits, further, on_arrival }
    proof one_more_passed(change, unseen, at, arriving, pass)
    arriving.push(on_arrival)
    shifted = further
  }

  proof all_passed(change, unseen, shifted, arriving, noted)
  (shifted, arriving, noted)
}
