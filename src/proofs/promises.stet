// What's proved of the stored data, and of how a request may change it. This is only for proofs.
part of state

// How many of a writer's requests have been applied.
spec fn State.last_seq(self, document: Name, writer: Name) -> Int {
  @writers.row((document, writer))?.last_seq else 0
}

// It's none if the name is new or free.
spec fn State.key_hash(self, document: Name, writer: Name) -> [u8; 32]? {
  row = @writers.row((document, writer)) else return none
  row.key_hash
}

spec fn State.released_at(self, document: Name, writer: Name) -> Revision {
  @writers.row((document, writer))?.released_at else 0
}

// The text of an open document.
spec fn State.sheet(self, document: Name) -> Frozen<Sheet>? { @rooms.row(document)?.sheet }

spec fn State.work(self, document: Name, writer: Name) -> Work {
  Work { history: @history, document, writer, released_at: @released_at(document, writer) }
}

spec fn State.next_to_undo(self, document: Name, writer: Name) -> Revision? {
  row = @writers.row((document, writer)) else return none
  row.next_to_undo
}

spec fn State.next_to_redo(self, document: Name, writer: Name) -> Revision? {
  row = @writers.row((document, writer)) else return none
  row.next_to_redo
}

spec fn State.last_edit(self, seat: Seat) -> LastEdit {
  @writers.row((seat.document, seat.writer))?.last_edit else LastEdit {}
}

// It's none for a connection that didn't name its device.
spec fn State.saved_device(self, seat: Seat) -> Device? {
  id = seat.device?.id else return none
  @devices.row((seat.document, seat.writer, id)) else Device {}
}

// Whether the copy on this seat's device has been told of all edits under its name but its own.
spec fn State.knows_copy(self, seat: Seat, writer: Writer, seen: Revision) -> Bool {
  device = @saved_device(seat) else return true
  writer.last_edit.revision == device.edited_in
    or (writer.last_edit.revision <= seen and device.edited_in <= seen)
}

spec fn State.is_seated(self, seat: Seat) -> Bool {
  @rooms.row(seat.document) is some(room) and room.has(seat)
}

// What every change has to keep to.
spec fn State.may_follow(self, before: State) -> Bool {
  opaque

  @history.keeps_all_of(before.history)
    and @keeps_keys_of(before)
    and (not before.is_numbered() or @is_numbered())
    and (not (before.is_numbered() and before.is_stacked()) or @is_stacked())
}

spec fn State.is_present(self, document: Name, writer: Name) -> Bool {
  @rooms.row(document) is some(room) and room.visitors.has(writer)
}

// A name's key is never swapped for another, and only goes as its writer leaves the document.
spec fn State.keeps_keys_of(self, before: State) -> Bool {
  every document: Name {
    every writer: Name {
      if before.key_hash(document, writer) is some(saved) {
        @key_hash(document, writer) == saved
          or (@key_hash(document, writer) is none
            and before.is_present(document, writer)
            and not @is_present(document, writer))
      }
    }
  }
}

// Revisions have no gaps, an open document is at the latest, and each writer's requests up to
// `last_seq` are each one revision, in order. No release is later than the latest revision.
spec fn State.is_numbered(self) -> Bool {
  every document: Name {
    @history.has_no_gaps(document)
      and (@sheet(document) is none
        or @sheet(document)?.heading.revision == @history.latest(document))
      and every writer: Name {
        @history.has_each_once(document, writer, @last_seq(document, writer))
          and @released_at(document, writer) <= @history.latest(document)
      }
  }
}

// Every undo so far took back a step of its writer's own, and each writer's next will take back
// their latest that stands.
spec fn State.is_stacked(self) -> Bool {
  every document: Name {
    every writer: Name {
      @work(document, writer).is_stacked(@next_to_undo(document, writer))
    }
  }
}

pub proof fn new_state_is_sound() { claim State {}.is_numbered() and State {}.is_stacked() }

// Whether this is `before` with no edit made: at most, writers have signed in, and documents have
// been opened or closed.
spec fn State.has_texts_of(self, before: State) -> Bool {
  writers_stay = every id: (Name, Name) {
    @writers.row(id) == before.writers.row(id)
      or (before.writers.row(id) is none
        and @writers.row(id) is some(writer)
        and writer.last_seq == 0
        and writer.last_edit == LastEdit {}
        and writer.next_to_undo is none
        and writer.released_at == 0)
      or (before.writers.row(id) is some(free)
        and @writers.row(id) is some(taken)
        and free == Writer { ..taken, key_hash: none })
  }

  sheets_stay = every document: Name {
    if @sheet(document) is some(sheet) {
      if before.sheet(document) is some(previous) {
        identical(sheet, previous)
      } else {
        sheet.revision() == @history.latest(document)
      }
    }
  }

  identical(@history, before.history) and writers_stay and sheets_stay
}

// Whether this is `before` with that name free and nobody connected under it. Its numbering stays,
// as do every text and revision, and every other name and seat.
spec fn State.has_freed(self, before: State, seat: Seat) -> Bool {
  @key_hash(seat.document, seat.writer) is none
    and not @is_present(seat.document, seat.writer)
    and @last_seq(seat.document, seat.writer) == before.last_seq(seat.document, seat.writer)
    and @writers.differs_only_at(before.writers, (seat.document, seat.writer))
    and State { ..self, writers: before.writers }.has_texts_of(before)
    and every other: Seat {
      @is_seated(other) == (other != seat and before.is_seated(other))
    }
}

// Whether this is `before` with that request made the document's next revision, and no other.
spec fn State.confirms(self, before: State, seat: Seat, seq: Seq) -> Bool {
  (id, revision) = ((seat.document, seat.writer), @history.latest(seat.document))
  @history.adds_one(before.history, seat.document)
    and before.sheet(seat.document) is some(previous)
    and revision == previous.revision() + 1
    and @sheet(seat.document) is some(next)
    and next.revision() == revision
    and @history.seq_of(seat.document, seat.writer, revision) == seq
    and @history.entry(seat.document, revision) is some(entry)
    and entry.device == seat.device?.id
    and (seat.device is none or @saved_device(seat)?.last_seq == seq)
    and @last_seq(seat.document, seat.writer) == seq
    and @key_hash(seat.document, seat.writer) == before.key_hash(seat.document, seat.writer)
    and @released_at(seat.document, seat.writer) == before.released_at(seat.document, seat.writer)
    and @writers.differs_only_at(before.writers, id)
    and @rooms.differs_only_at(before.rooms, seat.document)
}

// Whether that number has been used, and isn't beyond the last that this seat's device used.
spec fn State.is_resent(self, seat: Seat, seq: Seq) -> Bool {
  @is_seated(seat)
    and seq <= @last_seq(seat.document, seat.writer)
    and if @saved_device(seat) is some(device) { seq <= device.last_seq } else { true }
}

// Only a writer's next request is applied, and one that's resent changes nothing.
spec fn State.answers(self, before: State, seat: Seat, seq: Seq, outcome: Outcome) -> Bool {
  last_seq = before.last_seq(seat.document, seat.writer)
  before.is_seated(seat) and match outcome {
    :applied =>
      seq == last_seq + 1 and @confirms(before, seat, seq) and @has_carried(before, seat.document)
    :duplicate => before.is_resent(seat, seq) and identical(self, before)
  }
}

spec fn State.latest_entry(self, document: Name) -> Entry? {
  @history.entry(document, @history.latest(document))
}

// Whether the latest revision is an edit that types just that, in order, and marks it as its
// step's. All else keeps its mark, and the change that everyone is sent leads to the server's text.
spec fn State.has_typed(self, before: State, document: Name, typed: [Char]) -> Bool {
  (some(previous), some(next), some(entry)) =
    (before.sheet(document), @sheet(document), @latest_entry(document)) else return false
  step = if entry.action is :continued(first) { first } else { next.revision() }
  (entry.action is :continued(_)
      or (entry.action is :edited(_) and marked(next.letters(), step) == typed))
    and typed_by(atoms_of(entry.change)) == typed
    and reach(atoms_of(entry.change)) <= previous.letters().size
    and next.letters() == traced(atoms_of(entry.change), previous.letters(), step)
    and next.characters() == applied(atoms_of(entry.change), previous.characters())
}

// Whether the latest edit only joined a step if it was asked to, and then the one that its writer
// would have undone next. Either way they have nothing left to redo.
spec fn State.has_stepped(self, before: State, seat: Seat, continues: Bool) -> Bool {
  @next_to_redo(seat.document, seat.writer) is none
    and if @latest_entry(seat.document)?.action is some(:continued(step)) {
      continues and before.next_to_undo(seat.document, seat.writer) == step
    } else {
      true
    }
}

// Whether the latest revision is an undo that takes back all of one step of that writer's own, and
// spares all other typing, or else leaves the text alone.
spec fn State.has_undone(self, before: State, seat: Seat) -> Bool {
  (some(previous), some(next), some(entry)) = (
    before.sheet(seat.document),
    @sheet(seat.document),
    @latest_entry(seat.document),
  ) else return false
  :undone(target) = entry.action else return false
  top = before.next_to_undo(seat.document, seat.writer)
  next.characters() == applied(atoms_of(entry.change), previous.characters()) and match target {
    some(undone) => top == undone
      and before.work(seat.document, seat.writer).has_step(undone)
      and next.is_after(previous, :undo(undone))
      and is_within(apart_from(previous.letters(), [undone]), next.letters())
      and next.can_redo(next.revision())
      and @next_to_redo(seat.document, seat.writer) == next.revision()
      and entry.next_to_redo == before.next_to_redo(seat.document, seat.writer)
    none => not (top is some(latest) and previous.can_undo(latest))
      and @next_to_redo(seat.document, seat.writer)
        == before.next_to_redo(seat.document, seat.writer)
      and next.letters() == previous.letters()
  }
}

// Whether the latest revision is a redo of all that one undo of that writer's own took back, or
// else leaves the text alone.
spec fn State.has_redone(self, before: State, seat: Seat) -> Bool {
  (some(previous), some(next), some(entry)) = (
    before.sheet(seat.document),
    @sheet(seat.document),
    @latest_entry(seat.document),
  ) else return false
  :redone(target, _) = entry.action else return false
  top = before.next_to_redo(seat.document, seat.writer)
  next.characters() == applied(atoms_of(entry.change), previous.characters()) and match target {
    some(undo) => top == undo
      and before.work(seat.document, seat.writer).target_of(undo) is not none
      and next.is_after(previous, :redo(undo))
      and is_within(redoing.not_restored_by(previous.stories(), undo), next.letters())
      and before.history.entry(seat.document, undo) is some(undone)
      and @next_to_redo(seat.document, seat.writer) == undone.next_to_redo
    none => not (top is some(latest) and previous.can_redo(latest))
      and next.letters() == previous.letters()
  }
}

// If a writer undoes a step and redoes it with nothing in between, the text is as it was. What the
// step typed is marked with the redo, which is that writer's step too, and no other mark changes.
pub proof fn undo_then_redo(
  start: State,
  undone: State,
  redone: State,
  seat: Seat,
  seq: Seq,
  next_seq: Seq,
  step: Revision,
) {
  require undone.confirms(start, seat, seq) and undone.has_undone(start, seat)
  require undone.latest_entry(seat.document)?.action == Action.undone(step)
  require redone.confirms(undone, seat, next_seq) and redone.has_redone(undone, seat)

  claim start.sheet(seat.document) is some(first)
    and redone.sheet(seat.document) is some(last)
    and last.characters() == first.characters()
    and last.letters() == letters.remarked(first.letters(), step, last.revision())
    and start.work(seat.document, seat.writer).has_step(step)
    and redone.work(seat.document, seat.writer).has_step(last.revision())

  (some(first), some(middle), some(last)) = (
    start.sheet(seat.document),
    undone.sheet(seat.document),
    redone.sheet(seat.document),
  ) else return
  sheet.redo_cancels_undo(first, middle, last, step)
}

// Whether the latest revision is news in the document's room, and every selection there has stayed
// with its text through it.
spec fn State.has_carried(self, before: State, document: Name) -> Bool {
  (some(previous), some(next), some(entry)) =
    (before.rooms.row(document), @rooms.row(document), @latest_entry(document)) else return false
  next.version > previous.version
    and next.carries(
      previous,
      atoms_of(entry.change),
      if entry.action is :edited(_) | :continued(_) { entry.writer } else { none },
    )
}

// The revisions after `from`, up to `through`, as they were saved.
spec fn between(history: History, document: Name, from: Revision, through: Revision) -> [Unseen] {
  decreases through
  claim every unseen in result { unseen.revision > from }

  if through <= from { return [] }
  entry = history.entry(document, through) else return []
  undoes = if entry.action is :undone(target) and entry.restores.size == 0 { target } else { none }
  between(history, document, from, through - 1)
    + [Unseen { revision: through, change: entry.change, undoes, restores: entry.restores }]
}

// What has yet to reach a writer who has received `seen`, apart from their own edits: the revisions
// that their last edit crossed, as shifted past it, and then every later one.
spec fn missed(history: History, document: Name, last: LastEdit, seen: Revision) -> [Unseen] {
  claim every unseen in result { unseen.revision > seen }

  last.unseen.filter(it => it.revision > seen)
    + between(history, document, max(seen, last.revision), history.latest(document))
}

spec fn State.missed_by(self, seat: Seat, seen: Revision) -> [Unseen] {
  writer = @writers.row((seat.document, seat.writer)) else return []
  missed(@history, seat.document, writer.last_edit, seen)
}

// The change that each of those revisions was saved with, which has the characters that are sent.
spec fn typing_of(history: History, document: Name, revisions: [Unseen]) -> [Change] {
  revisions.map(it => history.entry(document, it.revision)?.change else [])
}

// Whether a writer's copy will be the server's text once they've received all that they missed.
spec fn State.is_in_sync(self, seat: Seat, seen: Revision, text: [Char]) -> Bool {
  unseen = @missed_by(seat, seen)
  typing = typing_of(@history, seat.document, unseen)
  all_fit(unseen, text, typing)
    and @sheet(seat.document) is some(sheet)
    and replayed(unseen, text, typing) == sheet.characters()
    and every it in unseen { @history.entry(seat.document, it.revision) is not none }
}

spec fn State.is_next(self, seat: Seat, seq: Seq) -> Bool {
  @is_seated(seat) and seq == @last_seq(seat.document, seat.writer) + 1
}

// Whether a writer whose copy is `text` may send that edit.
spec fn State.is_valid_edit(
  self,
  seat: Seat,
  seq: Seq,
  seen: Revision,
  change: [Part],
  text: [Char],
) -> Bool {
  @is_numbered()
    and @is_next(seat, seq)
    and @writers.row((seat.document, seat.writer)) is some(writer)
    and @knows_copy(seat, writer, seen)
    and writer.last_edit.seen <= seen <= @history.latest(seat.document)
    and @is_in_sync(seat, seen, text)
    and reach(atoms_of(change)) <= text.size
}

// Whether a copy that was in sync before still is, once that change has been made to it.
spec fn State.keeps_in_sync(
  self,
  before: State,
  seat: Seat,
  seen: Revision,
  change: [Part],
) -> Bool {
  every text: [Char] {
    if before.is_in_sync(seat, seen, text) and reach(atoms_of(change)) <= text.size {
      @is_in_sync(seat, seen, applied(atoms_of(change), text))
    }
  }
}

// An edit to a copy that's in sync fits the server's text once it has been merged.
proof fn fits_if_in_sync(
  state: State,
  seat: Seat,
  seen: Revision,
  change: [Part],
  shifted: [Part],
  arriving: [Unseen],
) {
  spec unseen = state.missed_by(seat, seen)

  require not state.is_numbered()
    or (merging.always_agree(change, unseen, shifted, arriving)
      and unseen.size <= merging.max_unseen_revisions)

  claim every text: [Char] {
    if state.is_numbered()
        and state.is_in_sync(seat, seen, text)
        and reach(atoms_of(change)) <= text.size {
      state.sheet(seat.document) is some(sheet)
        and reach(atoms_of(shifted)) <= sheet.characters().size
    }
  }
}

proof fn stays_in_sync(
  before: State,
  after: State,
  seat: Seat,
  seen: Revision,
  change: [Part],
  shifted: [Part],
  arriving: [Unseen],
) {
  spec unseen = before.missed_by(seat, seen)
  spec typing = typing_of(before.history, seat.document, unseen)
  spec is_merged = merging.is_shifted_from(arriving, unseen)
    and merging.always_agree(change, unseen, shifted, arriving)
    and unseen.size <= merging.max_unseen_revisions

  require (not before.is_numbered() or is_merged) and after.history.keeps_all_of(before.history)
  require after.writers.row((seat.document, seat.writer)) is some(writer)
    and merging.are_alike(writer.last_edit.unseen, arriving)
    and writer.last_edit.revision == after.history.latest(seat.document)
  require before.sheet(seat.document) is some(previous)
    and after.sheet(seat.document) is some(next)
    and next.characters() == applied(atoms_of(shifted), previous.characters())

  claim if before.is_numbered() { after.keeps_in_sync(before, seat, seen, change) }

  if not before.is_numbered() { return }
  kept = after.last_edit(seat).unseen
  prove every i, it in kept { it.revision == unseen[i].revision and it.revision > seen }
  prove after.missed_by(seat, seen) == kept
  prove every text: [Char] {
    if before.is_in_sync(seat, seen, text) and reach(atoms_of(change)) <= text.size {
      after.is_in_sync(seat, seen, applied(atoms_of(change), text))
    }
  } by {
    merging.agree_on(text, typing, change, unseen, shifted, arriving)
    prove typing_of(after.history, seat.document, kept) == typing
    merging.replay_alike(kept, arriving, applied(atoms_of(change), text), typing)
  }
}

proof fn with_a_revision(before: State, after: State, seat: Seat, seq: Seq) {
  require after.confirms(before, seat, seq)
    and seq == before.last_seq(seat.document, seat.writer) + 1
  require not before.is_numbered()
    or after.work(seat.document, seat.writer).moves(
      seat.document,
      before.next_to_undo(seat.document, seat.writer),
      after.next_to_undo(seat.document, seat.writer),
    )

  claim after.may_follow(before)

  prove after.history.keeps_all_of(before.history)

  if before.is_numbered() {
    prove every document: Name { after.history.has_no_gaps(document) }
    prove every document: Name {
      every writer: Name {
        after.history.has_each_once(document, writer, after.last_seq(document, writer))
      }
    } by {
      history.one_more_request(
        before.history,
        after.history,
        seat.document,
        document,
        writer,
        before.last_seq(document, writer),
        after.last_seq(document, writer),
      )
    }

    if before.is_stacked() { stacks_move(before, after, seat, seq) }
  }
}

proof fn stacks_move(before: State, after: State, seat: Seat, seq: Seq) {
  require after.confirms(before, seat, seq) and before.is_stacked()
  require before.history.has_no_gaps(seat.document)
    and after.history.latest(seat.document) > before.history.latest(seat.document)
  require after.work(seat.document, seat.writer).moves(
    seat.document,
    before.next_to_undo(seat.document, seat.writer),
    after.next_to_undo(seat.document, seat.writer),
  )

  claim after.is_stacked()

  prove every document: Name {
    every writer: Name {
      after.work(document, writer).is_stacked(after.next_to_undo(document, writer))
    }
  } by {
    stacks.stays_stacked(
      before.history,
      after.work(document, writer),
      seat.document,
      before.next_to_undo(document, writer),
      after.next_to_undo(document, writer),
    )
  }
}
