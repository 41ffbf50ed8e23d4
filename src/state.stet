// The stored data, and what each request does to it. A request runs on a draft, which is dropped if
// the request is refused.
part proofs/promises

import sha256
import server/saved_state
import server/store
import ./changes { Change, Part, atoms_of }
import ./devices { Device }
import ./history { Action, Entry, History }
import ./merging { Backlog, Unseen, all_fit, replayed }
import ./reversing { Reversal }
import ./room { Room, Seat }
import ./selections { Selection }
import ./sheet { Sheet }
import ./terms { DeviceId, Key, Name, Refusal, Revision, Seq }
import ./proofs/atoms { applied, reach }
import ./proofs/letters { apart_from, is_within, marked, traced, typed_by }
import ./proofs/redoing
import ./proofs/stacks { Work }

const max_discarded = 10_000  // Each is read from the disk, so one edit only looks for this many.

// Where a writer's copy stood after their latest edit.
data LastEdit {
  seen: Revision = 0,         // The last revision that they had received.
  revision: Revision = 0,     // The revision that the edit became.
  unseen: List<Unseen> = [],  // Those in between, apart from their own edits, with blanks.
}

// What a document remembers of a name that someone has joined it under.
data Writer {
  key_hash: [u8; 32]?,  // It's none while the name is free.
  last_seq: Int = 0,    // How many of their requests have been applied.
  last_edit: LastEdit = LastEdit {},
  next_to_undo: Revision? = none,
  next_to_redo: Revision? = none,  // An undo of theirs.
  released_at: Revision = 0,       // Revisions up to this one were made by its earlier holders.
}

pub type State {
  pub readonly history: History = History.new(),
  // By document and writer.
  writers: store.Table<(Name, Name), Writer, store.OnDisk> = store.Table(),
  devices: store.Table<(Name, Name, DeviceId), Device, store.OnDisk> = store.Table(),
  rooms: store.Table<Name, Frozen<Room>, store.Unsaved> = store.Table(),
}

pub State is store.Tables

pub State is saved_state.Stored {
  // This is proved of every change, so it costs nothing as the server runs.
  fn rules(before: State, after: State, edit tx: saved_state.Tx) {
    if not tx.skips_proof {
      proved require after.may_follow(before)
    }
  }
}

pub const database = saved_state.Database<State>.new()

// ## Joining and leaving

// Returns the document's text, and how many of the writer's requests it has. `since` is the last
// revision that a returning writer received.
pub fn State.join(edit self, seat: Seat, key: Key, since: Revision?) -> (Frozen<Sheet>, Int) {
  claim if succeeds { @has_texts_of(old self) and @may_follow(old self) }
  claim if succeeds {
    @is_seated(seat) and result.1 == (old self).last_seq(seat.document, seat.writer)
  }

  // Nobody joins under a name without its key.
  claim if succeeds { @key_hash(seat.document, seat.writer) == sha256.sha256(key) }

  // All that a wrong guess learns is that it's wrong. The right key, or a free name's, never is.
  claim if (old self).key_hash(seat.document, seat.writer) is some(saved)
      and saved != sha256.sha256(key) {
    fails Refusal.wrong_key and identical(self, old self)
  } else {
    never fails Refusal.wrong_key
  }

  // A device's join never succeeds once a later one has.
  claim if succeeds and (old self).saved_device(seat) is some(was) and seat.device is some(from) {
    from.attempt > was.attempt and @saved_device(seat) == Device { ..was, attempt: from.attempt }
  }

  @sign_in(seat, key)
  if (@device(seat), seat.device) is (some(device), some(from)) {
    @save_device(seat, device.after_join(from.attempt))
  }

  if not @rooms.has(seat.document) {
    @rooms.insert(
      seat.document,
      Frozen.of(Room.new(Frozen.of(@history.latest_sheet(seat.document)))),
    )
  }

  spec opened = self
  @edit_room(seat, room => room.enter(seat))
  prove @rooms.differs_only_at(opened.rooms, seat.document)
  prove identical(@sheet(seat.document), opened.sheet(seat.document))
  sheet = @room(seat).sheet
  if since is some(seen) and seen > sheet.revision() { fail Refusal.bad_revision }
  (sheet, @writer(seat).last_seq)
}

// The first to join a document under a new or a free name chooses that name's key.
fn State.sign_in(edit self, seat: Seat, key: Key) {
  key_hash = sha256.sha256(key)
  id = (seat.document, seat.writer)
  writer = @writers.get(id) else return @writers.insert(id, Writer { key_hash })
  saved = writer.key_hash else return @writers.put(id, Writer { ..writer, key_hash })
  if not sha256.constant_time_eq(saved, key_hash) { fail Refusal.wrong_key }
}

// Whether the name has been released, and nobody has taken it since.
pub fn State.is_free(self, seat: Seat) -> Bool {
  @writers.get((seat.document, seat.writer)) is some(writer) and writer.key_hash is none
}

// Frees the writer's name, and their seat. The name's next holder is someone else, with a copy of
// their own and no right to undo these steps, so only the numbering is passed on.
pub fn State.release(edit self, seat: Seat) {
  // Only the connection that holds the name can free it, and that one always can.
  claim succeeds == (old self).is_seated(seat)
  claim if succeeds { @has_freed(old self, seat) and @may_follow(old self) }

  // Whoever takes the name has no step to undo or redo, and has made no edit.
  claim if succeeds and (old self).is_numbered() {
    @last_edit(seat) == LastEdit {} and every revision: Revision {
      not @work(seat.document, seat.writer).has_step(revision)
        and @work(seat.document, seat.writer).target_of(revision) is none
    }
  }

  released_at = @room(seat).sheet.revision()
  last_seq = @writer(seat).last_seq
  @leave(seat)
  @writers.put((seat.document, seat.writer), Writer { key_hash: none, last_seq, released_at })
}

pub fn State.leave(edit self, seat: Seat) {
  claim @has_texts_of(old self) and @may_follow(old self)

  // It frees that seat and no other, and a document doesn't stay open with nobody in it.
  claim every other: Seat {
    @is_seated(other) == (other != seat and (old self).is_seated(other))
  }

  claim if @rooms.row(seat.document) is some(room) { not room.visitors.is_empty() }

  var room = @rooms.get(seat.document) else return
  room.edit_value(it => it.leave(seat))
  if room.visitors.is_empty() {
    @rooms.remove(seat.document)
  } else {
    @rooms.put(seat.document, room)
  }
}

// Everyone's seat in every open document.
pub fn State.seats(self) -> List<Seat> {
  var seats = List<Seat>()
  for row in @rooms.all() {
    for writer, visitor in row.value().visitors {
      seats.push(Seat { document: row.key(), writer, id: visitor.seat_id, device: visitor.device })
    }
  }

  seats
}

// Every request after a join calls this, so a connection that has been replaced can do nothing.
pub fn State.room(self, seat: Seat) -> Frozen<Room> {
  room = @rooms.get(seat.document) else fail Refusal.replaced
  if not room.has(seat) { fail Refusal.replaced }
  room
}

fn State.edit_room(edit self, seat: Seat, make_edit: fn(edit Room) fails Refusal) {
  edit room = @rooms.get_to_edit(seat.document) else panic("the room has been opened")
  room.edit_value(it => make_edit(edit it))
}

fn State.writer(self, seat: Seat) -> Writer {
  @writers.get((seat.document, seat.writer)) else panic("a writer signs in before anything else")
}

// Both of these are none for a connection that didn't name its device.
fn device_key(seat: Seat) -> (Name, Name, DeviceId)? {
  (seat.document, seat.writer, try seat.device?.id)
}

fn State.device(self, seat: Seat) -> Device? { @devices.get(try device_key(seat)) else Device {} }

fn State.save_device(edit self, seat: Seat, take device: Device) {
  @devices.put(device_key(seat) else panic("only a seat with a device has one to save"), device)
}

// ## Editing

pub type Outcome = applied | duplicate

type Numbering = next | resent

// Refuses a request unless it's the writer's next, or is one that was applied and has been resent.
fn State.check_seq(self, seat: Seat, writer: Writer, seq: Seq) -> Numbering {
  if seq - 1 > writer.last_seq { fail Refusal.bad_seq }
  if seq > writer.last_seq { return :next }
  if @device(seat) is some(device) { device.check_resent(seq) }
  :resent
}

// Refuses an edit or a selection whose writer can't have a copy that's at the revision `seen`.
fn State.check_seen(self, seat: Seat, writer: Writer, seen: Revision) {
  claim if @is_seated(seat)
      and @knows_copy(seat, writer, seen)
      and writer.last_edit.seen <= seen
      and @sheet(seat.document) is some(sheet)
      and seen <= sheet.revision() {
    succeeds
  }

  latest = @room(seat).sheet.revision()
  if @device(seat) is some(device) { device.check_copy(writer.last_edit.revision, seen) }
  if not (writer.last_edit.seen <= seen <= latest) { fail Refusal.bad_revision }
}

// `seen` is the last revision that the writer had received when they made the change.
pub fn State.make_edit(
  edit self,
  seat: Seat,
  seq: Seq,
  seen: Revision,
  change: Change,
  continues: Bool,
) -> Outcome {
  claim if succeeds {
    @answers(old self, seat, seq, result) and @may_follow(old self)
  }

  claim if (old self).is_resent(seat, seq) { never fails }

  claim if succeeds and result is :applied {
    @has_typed(old self, seat.document, typed_by(atoms_of(change)))
  }

  claim if succeeds and result is :applied { @has_stepped(old self, seat, continues) }

  // An edit that follows the protocol is only ever refused for a limit.
  claim every text: [Char] {
    if (old self).is_valid_edit(seat, seq, seen, change, text) {
      succeeds or fails Refusal.too_far_behind or fails Refusal.too_long or fails Refusal.full
    }
  }

  // It's merged with just the revisions that its writer had missed, and saved as that gave it.
  claim before merging.merge(sent, unseen) {
    sent == change and (not (old self).is_numbered() or unseen == (old self).missed_by(seat, seen))
  }

  claim if succeeds and result is :applied {
    any merging.merge(_, _) returned merged { @latest_entry(seat.document)?.change == merged.0 }
  }

  // The writer's next edit is judged by where this one stood.
  claim if succeeds and result is :applied {
    @last_edit(seat).seen == seen and @last_edit(seat).revision == @history.latest(seat.document)
  }

  // However it cut up those revisions, what's kept of them for the writer has a limit.
  claim if succeeds and result is :applied {
    merging.total_weight(@last_edit(seat).unseen) <= merging.max_arriving_weight
  }

  // A copy that was in sync with the server still is, with this edit made to it.
  claim if succeeds and result is :applied and (old self).is_numbered() {
    @keeps_in_sync(old self, seat, seen, change)
  }

  sheet = @room(seat).sheet
  var writer = @writer(seat)
  if @check_seq(seat, writer, seq) is :resent { return :duplicate }
  @check_seen(seat, writer, seen)

  (shifted, unseen, notes) = merging.merge(change, @backlog(seat, writer, seen).revisions)
  spec (saved, arriving) = (shifted, unseen)
  proof fits_if_in_sync(self, seat, seen, change, saved, arriving)
  continued = if continues { @open_step(seat, writer) } else { none }
  var next = sheet.edited(shifted, notes, continued)
  next.discard(@latest_undos(seat, writer))
  action: Action = if continued is some(step) {
    :continued(step)
  } else {
    :edited(writer.next_to_undo)
  }

  writer.last_edit = LastEdit { seen, revision: next.revision(), unseen: merging.blanked(unseen) }
  writer.next_to_undo = continued else next.revision()
  writer.next_to_redo = none
  @commit(seat, writer, next, new_entry(seat, seq, action, shifted))

  proof with_a_revision(old self, self, seat, seq)
  proof stays_in_sync(old self, self, seat, seen, change, saved, arriving)
  :applied
}

// The step of the writer's latest request, if that was an edit.
fn State.open_step(self, seat: Seat, writer: Writer) -> Revision? {
  is_open =
    @history.is_request(seat.document, seat.writer, writer.last_edit.revision, writer.last_seq)
  if is_open { writer.next_to_undo } else { none }
}

// The undos that the writer could redo next. Any more than these are left to be forgotten in time.
fn State.latest_undos(self, seat: Seat, writer: Writer) -> Set<Revision> {
  proved require writer.released_at == @released_at(seat.document, seat.writer)
  claim every undo: Revision {
    if result.has(undo) {
      @work(seat.document, seat.writer).target_of(undo) is not none
    }
  }

  var undos = Set<Revision>(), next = writer.next_to_redo
  while undos.size < max_discarded {
    undo = next else break
    next = @history.next_to_redo(seat.document, seat.writer, writer.released_at, undo)
    undos.add(undo)
  }

  undos
}

pub type Direction = undo | redo

// An undo takes back the writer's latest step that stands, and a redo makes the one that they last
// undid stand again. With nothing to do, either makes an empty revision, so that every request is
// confirmed in the same way.
pub fn State.reverse(edit self, seat: Seat, seq: Seq, direction: Direction) -> Outcome {
  claim if succeeds {
    @answers(old self, seat, seq, result) and @may_follow(old self)
  }

  claim if (old self).is_resent(seat, seq) { never fails }

  claim if succeeds and result is :applied and direction is :undo { @has_undone(old self, seat) }
  claim if succeeds and result is :applied and direction is :redo { @has_redone(old self, seat) }
  claim if (old self).is_next(seat, seq) {
    succeeds or fails Refusal.too_long or fails Refusal.full
  }

  // The writer's copy is as it was until this reaches them, so they've missed it as anyone has.
  claim if succeeds { @last_edit(seat) == (old self).last_edit(seat) }

  sheet = @room(seat).sheet
  var writer = @writer(seat)
  if @check_seq(seat, writer, seq) is :resent { return :duplicate }

  var entry =
    new_entry(seat, seq, if direction is :undo { :undone(none) } else { :redone(none, none) })
  next = if writer.next_reversal(direction) is some(reversal) and sheet.can_reverse(reversal) {
    (reversed, change, restores) = sheet.reversed(reversal)
    entry.change = change
    entry.restores = restores
    @restack(seat, edit writer, edit entry, reversal, reversed.revision())
    reversed
  } else {
    sheet.edited([])
  }

  @commit(seat, writer, next, entry)
  proof with_a_revision(old self, self, seat, seq)
  :applied
}

fn Writer.next_reversal(self, direction: Direction) -> Reversal? {
  match direction {
    :undo => Reversal.undo(try @next_to_undo)
    :redo => Reversal.redo(try @next_to_redo)
  }
}

// Moves a step from the top of one of the writer's stacks to the top of the other, where it's known
// by the `revision` that reversed it. That revision's entry links it to the one below.
fn State.restack(
  self,
  seat: Seat,
  edit writer: Writer,
  edit entry: Entry,
  reversal: Reversal,
  revision: Revision,
) {
  match reversal {
    :undo(step) => {
      entry.action = :undone(step)
      entry.next_to_redo = writer.next_to_redo
      writer.next_to_redo = revision
      writer.next_to_undo =
        @history.next_to_undo(seat.document, seat.writer, writer.released_at, step)
    }
    :redo(undo) => {
      entry.action = :redone(undo, writer.next_to_undo)
      writer.next_to_undo = revision
      writer.next_to_redo =
        @history.next_to_redo(seat.document, seat.writer, writer.released_at, undo)
    }
  }
}

// The selection is in the writer's own copy, as an edit would be.
pub fn State.select(edit self, seat: Seat, seen: Revision, chosen: Selection) {
  claim if succeeds { @has_texts_of(old self) and @may_follow(old self) }

  writer = @writer(seat)
  @check_seen(seat, writer, seen)
  var selection = chosen
  for unseen in @backlog(seat, writer, seen).revisions {
    selection = selection.shifted(unseen.change, :other)
  }

  @edit_room(seat, room => room.select(seat, selection))
  prove @rooms.differs_only_at(old @rooms, seat.document)
  prove identical(@sheet(seat.document), (old self).sheet(seat.document))
}

// What it takes to bring a writer's copy, which has all of their own edits, up to date.
fn State.backlog(self, seat: Seat, writer: Writer, seen: Revision) -> Backlog {
  claim if succeeds and @history.has_no_gaps(seat.document) {
    result.revisions == missed(@history, seat.document, writer.last_edit, seen)
  }

  claim succeeds or fails Refusal.too_far_behind

  var backlog = Backlog.new()
  for at, unseen in writer.last_edit.unseen {
    invariant backlog.revisions == writer.last_edit.unseen[..at].filter(it => it.revision > seen)

    if unseen.revision > seen { backlog.add(unseen) }
  }

  from = max(seen, writer.last_edit.revision)
  spec held = backlog.revisions
  spec var reached = from
  for row in @history.after(seat.document, from) {
    invariant reached >= from and every key: (Name, Revision) {
      _rest.rows_left().get(key)
        == if key.0 == seat.document and key.1 > reached {
          @history.entry(key.0, key.1)
        } else {
          none
        }
    }

    invariant if @history.has_no_gaps(seat.document) {
      reached <= max(from, @history.latest(seat.document))
        and backlog.revisions == held + between(@history, seat.document, from, reached)
    }

    spec next = (seat.document, Revision.wrap(reached + 1))
    prove row.key() == next or _rest.rows_left().get(next) is none
    spec reached = row.key().1
    entry = row.value()
    backlog.add(Unseen {
      revision: row.key().1,
      change: entry.change,
      undoes: entry.undoes(),
      restores: entry.restores,
    })
  }

  backlog
}

fn new_entry(seat: Seat, seq: Seq, action: Action, take change: Change = []) -> Entry {
  Entry { writer: seat.writer, device: seat.device?.id, seq, action, change }
}

// Makes `next` the document's latest revision.
fn State.commit(edit self, seat: Seat, writer: Writer, take next: Sheet, take entry: Entry) {
  proved require entry.writer == seat.writer and entry.device == seat.device?.id
  proved require @writers.row((seat.document, seat.writer)) is some(saved)
    and (saved.key_hash, saved.released_at) == (writer.key_hash, writer.released_at)
  proved require @sheet(seat.document) is some(previous)
    and next.revision() == previous.revision() + 1
  claim if (old self).is_seated(seat) { succeeds }
  claim if succeeds {
    @confirms(old self, seat, (old entry).seq) and @has_carried(old self, seat.document)
  }

  claim if succeeds {
    @history.entry(seat.document, @history.latest(seat.document)) == old entry
      and @sheet(seat.document) is some(sheet)
      and identical(sheet.value, old next)
      and @writers.row((seat.document, seat.writer))
        == Writer { ..writer, last_seq: (old entry).seq }
  }

  previous = @room(seat).sheet
  sheet = Frozen.of(next)
  typist: Name? = if entry.action.is_edit() { seat.writer } else { none }
  @edit_room(seat, room => room.advance(sheet, entry.change, typist))
  @writers.put((seat.document, seat.writer), Writer { ..writer, last_seq: entry.seq })
  if @device(seat) is some(device) {
    @save_device(seat, device.after_request(entry.seq, sheet.revision(), entry.action.is_edit()))
  }

  @history.add(seat.document, entry, previous, sheet)
}
