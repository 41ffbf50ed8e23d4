// The stored data, and what each request does to it. A request runs on a draft, which is dropped if
// the request is refused.
import sha256
import server/saved_state
import server/store
import ./changes { Change }
import ./history { Entry, History }
import ./room { Room, Seat }
import ./sheet { Sheet }
import ./terms { Key, Name, Refusal, Revision, Seq }

// What a document remembers of someone who has joined it.
data Writer {
  key_hash: [u8; 32],
  last_seq: Int = 0,  // How many of their requests have been applied.
}

pub type State {
  pub readonly history: History = History.new(),
  // By document and writer.
  writers: store.Table<(Name, Name), Writer, store.OnDisk> = store.Table(),
  rooms: store.Table<Name, Frozen<Room>, store.Unsaved> = store.Table(),
}

pub State is store.Tables

pub State is saved_state.Stored {
  fn rules(_before: State, _after: State, edit _tx: saved_state.Tx) {}
}

pub const database = saved_state.Database<State>.new()

// ## Joining and leaving

// Returns the document's text, and how many of the writer's requests it has.
pub fn State.join(edit self, seat: Seat, key: Key) -> (Frozen<Sheet>, Int) {
  @sign_in(seat, key)
  if not @rooms.has(seat.document) {
    @rooms.insert(seat.document, Frozen.of(Room.new(@history.latest_sheet(seat.document))))
  }

  @edit_room(seat, room => room.enter(seat))
  (@room(seat).sheet, @writer(seat).last_seq)
}

// The first to join a document under a name chooses that name's key.
fn State.sign_in(edit self, seat: Seat, key: Key) {
  key_hash = sha256.sha256(key)
  writer = @writers.get((seat.document, seat.writer))
    else return @writers.insert((seat.document, seat.writer), Writer { key_hash })
  if not sha256.constant_time_eq(writer.key_hash, key_hash) { fail Refusal.wrong_key }
}

pub fn State.leave(edit self, seat: Seat) {
  var room = @rooms.get(seat.document) else return
  room.edit_value(it => it.leave(seat))
  if room.visitors.is_empty() {
    @rooms.remove(seat.document)
  } else {
    @rooms.put(seat.document, room)
  }
}

// Every request after a join starts here, so a connection that has been replaced can do nothing.
pub fn State.room(self, seat: Seat) -> Frozen<Room> {
  room = @rooms.get(seat.document) else fail Refusal.replaced
  if not room.has(seat) { fail Refusal.replaced }
  room
}

fn State.edit_room(edit self, seat: Seat, make_edit: fn(edit Room) fails Refusal) {
  edit room = @rooms.get_to_edit(seat.document) else panic("the room has been opened")
  room.edit_value(it => make_edit(edit it))
}

fn State.writer(self, seat: Seat) -> Writer {
  @writers.get((seat.document, seat.writer)) else panic("a writer signs in before anything else")
}

// ## Editing

pub type Outcome = applied | duplicate

fn Writer.has_sent(self, seq: Seq) -> Bool {
  if seq - 1 > @last_seq { fail Refusal.bad_seq }
  seq <= @last_seq
}

// `seen` is the last revision that the writer had received when they made the change.
pub fn State.make_edit(edit self, seat: Seat, seq: Seq, seen: Revision, change: Change) -> Outcome {
  sheet = @room(seat).sheet
  writer = @writer(seat)
  if writer.has_sent(seq) { return :duplicate }
  if seen != sheet.revision { fail Refusal.bad_revision }

  @commit(seat, writer, sheet.edited(change), Entry { writer: seat.writer, seq, change })
  :applied
}

// Makes `next` the document's latest revision.
fn State.commit(edit self, seat: Seat, writer: Writer, take next: Sheet, take entry: Entry) {
  sheet = Frozen.of(next)
  @writers.put((seat.document, seat.writer), Writer { ..writer, last_seq: entry.seq })
  @edit_room(seat, room => room.advance(sheet))
  @history.add(seat.document, entry, sheet)
}
