// The stored data, and what each request does to it. A request runs on a draft, which is dropped if
// the request is refused.
import sha256
import server/saved_state
import server/store
import ./room { Room, Seat }
import ./sheet { Sheet }
import ./terms { Key, Name, Refusal }

// What a document remembers of someone who has joined it.
data Writer { key_hash: [u8; 32] }

pub type State {
  // By document and writer.
  writers: store.Table<(Name, Name), Writer, store.OnDisk> = store.Table(),
  rooms: store.Table<Name, Frozen<Room>, store.Unsaved> = store.Table(),
}

pub State is store.Tables

pub State is saved_state.Stored {
  fn rules(_before: State, _after: State, edit _tx: saved_state.Tx) {}
}

pub const database = saved_state.Database<State>.new()

// ## Joining and leaving

// Returns the document's text.
pub fn State.join(edit self, seat: Seat, key: Key) -> Frozen<Sheet> {
  @sign_in(seat, key)
  var room = @rooms.get(seat.document) else Frozen.of(Room.new(Sheet.new()))
  room.edit_value(it => it.enter(seat))
  @rooms.put(seat.document, room)
  room.sheet
}

// The first to join a document under a name chooses that name's key.
fn State.sign_in(edit self, seat: Seat, key: Key) {
  key_hash = sha256.sha256(key)
  writer = @writers.get((seat.document, seat.writer))
    else return @writers.insert((seat.document, seat.writer), Writer { key_hash })
  if not sha256.constant_time_eq(writer.key_hash, key_hash) { fail Refusal.wrong_key }
}

pub fn State.leave(edit self, seat: Seat) {
  var room = @rooms.get(seat.document) else return
  room.edit_value(it => it.leave(seat))
  if room.visitors.is_empty() {
    @rooms.remove(seat.document)
  } else {
    @rooms.put(seat.document, room)
  }
}

// Every request after a join starts here, so a connection that has been replaced can do nothing.
pub fn State.room(self, seat: Seat) -> Frozen<Room> {
  room = @rooms.get(seat.document) else fail Refusal.replaced
  if not room.has(seat) { fail Refusal.replaced }
  room
}
