// A document while anyone is connected to it. None of this is saved.
import ./sheet { Sheet }
import ./terms { Name, Refusal }

const max_visitors = 256

// One connection's place in a document. `id` tells it from the same writer's other connections.
pub data Seat { document: Name, writer: Name, id: List<u8> }

// `announced_in` is the room's version when there was last something to tell about this visitor.
pub data Visitor { seat_id: List<u8>, announced_in: Int }

pub type Room {
  pub readonly sheet: Frozen<Sheet>,
  pub readonly visitors: Map<Name, Visitor> = Map(),
  pub readonly version: Int = 0,  // This goes up whenever there's news.
}

pub fn Room.new(take sheet: Frozen<Sheet>) -> Room { Room { sheet } }

// False once the writer has left, or joined again on another connection.
pub fn Room.has(self, seat: Seat) -> Bool {
  @visitors.get(seat.writer) is some(visitor) and visitor.seat_id == seat.id
}

// Takes over from the writer's earlier connection, which may be dead without the server knowing.
pub fn Room.enter(edit self, seat: Seat) {
  if @visitors.size >= max_visitors and not @visitors.has(seat.writer) { fail Refusal.full }
  @version += 1
  @visitors[seat.writer] = Visitor { seat_id: seat.id, announced_in: @version }
}

pub fn Room.advance(edit self, take sheet: Frozen<Sheet>) {
  @version += 1
  @sheet = sheet
}

pub fn Room.leave(edit self, seat: Seat) {
  if not @has(seat) { return }
  @version += 1
  @visitors.swap_remove(seat.writer)
}
