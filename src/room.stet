// A document while anyone is connected to it. None of this is saved.
import ./changes { Part, atoms_of }
import ./devices { FromDevice }
import ./selections { Author, Selection }
import ./sheet { Sheet }
import ./terms { Name, Refusal }
import ./proofs/atoms { Atom }

const max_visitors = 256

// One connection to a document. `id` tells it from the same writer's others.
pub data Seat { document: Name, writer: Name, id: List<u8>, device: FromDevice? = none }

pub data Visitor {
  seat_id: List<u8>,
  device: FromDevice?,
  announced_in: Int,             // The room's version when they last joined or chose a selection.
  selection: Selection? = none,  // In the room's latest text.
}

pub type Room {
  pub readonly sheet: Frozen<Sheet>,
  pub readonly visitors: Map<Name, Visitor> = Map(),
  pub readonly version: Int = 0,  // This goes up whenever there's news.
}

pub fn Room.new(take sheet: Frozen<Sheet>) -> Room { Room { sheet } }

// False once the writer has left, or joined again on another connection.
pub fn Room.has(self, seat: Seat) -> Bool {
  @visitors.get(seat.writer) is some(visitor)
    and visitor.seat_id == seat.id
    and visitor.device == seat.device
}

// Takes over from the writer's earlier connection, which may be dead without the server knowing.
pub fn Room.enter(edit self, seat: Seat) {
  if @visitors.size >= max_visitors and not @visitors.has(seat.writer) { fail Refusal.full }
  @version += 1
  @visitors[seat.writer] = Visitor { seat_id: seat.id, device: seat.device, announced_in: @version }
}

pub fn Room.select(edit self, seat: Seat, selection: Selection) {
  require @has(seat)
  claim if succeeds {
    @selection_of(seat.writer) == selection and selection.end() <= @sheet.characters().size
  }

  claim every other: Name {
    other == seat.writer or @selection_of(other) == (old self).selection_of(other)
  }

  if selection.end() > @sheet.length() { fail Refusal.out_of_range }
  @version += 1
  @visitors[seat.writer] = Visitor {
    seat_id: seat.id,
    device: seat.device,
    announced_in: @version,
    selection,
  }
}

// Whether the same writers are here as before those atoms, and every selection has stayed with its
// text.
pub spec fn Room.carries(self, before: Room, atoms: [Atom], typist: Name?) -> Bool {
  every writer: Name {
    @visitors.has(writer) == before.visitors.has(writer)
      and match (before.selection_of(writer), @selection_of(writer)) {
        (some(was), some(now)) =>
          was.stays(now, atoms, if typist == writer { Author.owner } else { :other })
        (was, now) => was == now
      }
  }
}

pub spec fn Room.selection_of(self, writer: Name) -> Selection? {
  visitor = @visitors.get(writer) else return none
  visitor.selection
}

// Moves on to the next revision. `typist` is its writer, if it's an edit.
pub fn Room.advance(edit self, take sheet: Frozen<Sheet>, change: [Part], typist: Name?) {
  claim identical(@sheet, old sheet) and @carries(old self, atoms_of(change), typist)
  claim @version > old @version

  @version += 1
  @sheet = sheet
  for writer, edit visitor in @visitors {
    selection = visitor.selection else continue
    visitor.selection = selection.shifted(change, if typist == writer { :owner } else { :other })
  }
}

pub fn Room.leave(edit self, seat: Seat) {
  claim every other: Seat {
    @has(other)
      == ((old self).has(other)
        and (other.writer, other.id, other.device) != (seat.writer, seat.id, seat.device))
  }

  if not @has(seat) { return }
  @version += 1
  @visitors.swap_remove(seat.writer)
}
