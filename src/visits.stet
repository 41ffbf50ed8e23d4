// Keeps the rooms to the writers who are connected. Leaving is a change to the store, which can
// fail, so which connections are open is kept outside it.
import tasks
import server/rules
import ./devices { FromDevice }
import ./room { Seat }
import ./state { database }
import ./terms { Name }

const sweep_interval = 10s

pub shared port OpenSeats = SeatIds { add, remove, has }
pub type SeatIds { ids: Set<List<u8>> = Set() }

pub fn SeatIds.new() -> SeatIds { SeatIds {} }

fn SeatIds.add(edit self, seat: Seat) { @ids.add(seat.id) }

fn SeatIds.remove(edit self, seat: Seat) { @ids.swap_remove(seat.id) }

fn SeatIds.has(self, seat: Seat) -> Bool { @ids.has(seat.id) }

// However a connection ends, even in a panic, its Visit is dropped, and the writer leaves.
pub unique type Visit { pub readonly seat: Seat } cleanup end_visit(seat)

pub fn Visit.new(document: Name, writer: Name, device: FromDevice?) -> Visit {
  visit = Visit { seat: Seat { document, writer, id: Random.bytes(16), device } }
  OpenSeats.add(visit.seat)
  visit
}

fn end_visit(seat: Seat) {
  OpenSeats.remove(seat)
  leave(seat) catch cause {
    Log.line("couldn't take a writer out of a room yet: {cause}")
  }
}

fn leave(seat: Seat) {
  database.change(rules.no_caller(), (state, _) => state.leave(seat))
}

// Takes out the writers whose connections ended while the store was failing, once it works again.
pub fn sweep_rooms() {
  while tasks.sleep(sweep_interval) is :woke {
    for seat in database.state().seats() {
      if not OpenSeats.has(seat) {
        leave(seat) catch _ { break }
      }
    }
  }
}
