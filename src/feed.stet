// Works out what a connection has yet to be told. Each connection reads this from the saved state
// at its own pace, so a slow one holds nobody up, and nobody hears of what isn't saved.
import ./history { Entry }
import ./protocol { Departure, Message, Presence, Revised }
import ./room { Room, Seat }
import ./state { State }
import ./terms { Name, Revision }

const batch_size = 64 << 10  // In bytes. A long absence is made up a batch at a time.

// What a connection has been told.
pub type Feed {
  seat: Seat,
  revision: Revision,
  room_version: Int? = none,
  announced_in: Map<Name, Int> = Map(),  // For each other visitor.
}

pub fn Feed.new(take seat: Seat, revision: Revision) -> Feed { Feed { seat, revision } }

pub fn Feed.has_news(self, state: State) -> Bool {
  room = state.room(@seat) catch _ { return true }  // The news is that the seat has been taken.
  @room_version != room.version
}

// Returns the lines to send next, and the feed as it is after them.
pub fn Feed.next(self, state: State) -> (Text, Feed) {
  room = state.room(@seat)
  var feed = copy self, lines = ""
  for row in state.history.after(@seat.document, @revision) {
    if lines.size >= batch_size { return (lines, feed) }
    feed.revision = row.key().1
    lines.add(message_for(feed.revision, row.value()).line())
  }

  feed.tell_visitors(room, edit lines)
  (lines, feed)
}

fn message_for(revision: Revision, entry: Entry) -> Message {
  change = protocol.to_wire(entry.change)
  revised = Revised { revision, writer: entry.writer, seq: entry.seq, change }
  match entry.action {
    :edited(_) => :edited(revised)
    :undone(_) => :undone(revised)
  }
}

// Selections are in the latest text, so this has to come after all the revisions.
fn Feed.tell_visitors(edit self, room: Room, edit lines: Text) {
  for writer, _ in @announced_in {
    if not room.visitors.has(writer) { lines.add(Message.left(Departure { writer }).line()) }
  }

  @announced_in.retain((writer, _) => room.visitors.has(writer))
  for writer, visitor in room.visitors {
    if writer == @seat.writer or @announced_in.get(writer) == visitor.announced_in { continue }
    presence = Presence { writer, anchor: visitor.selection?.anchor, head: visitor.selection?.head }
    lines.add(Message.present(presence).line())
    @announced_in[writer] = visitor.announced_in
  }

  @room_version = room.version
}
