// Works out what a connection has yet to be told. Each connection reads this from the saved state
// at its own pace, so a slow one holds nobody up, and nobody hears of what isn't saved.
import ./changes { atoms_of }
import ./history { Entry }
import ./protocol { Departure, Message, Presence, Revised }
import ./room { Room, Seat }
import ./state { State }
import ./terms { Name, Revision }

const batch_size = 64 << 10  // In bytes. A long absence is made up a batch at a time.

// What a connection has been told.
pub type Feed {
  seat: Seat,
  revision: Revision,
  room_version: Int? = none,
  announced_in: Map<Name, Int> = Map(),  // For each other visitor.
}

pub fn Feed.new(take seat: Seat, revision: Revision) -> Feed { Feed { seat, revision } }

pub fn Feed.has_told_of(self, revision: Revision) -> Bool { @revision >= revision }

pub fn Feed.has_news(self, state: State) -> Bool {
  room = state.room(@seat) catch _ { return true }  // The news is that the seat has been taken.
  @room_version != room.version
}

// Returns the lines to send next, and the feed as it is after them.
pub fn Feed.next(self, state: State) -> (Text, Feed) {
  // It tells of each revision after the last that it told of, once and in order, as that was saved.
  claim before message_for(revision, entry, seat) {
    seat == @seat
      and state.history.entry(@seat.document, revision) == entry
      and (not state.history.has_no_gaps(@seat.document)
        or revision == @revision + message_for.calls.size + 1)
  }

  claim if succeeds and state.history.has_no_gaps(@seat.document) {
    result.1.revision == @revision + message_for.calls.size
  }

  // It only stops short of the latest for a full batch, and then still has its news.
  claim if succeeds and state.history.has_no_gaps(@seat.document) {
    result.1.revision >= state.history.latest(@seat.document)
      or (result.0.size >= batch_size and result.1.room_version == @room_version)
  }

  room = state.room(@seat)
  var feed = copy self, lines = ""
  for row in state.history.after(@seat.document, @revision) {
    invariant feed.room_version == @room_version
    invariant every key: (Name, Revision) {
      _rest.rows_left().get(key)
        == if key.0 == @seat.document and key.1 > feed.revision {
          state.history.entry(key.0, key.1)
        } else {
          none
        }
    }

    invariant if state.history.has_no_gaps(@seat.document) {
      feed.revision == @revision + message_for.calls.size
    }

    spec next = (@seat.document, Revision.wrap(feed.revision + 1))
    prove state.history.entry(@seat.document, row.key().1) == row.value()
      and row.key().1 > feed.revision
    prove not state.history.has_no_gaps(@seat.document)
      or state.history.entry(next.0, next.1) is not none
    prove row.key() == next or _rest.rows_left().get(next) is none
    if lines.size >= batch_size { return (lines, feed) }
    feed.revision = row.key().1
    lines.add(message_for(feed.revision, row.value(), @seat).line())
  }

  feed.tell_visitors(room, edit lines)
  (lines, feed)
}

fn message_for(revision: Revision, entry: Entry, seat: Seat) -> Message {
  claim result is :edited(sent) | :undone(sent) | :redone(sent)
    and (result is :undone(_)) == (entry.action is :undone(_))
    and (result is :redone(_)) == (entry.action is :redone(_, _))
    and (sent.revision, sent.writer, sent.seq) == (revision, entry.writer, entry.seq)
    and protocol.meaning(sent.change) == atoms_of(entry.change)
    and (sent.restores else []) == entry.restores.map(it => (it.revision, it.first, it.count))

  // A device is never sent someone else's revision as its confirmation, and always gets its own.
  claim result is :edited(sent) | :undone(sent) | :redone(sent)
    and (sent.mine is not none)
      == (seat.device is not none
        and (entry.writer, entry.device) == (seat.writer, seat.device?.id))

  change = protocol.to_wire(entry.change)
  origins = entry.restores.map(it => (it.revision, it.first, it.count))
  restores: List<(Revision, Int, Int)>? = if origins.is_empty() { none } else { origins }
  is_mine = entry.writer == seat.writer and entry.device is some(id) and id == seat.device?.id
  mine: Bool? = if is_mine { true } else { none }
  revised = Revised { revision, writer: entry.writer, seq: entry.seq, change, restores, mine }
  match entry.action {
    :edited(_) | :continued(_) => :edited(revised)
    :undone(_) => :undone(revised)
    :redone(_, _) => :redone(revised)
  }
}

// Selections are in the latest text, so this has to come after all the revisions.
fn Feed.tell_visitors(edit self, room: Room, edit lines: Text) {
  for writer, _ in @announced_in {
    if not room.visitors.has(writer) { lines.add(Message.left(Departure { writer }).line()) }
  }

  @announced_in.retain((writer, _) => room.visitors.has(writer))
  for writer, visitor in room.visitors {
    if writer == @seat.writer or @announced_in.get(writer) == visitor.announced_in { continue }
    presence = Presence { writer, anchor: visitor.selection?.anchor, head: visitor.selection?.head }
    lines.add(Message.present(presence).line())
    @announced_in[writer] = visitor.announced_in
  }

  @room_version = room.version
}
