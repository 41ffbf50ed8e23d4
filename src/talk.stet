// Handles one connection.
import error
import net
import tasks
import server/listener
import server/rules
import server/store
import ./feed { Feed }
import ./protocol { Duplicate, Message, Problem, Request, Welcome }
import ./room { Seat }
import ./selections { Selection }
import ./state { database, Direction, Outcome }
import ./terms { Refusal, Seq, max_length }
import ./visits { Visit }

const join_timeout = 60s
const max_join_size = 4 << 10
const max_line_size = 16 << 20     // The longest text fits, even with every character escaped.
const welcome_bytes_per_char = 16  // For the text, its JSON, and the line made of that.

pub const options: listener.Options = listener.Options {
  files_per_connection: 0,
  read_timeout: 60s,
  shutdown_timeout: 4s,
  limits: tasks.Limits { cpu: :per_slice(10s), memory: 512 << 20 },
}

// A refusal ends the connection, since the requests behind it may depend on the refused one.
pub fn handle_connection(edit connection: listener.Connection) {
  converse(edit connection) catch failure {
    match failure {
      listener.EndReason(reason) => fail reason
      Refusal(reason) => send(edit connection, error_line(reason))
      error.Error(cause) => {
        Log.line("the store failed: {cause}")
        send(edit connection, error_line(if cause.status == 507 { :full } else { :unavailable }))
      }
    }
  }
}

fn converse(edit connection: listener.Connection) {
  connection.mark_idle()
  first_line = tasks.limit_waits(join_timeout, () => connection.read_line(max_join_size))
  :join(join) = protocol.parse(first_line) else fail Refusal.bad_request
  visit = Visit(join.document, join.writer, join.device)
  var feed = welcome(edit connection, visit.seat, join)

  // A writer may only be reading. TCP keepalive drops a dead one.
  connection.idle_timeout = forever
  loop {
    send_news(edit connection, edit feed)
    connection.mark_idle()
    news = database.watch(state => feed.has_news(state))
    line = connection.read_line_or(max_line_size, news.key, () => news.is_due()) else continue
    request = protocol.parse(line)
    carry_out(edit connection, edit feed, visit.seat, request)
    if request is :release { return }
  }
}

fn send_news(edit connection: listener.Connection, edit feed: Feed) {
  (lines, next_feed) = store.read_state(database.state(), state => feed.next(state))
  feed = next_feed
  send(edit connection, lines)
}

// A returning writer is sent the revisions that they missed, and anyone else the text.
fn welcome(edit connection: listener.Connection, seat: Seat, join: protocol.Join) -> Feed {
  // Waiting for memory can end in a refusal, which has to leave a free name free. So that join
  // waits first, before the text's length is known.
  if join.since is none and store.read_state(database.state(), state => state.is_free(seat)) {
    connection.reserve_memory(welcome_bytes_per_char * max_length)
  }

  (was_free, (sheet, seq)) = database.change(rules.no_caller(), (state, _) => {
    (state.is_free(seat), state.join(seat, join.key, join.since))
  })

  if join.since is none and not was_free {
    connection.reserve_memory(welcome_bytes_per_char * sheet.length())
  }

  text: Text? = if join.since is none { sheet.text() } else { none }
  send(edit connection, Message.joined(Welcome { revision: sheet.revision(), seq, text }).line())
  Feed.new(seat, join.since else sheet.revision())
}

fn carry_out(edit connection: listener.Connection, edit feed: Feed, seat: Seat, request: Request) {
  match request {
    :join(_) => fail Refusal.bad_request
    :make_edit(sent) => {
      change = protocol.from_wire(sent.change)
      outcome = database.change(rules.no_caller(), (state, _) => {
        state.make_edit(seat, sent.seq, sent.revision, change, sent.continues)
      })

      reply(edit connection, sent.seq, outcome)
    }
    :undo(sent) | :redo(sent) => {
      direction: Direction = if request is :undo(_) { :undo } else { :redo }
      outcome = database.change(rules.no_caller(), (state, _) => {
        state.reverse(seat, sent.seq, direction)
      })

      reply(edit connection, sent.seq, outcome)
    }
    :select(sent) => {
      selection = Selection { anchor: sent.anchor, head: sent.head }
      database.change(rules.no_caller(), (state, _) => state.select(seat, sent.revision, selection))
    }
    :release => release(edit connection, edit feed, seat)
  }
}

// The feed may be several batches behind the writer's confirmations, and it ends with their seat.
fn release(edit connection: listener.Connection, edit feed: Feed, seat: Seat) {
  latest = database.state().room(seat).sheet.revision()
  while not feed.has_told_of(latest) { send_news(edit connection, edit feed) }
  database.change(rules.no_caller(), (state, _) => state.release(seat))
  send(edit connection, Message.released.line())
}

fn reply(edit connection: listener.Connection, seq: Seq, outcome: Outcome) {
  match outcome {
    :applied => {}  // Its confirmation is its revision, which the feed sends in its turn.
    :duplicate => send(edit connection, Message.duplicate(Duplicate { seq }).line())
  }
}

// A returning client may send all that it has before it reads anything, so this goes on reading.
fn send(edit connection: listener.Connection, lines: Str) {
  connection.send_while_reading(lines, max_line_size)
}

fn error_line(reason: Refusal) -> Text { Message.error(Problem { reason }).line() }

pub fn send_goodbye(socket: net.Conn, reason: listener.EndReason) {
  refusal: Refusal = match reason {
    :full => :full
    :too_long => :bad_request
    :draining => :unavailable
    :idle | :stopped(_) | :closed | :aborted => return
  }

  _ = Net.write(socket, error_line(refusal))
}
