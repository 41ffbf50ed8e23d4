// Handles one connection.
import error
import net
import server/listener
import server/rules
import ./protocol { Message, Problem }
import ./state { database }
import ./terms { Refusal }

const max_join_size = 4 << 10

pub const options: listener.Options = listener.Options {
  files_per_connection: 0,
  shutdown_timeout: 4s,
}

// A refusal ends the connection, since the requests behind it may depend on the refused one.
pub fn handle_connection(edit connection: listener.Connection) {
  converse(edit connection) catch failure {
    match failure {
      listener.EndReason(reason) => fail reason
      Refusal(reason) => connection.send(error_line(reason))
      error.Error(cause) => {
        Log.line("the store failed: {cause}")
        connection.send(error_line(if cause.status == 507 { :full } else { :unavailable }))
      }
    }
  }
}

fn converse(edit connection: listener.Connection) {
  connection.mark_idle()
  :join(join) = protocol.parse(connection.read_line(max_join_size))
  database.change(rules.no_caller(), (state, _) => state.join(join.document, join.writer, join.key))
  connection.send(Message.joined.line())
}

fn error_line(reason: Refusal) -> Text { Message.error(Problem { reason }).line() }

pub fn send_goodbye(socket: net.Conn, reason: listener.EndReason) {
  refusal: Refusal = match reason {
    :full => :full
    :too_long => :bad_request
    :draining => :unavailable
    :idle | :stopped(_) | :closed | :aborted => return
  }

  _ = Net.write(socket, error_line(refusal))
}
