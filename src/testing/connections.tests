// Talks to the simulated server. A connection is known by a name, opens when that's first used, and
// stays open.
import json
import server/scenarios { close, kill, start, write_bytes }
import ./lines { is_welcome, join_line, release_line, released }

// Sends the text, and returns the lines that come back.
pub fn exchange(connection: Str, text: Str, patience: Duration = 2s) -> List<Text> {
  write_bytes(connection, text, patience).bytes().utf8_lossy().lines().map(line => Text(line))
}

pub fn send(connection: Str, line: Str) -> List<Text> { exchange(connection, "{line}\n") }

// For a request that rewrites so many pages that the simulated disk takes seconds.
pub fn send_and_wait(connection: Str, line: Str) -> List<Text> {
  exchange(connection, "{line}\n", 30s)
}

pub fn receive(connection: Str) -> List<Text> { exchange(connection, "") }

// Joins each writer on a connection of the same name, and reads all that they've been sent.
pub fn join_all(writers: [Str]) {
  for writer in writers { expect is_welcome(send(writer, join_line(writer))) }
  for writer in writers { _ = receive(writer) }
}

pub fn release(connection: Str) { expect send(connection, release_line).last() == released }

// Restarts the server, and has Ann and Bob join again.
pub fn restart() {
  kill()
  start([])
  for writer in ["ann", "bob"] { close(writer) }
  join_all(["ann", "bob"])
}

// The text that someone gets who joins now.
pub fn saved_text() -> Text {
  welcome = send("reader", join_line("reader"))[0]
  close("reader")
  json.parse(welcome).at("text").text() catch _ { panic("the reader got {welcome}") }
}

// Sends each line on its connection, and expects that text after it.
pub fn expect_texts(requests: [(Str, Text, Str)]) {
  for (connection, line, text) in requests {
    _ = send(connection, line)
    expect saved_text() == text
  }
}
