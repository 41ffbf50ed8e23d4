// Runs the built server on real sockets, with the largest requests and the fullest room that it
// allows. PROGRAM is its path, and PORT is a free port.
import exec
import file_details
import io
import json
import net
import settings
import tasks
import server/listener

const max_length = 1_000_000
const max_line_size = 16 << 20
const max_visitors = 256
const key = "a secret that no file has"

type Writer { socket: net.Conn, connection: listener.Connection, seq: Int = 0, revision: Int = 0 }

// Returns the writer and the document's text.
fn join(port: net.Port, document: Str, name: Str, secret: Str = key) -> (Writer, Text) {
  socket = net.connect("127.0.0.1", port)
  connection = listener.wrap_outgoing(socket.id(), 60s)
  var writer = Writer { socket, connection }
  request = json.object().put("type", "join").put("document", document).put("writer", name)
  writer.send(request.put("key", secret).finish())
  welcome = json.parse(writer.wait_for("joined"))
  writer.seq = welcome.at("seq").int()
  writer.revision = welcome.at("revision").int()
  text = welcome.at("text").text()
  (writer, text)
}

fn Writer.send(edit self, line: Str) {
  @connection.send("{line}\n")
  @connection.flush()
}

// Skips news of who is present, and returns the next message, which has to be of that type.
fn Writer.wait_for(edit self, kind: Str) -> Text {
  loop {
    line = @connection.read_line(64 << 20).utf8_lossy()
    if line.starts_with("\{\"type\":\"{kind}\"") { return line }
    if not line.starts_with(`{"type":"present"`) and not line.starts_with(`{"type":"left"`) {
      panic("expected {kind}, and got {line.first_bytes(100)}")
    }
  }
}

fn Writer.send_edit(edit self, change: Str, continues: Bool = false) {
  @seq += 1
  more = if continues { `,"continues":true` } else { "" }
  @send("\{\"type\":\"edit\",\"seq\":{@seq},\"revision\":{@revision},\"change\":[{change}]{more}}")
}

fn Writer.make_edit(edit self, change: Str, continues: Bool = false) {
  @send_edit(change, continues)
  @revision = json.parse(@wait_for("edited")).at("revision").int()
}

fn Writer.undo(edit self) {
  @seq += 1
  @send("\{\"type\":\"undo\",\"seq\":{@seq}}")
  @revision = json.parse(@wait_for("undone")).at("revision").int()
}

fn Writer.redo(edit self) {
  @seq += 1
  @send("\{\"type\":\"redo\",\"seq\":{@seq}}")
  @revision = json.parse(@wait_for("redone")).at("revision").int()
}

fn Writer.expect_refusal(edit self, reason: Str) {
  if not @wait_for("error").contains(reason) { panic("the reason wasn't {reason}") }
}

fn insert(text: Str) -> Text { "\{\"insert\":\"{text}\"}" }

fn delete(count: Int) -> Text { "\{\"delete\":{count}}" }

fn expect_text(port: net.Port, document: Str, expected: Str) {
  if join(port, document, "reader").1 != expected { panic("{document} has the wrong text") }
}

// Fills a document with the longest text, and with as much deleted text as it keeps.
fn write_longest(port: net.Port) {
  var ann = join(port, "longest", "ann").0
  ann.make_edit(insert(`\ud83d\ude00`.repeat(max_length)))
  ann.make_edit(`{"delete":1},{"keep":1},`.repeat(max_length / 2).trim_suffix(","))
  ann.make_edit("\{\"delete\":{max_length / 2}},{insert("a".repeat(max_length))}")
  ann.undo()
  ann.undo()
  expect_text(port, "longest", "😀".repeat(max_length))

  ann.make_edit("\{\"delete\":{max_length}},{insert("b".repeat(max_length))}")
  ann.make_edit("\{\"delete\":{max_length / 2}},{insert("c".repeat(max_length / 2 - 200))}")
  while ann.revision < 199 { ann.make_edit(insert("c")) }
  ann.send_edit(insert("d".repeat(9)))
  ann.expect_refusal("too_long")
}

fn reopen_longest(port: net.Port) {
  expect_text(port, "longest", "c".repeat(max_length / 2 - 8) + "b".repeat(max_length / 2))
}

// Ann undoes a step that typed and deleted as much as is kept, and Bob a smaller one. Cy's step
// then replaces the longest text, in front of all that, so that every page is saved again.
fn write_largest_steps(port: net.Port) {
  half = max_length / 2
  var ann = join(port, "steps", "ann").0
  ann.make_edit(insert("😀".repeat(max_length)))
  ann.make_edit("{delete(max_length)},{insert("😁".repeat(half))}", continues: true)
  ann.make_edit(delete(half), continues: true)
  ann.undo()

  var bob = join(port, "steps", "bob").0
  bob.make_edit(insert("😂".repeat(half)))
  bob.make_edit(delete(half), continues: true)
  bob.undo()

  var cy = join(port, "steps", "cy").0
  cy.make_edit(insert("😃".repeat(max_length)))
  cy.make_edit("{insert("😄".repeat(max_length))},{delete(max_length)}", continues: true)
}

fn redo_largest_step(port: net.Port) {
  var cy = join(port, "steps", "cy").0
  cy.undo()
  expect_text(port, "steps", "")
  cy.redo()
  expect_text(port, "steps", "😄".repeat(max_length))
}

// Cy gives up his name, with the largest step to undo and the longest text.
fn release_largest_step(port: net.Port) {
  var cy = join(port, "steps", "cy").0
  cy.send(`{"type":"release"}`)
  _ = cy.wait_for("released")

  var next = join(port, "steps", "cy", "the next holder's key").0
  if next.seq != cy.seq { panic("the numbering didn't go on") }
  next.undo()
  expect_text(port, "steps", "😄".repeat(max_length))
}

// Ann backspaces over a passage in one step and undoes it, before Bob's typing arrives.
fn type_inside_long_step(port: net.Port) {
  size = 2_000
  var ann = join(port, "backspaced", "ann").0
  ann.make_edit(insert("a".repeat(size)))
  for left in reverse 1..size {
    ann.make_edit("\{\"keep\":{left}},{delete(1)}", continues: left < size - 1)
  }

  ann.undo()
  var bob = join(port, "backspaced", "bob").0
  bob.revision = 1
  bob.make_edit("\{\"keep\":{size / 2}},{insert("b")}")
  expect_text(port, "backspaced", "a".repeat(size / 2) + "b" + "a".repeat(size / 2))
}

fn send_longest_line(port: net.Port) {
  var ann = join(port, "line", "ann").0
  ann.send_edit(`{"keep":1},{"delete":1},`.repeat(max_line_size / 24 - 3).trim_suffix(","))
  ann.expect_refusal("out_of_range")
}

// Bob pastes as much as a line holds, unaware of a few revisions or of none.
fn paste_longest_line(port: net.Port) {
  for missed in [0, 3] {
    var ann = join(port, "paste", "ann").0, bob = join(port, "paste", "bob").0
    for _ in 0..missed {
      ann.make_edit(insert("a"))
      _ = bob.wait_for("edited")
    }

    bob.send_edit(insert("b".repeat(max_line_size - 100)))
    bob.expect_refusal("too_long")
  }
}

// Bob and Cy each delete a passage, unaware that Ann has typed all through it. Cy's would be cut
// into so many pieces that it meets the limit on work.
fn merge_from_furthest_behind(port: net.Port) {
  var ann = join(port, "behind", "ann").0
  ann.make_edit(insert("-".repeat(2_000)))
  var bob = join(port, "behind", "bob").0, cy = join(port, "behind", "cy").0
  for count in 0..10_000 {
    ann.make_edit("\{\"keep\":{1 + count % 200 * 5}},{insert("a")}")
    _ = (bob.wait_for("edited"), cy.wait_for("edited"))  // Their revisions stay where they were.
  }

  cy.send_edit(`{"delete":2000}`)
  cy.expect_refusal("too_far_behind")
  bob.make_edit(`{"delete":300}`)
  (_, text) = join(port, "behind", "reader")
  if text.count("a") != 10_000 or text.count("-") != 1_700 { panic("the merge went wrong") }
}

// Bob types between all the characters of a text that Ann has just deleted, as much as will fit.
fn type_all_through_a_deletion(port: net.Port) {
  size = max_length / 2
  var ann = join(port, "crossed", "ann").0
  ann.make_edit(insert("a".repeat(size)))
  var bob = join(port, "crossed", "bob").0
  ann.make_edit("\{\"delete\":{size}}")
  _ = bob.wait_for("edited")
  bob.make_edit(`{"keep":1},{"insert":"b"},`.repeat(size).trim_suffix(","))
  _ = ann.wait_for("edited")
  ann.undo()
  expect_text(port, "crossed", "ab".repeat(size))
  ann.redo()
  expect_text(port, "crossed", "b".repeat(size))
}

// The same, but Ann has deleted it and undone that many times, and Bob's typing would cut each of
// those revisions into pieces. He has to catch up, and then it's accepted.
fn type_all_through_many_deletions(port: net.Port) {
  size = 300_000
  var ann = join(port, "recrossed", "ann").0
  ann.make_edit(insert("a".repeat(size)))
  for _ in 0..11 {
    ann.make_edit("\{\"delete\":{size}}")
    ann.undo()
  }

  change = `{"keep":1},{"insert":"b"},`.repeat(size).trim_suffix(",")
  var bob = join(port, "recrossed", "bob").0
  bob.revision = 1
  bob.send_edit(change)
  bob.expect_refusal("too_far_behind")

  bob = join(port, "recrossed", "bob").0
  bob.make_edit(change)
  expect_text(port, "recrossed", "ab".repeat(size))
}

// Everyone types four keystrokes at once, and has to be sent the same revisions.
fn fill_a_room(port: net.Port) {
  var writers = List<Writer>()
  for number in 0..max_visitors { writers.push(join(port, "crowd", "writer {number}").0) }
  for edit writer in writers {
    for _ in 0..4 { writer.send_edit(insert("x")) }
  }

  var transcripts = Set<Text>()
  for edit writer in writers {
    var transcript = ""
    for _ in 0..4 * max_visitors { transcript.add(writer.wait_for("edited")) }
    transcripts.add(transcript)
  }

  if transcripts.size != 1 { panic("the writers were sent different revisions") }
  if join(port, "crowd", "writer 0").1 != "x".repeat(4 * max_visitors) {
    panic("keystrokes were lost")
  }
}

// In bytes. It's none on a system that doesn't say.
fn written_by(server: exec.Child) -> Int? {
  counts = io.read("/proc/{Exec.pid(server)}/io") catch io.Error { reason: :missing, .. } {
    return none
  }

  line = counts.utf8_lossy().lines().first_where(it => it.starts_with("wchar: ")) else return none
  line.trim_prefix("wchar: ").to_int()
}

// Sends the edits without waiting. All have to be confirmed in 10 s, with at most that much
// written.
fn Writer.type_fast(edit self, server: exec.Child, edits: [Text], megabytes: Int) {
  (start, before) = (Clock.monotonic(), written_by(server))
  for change in edits { @send_edit(change) }
  for _ in edits {
    @revision = json.parse(@wait_for("edited")).at("revision").int()
    if Clock.monotonic() - start > 10s { panic("the keys took over 10 s") }
  }

  if (before, written_by(server)) is (some(was), some(now)) and now - was >= megabytes * 1_000_000 {
    panic("the keys wrote {now - was} bytes")
  }
}

fn press_delete_after_long_deletion(port: net.Port, server: exec.Child) {
  var ann = join(port, "delete key", "ann").0
  ann.make_edit(insert("x".repeat(3_000) + "y".repeat(900_000) + "z".repeat(3_000)))
  ann.make_edit(`{"keep":3000},{"delete":900000}`)
  ann.type_fast(server, List.filled(1_000, Text(`{"keep":3000},{"delete":1}`)), megabytes: 100)
  expect_text(port, "delete key", "x".repeat(3_000) + "z".repeat(2_000))
}

fn undo_delete_key(port: net.Port) {
  var ann = join(port, "delete key", "ann").0
  ann.undo()
  expect_text(port, "delete key", "x".repeat(3_000) + "z".repeat(2_001))
}

fn type_with_two_cursors(port: net.Port, server: exec.Child) {
  var ann = join(port, "two cursors", "ann").0
  ann.make_edit(insert("-".repeat(800_000)))
  change: Text = `{"keep":5},{"insert":"a"},{"keep":799000},{"insert":"a"}`
  ann.type_fast(server, List.filled(1_000, change), megabytes: 100)
  if join(port, "two cursors", "reader").1.size != 802_000 { panic("keystrokes were lost") }
}

fn resend_past_long_paste(port: net.Port, server: exec.Child) {
  var ann = join(port, "resent", "ann").0
  ann.make_edit(insert("x".repeat(2_000)))
  var bob = join(port, "resent", "bob").0
  ann.make_edit("\{\"keep\":2000},{insert("p".repeat(900_000))}")
  _ = bob.wait_for("edited")  // His revision stays where it was.
  keys = List.filled_by(2_000, i => "\{\"keep\":{100 + i}},{insert("b")}")
  bob.type_fast(server, keys, megabytes: 200)
  expect_text(
    port,
    "resent",
    "x".repeat(100) + "b".repeat(2_000) + "x".repeat(1_900) + "p".repeat(900_000),
  )
}

// The machine's other users can't read the documents, and no file has a writer's key.
fn expect_private(path: Path) {
  details = file_details.metadata(path, follow: false) else panic("{path} is missing")
  if (details.mode & 0o077) != 0 { panic("{path} isn't private") }
  if details.kind is :folder {
    for name in io.list_names(path) { expect_private("{path}/{name}") }
  } else if io.read(path).contains(key) {
    panic("{path} has a key")
  }
}

fn start_server(port: net.Port) -> exec.Child {
  program = Env.get("PROGRAM") else panic("PROGRAM isn't set")
  command = exec.any_program(program, ["--listen", "127.0.0.1:{port}", "--data", "data"])
  :started(server) = exec.start(command, exec.Start { output: :pipe, error: :inherit })
    else panic("the server didn't start")
  if Exec.stream(server, :output)?.next() is none { panic("the server didn't start") }
  server
}

fn timed<E>(name: Str, check: fn() fails E) {
  start = Clock.monotonic()
  check()
  Console.print("{name}: {(Clock.monotonic() - start).ms()} ms")
}

fn main() {
  port = settings.port("PORT") else panic("PORT isn't set")
  first = start_server(port)
  timed("the longest text", () => write_longest(port))
  timed("the longest line", () => send_longest_line(port))
  timed("the longest paste", () => paste_longest_line(port))
  timed("the furthest behind", () => merge_from_furthest_behind(port))
  timed("the most typing in a deletion", () => type_all_through_a_deletion(port))
  timed("the most typing in many deletions", () => type_all_through_many_deletions(port))
  timed("the largest steps", () => write_largest_steps(port))
  timed("typing inside a long step", () => type_inside_long_step(port))
  timed("the fullest room", () => fill_a_room(port))
  timed("the Delete key after a long deletion", () => press_delete_after_long_deletion(port, first))
  timed("two cursors far apart", () => type_with_two_cursors(port, first))
  timed("resending past a long paste", () => resend_past_long_paste(port, first))
  _ = exec.stop(first, :kill, 10s)

  second = start_server(port)
  timed("reopening after a kill", () => reopen_longest(port))
  timed("undoing the Delete key", () => undo_delete_key(port))
  timed("redoing the largest step", () => redo_largest_step(port))
  timed("releasing after the largest step", () => release_largest_step(port))
  if exec.stop(second, :term, 10s) is not :exited(0) { panic("the server didn't stop cleanly") }
  expect_private("data")
}
