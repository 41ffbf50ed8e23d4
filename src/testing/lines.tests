// The protocol's lines, as the tests send and expect them. None of this uses the server's code. A
// `change` is the JSON of its parts, without the brackets.

pub const usual_key = "0123456789abcdef"

// Adds a last field to a line. `value` is JSON.
pub fn with_field(line: Str, name: Str, value: Str) -> Text {
  "{line[..line.size - 1]},\"{name}\":{value}}"
}

// ## What a client sends

// `device` is an id and an attempt.
pub fn join_line(
  writer: Str,
  key: Str = usual_key,
  document: Str = "plan",
  since: Int? = none,
  device: (Text, Int)? = none,
) -> Text {
  var line =
    "\{\"type\":\"join\",\"document\":\"{document}\",\"writer\":\"{writer}\",\"key\":\"{key}\"}"
  if since is some(revision) { line = with_field(line, "since", "{revision}") }
  (id, attempt) = device else return line
  with_field(line, "device", "\{\"id\":\"{id}\",\"attempt\":{attempt}}")
}

pub fn edit_line(seq: Int, revision: Int, change: Str) -> Text {
  "\{\"type\":\"edit\",\"seq\":{seq},\"revision\":{revision},\"change\":[{change}]}"
}

pub fn continuing(line: Str, value: Str = "true") -> Text { with_field(line, "continues", value) }

// An edit for each key of a word that's typed from `at` on.
pub fn keystrokes(word: Str, at: Int, revision: Int, first_seq: Int = 1) -> List<Text> {
  List.filled_by(word.size, i => {
    keep = if at + i > 0 { "\{\"keep\":{at + i}}," } else { "" }
    edit_line(first_seq + i, revision, "{keep}\{\"insert\":\"{word[i..i + 1]}\"}")
  })
}

pub fn undo_line(seq: Int) -> Text { "\{\"type\":\"undo\",\"seq\":{seq}}" }

pub fn redo_line(seq: Int) -> Text { "\{\"type\":\"redo\",\"seq\":{seq}}" }

pub fn select_line(revision: Int, anchor: Int, head: Int) -> Text {
  "\{\"type\":\"select\",\"revision\":{revision},\"anchor\":{anchor},\"head\":{head}}"
}

pub const release_line = `{"type":"release"}`

// ## What the server sends

pub fn joined(revision: Int, seq: Int, text: Str) -> Text {
  "\{\"type\":\"joined\",\"revision\":{revision},\"seq\":{seq},\"text\":\"{text}\"}"
}

pub fn is_welcome(lines: [Text]) -> Bool { lines[0].starts_with(`{"type":"joined"`) }

fn revised(kind: Str, revision: Int, writer: Str, seq: Int, change: Str) -> Text {
  "\{\"type\":\"{kind}\",\"revision\":{revision},\"writer\":\"{writer}\",\"seq\":{seq},"
    + "\"change\":[{change}]}"
}

pub fn edited(revision: Int, writer: Str, seq: Int, change: Str) -> Text {
  revised("edited", revision, writer, seq, change)
}

pub fn undone(revision: Int, writer: Str, seq: Int, change: Str) -> Text {
  revised("undone", revision, writer, seq, change)
}

pub fn redone(revision: Int, writer: Str, seq: Int, change: Str) -> Text {
  revised("redone", revision, writer, seq, change)
}

pub fn restoring(line: Str, origins: Str) -> Text { with_field(line, "restores", "[{origins}]") }

pub fn mine(line: Str) -> Text { with_field(line, "mine", "true") }

pub fn present(writer: Str, anchor: Int, head: Int) -> Text {
  "\{\"type\":\"present\",\"writer\":\"{writer}\",\"anchor\":{anchor},\"head\":{head}}"
}

pub const released = `{"type":"released"}`

pub fn refusal(reason: Str) -> Text { "\{\"type\":\"error\",\"reason\":\"{reason}\"}" }
