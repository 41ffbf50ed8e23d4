// A client for the tests. It follows the protocol's description, and uses none of the server's
// code.
import json
import ./model { Step }

// A request that hasn't been confirmed. An undo has no steps.
data Pending { seq: Int, steps: List<Step>?, last_sent_as: Text = "" }

pub type Client {
  pub readonly name: Text,
  pub readonly text: Text = "",
  pub readonly revision: Int = 0,
  pub readonly last_seq: Int = 0,
  pending: List<Pending> = [],
}

pub fn Client.new(name: Str) -> Client { Client { name } }

pub fn Client.is_confirmed(self) -> Bool { @pending.is_empty() }

// Applies an edit at once, or with no steps asks for an undo. Returns the line to send.
pub fn Client.request(edit self, take steps: List<Step>?) -> Text {
  if steps is some(own) { @text = model.apply(own, @text) }
  @last_seq += 1
  var pending = Pending { seq: @last_seq, steps }
  line = pending.line_at(@revision)
  @pending.push(pending)
  line
}

// The unconfirmed requests, either as they were last sent or as they've been shifted since.
pub fn Client.resend(edit self, as_shifted: Bool) -> List<Text> {
  var lines = List<Text>()
  revision = @revision
  for edit pending in @pending {
    lines.push(if as_shifted { pending.line_at(revision) } else { pending.last_sent_as })
  }

  lines
}

fn Pending.line_at(edit self, revision: Int) -> Text {
  @last_sent_as = if @steps is some(steps) {
    parts = steps.map(step => match step {
      :keep => Text(`{"keep":1}`)
      :delete => Text(`{"delete":1}`)
      :insert(char) => "\{\"insert\":\"{char}\"}"
    })

    "\{\"type\":\"edit\",\"seq\":{@seq},\"revision\":{revision},\"change\":[{parts.join(",")}]}"
  } else {
    "\{\"type\":\"undo\",\"seq\":{@seq}}"
  }

  @last_sent_as
}

pub fn Client.receive(edit self, line: Str) {
  message = json.parse(line)
  kind = message.at("type").text()
  expect kind != "error"
  if kind is not "edited" | "undone" { return }

  expect message.at("revision").int() == @revision + 1
  @revision += 1
  if message.at("writer").text() == @name {
    expect @pending.remove(0).seq == message.at("seq").int()
    if kind == "edited" { return }
  }

  var incoming = read_steps(message.at("change"))
  for edit pending in @pending {
    (theirs, mine) = model.transform(incoming, pending.steps else continue)
    incoming = theirs
    pending.steps = mine
  }

  @text = model.apply(incoming, @text)
}

fn read_steps(change: json.Node) -> List<Step> {
  var steps = List<Step>()
  for part in change.items() {
    if part.at("keep").opt_int() is some(count) { steps.grow_by(count, :keep) }
    if part.at("delete").opt_int() is some(count) { steps.grow_by(count, :delete) }
    if part.at("insert").opt_text() is some(typed) {
      for char in typed.chars { steps.push(:insert(char)) }
    }
  }

  steps
}
