// Looks after a Client's connections to the simulated server: it joins, resends, and comes back
// after a refusal. A test chooses when each line gets through.
import ./client { Client }
import ./connections
import ./lines { refusal, usual_key }
import ./model { Atom }

pub type App {
  pub readonly label: Text,
  pub readonly client: Client,
  pub readonly is_online: Bool = false,
  pub readonly outgoing: List<Text> = [],  // The lines that are on their way to the server.
  pub readonly incoming: List<Text> = [],
  connection_count: Int = 0,
  resend: Resend? = none,  // It sends nothing else until then.
}

// As last sent, straight behind the join, or else as shifted.
pub type Resend = at_once | once_joined | once_caught_up

pub fn App.new(writer: Str, device: Str) -> App {
  App { label: device, client: Client.on_device(writer, device) }
}

// The same, once it has joined and been sent the text.
pub fn App.online(writer: Str, device: Str) -> App {
  var app = App.new(writer, device)
  app.settle()
  app
}

// One that doesn't name its device, as no client did at first.
pub fn App.without_device(writer: Str) -> App { App { label: writer, client: Client.new(writer) } }

// ## What its user does

pub fn App.make_edit(edit self, take atoms: List<Atom>, continues: Bool = false) {
  @queue(@client.make_edit(atoms, continues))
}

pub fn App.insert(edit self, at: Int, text: Str) { @make_edit(model.insertion(at, text)) }

pub fn App.undo(edit self) { @queue(@client.undo()) }

pub fn App.redo(edit self) { @queue(@client.redo()) }

pub fn App.select(edit self, anchor: Int, head: Int) {
  @client.select(anchor, head)
  @show_selection()
}

fn App.is_sending(self) -> Bool { @is_online and @resend is none }

fn App.queue(edit self, take line: Text) {
  if @is_sending() { @outgoing.push(line) }
}

fn App.show_selection(edit self) {
  if @is_sending() and @client.selection_line() is some(line) { @outgoing.push(line) }
}

// ## Its connections

// The name of its latest one.
pub fn App.connection(self) -> Text { "{@label} {@connection_count}" }

// The server isn't told that the old connection is dead.
pub fn App.connect(edit self, resend: Resend = :at_once) {
  @connection_count += 1
  @is_online = true
  @incoming.clear()
  @outgoing = [@client.join(usual_key)]
  if @resend is not some(:once_caught_up) { @resend = resend }
  if @resend is some(:at_once) { @send_again() }
}

fn App.send_again(edit self) {
  @outgoing.append(@client.resend(as_shifted: @resend is not some(:at_once)))
  @resend = none
}

pub fn App.drop(edit self) {
  @is_online = false
  @outgoing.clear()
  @incoming.clear()
}

// Gives up on its connection, and returns that with the lines that are held up on their way.
pub fn App.abandon(edit self) -> (Text, Text) {
  held_up = (@connection(), @outgoing.map(line => "{line}\n").join(""))
  @drop()
  held_up
}

// That many of its lines reach the server.
pub fn App.exchange(edit self, count: Int) {
  if not @is_online or (@incoming.last() else "").starts_with(`{"type":"error"`) { return }
  if count == 0 and (@outgoing.first() else "").starts_with(`{"type":"join"`) { return }
  var text = ""
  for _ in 0..count { text.add("{@outgoing.remove(0)}\n") }
  @incoming.append(connections.exchange(@connection(), text))
}

// Receives its next lines, up to that many.
pub fn App.read(edit self, count: Int) {
  for _ in 0..count {
    if @incoming.is_empty() { return }
    @receive(@incoming.remove(0))
  }
}

pub fn App.read_all(edit self) { @read(@incoming.size) }

// A device may meet these two refusals through no fault of its own. Any other fails the test.
fn App.receive(edit self, line: Str) {
  if @client.device is not none {
    if line == refusal("replaced") { return @drop() }
    if line == refusal("conflict") {
      @resend = :once_caught_up
      return @drop()
    }
  }

  had_copy = @client.has_copy
  @client.receive(line)
  if had_copy and not @client.has_copy {
    expect @client.device is not none  // Only another device can have used its numbers.
    return @connect()
  }

  if @resend is some(:once_joined) or (@resend is not none and @client.is_caught_up()) {
    @send_again()
  }

  @show_selection()
}

// Comes back if it has to, and goes on until there's nothing to send or to read.
pub fn App.settle(edit self) {
  for _ in 0..8 {
    if not @is_online { @connect() }
    @exchange(@outgoing.size)
    @read_all()
    if @is_online and @outgoing.is_empty() and @client.is_confirmed() { return }
  }

  panic("{@label} never settles")
}
