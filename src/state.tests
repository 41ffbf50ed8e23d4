// These tests try many orders of arrival, so their clients use the state without a network or disk.
import random
import ./feed { Feed }
import ./pages
import ./protocol { Message, Welcome }
import ./testing/client { Client }
import ./testing/lines { joined, usual_key }
import ./testing/model { Atom, Ledger }

// Where each writer is in a session's `peers`.
const ann = 0
const bob = 1
const cy = 2
const dee = 3

// A client, and the lines that are on their way to and from it.
type Peer {
  client: Client,
  seat: Seat,
  feed: Feed,
  outgoing: List<Text> = [],
  incoming: List<Text> = [],
}

type Session {
  state: State = State {},
  peers: List<Peer> = [],
  characters_typed: Int = 0,
  is_continuing: Bool = false,  // Whether the next edits are sent with `continues`.
}

fn Session.new(names: [Name]) -> Session {
  var session = Session {}
  for name in names { _ = session.join(name) }
  session
}

// Adds a writer, who is sent the text, and returns their index.
fn Session.join(edit self, name: Name) -> Int {
  seat = Seat { document: "plan", writer: name, id: [] }
  (sheet, seq) = @state.join(seat, usual_key, none)
  var client = Client.new(name)
  client.receive(joined(sheet.revision(), seq, sheet.text()))
  @peers.push(Peer { client, seat, feed: Feed.new(seat, sheet.revision()) })
  @peers.size - 1
}

// A character that nobody has typed before, so that it can be followed.
fn Session.new_char(edit self) -> Char {
  @characters_typed += 1
  model.numbered_char(@characters_typed)
}

fn Session.copy_of(self, who: Int) -> List<Char> { @peers[who].client.text.char_list() }

fn Session.make_edit(edit self, who: Int, take atoms: List<Atom>) {
  edit peer = @peers[who]
  peer.outgoing.push(peer.client.make_edit(atoms, continues: @is_continuing))
}

fn Session.undo(edit self, who: Int) {
  edit peer = @peers[who]
  peer.outgoing.push(peer.client.undo())
}

fn Session.redo(edit self, who: Int) {
  edit peer = @peers[who]
  peer.outgoing.push(peer.client.redo())
}

// Sends it just this once, so that these tests see where the server alone moves it.
fn Session.select(edit self, who: Int, anchor: Int, head: Int) {
  edit peer = @peers[who]
  peer.client.select(anchor, head)
  peer.outgoing.push(peer.client.selection_line() else panic("the writer hasn't caught up"))
}

fn Session.insert(edit self, who: Int, at: Int, text: Str) {
  @make_edit(who, model.insertion(at, text))
}

// Draws a change to the writer's copy. Of every 10 places, about `inserts` get new characters, and
// about `deletes` start a deletion.
fn Session.draw_edit(edit self, edit rng: random.Rng, who: Int, inserts: Int, deletes: Int) {
  var atoms = List<Atom>()
  size = @copy_of(who).size
  for at in 0..=size {
    while rng.below(10) < inserts { atoms.push(:insert(@new_char())) }
    if at == size { break }
    is_deleted = rng.below(10) < if atoms.last() == :delete { 2 * deletes } else { deletes }
    atoms.push(if is_deleted { :delete } else { :keep })
  }

  @make_edit(who, atoms)
}

// The writer's oldest request that's on its way reaches the server, if there is one.
fn Session.deliver(edit self, who: Int) {
  if @peers[who].outgoing.is_empty() { return }
  seat = @peers[who].seat
  _ = match protocol.parse(@peers[who].outgoing.remove(0)) {
    :make_edit(it) =>
      @state.make_edit(seat, it.seq, it.revision, protocol.from_wire(it.change), it.continues)
    :undo(it) => @state.reverse(seat, it.seq, :undo)
    :redo(it) => @state.reverse(seat, it.seq, :redo)
    :select(it) =>
      return @state.select(seat, it.revision, Selection { anchor: it.anchor, head: it.head })
    :release => return @state.release(seat)
    :join(_) => panic("these clients have joined")
  }
}

// The writer receives their next line, if there is one, and this says whether there was.
fn Session.read(edit self, who: Int) -> Bool {
  edit peer = @peers[who]
  (news, feed) = peer.feed.next(@state)
  peer.feed = feed
  for line in news.lines() { peer.incoming.push(line) }
  if peer.incoming.is_empty() { return false }
  peer.client.receive(peer.incoming.remove(0))
  true
}

fn Session.read_all(edit self, who: Int) {
  while @read(who) {}
}

// The writer loses the lines that are on their way, joins again, reads some, and resends.
// Returns how many of their requests the server already had.
fn Session.reconnect(edit self, who: Int, lines_read: Int, as_shifted: Bool) -> Int {
  (seat, since) = (@peers[who].seat, Revision(@peers[who].client.revision))
  (sheet, seq) = @state.join(seat, usual_key, since)
  edit peer = @peers[who]
  peer.client.receive(
    Message.joined(Welcome { revision: sheet.revision(), seq, text: none }).line()
  )
  peer.feed = Feed.new(seat, since)
  peer.incoming.clear()
  for _ in 0..lines_read { _ = @read(who) }
  @peers[who].outgoing = @peers[who].client.resend(as_shifted)
  seq
}

fn Session.server_text(self) -> Text { @state.history.latest_sheet("plan").text() }

// Those that have been out of the text, and were put back by a redo.
fn Session.redone_characters(self) -> List<Char> {
  var chars = List<Char>()
  for row in @state.history.after("plan", 0) {
    if row.value().action is not :redone(_, _) { continue }
    for part in row.value().change {
      if part is :insert(typed) { chars.extend(typed) }
    }
  }

  chars
}

// Delivers everything, and returns the text, which every copy has to hold.
fn Session.settle(edit self) -> Text {
  for who in 0..@peers.size {
    while not @peers[who].outgoing.is_empty() { @deliver(who) }
  }

  text = @server_text()
  for who in 0..@peers.size {
    @read_all(who)
    expect @peers[who].client.is_confirmed() and @peers[who].client.text == text
  }

  text
}

test "whatever crosses, and however it's resent, every copy ends with the same text" (seed: u32) {
  has_steps = each(false, true)
  var rng = random.new(seed), session = Session.new(["ann", "bob", "cy"])
  for _ in 0..100 {
    who = rng.below(3)
    session.is_continuing = has_steps and rng.below(2) == 0
    match rng.below(if has_steps { 24 } else { 20 }) {
      0..=3 => session.draw_edit(edit rng, who, inserts: rng.below(3), deletes: rng.below(5))
      4 | 5 | 20 => session.undo(who)
      21..=23 => session.redo(who)
      6..=12 => session.deliver(who)
      13..=18 => _ = session.read(who)
      else => _ = session.reconnect(who, rng.below(8), as_shifted: rng.below(2) == 0)
    }
  }

  _ = session.settle()
}

// What's saved for the writer with each of their edits, by its size when it's printed.
fn Session.row_size(self, who: Int) -> Int { "{@state.writer(@peers[who].seat).last_edit}".size }

// The same requests, in which each inserted character is repeated that many times.
fn stretched_row_size(seed: u32, times: Int) -> Int {
  var rng = random.new(seed), session = Session.new(["ann", "bob"])
  for _ in 0..12 {
    who = rng.below(2)
    size = session.copy_of(who).size / times
    at = rng.below(size + 1)
    match rng.below(5) {
      0 => session.undo(who)
      1 => session.redo(who)
      2 => session.make_edit(who, List.filled(at * times, Atom.delete))
      else => session.insert(who, at * times, "a".repeat(times))
    }

    session.deliver(who)
  }

  session.row_size(0) + session.row_size(1)
}

// A larger count has more digits.
test "what's saved with a keystroke doesn't grow with the length of what its writer missed" (
  seed: u32,
) {
  expect stretched_row_size(seed, 400) <= 2 * stretched_row_size(seed, 1)
}

// ## Runs of typing

// Every order in which writers' requests can arrive, given how many each one has.
fn orders_of(counts: [Int]) -> List<List<Int>> {
  if counts.sum() == 0 { return [[]] }
  var orders = List<List<Int>>()
  for who, count in counts {
    if count == 0 { continue }
    var fewer = copy counts
    fewer[who] -= 1
    for order in orders_of(fewer) { orders.push(order + [who]) }
  }

  orders
}

test "three runs at one place stay whole in every order of arrival" {
  set_time_limit(120s)
  runs: List<Text> = ["abc", "XYZ", "123"]
  var start = Session.new(["ann", "bob", "cy"])
  start.insert(0, 0, "[]")
  _ = start.settle()
  for who, run in runs {
    for i in 0..3 { start.insert(who, 1 + i, run[i..i + 1]) }
  }

  for order in orders_of([3, 3, 3]) {
    var session = copy start
    for who in order { session.deliver(who) }
    text = session.settle()
    expect text.size == 11 and text.starts_with("[") and text.ends_with("]")
    expect runs.all(run => text.contains(run))
  }
}

// One key of a run, the key before it, and the writer's copy when they pressed it.
data Keystroke { who: Int, seq: Int, char: Char, after: Char?, seen: List<Char> }

test "only someone who has seen a key of a run can come between it and the next" (seed: u32) {
  (is_deleting, has_steps) = each((false, false), (true, false), (true, true))
  var rng = random.new(seed), session = Session.new(["bob", "ann", "dee", "cy"])
  var keystrokes = List<Keystroke>(), last_keys = Map<Int, Char>(), deleted = Set<Char>()
  for _ in 0..80 {
    who = rng.below(4)
    session.is_continuing = has_steps and rng.below(2) == 0
    match rng.below(if has_steps { 26 } else if is_deleting { 24 } else { 20 }) {
      0..=7 => {
        (seen, char) = (session.copy_of(who), session.new_char())
        previous = if rng.below(4) == 0 { none } else { last_keys.get(who) }
        run_end = seen.find_where(it => it == previous).map(index => index + 1)
        session.insert(who, run_end else rng.below(seen.size + 1), "{char}")
        seq = session.peers[who].client.last_seq
        after: Char? = if run_end is none { none } else { previous }
        keystrokes.push(Keystroke { who, seq, char, after, seen })
        last_keys[who] = char
      }
      8..=13 => session.deliver(who)
      14..=18 => _ = session.read(who)
      19 => {
        as_shifted = rng.below(4) > 0
        applied = session.reconnect(who, rng.below(20), as_shifted)

        // The server can't tell a key that was shifted past a deletion from one typed after it.
        if as_shifted and is_deleting {
          for edit key in keystrokes {
            if key.who == who and key.seq > applied { key.seen += session.copy_of(who) }
          }
        }
      }
      20 | 24 => session.undo(who)
      25 => session.redo(who)
      else => {
        before = session.copy_of(who)
        session.draw_edit(edit rng, who, inserts: 0, deletes: 2)
        after = session.copy_of(who)
        deleted.extend(before.filter(char => not after.has(char)))
      }
    }
  }

  text = session.settle().char_list()
  deleted.extend(session.redone_characters())
  for key in keystrokes {
    previous = key.after else continue
    if deleted.has(previous) { continue }
    (some(from), some(to)) = (text.find(previous), text.find(key.char)) else continue
    expect from < to
    between = text[from + 1..to]
    expect keystrokes.all(other => not between.has(other.char) or other.seen.has(previous))
  }
}

// ## Undoing a deletion

// The characters that both texts have, in the first one's order.
fn in_common(text: [Char], other: [Char]) -> Text {
  Text.from_chars(text.filter(char => other.has(char)))
}

fn expect_same_order(text: [Char], other: [Char]) {
  expect in_common(text, other) == in_common(other, text)
}

// Four writers, and a text that Dee wrote.
fn draw_session(edit rng: random.Rng) -> Session {
  var session = Session.new(["ann", "bob", "cy", "dee"])
  for _ in 0..6 { session.draw_edit(edit rng, dee, inserts: 3, deletes: 0) }
  _ = session.settle()
  session
}

// Ann and Cy undo all that they did. Then no two characters may have swapped places since any of
// these copies.
fn Session.expect_order_after_undoing(edit self, copies: [List<Char>]) {
  _ = @settle()
  for who in [ann, cy] {
    for _ in 0..@peers[who].client.last_seq { @undo(who) }
  }

  text = @settle().char_list()
  for seen in copies { expect_same_order(text, seen) }
}

// Bob edits the text, while Ann and Cy delete from it and Dee takes some of it back.
test "once deletions are undone, everything stands in the order that its typist saw" (seed: u32) {
  var rng = random.new(seed), copies = List<List<Char>>()
  var session = draw_session(edit rng)
  session.is_continuing = each(false, true)
  for _ in 0..30 {
    match rng.below(20) {
      0..=3 => session.draw_edit(edit rng, bob, inserts: 1, deletes: rng.below(2))
      4..=6 => session.draw_edit(edit rng, [ann, cy][rng.below(2)], inserts: 0, deletes: 4)
      7 => session.undo(dee)
      8..=16 => session.deliver(rng.below(4))
      else => _ = session.read(rng.below(4))
    }

    copies.push(session.copy_of(bob))
  }

  session.expect_order_after_undoing(copies)
}

// Bob types and hears nothing, while Ann and Cy delete and undo.
test "typing keeps its place, however many deletions and undos arrive before it" (seed: u32) {
  var rng = random.new(seed)
  var session = draw_session(edit rng)
  session.is_continuing = each(false, true)
  for _ in 0..4 { session.draw_edit(edit rng, bob, inserts: 1, deletes: 0) }
  seen = session.copy_of(bob)
  for _ in 0..40 {
    who = [ann, cy][rng.below(2)]
    match rng.below(20) {
      0..=3 => session.draw_edit(edit rng, who, inserts: 0, deletes: 1 + rng.below(4))
      4..=6 => session.undo(who)
      7..=13 => session.deliver(who)
      14..=18 => _ = session.read(who)
      else => session.deliver(bob)
    }
  }

  session.expect_order_after_undoing([seen])
}

// ## Steps and redos

// Draws an edit that may continue a step, an undo or a redo.
fn Session.draw_request(edit self, edit rng: random.Rng, who: Int) {
  @is_continuing = rng.below(2) == 0
  match rng.below(10) {
    0..=3 => @draw_edit(edit rng, who, inserts: rng.below(3), deletes: rng.below(5))
    4..=6 => @undo(who)
    else => @redo(who)
  }
}

// Delivers a request, which the ledger counts as that person's. They have to agree on the text.
fn Session.deliver_as(edit self, who: Int, person: Int, edit ledger: Ledger) {
  request = protocol.parse(@peers[who].outgoing.first() else return)
  before = @server_text()
  @deliver(who)
  after = @server_text()
  match request {
    :make_edit(sent) => ledger.make_edit(person, sent.continues, before, after)
    :undo(_) => ledger.undo(person)
    else => ledger.redo(person)
  }

  expect after.char_list().sorted() == ledger.characters()
}

test "whatever crosses, the text has just the characters that the steps leave, in one order" (
  seed: u32,
) {
  var rng = random.new(seed), session = Session.new(["ann", "bob", "cy"])
  var ledger = Ledger.new(), texts = List<List<Char>>()
  for _ in 0..120 {
    who = rng.below(3)
    for _ in 0..rng.below(6) { _ = session.read(who) }
    if rng.below(2) == 0 { session.draw_request(edit rng, who) }
    if session.peers[who].outgoing.is_empty() or rng.below(3) == 0 { continue }

    session.deliver_as(who, who, edit ledger)
    after = session.server_text()
    for earlier in texts { expect_same_order(after.char_list(), earlier) }
    texts.push(after.char_list())
  }

  _ = session.settle()
}

test "once an edit discards a writer's redos, nothing is kept for them, and others' stay" {
  var session = Session.new(["ann", "bob"])
  session.insert(bob, 0, "abc")
  session.insert(bob, 3, "d")
  session.undo(bob)
  for _ in 0..20 {
    _ = session.settle()
    session.make_edit(ann, List.filled(3, Atom.delete))
    session.insert(ann, 0, "xyz")
    for _ in 0..2 { session.undo(ann) }
  }

  session.insert(ann, 0, "")
  expect session.settle() == "abc"
  all = pages.cells_of(session.state.history.latest_sheet("plan").pages)
  expect all.size == 4 and all[..3].all(cell => cell.past is none)
  session.redo(bob)
  expect session.settle() == "abcd"
}

// Ann and Cy each see all that's been done before they act. Bob stops reading at some point.
test "typing keeps its place, however many steps, undos and redos arrive before and after it" (
  seed: u32,
) {
  var rng = random.new(seed)
  var session = draw_session(edit rng)
  session.is_continuing = true
  for _ in 0..2 { session.draw_edit(edit rng, ann, inserts: 2, deletes: 0) }
  var seen = List<Char>()
  for turn in 0..40 {
    if turn == 10 {
      _ = session.settle()
      for _ in 0..3 { session.draw_edit(edit rng, bob, inserts: 2, deletes: 0) }
      seen = session.copy_of(bob)
    }

    who = [ann, cy][rng.below(2)]
    while not session.peers[who].outgoing.is_empty() { session.deliver(who) }
    session.read_all(who)
    session.draw_request(edit rng, who)
    session.deliver(who)
    if rng.below(8) == 0 { session.deliver(bob) }
    expect_same_order(session.server_text().char_list(), seen)
  }

  session.expect_order_after_undoing([seen])
}

// ## Releasing a name

// The writer releases their name, and a new client takes it. Its copy is of the last revision that
// the old one had received, without any edits that weren't confirmed.
fn Session.hand_over(edit self, who: Int, key: Key) {
  (seat, since) = (@peers[who].seat, Revision(@peers[who].client.revision))
  @state.release(seat)
  (_, seq) = @state.join(seat, key, since)

  var client = Client.new(seat.writer, inherited_seq: seq)
  (news, _) = Feed.new(seat, 0).next(@state)
  for line in news.lines()[..since] { client.receive(line) }
  @peers[who] = Peer { client, seat, feed: Feed.new(seat, since) }
}

test "as names change hands, each holder's steps are their own, and all end with one text" (
  seed: u32,
) {
  has_steps = each(false, true)
  var rng = random.new(seed), session = Session.new(["ann", "bob", "cy"])
  var ledger = Ledger.new(), holders: List<Int> = [0, 1, 2]
  for turn in 0..120 {
    who = rng.below(3)
    for _ in 0..rng.below(3) { _ = session.read(who) }
    if session.peers[who].outgoing.is_empty() and rng.below(5) == 0 {
      session.hand_over(who, if rng.below(2) == 0 { usual_key } else { "{usual_key} {turn}" })
      holders[who] = 3 + turn
    }

    if rng.below(2) == 0 {
      if has_steps {
        session.draw_request(edit rng, who)
      } else if rng.below(2) == 0 {
        session.draw_edit(edit rng, who, inserts: rng.below(3), deletes: rng.below(5))
      } else {
        session.undo(who)
      }
    }

    if rng.below(3) > 0 { session.deliver_as(who, holders[who], edit ledger) }
  }

  _ = session.settle()
}

test "a connection that has been replaced can't release its name, and nor can one that has left" {
  var session = Session.new(["ann", "bob"])
  (first, second) = (session.peers[ann].seat, Seat { document: "plan", writer: "ann", id: [1] })
  _ = session.state.join(second, usual_key, none)
  expect session.state.release(first) fails Refusal.replaced
  session.state.leave(second)
  expect session.state.release(second) fails Refusal.replaced
  expect session.state.join(second, "not the right key", none) fails Refusal.wrong_key
}

// ## Selections

// Where that writer has Ann's selection, once they've read all that there is.
fn Session.anns_selection(edit self, who: Int) -> (Int, Int)? {
  @read_all(who)
  @peers[who].client.others.get("ann")
}

test "a cursor stays in front of unseen typing at its place, and moves with an unseen undo" {
  var session = Session.new(["ann", "bob"])
  session.insert(bob, 0, "abcd")
  session.insert(bob, 0, "--")
  _ = session.settle()
  session.undo(bob)
  session.insert(bob, 4, "XY")
  for _ in 0..2 { session.deliver(bob) }
  session.select(ann, 4, 4)
  expect session.settle() == "abXYcd"

  newcomer = session.join("eve")
  expect session.anns_selection(newcomer) == (2, 2)
}

test "a selection stays with its text whatever crosses it, and everyone has it in one place" (
  seed: u32,
) {
  var rng = random.new(seed)
  var session = draw_session(edit rng)
  watcher = session.join("eve")
  var deleted = Set<Char>(), seen = List<Char>(), anchor = 0, head = 0
  has_steps = each(false, true)
  for turn in 0..60 {
    if turn % 20 == 10 {
      seen = session.copy_of(ann)
      (anchor, head) = (rng.below(seen.size + 1), rng.below(seen.size + 1))
      session.select(ann, anchor, head)
    }

    who = rng.below(4)
    session.is_continuing = has_steps and rng.below(2) == 0
    match rng.below(if has_steps { 22 } else { 20 }) {
      0..=4 => {
        before = session.copy_of(who)
        session.draw_edit(edit rng, who, inserts: rng.below(3), deletes: rng.below(2))
        after = session.copy_of(who)
        deleted.extend(before.filter(char => not after.has(char)))
      }
      5 | 6 => session.undo(who)
      20 | 21 => session.redo(who)
      7..=12 => session.deliver(who)
      13..=17 => _ = session.read(who)
      else => session.read_all(watcher)
    }
  }

  text = session.settle().char_list()
  newcomer = session.join("flo")
  ends = session.anns_selection(newcomer) else panic("Ann has a selection")
  expect session.anns_selection(watcher) == ends
  expect max(ends.0, ends.1) <= text.size
  deleted.extend(session.redone_characters())
  for was, char in seen {
    if deleted.has(char) { continue }
    now = text.find(char) else continue
    expect (now < ends.0) == (was < anchor) and (now < ends.1) == (was < head)
  }
}
