// A client for the tests. It follows the protocol's description, and uses none of the server's
// code.
import json { Json }
import ./lines { continuing, edit_line, join_line, redo_line, select_line, undo_line }
import ./model { Atom }

type Request = make_edit(atoms: List<Atom>, continues: Bool) | undo | redo

// A request that hasn't been confirmed.
data Pending { seq: Int, request: Request, last_sent_as: Text = "", notes: List<Note> = [] }

// A note on an edit's inserted character number `typed`. `number` is that of the last
// character that `revision` deleted before it, which `is_adjacent` if it was just before.
data Note { typed: Int, revision: Int, number: Int, is_adjacent: Bool }

data Restoring is Json { restores: List<(Int, Int, Int)>? }

pub type Client {
  pub readonly name: Text,
  pub readonly device: Text? = none,
  pub readonly text: Text = "",
  pub readonly revision: Int = 0,
  pub readonly last_seq: Int = 0,
  pub readonly unsaved: List<Text> = [],  // The requests that it knows weren't saved.
  pub readonly has_copy: Bool = true,
  pub readonly selection: (Int, Int)? = none,          // In its own copy.
  pub readonly others: Map<Text, (Int, Int)> = Map(),  // Their selections, at its revision.
  is_selection_due: Bool = false,
  attempt: Int = 0,
  pending: List<Pending> = [],
  seq_at_join: Int = 0,
  revision_at_join: Int? = none,
  inherited_seq: Int,                      // Requests up to this one were an earlier holder's.
  standing: Map<Text, List<Int>> = Map(),  // The revisions of each writer's edits that stand.
}

pub fn Client.new(name: Str, inherited_seq: Int = 0) -> Client {
  Client { name, last_seq: inherited_seq, inherited_seq }
}

// One that names its device, and has to be sent the text.
pub fn Client.on_device(name: Str, device: Str) -> Client {
  Client { ..Client.new(name), device: Text(device), has_copy: false }
}

pub fn Client.is_confirmed(self) -> Bool { @pending.is_empty() }

// Whether it has received all that there was when it joined.
pub fn Client.is_caught_up(self) -> Bool { @revision_at_join is some(it) and @revision >= it }

// Starts afresh on a new connection, and returns the line to send first.
pub fn Client.join(edit self, key: Str) -> Text {
  @revision_at_join = none
  @attempt += 1
  @others.clear()
  @is_selection_due = @selection is not none
  since: Int? = if @has_copy { @revision } else { none }
  join_line(@name, key, since: since, device: @device.map(id => (id, @attempt)))
}

// Each of these three returns the line to send. An edit is applied at once.
pub fn Client.make_edit(edit self, take atoms: List<Atom>, continues: Bool = false) -> Text {
  @apply(atoms, is_own: true)
  @add(:make_edit(atoms, continues))
}

pub fn Client.undo(edit self) -> Text { @add(:undo) }

pub fn Client.redo(edit self) -> Text { @add(:redo) }

fn Client.add(edit self, take request: Request) -> Text {
  @last_seq += 1
  var pending = Pending { seq: @last_seq, request }
  line = pending.line_at(@revision)
  @pending.push(pending)
  line
}

pub fn Client.select(edit self, anchor: Int, head: Int) {
  @selection = (anchor, head)
  @is_selection_due = true
}

// The line that tells the server its selection, if it has to.
pub fn Client.selection_line(edit self) -> Text? {
  (anchor, head) = try @selection
  if not (@is_selection_due and @is_caught_up()) { return none }
  @is_selection_due = false
  select_line(@revision, anchor, head)
}

// The unconfirmed requests, either as they were last sent or as they've been shifted since. For the
// second, `joined` has to have been received.
pub fn Client.resend(edit self, as_shifted: Bool) -> List<Text> {
  var resent = List<Text>()
  (revision, applied) = (@revision, @seq_at_join)
  for edit pending in @pending {
    if as_shifted and pending.seq > applied { pending.notes.clear() }
    resent.push(if as_shifted { pending.line_at(revision) } else { pending.last_sent_as })
  }

  resent
}

fn Pending.line_at(edit self, revision: Int) -> Text {
  @last_sent_as = match @request {
    :make_edit(atoms, continues) => {
      line = edit_line(@seq, revision, atoms.map(atom => part_for(atom)).join(","))
      if continues { continuing(line) } else { line }
    }
    :undo => undo_line(@seq)
    :redo => redo_line(@seq)
  }

  @last_sent_as
}

fn part_for(atom: Atom) -> Text {
  match atom {
    :keep => `{"keep":1}`
    :delete => `{"delete":1}`
    :insert(char) => "\{\"insert\":\"{char}\"}"
  }
}

fn Client.take_welcome(edit self, message: json.Node) {
  @seq_at_join = message.at("seq").int()
  @revision_at_join = message.at("revision").int()
  if @device is not none { @last_seq = max(@last_seq, @seq_at_join) }
  @text = message.at("text").opt_text() else return
  @has_copy = true
  @revision = message.at("revision").int()
  @last_seq = @seq_at_join
  @standing.clear()
}

pub fn Client.receive(edit self, line: Str) {
  message = json.parse(line)
  kind = message.at("type").text()
  expect kind != "error"
  if kind == "joined" { @take_welcome(message.root()) }
  @follow_others(kind, message.root())
  if kind is not "edited" | "undone" | "redone" { return }

  expect message.at("revision").int() == @revision + 1
  @revision += 1
  (writer, revision) = (message.at("writer").text(), @revision)
  edit standing = @standing.get_or_insert(writer, [])
  if kind == "edited" { standing.push(revision) }
  taken_back = if kind == "undone" { standing.pop() } else { none }
  seq = message.at("seq").int()
  is_own = if @device is none {
    writer == @name and seq > @inherited_seq
  } else {
    message.at("mine").opt_bool() == true
  }

  if is_own {
    expect @pending.remove(0).seq == seq
    if kind == "edited" { return }
  } else if writer == @name and @pending.first()?.seq == seq {
    @unsaved += @pending.map(pending => pending.last_sent_as)
    @pending.clear()
    @has_copy = false
    @selection = none
    return
  }

  var incoming = read_atoms(message.at("change"))
  restores = message.root().decode<Restoring>().restores
  var numbers = List.filled_by(incoming.count(atom => atom is :delete), i => i + 1)
  for edit pending in @pending {
    :make_edit(atoms, continues) = pending.request else continue
    pending.notes += take_notes(atoms, incoming, revision, edit numbers)
    var waits = Map<Int, Int>()
    for note in pending.notes {
      if restores is some(triples) {
        if note.is_adjacent {
          waits[note.typed] = wait_by(triples, pending.notes, note.typed)
        }
      } else if kind == "edited" {
        if note.is_adjacent { waits[note.typed] = incoming.size }
      } else if note.revision == taken_back {
        waits[note.typed] = note.number
      }
    }

    (theirs, mine) = model.transform(incoming, atoms, waits)
    incoming = theirs
    pending.request = :make_edit(mine, continues)
    @is_selection_due = true
  }

  @apply(incoming, is_own: false)
}

fn Client.apply(edit self, atoms: [Atom], is_own: Bool) {
  @text = model.apply(atoms, @text)
  @selection = @selection.map(ends => model.move_ends(ends, atoms, is_own))
}

fn Client.follow_others(edit self, kind: Str, message: json.Node) {
  writer = message.at("writer").opt_text() else return
  if kind is "present" | "left" {
    @others.swap_remove(writer)
    anchor = message.at("anchor").opt_int() else return
    @others[writer] = (anchor, message.at("head").int())
  } else {
    atoms = read_atoms(message.at("change"))
    for owner, edit ends in @others {
      ends = model.move_ends(ends, atoms, is_own: owner == writer and kind == "edited")
    }
  }
}

// How many restored characters a displaced one waits for.
fn wait_by(triples: [(Int, Int, Int)], notes: [Note], typed: Int) -> Int {
  for index, (revision, first, count) in reverse triples {
    note = notes.first_where(it => it.typed == typed and it.revision == revision) else continue
    if note.number >= first {
      return triples[..index].sum(it => it.2) + min(note.number - first + 1, count)
    }
  }

  0
}

// `numbers` has one for each character that `incoming` deletes, and loses those that both delete.
fn take_notes(
  atoms: [Atom],
  incoming: [Atom],
  revision: Int,
  edit numbers: List<Int>,
) -> List<Note> {
  theirs = incoming.filter(atom => atom is not :insert(_))
  var notes = List<Note>(), shared = List<Int>(), at = 0, typed = 0, passed = 0
  for index, atom in atoms {
    if atom is :insert(_) {
      if passed > 0 and atoms[index - 1] is not :insert(_) {
        is_adjacent = theirs.get(at - 1) == :delete
        notes.push(Note { typed, revision, number: numbers[passed - 1], is_adjacent })
      }

      typed += 1
    } else {
      if theirs.get(at) == :delete {
        if atom is :delete { shared.push(numbers[passed]) }
        passed += 1
      }

      at += 1
    }
  }

  numbers.retain(number => not shared.has(number))
  notes
}

pub fn read_atoms(change: json.Node) -> List<Atom> {
  var atoms = List<Atom>()
  for part in change.items() {
    if part.at("keep").opt_int() is some(count) { atoms.grow_by(count, :keep) }
    if part.at("delete").opt_int() is some(count) { atoms.grow_by(count, :delete) }
    if part.at("insert").opt_text() is some(typed) {
      for char in typed.chars { atoms.push(:insert(char)) }
    }
  }

  atoms
}
