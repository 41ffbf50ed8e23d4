// What goes over the wire: one JSON object on each line, whose "type" says what it is.
part proofs/protocol

import json { Json }
import ./changes { Change, Part, atoms_of }
import ./devices { FromDevice }
import ./terms { Key, Name, Refusal, Revision, Seq }
import ./proofs/atoms { Atom, repeated }

// A part of a change as it's written, such as {"keep":3} or {"insert":"abc"}.
pub type WirePart = keep(WireCount) | insert(WireText) | delete(WireCount)
pub type WireCount = Int where 1 <= it <= u32.max_value()
pub type WireText = Text where it.size >= 1
pub WirePart is Json

pub type Request =
  | join(Join)
  | make_edit(Edit)
  | undo(Numbered)
  | redo(Numbered)
  | select(Select)
  | release

pub data Join {
  document: Name,
  writer: Name,
  key: Key,
  since: Revision? = none,
  device: FromDevice? = none,
}

pub data Edit { seq: Seq, revision: Revision, change: List<WirePart>, continues: Bool = false }

pub data Numbered { seq: Seq }

pub data Select { revision: Revision, anchor: u32, head: u32 }

pub Request is Json {
  tag = :member("type")
  make_edit as "edit"
}

pub type Message =
  | joined(Welcome)
  | edited(Revised)
  | undone(Revised)
  | redone(Revised)
  | duplicate(Duplicate)
  | present(Presence)
  | left(Departure)
  | released
  | error(Problem)

pub data Welcome { revision: Revision, seq: Int, text: Text? }

pub data Revised {
  revision: Revision,
  writer: Name,
  seq: Seq,
  change: List<WirePart>,
  restores: List<(Revision, Int, Int)>?,  // Each is an Origin, as short as JSON allows.
  mine: Bool? = none,  // It's true if the device that's being told made it, and otherwise left out.
}

pub data Duplicate { seq: Seq }
pub data Presence { writer: Name, anchor: Int?, head: Int? }
pub data Departure { writer: Name }
pub data Problem { reason: Refusal }
pub Message is Json { tag = :member("type") }

pub fn parse(line: [u8]) -> Request {
  json.decode_strict<Request>(line) catch _ { fail Refusal.bad_request }
}

pub fn Message.line(self) -> Text { "{json.encode(self)}\n" }

// What a written change means, a character at a time.
pub spec fn meaning(parts: [WirePart]) -> [Atom] {
  parts.flat_map(part => match part {
    :keep(count) => repeated(:keep, count)
    :insert(text) => text.chars.remaining().map(char => Atom.insert(char))
    :delete(count) => repeated(:delete, count)
  })
}

pub fn from_wire(parts: [WirePart]) -> Change {
  claim atoms_of(result) == meaning(parts)

  var change = Change()
  for part in parts {
    changes.add(edit change, match part {
      :keep(count) => :keep(count)
      :insert(text) => :insert(text.char_list())
      :delete(count) => :delete(count)
    })
  }

  change
}

pub fn to_wire(change: [Part]) -> List<WirePart> {
  claim meaning(result) == atoms_of(change)

  change.map(part => wire_part(part))
}

fn wire_part(part: Part) -> WirePart {
  claim meaning([result]) == part.atoms()

  match part {
    :keep(count) => :keep(count)
    :insert(typed) => {
      text = Text.from_chars(typed)
      proof same_characters(text, typed)
      :insert(text)
    }
    :delete(count) => :delete(count)

    // What's sent is from the history, never from the blanked copies that are kept for a writer.
    // An edit is saved there once it has been applied, and an undo or a redo is made from cells.
    :blank(_) => panic("a blank got out of a writer's missed revisions, and into the history")
  }
}
