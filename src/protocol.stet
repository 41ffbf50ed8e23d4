// What goes over the wire: one JSON object on each line, whose "type" says what it is.
import json { Json }
import ./changes { Change, Part }
import ./terms { Key, Name, Refusal, Revision, Seq }

// A part of a change as it's written, such as {"keep":3} or {"insert":"abc"}.
pub type WirePart = keep(WireCount) | insert(WireText) | delete(WireCount)
pub type WireCount = Int where 1 <= it <= u32.max_value()
pub type WireText = Text where it.size >= 1
pub WirePart is Json

pub type Request = join(Join) | make_edit(Edit) | undo(Undo) | select(Select)
pub data Join { document: Name, writer: Name, key: Key, since: Revision? = none }
pub data Edit { seq: Seq, revision: Revision, change: List<WirePart> }

pub data Undo { seq: Seq }

pub data Select { revision: Revision, anchor: u32, head: u32 }

pub Request is Json {
  tag = :member("type")
  make_edit as "edit"
}

pub type Message =
  | joined(Welcome)
  | edited(Revised)
  | undone(Revised)
  | duplicate(Duplicate)
  | present(Presence)
  | left(Departure)
  | error(Problem)

pub data Welcome { revision: Revision, seq: Int, text: Text? }
pub data Revised { revision: Revision, writer: Name, seq: Seq, change: List<WirePart> }
pub data Duplicate { seq: Seq }
pub data Presence { writer: Name, anchor: Int?, head: Int? }
pub data Departure { writer: Name }
pub data Problem { reason: Refusal }
pub Message is Json { tag = :member("type") }

pub fn parse(line: [u8]) -> Request {
  json.decode_strict<Request>(line) catch _ { fail Refusal.bad_request }
}

pub fn Message.line(self) -> Text { "{json.encode(self)}\n" }

pub fn from_wire(parts: [WirePart]) -> Change {
  var change = Change()
  for part in parts {
    changes.add(edit change, match part {
      :keep(count) => :keep(count)
      :insert(text) => :insert(text.char_list())
      :delete(count) => :delete(count)
    })
  }

  change
}

pub fn to_wire(change: [Part]) -> List<WirePart> {
  change.map(part => match part {
    :keep(count) => WirePart.keep(count)
    :insert(typed) => WirePart.insert(Text.from_chars(typed))
    :delete(count) => WirePart.delete(count)
  })
}
