// What goes over the wire: one JSON object on each line, whose "type" says what it is.
import json { Json }
import ./terms { Key, Name, Refusal, Revision }

pub type Request = join(Join)
pub data Join { document: Name, writer: Name, key: Key }
pub Request is Json { tag = :member("type") }

pub type Message = joined(Welcome) | present(Presence) | left(Departure) | error(Problem)
pub data Welcome { revision: Revision, text: Text }
pub data Presence { writer: Name }
pub data Departure { writer: Name }
pub data Problem { reason: Refusal }
pub Message is Json { tag = :member("type") }

pub fn parse(line: [u8]) -> Request {
  json.decode_strict<Request>(line) catch _ { fail Refusal.bad_request }
}

pub fn Message.line(self) -> Text { "{json.encode(self)}\n" }
