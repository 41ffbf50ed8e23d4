// The names and numbers that the protocol and the stored data share.

// A document's or a writer's name.
pub type Name = Text where 1 <= it.size <= 200

// The secret that a writer chooses on taking a name in a document.
pub type Key = Text where 16 <= it.size <= 200

// What a client calls its copy of a document, to tell it from the same writer's others.
pub type DeviceId = Text where 1 <= it.size <= 200

// A device numbers its tries at joining, so that one it has given up on can be told from the next.
pub type Attempt = Int where it >= 1

// The most characters that a text may have.
pub const max_length = 1_000_000

// A document starts empty at revision 0, and each edit, undo or redo makes the next one.
pub type Revision = u32

// A writer numbers their edits, undos and redos in a document from 1, across their connections.
pub type Seq = Int where it >= 1

// Why a request was refused. The client is sent the case's name, and then disconnected.
pub type Refusal =
  | bad_request     // The line isn't a request, or isn't one that can come at this point.
  | wrong_key       // That name belongs to another key.
  | bad_seq         // The request skips a number.
  | bad_revision    // The writer can't have seen that revision last.
  | too_far_behind  // Shifting the request would take too long. Catch up, and resend it.
  | conflict        // The name has been used from another device. Catch up, and see what's left.
  | out_of_range    // The request reaches past the end of the text.
  | too_long        // The text would have too many characters.
  | replaced        // The writer has joined on another connection.
  | full            // The server has no room.
  | unavailable     // The server is stopping or its disk failed. The request may have been saved.
