// A name may be used from several devices, each with its own copy of the text. They share one
// numbering, so a `seq` doesn't say which of them made a request.
import ./terms { Revision, Seq }

// What a document remembers of one device that has used a name. It outlasts a release.
pub data Device {
  attempt: Int = 0,         // That of its latest join.
  last_seq: Int = 0,        // Its latest request that was applied.
  edited_in: Revision = 0,  // The revision that its latest edit became.
}

// A device resends in order, so any request that it has beyond its last is a different one from the
// one that was applied.
pub fn Device.has_made(self, seq: Seq) -> Bool { seq <= @last_seq }

// The server takes a copy to have the name's last edit, and no later one that's unconfirmed. That's
// so if the edit was this device's, or if the device has received both that and its own last.
pub fn Device.is_known(self, last_edit: Revision, seen: Revision) -> Bool {
  last_edit == @edited_in or seen >= max(last_edit, @edited_in)
}
