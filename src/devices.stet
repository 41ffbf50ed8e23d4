// A name may be used from several devices, each with its own copy of the text. They share one
// numbering, so a `seq` doesn't say which of them made a request. Every refusal that a client asks
// for by naming its device is made here.
import ./terms { Attempt, DeviceId, Refusal, Revision, Seq }

// The device that a connection is from, and which of its tries at joining that is.
pub data FromDevice { id: DeviceId, attempt: Attempt }

// What a document remembers of one device that has used a name. It outlasts a release.
pub data Device {
  attempt: Int = 0,         // That of its latest join.
  last_seq: Int = 0,        // Its latest request that was applied.
  edited_in: Revision = 0,  // The revision that its latest edit became.
}

// A join that was held up may have requests behind it that its device has since sent in another
// form.
pub fn Device.after_join(self, attempt: Attempt) -> Device {
  if attempt <= @attempt { fail Refusal.replaced }
  Device { ..self, attempt }
}

pub fn Device.after_request(self, seq: Seq, revision: Revision, is_edit: Bool) -> Device {
  Device { ..self, last_seq: seq, edited_in: if is_edit { revision } else { @edited_in } }
}

// Refuses a used `seq` unless this device used it. A device resends in order, so any request that
// it has beyond its last is a different one from the one that was applied.
pub fn Device.check_resent(self, seq: Seq) {
  if seq > @last_seq { fail Refusal.conflict }
}

// Refuses a copy that isn't as the server takes it to be: with the name's last edit, and no later
// one that's unconfirmed. It is if that edit was this device's, or if the device has received both
// that and its own last.
pub fn Device.check_copy(self, last_edit: Revision, seen: Revision) {
  if last_edit != @edited_in and seen < max(last_edit, @edited_in) { fail Refusal.conflict }
}
