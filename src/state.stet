// The stored data, and what each request does to it. A request runs on a draft, which is dropped if
// the request is refused.
import sha256
import server/saved_state
import server/store
import ./terms { Key, Name, Refusal }

// What a document remembers of someone who has joined it.
data Writer { key_hash: [u8; 32] }

pub type State {
  // By document and writer.
  writers: store.Table<(Name, Name), Writer, store.OnDisk> = store.Table(),
}

pub State is store.Tables

pub State is saved_state.Stored {
  fn rules(_before: State, _after: State, edit _tx: saved_state.Tx) {}
}

pub const database = saved_state.Database<State>.new()

// The first to join a document under a name chooses that name's key.
pub fn State.join(edit self, document: Name, name: Name, key: Key) {
  key_hash = sha256.sha256(key)
  writer = @writers.get((document, name))
    else return @writers.insert((document, name), Writer { key_hash })
  if not sha256.constant_time_eq(writer.key_hash, key_hash) { fail Refusal.wrong_key }
}
