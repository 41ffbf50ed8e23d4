// Every revision of every document, on disk. A keystroke saves only its own entry, and the whole
// text is saved now and then, so that opening a document doesn't replay all of its past.
import server/store
import ./changes { Change }
import ./sheet { Sheet }
import ./terms { Name, Revision, Seq }

const revisions_per_snapshot = 100

// Each edit names the one that its writer would undo after it, so a writer's edits form a stack.
// An undo names the edit that it took back, unless there was none left.
pub type Action = edited(next_to_undo: Revision?) | undone(target: Revision?)

// `change` turns the revision before into this one.
pub data Entry { writer: Name, seq: Seq, action: Action, change: Change }

pub type History {
  entries: store.Table<(Name, Revision), Entry, store.OnDisk> = store.Table(),
  snapshots: store.Table<Name, Frozen<Sheet>, store.OnDisk> = store.Table(),
}

pub History is store.Tables

pub fn History.new() -> History { History {} }

// Records the entry that made `sheet`.
pub fn History.add(edit self, document: Name, take entry: Entry, sheet: Frozen<Sheet>) {
  @entries.insert((document, sheet.revision), entry)
  if sheet.revision % revisions_per_snapshot == 0 { @snapshots.put(document, sheet) }
}

// Returns the edit to undo after this one, which has to be that writer's own.
pub fn History.next_to_undo(self, document: Name, writer: Name, target: Revision) -> Revision? {
  entry = @entries.get((document, target)) else panic("entries are never removed")
  if entry.writer != writer { panic("a writer's stack has another writer's edit") }
  :edited(next) = entry.action else panic("a writer's stack has an undo")
  next
}

pub fn History.after(
  self,
  document: Name,
  revision: Revision,
) -> store.Iter<(Name, Revision), Entry, store.OnDisk> {
  @entries.all().under(document).after((document, revision))
}

pub fn History.latest_sheet(self, document: Name) -> Frozen<Sheet> {
  var sheet = @snapshots.get(document) else Frozen.of(Sheet.new())
  for row in @after(document, sheet.revision) {
    next = replay(sheet, row.value()) catch _ { panic("a saved revision doesn't apply") }
    sheet = Frozen.of(next)
  }

  sheet
}

fn replay(sheet: Sheet, entry: Entry) -> Sheet {
  match entry.action {
    :undone(some(target)) => sheet.without(target).0
    :undone(none) | :edited(_) => sheet.edited(entry.change)
  }
}
