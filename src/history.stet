// Every revision of every document, on disk. A keystroke saves only its own entry, and the whole
// text is saved now and then, so that opening a document doesn't replay all of its past.
import server/store
import ./changes { Change }
import ./sheet { Sheet }
import ./terms { Name, Revision, Seq }

const revisions_per_snapshot = 100

// `change` turns the revision before into this one.
pub data Entry { writer: Name, seq: Seq, change: Change }

pub type History {
  entries: store.Table<(Name, Revision), Entry, store.OnDisk> = store.Table(),
  snapshots: store.Table<Name, Frozen<Sheet>, store.OnDisk> = store.Table(),
}

pub History is store.Tables

pub fn History.new() -> History { History {} }

// Records the entry that made `sheet`.
pub fn History.add(edit self, document: Name, take entry: Entry, sheet: Frozen<Sheet>) {
  @entries.insert((document, sheet.revision), entry)
  if sheet.revision % revisions_per_snapshot == 0 { @snapshots.put(document, sheet) }
}

pub fn History.after(
  self,
  document: Name,
  revision: Revision,
) -> store.Iter<(Name, Revision), Entry, store.OnDisk> {
  @entries.all().under(document).after((document, revision))
}

pub fn History.latest_sheet(self, document: Name) -> Frozen<Sheet> {
  var sheet = @snapshots.get(document) else Frozen.of(Sheet.new())
  for row in @after(document, sheet.revision) {
    next = sheet.edited(row.value().change) catch _ { panic("a saved revision doesn't apply") }
    sheet = Frozen.of(next)
  }

  sheet
}
