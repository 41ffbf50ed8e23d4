// What's on disk of each document: every revision's change, and the pages of its latest text.
import server/store
import ./changes { Change }
import ./pages { Page }
import ./sheet { Heading, Sheet }
import ./terms { Name, Revision, Seq }

// Each edit names the one that its writer would undo after it, so a writer's edits form a stack.
// An undo names the edit that it took back, unless there was none left.
pub type Action = edited(next_to_undo: Revision?) | undone(target: Revision?)

// `change` turns the revision before into this one.
pub data Entry { writer: Name, seq: Seq, action: Action, change: Change }

pub type History {
  entries: store.Table<(Name, Revision), Entry, store.OnDisk> = store.Table(),
  headings: store.Table<Name, Heading, store.OnDisk> = store.Table(),
  pages: store.Table<(Name, Int), Frozen<Page>, store.OnDisk> = store.Table(),
}

pub History is store.Tables

pub fn History.new() -> History { History {} }

// Records the entry that made `next` out of `previous`, and the pages that are new or have moved.
pub fn History.add(edit self, document: Name, take entry: Entry, previous: Sheet, next: Sheet) {
  @entries.insert((document, next.revision()), entry)
  @headings.put(document, next.heading)
  for index, page in next.pages {
    if previous.pages.get(index)?.stamp != page.stamp { @pages.put((document, index), page) }
  }

  for index in next.pages.size..previous.pages.size { @pages.remove((document, index)) }
}

// Returns the edit to undo after this one, which has to be that writer's own.
pub fn History.next_to_undo(self, document: Name, writer: Name, target: Revision) -> Revision? {
  entry = @entries.get((document, target)) else panic("entries are never removed")
  if entry.writer != writer { panic("a writer's stack has another writer's edit") }
  :edited(next) = entry.action else panic("a writer's stack has an undo")
  next
}

pub fn History.after(
  self,
  document: Name,
  revision: Revision,
) -> store.Iter<(Name, Revision), Entry, store.OnDisk> {
  @entries.all().under(document).after((document, revision))
}

pub fn History.latest_sheet(self, document: Name) -> Sheet {
  heading = @headings.get(document) else return Sheet.new()
  Sheet.new(heading, @pages.all().under(document).values())
}
