// What's on disk of each document: every revision's change, and the pages of its latest text.
part proofs/history

import server/store
import ./changes { Change }
import ./origins { Origin }
import ./pages { Page, Pages }
import ./sheet { Heading, Sheet }
import ./terms { DeviceId, Name, Revision, Seq }

// A step's first edit, or its redo, names the step that its writer would undo after it, so their
// steps form a stack. An undo names the step that it took back, and a redo that step's undo, unless
// there was none.
pub type Action =
  | edited(next_to_undo: Revision?)
  | undone(target: Revision?)
  | redone(target: Revision?, next_to_undo: Revision?)
  | continued(step: Revision)

pub fn Action.is_edit(self) -> Bool { self is :edited(_) | :continued(_) }

pub data Entry {
  writer: Name,
  seq: Seq,
  action: Action,
  change: Change,                  // It turns the revision before into this one.
  next_to_redo: Revision? = none,  // For an undo, the one that would be redone after it.
  restores: List<Origin> = [],     // Where an undo's or a redo's inserts came from.
  device: DeviceId? = none,        // The one that sent it, if its join said.
}

// The edit whose deletion it restores, if it's an undo that doesn't say more.
pub fn Entry.undoes(self) -> Revision? {
  if @action is :undone(target) and @restores.is_empty() { target } else { none }
}

pub type History {
  entries: store.Table<(Name, Revision), Entry, store.OnDisk> = store.Table(),
  headings: store.Table<Name, Heading, store.OnDisk> = store.Table(),
  pages: store.Table<(Name, Int), Frozen<Page>, store.OnDisk> = store.Table(),
}

pub History is store.Tables

pub fn History.new() -> History { History {} }

pub spec fn History.entry(self, document: Name, revision: Revision) -> Entry? {
  @entries.row((document, revision))
}

pub spec fn History.latest(self, document: Name) -> Revision {
  @headings.row(document)?.revision else 0
}

spec fn History.heading(self, document: Name) -> Heading { @headings.row(document) else Heading {} }

// No revision is removed or changed.
pub spec fn History.keeps_all_of(self, before: History) -> Bool {
  every document: Name {
    every revision: Revision {
      before.entry(document, revision) is none
        or @entry(document, revision) == before.entry(document, revision)
    }
  }
}

pub spec fn History.has_no_gaps(self, document: Name) -> Bool {
  every revision: Revision {
    (@entry(document, revision) is not none) == (1 <= revision <= @latest(document))
  }
}

// Which of that writer's requests a revision is, if it's theirs.
pub spec fn History.seq_of(self, document: Name, writer: Name, revision: Revision) -> Int? {
  entry = @entry(document, revision) else return none
  if entry.writer == writer { entry.seq } else { none }
}

// The writer's revisions are their requests from 1 to `last_seq`, each once and in order.
pub spec fn History.has_each_once(self, document: Name, writer: Name, last_seq: Int) -> Bool {
  has_each = every seq in 1..=last_seq {
    any revision: Revision { @seq_of(document, writer, revision) == seq }
  }

  is_in_order = every revision: Revision {
    if @seq_of(document, writer, revision) is some(seq) {
      seq <= last_seq and every earlier: Revision {
        earlier >= revision or (@seq_of(document, writer, earlier) else 0) < seq
      }
    }
  }

  last_seq >= 0 and has_each and is_in_order
}

// Whether this is `before` with one more entry, which is the document's latest, and no other change
// to any entry.
pub spec fn History.adds_one(self, before: History, document: Name) -> Bool {
  before.entry(document, @latest(document)) is none
    and @entry(document, @latest(document)) is not none
    and every other: Name {
      (other == document or @latest(other) == before.latest(other)) and every revision: Revision {
        (other == document and revision == @latest(document))
          or @entry(other, revision) == before.entry(other, revision)
      }
    }
}

// Records the entry that made `next` out of `previous`, and the pages that are new or have moved.
pub fn History.add(edit self, document: Name, take entry: Entry, previous: Sheet, next: Sheet) {
  claim @adds_one(old self, document) and @latest(document) == next.revision()
  claim @entry(document, next.revision()) == old entry and @heading(document) == next.heading

  @entries.insert((document, next.revision()), entry)
  @headings.put(document, next.heading)
  for index, page in next.pages {
    if previous.pages.get(index)?.stamp != page.stamp { @pages.put((document, index), page) }
  }

  for index in next.pages.size..previous.pages.size { @pages.remove((document, index)) }
}

// Returns the step to undo after this one, which has to be that writer's own.
pub fn History.next_to_undo(
  self,
  document: Name,
  writer: Name,
  released_at: Revision,
  step: Revision,
) -> Revision? {
  claim @entry(document, step) is some(entry)
    and entry.writer == writer
    and step > released_at
    and entry.action is :edited(next) | :redone(some(_), next)
    and result == next

  match @own_entry(document, writer, released_at, step).action {
    :edited(next) | :redone(some(_), next) => next
    else => panic("a writer's undo stack has something other than a step")
  }
}

// Returns the undo to redo after this one, which has to be that writer's own.
pub fn History.next_to_redo(
  self,
  document: Name,
  writer: Name,
  released_at: Revision,
  undo: Revision,
) -> Revision? {
  claim @entry(document, undo) is some(entry)
    and entry.writer == writer
    and undo > released_at
    and entry.action is :undone(some(_))
    and result == entry.next_to_redo

  entry = @own_entry(document, writer, released_at, undo)
  if entry.action is not :undone(some(_)) { panic("a writer's redo stack has something else") }
  entry.next_to_redo
}

// Whether that revision is the writer's request with that number.
pub fn History.is_request(
  self,
  document: Name,
  writer: Name,
  revision: Revision,
  seq: Int,
) -> Bool {
  claim result == (@seq_of(document, writer, revision) == seq)

  @entries.get((document, revision)) is some(entry) and entry.writer == writer and entry.seq == seq
}

// A name's revisions up to `released_at` were made by someone else, who held it then.
fn History.own_entry(
  self,
  document: Name,
  writer: Name,
  released_at: Revision,
  revision: Revision,
) -> Entry {
  entry = @entries.get((document, revision)) else panic("entries are never removed")
  if entry.writer != writer or revision <= released_at {
    panic("a writer's stack has another writer's revision")
  }

  entry
}

pub fn History.after(
  self,
  document: Name,
  revision: Revision,
) -> store.Iter<(Name, Revision), Entry, store.OnDisk> {
  @entries.all().under(document).after((document, revision))
}

pub fn History.latest_sheet(self, document: Name) -> Sheet {
  claim result.revision() == @latest(document) and result.heading == @heading(document)

  heading = @headings.get(document) else return Sheet.new()
  var all = Pages()
  for row in @pages.all().under(document) { all.push(Frozen.of(row.value().sharing_pasts())) }
  Sheet.new(heading, all)
}
