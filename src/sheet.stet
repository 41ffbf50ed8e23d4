// A document's text at one revision.
import ./cells { Cell }
import ./changes { Change, Part }
import ./pages { PageSize, Pages, cells_of, length_of, paginate }
import ./terms { Refusal, Revision }

const max_length = 1_000_000

// Beyond this many deleted characters, the oldest are forgotten until `max_length` are left. So
// even deleting the longest text can be undone.
const max_hidden = 1_500_000

pub data Heading {
  revision: Revision = 0,
  forgotten_through: Revision = 0,  // What was deleted up to this revision is gone.
}

pub type Sheet { pub readonly heading: Heading, pub readonly pages: Pages, page_size: PageSize }

pub fn Sheet.new(
  heading: Heading = Heading {},
  take pages: Pages = [],
  page_size: PageSize = 1_024,
) -> Sheet {
  Sheet { heading, pages, page_size }
}

pub fn Sheet.revision(self) -> Revision { @heading.revision }

// In characters.
pub fn Sheet.length(self) -> Size { length_of(@pages) }

pub fn Sheet.text(self) -> Text {
  var text = ""
  for page in @pages {
    for cell in page.cells {
      if cell.is_shown() { text.push_char(cell.char) }
    }
  }

  text
}

fn Sheet.next_revision(self) -> Revision {
  Revision.of(Int(@revision()) + 1) else fail Refusal.full
}

// Returns the next revision, in which `rewritten` takes the place of the pages from `from` to `to`.
fn Sheet.spliced(self, from: Size, to: Size, rewritten: [Cell]) -> Sheet {
  revision = @next_revision()
  var all = copy @pages[..from]
  all.append(paginate(rewritten, revision, @page_size))
  all.extend(@pages[to..])
  if length_of(all) > max_length { fail Refusal.too_long }
  Sheet { heading: Heading { ..@heading, revision }, pages: all, page_size: @page_size }
}

// ## Editing

// Returns the next revision, which has this change.
pub fn Sheet.edited(self, change: [Part]) -> Sheet {
  if changes.reach(change) > @length() { fail Refusal.out_of_range }

  // A last part that keeps has no effect, and would make every page up to its end be rewritten.
  var next =
    @rewritten_by(if change.last() is some(:keep(_)) { change[..change.size - 1] } else { change })
  hidden = next.pages.sum(page => page.cells.size - page.length)
  if hidden > max_hidden { next.forget_deletions(max_length) }
  next
}

fn Sheet.rewritten_by(self, change: [Part]) -> Sheet {
  var from = 0, local = copy change
  if change.first() is some(:keep(count)) {
    from = pages.span(@pages, count) - 1
    local[0] = :keep(count - length_of(@pages[..from]))
  }

  to = from + pages.span(@pages[from..], changes.reach(local))
  @spliced(from, to, cells.edited(cells_of(@pages[from..to]), local, @next_revision()))
}

// ## Undoing

pub fn Sheet.can_undo(self, revision: Revision) -> Bool { revision > @heading.forgotten_through }

// Returns the next revision, in which the edit `undone` is taken back, and the change that gets
// there.
pub fn Sheet.without(self, undone: Revision) -> (Sheet, Change) {
  require @can_undo(undone)

  last = @pages.find_last_where(page => page.was_touched_in(undone))
  to = if last is some(index) { index + 1 } else { 0 }
  from = @pages[..to].find_where(page => page.was_touched_in(undone)) else to
  (rewritten, change) = cells.without(cells_of(@pages[from..to]), undone, length_of(@pages[..from]))
  (@spliced(from, to, rewritten), change)
}

// Forgets whole deletions, oldest first, until at most `kept` characters are hidden.
fn Sheet.forget_deletions(edit self, kept: Size) {
  all = cells_of(@pages)
  var deletions = all.filter_map(cell => cell.deleted_in)
  deletions.sort_by_int(revision => -Int(revision))
  last = deletions.get(kept) else return
  left = all.filter(cell => not (cell.deleted_in is some(revision) and revision <= last))
  @pages = paginate(left, @revision(), @page_size)
  @heading.forgotten_through = last
}
