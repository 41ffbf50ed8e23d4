// A text's cells are kept in pages, so that a keystroke copies and saves only the page that it's
// on.
part proofs/pages

import server/store
import ./cells { Cell, all_as_of, text_of }
import ./pasts
import ./reversing { Reversal }
import ./terms { Revision }

// A page never changes. An edit replaces it with one or more new ones, each with a new stamp.
pub data Stamp { revision: Revision, number: Size }

pub type Page {
  pub readonly stamp: Stamp,
  pub readonly cells: List<Cell>,
  pub readonly length: Size,
  pub readonly undone: Size = 0,  // How many cells are hidden by an undo, and by no deletion.
}
  claim @length == @cells.count(cell => cell.is_shown())

pub Page is store.Row

pub type Pages = List<Frozen<Page>>
pub type PageSize = Int where 1 <= it <= 1 << 20

pub spec fn joined(pages: [Frozen<Page>]) -> [Cell] { pages.flat_map(page => page.cells) }

// Whether a revision could have these pages: none is later, and no cell is later than its page. The
// searches that skip older pages rely on this.
pub fn are_as_of(pages: [Frozen<Page>], revision: Revision) -> Bool {
  pages.all(page => {
    page.stamp.revision <= revision and page.cells.all(cell => cell.is_as_of(page.stamp.revision))
  })
}

// No page from that revision has this number, or a higher one.
pub fn unused_number(pages: [Frozen<Page>], revision: Revision) -> Size {
  var unused = 0
  for page in pages {
    if page.stamp.revision == revision { unused = max(unused, page.stamp.number + 1) }
  }

  unused
}

// Shares cells evenly among as few pages as will hold them, so a split leaves room on both sides.
pub fn paginate(
  cells: [Cell],
  revision: Revision,
  page_size: PageSize,
  first_number: Size = 0,
) -> Pages {
  claim joined(result) == cells
  claim if all_as_of(cells, revision) { are_as_of(result, revision) }

  var pages = Pages(), at = 0
  while at < cells.size {
    left = cells.size - at
    end = at + left.ceil_div(left.ceil_div(page_size))
    stamp = Stamp { revision, number: first_number + pages.size }
    length = cells[at..end].count(cell => cell.is_shown())
    undone = cells[at..end].count(cell => not cell.is_shown() and cell.deleted_by() is none)
    pages.push(Frozen.of(Page { stamp, cells: copy cells[at..end], length, undone }))
    at = end
  }

  pages
}

// The same page, in less memory.
pub fn Page.sharing_pasts(self) -> Page {
  claim result == self

  Page { ..self, cells: pasts.sharing_pasts(@cells) }
}

pub fn cells_of(pages: [Frozen<Page>]) -> List<Cell> {
  claim result == joined(pages)

  var all = List<Cell>()
  all.reserve(pages.sum(page => page.cells.size))
  for page in pages { all.extend(page.cells) }
  all
}

pub fn length_of(pages: [Frozen<Page>]) -> Size {
  claim result == text_of(joined(pages)).size

  proof lengths_add_up(pages)
  pages.sum(page => page.length)
}

pub fn Page.is_touched_by(self, reversal: Reversal) -> Bool {
  claim if all_as_of(@cells, @stamp.revision) { result == not reversal.passes_by(@cells) }

  @stamp.revision >= reversal.target() and @cells.any(cell => reversal.touches(cell))
}

// Returns how many pages it takes to hold `count` cells, hidden or not.
pub fn holding(pages: [Frozen<Page>], count: Int) -> Size {
  claim result <= pages.size

  var held = 0
  for at, page in pages {
    if held >= count { return at }
    held += page.cells.size
  }

  pages.size
}

// Where a hidden cell is, and how it came to be hidden.
pub data Hidden {
  index: Int,          // Among all the cells.
  position: Int,       // In the text.
  revision: Revision,  // The one that took it out.
  number: Int,         // Among the characters that that took out, from 1.
}

// Visits, in order, the hidden cells that were taken out by the revision `oldest` or a later one.
pub fn each_hidden(pages: [Frozen<Page>], oldest: Revision, visit: fn(Cell, Hidden)) {
  var numbers = Map<Revision, Int>(), before = 0, position = 0
  for page in pages {
    if page.stamp.revision < oldest or page.length == page.cells.size {
      position += page.length
    } else {
      for at, cell in page.cells {
        if cell.is_shown() { position += 1 }
        if cell.deleted_in is some(revision) and revision >= oldest {
          number = max((numbers.get(revision) else 0) + 1, cell.number() else 1)
          numbers[revision] = number
          visit(cell, Hidden { index: before + at, position, revision, number })
        }
      }
    }

    before += page.cells.size
  }
}
