// Why what's known of each page holds for all their cells together.
part of pages

pub proof fn cells_are_as_of(pages: [Frozen<Page>], revision: Revision) {
  require are_as_of(pages, revision)

  claim all_as_of(joined(pages), revision)
}

proof fn lengths_add_up(pages: [Frozen<Page>]) {
  claim pages.sum(page => page.length) == text_of(joined(pages)).size

  if pages.size > 0 {
    lengths_add_up(pages[1..])
    prove joined(pages) == pages[0].cells + joined(pages[1..])
  }
}
