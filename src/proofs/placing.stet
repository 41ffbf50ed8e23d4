// Why `placed` keeps its claims, one cell at a time.
part of placing

proof fn depths_of_start(cells: [Cell], count: Int, revision: Revision) {
  require 0 <= count <= cells.size

  claim depths(cells[..count], revision).is_prefix_of(depths(cells, revision))

  if count < cells.size { depths_of_start(cells[..cells.size - 1], count, revision) }
}

// Adds the next typed cells to `out`, where none of them has any more to let past.
proof fn place_some(
  out: [Cell],
  typed: [Cell],
  revision: Revision,
  was: [Int],
  older: [Cell],
  destinations: Map<Int, Int>,
  skipped: Int,
) {
  spec (now, passed) = (depths(out, revision), older_than(out, revision).size)
  spec (done, ready) = (now.size, now.size + typed.size)

  require every cell in typed { cell.typed_in == revision }
  require ready <= was.size <= Int.max_value()
  require every number in 0..done {
    is_placed(number, was, now, older, destinations.get(number), skipped)
  }

  require every number in done..ready {
    was[number] <= passed and not goes_ahead(older, passed, destinations.get(number), skipped)
  }

  require done == ready or every index in max(was[done], now.last() else 0)..passed {
    goes_ahead(older, index, destinations.get(done), skipped)
  }

  spec next = depths(out + typed, revision)
  claim next == now + typed.map(_ => passed)
    and older_than(out + typed, revision) == older_than(out, revision)
  claim every number in 0..ready {
    is_placed(number, was, next, older, destinations.get(number), skipped)
  }
}

proof fn one_more_cell(cells: [Cell], at: Int, revision: Revision) {
  require 0 <= at < cells.size

  claim letters_of(cells[..at + 1]) == letters_of(cells[..at]) + letters_of([cells[at]])
  claim before_edit(cells[..at + 1], revision)
    == before_edit(cells[..at], revision) + before_edit([cells[at]], revision)
}

// Typed cells only stay behind a hidden one, so the text is the same, and so is what an undo gives.
proof fn pass_one(out: [Cell], ahead: [Cell], behind: [Cell], cell: Cell, revision: Revision) {
  require behind.size == 0 or not cell.is_shown()

  claim letters_of(out + ahead + [cell]) + letters_of(behind)
    == letters_of(out) + letters_of(ahead + behind) + letters_of([cell])
  claim if every it in ahead { it.typed_in == revision and it.is_shown() } {
    before_edit(out + ahead + [cell], revision)
      == before_edit(out, revision) + before_edit([cell], revision)
  }

  undo_removes(ahead, revision)
}
