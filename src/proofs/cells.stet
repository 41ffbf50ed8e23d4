// Why an edit does to the cells just what its change says, and can be taken straight back.
part of cells

// What a part leaves of the characters that it reads.
spec fn output_of(part: Part, text: [Letter], mark: Revision) -> [Letter] {
  match part {
    :insert(typed) => typed.map(char => Letter { char, mark })
    :keep(count) => text[..min(count, text.size)]
    :delete(_) | :blank(_) => []
  }
}

proof fn apply_first_part(part: Part, later_atoms: [Atom], text: [Letter], mark: Revision) {
  require reach(part.atoms()) <= text.size

  claim part is :blank(_)
    or traced(part.atoms() + later_atoms, text, mark)
      == output_of(part, text, mark) + traced(later_atoms, text[reach(part.atoms())..], mark)

  match part {
    :insert(typed) => letters.trace_inserts(typed, later_atoms, text, mark)
    :keep(count) => letters.trace_keeps(count, later_atoms, text, mark)
    :delete(count) => letters.trace_deletes(count, later_atoms, text, mark)
    :blank(_) => {}
  }
}

proof fn edit_keeps_dates(cells: [Cell], revision: Revision) {
  claim if all_before(cells, revision) {
    is_just_edited(cells, revision)
      and is_just_edited(cells.map(cell => cell.hidden_by(revision)), revision)
  }

  if all_before(cells, revision) {
    prove every cell in cells { cell.hidden_by(revision).is_as_of(revision) }
  }
}

pub proof fn undo_passes_by(cells: [Cell], revision: Revision) {
  claim if all_before(cells, revision) { before_edit(cells, revision) == cells }

  if cells.size > 0 { undo_passes_by(cells[1..], revision) }
}

pub proof fn undo_removes(cells: [Cell], revision: Revision) {
  claim if every cell in cells { cell.typed_in == revision } { before_edit(cells, revision) == [] }

  if cells.size > 0 { undo_removes(cells[1..], revision) }
}

proof fn undo_restores(cells: [Cell], revision: Revision) {
  claim if all_before(cells, revision) {
    before_edit(cells.map(cell => cell.hidden_by(revision)), revision) == cells
  }

  if cells.size > 0 { undo_restores(cells[1..], revision) }
}
