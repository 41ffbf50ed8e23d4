import ./testing/model { Stroke, change_for }

type Move = type_in(List<Stroke>) | undo

test "what's saved is always the latest sheet" (moves: List<Move>) {
  var history = History.new(), sheet = Sheet.new(page_size: 2), standing = List<Revision>()
  var undos = Set<Revision>()
  for move in moves {
    next = match move {
      :type_in(strokes) => {
        standing.push(sheet.revision() + 1)
        var edited = sheet.edited(change_for(strokes, sheet.length(), '一'))
        edited.discard(undos)
        edited
      }
      :undo => {
        undone = sheet.reversed(:undo(standing.pop() else continue)).0
        undos.add(undone.revision())
        undone
      }
    }

    history.add(
      "plan",
      Entry { writer: "ann", seq: 1, action: :undone(none), change: [] },
      sheet,
      next,
    )
    sheet = next
    saved = history.latest_sheet("plan")
    expect saved.heading == sheet.heading
    expect pages.cells_of(saved.pages) == pages.cells_of(sheet.pages)
  }
}
