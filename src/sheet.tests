import random
import sim
import tasks
import ./merging { Unseen }
import ./pages { cells_of, paginate }
import ./testing/model { Stroke, change_for, typing }

// The first change makes revision 1.
fn sheet_after(edits: [Change], kept: Size = 1_000_000) -> Sheet {
  var sheet = Sheet.new(kept: kept)
  for change in edits { sheet = sheet.edited(change) }
  sheet
}

// Returns the text, which the reported change has to lead to as well.
fn reverse_step(edit sheet: Sheet, reversal: Reversal) -> Text {
  (next, change, _) = sheet.reversed(reversal)
  expect model.apply(model.atoms_of(change), sheet.text()) == next.text()
  sheet = next
  sheet.text()
}

fn undo(edit sheet: Sheet, step: Revision) -> Text { reverse_step(edit sheet, :undo(step)) }

fn redo(edit sheet: Sheet, undone: Revision) -> Text { reverse_step(edit sheet, :redo(undone)) }

test "a change counts characters, and skips those that were deleted" {
  sheet = sheet_after([[typing("é😀cd")], [:keep(1), :delete(2)], [:keep(2), typing("!")]])
  expect sheet.text() == "éd!" and sheet.length() == 3 and sheet.revision() == 3
}

test "a change can't reach past the end" {
  sheet = sheet_after([[typing("abc")], [:delete(1)]])
  expect sheet.edited([:keep(3)]) fails Refusal.out_of_range
  expect sheet.edited([:keep(1), :delete(2)]) fails Refusal.out_of_range
}

test "revision numbers never wrap around" {
  expect Sheet.new(Heading { revision: Revision.max_value() }).edited([]) fails Refusal.full
}

test "an undo leaves what was typed in the middle of its edit" {
  var sheet = sheet_after([[typing("one three")], [:keep(4), typing("two ")]])
  expect undo(edit sheet, 1) == "two "
}

test "restored text goes back around what was typed inside it, and is still its author's" {
  var sheet =
    sheet_after([[typing("ac")], [:keep(1), typing("b")], [:delete(1), :keep(1), :delete(1)]])
  expect undo(edit sheet, 3) == "abc"
  expect undo(edit sheet, 1) == "b"
}

test "an undo doesn't bring back text that its author has taken back" {
  var sheet = sheet_after([[typing("abc")], [:keep(1), :delete(1)]])
  expect undo(edit sheet, 1) == ""
  expect undo(edit sheet, 2) == ""
}

test "an undo doesn't bring back what another edit deleted inside its passage" {
  var sheet = sheet_after([[typing("abc")], [:keep(1), :delete(1)], [:delete(2)]])
  expect undo(edit sheet, 3) == "ac"
  expect undo(edit sheet, 2) == "abc"
}

test "a redo leaves out what another step has deleted, until that's undone too" {
  var sheet = sheet_after([[typing("abc")], [:keep(1), :delete(1)]])
  expect undo(edit sheet, 1) == ""
  expect redo(edit sheet, 3) == "ac"
  expect undo(edit sheet, 2) == "abc"
}

test "a character that two steps have deleted is only back once both are undone" {
  var sheet = sheet_after([[typing("abc")], [:keep(1), :delete(1)]])
  expect undo(edit sheet, 2) == "abc"
  sheet = sheet.edited([:keep(1), :delete(1)])
  expect redo(edit sheet, 3) == "ac"
  (first, second) = each((4, 5), (5, 4))
  expect undo(edit sheet, Revision(first)) == "ac"
  expect undo(edit sheet, Revision(second)) == "abc"
}

test "a character keeps its number when those that went before it are back" {
  var sheet = Sheet.new(page_size: each(1, 3, 1_024))
  sheet = sheet.edited([typing("ab")]).edited([:keep(2), typing("cde")]).edited([:delete(5)])
  expect undo(edit sheet, 2) == "" and undo(edit sheet, 3) == "ab"
  expect sheet.reversed(:redo(4)).2 == [Origin { revision: 3, first: 3, count: 3 }]
}

test "edits give the model's text, and undoing and redoing them in turn gives each text again" (
  edits: List<List<Stroke>>,
) {
  var sheet = Sheet.new(page_size: each(1, 3, 1_024)), texts = List<Text>()
  for index, strokes in edits {
    texts.push(sheet.text())
    change = change_for(strokes, sheet.length(), '一')
    sheet = sheet.edited(change)
    expect sheet.text() == model.apply(model.atoms_of(change), texts[index])
  }

  last = sheet.text()
  for index, text in reverse texts { expect undo(edit sheet, Revision(index + 1)) == text }
  for index, text in texts {
    expect sheet.text() == text
    _ = redo(edit sheet, Revision(2 * texts.size - index))
  }

  expect sheet.text() == last
}

test "undoing a deletion leaves just the typing that crossed it, wherever the pages break" (
  deleting: List<Stroke>,
  inserting: List<Stroke>,
) {
  text = "abcdefghijklmnop"
  deletion = change_for(deleting.filter(it => it is not :insert(_)), text.size, '一')
  insertion = change_for(inserting.filter(it => it is not :delete(_)), text.size, '가')
  (shifted, _, notes) = merging.merge(insertion, [Unseen { revision: 2, change: deletion }])
  var sheet = Sheet.new(page_size: each(1, 3, 1_024))
  sheet = sheet.edited([typing(text)]).edited(deletion).edited(shifted, notes)
  expect undo(edit sheet, 2) == model.apply(model.atoms_of(insertion), text)
}

// Earlier versions dropped a deleted cell when its typing was undone.
test "typing still finds a place in a deletion that was saved with too few cells" {
  deletion = Unseen { revision: 2, change: [:keep(1), :delete(4)] }
  (shifted, _, notes) = merging.merge([:keep(4), typing("X")], [deletion])
  var sheet = sheet_after([[typing("abcf")], [:keep(1), :delete(2)]]).edited(shifted, notes)
  expect undo(edit sheet, 2) == "abcXf"
}

test "a deletion from before there was a redo can be undone and redone, without its withdrawn text" {
  saved = [
    Cell { char: 'a', typed_in: 1, deleted_in: 3 },
    Cell { char: 'b', typed_in: 0, deleted_in: 3 },
    Cell { char: 'c', typed_in: 1 },
  ]
  var sheet = Sheet.new(Heading { revision: 4 }, paginate(saved, 4, 1_024))
  expect undo(edit sheet, 3) == "ac"
  expect redo(edit sheet, 5) == "c"
}

test "neither an edit nor an undo can make the text too long" {
  full = typing("a".repeat(1_000_000))
  sheet = sheet_after([[full], [:delete(1)], [typing("b")]])
  expect sheet.edited([typing("c")]) fails Refusal.too_long
  expect sheet.reversed(:undo(2)) fails Refusal.too_long
  expect sheet.edited([:delete(1_000_000), full]).length() == 1_000_000
}

test "deletions are forgotten whole and oldest first, and then can't be undone" {
  var sheet = sheet_after([[typing("abcdefg")], [:delete(2)], [:delete(2)], [:delete(2)]], kept: 3)
  expect sheet.text() == "g" and cells_of(sheet.pages).size == 3
  expect not sheet.can_undo(3) and sheet.can_undo(4)
  expect undo(edit sheet, 4) == "efg"
}

test "a step that has had any of its deletions forgotten can't be undone" {
  var sheet = sheet_after([[typing("abcdefgh")], [:delete(1)], [:delete(2)]], kept: 3)
  sheet = sheet.edited([:delete(2)], continued: 2)
  expect not sheet.can_undo(2) and undo(edit sheet, 3) == "bcfgh"
}

test "what a forgotten step goes on to delete is dropped too" {
  var sheet = sheet_after([[typing("a".repeat(20))]], kept: 4)
  for _ in 0..18 {
    sheet = sheet.edited([:delete(1)], continued: 1)
    expect cells_of(sheet.pages).size <= sheet.length() + 6
  }
}

test "a step can be redone and undone again, even if older ones are forgotten meanwhile" {
  var sheet = sheet_after([[typing("abcdef")], [typing("X"), :delete(1)]], kept: 4)
  sheet = sheet.edited([:keep(1), :delete(5)])
  _ = undo(edit sheet, 2)
  undone = sheet.revision()
  sheet = sheet.edited([typing("!!")]).edited([:delete(2)])
  expect not sheet.can_undo(2) and redo(edit sheet, undone) == "X"
  expect undo(edit sheet, sheet.revision()) == "a"
}

test "an undo can be redone until it and later revisions have removed more than is kept" {
  (before, after) = (each(0..=6), each(0..=10))
  var sheet = sheet_after([[typing("-".repeat(20))], [typing("ab")]], kept: 6)
  for _ in 0..before { sheet = sheet.edited([:keep(2), :delete(1)]) }
  _ = undo(edit sheet, 2)
  undone = sheet.revision()
  for _ in 0..after { sheet = sheet.edited([:delete(1)]) }
  expect sheet.can_redo(undone) or 2 + after > 6
  if sheet.can_redo(undone) { expect redo(edit sheet, undone).starts_with("ab") }
}

test "undoing again and again takes bounded room, and the last time can be redone" {
  change: Change = each([typing("1234")], [:delete(4)], [:delete(4), typing("1234")])
  var sheet = sheet_after([[typing("abcd")]], kept: 4)
  for _ in 0..20 {
    sheet = sheet.edited(change)
    expect undo(edit sheet, sheet.revision()) == "abcd"
    all = cells_of(sheet.pages)
    expect all.size <= 12 and all.all(cell => (cell.past?.deletions.size else 0) <= 2)
  }

  expect not sheet.can_redo(3)
  expect redo(edit sheet, sheet.revision()) == model.apply(model.atoms_of(change), "abcd")
}

test "discarding an undo only rewrites its own pages, and no two have the same stamp" {
  var sheet = Sheet.new(page_size: 3).edited([typing("abcdefghi")])
  sheet = sheet.edited([:keep(8), :delete(1)])
  _ = undo(edit sheet, 2)
  sheet = sheet.edited([typing("!")])
  sheet.discard(Set.of([Revision(3)]))
  expect sheet.pages.map(page => (Int(page.stamp.revision), page.stamp.number))
    == [(4, 0), (4, 1), (1, 1), (4, 5)]
}

test "what has been undone doesn't shorten how far back an undo reaches" {
  var sheet = sheet_after([[typing("abcdef")], [:delete(6)], [typing("1234")]], kept: 4)
  _ = undo(edit sheet, 3)
  sheet = sheet.edited([typing("!")])
  expect sheet.can_undo(1) and undo(edit sheet, 2) == "!abcdef"
}

test "a sheet that forgets gives the same text as one that doesn't, for all that it still allows" (
  seed: u32,
) {
  var rng = random.new(seed), reversals = List<Reversal>()
  var whole = Sheet.new(), forgetful = Sheet.new(page_size: 3, kept: 8)
  for _ in 0..80 {
    reversals.retain(reversal => forgetful.can_reverse(reversal))
    if rng.below(2) == 0 and not reversals.is_empty() {
      reversal = reversals.remove(rng.below(reversals.size))
      expect reverse_step(edit forgetful, reversal) == reverse_step(edit whole, reversal)
      made = whole.revision()
      reversals.push(if reversal is :undo(_) { :redo(made) } else { :undo(made) })
      continue
    }

    strokes: List<Stroke> = [:keep(1 + rng.below(4)), :delete(1 + rng.below(4)), :insert(3)]
    change = change_for(strokes, whole.length(), Char(u8(33 + whole.revision())))
    continued: Revision? = if rng.choice(reversals) is some(:undo(step)) { step } else { none }
    whole = whole.edited(change, continued: continued)
    forgetful = forgetful.edited(change, continued: continued)
    if continued is none { reversals.push(:undo(whole.revision())) }
  }
}

test "replacing the longest text again and again takes bounded room, and the last time can be undone" {
  var sheet = sheet_after([[typing("a".repeat(1_000_000))]])
  for letter in ["b", "c", "d"] {
    sheet = sheet.edited([:delete(1_000_000), typing(letter.repeat(1_000_000))])
  }

  expect cells_of(sheet.pages).size == 2_000_000 and not sheet.can_undo(3)
  expect sheet.reversed(:undo(4)).0.text() == "c".repeat(1_000_000)
}

test "a keystroke and its undo each rewrite one page" {
  sheet = sheet_after([[typing("a".repeat(10_000))], [:keep(4_500), typing("b"), :keep(5_500)]])
  expect sheet.pages.count(page => page.stamp.revision == 2) == 1
  expect sheet.reversed(:undo(2)).0.pages.count(page => page.stamp.revision == 3) == 1
}

// A page may only be replaced if one of its cells changed, or something was typed in it or next to
// it. No two cells may be alike.
fn expect_no_needless_pages(previous: Sheet, next: Sheet) {
  for page in previous.pages {
    if next.pages.any(it => it.stamp == page.stamp) { continue }
    (all, size) = (cells_of(next.pages), page.cells.size)
    at = all.find(page.cells[0]) else continue
    is_whole = at + size <= all.size and all[at..at + size] == page.cells[..]
    is_by_typing = [at - 1, at + size].any(i => all.get(i)?.typed_in == next.revision())
    expect not is_whole or is_by_typing
  }
}

test "an edit, an undo or a redo only rewrites the pages on which it changes something" (
  edits: [List<Stroke>; 4],
) {
  var sheet = Sheet.new(page_size: each(1, 3)).edited([typing("abcdefghijklmnopqrstuvwxyz")])
  for index, strokes in edits {
    first_char = model.numbered_char(4_000 * index)
    next = sheet.edited(change_for(strokes, sheet.length(), first_char))
    expect_no_needless_pages(sheet, next)

    undone = next.reversed(:undo(next.revision())).0
    expect_no_needless_pages(next, undone)
    sheet = undone.reversed(:redo(undone.revision())).0
    expect_no_needless_pages(undone, sheet)
  }
}

test "pages that are later than their heading, or than their own stamp says, aren't opened" {
  sim.allow_panics(2)
  sheet = sheet_after([[typing("ab")], [:delete(1)]])
  expect Sheet.new(sheet.heading, sheet.pages).text() == "b"
  expect tasks.isolated(() => Sheet.new(Heading { revision: 1 }, sheet.pages)) fails
  stamped_early = paginate(cells_of(sheet.pages), 1, 1_024)
  expect tasks.isolated(() => Sheet.new(sheet.heading, stamped_early)) fails
}
