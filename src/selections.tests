import ./testing/model { Stroke, change_for, typing }

fn range(anchor: Int, head: Int) -> Selection { Selection { anchor, head } }

test "only a writer's own typing pushes their cursor from where it is" {
  expect range(2, 2).shifted([:keep(2), typing("ab")], :owner) == range(4, 4)
  expect range(2, 2).shifted([:keep(2), typing("ab")], :other) == range(2, 2)
  expect range(2, 2).shifted([:keep(1), typing("ab")], :other) == range(4, 4)
}

test "a selection takes in what's typed inside it, but not at its edges" {
  expect range(1, 3).shifted([:keep(2), typing("x")], :other) == range(1, 4)
  expect range(1, 3).shifted([:keep(1), typing("x"), :keep(2), typing("y")], :other) == range(2, 4)
  expect range(3, 1).shifted([:keep(1), typing("x"), :keep(2), typing("y")], :other) == range(4, 2)
}

test "a selection that's replaced becomes a cursor" {
  expect range(1, 3).shifted([:keep(1), :delete(2), typing("x")], :owner) == range(2, 2)
  expect range(1, 3).shifted([:keep(1), :delete(2), typing("x")], :other) == range(1, 1)
}

type Position = Int where 0 <= it <= 8

test "each character that's left stays on its side of each end" (
  anchor: Position,
  head: Position,
  strokes: List<Stroke>,
  author: Author,
) {
  text = "abcdefgh"
  change = change_for(strokes, text.size, '一')
  chars = model.apply(model.atoms_of(change), text).char_list()
  after = range(anchor, head).shifted(change, author)
  expect 0 <= min(after.anchor, after.head) and after.end() <= chars.size
  for old_index, char in text.char_list() {
    index = chars.find(char) else continue
    expect (index < after.anchor) == (old_index < anchor)
    expect (index < after.head) == (old_index < head)
  }
}
