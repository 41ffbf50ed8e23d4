import ./testing/model { Length, Stroke, change_for, typing }

// Applies both changes in each order, expects the same text, and returns it.
fn merged(text: Str, earlier: [Part], later: [Part], waits: Waits = Map()) -> Text {
  on_server = after(shift(later, earlier, :later, waits), after(earlier, text))
  expect after(shift(earlier, later, :earlier, waits), after(later, text)) == on_server
  on_server
}

fn after(change: [Part], text: Str) -> Text { model.apply(model.atoms_of(change), text) }

test "of two inserts at one place, the later goes first" {
  expect merged("ab", [:keep(1), typing("11")], [:keep(1), typing("22")]) == "a2211b"
  expect merged("", [typing("1")], [typing("2")]) == "21"
}

test "a character that waits goes behind that many of the earlier change's" {
  waits = Map.of_pairs([(0, 1), (2, 3)])
  expect merged("", [typing("abcd")], [typing("123")], waits) == "a12bc3d"
  expect merged("-", [:keep(1), typing("abcd")], [typing("123")], waits) == "123-abcd"
}

test "words typed inside a passage that's being deleted survive" {
  deletion: Change = [:keep(2), :delete(9)]
  insertion: Change = [:keep(7), typing("brown ")]
  expect merged("a lazy dog!.", deletion, insertion) == "a brown ."
  expect merged("a lazy dog!.", insertion, deletion) == "a brown ."
}

test "what both delete is deleted once" {
  expect merged("abcdef", [:keep(1), :delete(3)], [:keep(2), :delete(3)]) == "af"
  expect shift([:delete(2)], [:delete(2)], :later) == []
}

test "shifting leaves a change in as few parts as it can" {
  expect shift([:keep(4), :delete(1)], [:keep(2), typing("xy")], :later) == [:keep(6), :delete(1)]
  expect shift([typing("a"), :keep(1), typing("b")], [:delete(1)], :later) == [typing("ab")]
}

test "any two changes shift as the model says, and lose no typing" (
  first: List<Stroke>,
  second: List<Stroke>,
  pairs: List<(Length, Length)>,
) {
  waits = Map.of(pairs, ((typed, count)) => (typed - 1, Int(count)))
  text = "abcdefghijkl"
  (earlier, later) = (change_for(first, text.size, '一'), change_for(second, text.size, '가'))
  expect (
    model.atoms_of(shift(earlier, later, :earlier, waits)),
    model.atoms_of(shift(later, earlier, :later, waits)),
  ) == model.transform(model.atoms_of(earlier), model.atoms_of(later), waits)

  result = merged(text, earlier, later, waits).char_list()
  for atom in model.atoms_of(earlier + later) {
    if atom is :insert(char) { expect result.has(char) }
  }
}
