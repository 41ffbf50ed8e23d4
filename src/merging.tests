import ./testing/model { typing }

fn unseen(change: Change) -> Unseen { Unseen { revision: 1, change } }

test "an edit and the revisions that it missed are each shifted past the other" {
  (change, arriving, _) =
    merge([:keep(1), typing("!")], [unseen([typing("ab")]), unseen([:keep(3), :delete(1)])])
  expect change == [:keep(3), typing("!")]
  expect arriving.map(it => it.change) == [[typing("ab")], [:keep(4), :delete(1)]]
}

test "a backlog has room for 10,000 keystrokes, or a few huge pastes" {
  (change, room) = each(([typing("a")], 10_000), ([typing("a".repeat(1_000_000))], 4))
  var backlog = Backlog.new()
  for _ in 0..room { backlog.add(unseen(copy change[..])) }
  expect backlog.add(unseen(copy change[..])) fails Refusal.too_far_behind
}

test "a huge edit can't be shifted as far as a small one" {
  paste: Change = [typing("a".repeat(1_000_000))]
  expect merge(paste, List.filled(60, unseen([]))).0 == paste
  expect merge(paste, List.filled(70, unseen([]))) fails Refusal.too_far_behind
}

test "an edit of many parts can't be shifted past as many origins as a small one" {
  origins = List.filled_by(10_000, i => Origin { revision: Revision(i + 1), first: 1, count: 1 })
  undo = Unseen { revision: 10_001, change: [typing("a".repeat(10_000))], restores: origins }
  typed = List.filled_by(4_000, i => if i % 2 == 0 { Part.keep(1) } else { typing("b") })
  expect merge(typed[..3_000], [undo]).0.size == 3_000
  expect merge(typed, [undo]) fails Refusal.too_far_behind
}

test "an edit may cut up a deletion of the longest text, but not its undo as well" {
  set_time_limit(120s)
  typed = List.filled_by(2_000_000, i => if i % 2 == 0 { Part.keep(1) } else { typing("b") })
  deletion = unseen([:delete(1_000_000)])
  undo = Unseen { revision: 2, change: [typing("a".repeat(1_000_000))], undoes: 1 }
  expect merge(typed, [deletion]).0 == [typing("b".repeat(1_000_000))]
  expect merge(typed, [deletion, undo]) fails Refusal.too_far_behind
}
