// A change to a text, and how it's shifted past another that was made at the same time. This is the
// operational transformation, which a client has to do in just the same way.
import ./proofs/atoms { Atom, Tie, repeated }
import ./proofs/landing
import ./proofs/letters { typed_by }

pub type Count = Int where it >= 1
pub type Typed = List<Char> where it.size >= 1

// A change reads a text from its start, a part at a time, and keeps whatever follows its last part.
//
// A blank is an insert without its characters. Only `blanked` makes one, for the copies of missed
// revisions that are kept for a writer, and those are only used to shift that writer's requests.
// `shift` takes no part from the change that it passes, so a blank never gets into an edit.
pub type Part = keep(Count) | insert(Typed) | delete(Count) | blank(Count)
pub type Change = List<Part>

// Which of two changes the server took first. Where both insert at one place, the later one's text
// goes first, so that each key lands straight after the character that it was typed after.
pub type Turn = earlier | later

// The exceptions to that. The characters that each change types are numbered from 0. For some of
// the later one's, this is how many of the earlier one's it has to let past where they meet.
pub type Waits = Map<Int, Int>

pub spec fn Part.atoms(self) -> [Atom] {
  claim atoms.reach(result) == if self is :keep(count) | :delete(count) { count } else { 0 }

  match self {
    :keep(count) => repeated(:keep, count)
    :delete(count) => repeated(:delete, count)
    :insert(typed) => typed.map(char => Atom.insert(char))
    :blank(count) => repeated(:insert(' '), count)
  }
}

pub spec fn atoms_of(change: [Part]) -> [Atom] { change.flat_map(part => part.atoms()) }

pub fn Part.size(self) -> Count {
  match self {
    :keep(count) | :delete(count) | :blank(count) => count
    :insert(typed) => typed.size
  }
}

pub fn Part.is_typing(self) -> Bool { self is :insert(_) | :blank(_) }

// The same change, with blanks for its inserts.
pub fn blanked(change: [Part]) -> Change {
  claim atoms.are_alike(atoms_of(result), atoms_of(change))
  claim result.size == change.size and every i, part in result {
    part is not :insert(_)
      and (part.is_typing(), part.size()) == (change[i].is_typing(), change[i].size())
  }

  var out = Change()
  for at, part in change {
    invariant atoms.are_alike(atoms_of(out), atoms_of(change[..at]))

    out.push(if part is :insert(typed) { :blank(typed.size) } else { part })
  }

  out
}

// How many characters of a text a change reads.
pub fn reach(change: [Part]) -> Int {
  claim result == atoms.reach(atoms_of(change))

  change.sum(part => if part.is_typing() { 0 } else { part.size() })
}

// How many characters a change types.
pub fn count_typed(change: [Part]) -> Int {
  claim result == typed_by(atoms_of(change)).size

  var count = 0
  for part in change {
    proof landing.in_one_part(part.atoms(), 0)
    if part.is_typing() { count += part.size() }
  }

  count
}

pub fn count_deleted(change: [Part]) -> Int {
  change.sum(part => if part is :delete(count) { count } else { 0 })
}

// Adds a part to the end of a change, and joins it to the last one if they're of the same kind.
// Parts are never reordered, since that would alter how later ties fall.
pub fn add(edit change: Change, take part: Part) {
  claim atoms_of(change) == atoms_of(old change) + (old part).atoms()

  last = change.pop() else return change.push(part)
  match take (last, part) {
    (:keep(first), :keep(second)) => change.push(:keep(first + second))
    (:delete(first), :delete(second)) => change.push(:delete(first + second))
    (:insert(first), :insert(second)) => change.push(:insert(first + second))
    (:blank(first), :blank(second)) => change.push(:blank(first + second))
    (first, second) => {
      change.push(first)
      change.push(second)
    }
  }
}

// How far a change has been read: all the parts before `index`, and `used` characters of that one.
// Of all that, `typed` characters were inserts.
pub type Bookmark { index: Size = 0, used: Int = 0, typed: Int = 0 }

pub fn Bookmark.new() -> Bookmark { Bookmark {} }

pub fn Bookmark.has_read(self, change: [Part]) -> Bool { @index == change.size }

pub spec fn Bookmark.is_in(self, change: [Part]) -> Bool {
  if @index < change.size {
    0 <= @used < change[@index].size()
  } else {
    @index == change.size and @used == 0
  }
}

// The atoms that haven't been read.
pub spec fn Bookmark.rest(self, change: [Part]) -> [Atom] {
  if @index >= change.size or not @is_in(change) { return [] }
  change[@index].atoms()[@used..] + atoms_of(change[@index + 1..])
}

fn Bookmark.left(self, change: [Part]) -> Int { change[@index].size() - @used }

fn Bookmark.advance(edit self, change: [Part], count: Count) {
  proved require @is_in(change) and @index < change.size and count <= @left(change)
  claim @is_in(change) and @rest(change) == (old self).rest(change)[count..]
  claim @typed == old @typed + if change[old @index].is_typing() { count } else { 0 }

  if change[@index].is_typing() { @typed += count }
  if count == @left(change) {
    self = Bookmark { index: @index + 1, typed: @typed }
  } else {
    @used += count
  }
}

// Adds the next `count` characters' worth of a change to `out`.
fn Bookmark.copy_to(edit self, edit out: Change, change: [Part], count: Count) {
  proved require @is_in(change) and @index < change.size and count <= @left(change)
  claim @is_in(change) and @rest(change) == (old self).rest(change)[count..]
  claim @typed == old @typed + if change[old @index].is_typing() { count } else { 0 }
  claim atoms_of(out) == atoms_of(old out) + (old self).rest(change)[..count]

  add(edit out, match change[@index] {
    :keep(_) => :keep(count)
    :delete(_) => :delete(count)
    :insert(typed) => :insert(copy typed[@used..@used + count])
    :blank(_) => :blank(count)
  })

  @advance(change, count)
}

// Reads what a change does to its next `length` characters, with any typing straight after them.
pub fn Bookmark.read(edit self, change: [Part], length: Size) -> Change {
  proved require @is_in(change)
  claim @is_in(change) and atoms_of(result) + @rest(change) == (old self).rest(change)
  claim atoms.reach(atoms_of(result)) <= length
  claim @has_read(change) or not (old self).has_read(change)
  claim @has_read(change) or atoms.reach(atoms_of(result)) == length

  var out = Change(), left: Int = length
  while @index < change.size {
    // What's been read and what's left make up the change, and `left` is the room for more.
    invariant @is_in(change) and atoms_of(out) + @rest(change) == (old self).rest(change)
    invariant left >= 0 and atoms.reach(atoms_of(out)) == length - left

    is_inserting = change[@index].is_typing()
    count = if is_inserting { @left(change) } else { min(@left(change), left) }
    if count == 0 { break }
    @copy_to(edit out, change, count)
    if not is_inserting { left -= count }
  }

  out
}

// Two changes are inserting at one place, and have typed `mine` and `theirs` characters before it.
// Returns how many of my next `count` go ahead of their next one.
fn lead(turn: Turn, waits: Waits, mine: Int, theirs: Int, count: Count) -> Int {
  spec tie = Tie { turn, waits, mine, theirs }
  claim 0 <= result <= count and (result > 0) == tie.is_mine()
  claim every i in 0..result { tie.after(i, 0).is_mine() }

  for ahead in 0..count {
    is_mine = match turn {
      :later => (waits.get(mine + ahead) else 0) <= theirs
      :earlier => mine + ahead < (waits.get(theirs) else 0)
    }

    if not is_mine { return ahead }
  }

  count
}

// Given two changes to one text, returns what `change` becomes once `other` has been applied.
// `turn` is that of `change`.
pub fn shift(change: [Part], other: [Part], turn: Turn, waits: Waits = Map()) -> Change {
  spec whole = atoms.shifted(atoms_of(change), atoms_of(other), Tie { turn, waits })
  claim atoms_of(result) == whole

  other_turn: Turn = if turn is :earlier { :later } else { :earlier }
  var shifted = Change(), mine = Bookmark {}, theirs = Bookmark {}
  while mine.index < change.size {
    invariant mine.is_in(change) and theirs.is_in(other)
    invariant atoms_of(shifted) + atoms.shifted(mine.rest(change), theirs.rest(other), Tie {
      turn,
      waits,
      mine: mine.typed,
      theirs: theirs.typed,
    }) == whole

    spec my_rest = mine.rest(change)
    spec their_rest = theirs.rest(other)
    spec tie = Tie { turn, waits, mine: mine.typed, theirs: theirs.typed }
    is_inserting = change[mine.index].is_typing()
    if theirs.index == other.size or (is_inserting and not other[theirs.index].is_typing()) {
      proof atoms.shift_own_typing(my_rest, their_rest, tie, mine.left(change))
      mine.copy_to(edit shifted, change, mine.left(change))
    } else if other[theirs.index].is_typing() {
      count = if is_inserting {
        lead(other_turn, waits, theirs.typed, mine.typed, theirs.left(other))
      } else {
        theirs.left(other)
      }

      if count > 0 {
        // Skip over their typing, even in the middle of a passage that this change deletes.
        proof atoms.shift_past_typing(my_rest, their_rest, tie, count)
        add(edit shifted, :keep(count))
        theirs.advance(other, count)
      } else {
        ahead = lead(turn, waits, mine.typed, theirs.typed, mine.left(change))
        proof atoms.shift_own_typing(my_rest, their_rest, tie, ahead)
        mine.copy_to(edit shifted, change, ahead)
      }
    } else {
      count = min(mine.left(change), theirs.left(other))
      proof atoms.shift_past_text(my_rest, their_rest, tie, count, their_rest[0])
      if other[theirs.index] is :delete(_) {
        mine.advance(change, count)
      } else {
        mine.copy_to(edit shifted, change, count)
      }

      theirs.advance(other, count)
    }
  }

  shifted
}
