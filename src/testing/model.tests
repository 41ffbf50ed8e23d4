// A slow, plain version of changes, a character at a time, written from the protocol's description.
// The tests' clients use it, so it mustn't call the server's code.
import ../changes { Change, Part }

// What a change does to one character.
pub type Atom = keep | insert(Char) | delete

pub fn atoms_of(change: [Part]) -> List<Atom> {
  change.flat_map(part => match part {
    :keep(count) => List.filled(count, Atom.keep)
    :delete(count) => List.filled(count, Atom.delete)
    :insert(typed) => typed.map(char => Atom.insert(char))
    :blank(count) => List.filled(count, Atom.insert(' '))
  })
}

pub fn insertion(at: Int, text: Str) -> List<Atom> {
  List.filled(at, Atom.keep) + text.char_list().map(char => Atom.insert(char))
}

pub fn apply(atoms: [Atom], text: Str) -> Text {
  chars = text.char_list()
  var out = "", at = 0
  for atom in atoms {
    match atom {
      :insert(char) => out.push_char(char)
      :keep => out.push_char(chars[at])
      :delete => {}
    }

    if atom is not :insert(_) { at += 1 }
  }

  out + Text.from_chars(chars[at..])
}

// Returns each change as it is after the other. For some of the characters that `later` types,
// `waits` has how many of those that `earlier` types go first.
pub fn transform(earlier: [Atom], later: [Atom], waits: Map<Int, Int>) -> (List<Atom>, List<Atom>) {
  var new_earlier = List<Atom>(), new_later = List<Atom>(), i = 0, j = 0
  var earlier_typed = 0, later_typed = 0
  while i < earlier.size and j < later.size {
    is_waiting = earlier[i] is :insert(_) and earlier_typed < (waits.get(later_typed) else 0)
    if later[j] is :insert(_) and not is_waiting {
      later_typed += 1
      new_later.push(later[j])
      new_earlier.push(:keep)
      j += 1
    } else if earlier[i] is :insert(_) {
      earlier_typed += 1
      new_earlier.push(earlier[i])
      new_later.push(:keep)
      i += 1
    } else {
      if later[j] is :keep { new_earlier.push(earlier[i]) }
      if earlier[i] is :keep { new_later.push(later[j]) }
      i += 1
      j += 1
    }
  }

  new_earlier.extend(earlier[i..])
  new_later.extend(later[j..])
  (new_earlier, new_later)
}

// Moves a selection's anchor and head. `is_own` if the atoms are an edit by its owner.
pub fn move_ends(ends: (Int, Int), atoms: [Atom], is_own: Bool) -> (Int, Int) {
  var low = min(ends.0, ends.1), high = max(ends.0, ends.1), at = 0
  for atom in atoms {
    if atom is :delete {
      if low > at { low -= 1 }
      if high > at { high -= 1 }
      continue
    }

    if atom is :insert(_) {
      if low > at or (low == at and (is_own or low < high)) { low += 1 }
      if high > at or (high == at and is_own) { high += 1 }
    }

    at += 1
  }

  if ends.0 <= ends.1 { (low, high) } else { (high, low) }
}

// A generated part, which `change_for` fits to a text.
pub type Length = Int where 1 <= it <= 4
pub type Stroke = keep(Length) | insert(Length) | delete(Length)

// Returns a change that fits a text of that length, and types characters from `first_char` on.
pub fn change_for(strokes: [Stroke], length: Int, first_char: Char) -> Change {
  var change = Change(), left = length, next_code = Int(first_char)
  for stroke in strokes {
    match stroke {
      :insert(count) => {
        change.push(:insert(List.filled_by(count, i => char_at(next_code + i))))
        next_code += count
      }
      :keep(count) | :delete(count) => if count <= left {
        change.push(if stroke is :keep(_) { :keep(count) } else { :delete(count) })
        left -= count
      }
    }
  }

  change
}

// A different character for each number, so that a test can follow it through a text.
pub fn numbered_char(number: Int) -> Char { char_at(0x4e00 + number) }

fn char_at(code: Int) -> Char { Char.of(u32(code)) else panic("there's no character {code}") }

pub fn typing(text: Str) -> Part { :insert(text.char_list()) }

// ## Steps

// What one step typed and deleted. No character is typed twice, so each can be followed.
data Deed { writer: Int, typed: List<Char> = [], deleted: List<Char> = [], stands: Bool = true }

// Which characters belong in a text, by the rules for steps, undo and redo. Nothing is forgotten.
pub type Ledger {
  deeds: List<Deed> = [],
  open: Set<Int> = Set(),               // The writers whose last request was an edit.
  undone: Map<Int, List<Int>> = Map(),  // For each writer, the deeds that they could redo.
}

pub fn Ledger.new() -> Ledger { Ledger {} }

// Records an edit that turned one text into the other.
pub fn Ledger.make_edit(edit self, writer: Int, continues: Bool, before: Str, after: Str) {
  if not (continues and @open.has(writer)) { @deeds.push(Deed { writer }) }
  edit deed = @deeds.last_where(it => it.writer == writer) else panic("there's a step")
  (was, now) = (before.char_list(), after.char_list())
  deed.typed += now.filter(char => not was.has(char))
  deed.deleted += was.filter(char => not now.has(char))
  @open.add(writer)
  @undone[writer] = []
}

pub fn Ledger.undo(edit self, writer: Int) {
  @open.swap_remove(writer)
  index = @deeds.find_last_where(it => it.writer == writer and it.stands) else return
  @deeds[index].stands = false
  @undone.get_or_insert(writer, []).push(index)
}

pub fn Ledger.redo(edit self, writer: Int) {
  @open.swap_remove(writer)
  index = @undone.get_or_insert(writer, []).pop() else return
  @deeds[index].stands = true
}

// In the order of their codes.
pub fn Ledger.characters(self) -> List<Char> {
  standing = @deeds.filter(deed => deed.stands)
  typed = standing.flat_map(deed => deed.typed)
  typed.filter(char => not standing.any(deed => deed.deleted.has(char))).sorted()
}
