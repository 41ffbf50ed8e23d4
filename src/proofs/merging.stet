// Why `merge` keeps its claims, one revision at a time.
part of merging

// ## The loop

// What's known once `change` has been shifted past the first `count` revisions.
spec fn has_passed(
  change: [Part],
  unseen: [Unseen],
  count: Int,
  shifted: [Part],
  arriving: [Unseen],
  noted: Notes,
) -> Bool {
  if not (0 <= count <= unseen.size) { return false }
  passed = unseen[..count]
  always_agree(change, passed, shifted, arriving)
    and typed_by(atoms_of(shifted)) == typed_by(atoms_of(change))
    and is_shifted_from(arriving, passed)
    and never_loses(change, passed, shifted, arriving)
    and all_go_first(change, passed, shifted, noted.displaced)
    and (not cancel_out(unseen) or is_on_way_back(change, unseen, count, shifted, noted))
    and every revision: Revision {
      numbers_of(passed).has(revision) or noted.noted_for(revision).size == 0
    }
}

// One turn of the loop, which takes `shifted` past `other`, and `other` past `shifted`.
spec data Pass {
  shifted: Change,
  other: Unseen,
  cuts: List<Cut>,
  had_noted: Notes,
  noted: Notes,
  waits: Waits,
  further: Change,
  on_arrival: Unseen,
}

// These four say what the loop's calls claim.
spec fn Pass.has_cuts(self) -> Bool {
  theirs = atoms_of(@other.change)
  every at: Int {
    (number_at(@cuts, at) is not none) == deletes(theirs, at)
      and if @other.also_deleted.size == 0 and number_at(@cuts, at) is some(number) {
        number == deleted_before(theirs, at) + 1
      } else {
        true
      }
  }
}

spec fn Pass.has_notes(self) -> Bool {
  (inserts, revision) = (inserts_of(@shifted), @other.revision)
  others_stay = every it: Revision {
    it == revision or @noted.noted_for(it) == @had_noted.noted_for(it)
  }

  rest_stay = every typed: Int {
    notes.is_displaced(inserts, @cuts, typed)
      or @noted.displaced.get(typed) == @had_noted.displaced.get(typed)
  }

  reach(atoms_of(@shifted)) <= Int.max_value()
    and typed_by(atoms_of(@shifted)).size <= Int.max_value()
    and @noted.noted_for(revision) == @had_noted.noted_for(revision) + notes_on(inserts, @cuts)
    and others_stay
    and rest_stay
}

spec fn Pass.has_waits(self) -> Bool {
  undone = @other.undoes else return every typed: Int {
    @waits.get(typed) is none or @noted.displaced.get(typed) is not none
  }

  taken = @noted.noted_for(undone)
  (every typed, count in @waits { taken.has((typed, count)) })
    and every note in taken { @waits.has(note.0) }
}

spec fn Pass.has_shifted(self) -> Bool {
  (mine, theirs) = (atoms_of(@shifted), atoms_of(@other.change))
  tie = Tie { turn: :later, waits: @waits }
  atoms_of(@further) == atoms.shifted(mine, theirs, tie)
    and atoms_of(@on_arrival.change) == atoms.shifted(theirs, mine, tie.flipped())
    and (@on_arrival.revision, @on_arrival.undoes) == (@other.revision, @other.undoes)
}

proof fn one_more_passed(
  change: [Part],
  unseen: [Unseen],
  at: Int,
  arriving: [Unseen],
  pass: Pass,
) {
  require 0 <= at < unseen.size and pass.other == unseen[at]
  require has_passed(change, unseen, at, pass.shifted, arriving, pass.had_noted)
  require pass.has_cuts() and pass.has_notes() and pass.has_waits() and pass.has_shifted()

  claim has_passed(change, unseen, at + 1, pass.further, arriving + [pass.on_arrival], pass.noted)

  Pass { shifted, other, cuts, had_noted, noted, waits, further, on_arrival } = pass
  (passed, tie) = (unseen[..at + 1], Tie { turn: :later, waits })
  prove every text: [Char] {
    every typing: [Change] {
      if reach(atoms_of(change)) <= text.size and all_fit(passed, text, typing) {
        agree(text, typing, change, passed, further, arriving + [on_arrival])
      }
    }
  } by {
    agree_one_further(text, typing, change, passed, shifted, arriving, further, on_arrival, waits)
  }

  letters.shifting_keeps_typing(atoms_of(shifted), atoms_of(other.change), tie)
  letters.shifting_keeps_typing(atoms_of(other.change), atoms_of(shifted), tie.flipped())
  prove every text: [Letter] {
    every me: Revision {
      if reach(atoms_of(change)) <= text.size and all_fit(passed, chars_of(text), []) {
        loses_nothing(text, me, change, passed, further, arriving + [on_arrival])
      }
    }
  } by {
    letters_one_further(text, me, change, passed, shifted, arriving, further, on_arrival, waits)
  }

  only_cuts_displace(shifted, other.change, cuts, had_noted.displaced, noted.displaced)
  prove every typed in 0..typed_by(atoms_of(change)).size {
    if followed(passed, spot(atoms_of(change), typed)) is some(position) {
      goes_first(atoms_of(further), typed, position, noted.displaced)
    }
  } by {
    prove followed(unseen[..at], spot(atoms_of(change), typed)) == spot(atoms_of(shifted), typed)
    goes_first_again(
      atoms_of(shifted),
      atoms_of(other.change),
      typed,
      had_noted.displaced,
      noted.displaced,
      waits,
    )
  }

  prove if cancel_out(unseen) { is_on_way_back(change, unseen, at + 1, further, noted) } by {
    if at == 0 {
      past_the_deletion(change, other.change, cuts, waits)
    } else {
      past_the_undo(
        atoms_of(change),
        atoms_of(unseen[0].change),
        atoms_of(other.change),
        atoms_of(shifted),
        noted.noted_for(unseen[0].revision),
        waits,
      )
    }
  }
}

proof fn all_passed(
  change: [Part],
  unseen: [Unseen],
  shifted: [Part],
  arriving: [Unseen],
  noted: Notes,
) {
  require has_passed(change, unseen, unseen.size, shifted, arriving, noted)

  claim every text: [Letter] {
    every me: Revision {
      if reach(atoms_of(change)) <= text.size and all_fit(unseen, chars_of(text), []) {
        typing_survives(text, me, change, unseen, shifted)
      }
    }
  } by {
    typing_follows(text, me, change, unseen, shifted, arriving)
  }
}

// ## Copies agree, and typing survives

spec fn never_loses(change: [Part], unseen: [Unseen], shifted: [Part], arriving: [Unseen]) -> Bool {
  every text: [Letter] {
    every me: Revision {
      if reach(atoms_of(change)) <= text.size and all_fit(unseen, chars_of(text), []) {
        loses_nothing(text, me, change, unseen, shifted, arriving)
      }
    }
  }
}

proof fn typing_follows(
  text: [Letter],
  me: Revision,
  change: [Part],
  unseen: [Unseen],
  shifted: [Part],
  arriving: [Unseen],
) {
  spec (on_server, on_client) = (retraced(unseen, text), traced(atoms_of(change), text, me))

  require reach(atoms_of(shifted)) <= on_server.size
  require typed_by(atoms_of(shifted)) == typed_by(atoms_of(change))
  require is_shifted_from(arriving, unseen)
  require loses_nothing(text, me, change, unseen, shifted, arriving)

  claim typing_survives(text, me, change, unseen, shifted)

  if every letter in on_server { letter.mark != me } {
    letters.typing_is_marked(atoms_of(shifted), on_server, me)
  }

  letters.order_is_kept(atoms_of(shifted), on_server, me, [me])
  revisions_keep_order(arriving, on_client, numbers_of(unseen))
}

proof fn revisions_keep_order(revisions: [Unseen], text: [Letter], marks: [Revision]) {
  require every it in revisions { marks.has(it.revision) }

  claim is_within(apart_from(retraced(revisions, text), marks), apart_from(text, marks))

  if revisions.last() is some(last) {
    before = retraced(revisions[..revisions.size - 1], text)
    revisions_keep_order(revisions[..revisions.size - 1], text, marks)
    letters.order_is_kept(atoms_of(last.change), before, last.revision, marks)
    letters.within_both(
      apart_from(retraced(revisions, text), marks),
      apart_from(before, marks),
      apart_from(text, marks),
    )
  } else {
    letters.within_itself(apart_from(text, marks))
  }
}

pub proof fn agree_on(
  text: [Char],
  typing: [Change],
  change: [Part],
  unseen: [Unseen],
  shifted: [Part],
  arriving: [Unseen],
) {
  require always_agree(change, unseen, shifted, arriving)
  require typing.size <= max_unseen_revisions
  require reach(atoms_of(change)) <= text.size and all_fit(unseen, text, typing)

  claim agree(text, typing, change, unseen, shifted, arriving)
}

pub proof fn replay_alike(revisions: [Unseen], others: [Unseen], text: [Char], typing: [Change]) {
  require are_alike(revisions, others) and revisions.size <= typing.size

  claim replayed(revisions, text, typing) == replayed(others, text, typing)
  claim all_fit(revisions, text, typing) == all_fit(others, text, typing)

  if revisions.size > 0 {
    last = revisions.size - 1
    replay_alike(revisions[..last], others[..last], text, typing)
    atoms.fill_alike(
      atoms_of(revisions[last].change),
      atoms_of(others[last].change),
      typed_by(atoms_of(typing[last])),
    )
  }
}

proof fn agree_one_further(
  text: [Char],
  typing: [Change],
  change: [Part],
  unseen: [Unseen],
  shifted: [Part],
  arriving: [Unseen],
  further: [Part],
  on_arrival: Unseen,
  waits: Waits,
) {
  require unseen.size > 0

  spec earlier = atoms_of(unseen[unseen.size - 1].change)
  spec before = unseen[..unseen.size - 1]
  spec tie = Tie { turn: :later, waits }

  require atoms_of(further) == atoms.shifted(atoms_of(shifted), earlier, tie)
  require atoms_of(on_arrival.change) == atoms.shifted(earlier, atoms_of(shifted), tie.flipped())

  require arriving.size == before.size

  spec held =
    all_fit(unseen, text, typing) and agree(text, typing, change, before, shifted, arriving)
  claim if held {
    agree(text, typing, change, unseen, further, arriving + [on_arrival])
  }

  if held {
    (real, base) = (last_atoms(unseen, typing), replayed(before, text, typing))
    atoms.shift_filled(
      atoms_of(shifted),
      earlier,
      tie,
      typed_by(atoms_of(typing.get(before.size) else [])),
    )
    atoms.converge(atoms_of(shifted), real, tie, base)
    atoms.still_fits(real, atoms_of(shifted), tie.flipped(), base)
    atoms.still_fits(atoms_of(shifted), real, tie, base)
  }
}

proof fn letters_one_further(
  text: [Letter],
  me: Revision,
  change: [Part],
  unseen: [Unseen],
  shifted: [Part],
  arriving: [Unseen],
  further: [Part],
  on_arrival: Unseen,
  waits: Waits,
) {
  require unseen.size > 0

  spec other = unseen[unseen.size - 1]
  spec earlier = atoms_of(other.change)
  spec before = unseen[..unseen.size - 1]
  spec tie = Tie { turn: :later, waits }
  spec base = retraced(before, text)

  require atoms_of(further) == atoms.shifted(atoms_of(shifted), earlier, tie)
  require atoms_of(on_arrival.change) == atoms.shifted(earlier, atoms_of(shifted), tie.flipped())
  require on_arrival.revision == other.revision
  require all_fit(unseen, chars_of(text), []) and reach(atoms_of(shifted)) <= base.size
  require loses_nothing(text, me, change, before, shifted, arriving)

  claim loses_nothing(text, me, change, unseen, further, arriving + [on_arrival])

  letters.letters_converge(atoms_of(shifted), earlier, tie, base, me, other.revision)
  prove every letter: Letter {
    traced(atoms_of(further), retraced(unseen, text), me).count_of(letter)
      >= traced(atoms_of(shifted), base, me).count_of(letter)
        + retraced(unseen, text).count_of(letter)
        - base.count_of(letter)
  } by {
    letters.nothing_is_lost(atoms_of(shifted), earlier, tie, base, me, other.revision, letter)
  }
}

// ## Runs of typing

// Whether that character is at that position, and its insert wouldn't wait for an edit there.
spec fn goes_first(atoms: [Atom], typed: Int, at: Int, displaced: Waits) -> Bool {
  spot(atoms, typed) == at
    and every earlier in 0..=typed { spot(atoms, earlier) != at or displaced.get(earlier) is none }
}

spec fn all_go_first(change: [Part], unseen: [Unseen], shifted: [Part], displaced: Waits) -> Bool {
  every typed in 0..typed_by(atoms_of(change)).size {
    if followed(unseen, spot(atoms_of(change), typed)) is some(position) {
      goes_first(atoms_of(shifted), typed, position, displaced)
    }
  }
}

spec fn displaces_fairly(mine: [Atom], theirs: [Atom], was: Waits, now: Waits) -> Bool {
  every typed: Int {
    now.get(typed) == was.get(typed) or deletes(theirs, spot(mine, typed) - 1)
  }
}

proof fn only_cuts_displace(change: [Part], other: [Part], cuts: [Cut], was: Waits, now: Waits) {
  require every at: Int {
    (number_at(cuts, at) is not none) == deletes(atoms_of(other), at)
  }

  require reach(atoms_of(change)) <= Int.max_value()
  require every typed: Int {
    notes.is_displaced(inserts_of(change), cuts, typed) or now.get(typed) == was.get(typed)
  }

  claim displaces_fairly(atoms_of(change), atoms_of(other), was, now)

  notes.inserts_are_spots(change)
}

proof fn goes_first_again(
  mine: [Atom],
  theirs: [Atom],
  typed: Int,
  was: Waits,
  now: Waits,
  waits: Waits,
) {
  spec (at, tie) = (spot(mine, typed), Tie { turn: :later, waits })
  spec further = atoms.shifted(mine, theirs, tie)

  require 0 <= typed < typed_by(mine).size and typed <= Int.max_value()
  require goes_first(mine, typed, at, was) and not deletes(theirs, at - 1)
  require displaces_fairly(mine, theirs, was, now)
  require every key: Int { waits.get(key) is none or now.get(key) is not none }

  claim goes_first(further, typed, just_after(theirs, at), now)

  prove goes_first(mine, typed, at, now)
  spec waiting = landing.longest_waiting(mine, typed, waits, 0)
  prove now.get(waiting) is none
  landing.lands(mine, theirs, tie, typed)
  prove every earlier in 0..=typed {
    spot(mine, earlier) == at or spot(further, earlier) < just_after(theirs, at)
  } by {
    landing.spots_are_in_order(mine, earlier, typed)
    landing.lands(mine, theirs, tie, earlier)
    if spot(mine, earlier) < at {
      landing.kept_character_divides(theirs, spot(mine, earlier), at)
    }
  }
}

// ## A deletion and its undo

// Where a change stands once it has passed `count` of the two.
spec fn is_on_way_back(
  change: [Part],
  unseen: [Unseen],
  count: Int,
  shifted: [Part],
  noted: Notes,
) -> Bool {
  deletion = unseen.first() else return false
  (mine, now) = (atoms_of(change), atoms_of(shifted))
  if count == 0 { return shifted == change }
  if count == 1 {
    return knows_its_place(mine, atoms_of(deletion.change), now, noted.noted_for(deletion.revision))
  }

  every typed in 0..typed_by(mine).size { spot(now, typed) == spot(mine, typed) }
}

// Each character has moved back by what was deleted before it, and the notes say how much that was.
spec fn knows_its_place(mine: [Atom], deletion: [Atom], now: [Atom], notes: [(Int, Int)]) -> Bool {
  notes_are_right = every note in notes { note.1 == deleted_before(deletion, spot(mine, note.0)) }
  notes_are_right and every typed in 0..typed_by(mine).size {
    (at, deleted) = (spot(mine, typed), deleted_before(deletion, spot(mine, typed)))
    spot(now, typed) == at - deleted
      and (deleted == 0 or any note in notes { 0 <= note.0 <= typed and spot(mine, note.0) == at })
  }
}

proof fn past_the_deletion(change: [Part], deletion: [Part], cuts: [Cut], waits: Waits) {
  spec (mine, theirs, tie) = (atoms_of(change), atoms_of(deletion), Tie { turn: :later, waits })
  spec taken = notes_on(inserts_of(change), cuts)

  require every atom in theirs { atom is not :insert(_) }
  require reach(mine) <= Int.max_value()
  require every at: Int {
    number_at(cuts, at) == if deletes(theirs, at) { deleted_before(theirs, at) + 1 } else { none }
  }

  claim knows_its_place(mine, theirs, atoms.shifted(mine, theirs, tie), taken)

  notes.inserts_are_spots(change)
  prove every insert in inserts_of(change) {
    notes.number_before(cuts, insert.at)
      == if deleted_before(theirs, insert.at) > 0 {
        deleted_before(theirs, insert.at)
      } else {
        none
      }
  } by {
    numbers_count(cuts, theirs, insert.at)
  }

  prove every note in taken { note.1 == deleted_before(theirs, spot(mine, note.0)) }
  prove every typed in 0..typed_by(mine).size {
    spot(atoms.shifted(mine, theirs, tie), typed)
      == spot(mine, typed) - deleted_before(theirs, spot(mine, typed))
  } by {
    landing.lands(mine, theirs, tie, typed)
    landing.only_deleting(theirs, spot(mine, typed))
  }

  prove every typed in 0..typed_by(mine).size {
    deleted_before(theirs, spot(mine, typed)) == 0 or any note in taken {
      0 <= note.0 <= typed and spot(mine, note.0) == spot(mine, typed)
    }
  } by {
    spec insert = notes.insert_holding(change, typed)
    prove deleted_before(theirs, insert.at) == 0
      or taken.has((insert.typed, deleted_before(theirs, insert.at)))
  }
}

proof fn numbers_count(cuts: [Cut], theirs: [Atom], at: Int) {
  require at <= Int.max_value()
  require every position: Int {
    number_at(cuts, position)
      == if deletes(theirs, position) { deleted_before(theirs, position) + 1 } else { none }
  }

  decreases max(at, 0)

  claim notes.number_before(cuts, at)
    == if deleted_before(theirs, at) > 0 { deleted_before(theirs, at) } else { none }

  if at > 0 {
    numbers_count(cuts, theirs, at - 1)
    landing.one_more_deleted(theirs, at - 1)
  }
}

proof fn past_the_undo(
  mine: [Atom],
  deletion: [Atom],
  undo: [Atom],
  now: [Atom],
  notes: [(Int, Int)],
  waits: Waits,
) {
  spec tie = Tie { turn: :later, waits }

  require landing.restores(undo, deletion) and knows_its_place(mine, deletion, now, notes)
  require typed_by(now).size == typed_by(mine).size <= Int.max_value()
  require every typed, count in waits { notes.has((typed, count)) }
  require every note in notes { waits.has(note.0) }

  claim every typed in 0..typed_by(mine).size {
    spot(atoms.shifted(now, undo, tie), typed) == spot(mine, typed)
  } by {
    spec waiting = landing.longest_waiting(now, typed, waits, 0)
    landing.spots_are_in_order(mine, waiting, typed)
    if notes.first_where(note => 0 <= note.0 <= typed and spot(mine, note.0) == spot(mine, typed))
        is some(note) {
      landing.waits_for_earlier(now, note.0, typed, waits, 0)
    }

    landing.restoring_makes_room(undo, deletion, spot(mine, typed))
    landing.lands(now, undo, tie, typed)
  }
}
