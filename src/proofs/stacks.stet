// Which step a writer's undo should take back, going by the history alone, and why the stack that
// the server keeps gives just that. This is only for proofs.
import ../history { History }
import ../terms { Name, Revision }

// One writer's view of one document's history. Nothing up to `released_at` is theirs, even if it
// has their name.
pub spec data Work { history: History, document: Name, writer: Name, released_at: Revision }

// Whether that revision begins a step of theirs. One that's redone begins again, with its redo.
pub spec fn Work.has_step(self, revision: Revision) -> Bool {
  @history.entry(@document, revision) is some(entry)
    and entry.writer == @writer
    and revision > @released_at
    and entry.action is :edited(_) | :redone(some(_), _)
}

// The step that a revision takes back, if it's an undo by this writer.
pub spec fn Work.target_of(self, revision: Revision) -> Revision? {
  entry = @history.entry(@document, revision) else return none
  if entry.writer == @writer and revision > @released_at and entry.action is :undone(target) {
    target
  } else {
    none
  }
}

// Whether it's a step of theirs that they haven't taken back.
pub spec fn Work.stands(self, revision: Revision) -> Bool {
  @has_step(revision) and every undo: Revision { @target_of(undo) != revision }
}

// Whether `top` is their latest step that stands, up to that revision, or none does.
pub spec fn Work.is_latest(self, top: Revision?, through: Int) -> Bool {
  (if top is some(revision) { revision <= through and @stands(revision) } else { true })
    and every other: Revision {
      if other <= through and @stands(other) { top is some(revision) and other <= revision }
    }
}

// The step that one of theirs names as the next to undo.
pub spec fn Work.below(self, revision: Revision) -> Revision? {
  entry = @history.entry(@document, revision) else return none
  if entry.action is :edited(next) | :redone(some(_), next) { next } else { none }
}

// Every undo of theirs took back an earlier step of their own, and those that stand form a stack.
pub spec fn Work.is_stacked(self, top: Revision?) -> Bool {
  @is_latest(top, Revision.max_value()) and every revision: Revision {
    (if @target_of(revision) is some(target) {
      target < revision and @has_step(target)
    } else {
      true
    }) and (not @stands(revision) or @is_latest(@below(revision), revision - 1))
  }
}

// The top of a writer's stack goes from `was` to `now` when `edited` gets one more revision.
pub spec fn Work.moves(self, edited: Name, was: Revision?, now: Revision?) -> Bool {
  latest = @history.latest(edited)
  if @document == edited and @has_step(latest) { return now == latest and @below(latest) == was }
  if @document == edited and @target_of(latest) is some(target) {
    return was == target and now == @below(target)
  }

  now == was
}

pub proof fn stays_stacked(
  earlier: History,
  work: Work,
  edited: Name,
  was: Revision?,
  now: Revision?,
) {
  spec before = Work { ..work, history: earlier }
  spec latest = work.history.latest(edited)

  require work.history.adds_one(earlier, edited)
  require every revision: Revision { earlier.entry(edited, revision) is none or revision < latest }
  require before.is_stacked(was) and work.moves(edited, was, now)

  claim work.is_stacked(now)

  prove every revision: Revision {
    (work.document == edited and revision == latest)
      or (work.has_step(revision) == before.has_step(revision)
        and work.target_of(revision) == before.target_of(revision)
        and work.below(revision) == before.below(revision))
  }

  if work.document == edited and work.has_step(latest) {
    // A step of theirs is one more that stands.
    prove every revision: Revision {
      work.stands(revision) == (revision == latest or before.stands(revision))
    }
  } else if work.document == edited and work.target_of(latest) is some(target) {
    // An undo of theirs leaves one fewer.
    prove every revision: Revision {
      work.stands(revision) == (revision != target and before.stands(revision))
    }
  } else {
    // Any other revision leaves the same ones standing.
    prove every revision: Revision { work.stands(revision) == before.stands(revision) }
  }
}
