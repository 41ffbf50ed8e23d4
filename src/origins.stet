// An undo of a step, or a redo, puts back characters that many revisions took out. This says where
// each came from, so that an insert that crosses it can find its place by its notes.
import ./cells { Cell }
import ./pages { Hidden, Pages }
import ./terms { Revision }

// The next `count` characters that a change inserts are those that `revision` took out, from number
// `first` on. If there are none, that character belongs at this point but is still out.
pub data Origin { revision: Revision, first: Int, count: Int }

// `was` are the cells of these pages from the index `skipped` on, and `now` is what they've become.
pub fn origins_of(all: Pages, was: [Cell], now: [Cell], skipped: Int) -> List<Origin> {
  var origins = List<Origin>(), position: Int? = none
  oldest = oldest_restored(was, now) else return origins
  pages.each_hidden(all, oldest, (_, hidden) => {
    Hidden { revision, number, .. } = hidden
    if now.get(hidden.index - skipped) is some(cell) and cell.is_shown() {
      position = hidden.position
      add_restored(edit origins, revision, number)
    } else if position == hidden.position and revision > oldest {
      // Whoever typed after this one may have no note of the older ones that are back before it.
      if origins.last()?.revision != revision {
        origins.push(Origin { revision, first: number, count: 0 })
      }
    }
  })

  origins
}

fn oldest_restored(was: [Cell], now: [Cell]) -> Revision? {
  var oldest: Revision? = none
  for at, cell in was {
    if cell.deleted_in is some(revision) and now[at].is_shown() {
      oldest = min(revision, oldest else revision)
    }
  }

  oldest
}

fn add_restored(edit origins: List<Origin>, revision: Revision, number: Int) {
  if edit origins.last() is some(last)
      and last.revision == revision
      and last.first + last.count == number {
    last.count += 1
  } else {
    origins.push(Origin { revision, first: number, count: 1 })
  }
}
