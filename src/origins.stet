// An undo of a step, or a redo, puts back characters that many revisions took out. This says where
// each came from, so that an insert that crosses it can find its place by its notes.
import ./pages { Hidden, Pages }
import ./terms { Revision }

// The next `count` characters that a change inserts are those that `revision` took out, from number
// `first` on. If there are none, that character belongs at this point but is still out.
pub data Origin { revision: Revision, first: Int, count: Int }

// `now` has the same cells as `was`, and those that are back were taken out by `oldest` or later.
pub fn origins_of(was: Pages, now: Pages, oldest: Revision) -> List<Origin> {
  var origins = List<Origin>(), position: Int? = none, page = 0, skipped = 0
  pages.each_hidden(was, oldest, (_, hidden) => {
    Hidden { index, revision, number, .. } = hidden
    while index - skipped >= now[page].cells.size {
      skipped += now[page].cells.size
      page += 1
    }

    if now[page].cells[index - skipped].is_shown() {
      position = hidden.position
      add_restored(edit origins, revision, number)
    } else if position == hidden.position and revision > oldest {
      // Whoever typed after this one may have no note of the older ones that are back before it.
      if origins.last()?.revision != revision {
        origins.push(Origin { revision, first: number, count: 0 })
      }
    }
  })

  origins
}

fn add_restored(edit origins: List<Origin>, revision: Revision, number: Int) {
  if edit origins.last() is some(last)
      and last.revision == revision
      and last.first + last.count == number {
    last.count += 1
  } else {
    origins.push(Origin { revision, first: number, count: 1 })
  }
}
