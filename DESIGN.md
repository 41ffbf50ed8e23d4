# How the server works
This page is for someone who is about to change the code. [PROTOCOL.md](PROTOCOL.md) says what the server does, and [NOTES.md](NOTES.md) has the rules that must always hold.

The code that runs is directly in src/, with its claims. Nothing in src/proofs/ runs: it has the lemmas for the module of the same name, and the terms that claims share. src/testing/ has the tests' shared helpers, client and slow model, which use none of the server's logic. `stet doc src/merging.stet --code` prints a file without its claims and proofs.

## The path of an edit
1. **talk.stet** reads a line from a connection that main.stet's listener has accepted, and **protocol.stet** parses it into a `Change`.
2. `State.make_edit` in **state.stet** does everything from here to `State.commit` as one change to the store, which is dropped if the edit is refused. It checks the edit's `seq` and `revision`, with the rules in **devices.stet**, and collects the revisions that its writer had missed.
3. `merge` in **merging.stet** shifts the edit past each of those, by `shift` in **changes.stet**. On the way, **notes.stet** records where its inserts were made in text that has since been deleted.
4. `Sheet.edited` in **sheet.stet** makes the next revision of the text. That's kept as **pages.stet**'s pages of **cells.stet**'s cells, one for each character, and a deleted character stays as a hidden cell.
   - **editing.stet** rewrites the pages that the edit changes.
   - **placing.stet** moves typing that crossed a deletion to its place among the hidden cells, by the notes.
   - **continuing.stet** credits the edit to an earlier step, if it continues one.
   - **forgetting.stet** drops the hidden cells that are no longer kept for an undo or a redo.
5. `State.commit` moves the selections in the document's **room.stet**, by **selections.stet**, and saves the revision and its pages in **history.stet**.
6. Once that's on disk, each connection to the document wakes, and its **feed.stet** reads the revision from the history and gives talk.stet the line to send. That's also how the writer is confirmed.

An undo or a redo goes through `State.reverse` instead, and isn't merged. `Sheet.reversed` has **reversing.stet** hide and show the step's cells, and work out the change from that. **origins.stet** adds its `restores`.

**visits.stet** takes a writer out of their room when their connection ends, and **terms.stet** has the types that all of these share.

## Words
| Word | Meaning |
|-|-|
| change, part, atom | A change is a list of parts, such as "delete 3". An atom is one character's worth of a part, and only proofs and the tests' model use it. |
| step | What one undo takes back. It's known by the revision of its first edit, or by its latest redo. |
| run | One writer's inserts, each straight after the one before. |
| seat | One connection to a document, with its writer and device. |
| sheet | A document's text at one revision. |
| unseen | A revision that a writer had missed, as a change to that writer's copy. |
| note, displaced, wait | These are as in PROTOCOL.md. There and here, the characters that a revision deletes are numbered from 1. Those that an edit types are counted from 0. |
| destination | How many cells belong before a displaced insert. |
| letter, story | In proofs, a character with the step that typed it, and one with all that has happened to it. |

## Special cases
These would all be simpler without the reason that's given, so check it before you remove one.

### For old clients
A document with no redo and no step of several edits gets the messages that it got before those existed, so a client that doesn't know of them still shifts as the server does.

| Case | Where | What it does |
|-|-|-|
| `has_steps` | `Heading` in sheet.stet | It's set when a document first has a step redone or continued, and turns off the next two cases for later revisions. |
| `undoes` beside `restores` | `Entry` in history.stet, `Unseen` in merging.stet | Until then, an undo has no `restores`, and an insert finds its wait from the one edit that the undo takes back. Such undos stay in the history, and a writer can still cross them. |
| `past_undone` | `Destinations` in placing.stet | Until then, typing that crossed an undo may pass only the hidden cells whose typing is undone. If it passed deleted ones too, a later undo would give another text than it used to. |
| A seat with no device | state.stet, feed.stet | It's never given `mine` or `conflict`, and its joins aren't counted. |

### For old data
| Case | Where | What it does |
|-|-|-|
| `withdrawn` | cells.stet | Before there was a redo, a deleted cell whose typing was undone got this as its `typed_in`. It reads as undone for good. Nothing sets it now. |
| A deletion with too few cells | `find_destinations` in placing.stet | Earlier still, such a cell was dropped. So a note goes by the last cell up to its number, which also covers one that's back in the text or forgotten. |
| Whose step it is | `History.own_entry` | The proofs don't cover a history that an earlier version wrote, so this is checked on every undo and redo. |
| `Span`'s stored names | notes.stet | Its fields are saved as `start` and `end`. |

### For speed
| Case | Where | What it does |
|-|-|-|
| A plain deletion | cells.stet | An edit that starts a step sets only `deleted_in`, so most cells have no `Past`, and their numbers are found by counting. Its undo lists it in one. Every deletion from before there were steps is saved this way, so old data needs it too. |
| `PastCache` | pasts.stet | Neighboring cells that have had the same happen to them share one `Past`. |
| Page stamps | pages.stet | Only a page with a new stamp is saved, and a search skips the pages that are older than what it's looking for. |
| Blanks | changes.stet | What a writer missed is saved again with each of their edits, so it's kept without its characters. |
