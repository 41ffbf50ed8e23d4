# Joint Text Editor
A TCP server that lets several people type into one plain-text document at once. It merges their edits by operational transformation, moves cursors and selections with the text, catches up a writer whose connection dropped, and lets each writer undo and redo only their own work, a word or a phrase at a time.

    stet build
    tmp/main --listen 127.0.0.1:7000 --data data

Anyone who can reach the port can open any document, and nothing is encrypted, so keep it on a network that you trust.

## Try it
In bash, with a new data folder:

    exec 3<>/dev/tcp/127.0.0.1/7000 4<>/dev/tcp/127.0.0.1/7000
    ask() { echo "$2" >&$1; timeout 0.3 cat <&$1; }
    ask 3 '{"type":"join","document":"plan","writer":"ann","key":"a secret of at least 16 bytes"}'
    ask 3 '{"type":"edit","seq":1,"revision":0,"change":[{"insert":"one three"}]}'
    ask 4 '{"type":"join","document":"plan","writer":"bob","key":"and another secret for bob"}'
    ask 4 '{"type":"edit","seq":1,"revision":1,"change":[{"keep":4},{"insert":"two "}]}'
    ask 3 '{"type":"edit","seq":2,"revision":1,"change":[{"delete":9}]}'
    ask 3 '{"type":"undo","seq":3}'
    ask 3 '{"type":"undo","seq":4}'
    ask 3 '{"type":"redo","seq":5}'

Bob types inside the passage that Ann is deleting, so the text becomes `two `. Her first undo makes it `one two three`. Her second takes back her own words and leaves his, so it's `two ` again. Her redo puts them back around his.

## The protocol
Each message is a line of UTF-8 JSON, whose `type` is in the first column. Counts and positions are in Unicode code points.

| A client sends | With | To |
|-|-|-|
| `join` | `document`, `writer`, `key`, and perhaps `since` and `device` | Open a document, which starts empty at revision 0. This is the first line. The first `key` used with a name in a document is that name's until it's released, so make it random. A returning writer gives the last revision they received as `since`. Every client should give a `device`, as "Devices" says. |
| `edit` | `seq`, `revision`, `change`, and perhaps `continues` | Change the text. |
| `undo` | `seq` | Take back this writer's latest step that still stands. |
| `redo` | `seq` | Make the step that this writer most recently undid, and hasn't redone, stand again. Their own new edit discards all that they could have redone. |
| `select` | `revision`, `anchor`, `head` | Show a selection, or a cursor if both ends are equal. |
| `release` | Nothing else | Give up this name in this document, and leave. It makes no revision, and takes no `seq`. |

- A **change** is a list of `{"keep":n}`, `{"insert":"text"}` and `{"delete":n}`, none of them empty. It reads the text from the start, and keeps what's left over.
- **`revision`** is the last one that the client has received, and is never less than in its previous edit. A change or a selection refers to the client's own copy, which is that revision and all the edits that it has sent. It needn't wait for confirmations.
- **`seq`** numbers a writer's edits, undos and redos in a document from 1, across connections. Each becomes exactly one revision, whose change is empty if there was nothing to do.
- A **step** is one or more of a writer's edits, which are undone and redone together. An edit with `"continues":true` joins the step of its writer's previous edit, unless they've sent an undo or a redo since. Any other edit starts one. A character is in the text just when the step that typed it stands, and no step that deleted it stands.

| The server sends | With | Meaning |
|-|-|-|
| `joined` | `revision`, `seq`, `text` | The latest revision, and this writer's last applied `seq`. After a `since` there's no `text`, and every revision after `since` follows. |
| `edited`, `undone`, `redone` | `revision`, `writer`, `seq`, `change`, perhaps `mine`, and for the last two perhaps `restores` | The next revision, which is on disk. Everyone gets it, and for the client that made it it's the confirmation. |
| `duplicate` | `seq` | That request was applied before, so this copy was ignored. |
| `present` | `writer`, and perhaps `anchor` and `head` | Another writer is here, or chose a selection. It's in the text of the last revision sent. |
| `left` | `writer` | They've gone. |
| `released` | | The name is free, and that's on disk. The connection closes, and no later request on it is carried out. |
| `error` | `reason` | The connection closes, and no later request on it is carried out. |

After `too_far_behind`, `full` or `unavailable`, come back as after a dropped connection, since after the last of those the request may have been saved. `conflict` is under "Devices". `replaced` means that the writer joined on another connection. `too_long` means that the text would pass its limit, so join afresh and do without that request. `bad_request`, `wrong_key`, `bad_seq`, `bad_revision` and `out_of_range` are the client's mistakes.

### What a client does
Apply each of your own edits at once, send it, and keep it in a list until it's confirmed. "Devices" says which revisions are your own. Your own `edited` only takes the first request off that list, and your own `undone` or `redone` takes it off too. Shift every other revision, and your own `undone` or `redone`, past each edit in the list in turn, while you shift that edit past it. Then apply it. src/testing/client.tests is such a client, and src/testing/client_app.tests looks after its connections.

To **shift** an incoming change and an edit of yours past each other, first take the notes below. Then walk both a character at a time, and never reorder their parts:
1. If yours inserts, it still does, and the incoming one keeps that character. But skip this rule if the incoming one inserts too, and your character has to wait.
2. Otherwise if the incoming one inserts, it still does, and yours keeps that character.
3. Otherwise both are at the same character. Each does what it did, unless the other deletes it, and then does nothing.
4. When one ends, the rest of the other stays as it is.

**Notes** remember where you typed in text that's since been deleted. When a revision of any kind arrives, number the characters that it deletes from 1. They keep those numbers as it's shifted, even if some drop out. Then, for each unbroken insert in your edit, find the last character before it that the incoming change deletes. If there is one, note the revision and that character's number on the insert's first character. If it's the very character before the insert, also note that your character is *displaced*. Keep an edit's notes until it's confirmed.

A character of yours has to **wait**:
- for an `edited`, if it's displaced.
- for an `undone` or a `redone` that has `restores`, if it's displaced, and the walk has passed fewer of the incoming inserted characters than its *place*, below.
- for any other `undone`, if it has a note for the revision that's being taken back, and the walk has passed fewer of the undo's inserted characters than that note's number. An `undone` takes back its writer's latest `edited` that no other has, so keep a stack of revisions for each writer. If that's empty, nothing waits. The stack can ignore steps and redos, because once a document has had a step of several edits, or one that's redone, every `undone` or `redone` that inserts anything has `restores`.

**`restores`** says where the inserted characters came from. It's a list of `[revision, first, count]`, in the order of the text. Each says that the next `count` of them are those that `revision` deleted, from number `first` on. A `count` of 0 says that that character belongs at this point, but is still out. To find your character's **place**, take the last item for whose `revision` it has a note with a number of at least `first`. Add up the counts of the items before that one, and add `number - first + 1` or its own `count`, whichever is less. With no such item, the place is 0.

After a **dropped connection**, join with `since`, and resend what's unconfirmed, in order. It's best to send it as it was last sent, which with a `device` needn't wait for `joined`. You can also send it as it's been shifted since, with the revision that you have now, and after `too_far_behind` you have to catch up and do that. Such an edit counts as newly typed, so wait for `joined`, and drop the notes of each edit whose `seq` is above the one given there.

A **selection** is sent when it's chosen and to whoever joins, and the client moves it with each later revision. An end inside deleted text goes to where that text was. Text inserted exactly at an end goes before it if it's an edit by the selection's owner, or if that's the start of a selection that isn't empty. Otherwise it goes after. Keep the others' selections in the text of the last revision that you've received, and move them with each revision as it was sent.

Your own selection is in your own copy. Move it with each of your edits as you make it, and with each revision as you apply it, which counts as someone else's edit. The others meet those in another order, and so can end up with it elsewhere. So **send `select` again**, with where you have it now:
- whenever you've shifted a revision past an edit in your list. One `select` does for all that you've just read, and needn't wait for confirmations.
- after each join, once you have the revision that `joined` gives, and have resent your list.

### Devices
A name may be used from several devices in turn, and they share its numbering. So a `seq` doesn't say which of them made a request, and each join should have `"device":{"id":"…","attempt":1}`.

- The **`id`** names one copy of the document, with its list of unconfirmed requests. Make it random, keep it for as long as you keep that copy, and never let two copies share one. Nobody else is sent it.
- The **`attempt`** is at least 1, and higher in each join that you send with that `id` than in the last, whatever became of that. A join gets `replaced`, and changes nothing, if one with as high an `attempt` has succeeded. So once you have `joined`, nothing that you sent on an earlier connection can still be carried out.
- **A revision is your own just if it has `"mine":true`.** Treat any other as another writer's, even if it has your name. It still goes on that name's stack of revisions.
- **Number** each new request one above both your last `seq` and the one in your latest `joined`. Whenever you drop your list and join without `since`, go by that `joined` alone.
- **The first request to arrive with a `seq` is the one that's saved.** If a revision has your name and the `seq` of the first request in your list, but isn't `mine`, then nothing in your list was saved, or ever will be. Tell the user, drop the list and your copy, and join without `since`.
- **`conflict`** refuses a request whose `seq` another device has used. It also refuses an edit or a selection from a copy that's behind another device's edit, or behind one of its own from before the name was released. Join with `since`, and send nothing until you have the revision that `joined` gives. Then, unless the rule above has emptied your list, resend it as shifted.
- If the name was released from another device and someone else still holds it, you get `wrong_key`. You then can't find out which requests in your list were saved, so tell the user that they may not have been.

A client that gives no `device` is never sent `mine` or `conflict`, and takes any revision under its name as its own. That's only safe if no other copy uses the name while it has one, and if it sends nothing on a connection between its join and `joined`. Start to give a `device` only when nothing is unconfirmed.

### Giving up a name
A writer who has joined may send `{"type":"release"}`. Their earlier requests are carried out and confirmed first. Once the release is saved they get `released`, and the others get `left`, as when anyone goes. The text stays as it is, earlier revisions still carry the name, and the same name in other documents isn't affected.

The name is then **free**. The next join under it that succeeds may use any key, the old one included, and that key is the name's from then on. A join that's refused leaves it free, though after `unavailable` or a dropped connection it may have been saved.

Whoever takes it is a new writer, even with the old key:
- Their `joined` gives the name's last applied `seq`, and their numbering goes on from there.
- They have nothing to undo or redo, and their first edit starts a step. Nobody can undo or redo an earlier holder's steps.
- Revisions under the name up to that `seq` are someone else's. So a client that takes a name with `since` applies those as it does any other writer's, and they confirm nothing. With a `device`, go by `mine` as always.

Send nothing after a release. If the connection drops before `released`, come back as usual, and resend what's unconfirmed and then the release. `wrong_key` then means that it was saved, and the name has been taken. To go on writing instead, first wait until all your requests are confirmed, since you may now be the name's next holder.

### Where typing ends up
A **run** is one writer's inserts, each straight after the one before. Of runs that are typed at one place at once, the one whose first key arrives last goes first, and each stays whole. Someone who has received part of a run can type inside that part or at its end, and so split it.

When a deletion that crosses an insert takes the character just before it, the insert goes behind whatever earlier edits have typed at that place. So another writer's text can come into a run where one of its keys was deleted. It can also come in if it was typed beside the run, was moved there by such a deletion, and is resent as shifted.

An **undo** or a **redo** puts a passage back around what was typed inside it, whether the typing arrived before the passage went, while it was going or gone, or after it came back. What was typed there by someone who had seen it go stays in front, and so does an edit that was resent as shifted past that. The limits are:
- If an insert stands in an order with another writer's text that the passage doesn't allow, the order stays. The one that arrived first goes back in its place, and the other stays next to it. Text that another undo or redo restored counts as such text.
- An insert that arrives after the undo or redo is placed by counting characters, which can miss in two cases. It lands too far on if the passage came back shorter, because some of its typing had been undone. It can land too early if the passage was deleted in several edits, and the insert's writer had deleted some of it too.
- Until a document has had a step of several edits or a redo, an insert that arrives after the undo of the passage that it was typed in stays in front of any deleted text there whose typing stands. A redo then puts back in front of it only what comes before that deleted text.

### Limits
A text has up to 1,000,000 characters, a document 256 connected writers, a client's line 16 MiB (4 KiB for a join), a name or a device's `id` 200 bytes, and a key 16 to 200 bytes. The server's own lines can be longer. An edit or a selection can be up to 10,000 revisions behind, or fewer if the changes are huge or the edit cuts them into very many pieces. Catching up has no limit. A step can be undone at least until it and those after it have deleted 1,000,000 characters. It can be redone at least until its undo and later revisions have removed more than 1,000,000. It's never undone or redone in part.

An edit, an undo or a redo takes time for the places that it changes, and not for the text between them, deleted or not. But an insert whose place was deleted before it arrived takes time for all the text from its edit's first change to that place. Each edit also takes time for every part of the revisions that it missed, though only the first to cross one takes time for its characters.

## What's proved
The proofs are about the server's functions that carry out a request and choose what to send. They share these gaps:
- They trust the store, and say nothing of a disk that fails, or of a call that panics or runs out of memory.
- Those about the text hold while a document is open. It's closed whenever everyone has left, and that it reopens as it was is only tested.
- Several need a *sound history*: revisions have no gaps, each request is one of them, and each writer's undo stack has just their own steps that stand. A new data folder has one, and every change is proved to keep it. Nothing checks that of data from an earlier version.

Editing:
- **Copies agree.** If a writer's copy will match the server's text once they've received what they missed, it still will after their next edit. Each revision's change leads from the server's last text to its next. That a client shifts changes as the server does is only tested.
- **Typing survives.** All that an edit types is in the text after it, in order, whatever was deleted around it. The edit removes nothing that its writer hadn't seen.
- **An insert lands where it was typed.** It goes straight after the character that it was typed after, in front of any typing there that its writer missed. That isn't proved if a missed revision deleted that character, or if the writer missed both an edit and its undo. Where the insert goes then is only tested, apart from the simplest case of one deletion and its undo.
- **A request is applied once.** A writer's next edit, undo or redo makes exactly one revision, unless it's refused, and a resent one changes nothing. A device only gets `duplicate` for a `seq` that's no later than the last one that's saved for it. No revision is ever changed or removed.
- **A valid edit, undo or redo is only refused for a limit.** It gets `too_long` or `full`, or if it's an edit, `too_far_behind`. An edit that "Devices" gives `conflict` doesn't count as valid. That one within the limits is accepted is only tested.
- **Selections stay with their text, as the server has them.** Through each revision, every character that's left stays on its side of both ends. Typing at an end goes to the side that the protocol gives, unless the character on the other side is deleted. Shifting a new selection past what its writer had missed, and announcing it, are only tested. So is that the writer's own client has it in the same place.

Undo and redo:
- **What's in the text.** Each character has a record of the steps that typed and deleted it. It's in the text just when its record says that the first stands and none of the others do. An undo or a redo changes only its own step's part of the records. The next four rules rely on those records. That they stay right over a whole session, and that nothing is forgotten too soon, is only tested.
- **An edit never joins someone else's step.** It only joins a step if it has `continues`, and then its own writer's latest. Just when a step ends is only tested.
- **An undo spares other typing.** It takes back all of its writer's latest step that stands, and every character that another step typed stays, in order. It does nothing if they have no such step, or that one has been forgotten.
- **A redo removes only what its step deleted.** It reverses all of its writer's latest undo that's still to be redone, unless that's been forgotten. Their new edit leaves them nothing to redo. That the undo is their own is checked on every redo.
- **A redo cancels an undo.** If a writer undoes a step and their redo is the next revision, the text is as it was, and each character is still its author's.

Names:
- **A name needs its key.** A join under a name that's held gets `wrong_key`, and changes nothing, unless its key has the saved hash. That hash is never swapped for another, and only a release removes it. The right key never gets `wrong_key`, but that its join succeeds is only tested.
- **A device's late join is refused.** A join only succeeds if its `attempt` is above the one that's saved for its device, and it saves its own. That nothing else changes that number is only tested.
- **Only its holder frees a name.** A release succeeds just when its connection is the one that's joined under the name. It leaves the name with no key and nobody connected, and changes no text, revision, `seq` or other name. Confirming the earlier requests first, and sending `released` only once it's saved, are only tested.
- **Any key can take a free name.** None gets `wrong_key`, and a join that succeeds saves its own. That the name stays free until then is only tested.
- **A name's steps aren't passed on.** Its next holder can't undo or continue an earlier holder's step. That they can't redo one is checked on every redo.
- **Leaving frees one seat.** It takes out that connection and no other, and closes a document that has nobody left. That this happens for every connection that ends is only tested.

Messages:
- **No revision is skipped.** A connection's next messages are made from the revisions after the last that it was told of, once each, in order and as they were saved. Starting a connection at the right revision, with that revision's text or from its `since`, is only tested. So are waking it and sending the messages.
- **Only your own revisions are `mine`.** Each revision is saved with the device whose connection made it, and is marked `mine` just for a connection with that name and device.
- **Changes mean the same on the wire.** Converting a change to or from the protocol's parts doesn't alter what it does. Reading and writing the JSON is only tested.

## What's checked as it runs
- When a document is opened, nothing in its saved text may be dated later than the revision that saved it, and each character has to be shown just if its record says so. The proofs of undo and redo rely on that.
- On every undo and redo, the step has to be the writer's own, and made since their name was last released, which also covers data from an earlier version.

## What's only tested
- The whole round trip, from a line that's read to the lines that are sent. Three independent clients go through random delays, drops and power failures, and have to end with the same text, which without steps and redos has to be the one that they meant.
- That with two devices under one name, releases, and abandoned connections whose lines arrive at any later time, every copy ends with the same text, and each key is either saved once or known not to be.
- That once all is delivered, those who were there and a newcomer have each selection where its owner does.
- That a revision that crossed no deletion only rewrites the pages that it changes, and that what a keystroke saves doesn't grow with a paste that it missed. test/run.stet times those on the built server.
- That runs stay whole over many keystrokes, and that an undo or a redo puts a passage back around what was typed inside it, with `restores` too. Drawn sessions of four writers try both.
- That through any mix of steps, undos and redos, the text has the characters that a slow model gives, even as names change hands.
- That a confirmed edit or release survives a crash, a power failure or a disk fault, and that a document reopens with the same text and the same marks.
- That nothing anyone else is sent depends on a writer's key, apart from whether a guess is right. How long a reply takes isn't compared.
- Who is present, the timeouts, and the limits. test/run.stet tries the largest sizes on the built server, and checks that its files are private and hold no key.
