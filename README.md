# Joint Text Editor
This is a TCP server that lets several people type into one plain-text document at once. Each writer sees their own keys immediately, and the server merges edits that cross, by operational transformation, so that everyone ends up with the same text. Cursors and selections move with the text, a writer whose connection drops is sent what they missed, and each writer can undo and redo only their own work.

It's only the server. An editor talks to it in lines of JSON, and [PROTOCOL.md](PROTOCOL.md) says how to write one. To work on the server itself, start with [DESIGN.md](DESIGN.md).

## Run it
Build the server, and start it with an address to listen on and a folder for its documents:

    stet build
    tmp/main --listen 127.0.0.1:7000 --data data

Anyone who can reach the port can open any document, and nothing is encrypted, so keep it on a network that you trust.

## Try it
Start the server with a new data folder, and paste this into bash in another terminal. It opens one connection for Ann and one for Bob. Each `ask` sends a line, and prints what that writer has been sent.

    exec 3<>/dev/tcp/127.0.0.1/7000 4<>/dev/tcp/127.0.0.1/7000
    ask() { echo "$2" >&$1; timeout 0.3 cat <&$1; }
    ask 3 '{"type":"join","document":"plan","writer":"ann","key":"a secret of at least 16 bytes","device":{"id":"laptop","attempt":1}}'
    ask 3 '{"type":"edit","seq":1,"revision":0,"change":[{"insert":"one three"}]}'
    ask 4 '{"type":"join","document":"plan","writer":"bob","key":"and another secret for bob","device":{"id":"desk","attempt":1}}'
    ask 4 '{"type":"edit","seq":1,"revision":1,"change":[{"keep":4},{"insert":"two "}]}'
    ask 3 '{"type":"edit","seq":2,"revision":1,"change":[{"delete":9}]}'
    ask 3 '{"type":"undo","seq":3}'
    ask 3 '{"type":"undo","seq":4}'
    ask 3 '{"type":"redo","seq":5}'

Ann writes `one three`. Each request has its writer's next number as `seq`, and each edit says which `revision` of the text its writer had last received. Bob types `two ` inside the passage that Ann is deleting, so the text becomes `two `. Her first undo makes it `one two three`. Her second takes back her own words and leaves his, so it's `two ` again. Her redo puts them back around his. Each of those is a new revision, which everyone is sent, and which is marked `"mine":true` for the device that made it.

What one undo takes back is called a *step*. Here each step is one edit, but a client can join several into one, so that a word or a phrase is undone together. A real client makes its key and its device's `id` at random, and raises `attempt` each time that it joins.

## Limits
- A text can have 1,000,000 characters, and a document 256 connected writers.
- A client's line can have 16 MiB, or 4 KiB if it's a join. The server's own lines can be longer. A name or a device's `id` can have 200 bytes, and a key has 16 to 200.
- An edit or a selection can be up to 10,000 revisions behind, or fewer if the changes are huge or the edit cuts them into very many pieces. Catching up has no limit.
- A step can be undone at least until it and those after it have deleted 1,000,000 characters. It can be redone at least until its undo and later revisions have removed more than 1,000,000. It's never undone or redone in part.

An edit, an undo or a redo takes time for the places that it changes, and not for the text between them, deleted or not. But an insert whose place was deleted before it arrived takes time for all the text from its edit's first change to that place. Each edit also takes time for every part of the revisions that it missed, though only the first to cross one takes time for its characters.

These shortcomings are known:
- A client that closes its sending side may not get all that it missed, and gets no error. One got 783 of 3,000 revisions.
- A slow reader gets no `left` if a name is released and taken again before they catch up.
- If memory is limited, a huge paste can reset other connections. With `STET_MEMORY=1G`, a paste of 1,000,000 emoji reset 170 of 255. The text was saved.
- If the journal, where the server saves its latest changes, is cut short after a kill, the server can start without edits that it had confirmed, and only its log says so. If it's cut short after a clean stop, the server refuses to start.

## What's proved
`stet prove --thorough` checks the proofs, which hold for every input. They're about the server's functions that carry out a request and choose what to send. They share these gaps:
- They trust the store, and say nothing of a disk that fails, or of a call that panics or runs out of memory.
- Those about the text hold while a document is open. It's closed whenever everyone has left, and that it reopens as it was is only tested.
- Several need a *sound history*: revisions have no gaps, each request is one of them, and each writer's undo stack has just their own steps that stand. A new data folder has one, and every change is proved to keep it. Nothing checks that of data from an earlier version.

### Editing
- **Copies agree.** If a writer's copy will match the server's text once they've received what they missed, it still will after their next edit. Each revision's change leads from the server's last text to its next. That a client shifts changes as the server does is only tested.
- **Typing survives.** All that an edit types is in the text after it, in order, whatever was deleted around it. The edit removes nothing that its writer hadn't seen.
- **An insert lands where it was typed.** It goes straight after the character that it was typed after, in front of any typing there that its writer missed. That isn't proved if a missed revision deleted that character, or if the writer missed both an edit and its undo. Where the insert goes then is only tested, apart from the simplest case of one deletion and its undo.
- **A request is applied once.** A writer's next edit, undo or redo makes exactly one revision, unless it's refused, and a resent one changes nothing. A device only gets `duplicate` for a `seq` that's no later than the last one that's saved for it. No revision is ever changed or removed.
- **A valid edit, undo or redo is only refused for a limit.** It gets `too_long` or `full`, or if it's an edit, `too_far_behind`. An edit that PROTOCOL.md gives `conflict` doesn't count as valid. That one within the limits is accepted is only tested.
- **Selections stay with their text, as the server has them.** Through each revision, every character that's left stays on its side of both ends. Typing at an end goes to the side that the protocol gives, unless the character on the other side is deleted. Shifting a new selection past what its writer had missed, and announcing it, are only tested. So is that the writer's own client has it in the same place.

### Undo and redo
- **What's in the text.** Each character has a record of the steps that typed and deleted it. It's in the text just when its record says that the first stands and none of the others do. An undo or a redo changes only its own step's part of the records. The next four rules rely on those records. That they stay right over a whole session, and that nothing is forgotten too soon, is only tested.
- **An edit never joins someone else's step.** It only joins a step if it has `continues`, and then its own writer's latest. Just when a step ends is only tested.
- **An undo spares other typing.** It takes back all of its writer's latest step that stands, and every character that another step typed stays, in order. It does nothing if they have no such step, or that one has been forgotten.
- **A redo removes only what its step deleted.** It reverses all of its writer's latest undo that's still to be redone, unless that's been forgotten. Their new edit leaves them nothing to redo. That the undo is their own is checked on every redo.
- **A redo cancels an undo.** If a writer undoes a step and their redo is the next revision, the text is as it was, and each character is still its author's.

### Names
- **A name needs its key.** A join under a name that's held gets `wrong_key`, and changes nothing, unless its key has the saved hash. That hash is never swapped for another, and only a release removes it. The right key never gets `wrong_key`, but that its join succeeds is only tested.
- **A device's late join is refused.** A join only succeeds if its `attempt` is above the one that's saved for its device, and it saves its own. That nothing else changes that number is only tested.
- **Only its holder frees a name.** A release succeeds just when its connection is the one that's joined under the name. It leaves the name with no key and nobody connected, and changes no text, revision, `seq` or other name. Confirming the earlier requests first, and sending `released` only once it's saved, are only tested.
- **Any key can take a free name.** None gets `wrong_key`, and a join that succeeds saves its own. That the name stays free until then is only tested.
- **A name's steps aren't passed on.** Its next holder can't undo or continue an earlier holder's step. That they can't redo one is checked on every redo.
- **Leaving frees one seat.** It takes out that connection and no other, and closes a document that has nobody left. That this happens for every connection that ends is only tested.

### Messages
- **No revision is skipped.** A connection's next messages are made from the revisions after the last that it was told of, once each, in order and as they were saved. Starting a connection at the right revision, with that revision's text or from its `since`, is only tested. So are waking it and sending the messages.
- **Only your own revisions are `mine`.** Each revision is saved with the device whose connection made it, and is marked `mine` just for a connection with that name and device.
- **Changes mean the same on the wire.** Converting a change to or from the protocol's parts doesn't alter what it does. Reading and writing the JSON is only tested.

## What's checked as it runs
- When a document is opened, nothing in its saved text may be dated later than the revision that saved it, and each character has to be shown just if its record says so. The proofs of undo and redo rely on that.
- On every undo and redo, the step has to be the writer's own, and made since their name was last released, which also covers data from an earlier version.

## What's only tested
`stet test --thorough --scripts` runs the tests. Besides the gaps that are named above, these are tested and not proved:
- The whole round trip works, from a line that's read to the lines that are sent. Three independent clients go through random delays, drops and power failures, and have to end with the same text, which without steps of several edits or redos has to be the one that they meant.
- Every copy ends with the same text, and each key is either saved once or known not to be, even with two devices under one name, releases, and abandoned connections whose lines arrive at any later time.
- Once all is delivered, those who were there and a newcomer have each selection where its owner does.
- A run of typing stays whole over many keystrokes, and an undo or a redo puts a passage back around what was typed inside it. Random sessions of four writers try both.
- Through any mix of steps, undos and redos, the text has the characters that a slow model gives, even as names change hands.
- A confirmed edit or release survives a crash, a power failure or a disk fault, and a document reopens with the same text and the same record of who typed it.
- A revision that crossed no deletion only rewrites the parts of the saved text that it changes, and what a keystroke saves doesn't grow with a paste that it missed. test/run.stet times those on the built server.
- Nothing that anyone else is sent depends on a writer's key, apart from whether a guess is right. How long a reply takes isn't compared.
- Writers hear who is present, and the timeouts and the limits are kept. test/run.stet tries the largest sizes on the built server, and checks that its files are private and hold no key.
