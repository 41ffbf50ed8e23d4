# The protocol
This page is for someone who is writing a client. It lists the messages, and then gives a client's rules in the order that they're needed. [README.md](README.md) has the limits on sizes.

## Messages
Each message is a line of UTF-8 JSON, whose `type` is in the first column. Counts and positions are in Unicode code points.

| A client sends | With | To |
|-|-|-|
| `join` | `document`, `writer`, `key`, `device`, and perhaps `since` | Open a document, which starts empty at revision 0. This is the first line. |
| `edit` | `seq`, `revision`, `change`, and perhaps `continues` | Change the text. |
| `undo` | `seq` | Take back this writer's latest step that still stands. |
| `redo` | `seq` | Make the step that this writer most recently undid, and hasn't redone, stand again. Their own new edit discards all that they could have redone. |
| `select` | `revision`, `anchor`, `head` | Show a selection, or a cursor if both ends are equal. |
| `release` | Nothing else | Give up this name in this document, and leave. It makes no revision, and takes no `seq`. |

- A **change** is a list of `{"keep":n}`, `{"insert":"text"}` and `{"delete":n}`, none of them empty. It reads the text from the start, and keeps what's left over.
- **`revision`** is the last one that the client has received, and is never less than in its previous edit. A change or a selection refers to the client's own copy, which is that revision and all the edits that it has sent. It needn't wait for confirmations.
- **`seq`** numbers a writer's edits, undos and redos in a document from 1, across connections. Each becomes exactly one revision, whose change is empty if there was nothing to do.
- A **step** is one or more of a writer's edits, which are undone and redone together. An edit with `"continues":true` joins the step of its writer's previous edit, unless they've sent an undo or a redo since. Any other edit starts one. A character is in the text just when the step that typed it stands, and no step that deleted it stands.

| The server sends | With | Meaning |
|-|-|-|
| `joined` | `revision`, `seq`, `text` | The latest revision, and this writer's last applied `seq`. After a `since` there's no `text`, and every revision after `since` follows. |
| `edited`, `undone`, `redone` | `revision`, `writer`, `seq`, `change`, perhaps `mine`, and for the last two perhaps `restores` | The next revision, which is on disk. Everyone gets it, and for the client that made it it's the confirmation. |
| `duplicate` | `seq` | That request was applied before, so this copy was ignored. |
| `present` | `writer`, and perhaps `anchor` and `head` | Another writer is here, or chose a selection. It's in the text of the last revision sent. |
| `left` | `writer` | They've gone. |
| `released` | | The name is free, and that's on disk. The connection closes, and no later request on it is carried out. |
| `error` | `reason` | The connection closes, and no later request on it is carried out. |

## What a client does
src/testing/client.tests is a client that follows these rules, and src/testing/client_app.tests looks after its connections.

### 1. Keep a copy
For each document, a client keeps:
- its **copy** of the text, and the number of the last revision that it has received.
- its **list** of the requests that it has made and that aren't confirmed, in order.
- a **stack** for each writer's name, of the revisions that were that name's edits and haven't been taken back.
- a device **`id`**, which names this one copy with its list. Make it random, keep it for as long as you keep the copy, and never let two copies share one. Nobody else is sent it. It's needed because a name may be used from several devices in turn, and they share its numbering, so a `seq` doesn't say which of them made a request.

### 2. Join

    {"type":"join","document":"plan","writer":"ann","key":"…","device":{"id":"…","attempt":1}}

The first **`key`** used with a name in a document is that name's until it's released, so make it random.

The **`attempt`** is at least 1, and higher in each join that you send with that `id` than in the last, whatever became of that. A join gets `replaced`, and changes nothing, if one with as high an `attempt` has succeeded. So once you have `joined`, nothing that you sent on an earlier connection can still be carried out.

If you have no copy, `joined` gives you the text. If you have one, give the last revision that you received as **`since`**, and go on as section 7 says.

### 3. Send edits, undos and redos
Apply each of your own edits to your copy at once. Send each edit, undo and redo, and keep it in your list until it's confirmed.

Number each new request one above both your last `seq` and the one in your latest `joined`. Whenever you drop your list and join without `since`, go by that `joined` alone.

### 4. Receive revisions
Push the revision of each `edited` on the stack for its writer's name. An `undone` takes back the revision on top of that stack, if there is one, so pop it. Then do the first of these that applies:
1. **It has `"mine":true`.** Only such a revision is your own. Take the first request off your list. An `edited` needs nothing more, and an `undone` or a `redone` is shifted and applied as in the last case.
2. **It has your name, and the `seq` of the first request in your list.** The first request to arrive with a `seq` is the one that's saved, and this was another device's. Nothing in your list was saved, or ever will be. Tell the user, drop the list and your copy, and join without `since`.
3. **It's any other.** Treat it as another writer's, even if it has your name. Shift it past each edit in your list in turn, while you shift that edit past it. Then apply it.

### 5. Shift changes past each other
To shift an incoming change and an edit of yours past each other, take notes, work out the waits, and then walk both.

**Notes** remember where you typed in text that's since been deleted. When a revision of any kind arrives, number the characters that it deletes from 1. They keep those numbers as it's shifted, even if some drop out. Then, for each unbroken insert in your edit, find the last character before it that the incoming change deletes. If there is one, note the revision and that character's number on the insert's first character. If it's the very character before the insert, also note that your character is *displaced*. Keep an edit's notes until it's confirmed.

The **wait** of a character that you insert is how many of the incoming inserted characters it lets go first. It's 0 except in these cases:
- For an `edited`, a displaced character waits for all of them.
- For an `undone` without `restores`, a character that has a note for the revision that's being taken back waits for that note's number. If the stack was empty, nothing waits. The stack can ignore steps and redos, because once a document has had a step of several edits, or one that's redone, every `undone` or `redone` that inserts anything has `restores`.
- For an `undone` or a `redone` that has `restores`, a displaced character's wait comes from that, as follows.

**`restores`** says where the inserted characters came from. It's a list of `[revision, first, count]`, in the order of the text. Each says that the next `count` of them are those that `revision` deleted, from number `first` on. A `count` of 0 says that that character belongs at this point, but is still out. To find your character's wait, take the last item for whose `revision` it has a note with a number of at least `first`. Add up the counts of the items before that one, and add `number - first + 1` or its own `count`, whichever is less. With no such item, the wait is 0.

**Walk** both changes a character at a time, and never reorder their parts:
1. If yours inserts, it still does, and the incoming one keeps that character. But skip this rule if the incoming one inserts too, and the walk has passed fewer of its inserted characters than your character's wait.
2. Otherwise if the incoming one inserts, it still does, and yours keeps that character.
3. Otherwise both are at the same character. Each does what it did, unless the other deletes it, and then does nothing.
4. When one ends, the rest of the other stays as it is.

### 6. Move selections
The server sends a selection when it's chosen and to whoever joins, and a client moves it with each later revision. An end inside deleted text goes to where that text was. Text inserted exactly at an end goes before it if it's an edit by the selection's owner, or if that's the start of a selection that isn't empty. Otherwise it goes after. An undo or a redo never counts as its owner's edit.

Keep the others' selections in the text of the last revision that you've received, and move them with each revision as it was sent.

Your own selection is in your own copy. Move it with each of your edits as you make it, and with each revision as you apply it, which counts as someone else's edit. The others meet those in another order, and so can end up with it elsewhere. So **send `select` again**, with where you have it now:
- whenever you've shifted a revision past an edit in your list. One `select` does for all that you've just read, and needn't wait for confirmations.
- after each join, once you have the revision that `joined` gives, and have resent your list.

### 7. Come back
After a dropped connection, join with `since`, and resend your list in order. There are two ways to resend it:
- **As it was last sent.** This is best, and needn't wait for `joined`.
- **As shifted,** which is as it stands now, with the revision that you have now. Such an edit counts as newly typed, so wait for `joined`, and drop the notes of each edit whose `seq` is above the one given there.

An `error` ends the connection too, and its `reason` says what to do:

| Reason | Meaning | What to do |
|-|-|-|
| `full`, `unavailable` | The server has no room, or is stopping, or its disk failed. After `unavailable` the request may have been saved. | Come back as after a dropped connection. |
| `too_far_behind` | The request missed too much to be shifted. | Come back, catch up, and resend as shifted. |
| `conflict` | Another device has used the request's `seq`. Or an edit or a selection is from a copy that's behind another device's edit, or behind one of its own from before the name was released. | Join with `since`, and send nothing until you have the revision that `joined` gives. Then, unless section 4 has emptied your list, resend it as shifted. |
| `replaced` | The writer has joined on another connection, or this join's `attempt` was too low. | |
| `too_long` | The text would pass its limit. | Join afresh, and do without that request. |
| `wrong_key` | The name belongs to another key. That's the client's mistake, unless the name was released, perhaps from another device, and someone else holds it now. | You can't find out which requests in your list were saved, so tell the user that they may not have been. |
| `bad_request`, `bad_seq`, `bad_revision`, `out_of_range` | These are the client's mistakes. | |

### 8. Give up a name
A writer who has joined may send `{"type":"release"}`, and should send nothing after it. Their earlier requests are carried out and confirmed first. Once the release is saved they get `released`, and the others get `left`, as when anyone goes. The text stays as it is, earlier revisions still carry the name, and the same name in other documents isn't affected.

If the connection drops before `released`, come back as usual, and resend your list and then the release. `wrong_key` then means that it was saved, and the name has been taken. To go on writing instead, first wait until all your requests are confirmed, since you may now be the name's next holder.

The name is **free** once it's released. The next join under it that succeeds may use any key, the old one included, and that key is the name's from then on. A join that's refused leaves it free, though after `unavailable` or a dropped connection it may have been saved.

Whoever takes it is a new writer, even with the old key:
- Their `joined` gives the name's last applied `seq`, and their numbering goes on from there.
- They have nothing to undo or redo, and their first edit starts a step. Nobody can undo or redo an earlier holder's steps.

## Older clients, which give no device
The server still accepts a join with no `device`, and never sends that client `mine` or `conflict`. Such a client takes any revision under its name as its own. The exception is when it takes a free name with `since`: revisions up to the `seq` in that `joined` are someone else's, so it applies them as it does any other writer's, and they confirm nothing.

That's only safe if no other copy uses the name while it has one, and if it sends nothing on a connection between its join and `joined`. Start to give a `device` only when nothing is unconfirmed.

## Where typing ends up
A **run** is one writer's inserts, each straight after the one before. Of runs that are typed at one place at once, the one whose first key arrives last goes first, and each stays whole. Someone who has received part of a run can type inside that part or at its end, and so split it.

When a deletion that crosses an insert takes the character just before it, the insert goes behind whatever earlier edits have typed at that place. So another writer's text can come into a run where one of its keys was deleted. It can also come in if it was typed beside the run, was moved there by such a deletion, and is resent as shifted.

An **undo** or a **redo** puts a passage back around what was typed inside it, whether the typing arrived before the passage went, while it was going or gone, or after it came back. What was typed there by someone who had seen it go stays in front, and so does an edit that was resent as shifted past that. The limits are:
- If an insert stands in an order with another writer's text that the passage doesn't allow, the order stays. The one that arrived first goes back in its place, and the other stays next to it. Text that another undo or redo restored counts as such text.
- An insert that arrives after the undo or redo is placed by counting characters, which can miss in two cases. It lands too far on if the passage came back shorter, because some of its typing had been undone. It can land too early if the passage was deleted in several edits, and the insert's writer had deleted some of it too.
- Until a document has had a step of several edits or a redo, an insert that arrives after the undo of the passage that it was typed in stays in front of any deleted text there whose typing stands. A redo then puts back in front of it only what comes before that deleted text.
