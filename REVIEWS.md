# Reviews
Bugs 1 to 4 below have since been fixed, as has the edit that was lost when one key was used from two devices.

## 2027-01-07, of 59f746a
This looked where the review below didn't. It found two more bugs, which are numbered on from that one's. The code is the same, so those are still open.

### Bugs
**3. A writer's copy ends up different from everyone else's, if a try at reconnecting that they gave up on arrives late.** The text is `abc`, at revision 1. Bob types `X` after `b`, and his connection drops before that arrives. Ann deletes all three characters, which is revision 2. Then:

1. Bob connects, and sends a join with `since` 1, and his edit as it was last sent. The network holds up both lines, so he gives up on that connection. (The test just wrote them late.)

       {"type":"edit","seq":1,"revision":1,"change":[{"keep":2},{"insert":"X"}]}

2. He joins on another, with `since` 1, and gets `joined` with `seq` 0, and revision 2. He resends the edit as shifted, and so drops its notes, as README.md says.

       {"type":"edit","seq":1,"revision":2,"change":[{"insert":"X"}]}

3. Ann undoes, which is revision 3, and Bob receives it.
4. The two lines of step 1 arrive, ahead of the edit of step 2.
5. Bob gets `replaced`, joins again with `since` 3, and gets revision 4, which confirms his `seq` 1.

- Right answer: everyone has the same text (rule 1), whether that's `abXc` or `Xabc`. Bob used only the two ways of resending that README.md gives. If the late lines never arrive, he and the server both have `Xabc`.
- What it did: the server has `abXc`, and Bob has `Xabc`. Both are at revision 4, with nothing unconfirmed.

**4. After a long passage is deleted, each press of the Delete key at that place is 200 times slower than Backspace, and holds up every other document.** Ann pastes 906,000 characters, and sends `[{"keep":3000},{"delete":900000}]`, which leaves 6,000. She then holds down Delete, which sends `[{"keep":3000},{"delete":1}]` 1,000 times. Each is at the latest revision, and nobody else is in the document.

- Right answer: all are confirmed in about a second. 1,000 presses of Backspace from the same place took 0.8 s, and the server wrote 12 MB.
- What it did: it took 166 s, and wrote 4,600 MB. Meanwhile a typical edit in another document took 110 ms, up from 0.8 ms. It's as slow for another writer after a restart. After deleting 100,000 characters, a press took 18 ms.
- Typing with two cursors is as slow, with nothing deleted. In a text of 800,000 characters, each `[{"keep":5},{"insert":"a"},{"keep":799000},{"insert":"a"}]` took 158 ms, and wrote 4.5 MB.

**Bug 1 needs no replacement.** The text is `abc`, and Ann has selected a cursor at 2. Bob types `XYZ` after `a`, and then Ann's Backspace over `b` arrives, both at revision 1. The text is `aXYZc`. README.md's rules put her cursor at 1 in her own copy, and whoever joins is told 4.

### For the owner to decide
- **A slow reader may never hear that a name changed hands.** Bob stops reading during some long pastes by `editor`, who releases, and Cy takes the name. Bob then gets the revisions and a second `present` for `editor`, but no `left`, though the ticket and README.md say that the others get one.
- **One long paste can drop most of a full room, if memory is limited.** With `STET_MEMORY=1G`, a paste of 1,000,000 emoji reset 172 of the 255 other connections, with no `error`. All could join again. Without that limit nobody was dropped, and the server took 2.3 GB.
- **A client that closes its sending side isn't sent all that it missed.** One that joined with `since` 0 and did that got 783 of 3,003 revisions, and no `error`. A script that pipes a join into the server would meet this.

### What else was tried
All of this was on the built server, and none of it found a fault.
- Data from the builds at 76fc1e1, 8a6a94f and 7cf87e9, both straight to this one and through each in turn. In 600 documents with crossing edits, copies agreed, undoing everything left an empty text, and every name could be released.
- Writes that really failed, by a limit on the size of files, 25 times among four writers, with kills. All 6,161 confirmed revisions were kept, and no others. A real power failure still hasn't been tried.
- Each data file removed, cut in half, or with a bit flipped, after a clean stop. The server refused to start, or ended the connections that needed the damaged part, or was unaffected. It never gave a wrong text. A folder behind a link worked, and one that was replaced while in use got `unavailable`.
- Forgetting at its real size: 3,400 drawn edits, undos and redos of up to 1,000,000 characters, with kills, against a model that never forgets. The text always matched, and none of the 72 forgotten undos and redos came sooner than README.md allows.
- The most finely cut steps that could be devised, over other writers' undone ones, and reopening after them. The slowest undo took 8 s, and the server took up to 950 MB.
- 8,000 idle connections, 255 joins at once to the longest text, filling the memory with open documents, and 12,000 undos in a row followed by an edit.

## 2027-01-07, of 3d3c555
Two bugs were found. Neither loses text or makes copies differ.

### Bugs
**1. Everyone else sees a writer's cursor in the wrong place, if their typing crosses a replacement of the text before it.** The text is `a cat sat`, at revision 1, which Ann wrote. These arrive in this order:

    ann: {"type":"select","revision":1,"anchor":5,"head":5}
    bob: {"type":"edit","seq":1,"revision":1,"change":[{"keep":2},{"delete":3},{"insert":"dog"}]}
    ann: {"type":"edit","seq":2,"revision":1,"change":[{"keep":5},{"insert":"s"}]}

- Right answer: the text is `a dogs sat`, and Ann's cursor is at 6, after her `s`. She typed exactly at her cursor, so README.md's rules put it there in her own copy, and rule 6 keeps it with that text. The server also says 6 if the two edits arrive in the other order.
- What it did: whoever joins gets `{"type":"present","writer":"ann","anchor":2,"head":2}`, which is in front of `dog`. It's still 2 after her next key. Nothing tells her client to select again.

**2. Resending keystrokes takes minutes if the writer missed one long paste.** The text has 2,000 characters, at revision 1, and Bob's connection drops. Ann pastes 900,000 characters at the end. Bob joins with `since` 1, and resends 8,000 keystrokes as they were last sent, which README.md calls best. Number `i`, from 0, has `seq` `i + 1`, `revision` 1, and a change that keeps `100 + i` and inserts `b`.

- Right answer: all are confirmed in seconds, since each is one character and crosses one revision. Sent with `revision` 2, the same keystrokes took 10 s, and the server wrote 146 MB.
- What it did: it took 164 s, and wrote 7,200 MB. Meanwhile a typical edit in another document took 11 ms, up from 1.6 ms. With 2,000 keystrokes it took 41 s, and with those and a paste of 100,000 characters, 5.5 s.

### For the owner to decide
Each of these was seen, and could hurt a user. README.md or NOTES.md allows all but the first two, on which they're silent.
- **An edit can be lost without warning if one key is used from two devices.** Ann's laptop is offline, holding her `seq` 2. She releases from her phone. Cy takes the name, makes `seq` 2, and releases. The laptop comes back with `since`, and nothing in `joined` says that it's now a new holder. Cy's revision looks like its confirmation, and its own edit gets `duplicate`.
- **A journal that's cut short loses confirmed edits.** With `state.0` cut in half, the server started with 349 of 400 of them, and only its log said so. With that file nearly empty or missing, it refused to start.
- **A release can't be taken back.** Ann deletes her text, releases, and joins again with the same key. Her undo does nothing. This is the open question in NOTES.md.
- **One writer can use up everyone's undo.** Ann deletes 3 characters. Bob twice pastes and deletes 800,000. Her undo is then empty, just as if she had nothing to undo.
- **A selection doesn't come back with its text.** Bob has `cd` of `abcdef` selected. Ann deletes it all and undoes that, and Bob has a cursor at 0.
- **Typing can be out of place after an undo,** as "Where typing ends up" says. Ann deletes `cdef` from `abcdef`. Unaware of that, Cy types `X` at the end, and then Bob types `Y` after `c`. Her undo gives `abcdefXY`. Typing also landed too early in drawn sessions where its writer had deleted some of the passage too.
- **An undo can bring back what someone else deleted too.** Ann and Bob both delete `cd` at once, and hers arrives first. Her undo restores it.

### What else was tried
All of this was on the built server, with a client written afresh from README.md.
- 2,000 drawn sessions of two to four writers, with steps, undos, redos, releases, both ways of resending, and in some, long texts and kills. All copies agreed, and matched a model of which characters should be there.
- 780 sessions without steps or redos got the same revisions as from the build at 0cfc930 (rule 12). Another 1,000 began on that build, and went on with its data on this one.
- 38,000 short sessions that compared the text's order with what a typist had seen. With one typist who deleted nothing, it never differed. The 19 shortest differences in the other kinds were read, and each involved another writer's text at that place, or a typist who had deleted some of the passage.
- Six callers racing to take, edit under and release one name, through 30 kills and shutdowns. No confirmed edit was lost or doubled, and nothing behind a release was carried out. A join that's refused by a full room left the name free.
- Malformed and odd JSON, names with NUL and control characters, a slow reader with lines behind a release, and a second server on the same folder.
- Over 1,300 drawn pastes, replacements, undos and redos of up to 1,000,000 characters. None failed. The slowest of those made by hand, redoing a step that replaced every character one by one, took 7 s.
- 5,000 keystrokes resent past 9,000 missed ones took 85 s.
