# Reviews

## 2027-01-07, of 3d3c555
Two bugs were found. Neither loses text or makes copies differ.

### Bugs
**1. Everyone else sees a writer's cursor in the wrong place, if their typing crosses a replacement of the text before it.** The text is `a cat sat`, at revision 1, which Ann wrote. These arrive in this order:

    ann: {"type":"select","revision":1,"anchor":5,"head":5}
    bob: {"type":"edit","seq":1,"revision":1,"change":[{"keep":2},{"delete":3},{"insert":"dog"}]}
    ann: {"type":"edit","seq":2,"revision":1,"change":[{"keep":5},{"insert":"s"}]}

- Right answer: the text is `a dogs sat`, and Ann's cursor is at 6, after her `s`. She typed exactly at her cursor, so README.md's rules put it there in her own copy, and rule 6 keeps it with that text. The server also says 6 if the two edits arrive in the other order.
- What it did: whoever joins gets `{"type":"present","writer":"ann","anchor":2,"head":2}`, which is in front of `dog`. It's still 2 after her next key. Nothing tells her client to select again.

**2. Resending keystrokes takes minutes if the writer missed one long paste.** The text has 2,000 characters, at revision 1, and Bob's connection drops. Ann pastes 900,000 characters at the end. Bob joins with `since` 1, and resends 8,000 keystrokes as they were last sent, which README.md calls best. Number `i`, from 0, has `seq` `i + 1`, `revision` 1, and a change that keeps `100 + i` and inserts `b`.

- Right answer: all are confirmed in seconds, since each is one character and crosses one revision. Sent with `revision` 2, the same keystrokes took 10 s, and the server wrote 146 MB.
- What it did: it took 164 s, and wrote 7,200 MB. Meanwhile a typical edit in another document took 11 ms, up from 1.6 ms. With 2,000 keystrokes it took 41 s, and with those and a paste of 100,000 characters, 5.5 s.

### For the owner to decide
Each of these was seen, and could hurt a user. README.md or NOTES.md allows all but the first two, on which they're silent.
- **An edit can be lost without warning if one key is used from two devices.** Ann's laptop is offline, holding her `seq` 2. She releases from her phone. Cy takes the name, makes `seq` 2, and releases. The laptop comes back with `since`, and nothing in `joined` says that it's now a new holder. Cy's revision looks like its confirmation, and its own edit gets `duplicate`.
- **A journal that's cut short loses confirmed edits.** With `state.0` cut in half, the server started with 349 of 400 of them, and only its log said so. With that file nearly empty or missing, it refused to start.
- **A release can't be taken back.** Ann deletes her text, releases, and joins again with the same key. Her undo does nothing. This is the open question in NOTES.md.
- **One writer can use up everyone's undo.** Ann deletes 3 characters. Bob twice pastes and deletes 800,000. Her undo is then empty, just as if she had nothing to undo.
- **A selection doesn't come back with its text.** Bob has `cd` of `abcdef` selected. Ann deletes it all and undoes that, and Bob has a cursor at 0.
- **Typing can be out of place after an undo,** as "Where typing ends up" says. Ann deletes `cdef` from `abcdef`. Unaware of that, Cy types `X` at the end, and then Bob types `Y` after `c`. Her undo gives `abcdefXY`. Typing also landed too early in drawn sessions where its writer had deleted some of the passage too.
- **An undo can bring back what someone else deleted too.** Ann and Bob both delete `cd` at once, and hers arrives first. Her undo restores it.

### What else was tried
All of this was on the built server, with a client written afresh from README.md.
- 2,000 drawn sessions of two to four writers, with steps, undos, redos, releases, both ways of resending, and in some, long texts and kills. All copies agreed, and matched a model of which characters should be there.
- 780 sessions without steps or redos got the same revisions as from the build at 0cfc930 (rule 12). Another 1,000 began on that build, and went on with its data on this one.
- 38,000 short sessions that compared the text's order with what a typist had seen. With one typist who deleted nothing, it never differed. The 19 shortest differences in the other kinds were read, and each involved another writer's text at that place, or a typist who had deleted some of the passage.
- Six callers racing to take, edit under and release one name, through 30 kills and shutdowns. No confirmed edit was lost or doubled, and nothing behind a release was carried out. A join that's refused by a full room left the name free.
- Malformed and odd JSON, names with NUL and control characters, a slow reader with lines behind a release, and a second server on the same folder.
- Over 1,300 drawn pastes, replacements, undos and redos of up to 1,000,000 characters. None failed. The slowest of those made by hand, redoing a step that replaced every character one by one, took 7 s.
- 5,000 keystrokes resent past 9,000 missed ones took 85 s.
