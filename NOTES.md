# Notes

## Open questions
None.

## Rules that must always hold
1. Once all edits are delivered, everyone has exactly the same text, with steps and redos too, whichever device I use, and however late an old connection's lines arrive.
2. What I type inside a passage that someone else is deleting at that moment survives.
3. Nobody's undo removes my typing, even if they've taken a name that I released, and a redo removes nothing but what its step had deleted.
4. When I come back after a dropped connection, I get every edit that I missed, once and in order, and an edit that I resend is never applied twice.
5. An edit that the server has confirmed is never lost, even if the power fails.
6. My cursor and my selection stay with the text that they were on.
7. Someone who hasn't seen my run of typing never splits it by typing at the same place, so long as nothing is being deleted there.
8. When my undo or redo puts text back, what another writer was typing inside it is back in its place, whichever of us reached the server first. This has the limits that README.md gives under "Where typing ends up", such as those on edits resent as shifted and the two cases of counting.
9. If I undo a step and redo it with nothing in between, the text is exactly as it was, and each character is still its author's.
10. A character is in the text just when the step that typed it stands, and no step that deleted it stands.
11. A step is never undone or redone in part.
12. A document in which nobody uses `continues` or `redo` gets the messages that it got before they existed, apart from `mine` and the refusals that a client asks for by naming its device.
13. Only someone who has joined with a name's key can free that name.
14. Once I've received `released`, my old key has no more right to the name than any other, even after a power failure.
15. My typing is never dropped without my client being able to tell.
16. Once all is delivered, everyone sees my cursor and my selection where I have them.

## Other rules
- Rules 1, 15 and 16 need a client to follow README.md, and so to name its device and send its selection again. One that doesn't gets the answers that it always got.
- A join that names its device is saved, so it's refused while the disk is full or failing.
- Two devices that make the very same request have made two, and the later one isn't saved.
- No document or revision is ever removed, and no device is forgotten.
- An undo or a redo with nothing to do still makes a revision, whose change is empty, and still ends its writer's step. An edit whose work someone else had already done makes one too, and still discards what its writer could have redone.
- A request that's refused or is a `duplicate` neither ends a step nor discards a redo.
- An edit may continue one that was saved before there were steps. Saved edits are never joined to each other.
- Whoever takes a released name is a new writer, even with the old key. They inherit only its `seq`, and have nothing to undo, redo or continue. The earlier holders' steps stay as they were left, and their edits count as someone else's.
- Text that an undo restores is still its first author's, and their undo can remove it. Once they have undone typing it, only their redo brings it back.
- If two writers delete the same text at once, only the one whose edit arrived first has deleted it. An edit doesn't delete text that went and came back without its writer seeing.
- When more than 1,500,000 deleted characters are kept, the oldest deletions are forgotten. Neither their steps nor any that began earlier can then be undone. A redone step counts as begun by its redo.
- Once more than 1,000,000 characters have been removed since an undo, counting its own, it may be forgotten, and a redo then has nothing to do. Undos that were saved before there was a redo can't be redone.
- A selection lasts as long as its connection, and an undo or a redo moves it as someone else's edit would.
- A writer whose connection ends while the disk is failing stays present until up to 10 seconds after the server can save again.
- There are no accounts or quotas.
- Names are compared byte for byte.
- A connection has 60 seconds to join, and is dropped if it stalls for that long in the middle of a line, or in reading what it's sent. Otherwise it may be silent forever.
