# Notes

## Open questions
None.

## Rules that must always hold
Rules 1, 5 and 6 need a client to follow PROTOCOL.md, and so to name its device and send its selection again.

1. Once all edits are delivered, everyone has exactly the same text, with steps and redos too, whichever device I use, and however late an old connection's lines arrive.
2. What I type inside a passage that someone else is deleting at that moment survives.
3. Nobody's undo removes my typing, even if they've taken a name that I released, and a redo removes nothing but what its step had deleted.
4. When I come back after a dropped connection, I get every edit that I missed, once and in order, and an edit that I resend is never applied twice.
5. My typing is never dropped without my client being able to tell. Once the server has confirmed an edit, whatever the client, it's never lost, even if the power fails.
6. My cursor and my selection stay with the text that they were on, and once all is delivered, everyone sees them where I have them.
7. Someone who hasn't seen my run of typing never splits it by typing at the same place, so long as nothing is being deleted there.
8. When my undo or redo puts text back, what another writer was typing inside it is back in its place, whichever of us reached the server first. This has the limits that PROTOCOL.md gives under "Where typing ends up".
9. A character is in the text just when the step that typed it stands, and no step that deleted it stands. A step is never undone or redone in part.
10. If I undo a step and redo it with nothing in between, the text is exactly as it was, and each character is still its author's.
11. Only someone who has joined with a name's key can free that name. Once they've received `released`, that key has no more right to the name than any other, even after a power failure.

## Other rules
Connections and names:
- There are no accounts or quotas, and names are compared byte for byte.
- A connection has 60 seconds to join, and is dropped if it stalls for that long in the middle of a line, or in reading what it's sent. Otherwise it may be silent forever.
- A join that names its device is saved, so it's refused while the disk is full or failing.
- A writer whose connection ends while the disk is failing stays present until up to 10 seconds after the server can save again.
- Two devices that make the very same request have made two, and the later one isn't saved.
- A selection lasts as long as its connection.
- No document or revision is ever removed, and no device is forgotten.

Undo and redo:
- An undo or a redo with nothing to do still ends its writer's step, and an edit with nothing to do still discards what they could have redone. A request that's refused or is a `duplicate` does neither.
- Text that an undo restores is still its first author's, and their undo can remove it. Once they have undone typing it, only their redo brings it back.
- If two writers delete the same text at once, only the one whose edit arrived first has deleted it. An edit doesn't delete text that went and came back without its writer seeing.
- When more than 1,500,000 deleted characters are kept, whoever deleted them, the oldest deletions are forgotten. Neither their steps nor any that began earlier can then be undone. A redone step counts as begun by its redo.
- An undo counts its own removals toward the 1,000,000 after which it may be forgotten. A redo of one that's forgotten has nothing to do.
- In a document that an earlier version saved, an edit may continue one from before there were steps, but saved edits are never joined to each other. Undos from before there was a redo can't be redone.
