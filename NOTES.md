# Notes

## Open questions
- **May someone who has received the start of a run split it by typing at the end of that part?** They may, as if they had typed inside it. It happens only if the run's next key reaches the server first. To prevent it, a client would have to know who typed each character, and `joined` doesn't say.
- **Where does an edit go that's resent as shifted past a deletion?** In front of the restored passage, since its message is the same as that of an edit typed after the deletion. README.md has this and the other limits on rule 8, under "Where typing ends up".
- **Should rule 8 have no exceptions?** It misses in README.md's two cases of counting. In "abcdef", if Ann deletes "bc" and then "de" and undoes both, while Bob unawares deletes "d" and types X there, the text is "abcXdef" and not "abcdXef". An exact place needs an `undone` to say more, which would change every client.
- **Should writers have accounts or quotas?** They have none, so anyone can take a document's 256 places, or fill memory by holding large documents open. Deleting and restoring the longest text saves 4 MB for 100 bytes sent, and an edit from far behind under a new name about 20 MB for 200. A quota would also refuse some honest writers.

## Rules that must always hold
1. Once all edits are delivered, everyone has exactly the same text.
2. What I type inside a passage that someone else is deleting at that moment survives.
3. Nobody's undo removes my typing.
4. When I come back after a dropped connection, I get every edit that I missed, once and in order, and an edit that I resend is never applied twice.
5. An edit that the server has confirmed is never lost, even if the power fails.
6. My cursor and my selection stay with the text that they were on.
7. Someone who hasn't seen my run of typing never splits it by typing at the same place, so long as nothing is being deleted there.
8. When I undo a deletion, what another writer was typing inside it is back in its place, whichever of us reached the server first.

## Other rules
- An undo takes back one edit, so a client chooses its size by how it groups keystrokes. There's no redo.
- No document or revision is ever removed.
- An undo with nothing left to take back still makes a revision, whose change is empty. So does an edit whose work someone else had already done.
- Text that an undo restores is still its first author's, and their undo can remove it. Once they have undone typing it, nobody's undo brings it back.
- If two writers delete the same text at once, only the one whose edit arrived first can restore it.
- When more than 1,500,000 deleted characters are kept, the oldest deletions are forgotten. Neither they nor any earlier edit can then be undone.
- A selection lasts as long as its connection, and an undo moves it as someone else's edit would.
- A writer whose connection ends while the disk is failing stays present until up to 10 seconds after the server can save again.
- Names are compared byte for byte.
- A connection has 60 seconds to join, and is dropped if it stalls for that long in the middle of a line, or in reading what it's sent. Otherwise it may be silent forever.
