# Notes

## Open questions
SPEC.md is a brief, so these were decided without the owner.
- **Who may open a document?** Anyone who can reach the port and knows its name. A secret key only stops one writer from passing for another, which is what keeps an undo to its owner.
- **Do documents outlive the server?** Yes. An edit is on disk before anyone hears of it, and no document or revision is ever removed.
- **What is one undo?** It takes back the writer's latest edit that hasn't been undone, so a client chooses the size of an undo by how it groups keystrokes. There's no redo.

## Rules that must always hold
1. Once all edits are delivered, everyone has exactly the same text.
2. What I type inside a passage that someone else is deleting at that moment survives.
3. Nobody's undo removes my typing.
4. When I come back after a dropped connection, I get every edit that I missed, once and in order, and an edit that I resend is never applied twice.
5. An edit that the server has confirmed is never lost, even if the power fails.
6. My cursor and my selection stay with the text that they were on.
7. Someone who hasn't seen my run of typing never splits it by typing at the same place, so long as nothing is being deleted there.
8. When I undo a deletion, what another writer was typing inside it is back in its place, whichever of us reached the server first.

## Other rules
- An undo with nothing left to take back still makes a revision, whose change is empty. So does an edit whose work someone else had already done.
- Text that an undo restores is still its first author's, and their undo can remove it. Once they have undone typing it, nobody's undo brings it back.
- If two writers delete the same text at once, only the one whose edit arrived first can restore it.
- Text typed at a deleted passage by someone who had already received the deletion stays in front of it when it's restored.
- When more than 1,500,000 deleted characters are kept, the oldest deletions are forgotten. Neither they nor any earlier edit can then be undone.
- A selection lasts as long as its connection, and an undo moves it as someone else's edit would.
- Names are compared byte for byte.
- A connection has 60 seconds to join, and is dropped if it stalls for that long in the middle of a line, or in reading what it's sent. Otherwise it may be silent forever.
