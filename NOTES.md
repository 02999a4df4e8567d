# Notes

## Open questions
- **Should an icon that I've passed come back when I back away?** On a b c, if I take a beyond b's center, b slides into slot 0, as rule 3 asks. If I then go back to the grab and rest, that's a pause over b, and makes a folder.

## Rules that must always hold
A *change* is an add, a remove or a rename.

1. The board has exactly the icons that I supplied or added and haven't removed, and one copy of each.
2. No page, folder or dock holds more than it has room for.
3. I only get a new folder by pausing over an icon's center. Moving past an icon in the gap's row, away from the gap, pushes it aside.
4. A folder that's down to one icon turns back into that icon.
5. Icons that my drag spilled onto later pages come back when I move on.
6. My drag alters nothing for good until I drop, and canceling puts back all that it moved. A drop that returns the item leaves the arrangement as it was.
7. My icon is grouped with the one that I paused over, and no other, even if a change slides one under my finger.
8. The icons that I didn't drag, add or remove keep their order and their folders.
9. Without a pause or a drop, my drag pushes aside only items in the gap's row.
10. An item that I could group with never moves while I stay over its center, unless a change moves it.
11. Holding an item where I picked it up never turns the page, even if my finger trembles by up to half the edge width. A change may renumber or remove the page.
12. Neither a drag nor an undo ever takes back a change, except that the folder that an undone drop made takes its name with it. Changes and then a cancel leave just what those changes would have left with no drag.
13. A change happens whole, or is refused with the reason and alters nothing.
14. Undoing a drop straight away leaves just the arrangement, page and open folder that canceling that drag would have left. A drop that returns its item doesn't count as one to undo.
15. An undo works just when asking says that it would, and one that doesn't work alters nothing.
16. Movement only pushes an item that I could group with once its center is between me and the gap.
17. Naming the folder that my drop made never alters whether I can undo, or what an undo leaves.
18. If my finger never goes beyond a tremor from the grab, letting go leaves just what canceling would have.

## Other rules
- The dock has a fixed place and size, and stays on screen as pages turn. Icons go into it and out of it.
- A supplied arrangement that breaks a rule is refused, and is never mended by spilling or dissolving.
- Items fill a page from its first slot, so one that's dropped on an empty slot goes after the last item.
- The pointer's position decides what a drag is over, and not the middle of the held icon.
- Speed is the farthest that the pointer has been from its latest point in the last 100 ms, divided by that time. It isn't rounded. Each move is measured, even if several come at one instant, but later moves only look back to the last of those.
- A fast move passes one slot: the one that it's in, if it's off that slot's center and heading away, or else the one that it just left. That slot is pushed if it's in the gap's row and rule 16 allows, even when the pointer has left it for another row of the same page or dock.
- Rule 16 covers every item that a push would shift, including the folder that my icon came from. If one of them hasn't been passed, none moves, even if the slot that I left offers no folder.
- When a move sends the gap back to where the item came from, the gap's row for that move is the one that it went back to.
- A tremor is still over a slot and still counts toward speed, so the first move beyond it can pass that slot.
 while the pointer is still creeping toward its center.
- A folder preview stays until the pointer leaves that center, however fast it moves inside it.
- A new folder has an empty name. A dropped icon goes last in its folder.
- Folders may sit in the dock, but not in each other.
- A full dock opens no gap, but its icons can still be grouped with.
- An icon that leaves a folder and pauses over it again gets its old position, and the folder keeps its name.
- While a folder is open, only its icons can be grabbed. It stays open after a drop inside it.
- The gap goes back to where the item came from when the page turns, or the pointer leaves the page or dock that it's in. A drop outside the slots and edges returns the item there.
- A drop at an edge that has turned to a full page with no gap takes that page's last slot.
- The edges run the height of the page's grid and outward without end. They never cover the dock or a slot's center.
- A page that a drop empties is removed, unless it's the only one. Pages that were supplied empty stay.
- The last page's only item is `:returned` if it's dropped on a new page, since that changes nothing.
- An event that's earlier than one before it in the same drag counts as happening at that one's time.
- A late event never undoes a pause or a page turn. Callers pass any waiting events before a tick.
- One item is held at a time. Moves, ticks and drops with nothing held do nothing.

### Changes
- A long list costs about as much as making a new board.
- The page doesn't turn to follow an open folder that spills.
- If several reasons apply, a refusal gives a repeat in the list first, then the first listed icon that's at fault, and then the destination.
- An empty list changes nothing, but its destination still has to exist.

### Changes during a drag
- A change goes by the room in the saved arrangement, where the held item still has its place.
- The held item is drawn just where it was, at the same size. It now comes from wherever the change has put it, which is its folder's slot if that dissolved.
- A held folder takes the change too. If it dissolves, I hold its last icon. If all that I hold is removed, the drag ends as with a cancel.
- A gap where the item came from moves with that place. Any other keeps its slot, or follows the last item if there are now too few. It goes back to where the item came from if its page is removed, its folder dissolves or its dock is now full. A dock always has room for the gap of its own item.
- If what I hold, or what's drawn in the slot under my pointer, differs in any way, any preview goes, and the waits for a folder and a push start again at the drag's latest time. A gap differs from an empty slot. The wait for a page turn goes on.
- After a change the pointer is over whatever is now under it, even if it hasn't moved since the grab, or a folder was covering that. Nothing comes of this until it goes beyond a tremor.
- The new page that I've turned to stays showing, even just after an empty page, and a default add or a spill can fill it. An add that names a slot on it is refused. If every page is emptied, the one that's showing is the one that remains.
- If a change removes the page that's showing while I'm at an edge, a drop there lands as it does after a turn.

### Undo
- An undo takes back the last drop, one step only and with no redo. It does nothing while an item is held.
- A canceled drag, a drop that returns its item, showing a page, and opening or closing a folder all leave the last drop undoable.
- A change after the drop leaves nothing to undo, even if it's made during a later drag, or another change reverses it. One that's refused, has an empty list, gives a folder the name that it has or renames the folder that the drop made doesn't count.
- A change during the drag that's undone stays, as it would after a cancel. That includes a name for the folder that the drop before it made.
