# Notes

## Rules that must always hold
README.md says what the gap, a push, a tremor and a change are.

1. The board has exactly the icons that I supplied or added and haven't removed, and one copy of each.
2. No page, folder or dock holds more than it has room for.
3. I only get a new folder by pausing over an icon's center. My icon is grouped with the one that I paused over, and no other, even if a change slides one under my finger.
4. A folder that's down to one icon turns back into that icon.
5. Icons that my drag spilled onto later pages come back when I move on.
6. The icons that I didn't drag, add or remove keep their order and their folders.
7. Moving past an icon in the gap's row, away from the gap, pushes it aside. Without a pause or a drop, nothing in another row is pushed, and an item that I could group with is only pushed once its center is between me and the gap.
8. An item that I could group with never moves while I stay over its center, unless a change moves it.
9. Until my finger goes more than half the edge width from the grab, no page turns, and letting go leaves just what canceling would have. A change may still renumber or remove the page.
10. My drag alters nothing for good until I drop, and a drop that returns the item leaves the arrangement as it was. Canceling puts back all that the drag moved, and leaves just what any changes during it would have left with no drag.
11. A change happens whole, or is refused with the reason and alters nothing.
12. Undoing a drop straight away leaves just the arrangement, page and open folder that canceling that drag would have left. A drop that returns its item doesn't count as one to undo.
13. Neither a drag nor an undo ever takes back a change, except that the folder that an undone drop made takes its name with it. Naming that folder never alters whether I can undo, or what an undo leaves.
14. An undo works just when asking says that it would, and one that doesn't work alters nothing.

## Other rules

### Events
- One item is held at a time. Moves, ticks and drops with nothing held do nothing.
- An event that's earlier than one before it in the same drag counts as happening at that one's time, so it never undoes a pause or a page turn.
- The pointer's position decides what a drag is over, and not the middle of the held icon.
- Speed is the farthest that the pointer has been from its latest point in the last 100 ms, divided by that time. It isn't rounded. Each move is measured, even a tremor, and even if several come at one instant, but later moves only look back to the last of those.

### Pushing
- A fast move exits one slot: the one that it's in, if it's off that slot's center and heading away, or else the one that it has just left, even if only a tremor took it there. That slot is pushed if rule 7 allows, even when the pointer has left it for another row of the same page or dock.
- Rule 7 covers every item that a push would shift, including the folder that my icon came from. If it keeps one of them in place, none moves, even if the slot that I exited offers no folder.
- The wait to push an icon starts again while the pointer is still creeping toward its center.
- The gap goes back to where the item came from when the page turns, or the pointer leaves the page or dock that it's in. A drop outside the slots and edges returns the item there.
- When a move sends the gap back, the gap's row for that move is the one that it went back to.

### Folders
- A folder preview stays until the pointer leaves that center, however fast it moves inside it.
- A new folder has an empty name.
- Folders may sit in the dock, but not in each other.
- An icon that leaves a folder and pauses over it again gets its old position, and the folder keeps its name.
- While a folder is open, only its icons can be grabbed. It stays open after a drop inside it.

### Pages and the dock
- Items fill a page from its first slot, so one that's dropped on an empty slot goes after the last item.
- The dock stays on screen as pages turn, and icons go into it and out of it. A full one opens no gap, but its icons can still be grouped with.
- The edges run the height of the page's grid and outward without end. They never cover the dock or a slot's center.
- A drop at an edge that has turned to a full page with no gap takes that page's last slot.
- A page that a drop empties is removed, unless it's the only one. Pages that were supplied empty stay.
- The last page's only item is `:returned` if it's dropped on a new page, since that changes nothing.

### Changes
- A long list costs about as much as making a new board.
- The page doesn't turn to follow an open folder that spills.
- If several reasons apply, a refusal gives a repeat in the list first, then the first listed icon that's at fault, and then the destination.
- An empty list changes nothing, but its destination still has to exist.
- A change that leaves nothing to undo does so even if it's made during a later drag, or another change reverses it.

### Changes during a drag
- A change goes by the room in the saved arrangement, where the held item still has its place.
- The held item is drawn just where it was, at the same size. It now comes from wherever the change has put it, which is its folder's slot if that dissolved.
- A held folder takes the change too. If it dissolves, I hold its last icon. If all that I hold is removed, the drag ends as with a cancel.
- A gap where the item came from moves with that place. Any other keeps its slot, or follows the last item if there are now too few. It goes back to where the item came from if its page is removed, its folder dissolves or its dock is now full. A dock always has room for the gap of its own item.
- Any difference in what I hold, or in what's drawn in the slot under my pointer, ends a preview and restarts the waits for a folder and a push, but not the one for a page turn. A gap differs from an empty slot.
- After a change the pointer is over whatever is now under it, even if it hasn't moved since the grab, or a folder was covering that.
- The new page that I've turned to stays showing, even just after an empty page, and a default add or a spill can fill it. An add that names a slot on it is refused. If every page is emptied, the one that's showing is the one that remains.
- If a change removes the page that's showing while I'm at an edge, a drop there lands as it does after a turn.
- If I name a new folder during a later drag, and then undo that later drop, the name stays.
