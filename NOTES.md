# Notes

## Open questions
- **Should a tremor have its own size?** It's half of `edge_width`, as the owner asked. So with an `edge_width` of 0 or 1 a finger has no room to tremble, and an icon that's picked up at the page's very side can turn the page after a move of one unit. A least distance, or a setting, would keep rule 11 there too.

## Rules that must always hold
1. I never lose an icon, and never get a second copy of one.
2. No page, folder or dock holds more than it has room for.
3. I only get a folder by pausing over an icon's center. Moving past an icon in the gap's row pushes it aside.
4. A folder that's down to one icon turns back into that icon.
5. Icons that my drag spilled onto later pages come back when I move on.
6. Nothing changes for good until I drop, and canceling puts everything back. A drop that returns the item leaves the arrangement as it was.
7. My icon is grouped with the one that I paused over, and no other.
8. The icons that I didn't drag keep their order and their folders.
9. Without a pause or a drop, my drag pushes aside only items in the gap's row.
10. An item that I could group with never moves while I stay over its center.
11. Holding an item where I picked it up never turns the page, even if my finger trembles.

## Other rules
- The dock has a fixed place and size, and stays on screen as pages turn. Icons go into it and out of it.
- A supplied arrangement that breaks a rule is refused, and is never mended by spilling or dissolving.
- Items fill a page from its first slot, so one that's dropped on an empty slot goes after the last item.
- The pointer's position decides what a drag is over, and not the middle of the held icon.
- Speed is the farthest that the pointer has been from its latest point in the last 100 ms, divided by that time. It isn't rounded. Each move is measured, even if several come at one instant, but later moves only look back to the last of those.
- A fast move passes one slot: the one that it's in, if it's off that slot's center and heading away, or else the one that it just left. That slot is pushed if it's in the gap's row, even when the pointer has left it for another row of the same page or dock.
- When a move sends the gap back to where the item came from, the gap's row for that move is the one that it went back to.
- The wait to push an icon starts again while the pointer is still creeping toward its center.
- A folder preview stays until the pointer leaves that center, however fast it moves inside it.
- A new folder has an empty name. A dropped icon goes last in its folder.
- Folders may sit in the dock, but not in each other.
- A full dock opens no gap, but its icons can still be grouped with.
- An icon that leaves a folder and pauses over it again gets its old position, and the folder keeps its name.
- While a folder is open, only its icons can be grabbed. It stays open after a drop inside it.
- The gap goes back to where the item came from when the page turns, or the pointer leaves the page or dock that it's in. A drop outside the slots and edges returns the item there.
- A drop at an edge that has turned to a full page with no gap takes that page's last slot.
- The edges run the height of the page's grid and outward without end. They never cover the dock or a slot's center.
- A page that a drop empties is removed, unless it's the only one. Pages that were supplied empty stay.
- The last page's only item is `:returned` if it's dropped on a new page, since that changes nothing.
- An event that's earlier than one before it in the same drag counts as happening at that one's time.
- A late event never undoes a pause or a page turn. Callers pass any waiting events before a tick.
- One item is held at a time. Moves, ticks and drops with nothing held do nothing.
