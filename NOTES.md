# Notes

## Open questions
- **What is fixed about the dock?** SPEC.md calls it fixed, and also says that it never exceeds its capacity. This package takes that to mean that the dock stays on screen as pages turn and has a fixed number of slots. Icons can be dragged into it and out of it.
- **Should a supplied arrangement be mended?** An overfull page or a folder of one icon is refused, and isn't spilled or dissolved, so that nothing changes without a drag.

## Rules that must always hold
1. I never lose an icon, and never get a second copy of one.
2. No page, folder or dock holds more than it has room for.
3. I only get a folder by pausing over an icon's center. Moving past an icon pushes it aside.
4. A folder that's down to one icon turns back into that icon.
5. Icons that my drag spilled onto later pages come back when I move on.
6. Nothing changes for good until I drop, and canceling puts everything back. A drop that returns the item leaves the arrangement as it was.
7. My icon is grouped with the one that I paused over, and no other.
8. The icons that I didn't drag keep their order and their folders.

## Other rules
- Items fill a page from its first slot, so one that's dropped on an empty slot goes after the last item.
- The pointer's position decides what a drag is over, and not the middle of the held icon.
- Speed is the farthest that the pointer has been from its latest point in the last 100 ms, divided by that time. It isn't rounded. Of several moves at one instant, only the last point counts.
- The wait to push an icon starts again while the pointer is still creeping toward its center.
- A folder preview stays until the pointer leaves that center, however fast it moves inside it.
- A new folder has an empty name. A dropped icon goes last in its folder.
- Folders may sit in the dock, but not in each other. A full folder, or anything under a held folder, is pushed aside at once.
- A full dock opens no gap, but its icons can still be grouped with.
- An icon that leaves a folder and pauses over it again gets its old position, and the folder keeps its name.
- While a folder is open, only its icons can be grabbed. It stays open after a drop inside it.
- The gap goes back to where the item came from when the page turns, or the pointer leaves the page or dock that it's in. A drop outside the slots and edges returns the item there.
- A drop at an edge lands in the page's gap, or if it has none, after its last item. On a full page it takes the last slot.
- The edges run the height of the page's grid and outward without end. They never cover the dock or a slot's center.
- A page that a drop empties is removed, unless it's the only one. Pages that were supplied empty stay.
- A drop is `:returned` whenever it changes nothing, as when the last page's only item is dropped on a new page.
- An event that's earlier than one before it in the same drag counts as happening at that one's time.
- One item is held at a time. Moves, ticks and drops with nothing held do nothing.
