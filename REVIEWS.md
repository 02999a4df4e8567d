# Reviews

## 2027-01-08, at 5960c94
**No bug found.**

### What I tried
I read the code and its claims, and drove the package from a separate program that imports it.

- README.md's example, and about 20 drags by hand: backing off an icon, curved paths, tremors, turning a page and coming back, a drop outside the slots, an open folder that spills, and undos after several of these.
- A clock that stalls, runs backward or jumps across its whole range. Icon names that are empty, hold a newline, or differ only in case or in how an accent is written.
- 30,000 random runs of 400 steps, with 238,103 drops among changes, cancels and undos. The layouts included docks that overlap the page, and pages and folders of one slot. Every icon was saved once and drawn once, each folder matched its preview, `:returned` meant just that nothing had changed, each undo matched a cancel, and an empty change made no difference.
- Size: a million icons, 100,000 pages, and 100,000 icons on one page or in one held folder. The slowest call, removing a million icons during a drag, took 0.55 s. Ticks at rest took no longer on a large board. Adding 10,000 icons one at a time took 1.4 s.

### For the owner to decide
Each of these follows NOTES.md, but could hurt a user. They use README.md's example layout and the default settings, and times are in ms.

1. **Backing away from an unwanted folder can still make it.** On a b c, grab a at (45, 50), move to (135, 50) at 100, and tick at 700, so that b and a are previewed. Go back to (45, 50) at 800, and drop there at 1300. That gives (b a) c, though a was let go just where it was picked up. Leaving b counts as passing it even on the side that the pointer came in by, so b slides into the slot that the finger is returning to. A smooth movement does the same. Should turning back push an icon?
2. **Aiming for one icon can still give a folder with its neighbor,** if the pointer comes into the gap's row on the target's far side. On a b c d | e, grab d, turn to page 1 and back again, and come in from the left edge to b's center at (135, 50). Passing a pushes it into that slot, and a pause gives (a d) b c | e. A path that dips into another row and comes back does the same. Should the push wait here, as it does in other rows?
3. **A tremor of one unit can move an icon or dissolve a folder.** Only page turns allow for one. On a b c d e f g h, grab a at (45, 99), move to (45, 100) and let go. That gives b c d e a f g h. On a b c d e f Work(x y), open Work, grab x at (45, 200), move to (44, 200) and let go. That gives a b c d e f y x, and the name is gone unless the drop is undone. Should a drop within a tremor of the grab return its item?
4. **A background change can turn a finger that never moved into a folder or a move.** On a b c d, grab b at (135, 50), remove a, and let go there at 500. That gives (c b) d. The changes ticket asks for this after a move, but should a long press count too?
5. **Naming a new folder ends its undo.** Make (b a), and rename it: `can_undo()` is now false. This is NOTES.md's open question. It matters most if an app names each new folder at once, since an unwanted folder could then never be undone, and that's the undo ticket's first example.
