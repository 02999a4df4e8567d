# Reviews

## 2027-01-08, at 5960c94
**No bug found.**

### What I tried
I read the code and its claims, and drove the package from a separate program that imports it.

- README.md's example, and about 20 drags by hand: backing off an icon, curved paths, tremors, turning a page and coming back, a drop outside the slots, an open folder that spills, and undos after several of these.
- A clock that stalls, runs backward or jumps across its whole range. Icon names that are empty, hold a newline, or differ only in case or in how an accent is written.
- 30,000 random runs of 400 steps, with 238,103 drops among changes, cancels and undos. The layouts included docks that overlap the page, and pages and folders of one slot. Every icon was saved once and drawn once, each folder matched its preview, `:returned` meant just that nothing had changed, each undo matched a cancel, and an empty change made no difference.
- Size: a million icons, 100,000 pages, and 100,000 icons on one page or in one held folder. The slowest call, removing a million icons during a drag, took 0.55 s. Ticks at rest took no longer on a large board. Adding 10,000 icons one at a time took 1.4 s.

### For the owner to decide
Each of these follows NOTES.md, but could hurt a user. They use README.md's example layout and the default settings, and times are in ms.

1. **Backing away from an unwanted folder can still make it.** On a b c, grab a at (45, 50), move to (135, 50) at 100, and tick at 700, so that b and a are previewed. Go back to (45, 50) at 800, and drop there at 1300. That gives (b a) c, though a was let go just where it was picked up. Leaving b counts as passing it even on the side that the pointer came in by, so b slides into the slot that the finger is returning to. A smooth movement does the same. Should turning back push an icon?
2. **Aiming for one icon can still give a folder with its neighbor,** if the pointer comes into the gap's row on the target's far side. On a b c d | e, grab d, turn to page 1 and back again, and come in from the left edge to b's center at (135, 50). Passing a pushes it into that slot, and a pause gives (a d) b c | e. A path that dips into another row and comes back does the same. Should the push wait here, as it does in other rows?
3. **A tremor of one unit can move an icon or dissolve a folder.** Only page turns allow for one. On a b c d e f g h, grab a at (45, 99), move to (45, 100) and let go. That gives b c d e a f g h. On a b c d e f Work(x y), open Work, grab x at (45, 200), move to (44, 200) and let go. That gives a b c d e f y x, and the name is gone unless the drop is undone. Should a drop within a tremor of the grab return its item?
4. **A background change can turn a finger that never moved into a folder or a move.** On a b c d, grab b at (135, 50), remove a, and let go there at 500. That gives (c b) d. The changes ticket asks for this after a move, but should a long press count too?
5. **Naming a new folder ends its undo.** Make (b a), and rename it: `can_undo()` is now false. This is NOTES.md's open question. It matters most if an app names each new folder at once, since an unwanted folder could then never be undone, and that's the undo ticket's first example.

## 2027-01-08, a second review, at ba78075
**No bug found.**

### What I tried
I read the code against this ticket and the earlier ones, and looked where the review above hadn't, again from a separate program.

- 67,392 straight drags with a known answer, between every two items of a full page and a dock, at four speeds, steady or eased, with events 1 to 100 ms apart, and with or without a trembling pause. All but 36 ended as aimed, and each of those undid exactly. The 36 were the slowest eased drags. They grouped with their target with no stop, as a long creep below `pause_speed` should.
- 30,000 random runs on random layouts and timings, with 464,014 drops, beside a twin board that was shifted to the limit of the coordinates and to negative times. The twin also got extra ticks, repeated moves, refused calls and its removals in reverse order. The two never differed. A preview outlasted a change just when what was held and what was drawn under it stayed the same.
- By hand: an open folder that spills and then loses the page behind it, removals while on the new page, a page of one column, a layout with no dock, and a board copied during a drag.
- As an importer: a release of README.md's example, an arrangement saved as JSON and read back, and 2,000 of the random runs compiled to JavaScript, which gave the same answers.
- Time: ten minutes of moves took 0.2 s at 1,000 a second, and 10 s at 8,000. On 96,000 icons a resting frame took 13 µs, or 1.5 ms off center in a full dock, where README.md warns of a copy.

### For the owner to decide
These are new, and the five above are still open. The layout, settings and times are as above.

6. **Turning toward an icon can push it away.** On a b c d, grab a at (45, 50), and go along the next row: (45, 105) at 100, (145, 105) at 200 and (245, 105) at 300. Turn up to (245, 97) at 316 and into c's center at (245, 50) at 400, and drop there at 1000. That gives b c a d with no folder, though the pointer only approached c while in its row. With those two moves at 400 and 484, it gives b (c a) d. The heading is read over the last 100 ms, which NOTES.md only says of speed. Should a move that comes closer to a center ever push it?
7. **Moving fast down the side of the screen turns the page.** On a b c d | p, grab d at (330, 50), move to (346, 100) at 100, (346, 250) at 300 and (346, 400) at 500, and drop at (346, 550) at 700. That gives a b c | p d, though the pointer never paused or left d's column. Should a fast move restart the wait for a turn?
8. **One unit of drift as the finger lifts can alter the drop,** far from the grab, so a cure for 3 wouldn't help. On a b c, grab a at (45, 50), move to (108, 50) at 100, and tick at 700, so that b and a are previewed. A drop at (107, 50) at 750 gives b a c. On a b c d | e f, show page 1, grab f at (135, 50), move to (15, 50) at 100, and tick at 700. A drop there at 750 puts f last on page 0, and one at (16, 50) puts it first. Should leaving a preview or an edge take more than a tremor?
9. **A shaky hand may never get a folder or a push.** On a b c, grab a at (45, 50), and move between (132, 50) and (138, 50) every 50 ms. Nothing has happened after 10 s. A higher `pause_speed` is meant for that, but the same happens between (107, 50) and (108, 50), across the center's border, where each crossing restarts both waits. Should the waits allow for a tremor, as page turns do?
10. **A `center_percent` of 100 leaves no way to turn a page that's as wide as the screen,** since edges never cover a center. With it, on a b c d | e, grab a at (45, 50), move to (359, 50) at 100, and drop there at 2000. That gives b c (d a) | e. Should README.md warn of this?
