# Notes

## Open questions
- **What is fixed about the dock?** SPEC.md calls it fixed, and also says that it never exceeds its capacity. This package takes that to mean that the dock stays on screen as pages turn and has a fixed number of slots. Icons can be dragged into it and out of it.

## Rules that must always hold
1. I never lose an icon, and never get a second copy of one.
2. No page, folder or dock holds more than it has room for.
3. I only get a folder by pausing over an icon's center. Moving past an icon pushes it aside.
4. A folder that's down to one icon turns back into that icon.
5. Icons that my drag spilled onto later pages come back when I move on.
6. Nothing changes for good until I drop, and canceling puts everything back.
