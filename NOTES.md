# Notes

## Open questions
- **What is the real door's file format?** SPEC.md gives no layout, starting-slot formula or flag
  values, so this project chose them, and README.md has them. Compare them with the door before you
  use this on it. The plans rely on a flag that means "skip this slot and go on".
- **How long can one of the door's searches take?** The door takes no lock, so a very slow search
  could miss a tag that moves behind it. We take 50 ms as the longest, and `--pause` changes that.
- **What does the door do if no slot is empty?** It might scan forever, so we never fill the last.

## Rules that must always hold
1. My tag keeps working. After every write, and after a kill or a power cut, a tag that stays finds
   its old hours or its new ones, whoever else is added, moved or removed.
2. A half-written slot never opens the door.
3. Old hours never come back, and a removed tag stays out: no hidden duplicate is ever uncovered.
4. Every search ends, because the last empty slot is never filled.
5. Nobody is left out silently. A finished update has made every change, or named the tag that
   didn't fit.
6. The door sees the update: the file is edited in place, and is never replaced or resized.
7. If an update is cut short, running it again finishes it.
