# Notes

## Open questions
None.

## Rules that must always hold
1. My tag keeps working. After every write, and after a kill or a power cut, a tag that stays finds
   its old hours or its new ones, whoever else is added, moved or removed.
2. A half-written slot is never active, so it never opens the door.
3. No hidden duplicate is ever uncovered, to let a removed tag in or bring back earlier hours.
4. Every search ends, because the last empty slot is never filled.
5. Nobody is left out silently. A finished update has made every change, or named the tag that
   didn't fit.
6. The door sees the update: the file is edited in place, and is never replaced or resized.
7. If an update or a reconcile is cut short, running it again finishes it. If the table was deleted
   or replaced, the run says to restart the door first.
8. A list or a register that stops partway through a line changes nothing.
9. No stranded tag is wiped before it has been named, unless standard error can't be written.
10. After a reconcile that exits with 0, the door finds exactly the register's tags, each with its
    hours. A tag that's in both the table and the register works after every write.
11. A register that's cut off before its `end`, or would remove too many tags, changes nothing.
12. No reconcile writes before it has printed who gains and loses access, unless standard output
    can't be written.
13. After an update that exits with 0, the door finds a replacement's NEW and not its OLD. If it
    found OLD before, NEW has those hours.
14. A replacement changes no other tag's hours.
15. A replacement never loses the hours. After every write the door finds OLD or NEW, since rule 7
    needs one of them.
16. A reconcile that waited never carries out a register file's outdated contents.
17. A refused run changes nothing.

## Other rules
What's said of an update goes for a reconcile too.
- A tag is a hexadecimal number of up to 64 bits, whatever its case and leading zeros.
- Hours are one daily span, `HH:MM-HH:MM`. It may run past midnight or end at 24:00, but its two
  times must differ. The updater only stores them.
- In a list of changes or a register, `#` starts a comment, and a tag may appear only once. A
  replacement's OLD and NEW each count as an appearance.
- Lines end in LF or CR LF. Any other line break within one, such as a CR or a word processor's soft
  break, is refused, since a comment could hide changes.
- A bad line, an `add` of a tag that has other hours, or a `change` of a missing tag refuses the
  whole list, removals included.
- A change that's already made is passed over. Removing a missing tag also prints a warning, but
  exits with 0, so that a second run succeeds.
- `replace OLD NEW` has the result of `remove OLD` and an `add` of NEW with OLD's hours, even hours
  that a list can't give. If the door finds neither tag, the list is refused, and OLD is named.
- Replacements come before a list's other lines when a conflict, or a tag that won't fit, is named.
- A register may have hours that a list can't give, such as `00:00-00:00`, only if the door already
  finds just those hours for that tag. Otherwise it's a bad line, which is found once the table has
  been read, after the register's other mistakes.
- A register's last line needs its LF too, even if it's `end`, which is in lower case. If a register
  has a bad line and no `end`, both are reported, unless it stops mid-line. Then only that is.
- A reconcile reads its whole register before it waits for the table, and compares the two after.
  A changed register is reported after a table that can't be used, and before any conflict with it.
- A REGISTER of `/dev/stdin` or `/dev/fd/N` that leads to an ordinary file is checked, though only
  an edit in place shows there. `-` never is.
- A reconcile's summary is that of an update whose list has the changes in the register's order.
- Removals make room first, wherever they are in the list. Each NEW takes the room that its OLD
  leaves, and additions take the rest in their order.
- A table that's filled past our limit gets no new hours and no missing NEW until enough tags go.
  OLD then stays, and a warning says that it still works. If NEW is there already, OLD is removed.
- A replacement that's cut short can leave both tags working, and a full table one tag past our
  limit. `tidy` keeps both, and the same list finishes the job.
- After a kill, a tag's true hours are those that the door finds. A stranded tag counts as missing.
- Stranded tags are named before any other warning about tags, and the summary counts them as hidden
  copies. A power cut can strand a tag that's being added. The second run then names and adds it.
- The warnings that a NEW already worked come before the first write, so a run that's cut short has
  given them. Those about missing tags and tags that won't fit come once the update has finished.
- If standard error is a full pipe, an update waits for its reader before it touches the table.
  A reconcile does the same for standard output. Other runs wait meanwhile.
- A table of one or two slots is read, though `create` never makes one.
- A table with the wrong size or an unknown flag is refused, and `create` never replaces a file.
- `create` follows the umask. Anyone who can read the table can copy its tags, or hold its lock.
- If the disk fails as `create` ends, it exits with 2, but may leave the new, empty table behind.
- An update has the table to itself: other runs, even `show` and `find`, wait for it.
- The line about waiting is also printed by a `create` that waits for another of the same name, and
  by a run that's refused once it has the table.
- An update first writes one flag in each sector again, unchanged, even if it has nothing else to
  do. That saves what an earlier run failed to sync. Those writes aren't listed or counted.
- A table only counts as deleted or replaced once its file has no name at all. One that was renamed,
  or has another hard link, is updated as usual. One that goes after the last sync isn't noticed.
- A file with no name is refused as such even if it's damaged, or the list conflicts with it.
- If the disk fails and the table has lost its name too, the advice is to restart the door.
- An update that can't print its summary warns of that, and keeps its exit code of 0 or 1.
- A moved tag gets zeros in its slot's three unused bytes, which mean nothing to the door.
- A removed tag's number stays in its inactive slot until the slot is used again.
