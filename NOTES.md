# Notes

## Open questions
None.

## Rules that must always hold
What's said of an update, here and below, goes for a reconcile too.
1. My tag keeps working. After every write, and after a kill or a power cut, a tag that stays finds
   its old hours or its new ones, whoever else is added, moved, replaced or removed.
2. A half-written slot is never active, so it never opens the door.
3. No hidden duplicate is ever uncovered, to let a removed tag in or bring back earlier hours.
4. Every search ends, because the last empty slot is never filled.
5. Nobody is left out silently. A finished update has made every change and no other, or named the
   tag that didn't fit. So after exit code 0, the door finds a replacement's NEW, with any hours
   that OLD had, and not its OLD. After a reconcile, it finds exactly the register's tags and hours.
6. The door sees the update: the file is edited in place, and is never replaced or resized.
7. If an update is cut short, running it again finishes it. So after every write the door finds a
   replacement's OLD or its NEW, and the hours are never lost. If the table was deleted or replaced,
   the run says to restart the door first.
8. A refused run changes nothing. A list or a register that stops partway through a line is always
   refused. So is a register that lacks its `end`, would remove too many tags, or whose file changed
   while the run waited.
9. No stranded tag is wiped before it has been named, and no reconcile writes before it has printed
   who gains and loses access, unless that output can't be written.

## Other rules
### Lists and registers
- Any line break within a line, such as a CR or a word processor's soft break, is refused, since a
  comment could hide changes. An empty list is allowed.
- A replacement's OLD and NEW each count as an appearance of a tag, so they have to differ.
- `end` is in lower case, and only comments and blank lines may follow it. `end` alone means nobody.
  If a register has a bad line and no `end`, both are reported, unless it stops mid-line. Then only
  that is.
- A register may have hours that a list can't give, such as `00:00-00:00`, only if the door already
  finds just those hours for that tag. Otherwise it's a bad line, which is found once the table has
  been read, after the register's other mistakes.
- A reconcile reads its whole register before it waits for the table, and compares the two after.
  It's refused, in a dry run too, if the file then has other bytes, or is gone or unreadable. That's
  reported after a table that can't be used, and before any conflict with it.
- A REGISTER of `/dev/stdin` or `/dev/fd/N` that leads to an ordinary file is checked, though only
  an edit in place shows there.

### Changes and room
- A tag's true hours are those that the door finds. A stranded tag counts as missing, so a register
  adds it again, and dropping it doesn't count toward `--max-removals`.
- `replace OLD NEW` has the result of `remove OLD` and an `add` of NEW with OLD's hours, even hours
  that a list can't give, and the summary counts it so. If the door finds neither tag, OLD is named.
- Removals make room first, wherever they are in the list. Each NEW takes the room that its OLD
  leaves, and additions take the rest in the list's or the register's order. Replacements also come
  first when a conflict, or a tag that won't fit, is named.
- A table that's filled past our limit gets no new hours and no missing NEW until enough tags go.
  OLD then stays, and a warning says that it still works. If NEW is there already, OLD is removed.
- A replacement that's cut short can leave both tags working, and a full table one tag past our
  limit. `tidy` keeps both, and the same list finishes the job.
- A power cut can strand a tag that's being added. The second run then names and adds it.
- Duplicates and stranded tags go first, and then removals. Tags then move back until scans are as
  short, in total, as in a new table. Replacements come next, then new hours, and last additions.

### What's printed
- Before the first write, and in a dry run, stranded records are named in the order of their slots,
  whatever the list asks for them. Then each NEW that already worked is, in the list's order. A
  spare copy of a tag that the door finds isn't named. The summary counts spare copies and stranded
  records as hidden copies.
- The warnings about missing tags and tags that won't fit come once the update has finished.
  Removing a missing tag still exits with 0, so that a second run succeeds.
- A reconcile lists its changes in order of tag number, with a removal as `remove TAG # was HOURS`,
  and no line for a tag that won't fit. Its summary is that of an update with the same changes in
  the register's order. If it's refused, it prints nothing on standard output.
- An update that can't print goes on, and keeps its exit code. It warns if it has lost its summary
  or a reconcile's lines.
- If standard error is a full pipe, an update waits for its reader before it touches the table.
  A reconcile does the same for standard output. Other runs wait meanwhile.

### The file
- A table of one or two slots is read, though `create` never makes one.
- A table with the wrong size or an unknown flag is refused, and `create` never replaces a file.
- `create` follows the umask. Anyone who can read the table can copy its tags, or hold its lock.
- If the disk fails as `create` ends, it exits with 2, but may leave the new, empty table behind.
- An update has the table to itself: other runs, even `show` and `find`, wait for it. The line about
  waiting is also printed by a `create` that waits for another of the same name, and by a run that's
  refused once it has the table.
- An update first writes one flag in each sector again, unchanged, even if it has nothing else to
  do. That saves what an earlier run failed to sync. Those writes aren't listed or counted.
- A table only counts as deleted or replaced once its file has no name at all. So one that was
  renamed, or has another hard link, is still updated. One that goes after the last sync isn't
  noticed.
- A file with no name is refused as such, even if it's damaged or the list conflicts with it. If the
  disk fails and the table has lost its name too, the advice is to restart the door.
- A moved tag gets zeros in its slot's three unused bytes, which mean nothing to the door.
- A removed tag's number stays in its inactive slot until the slot is used again.
