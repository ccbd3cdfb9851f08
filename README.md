# doortable

A laundry door keeps its table of key tags open forever, so replacing the file has no effect.
`doortable` edits the file in place, in an order that keeps every valid tag working after each
write, even if it's killed or the power fails. It runs on Linux. Build it with
`stet release -o out/doortable`, and put out/ on your PATH.

    $ doortable create door.tab --slots 64
    $ printf 'add 04a1b2c3 07:00-22:00\nadd 0badcafe 07:00-22:00\n' | doortable update door.tab -
    2 added, 0 changed, 0 removed, 0 hidden copies cleaned up
    longest scan: 2 slots, was 1
    4 writes in 2 rounds
    $ printf 'change 04a1b2c3 08:00-20:00\nremove 0badcafe  # lost\n' > changes
    $ doortable update door.tab changes
    0 added, 1 changed, 1 removed, 0 hidden copies cleaned up
    longest scan: 2 slots, was 2
    9 writes in 9 rounds
    $ doortable show door.tab
    04a1b2c3 08:00-20:00
    $ doortable find door.tab 04a1b2c3
    08:00-20:00

Every update also cleans up duplicates and shortens scans, and `doortable tidy door.tab` does only
that. Both take `--dry-run`, which lists the writes without making them, and `--pause TIME`. After a
kill, run the same update again.

A table has from 3 to 4,194,304 slots, and holds two tags fewer than it has slots. `create` refuses
any other size. The other commands refuse a file of more than 67,108,880 bytes without reading it.
Lists and registers have no size limit. They're held in memory, so a huge file that's given as one
can use it all up, with nothing changed.

A list that isn't empty has to end in LF, even after a comment. Otherwise it may have been cut off,
so it's refused. **A list that's cut exactly between two lines can't be told from a whole one**, and
the changes that are left in it are made.

A tag is *stranded* if its record is active but the door can't find it at all, as when a damaged
flag ends its search early. `update` and `tidy` drop it, as it wasn't opening the door. But before
their first write, and in a dry run too, they name each such record on standard error, in the order
of the slots and whatever the list asks for its tag. Keep these lines, to know whom to add again:

    doortable: 0a1b2c3d 06:00-22:00 was stranded

A spare copy of a tag that the door does find isn't named, and a refused update names none. If
standard error can't be written, the update still goes on.

| Exit code | Meaning |
|-|-|
| 0 | Done, and on the disk |
| 1 | The tags named on standard error won't fit, and the rest is done. For `find`, no such tag |
| 2 | Refused, with nothing changed |
| 3 | Cut short by a failed disk, or by the file's deletion or replacement. Do as the last line says |
| 101 | `show`, `find` or a dry run couldn't print, or the program found a bug in itself |

After a failed disk the table still works, and a second run finishes the job.

Runs take turns with the table. **Waiting runs, updates too, get it in no set order**, so if one has
to follow another, don't start it until the other has ended. After five seconds, any command says
this once on standard error, and then waits as long as it takes:

    doortable: waiting for another run to finish with the table

If someone has already replaced the file, restart the door once, since it still has the old one. If
the file loses its last name before an update has made all its writes, the exit code is 3, and the
last line is:

    doortable: the table was deleted or replaced during this update; restart the door, then run this again

If the file has no name left when the run gets the table, `update`, `reconcile` and `tidy` are
refused, and so are their dry runs. That includes the door's old copy, `/proc/PID/fd/N`, which
`show` and `find` still read.

    doortable: that table has been deleted or replaced; restart the door, then update the file that it opens

## Replacing a lost tag
In a list of changes, this line hands a lost tag's hours to a new one:

    replace 04a1b2c3 0badcafe  # flat 3 lost theirs

`replace OLD NEW` has the result of `remove OLD` and `add NEW HOURS`, with just the hours that the
door finds for OLD, and the summary counts it as those two lines. The tags have to differ, and
neither may be on another line.

| The door finds | What happens |
|-|-|
| Only OLD | NEW gets its hours, and OLD is removed |
| Both, with the same hours | OLD is removed |
| Both, with different hours | The list is refused, as that `add` would be |
| Only NEW | The line is passed over, with a warning that OLD wasn't in the table |
| Neither | The list is refused, and OLD is named |

If the door finds NEW already, this may be a second run, or the tags may be swapped or mistyped. So
unless the list is refused, each such line gets a warning, in a dry run too. They come in the list's
order, after any stranded tags:

    doortable: 0badcafe already worked, and still does; check that it's the new tag

NEW takes the room that OLD leaves, ahead of any `add`, so this works in a full table. In one that's
too overfilled for a `change`, a missing NEW is named as not fitting, and a warning says that OLD
still works.

NEW is made active before OLD is removed, so that a kill can't lose the hours. So **the lost tag may
work until the update has finished**, and after a kill, until you run it again.

## Matching a register
`doortable reconcile TABLE REGISTER` works out the changes itself, from a register of everyone who
may use the laundry. It adds the tags that the door doesn't find, changes hours that differ, and
removes every other tag. A REGISTER of `-` is standard input.

    $ printf '04a1b2c3 06:00-22:00  # flat 3\n5 10:00-18:00\nend\n' > register
    $ doortable reconcile door.tab register
    add 00000005 10:00-18:00
    change 04a1b2c3 06:00-22:00  # was 08:00-20:00
    1 added, 1 changed, 0 removed, 0 hidden copies cleaned up
    longest scan: 2 slots, was 2
    9 writes in 9 rounds

Each line has a tag and its hours, written as in a list of changes, and a tag may appear only once.
A bad line refuses the whole register. It has to close with the line `end`, after which only
comments and blank lines may come. One without it may have been cut off, so it's refused. `end`
alone means nobody. To start a register, run `{ doortable show door.tab && echo end; } > register`.

**A run that would remove more than 10 tags is refused**, in case the register is another
building's. `--max-removals N` sets another limit, from 0 up. Only tags that the door finds count. A
refused run changes nothing, prints nothing on standard output, and names no stranded tag.

Before its first write, it prints a line for each change to be made, in order of tag number. A
removal's is like `remove 00000012  # was 10:00-18:00`, and a tag that won't fit has none. If they
can't be printed, it warns and goes on. The summary follows once it has finished. `--dry-run` or
`-n` prints the same, gives the same exit code, and writes nothing.

The rest is as for an update, and the table is compared once the run has it to itself. Additions get
room in the register's order. A stranded tag is named, and added again if it's in the register.

If REGISTER names an ordinary file, it's read again once the run has the table, in a dry run too.
If it has other bytes by then, or is gone or unreadable, the run is refused:

    doortable: the register has changed since this run read it; run it again

**Standard input and pipes can't be checked.** An older reconcile that's fed by one can undo a newer
one, and let a lost tag back in.

## How it works
An update is a series of *rounds*, whose writes are safe to land in any order. Each is followed by a
sync, and by a pause of 50 ms so that a search in progress ends before the next round.

1. Duplicates and stranded tags are marked removed, and then the tags that were asked to go.
2. Tags move back into the removed slots that their searches pass over, longest search first. Then
   those slots are marked empty. Scans end up as short, in total, as in a new table.
3. Lost tags are replaced and then hours are changed, with step 2 after each batch. Last, new tags
   are added.

A move, a change or a replacement takes three rounds: write the record to an inactive slot, mark
that slot active, and mark the old one removed. Most updates take a second or two. A completely full
table can only change or replace one tag at a time, so changing all 510 tags in 512 slots takes over
three minutes, and all 4,094 in 4,096 about half an hour. Other runs wait meanwhile, so **give a
table twice as many slots as tags**. Then changing 510 takes about a second, and half a million
under 20 seconds.

Each command holds the whole table in memory, which is about 50 MB for a million slots, besides the
changes and their plan. Changing two million tags in the largest table takes 40 seconds and 1 GB,
and about a fifth more of each by a register. Replacing them takes about half as much again.

## The file
This is the door's format. Numbers are big-endian.

| Part | Bytes |
|-|-|
| Header | `DOORTAB1`, the number of slots (4), zeros (4) |
| Each slot | flag (1), zeros (3), from (2), until (2), tag (8) |

A flag is 0 for empty, 1 for active or 2 for removed, and times are minutes after midnight. The door
starts at slot `((tag * 0x9e3779b97f4a7c15 mod 2^64) >> 32) mod slots`, and goes forward, wrapping
at the end. It stops at an empty slot, at an active one with that tag, or after reading them all.

## What's proved
The proofs begin once the options, the list or the register have been read, and say what's done with
them. **Reading that text is only tested**, except where a line below says otherwise. So are the
wording and order of all that's printed. What's proved of an update holds for a reconcile too.

**The plan.** The planner isn't proved. Each plan is checked at run time, before its first write,
and one that failed would stop the program with exit code 101. It's proved that if the check passes,
then whichever of a round's writes have landed, and whatever a half-written record holds:
- Every tag finds its old hours or its new ones, where a tag that's added or removed has none on one
  side. So no search is cut off, and no older duplicate is uncovered.
- No record is written while its slot is active. A slot is only made active once the same plan has
  written its whole record, so one that a kill left half written never is.
- The last empty slot is never filled.
- The door finds a replacement's OLD or its NEW, with OLD's hours if it found OLD at first.
- In the end every change is made or listed as not fitting, every `remove` is made, and no other
  tag's hours have changed.

**What fits, and what's refused.**
- A tag that's listed as not fitting is left as it was, and its change was still to be made.
- An `add` is only left out if the table ends up full, with at most two slots to spare. New hours or
  a replacement are only left out if it ends up overfilled, with fewer than two.
- An update that adds any tag, even by a replacement, leaves at least two slots to spare.
- In a list without replacements, no `add` gets room ahead of an earlier one.
- A list conflicts with the table exactly when it adds a tag that has other hours, changes a missing
  one, or has a replacement of which the door finds neither tag, or both with different hours. A
  list that didn't conflict still doesn't after its update is cut short.

**A replacement.**
- After an update that exits with 0, the door finds NEW and not OLD. If it found OLD before, NEW has
  those hours. With 1, that holds too unless NEW didn't fit, and then OLD works as it did.
- It changes no other tag's hours.
- If the door finds NEW already, a warning is handed to standard error before the first write, and
  by a dry run. A refused run gives none.

**A register.**
- After a reconcile that exits with 0, the door finds exactly the register's tags, each with its
  hours. With 1, those that didn't fit are as they were, and the rest match.
- A register is only accepted if it ends in LF and has an `end` line. Which lines count as `end` is
  only tested.
- If REGISTER names an ordinary file, a reconcile or its dry run only goes ahead if that name gave
  the same bytes again after the table was locked.
- A reconcile that would remove more tags than `--max-removals`, which is 10 by default, writes
  nothing. They're counted in the table as it was read under the lock.
- A register only conflicts with the table for that reason, or for hours that a list couldn't give
  and that the door doesn't already find for that tag.
- Wherever a reconcile is cut short, each tag finds its old hours or the register's, so one that's
  in both still works. With the same limit, that register doesn't conflict the next time.
- A line is made for each change, and none in a refused run. Text made from those lines is handed to
  standard output before the first write. That it has them all is only tested.

**The file.**
- A file's bytes are accepted exactly when they have the layout above, whatever is in place of the
  zeros, and from 1 to 4,194,304 slots. They're read as that says, and no damaged table crashes the
  decoder. The starting slot follows the formula above.
- `create` saves an empty table, of 3 to 4,194,304 slots. The read of a table stops once it's past
  the largest one's size.
- What's proved of a plan's slots holds for the file's bytes too, with any of a round's writes lost
  or any record torn. No write touches the header or goes past the end.
- An update locks and reads the file, and writes one flag in each sector again, unchanged. Then it
  makes exactly the plan's writes, round by round. Each round is synced and then followed by the
  whole pause, and nothing follows a failure.
- An update or a dry run only goes ahead if the table's file still had a name after it was locked.
- No other code in `doortable` edits, replaces or resizes a table. Nothing stops another program
  from doing so.

**The command.**
- An update uses the table, the list and the pause that the command line gives. The pause is 50 ms
  by default. A dry run uses the same table and list, and writes nothing.
- A list is only accepted if it's empty or ends in LF.
- A line for each stranded record is handed to standard error before an update's first write, and by
  a dry run. No other record is called stranded, and none is in a refused run.
- An update that finishes hands standard error a line for each tag that didn't fit.
- An update only gives exit code 0 or 1 once it's finished, and then 0 exactly when every tag
  fitted. After exit code 2 no table has been edited.

## What's only tested
- That the planner always finds a plan that passes, and leaves the table tidy. The tests try all
  tables of four slots over six kinds of slot, and random ones after kills.
- That a second run finishes the job, with the same tags and hours as an unbroken one.
- Reading the options, the list of changes and the register, the wording of all output, what `show`
  and `find` print, and the other exit codes. The whole program is compared with a plain list of
  tags.
- The warnings that a tag wasn't in the table, and that a lost tag still works. That a NEW is only
  said to have worked already if it did, and just once.
- That a reconcile's lines, and those for stranded tags, have left the program before the first
  write, so that a kill can't lose them. That each stranded record is named only once.
- That additions get room in their order in a register, or in a list that has replacements.
- That a reconcile's summary is an update's, that its dry run prints the same, and that what `show`
  prints is a register.
- That a register that's saved again with the same bytes is accepted, and so is one from a pipe.
- That an update goes on, and keeps its exit code, when its output is lost.
- That a run notices when its table is deleted or replaced partway, and says to restart the door.
  That `show` and `find` read a file that has no name.
- That the largest table works, and that a larger size or file gives exit code 2 and the limit.
- That the locks keep two runs apart, and what a run says while it waits.
- What the system does with the writes, syncs and pauses. A simulated disk has a power cut or an
  error at each write and sync, and a separate door searches while the built program runs and is
  killed.

## What's assumed
- The door has this very file open, and not one that it replaced. The program can't tell, so an
  update of the new file exits with 0.
- The door reads the file afresh for each search, and a search takes less than the pause. On this
  door it takes less than 50 ms, which is the default.
- No other program writes or replaces the table during an update, which could then lose tags and
  still exit with 0. One that writes it can take its turn by running under `flock door.tab`.
- What an update has read doesn't change before its first sync. After an earlier sync has failed,
  Linux could drop the unsaved bytes from its cache in that time.
- A write changes only its own bytes, even in a power cut, and a single byte changes at once. What
  has been synced stays. src/on_disk.stet has this model of the disk.
