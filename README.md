# doortable

A laundry door keeps its table of key tags open forever, so replacing the file has no effect.
`doortable` adds tags, removes them and changes their hours in place. It orders its writes so that
every valid tag keeps working, even if it's killed or the power fails.

It runs on Linux. Build it with `stet release -o out/doortable`, and put out/ on your PATH.

## Updating the table
Give `update` a list of changes in a file, or `-` to read one from standard input.

    $ doortable create door.tab --slots 64
    $ printf 'add 04a1b2c3 07:00-22:00\nadd 0badcafe 07:00-22:00\n' | doortable update door.tab -
    2 added, 0 changed, 0 removed, 0 hidden copies cleaned up
    longest scan: 2 slots, was 1
    4 writes in 2 rounds
    $ printf 'change 04a1b2c3 08:00-20:00\nremove 0badcafe  # moved out\n' > changes
    $ doortable update door.tab changes
    0 added, 1 changed, 1 removed, 0 hidden copies cleaned up
    longest scan: 2 slots, was 2
    9 writes in 9 rounds
    $ doortable show door.tab
    04a1b2c3 08:00-20:00
    $ doortable find door.tab 04a1b2c3
    08:00-20:00

| Line | What it does | It's refused if |
|-|-|-|
| `add TAG HOURS` | Lets a tag in | The tag has other hours already |
| `change TAG HOURS` | Gives a tag new hours | The tag is missing |
| `remove TAG` | Locks a tag out | |
| `replace OLD NEW` | Hands OLD's hours to NEW | Both are missing, or both have hours that differ |

A tag is a hexadecimal number of up to 64 bits, whatever its case and leading zeros. Hours are one
daily span, `HH:MM-HH:MM`, which may run past midnight or end at 24:00. Its two times must differ.

A `#` starts a comment, and a tag may appear only once. Every line has to end in LF or CR LF, even
the last. One bad or refused line stops the whole list. A change that's already made is passed over,
so **after a kill or a power cut, run the same update again**.

Every update also cleans up duplicates and shortens the door's scans, and `doortable tidy door.tab`
does only that. Both take `--dry-run` or `-n`, which lists the writes without making them. Each
round of writes is followed by a pause of 50 ms for the door's searches, which `--pause TIME` sets.

## Replacing a lost tag

    $ echo 'replace 04a1b2c3 0c0ffee0  # flat 3 lost theirs' | doortable update door.tab -
    1 added, 0 changed, 1 removed, 0 hidden copies cleaned up
    longest scan: 2 slots, was 2
    4 writes in 4 rounds

NEW takes the room that OLD leaves, so this works in a full table. NEW is made active first, so that
a kill can't lose the hours. So **the lost tag may work until an update has finished**.

If the door finds NEW already, OLD is just removed, and you're warned to check the line. It may be a
second run, or the tags may be swapped or mistyped.

## Matching a register
A register lists everyone who may use the laundry, with `TAG HOURS` on each line, and closes with
the line `end`. Otherwise it's written like a list. `reconcile` adds the tags that are missing,
changes hours that differ, and removes every other tag. It prints those changes before it writes.

    $ printf '0c0ffee0 06:00-22:00  # flat 3\n5 10:00-18:00\nend\n' > register
    $ doortable reconcile door.tab register
    add 00000005 10:00-18:00
    change 0c0ffee0 06:00-22:00  # was 08:00-20:00
    1 added, 1 changed, 0 removed, 0 hidden copies cleaned up
    longest scan: 2 slots, was 2
    9 writes in 9 rounds

To start a register, run `{ doortable show door.tab && echo end; } > register`. A dry run prints the
same as a real one, with the same exit code. The rest is as for an update.

**A run that would remove more than 10 tags is refused**, in case the register is another
building's. `--max-removals N` sets another limit, from 0 up. A run is also refused if its
register's file has changed by the time it gets the table. **Standard input (`-`) and pipes can't be
checked** for that, so an older reconcile that's fed by one can let a lost tag back in.

## Exit codes
| Code | Meaning |
|-|-|
| 0 | Done, and on the disk |
| 1 | The tags named on standard error won't fit, and the rest is done. For `find`, no such tag |
| 2 | Refused, with nothing changed |
| 3 | Cut short by a failed disk, or by the file's deletion or replacement. Do as the last line says |
| 101 | `show`, `find` or a dry run couldn't print, or the program found a bug in itself |

## Limits
- A table has from 3 to 4,194,304 slots, and holds two tags fewer. `create` refuses any other size,
  and the other commands refuse a file of more than 67,108,880 bytes without reading it.
- **Give a table twice as many slots as tags.** Then most updates take a second or two, changing 510
  tags about a second, and half a million under 20 seconds. A full table changes or replaces one tag
  at a time, so all 510 in 512 slots take over three minutes, and 4,094 in 4,096 about half an hour.
- The table is held in memory, at about 50 MB for a million slots, besides the changes and their
  plan. Changing two million tags in the largest table takes 40 seconds and 1 GB. A register takes
  about a fifth more of each, and replacing the tags about half as much again.
- Lists and registers have no size limit, so a huge one can use up the memory, with nothing changed.
- **A list that's cut exactly between two lines can't be told from a whole one**, and is carried
  out.
- Runs take turns with the table **in no set order**, so if one has to follow another, let the other
  end first. A run that has waited five seconds says so once, and then waits as long as it takes.

## If something goes wrong
**The disk fails.** The table still works, and a second run finishes the job.

**The table is deleted or replaced.** The door still has the old file, so restart it, and then run
the update again. An update that's under way exits with 3 and says so. Lines about `Disk.unlink` and
`Disk.close` may come first, but the last line is the one to follow. The door's old copy,
`/proc/PID/fd/N`, can be read by `show` and `find`, but can't be updated, even in a dry run.

**A write is denied because "someone may have planted" the table.** In a folder that everyone can
write (mode 1777), an update is refused if the table belongs to another user or has a second hard
link, though a dry run passes. **Don't remove the file**, as the message advises, or copy it, since
the door would stay on its old copy. Instead, stop others from writing the folder, or `mv` the table
to a folder of your own on the same file system, and give the door that path for its next start. You
can also remove the other hard link, and update the table as its owner.

**A tag "was stranded".** Its record was active but the door couldn't find it, as when a damaged
flag ends a search early. An update drops such records, but first names each on standard error, with
its hours. Keep those lines, to know whom to add again.

## The file
This is the door's format. Numbers are big-endian.

| Part | Bytes |
|-|-|
| Header | `DOORTAB1`, the number of slots (4), zeros (4) |
| Each slot | flag (1), zeros (3), from (2), until (2), tag (8) |

A flag is 0 for empty, 1 for active or 2 for removed, and times are minutes after midnight. The door
starts at slot `((tag * 0x9e3779b97f4a7c15 mod 2^64) >> 32) mod slots`, and goes forward, wrapping
at the end. It stops at an empty slot, at an active one with that tag, or after reading them all.

## What's proved
The proofs begin once the options and the list or register have been read. What's said of an update
holds for a reconcile too.

**The writes.** The planner isn't proved, so each plan is checked before its first write, and one
that failed would give exit code 101. For a plan that passes, whichever of a round's writes have
landed in the file, and however a record is torn:
- Every tag finds its old hours or its new ones, which may be none if it's added or removed.
- The door finds a replacement's OLD or its NEW, with OLD's hours if it found OLD at first.
- No active record is written, and a slot is only made active once the plan has written its record.
- The last empty slot is never filled, and no write touches the header or goes past the end.

**The result.**
- Every change is made, or else is still needed and named as not fitting, with its tags left as they
  were. No other tag's hours change. Only a finished update exits with 0 or 1, and with 0 just if
  everything fitted.
- So after exit code 0, the door finds NEW and not OLD, with any hours that OLD had. After a
  reconcile, it finds exactly the register's tags and hours.
- A `remove` always fits. An addition is only left out if the table ends with at most two slots to
  spare, and new hours or a replacement with fewer than two. An update that adds a tag leaves at
  least two. In a list without replacements, no `add` gets room ahead of an earlier one.

**Refusals.** After exit code 2, no table has been edited.
- A list conflicts with the table in just the cases shown above. A register does just if it removes
  too many tags, or has hours that a list couldn't give and that the tag doesn't have already. One
  that didn't conflict still doesn't after its run is cut short.
- A list has to be empty or end in LF. A register has to end in LF, and have an `end` line.
- An update or a dry run only goes ahead if, once the table is locked, it still has a name, and a
  register that was named as an ordinary file gives the same bytes again.

**Warnings.** Before the first write, and in a dry run, standard error is handed a line for each
stranded record, and each NEW that already works. No other record is called stranded. Before a
reconcile writes, standard output is handed text that's made from a line for each change. A refused
run gives none of these.

**The file.**
- A file is accepted just if it has the format above, with 1 to 4,194,304 slots and anything for the
  zeros. It's read and searched as that says, no damage crashes the decoder, and no read goes on
  past the largest table's size. `create` saves an empty table of an allowed size.
- A run uses the table, the list or register, the pause and the limit that it's given, with the
  defaults above. A dry run writes nothing.
- An update locks and reads the file, writes one flag in each sector again, and then makes exactly
  the plan's writes. Each round is synced and followed by the whole pause, and nothing follows a
  failure. No other code edits, replaces or resizes a table.

## What's only tested
- The planner always finds a plan that passes and leaves the table tidy, and a second run ends as an
  unbroken one would. The tests try all tables of four slots over six kinds of slot, and random ones
  after kills.
- Options, lists and registers are read correctly, including which line is `end`. An unchanged
  register is accepted, and so is one from a pipe.
- All output has the right words and order, with no line missing or repeated. That covers `show`,
  `find`, dry runs, the other warnings and the other exit codes. Whole commands are compared with a
  plain list of tags.
- Additions get room in their order in a register, or in a list that has replacements.
- What's printed before the first write has left the program by then, and an update keeps its exit
  code if its output is lost.
- The locks keep runs apart, a run notices when its table is deleted or replaced partway, and the
  largest table works.
- The system carries out the writes, syncs and pauses. A simulated disk loses power or fails at each
  one, and a separate door searches while the built program runs and is killed.

## What's assumed
- The door has this very file open, and not one that it replaced. The program can't tell, so an
  update of the new file exits with 0.
- The door reads the file afresh for each search, which takes less than the pause. On this door it
  takes less than 50 ms.
- No other program writes or replaces the table during an update, which could then lose tags and
  still exit with 0. One that writes it can take its turn by running under `flock door.tab`.
- What an update has read doesn't change before its first sync. After an earlier sync has failed,
  Linux could drop the unsaved bytes from its cache in that time.
- A write changes only its own bytes, even in a power cut, and a single byte changes at once. What
  has been synced stays. src/on_disk.stet has this model of the disk.
