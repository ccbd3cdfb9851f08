# Reviews

## 2027-01-09, after `replace` was added
One small bug. In no trial did a tag that stays stop working, or get the wrong hours, unless another
program wrote the table during the update.

### What was tried
All of it was on the built program.
- 10,000 random lists and registers against a separate model, on tables of 1 to 64 slots that were
  full, overfilled or damaged, or held duplicates and odd hours. Each plan's writes were replayed
  with the door's answers checked after each, then cut short with lost and torn writes, and the
  command run again. Tags, hours, warnings, counts, exit codes, dry runs and scan lengths all
  agreed.
- 60 updates with replacements under a searching door, each ended by KILL, TERM, INT or HUP and run
  again. A signal while a list is being read. Eight runs at once that replace the same tag.
- Odd text: a byte order mark, CR, NUL, UTF-16, signs, overlong tags, chained replacements, two
  registers in one file, and odd values of the options.
- Links, a FIFO, the table as its own list, closed or full outputs, a slow pipe with 262,144
  stranded tags, and a table that's truncated, renamed, overwritten or replaced during an update.
- Two million tags in the largest table, full tables of up to a million slots, tables with no empty
  slot, and tags that are consecutive or all collide.

### Bugs
**1. An update of the door's own copy of a replaced table says to run it again, but never
finishes.** This is minor: nothing is lost, and README.md says to restart the door. But while the
door is running, this path is the only way to reach the table that it uses.

    $ doortable create door.tab --slots 8
    $ echo 'add 1 07:00-22:00' | doortable update door.tab -
    $ sleep 60 3<door.tab &                  # the door
    $ cp door.tab new && mv new door.tab     # someone replaces the file
    $ echo 'remove 1' | doortable update /proc/$!/fd/3 -

- **The right answer** is to remove the tag and exit with 0, or to refuse with 2 and say why.
  README.md gives 3 for a disk that failed partway, where "a second run finishes the job", and so
  does rule 7 of NOTES.md. Here no disk has failed.
- **The program** exits with 3 on every run, and says `no such file or folder; the table still
  works, so run this again to finish`. Two lines before that tell the caretaker to use `Disk.unlink`
  and `Disk.close`. Tag 1 goes on working. `find` and a dry run both succeed on that path, and so
  does the update if the file hasn't been replaced.

### For the owner to decide
Each of these was seen and could hurt a user, but the documents allow it.
1. **A mistyped `replace` can exit with 0.** With its tags swapped, as in `replace NEW LOST`,
   nothing changes and the lost tag still works. The only sign is `NEW wasn't in the table`. If NEW
   is a neighbour's tag with the same hours, the lost tag is removed with no warning, and the
   resident's new tag doesn't work. Both look just like a second run, so should they say more?
2. **A table that's replaced during an update can leave a lost tag working.** The update exits with
   3 and says to run it again. That run edits the new file and exits with 0, while the door, on the
   old one, finds both OLD and NEW. Should the message say to restart the door? If the table is
   overwritten in place or truncated, the update can exit with 0 though tags are gone: after a `cp`
   of a backup, the door found neither OLD nor NEW.
3. **One flag that's damaged to a value above 2 stops every command,** even `show` and the removal
   of a lost tag. The program has no way to mend it, or to list the other tags. Should it have one?
4. **After waiting 10 seconds for the table, a run advises ending the other one.** It prints
   `waiting for the lock on door.tab: end the run that has it`, and then advice about WASI and
   `.saving~` files. A healthy update of a full table takes minutes, and whoever ends it leaves it
   half made.
5. **`replace` of a stranded tag says that it isn't in the table,** and doesn't give its hours,
   which are still in the file. `tidy --dry-run` shows them. Should the refusal mention that?
6. **A reconcile only limits removals.** A register that gave all 14 tags `07:00-07:01` was carried
   out, and so was `end` alone on a table of ten tags. Each locks everybody out.
7. **A full table is slow even with `--pause 0`.** Replacing 3,000 tags in a full table of 65,536
   slots hadn't ended after 150 seconds, against 0.1 in a half-full one. Removing one tag from a
   full table of a million slots took 69 seconds. Nothing warns of this as a table fills.

A list that's cut between two lines is obeyed, and a stranded tag is wiped unnamed if standard error
can't be written. Both were seen too, and the owner has already accepted them.

## 2027-01-09, a second look at the same code
No new bug. The code hasn't changed since the review above, so its bug and its points still stand.

### What was tried
All of it was on the built program, in places that the first review left out.
- Nearly every system call of `update`, `reconcile`, `show` and `create` made to fail in turn, with
  seven errors each, and a limit on file size. No tag got wrong hours, and an update that had edited
  the table never exited with 2, or with 0 before it was done.
- 500 tables that each went through 12 different updates, reconciles and tidies. Each run was killed
  at a random write, and the next began on what it left. A separate door checked each of 155,000
  real writes, and a second run always gave the same tags and exit code as an unbroken one.
- Runs that queue for the lock, eight `create`s of one name, a killed `create`, and an update that's
  stopped and continued hundreds of times. No pause was shorter than 50 ms.
- Slow pipes, sockets and terminals, blocking or not, as input and output. Standard input that's
  closed, a folder or partly read, and a list of 2.3 GB.
- Latin-1 and other odd file names, a deleted working folder, and tables that have another owner or
  a second link, or are in a shared folder.
- 1,400 half-full tables of numbered, evenly spaced, decimal or byte-reversed tags, in search of a
  pattern that's slow. Changing every tag took 45 rounds at worst, which is 2.3 seconds of pauses.

### For the owner to decide
Each of these was seen and could hurt a user, but the documents allow it.
1. **An older reconcile can undo a newer one, and let a lost tag back in.** Runs that wait for the
   table don't get it in order, and each keeps the register that it read before waiting. During a
   slow update I started a reconcile, deleted tag 1 from the register, and a second or two later
   started another. In 17 trials of 40 the older one went last, and tag 1 worked in the end, though
   the register didn't have it. All three runs exited with 0, with nothing on standard error. The
   only sign was the older run's `add 00000001 07:00-22:00`. A reconcile from a timer could do this
   to one run by hand. Should a run that had to wait check that its register hasn't changed?
2. **A killed replacement in a full table blocks the next one, and `tidy` doesn't say so.** With
   tags 1, 2 and 3 in five slots, `replace 1 9` was killed just before it removed tag 1. `tidy`
   then exited with 0 and no warning, with both 1 and 9 working. `replace 2 8` exited with 1, since
   8 "won't fit", so two lost tags worked. Running the first list again mends it, but no message
   points there. Should `tidy` warn of a table that's past its limit?
3. **A table in a folder like /tmp can be refused, with advice to remove it.** If the folder has
   mode 1777, and the table has a second hard link or belongs to another user, such as the door's,
   an update exits with 2, even for root. A library's message says `Someone may have planted it.
   Remove it, or write to a folder of your own`. Whoever removes or copies the table then edits one
   that the door doesn't have open. With the other owner, a dry run exited with 0. README.md doesn't
   mention this refusal. Should it?
4. **A reconcile that's piped into a script which calls `find` can hang for good.** It holds the
   table while it waits for its reader, and the reader waits for the table. That happened with
   50,000 changes and not with 12,000, so it's unlikely in a laundry. Nothing was written.

A line in NOTES.md says a little too much: "If a register has a bad line and no `end`, both are
reported." If the register also stops partway through a line, only the cut is reported. It's refused
either way.
