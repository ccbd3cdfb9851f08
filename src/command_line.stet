// The commands and their options. The comments on them are what --help prints.
import cli
import ./door

// Edits a laundry door's table of key tags while the door is using it.
pub data Options { command: Command }

pub type Command =
  | create(table: cli.File, Create)  // make an empty table
  | update(table: cli.File, changes: cli.FileOrDash, Update)  // add, change and remove tags
  | reconcile(table: cli.File, register: cli.FileOrDash, Reconcile)  // match a register of tags
  | tidy(table: cli.File, Update)  // only clean up duplicates and shorten scans
  | show(table: cli.File)  // list the tags that the door can find
  | find(table: cli.File, tag: Text)  // print the hours that the door finds for a tag

pub data Create {
  slots: SlotCount,  // the table's size, which is two more than the tags that it can hold
} where slots.count >= 3, "--slots must be at least 3"

// With a ranged Int, cli wouldn't give the limit for a number that's too large for any Int.
pub data SlotCount { count: Int } where count <= door.max_slots

pub SlotCount is Shown {
  fn text(self) -> Text { "{@count}" }
}

pub SlotCount is FromText {
  misfit = "has to be an integer from 3 to 4194304"

  fn read(text: Str) -> SlotCount? {
    count = try text.to_int()
    if count <= door.max_slots { SlotCount { count } } else { none }
  }
}

pub data Update {
  dry_run: Bool,           // list the writes, and don't make them
  pause: Duration = 50ms,  // the wait after each round, which has to outlast a search by the door
}

pub data Reconcile {
  dry_run: Bool,  // list the changes, and don't make them
  pause: Duration = 50ms,  // the wait after each round, which has to outlast a search by the door
  max_removals: RemovalLimit = RemovalLimit { count: 10 },  // refuse to remove more tags than this
}

// With a ranged Int, cli would refuse a number that's too large for any Int.
pub data RemovalLimit { count: Int }

pub RemovalLimit is Shown {
  fn text(self) -> Text { "{@count}" }
}

pub RemovalLimit is FromText {
  misfit = "has to be an integer from 0 up"

  fn read(text: Str) -> RemovalLimit? {
    if text.is_empty() or not text.bytes.all(byte => byte.is_digit()) { return none }

    // No table has as many tags as the largest Int, so any larger limit means the same.
    RemovalLimit { count: text.to_int() else Int.max_value() }
  }
}

// README.md promises these.
claim Update { dry_run: false }.pause == 50ms
claim Reconcile { dry_run: false }.pause == 50ms
claim Reconcile { dry_run: false }.max_removals.count == 10

pub Options is cli.Cli { command as "COMMAND" }
pub Create is cli.Cli { slots as "--slots N" }
pub Update is cli.Cli { dry_run as "-n --dry-run" }

pub Reconcile is cli.Cli {
  dry_run as "-n --dry-run", max_removals as "--max-removals N"
}
