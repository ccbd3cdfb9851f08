// Runs a command, and turns how it ended into an exit code, with a message if it failed.
import cli
import file_details
import io
import ./change_list { ChangeList }
import ./changes
import ./command_line { Command, Options, Update }
import ./door
import ./layout
import ./lines
import ./list_file
import ./notation { hours_text, tag_text }
import ./preparation
import ./register
import ./register_file
import ./report
import ./request { Outcome, Request }
import ./table_file
import ./update

// A table that exists is only ever changed by an approved plan, in place.
claim never uses files except [
  files.read,
  table_file.create,
  table_file.read,
  table_file.read_for_dry_run,
  table_file.open_to_edit,
  table_file.Editor.carry_out,
]

// An update gets the table, the request and the pause that the command line gave, and a dry run
// writes nothing.
claim before update.perform(table, request, pause) {
  any cli.read<Options>(_, _, _, _, _) returned options {
    is_asked_by(options.command, table, request) and match options.command {
      :update(_, _, given) | :tidy(_, given) => pause == given.pause and not given.dry_run
      :reconcile(_, _, given) => pause == given.pause and not given.dry_run
      else => false
    }
  }
}

claim before update.preview(table, request) {
  any cli.read<Options>(_, _, _, _, _) returned options {
    is_asked_by(options.command, table, request)
  }
}

claim never uses table_file.Editor.carry_out except [update.perform]

// Nothing is planned from a register's file unless its name gave the same bytes under the lock.
claim before preparation.prepare(_, request) {
  request is :list(_) or every io.reader_or_stdin(source) returned reader {
    if source is some(path) and reader.size() is not none {
      every io.Reader.read_all(_, _) returned bytes { was_read_under_lock(path, bytes) }
    }
  }
}

spec fn was_read_under_lock(path: Path, bytes: [u8]) -> Bool {
  io.File.lock returned _ and after io.File.lock(_, _, _) returned _ {
    any io.Reader.read_all(reader, _) returned again {
      reader.name == path.display() and again == bytes
    }
  }
}

// Nothing is planned for a file that had no name once it was locked, since no run could finish.
claim before preparation.prepare(_, _) {
  io.File.lock returned _ and after io.File.lock(locked, _, _) returned _ {
    any file_details.metadata_of<io.File>(file) returned metadata {
      file.name == locked.name and metadata.links != 0
    }
  }
}

// Tags are only named as stranded in the table that was read.
claim before report.name_stranded(slots) {
  any io.File.read_all(_, _) returned bytes { layout.spells(bytes, slots) }
}

// No command makes a table that's too large, or reads more of one than the largest has.
claim before table_file.create(_, size) { 3 <= size <= 4_194_304 }
claim before io.File.read_all(_, max_bytes) { max_bytes <= 16 + 16 * 4_194_304 }

// In a wait with no end, the library would advise ending the run that has the table.
claim before io.File.lock(_, wait, _) { wait < forever }
claim before io.save_new(_, _, wait) { wait < forever }

table Exit  | code: u8 {
  done      | 0
  left_out  | 1
  not_found | 1
  refused   | 2
  cut_short | 3
}

type NotATag { text: Text }

// Whether the command names this table, and the request was read from its list or its register.
spec fn is_asked_by(command: Command, path: Path, request: Request) -> Bool {
  match command {
    :update(table, file, _) => path == table.path()
      and request is :list(asked)
      and any list_file.read(source) returned listed {
        source == file.path() and identical(listed, asked)
      }
    :reconcile(table, file, options) => path == table.path()
      and request is :register(given, max_removals)
      and max_removals == options.max_removals.count
      and any register_file.read(source) returned read {
        source == file.path() and identical(read, given)
      }
    :tidy(table, _) => path == table.path()
      and request is :list(asked)
      and asked.changes.is_empty()
      and asked.replacements.lost_by_new.is_empty()
    else => false
  }
}

// Whether the exit code and standard error name the tags that didn't fit, and no others.
spec fn is_reported(outcome: Outcome, exit: Exit) -> Bool {
  exit == (if outcome.no_room.is_empty() { Exit.done } else { :left_out })
    and report.has_named_no_room(outcome.no_room)
}

fn update_table(table: Path, request: Request, options: Update) -> Exit {
  claim if options.dry_run { update.perform never called }
  claim if succeeds {
    if options.dry_run {
      any update.preview(_, _) returned outcome { is_reported(outcome, result) }
    } else {
      any update.perform(_, _, _) returned outcome { is_reported(outcome, result) }
    }
  }

  outcome = if options.dry_run {
    update.preview(table, request)
  } else {
    update.perform(table, request, options.pause)
  }

  if outcome.no_room.is_empty() { :done } else { :left_out }
}

fn show(table: Path) -> Exit {
  for record in door.records(table_file.read(table)).sorted_by(record => record.tag.number) {
    Console.print("{tag_text(record.tag)} {hours_text(record.hours)}")
  }

  :done
}

fn find(table: Path, text: Str) -> Exit {
  tag = notation.parse_tag(text) else fail NotATag { text }
  hours = door.find(table_file.read(table), tag) else {
    Log.line("doortable: {tag_text(tag)} isn't in the table")
    return :not_found
  }

  Console.print(hours_text(hours))
  :done
}

fn run(command: Command) -> Exit {
  match command {
    :create(table, options) => {
      table_file.create(table.path(), options.slots.count)
      :done
    }
    :update(table, file, options) =>
      update_table(table.path(), :list(list_file.read(file.path())), options)
    :reconcile(table, file, options) => {
      // The register comes before the lock, since a `show` of this table may be writing it.
      request = Request.register(register_file.read(file.path()), options.max_removals.count)
      update_table(table.path(), request, Update { dry_run: options.dry_run, pause: options.pause })
    }
    :tidy(table, options) => update_table(table.path(), :list(ChangeList.new()), options)
    :show(table) => show(table.path())
    :find(table, tag) => find(table.path(), tag)
  }
}

fn stop(exit: Exit, message: LogLine) -> u8 { io.report(exit.code, "doortable: {message}") }

fn describe(line: lines.BadLine) -> LogLine { "line {line.number}: {line.mistake.message}" }

spec fn is_real_update(command: Command) -> Bool {
  match command {
    :update(_, _, options) | :tidy(_, options) => not options.dry_run
    :reconcile(_, _, options) => not options.dry_run
    else => false
  }
}

fn main() -> u8 {
  // Exit code 2 means that no table was edited, and 0 or 1 that no update was cut short.
  claim result != 2 or table_file.Editor.carry_out never called
  claim result >= 2 or table_file.Editor.carry_out never failed

  // A refused update names no tag as stranded or already working, and lists no change.
  claim result != 2 or report.name_stranded never called
  claim result != 2 or report.name_working never called
  claim result != 2 or report.access_changes never called

  // An update only gives 0 or 1 once it has been made, and then 0 means that every tag fitted.
  claim result >= 2
    or not (any cli.read<Options>(_, _, _, _, _) returned given { is_real_update(given.command) })
    or any update.perform(_, _, _) returned outcome { outcome.no_room.is_empty() == (result == 0) }

  options = cli.read<Options>("doortable") catch e { return cli.report(e) }
  exit = run(options.command) catch e {
    return match e {
      io.Error(error) => stop(:refused, "{error}")
      layout.Damage(damage) => stop(:refused, "can't use that file: {damage}")
      lines.BadLine(line) => stop(:refused, describe(line))
      changes.Conflict(:already_there(tag)) =>
        stop(:refused, "can't add {tag_text(tag)}: it's there already, with other hours")
      changes.Conflict(:not_there(tag)) =>
        stop(:refused, "can't change {tag_text(tag)}: it isn't in the table")
      changes.Conflict(:nothing_to_replace(tag)) =>
        stop(:refused, "can't replace {tag_text(tag)}: neither it nor the new tag is in the table")
      register_file.NoEnd(cut) => {
        if cut.bad_line is some(line) { Log.line("doortable: {describe(line)}") }
        stop(:refused, "the register may be cut off, since it needs `end` as its last line")
      }
      register.TooManyRemovals(over) => stop(
        :refused,
        "this would remove {over.count} of the door's tags, and --max-removals is {over.limit}",
      )
      register_file.Outdated(_) =>
        stop(:refused, "the register has changed since this run read it; run it again")
      table_file.Nameless(_) => stop(
        :refused,
        "that table has been deleted or replaced; restart the door, then update the file that it opens",
      )
      table_file.CutShort(:failed(cause)) =>
        stop(:cut_short, "{cause}; the table still works, so run this again to finish")
      table_file.CutShort(:lost_name) => stop(
        :cut_short,
        "the table was deleted or replaced during this update; restart the door, then run this again",
      )
      NotATag(bad) => stop(:refused, "{bad.text} isn't a tag's hexadecimal number")
    }
  }

  exit.code
}
