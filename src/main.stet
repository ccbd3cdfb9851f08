// The command line, the messages and the exit codes.
import cli
import io
import ./door
import ./layout
import ./notation
import ./table_file

// Edits a laundry door's table of key tags while the door is using it.
data Options { command: Command }

type Command =
  | create(table: cli.File, Create)   // make an empty table
  | show(table: cli.File)             // list the tags that the door can find
  | find(table: cli.File, tag: Text)  // print the hours that the door finds for a tag

data Create {
  slots: u32,  // the table's size, which is two more than the tags that it can hold
} where slots >= 3, "--slots must be at least 3"

Options is cli.Cli { command as "COMMAND" }
Create is cli.Cli { slots as "--slots N" }

table Exit | code: u8 {
  done     | 0
  left_out | 1
  refused  | 2
}

type NotATag { text: Text }

fn show(table: Path) -> Exit {
  for record in door.records(table_file.read(table)).sorted_by(record => record.tag.number) {
    Console.print("{notation.tag_text(record.tag)} {notation.hours_text(record.hours)}")
  }

  :done
}

fn find(table: Path, text: Str) -> Exit {
  tag = notation.parse_tag(text) else fail NotATag { text }
  hours = door.find(table_file.read(table), tag) else {
    Log.line("doortable: {notation.tag_text(tag)} isn't in the table")
    return :left_out
  }

  Console.print(notation.hours_text(hours))
  :done
}

fn run(command: Command) -> Exit {
  match command {
    :create(table, options) => {
      table_file.create(table.path(), options.slots)
      :done
    }
    :show(table) => show(table.path())
    :find(table, tag) => find(table.path(), tag)
  }
}

fn report(exit: Exit, message: LogLine) -> u8 { io.report(exit.code, "doortable: {message}") }

fn main() -> u8 {
  options = cli.read<Options>("doortable") catch e { return cli.report(e) }
  exit = run(options.command) catch e {
    return match e {
      io.Error(error) => report(:refused, "{error}")
      layout.Damage(damage) => report(:refused, "can't use that file: {damage}")
      NotATag(bad) => report(:refused, "{bad.text} isn't a tag's hexadecimal number")
    }
  }

  exit.code
}
