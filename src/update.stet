// An update from start to end, as a dry run or a real one. A reconcile and a tidy are updates too.
import io
import ./door { Slots }
import ./on_disk
import ./preparation
import ./register_file { RegisterFile }
import ./report
import ./request { Outcome, Request }
import ./table_file { was_read }

// A dry run. It only needs permission to read the table.
pub fn preview(path: Path, request: Request) -> Outcome {
  claim never uses table_file.Editor.carry_out
  claim never uses files except [table_file.read_for_dry_run, RegisterFile.check_unchanged]
  claim if succeeds {
    was_read(path, result.plan.before) and request.is_met_by(result)
  }

  claim if succeeds { report.has_named_stranded(result.plan.before) }
  claim if succeeds { report.has_named_working(result.plan) }

  outcome = begin(table_file.read_for_dry_run(path), request)
  report.conclude_dry_run(request, outcome)
  outcome
}

pub fn perform(path: Path, request: Request, pause: Duration) -> Outcome {
  claim never uses files except [
    table_file.open_to_edit,
    RegisterFile.check_unchanged,
    table_file.Editor.carry_out,
  ]

  // A plan is only carried out on the bytes that it's safe for, and with the whole pause.
  claim before table_file.Editor.carry_out(editor, approved, wait) {
    editor.name() == path.display()
      and wait == pause
      and was_read(path, approved.before)
      and (every io.File.read_all(_, _) returned bytes { on_disk.is_safe_for(approved, bytes) })
      and request.allows(approved)
  }

  // No stranded tag is wiped before it has been named.
  claim before table_file.Editor.carry_out(_, approved, _) {
    report.has_named_stranded(approved.before)
  }

  // A kill can't lose the warning about a replacement that may be mistyped.
  claim before table_file.Editor.carry_out(_, approved, _) { report.has_named_working(approved) }

  // Nobody loses access by a register before that has been printed.
  claim before table_file.Editor.carry_out(_, approved, _) {
    request is :list(_) or report.has_announced(approved)
  }

  // The outcome is that of the one plan that was carried out, to its end.
  claim table_file.Editor.carry_out.calls.size <= 1
  claim if succeeds {
    was_read(path, result.plan.before)
      and request.is_met_by(result)
      and any table_file.Editor.carry_out(_, approved, _) returned _ {
        identical(approved, result.plan)
      }
  }

  // Any other failure comes before the first write, and before any tag is named.
  claim fails table_file.CutShort or succeeds or table_file.Editor.carry_out never called
  claim fails table_file.CutShort or succeeds or report.name_stranded never called
  claim fails table_file.CutShort or succeeds or report.name_working never called
  claim fails table_file.CutShort or succeeds or report.access_changes never called

  editor = table_file.open_to_edit(path)
  outcome = begin(editor.slots, request)
  if request is :register(_, _) { report.announce(outcome.plan) }
  editor.carry_out(outcome.plan, pause)
  report.conclude_update(request, outcome)
  outcome
}

// What a dry run and a real one both do once they've read the table.
fn begin(slots: Slots, request: Request) -> Outcome {
  // Runs don't get the table in order, so a newer register may have been carried out meanwhile.
  if request is :register(file, _) { file.check_unchanged() }
  outcome = preparation.prepare(slots, request)
  report.name_stranded(outcome.plan.before)
  report.name_working(outcome.plan)
  outcome
}
