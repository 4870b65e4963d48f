// The folder that the watcher writes to. ledger.json is the record of what has been accepted, and
// the tables are made from it. The list of problems and the summary also go by the files in DROP.
import io
import logging
import ./holes { Entry, Hole }
import ./intake { Intake, Outcome }
import ./problems
import ./refusals { Refusal }
import ./summary
import ./tables

pub type Output {
  folder: Path,
  // What has been saved since the start, and needn't be saved again.
  saved_revision: Int? = none,
  saved_list: Text? = none,
  saved_summary: Text? = none,
}

pub fn Output.new(folder: Path) -> Output { Output { folder } }

pub fn tables_in(folder: Path) -> Path { "{folder}/holes" }
fn Output.table_path(self, hole: Str) -> Path { "{tables_in(@folder)}/{tables.file_name(hole)}" }
fn Output.ledger_path(self) -> Path { "{@folder}/ledger.json" }
fn Output.log_path(self) -> Path { "{@folder}/refusals.csv" }
fn Output.list_path(self) -> Path { "{@folder}/problems.csv" }
fn Output.summary_path(self) -> Path { "{@folder}/summary.csv" }

// Reads what the last run saved, and writes the tables again. That run may have been cut short, so
// even a file that looks right may not have reached the disk.
pub fn Output.load(self) -> Intake {
  claim if succeeds {
    every name, hole in result.ledger.holes { Output.write_table(_, name, hole) returned _ }
  }

  // It only starts afresh if the ledger is missing, and not if it's unreadable or damaged.
  claim if succeeds {
    io.read(@ledger_path(), _) failed io.Error { reason: :missing, .. }
      or any io.read(path, _) returned contents {
        identical(path, @ledger_path())
          and any Intake.decode(source) returned decoded {
            source == contents and identical(result, decoded)
          }
      }
  }

  @secure_log()
  saved = io.read(@ledger_path()) catch io.Error { reason: :missing, .. } { return Intake.new() }
  state = Intake.decode(saved)
  io.sync(@folder)
  for name, hole in state.ledger.holes { @write_table(name, hole) }
  state
}

// If the log is newer than the ledger, the last run stopped between the two, perhaps because the
// log's sync failed. No later sync would save those bytes, or what's added next, but a copy does.
fn Output.secure_log(self) {
  log = io.stat(@log_path()) else return
  if log.size == 0 { return }
  if io.stat(@ledger_path()) is some(ledger) and ledger.modified >= log.modified { return }
  io.save(@log_path(), io.read(@log_path()))
}

// Saving the ledger is the step that counts. After a crash before it, the files are judged again.
// After a crash behind it, `load` writes the tables. So what `load` couldn't make up for comes
// first: logging the refusals and the runs that got in, and removing the tables of holes that the
// ledger no longer has.
pub fn Output.publish(self, state: Intake, outcome: Outcome) {
  claim before Output.save_ledger(_, saved) {
    identical(saved, state)
      and (outcome.refused.is_empty() or Output.log_refusals(_, outcome.refused) returned _)
      and (every entry in outcome.got_in { log_got_in(entry) returned _ })
      and every name in outcome.holes {
        if state.ledger.holes.get(name) is some(hole) and hole.entries.is_empty() {
          io.remove(@table_path(name), _) returned _
        }
      }
  }

  // Nothing is removed but the table of a hole that has no runs.
  claim before io.remove(path, _) {
    any name in outcome.holes {
      identical(path, @table_path(name))
        and state.ledger.holes.get(name) is some(hole)
        and hole.entries.is_empty()
    }
  }

  // No table shows a run that a crash could still take back.
  claim before Output.write_table(_, _, _) { Output.save_ledger returned _ }

  claim if succeeds and outcome.files.size + outcome.refused.size + outcome.got_in.size > 0 {
    Output.save_ledger returned _ and every name in outcome.holes {
      if state.ledger.holes.get(name) is some(hole) and not hole.entries.is_empty() {
        Output.write_table(_, name, hole) returned _
      }
    }
  }

  if outcome.is_empty() { return }
  if not outcome.refused.is_empty() { @log_refusals(outcome.refused) }
  for entry in outcome.got_in { log_got_in(entry) }

  for name in outcome.holes {
    if state.ledger.holes[name].entries.is_empty() { io.remove(@table_path(name)) }
  }

  @save_ledger(state)

  for name in outcome.holes {
    hole = state.ledger.holes[name]
    if not hole.entries.is_empty() { @write_table(name, hole) }
  }

  for file in Set.of(outcome.files) { logging.info("file taken in", [("file", "{file}")]) }
}

// Reading the files can take a while, and the list and the summary have to exist meanwhile. If both
// are there they're left, since they know more than the ledger does.
pub fn Output.report_if_missing(edit self, state: Intake) {
  if not (io.exists(@list_path()) and io.exists(@summary_path())) { @report(state) }
}

// Brings the list of problems and the summary up to date.
pub fn Output.report(edit self, state: Intake) {
  // Both are made from the same problems and the same ledger.
  claim if succeeds and old @saved_revision != state.revision {
    listed = problems.list(state.ledger, state.standing())
    @saved_list == problems.render(listed)
      and @saved_summary == summary.render(state.ledger, listed)
  }

  claim if succeeds and old @saved_revision != state.revision {
    save_if_changed(@list_path(), _, _) returned _
      and save_if_changed(@summary_path(), _, _) returned _
  }

  claim if succeeds { @saved_revision == state.revision }

  if @saved_revision == state.revision { return }
  listed = problems.list(state.ledger, state.standing())
  save_if_changed(@list_path(), problems.render(listed), edit @saved_list)
  save_if_changed(@summary_path(), summary.render(state.ledger, listed), edit @saved_summary)
  @saved_revision = state.revision
}

fn save_if_changed(path: Path, take text: Text, edit saved: Text?) {
  claim if succeeds {
    saved == old text and (old saved == old text or io.save(path, old text, true) returned _)
  }

  if saved != text { io.save(path, text) }
  saved = text
}

fn Output.log_refusals(self, refused: [Refusal]) {
  claim if succeeds {
    every refusal in refused { Refusal.log(refusal) returned _ }
  }

  claim if succeeds { io.append_lines(@log_path(), _, _, _) returned _ }
  claim before io.append_lines(_, lines, _, _) {
    any refusals.csv_rows(listed, _) returned rows { listed == refused and lines == rows }
  }

  for refusal in refused { refusal.log() }
  rows = refusals.csv_rows(refused, Clock.now())
  io.append_lines(@log_path(), rows, header: refusals.csv_header())
}

fn log_got_in(entry: Entry) {
  logging.info("run got in", [
    ("file", "{entry.file}"),
    ("line", "{entry.line}"),
    ("hole", "{entry.run.hole}"),
    ("from_mm", "{entry.run.depths.top}"),
    ("to_mm", "{entry.run.depths.bottom}"),
  ])
}

fn Output.save_ledger(self, state: Intake) {
  claim if succeeds { io.save(@ledger_path(), state.encode(), true) returned _ }

  io.save(@ledger_path(), state.encode())
}

fn Output.write_table(self, name: Str, hole: Hole) {
  claim if succeeds {
    io.save(@table_path(name), tables.render(hole), true) returned _
  }

  io.make_folders(tables_in(@folder))
  io.save(@table_path(name), tables.render(hole))
}
