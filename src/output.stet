// The folder that the watcher writes to. ledger.json is the record of what has been accepted, and
// the tables are made from it.
import io
import logging
import ./holes { Hole }
import ./intake { Intake, Outcome }
import ./refusals
import ./tables

pub type Output { folder: Path }

pub fn Output.new(folder: Path) -> Output { Output { folder } }

pub fn tables_in(folder: Path) -> Path { "{folder}/holes" }
fn Output.table_path(self, hole: Str) -> Path { "{tables_in(@folder)}/{tables.file_name(hole)}" }
fn Output.ledger_path(self) -> Path { "{@folder}/ledger.json" }

// Reads what the last run saved, and writes the tables again. That run may have been cut short, so
// even a file that looks right may not have reached the disk.
pub fn Output.load(self) -> Intake {
  saved = io.read(@ledger_path()) catch io.Error { reason: :missing, .. } { return Intake.new() }
  state = Intake.decode(saved)
  io.sync(@folder)
  for name, hole in state.ledger.holes { @write_table(name, hole) }
  state
}

// Saving the ledger is the step that counts. After a crash before it, the files are judged again.
// After a crash behind it, `load` writes the tables. So what `load` couldn't make up for comes
// first: logging the refusals, and removing the tables of holes that the ledger no longer has.
pub fn Output.publish(self, state: Intake, outcome: Outcome) {
  if outcome.is_empty() { return }

  for refusal in outcome.refused { refusal.log() }
  if not outcome.refused.is_empty() {
    rows = refusals.csv_rows(outcome.refused, Clock.now())
    io.append_lines("{@folder}/refusals.csv", rows, header: refusals.csv_header())
  }

  for name in outcome.holes {
    if state.ledger.holes[name].entries.is_empty() { io.remove(@table_path(name)) }
  }

  io.save(@ledger_path(), state.encode())

  for name in outcome.holes {
    hole = state.ledger.holes[name]
    if not hole.entries.is_empty() { @write_table(name, hole) }
  }

  for file in outcome.files { logging.info("file taken in", [("file", "{file}")]) }
}

fn Output.write_table(self, name: Str, hole: Hole) {
  io.make_folders(tables_in(@folder))
  io.save(@table_path(name), tables.render(hole))
}
