// The folder that the watcher writes to.
import io
import logging
import ./intake { Intake, Outcome }
import ./refusals
import ./tables

pub type Output { folder: Path }

pub fn tables_in(folder: Path) -> Path { "{folder}/holes" }

pub fn Output.open(folder: Path) -> Output {
  io.make_folders(folder)
  Output { folder }
}

pub fn Output.publish(self, state: Intake, outcome: Outcome) {
  if not outcome.refused.is_empty() {
    rows = refusals.csv_rows(outcome.refused, Clock.now())
    io.append_lines("{@folder}/refusals.csv", rows, header: refusals.csv_header())
  }

  for name in outcome.holes { @write_table(state, name) }

  for file in outcome.files { logging.info("file taken in", [("file", "{file}")]) }
  for refusal in outcome.refused { refusal.log() }
}

fn Output.write_table(self, state: Intake, name: Str) {
  hole = state.ledger.holes.get(name) else panic("holes are never removed")
  path: Path = "{tables_in(@folder)}/{tables.file_name(name)}"
  if hole.entries.is_empty() { return io.remove(path) }
  io.make_folders(tables_in(@folder))
  io.save(path, tables.render(hole))
}
