// The folder that the watcher writes to. ledger.json is the record of what has been accepted, and
// the tables are made from it. The list of problems and the summary also go by the files in DROP.
import io
import logging
import ./holes { Entry, Hole }
import ./intake { Intake }
import ./ledger_file
import ./outcomes { Outcome }
import ./pins { Pin }
import ./problems
import ./published { Published }
import ./refusals { Refusal }
import ./summary
import ./tables

const tables_path = "holes"
const ledger_path = "ledger.json"
const log_path = "refusals.csv"
const list_path = "problems.csv"
const summary_path = "summary.csv"

pub type Output {
  folder: read Pin,
  pub readonly published: Published = Published.new(),
  // What has been saved since the start, and needn't be saved again.
  saved_revision: Int? = none,
  saved_list: Text? = none,
  saved_summary: Text? = none,
}

pub fn Output.new(folder: Pin) -> Output { Output { folder } }

pub fn tables_in(folder: Path) -> Path { "{folder}/{tables_path}" }
fn table_path(hole: Str) -> Text { "{tables_path}/{tables.file_name(hole)}" }

// Reads what the last run saved, and writes the tables again. That run may have been cut short, so
// even a file that looks right may not have reached the disk.
pub fn Output.load(edit self) -> Intake {
  claim if succeeds {
    every name, hole in result.ledger.holes { Output.write_table(_, name, hole) returned _ }
  }

  claim if succeeds { @published.matches(result.ledger) }

  // It only starts afresh if the ledger is missing, and not if it's unreadable or damaged.
  claim if succeeds {
    Pin.read(_, ledger_path) failed io.Error { reason: :missing, .. }
      or any Pin.read(_, path) returned contents {
        path == ledger_path and any ledger_file.decode(source) returned decoded {
          source == contents and identical(result, decoded)
        }
      }
  }

  @secure_log()
  saved = @folder.read(ledger_path) catch io.Error { reason: :missing, .. } {
    @published = Published.new()
    return Intake.new()
  }

  state = ledger_file.decode(saved)
  @folder.sync()
  @published = Published.of(state.ledger)
  for name, hole in state.ledger.holes { @write_table(name, hole) }
  state
}

// If the log is newer than the ledger, the last run stopped between the two, perhaps because the
// log's sync failed. No later sync would save those bytes, or what's added next, but a copy does.
fn Output.secure_log(self) {
  log = @folder.stat(log_path) else return
  if log.size == 0 { return }
  if @folder.stat(ledger_path) is some(ledger) and ledger.modified >= log.modified { return }
  @folder.save(log_path, @folder.read(log_path))
}

// Saving the ledger is the step that counts. After a crash before it, the files are judged again.
// After a crash behind it, `load` writes the tables. So what `load` couldn't make up for comes
// first: logging the refusals and the runs that got in or were withdrawn, and removing the tables
// of holes that the ledger no longer has.
pub fn Output.publish(edit self, state: Intake, outcome: Outcome) {
  claim before Output.save_ledger(_, saved) {
    identical(saved, state)
      and (outcome.refused.is_empty() or Output.log_refusals(_, outcome.refused) returned _)
      and (every entry in outcome.got_in { log_got_in(entry) returned _ })
      and every name in outcome.holes {
        if state.ledger.holes.get(name) is some(hole) and hole.entries.is_empty() {
          Pin.remove(_, table_path(name)) returned _
        }
      }
  }

  // Nothing is removed but the table of a hole that has no runs.
  claim before Pin.remove(_, path) {
    any name in outcome.holes {
      path == table_path(name)
        and state.ledger.holes.get(name) is some(hole)
        and hole.entries.is_empty()
    }
  }

  // A run is reported as withdrawn before its going can show, and only if it has really gone.
  spec had = old @published
  claim before log_withdrawn(entry) { had.loses(entry, state.ledger, outcome.holes) }
  claim before Pin.remove(_, _) {
    every entry: Entry {
      if had.loses(entry, state.ledger, outcome.holes) { log_withdrawn(entry) returned _ }
    }
  }

  claim before Output.save_ledger(_, _) {
    every entry: Entry {
      if had.loses(entry, state.ledger, outcome.holes) { log_withdrawn(entry) returned _ }
    }
  }

  claim if succeeds and not outcome.is_empty() {
    every entry: Entry {
      is_updated = outcome.holes.has(entry.run.hole)
      @published.has(entry) == (if is_updated { state.ledger.has(entry) } else { had.has(entry) })
        and (not had.loses(entry, state.ledger, outcome.holes) or log_withdrawn(entry) returned _)
    }
  }

  claim if outcome.is_empty() { identical(@published, had) }

  // No table shows a run that a crash could still take back.
  claim before Output.write_table(_, _, _) { Output.save_ledger returned _ }

  spec count =
    outcome.taken_in.size + outcome.holes.size + outcome.refused.size + outcome.got_in.size
  claim if succeeds and count > 0 {
    Output.save_ledger returned _ and every name in outcome.holes {
      if state.ledger.holes.get(name) is some(hole) and not hole.entries.is_empty() {
        Output.write_table(_, name, hole) returned _
      }
    }
  }

  if outcome.is_empty() { return }
  if not outcome.refused.is_empty() { @log_refusals(outcome.refused) }
  for entry in outcome.got_in { log_got_in(entry) }
  for entry in @published.update(state.ledger, outcome.holes) { log_withdrawn(entry) }

  for name in outcome.holes {
    if state.ledger.holes[name].entries.is_empty() { @folder.remove(table_path(name)) }
  }

  @save_ledger(state)

  for name in outcome.holes {
    hole = state.ledger.holes[name]
    if not hole.entries.is_empty() { @write_table(name, hole) }
  }

  for file in Set.of(outcome.taken_in) { logging.info("file taken in", [("file", "{file}")]) }
}

// Reading the files can take a while, and the list and the summary have to exist meanwhile. If both
// are there they're left, since they know more than the ledger does.
pub fn Output.save_list_and_summary_if_missing(edit self, state: Intake) {
  if @folder.stat(list_path) is none or @folder.stat(summary_path) is none {
    @save_list_and_summary(state)
  }
}

// Brings the list of problems and the summary up to date.
pub fn Output.save_list_and_summary(edit self, state: Intake) {
  // Both are made from the same problems and the same ledger.
  claim if succeeds and old @saved_revision != state.revision {
    listed = problems.list(state.ledger, state.standing())
    @saved_list == problems.render(listed)
      and @saved_summary == summary.render(state.ledger, listed)
  }

  claim if succeeds and old @saved_revision != state.revision {
    save_if_changed(_, list_path, _, _) returned _
      and save_if_changed(_, summary_path, _, _) returned _
  }

  claim if succeeds { @saved_revision == state.revision }

  if @saved_revision == state.revision { return }
  listed = problems.list(state.ledger, state.standing())
  save_if_changed(@folder, list_path, problems.render(listed), edit @saved_list)
  save_if_changed(@folder, summary_path, summary.render(state.ledger, listed), edit @saved_summary)
  @saved_revision = state.revision
}

fn save_if_changed(folder: Pin, path: Str, take text: Text, edit saved: Text?) {
  claim if succeeds {
    saved == old text and (old saved == old text or Pin.save(_, path, old text) returned _)
  }

  if saved != text { folder.save(path, text) }
  saved = text
}

fn Output.log_refusals(self, refused: [Refusal]) {
  claim if succeeds {
    every refusal in refused { Refusal.log(refusal) returned _ }
  }

  claim if succeeds { Pin.append_lines(_, log_path, _, _) returned _ }
  claim before Pin.append_lines(_, _, lines, _) {
    any refusals.csv_rows(listed, _) returned rows { listed == refused and lines == rows }
  }

  for refusal in refused { refusal.log() }
  rows = refusals.csv_rows(refused, Clock.now())
  @folder.append_lines(log_path, rows, header: refusals.csv_header())
}

fn log_got_in(entry: Entry) { logging.info("run got in", fields_of(entry)) }

fn log_withdrawn(entry: Entry) {
  var fields = fields_of(entry)
  fields.push(("recovered_mm", "{entry.run.recovered}"))
  fields.push(("sound_mm", "{entry.run.sound}"))
  logging.warn("run withdrawn", fields)
}

fn fields_of(entry: Entry) -> List<(LogLine, LogLine)> {
  [
    ("file", "{entry.file}"),
    ("line", "{entry.line}"),
    ("hole", "{entry.run.hole}"),
    ("from_mm", "{entry.run.depths.top}"),
    ("to_mm", "{entry.run.depths.bottom}"),
  ]
}

fn Output.save_ledger(self, state: Intake) {
  claim if succeeds {
    Pin.save(_, ledger_path, ledger_file.encode(state)) returned _
  }

  @folder.save(ledger_path, ledger_file.encode(state))
}

fn Output.write_table(self, name: Str, hole: Hole) {
  claim if succeeds {
    Pin.save(_, table_path(name), tables.render(hole)) returned _
  }

  @folder.make_folder(tables_path)
  @folder.save(table_path(name), tables.render(hole))
}
