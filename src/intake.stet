// What the watcher knows, and what each file that lands does to it. Nothing here uses the system.
import ./ledger { Ledger }
import ./refusals { Refusal }
import ./tablet

pub type Intake { pub readonly ledger: Ledger = Ledger.new() }

// What some files did, which hasn't been written out yet.
pub data Outcome {
  files: List<Text> = [],    // the files whose runs were replaced
  holes: Set<Text> = Set(),  // the holes whose tables may have changed
  refused: List<Refusal> = [],
}

pub fn Intake.new() -> Intake { Intake {} }

// Takes in a version of a file. If it makes no sense, the earlier version's runs stay.
pub fn Intake.receive(edit self, file: Str, contents: [u8], edit outcome: Outcome) {
  sheet = tablet.parse(file, contents) catch e {
    outcome.refused.push(:bad_file(file, e.reason))
    return
  }

  outcome.holes.extend(@ledger.holes_of(file))
  overlaps = @ledger.replace_file(file, sheet.entries)
  outcome.holes.extend(@ledger.holes_of(file))

  outcome.files.push(file)
  for row in sheet.bad_rows { outcome.refused.push(:bad_row(file, row)) }
  for overlap in overlaps { outcome.refused.push(:overlap(overlap)) }
}
