// What the watcher knows, and what each file that lands does to it. Nothing here uses the system.
import codec
import json { Json }
import sha256
import system { FileTime }
import ./holes { Entry }
import ./ledger { Ledger, Overlap }
import ./refusals { Refusal }
import ./tablet

// A file as it landed.
pub data Version { contents: List<u8>, modified: FileTime }

// Tells one version from another. The time is included so that saving a file again, even with the
// same contents, gives its refused runs another try.
data Stamp { sha256: Text, modified: FileTime }

pub type Intake {
  pub readonly ledger: Ledger = Ledger.new(),
  stamps: Map<Text, Stamp> = Map(),  // the latest version of each file that has been judged
}

// What some files did, which hasn't been written out yet.
pub data Outcome {
  files: List<Text> = [],    // the files whose runs were replaced
  holes: Set<Text> = Set(),  // the holes whose tables may have changed
  refused: List<Refusal> = [],
}

pub fn Outcome.is_empty(self) -> Bool { @files.is_empty() and @refused.is_empty() }

pub fn Intake.new() -> Intake { Intake {} }

// Takes in a version of a file. If it makes no sense, the earlier version's runs stay.
// `is_gone` says whether another file has left the drop folder.
pub fn Intake.receive(
  edit self,
  file: Str,
  version: Version,
  edit outcome: Outcome,
  is_gone: fn(Str) -> Bool,
) {
  stamp = Stamp { sha256: codec.hex(sha256.sha256(version.contents)), modified: version.modified }
  if @stamps.get(file) == stamp { return }
  @stamps[file] = stamp

  sheet = tablet.parse(file, version.contents) catch e {
    outcome.refused.push(:bad_file(file, e.reason))
    return
  }

  outcome.holes.extend(@ledger.holes_of(file))
  var overlaps = @ledger.replace_file(file, sheet.entries)

  // Without this, a renamed file would be refused for overlapping itself under its old name.
  old_names = @twins_among(overlaps, file).filter(twin => is_gone(twin))
  if not old_names.is_empty() {
    for old_name in old_names {
      @ledger.rename_file(old_name, file)
      _ = @stamps.swap_remove(old_name)
    }

    outcome.holes.extend(@ledger.holes_of(file))
    overlaps = @ledger.replace_file(file, sheet.entries)
  }

  outcome.holes.extend(@ledger.holes_of(file))

  outcome.files.push(file)
  for row in sheet.bad_rows { outcome.refused.push(:bad_row(file, row)) }
  for overlap in overlaps { outcome.refused.push(:overlap(overlap)) }
}

// Forgets the files that have gone and left no runs, so that one is judged if it comes back. By
// then it may have had runs accepted under another name.
pub fn Intake.forget_gone(edit self, is_gone: fn(Str) -> Bool) {
  @stamps.retain((file, _) => @ledger.has_file(file) or not is_gone(file))
}

// The other files that are in this one's way, and that last had the same contents as it has.
fn Intake.twins_among(self, overlaps: [Overlap], file: Str) -> List<Text> {
  others = Set.of(overlaps.map(overlap => overlap.earlier.file))
  others.keys()
    .filter(other => other != file and @stamps.get(other)?.sha256 == @stamps[file].sha256)
}

data Saved { accepted: List<Entry>, stamps: Map<Text, Stamp> }
Saved is Json { is_saved = true }

pub data Damaged { reason: Text }

pub fn Intake.encode(self) -> Text {
  var accepted = List<Entry>()
  for _, hole in @ledger.holes { accepted.extend(hole.entries) }
  json.encode(Saved { accepted, stamps: @stamps })
}

pub fn Intake.decode(source: [u8]) -> Intake {
  saved = json.decode_saved<Saved>(source) catch e { fail Damaged { reason: "{e}" } }
  var book = Ledger.new()
  for entry in saved.accepted {
    if book.offer(entry) is not none { fail Damaged { reason: "runs overlap in {entry.run.hole}" } }
  }

  Intake { ledger: book, stamps: saved.stamps }
}
