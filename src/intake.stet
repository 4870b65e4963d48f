// What the watcher knows, and what each file that lands does to it. Nothing here uses the system.
import codec
import sha256
import system { FileTime }
import ./holes { Entry }
import ./ledger { Ledger, Overlap }
import ./outcomes { Outcome }
import ./refusals { Refusal }
import ./run_turns { Prior, Turns }
import ./runs { Run }
import ./tablet { BadFile, BadRow, Version }
import ./waitlist { Waitlist, is_unchanged }

// Tells one version from another. The time is included so that saving a file again, even with the
// same contents, counts as a landing. It's none if the file has to be judged again.
pub data Stamp { sha256: Text, modified: FileTime? }

fn Stamp.of(version: Version) -> Stamp {
  Stamp { sha256: codec.hex(sha256.sha256(version.contents)), modified: version.modified }
}

pub type Intake {
  pub readonly ledger: Ledger = Ledger.new(),
  pub readonly stamps: Map<Text, Stamp> = Map(),  // the latest version judged of each file
  waiting: Waitlist = Waitlist.new(),
  turns: Turns = Turns.new(),
  // What's wrong with each file in the drop folder, apart from overlaps. Each start finds it again.
  faults: Map<Text, List<Refusal>> = Map(),
  may_have_room: Bool = false,     // saves trying every waiting run whenever a new file lands
  pub readonly revision: Int = 0,  // saves making the list again when nothing has changed
}
  claim @may_have_room or every entry: Entry {
    if @waiting.has(entry) { @ledger.blocks(entry.run) }
  }
  claim every pub method {
    @revision > old @revision
      or (@revision == old @revision
        and identical(@ledger, old @ledger)
        and identical(@waiting, old @waiting)
        and identical(@faults, old @faults))
  }

pub fn Intake.new() -> Intake { Intake {} }

// Carries on from what was saved. The rest is found again as the files are read.
pub fn Intake.resume(take book: Ledger, take stamps: Map<Text, Stamp>) -> Intake {
  Intake { ledger: book, stamps }
}

pub spec fn Intake.has_judged(self, file: Str, version: Version) -> Bool {
  @stamps.get(file) == Stamp.of(version)
}

// Whether a file's faults are just these rows.
spec fn Intake.has_faults(self, file: Str, rows: [BadRow]) -> Bool {
  refused = @faults.get(file) else return rows.size == 0
  refused.size == rows.size and every at in 0..rows.size {
    refused[at] is :bad_row(name, row) and name == file and row == rows[at]
  }
}

// Takes in a version of a file. If it makes no sense, the earlier version's runs stay.
// `is_gone` says whether another file has left the drop folder.
pub fn Intake.receive(
  edit self,
  file: Str,
  version: Version,
  edit outcome: Outcome,
  is_gone: fn(Str) -> Bool,
) {
  spec was_judged = (old self).has_judged(file, version)

  // A version is judged once. Reading it again can only give its accepted runs their excuses.
  claim @has_judged(file, version)
  claim if was_judged {
    @ledger.has_same_rows(old @ledger)
      and @stamps == old @stamps
      and outcome.refused == (old outcome).refused
      and outcome.got_in == (old outcome).got_in
  }

  // Whether or not it's new, the file's waiting runs are those that it lists and that aren't
  // accepted. No other file's change.
  claim every entry: Entry {
    @waiting.has(entry)
      == if entry.file == file {
        tablet.parse(file, version.contents) returns sheet
          and sheet.entries.has(entry)
          and not @ledger.has(entry)
      } else {
        (old @waiting).has(entry)
      }
  }

  // Likewise its faults are those of this version.
  claim if tablet.parse(file, version.contents) fails BadFile(bad) {
    @faults.get(file) is some([:bad_file(name, reason)]) and name == file and reason == bad.reason
  }

  claim if tablet.parse(file, version.contents) returns sheet { @has_faults(file, sheet.bad_rows) }

  // A file that makes no sense is refused, and changes no run.
  claim if not was_judged and tablet.parse(file, version.contents) fails BadFile(bad) {
    identical(@ledger, old @ledger)
      and outcome.refused == (old outcome).refused + [:bad_file(file, bad.reason)]
  }

  // Otherwise its runs replace its earlier ones, and each of its rows is accepted or refused.
  claim if not was_judged and tablet.parse(file, version.contents) returns sheet {
    @ledger.has_only(file, sheet.entries)
      and (every entry in sheet.entries { @ledger.has(entry) or outcome.refuses(entry, @ledger) })
      and every row in sheet.bad_rows { outcome.refused.has(:bad_row(file, row)) }
  }

  // No other file gains a run, and one only loses a run if it's gone and this file now has it.
  claim every entry: Entry {
    if entry.file != file and @ledger.has(entry) != (old @ledger).has(entry) {
      (old @ledger).has(entry)
        and @ledger.has_run(file, entry.run)
        and has_left(entry.file, _) returned true
    }
  }

  // A run that it lists only stays with another file if that one wasn't found to be gone.
  claim if not was_judged and tablet.parse(file, version.contents) returns sheet {
    every entry: Entry {
      if entry.file != file and @ledger.has(entry) and is_listed(entry.run, sheet.entries) {
        has_left(entry.file, _) returned false
      }
    }
  }

  // Neither saving a file again nor renaming it loses a run that's still in it.
  claim if tablet.parse(file, version.contents) returns sheet {
    @ledger.keeps_runs(old @ledger, file, sheet.entries)
  }

  // No table goes stale, and nothing that an earlier file put in the outcome is dropped.
  claim outcome.covers(old @ledger, @ledger)
  claim outcome.holes.has_all((old outcome).holes)
  claim (old outcome).taken_in.is_prefix_of(outcome.taken_in)
  claim (old outcome).refused.is_prefix_of(outcome.refused)

  @revision += 1
  stamp = Stamp.of(version)
  is_new = @stamps.get(file) != stamp
  @stamps[file] = stamp

  sheet = tablet.parse(file, version.contents) catch e {
    if is_new { outcome.refused.push(:bad_file(file, e.reason)) }
    @refuse_whole(file, e.reason)
    return
  }

  // Replacing a file's runs can make room. So can the time since an old version was judged.
  if @ledger.has_file(file) or not is_new { @may_have_room = true }
  if is_new {
    overlaps = @take_runs(file, sheet.entries, edit outcome.holes, is_gone)
    prove every run: Run {
      if not (old @ledger).has_file(file) and (old @ledger).blocks(run) { @ledger.blocks(run) }
    }

    outcome.add_judged(file, sheet.bad_rows, overlaps)
  } else {
    @learn_excuses(file, sheet.entries, edit outcome)
  }

  @waiting.set(file, version, sheet.entries.filter(entry => not @ledger.is_accepted(entry)))
  if sheet.bad_rows.is_empty() {
    _ = @faults.swap_remove(file)
  } else {
    @faults[file] = sheet.bad_rows.map(row => :bad_row(file, row))
  }
}

// A ledger from before there were excuses has none, though its files may have had them all along.
fn Intake.learn_excuses(edit self, file: Str, entries: [Entry], edit outcome: Outcome) {
  proved require every entry in entries { entry.file == file }

  claim identical(self, Intake { ..old self, ledger: @ledger })
  claim @ledger.has_same_rows(old @ledger)
  claim every entry: Entry {
    if entry.file != file { @ledger.has(entry) == (old @ledger).has(entry) }
  }

  claim outcome.covers(old @ledger, @ledger)
  claim outcome.holes.has_all((old outcome).holes)
    and (old outcome).taken_in.is_prefix_of(outcome.taken_in)
  claim outcome.refused == (old outcome).refused and outcome.got_in == (old outcome).got_in

  for entry in entries {
    held = @ledger.find(entry.run) else continue
    if held == entry or not held.is_same_row(entry) { continue }
    @ledger.set_excuses(entry)
    outcome.add_changed(entry)
  }
}

// A file may be read before the one that makes room for it, as when today.csv is renamed and a new
// today.csv is started. A later run may have taken that room, so this judges all the round's new
// runs again, in the order that they landed.
pub fn Intake.settle(edit self, edit outcome: Outcome) {
  // No run gets in but a waiting one. None is lost but this round's own, and that's then refused.
  claim every entry: Entry {
    if @ledger.has(entry) { (old @ledger).has(entry) or (old @waiting).has(entry) }
  }

  claim every entry: Entry {
    if (old @ledger).has(entry) and not @ledger.has(entry) {
      ((old @turns).is_new(entry.run) or (old @waiting).has(entry))
        and outcome.refuses(entry, @ledger)
    }
  }

  // None of this round's waiting runs stays refused for a run that has been withdrawn.
  claim every refusal in outcome.refused {
    if refusal is :overlap(overlap)
        and (old @waiting).has(overlap.refused)
        and (old @turns).has_refused(overlap.refused) {
      @ledger.has(overlap.earlier)
    }
  }

  // No table goes stale, and no bad row or file is dropped from the outcome.
  claim outcome.covers(old @ledger, @ledger) and outcome.extends(old outcome)

  is_unfair = outcome.refused.any(
    refusal => refusal is :overlap(overlap) and not @turns.is_fair(overlap, @ledger)
  )

  if not is_unfair { return }
  @revision += 1
  @may_have_room = true
  queue = @turns.queue(@ledger, @waiting)
  held = Set.of(queue.filter(entry => @ledger.is_accepted(entry)))
  overlaps = @ledger.offer_again(queue)
  @turns = Turns.of(queue, @ledger)

  changed = queue.filter(entry => @ledger.is_accepted(entry) != held.has(entry))
  @waiting.revise(changed.filter(entry => held.has(entry)), @ledger)
  outcome.revise(Set.of(queue), changed, overlaps, @ledger)
}

// Makes the round's verdicts final, so that no later file can displace one of its runs.
pub fn Intake.end_round(edit self) {
  claim identical(@ledger, old @ledger)
  claim every run: Run { not @turns.is_new(run) }

  @turns = Turns.new()
  if @waiting.forget_empty() { @revision += 1 }
}

// Notes that a file can't be read or makes no sense, and so lists nothing. Its accepted runs stay.
pub fn Intake.refuse_whole(edit self, file: Str, reason: Str) {
  claim identical(@ledger, old @ledger)

  @revision += 1
  @faults[file] = [:bad_file(file, reason)]
  @waiting.remove(file)
}

// The refusals that still stand.
pub fn Intake.standing(self) -> List<Refusal> {
  claim every entry: Entry {
    if @waiting.has(entry) and not @may_have_room {
      result.any(refusal => refusal is :overlap(overlap) and overlap.refused == entry)
    }
  }

  claim every _, refused in @faults {
    every refusal in refused { result.has(refusal) }
  }

  claim every refusal in result {
    (refusal is :overlap(overlap)
        and @waiting.has(overlap.refused)
        and @ledger.is_first_in_the_way(overlap))
      or any _, refused in @faults { refused.has(refusal) }
  }

  var found: List<Refusal> = @waiting.overlaps(@ledger).map(overlap => :overlap(overlap))
  for _, refused in @faults { found.extend(refused) }
  found
}

// Accepts the waiting runs that there's room for. `is_current` says whether a file is still in the
// drop folder as that version. If it isn't, its runs don't wait until it's received again.
pub fn Intake.let_waiting_runs_in(edit self, is_current: fn(Str, Version) -> Bool) -> Outcome {
  claim result.covers(old @ledger, @ledger)
  claim every entry: Entry {
    @ledger.has(entry) == ((old @ledger).has(entry) or result.got_in.has(entry))
  }

  claim every entry: Entry {
    if @waiting.has(entry) { @ledger.blocks(entry.run) }
  }

  if not @may_have_room { return Outcome {} }
  @revision += 1
  got_in = @waiting.let_in(edit @ledger, is_current)
  @may_have_room = false
  Outcome.of_got_in(got_in)
}

// The files whose going would let a waiting run take over.
pub fn Intake.originals(self) -> Set<Text> { @waiting.originals(@ledger) }

// Has waiting runs take over the same runs from the files that have gone, as when a file is moved
// by copying it and then deleting it. `is_current` is as for `let_waiting_runs_in`.
pub fn Intake.let_copies_take_over(
  edit self,
  gone: Set<Text>,
  is_current: fn(Str, Version) -> Bool,
) -> Outcome {
  claim result.covers(old @ledger, @ledger)
  claim every entry: Entry {
    if @ledger.has(entry) { (old @ledger).has(entry) or result.got_in.has(entry) }
  }

  // The same runs stay accepted, and a file that hasn't gone keeps its own.
  claim every run: Run { @ledger.has_anywhere(run) == (old @ledger).has_anywhere(run) }
  claim every entry: Entry {
    if (old @ledger).has(entry) and not @ledger.has(entry) {
      gone.has(entry.file)
        and result.got_in.any(other => other.run == entry.run and @ledger.has(other))
    }
  }

  // A run only takes over if it was waiting and its file was found unchanged.
  claim every entry in result.got_in {
    @ledger.has(entry)
      and (old @waiting).has(entry)
      and is_unchanged(entry.file, _, _) returned true
  }

  // Each other run goes on waiting, unless its file has changed.
  claim every entry: Entry {
    if (old @waiting).has(entry) {
      @ledger.has(entry) or @waiting.has(entry) or is_unchanged(entry.file, _, _) returned false
    }
  }

  // No run is left waiting if it could take over.
  claim every entry: Entry {
    if @waiting.has(entry) {
      (old @waiting).has(entry)
        and (gone.has(entry.file) or not @ledger.is_held_by(entry.run, gone))
    }
  }

  if gone.is_empty() { return Outcome {} }
  @revision += 1
  heirs = @waiting.take_heirs(@ledger, gone, is_current)
  @take_over(heirs, gone)
  Outcome.of_got_in(heirs)
}

// Replaces a file's runs, and adds the holes that this touches to `holes`.
fn Intake.take_runs(
  edit self,
  file: Str,
  entries: [Entry],
  edit holes: Set<Text>,
  is_gone: fn(Str) -> Bool,
) -> List<Overlap> {
  require every entry in entries { entry.file == file }
  require @may_have_room or not @ledger.has_file(file)

  claim @stamps.get(file) == (old @stamps).get(file)
  claim @ledger.has_only(file, entries)
  claim @ledger.keeps_runs(old @ledger, file, entries)
  claim every entry in entries {
    @ledger.has(entry) or result.any(overlap => overlap.refused == entry)
  }

  claim every overlap in result { @ledger.bears_out(overlap) }
  claim every entry: Entry {
    if entry.file != file and @ledger.has(entry) != (old @ledger).has(entry) {
      (old @ledger).has(entry)
        and @ledger.has_run(file, entry.run)
        and has_left(entry.file, _) returned true
    }
  }

  claim every entry: Entry {
    if entry.file != file and @ledger.has(entry) and is_listed(entry.run, entries) {
      has_left(entry.file, _) returned false
    }
  }

  claim holes.has_all(old holes)
  claim every entry: Entry {
    if @ledger.has(entry) != (old @ledger).has(entry) { holes.has(entry.run.hole) }
  }

  prior = Prior.of(entries, @ledger)

  // Without this, a renamed file would be refused for overlapping itself under its old name.
  @take_over(entries, gone_among(@ledger.holders(entries), file, is_gone))

  holes.extend(@ledger.holes_of(file))
  overlaps = @ledger.replace_file(file, entries)
  holes.extend(@ledger.holes_of(file))
  @turns.add_file(file, entries, prior, @ledger)
  overlaps
}

spec fn is_listed(run: Run, entries: [Entry]) -> Bool { entries.any(entry => entry.run == run) }

// Those of these files that have gone. `present` has just been read, so it isn't asked about.
fn gone_among(files: Set<Text>, present: Str, is_gone: fn(Str) -> Bool) -> Set<Text> {
  claim every file in result { file != present and has_left(file, _) returned true }
  claim every file in files {
    file == present or result.has(file) or has_left(file, _) returned false
  }

  var gone = Set<Text>()
  for file in files {
    if file != present and has_left(file, is_gone) { _ = gone.add(file) }
  }

  gone
}

// A claim can't speak of a callback's answers, so it speaks of this function's.
fn has_left(file: Str, is_gone: fn(Str) -> Bool) -> Bool { is_gone(file) }

// Has these rows take over the runs that they list unchanged from the files that have gone.
fn Intake.take_over(edit self, rows: [Entry], gone: Set<Text>) {
  proved require every row in rows { not gone.has(row.file) }

  claim identical(self, Intake { ..old self, ledger: @ledger, stamps: @stamps })
  claim @ledger.is_taken_over(old @ledger, rows, gone)
  claim every file: Text {
    gone.has(file) or @stamps.get(file) == (old @stamps).get(file)
  }

  for loser in @ledger.take_over(rows, gone) {
    // If it comes back, it has to be judged afresh for the loss of these runs to be logged.
    _ = @stamps.swap_remove(loser)
  }
}

// Has a file judged again when it's next read, even if it hasn't changed.
pub fn Intake.reopen(edit self, file: Str) {
  claim identical(@ledger, old @ledger)
  claim every version: Version { not @has_judged(file, version) }

  if edit @stamps.get(file) is some(stamp) { stamp.modified = none }
}

// Forgets the faults and the waiting runs of the files that have gone. One that has left no runs is
// judged if it comes back, since by then it may have had runs accepted under another name.
pub fn Intake.forget_gone(edit self, is_gone: fn(Str) -> Bool) {
  claim identical(@ledger, old @ledger)

  var files = Set.of(@faults.keys() + @waiting.file_names())
  for file, _ in @stamps {
    if not @ledger.has_file(file) { _ = files.add(file) }
  }

  for file in files {
    if not has_left(file, is_gone) { continue }
    @revision += 1
    if not @ledger.has_file(file) { _ = @stamps.swap_remove(file) }
    _ = @faults.swap_remove(file)
    @waiting.remove(file)
  }
}
