import ./samples { tablet_file }

fn Intake.land(edit self, file: Str, contents: Str, second: Int = 0, gone: [Str] = []) -> Outcome {
  var outcome = Outcome {}
  version = Version { contents: contents.bytes, modified: FileTime.from_seconds(second) }
  @receive(file, version, edit outcome, other => gone.has(other))
  outcome
}

fn Intake.files_in(self, hole: Str) -> List<Text> {
  @ledger.holes[hole].entries.map(entry => entry.file)
}

test "a version is judged once, and new contents count even if the time is the same" {
  var state = Intake.new()
  expect state.land("a", tablet_file(["A,0,10,0,", "A,5,15,0,"])).refused.size == 1
  expect state.land("a", tablet_file(["A,0,10,0,", "A,5,15,0,"])).is_empty()
  expect state.land("a", tablet_file(["B,0,10,0,"])).holes == Set.of(["A", "B"])
}

test "a refused run stays out until its own file is saved again" {
  var state = Intake.new()
  _ = state.land("a", tablet_file(["A,0,100,0,"]))
  _ = state.land("b", tablet_file(["A,10,20,0,"]))
  _ = state.land("a", tablet_file(["A,0,10,0,"]))
  expect state.files_in("A") == ["a"]
  expect state.land("b", tablet_file(["A,10,20,0,"]), second: 1).refused.is_empty()
  expect state.files_in("A") == ["a", "b"]
}

test "a file that makes no sense leaves its earlier runs, and one with no rows withdraws them" {
  var state = Intake.new()
  _ = state.land("a", tablet_file(["A,0,10,0,"]))
  expect state.land("a", "").refused == [:bad_file("a", "it's empty")]
  expect state.files_in("A") == ["a"]
  _ = state.land("a", tablet_file([]))
  expect state.files_in("A").is_empty()
}

test "a renamed file keeps its runs, and can be renamed back" {
  var state = Intake.new()
  _ = state.land("a", tablet_file(["A,10,20,0,"]))
  contents = tablet_file(["A,0,100,0,", "A,10,20,0,"])
  _ = state.land("a", contents)

  for (name, old_name) in [("b", "a"), ("a", "b")] {
    outcome = state.land(name, contents, gone: [old_name])
    expect outcome.refused is [:overlap(overlap)] and overlap.refused.line == 2
    expect state.files_in("A") == [name] and outcome.holes.has("A")
  }
}

test "neither a copy nor a different file takes over a file's runs" {
  var state = Intake.new()
  _ = state.land("a", tablet_file(["A,0,10,0,"]))
  expect state.land("copy", tablet_file(["A,0,10,0,"])).refused.size == 1
  expect state.land("other", tablet_file(["A,0,10,5,"]), gone: ["a"]).refused.size == 1
  expect state.files_in("A") == ["a"]
}

test "what's saved reads back, unless it has been edited to break a rule" {
  var state = Intake.new()
  _ = state.land("a", tablet_file(["A,0,1000,900,700", "A,1000,2000,0,"]))
  saved = state.encode()
  expect Intake.decode(saved).encode() == saved
  for (was, now) in [(`"top":1000`, `"top":999`), (`"sound":700`, `"sound":901`), ("]", "")] {
    expect Intake.decode(saved.replace(was, now)) fails Damaged { .. }
  }
}
