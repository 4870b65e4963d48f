import system
import ./ledger_file
import ./model { Camp, HoleName, Name, Step }
import ./problems
import ./samples { file_with_excuses, tablet_file }
import ./summary

fn Intake.land(edit self, file: Str, contents: Str, second: Int = 0, gone: [Str] = []) -> Outcome {
  var outcome = Outcome {}
  version = Version { contents: contents.bytes, modified: FileTime.from_seconds(second) }
  @receive(file, version, edit outcome, other => gone.has(other))
  outcome.merge(@let_waiting_runs_in((other, _) => not gone.has(other)))
  @end_round()
  outcome
}

fn Intake.files_in(self, hole: Str) -> List<Text> {
  @ledger.holes[hole].entries.map(entry => entry.file)
}

test "a version is judged once, and new contents count even if the time is the same" {
  var state = Intake.new()
  expect state.land("a", tablet_file(["A,0,10,0,", "A,5,15,0,"])).refused.size == 1
  expect state.land("a", tablet_file(["A,0,10,0,", "A,5,15,0,"])).is_empty()
  expect state.land("a", tablet_file(["B,0,10,0,"])).holes == Set.of(["A", "B"])
}

test "a refused run gets in once there's room, without its file being saved again" {
  var state = Intake.new()
  _ = state.land("a", tablet_file(["A,0,100,0,"]))
  _ = state.land("b", tablet_file(["A,10,20,0,"]))
  expect state.land("a", tablet_file(["A,0,10,0,"])).got_in.size == 1
  expect state.files_in("A") == ["a", "b"]
  expect state.land("b", tablet_file(["A,10,20,0,"]), second: 1).refused.is_empty()
  expect state.files_in("A") == ["a", "b"]
}

test "a file that makes no sense leaves its earlier runs, and one with no rows withdraws them" {
  var state = Intake.new()
  _ = state.land("a", tablet_file(["A,0,10,0,"]))
  expect state.land("a", "").refused == [:bad_file("a", "it's empty")]
  expect state.files_in("A") == ["a"]
  _ = state.land("a", tablet_file([]))
  expect state.files_in("A").is_empty()
}

test "a renamed file keeps its runs, and can be renamed back" {
  var state = Intake.new()
  _ = state.land("a", tablet_file(["A,10,20,0,"]))
  contents = tablet_file(["A,0,100,0,", "A,10,20,0,"])
  _ = state.land("a", contents)

  for (name, old_name) in [("b", "a"), ("a", "b")] {
    outcome = state.land(name, contents, gone: [old_name])
    expect outcome.refused is [:overlap(overlap)] and overlap.refused.line == 2
    expect state.files_in("A") == [name] and outcome.holes.has("A")
  }
}

test "a renamed file keeps its runs even if a deleted twin has some too" {
  var state = Intake.new()
  contents = tablet_file(["A,0,10,0,", "A,10,20,0,"])
  _ = state.land("typo", tablet_file(["A,10,20,0,"]))
  _ = state.land("a", contents)
  _ = state.land("typo", tablet_file([]), gone: ["a"])
  _ = state.land("b", contents)
  expect state.files_in("A") == ["a", "b"]
  expect state.land("c", contents, gone: ["a", "b"]).refused.is_empty()
  expect state.files_in("A") == ["c", "c"]
}

test "neither a copy nor a different file takes over a file's runs" {
  var state = Intake.new()
  _ = state.land("a", tablet_file(["A,0,10,0,"]))
  expect state.land("copy", tablet_file(["A,0,10,0,"])).refused.size == 1
  expect state.land("other", tablet_file(["A,0,10,5,"]), gone: ["a"]).refused.size == 1
  expect state.files_in("A") == ["a"]
}

test "a run is only taken over if its hole, depths and lengths are all unchanged" {
  var state = Intake.new()
  _ = state.land("old", tablet_file(["A,0,1000,900,300 400 50"]))
  row = each(
    "B,0,1000,900,700",
    "A,1,1000,900,700",
    "A,0,999,900,700",
    "A,0,1000,901,700",
    "A,0,1000,900,701",
    "a,0,1000,900,700",
  )

  _ = state.land("new", tablet_file([row]), gone: ["old"])
  expect state.files_in("A") == [if row == "a,0,1000,900,700" { "new" } else { "old" }]
}

test "a file that comes back as it left is refused for a run that was taken over meanwhile" {
  var state = Intake.new()
  contents = tablet_file(["A,0,10,0,", "A,10,20,0,"])
  _ = state.land("old", contents)
  _ = state.land("new", tablet_file(["A,0,10,0,"]), gone: ["old"])
  expect state.land("old", contents).refused.map(place_of) == [("old", 2)]
  expect state.files_in("A") == ["new", "old"]
}

test "what's saved reads back, unless it has been edited to break a rule" {
  var state = Intake.new()
  _ = state.land("a", tablet_file(["A,0,1000,900,700", "A,1000,2000,0,"]))
  saved = ledger_file.encode(state)
  expect ledger_file.encode(ledger_file.decode(saved)) == saved
  for (was, now) in [(`"top":1000`, `"top":999`), (`"sound":700`, `"sound":901`), ("]", "")] {
    expect ledger_file.decode(saved.replace(was, now)) fails ledger_file.Damaged { .. }
  }
}

test "a run doesn't learn its excuses from a copy, or from a repeat further down its file" {
  var state = Intake.new()
  original = file_with_excuses(["A,0,10,15,,,5", "A,0,10,15,,,6"])
  duplicate = file_with_excuses(["A,0,10,15,,,7"])
  _ = state.land("a", original)
  _ = state.land("b", duplicate)

  var restarted = ledger_file.decode(ledger_file.encode(state).replace(`,"excess":5`, ""))
  expect restarted.land("a", original).holes.has("A") and restarted.land("b", duplicate).is_empty()
  expect ledger_file.encode(restarted) == ledger_file.encode(state)
    and restarted.standing() == state.standing()
}

test "a few landings, renames, deletions and restarts agree with the model" (steps: List<Step>) {
  expect_agreement(steps)
}

test "a long story agrees with the model" (seed: u64) {
  expect_agreement(model.long_story(seed, 200))
}

fn expect_agreement(steps: [Step]) {
  var state = Intake.new(), camp = Camp {}
  for step in steps {
    before = HoleName.all.map(hole => state.runs_in(hole))
    var outcome = Outcome {}
    landed = camp.apply(step)
    state.read(camp, Name.all.filter(name => landed == name), edit outcome)
    if step is :restart {
      state = ledger_file.decode(ledger_file.encode(state))
      state.read(camp, camp.files.keys(), edit outcome)
      expect outcome.is_empty()
    }

    for hole in HoleName.all {
      expect state.runs_in(hole) == camp.runs_in(hole)
        .map(run => (run.file.path(), run.line, run.row.top(), run.row.bottom(), run.row.sound()))
      expect state.runs_in(hole) == before[Int(hole)] or outcome.holes.has(hole.text())
    }

    expect outcome.refused.map(place_of).sorted_by(place => place.1 else 0)
      == camp.refused.map(refusal => (refusal.file.path(), refusal.line))
    expect outcome.got_in.map(entry => (copy entry.file, Int(entry.line)))
      == (camp.got_in + camp.took_over).map(run => (run.file.path(), run.line))

    listed = problems.list(state.ledger, state.standing())
    expect problems.render(listed).lines()[1..].join("\n") == camp.problems().join("\n")
    expect summary.render(state.ledger, listed).lines()[1..].join("\n") == camp.summary().join("\n")
  }
}

// Takes in some of the model's files, as the watcher would.
fn Intake.read(edit self, camp: Camp, names: [Name], edit outcome: Outcome) {
  present = camp.files.keys().map(name => name.path())
  @forget_gone(file => not present.has(file))
  for name in names {
    file = camp.files[name]
    modified = FileTime.from_seconds(file.time)
    version = Version { contents: file.contents.text().into_bytes(), modified }
    @receive(name.path(), version, edit outcome, other => not present.has(other))
  }

  outcome.merge(@let_waiting_runs_in((file, _) => present.has(file)))
  gone = @originals().filter(file => not present.has(file))
  outcome.merge(@let_copies_take_over(gone, (file, _) => present.has(file)))
  @end_round()
}

fn Intake.runs_in(self, name: HoleName) -> List<(Text, Int, Int, Int, Int)> {
  hole = @ledger.holes.get(name.text()) else return []
  hole.entries.map(entry => {
    depths = entry.run.depths
    (copy entry.file, Int(entry.line), Int(depths.top), Int(depths.bottom), Int(entry.run.sound))
  })
}

fn place_of(refusal: Refusal) -> (Text, Int?) {
  match refusal {
    :overlap(overlap) => (overlap.refused.file, overlap.refused.line)
    :bad_row(file, row) => (file, row.line)
    :bad_file(file, _) => (file, none)
  }
}

test "the largest numbers, odd names and times far from now survive a restart" {
  most = Int.max_value()
  contents = tablet_file(["é/..,0,{most},{most},{most}"])
  name = each("a", "\"a\"\n\\", system.decode_file_name([0xff]))
  second = each(Int.min_value(), -1, most)
  var state = Intake.new()
  _ = state.land(name, contents, second)

  var restarted = ledger_file.decode(ledger_file.encode(state))
  expect restarted.ledger.holes == state.ledger.holes and restarted.files_in("É/..") == [name]
  expect restarted.land(name, contents, second).is_empty()
}
