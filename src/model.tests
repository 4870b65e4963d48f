// A slow, plain version of the rules in SPEC.md, README.md and NOTES.md, to compare the program
// with. It shares no code with the program, and finds overlaps by marking each millimetre.
import random
import ./samples { file_with_excuses, tablet_file }

// There are few names and depths, so that files and runs often meet.
pub type Name = a | b | c
pub type HoleName = h | k
pub type Place = Int where 0 <= it <= 3
pub type Core = sound | broken | surplus | sound_surplus | too_much

// What a row has under uncored_mm and excess_mm.
pub table Excuse | uncored: Int? | excess: Int? {
  blank          | none          | none
  short_gap      | 100           | none
  long_gap       | 200           | 50
  crossed        | 50            | 100
}

// A run of 100 or 200 mm, which recovered 100 mm, or 150 if it has a surplus.
pub data Row { hole: HoleName, place: Place, is_long: Bool, core: Core, excuse: Excuse }
pub type Rows = List<Row> where it.size <= 4
pub type Contents = rows(Rows) | nonsense

pub type Step =
  | save(Name, Contents)
  | duplicate(from: Name, to: Name)
  | touch(Name)
  | change_excuses(Name, Excuse)
  | rename(from: Name, to: Name)
  | rename_and_edit(from: Name, to: Name, first: Row, dropped: Place)
  | delete(Name)
  | restart

pub fn Name.path(self) -> Text {
  if self is :c { "rig2/c.csv" } else { "rig1/{@name}.csv" }
}

pub fn HoleName.text(self) -> Text { @name.upper_ascii() }

// Whether two rows have the same run, whatever they excuse.
fn Row.is_like(self, other: Row) -> Bool { Row { ..self, excuse: other.excuse } == other }

pub fn Row.top(self) -> Int { @place * 100 }

pub fn Row.bottom(self) -> Int {
  @top() + if @is_long { 200 } else { 100 }
}

pub fn Row.recovered(self) -> Int {
  if @core is :surplus | :sound_surplus { 150 } else { 100 }
}

pub fn Row.sound(self) -> Int {
  match @core {
    :sound => 100
    :sound_surplus => 120
    :broken | :surplus | :too_much => 0
  }
}

fn Row.millimetres(self) -> List<Int> { List.filled_by(@bottom() - @top(), i => @top() + i) }

fn Row.text(self) -> Text {
  pieces = match @core {
    :sound => "100"
    :sound_surplus => "120"
    :broken | :surplus => "99 1"
    :too_much => "100 1"
  }

  "{@hole.name},{@top()},{@bottom()},{@recovered()},{pieces}"
}

pub fn Contents.text(self) -> Text {
  :rows(rows) = self else return "nonsense"
  if rows.all(row => row.excuse is :blank) {
    lines = rows.map(row => row.text())
    return tablet_file(lines.map(line => line[..]))
  }

  lines = rows.map(row => "{row.text()},{cell(row.excuse.uncored)},{cell(row.excuse.excess)}")
  file_with_excuses(lines.map(line => line[..]))
}

fn cell(length: Int?) -> Text { length.map(number => "{number}") else "" }

// Drops the row at some position, if there is one, and puts a new row above the rest.
fn Contents.edited(self, first: Row, dropped: Place) -> Contents {
  :rows(rows) = self else return :rows([first])
  var left = copy rows[..]
  if dropped < left.size { _ = left.remove(dropped) }
  left.insert(0, first)
  :rows(left)
}

// Each write has a time of its own, which a rename keeps.
pub data File { contents: Contents, time: Int }

pub data Logged { file: Name, line: Int, row: Row }

// A row's refusal has its line, and a whole file's has none.
pub data Refused { file: Name, line: Int?, overlapping: Row? = none }

pub fn Refused.text(self) -> Text {
  if @line is some(line) { "{@file.path()} {line}" } else { @file.path() }
}

pub data Camp {
  files: Map<Name, File> = Map(),
  accepted: List<Logged> = [],
  refused: List<Refused> = [],   // by the latest step, from the first line down
  got_in: List<Logged> = [],     // the waiting runs that the latest step let in, in turn
  took_over: List<Logged> = [],  // those that took over from a gone file instead, in turn
  withdrawn: List<Logged> = [],  // the runs that it took out of the tables
  judged: Map<Name, File> = Map(),
  time: Int = 0,
}

// Returns the file that the step made land, if any did.
pub fn Camp.apply(edit self, step: Step) -> Name? {
  @time += 1
  @refused.clear()
  @got_in.clear()
  @took_over.clear()
  before = @accepted
  landed = @change_files(step)
  if landed is some(name) { @judge(name) }
  @let_waiting_runs_in()
  @withdrawn = @missing(before)
  landed
}

// Those of these runs that aren't accepted under any file or line.
pub fn Camp.missing(self, runs: [Logged]) -> List<Logged> {
  runs.filter(run => not @accepted.any(kept => kept.row.is_like(run.row)))
}

fn Camp.change_files(edit self, step: Step) -> Name? {
  (name, file) = match step {
    :save(name, contents) => (name, File { contents, time: @time })
    :duplicate(from, to) => (to, File { ..try @files.get(from), time: @time })
    :touch(name) => (name, File { ..try @files.get(name), time: @time })
    :change_excuses(name, excuse) => {
      :rows(rows) = (try @files.get(name)).contents else return none
      (name, File { contents: :rows(rows.map(row => Row { ..row, excuse })), time: @time })
    }
    :rename(from, to) if from != to => (to, try @files.swap_remove(from))
    :rename_and_edit(from, to, first, dropped) => {
      file = try @files.swap_remove(from)
      (to, File { contents: file.contents.edited(first, dropped), time: @time })
    }
    :delete(name) => {
      _ = @files.swap_remove(name)
      return none
    }
    :rename(_, _) | :restart => return none
  }

  @files[name] = file
  name
}

fn Camp.judge(edit self, name: Name) {
  file = @files[name]

  // It has come back just as it left, and all its runs are still under this name.
  if @judged.get(name) == file and @accepted.any(run => run.file == name) { return }
  @judged[name] = file

  :rows(rows) = file.contents else {
    @refused.push(Refused { file: name, line: none })
    return
  }

  // It takes over each run that it lists unchanged, if that run's file is gone.
  taken =
    @accepted.filter(run => not @files.has(run.file) and rows.any(row => row.is_like(run.row)))
  for run in taken { _ = @judged.swap_remove(run.file) }

  kept = (@accepted.filter(run => run.file == name) + taken).map(run => run.row)
  @accepted.retain(run => run.file != name and not taken.has(run))

  for is_kept in [true, false] {
    for at, row in rows {
      if kept.any(other => other.is_like(row)) != is_kept { continue }
      if row.core is :too_much {
        @refused.push(Refused { file: name, line: at + 2 })
      } else if not @in_the_way_of(row).is_empty() {
        @refused.push(Refused { file: name, line: at + 2, overlapping: row })
      } else {
        @accepted.push(Logged { file: name, line: at + 2, row })
      }
    }
  }

  @refused.sort_by(refusal => refusal.line else 0)
}

// A file is saved with these rows, close enough to some others to land together with them.
pub data Save { name: Name, rows: Rows }

// Whatever any of the files withdraws is out of the way first. Then the new runs are judged in the
// order that they landed in. Returns each that's refused, with the runs that were ahead of it.
pub fn Camp.land_together(edit self, saves: [Save]) -> List<(Logged, List<Logged>)> {
  before = @accepted
  var queue = List<Logged>()
  for save in saves {
    @time += 1
    @files[save.name] = File { contents: :rows(save.rows), time: @time }
    @judged[save.name] = @files[save.name]
    retyped = save.rows
      .filter(row => row.core is not :too_much)
      .flat_map(row => @in_the_way_of(row))
      .filter(run => run.file == save.name)
    queue = rejoin(queue, save.name, @keep_unchanged(save))

    // A copy of a run that this file has corrected goes behind the correction.
    corrected = @missing(retyped)
    queue.sort_by(queued => corrected.any(run => run.row.is_like(queued.row)))
  }

  var refused = List<(Logged, List<Logged>)>()
  for run in queue {
    ahead = @in_the_way_of(run.row)
    if ahead.is_empty() { @accepted.push(run) } else { refused.push((run, ahead)) }
  }

  @let_waiting_runs_in()
  @withdrawn = @missing(before)
  refused
}

// Leaves a file with the accepted runs that it lists and that were its own or a gone file's, and
// returns its other valid rows.
fn Camp.keep_unchanged(edit self, save: Save) -> List<Logged> {
  var own = @accepted.filter(run => run.file == save.name or not @files.has(run.file))
  @accepted.retain(run => run.file != save.name)
  var others = List<Logged>()
  for at, row in save.rows {
    run = Logged { file: save.name, line: at + 2, row }
    if own.find_where(held => held.row.is_like(row)) is some(found) {
      held = own.remove(found)
      if held.file != save.name { _ = @judged.swap_remove(held.file) }
      @accepted.retain(other => other != held)
      @accepted.push(run)
    } else if row.core is not :too_much {
      others.push(run)
    }
  }

  others
}

// Replaces a file's runs in the queue. One that was there keeps its place, and the rest go last.
fn rejoin(queue: [Logged], name: Name, take runs: List<Logged>) -> List<Logged> {
  var joined = List<Logged>()
  for queued in queue {
    if queued.file != name {
      joined.push(queued)
    } else if runs.find_where(run => run.row.is_like(queued.row)) is some(found) {
      joined.push(runs.remove(found))
    }
  }

  joined + runs
}

// Every valid row of every file has another try. One that's accepted is in its own way. A row
// takes over the same run from a file that has gone.
fn Camp.let_waiting_runs_in(edit self) {
  for name in @files.keys().sorted_by(name => (@files[name].time, name.path())) {
    :rows(rows) = @files[name].contents else continue
    for at, row in rows {
      if row.core is :too_much { continue }
      run = Logged { file: name, line: at + 2, row }
      match @in_the_way_of(row) {
        [] => @got_in.push(run)
        [other] if other.row.is_like(row) and not @files.has(other.file) => {
          @accepted.retain(kept => kept != other)
          _ = @judged.swap_remove(other.file)
          @took_over.push(run)
        }
        else => continue
      }

      @accepted.push(run)
    }
  }
}

pub fn Camp.in_the_way_of(self, row: Row) -> List<Logged> {
  wanted = Set.of(row.millimetres())
  @runs_in(row.hole).filter(run => run.row.millimetres().any(depth => wanted.has(depth)))
}

pub fn Camp.runs_in(self, hole: HoleName) -> List<Logged> {
  @accepted.filter(run => run.row.hole == hole).sorted_by(run => run.row.top())
}

// The lines of a hole's table, below the header.
pub fn Camp.table(self, hole: HoleName) -> List<Text> {
  runs = @runs_in(hole)
  List.filled_by(runs.size, at => {
    Logged { file, line, row } = runs[at]
    so_far = runs[..at + 1].map(run => run.row)
    lengths = "{row.top()},{row.bottom()},{row.recovered()},{row.sound()}"
    "{lengths},{figures([row])},{figures(so_far)},{file.path()},{line}"
  })
}

fn figures(rows: [Row]) -> Text {
  drilled = F64(rows.sum(row => row.millimetres().size))

  // Core is laid along its run a millimetre at a time, and what doesn't fit isn't counted.
  recovered = rows.sum(row => row.millimetres().first_items(row.recovered()).size)
  sound = rows.sum(row => row.millimetres().first_items(row.sound()).size)
  [recovered, sound].map(length => (F64(length) / drilled * 100.0).to_fixed(1)).join(",")
}

// The lines of the list of problems, below the header.
pub fn Camp.problems(self) -> List<Text> {
  var lines = List<Text>()
  for name in Name.all {
    contents = @files.get(name)?.contents
    if contents == :nonsense {
      lines.push("file,{name.path()},,,,,it has no hole column,,,,")
    }

    rows = if contents is some(:rows(listed)) { copy listed[..] } else { [] }
    for line in 2..=9 {
      if @accepted.first_where(run => run.file == name and run.line == line) is some(run) {
        lines.append(@gap_and_excess(run))
      } else if rows.get(line - 2) is some(row) {
        lines.push(@refusal(Logged { file: name, line, row }))
      }
    }
  }

  lines
}

fn Logged.place(self) -> Text { "{@file.path()},{@line}" }
fn Logged.as_other(self) -> Text { "{@row.top()},{@row.bottom()},{@place()}" }

fn Camp.refusal(self, run: Logged) -> Text {
  row = run.row
  depths = "{row.top()},{row.bottom()}"
  if row.core is :too_much {
    reason = "the pieces add up to more than the recovered length"
    return "row,{run.place()},{row.hole.name},{depths},{reason},,,,"
  }

  other = @in_the_way_of(row)[0].as_other()
  "overlap,{run.place()},{row.hole.text()},{depths},it overlaps an accepted run,{other}"
}

fn Camp.gap_and_excess(self, run: Logged) -> List<Text> {
  var lines = List<Text>()
  row = run.row
  start = "{run.place()},{row.hole.text()}"

  // This climbs the hole a millimetre at a time, until it meets a run.
  runs = @runs_in(row.hole)
  for depth in reverse 0..row.top() {
    above = runs.first_where(other => other.row.top() <= depth < other.row.bottom()) else continue
    if depth + 1 < row.top() and row.excuse.uncored != row.top() - depth - 1 {
      reason = "no run covers these depths"
      lines.push("gap,{start},{depth + 1},{row.top()},{reason},{above.as_other()}")
    }

    break
  }

  excess = row.recovered() - row.millimetres().size
  if excess > 0 and row.excuse.excess != excess {
    reason = "more was recovered than was drilled"
    lines.push("excess,{start},{row.top()},{row.bottom()},{reason},,,,")
  }

  lines
}

// The lines of the summary, below the header.
pub fn Camp.summary(self) -> List<Text> {
  named = @problems().map(line => line.split(',').list()[3].upper_ascii())
  HoleName.all.filter_map(hole => {
    rows = @runs_in(hole).map(run => run.row)
    depths = rows.flat_map(row => row.millimetres())
    extent = "{try depths.min()},{(try depths.max()) + 1},{depths.size}"
    count = named.count(name => name == hole.text())
    "{hole.text()},{rows.size},{extent},{figures(rows)},{count}"
  })
}

// Generated lists of steps are short, and seldom rename a file that has a history. These aren't.
pub fn long_story(seed: u64, size: Size) -> List<Step> {
  var rng = random.new(seed), steps = List<Step>()
  for _ in 0..size {
    (name, other) = (Name.all[rng.below(3)], Name.all[rng.below(3)])
    steps.push(match rng.below(21) {
      0..=4 => :save(name, :rows(List.filled_by(rng.below(4), _ => any_row(edit rng))))
      5 => :save(name, :nonsense)
      6 | 7 => :duplicate(name, other)
      8 => :touch(name)
      9..=13 => :rename(name, other)
      14..=16 => :rename_and_edit(name, other, any_row(edit rng), rng.below(4))
      17 => :delete(name)
      18 | 19 => :change_excuses(name, Excuse.all[rng.below(4)])
      else => :restart
    })
  }

  steps
}

// A save of each of these files, which often keeps some of the rows that it had.
pub fn any_saves(edit rng: random.Rng, camp: Camp, names: [Name]) -> List<Save> {
  var saves = List<Save>()
  for name in names {
    had = saves.last_where(save => save.name == name).map(save => Contents.rows(save.rows))
      else camp.files.get(name)?.contents
    var rows = List.filled_by(rng.below(3), _ => any_row(edit rng))
    if had is some(:rows(listed)) { rows.append(listed.filter(_ => rng.below(2) == 0)) }
    rng.shuffle(edit rows)
    rows.truncate(4)
    saves.push(Save { name, rows })
  }

  saves
}

fn any_row(edit rng: random.Rng) -> Row {
  Row {
    hole: if rng.below(4) == 0 { :k } else { :h },
    place: rng.below(4),
    is_long: rng.below(2) == 0,
    core: if rng.below(8) == 0 { :too_much } else { Core.all[rng.below(4)] },
    excuse: if rng.below(2) == 0 { :blank } else { Excuse.all[rng.below(4)] },
  }
}
