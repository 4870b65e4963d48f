// The event loop. It takes in the files as they land, and writes out what they do.
//
// The earlier of two overlapping runs wins, and three modules carry that order along:
// - change_order sorts the changes that Linux reports.
// - file_queue gives each changed file a place, and the files are read in that order.
// - run_turns gives each new run a turn as it's read, in case the round has to be judged again.
//
// A run that's still refused when its round ends goes by the waiting order, which is waitlist's.
import file_watch
import io
import logging
import system
import tasks
import unix
import ./absences { Absences }
import ./change_order
import ./drop_folder
import ./file_queue { Arrival, FileQueue }
import ./holes { Entry }
import ./intake { Intake }
import ./outcomes { Outcome }
import ./output { Output }
import ./pins { Pin }
import ./tablet { Version }

// How often to look again at a file that was unfinished or missing.
const retry_time = 200ms

// How long to wait for a change that may be ready.
const poll_time = 20ms

// How long an overlap waits to be logged, in case the file in its way is being replaced. It waits
// longer if that file is known to be unfinished.
const grace_time = 200ms
const unfinished_grace_time = 5s

type Watcher {
  drop: read Pin,
  watch: file_watch.TreeWatch,
  out: Output,
  state: Intake,
  queue: FileQueue = FileQueue.new(),
  unreadable: Set<Text> = Set(),  // these have been refused, and wait until they can be read
  absences: Absences = Absences.new(),  // just of the files that a copy could take over from
  heard_at: MonotonicTime,  // a file may have been back since then, without its being known
  noted_at: Moment,  // `queue` doesn't know of the changes since then
}

// Runs until the task is canceled.
pub fn run(drop: Pin, take out: Output) {
  // The watch begins before the first listing, so that no file can land unseen between the two.
  watch = file_watch.watch_tree_filtered(drop.path, [], is_skipped)
  state = out.load()
  var watcher = Watcher {
    drop,
    watch,
    out,
    state,
    heard_at: Clock.monotonic(),
    noted_at: Clock.now(),
  }

  watcher.out.save_list_and_summary_if_missing(watcher.state)
  watcher.look_at_all()
  logging.info("watching", [("folder", "{drop.path.display()}")])

  while not tasks.is_canceled() {
    // A stop waits for this, or the next start could log the same refusals again.
    tasks.uncanceled(forever, () => watcher.take_in())
    is_idle = watcher.queue.is_empty() and watcher.absences.is_empty()
    watcher.wait_for_changes(if is_idle { forever } else { retry_time })
  }
}

fn Watcher.wait_for_changes(edit self, patience: Duration) {
  // If the process was held up, the time can run out although some changes are ready.
  var changes = @next_changes(patience) else @next_changes(poll_time) else []
  @heard_at = Clock.monotonic()
  @noted_at = Clock.now()
  if changes.any(change => change.was_listed) {
    // What landed before a new folder was listed may be further down the queue.
    while Clock.monotonic() - @heard_at < retry_time {
      changes.append(@next_changes(poll_time) else break)
      @noted_at = Clock.now()
    }

    top = @drop.open_to_read()
    changes =
      change_order.sorted(changes, name => drop_folder.times(top, system.decode_file_name(name)))
  }

  for change in changes { @note(change) }
}

fn Watcher.next_changes(edit self, patience: Duration) -> List<unix.Change>? {
  tasks.limit_waits(patience, () => @watch.next_skipping(is_skipped))
}

fn is_skipped(path: [u8], is_folder: Bool) -> Bool {
  name = system.decode_file_name(path)
  if is_folder { drop_folder.is_hidden(name) } else { not drop_folder.is_tablet_file(name) }
}

fn Watcher.look_at_all(edit self) {
  @absences = Absences.new()
  for file in drop_folder.list(@drop.open_to_read()) { @queue.add(file) }
}

fn Watcher.note(edit self, change: unix.Change) {
  name = system.decode_file_name(change.name)
  is_file = not change.is_folder
  @absences.end(name)
  match change.kind {
    :events_lost => @look_at_all()
    :watch_ended => fail io.error(@drop.path, :missing)
    :unreadable => drop_folder.log_unreadable(name, :denied)
    :created | :written => if is_file { @queue.add_written(name, Clock.monotonic()) }
    :closed_after_write | :moved_here => if is_file { @queue.add_closed(name) }
    // It may have a new time, or have become readable.
    :metadata_changed => if is_file { @queue.add(name) }
    // Each round looks for the files that have gone.
    :moved_away | :removed => {}
  }
}

// Judges a round of files, and writes out what they did.
fn Watcher.take_in(edit self) {
  proved require @out.published.matches(@state.ledger)

  // No run leaves the tables without a word.
  claim if succeeds { @out.published.matches(@state.ledger) }
  claim if succeeds {
    every entry: Entry {
      if (old @state.ledger).has(entry) and not @state.ledger.has_anywhere(entry.run) {
        output.log_withdrawn(entry) returned _
      }
    }
  }

  // Whatever a round of files changes is written out.
  claim if succeeds {
    any Output.publish(_, state, outcome) returned _ {
      identical(state, @state) and outcome.covers(old @state.ledger, @state.ledger)
    }
  }

  claim if succeeds {
    any Output.save_list_and_summary(_, state) returned _ { identical(state, @state) }
  }

  var outcome = @judge_queue()
  start = Clock.monotonic()
  loop {
    invariant outcome.covers(old @state.ledger, @state.ledger)

    // This can't wait for the loop's end, or a copy that's corrected meanwhile would be refused.
    outcome.merge(@let_copies_take_over())
    @state.settle(edit outcome)
    if Clock.monotonic() - start >= @grace_for(outcome) { break }
    @wait_for_changes(retry_time)
    outcome.merge(@judge_queue())
  }

  outcome.merge(@let_waiting_runs_in())
  @state.end_round()
  @out.publish(@state, outcome)
  @out.save_list_and_summary(@state)
}

fn Watcher.let_waiting_runs_in(edit self) -> Outcome {
  claim if succeeds { result.covers(old @state.ledger, @state.ledger) }

  top = @drop.open_to_read()
  @state.let_waiting_runs_in((file, version) => check_current(top, file, version, edit @queue))
}

fn Watcher.let_copies_take_over(edit self) -> Outcome {
  claim if succeeds { result.covers(old @state.ledger, @state.ledger) }

  top = @drop.open_to_read()
  missing = @state.originals().filter(file => drop_folder.is_gone(top, file) == true)
  @absences.set(missing.keys(), Clock.monotonic())
  @state.let_copies_take_over(
    @absences.gone_by(@heard_at),
    (file, version) => check_current(top, file, version, edit @queue),
  )
}

// A file may have gone, or have changed before the watcher has heard of it. It's then read again,
// so that its runs go on waiting if this was only a passing error.
fn check_current(top: io.Folder, file: Str, version: Version, edit queue: FileQueue) -> Bool {
  is_current = drop_folder.has_version(top, file, version)
  if not is_current { queue.add(file) }
  is_current
}

fn Watcher.grace_for(self, outcome: Outcome) -> Duration {
  in_the_way = outcome.files_in_the_way()
  if in_the_way.is_empty() { return 0s }
  if in_the_way.any(file => @queue.has(file)) { unfinished_grace_time } else { grace_time }
}

fn Watcher.judge_queue(edit self) -> Outcome {
  claim if succeeds { result.covers(old @state.ledger, @state.ledger) }

  top = @drop.open_to_read()
  @state.forget_gone(file => drop_folder.is_gone(top, file) == true)

  // Nothing is reported about a file when its folder is mended, or a disk's error passes.
  for file in replace(edit @unreadable, Set()) {
    is_unreadable = drop_folder.read(top, file, seems_finished: true) is :unreadable(_)
    if is_unreadable { _ = @unreadable.add(file) } else { @queue.add(file) }
  }

  var outcome = Outcome {}
  now = Clock.monotonic()
  for arrival in @queue.take_all() {
    _ = tasks.yield_now()  // A long round mustn't hold up the check on the folders' paths.
    match drop_folder.read(top, arrival.file, arrival.seems_finished(now)) {
      :whole(_) if @may_be_out_of_order(top, arrival) => @queue.put_back(arrival)
      :whole(version) => @judge(top, arrival.file, version, edit outcome)
      :unreadable(reason) => @refuse_unreadable(top, arrival.file, reason, edit outcome)
      :unfinished => @queue.put_back(arrival)
      :gone => {}
    }
  }

  outcome
}

// If a file landed while the watcher was busy, others may have landed before it.
fn Watcher.may_be_out_of_order(self, top: io.Folder, arrival: Arrival) -> Bool {
  not arrival.has_landed and drop_folder.has_changed_since(top, arrival.file, @noted_at)
}

fn Watcher.judge(edit self, top: io.Folder, file: Str, version: Version, edit outcome: Outcome) {
  var is_sure = true
  @state.receive(file, version, edit outcome, other => {
    answer = drop_folder.is_gone(top, other)
    if answer is none { is_sure = false }
    answer == true
  })

  // It may have been renamed, and so been refused for overlapping itself.
  if not is_sure { @state.reopen(file) }
}

fn Watcher.refuse_unreadable(
  edit self,
  top: io.Folder,
  file: Str,
  reason: Str,
  edit outcome: Outcome,
) {
  outcome.refused.push(:bad_file(file, reason))
  _ = @unreadable.add(file)

  // A link may have taken its folder's place.
  if drop_folder.is_gone(top, file) != true { @state.refuse_whole(file, reason) }
}
