// Puts changes in the order that they happened. Linux reports them in order, but a new folder is
// only listed when the watcher gets to it, and by then it may have files that landed after later
// changes. Those are placed by when Linux last saw them change, since a sync may set their
// modification times to anything.
import system { FileTime }
import unix { Change }

pub data Times { changed: FileTime, modified: FileTime }

// A file that was found by listing a new folder. `at` is its position among the changes.
data Listed { at: Int, modified: FileTime }

// A listed file that can't be looked up is taken to be this old, so it goes ahead of the rest.
const unknown_time = FileTime.from_seconds(0)

// `look_up` gives the times that a name has now, if it can. Listed files that have no other change
// between them go by their modification times.
pub fn sorted(changes: [Change], look_up: fn([u8]) -> Times?) -> List<Change> {
  var ordered = List<Change>()
  for at, listed in listed_behind(changes, changes.map(change => look_up(change.name))) {
    if changes.get(at) is some(change) and not change.was_listed { ordered.push(change) }
    for file in listed.sorted_by(file => file.modified) { ordered.push(changes[file.at]) }
  }

  ordered
}

// For each change, the listed files that go just behind it. One more group goes behind them all.
fn listed_behind(changes: [Change], times: [Times?]) -> List<List<Listed>> {
  latest = latest_times(changes, times)
  has_lost_some = changes.any(change => change.kind is :events_lost)
  var groups = List.filled(changes.size + 1, List<Listed>()), reported = 0
  for at, change in changes {
    if not change.was_listed {
      reported = at
    } else if times[at] is some(time) {
      earlier = latest.partition_point(bound => bound is some(end) and end < time.changed)
      follows = max(reported, earlier - 1)

      // If nothing is known to be later, one of the changes that were lost may be earlier.
      is_unsure = has_lost_some and (latest.get(follows + 1) else none) is none
      group = if is_unsure { changes.size } else { follows }
      groups[group].push(Listed { at, modified: time.modified })
    } else {
      groups[reported].push(Listed { at, modified: unknown_time })
    }
  }

  groups
}

// For each change, the latest that it can have happened, going by it and those that follow.
fn latest_times(changes: [Change], times: [Times?]) -> List<FileTime?> {
  var latest = List<FileTime?>(), written = Set<List<u8>>(), reported = 0
  for at, change in changes {
    changed = times[at]?.changed
    latest.push(none)
    if change.was_listed {
      // A folder was made before anything in it, but one that was moved in can have older files.
      if changes[reported].kind is :created {
        latest[reported] = earliest(latest[reported], changed)
      }

      written.clear()
      continue
    }

    reported = at
    match change.kind {
      :created | :written | :metadata_changed | :moved_here => {
        latest[at] = changed
        _ = written.add(change.name)
      }
      // A close leaves no time. It's taken to follow its write, unless a new folder came between.
      :closed_after_write => if written.has(change.name) { latest[at] = changed }
      else => {}
    }
  }

  for at in reverse 1..latest.size { latest[at - 1] = earliest(latest[at - 1], latest[at]) }
  latest
}

fn earliest(one: FileTime?, other: FileTime?) -> FileTime? {
  if one is some(a) and other is some(b) and b < a { b } else { one else other }
}
