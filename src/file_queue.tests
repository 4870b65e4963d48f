fn FileQueue.take_finished(edit self, now: MonotonicTime) -> List<Text> {
  var files = List<Text>()
  for arrival in @take_all() {
    if arrival.seems_finished(now) { files.push(arrival.file) } else { @put_back(arrival) }
  }

  files
}

test "a file waits for its close, even through a rescan, and holds up no other" {
  var queue = FileQueue.new(), now = Clock.monotonic()
  queue.add_written("slow", now)
  for file in ["z", "slow", "a"] { queue.add(file) }
  expect queue.take_finished(now) == ["z", "a"]
  queue.add_closed("slow")
  expect queue.take_finished(now) == ["slow"] and queue.is_empty()
}

test "with no close, a file waits for a minute after its last write" {
  var queue = FileQueue.new(), start = Clock.monotonic()
  queue.add_written("a", start)
  queue.add_written("a", start + 30s)
  expect queue.take_finished(start + 89s).is_empty()
  expect queue.take_finished(start + 90s) == ["a"]
}
