import ./samples { logged }

fn Hole.tops(self) -> List<Int> { @entries.map(entry => entry.run.depths.top) }

test "runs are kept in order of depth, and one may fill a gap exactly" {
  var hole = Hole.new()
  for top in [6000, 0, 3000] { expect hole.offer(logged("a", "A", top, top + 3000)) is none }
  expect hole.tops() == [0, 3000, 6000]
}

test "a run that overlaps several is refused for the shallowest" {
  var hole = Hole.new()
  for top in [0, 3000, 6000] { _ = hole.offer(logged("a", "A", top, top + 3000)) }
  expect hole.offer(logged("b", "A", 3000, 90_000)) == logged("a", "A", 3000, 6000)
  expect hole.tops() == [0, 3000, 6000]
}

test "withdrawing a file frees only its own depths" {
  var hole = Hole.new()
  _ = hole.offer(logged("a", "A", 0, 3000))
  _ = hole.offer(logged("b", "A", 3000, 6000))
  hole.withdraw("a")
  expect hole.tops() == [3000]
  expect hole.offer(logged("c", "A", 0, 3000)) is none
}
