import ./samples { logged }

fn Ledger.all(self) -> List<Entry> { @holes.values().flat_map(hole => hole.entries) }

test "the same depths are free in another hole, but not from another file" {
  var book = Ledger.new()
  first = logged("a", "A", 0, 3000)
  clash = logged("b", "A", 2999, 6000)
  elsewhere = logged("b", "B", 0, 3000)
  expect book.replace_file("a", [first]).is_empty()
  expect book.replace_file("b", [clash, elsewhere]) == [Overlap { refused: clash, earlier: first }]
  expect book.all() == [first, elsewhere]
}

test "a replaced file's runs aren't added twice, and those that it dropped are gone" {
  var book = Ledger.new()
  kept = logged("a", "A", 0, 3000)
  _ = book.replace_file("a", [kept, logged("a", "B", 0, 3000)])
  expect book.replace_file("a", [kept]).is_empty()
  expect book.all() == [kept] and book.holes_of("a") == ["A"]
}

test "a mistyped line doesn't displace an accepted run further down its own file" {
  var book = Ledger.new()
  second = logged("a", "A", 3000, 6000, line: 3)
  _ = book.replace_file("a", [logged("a", "A", 0, 3000), second])
  typo = logged("a", "A", 0, 30_000)
  expect book.replace_file("a", [typo, second]) == [Overlap { refused: typo, earlier: second }]
  expect book.all() == [second]
}

// There are few names and depths, so that runs often meet.
type Name = a | b | c
type Step = Int where 0 <= it <= 5
data Row { hole: Name, top: Step, extra: Step }

fn depths_in(entry: Entry) -> List<(Text, Int)> {
  run = entry.run
  List.filled_by(run.depths.length(), i => (copy run.hole, run.depths.top + i))
}

test "matches a model that marks each millimetre" (landings: List<(Name, List<Row>)>) {
  var book = Ledger.new(), model = List<Entry>()
  for (file, rows) in landings {
    var entries = List<Entry>()
    for line, row in rows {
      entries.push(logged(file.name, row.hole.name, row.top, row.top + row.extra + 1, line))
    }

    before = model.filter(entry => entry.file == file.name).map(entry => entry.run)
    model.retain(entry => entry.file != file.name)
    var refused = List<Entry>()
    for is_unchanged in [true, false] {
      for entry in entries.filter(one => before.has(one.run) == is_unchanged) {
        taken = model.flat_map(depths_in)
        if depths_in(entry).any(depth => taken.has(depth)) {
          refused.push(entry)
        } else {
          model.push(entry)
        }
      }
    }

    expect book.replace_file(file.name, entries).map(overlap => overlap.refused) == refused
    expect Set.of(book.all()) == Set.of(model) and book.all().size == model.size
  }
}

test "runs are taken over in every hole, and join those that the new name has" {
  var book = Ledger.new()
  _ = book.replace_file("a", [logged("a", "A", 0, 10), logged("a", "B", 0, 10)])
  _ = book.replace_file("b", [logged("b", "A", 10, 20)])
  _ = book.replace_file("c", [logged("c", "A", 20, 30)])
  rows = book.all().map(entry => Entry { ..entry, file: "b" })
  expect book.take_over(rows, gone: Set.of(["a"])) == Set.of(["a"])
  expect book.all().map(entry => entry.file) == ["b", "b", "c", "b"]
  expect not book.has_file("a")
    and book.holes_of("a").is_empty()
    and book.holes_of("b") == ["A", "B"]
}

test "a file leaves the index when its last run gives way to an earlier one" {
  var book = Ledger.new()
  (early, late) = (logged("a", "A", 0, 10), logged("b", "A", 5, 15))
  _ = book.replace_file("b", [late])
  expect book.offer_again([early, late]) == [Overlap { refused: late, earlier: early }]
  expect book.has_file("a") and not book.has_file("b")
}
