const pick = Pick { stars: 5, caption: "Goal" }

fn Ledger.add(edit self, file: Str, id: Str, second: Int? = none) {
  @admit(file, Shot { id, taken: second.map(n => Moment.from_seconds(n)) }, pick, 10s)
}

fn plays(seconds: [Int?]) -> List<Int> {
  var ledger = Ledger.empty()
  for at, second in seconds { ledger.add("{at}.jpg", "{at}", second) }
  ledger.pictures.map(picture => picture.play)
}

test "a play goes on until there's a longer gap" {
  expect plays([0, 0, 10, 20, 31, 35]) == [1, 1, 1, 1, 2, 2]
}

test "a late picture joins the nearer play, and the earlier one in a tie" {
  expect plays([0, 16, 9]) == [1, 2, 2]
  expect plays([0, 16, 8]) == [1, 2, 1]
}

test "times may be out of order or far away" {
  expect plays([100, 250_000_000_000, -5, 95]) == [1, 2, 3, 1]
}

test "a picture with no time is a play of its own" { expect plays([none, none, 0]) == [1, 2, 3] }

test "a copy under another name is refused" {
  var ledger = Ledger.empty()
  ledger.add("a.jpg", "1")
  expect ledger.add("b.jpg", "1") fails :copy_of("a.jpg")
}

test "a withdrawal covers the name and the contents" {
  var ledger = Ledger.empty()
  ledger.add("a.jpg", "1")
  ledger.withdraw("copy.jpg", Shot { id: "1", taken: none })
  expect ledger.pictures[0].wish is :withdraw
  expect ledger.add("COPY.JPG", "2") fails :withdrawn
  expect ledger.add("b.jpg", "1") fails :withdrawn
  expect ledger.add("A.JPG", "2") fails :withdrawn
}

test "only a picture that was never offered can be dropped" {
  var ledger = Ledger.empty()
  for at, id in ["1", "2"] {
    ledger.add("{id}.jpg", id)
    ledger.record(at, :started)
  }

  ledger.record(1, :offered)
  ledger.drop_unless(_ => false)
  expect ledger.pictures.map(picture => picture.file) == ["2.jpg"]
}
