import ./look { File, Found }
import ./picture { Shot }
import ./ratings { Pick, Ratings }
import ./roster { Roster }

const files: List<Text> = ["a.jpg", "b.jpg"]

// An earlier build has listed two versions of one picture.
fn with_twins() -> Ledger {
  var ledger = Ledger.empty()
  for file in files {
    ledger.admit(file, Shot { id: file, taken: none }, Pick { stars: 5, caption: "" }, 10s)
  }

  ledger
}

fn Ledger.see_twins(edit self) {
  found = Map.of(files, file => {
    (file, File.whole(Found { file, shot: Shot { id: file, taken: none, fingerprint: "1" } }))
  })

  follow(edit self, Look { ratings: Ratings {}, roster: Roster.empty(), files: found })
}

test "of an earlier build's twins, only one is left to publish" {
  var ledger = with_twins()
  (offered, left) = each(("", "a.jpg"), ("a", "a.jpg"), ("b", "b.jpg"), ("ab", "a.jpg b.jpg"))
  for at, file in files {
    if not offered.has(file[0]) { continue }
    ledger.record(at, :started)
    ledger.record(at, :offered)
  }

  ledger.see_twins()
  expect ledger.pictures.map(picture => picture.file).join(" ") == left
}

test "if an earlier build withdrew one twin, the other is withdrawn" {
  var ledger = with_twins()
  file = files[each(0, 1)]
  ledger.withdraw(file, Shot { id: file, taken: none })
  ledger.see_twins()
  expect ledger.pictures.map(picture => picture.wish is :withdraw) == [true, true]
}
