import ./look { File }
import ./picture { Shot }
import ./plan
import ./roster

const teams = "side,number,name,team\nh,9,Ada,Rovers"

// Each file is its name, its contents and the second when it was taken.
fn Ledger.see(edit self, lines: Str, files: [(Str, Str, Int)]) -> List<Text> {
  found = Map.of(files, ((file, id, second)) => {
    (
      name_of(file),
      File.whole(Found { file, shot: Shot { id, taken: Moment.from_seconds(second) } }),
    )
  })

  look = Look { ratings: ratings.parse(lines), roster: roster.parse(teams), files: found }
  apply_ratings(edit self, look, Policy { min_stars: 3, gap: 10s })
}

fn Ledger.listed(self) -> Text {
  @pictures.map(picture => "{picture.play} {picture.file} {picture.shot.id}").join(", ")
}

fn with_a_published() -> Ledger {
  var ledger = Ledger.empty()
  expect ledger.see("a.jpg 5 Goal", [("a.jpg", "1", 0)]) == []
  ledger.record(0, :started)
  ledger.record(0, :offered)
  ledger.record(0, :published("Goal"))
  ledger
}

test "the best pictures are admitted in order of time, with their captions expanded" {
  var ledger = Ledger.empty()
  files: [(Str, Str, Int)] = [
    ("A.JPG", "1", 0),
    ("b.jpg", "2", 18),
    ("c.jpg", "3", 9),
    ("d.jpg", "4", 60),
  ]
  expect ledger.see("a.jpg 3 #9\nb.jpg 5\nc.jpg 4\nd.jpg 2", files) == []
  expect ledger.listed() == "1 A.JPG 1, 1 c.jpg 3, 1 b.jpg 2"
  expect ledger.pictures[0].wish == :send(Pick { stars: 3, caption: "Ada (Rovers #9)" })
}

test "each mistake is reported, and holds back only its own picture" {
  var ledger = Ledger.empty()
  files: [(Str, Str, Int)] = [
    ("a.jpg", "1", 0),
    ("b.jpg", "2", 0),
    ("c.jpg", "3", 0),
    ("e.jpg", "3", 0),
  ]
  lines = "a.jpg 5 #8\nb.jpg five\nc.jpg 5\nd.jpg 5\ne.jpg 5\nf 5\ng.jpg withdraw"
  expect ledger.see(lines, files) == [
    "ratings.txt: line 6 names no .jpg file",
    "g.jpg: there's no such picture to withdraw",
    "a.jpg: the roster has no #8",
    "b.jpg: line 2 of ratings.txt needs 0 to 5 stars and a UTF-8 caption, or withdraw",
    "d.jpg: the file isn't in the folder",
    "e.jpg: it's the same picture as c.jpg",
  ]
  expect ledger.listed() == "1 c.jpg 3"
}

test "until it's offered, a picture can be edited, renamed or marked down" {
  var ledger = Ledger.empty()
  expect ledger.see("a.jpg 5", [("a.jpg", "1", 0)]) == []
  expect ledger.see("a.jpg 5", [("a.jpg", "2", 0)]) == [] and ledger.listed() == "1 a.jpg 2"
  expect ledger.see("b.jpg 5", [("b.jpg", "2", 0)]) == [] and ledger.listed() == "1 b.jpg 2"
  expect ledger.see("b.jpg 2", [("b.jpg", "2", 0)]) == [] and ledger.listed() == ""
}

test "a published picture is still corrected after it's marked down, edited or deleted" {
  var ledger = with_a_published()
  files: [(Str, Str, Int)] = [("a.jpg", "2", 0)]
  expect ledger.see("a.jpg 1 Own goal", files[..each(0, 1)]) == []
  expect ledger.listed() == "1 a.jpg 1"
  expect ledger.pictures[0].owed_notice() == (1, :correction("Own goal"))
}

test "a published picture is held if its line is missing or wrong" {
  var ledger = with_a_published()
  expect ledger.see(each("", "a.jpg withdarw", "a.jpg 5 #8"), [("a.jpg", "1", 0)]).size == 1
  expect ledger.pictures[0].wish is :hold
}

test "a new picture's caption doesn't go to an old one of the same name" {
  var ledger = with_a_published()
  expect ledger.see("a.jpg 5 Red card", [("a.jpg", "2", 900)])
    == ["a.jpg: another picture was sent under this name, so rename the new one"]
  expect ledger.pictures[0].owed_notice() is none
}

test "a withdrawal outlasts its line, even if the picture had never been seen" {
  var ledger = Ledger.empty()
  _ = ledger.see("a.jpg withdraw", [])
  expect ledger.see("a.jpg 5", [("a.jpg", "1", 0)])
    == ["a.jpg: it was withdrawn, which can't be undone"]
  expect ledger.listed() == ""
}

test "a picture that has started still counts as its play's first while it can't be sent" {
  var ledger = Ledger.empty()
  files: [(Str, Str, Int)] = [("a1.jpg", "1", 0), ("a2.jpg", "2", 1), ("b.jpg", "3", 60)]
  others = "a2.jpg 5\nb.jpg 3"
  expect ledger.see("a1.jpg 5\n{others}", files) == []
  ledger.record(0, :started)

  (line, first_file, mistakes) = each(("a1.jpg 5", 1, 1), ("a1.jpg 5 #8", 0, 1), ("a1.jpg 2", 0, 0))
  expect ledger.see("{line}\n{others}", files[first_file..]).size == mistakes
  expect ledger.pictures[0].wish is :hold
  expect plan.next_step(ledger.pictures, Set()) == plan.Step { task: :first_preview, at: 2 }

  expect ledger.see("a1.jpg 5\n{others}", files) == []
  expect plan.next_step(ledger.pictures, Set()) == plan.Step { task: :first_preview, at: 0 }
}

test "a picture that has started begins again if it's edited or renamed" {
  var ledger = Ledger.empty()
  expect ledger.see("a.jpg 5", [("a.jpg", "1", 0)]) == []
  ledger.record(0, :started)

  (file, id) = each(("a.jpg", "2"), ("b.jpg", "1"))
  expect ledger.see("{file} 5", [(file, id, 0)]) == [] and ledger.listed() == "1 {file} {id}"
  expect ledger.pictures[0].stage is :waiting
}

test "a published picture stays published if its file is overwritten with a withdrawn one" {
  var ledger = with_a_published()
  for _ in 0..2 {
    _ = ledger.see("a.jpg 5 Goal\nb.jpg withdraw", [("a.jpg", "2", 60), ("b.jpg", "2", 60)])
  }

  expect ledger.pictures[0].owed_notice() is none
}

// ## A name that's used again
// a.jpg was first on picture 0. Every picture has its own time, and keeps it when it's edited.

type Other = Int where 1 <= it <= 2
type Edit = Int where 0 <= it <= 1

fn holding(file: Str, number: Int, edits: Int = 0) -> (Str, Str, Int) {
  (file, [["1", "1b"], ["2", "2b"], ["3", "3b"]][number][edits], 60 * number)
}

test "a withdrawal stays with its picture, whatever later has its name" (
  later_files: List<(Other, Edit)?>,
) {
  var ledger = with_a_published()
  lines = "a.jpg withdraw\nb.jpg 5"
  expect ledger.see(lines, [holding("a.jpg", 0), holding("b.jpg", 1)]) == []

  for file in later_files {
    (number, edits) = file else (0, 1)
    problems = ledger.see(lines, [holding("a.jpg", number, edits), holding("b.jpg", 1)])
    expect problems.size == if number == 0 { 0 } else { 1 }
  }

  _ = ledger.see("a.jpg withdraw\nb.jpg 5\nc.jpg 5\nd.jpg 5", [
    holding("a.jpg", 0, 1),
    holding("b.jpg", 1),
    holding("c.jpg", 2),
    holding("d.jpg", 0, 1),
  ])
  wanted = ledger.pictures.filter(picture => picture.wish is not :withdraw)
  expect wanted.map(picture => picture.file) == ["b.jpg", "c.jpg"]
}
