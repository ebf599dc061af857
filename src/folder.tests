import system { FakeDisk }
import time
import ./samples { camera_file }

with Fs, Disk, FileInfo, FileControl = FakeDisk.new()

fn drop(name: Str, contents: [u8]) { Fs.write_file("match/{name}", contents) }

test "a rated picture is identified, and others aren't read" {
  drop("ratings.txt", "a.jpg 5")
  drop("A.JPG", camera_file(75))
  drop("b.jpg", camera_file(76))

  var folder = Folder("match")
  shot = Shot { id: digest(camera_file(75)), taken: time.parse("2027-03-01T15:01:15Z") }
  expect folder.look().files == Map.of_pairs([("a.jpg", File.whole(Found { file: "A.JPG", shot }))])
}

test "a picture isn't used until it has all been copied" {
  drop("ratings.txt", "a.jpg 5")
  drop("a.jpg", camera_file(0)[..100])

  var folder = Folder("match")
  expect folder.look().files["a.jpg"]
    == :unusable("the file is incomplete, and may still be copying")

  drop("a.jpg", camera_file(0))
  expect folder.look().files["a.jpg"] is :whole(_)
}

test "a name that isn't one plain file is unusable" {
  drop("ratings.txt", "a.jpg 5\nb.jpg 5")
  for name in ["a.jpg", "A.jpg", "b.jpg/inside"] { drop(name, camera_file(0)) }

  var folder = Folder("match")
  expect folder.look().files.values() is [:clash, :unusable(_)]
}

test "ratings that are half saved are never seen" {
  drop("ratings.txt", "a.jpg 5 Go")
  var folder = Folder("match")
  (look, _) = tasks.all(
    () => folder.look(),
    () => {
      _ = tasks.sleep(400ms)
      drop("ratings.txt", "a.jpg 5 Goal")
    },
  )

  expect look.ratings == ratings.parse("a.jpg 5 Goal")
}

test "whenever a picture is renamed, a look finds it under one of its names" {
  drop("ratings.txt", "a.jpg 5\nb.jpg 5")
  drop("a.jpg", camera_file(0))
  var folder = Folder("match")
  _ = folder.look()

  (look, _) = simulate(
    only: [],
    () => tasks.all(() => folder.look(), () => io.rename("match/a.jpg", "match/b.jpg")),
  )
  expect look.files.any((_, file) => file is :whole(_))
}

test "a roster that can't be read is reported, and names nobody" {
  bad_row = each(concat(["h,8"]), concat(["h,8,In", [0xea], "s,Rovers"]))
  drop("roster.csv", concat(["side,number,name,team\nh,9,Ada,Rovers\n", bad_row]))
  var folder = Folder("match")
  look = folder.look()
  expect look.roster_problem is some(problem) and problem.starts_with("roster.csv: ")
  expect look.roster.expand("#h9") fails :unknown("h9")
}

test "one failed read doesn't make a picture unusable" {
  drop("ratings.txt", "a.jpg 5")
  drop("a.jpg", camera_file(0))
  FileInfo.stat.answer_next(:failed(:other))

  var folder = Folder("match")
  expect folder.look().files["a.jpg"] is :whole(_)
}
