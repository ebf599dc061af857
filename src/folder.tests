import system { FakeDisk }
import time
import ./fake_folder { drop }
import ./rejects { look_in }
import ./samples { camera_file, tagged, tags, untimed_file, with_block }

with Fs, Disk, FileInfo, FileControl = FakeDisk.new()

fn Folder.whole_look(edit self, min_stars: Stars = 0) -> Look {
  loop { return @look(min_stars) else continue }
}

test "a rated picture is identified, and others aren't read" {
  drop("ratings.txt", "a.jpg 5")
  drop("A.JPG", camera_file(75))
  drop("b.jpg", camera_file(76))

  var folder = Folder("match")

  // Records keep the fingerprint, so it has to be the same in every build.
  shot = Shot {
    id: digest(camera_file(75)),
    taken: time.parse("2027-03-01T15:01:15Z"),
    fingerprint: "53d01cc4a03c7ddd1e38f4fa123a2ed475a0c0acb3e078a016add4a6d6e9ec5a",
  }

  expect folder.whole_look().files
    == Map.of_pairs([("a.jpg", File.whole(Found { file: "A.JPG", shot }))])
}

test "a picture isn't used until it has all been copied" {
  drop("ratings.txt", "a.jpg 5")
  drop("a.jpg", camera_file(0)[..100])

  var folder = Folder("match")
  expect folder.whole_look().files["a.jpg"]
    == :unusable("the file is incomplete, and may still be copying")

  drop("a.jpg", camera_file(0))
  expect folder.whole_look().files["a.jpg"] is :whole(_)
}

test "a name that isn't one plain file is unusable" {
  drop("ratings.txt", "a.jpg 5\nb.jpg 5")
  for name in ["a.jpg", "A.jpg", "b.jpg/inside"] { drop(name, camera_file(0)) }

  var folder = Folder("match")
  expect folder.whole_look().files.values() is [:clash, :unusable(_)]
}

test "ratings that are half saved are never seen" {
  drop("ratings.txt", "a.jpg 5 Go")
  var folder = Folder("match")
  (look, _) = tasks.all(
    () => folder.whole_look(),
    () => {
      _ = tasks.sleep(400ms)
      drop("ratings.txt", "a.jpg 5 Goal")
    },
  )

  expect look.ratings == ratings.parse("a.jpg 5 Goal")
}

test "whenever a picture is renamed, a look finds it under one of its names" {
  drop("ratings.txt", "a.jpg 5\nb.jpg 5")
  drop("a.jpg", camera_file(0))
  var folder = Folder("match")
  _ = folder.whole_look()

  (look, _) = simulate(
    only: [],
    () => tasks.all(() => folder.whole_look(), () => io.rename("match/a.jpg", "match/b.jpg")),
  )
  expect look.files.any((_, file) => file is :whole(_))
}

test "a roster that can't be read is reported, and names nobody" {
  bad_row = each(concat(["h,8"]), concat(["h,8,In", [0xea], "s,Rovers"]))
  drop("roster.csv", concat(["side,number,name,team\nh,9,Ada,Rovers\n", bad_row]))
  var folder = Folder("match")
  look = folder.whole_look()
  expect look.roster_problem is some(problem) and problem.starts_with("roster.csv: ")
  expect look.roster.expand("#h9") fails :unknown("h9")
}

test "one failed read doesn't make a picture unusable" {
  drop("ratings.txt", "a.jpg 5")
  drop("a.jpg", camera_file(0))
  FileInfo.stat.answer_next(:failed(:other))

  var folder = Folder("match")
  expect folder.whole_look().files["a.jpg"] is :whole(_)
}

type Blocks = List<(Block, List<u8>)> where it.size <= 4

test "a picture stays the same whatever XMP, IPTC and Exif blocks it's given" (blocks: Blocks) {
  original = untimed_file(0)
  var file = copy original
  for (block, contents) in blocks { file = with_block(file, block, contents) }
  expect shot_of(file).is_same_picture(shot_of(original))
}

test "any other change makes another picture, and so does another time" {
  original = camera_file(0)
  var commented: List<u8> = [0xff, jpeg.start_of_image]
  jpeg.add_segment(edit commented, each(0xfe, jpeg.exif_marker, jpeg.iptc_marker), "Other")
  others = [
    concat([commented, original[2..]]),
    camera_file(0, padding: 1),
    camera_file(60).replace("15:01:00", "15:00:00"),
    original.replace("15:00:00", "15:00:01"),
    untimed_file(0),
  ]

  expect not others.any(other => shot_of(other).is_same_picture(shot_of(original)))
  expect shot_of(original.replace("15:00:00", "--:--:--")).is_same_picture(shot_of(untimed_file(0)))
}

test "with --xmp, only picks are read whole, and rejects that may be copies of them" {
  for (file, second, stars) in [
    ("a.jpg", 0, 3),
    ("b.jpg", 1, 2),
    ("c.jpg", 2, -1),
    ("d.jpg", 0, -1),
  ] {
    drop(file, tagged(camera_file(u8(second)), stars))
  }

  drop("e.jpg", camera_file(0))
  var folder = Folder("match", reads_xmp: true)
  expect folder.whole_look(min_stars: 3).files.keys() == ["a.jpg", "d.jpg"]
}

test "whenever a picture that XMP picks is renamed, a look finds it under one of its names" {
  drop("a.jpg", tagged(camera_file(0), 5))
  var folder = Folder("match", reads_xmp: true)
  if each(false, true) { _ = folder.whole_look() }

  (look, _) = simulate(
    only: [],
    () => tasks.all(() => folder.whole_look(), () => io.rename("match/a.jpg", "match/b.jpg")),
  )
  expect look.files.any((_, file) => file is :whole(_))
}

test "whenever a picture is rejected during a look, the look says so or marks it as changing" {
  drop("a.jpg", tagged(camera_file(0), 5))
  (file, rejected) = each(("a.jpg", tagged(camera_file(0), -1)), ("a.xmp", tags(-1).into_bytes()))
  var folder = Folder("match", reads_xmp: true)
  _ = simulate(
    only: [],
    () => tasks.all(
      () => {
        look = folder.whole_look()
        if Fs.files.get("match/{file}") == rejected {
          expect look.changing.has("a.jpg") or look.xmp["a.jpg"].reading().is_reject()
        }
      },
      () => {
        _ = tasks.sleep(0s)
        drop(file, rejected)
      },
    ),
  )
}

test "whenever another picture is deleted, a glance still sees a reject" {
  drop("a.jpg", tagged(camera_file(0), -1))
  drop("b.jpg", tagged(camera_file(0, padding: 1), -1))
  picked = Picture("a.jpg", shot_of(camera_file(0)), 1, ratings.Pick { stars: 5, caption: "" })
  var folder = Folder("match", reads_xmp: true)

  (glance, _) = simulate(
    only: [],
    () => tasks.all(() => folder.glance([picked]), () => io.remove("match/b.jpg")),
  )
  look = look_in(glance else panic("the glance saw nothing"))
  expect look.xmp["a.jpg"].reading().is_reject() and not look.changing.has("a.jpg")

  // Without its file, there's no telling which picture the other reject was about.
  expect look.xmp.get("b.jpg")?.embedded.flaw is none
  expect not look.xmp.has("b.jpg") or look.files.has("b.jpg") or look.changing.has("b.jpg")
}
