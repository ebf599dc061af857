import system { FakeDisk }
import ./fake_folder { drop }
import ./ratings { Stars }
import ./samples { camera_file }

with Fs, Disk, FileInfo, FileControl = FakeDisk.new()

const files: List<Text> = ["a.jpg", "b.jpg", "c.jpg"]

// Starts a run with these ratings, and returns the pictures that it reads before its first step.
fn read_on_starting(lines: Str, min_stars: Stars = 3) -> List<Text> {
  for at, file in files { drop(file, camera_file(u8(at))) }
  drop("ratings.txt", lines)

  earlier = Fs.read.calls.size
  var sender = Sender("match", Desk("https://desk.example", none), Policy { min_stars, gap: 10s })
  _ = sender.next_step(is_once: true)
  paths = Fs.read.calls[earlier..].filter_map(call => if call.args.at is :path(path) {
    copy path.encoded()
  } else {
    none
  })

  files.filter(file => paths.any(path => path.contains(file)))
}

test "a picture with too few stars isn't read" {
  expect read_on_starting("a.jpg 1\nb.jpg 3") == ["b.jpg"]
}

fn rated(words: [Text]) -> Text {
  List.filled_by(files.size, at => "{files[at]} {words[at]}\n").join("")
}

fn files_where(holds: fn(Int) -> Bool) -> List<Text> {
  List.filled_by(files.size, at => at).filter(holds).map(at => files[at])
}

test "a run reads just the pictures that it may send, take back or has listed" (
  stars: [Stars; 3],
  later_stars: [Stars?; 3],
  min_stars: Stars,
) {
  is_picked = stars.map(count => count >= min_stars)
  expect read_on_starting(rated(stars.map(count => "{count}")), min_stars)
    == files_where(at => is_picked[at])

  // Here no stars stands for a withdrawal.
  lines = rated(later_stars.map(count => count.map(known => "{known}") else "withdraw"))
  expect read_on_starting(lines, min_stars)
    == files_where(at => is_picked[at] or (later_stars[at] else 5) >= min_stars)
}
