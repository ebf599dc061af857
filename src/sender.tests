import system { FakeDisk }
import ./ratings { Stars }
import ./samples { camera_file }

with Fs, Disk, FileInfo, FileControl = FakeDisk.new()

// Starts a run with these ratings, and returns the pictures that it reads before its first step.
fn read_on_starting(lines: Str, min_stars: Stars = 3) -> List<Text> {
  files: List<Text> = ["a.jpg", "b.jpg", "c.jpg"]
  for at, file in files { Fs.write_file("match/{file}", camera_file(u8(at))) }
  Fs.write_file("match/ratings.txt", lines)

  earlier = Fs.read.calls.size
  var sender = Sender("match", Desk("https://desk.example", none), Policy { min_stars, gap: 10s })
  _ = sender.next_step(is_once: true)
  paths = Fs.read.calls[earlier..].filter_map(call => if call.args.at is :path(path) {
    copy path.encoded()
  } else {
    none
  })

  files.filter(file => paths.any(path => path.contains(file)))
}

test "a picture with too few stars isn't read" {
  expect read_on_starting("a.jpg 1\nb.jpg 3") == ["b.jpg"]
}
