import system { FakeDisk }
import ./fake_folder { drop }
import ./reading { Starred }
import ./samples { camera_file, tagged, tags, with_block }

with Fs, Disk, FileInfo, FileControl = FakeDisk.new()

fn readings() -> Map<Text, Reading> {
  var catalog = Catalog("match")
  Map.of(catalog.read().entry_list(), entry => (entry.key, entry.value.reading()))
}

fn five_stars_in(file: Str) -> Reading { Reading { starred: Starred { stars: 5, file } } }

test "stars and caption each come from the first place that has them" (
  places: [(xmp.Mark?, Bool); 3],
) {
  captions: List<Text?> = List.filled_by(3, at => if places[at].1 { "Place {at}" } else { none })
  packets = List.filled_by(3, at => tags(places[at].0, captions[at]))
  files: List<Text> = ["a.JPG.Xmp", "A.XMP", "A.jpg"]
  drop(files[0], packets[0])
  drop(files[1], packets[1])
  drop(files[2], with_block(camera_file(0), :xmp, packets[2]))

  rated = places.find_where(place => place.0 is not none)
  rejected = places.find_where(place => place.0 == -1)
  expect (readings().get("a.jpg") else Reading {}) == Reading {
    starred: if rated is some(at) and places[at].0 is some(mark) and mark >= 0 {
      Starred { stars: mark, file: files[at] }
    } else {
      none
    },
    caption: captions.filter_map(caption => caption).first(),
    reject: match rejected {
      none => :absent
      some(at) => if rated == at { :counts(files[at]) } else { :hidden(files[at]) }
    },
  }
}

test "a flaw in any place is the picture's, and no other's" {
  for file in ["a.jpg", "b.jpg"] { drop(file, tagged(camera_file(0), 5)) }
  drop("a.xmp", tags(4, "Goal"))
  (file, contents) = each(
    ("a.jpg", tagged(camera_file(0), 7)),
    ("a.jpg.xmp", concat([""])),
    ("A.xmp", tags(4, "Goal").into_bytes()),
  )

  drop(file, contents)
  expect readings()["a.jpg"].flaw is not none
  expect readings()["b.jpg"] == five_stars_in("b.jpg")
}

test "a sidecar that can't be read may be a reject" {
  drop("a.jpg", tagged(camera_file(0), 5))
  drop("a.xmp", tags(4))
  Fs.denied = ["match/a.xmp"]
  expect readings()["a.jpg"] is Reading { flaw: some(_), reject: :possible(none), .. }
}

test "a -1 is only possible behind XMP that can't be understood, and is hidden inside it" {
  (in_sidecar, in_file, reject): (Int, Int, Reject) =
    each((4, -1, :possible("a.jpg")), (-1, -1, :possible("a.xmp")), (-1, 5, :hidden("a.xmp")))
  drop("a.xmp", tags(in_sidecar, "&"))
  drop("a.jpg", tagged(camera_file(0), in_file))
  expect readings()["a.jpg"].reject == reject
}

test "a file that's cut off has stars once its XMP is whole, and never a flaw" {
  file = tagged(camera_file(0), 5)
  end = file.size - camera_file(0).size + 2
  for size in 0..file.size {
    drop("a.jpg", file[..size])
    expect readings().values() == if size < end { [] } else { [five_stars_in("a.jpg")] }
  }
}

test "XMP is found past other blocks and padding" {
  file = tagged(camera_file(0), 5)
  padded = concat([file[..2], List.filled(each(1, 254, 255, 256, 1000), u8(0xff)), file[2..]])
  drop("a.jpeg", with_block(with_block(padded, :extended_xmp, "<"), :iptc, "x".repeat(60_000)))
  expect readings()["a.jpeg"] == five_stars_in("a.jpeg")
}

test "other files and folders say nothing" {
  drop("a.jpg", "GIF89a")
  drop("a.xmp/inside", "")
  for file in ["b.jpg/inside", "c.png"] { drop(file, tagged(camera_file(0), 5)) }
  for file in ["b.xmp", "c.xmp"] { drop(file, tags(5)) }
  expect readings().is_empty()
}

test "a file is read again when it has changed, and only then" {
  drop("a.jpg", tagged(camera_file(0), 5))
  var catalog = Catalog("match")
  _ = catalog.read()
  reads = Disk.read_at.calls.size
  expect reads > 0 and catalog.read().size == 1 and Disk.read_at.calls.size == reads

  drop("a.jpg", tagged(camera_file(0), 4))
  expect catalog.read()["a.jpg"].embedded.starred?.stars == 4
}
