// What a camera records about a picture. A field that's missing or malformed reads as none.
import time
import ./jpeg

const signature = "Exif\0\0"

const orientation_tag = 0x0112
const exif_directory_tag = 0x8769
const time_taken_tag = 0x9003
const fraction_taken_tag = 0x9291

// Exif is laid out as a TIFF file: directories of 12-byte entries, in either byte order.
type Tiff { bytes: [u8], is_big_endian: Bool }

fn find_tiff(segments: [jpeg.Segment]) -> Tiff? {
  for segment in segments {
    if segment.marker == jpeg.exif_marker and segment.body.strip_prefix(signature) is some(bytes) {
      return Tiff { bytes, is_big_endian: bytes.starts_with("MM") }
    }
  }

  none
}

fn Tiff.short(self, at: Int) -> Int? {
  Int(try if @is_big_endian { @bytes.be16(at) } else { @bytes.le16(at) })
}

fn Tiff.long(self, at: Int) -> Int? {
  Int(try if @is_big_endian { @bytes.be32(at) } else { @bytes.le32(at) })
}

fn Tiff.first_directory(self) -> Int? { @long(4) }

// Returns where the entry starts. It has its count 4 bytes on, and its value 8 bytes on.
fn Tiff.entry(self, directory: Int, tag: Int) -> Int? {
  for index in 0..(try @short(directory)) {
    at = directory + 2 + 12 * index
    if @short(at) == tag { return at }
  }

  none
}

fn Tiff.ascii(self, directory: Int, tag: Int) -> [u8]? {
  entry = try @entry(directory, tag)
  size = try @long(entry + 4)
  start = if size <= 4 { entry + 8 } else { try @long(entry + 8) }
  (try @bytes.slice(start, start + size)).cut(0).0.trim()
}

// Returns the time on the camera's clock. Its zone is unknown, so it's read as if it were UTC.
pub fn time_taken(segments: [jpeg.Segment]) -> Moment? {
  tiff = try find_tiff(segments)
  pointer = try tiff.entry(try tiff.first_directory(), exif_directory_tag)
  directory = try tiff.long(pointer + 8)

  (date, clock) = (try tiff.ascii(directory, time_taken_tag)).cut(' ')  // 2027:01:07 15:04:10
  second = concat([date.replace(":", "-"), "T", try clock])
  if tiff.ascii(directory, fraction_taken_tag) is some(fraction)
      and time.parse(concat([second, ".", fraction.first_items(3), "Z"])) is some(exact) {
    return exact
  }

  time.parse(concat([second, "Z"]))
}

// Returns the body of an Exif segment that says which way up the picture is, and nothing else.
pub fn orientation_only(segments: [jpeg.Segment]) -> List<u8>? {
  tiff = try find_tiff(segments)
  entry = try tiff.entry(try tiff.first_directory(), orientation_tag)
  orientation = try tiff.short(entry + 8)

  var body = concat([signature, "MM", [0, 42, 0, 0, 0, 8]])

  // There's one entry, which holds one short, and no other directory.
  for short in [1, orientation_tag, 3, 0, 1, orientation, 0, 0, 0] { body.put_be16(u16(short)) }
  body
}
