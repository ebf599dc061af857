// The outer structure of a JPEG file, which is a series of segments.
import cursor

pub table Flaw | message: Str {
  not_jpeg     | "isn't a JPEG file"
  incomplete   | "is incomplete, and may still be copying"
  damaged      | "is damaged"
}

pub const baseline_frame: u8 = 0xc0
pub const extended_frame: u8 = 0xc1
pub const progressive_frame: u8 = 0xc2
pub const huffman_tables: u8 = 0xc4
pub const start_of_image: u8 = 0xd8
pub const end_of_image: u8 = 0xd9
pub const start_of_scan: u8 = 0xda
pub const quantizers: u8 = 0xdb
pub const restart_interval: u8 = 0xdd
pub const exif_marker: u8 = 0xe1  // XMP uses it too.
pub const iptc_marker: u8 = 0xed
pub const adobe_marker: u8 = 0xee

// The symbol which says that the rest of a block's frequencies are zero.
pub const end_of_block: u8 = 0x00

// `coded` is the compressed pixels that follow a scan's header, and is empty in other segments.
pub data Segment { marker: u8, body: [u8], coded: [u8] }

// The blocks that a photo browser rewrites.
pub table Block | marker: u8  | signature: Str {
  exif          | exif_marker | "Exif\0"
  xmp           | exif_marker | "http://ns.adobe.com/xap/1.0/\0"
  extended_xmp  | exif_marker | "http://ns.adobe.com/xmp/extension/\0"
  iptc          | iptc_marker | "Photoshop 3.0\0"
}

// What follows the block's signature, if the segment is such a block.
pub fn Segment.contents_as(self, block: Block) -> [u8]? {
  if @marker == block.marker { @body.strip_prefix(block.signature) } else { none }
}

// Fails unless the file goes on to the end of its picture. Anything after that is ignored.
pub fn segments(file: [u8]) -> List<Segment> { segments_and_trailer(file).0 }

pub fn segments_and_trailer(file: [u8]) -> (List<Segment>, [u8]) {
  read_segments(file) catch cursor.Error(_) { fail Flaw.incomplete }
}

fn read_segments(file: [u8]) -> (List<Segment>, [u8]) {
  var input = cursor.new(file), found = List<Segment>()
  if input.u8() != 0xff or input.u8() != start_of_image { fail Flaw.not_jpeg }

  loop {
    if input.u8() != 0xff { fail Flaw.damaged }
    var marker = input.u8()
    while marker == 0xff { marker = input.u8() }
    if marker == end_of_image { break }

    length = Int(input.be16())  // It counts its own two bytes.
    if length < 2 { fail Flaw.damaged }
    body = input.bytes(length - 2)
    coded = input.bytes(if marker == start_of_scan { coded_size(input.rest) } else { 0 })
    found.push(Segment { marker, body, coded })
  }

  if not found.any(segment => segment.marker == start_of_scan) { fail Flaw.damaged }
  (found, input.rest)
}

fn is_restart(marker: u8) -> Bool { marker is 0xd0..=0xd7 }

// Among compressed pixels, 0xff is followed by 0, more padding or a restart marker. Any other
// marker ends them.
fn coded_size(rest: [u8]) -> Size {
  var at = 0
  loop {
    at += rest[at..].find(0xff) else fail Flaw.incomplete
    next = rest.get(at + 1) else fail Flaw.incomplete
    if next != 0 and next != 0xff and not is_restart(next) { return at }
    at += 1
  }
}

// Splits compressed pixels at their restart markers, and removes the 0 that follows each 0xff.
pub fn restart_runs(coded: [u8]) -> List<List<u8>> {
  var runs = List<List<u8>>(), run = List<u8>(), rest = coded
  loop {
    (before, after) = rest.cut(0xff)
    run.extend(before)
    rest = after else break
    next = rest.first() else break
    if next == 0 { run.push(0xff) }
    if is_restart(next) { runs.push(replace(edit run, [])) }
    if next != 0xff { rest = rest[1..] }
  }

  runs.push(run)
  runs
}

pub fn add_segment(edit file: List<u8>, marker: u8, body: [u8]) {
  file.extend([0xff, marker])
  file.put_be16(u16(body.size + 2))
  file.extend(body)
}
