// Picture files for tests.
import ./encode
import ./jpeg { Block, Segment }
import ./raster { Plane, Raster }

// A small picture that was taken `second` seconds after 15:00, with big-endian Exif. Each second
// has its own shade, and so its own preview. `padding` makes the file larger by that many bytes.
pub fn camera_file(second: u8, padding: Size = 0) -> List<u8> {
  var exif = concat(["Exif\0\0MM", [0, 42, 0, 0, 0, 8]])
  for short in [1, 0x8769, 4, 0, 1, 0, 26, 0, 0, 1, 0x9003, 2, 0, 20, 0, 44, 0, 0] {
    exif.put_be16(u16(short))
  }

  exif.extend("2027:03:01 15:{(second / 60).zero_pad(2)}:{(second % 60).zero_pad(2)}\0")

  metadata = [Segment { marker: jpeg.exif_marker, body: exif, coded: [] }]
  concat([shaded(second, metadata), List.filled(padding, second)])
}

// The same picture as the camera's, with no Exif.
pub fn untimed_file(second: u8) -> List<u8> { shaded(second, []) }

fn shaded(second: u8, metadata: [Segment]) -> List<u8> {
  samples = List.filled(64, second *% 3)
  planes = [Plane { id: 1, across: 1, down: 1, width: 8, samples }]
  encode.encode(Raster { width: 8, height: 8, planes }, metadata)
}

pub fn with_block(file: [u8], block: Block, contents: [u8]) -> List<u8> {
  var start = copy file[..2]
  jpeg.add_segment(edit start, block.marker, concat([block.signature, contents]))
  concat([start, file[2..]])
}
