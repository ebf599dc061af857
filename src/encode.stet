// Writes a baseline JPEG file, at a quality that's meant for previews.
import cursor/bits
import ./huffman
import ./jpeg { Segment }
import ./raster { Block, Plane, Raster, Transform }

// The usual tables for brightness, from annex K of the standard. They serve for every plane here.
const average_table: [u8] = [
  0, 1, 5, 1, 1, 1, 1, 1, 1, 0, 0, 0, 0, 0, 0, 0, 0, 1, 2, 3, 4, 5, 6, 7, 8, 9, 10, 11,
]

const detail_table: List<u8> = make_detail_table()

fn make_detail_table() -> List<u8> {
  counts: [u8] = [0, 2, 1, 3, 3, 2, 4, 3, 5, 5, 4, 4, 0, 0, 1, 125]
  var symbols: List<u8> = [
    0x01, 0x02, 0x03, 0x00, 0x04, 0x11, 0x05, 0x12, 0x21, 0x31, 0x41, 0x06, 0x13, 0x51, 0x61, 0x07,
    0x22, 0x71, 0x14, 0x32, 0x81, 0x91, 0xa1, 0x08, 0x23, 0x42, 0xb1, 0xc1, 0x15, 0x52, 0xd1, 0xf0,
    0x24, 0x33, 0x62, 0x72, 0x82,
  ]

  // All the others have 16-bit codes.
  for zeros in 0..16 {
    for size in 1..=10 { symbols.push_unique(u8(zeros * 16 + size)) }
  }

  concat([counts, symbols])
}

const sixteen_zeros = 0xf0

// Higher frequencies are rounded more coarsely, since the eye misses them less.
const steps: List<u8> = raster.zigzag.map(position => 10 + 5 * (position / 8 + position % 8))

type Encoder {
  output: bits.Writer = bits.Writer.new(),
  averages: huffman.Encoder = huffman.Encoder.new(average_table),
  details: huffman.Encoder = huffman.Encoder.new(detail_table),
}

// `metadata` is written as it is, before the picture.
pub fn encode(image: Raster, metadata: [Segment]) -> List<u8> {
  var file: List<u8> = [0xff, jpeg.start_of_image]
  for segment in metadata { jpeg.add_segment(edit file, segment.marker, segment.body) }

  var frame: List<u8> = [8], scan: List<u8> = [u8(image.planes.size)]
  frame.put_be16(u16(image.height))
  frame.put_be16(u16(image.width))
  frame.push(u8(image.planes.size))
  for plane in image.planes {
    frame.extend([plane.id, u8(plane.across * 16 + plane.down), 0])
    scan.extend([plane.id, 0])
  }

  scan.extend([0, 63, 0])  // It has every frequency, at full precision.

  jpeg.add_segment(edit file, jpeg.quantizers, concat([[0], steps]))
  jpeg.add_segment(edit file, jpeg.baseline_frame, frame)
  jpeg.add_segment(edit file, jpeg.huffman_tables, concat([
    [0x00],
    average_table,
    [0x10],
    detail_table,
  ]))
  jpeg.add_segment(edit file, jpeg.start_of_scan, scan)
  file.extend(coded_pixels(image).replace([0xff], [0xff, 0]))
  file.extend([0xff, jpeg.end_of_image])
  file
}

fn coded_pixels(image: Raster) -> List<u8> {
  transform = Transform.to_frequencies()
  columns = image.unit_columns()
  var encoder = Encoder {}, last_averages = List.filled(image.planes.size, 0)
  for unit in 0..columns * image.unit_rows() {
    for at, plane in image.planes {
      for index in 0..plane.across * plane.down {
        column = unit % columns * plane.across + index % plane.across
        row = unit / columns * plane.down + index / plane.across
        encoder.put_block(transform.apply(block_at(plane, column, row)), edit last_averages[at])
      }
    }
  }

  // The last byte is filled with ones.
  encoder.output.put(-1, (8 - encoder.output.pending % 8) % 8)
  encoder.output.finish()
}

// Where a block reaches past the plane, the samples at the edge are repeated.
fn block_at(plane: Plane, column: Int, row: Int) -> Block {
  height = plane.samples.size / plane.width
  var block = [0.0; 64]
  for y in 0..8 {
    start = min(row * 8 + y, height - 1) * plane.width
    for x in 0..8 {
      block[y * 8 + x] = F64(plane.samples[start + min(column * 8 + x, plane.width - 1)]) - 128.0
    }
  }

  block
}

fn quantized(frequencies: Block, at: Int) -> Int {
  (frequencies[raster.zigzag[at]] / F64(steps[at])).round().to_int() else panic("samples are bytes")
}

fn Encoder.put_block(edit self, frequencies: Block, edit last_average: Int) {
  average = quantized(frequencies, 0)
  @averages.put_number(edit @output, zeros: 0, number: average - last_average)
  last_average = average

  var zeros = 0
  for at in 1..64 {
    number = quantized(frequencies, at)
    if number == 0 {
      zeros += 1
    } else {
      for _ in 0..zeros / 16 { @details.put_symbol(edit @output, sixteen_zeros) }
      @details.put_number(edit @output, zeros % 16, number)
      zeros = 0
    }
  }

  if zeros > 0 { @details.put_symbol(edit @output, jpeg.end_of_block) }
}
