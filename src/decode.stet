// Decodes a JPEG file straight to a smaller size, so that the full picture is never in memory.
import cursor
import cursor/bits
import ./huffman
import ./jpeg { Flaw, Segment }
import ./raster { Block, Plane, Raster, Side, Transform }

// Decodes at the smallest scale, in eighths, that leaves `long_edge` pixels. A progressive file is
// only decoded at one eighth, which needs just its first scans, so the result is none if that
// leaves under half as many. It's also none for the rare kinds of JPEG, such as lossless and
// 12-bit.
pub fn scaled_down(segments: [Segment], long_edge: Int) -> Raster? {
  header = try segments.first_where(
    segment => segment.marker is jpeg.baseline_frame | jpeg.extended_frame | jpeg.progressive_frame
  )
  if header.body.first() != 8 { return none }

  {
    var decoder = start(header, long_edge)
    eighth = max(decoder.frame.width, decoder.frame.height) / 8
    if decoder.is_progressive and eighth < long_edge / 2 { return none }

    decoder.allocate(coded_bytes: segments.sum(segment => segment.coded.size))
    for segment in segments { decoder.read_segment(segment) }
    decoder.finish()
  } catch cursor.Error(_) {
    fail Flaw.damaged
  }
}

type Decoder {
  frame: Raster,  // Its width and height are those of the full picture.
  is_progressive: Bool,
  side: Side,
  transform: Transform,
  quantizer_ids: List<u8>,  // There's one for each plane.
  quantizers: Map<u8, List<Int>> = Map(),
  tables: Map<u8, huffman.Decoder> = Map(),
  restart_interval: Int = 0,
}

fn start(header: Segment, long_edge: Int) -> Decoder {
  var input = cursor.new(header.body), planes = List<Plane>(), quantizer_ids = List<u8>()
  _precision = input.u8()
  height = Int(input.be16())
  width = Int(input.be16())
  plane_count = input.u8()
  if width == 0 or height == 0 or not (1 <= plane_count <= 4) { fail Flaw.damaged }

  for _ in 0..plane_count {
    id = input.u8()
    sampling = input.u8()
    across = raster.Sampling.of(sampling >> 4) else fail Flaw.damaged
    down = raster.Sampling.of(sampling & 15) else fail Flaw.damaged

    // Sampling is relative, so it means nothing for a single plane.
    planes.push(
      if plane_count == 1 { Plane { id, across: 1, down: 1 } } else { Plane { id, across, down } }
    )
    quantizer_ids.push(input.u8())
  }

  is_progressive = header.marker == jpeg.progressive_frame
  side = if is_progressive { 1 } else { (8 * long_edge).ceil_div(max(width, height)).clamp(1, 8) }
  frame = Raster { width, height, planes }
  Decoder { frame, is_progressive, side, transform: Transform.to_samples(side), quantizer_ids }
}

fn Decoder.allocate(edit self, coded_bytes: Int) {
  columns = @frame.unit_columns()
  rows = @frame.unit_rows()

  // Every unit takes at least a bit, so a tiny file can't ask for a huge picture.
  if columns * rows > 8 * coded_bytes { fail Flaw.damaged }

  for edit plane in @frame.planes {
    plane.width = columns * plane.across * @side
    plane.samples = List.filled(plane.width * rows * plane.down * @side, u8(128))
  }
}

fn Decoder.finish(take self) -> Raster {
  width = (@frame.width * @side).ceil_div(8)
  height = (@frame.height * @side).ceil_div(8)
  Raster { ..@frame, width, height }
}

fn Decoder.read_segment(edit self, segment: Segment) {
  var input = cursor.new(segment.body)
  match segment.marker {
    jpeg.quantizers => while not input.is_at_end() {
      kind = input.u8()
      var steps = List<Int>()
      for _ in 0..64 {
        steps.push(input.be_uint(if kind < 16 { 1 } else { 2 }))
      }

      @quantizers[kind & 15] = steps
    }
    jpeg.huffman_tables => while not input.is_at_end() {
      id = input.u8()
      @tables[id] = huffman.Decoder.new(huffman.read_table(edit input))
    }
    jpeg.restart_interval => @restart_interval = input.be16()
    jpeg.start_of_scan => if @read_scan_header(edit input) is some(channels) {
      @read_scan(channels, segment.coded)
    }
    else => {}
  }
}

// How one plane is coded in a scan. A block has its average (DC), and then its detail (AC), which a
// progressive file leaves for later scans.
type Channel {
  plane: Size,
  steps: List<Int>,
  averages: huffman.Decoder,
  details: huffman.Decoder?,
  average_shift: Int = 0,
  last_average: Int = 0,
}

// Returns none for a scan that only refines a progressive picture.
fn Decoder.read_scan_header(self, edit input: cursor.Cursor) -> List<Channel>? {
  count = input.u8()
  selectors = input.bytes(2 * Int(count))
  first_frequency = input.u8()
  _last_frequency = input.u8()
  bit_range = input.u8()
  if @is_progressive and (first_frequency != 0 or bit_range >> 4 != 0) { return none }
  if not (1 <= count <= @frame.planes.size) { fail Flaw.damaged }

  var channels = List<Channel>()
  for selector in selectors.chunks(2) {
    plane = @frame.planes.find_where(plane => plane.id == selector[0]) else fail Flaw.damaged
    steps = @quantizers.get(@quantizer_ids[plane]) else fail Flaw.damaged
    averages = @tables.get(selector[1] >> 4) else fail Flaw.damaged
    channels.push(
      if @is_progressive {
        Channel { plane, steps, averages, details: none, average_shift: bit_range & 15 }
      } else {
        details = @tables.get(0x10 | (selector[1] & 15)) else fail Flaw.damaged
        Channel { plane, steps, averages, details }
      }
    )
  }

  channels
}

fn Decoder.read_scan(edit self, take channels: List<Channel>, coded: [u8]) {
  // A scan of one plane has a block in each unit, and leaves out those past the picture's edge.
  is_alone = channels.size == 1
  (columns, rows) = if is_alone {
    plane = @frame.planes[channels[0].plane]
    (
      (@frame.width * plane.across).ceil_div(@frame.unit_width()),
      (@frame.height * plane.down).ceil_div(@frame.unit_height()),
    )
  } else {
    (@frame.unit_columns(), @frame.unit_rows())
  }

  units = columns * rows
  interval = if @restart_interval == 0 { units } else { @restart_interval }
  runs = jpeg.restart_runs(coded)
  for first in 0..units by interval {
    var input = bits.reader(runs.get(first / interval) else fail Flaw.damaged)
    for edit channel in channels { channel.last_average = 0 }

    for unit in first..min(first + interval, units) {
      for edit channel in channels {
        edit plane = @frame.planes[channel.plane]
        (across, down) = if is_alone { (1, 1) } else { (plane.across, plane.down) }
        for index in 0..across * down {
          column = unit % columns * across + index % across
          row = unit / columns * down + index / across
          put_block(
            edit plane,
            column,
            row,
            @side,
            @transform.apply(channel.read_block(edit input)),
          )
        }
      }
    }
  }
}

fn Channel.read_block(edit self, edit input: bits.Reader) -> Block {
  var block = [0.0; 64]
  size = @averages.read_symbol(edit input)
  @last_average += huffman.read_number(edit input, size)
  block[0] = F64(@last_average) * F64(@steps[0] << @average_shift)

  details = @details else return block
  var at = 1
  while at < 64 {
    symbol = details.read_symbol(edit input)
    if symbol == jpeg.end_of_block { break }

    at += symbol >> 4  // This many frequencies are zero.
    if at >= 64 { fail Flaw.damaged }
    block[raster.zigzag[at]] = F64(huffman.read_number(edit input, symbol & 15) * @steps[at])
    at += 1
  }

  block
}

fn put_block(edit plane: Plane, column: Int, row: Int, side: Side, block: Block) {
  for y in 0..side {
    start = (row * side + y) * plane.width + column * side
    for x in 0..side {
      plane.samples[start + x] = u8((block[y * 8 + x] + 128.5).to_int_clamped(0, 255))
    }
  }
}
