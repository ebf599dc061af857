import ./raster { Plane, Raster }

// Its Exif says to turn it a quarter, which is orientation 6.
const baseline: [u8] = embed "../test/pictures/baseline.jpg"

fn gray(width: Int, height: Int, shade: fn(Int, Int) -> u8) -> List<u8> {
  samples = List.filled_by(width * height, at => shade(at % width, at / width))
  planes = [Plane { id: 1, across: 1, down: 1, width, samples }]
  encode.encode(Raster { width, height, planes }, [])
}

fn at_full_size(file: [u8]) -> Raster {
  decode.scaled_down(jpeg.segments(file), 65_535) else panic("it's a baseline JPEG")
}

test "a large picture is scaled down, and still shows the same thing" {
  small = at_full_size(make(gray(3000, 64, (x, y) => u8(x / 24 + 2 * y))))
  expect (small.width, small.height) == (750, 16)

  plane = small.planes[0]
  for y in 0..16 {
    for x in 0..750 {
      expect (Int(plane.samples[y * plane.width + x]) - (x / 6 + 8 * y + 3)).abs() <= 6
    }
  }
}

test "a preview keeps its picture's orientation, and none of its other metadata" {
  segments = jpeg.segments(baseline)
  preview = make(baseline)
  expect preview.contains([0x01, 0x12, 0, 3, 0, 0, 0, 1, 0, 6])
  expect exif.orientation_only(jpeg.segments(preview)) == exif.orientation_only(segments)
  expect exif.time_taken(jpeg.segments(preview)) is none
}

test "a kind of JPEG that can't be decoded is its own preview" {
  lossless = baseline.replace([0xff, jpeg.baseline_frame], [0xff, 0xc3])
  expect make(lossless) == lossless
}

test "the harshest detail can be encoded" (is_white: [Bool; 64]) {
  file = gray(8, 8, (x, y) => if is_white[y * 8 + x] { 255 } else { 0 })
  expect at_full_size(file).planes[0].samples.map(sample => sample >= 128) == is_white[..]
}

test "damage doesn't cause a panic" (position: u16, byte: u8) {
  var file = copy baseline
  file[Int(position) % file.size] = byte
  _ = make(file) catch jpeg.Flaw(_) { [] }
}
