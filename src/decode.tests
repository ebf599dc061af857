// Go's image/jpeg wrote this. It's 45 by 27, red as far as x = 32 and then blue, with its color at
// half resolution.
const baseline: [u8] = embed "../test/pictures/baseline.jpg"

fn decoded(file: [u8], long_edge: Int) -> Raster {
  scaled_down(jpeg.segments(file), long_edge) else panic("it's a common kind of JPEG")
}

test "a picture keeps its colors at every scale" {
  eighths = each(1..=8)
  image = decoded(baseline, 45 * eighths / 8)
  expect (image.width, image.height) == ((45 * eighths).ceil_div(8), (27 * eighths).ceil_div(8))

  // These are the two colors as Y, Cb and Cr.
  for index, (red, blue) in [(88, 69), (101, 213), (208, 100)] {
    plane = image.planes[index]
    for at, sample in plane.samples {
      expected = if at % plane.width < 2 * plane.across * eighths { red } else { blue }
      expect (Int(sample) - expected).abs() <= 1
    }
  }
}

// A gray picture of two blocks, whose averages are coded as 0 for "the same" and as 10 and then
// three bits for a change of 4 to 7. Each has one step of 16 for 2 levels of gray.
fn two_blocks(frame: u8, extra: [u8], bit_range: u8, coded: [u8]) -> List<u8> {
  var file: List<u8> = [0xff, jpeg.start_of_image]
  jpeg.add_segment(edit file, jpeg.quantizers, concat([[0], [16; 64]]))
  jpeg.add_segment(edit file, frame, [8, 0, 8, 0, 16, 1, 1, 0x11, 0])
  jpeg.add_segment(edit file, jpeg.huffman_tables, concat([[0x00, 1, 1], [0; 14], [0, 3]]))
  jpeg.add_segment(edit file, jpeg.huffman_tables, concat([[0x10, 1], [0; 15], [0]]))
  file.extend(extra)
  jpeg.add_segment(edit file, jpeg.start_of_scan, [1, 1, 0, 0, 0, bit_range])
  concat([file, coded, [0xff, jpeg.end_of_image]])
}

test "a restart marker starts the averages again" {
  every_block = [0xff, jpeg.restart_interval, 0, 4, 0, 1]
  file = two_blocks(jpeg.baseline_frame, every_block, 0, [0b10_111_0_11, 0xff, 0xd0, 0b0_0_111111])
  expect decoded(file, 2).planes[0].samples == [142, 128]
}

test "a progressive picture is read from its first scan, if that's large enough" {
  file = two_blocks(jpeg.progressive_frame, [], 1, [0b10_111_0_11])
  expect decoded(file, 4).planes[0].samples == [156, 156]
  expect scaled_down(jpeg.segments(file), 6) is none  // An eighth would be too small to use.
}

test "a lossless picture isn't decoded" {
  expect scaled_down(jpeg.segments(two_blocks(0xc3, [], 0, [0])), 16) is none
}

test "a scan that stops short is damaged" {
  cut = concat([baseline[..baseline.size - 12], [0xff, jpeg.end_of_image]])
  expect decoded(cut, 45) fails Flaw.damaged
}

test "a tiny file can't ask for a huge picture" {
  expect decoded(
    baseline.replace([8, 0, 27, 0, 45], [8, 255, 255, 255, 255]),
    45,
  ) fails Flaw.damaged
}

test "damage doesn't cause a panic" (position: u16, byte: u8) {
  var file = copy baseline
  file[Int(position) % file.size] = byte
  _ = scaled_down(jpeg.segments(file), 20) catch Flaw(_) { none }
}
