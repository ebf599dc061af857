const baseline: [u8] = embed "../test/pictures/baseline.jpg"

test "a whole file has one scan, and may have a trailer" {
  file = concat([baseline, each("", "a maker's notes")])
  expect segments(file).count(segment => not segment.coded.is_empty()) == 1
}

test "a file that's cut off anywhere is incomplete" {
  for size in 0..baseline.size { expect segments(baseline[..size]) fails :incomplete }
}

test "a copy that was given its full size first is incomplete too" {
  expect segments(concat([baseline[..baseline.size - 20], [0; 20]])) fails :incomplete
}

test "the end of a thumbnail isn't the end of the picture" {
  var file: List<u8> = [0xff, start_of_image]
  add_segment(edit file, exif_marker, baseline)
  expect segments(file) fails :incomplete
}

test "other files are refused" {
  expect segments("GIF89a") fails :not_jpeg
  expect segments([0xff, start_of_image, 0xff, end_of_image]) fails :damaged
}
