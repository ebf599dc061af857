// Its Exif is little-endian.
const baseline: [u8] = embed "../test/pictures/baseline.jpg"

fn taken(file: [u8]) -> Text? { time_taken(jpeg.segments(file)).map(moment => "{moment}") }

test "the time has the camera's fraction of a second" {
  expect taken(baseline) == "2027-01-07T15:04:10.250Z"
}

test "a blank fraction is left out" {
  expect taken(baseline.replace("25\0\0", "  \0\0")) == "2027-01-07T15:04:10.000Z"
}

test "a picture may have no time" {
  expect taken(baseline.replace("Exif", "Else")) is none
  expect taken(baseline.replace("2027:01:07", each("0000:00:00", "    :  :  "))) is none
}

test "damage doesn't cause a panic" (position: u8, byte: u8) {
  var file = copy baseline
  file[position] = byte
  _ = taken(file) catch jpeg.Flaw(_) { none }
}
