// Makes the small version of a picture that editors get first.
import ./decode
import ./encode
import ./exif
import ./jpeg { Segment }

// This is enough for an editor to judge a picture, and usually takes under 100 KB.
const long_edge = 720

// A picture that can't be made smaller is its own preview.
pub fn make(original: [u8]) -> List<u8> {
  // A preview never takes longer to send than the picture would.
  claim if succeeds { result.size <= original.size }

  segments = jpeg.segments(original)
  small = decode.scaled_down(segments, long_edge) else return original

  // Adobe's segment says which color space the planes are in.
  var metadata = segments.filter(segment => segment.marker == jpeg.adobe_marker)
  orientation = exif.orientation_only(segments)
  if orientation is some(body) {
    metadata.insert(0, Segment { marker: jpeg.exif_marker, body, coded: [] })
  }

  preview = encode.encode(small, metadata)
  if preview.size < original.size { preview } else { original }
}
