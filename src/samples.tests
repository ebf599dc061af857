// Picture files for tests.
import ./encode
import ./jpeg { Block, Segment }
import ./raster { Plane, Raster }

// A small picture that was taken `second` seconds after 15:00, with big-endian Exif. Each second
// has its own shade, and so its own preview. `padding` makes the file larger by that many bytes.
pub fn camera_file(second: u8, padding: Size = 0) -> List<u8> {
  var exif = concat(["Exif\0\0MM", [0, 42, 0, 0, 0, 8]])
  for short in [1, 0x8769, 4, 0, 1, 0, 26, 0, 0, 1, 0x9003, 2, 0, 20, 0, 44, 0, 0] {
    exif.put_be16(u16(short))
  }

  exif.extend("2027:03:01 15:{(second / 60).zero_pad(2)}:{(second % 60).zero_pad(2)}\0")

  metadata = [Segment { marker: jpeg.exif_marker, body: exif, coded: [] }]
  concat([shaded(second, metadata), List.filled(padding, second)])
}

// The same picture as the camera's, with no Exif.
pub fn untimed_file(second: u8) -> List<u8> { shaded(second, []) }

fn shaded(second: u8, metadata: [Segment]) -> List<u8> {
  samples = List.filled(64, second *% 3)
  planes = [Plane { id: 1, across: 1, down: 1, width: 8, samples }]
  encode.encode(Raster { width: 8, height: 8, planes }, metadata)
}

pub fn with_block(file: [u8], block: Block, contents: [u8]) -> List<u8> {
  var start = copy file[..2]
  jpeg.add_segment(edit start, block.marker, concat([block.signature, contents]))
  concat([start, file[2..]])
}

// An XMP packet whose one description has these attributes and elements.
pub fn packet(attributes: Str = "", elements: Str = "") -> Text {
  """
    <?xpacket begin="\u{feff}" id="W5M0MpCehiHzreSzNTczkc9d"?>
    <x:xmpmeta xmlns:x="adobe:ns:meta/">
    <rdf:RDF xmlns:rdf="http://www.w3.org/1999/02/22-rdf-syntax-ns#">
    <rdf:Description rdf:about="" xmlns:xmp="http://ns.adobe.com/xap/1.0/"
      xmlns:dc="http://purl.org/dc/elements/1.1/" {attributes}>{elements}</rdf:Description>
    </rdf:RDF>
    </x:xmpmeta>
    <?xpacket end="w"?>
    """
}

// Each entry is a language and a caption, as XML.
pub fn description(entries: [(Str, Str)]) -> Text {
  items = entries.map(((language, text)) => "<rdf:li xml:lang='{language}'>{text}</rdf:li>\n")
  "<dc:description>\n<rdf:Alt>\n{items.join("")}</rdf:Alt>\n</dc:description>"
}

pub fn tags(stars: Int?, caption: Str? = none) -> Text {
  packet(
    stars.map(count => "xmp:Rating='{count}'") else "",
    caption.map(text => description([("x-default", text)])) else "",
  )
}

pub fn tagged(file: [u8], stars: Int?, caption: Str? = none) -> List<u8> {
  with_block(file, :xmp, tags(stars, caption))
}
