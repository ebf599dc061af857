import ./samples { description, packet, tags }

fn rated(value: Str) -> Text {
  each(packet("xmp:Rating='{value}'"), packet(elements: "<xmp:Rating>{value}</xmp:Rating>"))
}

test "stars are an attribute or an element" {
  (value, stars) = each(("-1", -1), ("-1.0", -1), ("0", 0), ("4.0", 4), (" 5\n", 5))
  expect parse(rated(value)) == Tags { stars }
}

test "a rating has to be a whole number from -1 to 5" {
  expect parse(rated(each("-2", "6", "3.5", "", "four", "NaN", "inf", "1e30"))) fails Garbled { .. }
}

test "namespaces count, and prefixes don't" {
  stars = "<xap:Rating xmlns:xap='http://ns.adobe.com/xap/1.0/'>5</xap:Rating>"
  expect parse(each(stars, packet(elements: stars))) == Tags { stars: 5 }

  whole = tags(4, "Goal")
  renamed = whole.replace("dc:", "d:").replace(":dc", ":d").replace("rdf:", "r:")
  expect parse(renamed.replace(":rdf", ":r")) == Tags { stars: 4, caption: "Goal" }
  expect parse(whole.replace("/xap/", "/other/").replace("/dc/", "/other/")) == Tags {}
  expect parse(packet("Rating='5'")) == Tags {}
}

test "the caption is the x-default entry, or else the first" {
  (language, caption) = each(("x-default", "Goal"), ("X-Default", "Goal"), ("en", "Tor"))
  expect parse(packet(elements: description([("de", "Tor"), (language, "Goal")]))).caption
    == caption
  expect parse(packet("dc:description='Goal'")).caption == "Goal"
}

test "a caption is unescaped, trimmed and squeezed" {
  expect parse(tags(none, " In&#xEA;s &amp;&#xA;\t\u{a0}<![CDATA[<Ada>]]>\r\n")).caption
    == "Inês & <Ada>"
}

test "an empty caption is none" {
  entries: List<(Str, Str)> = [("x-default", each("", " \n")), ("de", "Tor")]
  expect parse(packet(elements: description(entries[..each(0, 1, 2)]))) == Tags {}
}

test "the stars and caption of a face or a source file aren't the picture's" {
  inner = "<rdf:Description xmp:Rating='-1'>{description([("en", "Ada")])}</rdf:Description>"
  expect parse(packet(elements: "<xmp:Other>{inner}</xmp:Other><!-- {inner} -->")) == Tags {}
}

test "the properties may be in different descriptions, but mustn't disagree" {
  next = "</rdf:Description><rdf:Description xmlns:dc='http://purl.org/dc/elements/1.1/'>"
  goal = description([("en", "Goal")])
  expect parse(packet("xmp:Rating='4'", "<xmp:Rating>4.0</xmp:Rating>{next}{goal}"))
    == Tags { stars: 4, caption: "Goal" }
  expect parse(packet("xmp:Rating='4'", "<xmp:Rating>-1</xmp:Rating>")) fails Garbled { .. }
  expect parse(packet("dc:description='Save'", goal)) fails Garbled { .. }
}

test "a packet may be padded" {
  expect parse(tags(5) + each("  \n", "\0\0", " \0")) == Tags { stars: 5 }
}

test "a packet that's cut off anywhere before its end can't be understood" {
  whole = tags(5, "Goal")
  end = whole.find_bytes("\n<?xpacket end") else panic("it has one")
  for size in 0..end { expect parse(whole.bytes[..size]) fails Garbled { .. } }
}

test "other files can't be understood" {
  expect parse(each("5", "<html/>", "<rdf:RDF/>", "<a>".repeat(100_000))) fails Garbled { .. }
  expect parse(tags(5, "In?s").bytes.replace("?s", [0xea])) fails Garbled { .. }
}

test "damage doesn't cause a panic" (position: u16, byte: u8) {
  var damaged = tags(5, "Goal").into_bytes()
  damaged[position % damaged.size] = byte
  _ = parse(damaged) catch Garbled(_) { Tags {} }
}

test "a rating of -1 is noticed in a packet that can't be understood, and nothing else is" {
  (value, is_reject) =
    each(("-1", true), (" -1.0 ", true), ("1", false), ("-10", false), ("é", false))
  written = each("xmp:Rating=\"{value}\"", "xap:Rating = '{value}'", "<xmp:Rating>\n{value}<")
  expect seems_to_reject("<a xmpDM:pick='-1' {written} &") == is_reject
}
