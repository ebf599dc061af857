// The stars and caption in an XMP packet, which is RDF written as XML.
import unicode
import xml

// A browser writes -1 for a reject.
pub type Mark = Int where -1 <= it <= 5

pub data Tags { stars: Mark? = none, caption: Text? = none }

// Stars and caption each come from the first place that has them.
pub fn Tags.over(self, later: Tags) -> Tags {
  Tags { stars: @stars else later.stars, caption: @caption else later.caption }
}

pub data Garbled { reason: Text }

const meta_namespace = "adobe:ns:meta/"
const rdf_namespace = "http://www.w3.org/1999/02/22-rdf-syntax-ns#"
const xml_namespace = "http://www.w3.org/XML/1998/namespace"

table Property | namespace: Str                     | local_name: Str {
  rating       | "http://ns.adobe.com/xap/1.0/"     | "Rating"
  description  | "http://purl.org/dc/elements/1.1/" | "description"
}

fn Property.is_named(self, namespace: Str, local_name: Str) -> Bool {
  namespace == @namespace and local_name == @local_name
}

type Element { tag: xml.StartTag, text: Text = "", children: List<Element> = [] }

pub fn parse(packet: [u8]) -> Tags {
  root = parse_tree(packet)
  if not root.is_wrapper() and not Property.all.any(property => root.is_a(property)) {
    fail Garbled { reason: "it's some other kind of XML" }
  }

  ratings = Set.of(root.values(:rating).map(value => parse_mark(value)))
  captions = Set.of(root.values(:description).map(value => unicode.words(value).join(" ")))
  if ratings.size > 1 { fail Garbled { reason: "it has two ratings" } }
  if captions.size > 1 { fail Garbled { reason: "it has two captions" } }

  Tags {
    stars: ratings.keys().first(),
    caption: captions.keys().first_where(caption => not caption.is_empty()),
  }
}

fn parse_mark(text: Str) -> Mark {
  if text.trim().to_float() is some(number)
      and number == number.floor()
      and number.to_int(-1, 5) is some(mark) {
    return mark
  }

  fail Garbled { reason: "its rating isn't a whole number from -1 to 5" }
}

fn parse_tree(packet: [u8]) -> Element {
  // Some cameras fill the rest of the block with zeros.
  end = packet.find_last_where(byte => byte != 0).map(last => last + 1) else 0
  text = packet[..end].utf8() else fail Garbled { reason: "it isn't UTF-8" }
  events = xml.read_all(text, xml.Limits {}) catch e { fail Garbled { reason: "{e.kind.message}" } }

  var open = List<Element>()
  for event in take events {
    match take event {
      :open(tag) => open.push(Element { tag })
      :text(piece) => open[open.size - 1].text.add(piece)
      :close => {
        element = open.pop() else panic("the reader matches its tags")
        if open.is_empty() { return element }
        open[open.size - 1].children.push(element)
      }
    }
  }

  panic("the reader closes the root element")
}

fn Element.is_a(self, property: Property) -> Bool { property.is_named(@tag.uri, @tag.name) }

fn Element.is_wrapper(self) -> Bool {
  @tag.uri == meta_namespace or (@tag.uri == rdf_namespace and @tag.name is "RDF" | "Description")
}

// A property that's inside another one is about something else, such as a face or a source file.
fn Element.values(self, property: Property) -> List<Text> {
  if @is_a(property) { return [@default_text()] }
  if not @is_wrapper() { return [] }

  attributes = @tag.attributes.filter(attribute => property.is_named(attribute.uri, attribute.name))
  attributes.map(attribute => attribute.value) + @children.flat_map(child => child.values(property))
}

// The element's text, or if it has a list of languages, the x-default entry or else the first.
fn Element.default_text(self) -> Text {
  list = @children.first() else return @text
  entry = list.children.first_where(item => item.is_default()) else list.children.first()
  entry?.text else ""
}

fn Element.is_default(self) -> Bool {
  @tag.attributes.any(
    attribute => attribute.uri == xml_namespace
      and attribute.name == "lang"
      and attribute.value.equals_no_case_ascii("x-default")
  )
}
