// The stars and caption in an XMP packet, which is RDF written as XML.
import unicode
import ./elements { Element, Malformed, Name, xml_namespace }

// A browser writes -1 for a reject.
pub type Mark = Int where -1 <= it <= 5

pub data Tags { stars: Mark? = none, caption: Text? = none }

// Stars and caption each come from the first place that has them.
pub fn Tags.over(self, later: Tags) -> Tags {
  Tags { stars: @stars else later.stars, caption: @caption else later.caption }
}

pub data Garbled { reason: Text }

const meta_namespace = "adobe:ns:meta/"
const rdf_namespace = "http://www.w3.org/1999/02/22-rdf-syntax-ns#"

table Property | namespace: Str                     | local_name: Str {
  rating       | "http://ns.adobe.com/xap/1.0/"     | "Rating"
  description  | "http://purl.org/dc/elements/1.1/" | "description"
}

fn Property.full_name(self) -> Name { Name { namespace: @namespace, local: @local_name } }

pub fn parse(packet: [u8]) -> Tags {
  root = parse_tree(packet)
  if not is_wrapper(root.name)
      and not Property.all.any(property => root.name == property.full_name()) {
    fail Garbled { reason: "it's some other kind of XML" }
  }

  ratings = Set.of(values(root, :rating).map(value => parse_mark(value)))
  captions = Set.of(values(root, :description).map(value => unicode.words(value).join(" ")))
  if ratings.size > 1 { fail Garbled { reason: "it has two ratings" } }
  if captions.size > 1 { fail Garbled { reason: "it has two captions" } }

  Tags {
    stars: ratings.keys().first(),
    caption: captions.keys().first_where(caption => not caption.is_empty()),
  }
}

const before_value = ascii_set("='\"> \t\r\n")
const number_bytes = ascii_set("-.0123456789")

// Whether a packet that can't be understood still has a rating of -1 in it.
pub fn seems_to_reject(packet: [u8]) -> Bool {
  text = packet.utf8_lossy()
  text.split_text(Property.rating.local_name).any(rest => {
    value = rest[rest.skip(0, before_value)..]
    value[..value.skip(0, number_bytes)].to_float() == -1.0
  })
}

fn parse_mark(text: Str) -> Mark {
  if text.trim().to_float() is some(number)
      and number == number.floor()
      and number.to_int(-1, 5) is some(mark) {
    return mark
  }

  fail Garbled { reason: "its rating isn't a whole number from -1 to 5" }
}

fn parse_tree(packet: [u8]) -> Element {
  // Some cameras fill the rest of the block with zeros.
  end = packet.find_last_where(byte => byte != 0).map(last => last + 1) else 0
  text = packet[..end].utf8() else fail Garbled { reason: "it isn't UTF-8" }
  elements.parse(text) catch Malformed(flaw) { fail Garbled { reason: flaw.message } }
}

fn is_wrapper(name: Name) -> Bool {
  name.namespace == meta_namespace
    or (name.namespace == rdf_namespace and name.local is "RDF" | "Description")
}

// A property that's inside another one is about something else, such as a face or a source file.
fn values(element: Element, property: Property) -> List<Text> {
  if element.name == property.full_name() { return [default_text(element)] }
  if not is_wrapper(element.name) { return [] }

  var found = element.children.flat_map(child => values(child, property))
  if element.attributes.get(property.full_name()) is some(value) { found.push(value) }
  found
}

// The element's text, or if it has a list of languages, the x-default entry or else the first.
fn default_text(element: Element) -> Text {
  list = element.children.first() else return element.text
  entry = list.children.first_where(item => is_default(item)) else list.children.first()
  entry?.text else ""
}

fn is_default(item: Element) -> Bool {
  item.attributes.get(Name { namespace: xml_namespace, local: "lang" }) is some(language)
    and language.equals_no_case_ascii("x-default")
}
