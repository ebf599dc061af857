// Reads XML into a tree, with its prefixes resolved. XMP has no document type, so that's refused.
import scan { Scanner }

pub const xml_namespace = "http://www.w3.org/XML/1998/namespace"

pub data Name { namespace: Text, local: Text }

// `text` is all that's directly inside the element.
pub data Element {
  name: Name,
  attributes: Map<Name, Text> = Map(),
  text: Text = "",
  children: List<Element> = [],
}

pub table Malformed | message: Str {
  cut_off           | "it ends too soon"
  bad_markup        | "it isn't well-formed XML"
  bad_reference     | "it has a stray & or an unknown character"
  unknown_prefix    | "it has a prefix with no namespace"
  too_deep          | "it's nested too deeply"
}

// Each prefix and its namespace, with the innermost last. The default namespace has no prefix.
type Scope = List<(Text, Text)>

const blank = ascii_set(" \t\r\n")
const name_ends = ascii_set(" \t\r\n/>=<&\"'")

pub fn parse(text: Str) -> Element {
  if text.bytes.any(byte => is_control(Int(byte))) { fail Malformed.bad_markup }

  var input = scan.new(text.trim_prefix("\u{feff}"))
  var scope: Scope = [("", ""), ("xml", xml_namespace)]
  skip_between(edit input)
  root = parse_element(edit input, edit scope) catch TooDeep(_) { fail Malformed.too_deep }
  skip_between(edit input)
  if not input.is_at_end() { fail Malformed.bad_markup }
  root
}

fn is_control(code: Int) -> Bool { code < 0x20 and code is not 0x09 | 0x0a | 0x0d }

fn parse_element(edit input: Scanner, edit scope: Scope) -> Element {
  max_depth 256

  skip(edit input, "<")
  tag = parse_name(edit input)
  written = parse_attributes(edit input)
  outer_size = scope.size
  for key, value in written {
    if declared_prefix(key) is some(prefix) { scope.push((prefix, value)) }
  }

  var element = Element { name: resolve(tag, scope) }
  for key, value in written {
    if declared_prefix(key) is not none { continue }

    // The default namespace doesn't apply to attributes.
    name = if key.has(':') { resolve(key, scope) } else { Name { namespace: "", local: key } }
    if element.attributes.has(name) { fail Malformed.bad_markup }
    element.attributes[name] = value
  }

  if not input.eat("/") {
    skip(edit input, ">")
    loop {
      element.text.add(unescape(input.eat_until('<')))
      if input.eat("</") { break }
      if input.eat("<![CDATA[") {
        element.text.add(read_through(edit input, "]]>"))
      } else if not skip_remark(edit input) {
        element.children.push(parse_element(edit input, edit scope))
      }
    }

    if parse_name(edit input) != tag { fail flaw_at(input) }
    input.skip_while(blank)
  }

  skip(edit input, ">")
  scope.truncate(outer_size)
  element
}

// Returns them under their names as written.
fn parse_attributes(edit input: Scanner) -> Map<Text, Text> {
  var attributes = Map<Text, Text>()
  loop {
    input.skip_while(blank)
    if input.peek_byte() is some('/' | '>') { return attributes }

    key = parse_name(edit input)
    input.skip_while(blank)
    skip(edit input, "=")
    input.skip_while(blank)
    quote = if input.peek_byte() == '"' { `"` } else { "'" }
    skip(edit input, quote)
    value = read_through(edit input, quote)
    if attributes.has(key) or value.has('<') { fail Malformed.bad_markup }
    attributes[key] = unescape(value)
  }
}

fn parse_name(edit input: Scanner) -> Text {
  name = input.eat_until_one_of(name_ends)
  if name.is_empty() or name.starts_with("!") { fail flaw_at(input) }
  name
}

fn declared_prefix(key: Str) -> Str? {
  if key == "xmlns" { "" } else { key.strip_prefix("xmlns:") }
}

fn resolve(written: Str, scope: Scope) -> Name {
  (prefix, local) = if written.cut(':') is (first, some(rest)) {
    (first, rest)
  } else {
    ("", written)
  }

  (_, namespace) = scope.last_where(bound => bound.0 == prefix) else fail Malformed.unknown_prefix
  Name { namespace, local }
}

fn unescape(escaped: Str) -> Text {
  var text = "", rest = escaped
  loop {
    (plain, after) = rest.cut('&')
    text.add(plain)
    (reference, some(later)) = (after else return text).cut(';') else fail Malformed.bad_reference
    text.push_char(referent(reference) else fail Malformed.bad_reference)
    rest = later
  }
}

fn referent(reference: Str) -> Char? {
  code = match reference {
    "amp" => return '&'
    "lt" => return '<'
    "gt" => return '>'
    "quot" => return '"'
    "apos" => return '\''
    _ if reference.strip_prefix("#x") is some(digits) => try digits.parse_digits(16)
    else => try (try reference.strip_prefix("#")).parse_digits(10)
  }

  scalar = try u32.of(code)
  if is_control(scalar) { none } else { Char.of(scalar) }
}

fn skip_between(edit input: Scanner) {
  input.skip_while(blank)
  while skip_remark(edit input) { input.skip_while(blank) }
}

// Skips a comment or a processing instruction, and returns whether there was one.
fn skip_remark(edit input: Scanner) -> Bool {
  end = if input.eat("<!--") { "-->" } else if input.eat("<?") { "?>" } else { return false }
  _ = read_through(edit input, end)
  true
}

fn read_through(edit input: Scanner, end: Str) -> Text {
  text = copy input.eat_until_text(end)
  if not input.eat(end) { fail Malformed.cut_off }
  text
}

fn skip(edit input: Scanner, expected: Str) {
  if not input.eat(expected) { fail flaw_at(input) }
}

fn flaw_at(input: Scanner) -> Malformed {
  if input.is_at_end() { :cut_off } else { :bad_markup }
}
