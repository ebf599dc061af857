// The teams' players, and the expansion of shirt numbers in a caption.
import csv
import unicode

// `side` is the letters that a caption puts before the number, such as the h in #h9. A number is
// text, because 0 and 00 are different shirts.
data Row { side: Text, number: Text, name: Text, team: Text }
Row is csv.Csv

// `plain_number` is 9 whether the row has 9, 09, #9 or 9 (c).
data Player { side: Text, number: Text, plain_number: Text, name: Text, team: Text }

pub type Roster { players: List<Player> = [] }

pub type BadShirt = unknown(Text) | ambiguous(Text) | nameless(Text)

pub BadShirt is Shown {
  fn text(self) -> Text {
    match self {
      :unknown(shirt) => "the roster has no #{shirt}"
      :ambiguous(shirt) => "the roster has more than one #{shirt}"
      :nameless(shirt) => "the roster has no name for #{shirt}"
    }
  }
}

pub fn Roster.empty() -> Roster { Roster {} }

pub fn parse(text: Str) -> Roster {
  players = csv.decode<Row>(trim_outside_quotes(text), ',').map(row => Player {
    side: trim(row.side),
    number: trim(row.number),
    plain_number: plain_number(row.number),
    name: trim(row.name),
    team: trim(row.team),
  })

  Roster { players }
}

// Pasting a team sheet can leave any kind of space, even one that has no width.
fn trim(cell: Str) -> Str {
  unicode.trim_where(
    cell,
    char => char.is_space() or char is '\u{180e}' | '\u{200b}' | '\u{2060}' | '\u{feff}',
  )
}

// The CSV reader would refuse a space beside a column's name or a quoted cell.
fn trim_outside_quotes(text: Str) -> Text {
  var parts = text.split('"').map(part => copy part)
  for at in 0..parts.size by 2 {
    lines = parts[at].split('\n').map(line => line.split(',').map(cell => trim(cell)).join(","))
    parts[at] = lines.join("\n")
  }

  parts.join("\"")
}

fn plain_number(number: Str) -> Text {
  digits = number.char_list().filter_map(char => "{try unicode.digit_value(char)}").join("")
  digits[leading_zeros(digits)..]
}

// 0 and 00 have none.
fn leading_zeros(number: [u8]) -> Size { number.find_where(byte => byte != '0') else 0 }

fn Player.has_name(self) -> Bool { not unicode.trim(@name).is_empty() }

// A row with no number, like the empty ones that a spreadsheet leaves, is nobody's shirt.
pub fn Roster.nameless_shirts(self) -> List<Text> {
  @players
    .filter(player => not player.has_name() and not player.number.is_empty())
    .map(player => "{player.side}{player.number}")
}

fn Player.wears(self, shirt: Str) -> Bool {
  claim result == is_worn_by(shirt, self)

  shirt == @number or shirt.equals_no_case_ascii("{@side}{@number}")
}

// Whether two rows have this number, however they write it. A shirt with letters is no row's
// number.
fn Roster.is_shared(self, shirt: [u8]) -> Bool {
  @players.count(player => player.plain_number.bytes == shirt[leading_zeros(shirt)..]) > 1
}

fn Roster.wearer(self, shirt: Str) -> Player {
  // A shirt is given a name only if exactly one player wears it, and no other has its number.
  claim succeeds
    == (@players.filter(player => is_worn_by(shirt, player)) is [only]
      and only.has_name()
      and not @is_shared(shirt))
  claim if succeeds { is_worn_by(shirt, result) and @players.has(result) }

  // No caption has a blank where a name should be.
  claim if succeeds { not unicode.trim(result.name).is_empty() }

  wearers = @players.filter(player => player.wears(shirt))
  if wearers.size > 1 or @is_shared(shirt) { fail BadShirt.ambiguous(shirt) }
  wearer = wearers.first() else fail BadShirt.unknown(shirt)
  if not wearer.has_name() { fail BadShirt.nameless(shirt) }
  wearer
}

const word_bytes = ascii_set_where(byte => byte.is_letter() or byte.is_digit())

// Replaces each shirt, such as #h9 or #9, with its player. A word after # that has no digit is left
// alone, and ## stands for #.
pub fn Roster.expand(self, caption: Str) -> Text {
  // Every name comes from the one row that matches its shirt, and a caption is refused otherwise.
  claim succeeds == (@expansion(caption) is not none)
  claim if succeeds { @expansion(caption) is some(text) and result.bytes == text }

  var expanded = "", rest = caption
  loop {
    invariant (@expansion(caption) is none) == (@expansion(rest) is none)
    invariant if @expansion(caption) is some(whole) and @expansion(rest) is some(left) {
      whole == expanded.bytes + left
    }

    (before, after) = rest.cut('#')
    expanded.add(before)
    rest = after else return expanded

    word = rest[..rest.skip(0, word_bytes)]
    if word.bytes.any(byte => byte.is_digit()) {
      player = @wearer(word)
      expanded.add("{player.name} ({player.team} #{player.number})")
      rest = rest[word.size..]
    } else {
      expanded.add("#")
      rest = rest.trim_prefix("#")
    }
  }
}

// ## The claims' terms

spec fn is_worn_by(shirt: [u8], player: Player) -> Bool {
  in_full = player.side.bytes + player.number.bytes
  shirt == player.number.bytes
    or (shirt.size == in_full.size
      and every at in 0..shirt.size { shirt[at].lower_ascii() == in_full[at].lower_ascii() })
}

// What a caption says once its shirts are named, or none if one isn't worn by exactly one player,
// that player has no name, or it's a number that two rows have.
pub spec fn Roster.expansion(self, caption: [u8]) -> [u8]? {
  decreases caption.size

  mark = caption.find('#') else return caption
  (before, after) = (caption[..mark], caption[mark + 1..])
  word =
    after[..after.find_where(byte => not byte.is_letter() and not byte.is_digit()) else after.size]
  if not word.any(byte => byte.is_digit()) {
    return before + "#" + try @expansion(if after.first() == '#' { after[1..] } else { after })
  }

  [player] = @players.filter(player => is_worn_by(word, player)) else return none
  if not player.has_name() or @is_shared(word) { return none }

  named = player.name.bytes + " (" + player.team.bytes + " #" + player.number.bytes + ")"
  before + named + try @expansion(after[word.size..])
}
