// The photographer's ratings, a line at a time:
//
//     IMG_0412.jpg 5 #h9 scores past #a1
//     IMG_0398.jpg withdraw
//     IMG_0412.jpg rush
//
// A mistake in one line affects only the pictures that it names.
import unicode
import ./slips { Slip, Suspect }

pub type Stars = Int where 0 <= it <= 5

pub data Pick { stars: Stars, caption: Text }

// No line gives `xmp_problem`. It comes from picks.stet, when XMP keeps a picture from going.
pub type Rating = pick(Pick) | withdraw | unclear(line_number: Int) | xmp_problem(reason: Text)

pub data Ratings {
  by_name: Map<Text, Rating> = Map(),  // The keys come from `name_of`.
  nameless_lines: List<Int> = [],
  run_on_lines: List<Int> = [],
  crowded_lines: List<Int> = [],  // These are `withdraw` lines that go on to name another JPEG.
  lines_after_withdrawal: Map<Text, Int> = Map(),  // This has the last one for each name.
  suspects: List<Suspect> = [],
  rush_lines: Map<Text, Int> = Map(),  // This has the first one for each name.
}

// Cameras write .JPG and people type .jpg, so a picture's name ignores case.
pub fn name_of(file: Str) -> Text {
  claim result.size == file.size and every at, byte in file.bytes {
    result[at] == if byte is 'A'..='Z' { byte - 'A' + 'a' } else { byte }
  }

  file.lower_ascii()
}

// A line that names a picture. `rest` is what follows the name.
pub data NamedLine { number: Int, text: Str, name: Str, rest: Str, runs_on: Bool }

pub fn parse(contents: [u8]) -> Ratings {
  var ratings = Ratings {}, captions = Map<Text, Text>()
  without_mark = contents.strip_prefix("\u{feff}") else contents
  for index, written in without_mark.split('\n').list() {
    if written.trim().is_empty() { continue }

    number = index + 1
    text = written.utf8_lossy()
    (file, rest) = cut_file_name(text.trim()) else {
      ratings.nameless_lines.push(number)
      if slips.suspect_in_nameless(text, number) is some(suspect) { ratings.hold_back(suspect) }
      continue
    }

    name = name_of(file)
    if is_rush_keyword(rest) {
      if not ratings.rush_lines.has(name) { ratings.rush_lines[name] = number }
      continue
    }

    line = NamedLine { number, text, name, rest, runs_on: has_another_line(rest) }
    is_garbled = line.runs_on or written.utf8() is none
    rating = parse_rating(rest, is_garbled) else :unclear(number)
    if slips.find(line, rating) is some(slip) { ratings.note_slip(slip, line) }

    if rating is not :withdraw and ratings.by_name.get(name) is some(:withdraw) {
      ratings.lines_after_withdrawal[name] = number
    }

    if rating is :pick(pick) and not pick.caption.is_empty() { captions[name] = pick.caption }
    ratings.by_name[name] = combine(ratings.by_name.get(name), rating, captions.get(name) else "")
  }

  ratings
}

fn Ratings.note_slip(edit self, slip: Slip, line: NamedLine) {
  if slip is :run_on { @run_on_lines.push(line.number) }
  if slip is :list_after_withdraw { @crowded_lines.push(line.number) }
  @hold_back(slip.suspect(line, is_name_known: @by_name.has(line.name)))
}

// Holds back each picture that's been picked so far and that the suspect mentions.
fn Ratings.hold_back(edit self, take suspect: Suspect) {
  for name, edit rating in @by_name {
    if rating is :pick(_) and suspect.mentions(name) { rating = :unclear(suspect.line_number) }
  }

  @suspects.push(suspect)
}

// XMP counts as coming before every line, so a mistyped withdrawal holds back its picks too.
pub fn Ratings.hold_if_mentioned(edit self, name: Str) {
  if @by_name.has(name) { return }

  suspect = @suspects.last_where(line => line.mentions(name)) else return
  @by_name[name] = :unclear(suspect.line_number)
}

// A line that's added to a file with no final line break becomes the end of the one before.
fn has_another_line(rest: Str) -> Bool {
  words = rest.words().list()
  for at in 1..words.size {
    next = words[at]
    is_rush = at == words.size - 1 and is_rush_keyword(next)
    if is_jpeg_name(words[at - 1])
        and (parse_stars(next) is not none or has_withdraw_anywhere(next) or is_rush) {
      return true
    }
  }

  false
}

pub fn is_jpeg_name(word: Str) -> Bool {
  lower = word.lower_ascii()
  lower.ends_with(".jpg") or lower.ends_with(".jpeg")
}

// A file's name may have spaces in it, so it runs to the first word that ends as a JPEG's does.
fn cut_file_name(line: Str) -> (Str, Str)? {
  var rest = line
  while not rest.is_empty() {
    (word, after) = cut_word(rest)
    rest = after
    if is_jpeg_name(word) { return (line[..line.size - rest.size].trim_end(), rest) }
  }

  none
}

const blank = ascii_set(" \t")

fn cut_word(text: Str) -> (Str, Str) {
  end = text.find_in(blank) else text.size
  (text[..end], text[end..].trim_start())
}

fn is_rush_keyword(text: Str) -> Bool { text.equals_no_case_ascii("rush") }

// After a file's name, this is what withdraws it.
fn is_withdraw_keyword(word: Str) -> Bool { word.lower_ascii() is "withdraw" | "withdrawn" }

// Someone who writes "5 withdraw" doesn't want the picture published with that caption.
pub fn is_misplaced_withdrawal(caption: Str) -> Bool {
  if is_withdraw_keyword(caption) { return true }

  // A longer word, as in "Withdrawn after a foul", begins an ordinary caption.
  lower = caption.lower_ascii()
  rest = lower.strip_prefix("withdraw") else return false
  (next, _) = rest.decode_char(0) else return true
  not unicode.is_letter(next) and not unicode.is_digit(next)
}

// A line that can't be understood may be a mistyped withdrawal if it has these letters.
pub fn has_withdraw_anywhere(text: Str) -> Bool { text.lower_ascii().contains("withdraw") }

fn parse_stars(word: Str) -> Stars? { Stars.of(try word.parse_digits(10)) }

fn parse_rating(text: Str, is_garbled: Bool) -> Rating? {
  (word, caption) = cut_word(text)
  if is_withdraw_keyword(word) { return :withdraw }

  if is_garbled or is_misplaced_withdrawal(caption) { return none }

  :pick(Pick { stars: try parse_stars(word), caption })
}

// A later line replaces an earlier one. `caption` is the picture's latest, which may be from before
// a line that couldn't be understood.
fn combine(earlier: Rating?, later: Rating, caption: Str) -> Rating {
  // No other line undoes a withdrawal, and none is taken for one.
  claim (result is :withdraw) == (earlier is some(:withdraw) or later is :withdraw)

  match (earlier, later) {
    (some(:withdraw), _) => :withdraw
    (_, :pick(pick)) => :pick(Pick { stars: pick.stars, caption })
    else => later
  }
}
