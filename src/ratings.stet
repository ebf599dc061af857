// The photographer's ratings, a line at a time:
//
//     IMG_0412.jpg 5 #h9 scores past #a1
//     IMG_0398.jpg withdraw
//     IMG_0412.jpg rush
//
// A mistake in one line affects only the pictures that it names.
import unicode

pub type Stars = Int where 0 <= it <= 5

pub data Pick { stars: Stars, caption: Text }

// Only XMP makes a rating `held`.
pub type Rating = pick(Pick) | withdraw | unclear(line_number: Int) | held(reason: Text)

// A line that holds back the pictures that it mentions. `text` is in small letters.
pub data Hold { text: Text, line_number: Int, reach: Reach }

// A stem is a name without its .jpg or .jpeg.
pub type Reach = names | names_and_stems | names_longer_than(Size)

fn Hold.mentions(self, name: Str) -> Bool {
  match @reach {
    :names => @text.contains(name)
    :names_and_stems => @text.contains(name) or has_word(@text, name.cut_last('.').0)
    :names_longer_than(size) => @text.contains(name) and name.size > size
  }
}

pub data Ratings {
  by_name: Map<Text, Rating> = Map(),  // The keys come from `name_of`.
  nameless_lines: List<Int> = [],
  run_on_lines: List<Int> = [],
  crowded_lines: List<Int> = [],  // These are `withdraw` lines that go on to name another JPEG.
  lines_after_withdrawal: Map<Text, Int> = Map(),  // This has the last one for each name.
  holds: List<Hold> = [],
  rush_lines: Map<Text, Int> = Map(),  // This has the first one for each name.
}

// Cameras write .JPG and people type .jpg, so a picture's name ignores case.
pub fn name_of(file: Str) -> Text {
  claim result.size == file.size and every at, byte in file.bytes {
    result[at] == if byte is 'A'..='Z' { byte - 'A' + 'a' } else { byte }
  }

  file.lower_ascii()
}

pub fn parse(contents: [u8]) -> Ratings {
  var ratings = Ratings {}, captions = Map<Text, Text>()
  without_mark = contents.strip_prefix("\u{feff}") else contents
  for index, line in without_mark.split('\n').list() {
    if line.trim().is_empty() { continue }

    line_number = index + 1
    text = line.utf8_lossy()
    reach: Reach = if has_withdraw_anywhere(text) { :names_and_stems } else { :names }
    (file, rest) = cut_file_name(text.trim()) else {
      ratings.nameless_lines.push(line_number)
      if has_withdraw_anywhere(text) { ratings.hold_named(text, line_number, reach) }
      continue
    }

    name = name_of(file)
    if is_rush_keyword(rest) {
      if not ratings.rush_lines.has(name) { ratings.rush_lines[name] = line_number }
      continue
    }

    runs_on = has_another_line(rest)
    if runs_on { ratings.run_on_lines.push(line_number) }

    is_garbled = runs_on or line.utf8() is none
    rating = parse_rating(rest, is_garbled) else :unclear(line_number)
    if runs_on or (rating is :unclear(_) and has_withdraw_anywhere(text)) {
      // An unknown name may have a known one in it, as in "withdraw a.jpg".
      ratings.hold_named(
        if ratings.by_name.has(name) { rest } else { text[..] },
        line_number,
        reach,
      )
    } else if rating is :withdraw and is_list_of_names(name) {
      ratings.hold_named(text, line_number, reach)
    } else if rating is :withdraw and names_another_jpeg(rest, name) {
      ratings.crowded_lines.push(line_number)
      ratings.hold_named(rest, line_number, reach)
    } else if rating is :withdraw and name_of(rest).contains(name) {
      // Its own name may be the end of another, as in "copy of a.jpg".
      ratings.hold_named(rest, line_number, :names_longer_than(name.size))
    }

    if rating is not :withdraw and ratings.by_name.get(name) is some(:withdraw) {
      ratings.lines_after_withdrawal[name] = line_number
    }

    if rating is :pick(pick) and not pick.caption.is_empty() { captions[name] = pick.caption }
    ratings.by_name[name] = combine(ratings.by_name.get(name), rating, captions.get(name) else "")
  }

  ratings
}

// Holds back each picture that's been picked so far and that the text mentions.
fn Ratings.hold_named(edit self, text: Str, line_number: Int, reach: Reach) {
  hold = Hold { text: name_of(text), line_number, reach }
  for name, edit rating in @by_name {
    if rating is :pick(_) and hold.mentions(name) { rating = :unclear(line_number) }
  }

  @holds.push(hold)
}

// XMP counts as coming before every line, so a mistyped withdrawal holds back its picks too.
pub fn Ratings.hold_if_mentioned(edit self, name: Str) {
  if @by_name.has(name) { return }

  hold = @holds.last_where(line => line.mentions(name)) else return
  @by_name[name] = :unclear(hold.line_number)
}

fn has_word(text: Str, word: Str) -> Bool {
  if word.is_empty() or not text.contains(word) { return false }

  var is_in_word = false
  for (at, char) in unicode.char_indices(text) {
    if not is_in_word and text[at..].strip_prefix(word) is some(rest) {
      (next, _) = rest.decode_char(0) else return true
      if not is_word_char(next) { return true }
    }

    is_in_word = is_word_char(char)
  }

  false
}

fn is_word_char(char: Char) -> Bool {
  unicode.is_letter(char) or unicode.is_digit(char) or char == '_'
}

const list_marks = ascii_set(",;&+/")

fn is_list_of_names(name: Str) -> Bool {
  name.split_in(list_marks).filter(part => is_jpeg_name(part)).size > 1
}

fn names_another_jpeg(text: Str, own_name: Str) -> Bool {
  lower = name_of(text)
  gaps = lower.split_text(own_name).list()
  gaps.any(gap => gap.contains(".jpg") or gap.contains(".jpeg"))
    or gaps[..gaps.size - 1].any(
      gap => gap.char_list().last() is some(char) and (is_word_char(char) or char == '-')
    )
}

// A line that's added to a file with no final line break becomes the end of the one before.
fn has_another_line(rest: Str) -> Bool {
  words = rest.words().list()
  for at in 1..words.size {
    next = words[at]
    is_rush = at == words.size - 1 and is_rush_keyword(next)
    if is_jpeg_name(words[at - 1])
        and (parse_stars(next) is not none or has_withdraw_anywhere(next) or is_rush) {
      return true
    }
  }

  false
}

pub fn is_jpeg_name(word: Str) -> Bool {
  lower = word.lower_ascii()
  lower.ends_with(".jpg") or lower.ends_with(".jpeg")
}

// A file's name may have spaces in it, so it runs to the first word that ends as a JPEG's does.
fn cut_file_name(line: Str) -> (Str, Str)? {
  var rest = line
  while not rest.is_empty() {
    (word, after) = cut_word(rest)
    rest = after
    if is_jpeg_name(word) { return (line[..line.size - rest.size].trim_end(), rest) }
  }

  none
}

const blank = ascii_set(" \t")

fn cut_word(text: Str) -> (Str, Str) {
  end = text.find_in(blank) else text.size
  (text[..end], text[end..].trim_start())
}

fn is_rush_keyword(text: Str) -> Bool { text.equals_no_case_ascii("rush") }

// After a file's name, this is what withdraws it.
fn is_withdraw_keyword(word: Str) -> Bool { word.lower_ascii() is "withdraw" | "withdrawn" }

// Someone who writes "5 withdraw" doesn't want the picture published with that caption.
pub fn is_misplaced_withdrawal(caption: Str) -> Bool {
  if is_withdraw_keyword(caption) { return true }

  // A longer word, as in "Withdrawn after a foul", begins an ordinary caption.
  lower = caption.lower_ascii()
  rest = lower.strip_prefix("withdraw") else return false
  (next, _) = rest.decode_char(0) else return true
  not unicode.is_letter(next) and not unicode.is_digit(next)
}

// A line that can't be understood may be a mistyped withdrawal if it has these letters.
fn has_withdraw_anywhere(text: Str) -> Bool { text.lower_ascii().contains("withdraw") }

fn parse_stars(word: Str) -> Stars? { Stars.of(try word.parse_digits(10)) }

fn parse_rating(text: Str, is_garbled: Bool) -> Rating? {
  (word, caption) = cut_word(text)
  if is_withdraw_keyword(word) { return :withdraw }

  if is_garbled or is_misplaced_withdrawal(caption) { return none }

  :pick(Pick { stars: try parse_stars(word), caption })
}

// A later line replaces an earlier one. `caption` is the picture's latest, which may be from before
// a line that couldn't be understood.
fn combine(earlier: Rating?, later: Rating, caption: Str) -> Rating {
  // No other line undoes a withdrawal, and none is taken for one.
  claim (result is :withdraw) == (earlier is some(:withdraw) or later is :withdraw)

  match (earlier, later) {
    (some(:withdraw), _) => :withdraw
    (_, :pick(pick)) => :pick(Pick { stars: pick.stars, caption })
    else => later
  }
}
