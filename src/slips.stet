// A line with a slip in it may be meant for more pictures than the one that it begins with. This
// finds which, so that they can be held back.
import unicode
import ./ratings { NamedLine, Rating, has_withdraw_anywhere, is_jpeg_name, name_of }

pub type Slip =
  | run_on                   // a.jpg 5 Goalb.jpg 4
  | stray_withdraw           // withdraw a.jpg
  | list_before_withdraw     // a.jpg, b.jpg withdraw
  | list_after_withdraw      // a.jpg withdraw b.jpg
  | own_name_after_withdraw  // a.jpg withdraw copy of a.jpg

pub fn find(line: NamedLine, rating: Rating) -> Slip? {
  match rating {
    _ if line.runs_on => :run_on
    :unclear(_) if has_withdraw_anywhere(line.text) => :stray_withdraw
    :withdraw if is_list_of_names(line.name) => :list_before_withdraw
    :withdraw if names_another_jpeg(line.rest, line.name) => :list_after_withdraw
    :withdraw if name_of(line.rest).contains(line.name) => :own_name_after_withdraw
    else => none
  }
}

const list_marks = ascii_set(",;&+/")

fn is_list_of_names(name: Str) -> Bool {
  name.split_in(list_marks).filter(part => is_jpeg_name(part)).size > 1
}

// A remark may repeat the picture's own name, so this looks at the text around that. Another name
// shows there by its .jpg, or by running into the own name, as "ba.jpg" does into "a.jpg".
fn names_another_jpeg(remark: Str, own_name: Str) -> Bool {
  lower = name_of(remark)
  around = lower.split_text(own_name).list()
  has_extension = around.any(part => part.contains(".jpg") or part.contains(".jpeg"))
  runs_into_own_name = around[..around.size - 1].any(
    part => part.char_list().last() is some(char) and (is_word_char(char) or char == '-')
  )
  has_extension or runs_into_own_name
}

// ## Which pictures a slip holds back

// The text that's searched for pictures' names, in small letters.
pub data Suspect { text: Text, line_number: Int, search: Search }

// A stem is a name without its .jpg or .jpeg.
pub type Search = names | names_and_stems | names_longer_than(Size)

// `is_name_known` says whether an earlier line has the name that this one begins with.
pub fn Slip.suspect(self, line: NamedLine, is_name_known: Bool) -> Suspect {
  text = match self {
    // An unknown name may have a known one in it, as "withdraw a.jpg" does.
    :run_on | :stray_withdraw => if is_name_known { line.rest } else { line.text }
    :list_before_withdraw => line.text
    :list_after_withdraw | :own_name_after_withdraw => line.rest
  }

  search: Search = match self {
    :run_on if not has_withdraw_anywhere(line.text) => :names
    :run_on | :stray_withdraw | :list_before_withdraw | :list_after_withdraw => :names_and_stems
    // It's only a remark, as in "see a.jpg", unless a picture's name ends like that.
    :own_name_after_withdraw => :names_longer_than(line.name.size)
  }

  Suspect { text: name_of(text), line_number: line.number, search }
}

// A line that names no picture may still be a withdrawal, as "b withdraw" is.
pub fn suspect_in_nameless(text: Str, line_number: Int) -> Suspect? {
  if not has_withdraw_anywhere(text) { return none }

  Suspect { text: name_of(text), line_number, search: :names_and_stems }
}

pub fn Suspect.mentions(self, name: Str) -> Bool {
  match @search {
    :names => @text.contains(name)
    :names_and_stems => @text.contains(name) or has_word(@text, name.cut_last('.').0)
    :names_longer_than(size) => @text.contains(name) and name.size > size
  }
}

fn has_word(text: Str, word: Str) -> Bool {
  if word.is_empty() or not text.contains(word) { return false }

  var is_in_word = false
  for (at, char) in unicode.char_indices(text) {
    if not is_in_word and text[at..].strip_prefix(word) is some(rest) {
      (next, _) = rest.decode_char(0) else return true
      if not is_word_char(next) { return true }
    }

    is_in_word = is_word_char(char)
  }

  false
}

fn is_word_char(char: Char) -> Bool {
  unicode.is_letter(char) or unicode.is_digit(char) or char == '_'
}
