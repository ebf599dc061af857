// What a picture's XMP says. It has up to three places, which in order of rank are a.jpg.xmp, a.xmp
// and the file itself. This says where a -1 stands among them, and rejects.stet says what it does.
import ./ratings { Stars }
import ./xmp { Mark, Tags }

// Each `file` is the first place that has a -1.
pub type Reject =
  | absent
  | counts(file: Text)  // The first place that has a rating gives -1.
  | hidden(file: Text)  // It's behind an earlier place's stars, or in XMP that can't be understood.
  // One may count once a flaw is mended: a place can't be read, or a -1 comes after the flaw.
  | possible(file: Text?)

pub fn Reject.file(self) -> Text? {
  match self {
    :absent => none
    :counts(file) | :hidden(file) => file
    :possible(file) => file
  }
}

// The same kind of reject, if there's any, but with the first -1 in `file`.
pub fn Reject.first_in(self, file: Text?) -> Reject {
  first = file else return self
  match self {
    :counts(_) => :counts(first)
    :absent | :hidden(_) => :hidden(first)
    :possible(_) => :possible(first)
  }
}

pub data Starred { stars: Stars, file: Text }

// What one or more places say. No stars or caption come from a place with a flaw, or from a later
// one.
pub data Reading {
  starred: Starred? = none,
  caption: Text? = none,
  flaw: Text? = none,
  reject: Reject = :absent,
}

pub fn Reading.of(tags: Tags, file: Str) -> Reading {
  mark = tags.stars else return Reading { caption: tags.caption }
  stars = Stars.of(mark) else return Reading { caption: tags.caption, reject: :counts(file) }
  Reading { starred: Starred { stars, file }, caption: tags.caption }
}

// The rating as XMP writes it, which is also how the record keeps it.
pub fn Reading.mark(self) -> Mark? {
  if @is_reject() { -1 } else { @starred?.stars }
}

pub fn Reading.tags(self) -> Tags { Tags { stars: @mark(), caption: @caption } }

pub fn Reading.over(self, later: Reading) -> Reading {
  is_rated = @starred is not none or @is_reject()
  kind: Reject = match later.reject {
    _ if is_rated => @reject
    _ if @flaw is none => later.reject
    :counts(_) | :possible(_) => :possible(none)
    :absent | :hidden(_) => @reject
  }

  reject = kind.first_in(@reject.file() else later.reject.file())
  if @flaw is not none { return Reading { ..self, reject } }

  Reading {
    starred: if is_rated { @starred } else { later.starred },
    caption: @caption else later.caption,
    flaw: later.flaw,
    reject,
  }
}

pub fn Reading.has_stars(self, at_least: Stars) -> Bool {
  @starred is some(given) and given.stars >= at_least
}

pub fn Reading.is_reject(self) -> Bool { @reject is :counts(_) }

// Whether any place has a -1, even one that doesn't count.
pub fn Reading.has_minus_one(self) -> Bool { @reject.file() is not none }

// Why a -1 doesn't count as a reject, if there's one that doesn't.
pub fn Reading.conflict(self) -> Text? {
  if @is_reject() { return none }

  rejecter = try @reject.file()
  Starred { stars, file } = @starred else return @flaw
  "{file} has {stars.with_noun("star", "stars")} but {rejecter} has a reject, so make them agree"
}

// A whole line has stars and a caption, so it needs no XMP, unless that may hide a reject.
pub fn Reading.blocking_flaw(self, has_whole_line: Bool) -> Text? {
  if has_whole_line and @reject is not :possible(_) { none } else { @flaw }
}
