// Reads the photographer's folder, which may change at any moment.
import codec
import io
import parallel
import sha256
import tasks
import ./catalog { Catalog, Entry, Stamp, settling_time }
import ./exif
import ./jpeg { Block, Segment }
import ./look { File, Found, Look }
import ./picture { Picture, Shot }
import ./ratings { Ratings, Stars, name_of }
import ./rejects { Glance }
import ./roster { Roster }

const longest_read = 1s

data Texts { ratings: List<u8>? = none, roster: List<u8> = [] }

pub type Folder {
  path: Path,
  catalog: Catalog?,  // This is none without --xmp.
  settled: Texts = Texts {},
  latest: Texts = Texts {},  // These are as the last look or glance found them.
  inspected: Map<Text, (Stamp, File)> = Map(),
}

pub fn Folder.new(path: Path, reads_xmp: Bool = false) -> Folder {
  claim (result.catalog is none) == not reads_xmp

  Folder { path, catalog: if reads_xmp { Catalog(path) } else { none } }
}

// Reading new pictures can be slow, so the ratings are checked again afterward. That way the result
// has every withdrawal that was saved before it returned, and marks each picture that may have been
// rejected meanwhile. A picture with too few stars isn't read, unless one of `pictures` has its
// name. Without `can_wait`, a picture whose sidecar has just changed is only marked.
//
// Returns none if the folder changed too much meanwhile, or if there's still more to read.
pub fn Folder.look(
  edit self,
  min_stars: Stars = 0,
  pictures: [Picture] = [],
  can_wait: Bool = true,
) -> Look? {
  claim (@catalog is none) == ((old @catalog) is none)
  claim if succeeds and @catalog is none and result is some(seen) { seen.xmp.is_empty() }

  texts = @read_texts()
  if texts != @settled {
    _ = tasks.sleep(settling_time)
    if @read_texts() != texts { return none }
    @settled = texts
  }

  @latest = texts
  xmp = @read_xmp(pictures, can_wait)
  rated = parse_ratings(texts, xmp)
  wanted = names_to_read(rated, xmp, min_stars, pictures)
  named = @list_named(wanted)
  var files = try @inspect_named(named)

  // A file that was renamed after the listing would be seen under neither name.
  if files.any((_, file) => file is :unusable(_)) and @list_named(wanted) != named { return none }

  rejected = rejects_to_read(xmp, files, pictures)
  if not rejected.is_empty() {
    for name, file in try @inspect_named(@list_named(rejected)) { files[name] = file }
  }

  changing = try @find_changing(xmp, files)
  if @read_texts() != texts { return none }

  // allow(slow-guard): It costs far less than looking the files up did.
  var look = Look {
    ratings: rated,
    lacks_ratings_file: texts.ratings is none and @catalog is none,
    roster: Roster.empty(),
    files,
    xmp,
    changing,
  }

  if not texts.roster.is_empty() {
    { look.roster = parse_roster(texts.roster) } catch e { look.roster_problem = "roster.csv: {e}" }
  }

  look
}

pub fn Folder.reads_xmp(self) -> Bool { @catalog is not none }

// A quick look for rejects. It never waits, and reads only the pictures that have a -1. Returns
// none if it has to be tried again.
pub fn Folder.glance(edit self, pictures: [Picture]) -> Glance? {
  require @reads_xmp()

  xmp = @read_xmp(pictures, can_wait: false)
  var marked = rejects_to_read(xmp, Map(), pictures)
  for picture in pictures {
    name = name_of(picture.file)
    if xmp.get(name) is some(entry) and entry.has_any_minus_one() { marked.add(name) }
  }

  files = try @inspect_named(@list_named(marked))
  changing = try @find_changing(xmp, files)

  // ratings.txt may be half saved, so a line isn't taken to be mended the first time it's seen so.
  texts = @read_texts()
  var rated = parse_ratings(texts, xmp)
  for name, rating in parse_ratings(replace(edit @latest, texts), xmp).by_name {
    if rating is :unclear(_) { rated.by_name[name] = rating }
  }

  Glance(rated, files, xmp, changing)
}

fn parse_ratings(texts: Texts, xmp: Map<Text, Entry>) -> Ratings {
  var rated = ratings.parse(texts.ratings else [])
  for name, _ in xmp { rated.hold_if_mentioned(name) }
  rated
}

data NotUtf8 {}

NotUtf8 is Shown {
  fn text(self) -> Text { "it isn't UTF-8" }
}

fn parse_roster(contents: [u8]) -> Roster { roster.parse(contents.utf8() else fail NotUtf8 {}) }

fn Folder.read_texts(self) -> Texts {
  Texts {
    ratings: read_if_there("{@path}/ratings.txt"),
    roster: read_if_there("{@path}/roster.csv") else [],
  }
}

fn Folder.read_xmp(edit self, pictures: [Picture], can_wait: Bool) -> Map<Text, Entry> {
  edit catalog = @catalog else return Map()
  sent = pictures.filter(picture => picture.is_sent()).map(picture => name_of(picture.file))
  catalog.read(Set.of(sent), can_wait)
}

fn Folder.find_changing(self, xmp: Map<Text, Entry>, files: Map<Text, File>) -> Set<Text>? {
  catalog = @catalog else return Set<Text>()
  var changing =
    try catalog.find_changing(Set.of(files.keys().filter(name => files[name] is :whole(_))))

  // A copy's reject will be the picture's too, once it has settled.
  for name, file in files {
    if file is :whole(rejected) and xmp.get(name)?.has_unsettled_minus_one() == true {
      for other, twin in files {
        if twin is :whole(found) and found.shot.is_same_picture(rejected.shot) {
          changing.add(other)
        }
      }
    }
  }

  changing
}

fn read_if_there(path: Path) -> List<u8>? {
  io.read(path) catch io.Error { reason: :missing, .. } { none }
}

// A picture from an earlier build's record is read even without a line, to get its fingerprint.
fn names_to_read(
  rated: Ratings,
  xmp: Map<Text, Entry>,
  min_stars: Stars,
  pictures: [Picture],
) -> Set<Text> {
  var names = Set<Text>()
  for name, rating in rated.by_name {
    if not (rating is :pick(pick) and pick.stars < min_stars) { names.add(name) }
  }

  for name, entry in xmp {
    if entry.reading().has_stars(min_stars) and not rated.by_name.has(name) { names.add(name) }
  }

  for picture in pictures {
    name = name_of(picture.file)
    if rated.by_name.has(name) or xmp.has(name) or picture.shot.fingerprint is none {
      names.add(name)
    }
  }

  names
}

// There are hundreds of rejects, and one can be a copy only of a picture from the same time.
fn rejects_to_read(
  xmp: Map<Text, Entry>,
  files: Map<Text, File>,
  pictures: [Picture],
) -> Set<Text> {
  var times = Set<Moment?>()
  for picture in pictures {
    if picture.wish is not :withdraw { times.add(picture.shot.taken) }
  }

  for _, file in files {
    if file is :whole(found) { times.add(found.shot.taken) }
  }

  var names = Set<Text>()
  for name, entry in xmp {
    if entry.has_any_minus_one() and times.has(entry.taken) { names.add(name) }
  }

  names
}

fn Folder.list_named(self, names: Set<Text>) -> List<Text> {
  io.list_names(@path).filter(file => names.has(name_of(file)))
}

// Returns none if it has broken off a long read, so that rejects can be seen to. What it has read
// is kept, so the next call gets further.
fn Folder.inspect_named(edit self, named: [Text]) -> Map<Text, File>? {
  began = Clock.monotonic()
  var files = Map<Text, File>()
  for file in named {
    name = name_of(file)
    earlier = @inspected.get(file)?.0
    files[name] = if files.has(name) {
      :clash
    } else {
      @inspect_with_retry(file) catch e { :unusable("the file can't be read: {e.reason}") }
    }

    was_read = @inspected.get(file)?.0 != earlier
    if was_read and Clock.monotonic() - began > longest_read { return none }
  }

  files
}

// One hiccup of a card reader shouldn't cost a picture its place in the queue.
fn Folder.inspect_with_retry(edit self, file: Str) -> File {
  @inspect(file) catch io.Error(_) { @inspect(file) }
}

// A file is read again only when it has changed.
fn Folder.inspect(edit self, file: Str) -> File {
  path: Path = "{@path}/{file}"
  stamp = catalog.stamp_of(path)
  if @inspected.get(file) is some((seen, known)) and seen == stamp { return known }

  found = File.whole(Found { file, shot: shot_of(io.read(path)) }) catch jpeg.Flaw(flaw) {
    File.unusable("the file {flaw.message}")
  }

  @inspected[file] = (stamp, found)
  found
}

// Returns none if the file no longer has this picture in it. The next look then says why.
pub fn Folder.read_picture(edit self, picture: Picture) -> List<u8>? {
  contents: List<u8>? = io.read("{@path}/{picture.file}") catch io.Error(_) { none }
  if contents is some(bytes) and digest(bytes) == picture.shot.id { return contents }

  _ = @inspected.swap_remove(picture.file)
  none
}

fn shot_of(contents: [u8]) -> Shot {
  (segments, trailer) = jpeg.segments_and_trailer(contents)
  taken = exif.time_taken(segments)
  (id, fingerprint) =
    parallel.both_complete(() => digest(contents), () => fingerprint_of(taken, segments, trailer))
  Shot { id, taken, fingerprint }
}

// Records keep this hash, so changing how it's made would make every retagged picture look new.
fn fingerprint_of(taken: Moment?, segments: [Segment], trailer: [u8]) -> Text {
  var hash = sha256.Sha256.new()
  if taken is some(moment) { hash.add("{moment.ms()}") }
  for segment in segments {
    if Block.all.any(block => segment.contents_as(block) is not none) { continue }

    hash.add([0xff, segment.marker])
    hash.add(u16(segment.body.size).be_bytes())
    hash.add(segment.body)
    hash.add(segment.coded)
  }

  hash.add([0xff, jpeg.end_of_image])
  hash.add(trailer)
  codec.hex(hash.digest())
}

pub fn digest(contents: [u8]) -> Text { codec.hex(sha256.sha256(contents)) }
