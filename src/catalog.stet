// The XMP of every JPEG in the folder. A match has thousands of large pictures, so this reads only
// the start of each, and only when it has changed.
import file_details
import io
import system { FileTime }
import tasks
import ./exif
import ./jpeg { Segment }
import ./ratings { is_jpeg_name, name_of }
import ./reading { Reading, Reject }
import ./xmp { Garbled }

pub data Entry {
  file: Text,
  taken: Moment?,
  sidecars: Reading,
  embedded: Reading,
  unsettled: Reject,  // This is from sidecars that have just changed, and may be half saved.
}

pub fn Entry.reading(self) -> Reading { @sidecars.over(@embedded) }

pub fn Entry.has_settled_minus_one(self) -> Bool {
  @sidecars.has_minus_one() or @embedded.has_minus_one()
}

pub fn Entry.has_unsettled_minus_one(self) -> Bool { @unsettled.file() is not none }

pub fn Entry.has_any_minus_one(self) -> Bool {
  @has_settled_minus_one() or @has_unsettled_minus_one()
}

// A browser may rewrite a file and keep its size and its time, but not `changed`.
pub data Stamp { size: Int, inode: Int, modified: FileTime, changed: FileTime }

pub fn stamp_of(path: Path) -> Stamp {
  seen = file_details.metadata(path, follow: true) else fail io.error(path, :missing)
  if seen.kind is not :file { fail io.error(path, :not_file) }
  Stamp { size: seen.size, inode: seen.inode, modified: seen.modified, changed: seen.changed }
}

// `stamp` is none if the file can't be looked up.
data Listed { file: Text, stamp: Stamp? }

// The files that belong to one name. `sidecars` is in order of rank.
data Group { pictures: List<Listed> = [], sidecars: List<Listed> = [] }

// What one file says.
data Head { reading: Reading = Reading {}, taken: Moment? = none }

// A text file counts only once it has stayed the same for this long, so that one that's half saved
// isn't taken for a change of mind.
pub const settling_time = 500ms

// A picture's sidecars, and when they were first seen like this.
data Sidecars { files: List<Listed>, reading: Reading, since: MonotonicTime }

// `listing` and `groups` are as the latest `read` found them.
pub type Catalog {
  path: Path,
  known: Map<Text, (Stamp, Head)> = Map(),
  settled: Map<Text, Sidecars> = Map(),  // These are the last to have stood for the settling time.
  unsettled: Map<Text, Sidecars> = Map(),
  listing: List<Text> = [],
  groups: Map<Text, Group> = Map(),
}

pub fn Catalog.new(path: Path) -> Catalog { Catalog { path } }

// Returns the pictures that have anything to say, by name. Each name in `sent` has an entry, even
// if its file has gone. With `can_wait`, this waits once for any sidecars that have changed.
// Otherwise they count at a later read.
pub fn Catalog.read(edit self, sent: Set<Text> = Set(), can_wait: Bool = true) -> Map<Text, Entry> {
  var groups = @list_and_settle(sent)
  if can_wait and not @unsettled.is_empty() {
    _ = tasks.sleep(settling_time)
    groups = @list_and_settle(sent)
  }

  var entries = Map<Text, Entry>()
  for name, group in groups {
    // A sidecar that couldn't be read is tried again.
    if @is_settled(name, group) and @settled.get(name)?.reading.reject is some(:possible(_)) {
      reading = @read_sidecars(group.sidecars)
      @settled[name].reading = reading
    }

    head = @read_head(group.pictures)
    entry = Entry {
      file: group.pictures.first()?.file else name,
      taken: head.taken,
      sidecars: @settled.get(name)?.reading else Reading {},
      embedded: head.reading,
      unsettled: @unsettled.get(name)?.reading.reject else :absent,
    }

    has_xmp = entry.sidecars != Reading {} or entry.embedded != Reading {}
    if has_xmp or entry.has_unsettled_minus_one() or sent.has(name) { entries[name] = entry }
  }

  @groups = groups
  entries
}

fn Catalog.list_and_settle(edit self, sent: Set<Text>) -> Map<Text, Group> {
  listed_at = Clock.monotonic()
  @listing = io.list_names(@path)
  groups = @group(@listing, sent)

  earlier = replace(edit @unsettled, Map())
  for name, group in groups {
    if @is_settled(name, group) { continue }

    sidecars = if earlier.get(name) is some(seen) and seen.files == group.sidecars {
      copy seen
    } else {
      Sidecars {
        files: group.sidecars,
        reading: @read_sidecars(group.sidecars),
        since: Clock.monotonic(),
      }
    }

    if listed_at - sidecars.since >= settling_time {
      @settled[name] = sidecars
    } else {
      @unsettled[name] = sidecars
    }
  }

  groups
}

fn Catalog.is_settled(self, name: Str, group: Group) -> Bool {
  if @settled.get(name) is some(settled) {
    settled.files == group.sidecars
  } else {
    group.sidecars.is_empty()
  }
}

// Returns the names whose sidecars haven't settled or whose pictures have gone since `read`, and
// those of `in_use` whose files have changed. Returns none if a picture may have been renamed.
pub fn Catalog.find_changing(self, in_use: Set<Text>) -> Set<Text>? {
  listing = io.list_names(@path)
  var changing = Set<Text>()
  if listing != @listing {
    changing = names_only_in(@listing, listing)
    if not changing.is_empty() and not names_only_in(listing, @listing).is_empty() { return none }
  }

  for name, group in @groups {
    if not @is_settled(name, group) { changing.add(name) }
  }

  still_listed = listing.filter(file => not is_jpeg_name(file) or in_use.has(name_of(file)))
  for name, group in @group(still_listed, in_use) {
    if @groups.get(name) != group { changing.add(name) }
  }

  changing
}

fn names_only_in(listing: [Text], other: [Text]) -> Set<Text> {
  shared = Set.of(other)
  Set.of(
    listing.filter(file => is_jpeg_name(file) and not shared.has(file)).map(file => name_of(file))
  )
}

// Makes a group for each JPEG, and for each of `names`.
fn Catalog.group(self, files: [Text], names: Set<Text>) -> Map<Text, Group> {
  var groups = Map<Text, Group>(), sidecars = Map<Text, List<Text>>()
  for file in files {
    name = name_of(file)
    if name.strip_suffix(".xmp") is some(stem) { sidecars.get_or_insert(stem, []).push(file) }
    if is_jpeg_name(name) and @look_up(file) is some(listed) {
      groups.get_or_insert(name, Group {}).pictures.push(listed)
    }
  }

  for name in names { _ = groups.get_or_insert(name, Group {}) }
  for name, edit group in groups {
    for stem in [name[..], name.cut_last('.').0] {
      found = sidecars.get(stem) else continue
      group.sidecars.extend(found.filter_map(file => @look_up(file)))
    }
  }

  groups
}

fn Catalog.look_up(self, file: Str) -> Listed? {
  stamp: Stamp? = stamp_of("{@path}/{file}") catch e {
    if e.reason is :missing | :not_file { return none }
    none
  }

  Listed { file, stamp }
}

fn Catalog.read_sidecars(edit self, sidecars: [Listed]) -> Reading {
  var reading = Reading {}
  for sidecar in sidecars {
    if sidecars.count(other => other.file.equals_no_case_ascii(sidecar.file)) > 1 {
      reading =
        reading.over(Reading { flaw: "two of its sidecars have one name, apart from capitals" })
    }

    reading = reading.over(@read_file(sidecar).reading)
  }

  reading
}

// Two files with one name can't be sent. The better one speaks for both, so that a pick is
// reported, but it doesn't hide the other's reject.
fn Catalog.read_head(edit self, pictures: [Listed]) -> Head {
  heads = pictures.map(picture => @read_file(picture))
  var best = heads.max_by(head => (head.reading.flaw is not none, head.reading.mark() else -2))
    else Head {}
  rejecter = heads.filter_map(head => head.reading.reject.file()).first()
  best.reading.reject = best.reading.reject.first_in(rejecter)
  best
}

fn Catalog.read_file(edit self, listed: Listed) -> Head {
  if @known.get(listed.file) is some((stamp, head)) and listed.stamp == stamp { return head }

  // One hiccup of a card reader shouldn't cost a picture its place in the queue.
  head = (@parse_file(listed.file) catch io.Error(_) { @parse_file(listed.file) }) catch e {
    if e.reason is :missing and is_jpeg_name(listed.file) { return Head {} }

    place = if is_jpeg_name(listed.file) { "the file" } else { listed.file[..] }
    reading = Reading { flaw: "{place} can't be read: {e.reason}", reject: :possible(none) }
    return Head { reading }
  }

  if listed.stamp is some(stamp) { @known[listed.file] = (stamp, head) }
  head
}

fn Catalog.parse_file(self, file: Str) -> Head {
  path: Path = "{@path}/{file}"
  if not is_jpeg_name(file) { return Head { reading: parse(io.read(path), file) } }

  bodies = read_blocks(path)
  segments = bodies.map(body => Segment { marker: jpeg.exif_marker, body, coded: [] })
  var reading = Reading {}
  for segment in segments {
    reading = reading.over(parse(segment.contents_as(:xmp) else continue, file))
  }

  Head { reading, taken: exif.time_taken(segments) }
}

fn parse(packet: [u8], file: Str) -> Reading {
  tags = xmp.parse(packet) catch Garbled(garbled) {
    place = if is_jpeg_name(file) { "its XMP" } else { file }
    return Reading {
      flaw: "{place} can't be understood: {garbled.reason}",
      reject: if xmp.seems_to_reject(packet) { :hidden(file) } else { :absent },
    }
  }

  Reading.of(tags, file)
}

// The bodies of the Exif and XMP segments, which come before the pixels. If the file is cut off or
// damaged, these are the ones before that point.
fn read_blocks(path: Path) -> List<List<u8>> {
  file = io.open(path)
  var bodies = List<List<u8>>(), buffer = [u8(0); 256], at = 2
  if file.read_exact(0, 2) is not some([0xff, jpeg.start_of_image]) { return bodies }

  loop {
    size = file.read_at(at, edit buffer)
    padding = buffer[..size].find_where(byte => byte != 0xff) else size
    if padding > 1 {
      at += padding - 1
      continue
    }

    [0xff, marker, high, low, ..] = buffer[..size] else return bodies
    length = Int(high) * 256 + low  // It counts its own two bytes.
    if marker == jpeg.start_of_scan or marker == jpeg.end_of_image or length < 2 { return bodies }
    if marker == jpeg.exif_marker {
      bodies.push(file.read_exact(at + 4, length - 2) else return bodies)
    }

    at += 2 + length
  }
}
