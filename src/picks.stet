// Turns what XMP says into ratings, so that from there on all is as for a line of ratings.txt.
import ./catalog { Entry }
import ./intake { Policy }
import ./look { Look }
import ./picture { Picture }
import ./ratings { Pick, Rating, Stars, name_of }
import ./reading { Reading }
import ./rejects
import ./xmp { Tags }

// Returns the look with what XMP says added to its ratings.
pub fn merge(look: Look, pictures: [Picture], policy: Policy) -> Look {
  claim if look.xmp.is_empty() { identical(result, look) }

  // XMP neither makes nor hides a `withdraw` line, and leaves one that can't be understood.
  claim every name: Text {
    (result.ratings.by_name.get(name) is some(:withdraw))
      == (look.ratings.by_name.get(name) is some(:withdraw))
  }

  claim every name, line in look.ratings.by_name {
    if line is :withdraw | :unclear(_) {
      result.ratings.by_name.get(name) == line and result.files.get(name) == look.files.get(name)
    }
  }

  if look.xmp.is_empty() { return look }

  sent_by_name = Map.of(
    pictures.filter(picture => picture.is_sent()),
    picture => (name_of(picture.file), picture),
  )

  var merged = copy look
  for name, entry in look.xmp {
    line = look.ratings.by_name.get(name)
    if line is some(:withdraw | :unclear(_)) { continue }

    typed: Pick? = if line is some(:pick(pick)) { pick } else { none }
    rating = match sent_by_name.get(name) {
      none => rate_unsent(typed, entry.reading(), look.shot_named(name) is not none, policy)
      some(sent) if not look.has_rival(sent) => rate_sent(typed, entry.reading(), sent.last_tags)
      some(sent) if line is none and is_passed_over(entry, policy) => {
        // allow(slow-guard): A name is seldom used twice.
        _ = merged.files.swap_remove(name)
        rate_sent(none, Reading {}, sent.last_tags)
      }
      some(_) => rate_in_doubt(typed, entry.reading(), entry.reading().caption)
    }

    merged.ratings.by_name[name] = rating else continue
  }

  merged
}

// Whether the file isn't picked or rejected, and has no sidecar that may be about another picture.
fn is_passed_over(entry: Entry, policy: Policy) -> Bool {
  entry.sidecars == Reading {}
    and entry.embedded.flaw is none
    and not entry.embedded.has_minus_one()
    and not entry.embedded.has_stars(policy.min_stars)
}

// ## One name's rating
// `typed` is from the name's line. Each of these returns none if that line, or the lack of one,
// stands.

fn rate_unsent(typed: Pick?, reading: Reading, has_whole_file: Bool, policy: Policy) -> Rating? {
  is_picked =
    (typed?.stars else reading.starred?.stars) is some(stars) and stars >= policy.min_stars
  if is_picked and rejects.stops_pick(reading, is_whole(typed), has_whole_file) is some(reason) {
    return :xmp_problem(reason)
  }

  if reading.blocking_flaw(is_whole(typed)) is some(flaw) { return :xmp_problem(flaw) }
  if reading.is_reject() { return none }

  fill_in(typed, reading.tags())
}

// What a -1 does to a sent picture is left to rejects.stet. Any reject that's left is in doubt.
fn rate_sent(typed: Pick?, reading: Reading, last_tags: Tags) -> Rating? {
  tags = reading.tags().over(last_tags)
  if reading.is_reject() { return rate_in_doubt(typed, reading, tags.caption) }
  if reading.blocking_flaw(is_whole(typed)) is some(flaw) { return :xmp_problem(flaw) }

  fill_in(typed, tags)
}

// A later step holds a sent picture that's in doubt, and says why. It needs some rating, or it
// would be reported as having lost its line, but its stars decide nothing.
fn rate_in_doubt(typed: Pick?, reading: Reading, caption: Text?) -> Rating? {
  if reading.blocking_flaw(is_whole(typed)) is some(flaw) { return :xmp_problem(flaw) }

  fill_in(typed, Tags { stars: 0, caption })
}

// XMP gives just what the line leaves out.
fn fill_in(typed: Pick?, tags: Tags) -> Rating? {
  claim result is not some(:withdraw)

  if is_whole(typed) { return none }

  stars = try (typed?.stars else Stars.of(try tags.stars))
  caption = tags.caption else ""
  if ratings.is_misplaced_withdrawal(caption) {
    return :xmp_problem("its caption begins with withdraw, so reword it or reject the picture")
  }

  :pick(Pick { stars, caption })
}

fn is_whole(typed: Pick?) -> Bool { typed is some(pick) and not pick.caption.is_empty() }

// ## What a picture remembers of its XMP

// Once a picture is sent, it takes only tags that are known to be its own, and never loses one.
pub fn tags_to_keep(look: Look, picture: Picture) -> Tags {
  name = name_of(picture.file)
  reading = look.xmp.get(name)?.reading() else Reading {}
  if not picture.was_offered() { return reading.tags() }

  is_in_doubt = reading.flaw is not none
    or reading.has_minus_one()
    or look.changing.has(name)
    or look.has_rival(picture)
    or look.files.get(name) is some(:unusable(_))
    or (reading.caption is some(caption) and picture.disputed_captions().has(caption))
  if is_in_doubt { picture.last_tags } else { reading.tags().over(picture.last_tags) }
}
