// Turns what XMP says into ratings, so that from there on all is as for a line of ratings.txt.
import ./catalog { Entry, Reading }
import ./intake { Look, Policy }
import ./ledger { Ledger }
import ./picture { Picture }
import ./ratings { Pick, Rating, Stars, name_of }
import ./rejects
import ./retagging
import ./rushes
import ./xmp { Tags }

// Brings the ledger up to date, and returns what the photographer has to put right.
pub fn apply(edit ledger: Ledger, look: Look, policy: Policy) -> List<Text> {
  claim ledger.can_follow(old ledger)

  // Only a wanted picture is ever offered, and none that has a -1 anywhere is left wanted.
  claim every picture in ledger.pictures {
    if picture.wish is :send(_) { not rejects.covers(look, picture) }
  }

  // A picture is rushed just while its name has a `rush` line.
  claim every picture in ledger.pictures {
    picture.rush_line == look.ratings.rush_lines.get(name_of(picture.file))
  }

  claim rejects.take_back called
  claim before rejects.take_back(_, given) { identical(given, look) }
  claim intake.apply called
  claim before intake.apply(_, given, rules) {
    rules == policy
      and last merge(seen, _, _) returned merged
      and identical(seen, look)
      and identical(given, merged)
  }

  retagging.follow(edit ledger, look)
  rejects.take_back(edit ledger, look)
  problems = intake.apply(edit ledger, merge(look, ledger.pictures, policy), policy)
  for at in 0..ledger.pictures.size {
    invariant ledger.can_follow(old ledger)

    picture = ledger.pictures[at]
    ledger.note_xmp(at, tags_to_keep(look, picture), rejects.is_disputed(look, picture))
  }

  held = rejects.hold(edit ledger, look)
  ledger.set_rush_lines(look.ratings.rush_lines)
  problems + held + rushes.problems(look, ledger.pictures)
}

fn merge(look: Look, pictures: [Picture], policy: Policy) -> Look {
  claim if look.xmp.is_empty() { identical(result, look) }

  // XMP neither makes nor hides a `withdraw` line, and leaves one that can't be understood.
  claim every name: Text {
    (result.ratings.by_name.get(name) is some(:withdraw))
      == (look.ratings.by_name.get(name) is some(:withdraw))
  }

  claim every name, line in look.ratings.by_name {
    if line is :withdraw | :unclear(_) {
      result.ratings.by_name.get(name) == line and result.files.get(name) == look.files.get(name)
    }
  }

  if look.xmp.is_empty() { return look }

  sent_by_name = Map.of(
    pictures.filter(picture => picture.is_sent()),
    picture => (name_of(picture.file), picture),
  )

  var merged = copy look
  for name, entry in look.xmp {
    line = look.ratings.by_name.get(name)
    var reading = entry.reading()
    if sent_by_name.get(name) is some(sent) {
      if not look.has_rival(sent) {
        // A reject that hasn't taken the picture back is in doubt, and is left to `rejects.hold`.
        if reading.is_reject() { reading.tags.stars = 0 }
        reading.tags = reading.tags.over(sent.last_tags)
      } else if line is none and is_passed_over(entry, policy) {
        // allow(slow-guard): A name is seldom used twice.
        _ = merged.files.swap_remove(name)
        reading = Reading { tags: sent.last_tags }
      } else {
        // With stars, the name's second use is reported, and its caption is disputed.
        reading.tags.stars = 0
      }
    }

    // A sent picture's conflict is left to `rejects.hold`, and a file's own flaw is reported first.
    if sent_by_name.has(name) or look.shot_named(name) is none { reading.reject_in = none }
    merged.ratings.by_name[name] = rating_for(line, reading, policy) else continue
  }

  merged
}

// Whether the file isn't picked or rejected, and has no sidecar that may be about another picture.
fn is_passed_over(entry: Entry, policy: Policy) -> Bool {
  entry.sidecars == Reading {}
    and entry.embedded.flaw is none
    and not entry.embedded.mentions_reject()
    and not (entry.embedded.tags.stars is some(stars) and stars >= policy.min_stars)
}

// Returns none if the line, or the lack of one, stands.
fn rating_for(line: Rating?, reading: Reading, policy: Policy) -> Rating? {
  claim result is not some(:withdraw)
  claim if line is some(:withdraw | :unclear(_)) { result is none }

  if line is some(:withdraw | :unclear(_)) { return none }

  typed: Pick? = if line is some(:pick(pick)) { pick } else { none }
  is_picked = (typed?.stars else reading.tags.stars) is some(given) and given >= policy.min_stars
  if is_picked and reading.conflict() is some(conflict) { return :held(conflict) }

  is_whole_line = typed is some(pick) and not pick.caption.is_empty()
  if reading.flaw is some(flaw) and (reading.may_be_reject or not is_whole_line) {
    return :held(flaw)
  }

  if reading.is_reject() {
    return if is_picked { :held("it's rejected, so its line can't send it") } else { none }
  }

  if is_whole_line { return none }

  stars = try (typed?.stars else Stars.of(try reading.tags.stars))
  caption = reading.tags.caption else ""
  if ratings.reads_as_withdrawal(caption) {
    return :held("its caption begins with withdraw, so reword it or reject the picture")
  }

  :pick(Pick { stars, caption })
}

// Once a picture is sent, it takes only tags that are known to be its own, and never loses one.
fn tags_to_keep(look: Look, picture: Picture) -> Tags {
  name = name_of(picture.file)
  reading = look.xmp.get(name)?.reading() else Reading {}
  if not picture.was_offered() { return reading.tags }

  is_in_doubt = reading.flaw is not none
    or reading.mentions_reject()
    or look.changing.has(name)
    or look.has_rival(picture)
    or look.files.get(name) is some(:unusable(_))
    or (reading.tags.caption is some(caption) and picture.disputed_captions().has(caption))
  if is_in_doubt { picture.last_tags } else { reading.tags.over(picture.last_tags) }
}
