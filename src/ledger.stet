// The record of a match: every picture that's been picked, grouped into plays, and every
// withdrawal.
import json { Json }
import ./picture { Event, Picture, Shot, Wish }
import ./ratings { Pick, name_of }
import ./xmp { Tags }

// A withdrawal is kept by name and by contents, so that neither saving the file again nor copying
// it brings the picture back. `withdrawn_ids` has the versions that the desk is to be asked about.
pub type Ledger {
  pub readonly pictures: List<Picture> = [],
  withdrawn_names: Set<Text> = Set(),
  withdrawn_ids: Set<Text> = Set(),
  withdrawn_fingerprints: Set<Text> = Set(),
}
  // No picture is listed twice.
  // allow(slow-guard): It's read once in a run, and a match has hundreds of picks.
  claim every later in 0..@pictures.size {
    every earlier in 0..later { @pictures[earlier].shot.id != @pictures[later].shot.id }
  }

  claim every picture in @pictures {
    if @withdrawn_names.has(name_of(picture.file)) or @withdrawn_ids.has(picture.shot.id) {
      picture.wish is :withdraw
    }
  }

  claim every picture in @pictures {
    if picture.shot.fingerprint is some(known) and @withdrawn_fingerprints.has(known) {
      picture.wish is :withdraw
    }
  }

  claim every method { @can_follow(old self) }

pub Ledger is Json { is_saved = true }

// No withdrawal is forgotten, and nor is a picture that the desk may have.
pub spec fn Ledger.can_follow(self, earlier: Ledger) -> Bool {
  (every name in earlier.withdrawn_names { @withdrawn_names.has(name) })
    and (every id in earlier.withdrawn_ids { @withdrawn_ids.has(id) })
    and (every known in earlier.withdrawn_fingerprints { @withdrawn_fingerprints.has(known) })
    and every was in earlier.pictures {
      if was.was_offered() or was.wish is :withdraw {
        any now in @pictures { now.can_follow(was) }
      }
    }
}

pub type Refusal = withdrawn | copy_of(file: Text)

pub fn Ledger.empty() -> Ledger { Ledger {} }

pub spec fn Ledger.bars_name(self, name: Text) -> Bool { @withdrawn_names.has(name) }

pub spec fn Ledger.bars_id(self, id: Text) -> Bool { @withdrawn_ids.has(id) }

pub spec fn Ledger.bars_fingerprint(self, fingerprint: Text) -> Bool {
  @withdrawn_fingerprints.has(fingerprint)
}

pub fn Ledger.bars(self, shot: Shot) -> Bool {
  @withdrawn_ids.has(shot.id)
    or (shot.fingerprint is some(known) and @withdrawn_fingerprints.has(known))
}

// Whether the desk can't have this version of a picture, since it was first sent another.
pub fn Ledger.rules_out(self, shot: Shot) -> Bool {
  @pictures.any(picture => picture.rules_out(shot))
    and @pictures.all(picture => picture.shot.id != shot.id)
}

pub fn Ledger.lists(self, name: Text) -> Bool {
  @pictures.any(picture => picture.is_listed() and name_of(picture.file) == name)
}

// Whether the name was withdrawn for a picture that's known to be from another time than this shot.
pub fn Ledger.withdrew_another(self, name: Text, shot: Shot) -> Bool {
  @withdrawn_names.has(name)
    and @pictures.any(
      picture => picture.shot.taken is some(then)
        and shot.taken is some(now)
        and then != now
        and name_of(picture.file) == name
    )
}

pub spec fn Ledger.has_withdrawals_of(self, other: Ledger) -> Bool {
  @withdrawn_names == other.withdrawn_names
    and @withdrawn_ids == other.withdrawn_ids
    and @withdrawn_fingerprints == other.withdrawn_fingerprints
}

// Each picture is in the same place, and has got just as far with the desk.
pub spec fn Ledger.has_progress_of(self, other: Ledger) -> Bool {
  @pictures.size == other.pictures.size and every at, was in other.pictures {
    @pictures[at].shot == was.shot
      and @pictures[at].stage == was.stage
      and @pictures[at].notices == was.notices
      and @pictures[at].has_full_size == was.has_full_size
  }
}

// A picture that was withdrawn through a copy has its own name, which isn't in `withdrawn_names`.
fn Ledger.is_withdrawn(self, file: Str, shot: Shot) -> Bool {
  name = name_of(file)
  @withdrawn_names.has(name)
    or @bars(shot)
    or @pictures.any(picture => picture.wish is :withdraw and name_of(picture.file) == name)
}

// `shot` is none if the file isn't there to be read.
pub fn Ledger.withdraw(edit self, name: Str, shot: Shot?) {
  claim @withdrawn_names.has(name)
  claim every fingerprint: Text {
    @bars_fingerprint(fingerprint)
      == ((old self).bars_fingerprint(fingerprint) or shot?.fingerprint == fingerprint)
  }

  claim if shot is some(seen) { @bars(seen) }

  // It withdraws the pictures that have this name or these contents, and changes nothing else.
  claim @pictures.size == (old @pictures).size and every at, was in old @pictures {
    is_meant = name_of(was.file) == name or (shot is some(seen) and seen.is_same_picture(was.shot))
    @pictures[at].differs_only_in_wish(was)
      and @pictures[at].wish == if is_meant { :withdraw } else { was.wish }
  }

  claim every other in @withdrawn_names { other == name or (old @withdrawn_names).has(other) }
  claim every id: Text {
    @bars_id(id)
      == ((old self).bars_id(id)
        or (shot is some(seen) and seen.id == id and not (old self).rules_out(seen)))
  }

  var is_new = not @withdrawn_names.has(name)
  if shot is some(seen) {
    if not @withdrawn_ids.has(seen.id) and not @rules_out(seen) {
      @withdrawn_ids.add(seen.id)
      is_new = true
    }

    if seen.fingerprint is some(known) and not @withdrawn_fingerprints.has(known) {
      @withdrawn_fingerprints.add(known)
      is_new = true
    }
  }

  if not is_new { return }

  @withdrawn_names.add(name)
  for edit picture in @pictures {
    if name_of(picture.file) == name
        or (shot is some(seen) and seen.is_same_picture(picture.shot)) {
      picture.set_wish(:withdraw)
    }
  }
}

// Adds a picture for any withdrawn contents that have none, under the name that `file_for` gives.
pub fn Ledger.add_unpicked(edit self, file_for: fn(Text) -> Text) {
  claim @has_withdrawals_of(old self)
  claim (old @pictures).is_prefix_of(@pictures)
  claim every id in @withdrawn_ids {
    any picture in @pictures { picture.shot.id == id }
  }

  claim every at in (old @pictures).size..@pictures.size {
    added = @pictures[at]
    added.is_unsent() and not added.is_listed() and @withdrawn_ids.has(added.shot.id)
  }

  known = Set.of(@pictures.map(picture => picture.shot.id))
  for id in @withdrawn_ids {
    invariant every picture in @pictures {
      known.has(picture.shot.id) or not _rest.has(picture.shot.id)
    }

    if not known.has(id) { @pictures.push(Picture.withdrawn_unpicked(file_for(id), id)) }
  }
}

pub fn Ledger.admit(edit self, file: Str, shot: Shot, pick: Pick, gap: Duration) {
  claim succeeds
    == not ((old self).is_withdrawn(file, shot)
      or (old @pictures).any(was => was.shot.is_same_picture(shot)))

  // A withdrawn picture doesn't come back, whether saved again, retagged or under another name.
  claim every was in old @pictures {
    if was.wish is :withdraw
        and (name_of(was.file) == name_of(file) or was.shot.is_same_picture(shot)) {
      fails
    }
  }

  // The picture is added as it was picked, and nothing else changes.
  claim @has_withdrawals_of(old self)
  claim if fails { @pictures == old @pictures }
  claim if succeeds {
    @pictures.last() is some(added)
      and @pictures == (old @pictures) + [added]
      and added.file == file
      and added.shot == shot
      and added.wish == :send(pick)
      and added.is_unsent()
      and added.play == play_for(old @pictures, shot.taken, gap)
  }

  if @is_withdrawn(file, shot) { fail Refusal.withdrawn }
  if @pictures.first_where(other => other.shot.is_same_picture(shot)) is some(twin) {
    fail Refusal.copy_of(twin.file)
  }

  @pictures.push(Picture(file, shot, play_for(@pictures, shot.taken, gap), pick))
}

// A picture joins the play of the one that's nearest to it in time, if that's within `gap`, and
// otherwise starts a play. Plays are never merged, since editors may already have their numbers.
fn play_for(pictures: [Picture], taken: Moment?, gap: Duration) -> Int {
  claim if pictures.any(other => is_within(other.shot.taken, taken, gap)) {
    pictures.any(other => other.play == result and is_within(other.shot.taken, taken, gap))
  } else {
    pictures.all(other => other.play < result)
  }

  near = pictures.filter(other => is_within(other.shot.taken, taken, gap))
  if near.min_by(other => time_between(other.shot.taken, taken) else forever) is some(nearest) {
    return nearest.play
  }

  (pictures.map(other => other.play).max() else 0) + 1
}

fn is_within(first: Moment?, second: Moment?, gap: Duration) -> Bool {
  claim result == (first is some(a) and second is some(b) and a - b <= gap and b - a <= gap)

  time_between(first, second) is some(apart) and apart <= gap
}

fn time_between(first: Moment?, second: Moment?) -> Duration? {
  (a, b) = (try first, try second)
  max(a - b, b - a)
}

// Drops the pictures that are no longer wanted, if they were never offered or withdrawn.
pub fn Ledger.drop_unless(edit self, is_wanted: fn(Picture) -> Bool) {
  @pictures.retain(
    picture => picture.was_offered() or picture.wish is :withdraw or is_wanted(picture)
  )
}

// Until it's offered or withdrawn, a picture follows its file's retagging, and keeps its place.
pub fn Ledger.retag(edit self, at: Size, shot: Shot) {
  claim @has_withdrawals_of(old self)
  claim @pictures.size == (old @pictures).size and every other, was in old @pictures {
    @pictures[other] == was
      or (other == at
        and not was.was_offered()
        and was.wish is not :withdraw
        and was.shot.is_same_picture(shot)
        and @pictures[other] == was.retagged(shot))
  }

  picture = @pictures[at]
  if picture.was_offered() or picture.wish is :withdraw { return }
  if picture.shot.id == shot.id or not picture.shot.is_same_picture(shot) { return }
  if @bars(shot) or @pictures.any(other => other.shot.id == shot.id) { return }

  @pictures[at] = picture.retagged(shot)
}

// Gives a fingerprint to a picture that has none, which may show that it's a withdrawn one's twin.
pub fn Ledger.recognize(edit self, at: Size, fingerprint: Text) {
  if @withdrawn_ids.has(@pictures[at].shot.id) { @withdrawn_fingerprints.add(fingerprint) }
  @pictures[at].set_fingerprint(fingerprint)
  if not @withdrawn_fingerprints.has(fingerprint) { return }

  for edit picture in @pictures {
    if picture.shot.fingerprint == fingerprint { picture.set_wish(:withdraw) }
  }
}

pub fn Ledger.set_wish(edit self, at: Size, wish: Wish) { @pictures[at].set_wish(wish) }

pub fn Ledger.note_xmp(edit self, at: Size, tags: Tags, is_reject_disputed: Bool) {
  @pictures[at].note_xmp(tags, is_reject_disputed)
}

pub fn Ledger.note_disputes(edit self, is_disputed: fn(Picture) -> Bool) {
  for edit picture in @pictures { picture.note_xmp(picture.last_tags, is_disputed(picture)) }
}

pub fn Ledger.set_rush_lines(edit self, lines: Map<Text, Int>) {
  // A rush picks nothing, lifts no hold or withdrawal, and changes no stars or caption.
  claim @has_withdrawals_of(old self)
  claim @pictures.size == (old @pictures).size and every at, was in old @pictures {
    @pictures[at] == was.with_rush_line(lines.get(name_of(was.file)))
  }

  for edit picture in @pictures { picture.set_rush_line(lines.get(name_of(picture.file))) }
}

pub fn Ledger.record(edit self, at: Size, event: Event) { @pictures[at].record(event) }
