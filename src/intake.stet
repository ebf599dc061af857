// Brings the ledger up to date with what's in the photographer's folder.
import ./ledger { Ledger, Refusal }
import ./picture { Picture, Shot }
import ./ratings { Pick, Ratings, Stars, name_of }
import ./roster { Roster }

pub data Policy { min_stars: Stars, gap: Duration }

pub data Found { file: Text, shot: Shot }
pub type File = whole(Found) | unusable(reason: Text)

// The folder at one moment. `files` has those that the ratings name, with the same keys.
pub data Look {
  ratings: Ratings,
  roster: Roster,
  roster_problem: Text? = none,
  files: Map<Text, File>,
}

data Held { reason: Text }

// Returns what the photographer has to put right.
pub fn apply(edit ledger: Ledger, look: Look, policy: Policy) -> List<Text> {
  var problems =
    look.ratings.nameless_lines.map(line => "ratings.txt: line {line} names no .jpg file")
  if look.roster_problem is some(problem) { problems.push(problem) }

  withdraw_marked(edit ledger, look, edit problems)

  // A picture that has started is kept, on hold, so that the next of its play counts as a second.
  ledger.drop_unless(
    picture => look.still_picks(picture, policy)
      or (picture.stage is :started and not look.supersedes(picture))
  )
  update_wishes(edit ledger, look, policy, edit problems)
  admit_new(edit ledger, look, policy, edit problems)
  problems
}

fn withdraw_marked(edit ledger: Ledger, look: Look, edit problems: List<Text>) {
  for name, rating in look.ratings.by_name {
    if rating is not :withdraw { continue }

    id: Str? = if look.files.get(name) is some(:whole(found)) { found.shot.id } else { none }
    ledger.withdraw(name, id)

    // If the name was mistyped, the picture that was meant is still going out.
    if not look.files.has(name)
        and not ledger.pictures.any(picture => name_of(picture.file) == name) {
      problems.push("{name}: there's no such picture to withdraw")
    }
  }
}

fn update_wishes(edit ledger: Ledger, look: Look, policy: Policy, edit problems: List<Text>) {
  for at in 0..ledger.pictures.size {
    if ledger.pictures[at].wish is :withdraw { continue }

    // If there's a mistake behind this, `admit_new` reports it.
    if not ledger.pictures[at].was_offered() and not look.still_picks(ledger.pictures[at], policy) {
      ledger.set_wish(at, :hold)
      continue
    }

    ledger.set_wish(at, :send(look.pick_for(ledger.pictures[at]))) catch Held(held) {
      problems.push("{ledger.pictures[at].file}: {held.reason}")
      ledger.set_wish(at, :hold)
    }
  }
}

fn admit_new(edit ledger: Ledger, look: Look, policy: Policy, edit problems: List<Text>) {
  known = Set.of(
    ledger.pictures
      .filter(
        picture => picture.wish is :send(_) or (picture.wish is :hold and picture.was_offered())
      )
      .map(picture => name_of(picture.file))
  )

  var arrivals = List<(Found, Pick)>()
  for name, rating in look.ratings.by_name {
    if known.has(name) or rating is :withdraw { continue }
    if rating is :pick(pick) and pick.stars < policy.min_stars { continue }

    arrivals.push((look.found(name), look.pick(name))) catch Held(held) {
      problems.push("{name}: {held.reason}")
    }
  }

  // In order of time, each frame of a play is near one that's already in it.
  arrivals.sort_by(((found, _)) => found.shot.taken else Moment.epoch())
  for (found, pick) in arrivals {
    ledger.admit(found.file, found.shot, pick, policy.gap) catch Refusal(refusal) {
      problems.push(match refusal {
        :withdrawn => "{found.file}: it was withdrawn, which can't be undone"
        :copy_of(file) => "{found.file}: it's the same picture as {file}"
      })
    }
  }
}

fn Look.found(self, name: Str) -> Found {
  match @files.get(name) {
    some(:whole(found)) => found
    some(:unusable(reason)) => fail Held { reason }
    none => fail Held { reason: "the file isn't in the folder" }
  }
}

// The rating of a picture that isn't withdrawn, with its caption expanded.
fn Look.pick(self, name: Str) -> Pick {
  match @ratings.by_name.get(name) {
    some(:pick(pick)) => {
      caption = @roster.expand(pick.caption) catch e { fail Held { reason: "{e}" } }
      Pick { ..pick, caption }
    }
    some(:unclear(line)) => {
      fail Held {
        reason: "line {line} of ratings.txt needs 0 to 5 stars and a UTF-8 caption, or withdraw",
      }
    }
    some(:withdraw) => panic("withdrawals are applied first")
    none => fail Held { reason: "its line has gone from ratings.txt, but that doesn't withdraw it" }
  }
}

// A camera may use a name twice, and the new picture's caption mustn't go to the old one. A file
// that has only been edited still has its time.
fn Look.pick_for(self, picture: Picture) -> Pick {
  name = name_of(picture.file)
  if @files.get(name) is some(:whole(found))
      and found.shot.id != picture.shot.id
      and (found.shot.taken is none or found.shot.taken != picture.shot.taken) {
    fail Held { reason: "another picture was sent under this name, so rename the new one" }
  }

  @pick(name)
}

fn Look.still_picks(self, picture: Picture, policy: Policy) -> Bool {
  name = name_of(picture.file)
  (@found(name) == Found { file: picture.file, shot: picture.shot }
      and @pick(name).stars >= policy.min_stars) catch Held(_) {
    false
  }
}

// Whether the picture's file has been edited or renamed, so that it has to be admitted afresh.
fn Look.supersedes(self, picture: Picture) -> Bool {
  if @files.get(name_of(picture.file)) is some(:whole(found)) {
    return found != Found { file: picture.file, shot: picture.shot }
  }

  @files.any((_, file) => file is :whole(found) and found.shot == picture.shot)
}
