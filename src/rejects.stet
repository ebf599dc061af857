// Decides what a -1 does, and carries that out:
// - It *withdraws* a sent picture, if it counts as a reject and is surely about that picture.
// - It *waits* while it can't be judged yet, and its picture is held meanwhile.
// - Any other -1 *holds* its picture for as long as it stands.
//
// A -1 in a sidecar that hasn't settled is too new for any of these. Its picture and any copies are
// in `Look.changing`, so they only rest.
import ./catalog { Entry }
import ./ledger { Ledger }
import ./look { File, Found, Look }
import ./picture { Picture, Shot }
import ./ratings { Ratings, name_of }
import ./reading { Reading }
import ./roster { Roster }

// ## What a -1 does

type Effect = withdraws | waits(since: Text) | holds(reason: Text)

fn Effect.message(self) -> Text {
  match self {
    :withdraws => "it's rejected"
    :waits(since) => "its reject has to wait, since {since}"
    :holds(reason) => reason
  }
}

// What the -1s under a listed picture's name and in its copies do to it, if there are any.
fn effect(look: Look, picture: Picture, marked: [Found]) -> Effect? {
  if picture.is_sent()
      and marked.any(found => is_copy(found, picture) and is_settled_reject(look, found.file)) {
    return :withdraws
  }

  if own_effect(look, picture) is some(own) { return own }

  twin = try marked.first_where(found => is_copy(found, picture))
  conflict = look.xmp.get(name_of(twin.file))?.reading().conflict()
  why = conflict.map(reason => "and {reason}") else "which is rejected"
  :holds("it's the same picture as {twin.file}, {why}")
}

fn own_effect(look: Look, picture: Picture) -> Effect? {
  name = name_of(picture.file)
  entry = try look.xmp.get(name)
  if not entry.has_settled_minus_one() { return none }

  if look.ratings.by_name.get(name) is some(:unclear(line)) {
    return :waits("line {line} of ratings.txt can't be understood")
  }

  if look.files.get(name) is some(:unusable(reason)) { return :waits(reason) }
  if look.changing.has(name) { return :waits("it's being saved") }
  if look.has_rival(picture) or is_disputed(look, picture) {
    return :holds("its reject may be another picture's, so clear it or write withdraw")
  }

  reading = entry.reading()
  if reading.is_reject() and picture.is_sent() { return :withdraws }
  :holds(reading.conflict() else "it's rejected")
}

// Why a -1 stops a pick that hasn't been sent, if it does. Any flaw that the photographer has to
// mend first is reported first.
pub fn stops_pick(reading: Reading, has_whole_line: Bool, has_whole_file: Bool) -> Text? {
  if reading.is_reject() {
    return reading.blocking_flaw(has_whole_line) else "it's rejected, so its line can't send it"
  }

  if has_whole_file { reading.conflict() } else { none }
}

// A sidecar's reject that stood while another picture had the name outlasts that picture's file.
pub fn is_disputed(look: Look, picture: Picture) -> Bool {
  entry = look.xmp.get(name_of(picture.file)) else return picture.is_reject_disputed
  (picture.is_reject_disputed or (picture.was_offered() and look.has_rival(picture)))
    and (entry.sidecars.has_minus_one()
      or entry.sidecars.flaw is not none
      or look.changing.has(name_of(picture.file)))
}

// A line that can't be understood outranks all XMP.
fn is_rejected(look: Look, name: Str) -> Bool {
  look.xmp.get(name) is some(entry)
    and entry.reading().is_reject()
    and look.ratings.by_name.get(name) is not some(:unclear(_))
}

fn is_settled_reject(look: Look, file: Str) -> Bool {
  is_rejected(look, name_of(file)) and not look.changing.has(name_of(file))
}

fn is_copy(found: Found, picture: Picture) -> Bool {
  found.shot.is_same_picture(picture.shot) and name_of(found.file) != name_of(picture.file)
}

// The whole files that have a -1, whether or not it counts as a reject.
fn files_with_minus_one(look: Look) -> List<Found> {
  claim every found in result {
    look.files.get(name_of(found.file)) == :whole(found)
      and has_minus_one(look, name_of(found.file))
  }

  claim every name, file in look.files {
    if file is :whole(found) and has_minus_one(look, name) { result.has(found) }
  }

  var marked = List<Found>()
  for name, file in look.files {
    if file is :whole(found)
        and look.xmp.get(name) is some(entry)
        and entry.has_settled_minus_one() {
      marked.push(found)
    }
  }

  marked
}

// ## Carrying it out

pub fn take_back(edit ledger: Ledger, look: Look) {
  claim ledger.can_follow(old ledger)

  // Every sent picture that's rejected is withdrawn.
  claim ledger.pictures.size == (old ledger).pictures.size
    and every at, was in old ledger.pictures {
      ledger.pictures[at].differs_only_in_wish(was)
        and (if recalls(look, was) { ledger.pictures[at].wish is :withdraw })
    }

  // No other reject withdraws anything, so it costs no call and can be undone.
  claim every at, was in old ledger.pictures {
    ledger.pictures[at].wish == was.wish
      or any sent in old ledger.pictures { recalls(look, sent) and shares_fate(look, sent, was) }
  }

  withdrawals = find_withdrawals(look, ledger.pictures)
  for done, (name, shot) in withdrawals {
    invariant ledger.pictures.size == (old ledger).pictures.size
      and every at, was in old ledger.pictures {
        is_meant = any earlier in 0..done { reaches(withdrawals[earlier], was) }
        ledger.pictures[at].differs_only_in_wish(was)
          and ledger.pictures[at].wish == if is_meant { :withdraw } else { was.wish }
      }

    ledger.withdraw(name, shot)
  }
}

// The names and contents that `withdraw` lines would give in place of the rejects.
fn find_withdrawals(look: Look, pictures: [Picture]) -> List<(Text, Shot)> {
  claim every sent in pictures {
    if recalls(look, sent) {
      any withdrawal in result { withdrawal.0 == name_of(sent.file) }
    }
  }

  claim every withdrawal in result {
    any sent in pictures { recalls(look, sent) and is_for(look, withdrawal, sent) }
  }

  marked = files_with_minus_one(look)
  var withdrawals = List<(Text, Shot)>()
  for done, picture in pictures {
    invariant every at in 0..done {
      if recalls(look, pictures[at]) {
        any withdrawal in withdrawals { withdrawal.0 == name_of(pictures[at].file) }
      }
    }

    invariant every withdrawal in withdrawals {
      any sent in pictures { recalls(look, sent) and is_for(look, withdrawal, sent) }
    }

    if not picture.is_sent() or effect(look, picture, marked) is not some(:withdraws) { continue }

    // As with a line, an edit that's under the picture's name is withdrawn along with it.
    name = name_of(picture.file)
    if own_effect(look, picture) is some(:withdraws)
        and look.shot_named(name) is some(shot)
        and not shot.is_same_picture(picture.shot) {
      withdrawals.push((name, shot))
    }

    withdrawals.push((name, picture.shot))
  }

  withdrawals
}

// Holds each picture that's still wanted although it or a copy has a -1, and returns why.
pub fn hold(edit ledger: Ledger, look: Look) -> List<Text> {
  claim ledger.can_follow(old ledger)
  claim ledger.pictures.size == (old ledger).pictures.size
    and every at, was in old ledger.pictures {
      ledger.pictures[at].differs_only_in_wish(was)
        and ledger.pictures[at].wish
          == if was.wish is :send(_) and covers(look, was) { :hold } else { was.wish }
    }

  marked = files_with_minus_one(look)
  var problems = List<Text>()
  for at in 0..ledger.pictures.size {
    invariant ledger.pictures.size == (old ledger).pictures.size
      and every other, was in old ledger.pictures {
        is_held = other < at and was.wish is :send(_) and covers(look, was)
        ledger.pictures[other].differs_only_in_wish(was)
          and ledger.pictures[other].wish == if is_held { :hold } else { was.wish }
      }

    picture = ledger.pictures[at]
    if picture.wish is not :send(_) { continue }

    stop = effect(look, picture, marked) else continue
    problems.push("{picture.file}: {stop.message()}")
    ledger.set_wish(at, :hold)
  }

  problems
}

// Just enough of a look to judge rejects. It has no roster and few of the files, so using it for
// anything else would hold every picture. That's why only this module can open one.
pub type Glance { look: Look }

pub fn Glance.new(
  take ratings: Ratings,
  take files: Map<Text, File>,
  take xmp: Map<Text, Entry>,
  take changing: Set<Text>,
) -> Glance {
  Glance { look: Look { ratings, roster: Roster.empty(), files, xmp, changing } }
}

// Records the rejects, so that they outlast their files, and returns those that are in doubt. Every
// picture keeps its place, so this is safe while a call about one is under way.
pub fn remember(edit ledger: Ledger, glance: Glance) -> List<Text> {
  claim ledger.can_follow(old ledger) and ledger.has_progress_of(old ledger)
  claim every at, was in old ledger.pictures {
    if recalls(glance.look, was) { ledger.pictures[at].wish is :withdraw }
  }

  claim every at, was in old ledger.pictures {
    ledger.pictures[at].wish == was.wish or any sent in old ledger.pictures {
      recalls(glance.look, sent) and shares_fate(glance.look, sent, was)
    }
  }

  look = glance.look
  take_back(edit ledger, look)
  marked = files_with_minus_one(look)
  var problems = List<Text>()
  for picture in ledger.pictures {
    is_obeyed = picture.wish is not :send(_)
      or (not picture.was_offered() and is_rejected(look, name_of(picture.file)))
    if not is_obeyed and effect(look, picture, marked) is some(stop) {
      problems.push("{picture.file}: {stop.message()}")
    }
  }

  ledger.note_disputes(picture => is_disputed(look, picture))
  problems
}

// ## The claims' terms

spec fn has_reject(look: Look, name: Text) -> Bool {
  look.xmp.get(name) is some(entry)
    and entry.reading().reject is :counts(_)
    and look.ratings.by_name.get(name) is not some(:unclear(_))
}

spec fn has_minus_one(look: Look, name: Text) -> Bool {
  entry = look.xmp.get(name) else return false
  entry.reading().reject is :counts(_)
    or entry.sidecars.reject is :counts(_) | :hidden(_) | :possible(some(_))
    or entry.embedded.reject is :counts(_) | :hidden(_) | :possible(some(_))
}

// The picture's name has a -1 in any place, or a file with the same picture has one.
pub spec fn covers(look: Look, picture: Picture) -> Bool {
  has_minus_one(look, name_of(picture.file)) or any name, file in look.files {
    file is :whole(found) and found.shot.is_same_picture(picture.shot) and has_minus_one(look, name)
  }
}

// The picture has been sent, and has a reject that has settled and can't be another picture's.
spec fn recalls(look: Look, picture: Picture) -> Bool {
  name = name_of(picture.file)
  is_own = has_reject(look, name)
    and not look.changing.has(name)
    and look.files.get(name) is not some(:unusable(_))
    and not look.has_rival(picture)
    and not is_disputed(look, picture)
  picture.was_offered()
    and picture.wish is not :withdraw
    and (is_own or any other, file in look.files {
      other != name
        and file is :whole(found)
        and found.shot.is_same_picture(picture.shot)
        and has_reject(look, other)
        and not look.changing.has(other)
    })
}

// The other has the sent picture's name or its picture, or is the edit that's under its name.
spec fn shares_fate(look: Look, sent: Picture, other: Picture) -> Bool {
  name_of(other.file) == name_of(sent.file)
    or sent.shot.is_same_picture(other.shot)
    or (not look.has_rival(sent)
      and look.shot_named(name_of(sent.file)) is some(edited)
      and edited.is_same_picture(other.shot))
}

spec fn is_for(look: Look, withdrawal: (Text, Shot), sent: Picture) -> Bool {
  withdrawal.0 == name_of(sent.file)
    and (withdrawal.1 == sent.shot
      or (not look.has_rival(sent) and look.shot_named(name_of(sent.file)) == withdrawal.1))
}

spec fn reaches(withdrawal: (Text, Shot), picture: Picture) -> Bool {
  withdrawal.0 == name_of(picture.file) or withdrawal.1.is_same_picture(picture.shot)
}
