// A reject takes back a picture that's been sent, and only holds one that hasn't.
import ./intake { Found, Look }
import ./ledger { Ledger }
import ./picture { Picture, Shot }
import ./ratings { name_of }

// A line that can't be understood outranks all XMP.
fn is_rejected(look: Look, name: Str) -> Bool {
  look.xmp.get(name) is some(entry)
    and entry.reading().is_reject()
    and look.ratings.by_name.get(name) is not some(:unclear(_))
}

fn rejected_files(look: Look) -> List<Found> {
  var rejected = List<Found>()
  for name, file in look.files {
    if file is :whole(found) and is_rejected(look, name) { rejected.push(found) }
  }

  rejected
}

fn is_settled(look: Look, file: Str) -> Bool { not look.changing.has(name_of(file)) }

fn is_copy(found: Found, picture: Picture) -> Bool {
  found.shot.is_same_picture(picture.shot) and name_of(found.file) != name_of(picture.file)
}

// Why a reject under a sent picture's name may be about another picture, if it may.
fn doubt(look: Look, picture: Picture) -> Text? {
  if look.files.get(name_of(picture.file)) is some(:unusable(reason)) {
    return "its reject has to wait, since {reason}"
  }

  if not is_settled(look, picture.file) { return "its reject has to wait, since it's being saved" }
  if look.has_rival(picture) or is_disputed(look, picture) {
    return "its reject may be another picture's, so clear it or write withdraw"
  }

  none
}

// A sidecar's reject that stood while another picture had the name outlasts that picture's file.
pub fn is_disputed(look: Look, picture: Picture) -> Bool {
  entry = look.xmp.get(name_of(picture.file)) else return picture.is_reject_disputed
  (picture.is_reject_disputed or (picture.was_offered() and look.has_rival(picture)))
    and (entry.sidecars.is_reject()
      or entry.sidecars.flaw is not none
      or not is_settled(look, picture.file))
}

pub fn take_back(edit ledger: Ledger, look: Look) {
  claim ledger.can_follow(old ledger)

  rejected = rejected_files(look).filter(found => is_settled(look, found.file))
  var withdrawals = List<(Text, Shot)>()
  for picture in ledger.pictures {
    if not picture.is_sent() { continue }

    // As with a line, an edit that's under the picture's name is withdrawn along with it.
    name = name_of(picture.file)
    is_own = is_rejected(look, name) and doubt(look, picture) is none
    if is_own and look.shot_named(name) is some(shot) and not shot.is_same_picture(picture.shot) {
      withdrawals.push((name, shot))
    }

    if is_own or rejected.any(found => is_copy(found, picture)) {
      withdrawals.push((name, picture.shot))
    }
  }

  for (name, shot) in withdrawals { ledger.withdraw(name, shot) }
}

// Holds each picture that's still wanted although it's rejected, and returns why.
pub fn hold(edit ledger: Ledger, look: Look) -> List<Text> {
  claim ledger.can_follow(old ledger)

  rejected = rejected_files(look)
  var problems = List<Text>()
  for at in 0..ledger.pictures.size {
    picture = ledger.pictures[at]
    if picture.wish is not :send(_) { continue }

    reason = if is_rejected(look, name_of(picture.file)) {
      doubt(look, picture) else "it's rejected"
    } else {
      twin = rejected.first_where(found => is_copy(found, picture)) else continue
      "it's the same picture as {twin.file}, which is rejected"
    }

    problems.push("{picture.file}: {reason}")
    ledger.set_wish(at, :hold)
  }

  problems
}
