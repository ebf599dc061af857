// Keeps track of pictures whose files a photo browser has rewritten.
import ./ledger { Ledger }
import ./look { Look }
import ./picture { Picture }
import ./ratings { name_of }

pub fn follow(edit ledger: Ledger, look: Look) {
  claim ledger.can_follow(old ledger)

  recognize_older(edit ledger, look)
  for at in 0..ledger.pictures.size {
    shot = look.shot_named(name_of(ledger.pictures[at].file)) else continue
    ledger.retag(at, shot)
  }
}

// An earlier build recorded no fingerprints, so it may also have listed one picture twice.
fn recognize_older(edit ledger: Ledger, look: Look) {
  claim ledger.can_follow(old ledger)

  var has_recognized = false
  for at in 0..ledger.pictures.size {
    if ledger.pictures[at].shot.fingerprint is not none { continue }

    fingerprint = find_fingerprint(ledger.pictures[at], look) else continue
    ledger.recognize(at, fingerprint)
    has_recognized = true
  }

  if not has_recognized { return }

  // Of two twins, the one that has got further stays, or else the one that was listed first.
  shots = ledger.pictures
    .sorted_by(picture => not picture.was_offered() and picture.wish is not :withdraw)
    .map(picture => picture.shot)
  ledger.drop_unless(
    picture => shots.first_where(shot => shot.is_same_picture(picture.shot)) == picture.shot
  )
}

// If the picture's exact contents have gone, a file with its name and time is taken for a retagged
// one. It may be an edit, but refusing a copy of that does less harm than publishing one twice.
fn find_fingerprint(picture: Picture, look: Look) -> Text? {
  for _, file in look.files {
    if file is :whole(found) and found.shot.id == picture.shot.id { return found.shot.fingerprint }
  }

  shot = try look.shot_named(name_of(picture.file))
  if shot.taken is not none and shot.taken == picture.shot.taken { shot.fingerprint } else { none }
}
