// Carries out the ratings in the ledger: it withdraws pictures, updates their wishes and admits new
// picks. This is one step of update.stet, which has already added what XMP says to the ratings.
import ./ledger { Ledger, Refusal }
import ./look { Found, Look }
import ./picture { Picture, Wish }
import ./ratings { Pick, Stars, name_of }

pub data Policy { min_stars: Stars, gap: Duration, reads_xmp: Bool = false }

// Why a picture can't be sent as things stand.
data Obstacle { reason: Text }

// Returns what the photographer has to put right.
pub fn apply_ratings(edit ledger: Ledger, look: Look, policy: Policy) -> List<Text> {
  // Each withdrawal in the ratings is recorded, by name and by contents. The only other names that
  // are barred are those of files with such contents.
  claim every id: Text {
    ledger.bars_id(id) == ((old ledger).bars_id(id) or withdraws_id(look, id, old ledger))
  }

  claim every fingerprint: Text {
    ledger.bars_fingerprint(fingerprint)
      == ((old ledger).bars_fingerprint(fingerprint)
        or withdraws_fingerprint(look, fingerprint, old ledger))
  }

  claim every name: Text {
    ledger.bars_name(name)
      == ((old ledger).bars_name(name)
        or withdraws_name(look, name)
        or has_unlisted_copy(look, name, ledger))
  }

  claim every picture in ledger.pictures {
    (picture.wish is :withdraw)
      == (withdraws(look, picture, old ledger)
        or (old ledger).bars(picture.shot)
        or any was in old ledger.pictures {
          was.shot.id == picture.shot.id and was.wish is :withdraw
        })
  }

  // Withdrawn contents always belong to a picture, so that the plan puts them to the desk.
  claim every id: Text {
    if ledger.bars_id(id) {
      any picture in ledger.pictures { picture.shot.id == id and picture.wish is :withdraw }
    }
  }

  // A file that has a withdrawn picture in it can't be sent by saving it again.
  claim every name, file in look.files {
    if file is :whole(found) and ledger.bars(found.shot) {
      ledger.bars_name(name) or ledger.lists(name)
    }
  }

  // Unless a problem is reported, every withdrawal has found the picture that it names.
  claim if result.is_empty() { finds_each_withdrawal(look, old ledger) }

  // A picture is held only for a reason, and otherwise has its line's stars and caption.
  claim every picture in ledger.pictures { explains_wish(look, picture, policy) }

  // A caption that may be another picture's isn't sent later, once that one has gone.
  claim every was in old ledger.pictures {
    if was.was_offered() {
      any now in ledger.pictures {
        now.differs_only_in_wish(was) and keeps_dispute(look, was, now)
      }
    }
  }

  // Every sound pick is admitted, unless it's withdrawn, a copy or under a name that has been sent.
  claim every name, file in look.files {
    if file is :whole(found) and is_picked(look, name, policy) { accounts_for(ledger, found) }
  }

  // A picture that has started stays listed until it begins afresh. Unless it has been offered, no
  // other is kept on hold, where it could block its own new name.
  claim every was in old ledger.pictures {
    if was.stage is :started and not replaces(look, was) {
      any now in ledger.pictures { now.differs_only_in_wish(was) }
    }
  }

  claim every picture in ledger.pictures {
    if picture.wish is :hold and not picture.was_offered() {
      picture.stage is :started and not replaces(look, picture)
    }
  }

  // Nothing in the folder changes what the desk has been told, or has confirmed.
  claim ledger.can_follow(old ledger)
  claim every was in old ledger.pictures {
    if was.was_offered() or was.wish is :withdraw {
      any now in ledger.pictures { now.differs_only_in_wish(was) and now.can_follow(was) }
    }
  }

  claim every now in ledger.pictures {
    now.is_unsent() or any was in old ledger.pictures { now.differs_only_in_wish(was) }
  }

  var problems = written_mistakes(look)
  apply_withdrawals(edit ledger, look, edit problems)

  // A picture that has started is kept, on hold, so that the next of its play counts as a second.
  ledger.drop_unless(
    picture => still_picks(look, picture, policy)
      or (picture.stage is :started and not supersedes(look, picture))
  )
  prove only_changes_wishes(look, old ledger, ledger)
  update_wishes(edit ledger, look, policy, edit problems)
  prove only_changes_wishes(look, old ledger, ledger)
  prove every picture in ledger.pictures {
    if picture.wish is :hold and not picture.was_offered() {
      picture.stage is :started and not replaces(look, picture)
    }
  }

  admit_new(edit ledger, look, policy, edit problems)
  bar_copies(edit ledger, look)
  ledger.add_unpicked(id => withdrawn_file(look, id) else id)
  problems
}

// The mistakes that show in ratings.txt and roster.csv by themselves.
fn written_mistakes(look: Look) -> List<Text> {
  var problems =
    look.ratings.nameless_lines.map(line => "ratings.txt: line {line} names no .jpg file")
  for line in look.ratings.run_on_lines {
    problems.push("ratings.txt: line {line} looks like two lines run together")
  }

  for line in look.ratings.crowded_lines {
    problems.push(
      "ratings.txt: line {line} withdraws only its first picture, so give each its own line"
    )
  }

  for name, line in look.ratings.lines_after_withdrawal {
    problems.push("{name}: line {line} of ratings.txt can't undo its withdrawal")
  }

  if look.lacks_ratings_file { problems.push("ratings.txt: it isn't in the folder") }
  if look.roster_problem is some(problem) { problems.push(problem) }
  for shirt in look.roster.nameless_shirts() { problems.push("roster.csv: #{shirt} has no name") }
  problems
}

fn apply_withdrawals(edit ledger: Ledger, look: Look, edit problems: List<Text>) {
  claim records_withdrawals(old ledger, ledger, look)
  claim if problems.is_empty() { finds_each_withdrawal(look, old ledger) }
  claim ledger.pictures.size == (old ledger).pictures.size
    and every at, was in old ledger.pictures {
      ledger.pictures[at].differs_only_in_wish(was)
        and ledger.pictures[at].wish
          == if withdraws(look, was, old ledger) { :withdraw } else { was.wish }
    }

  for name, rating in look.ratings.by_name {
    invariant every other: Text {
      ledger.bars_name(other)
        == ((old ledger).bars_name(other) or (withdraws_name(look, other) and not _rest.has(other)))
    }

    invariant every id: Text {
      if ledger.bars_id(id) {
        (old ledger).bars_id(id) or withdraws_id(look, id, old ledger)
      }
    }

    invariant every id: Text {
      if (old ledger).bars_id(id) { ledger.bars_id(id) }
    }

    invariant every fingerprint: Text {
      if ledger.bars_fingerprint(fingerprint) {
        (old ledger).bars_fingerprint(fingerprint)
          or withdraws_fingerprint(look, fingerprint, old ledger)
      }
    }

    invariant every fingerprint: Text {
      if (old ledger).bars_fingerprint(fingerprint) { ledger.bars_fingerprint(fingerprint) }
    }

    invariant every other, file in look.files {
      if withdraws_name(look, other)
          and not _rest.has(other)
          and file is :whole(found)
          and not (old ledger).withdrew_another(other, found.shot) {
        (ledger.bars_id(found.shot.id) or (old ledger).rules_out(found.shot))
          and (if found.shot.fingerprint is some(known) { ledger.bars_fingerprint(known) })
      }
    }

    invariant ledger.pictures.size == (old ledger).pictures.size
      and every at, was in old ledger.pictures {
        ledger.pictures[at].differs_only_in_wish(was)
          and (ledger.pictures[at].wish == was.wish
            or (ledger.pictures[at].wish is :withdraw and withdraws(look, was, old ledger)))
      }

    invariant if problems.is_empty() {
      every other, line in look.ratings.by_name {
        if line is :withdraw and not _rest.has(other) {
          (old ledger).lists(other) or look.files.get(other) is some(:whole(_))
        }
      }
    }

    if rating is not :withdraw { continue }

    // The line is still there if a camera uses the name again, but it isn't about the new picture.
    if look.files.get(name) is some(:whole(found)) and ledger.withdrew_another(name, found.shot) {
      if namesake_problem(ledger, found) is some(problem) { problems.push("{name}: {problem}") }

      continue
    }

    shot = look.shot_named(name)
    ledger.withdraw(name, shot)

    // If the name is mistyped, or is an unread copy's, the picture that was meant is still out.
    if shot is none and not ledger.lists(name) {
      problems.push(
        if look.files.get(name)?.flaw() is some(reason) {
          "{name}: only its name is withdrawn so far, since {reason}"
        } else {
          "{name}: there's no such picture to withdraw"
        }
      )
    }
  }
}

// Saving a file again changes its contents, so one that has a withdrawn picture loses its name too.
// A listed picture keeps its name, whatever its file has been overwritten with.
fn bar_copies(edit ledger: Ledger, look: Look) {
  claim ledger.pictures == (old ledger).pictures
  claim every id: Text { ledger.bars_id(id) == (old ledger).bars_id(id) }
  claim every fingerprint: Text {
    ledger.bars_fingerprint(fingerprint) == (old ledger).bars_fingerprint(fingerprint)
  }

  claim every name: Text {
    ledger.bars_name(name)
      == ((old ledger).bars_name(name) or has_unlisted_copy(look, name, ledger))
  }

  for name, file in look.files {
    if file is :whole(found) and ledger.bars(found.shot) and not ledger.lists(name) {
      ledger.withdraw(name, none)
    }
  }
}

fn update_wishes(edit ledger: Ledger, look: Look, policy: Policy, edit problems: List<Text>) {
  claim ledger.has_withdrawals_of(old ledger)
  claim ledger.pictures.size == (old ledger).pictures.size
    and every at, was in old ledger.pictures {
      updates_wish(look, was, ledger.pictures[at], policy)
    }

  for at in 0..ledger.pictures.size {
    invariant ledger.pictures.size == (old ledger).pictures.size
      and every other, was in old ledger.pictures {
        now = ledger.pictures[other]
        if other < at { updates_wish(look, was, now, policy) } else { now == was }
      }

    if ledger.pictures[at].wish is :withdraw { continue }

    ledger.set_wish(at, wish_for(look, ledger.pictures[at], policy, edit problems))
  }
}

fn wish_for(look: Look, picture: Picture, policy: Policy, edit problems: List<Text>) -> Wish {
  proved require picture.wish is not :withdraw
  claim every now: Picture {
    if now.differs_only_in_wish(picture) and now.wish == result {
      updates_wish(look, picture, now, policy)
    }
  }

  name = name_of(picture.file)
  {
    if picture.was_offered() { return :send(pick_for(look, picture)) }

    // If there's a mistake behind a hold here, `admit_new` reports it.
    if still_picks(look, picture, policy) { :send(sound_pick(look, name)) } else { :hold }
  } catch Obstacle(obstacle) {
    problems.push("{picture.file}: {obstacle.reason}")
    hold_for(look, picture)
  }
}

fn admit_new(edit ledger: Ledger, look: Look, policy: Policy, edit problems: List<Text>) {
  proved require every picture in ledger.pictures { explains_wish(look, picture, policy) }
  claim ledger.has_withdrawals_of(old ledger)
  claim (old ledger).pictures.is_prefix_of(ledger.pictures)
  claim every at in (old ledger).pictures.size..ledger.pictures.size {
    added = ledger.pictures[at]
    added.is_unsent() and added.wish is :send(_) and explains_wish(look, added, policy)
  }

  claim every name, file in look.files {
    if file is :whole(found) and is_picked(look, name, policy) { accounts_for(ledger, found) }
  }

  arrivals = find_arrivals(ledger, look, policy, edit problems)
  for done, (found, pick) in arrivals {
    invariant every at in 0..done { accounts_for(ledger, arrivals[at].0) }

    ledger.admit(found.file, found.shot, pick, policy.gap) catch Refusal(refusal) {
      problem: Text = match refusal {
        // A reject leaves no line for `apply_withdrawals` to report a namesake by.
        :withdrawn if policy.reads_xmp and namesake_problem(ledger, found) is some(advice) => advice
        :withdrawn => "it was withdrawn, which can't be undone"
        :copy_of(file) => "it's the same picture as {file}"
      }

      problems.push("{found.file}: {problem}")
    }
  }
}

// A namesake has the name of a withdrawn picture from another time, and isn't withdrawn itself.
fn namesake_problem(ledger: Ledger, found: Found) -> Text? {
  if not ledger.withdrew_another(name_of(found.file), found.shot) or ledger.bars(found.shot) {
    return none
  }

  "another picture was withdrawn under this name, so rename the new one"
}

// The sound picks that aren't in the ledger under their names.
fn find_arrivals(
  ledger: Ledger,
  look: Look,
  policy: Policy,
  edit problems: List<Text>,
) -> List<(Found, Pick)> {
  proved require every picture in ledger.pictures { explains_wish(look, picture, policy) }
  claim every arrival in result { offers(look, arrival.0, arrival.1, policy) }
  claim every name, file in look.files {
    if file is :whole(found) and is_picked(look, name, policy) {
      accounts_for(ledger, found) or any arrival in result { arrival.0 == found }
    }
  }

  known = Set.of(
    ledger.pictures
      .filter(
        picture => picture.wish is :send(_)
          or (picture.wish is not :withdraw and picture.was_offered())
      )
      .map(picture => name_of(picture.file))
  )

  var arrivals = List<(Found, Pick)>()
  for name, rating in look.ratings.by_name {
    invariant every arrival in arrivals { offers(look, arrival.0, arrival.1, policy) }
    invariant every other, file in look.files {
      if file is :whole(found) and is_picked(look, other, policy) and not _rest.has(other) {
        known.has(other) or any arrival in arrivals { arrival.0 == found }
      }
    }

    if known.has(name) or rating is :withdraw { continue }
    if rating is :pick(pick) and pick.stars < policy.min_stars { continue }

    shown = look.xmp.get(name)?.file else name
    if rating is :xmp_problem(reason) {
      problems.push("{shown}: {reason}")
      continue
    }

    arrivals.push((whole_file(look, name), sound_pick(look, name))) catch Obstacle(obstacle) {
      problems.push("{shown}: {obstacle.reason}")
    }
  }

  // In order of time, each frame of a play is near one that's already in it.
  arrivals.sort_by(((found, _)) => found.shot.taken else Moment.epoch())
  arrivals
}

// This is none if an earlier build recorded the withdrawal, and its line or its file has gone.
fn withdrawn_file(look: Look, id: Str) -> Text? {
  for name, file in look.files {
    if file is :whole(found)
        and found.shot.id == id
        and look.ratings.by_name.get(name) is some(:withdraw) {
      return found.file
    }
  }

  none
}

fn whole_file(look: Look, name: Str) -> Found {
  if look.files.get(name) is some(:whole(found)) { return found }
  fail Obstacle { reason: look.files.get(name)?.flaw() else "the file isn't in the folder" }
}

// The rating of a picture that isn't withdrawn, with its caption expanded.
fn sound_pick(look: Look, name: Str) -> Pick {
  claim succeeds == has_sound_line(look, name)
  claim if succeeds { asks_for(look, name, result) }

  match look.ratings.by_name.get(name) {
    some(:pick(pick)) => {
      caption = look.roster.expand(pick.caption) catch e { fail Obstacle { reason: "{e}" } }
      Pick { ..pick, caption }
    }
    some(:unclear(line)) => {
      fail Obstacle {
        reason: "line {line} of ratings.txt needs 0 to 5 stars and a UTF-8 caption, or withdraw",
      }
    }
    some(:xmp_problem(reason)) => fail Obstacle { reason }
    some(:withdraw) => panic("withdrawals are applied first")
    none => fail Obstacle {
      reason: "its line has gone from ratings.txt, but that doesn't withdraw it",
    }
  }
}

// A camera may use a name twice, and the new picture's caption mustn't go to the old one.
fn pick_for(look: Look, picture: Picture) -> Pick {
  claim succeeds == speaks_for(look, picture)
  claim if succeeds { asks_for(look, name_of(picture.file), result) }

  name = name_of(picture.file)
  if look.has_rival(picture) {
    reason = look.files[name].flaw() else "another picture was sent under this name"
    fail Obstacle { reason: "{reason}, so rename the new one" }
  }

  pick = sound_pick(look, name)
  if pick.caption == picture.live_caption() { return pick }

  if look.files.get(name) is some(:unusable(reason)) {
    fail Obstacle { reason: "its caption has to wait, since {reason}" }
  }

  if written_caption(look, picture) is some(written) and picture.disputed_captions().has(written) {
    fail Obstacle {
      reason: "its caption may be another picture's, so put the old one back or reword it",
    }
  }

  pick
}

fn hold_for(look: Look, picture: Picture) -> Wish {
  var captions = picture.disputed_captions()
  if look.has_rival(picture) and written_caption(look, picture) is some(written) {
    captions.push_unique(written)
  }

  if captions.is_empty() { :hold } else { :disputed(captions) }
}

fn written_caption(look: Look, picture: Picture) -> Text? {
  some(:pick(line)) = look.ratings.by_name.get(name_of(picture.file)) else return none
  line.caption
}

fn still_picks(look: Look, picture: Picture, policy: Policy) -> Bool {
  claim result == (has_file_of(look, picture) and is_picked(look, name_of(picture.file), policy))

  name = name_of(picture.file)
  (whole_file(look, name) == Found { file: picture.file, shot: picture.shot }
      and sound_pick(look, name).stars >= policy.min_stars) catch Obstacle(_) {
    false
  }
}

// Whether the picture's file has been edited or renamed, so that it has to be admitted afresh.
fn supersedes(look: Look, picture: Picture) -> Bool {
  claim result == replaces(look, picture)

  if look.files.get(name_of(picture.file)) is some(:whole(found)) {
    return found != Found { file: picture.file, shot: picture.shot }
  }

  look.files.any((_, file) => file is :whole(found) and found.shot.is_same_picture(picture.shot))
}

// ## The claims' terms

spec fn withdraws_name(look: Look, name: Text) -> Bool {
  look.ratings.by_name.get(name) is some(:withdraw)
}

spec fn withdraws_id(look: Look, id: Text, ledger: Ledger) -> Bool {
  any name, rating in look.ratings.by_name {
    rating is :withdraw
      and look.files.get(name) is some(:whole(found))
      and found.shot.id == id
      and not ledger.withdrew_another(name, found.shot)
      and not ledger.rules_out(found.shot)
  }
}

spec fn withdraws_fingerprint(look: Look, fingerprint: Text, ledger: Ledger) -> Bool {
  any name, rating in look.ratings.by_name {
    rating is :withdraw
      and look.files.get(name) is some(:whole(found))
      and found.shot.fingerprint == fingerprint
      and not ledger.withdrew_another(name, found.shot)
  }
}

spec fn withdraws(look: Look, picture: Picture, ledger: Ledger) -> Bool {
  withdraws_name(look, name_of(picture.file))
    or withdraws_id(look, picture.shot.id, ledger)
    or (picture.shot.fingerprint is some(known) and withdraws_fingerprint(look, known, ledger))
}

spec fn finds_each_withdrawal(look: Look, ledger: Ledger) -> Bool {
  every name, rating in look.ratings.by_name {
    if rating is :withdraw {
      ledger.lists(name) or look.files.get(name) is some(:whole(_))
    }
  }
}

spec fn has_unlisted_copy(look: Look, name: Text, ledger: Ledger) -> Bool {
  look.files.get(name) is some(:whole(found)) and ledger.bars(found.shot) and not ledger.lists(name)
}

spec fn records_withdrawals(was: Ledger, now: Ledger, look: Look) -> Bool {
  (every name: Text {
    now.bars_name(name) == (was.bars_name(name) or withdraws_name(look, name))
  })
    and (every id: Text {
      now.bars_id(id) == (was.bars_id(id) or withdraws_id(look, id, was))
    })
    and (every fingerprint: Text {
      now.bars_fingerprint(fingerprint)
        == (was.bars_fingerprint(fingerprint) or withdraws_fingerprint(look, fingerprint, was))
    })
}

// No picture is new, and one is withdrawn only if it already was, or if the folder asks for that.
spec fn only_changes_wishes(look: Look, earlier: Ledger, ledger: Ledger) -> Bool {
  every now in ledger.pictures {
    any was in earlier.pictures {
      now.differs_only_in_wish(was)
        and (now.wish is :withdraw) == (was.wish is :withdraw or withdraws(look, was, earlier))
    }
  }
}

// The name's line has stars, and a caption whose shirts can all be named.
spec fn has_sound_line(look: Look, name: Str) -> Bool {
  look.ratings.by_name.get(name) is some(:pick(line))
    and look.roster.expansion(line.caption) is not none
}

spec fn is_picked(look: Look, name: Str, policy: Policy) -> Bool {
  has_sound_line(look, name)
    and look.ratings.by_name.get(name) is some(:pick(line))
    and line.stars >= policy.min_stars
}

spec fn asks_for(look: Look, name: Str, pick: Pick) -> Bool {
  look.ratings.by_name.get(name) is some(:pick(line))
    and pick.stars == line.stars
    and look.roster.expansion(line.caption) is some(caption)
    and pick.caption.bytes == caption
}

spec fn offers(look: Look, found: Found, pick: Pick, policy: Policy) -> Bool {
  name = name_of(found.file)
  look.files.get(name) is some(:whole(there))
    and there == found
    and is_picked(look, name, policy)
    and asks_for(look, name, pick)
}

spec fn has_file_of(look: Look, picture: Picture) -> Bool {
  look.files.get(name_of(picture.file)) is some(:whole(found))
    and found.file == picture.file
    and found.shot == picture.shot
}

// The picture's name is on another file, or else its contents have another name.
spec fn replaces(look: Look, picture: Picture) -> Bool {
  if look.files.get(name_of(picture.file)) is some(:whole(_)) {
    return not has_file_of(look, picture)
  }

  any _, file in look.files {
    file is :whole(found) and found.shot.is_same_picture(picture.shot)
  }
}

// The line under the picture's name is sound, and is known to be about that picture. A caption that
// editors already have can't mislead them.
spec fn speaks_for(look: Look, picture: Picture) -> Bool {
  name = name_of(picture.file)
  some(:pick(line)) = look.ratings.by_name.get(name) else return false
  caption = look.roster.expansion(line.caption) else return false
  is_in_doubt =
    look.files.get(name) is some(:unusable(_)) or picture.disputed_captions().has(line.caption)
  not look.reuses_name_of(picture)
    and (not is_in_doubt or (picture.live_caption() is some(live) and live.bytes == caption))
}

// A picture is sent only on a line that speaks for it. Until then, its disputed captions are those
// that it had, and the one that's written while its name is used again.
spec fn keeps_dispute(look: Look, was: Picture, now: Picture) -> Bool {
  match now.wish {
    :send(_) => speaks_for(look, was)
    :withdraw => true
    :hold | :disputed(_) => every caption: Text {
      now.disputed_captions().has(caption)
        == (was.disputed_captions().has(caption)
          or (look.reuses_name_of(was)
            and look.ratings.by_name.get(name_of(was.file)) is some(:pick(line))
            and line.caption == caption))
    }
  }
}

spec fn explains_wish(look: Look, picture: Picture, policy: Policy) -> Bool {
  name = name_of(picture.file)
  is_sound = if picture.was_offered() {
    speaks_for(look, picture)
  } else {
    is_picked(look, name, policy) and has_file_of(look, picture)
  }

  match picture.wish {
    :send(pick) => is_sound and asks_for(look, name, pick)
    :hold => not is_sound
    :disputed(_) => not is_sound and picture.was_offered()
    :withdraw => true
  }
}

spec fn updates_wish(look: Look, was: Picture, now: Picture, policy: Policy) -> Bool {
  now.differs_only_in_wish(was)
    and (now.wish is :withdraw) == (was.wish is :withdraw)
    and explains_wish(look, now, policy)
    and (if was.was_offered() { keeps_dispute(look, was, now) })
}

spec fn accounts_for(ledger: Ledger, found: Found) -> Bool {
  ledger.bars_name(name_of(found.file))
    or ledger.bars(found.shot)
    or any picture in ledger.pictures {
      picture.shot.is_same_picture(found.shot)
        or (name_of(picture.file) == name_of(found.file)
          and (picture.was_offered() or picture.wish is :withdraw))
    }
}
