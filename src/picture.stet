// One picture's way to the desk: what the photographer wants for it, and how far it has got.
import json { Json }
import ./ratings { Pick }
import ./xmp { Tags }

// A picture is on hold while it isn't clear what the photographer wants. `disputed` is a hold that
// remembers the captions, as written, that its line had while another picture had its name.
pub type Wish = send(Pick) | hold | disputed(captions: List<Text>) | withdraw

pub type Stage =
  | waiting
  | started  // Its preview may be on its way, but editors can't see it.
  | offered  // The desk may have been asked to publish it, and hasn't answered.
  | published(caption: Text)
  | canceled            // The desk has promised never to publish it.
  | canceled_unstarted  // It was canceled before it started, so it isn't its play's first picture.

// Records keep this stage's first name, so that every build can read them.
pub Stage is Json { canceled_unstarted as "ruled_out" }

pub type Notice = correction(caption: Text) | withdrawal

// `offered` and `notice_sent` are recorded before the call, since its answer may never come.
pub type Event =
  | started
  | found_new  // The desk lacks its preview, so it has never been published.
  | stays_first
  | offered
  | published(caption: Text)
  | canceled
  | notice_sent
  | notice_confirmed(Notice)
  | full_size_confirmed

// What identifies a picture, whatever its file is called. `id` is the SHA-256 of the file, in hex,
// and is all that the desk knows it by. `fingerprint` stays the same when the file is retagged.
// Earlier builds didn't record one.
pub data Shot { id: Text, taken: Moment?, fingerprint: Text? = none }

pub fn Shot.is_same_picture(self, other: Shot) -> Bool {
  @id == other.id or (@fingerprint is not none and @fingerprint == other.fingerprint)
}

// The caption of the latest correction, and how many times the desk has changed it.
data Wording { caption: Text, changes: Size = 0 }

const changes_to_give_up = 2

// Plays are numbered from 1. A picture that was withdrawn without being picked is in none of them.
pub const no_play = 0

// A notice's number is its position in `notices`, from 1, so the numbers can't have gaps.
pub type Picture {
  pub readonly file: Text,
  pub readonly shot: Shot,
  pub readonly play: Int,
  pub readonly wish: Wish,
  pub readonly stage: Stage = :waiting,
  pub readonly notices: List<Notice> = [],
  pub readonly is_notice_unconfirmed: Bool = false,
  pub readonly has_full_size: Bool = false,
  // As its play's first preview, it got a 5xx or was passed. It stays the first even if another is
  // tried meanwhile.
  pub readonly stays_first: Bool = false,
  // A record that was lost may have left notices at the desk. Earlier builds didn't look into that.
  may_have_past: Bool = false,
  wording: Wording? = none,
  // The last stars and caption that its XMP gave, even if a line hid them.
  pub readonly last_tags: Tags = Tags {},
  // Its sidecar has said reject ever since another picture had its name.
  pub readonly is_reject_disputed: Bool = false,
  // Its first `rush` line's number. That changes only the order, so it isn't part of the wish.
  pub readonly rush_line: Int? = none,
}
  claim @play != no_play or @wish is :withdraw
  claim @stage is not :waiting or not @stays_first
  claim @stage is :published(_) or @notices.is_empty()
  claim every at in 0..@notices.size - 1 { @notices[at] is not :withdrawal }
  claim every method { @can_follow(old self) }

// At first only a 5xx set `stays_first`. Records keep the name that it had then, so that every
// build can read them.
pub Picture is Json { stays_first as "failed_as_first" }

pub spec fn Picture.can_follow(self, earlier: Picture) -> Bool {
  @shot.id == earlier.shot.id
    and @shot.taken == earlier.shot.taken
    and (earlier.shot.fingerprint is none or @shot.fingerprint == earlier.shot.fingerprint)
    and @file == earlier.file
    and @play == earlier.play
    // What the desk has said about publication is final, and an offer is never forgotten.
    and (if earlier.stage is :published(_) | :canceled | :canceled_unstarted {
      @stage == earlier.stage
    })
    and (if earlier.was_offered() { @was_offered() })
    and (if earlier.has_full_size { @has_full_size })
    // Notices keep their numbers.
    and @notices.size >= earlier.notices.size
    and @notices[..earlier.notices.size] == earlier.notices[..]
    // A withdrawal is final, and a picture that hadn't been offered by then never is. The desk may
    // still say that it has it from a record that was lost.
    and (if earlier.wish is :withdraw {
      @wish is :withdraw and (if @stage is :started | :offered { @stage == earlier.stage })
    })
}

pub spec fn Picture.differs_only_in_wish(self, other: Picture) -> Bool {
  self == Picture { ..other, wish: @wish }
}

pub spec fn Picture.with_rush_line(self, line: Int?) -> Picture {
  Picture { ..self, rush_line: line }
}

pub spec fn Picture.is_unsent(self) -> Bool {
  @stage is :waiting and not @is_notice_unconfirmed and not @has_full_size
}

pub fn Picture.new(file: Str, shot: Shot, play: Int, pick: Pick) -> Picture {
  require play != no_play

  Picture { file, shot, play, wish: :send(pick), may_have_past: true }
}

// The desk hasn't been told a picture's id until it's offered or withdrawn, so it can still change.
pub fn Picture.retagged(self, shot: Shot) -> Picture {
  require not @was_offered() and @wish is not :withdraw

  Picture { ..self, shot }
}

// It's given no time, so that no other picture joins it in a play.
pub fn Picture.withdrawn_unpicked(file: Str, id: Str) -> Picture {
  Picture { file, shot: Shot { id, taken: none }, play: no_play, wish: :withdraw }
}

// A picture that was never picked is only a question for the desk, unless editors had it.
pub fn Picture.is_listed(self) -> Bool { @play != no_play or @stage is :published(_) }

pub fn Picture.has_started(self) -> Bool { @stage is not :waiting | :canceled_unstarted }

pub fn Picture.was_offered(self) -> Bool {
  claim result == (@stage is :offered | :published(_) | :canceled)

  @has_started() and @stage is not :started
}

// Whether the desk has been asked to publish it, and the photographer hasn't taken it back.
pub fn Picture.is_sent(self) -> Bool { @was_offered() and @wish is not :withdraw }

// Whether the shot is of this picture, and the desk can have no version of it but this one.
pub fn Picture.rules_out(self, shot: Shot) -> Bool {
  @was_offered() and not @may_have_past and @shot.is_same_picture(shot)
}

// Even a picture that this record never offered may have been sent from one that was lost.
pub fn Picture.needs_cancellation(self) -> Bool {
  @wish is :withdraw and @stage is :waiting | :started | :offered
}

// Whether the desk has confirmed that editors can use it.
pub fn Picture.is_live(self) -> Bool {
  claim result == (@stage is :published(_) and not @notices.has(:withdrawal))

  @stage is :published(_) and @notices.last() is not some(:withdrawal)
}

// The caption that the desk last confirmed, or none unless the picture is live.
pub fn Picture.live_caption(self) -> Text? {
  claim (result is not none) == @is_live()
  claim if @stage is :published(first) { result == caption_after(first, @notices) }

  :published(first) = @stage else return none
  match @notices.last() {
    none => first
    some(:correction(caption)) => caption
    some(:withdrawal) => none
  }
}

pub fn Picture.disputed_captions(self) -> List<Text> {
  if @wish is :disputed(captions) { captions } else { [] }
}

// What an editor is left with after acting on each notice in turn.
spec fn caption_after(first: Text, notices: [Notice]) -> Text? {
  claim (result is none) == notices.has(:withdrawal)

  latest = notices.last() else return first
  if caption_after(first, notices[..notices.size - 1]) is none { return none }
  if latest is :correction(caption) { caption } else { none }
}

// Whether the desk keeps changing the caption that's wanted, so that it's no use sending it again.
pub fn Picture.is_overruled(self) -> Bool {
  claim if result { @wish is :send(pick) and @changes_to(pick.caption) >= 2 }

  @wish is :send(pick)
    and @wording is some(sent)
    and sent.changes >= changes_to_give_up
    and sent.caption == pick.caption
    and not @is_notice_unconfirmed
}

spec fn Picture.changes_to(self, caption: Text) -> Int {
  if @wording is some(sent) and sent.caption == caption { sent.changes } else { 0 }
}

// The number and contents of the notice that editors are owed. If the last one sent was never
// confirmed, its number is settled even when the caption has since been changed back.
pub fn Picture.owed_notice(self) -> (Int, Notice)? {
  claim if result is some((number, _)) { @is_live() and number == @notices.size + 1 }
  claim (result is some((_, :withdrawal))) == (@is_live() and @wish is :withdraw)
  claim if result is some((_, :correction(caption))) {
    @wish is :send(pick)
      and pick.caption == caption
      and (@changes_to(caption) < 2 or @is_notice_unconfirmed)
  }

  claim if result is none and @is_live() and @wish is :send(pick) {
    (@live_caption() == pick.caption or @is_overruled()) and not @is_notice_unconfirmed
  }

  caption = try @live_caption()
  number = @notices.size + 1
  match @wish {
    :withdraw => (number, :withdrawal)
    :send(_) if @is_overruled() => none
    :send(pick) if pick.caption != caption or @is_notice_unconfirmed => {
      (number, :correction(pick.caption))
    }
    :send(_) | :hold | :disputed(_) => none
  }
}

pub fn Picture.set_wish(edit self, wish: Wish) {
  claim @wish == if (old @wish) is :withdraw { old @wish } else { wish }
  claim @differs_only_in_wish(old self)

  if @wish is not :withdraw { @wish = wish }
}

pub fn Picture.set_fingerprint(edit self, fingerprint: Text) {
  require @shot.fingerprint is none

  @shot.fingerprint = fingerprint
}

pub fn Picture.note_xmp(edit self, tags: Tags, is_reject_disputed: Bool) {
  @last_tags = tags
  @is_reject_disputed = is_reject_disputed
}

pub fn Picture.set_rush_line(edit self, line: Int?) { @rush_line = line }

pub fn Picture.allows(self, event: Event) -> Bool {
  match event {
    :started => @stage is :waiting and @wish is :send(_)
    :found_new | :stays_first | :offered => @stage is :started | :offered and @wish is :send(_)
    :published(_) | :canceled => @stage is :offered or @needs_cancellation()
    :notice_sent | :notice_confirmed(_) | :full_size_confirmed => @is_live()
  }
}

pub fn Picture.record(edit self, event: Event) {
  require @allows(event)
  claim @results_from(old self, event)

  // A change is counted against a caption only when the desk confirms a notice with other words.
  claim every caption: Text {
    is_changed = event is :notice_confirmed(:correction(answer)) and answer != caption
    @changes_to(caption) <= (old self).changes_to(caption) + if is_changed { 1 } else { 0 }
  }

  match event {
    :started => @stage = :started
    :found_new => @may_have_past = false
    :stays_first => @stays_first = true
    :offered => @stage = :offered
    :published(caption) => @stage = :published(caption)
    :canceled => @stage = if @has_started() { :canceled } else { :canceled_unstarted }
    :notice_sent => {
      @is_notice_unconfirmed = true
      if @wish is :send(pick) and @wording?.caption != pick.caption {
        @wording = Wording { caption: pick.caption }
      }
    }
    :notice_confirmed(notice) => {
      @wording = @wording_after(notice)
      @notices.push(notice)
      @is_notice_unconfirmed = false
    }
    :full_size_confirmed => @has_full_size = true
  }
}

// The notices of a lost record also come back in other words than were sent. Those differ from one
// to the next, so where there may be any, only the same answer again counts as a further change.
fn Picture.wording_after(self, answer: Notice) -> Wording? {
  sent = try @wording
  :correction(caption) = answer else return none
  if caption == sent.caption { return none }

  may_be_old = @may_have_past and @live_caption() != caption
  Wording { ..sent, changes: if may_be_old { 1 } else { sent.changes + 1 } }
}

// Each fact is recorded by its own event, and by no other.
pub spec fn Picture.results_from(self, was: Picture, event: Event) -> Bool {
  stage: Stage = match event {
    :started => :started
    :offered => :offered
    :published(caption) => :published(caption)
    :canceled => if was.stage is :waiting { :canceled_unstarted } else { :canceled }
    :found_new | :stays_first | :notice_sent | :notice_confirmed(_) | :full_size_confirmed =>
      was.stage
  }

  notices = if event is :notice_confirmed(notice) {
    was.notices + [notice]
  } else {
    was.notices[..]
  }

  is_unconfirmed =
    event is :notice_sent or (was.is_notice_unconfirmed and event is not :notice_confirmed(_))
  @can_follow(was)
    and @shot == was.shot
    and @wish == was.wish
    and @stage == stage
    and @notices == notices
    and @is_notice_unconfirmed == is_unconfirmed
    and @has_full_size == (was.has_full_size or event is :full_size_confirmed)
    and @stays_first == (was.stays_first or event is :stays_first)
}
