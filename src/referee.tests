// Judges each call of a drawn match by the folder as it was when the call left. It sees only the
// folder and the calls, so it shares nothing with the ledger or the plan.
import json { Json }
import server/scenarios { Checkpoint, OutgoingCall, checkpoint, wait }
import ./folder { digest }
import ./photographer { Change, Frame, Photographer }
import ./preview
import ./samples { camera_file }

type Purpose = upload_preview | publish | full_size | correct | take_back

data Call { frame: Frame, purpose: Purpose, caption: Text? }

// A play is `disturbed` once one of its pictures has been changed after it could have started. The
// calls can't then show which of them counts as its first.
pub type Referee {
  since: Checkpoint,
  calls_seen: Size = 0,
  previews: Map<Text, Frame>,
  originals: Map<Text, Frame> = Map(),
  started: List<Frame> = [],
  preview_calls: Map<Frame, Int> = Map(),
  pub readonly offered: Set<Frame> = Set(),
  disturbed: Set<Int> = Set(),
}

pub fn Referee.new() -> Referee {
  previews = Map.of(Frame.all, frame => (digest(preview.make(camera_file(frame.second))), frame))
  originals = Map.of(Frame.all, frame => (digest(camera_file(frame.second)), frame))
  Referee { since: checkpoint(), previews, originals }
}

// Judges the calls since the last time. The folder hasn't changed meanwhile.
pub fn Referee.judge(edit self, photographer: Photographer) { @judge_by_either([photographer]) }

// Makes the change, and judges the calls on both sides of it.
pub fn Referee.watch(edit self, edit photographer: Photographer, change: Change) {
  @judge(photographer)
  earlier = copy photographer
  photographer.make(change)
  for frame in Frame.all {
    @originals[digest(photographer.contents(frame))] = frame
    if earlier.is_ready(frame)
        and (not photographer.is_ready(frame)
          or photographer.files[frame] != earlier.files[frame]) {
      @disturbed.add(frame.play)
    }
  }

  wait(100ms)  // A call that had already left arrives in this time.
  @judge_by_either([earlier, photographer])
}

fn Referee.judge_by_either(edit self, folders: [Photographer]) {
  calls = @since.outgoing_calls("")
  for sent in calls[@calls_seen..] {
    call = @read(sent)
    fouls =
      folders.filter_map(photographer => @foul(call, photographer).map(foul => "{call}: {foul}"))
    if fouls.size == folders.size { expect fouls == [] }

    if call.purpose is not :take_back { @started.push_unique(call.frame) }
    if call.purpose is :upload_preview | :publish { @preview_calls.increment(call.frame) }
    if call.purpose is :publish { @offered.add(call.frame) }
  }

  @calls_seen = calls.size
}

data Body is Json { caption: Text? }

fn Referee.read(self, sent: OutgoingCall) -> Call {
  target = sent.text.words().get(1) else panic("a call has a path")
  caption = json.try_decode<Body>(sent.body)?.caption
  route = target.cut('?').0.split('/').list()
  if route is ["", "uploads", hash] and @previews.get(hash) is some(frame) {
    return Call { frame, purpose: :upload_preview, caption }
  }

  purpose: Purpose = match route {
    ["", "uploads", _] | ["", "pictures", _, "full-size"] => :full_size
    ["", "pictures", _] => :publish
    ["", "pictures", _, "notices", _] if caption is not none => :correct
    ["", "pictures", _, "notices", _] | ["", "pictures", _, "cancellation"] => :take_back
    else => panic("the desk has no such call")
  }

  Call { frame: @originals[route[2]], purpose, caption }
}

// Returns the rule that the call breaks, if any.
fn Referee.foul(self, call: Call, photographer: Photographer) -> Str? {
  if call.purpose is :take_back {
    return if photographer.withdrawn.has(call.frame) { none } else { "it isn't withdrawn" }
  }

  caption = photographer.caption(call.frame) else return "it's unrated, withdrawn or on hold"
  if call.purpose is :publish | :correct and call.caption != caption {
    return "its caption is wrong"
  }

  waiting = Frame.all.filter(frame => photographer.is_ready(frame) and not @offered.has(frame))
  is_rushed = photographer.rushed.has(call.frame)
  match call.purpose {
    :full_size if not waiting.all(frame => @may_be_passed(frame, is_rushed)) =>
      "a preview is waiting"
    :upload_preview | :publish if waiting.any(frame => @jumps_ahead_of(call.frame, frame.play)) => {
      "it's a second picture, and another play's first preview is waiting"
    }
    else => none
  }
}

// The referee doesn't see the answers, so any three calls may have got a 5xx.
fn Referee.may_have_stalled(self, frame: Frame) -> Bool { (@preview_calls.get(frame) else 0) >= 3 }

// Even if it's rushed or the preview has stalled, a full size may pass only an alternative.
fn Referee.may_be_passed(self, frame: Frame, is_by_rush: Bool) -> Bool {
  (is_by_rush or @may_have_stalled(frame)) and @offered.any(other => other.play == frame.play)
}

fn Referee.jumps_ahead_of(self, frame: Frame, play: Int) -> Bool {
  if play == frame.play or @offered.any(other => other.play == play) { return false }

  // Two plays that have both lost their first picture may go in either order.
  if @disturbed.has(frame.play) and @disturbed.has(play) { return false }

  // A picture doesn't become a second one by being passed.
  until =
    @started.find_where(other => other == frame and @may_have_stalled(frame)) else @started.size
  @started[..until].any(
    other => other.play == frame.play
      and other != frame
      and (@offered.has(other) or not @disturbed.has(frame.play))
  )
}
