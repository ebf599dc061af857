// What happens after a step fails. A refusal sets its picture aside, repeated 5xx answers stall it,
// and any failed call slows the pace. None of this outlasts the run.
import ./messages { warn }
import ./pace { Pace }
import ./picture { Picture }
import ./setbacks { Setbacks }
import ./stalls { Stalls }

pub type Retries {
  pub readonly setbacks: Setbacks = Setbacks.new(),
  pub readonly stalls: Stalls = Stalls.new(),
  pub readonly pace: Pace = Pace.new(),
  is_outage_reported: Bool = false,
}

pub fn Retries.new() -> Retries { Retries {} }

// The desk has refused the picture, or its file can't be used.
pub fn Retries.note_setback(edit self, picture: Picture, reason: Str) {
  @stalls.clear(picture.shot.id)
  @setbacks.add(picture, reason, Clock.monotonic())
}

pub fn Retries.note_server_error(edit self, picture: Picture, reason: Str) {
  @stalls.add_error(picture, reason, Clock.monotonic())
}

// Returns how long to wait after a 5xx or a bad connection.
pub fn Retries.note_failed_call(edit self, picture: Picture, reason: Str) -> Duration {
  is_expected = @stalls.sleeping.has(picture.shot.id)
  if not is_expected and not @is_outage_reported {
    warn("the desk is unavailable, trying again: {reason}")
    @is_outage_reported = true
  }

  @pace.note_failure(is_expected)
}

// The desk has answered a question, which gets no picture any further.
pub fn Retries.note_answer(edit self) { @pace.note_answer() }

// The picture has got further than before.
pub fn Retries.note_progress(edit self, picture: Picture) { @stalls.clear(picture.shot.id) }

// The desk has taken something.
pub fn Retries.note_success(edit self, picture: Picture) {
  @setbacks.clear(picture)
  if @is_outage_reported { warn("the desk is back") }
  @is_outage_reported = false
  @pace.reset()

  // While there's other work, stalled pictures wake only here, so they can't take all of the time.
  _ = @stalls.wake(Clock.monotonic(), time_lost: @pace.last_delay)
}

pub fn Retries.renew_tries(edit self) { @pace.reset() }

// Returns whether any stalled pictures were due to wake.
pub fn Retries.wake_stalled(edit self) -> Bool { @stalls.wake(Clock.monotonic()) }

pub fn Retries.end_outdated(edit self, pictures: [Picture]) {
  @setbacks.end_outdated(pictures)
  @stalls.end_outdated(pictures)
}

pub fn Retries.problems(self, pictures: [Picture]) -> List<Text> {
  overruled = pictures
    .filter(picture => picture.is_overruled())
    .map(picture => "{picture.file}: the desk keeps changing its caption, so reword it")
  @setbacks.problems(pictures) + @stalls.problems(pictures) + overruled
}
