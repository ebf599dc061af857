// How soon to call the desk again after a failure, whichever picture the next call is for.

// How long to wait after each failure in a row. A run that keeps watching repeats the last one.
const retry_delays: [Duration] = [1s, 1s, 2s, 3s, 5s, 5s, 5s, 5s]

pub type Pace {
  failures: Size = 0,  // This counts the calls that have failed since the desk last took something.
  unanswered: Size = 0,  // This counts those since it last answered anything, even a question.
  pub readonly last_delay: Duration = 0s,
}

pub fn Pace.new() -> Pace { Pace {} }

pub fn Pace.note_answer(edit self) { @unanswered = 0 }

pub fn Pace.reset(edit self) {
  @failures = 0
  @unanswered = 0
}

// Returns how long to wait. A stalled picture is expected to fail, so that delays nothing if the
// call before it was answered.
pub fn Pace.note_failure(edit self, is_expected: Bool) -> Duration {
  @last_delay = if is_expected and @unanswered == 0 {
    0s
  } else {
    retry_delays[min(@failures, retry_delays.size - 1)]
  }

  @failures += 1
  @unanswered += 1
  @last_delay
}

// Whether a single run gives up if its next call fails.
pub fn Pace.is_on_last_try(self) -> Bool { @failures == retry_delays.size }

pub fn Pace.looks_like_outage(self) -> Bool { @unanswered > 1 }
