// Pictures that the desk keeps answering with a 5xx. A stalled picture sleeps after each try, so
// that other work can pass. They all wake together, so each has its turn before any has another.
import ./picture { Picture, Wish }

const errors_to_stall = 3
const sleep_time = 5s

// The 5xx answers since a picture last got any further.
data Errors { wish: Wish, count: Size = 0, reason: Text = "" }

pub type Stalls {
  by_id: Map<Text, Errors> = Map(),
  pub readonly sleeping: Set<Text> = Set(),
  sleep_began: MonotonicTime? = none,
}

pub fn Stalls.new() -> Stalls { Stalls {} }

pub fn Stalls.add_error(edit self, picture: Picture, reason: Str, now: MonotonicTime) {
  edit errors = @by_id.get_or_insert(picture.shot.id, Errors { wish: picture.wish })

  // A stalled picture keeps its reason, or it would be reported again whenever that changed.
  if errors.count < errors_to_stall {
    errors.count += 1
    errors.reason = reason
  }

  if errors.count == errors_to_stall {
    @sleeping.add(picture.shot.id)
    @sleep_began = now
  }
}

pub fn Stalls.clear(edit self, id: Str) {
  _ = @by_id.swap_remove(id)
  _ = @sleeping.swap_remove(id)
}

// The count starts again when the photographer asks for something else, so a withdrawal never waits
// for its own picture to wake.
pub fn Stalls.end_outdated(edit self, pictures: [Picture]) {
  for id, errors in copy @by_id {
    if not pictures.any(picture => picture.shot.id == id and picture.wish == errors.wish) {
      @clear(id)
    }
  }
}

// Wakes them if it's been long enough, not counting `time_lost`, and returns whether it did.
pub fn Stalls.wake(edit self, now: MonotonicTime, time_lost: Duration = 0s) -> Bool {
  began = @sleep_began else return false
  if now - began - time_lost < sleep_time { return false }

  @sleeping = Set()
  @sleep_began = none
  true
}

// The ids of the stalled pictures, whether they're sleeping or awake.
pub fn Stalls.ids(self) -> Set<Text> {
  Set.of(@by_id.keys().filter(id => @by_id[id].count == errors_to_stall))
}

pub fn Stalls.problems(self, pictures: [Picture]) -> List<Text> {
  ids = @ids()
  pictures
    .filter(picture => ids.has(picture.shot.id))
    .map(
      picture => "{picture.file}: the desk keeps failing on it: {@by_id[picture.shot.id].reason}"
    )
}
