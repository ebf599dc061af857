// Pictures that are set aside for a while, so that one which the desk refuses, or which turns out
// to be damaged, doesn't stop the rest.
import ./picture { Picture, Wish }

const retry_after = 1m

data Setback { wish: Wish, since: MonotonicTime, reason: Text }

pub type Setbacks { by_id: Map<Text, Setback> = Map() }

pub fn Setbacks.new() -> Setbacks { Setbacks {} }

pub fn Setbacks.add(edit self, picture: Picture, reason: Str, now: MonotonicTime) {
  claim @by_id.get(picture.shot.id) is some(added)
    and added.wish == picture.wish
    and added.since == now
  claim every id: Text {
    id == picture.shot.id or @by_id.get(id) == (old @by_id).get(id)
  }

  @by_id[picture.shot.id] = Setback { wish: picture.wish, since: now, reason }
}

pub fn Setbacks.clear(edit self, picture: Picture) { _ = @by_id.swap_remove(picture.shot.id) }

// A setback ends as soon as the photographer asks for something else, so that a refused caption
// doesn't delay the next one, or a withdrawal.
pub fn Setbacks.end_outdated(edit self, pictures: [Picture]) {
  // It's forgotten, so it doesn't return if the photographer goes back to the earlier wish.
  claim every picture in pictures {
    if @by_id.get(picture.shot.id) is some(setback) { setback.wish == picture.wish }
  }

  for picture in pictures {
    if @of(picture) is none { @clear(picture) }
  }
}

fn Setbacks.of(self, picture: Picture) -> read Setback? {
  setback = try @by_id.get(picture.shot.id)
  if setback.wish == picture.wish { setback } else { none }
}

// The ids of the pictures that shouldn't be tried now. Without a time, none is due for a retry.
pub fn Setbacks.set_aside(self, pictures: [Picture], now: MonotonicTime?) -> Set<Text> {
  // A picture is set aside for a minute after its own setback, while its wish is what it was then.
  claim every id: Text {
    result.has(id) == any picture in pictures {
      picture.shot.id == id
        and @by_id.get(id) is some(setback)
        and setback.wish == picture.wish
        and if now is some(time) { time - setback.since < 60s }
    }
  }

  var ids = Set<Text>()
  for picture in pictures {
    setback = @of(picture) else continue
    is_due = now is some(time) and time - setback.since >= retry_after
    if not is_due { ids.add(picture.shot.id) }
  }

  ids
}

pub fn Setbacks.problems(self, pictures: [Picture]) -> List<Text> {
  pictures.filter_map(picture => @of(picture).map(setback => "{picture.file}: {setback.reason}"))
}
