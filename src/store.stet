// What the command keeps between runs, in .sideline inside the photographer's folder.
import error
import io
import json
import ./ledger { Ledger }
import ./picture { Event, Picture }

pub table Version | suffix: Str {
  preview         | "preview.jpg"
  full_size       | "jpg"
}

// `ledger` is always the one that's on the disk.
pub type Store { home: Path, lock: io.Lock, pub readonly ledger: Ledger }
  // `change` hands out the whole ledger, but nothing may put an older or emptier one in its place.
  claim every method { @ledger.can_follow(old @ledger) }

fn home_in(folder: Path) -> Path {
  if not io.exists(folder) { fail io.error(folder, :missing) }
  "{folder}/.sideline"
}

// This takes no lock, so it can be used while another run is sending.
pub fn read_ledger(folder: Path) -> Ledger {
  home = home_in(folder)
  saved = io.read("{home}/ledger.json") catch io.Error { reason: :missing, .. } {
    return Ledger.empty()
  }

  json.decode_saved<Ledger>(saved) catch e {
    fail error.other(".sideline/ledger.json is damaged: {e}")
  }
}

pub fn Store.open(folder: Path) -> Store {
  home = home_in(folder)
  io.make_folders("{home}/outbox")
  lock = io.lock("{home}/lock", wait: 0s) catch io.Error { reason: :busy, .. } {
    fail error.other("another run is already sending from this folder")
  }

  // A run that was killed may not have synced its last save, and this one is about to rely on it.
  ledger = read_ledger(folder)
  save(home, ledger)
  Store { home, lock, ledger }
}

fn save(home: Path, ledger: Ledger) { io.save("{home}/ledger.json", json.encode(ledger)) }

pub fn Store.change<T: Owned>(edit self, change: fn(edit Ledger) -> T) -> T {
  // A change counts only once it's saved.
  claim @ledger == (old @ledger) or (last save(_, saved) returned _ and saved == @ledger)

  var changed = copy @ledger
  outcome = change(edit changed)
  if changed != @ledger {
    save(@home, changed)
    @ledger = changed
  }

  outcome
}

pub fn Store.record(edit self, at: Size, event: Event) {
  claim if fails { @ledger == old @ledger }
  claim if succeeds {
    @ledger.pictures.size == (old @ledger).pictures.size
      and every other, was in (old @ledger).pictures {
        now = @ledger.pictures[other]
        if other == at { now.results_from(was, event) } else { now == was }
      }
  }

  @change((edit ledger) => ledger.record(at, event))
}

// ## The problems that the latest run found, for the status list

pub fn Store.save_problems(self, problems: [Text]) {
  io.save("{@home}/problems.txt", problems.map(problem => "{problem}\n").join(""))
}

pub fn read_problems(folder: Path) -> List<Text> {
  home = home_in(folder)
  saved = io.read_text("{home}/problems.txt") catch io.Error { reason: :missing, .. } { "" }
  saved.lines().map(line => copy line)
}

// ## The outbox
// It has a copy of each picture that's under way, so that the full size matches the preview
// whatever becomes of the photographer's file.

pub fn Store.outbox_path(self, picture: Picture, version: Version) -> Path {
  "{@home}/outbox/{picture.shot.id}.{version.suffix}"
}

pub fn Store.keep(self, picture: Picture, version: Version, contents: [u8]) {
  io.save(@outbox_path(picture, version), contents)
}

pub fn Store.has_copies(self, picture: Picture) -> Bool {
  Version.all.all(version => io.exists(@outbox_path(picture, version)))
}

// Removes every copy that won't be read again.
pub fn Store.tidy(self) {
  needed = Set.of(
    @ledger.pictures
      .filter(picture => not picture.has_full_size and picture.wish is not :withdraw)
      .map(picture => picture.shot.id)
  )

  for name in io.list_names("{@home}/outbox") {
    if not needed.has(name.cut('.').0) { io.remove("{@home}/outbox/{name}", durable: false) }
  }
}
