import system { FakeDisk }
import time
import ./picture { Shot }
import ./ratings { Pick }

with Fs, Disk, FileInfo, FileControl = FakeDisk.new()

fn open_with(ids: [Str]) -> Store {
  io.make_folders("match")
  var store = Store.open("match")
  for id in ids {
    store.change(
      (edit ledger) => {
        ledger.admit("{id}.jpg", Shot { id, taken: none }, Pick { stars: 5, caption: "Goal" }, 10s)
      } catch _ {
        panic("it's new")
      }
    )
  }

  store
}

test "a change outlasts a power cut" {
  var store = open_with(["a"])
  store.record(0, :started)
  Disk.restart(each(0..10))
  expect read_ledger("match") == store.ledger
}

test "a camera's time is read back exactly, however wrong its clock is" {
  moment = each("0000-01-01T00:00:00Z", "1969-12-31T23:59:59.999Z", "9999-12-31T23:59:59.999Z")
  shot = Shot { id: "a", taken: time.parse(moment) else panic("it's a time") }
  var store = open_with([])
  store.change(
    (edit ledger) => {
      ledger.admit("a.jpg", shot, Pick { stars: 5, caption: "Goal" }, 10s)
    } catch _ {
      panic("it's new")
    }
  )

  expect read_ledger("match").pictures.map(picture => picture.shot) == [shot]
}

test "what has been renamed is still saved under its first name" {
  var store = open_with(["a", "b"])
  store.record(0, :started)
  store.record(0, :stays_first)
  store.change((edit ledger) => ledger.withdraw("b.jpg", none))
  store.record(1, :canceled)

  saved = io.read_text("match/.sideline/ledger.json")
  expect saved.contains(`"failed_as_first":true`) and saved.contains(`"stage":"ruled_out"`)
}

test "a change that can't be saved isn't made" {
  var store = open_with(["a"])
  Fs.free_bytes = 0
  expect store.record(0, :started) fails io.Error { reason: :full, .. }
  expect store.ledger.pictures[0].stage is :waiting
}

test "a damaged ledger is refused, and left as it is" {
  Fs.write_file("match/.sideline/ledger.json", `{"pictures":[`)
  expect Store.open("match") fails error.Error(_)
  expect io.read_text("match/.sideline/ledger.json") == `{"pictures":[`
}

test "a mistyped folder isn't created" {
  expect Store.open("mtach") fails io.Error { reason: :missing, .. }
  expect read_ledger("mtach") fails io.Error { reason: :missing, .. }
}

test "tidying keeps the copies that are still needed" {
  var store = open_with(["a", "b"])
  for picture in store.ledger.pictures { store.keep(picture, :preview, "pixels") }
  store.change((edit ledger) => ledger.withdraw("a.jpg", none))
  store.tidy()
  expect io.list_names("match/.sideline/outbox") == ["b.preview.jpg"]
}
