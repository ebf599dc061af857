// What the scenes can see: what editors have, what a run reported, and the status list.
import server/scenarios { CommandResult, Peers, becomes_true, run_command }
import ../fake_desk { FakeDesk, Item }
import ../folder
import ../photographer { Frame, Photographer }
import ../preview
import ../samples { camera_file }

with scenarios, Peers = FakeDesk {}

pub fn id_at(second: u8) -> Text { folder.digest(camera_file(second)) }

pub fn preview_hash_at(second: u8) -> Text { folder.digest(preview.make(camera_file(second))) }

pub fn published_as(file: Str) -> Item? {
  Peers.items.values().filter(item => item.file == file).first()
}

pub fn editors_see(line: Str) { expect becomes_true(2m, () => Peers.feed.has(line)) }

pub fn names_reported(run: CommandResult) -> List<Text> {
  run.stderr.lines().map(line => copy line.trim_prefix("sideline: ").cut(':').0).sorted()
}

pub fn status_rows() -> List<List<Text>> { rows_of(run_command("status match").stdout) }

// The cells of each picture's row in the status list. These tests' captions have no double spaces.
pub fn rows_of(list: Str) -> List<List<Text>> {
  list.lines()
    .filter(line => line.get(0) is some('0'..='9'))
    .map(
      line => line.split_text("  ")
        .filter(cell => not cell.is_empty())
        .map(cell => copy cell.trim())
    )
}

// Compares the whole list with what the desk has. No run may be sending.
pub fn expect_honest_status() {
  status = run_command("status match")
  expect status.exit_code == 0
  rows = rows_of(status.stdout)
  for row in rows { expect_honest_row(row) }
  for _, item in Peers.items { expect rows.count(row => row[1] == item.file) == 1 }

  covered = Set.of(rows.filter(row => row[2] is "preview" | "full size").map(row => row[0]))
  expect rows.is_empty() or status.stdout.contains("Editors have a picture of {covered.size} of ")
}

fn expect_honest_row(row: [Text]) {
  [play, file, holding, notices, _, caption] = row else panic("a row has six cells")
  if holding is "nothing" | "unconfirmed" {
    expect notices == "0" and caption == "-"
    expect holding == "unconfirmed" or published_as(file) is none
    return
  }

  item = published_as(file) else panic("editors don't have {file}")
  expect play == "{item.play}"

  // The desk can be one notice ahead only if the list says so.
  count = notices.trim_suffix(" +1?").to_int() else panic("it's a count")
  expect item.notices.size == count or (item.notices.size == count + 1 and notices.ends_with("?"))
  match holding {
    "preview" => expect item.captions.get(count) == caption
    "full size" => expect item.captions.get(count) == caption and item.has_full_size
    "withdrawal" => expect item.is_withdrawn and notices == "{item.notices.size}" and caption == "-"
    else => panic("{holding} isn't something that editors can have")
  }
}

pub fn items_of(photographer: Photographer, frame: Frame) -> List<Item> {
  Peers.items.values().filter(item => photographer.names(frame).has(item.file))
}

pub fn expect_up_to_date(photographer: Photographer) {
  for frame in Frame.all {
    items = items_of(photographer, frame)
    for item in items {
      expect item.is_withdrawn == photographer.withdrawn.has(frame)
      if photographer.caption(frame) is some(caption) {
        expect item.caption == caption and item.has_full_size
      }
    }

    expect photographer.ratings.has(frame) or items.is_empty()

    // Only a new edit under a new name is a new picture.
    file = photographer.files[frame]
    expect items.size <= if file.edits > 0 and file.renames > 0 { 2 } else { 1 }
    if photographer.is_ready(frame) {
      expect published_as(photographer.name(frame)) is not none
        or Peers.items.has(folder.digest(photographer.contents(frame)))
    }

    for other in Frame.all {
      for other_item in items_of(photographer, other) {
        expect items.all(item => (item.play == other_item.play) == (frame.play == other.play))
      }
    }
  }
}
