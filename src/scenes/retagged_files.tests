// When a photo browser rewrites a picture's tags.
import server/scenarios {
  Behavior, Checkpoint, CommandResult, Peers, checkpoint, read_file, remove_file, set_peer,
  set_peer_behavior, wait, write_file,
}
import ../fake_desk { FakeDesk, Item }
import ../folder
import ../samples { camera_file, tagged, tags, untimed_file }
import ./actions {
  Stamping, lose_record, offer_goal, rate, retagged, save, send_by_line, send_once, send_xmp,
  stars_for, with_a_roster, with_three_pictures,
}
import ./observations { id_at, names_reported }

with scenarios, Peers = FakeDesk {}

test "a retagged copy isn't sent, and withdrawing it takes back the picture with one call" {
  with_three_pictures(() => {
    send_by_line()
    write_file("match/copy.jpg", retagged(camera_file(0)))
    rate("goal1.jpg 5 Goal\ncopy.jpg 5 Again")
    expect send_once() == CommandResult {
      exit_code: 1,
      stderr: "sideline: copy.jpg: it's the same picture as goal1.jpg\n",
    }

    since = checkpoint()
    rate("copy.jpg withdraw")
    expect send_once() == CommandResult { stdout: "goal1.jpg: notice 1, withdrawn\n" }
    expect since.outgoing_calls("").size == 1
  })
}

test "retagging and renaming doesn't bring back a withdrawn picture" {
  with_three_pictures(() => {
    if each(true, false) { send_by_line() }
    rate("goal1.jpg withdraw")
    expect send_once().exit_code == 0

    write_file("match/copy.jpg", retagged(camera_file(0)))
    rate("copy.jpg 5 Goal")
    expect send_once() == CommandResult {
      exit_code: 1,
      stderr: "sideline: copy.jpg: it was withdrawn, which can't be undone\n",
    }
  })
}

test "a retagged picture with no time isn't taken for another with its name" {
  with_three_pictures(() => {
    write_file("match/goal1.jpg", untimed_file(0))
    send_by_line()
    write_file("match/goal1.jpg", retagged(untimed_file(0)))
    rate("goal1.jpg 5 Own goal")
    expect send_once() == CommandResult { stdout: "goal1.jpg: notice 1, a correction\n" }
  })
}

test "a picture that's retagged before it's offered keeps its turn, and goes as it then stood" {
  with_three_pictures(() => {
    rate("goal1.jpg 5 Goal\nsave.jpg 5 Save")
    set_peer("desk", :down)
    expect send_once().exit_code == 3

    // Only goal1.jpg has started.
    (goal, save) = (retagged(camera_file(0)), retagged(camera_file(62)))
    write_file("match/goal1.jpg", goal)
    if each(false, true) {
      write_file("match/save.jpg", save)
      expect send_once().exit_code == 3
    }

    write_file("match/save.jpg", save)
    set_peer("desk", :ok)
    expect send_once().exit_code == 0
    expect Peers.feed[..2] == ["goal1.jpg in play 1: Goal", "save.jpg in play 2: Save"]
    expect Peers.items.keys() == [folder.digest(goal), folder.digest(save)]
    expect Peers.items.values().all(item => item.has_full_size)
  })
}

test "a picture that's retagged after it's offered goes as it stood then" {
  with_three_pictures(() => {
    offer_goal(each(:drop, :late(1ms)))
    write_file("match/goal1.jpg", retagged(camera_file(0)))
    expect send_once().exit_code == 0
    expect Peers.items.keys() == [id_at(0)] and Peers.feed.last() == "goal1.jpg full size"
  })
}

// Makes the record look as it did before pictures had fingerprints.
fn age_record() {
  var record = read_file("match/.sideline/ledger.json") else panic("there's a record")
  while record.contains("fingerprint") {
    (earlier, some(later)) = record.cut_text("fingerprint") else panic("it's there")
    end = later.find('}') else panic("it's the last member of an object")
    record = earlier.cut_last(',').0 + later[end..]
  }

  write_file("match/.sideline/ledger.json", record)
}

test "a picture in an earlier build's record isn't published again when it's retagged" {
  with_three_pictures(() => {
    (has_time, is_seen_first) = each((true, true), (true, false), (false, true))
    original = if has_time { camera_file(0) } else { untimed_file(0) }
    write_file("match/goal1.jpg", original)
    send_by_line()
    is_withdrawn = each(false, true)
    if is_withdrawn {
      rate("goal1.jpg withdraw")
      expect send_once().exit_code == 0
    }

    age_record()
    rate("")
    if is_seen_first { _ = send_once() }
    for file in ["goal1.jpg", "copy.jpg"] { write_file("match/{file}", retagged(original)) }
    rate("copy.jpg 5 Again")
    run = send_once()
    expect run.stdout == "" and names_reported(run).has("copy.jpg")

    rate("copy.jpg withdraw")
    expect send_once().exit_code == 0 and Peers.feed[2..] == ["goal1.jpg notice 1: withdrawn"]
  })
}

test "without the record, putting back a retagged file's original lets it be withdrawn" {
  with_three_pictures(() => {
    send_by_line()
    lose_record()
    write_file("match/goal1.jpg", retagged(camera_file(0)))
    rate("goal1.jpg withdraw")
    expect send_once().stdout == "goal1.jpg: this version of the file was never published\n"

    write_file("match/goal1.jpg", camera_file(0))
    expect send_once().exit_code == 0 and Peers.feed.last() == "goal1.jpg notice 1: withdrawn"
  })
}

// ## Drawn retagging
// Two pictures move among three names. These checks know only the folder and the desk.

type Subject = timed | untimed
type Slot = a | b | c

type Tagging =
  | save(Slot, Subject, Stamping)
  | delete(Slot)
  | sidecar(Slot, Stamping)
  | pick_by_line(Slot)
  | lose_answers

type Taggings = List<List<Tagging>> where it.size <= 6

// `doubtful` has each name that has held both pictures, whose sidecar may be about either.
data Browser {
  files: Map<Slot, (Subject, Stamping)> = Map(),
  sidecars: Map<Slot, Stamping> = Map(),
  lines: Text = "",
  versions: Map<Text, Subject> = Map(),
  first_subjects: Map<Slot, Subject> = Map(),
  doubtful: Set<Slot> = Set(),
}

fn Browser.make(edit self, tagging: Tagging) {
  match tagging {
    :save(slot, subject, stamping) => {
      original = if subject is :timed { camera_file(0) } else { untimed_file(60) }
      file = tagged(original, stars_for(stamping), "{subject.name} {@versions.size}")
      write_file("match/{slot.name}.jpg", file)
      @files[slot] = (subject, stamping)
      @versions[folder.digest(file)] = subject
      if @first_subjects.get_or_insert(slot, subject) != subject { @doubtful.add(slot) }
    }
    :delete(slot) => if @files.swap_remove(slot) is not none {
      remove_file("match/{slot.name}.jpg")
    }
    :sidecar(slot, stamping) => {
      write_file("match/{slot.name}.xmp", tags(stars_for(stamping)))
      @sidecars[slot] = stamping
    }
    :pick_by_line(slot) => {
      @lines.add("{slot.name}.jpg 4\n")
      rate(@lines)
    }
    :lose_answers => set_peer_behavior(
      "desk",
      Behavior { path: "/pictures", response: :late(1ms) },
      optional: true,
    )
  }
}

fn Browser.stamping(self, slot: Slot) -> Stamping? {
  if @sidecars.get(slot) is some(stamping) and stamping is not :unrated { return stamping }
  @files.get(slot)?.1
}

fn Browser.slots_with(self, subject: Subject, stamping: Stamping) -> List<Slot> {
  Slot.all.filter(slot => @files.get(slot)?.0 == subject and @stamping(slot) == stamping)
}

fn Browser.item(self, subject: Subject) -> Item? {
  ids = Peers.items.keys().filter(id => @versions[id] == subject)
  expect ids.size <= 1
  Peers.items[try ids.first()]
}

fn Browser.expect_fair_run(self, earlier: Item?, subject: Subject, since: Checkpoint, is_up: Bool) {
  rejects = @slots_with(subject, :rejected)
  may_be_rejected =
    not rejects.is_empty() or @files.any((_, file) => file == (subject, Stamping.rejected))
  if may_be_rejected {
    for id, version in @versions {
      offers = since.outgoing_calls("PUT /pictures/{id}").filter(call => call.contains("preview"))
      expect version != subject or offers.is_empty()
    }
  }

  item = @item(subject) else {
    // Unless it may be rejected, a pick goes out if it has a name that no other picture has had.
    expect not is_up
      or may_be_rejected
      or @slots_with(subject, :picked).all(slot => @doubtful.has(slot))
    return
  }

  expect item.captions.all(caption => caption.starts_with(subject.name))
  is_certain = rejects.any(slot => not @doubtful.has(slot) or @sidecars.get(slot) != :rejected)
  if is_up and is_certain { expect item.is_withdrawn }
  if earlier is none { expect not item.is_withdrawn }
}

test "however pictures are retagged, each is published once, and withdrawn just if it's rejected" (
  rounds: Taggings,
) {
  set_time_limit(120s)
  with_a_roster(() => {
    var browser = Browser {}, ever_rejected = Set<Subject>()
    for taggings in rounds {
      earlier = Subject.all.map(subject => browser.item(subject))
      for tagging in taggings { browser.make(tagging) }

      since = checkpoint()
      _ = send_xmp()
      wait(1s)
      set_peer("desk", :ok)
      for subject in Subject.all {
        browser.expect_fair_run(
          earlier[Int(subject)],
          subject,
          since,
          not taggings.has(:lose_answers),
        )

        item = browser.item(subject) else continue
        slot = Slot.from_name(item.file.cut('.').0) else panic("it's one of the three")
        is_left_behind = not browser.files.has(slot) and browser.stamping(slot) == :rejected
        if is_left_behind or not browser.slots_with(subject, :rejected).is_empty() {
          ever_rejected.add(subject)
        }

        expect ever_rejected.has(subject) or not item.is_withdrawn
      }
    }
  })
}
