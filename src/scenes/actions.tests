// What the scenes do to the folder, the command and the desk.
import server/scenarios {
  Behavior, CommandResult, HostProcess, PeerResponse, Peers, becomes_true, remove_file, run_command,
  set_peer, set_peer_behavior, start_command, wait, write_file,
}
import ../fake_desk { CallKind, FakeDesk }
import ../main { with_a_desk }
import ../samples { camera_file, tagged, with_block }
import ./observations { editors_see, id_at, preview_hash_at }

with scenarios, Peers = FakeDesk {}

pub const teams = "side,number,name,team\nh,9,Ada,Rovers\na,1,Inês,United\n"

pub fn with_a_roster(story: fn()) {
  with_a_desk(() => {
    write_file("match/roster.csv", teams)
    story()
  })
}

// The goal has two pictures, and the save, a minute later, has one. Nothing is rated yet.
pub fn with_three_pictures(story: fn()) {
  with_a_roster(() => {
    shoot([("goal1.jpg", 0), ("goal2.jpg", 2), ("save.jpg", 62)])
    story()
  })
}

// ## The folder

// Each file is its name and the second when it was taken.
pub fn shoot(files: [(Str, u8)]) {
  for (file, second) in files { write_file("match/{file}", camera_file(second)) }
}

// Writes a picture with these stars and this caption in its own XMP.
pub fn save(file: Str, second: u8, stars: Int?, caption: Str? = none) {
  write_file("match/{file}", tagged(camera_file(second), stars, caption))
}

pub fn rate(lines: Str) { write_file("match/ratings.txt", lines) }

pub fn retagged(file: [u8], words: Str = "Rovers") -> List<u8> { with_block(file, :iptc, words) }

pub fn lose_record() { remove_file("match/.sideline/ledger.json") }

// The stars that one place gives a picture.
pub type Stamping = unrated | rejected | weak | picked

pub table stars_for(stamping: Stamping) -> Int? {
  :unrated  => none
  :rejected => -1
  :weak     => 1
  :picked   => 5
}

// ## Runs

pub fn send_once() -> CommandResult { run_command("send match --once") }

pub fn send_xmp() -> CommandResult { run_command("send match --once --xmp") }

// Gives goal1.jpg each caption in turn, and runs until editors have everything.
pub fn send_by_line(captions: [Str] = ["Goal"]) {
  for caption in captions {
    rate("goal1.jpg 5 {caption}")
    expect send_once().exit_code == 0
  }
}

// Saves a.jpg with 5 stars and this caption, and leaves its full size still to go.
pub fn send_preview_by_xmp(caption: Str) {
  save("a.jpg", 0, 5, caption)
  Peers.takes_full_sizes = false
  expect send_xmp().exit_code == 1 and Peers.feed.size == 1
  Peers.takes_full_sizes = true
}

// Saves a.jpg with 5 stars, and returns the run once editors have everything.
pub fn send_by_xmp_and_keep_watching() -> HostProcess {
  save("a.jpg", 0, 5, "Goal")
  process = start_command("send match --xmp")
  editors_see("a.jpg full size")
  process
}

// Runs until goal1.jpg has been offered, and every try has met this fault.
pub fn offer_goal(fault: PeerResponse) {
  rate("goal1.jpg 5 Goal")
  set_peer_behavior("desk", Behavior { path: "/pictures", response: fault })
  expect send_once().exit_code == 3
  set_peer("desk", :ok)
}

// Starts a run that keeps watching, and returns when a large goal1.jpg is partly at the desk.
pub fn start_large_upload(size: Size = 200_000) -> HostProcess {
  write_file("match/goal1.jpg", camera_file(0, padding: size))
  rate("goal1.jpg 5 Goal")
  set_peer("desk", :slow(3s))
  process = start_command("send match")
  expect becomes_true(2m, () => Peers.bytes_sent > 50_000)
  process
}

pub type Episode = caption_sent | run_in_outage | offer_unanswered | record_lost
pub type Past = List<Episode> where it.size <= 6

// Every run has a new caption for goal1.jpg.
pub fn live_through(past: Past) {
  for at, episode in past {
    rate("goal1.jpg 5 Goal {at}")
    match episode {
      :caption_sent => {}
      :run_in_outage => set_peer("desk", :down)
      :offer_unanswered => {
        set_peer_behavior("desk", Behavior { path: "/pictures", response: :late(1ms) })
      }
      :record_lost => {
        lose_record()
        continue
      }
    }

    expect send_once().exit_code == if episode is :caption_sent { 0 } else { 3 }
    wait(1s)
    set_peer("desk", :ok)
  }
}

// ## The desk

// A call about one picture that gets a 500 every time.
pub table Fault      | call: CallKind | stops_preview: Bool {
  preview_question   | :question      | true
  preview_piece      | :piece         | true
  publication        | :publication   | true
  full_size_question | :question      | false
  full_size_piece    | :piece         | false
  attachment         | :attachment    | false
}

pub fn break_desk(fault: Fault, second: u8) {
  hash = if fault is :preview_question | :preview_piece {
    preview_hash_at(second)
  } else {
    id_at(second)
  }

  Peers.broken.add((fault.call, hash))
}
