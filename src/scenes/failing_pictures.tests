// When the desk refuses a picture or keeps failing on it, or its file is damaged.
import server/scenarios {
  Behavior, CommandResult, PeerResponse, Peers, becomes_true, checkpoint, remove_file, run_command,
  set_peer, set_peer_behavior, start_command, wait, write_file,
}
import ../fake_desk { FakeDesk, Link }
import ../folder
import ../main { with_a_desk }
import ../photographer { Frame, Photographer }
import ../samples { camera_file }
import ./actions { Fault, break_desk, offer_goal, rate, send_once, with_three_pictures }
import ./observations { editors_see, expect_up_to_date, id_at, preview_hash_at, published_as }

with scenarios, Peers = FakeDesk {}

test "a refused picture doesn't hold up the others" {
  with_three_pictures(() => {
    Peers.banned_word = "Blimey"
    rate("goal1.jpg 5 Blimey\nsave.jpg 3 Save")
    run = send_once()
    expect run.exit_code == 1
    expect run.stderr
      == "sideline: goal1.jpg: the desk refused it: mind your language (status 422)\n"
    expect Peers.feed == ["save.jpg in play 2: Save", "save.jpg full size"]
  })
}

test "a refused picture is tried again a minute later" {
  with_three_pictures(() => {
    Peers.banned_word = "Blimey"
    rate("goal1.jpg 5 Blimey")
    since = checkpoint()
    _ = start_command("send match")
    wait(55s)
    expect since.outgoing_calls("PUT /pictures").size == 1

    Peers.banned_word = none
    editors_see("goal1.jpg full size")
  })
}

test "a refusal doesn't return when a caption is changed and then changed back" {
  with_three_pictures(() => {
    Peers.banned_word = "Blimey"
    rate("goal1.jpg 5 Blimey")
    process = start_command("send match")
    expect becomes_true(5s, () => process.stderr().contains("refused"))

    // The new caption gets through, but its answer is lost.
    set_peer_behavior("desk", Behavior { path: "/pictures", response: :late(1ms) })
    rate("goal1.jpg 5 Goal")
    editors_see("goal1.jpg in play 1: Goal")

    Peers.banned_word = none
    rate("goal1.jpg 5 Blimey")
    set_peer("desk", :ok)
    expect becomes_true(10s, () => Peers.feed.has("goal1.jpg notice 1: Blimey"))
  })
}

test "a refused correction leaves no gap, and doesn't delay a withdrawal" {
  with_three_pictures(() => {
    Peers.banned_word = "Blimey"
    rate("goal1.jpg 5 Goal")
    process = start_command("send match")
    editors_see("goal1.jpg full size")

    rate("goal1.jpg 5 Blimey")
    expect becomes_true(5s, () => process.stderr().contains("refused"))
    rate("goal1.jpg withdraw")
    expect becomes_true(5s, () => Peers.feed.has("goal1.jpg notice 1: withdrawn"))
  })
}

test "a picture whose pixels are damaged gives way to the next best" {
  with_three_pictures(() => {
    whole = camera_file(0)
    write_file("match/goal1.jpg", concat([whole[..whole.size - 3], [0xff, 0xd9]]))
    rate("goal1.jpg 5 Goal\ngoal2.jpg 4 Joy")
    run = send_once()
    expect run.exit_code == 1 and run.stderr == "sideline: goal1.jpg: the file is damaged\n"
    expect Peers.feed == ["goal2.jpg in play 1: Joy", "goal2.jpg full size"]
  })
}

test "a copy that's been deleted from the outbox doesn't stop other pictures" {
  with_three_pictures(() => {
    offer_goal(:drop)
    remove_file("match/.sideline/outbox/{folder.digest(camera_file(0))}.jpg")
    rate("goal1.jpg 5 Goal\nsave.jpg 3 Save")
    run = send_once()
    expect run.exit_code == 1 and run.stderr.starts_with("sideline: goal1.jpg: its copy has gone")
    expect Peers.feed.last() == "save.jpg full size"
  })
}

// ## When the desk fails on some pictures

test "a first preview that keeps getting a 500 lets other plays pass, but no full size" {
  with_three_pictures(() => {
    write_file("match/card.jpg", camera_file(130))
    rate("goal1.jpg 5 Goal\nsave.jpg 4 Save\ncard.jpg 3 Card")
    Peers.broken.add((:publication, id_at(0)))
    run = send_once()
    expect Peers.feed == ["save.jpg in play 2: Save", "card.jpg in play 3: Card"]
    problem = "goal1.jpg: the desk keeps failing on it: status 500\n"
    expect run.exit_code == 3 and run.stderr.contains(problem)
    expect run_command("status match").stdout.contains(problem)

    Peers.broken = Set()
    expect send_once().exit_code == 0
    expect Peers.feed[2..] == [
      "goal1.jpg in play 1: Goal",
      "goal1.jpg full size",
      "save.jpg full size",
      "card.jpg full size",
    ]
  })
}

test "a picture is passed after its third 500, and is then tried about every 5 s" {
  with_three_pictures(() => {
    rate("goal1.jpg 5 Goal\nsave.jpg 4 Save")
    Peers.broken.add((:publication, id_at(0)))
    if each(false, true) { Peers.broken.add((:publication, id_at(62))) }

    since = checkpoint()
    process = start_command("send match")
    wait(4s)
    offers = since.outgoing_calls("PUT /pictures").map(call => call.contains("goal1.jpg"))
    expect offers[..4] == [true, true, true, false]

    wait(3s)
    reports = process.stderr()
    wait(57s)
    expect 11 <= since.outgoing_calls("PUT /pictures/{id_at(0)}").size - 3 <= 12
    expect reports.count("goal1.jpg") == 1 and process.stderr() == reports

    Peers.broken = Set()
    expect becomes_true(6s, () => Peers.feed.has("save.jpg full size"))
    expect not run_command("status match").stdout.contains("Needs attention")
  })
}

test "a failing withdrawal is still tried during a long upload, which goes on" {
  with_three_pictures(() => {
    Peers.broken.add((:cancellation, id_at(62)))
    Peers.link = Link { round_trip_ms: 100, kb_per_second: 8 }
    write_file("match/goal1.jpg", camera_file(0, padding: 480_000))
    rate("goal1.jpg 5 Goal\nsave.jpg withdraw")

    since = checkpoint()
    _ = start_command("send match")
    expect becomes_true(70s, () => Peers.feed.has("goal1.jpg full size"))
    expect since.outgoing_calls("PUT /pictures/{id_at(62)}").size - 3 >= 7
  })
}

test "a lost connection lets nothing pass, and blames no picture" {
  with_three_pictures(() => {
    rate("goal1.jpg 5 Goal\nsave.jpg 4 Save")
    response: PeerResponse = each(:drop, :stall, :status(429))
    set_peer_behavior("desk", Behavior { path: "/pictures/{id_at(0)}", response })
    run = send_once()
    expect run.exit_code == 3 and not run.stderr.contains(".jpg") and Peers.feed == []
  })
}

test "an upload that gets further isn't passed, though every piece gets a 500" {
  with_three_pictures(() => {
    write_file("match/goal1.jpg", camera_file(0, padding: 46_000))
    rate("goal1.jpg 5 Goal")
    Peers.fails_after_keeping_pieces = true
    run = send_once()
    expect run.exit_code == 0 and not reports_failing(run, "goal1.jpg")
  })
}

test "sending again what the desk has lost isn't getting further" {
  with_three_pictures(() => {
    rate("goal1.jpg 5 Goal\nsave.jpg 4 Save")
    Peers.broken.add((:publication, id_at(0)))
    Peers.loses_uploads_on_failing = true
    expect send_once().exit_code == 3 and Peers.feed == ["save.jpg in play 2: Save"]
  })
}

fn reports_failing(run: CommandResult, file: Str) -> Bool {
  run.stderr.contains(" {file}: the desk keeps failing")
}

test "whichever uploads the desk fails on, editors get all else that the order allows" (
  faults: [Fault?; 5],
) {
  set_time_limit(120s)
  with_a_desk(() => {
    var photographer = Photographer {}
    for frame in Frame.all {
      photographer.make(:rate(frame, 5, :goal))
      if faults[Int(frame)] is some(fault) { break_desk(fault, frame.second) }
    }

    sound = Frame.all.filter(frame => not (faults[Int(frame)]?.stops_preview else false))
    firsts: List<Frame> = [:goal1, :save1, :card]
    waiting = firsts.filter(frame => not sound.has(frame)).map(frame => frame.play)
    is_all_covered =
      waiting.size <= 1 and waiting.all(play => sound.any(frame => frame.play == play))

    run = send_once()
    expect run.exit_code == if faults.all(fault => fault is none) { 0 } else { 3 }
    for frame in Frame.all {
      (file, is_broken) = (photographer.name(frame), faults[Int(frame)] is not none)
      may_start = is_all_covered or firsts.has(frame) or waiting == [frame.play]
      expect (published_as(file) is not none) == (may_start and sound.has(frame))
      expect Peers.feed.has("{file} full size") == (is_all_covered and not is_broken)
      meets_fault = if sound.has(frame) { is_all_covered and is_broken } else { may_start }
      expect reports_failing(run, file) == meets_fault
      expect may_start or not Peers.uploads.has(preview_hash_at(frame.second))
    }

    Peers.broken = Set()
    expect send_once().exit_code == 0
    expect_up_to_date(photographer)
  })
}

// Each picture is a play of its own. `line` gives what follows its name in the ratings.
fn rate_plays(count: Size, line: fn(Int) -> Text) {
  for at in 0..count { write_file("match/{at}.jpg", camera_file(u8(20 * at))) }
  rate(List.filled_by(count, at => "{at}.jpg {line(at)}\n").join(""))
}

data Chase { is_withdrawal: Bool, is_broken: Bool }
type Chases = List<Chase> where it.size <= 10

fn expect_chases_not_to_block(chases: [Chase]) {
  rate_plays(chases.size, _ => "5 Old")
  expect send_once().exit_code == 0
  for at, chase in chases {
    if chase.is_broken { Peers.broken.add((:notice, id_at(u8(20 * at)))) }
  }

  rate_plays(chases.size + 1, at => if chases.get(at)?.is_withdrawal else false {
    "withdraw"
  } else {
    "5 New"
  })

  run = send_once()
  expect run.exit_code == if Peers.broken.is_empty() { 0 } else { 3 }
  expect Peers.feed.last() == "{chases.size}.jpg full size"
  for at, chase in chases {
    expect published_as("{at}.jpg")?.notices.size == if chase.is_broken { 0 } else { 1 }
    expect reports_failing(run, "{at}.jpg") == chase.is_broken
  }
}

test "whichever notices the desk fails on, the others go, and so does a new picture" (
  chases: Chases,
) {
  set_time_limit(120s)
  with_a_desk(() => expect_chases_not_to_block(chases))
}

test "a desk that fails on every notice still gets a new picture" {
  with_a_desk(() => expect_chases_not_to_block(List.filled(10, Chase {
    is_withdrawal: false,
    is_broken: true,
  })))
}

test "a desk that fails every call is called no more often than one that's out of reach" {
  with_a_desk(() => {
    rate_plays(each(1, 2, 3, 12), _ => "5 Goal")
    set_peer("desk", :status(503))
    since = checkpoint()
    expect send_once().exit_code == 3 and since.outgoing_calls("").size == 9

    watching = checkpoint()
    _ = start_command("send match")
    for second in 1..=240 {
      wait(1s)
      allowed = [0, 1, 2, 4].count(time => time <= second) + max(second - 2, 0) / 5
      expect watching.outgoing_calls("").size <= allowed
    }

    expect watching.outgoing_calls("").size >= 40
  })
}
