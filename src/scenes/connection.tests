// While the connection comes and goes.
import tasks
import server/scenarios {
  CommandResult, Peers, becomes_true, checkpoint, power_loss, remove_file, set_peer, start_command,
  wait, write_file,
}
import ../fake_desk { FakeDesk, Link }
import ../samples { camera_file }
import ./actions { offer_goal, rate, send_once, start_large_upload, with_three_pictures }
import ./observations { editors_see }

with scenarios, Peers = FakeDesk {}

test "a new play and a correction interrupt a full size" {
  with_three_pictures(() => {
    _ = start_large_upload()
    rate("goal1.jpg 5 Own goal\ngoal2.jpg 5 Joy\nsave.jpg 3 Save")
    editors_see("goal1.jpg full size")
    expect Peers.feed[1..5] == [
      "goal1.jpg notice 1: Own goal",
      "save.jpg in play 2: Save",
      "goal2.jpg in play 1: Joy",
      "goal1.jpg full size",
    ]
  })
}

test "an upload speeds up again after lost calls, though every call takes 3 s" {
  with_three_pictures(() => {
    _ = start_large_upload(size: 1_000_000)
    for _ in 0..3 {
      set_peer("desk", :drop)
      wait(4s)
      set_peer("desk", :slow(3s))
      wait(5s)
    }

    expect becomes_true(1m, () => Peers.feed.has("goal1.jpg full size"))
  })
}

test "however the connection changes, an upload comes to make good use of it" (
  earlier: Link,
  link: Link,
  has_outage: Bool,
) {
  set_time_limit(120s)
  with_three_pictures(() => {
    write_file("match/goal1.jpg", camera_file(0, padding: 2_000_000))
    rate("goal1.jpg 5 Goal")
    Peers.link = earlier
    _ = start_command("send match")
    wait(1m)
    if has_outage { set_peer("desk", :down, optional: true) }
    wait(10s)
    set_peer("desk", :ok)
    Peers.link = link
    wait(100s)

    // This is half of what pieces that take 2 s to send would carry in a minute.
    enough = 60_000 * link.kb_per_second * 1000 / (2000 + link.round_trip_ms)
    sent = Peers.bytes_sent
    wait(1m)
    expect Peers.bytes_sent - sent >= enough

    // A withdrawal has to wait for the piece that's under way.
    expect Peers.last_piece_size <= 6000 * link.kb_per_second
  })
}

test "an upload resumes after an outage and a power cut, even if its file has gone" {
  with_three_pictures(() => {
    process = start_large_upload()
    set_peer("desk", :down)
    wait(1m)
    expect process.stderr().count("the desk is unavailable") == 1
    power_loss()

    remove_file("match/goal1.jpg")
    set_peer("desk", :ok)
    expect send_once() == CommandResult { stdout: "goal1.jpg: full size delivered\n" }
    expect Peers.bytes_sent == Peers.uploads.values().sum(bytes => bytes.size)
  })
}

test "a picture that's withdrawn while its preview is uploading never appears" {
  with_three_pictures(() => {
    rate("goal1.jpg 5 Goal\ngoal2.jpg 4 Joy")
    set_peer("desk", :slow(3s))
    since = checkpoint()
    _ = start_command("send match")
    expect becomes_true(1m, () => not since.outgoing_calls("PUT /uploads").is_empty())

    rate("goal1.jpg withdraw\ngoal2.jpg 4 Joy")
    editors_see("goal2.jpg full size")
    expect Peers.feed == ["goal2.jpg in play 1: Joy", "goal2.jpg full size"]
  })
}

test "a withdrawal stops a publication that's still on its way" {
  with_three_pictures(() => {
    offer_goal(:late(2m))
    rate("goal1.jpg withdraw")
    expect send_once() == CommandResult { stdout: "goal1.jpg: stopped before it was published\n" }
    wait(3m)
    expect Peers.feed == []
  })
}

test "a withdrawal chases a publication whose answer was lost" {
  with_three_pictures(() => {
    offer_goal(:late(1ms))
    rate("goal1.jpg withdraw")
    expect send_once().exit_code == 0
    expect Peers.feed == ["goal1.jpg in play 1: Goal", "goal1.jpg notice 1: withdrawn"]
  })
}

test "a caption that changes during an outage is corrected only if the old one got through" {
  with_three_pictures(() => {
    got_through = each(true, false)
    offer_goal(if got_through { :late(1ms) } else { :drop })
    rate("goal1.jpg 5 Own goal")
    expect send_once().exit_code == 0

    item = Peers.items.values()[0]
    expect item.caption == "Own goal" and item.notices.size == if got_through { 1 } else { 0 }
  })
}

test "only one run sends from a folder at a time" {
  with_three_pictures(() => {
    rate("goal1.jpg 5 Goal")
    set_peer("desk", :slow(1s))
    runs = simulate(only: [], () => tasks.map_index(2, _ => send_once()))
    expect runs.map(run => run.exit_code).sorted() == [0, 2]
    expect runs.any(
      run => run.stderr == "sideline: another run is already sending from this folder\n"
    )
    expect Peers.feed == ["goal1.jpg in play 1: Goal", "goal1.jpg full size"]
  })
}
