// Runs that meet every fault that the simulation has. The fake desk also checks, at every call,
// that nothing is published twice or numbered out of turn.
import server/scenarios { Checkpoint, Peers, checkpoint }
import ../fake_desk { FakeDesk }
import ./actions { rate, send_once, with_three_pictures }
import ./observations { expect_honest_status, id_at, preview_hash_at }

with scenarios, Peers = FakeDesk {}

fn calls_about(second: u8, since: Checkpoint) -> Int {
  hashes = [id_at(second), preview_hash_at(second)]
  since.outgoing_calls("").count(call => hashes.any(hash => call.contains(hash)))
}

fn lines_about(files: [Text], feed: [Text]) -> List<Text> {
  feed.filter(line => files.any(file => line.starts_with(file)))
}

test "whatever fails, each picture is published once and in order" {
  set_time_limit(120s)
  with_three_pictures(() => {
    rate("goal1.jpg 5 Goal\ngoal2.jpg 4 Joy\nsave.jpg 3 Save")
    since = checkpoint()
    _ = simulate(send_once)
    expect_honest_status()

    expect send_once().exit_code == 0
    in_order: List<Text> = [
      "goal1.jpg in play 1: Goal",
      "save.jpg in play 2: Save",
      "goal2.jpg in play 1: Joy",
      "goal1.jpg full size",
      "goal2.jpg full size",
      "save.jpg full size",
    ]
    expect Peers.feed.sorted() == in_order.sorted()
    expect ["in play 1", "in play 2"].all(play => Peers.feed[..2].any(line => line.contains(play)))

    // A picture takes six calls, so one that took fewer than nine can't have had three 500s.
    files: List<(Text, u8)> = [("goal1.jpg", 0), ("goal2.jpg", 2), ("save.jpg", 62)]
    steady = files.filter(file => calls_about(file.1, since) < 9).map(file => file.0)
    expect lines_about(steady, Peers.feed) == lines_about(steady, in_order)
  })
}

test "whatever fails, a withdrawn picture is either never shown or taken back" {
  set_time_limit(120s)
  with_three_pictures(() => {
    rate("goal1.jpg 5 Goal")
    _ = simulate(send_once)
    was_shown = not Peers.feed.is_empty()

    rate("goal1.jpg withdraw")
    expect send_once().exit_code == 0
    expect Peers.feed.last() == if was_shown { "goal1.jpg notice 1: withdrawn" } else { none }
    expect_honest_status()
  })
}

test "whatever fails, editors end up with the latest caption" {
  set_time_limit(120s)
  with_three_pictures(() => {
    rate("goal1.jpg 5 Goal")
    expect send_once().exit_code == 0
    rate("goal1.jpg 5 Own goal")
    _ = simulate(send_once)
    expect_honest_status()

    latest = each("Goal", "Offside")
    rate("goal1.jpg 5 {latest}")
    expect send_once().exit_code == 0
    expect Peers.items.values()[0].caption == latest
    expect_honest_status()
  })
}
