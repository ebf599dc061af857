// When an editor phones for a picture.
import server/scenarios {
  CommandResult, Peers, becomes_true, checkpoint, set_peer, start_command, wait, write_file,
}
import ../fake_desk { FakeDesk }
import ../main { with_a_desk }
import ../photographer { Frame, Grade, Photographer }
import ../samples { camera_file }
import ./actions {
  lose_record, rate, save, send_by_line, send_once, send_xmp, shoot, with_a_roster,
  with_three_pictures,
}
import ./observations { editors_see, id_at, names_reported, status_rows }

with scenarios, Peers = FakeDesk {}

test "a rush leaves XMP in charge, and is reported if its picture isn't to be sent" {
  with_a_roster(() => {
    save("a.jpg", 0, 4, "one")
    save("b.jpg", 2, 2)
    save("c.jpg", 4, -1)
    save("d.jpg", 6, 5)
    rate("d.jpg withdraw\na.jpg rush\nb.jpg rush\nc.jpg rush\nd.jpg rush")
    run = send_xmp()
    expect Peers.feed == ["a.jpg in play 1: one", "a.jpg full size"]
    expect run.exit_code == 1 and run.stderr == """
      sideline: b.jpg: line 3 of ratings.txt can't rush it, since it isn't picked or is on hold
      sideline: c.jpg: line 4 of ratings.txt can't rush it, since it's rejected
      sideline: d.jpg: line 5 of ratings.txt can't rush it, since it's withdrawn

      """

    save("a.jpg", 0, 4, "two")
    expect send_xmp().exit_code == 1 and Peers.feed[2..] == ["a.jpg notice 1: two"]
  })
}

test "a rush doesn't pick a picture, or lift a hold" {
  with_three_pictures(() => {
    (line, reports) =
      each(("", 1), ("goal1.jpg 2", 1), ("goal1.jpg 5 #h8 scores", 2), ("goal1.jpg five", 2))
    rate("{line}\ngoal1.jpg rush")
    since = checkpoint()
    run = send_once()
    expect run.exit_code == 1 and names_reported(run) == List.filled(reports, "goal1.jpg")
    expect since.outgoing_calls("").is_empty()
  })
}

test "a rush needs no attention once editors have the full size, until it's withdrawn" {
  with_three_pictures(() => {
    send_by_line()
    since = checkpoint()
    rate("goal1.jpg {each(5, 1)} Goal\ngoal1.jpg rush")
    expect send_once() == CommandResult {}
    rate("goal1.jpg rush")
    expect send_once().stderr
      == "sideline: goal1.jpg: its line has gone from ratings.txt, but that doesn't withdraw it\n"
    expect since.outgoing_calls("").is_empty()

    report = "sideline: goal1.jpg: line 1 of ratings.txt can't rush it, since it's withdrawn\n"
    rate("goal1.jpg rush\ngoal1.jpg withdraw")
    expect send_once()
      == CommandResult { exit_code: 1, stdout: "goal1.jpg: notice 1, withdrawn\n", stderr: report }
  })
}

test "a rush is reported if only the desk remembers its picture's withdrawal" {
  with_three_pictures(() => {
    rate("goal1.jpg withdraw")
    expect send_once().exit_code == 0
    lose_record()
    rate("goal1.jpg 5 Goal\ngoal1.jpg rush")
    run = send_once()
    expect run.exit_code == 1 and run.stderr.contains("can't rush it, since it's withdrawn")
  })
}

test "a rush under a copy's name is reported" {
  with_three_pictures(() => {
    write_file("match/copy.jpg", camera_file(0))
    rate("goal1.jpg 5 Goal\ncopy.jpg rush")
    expect names_reported(send_once()) == ["copy.jpg"]
  })
}

test "a rushed picture's preview and full size go first, whatever its stars" {
  with_a_desk(() => {
    shoot([("a.jpg", 0), ("b.jpg", 2), ("c.jpg", 4)])
    rate("c.jpg rush\na.jpg 5 rush\nb.jpg 4 two\nc.jpg 3 three")
    expect send_once().exit_code == 0
    expect Peers.feed == [
      "c.jpg in play 1: three",
      "c.jpg full size",
      "a.jpg in play 1: rush",
      "b.jpg in play 1: two",
      "a.jpg full size",
      "b.jpg full size",
    ]

    since = checkpoint()
    expect send_once() == CommandResult {} and since.outgoing_calls("").is_empty()
  })
}

test "rushes follow a correction, in the order of their first lines" {
  with_a_desk(() => {
    shoot([("a.jpg", 0), ("b.jpg", 60)])
    sent = "a.jpg 5\nb.jpg 5\n"
    rate(sent)
    expect send_once().exit_code == 0

    shoot([("c.jpg", 2), ("d.jpg", 62), ("e.jpg", 4)])
    rate("{sent}c.jpg 5\nd.jpg 4\ne.jpg 3\ne.jpg rush\nD.JPG Rush\ne.jpg rush\na.jpg 5 new")
    expect send_once().exit_code == 0
    expect Peers.feed[4..] == [
      "a.jpg notice 1: new",
      "e.jpg in play 1: ",
      "e.jpg full size",
      "d.jpg in play 2: ",
      "d.jpg full size",
      "c.jpg in play 1: ",
      "c.jpg full size",
    ]
  })
}

test "a rush doesn't pass another play's first preview, even one that keeps failing" {
  with_three_pictures(() => {
    rate("goal1.jpg 5 Goal\ngoal2.jpg 3 Joy\nsave.jpg 4 Save\ngoal2.jpg rush")
    if each(false, true) {
      Peers.broken.add((:publication, id_at(62)))
      expect send_once().exit_code == 3 and Peers.feed == ["goal2.jpg in play 1: Joy"]
      Peers.broken = Set()
    }

    expect send_once().exit_code == 0
    expect Peers.feed[..3]
      == ["goal2.jpg in play 1: Joy", "save.jpg in play 2: Save", "goal2.jpg full size"]
  })
}

test "a first preview that its own play's rush interrupts still holds back other second pictures" {
  with_three_pictures(() => {
    rate("save.jpg 5 Save")
    expect send_once().exit_code == 0
    set_peer("desk", :down)
    rate("save.jpg 5 Save\ngoal1.jpg 5 Goal")
    expect send_once().exit_code == 3

    set_peer("desk", :ok)
    shoot([("save2.jpg", 64)])
    rate("""
      save.jpg withdraw
      goal1.jpg 5 Goal
      save2.jpg 3 Dive
      goal2.jpg 3 Joy
      save2.jpg rush
      goal2.jpg rush
      """)
    expect send_once().exit_code == 0
    expect Peers.feed[3..] == [
      "goal2.jpg in play 2: Joy",
      "save2.jpg in play 1: Dive",
      "save2.jpg full size",
      "goal2.jpg full size",
      "goal1.jpg in play 2: Goal",
      "goal1.jpg full size",
    ]
  })
}

fn still_to_send() -> List<Text> { status_rows().map(row => "{row[1]} {row[4]}") }

test "a rush shows in the status list until it's deleted, and what it interrupts resumes" {
  with_a_desk(() => {
    write_file("match/a.jpg", camera_file(0, padding: 200_000))
    shoot([("b.jpg", 60)])
    lines = "a.jpg 5\nb.jpg 3\n"
    rate(lines)
    set_peer("desk", :slow(3s))
    _ = start_command("send match")
    expect becomes_true(2m, () => Peers.bytes_sent > 50_000)
    set_peer("desk", :down)

    rate("{lines}b.jpg rush")
    wait(10s)
    expect still_to_send() == ["a.jpg full size", "b.jpg full size (rush)"]
    var order: List<Text> = ["b.jpg full size", "a.jpg full size"]
    if each(false, true) {
      rate(lines)
      wait(10s)
      order.reverse()
      expect still_to_send() == order
    }

    set_peer("desk", :ok)
    editors_see(order[1])
    expect Peers.feed[2..] == order
    expect Peers.bytes_sent == Peers.uploads.values().sum(bytes => bytes.size)
  })
}

test "the status list marks a rush only while there's a preview or a full size to send" {
  with_three_pictures(() => {
    send_by_line()
    Peers.takes_full_sizes = false
    rate("goal1.jpg 5 Goal\nsave.jpg 3 Save")
    expect send_once().exit_code == 1

    set_peer("desk", :down)
    shoot([("card.jpg", 130)])
    (line, shown) =
      each(("3 Dive", "correction (rush)"), ("five", "(on hold)"), ("withdraw", "withdrawal"))
    rushes = ["goal1", "goal2", "save", "card"].map(name => "{name}.jpg rush\n").join("")
    rate("{rushes}goal1.jpg 5 Own goal\ngoal2.jpg 4\nsave.jpg {line}\ncard.jpg 3")
    expect send_once().exit_code == 3
    expect still_to_send() == [
      "goal1.jpg correction",
      "goal2.jpg alternative (rush)",
      "save.jpg {shown}",
      "card.jpg first preview (rush)",
    ]
  })
}

// What editors see from a sound desk, by rules 4 and 9 of NOTES.md. `picks` has the best first.
fn feed_with_rushes(picks: [Frame], rushed: [Frame]) -> List<Text> {
  var previews = List<Frame>(), full_sizes = List<Frame>(), feed = List<Text>()
  while full_sizes.size < picks.size {
    urgent = rushed.filter(frame => picks.has(frame) and not full_sizes.has(frame))
    uncovered = (urgent + picks).filter(frame => previews.all(other => other.play != frame.play))
    alternatives = picks.filter(frame => not previews.has(frame))
    next = (uncovered + urgent + alternatives + picks.filter(frame => not full_sizes.has(frame)))[0]
    if previews.has(next) {
      full_sizes.push(next)
      feed.push("{next.name}.jpg full size")
    } else {
      previews.push(next)
      number = Set.of(picks.map(frame => frame.play)).count(play => play <= next.play)
      feed.push("{next.name}.jpg in play {number}: Goal")
    }
  }

  feed
}

test "whichever pictures are rushed, editors get the same ones, and only the order changes" (
  stars: [Grade; 5],
  toggled: List<Frame>,
) {
  with_a_desk(() => {
    var photographer = Photographer {}
    for frame in Frame.all { photographer.make(:rate(frame, stars[Int(frame)], :goal)) }
    for frame in toggled { photographer.make(:rush_or_unrush(frame)) }

    picks =
      Frame.all.filter(frame => photographer.is_ready(frame)).sorted_by(frame => -stars[Int(frame)])
    expect send_once().exit_code
      == if photographer.rushed.all(frame => picks.has(frame)) { 0 } else { 1 }
    expect Peers.feed == feed_with_rushes(picks, photographer.rushed)
    expect Peers.feed.sorted() == feed_with_rushes(picks, []).sorted()
  })
}
