// When the desk changes a caption, which DESK.md doesn't allow.
import server/scenarios {
  Behavior, CommandResult, Peers, run_command, set_peer, set_peer_behavior, wait, write_file,
}
import ../fake_desk { Editing, FakeDesk }
import ../samples { camera_file }
import ./actions {
  Past, live_through, lose_record, rate, send_by_line, send_once, with_three_pictures,
}
import ./observations { status_rows }

with scenarios, Peers = FakeDesk {}

test "a caption that the desk squeezes is corrected twice, and then reported" {
  with_three_pictures(() => {
    Peers.editing = :squeezes_spaces
    rate("goal1.jpg 5 late  goal")
    report = "sideline: goal1.jpg: the desk keeps changing its caption, so reword it\n"
    run = send_once()
    expect run.exit_code == 1 and run.stderr == report
    expect status_rows() == [["1", "goal1.jpg", "full size", "2", "-", "late goal"]]
    expect send_once() == CommandResult { exit_code: 1, stderr: report }

    (line, notice) = each(("5 late winner", "late winner"), ("withdraw", "withdrawn"))
    rate("goal1.jpg {line}")
    expect send_once().exit_code == 0
    expect Peers.feed == [
      "goal1.jpg in play 1: late goal",
      "goal1.jpg notice 1: late goal",
      "goal1.jpg notice 2: late goal",
      "goal1.jpg full size",
      "goal1.jpg notice 3: {notice}",
    ]
  })
}

table Wording | text: Str {
  short       | "late goal"
  spaced      | "late  goal"
  long        | "a very late goal"
}

// What happens between writing a caption and the run that's judged.
type Upset = restart | answers_lost | stars_changed | line_mistyped
type Upsets = List<Upset> where it.size <= 3
type Rewordings = List<(Wording, Upsets)> where it.size <= 4

fn run_through(upset: Upset, caption: Str) {
  stars = match upset {
    :restart | :answers_lost => "5"
    :stars_changed => "4"
    :line_mistyped => "five"
  }

  rate("goal1.jpg {stars} {caption}")
  if upset is :answers_lost {
    set_peer_behavior("desk", Behavior { path: "/pictures", response: :late(1ms) })
  }

  _ = send_once()
  wait(1s)
  set_peer("desk", :ok)
}

test "whatever the desk does to a wording, editors get it or I'm told, within two corrections" (
  editing: Editing,
  rewordings: Rewordings,
) {
  with_three_pictures(() => {
    Peers.editing = editing
    var latest: Wording? = none, notices = 0, earlier_notices = 0
    for (wording, upsets) in rewordings {
      if latest != wording { earlier_notices = notices }
      latest = wording
      for upset in upsets { run_through(upset, wording.text) }

      rate("goal1.jpg 5 {wording.text}")
      run = send_once()
      item = Peers.items.values()[0]
      notices = item.notices.size
      expect notices - earlier_notices <= 2 and item.has_full_size
      expect run.exit_code == if item.caption == wording.text { 0 } else { 1 }
      expect (item.caption == wording.text) == (editing.apply(wording.text, 0) == wording.text)
      expect run_command("status match").stdout.contains("  {item.caption}\n")
    }
  })
}

test "corrections also stop for a picture that shares its preview with another" {
  with_three_pictures(() => {
    Peers.editing = :adds_serial_number
    write_file("match/goal2.jpg", camera_file(0, padding: 1))
    rate("goal1.jpg 5 Goal\ngoal2.jpg 4 Joy")
    expect send_once().exit_code == 1
    expect Peers.items.values().map(item => item.notices.size) == [2, 2]
  })
}

test "two equal notices from a lost record are reported, and a new wording gets past them" {
  with_three_pictures(() => {
    send_by_line(["one", "two"])
    rate("goal1.jpg 5 three")
    set_peer("desk", :down)
    expect send_once().exit_code == 3
    set_peer("desk", :ok)
    send_by_line(["two"])

    lose_record()
    rate("goal1.jpg 5 four")
    expect send_once().exit_code == 1
    send_by_line(["five"])
    expect Peers.feed.last() == "goal1.jpg notice 3: five"
  })
}

test "the notices of a lost record aren't taken for the desk's changes" (past: Past) {
  with_three_pictures(() => {
    live_through(past)
    lose_record()
    send_by_line(["Offside"])
    item = Peers.items.values()[0]
    expect item.caption == "Offside" and item.captions.count(caption => caption == "Offside") == 1
  })
}

test "losing the record doesn't start a squeezed caption's corrections again" {
  with_three_pictures(() => {
    Peers.editing = :squeezes_spaces
    rate("goal1.jpg 5 late  goal")
    for _ in 0..2 {
      expect send_once().exit_code == 1 and Peers.items.values()[0].notices.size == 2
      lose_record()
    }
  })
}
