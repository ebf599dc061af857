// When the record in .sideline is lost, and only the desk knows what was sent.
import server/scenarios { CommandResult, Peers, checkpoint, run_command, set_peer, write_file }
import ../fake_desk { FakeDesk }
import ../folder
import ../samples { camera_file }
import ./actions {
  Past, live_through, lose_record, rate, send_by_line, send_once, with_three_pictures,
}
import ./observations { status_rows }

with scenarios, Peers = FakeDesk {}

test "without the record, a withdrawal follows the notices that editors have" {
  with_three_pictures(() => {
    send_by_line(["one", "two", "three"])
    seen = Peers.feed.size
    lose_record()
    rate("goal1.jpg 5 three\ngoal1.jpg withdraw")
    expect send_once().exit_code == 0
    expect Peers.feed[seen..] == ["goal1.jpg notice 3: withdrawn"]
    expect status_rows() == [["0", "goal1.jpg", "withdrawal", "3", "(withdrawn)", "-"]]

    since = checkpoint()
    expect send_once() == CommandResult {} and since.outgoing_calls("").is_empty()
  })
}

test "a withdrawal that an earlier build only recorded is put to the desk, even without its line" {
  with_three_pictures(() => {
    send_by_line()
    id = folder.digest(camera_file(0))
    write_file(
      "match/.sideline/ledger.json",
      `{"pictures":[],"withdrawn_names":["goal1.jpg"],"withdrawn_ids":["ID"]}`.replace("ID", id),
    )
    has_line = each(true, false)
    rate(if has_line { "goal1.jpg withdraw" } else { "" })
    file = if has_line { "goal1.jpg" } else { id[..] }
    expect send_once() == CommandResult {
      stdout: "{file}: published before this record began\n{file}: notice 1, withdrawn\n",
    }
  })
}

test "a picture that was only ever withdrawn is in no play, and has a row until the desk answers" {
  with_three_pictures(() => {
    rate("goal1.jpg withdraw")
    set_peer("desk", :down)
    expect send_once().exit_code == 3
    expect status_rows() == [["0", "goal1.jpg", "unconfirmed", "0", "withdrawal", "-"]]

    rate("goal1.jpg withdraw\ngoal2.jpg 4 Joy")
    set_peer("desk", :ok)
    expect send_once() == CommandResult {
      stdout: "goal1.jpg: this version of the file was never published\n"
        + "goal2.jpg: published in play 1\ngoal2.jpg: full size delivered\n",
    }

    expect status_rows() == [["1", "goal2.jpg", "full size", "0", "-", "Joy"]]
    expect run_command("status match").stdout.contains("1 of 1 play.")
  })
}

test "without the record, withdrawing an edited file says that the desk doesn't know it" {
  with_three_pictures(() => {
    send_by_line()
    lose_record()
    write_file("match/goal1.jpg", camera_file(0, padding: 1))
    rate("goal1.jpg withdraw")
    expect send_once().stdout == "goal1.jpg: this version of the file was never published\n"

    write_file("match/goal1.jpg", camera_file(0))
    expect send_once().exit_code == 0 and Peers.feed.last() == "goal1.jpg notice 1: withdrawn"
  })
}

test "whatever the record has missed, a withdrawn picture is taken back or never appears" (
  past: Past,
  is_through_copy: Bool,
) {
  with_three_pictures(() => {
    live_through(past)
    expected = Peers.feed
      + Peers.items.values().map(item => "goal1.jpg notice {item.notices.size + 1}: withdrawn")

    write_file("match/copy.jpg", camera_file(0))
    rate(if is_through_copy { "copy.jpg withdraw" } else { "goal1.jpg withdraw" })
    for _ in 0..2 {
      expect send_once().exit_code == 0 and Peers.feed == expected
      expect Peers.items.size + Peers.canceled.size == 1
      expect status_rows().filter(row => row[2] != "nothing").map(row => "{row[2]} {row[3]}")
        == Peers.items.values().map(item => "withdrawal {item.notices.size}")
      lose_record()
    }
  })
}
