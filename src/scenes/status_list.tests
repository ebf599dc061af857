// What the status list shows.
import server/scenarios { CommandResult, Peers, run_command, set_peer }
import ../fake_desk { FakeDesk }
import ./actions { offer_goal, rate, send_once, start_large_upload, with_three_pictures }
import ./observations { expect_honest_status, rows_of, status_rows }

with scenarios, Peers = FakeDesk {}

test "the status list shows what editors have, and what they're still owed" {
  with_three_pictures(() => {
    expect run_command("status match")
      == CommandResult { stdout: "No pictures have been picked yet.\n" }
    rate("goal1.jpg 5 #h9 scores\nsave.jpg 3 Save")
    expect send_once().exit_code == 0
    rate("goal1.jpg 5 #h9 scores\nsave.jpg withdraw")
    expect send_once().exit_code == 0

    set_peer("desk", :down)
    rate("goal1.jpg 5 Own goal\nsave.jpg withdraw\ngoal2.jpg 4 Joy\nlate.jpg 5")
    expect send_once().exit_code == 3
    expect run_command("status match").stdout == """
      Play  Picture    Editors have  Notices  To send      Their caption
      1     goal1.jpg  full size     0 +1?    correction   Ada (Rovers #9) scores
      1     goal2.jpg  nothing       0        alternative  -
      2     save.jpg   withdrawal    1        (withdrawn)  -

      Editors have a picture of 1 of 2 plays.

      Needs attention:
        late.jpg: the file isn't in the folder

      """

    rate("goal1.jpg 5 Own goal")
    set_peer("desk", :ok)
    expect send_once().exit_code == 0
    expect not run_command("status match").stdout.contains("Needs attention")
  })
}

test "the status list doesn't guess whether a publication got through" {
  with_three_pictures(() => {
    offer_goal(each(:drop, :late(1ms)))
    expect run_command("status match").stdout.contains("goal1.jpg  unconfirmed")
  })
}

test "the status list keeps the old caption until a notice is confirmed" {
  with_three_pictures(() => {
    rate("goal1.jpg 5 Goal")
    expect send_once().exit_code == 0
    rate("goal1.jpg 5 Own goal")
    expect send_once().exit_code == 0

    (line, owed) = each(("5 Offside", "correction"), ("withdraw", "withdrawal"))
    rate("goal1.jpg {line}")
    set_peer("desk", each(:drop, :late(1ms)))
    expect send_once().exit_code == 3
    expect rows_of(run_command("status match").stdout)
      == [["1", "goal1.jpg", "full size", "1 +1?", owed, "Own goal"]]
    expect_honest_status()
  })
}

test "the status list doesn't show a full size that the desk says it hasn't got" {
  with_three_pictures(() => {
    Peers.takes_full_sizes = false
    rate("goal1.jpg 5 Goal")
    expect send_once() == CommandResult {
      exit_code: 1,
      stdout: "goal1.jpg: published in play 1\n",
      stderr: "sideline: goal1.jpg: the desk refused it: it didn't take the full size\n",
    }

    expect status_rows() == [["1", "goal1.jpg", "preview", "0", "full size", "Goal"]]
  })
}

test "the status list can be read during an upload" {
  with_three_pictures(() => {
    _ = start_large_upload()
    expect run_command("status match").stdout
      .contains("goal1.jpg  preview       0        full size")
  })
}
