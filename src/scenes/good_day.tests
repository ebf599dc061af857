// Sending, correcting and withdrawing, with a desk that works.
import server/scenarios { CommandResult, Peers, checkpoint, remove_file, write_file }
import ../fake_desk { FakeDesk }
import ../samples { camera_file }
import ./actions { rate, send_once, teams, with_three_pictures }

with scenarios, Peers = FakeDesk {}

test "every play gets a preview before any alternative or full size" {
  with_three_pictures(() => {
    rate("goal1.jpg 4 #h9 shoots\ngoal2.jpg 5 #h9 scores\nsave.jpg 3 #a1 saves")
    expect send_once() == CommandResult {
      stdout: """
        goal2.jpg: published in play 1
        save.jpg: published in play 2
        goal1.jpg: published in play 1
        goal2.jpg: full size delivered
        goal1.jpg: full size delivered
        save.jpg: full size delivered

        """,
    }

    expect Peers.feed == [
      "goal2.jpg in play 1: Ada (Rovers #9) scores",
      "save.jpg in play 2: Inês (United #1) saves",
      "goal1.jpg in play 1: Ada (Rovers #9) shoots",
      "goal2.jpg full size",
      "goal1.jpg full size",
      "save.jpg full size",
    ]

    since = checkpoint()
    expect send_once() == CommandResult {} and since.outgoing_calls("").is_empty()
  })
}

test "a new caption, a mended roster and a withdrawal become numbered notices" {
  with_three_pictures(() => {
    for lines in ["goal1.jpg 5 Goal", "goal1.jpg 5 #9 scores"] {
      rate(lines)
      expect send_once().exit_code == 0
    }

    write_file("match/roster.csv", teams.replace("Ada", "Adah"))
    expect send_once().stdout == "goal1.jpg: notice 2, a correction\n"
    rate("goal1.jpg withdraw")
    expect send_once().stdout == "goal1.jpg: notice 3, withdrawn\n"
    expect Peers.feed[2..] == [
      "goal1.jpg notice 1: Ada (Rovers #9) scores",
      "goal1.jpg notice 2: Adah (Rovers #9) scores",
      "goal1.jpg notice 3: withdrawn",
    ]
  })
}

test "a picture that was withdrawn through its copy doesn't come back when it's saved again" {
  with_three_pictures(() => {
    rate("goal1.jpg 5 Goal")
    expect send_once().exit_code == 0
    write_file("match/copy.jpg", camera_file(0))
    rate("goal1.jpg 5 Goal\ncopy.jpg withdraw")
    expect send_once().stdout == "goal1.jpg: notice 1, withdrawn\n"

    write_file("match/goal1.jpg", camera_file(0, padding: 1))
    expect send_once() == CommandResult {
      exit_code: 1,
      stderr: "sideline: goal1.jpg: it was withdrawn, which can't be undone\n",
    }
  })
}

test "a picture whose copy was withdrawn from the start isn't published when it's saved again" {
  with_three_pictures(() => {
    write_file("match/copy.jpg", camera_file(0))
    rate("goal1.jpg 5 Goal\ncopy.jpg withdraw")
    refusal = CommandResult {
      exit_code: 1,
      stderr: "sideline: goal1.jpg: it was withdrawn, which can't be undone\n",
    }

    expect send_once() == CommandResult {
      ..refusal,
      stdout: "copy.jpg: this version of the file was never published\n",
    }

    write_file("match/goal1.jpg", camera_file(0, padding: 1))
    expect send_once() == refusal and Peers.feed == []
  })
}

test "withdrawing a copy that can't be read is reported until it can be" {
  with_three_pictures(() => {
    rate("goal1.jpg 5 Goal")
    expect send_once().exit_code == 0
    write_file("match/copy.jpg", camera_file(0)[..100])
    rate("goal1.jpg 5 Goal\ncopy.jpg withdraw")
    expect send_once() == CommandResult {
      exit_code: 1,
      stderr: "sideline: copy.jpg: only its name is withdrawn so far, "
        + "since the file is incomplete, and may still be copying\n",
    }

    write_file("match/copy.jpg", camera_file(0))
    expect send_once() == CommandResult {
      exit_code: 1,
      stdout: "goal1.jpg: notice 1, withdrawn\n",
      stderr: "sideline: goal1.jpg: it was withdrawn, which can't be undone\n",
    }
  })
}

test "a new picture under a withdrawn name is reported, and can be sent under another" {
  with_three_pictures(() => {
    for lines in ["goal1.jpg 5 Goal", "goal1.jpg withdraw"] {
      rate(lines)
      expect send_once().exit_code == 0
    }

    write_file("match/goal1.jpg", camera_file(130))
    rate("goal1.jpg withdraw\ngoal1.jpg 5 Red card")
    expect send_once() == CommandResult {
      exit_code: 1,
      stderr: "sideline: goal1.jpg: line 2 of ratings.txt can't undo its withdrawal\n"
        + "sideline: goal1.jpg: another picture was withdrawn under this name, "
        + "so rename the new one\n",
    }

    remove_file("match/goal1.jpg")
    write_file("match/card.jpg", camera_file(130))
    rate("goal1.jpg withdraw\ncard.jpg 5 Red card")
    expect send_once().exit_code == 0 and Peers.feed.has("card.jpg in play 2: Red card")
  })
}

test "an old withdrawal doesn't take back another picture that's copied to its name" {
  with_three_pictures(() => {
    for lines in ["goal1.jpg 5 Goal", "goal1.jpg withdraw"] {
      rate("{lines}\nsave.jpg 3 Save")
      expect send_once().exit_code == 0
    }

    write_file("match/goal1.jpg", camera_file(62))
    expect send_once().stdout == ""
  })
}
