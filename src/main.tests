// These tests run the real main against a fake desk, on a simulated disk, network and clock.
import server/scenarios {
  CommandResult, Peers, checkpoint, count_files_containing, peer_address, run_command, write_file,
}
import ./fake_desk { FakeDesk }
import ./samples { camera_file }

with scenarios, Peers = FakeDesk {}

const teams = "side,number,name,team\nh,9,Ada,Rovers\na,1,Inês,United\n"

// The goal has two pictures, and the save, a minute later, has one. Nothing is rated yet.
fn at_a_match(story: fn()) {
  settings: [Str] = ["DESK_URL={peer_address("desk")}", "DESK_TOKEN=placeholder-token"]
  scenarios.run(main, autostart: false, settings: settings, () => {
    write_file("match/roster.csv", teams)
    write_file("match/goal1.jpg", camera_file(0))
    write_file("match/goal2.jpg", camera_file(2))
    write_file("match/save.jpg", camera_file(62))
    story()
  })
}

fn rate(lines: Str) { write_file("match/ratings.txt", lines) }

fn send_once() -> CommandResult { run_command("send match") }

// ## On a good day

test "every play gets a preview before any alternative or full size" {
  at_a_match(() => {
    rate("goal1.jpg 4 #h9 shoots\ngoal2.jpg 5 #h9 scores\nsave.jpg 3 #a1 saves")
    expect send_once() == CommandResult {
      stdout: """
        goal2.jpg: published in play 1
        save.jpg: published in play 2
        goal1.jpg: published in play 1
        goal2.jpg: full size delivered
        goal1.jpg: full size delivered
        save.jpg: full size delivered

        """,
    }

    expect Peers.feed == [
      "goal2.jpg in play 1: Ada (Rovers #9) scores",
      "save.jpg in play 2: Inês (United #1) saves",
      "goal1.jpg in play 1: Ada (Rovers #9) shoots",
      "goal2.jpg full size",
      "goal1.jpg full size",
      "save.jpg full size",
    ]

    since = checkpoint()
    expect send_once() == CommandResult {} and since.outgoing_calls("").is_empty()
  })
}

test "a new caption, a mended roster and a withdrawal become numbered notices" {
  at_a_match(() => {
    for lines in ["goal1.jpg 5 Goal", "goal1.jpg 5 #9 scores"] {
      rate(lines)
      expect send_once().exit_code == 0
    }

    write_file("match/roster.csv", teams.replace("Ada", "Adah"))
    expect send_once().stdout == "goal1.jpg: notice 2, a correction\n"
    rate("goal1.jpg withdraw")
    expect send_once().stdout == "goal1.jpg: notice 3, withdrawn\n"
    expect Peers.feed[2..] == [
      "goal1.jpg notice 1: Ada (Rovers #9) scores",
      "goal1.jpg notice 2: Adah (Rovers #9) scores",
      "goal1.jpg notice 3: withdrawn",
    ]
  })
}

test "the options choose the best pictures and the length of a play" {
  at_a_match(() => {
    rate("goal1.jpg 2 A\ngoal2.jpg 1 B\nsave.jpg 2 C")
    expect run_command("send match --min-stars 2 --gap 62s").exit_code == 0
    expect Peers.items.values().map(item => "{item.file} {item.play}")
      == ["goal1.jpg 1", "save.jpg 1"]
  })
}

test "a mistake is reported once, and the other pictures go out" {
  at_a_match(() => {
    rate("goal1.jpg 5 #h8 scores\nsave.jpg 3 Save")
    run = send_once()
    expect run.exit_code == 1 and run.stderr == "sideline: goal1.jpg: the roster has no #h8\n"
    expect Peers.feed == ["save.jpg in play 1: Save", "save.jpg full size"]
  })
}

test "the token goes to the desk and nowhere else" {
  at_a_match(() => {
    rate("goal1.jpg 5 Goal")
    since = checkpoint()
    expect send_once().exit_code == 0
    expect since.places_reached("placeholder-token") == [:peer("desk")]
    expect count_files_containing("placeholder-token") == 0
  })
}

test "a run that can't start exits with 2" {
  scenarios.run(main, autostart: false, files: [("match/ratings.txt", "")], () => {
    expect send_once() == CommandResult { exit_code: 2, stderr: "sideline: DESK_URL isn't set\n" }
    expect run_command("send match {each("--min-stars 6", "--gap=-1s")}").exit_code == 2
  })
}
