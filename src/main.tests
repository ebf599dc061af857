// These tests and those in scenes/ run the real main against a fake desk, on a simulated disk,
// network and clock. This file has the command line, and scenes/ has a file for each other subject.
import server/scenarios {
  CommandResult, Peers, checkpoint, count_files_containing, peer_address, run_command, write_file,
}
import ./fake_desk { FakeDesk }
import ./samples { camera_file, tags }
import ./scenes/actions { rate, send_once, with_three_pictures }

with scenarios, Peers = FakeDesk {}

pub fn with_a_desk(story: fn()) {
  settings: [Str] = ["DESK_URL={peer_address("desk")}", "DESK_TOKEN=placeholder-token"]
  scenarios.run(main, autostart: false, settings: settings, story)
}

pub fn without_a_desk(story: fn()) { scenarios.run(main, autostart: false, story) }

test "without a desk, send exits with 2, and nothing in the folder is picked or reported" {
  without_a_desk(() => {
    lines: Str? = each(
      none,
      "",
      "a.jpg 4\n",
      "a.jpg 5 #9 scores\n",
      "a.jpg withdraw b.jpg\n",
      "a.jpg 5 one\nb.jpg 5 two\na.jpg withdraw b.jpg\nb withdraw\n",
      "a.jpg rush\n",
      "a.jpg rush\na.jpg 3 goal\n",
      "a.jpg 5 goal\nA.JPG Rush\nb.jpg rush now\n",
    )
    if lines is some(text) { rate(text) }

    (home, away) = each(("9\u{a0}", "9"), ("9 (c)", "09"))
    write_file(
      "match/roster.csv",
      "side,number,name,team\nh,{home},Ada,Rovers\na,{away},Mei,United\n",
    )
    write_file("match/a.jpg.xmp", tags(5))
    write_file("match/a.xmp", tags(each(5, -1)))
    write_file("match/b.jpg.xmp", tags(5)[..150])

    for options in ["--once", "--once --xmp", "--xmp --min-stars 4 --gap 3s --once"] {
      expect run_command("status match")
        == CommandResult { stdout: "No pictures have been picked yet.\n" }
      expect run_command("send match {options}")
        == CommandResult { exit_code: 2, stderr: "sideline: DESK_URL isn't set\n" }
    }
  })
}

test "a bad option is refused by name, with exit code 2" {
  without_a_desk(() => {
    rate("a.jpg 5 goal\n")
    (command, option) = each(
      ("send match --once --min-stars 6", "min-stars"),
      ("send match --once --gap=-1s", "gap"),
      ("send match --once --rush", "rush"),
      ("status match --xmp", "xmp"),
    )

    refused = run_command(command)
    expect refused.exit_code == 2 and refused.stdout == "" and refused.stderr.contains(option)
  })
}

test "a mistyped folder is refused by name" {
  without_a_desk(() => {
    rate("a.jpg 5 goal\n")
    run = run_command("status mtach")
    expect run.exit_code == 2 and run.stdout == "" and run.stderr.contains("mtach")
  })
}

test "the options choose the best pictures and the length of a play" {
  with_three_pictures(() => {
    rate("goal1.jpg 2 A\ngoal2.jpg 1 B\nsave.jpg 2 C")
    expect run_command("send match --once --min-stars 2 --gap 62s").exit_code == 0
    expect Peers.items.values().map(item => "{item.file} {item.play}")
      == ["goal1.jpg 1", "save.jpg 1"]
  })
}

test "a gap that's shorter than usual is followed too" {
  with_a_desk(() => {
    for second in [0, 3, 7] { write_file("match/{second}.jpg", camera_file(u8(second))) }
    rate("0.jpg 5\n3.jpg 5\n7.jpg 5")
    (gap, plays) = each(("0s", "1 2 3"), ("3s", "1 1 2"), ("4s", "1 1 1"))
    expect run_command("send match --once --gap {gap}").exit_code == 0
    expect Peers.items.values().sorted_by(item => item.file).map(item => "{item.play}").join(" ")
      == plays
  })
}

test "the token goes to the desk and nowhere else" {
  with_three_pictures(() => {
    rate("goal1.jpg 5 Goal")
    since = checkpoint()
    expect send_once().exit_code == 0
    expect since.places_reached("placeholder-token") == [:peer("desk")]
    expect count_files_containing("placeholder-token") == 0
  })
}
