// These tests run the real main against a fake desk, on a simulated disk, network and clock.
import server/scenarios {
  CommandResult, Peers, checkpoint, count_files_containing, peer_address, remove_file, run_command,
  start_command, wait, write_file,
}
import ./fake_desk { FakeDesk }
import ./samples { camera_file, tags }
import ./scenes/actions { rate, send_once, shoot, teams, with_three_pictures }
import ./scenes/observations { editors_see, names_reported, published_as }

with scenarios, Peers = FakeDesk {}

pub fn with_a_desk(story: fn()) {
  settings: [Str] = ["DESK_URL={peer_address("desk")}", "DESK_TOKEN=placeholder-token"]
  scenarios.run(main, autostart: false, settings: settings, story)
}

// ## On a good day

test "every play gets a preview before any alternative or full size" {
  with_three_pictures(() => {
    rate("goal1.jpg 4 #h9 shoots\ngoal2.jpg 5 #h9 scores\nsave.jpg 3 #a1 saves")
    expect send_once() == CommandResult {
      stdout: """
        goal2.jpg: published in play 1
        save.jpg: published in play 2
        goal1.jpg: published in play 1
        goal2.jpg: full size delivered
        goal1.jpg: full size delivered
        save.jpg: full size delivered

        """,
    }

    expect Peers.feed == [
      "goal2.jpg in play 1: Ada (Rovers #9) scores",
      "save.jpg in play 2: Inês (United #1) saves",
      "goal1.jpg in play 1: Ada (Rovers #9) shoots",
      "goal2.jpg full size",
      "goal1.jpg full size",
      "save.jpg full size",
    ]

    since = checkpoint()
    expect send_once() == CommandResult {} and since.outgoing_calls("").is_empty()
  })
}

test "a new caption, a mended roster and a withdrawal become numbered notices" {
  with_three_pictures(() => {
    for lines in ["goal1.jpg 5 Goal", "goal1.jpg 5 #9 scores"] {
      rate(lines)
      expect send_once().exit_code == 0
    }

    write_file("match/roster.csv", teams.replace("Ada", "Adah"))
    expect send_once().stdout == "goal1.jpg: notice 2, a correction\n"
    rate("goal1.jpg withdraw")
    expect send_once().stdout == "goal1.jpg: notice 3, withdrawn\n"
    expect Peers.feed[2..] == [
      "goal1.jpg notice 1: Ada (Rovers #9) scores",
      "goal1.jpg notice 2: Adah (Rovers #9) scores",
      "goal1.jpg notice 3: withdrawn",
    ]
  })
}

test "a picture that was withdrawn through its copy doesn't come back when it's saved again" {
  with_three_pictures(() => {
    rate("goal1.jpg 5 Goal")
    expect send_once().exit_code == 0
    write_file("match/copy.jpg", camera_file(0))
    rate("goal1.jpg 5 Goal\ncopy.jpg withdraw")
    expect send_once().stdout == "goal1.jpg: notice 1, withdrawn\n"

    write_file("match/goal1.jpg", camera_file(0, padding: 1))
    expect send_once() == CommandResult {
      exit_code: 1,
      stderr: "sideline: goal1.jpg: it was withdrawn, which can't be undone\n",
    }
  })
}

test "a picture whose copy was withdrawn from the start isn't published when it's saved again" {
  with_three_pictures(() => {
    write_file("match/copy.jpg", camera_file(0))
    rate("goal1.jpg 5 Goal\ncopy.jpg withdraw")
    refusal = CommandResult {
      exit_code: 1,
      stderr: "sideline: goal1.jpg: it was withdrawn, which can't be undone\n",
    }

    expect send_once() == CommandResult {
      ..refusal,
      stdout: "copy.jpg: this version of the file was never published\n",
    }

    write_file("match/goal1.jpg", camera_file(0, padding: 1))
    expect send_once() == refusal and Peers.feed == []
  })
}

test "withdrawing a copy that can't be read is reported until it can be" {
  with_three_pictures(() => {
    rate("goal1.jpg 5 Goal")
    expect send_once().exit_code == 0
    write_file("match/copy.jpg", camera_file(0)[..100])
    rate("goal1.jpg 5 Goal\ncopy.jpg withdraw")
    expect send_once() == CommandResult {
      exit_code: 1,
      stderr: "sideline: copy.jpg: only its name is withdrawn so far, "
        + "since the file is incomplete, and may still be copying\n",
    }

    write_file("match/copy.jpg", camera_file(0))
    expect send_once() == CommandResult {
      exit_code: 1,
      stdout: "goal1.jpg: notice 1, withdrawn\n",
      stderr: "sideline: goal1.jpg: it was withdrawn, which can't be undone\n",
    }
  })
}

test "a new picture under a withdrawn name is reported, and can be sent under another" {
  with_three_pictures(() => {
    for lines in ["goal1.jpg 5 Goal", "goal1.jpg withdraw"] {
      rate(lines)
      expect send_once().exit_code == 0
    }

    write_file("match/goal1.jpg", camera_file(130))
    rate("goal1.jpg withdraw\ngoal1.jpg 5 Red card")
    expect send_once() == CommandResult {
      exit_code: 1,
      stderr: "sideline: goal1.jpg: line 2 of ratings.txt can't undo its withdrawal\n"
        + "sideline: goal1.jpg: another picture was withdrawn under this name, "
        + "so rename the new one\n",
    }

    remove_file("match/goal1.jpg")
    write_file("match/card.jpg", camera_file(130))
    rate("goal1.jpg withdraw\ncard.jpg 5 Red card")
    expect send_once().exit_code == 0 and Peers.feed.has("card.jpg in play 2: Red card")
  })
}

test "an old withdrawal doesn't take back another picture that's copied to its name" {
  with_three_pictures(() => {
    for lines in ["goal1.jpg 5 Goal", "goal1.jpg withdraw"] {
      rate("{lines}\nsave.jpg 3 Save")
      expect send_once().exit_code == 0
    }

    write_file("match/goal1.jpg", camera_file(62))
    expect send_once().stdout == ""
  })
}

test "a mistake is reported once, and the other pictures go out" {
  with_three_pictures(() => {
    rate("goal1.jpg 5 #h8 scores\nsave.jpg 3 Save")
    run = send_once()
    expect run.exit_code == 1 and run.stderr == "sideline: goal1.jpg: the roster has no #h8\n"
    expect Peers.feed == ["save.jpg in play 1: Save", "save.jpg full size"]
  })
}

test "a picture isn't published if its withdrawal is mistyped, or runs on from another line" {
  with_three_pictures(() => {
    // The last is what `echo >>` adds to a file that doesn't end in a line break.
    slip = each("\nwithdraw save.jpg", "\nsave.jpg: withdraw", "save.jpg withdraw")
    rate("save.jpg 3 Save\ngoal1.jpg 5 Goal{slip}")
    run = send_once()
    expect not Peers.feed.any(line => line.contains("save.jpg"))
    expect run.exit_code == 1 and run.stderr.contains("sideline: save.jpg: line ")
  })
}

// ## The command line

fn without_a_desk(story: fn()) { scenarios.run(main, autostart: false, story) }

test "without a desk, send exits with 2, and nothing in the folder is picked or reported" {
  without_a_desk(() => {
    lines: Str? = each(
      none,
      "",
      "a.jpg 4\n",
      "a.jpg 5 #9 scores\n",
      "a.jpg withdraw b.jpg\n",
      "a.jpg 5 one\nb.jpg 5 two\na.jpg withdraw b.jpg\nb withdraw\n",
      "a.jpg rush\n",
      "a.jpg rush\na.jpg 3 goal\n",
      "a.jpg 5 goal\nA.JPG Rush\nb.jpg rush now\n",
    )
    if lines is some(text) { rate(text) }

    (home, away) = each(("9\u{a0}", "9"), ("9 (c)", "09"))
    write_file(
      "match/roster.csv",
      "side,number,name,team\nh,{home},Ada,Rovers\na,{away},Mei,United\n",
    )
    write_file("match/a.jpg.xmp", tags(5))
    write_file("match/a.xmp", tags(each(5, -1)))
    write_file("match/b.jpg.xmp", tags(5)[..150])

    for options in ["--once", "--once --xmp", "--xmp --min-stars 4 --gap 3s --once"] {
      expect run_command("status match")
        == CommandResult { stdout: "No pictures have been picked yet.\n" }
      expect run_command("send match {options}")
        == CommandResult { exit_code: 2, stderr: "sideline: DESK_URL isn't set\n" }
    }
  })
}

test "a bad option is refused by name, with exit code 2" {
  without_a_desk(() => {
    rate("a.jpg 5 goal\n")
    (command, option) = each(
      ("send match --once --min-stars 6", "min-stars"),
      ("send match --once --gap=-1s", "gap"),
      ("send match --once --rush", "rush"),
      ("status match --xmp", "xmp"),
    )

    refused = run_command(command)
    expect refused.exit_code == 2 and refused.stdout == "" and refused.stderr.contains(option)
  })
}

test "the options choose the best pictures and the length of a play" {
  with_three_pictures(() => {
    rate("goal1.jpg 2 A\ngoal2.jpg 1 B\nsave.jpg 2 C")
    expect run_command("send match --once --min-stars 2 --gap 62s").exit_code == 0
    expect Peers.items.values().map(item => "{item.file} {item.play}")
      == ["goal1.jpg 1", "save.jpg 1"]
  })
}

test "a gap that's shorter than usual is followed too" {
  with_a_desk(() => {
    for second in [0, 3, 7] { write_file("match/{second}.jpg", camera_file(u8(second))) }
    rate("0.jpg 5\n3.jpg 5\n7.jpg 5")
    (gap, plays) = each(("0s", "1 2 3"), ("3s", "1 1 2"), ("4s", "1 1 1"))
    expect run_command("send match --once --gap {gap}").exit_code == 0
    expect Peers.items.values().sorted_by(item => item.file).map(item => "{item.play}").join(" ")
      == plays
  })
}

test "the token goes to the desk and nowhere else" {
  with_three_pictures(() => {
    rate("goal1.jpg 5 Goal")
    since = checkpoint()
    expect send_once().exit_code == 0
    expect since.places_reached("placeholder-token") == [:peer("desk")]
    expect count_files_containing("placeholder-token") == 0
  })
}

// ## Slips

test "a caption that begins with withdraw isn't published" {
  with_three_pictures(() => {
    rate("goal1.jpg 5 withdraw wrong player")
    expect send_once() == CommandResult {
      exit_code: 1,
      stderr: "sideline: goal1.jpg: line 1 of ratings.txt needs 0 to 5 stars and a UTF-8 caption, "
        + "or withdraw\n",
    }
  })
}

test "a picture isn't published if I withdraw it after another, or leave off its .jpg" {
  with_a_desk(() => {
    shoot([("a.jpg", 0), ("b.jpg", 60), ("c.jpg", 120), ("d.jpg", 180)])
    picks = "a.jpg 5\nb.jpg 5\nc.jpg 5\nd.jpg 5\n"
    rate("{picks}a.jpg withdraw b.jpg\nC withdraw")
    run = send_once()
    expect Peers.items.values().map(item => item.file) == ["d.jpg"] and Peers.canceled.size == 1
    expect run.exit_code == 1
    expect [5, 6].all(line => run.stderr.contains("sideline: ratings.txt: line {line} "))

    rate("{picks}a.jpg withdraw wrong player")
    expect send_once().exit_code == 0
    expect Peers.items.values().map(item => item.file) == ["d.jpg", "b.jpg", "c.jpg"]
  })
}

test "a roster row with no name is reported, and the other rows still work" {
  with_three_pictures(() => {
    write_file("match/roster.csv", teams.replace("Ada", ""))
    rate("goal1.jpg 5 #h9 scores\nsave.jpg 3 #a1 saves")
    report = "sideline: roster.csv: #h9 has no name\n"
    run = send_once()
    expect Peers.feed == ["save.jpg in play 1: Inês (United #1) saves", "save.jpg full size"]
    expect run.exit_code == 1
    expect run.stderr == "{report}sideline: goal1.jpg: the roster has no name for #h9\n"

    rate("save.jpg 3 #a1 saves")
    expect send_once() == CommandResult { exit_code: 1, stderr: report }
  })
}

test "a number that both sides have isn't named, however the roster writes it" {
  with_a_desk(() => {
    shoot([("a.jpg", 0), ("b.jpg", 60), ("c.jpg", 120)])
    rows = "side,number,name,team\nh,09,Ada,Rovers\na,9,Mei,United\nh,0,Bo,Rovers\na,00,Cy,United"
    lines = "a.jpg 5 #9 scores\nb.jpg 5 #a9 and #h09\nc.jpg 5 #0 and #00"
    rate(lines)
    for number in ["09", "#9", "9 (c)", "9\u{a0}"] {
      write_file("match/roster.csv", rows.replace("09", number))
      run = send_once()
      expect run.exit_code == 1 and run.stderr.contains("a.jpg: the roster has more than one #9\n")
      expect Peers.items.values().map(item => item.caption)
        == ["Mei (United #9) and Ada (Rovers #09)", "Bo (Rovers #0) and Cy (United #00)"]
    }

    rate("{lines}\na.jpg 5 #h9")
    _ = send_once()
    expect published_as("a.jpg")?.caption == "Ada (Rovers #9)"
  })
}

test "a folder with no ratings.txt is reported, and an empty one isn't" {
  with_three_pictures(() => {
    expect send_once()
      == CommandResult { exit_code: 1, stderr: "sideline: ratings.txt: it isn't in the folder\n" }
    rate("")
    expect send_once() == CommandResult {}
  })
}

table RatingsFile | contents: Str? {
  missing         | none
  empty           | ""
  blank           | "\n"
  unpicked        | "save.jpg 1"
}

type RatingsFiles = List<RatingsFile> where it.size <= 8

test "a watching run reports ratings.txt just while it's missing, and keeps watching" (
  states: RatingsFiles,
) {
  with_three_pictures(() => {
    _ = start_command("send match")
    for state in states {
      if state.contents is some(lines) { rate(lines) } else { remove_file("match/ratings.txt") }
      wait(2s)
      expect run_command("status match").stdout.contains("ratings.txt") == (state is :missing)
    }

    rate("goal1.jpg 5 Goal")
    editors_see("goal1.jpg full size")
  })
}

test "a rating after a withdrawal is reported along with other slips, for as long as they stand" {
  with_a_desk(() => {
    for at, name in ["a", "b", "c", "d"] {
      write_file("match/{name}.jpg", camera_file(u8(60 * at)))
    }

    write_file("match/roster.csv", "side,number,name,team\nh,9,,Rovers\na,1,Mei Tan,United\n")
    rate("""
      a.jpg 5 Withdraw: wrong player
      b.jpg 5 #h9 scores
      c.jpg 5 #a1 asks to withdraw
      d.jpg withdraw
      d.jpg 5 back again
      """)

    for _ in 0..2 {
      run = send_once()
      expect Peers.feed
        == ["c.jpg in play 1: Mei Tan (United #1) asks to withdraw", "c.jpg full size"]
      expect run.exit_code == 1 and names_reported(run) == ["a.jpg", "b.jpg", "d.jpg", "roster.csv"]
    }
  })
}
