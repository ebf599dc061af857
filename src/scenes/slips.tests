// Mistakes in ratings.txt and roster.csv.
import server/scenarios {
  CommandResult, Peers, remove_file, run_command, start_command, wait, write_file,
}
import ../fake_desk { FakeDesk }
import ../main { with_a_desk }
import ../samples { camera_file }
import ./actions { rate, send_once, shoot, teams, with_three_pictures }
import ./observations { editors_see, names_reported, published_as }

with scenarios, Peers = FakeDesk {}

test "a mistake is reported once, and the other pictures go out" {
  with_three_pictures(() => {
    rate("goal1.jpg 5 #h8 scores\nsave.jpg 3 Save")
    run = send_once()
    expect run.exit_code == 1 and run.stderr == "sideline: goal1.jpg: the roster has no #h8\n"
    expect Peers.feed == ["save.jpg in play 1: Save", "save.jpg full size"]
  })
}

test "a picture isn't published if its withdrawal is mistyped, or runs on from another line" {
  with_three_pictures(() => {
    // The last is what `echo >>` adds to a file that doesn't end in a line break.
    slip = each("\nwithdraw save.jpg", "\nsave.jpg: withdraw", "save.jpg withdraw")
    rate("save.jpg 3 Save\ngoal1.jpg 5 Goal{slip}")
    run = send_once()
    expect not Peers.feed.any(line => line.contains("save.jpg"))
    expect run.exit_code == 1 and run.stderr.contains("sideline: save.jpg: line ")
  })
}

test "a caption that begins with withdraw isn't published" {
  with_three_pictures(() => {
    rate("goal1.jpg 5 withdraw wrong player")
    expect send_once() == CommandResult {
      exit_code: 1,
      stderr: "sideline: goal1.jpg: line 1 of ratings.txt needs 0 to 5 stars and a UTF-8 caption, "
        + "or withdraw\n",
    }
  })
}

test "a picture isn't published if I withdraw it after another, or leave off its .jpg" {
  with_a_desk(() => {
    shoot([("a.jpg", 0), ("b.jpg", 60), ("c.jpg", 120), ("d.jpg", 180)])
    picks = "a.jpg 5\nb.jpg 5\nc.jpg 5\nd.jpg 5\n"
    rate("{picks}a.jpg withdraw b.jpg\nC withdraw")
    run = send_once()
    expect Peers.items.values().map(item => item.file) == ["d.jpg"] and Peers.canceled.size == 1
    expect run.exit_code == 1
    expect [5, 6].all(line => run.stderr.contains("sideline: ratings.txt: line {line} "))

    rate("{picks}a.jpg withdraw wrong player")
    expect send_once().exit_code == 0
    expect Peers.items.values().map(item => item.file) == ["d.jpg", "b.jpg", "c.jpg"]
  })
}

test "a withdrawal holds back a picture whose name ends with its own, but a remark doesn't" {
  with_a_desk(() => {
    shoot([("a.jpg", 0), ("copy of a.jpg", 60), ("c.jpg", 120)])
    picks = "a.jpg 5\ncopy of a.jpg 5\nc.jpg 5\n"
    rate("{picks}a.jpg withdraw copy of a.jpg")
    run = send_once()
    expect Peers.items.values().map(item => item.file) == ["c.jpg"]
    expect run.exit_code == 1 and names_reported(run) == ["copy of a.jpg"]

    rate("{picks}a.jpg withdraw see a.jpg")
    expect send_once().exit_code == 0
    expect Peers.items.values().map(item => item.file) == ["c.jpg", "copy of a.jpg"]
  })
}

test "a roster row with no name is reported, and the other rows still work" {
  with_three_pictures(() => {
    write_file("match/roster.csv", teams.replace("Ada", ""))
    rate("goal1.jpg 5 #h9 scores\nsave.jpg 3 #a1 saves")
    report = "sideline: roster.csv: #h9 has no name\n"
    run = send_once()
    expect Peers.feed == ["save.jpg in play 1: Inês (United #1) saves", "save.jpg full size"]
    expect run.exit_code == 1
    expect run.stderr == "{report}sideline: goal1.jpg: the roster has no name for #h9\n"

    rate("save.jpg 3 #a1 saves")
    expect send_once() == CommandResult { exit_code: 1, stderr: report }
  })
}

test "a number that both sides have isn't named, however the roster writes it" {
  with_a_desk(() => {
    shoot([("a.jpg", 0), ("b.jpg", 60), ("c.jpg", 120)])
    rows = "side,number,name,team\nh,09,Ada,Rovers\na,9,Mei,United\nh,0,Bo,Rovers\na,00,Cy,United"
    lines = "a.jpg 5 #9 scores\nb.jpg 5 #a9 and #h09\nc.jpg 5 #0 and #00"
    rate(lines)
    for number in ["09", "#9", "9 (c)", "9\u{a0}"] {
      write_file("match/roster.csv", rows.replace("09", number))
      run = send_once()
      expect run.exit_code == 1 and run.stderr.contains("a.jpg: the roster has more than one #9\n")
      expect Peers.items.values().map(item => item.caption)
        == ["Mei (United #9) and Ada (Rovers #09)", "Bo (Rovers #0) and Cy (United #00)"]
    }

    rate("{lines}\na.jpg 5 #h9")
    _ = send_once()
    expect published_as("a.jpg")?.caption == "Ada (Rovers #9)"
  })
}

test "a folder with no ratings.txt is reported, and an empty one isn't" {
  with_three_pictures(() => {
    expect send_once()
      == CommandResult { exit_code: 1, stderr: "sideline: ratings.txt: it isn't in the folder\n" }
    rate("")
    expect send_once() == CommandResult {}
  })
}

table RatingsFile | contents: Str? {
  missing         | none
  empty           | ""
  blank           | "\n"
  unpicked        | "save.jpg 1"
}

type RatingsFiles = List<RatingsFile> where it.size <= 8

test "a watching run reports ratings.txt just while it's missing, and keeps watching" (
  states: RatingsFiles,
) {
  with_three_pictures(() => {
    _ = start_command("send match")
    for state in states {
      if state.contents is some(lines) { rate(lines) } else { remove_file("match/ratings.txt") }
      wait(2s)
      expect run_command("status match").stdout.contains("ratings.txt") == (state is :missing)
    }

    rate("goal1.jpg 5 Goal")
    editors_see("goal1.jpg full size")
  })
}

test "a rating after a withdrawal is reported along with other slips, for as long as they stand" {
  with_a_desk(() => {
    for at, name in ["a", "b", "c", "d"] {
      write_file("match/{name}.jpg", camera_file(u8(60 * at)))
    }

    write_file("match/roster.csv", "side,number,name,team\nh,9,,Rovers\na,1,Mei Tan,United\n")
    rate("""
      a.jpg 5 Withdraw: wrong player
      b.jpg 5 #h9 scores
      c.jpg 5 #a1 asks to withdraw
      d.jpg withdraw
      d.jpg 5 back again
      """)

    for _ in 0..2 {
      run = send_once()
      expect Peers.feed
        == ["c.jpg in play 1: Mei Tan (United #1) asks to withdraw", "c.jpg full size"]
      expect run.exit_code == 1 and names_reported(run) == ["a.jpg", "b.jpg", "d.jpg", "roster.csv"]
    }
  })
}
