// These tests run the real main against a fake desk, on a simulated disk, network and clock.
import server/scenarios {
  Checkpoint, CommandResult, Peers, checkpoint, count_files_containing, kill, peer_address,
  power_loss, remove_file, run_command, set_peer, start_command, wait, write_file,
}
import ./fake_desk { FakeDesk }
import ./photographer { Caption, Change, Frame, Grade, Photographer }
import ./referee { Referee }
import ./samples { camera_file, tags }
import ./scenes/actions { rate, send_once, shoot, teams, with_three_pictures }
import ./scenes/observations {
  editors_see, expect_honest_status, expect_up_to_date, id_at, items_of, names_reported,
  preview_hash_at, published_as, status_rows,
}

with scenarios, Peers = FakeDesk {}

pub fn with_a_desk(story: fn()) {
  settings: [Str] = ["DESK_URL={peer_address("desk")}", "DESK_TOKEN=placeholder-token"]
  scenarios.run(main, autostart: false, settings: settings, story)
}

// ## On a good day

test "every play gets a preview before any alternative or full size" {
  with_three_pictures(() => {
    rate("goal1.jpg 4 #h9 shoots\ngoal2.jpg 5 #h9 scores\nsave.jpg 3 #a1 saves")
    expect send_once() == CommandResult {
      stdout: """
        goal2.jpg: published in play 1
        save.jpg: published in play 2
        goal1.jpg: published in play 1
        goal2.jpg: full size delivered
        goal1.jpg: full size delivered
        save.jpg: full size delivered

        """,
    }

    expect Peers.feed == [
      "goal2.jpg in play 1: Ada (Rovers #9) scores",
      "save.jpg in play 2: Inês (United #1) saves",
      "goal1.jpg in play 1: Ada (Rovers #9) shoots",
      "goal2.jpg full size",
      "goal1.jpg full size",
      "save.jpg full size",
    ]

    since = checkpoint()
    expect send_once() == CommandResult {} and since.outgoing_calls("").is_empty()
  })
}

test "a new caption, a mended roster and a withdrawal become numbered notices" {
  with_three_pictures(() => {
    for lines in ["goal1.jpg 5 Goal", "goal1.jpg 5 #9 scores"] {
      rate(lines)
      expect send_once().exit_code == 0
    }

    write_file("match/roster.csv", teams.replace("Ada", "Adah"))
    expect send_once().stdout == "goal1.jpg: notice 2, a correction\n"
    rate("goal1.jpg withdraw")
    expect send_once().stdout == "goal1.jpg: notice 3, withdrawn\n"
    expect Peers.feed[2..] == [
      "goal1.jpg notice 1: Ada (Rovers #9) scores",
      "goal1.jpg notice 2: Adah (Rovers #9) scores",
      "goal1.jpg notice 3: withdrawn",
    ]
  })
}

test "a picture that was withdrawn through its copy doesn't come back when it's saved again" {
  with_three_pictures(() => {
    rate("goal1.jpg 5 Goal")
    expect send_once().exit_code == 0
    write_file("match/copy.jpg", camera_file(0))
    rate("goal1.jpg 5 Goal\ncopy.jpg withdraw")
    expect send_once().stdout == "goal1.jpg: notice 1, withdrawn\n"

    write_file("match/goal1.jpg", camera_file(0, padding: 1))
    expect send_once() == CommandResult {
      exit_code: 1,
      stderr: "sideline: goal1.jpg: it was withdrawn, which can't be undone\n",
    }
  })
}

test "a picture whose copy was withdrawn from the start isn't published when it's saved again" {
  with_three_pictures(() => {
    write_file("match/copy.jpg", camera_file(0))
    rate("goal1.jpg 5 Goal\ncopy.jpg withdraw")
    refusal = CommandResult {
      exit_code: 1,
      stderr: "sideline: goal1.jpg: it was withdrawn, which can't be undone\n",
    }

    expect send_once() == CommandResult {
      ..refusal,
      stdout: "copy.jpg: this version of the file was never published\n",
    }

    write_file("match/goal1.jpg", camera_file(0, padding: 1))
    expect send_once() == refusal and Peers.feed == []
  })
}

test "withdrawing a copy that can't be read is reported until it can be" {
  with_three_pictures(() => {
    rate("goal1.jpg 5 Goal")
    expect send_once().exit_code == 0
    write_file("match/copy.jpg", camera_file(0)[..100])
    rate("goal1.jpg 5 Goal\ncopy.jpg withdraw")
    expect send_once() == CommandResult {
      exit_code: 1,
      stderr: "sideline: copy.jpg: only its name is withdrawn so far, "
        + "since the file is incomplete, and may still be copying\n",
    }

    write_file("match/copy.jpg", camera_file(0))
    expect send_once() == CommandResult {
      exit_code: 1,
      stdout: "goal1.jpg: notice 1, withdrawn\n",
      stderr: "sideline: goal1.jpg: it was withdrawn, which can't be undone\n",
    }
  })
}

test "a new picture under a withdrawn name is reported, and can be sent under another" {
  with_three_pictures(() => {
    for lines in ["goal1.jpg 5 Goal", "goal1.jpg withdraw"] {
      rate(lines)
      expect send_once().exit_code == 0
    }

    write_file("match/goal1.jpg", camera_file(130))
    rate("goal1.jpg withdraw\ngoal1.jpg 5 Red card")
    expect send_once() == CommandResult {
      exit_code: 1,
      stderr: "sideline: goal1.jpg: line 2 of ratings.txt can't undo its withdrawal\n"
        + "sideline: goal1.jpg: another picture was withdrawn under this name, "
        + "so rename the new one\n",
    }

    remove_file("match/goal1.jpg")
    write_file("match/card.jpg", camera_file(130))
    rate("goal1.jpg withdraw\ncard.jpg 5 Red card")
    expect send_once().exit_code == 0 and Peers.feed.has("card.jpg in play 2: Red card")
  })
}

test "an old withdrawal doesn't take back another picture that's copied to its name" {
  with_three_pictures(() => {
    for lines in ["goal1.jpg 5 Goal", "goal1.jpg withdraw"] {
      rate("{lines}\nsave.jpg 3 Save")
      expect send_once().exit_code == 0
    }

    write_file("match/goal1.jpg", camera_file(62))
    expect send_once().stdout == ""
  })
}

test "a mistake is reported once, and the other pictures go out" {
  with_three_pictures(() => {
    rate("goal1.jpg 5 #h8 scores\nsave.jpg 3 Save")
    run = send_once()
    expect run.exit_code == 1 and run.stderr == "sideline: goal1.jpg: the roster has no #h8\n"
    expect Peers.feed == ["save.jpg in play 1: Save", "save.jpg full size"]
  })
}

test "a picture isn't published if its withdrawal is mistyped, or runs on from another line" {
  with_three_pictures(() => {
    // The last is what `echo >>` adds to a file that doesn't end in a line break.
    slip = each("\nwithdraw save.jpg", "\nsave.jpg: withdraw", "save.jpg withdraw")
    rate("save.jpg 3 Save\ngoal1.jpg 5 Goal{slip}")
    run = send_once()
    expect not Peers.feed.any(line => line.contains("save.jpg"))
    expect run.exit_code == 1 and run.stderr.contains("sideline: save.jpg: line ")
  })
}

// ## The command line

fn without_a_desk(story: fn()) { scenarios.run(main, autostart: false, story) }

test "without a desk, send exits with 2, and nothing in the folder is picked or reported" {
  without_a_desk(() => {
    lines: Str? = each(
      none,
      "",
      "a.jpg 4\n",
      "a.jpg 5 #9 scores\n",
      "a.jpg withdraw b.jpg\n",
      "a.jpg 5 one\nb.jpg 5 two\na.jpg withdraw b.jpg\nb withdraw\n",
      "a.jpg rush\n",
      "a.jpg rush\na.jpg 3 goal\n",
      "a.jpg 5 goal\nA.JPG Rush\nb.jpg rush now\n",
    )
    if lines is some(text) { rate(text) }

    (home, away) = each(("9\u{a0}", "9"), ("9 (c)", "09"))
    write_file(
      "match/roster.csv",
      "side,number,name,team\nh,{home},Ada,Rovers\na,{away},Mei,United\n",
    )
    write_file("match/a.jpg.xmp", tags(5))
    write_file("match/a.xmp", tags(each(5, -1)))
    write_file("match/b.jpg.xmp", tags(5)[..150])

    for options in ["--once", "--once --xmp", "--xmp --min-stars 4 --gap 3s --once"] {
      expect run_command("status match")
        == CommandResult { stdout: "No pictures have been picked yet.\n" }
      expect run_command("send match {options}")
        == CommandResult { exit_code: 2, stderr: "sideline: DESK_URL isn't set\n" }
    }
  })
}

test "a bad option is refused by name, with exit code 2" {
  without_a_desk(() => {
    rate("a.jpg 5 goal\n")
    (command, option) = each(
      ("send match --once --min-stars 6", "min-stars"),
      ("send match --once --gap=-1s", "gap"),
      ("send match --once --rush", "rush"),
      ("status match --xmp", "xmp"),
    )

    refused = run_command(command)
    expect refused.exit_code == 2 and refused.stdout == "" and refused.stderr.contains(option)
  })
}

test "the options choose the best pictures and the length of a play" {
  with_three_pictures(() => {
    rate("goal1.jpg 2 A\ngoal2.jpg 1 B\nsave.jpg 2 C")
    expect run_command("send match --once --min-stars 2 --gap 62s").exit_code == 0
    expect Peers.items.values().map(item => "{item.file} {item.play}")
      == ["goal1.jpg 1", "save.jpg 1"]
  })
}

test "a gap that's shorter than usual is followed too" {
  with_a_desk(() => {
    for second in [0, 3, 7] { write_file("match/{second}.jpg", camera_file(u8(second))) }
    rate("0.jpg 5\n3.jpg 5\n7.jpg 5")
    (gap, plays) = each(("0s", "1 2 3"), ("3s", "1 1 2"), ("4s", "1 1 1"))
    expect run_command("send match --once --gap {gap}").exit_code == 0
    expect Peers.items.values().sorted_by(item => item.file).map(item => "{item.play}").join(" ")
      == plays
  })
}

test "the token goes to the desk and nowhere else" {
  with_three_pictures(() => {
    rate("goal1.jpg 5 Goal")
    since = checkpoint()
    expect send_once().exit_code == 0
    expect since.places_reached("placeholder-token") == [:peer("desk")]
    expect count_files_containing("placeholder-token") == 0
  })
}

// ## Slips

test "a caption that begins with withdraw isn't published" {
  with_three_pictures(() => {
    rate("goal1.jpg 5 withdraw wrong player")
    expect send_once() == CommandResult {
      exit_code: 1,
      stderr: "sideline: goal1.jpg: line 1 of ratings.txt needs 0 to 5 stars and a UTF-8 caption, "
        + "or withdraw\n",
    }
  })
}

test "a picture isn't published if I withdraw it after another, or leave off its .jpg" {
  with_a_desk(() => {
    shoot([("a.jpg", 0), ("b.jpg", 60), ("c.jpg", 120), ("d.jpg", 180)])
    picks = "a.jpg 5\nb.jpg 5\nc.jpg 5\nd.jpg 5\n"
    rate("{picks}a.jpg withdraw b.jpg\nC withdraw")
    run = send_once()
    expect Peers.items.values().map(item => item.file) == ["d.jpg"] and Peers.canceled.size == 1
    expect run.exit_code == 1
    expect [5, 6].all(line => run.stderr.contains("sideline: ratings.txt: line {line} "))

    rate("{picks}a.jpg withdraw wrong player")
    expect send_once().exit_code == 0
    expect Peers.items.values().map(item => item.file) == ["d.jpg", "b.jpg", "c.jpg"]
  })
}

test "a roster row with no name is reported, and the other rows still work" {
  with_three_pictures(() => {
    write_file("match/roster.csv", teams.replace("Ada", ""))
    rate("goal1.jpg 5 #h9 scores\nsave.jpg 3 #a1 saves")
    report = "sideline: roster.csv: #h9 has no name\n"
    run = send_once()
    expect Peers.feed == ["save.jpg in play 1: Inês (United #1) saves", "save.jpg full size"]
    expect run.exit_code == 1
    expect run.stderr == "{report}sideline: goal1.jpg: the roster has no name for #h9\n"

    rate("save.jpg 3 #a1 saves")
    expect send_once() == CommandResult { exit_code: 1, stderr: report }
  })
}

test "a number that both sides have isn't named, however the roster writes it" {
  with_a_desk(() => {
    shoot([("a.jpg", 0), ("b.jpg", 60), ("c.jpg", 120)])
    rows = "side,number,name,team\nh,09,Ada,Rovers\na,9,Mei,United\nh,0,Bo,Rovers\na,00,Cy,United"
    lines = "a.jpg 5 #9 scores\nb.jpg 5 #a9 and #h09\nc.jpg 5 #0 and #00"
    rate(lines)
    for number in ["09", "#9", "9 (c)", "9\u{a0}"] {
      write_file("match/roster.csv", rows.replace("09", number))
      run = send_once()
      expect run.exit_code == 1 and run.stderr.contains("a.jpg: the roster has more than one #9\n")
      expect Peers.items.values().map(item => item.caption)
        == ["Mei (United #9) and Ada (Rovers #09)", "Bo (Rovers #0) and Cy (United #00)"]
    }

    rate("{lines}\na.jpg 5 #h9")
    _ = send_once()
    expect published_as("a.jpg")?.caption == "Ada (Rovers #9)"
  })
}

test "a folder with no ratings.txt is reported, and an empty one isn't" {
  with_three_pictures(() => {
    expect send_once()
      == CommandResult { exit_code: 1, stderr: "sideline: ratings.txt: it isn't in the folder\n" }
    rate("")
    expect send_once() == CommandResult {}
  })
}

table RatingsFile | contents: Str? {
  missing         | none
  empty           | ""
  blank           | "\n"
  unpicked        | "save.jpg 1"
}

type RatingsFiles = List<RatingsFile> where it.size <= 8

test "a watching run reports ratings.txt just while it's missing, and keeps watching" (
  states: RatingsFiles,
) {
  with_three_pictures(() => {
    _ = start_command("send match")
    for state in states {
      if state.contents is some(lines) { rate(lines) } else { remove_file("match/ratings.txt") }
      wait(2s)
      expect run_command("status match").stdout.contains("ratings.txt") == (state is :missing)
    }

    rate("goal1.jpg 5 Goal")
    editors_see("goal1.jpg full size")
  })
}

test "a rating after a withdrawal is reported along with other slips, for as long as they stand" {
  with_a_desk(() => {
    for at, name in ["a", "b", "c", "d"] {
      write_file("match/{name}.jpg", camera_file(u8(60 * at)))
    }

    write_file("match/roster.csv", "side,number,name,team\nh,9,,Rovers\na,1,Mei Tan,United\n")
    rate("""
      a.jpg 5 Withdraw: wrong player
      b.jpg 5 #h9 scores
      c.jpg 5 #a1 asks to withdraw
      d.jpg withdraw
      d.jpg 5 back again
      """)

    for _ in 0..2 {
      run = send_once()
      expect Peers.feed
        == ["c.jpg in play 1: Mei Tan (United #1) asks to withdraw", "c.jpg full size"]
      expect run.exit_code == 1 and names_reported(run) == ["a.jpg", "b.jpg", "d.jpg", "roster.csv"]
    }
  })
}

// ## Whatever fails
// The fake desk also checks, at every call, that nothing is published twice or numbered out of
// turn.

fn calls_about(second: u8, since: Checkpoint) -> Int {
  hashes = [id_at(second), preview_hash_at(second)]
  since.outgoing_calls("").count(call => hashes.any(hash => call.contains(hash)))
}

fn lines_about(files: [Text], feed: [Text]) -> List<Text> {
  feed.filter(line => files.any(file => line.starts_with(file)))
}

test "whatever fails, each picture is published once and in order" {
  set_time_limit(120s)
  with_three_pictures(() => {
    rate("goal1.jpg 5 Goal\ngoal2.jpg 4 Joy\nsave.jpg 3 Save")
    since = checkpoint()
    _ = simulate(send_once)
    expect_honest_status()

    expect send_once().exit_code == 0
    in_order: List<Text> = [
      "goal1.jpg in play 1: Goal",
      "save.jpg in play 2: Save",
      "goal2.jpg in play 1: Joy",
      "goal1.jpg full size",
      "goal2.jpg full size",
      "save.jpg full size",
    ]
    expect Peers.feed.sorted() == in_order.sorted()
    expect ["in play 1", "in play 2"].all(play => Peers.feed[..2].any(line => line.contains(play)))

    // A picture takes six calls, so one that took fewer than nine can't have had three 500s.
    files: List<(Text, u8)> = [("goal1.jpg", 0), ("goal2.jpg", 2), ("save.jpg", 62)]
    steady = files.filter(file => calls_about(file.1, since) < 9).map(file => file.0)
    expect lines_about(steady, Peers.feed) == lines_about(steady, in_order)
  })
}

test "whatever fails, a withdrawn picture is either never shown or taken back" {
  set_time_limit(120s)
  with_three_pictures(() => {
    rate("goal1.jpg 5 Goal")
    _ = simulate(send_once)
    was_shown = not Peers.feed.is_empty()

    rate("goal1.jpg withdraw")
    expect send_once().exit_code == 0
    expect Peers.feed.last() == if was_shown { "goal1.jpg notice 1: withdrawn" } else { none }
    expect_honest_status()
  })
}

test "whatever fails, editors end up with the latest caption" {
  set_time_limit(120s)
  with_three_pictures(() => {
    rate("goal1.jpg 5 Goal")
    expect send_once().exit_code == 0
    rate("goal1.jpg 5 Own goal")
    _ = simulate(send_once)
    expect_honest_status()

    latest = each("Goal", "Offside")
    rate("goal1.jpg 5 {latest}")
    expect send_once().exit_code == 0
    expect Peers.items.values()[0].caption == latest
    expect_honest_status()
  })
}

// ## Drawn matches

type Act = change(Change) | pause(tenths_of_a_second: u8) | connection(Connection) | power_cut

type Connection = outage | server_errors | poor_signal | slow | back_for_a_while

// The names whose lines can't be carried out, once everything else has been sent.
fn names_to_report(photographer: Photographer) -> List<Text> {
  rows = status_rows()
  listed = rows.map(row => row[1])
  rated_too_late = Frame.all
    .filter(frame => photographer.has_rated_after_withdrawing(frame))
    .flat_map(frame => photographer.names(frame))
  rushed_in_vain = photographer.rushed.flat_map(frame => photographer.names(frame).filter(name => {
    is_delivered = rows.any(row => row[1] == name and row[2] == "full size")
    photographer.withdrawn.has(frame) or not is_delivered
  }))

  rated_too_late
    + rushed_in_vain
    + Frame.all.flat_map(frame => photographer.names(frame).filter(name => {
      if photographer.withdrawn.has(frame) {
        not photographer.has_file(frame, name) and not listed.has(name)
      } else if published_as(name) is not none {
        photographer.caption(frame) is none
      } else {
        photographer.has_enough_stars(frame)
      }
    }))
}

fn expect_fair_match(at_kickoff: [(Frame, Grade, Caption)], acts: [Act]) {
  with_a_desk(() => {
    var photographer = Photographer {}, unseen = Set<Frame>()
    photographer.write_folder()
    for (frame, stars, caption) in at_kickoff { photographer.make(:rate(frame, stars, caption)) }

    var referee = Referee.new()
    set_peer("desk", :slow(1s), optional: true)
    var process = start_command("send match")
    for act in acts {
      match act {
        :change(change) => {
          referee.watch(edit photographer, change)
          if change is :withdraw(frame) and not referee.offered.has(frame) { unseen.add(frame) }
        }
        :pause(tenths) => wait(100ms * tenths)
        :connection(:outage) => set_peer("desk", :down, optional: true)
        :connection(:server_errors) => set_peer("desk", :status(503), optional: true)
        :connection(:poor_signal) => set_peer("desk", :flaky(40), optional: true)
        :connection(:slow) => set_peer("desk", :slow(1s), optional: true)
        :connection(:back_for_a_while) => {
          set_peer("desk", :ok)
          wait(30s)  // A call that hangs takes 20 s, and the next try comes within 5 s.
          expect_up_to_date(photographer)
        }
        :power_cut => {
          expect process.exit_code() is none
          power_loss()
          expect_honest_status()
          photographer.write_folder()
          process = start_command("send match")
        }
      }
    }

    expect process.exit_code() is none
    kill()
    expect_honest_status()

    set_peer("desk", :ok)
    run = send_once()
    wait(31s)  // Any late call has arrived by now.
    referee.judge(photographer)
    expect_up_to_date(photographer)
    for frame in unseen { expect items_of(photographer, frame) == [] }
    expect_honest_status()

    reported = names_reported(run)
    expect reported == names_to_report(photographer).sorted()
    expect run.exit_code == if reported.is_empty() { 0 } else { 1 }
  })
}

test "after any match, editors have what the photographer last asked for" (
  at_kickoff: List<(Frame, Grade, Caption)>,
  acts: List<Act>,
) {
  set_time_limit(120s)
  expect_fair_match(at_kickoff, acts)
}

test "a match is still fair when the desk fails every call for a minute" {
  var acts: List<Act> = [:pause(each(0, 110)), :connection(:server_errors)]
  acts.extend([
    :pause(200),
    :pause(200),
    :pause(200),
    :change(:rate(:card, 5, :goal)),
    :connection(:back_for_a_while),
  ])
  expect_fair_match(Frame.all[..each(2, 4)].map(frame => (frame, 4, Caption.goal)), acts)
}

test "a picture keeps its turn if it's renamed while the folder is being read" {
  expect_fair_match(
    [(:card, 3, :shirt), (:save1, 3, :goal)],
    List.filled(38, Act.change(:rename(:card))),
  )
}
