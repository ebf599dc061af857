// Stars and captions from XMP. rejects.tests has what a -1 does.
import server/scenarios {
  CommandResult, Peers, checkpoint, kill, remove_file, run_command, set_peer, start_command, wait,
  write_file,
}
import ../fake_desk { FakeDesk }
import ../samples { camera_file, description, packet, tagged, tags, untimed_file, with_block }
import ./actions {
  rate, retagged, save, send_once, send_preview_by_xmp, send_xmp, shoot, teams, with_a_roster,
}
import ./observations { editors_see, names_reported, published_as }

with scenarios, Peers = FakeDesk {}

test "picks come from the pictures and their sidecars, but only with --xmp" {
  with_a_roster(() => {
    save("a.jpg", 0, 3, "#h9 shoots")
    save("b.jpg", 2, 2, "#h9 scores &amp; celebrates")
    write_file(
      "match/B.XMP",
      packet("xmlns:xap='http://ns.adobe.com/xap/1.0/'", "<xap:Rating>5</xap:Rating>"),
    )
    captions = description([("de", "Parade"), ("x-default", "#a1 saves,\n  twice")])
    write_file("match/c.jpg", with_block(camera_file(60), :xmp, packet("xmp:Rating='4'", captions)))
    write_file("match/d.jpg", camera_file(120))
    save("e.jpg", 180, -1)

    since = checkpoint()
    expect send_once()
      == CommandResult { exit_code: 1, stderr: "sideline: ratings.txt: it isn't in the folder\n" }
    expect since.outgoing_calls("").is_empty()

    expect send_xmp().exit_code == 0
    expect Peers.feed == [
      "b.jpg in play 1: Ada (Rovers #9) scores & celebrates",
      "c.jpg in play 2: Inês (United #1) saves, twice",
      "a.jpg in play 1: Ada (Rovers #9) shoots",
      "b.jpg full size",
      "c.jpg full size",
      "a.jpg full size",
    ]
    expect since.outgoing_calls("").size == 3 * 6  // A picture takes six calls.
  })
}

test "a new caption in the file is one correction, and a retagged copy is the same picture" {
  with_a_roster(() => {
    write_file("match/a.jpg", tagged(untimed_file(0), 5, "one"))
    expect send_xmp().exit_code == 0
    write_file("match/a.jpg", retagged(tagged(untimed_file(0), 5, "two")))
    since = checkpoint()
    expect send_xmp().exit_code == 0 and since.outgoing_calls("").size == 1

    write_file("match/b.jpg", retagged(tagged(untimed_file(0), 4, "two")))
    expect send_xmp()
      == CommandResult { exit_code: 1, stderr: "sideline: b.jpg: it's the same picture as a.jpg\n" }
    rate("b.jpg withdraw")
    _ = send_xmp()
    expect Peers.feed[2..] == ["a.jpg notice 1: two", "a.jpg notice 2: withdrawn"]
  })
}

test "bad XMP, a reject and a withdrawal each hold back just their own picture" {
  with_a_roster(() => {
    save("a.jpg", 0, 5)
    write_file("match/a.xmp", tags(5)[..150])
    save("b.jpg", 50, 7)
    save("c.jpg", 100, -1)
    save("d.jpg", 150, 5, "#h77 runs")
    save("e.jpg", 200, 5, "crowd")
    save("f.jpg", 250, 5)
    lines = "c.jpg 5 kept\nf.jpg withdraw\n"
    rate(lines)
    first = send_xmp()
    expect first.exit_code == 1 and names_reported(first) == ["a.jpg", "b.jpg", "c.jpg", "d.jpg"]
    expect Peers.feed == ["e.jpg in play 1: crowd", "e.jpg full size"]

    save("c.jpg", 100, 0)
    rate("{lines}b.jpg 4 typed")
    expect names_reported(send_xmp()) == ["a.jpg", "d.jpg"]
    expect Peers.feed[2..]
      == ["c.jpg in play 3: kept", "b.jpg in play 2: typed", "c.jpg full size", "b.jpg full size"]
  })
}

test "an incomplete file is reported by its own name, but only if it's picked" {
  with_a_roster(() => {
    stars: Int? = each(none, -1, 0, 2, 3)
    file = tagged(camera_file(0), stars, "Goal")
    write_file("match/IMG_1.JPG", file[..file.size - 10])
    expect send_xmp()
      == if stars != 3 {
        CommandResult {}
      } else {
        CommandResult {
          exit_code: 1,
          stderr: "sideline: IMG_1.JPG: the file is incomplete, and may still be copying\n",
        }
      }
  })
}

test "a line outranks XMP, and leaves to it just what it doesn't say" {
  with_a_roster(() => {
    (line, stars, caption, sent, exit_code): (Str, Int, Str, Str?, Int) = each(
      ("a.jpg 3", 1, "Goal", "Goal", 0),
      ("a.jpg 3 Typed", 5, "withdraw", "Typed", 0),
      ("a.jpg 2", 5, "Goal", none, 0),
      ("a.jpg 2", -1, "Goal", none, 0),
      ("a.jpg 3", 7, "Goal", none, 1),
      ("a.jpg five", 5, "Goal", none, 1),
      ("a.jpg withdraw", 7, "Goal", none, 0),
      ("", 5, "Withdraw: wrong player", none, 1),
    )

    save("a.jpg", 0, stars, caption)
    rate(line)
    expect send_xmp().exit_code == exit_code and published_as("a.jpg")?.caption == sent
  })
}

test "a mistyped withdrawal holds back a picture that only XMP has picked" {
  with_a_roster(() => {
    save("goal.jpg", 0, 5, "Goal")
    rate(each("withdraw goal.jpg", "goal.jpg: withdraw", "save.jpg 3 Savegoal.jpg withdraw"))
    run = send_xmp()
    expect Peers.feed == [] and run.stderr.contains("sideline: goal.jpg: line 1 ")
  })
}

test "a sent picture keeps its stars and caption when its XMP or its file goes" {
  with_a_roster(() => {
    send_preview_by_xmp("#h9 scores")
    match each("deleted", "stripped", "emptied", "cut off", "replaced") {
      "deleted" => remove_file("match/a.jpg")
      "stripped" => write_file("match/a.jpg", camera_file(0))
      "emptied" => save("a.jpg", 0, 1, " ")
      "cut off" => write_file("match/a.jpg", camera_file(0)[..100])
      else => save("a.jpg", 130, each(none, some(0)), "Card")
    }

    expect send_xmp() == CommandResult { stdout: "a.jpg: full size delivered\n" }
    write_file("match/a.jpg", camera_file(0))
    write_file("match/roster.csv", teams.replace("Ada", "Adah"))
    expect send_xmp().exit_code == 0
      and Peers.feed[2..] == ["a.jpg notice 1: Adah (Rovers #9) scores"]
  })
}

test "a sidecar's last caption outlasts it, even if a line hid it" {
  with_a_roster(() => {
    write_file("match/a.jpg", camera_file(0))
    rate("a.jpg 5 Typed")
    for caption in ["one", "two"] {
      write_file("match/a.xmp", tags(4, caption))
      expect send_xmp().exit_code == 0
    }

    remove_file("match/a.xmp")
    rate("")
    expect send_xmp().exit_code == 0 and Peers.feed[2..] == ["a.jpg notice 1: two"]
  })
}

test "a picture that isn't sent yet keeps nothing when its XMP goes" {
  with_a_roster(() => {
    save("a.jpg", 0, 5, "Goal")
    set_peer("desk", :down)
    expect send_xmp().exit_code == 3
    set_peer("desk", :ok)
    write_file("match/a.jpg", camera_file(0))
    expect send_xmp() == CommandResult {}

    save("a.jpg", 0, 5)
    expect send_xmp().exit_code == 0 and Peers.feed == ["a.jpg in play 1: ", "a.jpg full size"]
  })
}

test "without --xmp, nothing comes from XMP or from what it once gave" {
  with_a_roster(() => {
    send_preview_by_xmp("one")
    save("a.jpg", 0, each(5, -1, 7), "two")
    rate("")
    expect send_once() == CommandResult {
      exit_code: 1,
      stderr: "sideline: a.jpg: its line has gone from ratings.txt, but that doesn't withdraw it\n",
    }

    rate("a.jpg 5")
    expect send_once().exit_code == 0 and Peers.feed[1..] == ["a.jpg notice 1: ", "a.jpg full size"]
  })
}

test "a pick that takes a sent picture's name is reported, and never gives it its caption" {
  with_a_roster(() => {
    send_preview_by_xmp("Goal")
    has_sidecar = each(false, true)
    save("a.jpg", 130, 5, if has_sidecar { none } else { "Card" })
    if has_sidecar { write_file("match/a.xmp", tags(none, "Card")) }
    expect send_xmp() == CommandResult {
      exit_code: 1,
      stderr: "sideline: a.jpg: another picture was sent under this name, so rename the new one\n",
    }

    remove_file("match/a.jpg")
    if has_sidecar {
      expect send_xmp().stderr.contains("its caption may be another picture's")
      remove_file("match/a.xmp")
    }

    expect send_xmp() == CommandResult { stdout: "a.jpg: full size delivered\n" }
  })
}

test "--min-stars applies to XMP, and never picks a file that has no rating" {
  with_a_roster(() => {
    for at, stars in [none, some(-1), 0, 4] { save("{at}.jpg", u8(60 * at), stars) }
    (min_stars, sent) = each((0, "3.jpg 2.jpg"), (4, "3.jpg"), (5, ""))
    expect run_command("send match --once --xmp --min-stars {min_stars}").exit_code == 0
    expect Peers.items.values().map(item => item.file).join(" ") == sent
  })
}

// ## While XMP is being saved

test "a sidecar that's half saved, or that doesn't stand for half a second, never counts" {
  with_a_roster(() => {
    save("a.jpg", 0, 0, "Camera")
    write_file("match/a.xmp", tags(5, "Goal"))
    process = start_command("send match --xmp")
    editors_see("a.jpg full size")

    wait(100ms * each(0..10))
    for between in [tags(5)[..150], tags(-1), tags(5, "Go")] {
      write_file("match/a.xmp", between)
      wait(400ms)
    }

    remove_file("match/a.xmp")
    wait(400ms)
    write_file("match/a.xmp", tags(5, "Own goal"))
    wait(2500ms)
    expect Peers.feed[2..] == ["a.jpg notice 1: Own goal"] and process.stderr() == ""
  })
}

test "a sidecar that keeps changing delays only its own picture, and --once waits for it" {
  with_a_roster(() => {
    save("a.jpg", 0, 5, "Camera")
    save("b.jpg", 60, 3, "Save")
    write_file("match/a.xmp", tags(5))
    process = start_command("send match --once --xmp")
    for tick in 0..25 {
      write_file("match/a.xmp", tags(5, "Goal {tick}"))
      wait(200ms)
    }

    expect Peers.feed == ["b.jpg in play 2: Save"]
    expect process.wait_for_exit(5s) == 0 and Peers.feed[1] == "a.jpg in play 1: Goal 24"
  })
}

// How long a watching run takes to send three new picks, while `tag` is called every 100 ms.
fn time_to_send(first_second: u8, tag: fn(Int)) -> Duration {
  files = List.filled_by(3, at => "pick{first_second + at}.jpg")
  for at, file in files { save(file, first_second + u8(at), 5) }

  _ = start_command("send match --xmp")
  var ticks = 0
  while ticks < 300 and not files.all(file => Peers.feed.has("{file} full size")) {
    tag(ticks)
    wait(100ms)
    ticks += 1
  }

  kill()
  100ms * ticks
}

test "tagging unrated pictures doesn't slow the picks" {
  with_a_roster(() => {
    for at in 0..50 { write_file("match/{at}.jpg", camera_file(u8(100 + at))) }
    quiet = time_to_send(0, _ => {})
    busy =
      time_to_send(60, tick => if tick % 3 == 0 { write_file("match/{tick / 3}.xmp", tags(0)) })
    expect busy <= quiet + 1s
  })
}

type Bystander = unrated | sent | missing
type Touch = no_stars | caption | reject | half_saved | deleted

fn touch(bystander: Bystander, how: Touch) {
  path = "match/{bystander.name}.xmp"
  match how {
    :no_stars => write_file(path, tags(0))
    :caption => write_file(path, tags(none, "Goal"))
    :reject => write_file(path, tags(-1))
    :half_saved => write_file(path, tags(5)[..150])
    :deleted => remove_file(path)
  }
}

test "whatever happens to other pictures' sidecars, picks go as fast as in a quiet folder" (
  touches: [(Bystander, Touch)?; 8],
) {
  set_time_limit(120s)
  with_a_roster(() => {
    shoot([("unrated.jpg", 200)])
    save("sent.jpg", 250, 5, "Goal")
    expect send_xmp().exit_code == 0

    quiet = time_to_send(0, _ => {})
    busy =
      time_to_send(60, tick => if touches[tick % 8] is some((whose, how)) { touch(whose, how) })
    expect busy <= quiet + 1s
  })
}

test "a first preview whose sidecar is being saved still holds back other second pictures" {
  with_a_roster(() => {
    shoot([("a.jpg", 0), ("b.jpg", 2), ("c.jpg", 60), ("d.jpg", 62)])
    for lines in ["c.jpg 5", "c.jpg withdraw"] {
      rate(lines)
      expect send_xmp().exit_code == 0
    }

    set_peer("desk", :down)
    rate("a.jpg 5\nb.jpg 4\nd.jpg {each("5", "3\nd.jpg rush")}")
    _ = start_command("send match --xmp")
    wait(2s)
    for tick in 0..100 {
      if tick == 35 { set_peer("desk", :ok) }
      write_file("match/a.xmp", tags(5))
      wait(200ms)
    }

    editors_see("d.jpg full size")
    expect Peers.feed[3..5] == ["b.jpg in play 2: ", "d.jpg in play 1: "]
  })
}
