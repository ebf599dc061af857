// What a -1 does to a picture.
import server/scenarios {
  Behavior, CommandResult, PeerResponse, Peers, becomes_true, checkpoint, kill, remove_file,
  set_peer, set_peer_behavior, start_command, wait, write_file,
}
import ../fake_desk { FakeDesk }
import ../main { with_a_desk }
import ../samples { camera_file, packet, tagged, tags, with_block }
import ./actions {
  Stamping, break_desk, offer_goal, rate, save, send_by_xmp_and_keep_watching, send_preview_by_xmp,
  send_xmp, shoot, stars_for, with_a_roster, with_three_pictures,
}
import ./observations { editors_see, id_at, names_reported, published_as, status_rows }

with scenarios, Peers = FakeDesk {}

fn reject(file: Str, second: u8, has_sidecar: Bool) {
  if not has_sidecar { return save(file, second, -1) }
  save(file, second, 5, "Goal")
  write_file("match/{file}.xmp", tags(-1))
}

test "a caption follows the file and then the lines, until a reject withdraws it for good" {
  with_a_roster(() => {
    save("a.jpg", 0, 5, "one")
    expect send_xmp().exit_code == 0
    since = checkpoint()
    save("a.jpg", 0, 5, "two")
    expect send_xmp().exit_code == 0 and since.outgoing_calls("").size == 1
    rate("a.jpg 4")
    expect send_xmp().exit_code == 0 and since.outgoing_calls("").size == 1
    rate("a.jpg 4\na.jpg 4 three")
    expect send_xmp().exit_code == 0
    rate("")
    save("a.jpg", 0, -1, "two")
    expect send_xmp().exit_code == 0 and send_xmp() == CommandResult {}

    save("a.jpg", 0, 5, "two")
    expect send_xmp() == CommandResult {
      exit_code: 1,
      stderr: "sideline: a.jpg: it was withdrawn, which can't be undone\n",
    }

    expect Peers.feed[2..]
      == ["a.jpg notice 1: two", "a.jpg notice 2: three", "a.jpg notice 3: withdrawn"]
    expect since.outgoing_calls("").size == 3
    expect status_rows() == [["1", "a.jpg", "withdrawal", "3", "(withdrawn)", "-"]]
  })
}

test "a reject before the offer costs no call, and can be undone" {
  with_a_roster(() => {
    save("a.jpg", 0, 5, "Goal")
    set_peer("desk", :down)
    expect send_xmp().exit_code == 3
    set_peer("desk", :ok)

    (file, has_sidecar) = (each("a.jpg", "copy.jpg"), each(false, true))
    reject(file, 0, has_sidecar)
    since = checkpoint()
    expect send_xmp().stderr
      == if file == "a.jpg" {
        ""
      } else {
        "sideline: a.jpg: it's the same picture as copy.jpg, which is rejected\n"
      }

    expect since.outgoing_calls("").is_empty()
    save(file, 0, 5, "Goal")
    write_file("match/{file}.xmp", tags(if file == "a.jpg" { 4 } else { 0 }, "Goal"))
    expect send_xmp().exit_code == 0 and Peers.feed == ["a.jpg in play 1: Goal", "a.jpg full size"]
  })
}

test "a reject stops a publication that's still on its way, though a line picks it" {
  with_three_pictures(() => {
    offer_goal(:late(2m))
    reject("goal1.jpg", 0, each(false, true))
    expect send_xmp() == CommandResult {
      exit_code: 1,
      stdout: "goal1.jpg: stopped before it was published\n",
      stderr: "sideline: goal1.jpg: it's rejected, so its line can't send it\n",
    }

    wait(3m)
    expect Peers.feed == []
  })
}

test "a reject reaches a sent picture through a copy, an edit or a sidecar that's left behind" {
  with_a_roster(() => {
    send_preview_by_xmp("Goal")
    edited = camera_file(0, padding: 1)
    way = each("renamed", "edited", "deleted")
    remove_file("match/a.jpg")
    match way {
      "renamed" => reject("b.jpg", 0, each(false, true))
      "edited" => write_file("match/a.jpg", tagged(edited, -1))
      else => write_file("match/a.xmp", tags(-1))
    }

    expect send_xmp().exit_code == 0 and Peers.feed[1..] == ["a.jpg notice 1: withdrawn"]
    write_file("match/c.jpg", tagged(if way == "edited" { edited } else { camera_file(0) }, 5))
    expect send_xmp().stderr == "sideline: c.jpg: it was withdrawn, which can't be undone\n"
  })
}

test "a new picture under a name that a reject withdrew is reported, and can be sent under another" {
  with_a_roster(() => {
    send_preview_by_xmp("Goal")
    save("a.jpg", 0, -1)
    expect send_xmp().exit_code == 0
    save("a.jpg", 130, 5, "Card")
    expect send_xmp().stderr
      == "sideline: a.jpg: another picture was withdrawn under this name, so rename the new one\n"

    remove_file("match/a.jpg")
    save("b.jpg", 130, 5, "Card")
    expect send_xmp().exit_code == 0 and Peers.feed.has("b.jpg in play 2: Card")
  })
}

test "a sidecar's reject counts even if the file's own XMP can't be understood" {
  with_a_roster(() => {
    send_preview_by_xmp("Goal")
    save("a.jpg", 0, 7)
    write_file("match/a.xmp", tags(-1))
    expect send_xmp().stdout == "a.jpg: notice 1, withdrawn\n"
  })
}

test "a browser's flag isn't a reject" {
  with_a_roster(() => {
    send_preview_by_xmp("Goal")
    flag = "xmlns:xmpDM='http://ns.adobe.com/xmp/1.0/DynamicMedia/' xmpDM:pick='-1'"
    write_file("match/a.xmp", packet(flag))
    expect send_xmp() == CommandResult { stdout: "a.jpg: full size delivered\n" }
  })
}

// ## When a -1 is in doubt

test "rejecting another picture that has a sent one's name doesn't withdraw it, then or later" {
  with_a_roster(() => {
    send_preview_by_xmp("Goal")
    has_sidecar = each(false, true)
    reject("a.jpg", 130, has_sidecar)
    run = send_xmp()
    expect run.exit_code == 1 and run.stdout == "" and run.stderr.contains("rename the new one")

    if each(false, true) { remove_file("match/a.jpg") } else { save("a.jpg", 0, 5) }
    if has_sidecar {
      for _ in 0..2 {
        expect send_xmp() == CommandResult {
          exit_code: 1,
          stderr: "sideline: a.jpg: its reject may be another picture's, "
            + "so clear it or write withdraw\n",
        }
      }

      remove_file("match/a.jpg.xmp")
    }

    expect send_xmp() == CommandResult { stdout: "a.jpg: full size delivered\n" }
    reject("a.jpg", 0, has_sidecar)
    expect send_xmp() == CommandResult { stdout: "a.jpg: notice 1, withdrawn\n" }
  })
}

test "another picture's reject stays in doubt when the stars that were over it go" {
  with_a_roster(() => {
    send_preview_by_xmp("Goal")
    shoot([("a.jpg", 130)])
    write_file("match/a.jpg.xmp", tags(0))
    write_file("match/a.xmp", tags(-1))
    expect send_xmp().exit_code == 1

    for file in ["a.jpg", "a.jpg.xmp"] { remove_file("match/{file}") }
    run = send_xmp()
    expect run.stdout == "" and run.stderr.contains("its reject may be another picture's")
  })
}

test "a rejected copy holds its picture even while the copy's line can't be understood" {
  with_a_roster(() => {
    save("a.jpg", 0, 5)
    save("b.jpg", 0, -1)
    rate(each("b.jpg five", "b withdraw"))
    expect names_reported(send_xmp()).has("a.jpg") and Peers.feed == []
  })
}

test "a reject that's in doubt holds a sent picture, and takes it back once it's clear" {
  with_a_roster(() => {
    send_preview_by_xmp("Goal")
    file = tagged(camera_file(0), -1)
    doubt = each("incomplete", "garbled sidecar", "unclear line")
    write_file("match/a.jpg", file[..file.size - if doubt == "incomplete" { 10 } else { 0 }])
    write_file("match/a.xmp", if doubt == "garbled sidecar" { "<" } else { packet() })
    rate(if doubt == "unclear line" { "a.jpg five" } else { "a.jpg 5 Goal" })
    run = send_xmp()
    expect run.stdout == "" and names_reported(run) == ["a.jpg"]

    write_file("match/a.jpg", file)
    remove_file("match/a.xmp")
    rate("")
    expect send_xmp() == CommandResult { stdout: "a.jpg: notice 1, withdrawn\n" }
  })
}

test "a reject behind another place's stars holds a picked or sent picture, and is reported" {
  with_a_roster(() => {
    shoot([("a.jpg", 0)])
    write_file("match/a.xmp", tags(5, "one"))
    expect send_xmp().exit_code == 0

    save("a.jpg", 0, -1)
    shoot([("b.jpg", 60)])
    write_file("match/b.jpg.xmp", tags(0))
    write_file("match/b.xmp", tags(-1))
    rate("b.jpg 5 two")
    save("c.jpg", 120, -1)
    write_file("match/c.xmp", tags(0))
    expect send_xmp() == CommandResult {
      exit_code: 1,
      stderr: "sideline: b.jpg: b.jpg.xmp has 0 stars but b.xmp has a reject, so make them agree\n"
        + "sideline: a.jpg: a.xmp has 5 stars but a.jpg has a reject, so make them agree\n",
    }

    for file in ["a.xmp", "b.xmp"] { remove_file("match/{file}") }
    expect send_xmp().exit_code == 0
    expect Peers.feed[2..]
      == ["a.jpg notice 1: withdrawn", "b.jpg in play 2: two", "b.jpg full size"]
  })
}

test "a sent picture's reject isn't hidden by a file that has its name in other capitals" {
  with_a_roster(() => {
    send_preview_by_xmp("Goal")
    save("A.JPG", 60, each(none, some(0), 2, 5))
    save("a.jpg", 0, -1)
    expect send_xmp() == CommandResult {
      exit_code: 1,
      stderr: "sideline: a.jpg: two files have this name, apart from capitals, so rename the new one\n",
    }
  })
}

test "a copy's -1 behind other stars holds the picture until the copy goes" {
  with_a_desk(() => {
    save("a.jpg", 0, 5, "one")
    save("b.jpg", 60, 4, "two")
    save("copy.jpg", 0, -1, "one")
    write_file("match/copy.xmp", tags(0))
    run = send_xmp()
    expect Peers.feed == ["b.jpg in play 2: two", "b.jpg full size"] and run.exit_code == 1
    expect run.stderr
      == "sideline: a.jpg: it's the same picture as copy.jpg, "
        + "and copy.xmp has 0 stars but copy.jpg has a reject, so make them agree\n"

    remove_file("match/copy.jpg")
    expect send_xmp().exit_code == 0
    expect Peers.feed[2..] == ["a.jpg in play 1: one", "a.jpg full size"]
  })
}

test "a -1 in a sidecar that can't be understood holds a correction, and withdraws once mended" {
  with_a_desk(() => {
    save("a.jpg", 0, 5, "one")
    expect send_xmp().exit_code == 0

    rate("a.jpg 5 two")
    write_file("match/a.xmp", tags(-1, "this & that"))
    since = checkpoint()
    run = send_xmp()
    expect run.exit_code == 1 and run.stderr.contains("a.xmp can't be understood")
    expect since.outgoing_calls("").is_empty()

    write_file("match/a.xmp", tags(-1, "this that"))
    expect send_xmp() == CommandResult {
      exit_code: 1,
      stdout: "a.jpg: notice 1, withdrawn\n",
      stderr: "sideline: a.jpg: it's rejected, so its line can't send it\n",
    }

    rate("")
    mended = checkpoint()
    expect send_xmp() == CommandResult {} and mended.outgoing_calls("").is_empty()
    expect Peers.feed[2..] == ["a.jpg notice 1: withdrawn"]
  })
}

type Garbling = bare_ampersand | second_rating

fn garbled(stars: Int?, garbling: Garbling?) -> Text {
  match garbling {
    none => tags(stars)
    some(:bare_ampersand) => tags(stars, "&")
    some(:second_rating) =>
      tags(stars else 3).replace("</rdf:D", "<xmp:Rating>4</xmp:Rating></rdf:D")
  }
}

test "wherever a picture has a -1, it's obeyed or reported, and only a first one withdraws" (
  places: [Stamping; 3],
  flaw: (u8, Garbling)?,
) {
  set_time_limit(120s)
  with_a_roster(() => {
    (is_sent, line) = (each(false, true), each("", "a.jpg 5 Goal"))
    if is_sent { send_preview_by_xmp("Goal") } else { save("a.jpg", 0, 5, "Goal") }
    seen = Peers.feed.size

    stem = each("a", "copy")
    flawed = flaw.map(((number, _)) => Int(number % 3))
    packets = List.filled_by(
      3,
      at => garbled(stars_for(places[at]), if flawed == at { flaw?.1 } else { none }),
    )
    write_file("match/{stem}.jpg.xmp", packets[0])
    write_file("match/{stem}.xmp", packets[1])
    write_file("match/{stem}.jpg", with_block(camera_file(0), :xmp, packets[2]))
    rate(line)

    run = send_xmp()
    news = Peers.feed[seen..]
    first = places.find_where(place => place is not :unrated) else 0
    if places[first] is :rejected and first < (flawed else 3) {
      expect news.join("") == if is_sent { "a.jpg notice 1: withdrawn" } else { "" }
    } else if places.has(:rejected) {
      is_picked = not line.is_empty() or stem == "copy" or places[first] is :picked
      expect news.is_empty()
      expect run.exit_code == if is_sent or is_picked or flaw is not none { 1 } else { 0 }
    } else {
      expect not news.has("a.jpg notice 1: withdrawn")
      if not line.is_empty() { expect news.has("a.jpg full size") }
    }
  })
}

// ## While a reject is being saved

test "a sidecar that's gone for a moment doesn't uncover the file's reject" {
  with_a_roster(() => {
    send_preview_by_xmp("Goal")
    write_file("match/a.xmp", tags(5))
    save("a.jpg", 0, -1)
    _ = start_command("send match --xmp")

    wait(2s + 100ms * each(0..10))
    remove_file("match/a.xmp")
    wait(400ms)
    write_file("match/a.xmp", tags(5))
    wait(5s)
    expect Peers.feed == ["a.jpg in play 1: Goal"]
  })
}

test "a picture that's rejected while its preview is uploading is never offered" {
  with_a_roster(() => {
    save("a.jpg", 0, 5, "Goal")
    set_peer("desk", :slow(3s))
    since = checkpoint()
    _ = start_command("send match --xmp")
    expect becomes_true(1m, () => not since.outgoing_calls("PUT /uploads").is_empty())

    wait(each(0s, 2500ms))  // The second leaves a sidecar no time to settle before the offer.
    if each(false, true) {
      write_file("match/a.xmp", tags(-1))
    } else {
      save("a.jpg", 0, -1, "Goal")
    }

    wait(1m)
    expect since.outgoing_calls("PUT /pictures").is_empty()
  })
}

test "a picture isn't offered while its copy's reject is settling" {
  with_a_roster(() => {
    save("a.jpg", 0, 5, "Goal")
    shoot([("copy.jpg", 0)])
    set_peer("desk", :slow(3s))
    since = checkpoint()
    _ = start_command("send match --xmp")
    expect becomes_true(1m, () => not since.outgoing_calls("PUT /uploads").is_empty())

    wait(2500ms)
    write_file("match/copy.xmp", tags(-1))
    wait(1m)
    expect since.outgoing_calls("PUT /pictures").is_empty()
  })
}

// ## When rejects are cleared out

fn clear_out(file: Str) {
  for suffix in ["", ".xmp"] { remove_file("match/{file}{suffix}") }
}

test "a reject counts although it's deleted before the desk is back" {
  with_a_roster(() => {
    _ = send_by_xmp_and_keep_watching()
    (response, outage): (PeerResponse, Duration) =
      each((:stall, 3s), (:down, 15s), (:down, 18500ms))
    set_peer("desk", response)
    save("b.jpg", 60, 5)
    wait(outage)

    if each(false, true) { write_file("match/a.xmp", tags(-1)) } else { save("a.jpg", 0, -1) }
    wait(4s)
    for file in ["a.jpg", "a.xmp"] { remove_file("match/{file}") }
    if each(false, true) {
      kill()
      _ = start_command("send match --xmp")
    }

    set_peer("desk", :ok)
    editors_see("b.jpg full size")
    expect Peers.feed[2..] == ["a.jpg notice 1: withdrawn", "b.jpg in play 2: ", "b.jpg full size"]
  })
}

type Signal = good | hanging | dropping | erring | crawling | losing_answers

table response_for(signal: Signal) -> PeerResponse {
  :good           => :ok
  :hanging        => :stall
  :dropping       => :drop
  :erring         => :status(503)
  :crawling       => :slow(9s)
  :losing_answers => :late(1ms)
}

// The call that's the first to meet the trouble.
table Reached | path: Str {
  any_call    | "/"
  offer       | "/pictures"
}

test "whatever the connection does, a reject that stands for 3 s counts" (
  reached: Reached?,
  tenths_of_a_second: u8,
  is_through_copy: Bool,
  has_sidecar: Bool,
  is_killed_at_once: Bool,
) {
  set_time_limit(120s)
  with_a_roster(() => {
    if reached is none { send_preview_by_xmp("Goal") }
    save("a.jpg", 0, 5, "Own goal")
    save("b.jpg", 60, 4)
    behavior = Behavior { path: reached?.path else "/", response: response_for(each(Signal.all)) }
    set_peer_behavior("desk", behavior, optional: true)
    process = start_command("send match --xmp")
    wait(100ms * tenths_of_a_second)

    file = if is_through_copy { "copy.jpg" } else { "a.jpg" }
    reject(file, 0, has_sidecar)
    wait(3s)
    for name in [file, "a.jpg"] { clear_out(name) }
    if not is_killed_at_once { wait(30s) }
    expect process.exit_code() is none
    kill()

    set_peer("desk", :ok)
    expect send_xmp().exit_code == 0
    wait(10s)  // Any late call has arrived by now.
    expect Peers.items.values().filter(item => not item.is_withdrawn).map(item => item.file)
      == ["b.jpg"]
  })
}

test "a reject that stands for 3 s counts, however often ratings.txt is saved meanwhile" {
  with_a_roster(() => {
    _ = send_by_xmp_and_keep_watching()
    (period, has_sidecar) = (each(1, 3, 7), each(false, true))
    for tick in 0..60 {
      if tick % period == 0 { rate("{tick}.jpg 1") }
      if tick == 20 { reject("a.jpg", 0, has_sidecar) }
      if tick == 50 { clear_out("a.jpg") }
      wait(100ms)
    }

    editors_see("a.jpg notice 1: withdrawn")
  })
}

test "a reject that's in doubt during an outage is reported once, and withdraws nothing" {
  with_a_roster(() => {
    process = send_by_xmp_and_keep_watching()
    set_peer("desk", each(:stall, :down))
    save("b.jpg", 60, 5)
    wait(8500ms)

    doubt = each("earlier stars", "another picture", "incomplete", "unclear line")
    if doubt == "unclear line" { rate("a.jpg five") }
    if doubt == "earlier stars" { write_file("match/a.jpg.xmp", tags(5)) }
    match doubt {
      "another picture" => reject("a.jpg", 130, has_sidecar: true)
      "incomplete" => write_file("match/a.jpg", tagged(camera_file(0)[..100], -1))
      else => save("a.jpg", 0, -1)
    }

    wait(3s)
    remove_file("match/a.jpg")
    expect process.stderr().count("sideline: a.jpg: ") == 1

    wait(3s)
    set_peer("desk", :ok)
    editors_see("b.jpg full size")
    expect published_as("a.jpg")?.notices.size == 0
  })
}

test "a reject that's saved in a file and in its sidecar during a call isn't reported" {
  with_a_roster(() => {
    write_file("match/a.xmp", tags(5))
    process = send_by_xmp_and_keep_watching()
    set_peer("desk", :slow(9s))
    save("b.jpg", 60, 5)
    wait(2s + 100ms * each(0..5))

    save("a.jpg", 0, -1)
    write_file("match/a.xmp", tags(-1))
    editors_see("a.jpg notice 1: withdrawn")
    expect process.stderr() == ""
  })
}

test "an offered picture can be rejected while the desk is asked again about its preview" {
  with_three_pictures(() => {
    offer_goal(:drop)
    Peers.uploads = Map()
    if each(false, true) { break_desk(:preview_question, 0) }
    set_peer("desk", :slow(9s))
    process = start_command("send match --xmp")
    wait(2s)

    reject("goal1.jpg", 0, has_sidecar: false)
    wait(30s)
    expect process.exit_code() is none and Peers.canceled.has(id_at(0))
  })
}

test "watching for rejects leaves the calls' timeouts and pace alone" {
  with_three_pictures(() => {
    rate("goal1.jpg 5 Goal")
    (response, seconds_per_call): (PeerResponse, Int) = each((:stall, 20), (:status(429), 0))
    set_peer("desk", response)
    since = checkpoint()
    expect send_xmp().exit_code == 3

    calls = since.outgoing_calls("")
    expect List.filled_by(8, at => (calls[at + 1].at - calls[at].at + 100) / 200)
      == [1, 1, 2, 3, 5, 5, 5, 5].map(delay => (seconds_per_call + delay) * 5)
  })
}
