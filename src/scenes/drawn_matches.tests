// Whole matches, in which what the photographer and the connection do is drawn at random.
import server/scenarios { Peers, kill, power_loss, set_peer, start_command, wait }
import ../fake_desk { FakeDesk }
import ../main { with_a_desk }
import ../photographer { Caption, Change, Frame, Grade, Photographer }
import ../referee { Referee }
import ./actions { send_once }
import ./observations {
  expect_honest_status, expect_up_to_date, items_of, names_reported, published_as, status_rows,
}

with scenarios, Peers = FakeDesk {}

type Act = change(Change) | pause(tenths_of_a_second: u8) | connection(Connection) | power_cut

type Connection = outage | server_errors | poor_signal | slow | back_for_a_while

// The names whose lines can't be carried out, once everything else has been sent.
fn names_to_report(photographer: Photographer) -> List<Text> {
  rows = status_rows()
  listed = rows.map(row => row[1])
  rated_too_late = Frame.all
    .filter(frame => photographer.has_rated_after_withdrawing(frame))
    .flat_map(frame => photographer.names(frame))
  rushed_in_vain = photographer.rushed.flat_map(frame => photographer.names(frame).filter(name => {
    is_delivered = rows.any(row => row[1] == name and row[2] == "full size")
    photographer.withdrawn.has(frame) or not is_delivered
  }))

  rated_too_late
    + rushed_in_vain
    + Frame.all.flat_map(frame => photographer.names(frame).filter(name => {
      if photographer.withdrawn.has(frame) {
        not photographer.has_file(frame, name) and not listed.has(name)
      } else if published_as(name) is not none {
        photographer.caption(frame) is none
      } else {
        photographer.has_enough_stars(frame)
      }
    }))
}

fn expect_fair_match(at_kickoff: [(Frame, Grade, Caption)], acts: [Act]) {
  with_a_desk(() => {
    var photographer = Photographer {}, unseen = Set<Frame>()
    photographer.write_folder()
    for (frame, stars, caption) in at_kickoff { photographer.make(:rate(frame, stars, caption)) }

    var referee = Referee.new()
    set_peer("desk", :slow(1s), optional: true)
    var process = start_command("send match")
    for act in acts {
      match act {
        :change(change) => {
          referee.watch(edit photographer, change)
          if change is :withdraw(frame) and not referee.offered.has(frame) { unseen.add(frame) }
        }
        :pause(tenths) => wait(100ms * tenths)
        :connection(:outage) => set_peer("desk", :down, optional: true)
        :connection(:server_errors) => set_peer("desk", :status(503), optional: true)
        :connection(:poor_signal) => set_peer("desk", :flaky(40), optional: true)
        :connection(:slow) => set_peer("desk", :slow(1s), optional: true)
        :connection(:back_for_a_while) => {
          set_peer("desk", :ok)
          wait(30s)  // A call that hangs takes 20 s, and the next try comes within 5 s.
          expect_up_to_date(photographer)
        }
        :power_cut => {
          expect process.exit_code() is none
          power_loss()
          expect_honest_status()
          photographer.write_folder()
          process = start_command("send match")
        }
      }
    }

    expect process.exit_code() is none
    kill()
    expect_honest_status()

    set_peer("desk", :ok)
    run = send_once()
    wait(31s)  // Any late call has arrived by now.
    referee.judge(photographer)
    expect_up_to_date(photographer)
    for frame in unseen { expect items_of(photographer, frame) == [] }
    expect_honest_status()

    reported = names_reported(run)
    expect reported == names_to_report(photographer).sorted()
    expect run.exit_code == if reported.is_empty() { 0 } else { 1 }
  })
}

test "after any match, editors have what the photographer last asked for" (
  at_kickoff: List<(Frame, Grade, Caption)>,
  acts: List<Act>,
) {
  set_time_limit(120s)
  expect_fair_match(at_kickoff, acts)
}

test "a match is still fair when the desk fails every call for a minute" {
  var acts: List<Act> = [:pause(each(0, 110)), :connection(:server_errors)]
  acts.extend([
    :pause(200),
    :pause(200),
    :pause(200),
    :change(:rate(:card, 5, :goal)),
    :connection(:back_for_a_while),
  ])
  expect_fair_match(Frame.all[..each(2, 4)].map(frame => (frame, 4, Caption.goal)), acts)
}

test "a picture keeps its turn if it's renamed while the folder is being read" {
  expect_fair_match(
    [(:card, 3, :shirt), (:save1, 3, :goal)],
    List.filled(38, Act.change(:rename(:card))),
  )
}
