// When a camera uses a name again.
import server/scenarios { CommandResult, Peers, remove_file, write_file }
import ../fake_desk { FakeDesk }
import ../samples { camera_file }
import ./actions { rate, send_by_line, send_once, with_three_pictures }

with scenarios, Peers = FakeDesk {}

test "renaming the new picture, as asked, doesn't give its caption to the old one" {
  with_three_pictures(() => {
    send_by_line()
    write_file("match/goal1.jpg", camera_file(130))
    rate("goal1.jpg 5 Red card")
    expect send_once().stderr.contains("rename the new one")

    remove_file("match/goal1.jpg")
    write_file("match/card.jpg", camera_file(130))
    rate("goal1.jpg 5 Red card\ncard.jpg 5 Red card")
    expect send_once() == CommandResult {
      exit_code: 1,
      stdout: "card.jpg: published in play 2\ncard.jpg: full size delivered\n",
      stderr: "sideline: goal1.jpg: its caption may be another picture's, "
        + "so put the old one back or reword it\n",
    }
  })
}

test "a caption waits while it isn't known which picture has the name" {
  with_three_pictures(() => {
    send_by_line()
    card = camera_file(130)
    (file, size) = each(("goal1.jpg", 100), ("GOAL1.JPG", card.size))
    write_file("match/{file}", card[..size])
    rate("goal1.jpg 5 Red card")
    run = send_once()
    expect run.exit_code == 1 and run.stdout == ""
  })
}

type Arrival = whole | copying | in_capitals

// `card` is another picture with goal1.jpg's name, whose caption is written as it arrives.
type Mixup = card(Arrival) | rename_card | edit_goal | recaption | mistype

test "a sent picture gets its own captions, and no other's" (mixups: List<Mixup>) {
  with_three_pictures(() => {
    send_by_line()
    var lines = "goal1.jpg 5 Goal", latest: Text? = "Goal", card_file: Str? = none
    for at, mixup in mixups {
      if mixup is :card(_) | :rename_card | :edit_goal and card_file.take() is some(file) {
        remove_file("match/{file}")
      }

      match mixup {
        :card(arrival) => {
          if arrival is :in_capitals { write_file("match/goal1.jpg", camera_file(0)) }
          file = if arrival is :in_capitals { "GOAL1.JPG" } else { "goal1.jpg" }
          lines.add("\n{file} 5 Card {at}")
          if arrival is :copying {
            write_file("match/{file}", camera_file(130)[..100])
            rate(lines)
            expect send_once().exit_code == 1
          }

          write_file("match/{file}", camera_file(130))
          card_file = file
          latest = none
        }
        :rename_card => {}
        :edit_goal => write_file("match/goal1.jpg", camera_file(0, padding: at))
        :recaption => {
          caption = if card_file is none { "Goal {at}" } else { "Card {at}" }
          lines.add("\ngoal1.jpg 5 {caption}")
          if card_file is none { latest = caption }
        }
        :mistype => {
          lines.add("\ngoal1.jpg five")
          rate(lines)
          expect send_once().exit_code == 1
          lines.add("\ngoal1.jpg 4")
        }
      }

      rate(lines)
      expect send_once().exit_code == if latest is none { 1 } else { 0 }
      item = Peers.items.values()[0]
      expect item.captions.all(caption => caption.starts_with("Goal"))
      if latest is some(caption) { expect item.caption == caption }
    }
  })
}
