fn captioned(caption: Str) -> Wish { :send(Pick { stars: 5, caption }) }

fn after(events: [Event]) -> Picture {
  var picture =
    Picture("a.jpg", Shot { id: "a", taken: none }, 1, Pick { stars: 5, caption: "Goal" })
  for event in events { picture.record(event) }
  picture
}

fn published() -> Picture { after([:started, :offered, :published("Goal")]) }

test "a changed caption and a withdrawal are numbered in turn" {
  var picture = published()
  expect picture.owed_notice() is none

  picture.set_wish(captioned("Own goal"))
  expect picture.owed_notice() == (1, :correction("Own goal"))
  picture.record(:notice_confirmed(:correction("Own goal")))
  expect picture.owed_notice() is none

  picture.set_wish(:withdraw)
  expect picture.owed_notice() == (2, :withdrawal)
  picture.record(:notice_confirmed(:withdrawal))
  expect picture.owed_notice() is none and not picture.is_live()
}

test "a notice with no answer is settled even if the caption is changed back" {
  var picture = published()
  picture.set_wish(captioned("Own goal"))
  picture.record(:notice_sent)
  picture.set_wish(captioned("Goal"))
  expect picture.owed_notice() == (1, :correction("Goal"))

  // The desk says that the first try did arrive.
  picture.record(:notice_confirmed(:correction("Own goal")))
  expect picture.owed_notice() == (2, :correction("Goal"))
}

test "a withdrawn picture can't be offered, even if it's rated again" {
  var picture = after([:started])
  picture.set_wish(:withdraw)
  picture.set_wish(captioned("Goal"))
  expect not picture.allows(:offered)
}
