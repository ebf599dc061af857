import ./picture { Event, Shot }
import ./ratings { Pick, Stars }

fn picked(id: Str, play: Int, stars: Stars, events: [Event] = []) -> Picture {
  var picture = Picture(id, Shot { id, taken: none }, play, Pick { stars, caption: "Goal" })
  for event in events { picture.record(event) }
  picture
}

fn live(id: Str, play: Int) -> Picture {
  picked(id, play, 5, [:started, :offered, :published("Goal")])
}

fn withdrawn(take picture: Picture) -> Picture {
  picture.set_wish(:withdraw)
  picture
}

fn rushed(line: Int, take picture: Picture) -> Picture {
  picture.set_rush_line(line)
  picture
}

// Carries out every step, as a desk that never fails would, and lists them.
fn order(take pictures: List<Picture>, set_aside: [Text] = [], resting: [Text] = []) -> Text {
  var done = List<Text>()
  while next_step(pictures, Set.of(set_aside), Set.of(resting)) is some(step) {
    edit picture = pictures[step.at]
    done.push("{step.task.name} {picture.file}")
    match step.task {
      :cancellation | :precaution => picture.record(:canceled)
      :withdrawal | :correction => {
        (_, notice) = picture.owed_notice() else panic("a notice is owed")
        picture.record(:notice_confirmed(notice))
      }
      :first_preview | :stand_in | :alternative => {
        if picture.stage is :waiting { picture.record(:started) }
        picture.record(:offered)
        picture.record(:published("Goal"))
      }
      :full_size => picture.record(:full_size_confirmed)
    }
  }

  done.join(", ")
}

test "each play's best preview goes before alternatives, and those before full sizes" {
  expect order([picked("a1", 1, 4), picked("a2", 1, 5), picked("b", 2, 3), picked("c", 3, 3)])
    == "first_preview a2, first_preview b, first_preview c, alternative a1, "
      + "full_size a2, full_size a1, full_size b, full_size c"
}

test "a better picture doesn't overtake one of its play that has started" {
  expect order([picked("a1", 1, 3, [:started]), picked("a2", 1, 5), picked("b", 2, 4)])
    .starts_with("first_preview a1, first_preview b, alternative a2")
}

test "a withdrawn picture's play is covered again, after other plays and before alternatives" {
  pictures = [withdrawn(live("a1", 1)), picked("a2", 1, 4), picked("b1", 2, 5), picked("b2", 2, 5)]
  expect order(pictures).starts_with("withdrawal a1, first_preview b1, stand_in a2, alternative b2")
}

test "a picture that's canceled before it has started isn't its play's first" {
  pictures = [
    withdrawn(picked("a1", 1, 5)),
    picked("a2", 1, 3),
    withdrawn(live("b1", 2)),
    picked("b2", 2, 5),
  ]
  expect order(pictures).starts_with("withdrawal b1, precaution a1, first_preview a2, stand_in b2")
}

test "cancellations and notices go before any picture" {
  var recaptioned = live("b", 2)
  recaptioned.set_wish(:send(Pick { stars: 5, caption: "Own goal" }))
  in_doubt = withdrawn(picked("c", 3, 5, [:started, :offered]))
  expect order([picked("a", 1, 5), recaptioned, in_doubt, withdrawn(picked("d", 4, 5))])
    == "cancellation c, precaution d, correction b, first_preview a, full_size a, full_size b"
}

test "a picture that's set aside doesn't hold up the others" {
  expect order([picked("a", 1, 5), live("b", 2)], set_aside: ["a"]) == "full_size b"
}

test "a resting first preview is passed by other first previews, and then by its own play" {
  pictures = [
    picked("a1", 1, 5, [:started, :stays_first]),
    picked("a2", 1, 3),
    picked("b1", 2, 5),
    picked("b2", 2, 5),
  ]
  expect order(pictures, resting: ["a1"])
    .starts_with("first_preview b1, stand_in a2, alternative b2")
}

test "a play whose pictures are all resting still holds back another play's second picture" {
  pictures = [
    picked("a1", 1, 5, [:started, :stays_first]),
    picked("a2", 1, 3, [:started]),
    withdrawn(live("b1", 2)),
    picked("b2", 2, 5),
  ]
  expect order(pictures, resting: ["a1", "a2"]) == "withdrawal b1"
}

test "rushed pictures go one after another, once the notices have gone" {
  var recaptioned = live("a1", 1)
  recaptioned.set_wish(:send(Pick { stars: 5, caption: "Own goal" }))
  pictures = [
    recaptioned,
    picked("a2", 1, 5, [:started]),
    rushed(2, picked("a3", 1, 4)),
    rushed(1, picked("a4", 1, 3)),
    withdrawn(live("b", 2)),
  ]
  expect order(pictures)
    == "withdrawal b, correction a1, alternative a4, full_size a4, alternative a3, full_size a3, "
      + "alternative a2, full_size a1, full_size a2"
}

test "a rushed picture can be its play's first, but its full size waits for the other plays" {
  expect order([picked("a1", 1, 5), rushed(1, picked("a2", 1, 3)), picked("b", 2, 5, [:started])])
    .starts_with("first_preview a2, first_preview b, full_size a2, alternative a1")
}

test "a rushed alternative waits for each play's preview, of which a later rush's goes first" {
  pictures = [
    live("a1", 1),
    rushed(1, picked("a2", 1, 3)),
    picked("b", 2, 5),
    rushed(2, picked("c", 3, 3)),
  ]
  expect order(pictures)
    .starts_with("first_preview c, first_preview b, alternative a2, full_size a2, full_size c")
  expect order(pictures, resting: ["b"]) == "first_preview c"
}

test "a rushed picture that's resting or set aside doesn't hold up the others" {
  pictures = [rushed(1, live("a", 1)), live("b", 2)]
  expect order(pictures, resting: ["a"]) == "full_size b"
  expect order(pictures, set_aside: ["a"]) == "full_size b"
}
