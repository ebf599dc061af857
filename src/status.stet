// The list of what editors have, as far as the desk has confirmed it.
import printf
import unicode
import ./picture { Picture, no_play }
import ./plan { Task }

table Holding | label: Str {
  nothing     | "nothing"
  unconfirmed | "unconfirmed"
  preview     | "preview"
  full_size   | "full size"
  withdrawal  | "withdrawal"
}

fn holding(picture: Picture) -> Holding {
  // Editors are said to have just what the desk has confirmed.
  claim (result is :preview | :full_size) == picture.is_live()
  claim (result is :full_size) == (picture.is_live() and picture.has_full_size)
  claim (result is :withdrawal) == picture.notices.has(:withdrawal)

  // They're never said to have nothing when the picture may be out.
  claim if result is :nothing { not picture.was_offered() or picture.stage is :canceled }
  claim if result is :nothing and picture.wish is :withdraw {
    picture.stage is :canceled | :canceled_unstarted
  }

  match picture.stage {
    :waiting | :started if picture.needs_cancellation() => :unconfirmed
    :waiting | :started | :canceled | :canceled_unstarted => :nothing
    :offered => :unconfirmed
    :published(_) if not picture.is_live() => :withdrawal
    :published(_) => if picture.has_full_size { :full_size } else { :preview }
  }
}

table next_label(task: Task) -> Str {
  :cancellation or :withdrawal or :precaution => "withdrawal"
  :correction                                 => "correction"
  :first_preview or :stand_in                 => "first preview"
  :alternative                                => "alternative"
  :full_size                                  => "full size"
}

fn row(pictures: [Picture], at: Size) -> List<Text> {
  // Each column has what the desk has confirmed, and a notice that got no answer is marked.
  spec shown = pictures[at]
  claim result.size == 6 and result[1] == shown.file and result[2] == holding(shown).label
  claim result[3]
    == signed_decimal(shown.notices.size) + if shown.is_notice_unconfirmed { " +1?" } else { "" }
  claim result[5] == (shown.live_caption() else "-")

  picture = pictures[at]
  next: Text = match (plan.task_for(pictures, at, Set()), picture.wish) {
    (some(task), :send(_)) if picture.rush_line is not none and not picture.has_full_size =>
      "{next_label(task)} (rush)"
    (some(task), _) => next_label(task)
    (none, :hold | :disputed(_)) => "(on hold)"
    (none, :withdraw) => "(withdrawn)"
    (none, :send(_)) => "-"
  }

  doubt = if picture.is_notice_unconfirmed { " +1?" } else { "" }
  notices = "{picture.notices.size}{doubt}"
  [
    "{picture.play}",
    picture.file,
    holding(picture).label,
    notices,
    next,
    picture.live_caption() else "-",
  ]
}

// A picture that was never picked has a row until the desk has canceled it, unless it's only
// another version of a listed picture's file.
fn has_row(pictures: [Picture], picture: Picture) -> Bool {
  picture.is_listed()
    or (picture.needs_cancellation()
      and not pictures.any(other => other.is_listed() and other.file == picture.file))
}

pub fn list(pictures: [Picture], problems: [Text]) -> Text {
  var text = "No pictures have been picked yet.\n"
  shown = List.filled_by(pictures.size, at => at).filter(at => has_row(pictures, pictures[at]))
  if not shown.is_empty() {
    var rows: List<List<Text>> = [
      ["Play", "Picture", "Editors have", "Notices", "To send", "Their caption"],
    ]
    for at in shown.sorted_by(at => pictures[at].play) { rows.push(row(pictures, at)) }

    plays = Set.of(pictures.map(picture => picture.play).filter(play => play != no_play))
    covered = Set.of(pictures.filter(picture => picture.is_live()).map(picture => picture.play))
    text = unicode.format_table(rows, [])
    text.add(
      "\nEditors have a picture of {covered.size} of {plays.size.with_noun("play", "plays")}.\n"
    )
  }

  if not problems.is_empty() { text.add("\nNeeds attention:\n") }
  for problem in problems { text.add("  {printf.replace_control_chars(problem)}\n") }
  text
}
