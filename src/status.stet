// The list of what editors have, as far as the desk has confirmed it.
import printf
import unicode
import ./picture { Picture }
import ./plan { Task }

table Holding | label: Str {
  nothing     | "nothing"
  unconfirmed | "unconfirmed"
  preview     | "preview"
  full_size   | "full size"
  withdrawal  | "withdrawal"
}

fn holding(picture: Picture) -> Holding {
  // Editors are said to have just what the desk has confirmed.
  claim (result is :preview | :full_size) == picture.is_live()
  claim (result is :full_size) == (picture.is_live() and picture.has_full_size)
  claim (result is :withdrawal) == picture.notices.has(:withdrawal)

  // They're never said to have nothing when the picture may be out.
  claim if result is :nothing { not picture.was_offered() or picture.stage is :canceled }

  match picture.stage {
    :waiting | :started | :canceled => :nothing
    :offered => :unconfirmed
    :published(_) if not picture.is_live() => :withdrawal
    :published(_) => if picture.has_full_size { :full_size } else { :preview }
  }
}

table next_label(task: Task) -> Str {
  :cancellation or :withdrawal => "withdrawal"
  :correction                  => "correction"
  :first_preview or :stand_in  => "first preview"
  :alternative                 => "alternative"
  :full_size                   => "full size"
}

fn row(pictures: [Picture], at: Size) -> List<Text> {
  // Each column has what the desk has confirmed, and a notice that got no answer is marked.
  spec shown = pictures[at]
  claim result.size == 6 and result[1] == shown.file and result[2] == holding(shown).label
  claim result[3]
    == signed_decimal(shown.notices.size) + if shown.is_notice_unconfirmed { " +1?" } else { "" }
  claim result[5] == (shown.live_caption() else "-")

  picture = pictures[at]
  next = match (plan.task_for(pictures, at, Set()), picture.wish) {
    (some(task), _) => next_label(task)
    (none, :hold | :disputed(_)) => "(on hold)"
    (none, :withdraw) => "(withdrawn)"
    (none, :send(_)) => "-"
  }

  doubt = if picture.is_notice_unconfirmed { " +1?" } else { "" }
  notices = "{picture.notices.size}{doubt}"
  [
    "{picture.play}",
    picture.file,
    holding(picture).label,
    notices,
    next,
    picture.live_caption() else "-",
  ]
}

pub fn list(pictures: [Picture], problems: [Text]) -> Text {
  var text = "No pictures have been picked yet.\n"
  if not pictures.is_empty() {
    var rows: List<List<Text>> = [
      ["Play", "Picture", "Editors have", "Notices", "To send", "Their caption"],
    ]
    in_order = List.filled_by(pictures.size, at => at).sorted_by(at => pictures[at].play)
    for at in in_order { rows.push(row(pictures, at)) }

    plays = Set.of(pictures.map(picture => picture.play))
    covered = Set.of(pictures.filter(picture => picture.is_live()).map(picture => picture.play))
    text = unicode.format_table(rows, [])
    text.add(
      "\nEditors have a picture of {covered.size} of {plays.size.with_noun("play", "plays")}.\n"
    )
  }

  if not problems.is_empty() { text.add("\nNeeds attention:\n") }
  for problem in problems { text.add("  {printf.replace_control_chars(problem)}\n") }
  text
}
