// What `send` prints. News goes to standard output, and warnings to standard error.
import printf
import system
import ./desk { Standing }
import ./picture { Notice, Picture }

// `picture` is as it was before the desk answered.
pub fn tell_standing(picture: Picture, standing: Standing) {
  tell(picture, match standing {
    :published(_) if picture.was_offered() => "published in play {picture.play}"
    :published(_) => "published before this record began"
    :canceled if picture.was_offered() => "stopped before it was published"
    // If the record was lost, editors may have the picture as it was before an edit.
    :canceled => "this version of the file was never published"
  })
}

pub fn tell_notice(picture: Picture, number: Int, notice: Notice) {
  tell(picture, match notice {
    :correction(_) => "notice {number}, a correction"
    :withdrawal => "notice {number}, withdrawn"
  })
}

pub fn tell_full_size(picture: Picture) { tell(picture, "full size delivered") }

fn tell(picture: Picture, news: Str) {
  Console.print(printf.replace_control_chars("{picture.file}: {news}"))
}

// A problem is printed when it appears, and not again while it lasts.
pub fn warn_of_new(problems: [Text], earlier: [Text]) {
  known = Set.of(earlier)
  for problem in problems {
    if not known.has(problem) { warn(problem) }
  }
}

pub fn warn(message: Str) { Log.line("sideline: {system.unquoted_line(message)}") }
