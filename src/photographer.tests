// A photographer's folder during a drawn match, and what it asks for by SPEC.md and NOTES.md.
import server/scenarios { read_file_bytes, remove_file, write_file }
import ./samples { camera_file }

pub table Frame | play: Int | second: u8 {
  goal1         | 1         | 0
  goal2         | 1         | 2
  save1         | 2         | 62
  save2         | 2         | 64
  card          | 3         | 130
}

// `nine` is who #9 is, if exactly one player is.
pub table Squad | rows: Str                        | nine: Str? {
  first         | "h,9,Ada,Rovers"                 | "Ada (Rovers #9)"
  mended        | "h,9,Adah,Rovers"                | "Adah (Rovers #9)"
  clashing      | "h,9,Ada,Rovers\na,9,Zoë,United" | none
  lacking       | "h,19,Ada,Rovers"                | none
}

pub type Grade = Int where 2 <= it <= 5  // These are stars, and 2 is too few to send.

pub table Caption | text: Str {
  goal            | "Goal"
  offside         | "Offside"
  shirt           | "#9 scores"
}

pub type Change =
  | rate(Frame, Grade, Caption)
  | withdraw(Frame)
  | edit_file(Frame)
  | rename(Frame)
  | delete_or_restore(Frame)
  | roster(Squad)
  | rush_or_unrush(Frame)

// A frame has two names, and `rename` swaps them. Once it has had both, it has lines under both.
pub data File { edits: Size = 0, renames: Size = 0, is_deleted: Bool = false }

pub data Photographer {
  files: Map<Frame, File> = Map.of(Frame.all, frame => (frame, File {})),
  lines: List<(Frame, Text)> = [],
  ratings: Map<Frame, (Grade, Caption)> = Map(),
  withdrawn: Set<Frame> = Set(),
  rushed: List<Frame> = [],
  squad: Squad = :first,
}

pub fn Photographer.make(edit self, change: Change) {
  match change {
    :rate(frame, stars, caption) => {
      @ratings[frame] = (stars, caption)
      @lines.push((frame, "{stars} {caption.text}"))
    }
    :withdraw(frame) => {
      @withdrawn.add(frame)
      @lines.push((frame, "withdraw"))
    }
    :edit_file(frame) => @files[frame].edits += 1
    :rename(frame) => @files[frame].renames += 1
    :delete_or_restore(frame) => @files[frame].is_deleted = not @files[frame].is_deleted
    :roster(squad) => @squad = squad
    :rush_or_unrush(frame) if @rushed.has(frame) => @rushed.retain(other => other != frame)
    :rush_or_unrush(frame) => @rushed.push(frame)
  }

  @write_folder()
}

// This leaves alone the files that are already right.
pub fn Photographer.write_folder(self) {
  for frame in Frame.all {
    for name in @names(frame) {
      if @has_file(frame, name) {
        update(name, @contents(frame))
      } else if read_file_bytes("match/{name}") is not none {
        remove_file("match/{name}")
      }
    }
  }

  rushes: List<(Frame, Text)> = @rushed.map(frame => (frame, "rush"))
  lines =
    (@lines + rushes).flat_map(((frame, rest)) => @names(frame).map(name => "{name} {rest}\n"))
  update("ratings.txt", lines.join(""))
  update("roster.csv", "side,number,name,team\n{@squad.rows}\n")
}

fn update(name: Str, contents: [u8]) {
  if read_file_bytes("match/{name}") != contents { write_file("match/{name}", contents) }
}

// Every name that the frame has had.
pub fn Photographer.names(self, frame: Frame) -> List<Text> {
  if @files[frame].renames == 0 { return ["{frame.name}.jpg"] }
  ["{frame.name}.jpg", "{frame.name}-b.jpg"]
}

pub fn Photographer.name(self, frame: Frame) -> Text { @names(frame)[@files[frame].renames % 2] }

pub fn Photographer.has_file(self, frame: Frame, name: Str) -> Bool {
  name == @name(frame) and not @files[frame].is_deleted
}

pub fn Photographer.contents(self, frame: Frame) -> List<u8> {
  camera_file(frame.second, padding: @files[frame].edits)
}

// The caption that editors should have, or none if the frame is unrated, withdrawn or on hold.
pub fn Photographer.caption(self, frame: Frame) -> Text? {
  if @withdrawn.has(frame) { return none }
  (_, caption) = try @ratings.get(frame)
  if caption is :shirt { "{try @squad.nine} scores" } else { caption.text }
}

pub fn Photographer.has_rated_after_withdrawing(self, frame: Frame) -> Bool {
  withdrawal = @lines.find_where(line => line.0 == frame and line.1 == "withdraw") else return false
  @lines[withdrawal..].any(line => line.0 == frame and line.1 != "withdraw")
}

pub fn Photographer.has_enough_stars(self, frame: Frame) -> Bool {
  @ratings.get(frame) is some((stars, _)) and stars >= 3
}

pub fn Photographer.is_ready(self, frame: Frame) -> Bool {
  @has_enough_stars(frame) and @caption(frame) is not none and not @files[frame].is_deleted
}
