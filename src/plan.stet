// Chooses what to send next. It's asked again after every piece of an upload, so urgent work never
// waits for a large file.
import ./picture { Picture }

// Rushes aside, these are in order of urgency. A `precaution` cancels a picture that this record
// never offered. A `stand_in` is the preview of a play that editors have nothing of, although
// another of its pictures was started, as when that one was withdrawn.
pub table Task  | is_preview: Bool {
  cancellation  | false
  withdrawal    | false
  precaution    | false
  correction    | false
  first_preview | true
  stand_in      | true
  alternative   | true
  full_size     | false
}

fn Task.is_upload(self) -> Bool { @is_preview or self is :full_size }

pub data Step { task: Task, at: Size }

// `set_aside` has the ids of the pictures that can't be sent just now. Those in `resting` aren't
// tried just now either, but they still count as waiting.
pub fn next_step(pictures: [Picture], set_aside: Set<Text>, resting: Set<Text> = Set()) -> Step? {
  proved require every later in 0..pictures.size {
    every earlier in 0..later { pictures[earlier].shot.id != pictures[later].shot.id }
  }

  claim if result is some(step) {
    step.at < pictures.size
      and task_for(pictures, step.at, set_aside) == step.task
      and not resting.has(pictures[step.at].shot.id)
  }

  // A picture isn't sent for publication once it's been published or withdrawn.
  claim if result is some(step) and step.task.is_preview {
    pictures[step.at].stage is not :published(_) and pictures[step.at].wish is not :withdraw
  }

  // A picture is taken back only if it's withdrawn, and sent only if it's wanted.
  claim if result is some(step) {
    if step.task is :cancellation | :withdrawal | :precaution {
      pictures[step.at].wish is :withdraw
    } else {
      pictures[step.at].wish is :send(_)
    }
  }

  // No second picture of a play starts while another play's first preview is waiting.
  claim if result is some(step) and step.task.is_preview and is_second(pictures, step.at) {
    every at, other in pictures {
      if awaits_preview(other, set_aside) {
        is_second(pictures, at)
          or (other.play == pictures[step.at].play
            and (resting.has(other.shot.id) or is_rushed(pictures, step)))
      }
    }
  }

  // Alternatives and full sizes wait until editors have a picture of every play.
  claim if result is some(step)
      and (step.task is :full_size or (step.task.is_preview and is_covered(pictures, step.at))) {
    every at, other in pictures {
      if awaits_preview(other, set_aside) { is_covered(pictures, at) }
    }
  }

  // Only an earlier rush is uploaded ahead of a rushed picture, unless one of the last two rules
  // keeps it back.
  claim if result is some(step) and step.task.is_upload() {
    every at, other in pictures {
      if other.rush_line is some(line)
          and awaits_upload(other, set_aside, resting)
          and not is_kept_back(pictures, at, set_aside) {
        pictures[step.at].rush_line is some(chosen) and chosen <= line
      }
    }
  }

  // Even then, the editor who phoned waits only for plays that have no picture.
  claim if result is some(step) and step.task.is_upload() and is_covered(pictures, step.at) {
    every other in pictures {
      if other.rush_line is some(line) and awaits_upload(other, set_aside, resting) {
        pictures[step.at].rush_line is some(chosen) and chosen <= line
      }
    }
  }

  // Among pictures that need the same thing, one that's under way goes first, then the one with
  // more stars, and then the one that was picked earlier. Only a rushed upload can pass them.
  claim if result is some(step) and not is_rushed(pictures, step) {
    every at in 0..pictures.size {
      if task_for(pictures, at, set_aside) == step.task
          and not is_delayed(pictures, at, set_aside, resting) {
        not goes_before(pictures, at, step.at)
      }
    }
  }

  // Unless it's rushed, a picture never starts ahead of a better one of its play, so a first
  // preview is the play's best.
  claim if result is some(step)
      and step.task.is_preview
      and pictures[step.at].stage is :waiting
      and not is_rushed(pictures, step) {
    every other in pictures {
      if other.play == pictures[step.at].play
          and other.stage is :waiting
          and awaits_preview(other, set_aside)
          and not resting.has(other.shot.id) {
        stars_of(other) <= stars_of(pictures[step.at])
      }
    }
  }

  // Nothing is uploaded while editors have a withdrawn picture or an old caption.
  claim if result is some(step) and (step.task.is_preview or step.task is :full_size) {
    every other in pictures {
      set_aside.has(other.shot.id) or resting.has(other.shot.id) or not may_mislead(other)
    }
  }

  // Something is chosen while anything is owed that needn't wait for a resting picture.
  claim if result is none {
    every at, other in pictures {
      set_aside.has(other.shot.id)
        or is_delayed(pictures, at, set_aside, resting)
        or not (awaits_preview(other, set_aside) or may_mislead(other) or lacks_full_size(other))
    }
  }

  tasks = List.filled_by(pictures.size, at => task_for(pictures, at, set_aside))
  var best: Step? = none
  for at, picture in pictures {
    invariant if best is some(step) {
      step.at < at and not has_to_wait(pictures, step.at, set_aside, resting)
    }

    invariant every earlier in 0..at {
      if task_for(pictures, earlier, set_aside) is some(task)
          and not has_to_wait(pictures, earlier, set_aside, resting) {
        best is some(step)
          and rank(step.task, pictures[step.at]) <= rank(task, pictures[earlier])
          and if task == step.task and not is_rushed(pictures, step) {
            not goes_before(pictures, earlier, step.at)
          }
      }
    }

    task = tasks[at] else continue
    if best is some(step) and rank(step.task, pictures[step.at]) <= rank(task, picture) { continue }
    if not must_wait(pictures, tasks, at, proof_only(set_aside), resting) {
      best = Step { task, at }
    }
  }

  best
}

// Ranks alone would cover every play first, but for the pictures that are resting or rushed.
fn must_wait(
  pictures: [Picture],
  tasks: [Task?],
  at: Size,
  set_aside: ProofOnly<Set<Text>>,
  resting: Set<Text>,
) -> Bool {
  proved require at < pictures.size and tasks.size == pictures.size and tasks[at] is not none
  proved require every other_at, task in tasks { task == task_for(pictures, other_at, set_aside) }
  claim result == has_to_wait(pictures, at, set_aside, resting)

  picture = pictures[at]
  if resting.has(picture.shot.id) { return true }

  for other_at, other in pictures {
    if picture.rush_line is none and not resting.has(other.shot.id) { continue }

    is_ahead = match (tasks[other_at], tasks[at]) {
      (some(:first_preview | :stand_in), some(:alternative | :full_size)) => true
      (some(:first_preview), some(:stand_in)) => other.play != picture.play
      else => false
    }

    if is_ahead { return true }
  }

  false
}

// Rushed uploads go in the order of their lines, after notices and before other uploads. Within a
// task, a preview that's under way is finished first, and then more stars go first. A tie goes to
// the picture that was picked earlier.
fn rank(task: Task, picture: Picture) -> (Bool, Bool, Int, Int, Bool, Int) {
  rush_line = if task.is_upload() { picture.rush_line } else { none }
  stars = if picture.wish is :send(pick) { pick.stars } else { 0 }
  (
    task.is_upload(),
    rush_line is none,
    rush_line else 0,
    Int(task),
    picture.stage is :waiting,
    -stars,
  )
}

pub fn task_for(pictures: [Picture], at: Size, set_aside: Set<Text>) -> Task? {
  spec needs_preview = awaits_preview(pictures[at], set_aside)
  claim (result is some(:first_preview)) == (needs_preview and not is_second(pictures, at))
  claim (result is some(:alternative)) == (needs_preview and is_covered(pictures, at))
  claim (result is some(task) and task.is_preview) == needs_preview
  claim if result is some(:full_size) { lacks_full_size(pictures[at]) }

  picture = pictures[at]
  if set_aside.has(picture.shot.id) { return none }

  match (picture.wish, picture.stage) {
    (:hold | :disputed(_), _) | (_, :canceled | :canceled_unstarted) => none
    (:withdraw, :waiting | :started) => :precaution
    (:withdraw, :offered) => :cancellation
    (:send(_), :waiting | :started | :offered) => preview_task(pictures, picture)
    (_, :published(_)) => match picture.owed_notice() {
      some((_, :withdrawal)) => :withdrawal
      some((_, :correction(_))) => :correction
      none => if picture.is_live() and not picture.has_full_size { :full_size } else { none }
    }
  }
}

fn preview_task(pictures: [Picture], picture: Picture) -> Task {
  if pictures.any(other => other.play == picture.play and other.is_live()) { return :alternative }

  has_forerunner = pictures.any(
    other => other.play == picture.play and other.has_started() and other.shot.id != picture.shot.id
  )
  if has_forerunner and not picture.stays_first { :stand_in } else { :first_preview }
}

// ## The claims' terms

spec fn awaits_preview(picture: Picture, set_aside: Set<Text>) -> Bool {
  picture.wish is :send(_)
    and picture.stage is not :published(_) | :canceled | :canceled_unstarted
    and not set_aside.has(picture.shot.id)
}

spec fn is_covered(pictures: [Picture], at: Int) -> Bool {
  0 <= at < pictures.size
    and any other in pictures { other.play == pictures[at].play and other.is_live() }
}

spec fn is_second(pictures: [Picture], at: Int) -> Bool {
  0 <= at < pictures.size and any other in pictures {
    other.play == pictures[at].play
      and (other.is_live()
        or (other.shot.id != pictures[at].shot.id
          and other.stage is not :waiting | :canceled_unstarted
          and not pictures[at].stays_first))
  }
}

// Apart from itself, a resting picture delays only other plays' second pictures and full sizes, and
// only while editors have nothing of its own play.
spec fn is_delayed(pictures: [Picture], at: Int, set_aside: Set<Text>, resting: Set<Text>) -> Bool {
  picture = pictures.get(at) else return false
  if resting.has(picture.shot.id) { return true }
  if may_mislead(picture) or not is_second(pictures, at) { return false }

  any other_at, other in pictures {
    resting.has(other.shot.id)
      and awaits_preview(other, set_aside)
      and other.play != picture.play
      and not is_covered(pictures, other_at)
      and (is_covered(pictures, at) or not is_second(pictures, other_at))
  }
}

// It's a second picture or a full size, and another play's preview has to go first.
spec fn is_kept_back(pictures: [Picture], at: Int, set_aside: Set<Text>) -> Bool {
  is_second(pictures, at) and any other_at, other in pictures {
    awaits_preview(other, set_aside)
      and other.play != pictures[at].play
      and not is_covered(pictures, other_at)
      and (is_covered(pictures, at) or not is_second(pictures, other_at))
  }
}

spec fn has_to_wait(
  pictures: [Picture],
  at: Int,
  set_aside: Set<Text>,
  resting: Set<Text>,
) -> Bool {
  picture = pictures.get(at) else return false
  is_delayed(pictures, at, set_aside, resting)
    or (picture.rush_line is not none
      and not may_mislead(picture)
      and is_kept_back(pictures, at, set_aside))
}

spec fn awaits_upload(picture: Picture, set_aside: Set<Text>, resting: Set<Text>) -> Bool {
  (awaits_preview(picture, set_aside) or lacks_full_size(picture))
    and not set_aside.has(picture.shot.id)
    and not resting.has(picture.shot.id)
}

spec fn is_rushed(pictures: [Picture], step: Step) -> Bool {
  step.task.is_upload() and pictures.get(step.at)?.rush_line is not none
}

spec fn stars_of(picture: Picture) -> Int {
  if picture.wish is :send(pick) { pick.stars } else { 0 }
}

spec fn goes_before(pictures: [Picture], at: Int, other_at: Int) -> Bool {
  one = pictures.get(at) else return false
  other = pictures.get(other_at) else return false
  if (one.stage is :waiting) != (other.stage is :waiting) { return other.stage is :waiting }
  if stars_of(one) != stars_of(other) { return stars_of(one) > stars_of(other) }
  at < other_at
}

spec fn may_mislead(picture: Picture) -> Bool {
  match picture.wish {
    // Only the desk can say that editors don't have it, since an earlier record may have sent it.
    :withdraw => picture.is_live() or picture.stage is :waiting | :started | :offered
    :send(pick) => picture.is_live()
      and not picture.is_overruled()
      and (picture.live_caption() != pick.caption or picture.is_notice_unconfirmed)
    :hold | :disputed(_) => false
  }
}

spec fn lacks_full_size(picture: Picture) -> Bool {
  picture.wish is :send(_) and picture.is_live() and not picture.has_full_size
}
