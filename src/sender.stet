// Works in rounds. Each one looks at the folder, chooses the most urgent step, and makes at most
// one call to the desk, so no call is based on older ratings than it has to be.
import io
import printf
import system
import tasks
import web
import ./desk { Desk, Standing, Trouble, Upload }
import ./folder { Folder }
import ./intake { Policy }
import ./jpeg
import ./picture { Picture }
import ./plan { Step }
import ./preview
import ./ratings { name_of }
import ./setbacks { Setbacks }
import ./store { Store, Version }
import ./uploads { Advance, Uploads }

const idle_time = 1s

// How long to wait after each failure in a row. A run that keeps watching repeats the last one.
const retry_delays: [Duration] = [1s, 1s, 2s, 3s, 5s, 5s, 5s, 5s]

pub type Ending = all_sent | needs_attention | desk_unavailable

pub type Sender {
  folder: Folder,
  store: Store,
  desk: Desk,
  policy: Policy,
  uploads: Uploads = Uploads.new(),
  setbacks: Setbacks = Setbacks.new(),
  problems: List<Text> = [],
  failures: Size = 0,  // This counts the calls that have failed since the desk last took something.
}

pub fn Sender.new(path: Path, take desk: Desk, policy: Policy) -> Sender {
  Sender { folder: Folder(path), store: Store.open(path), desk, policy }
}

// This returns only if `is_once` is set. A run can be killed at any moment without harm.
pub fn Sender.run(edit self, is_once: Bool) -> Ending {
  @store.save_problems(@problems)
  loop {
    step = @next_step(is_once) else {
      @store.tidy()
      if is_once {
        return if @problems.is_empty() { :all_sent } else { :needs_attention }
      }

      _ = tasks.sleep(idle_time)
      continue
    }

    reason = @attempt(step) else continue
    if is_once and @failures == retry_delays.size {
      warn("gave up on the desk for now: {reason}")
      return :desk_unavailable
    }

    @wait_to_retry(reason)
  }
}

// Returns why the desk is unavailable, if it is.
fn Sender.attempt(edit self, step: Step) -> Text? {
  // A second call would be based on older ratings than it has to be.
  claim web.Client.send.calls.size <= 1

  picture = copy @store.ledger.pictures[step.at]
  @perform(step, picture) catch e {
    reason = match e {
      Trouble(:unavailable(why)) => return why
      Trouble(:refused(why)) => "the desk refused it: {why}"
      jpeg.Flaw(flaw) => "the file {flaw.message}"
      io.Error(error) => if error.reason is :missing {
        "its copy has gone: {error}"
      } else {
        fail error
      }
    }

    @setbacks.add(picture, reason, Clock.monotonic())
  }

  none
}

fn Sender.wait_to_retry(edit self, reason: Str) {
  if @failures == 0 { warn("the desk is unavailable, trying again: {reason}") }
  _ = tasks.sleep(retry_delays[min(@failures, retry_delays.size - 1)])
  @failures += 1
}

fn Sender.next_step(edit self, is_once: Bool) -> Step? {
  // The step is the plan's choice, from a fresh look at the folder and the current setbacks.
  claim before intake.apply(_, look, _) { last Folder.look returned seen and identical(seen, look) }
  claim before Setbacks.set_aside(_, _, now) { (now is none) == is_once }
  claim before plan.next_step(pictures, set_aside) {
    intake.apply returned _
      and last Setbacks.set_aside(_, listed, _) returned ids
      and listed == pictures
      and identical(ids, set_aside)
  }

  claim if succeeds {
    last plan.next_step(pictures, _) returned step
      and pictures == @store.ledger.pictures
      and result == step
  }

  policy = @policy
  names = Set.of(@store.ledger.pictures.map(picture => name_of(picture.file)))
  look = @folder.look(policy.min_stars, listed: names)
  mistakes = @store.change((edit ledger) => intake.apply(edit ledger, look, policy))
  @setbacks.end_outdated(@store.ledger.pictures)
  @report(mistakes + @setbacks.problems(@store.ledger.pictures))

  // A single run doesn't retry a refusal, or it might never end.
  now: MonotonicTime? = if is_once { none } else { Clock.monotonic() }
  plan.next_step(@store.ledger.pictures, @setbacks.set_aside(@store.ledger.pictures, now))
}

fn Sender.report(edit self, take problems: List<Text>) {
  if problems == @problems { return }

  known = Set.of(@problems)
  for problem in problems {
    if not known.has(problem) { warn(problem) }
  }

  @store.save_problems(problems)
  @problems = problems
}

fn Sender.perform(edit self, step: Step, picture: Picture) {
  proved require @store.ledger.pictures.get(step.at) == picture

  match step.task {
    :cancellation | :precaution => @settle(step.at, @desk.cancel(picture))
    :withdrawal | :correction => @notify(step.at, picture)
    :first_preview | :stand_in | :alternative => {
      if picture.stage is :waiting { return @start(step.at, picture) }
      match @upload(picture, :preview) {
        :asked => return
        :sent_piece => {}
        :complete(upload) => @offer(step.at, picture, upload)
      }
    }
    :full_size => match @upload(picture, :full_size) {
      :asked => return
      :sent_piece => {}
      :complete(_) => @attach_full_size(step.at, picture)
    }
  }

  @setbacks.clear(picture)
  if @failures > 0 { warn("the desk is back") }
  @failures = 0
}

fn Sender.start(edit self, at: Size, picture: Picture) {
  original = @folder.read_picture(picture) else return
  @store.keep(picture, :preview, preview.make(original))
  @store.keep(picture, :full_size, original)
  @store.record(at, :started)
}

fn Sender.upload(edit self, picture: Picture, version: Version) -> Advance {
  @uploads.advance(@desk, "{version.name} {picture.shot.id}", @store.outbox_path(picture, version))
}

fn Sender.offer(edit self, at: Size, picture: Picture, upload: Upload) {
  :send(pick) = picture.wish else panic("only a wanted picture is planned")
  @store.record(at, :offered)
  @settle(at, @desk.publish(picture, pick.caption, upload))
}

fn Sender.settle(edit self, at: Size, standing: Standing) {
  picture = copy @store.ledger.pictures[at]
  match standing {
    :published(answer) => {
      @store.record(at, :published(answer.caption))
      tell(
        picture,
        if picture.was_offered() {
          "published in play {picture.play}"
        } else {
          "published before this record began"
        },
      )
    }
    :canceled => {
      @store.record(at, :canceled)
      if picture.was_offered() { tell(picture, "stopped before it was published") }
    }
  }
}

fn Sender.notify(edit self, at: Size, picture: Picture) {
  (number, notice) = picture.owed_notice() else panic("a notice is planned only if it's owed")
  @store.record(at, :notice_sent)
  confirmed = @desk.notify(picture, number, notice)
  @store.record(at, :notice_confirmed(confirmed))
  tell(picture, match confirmed {
    :correction(_) => "notice {number}, a correction"
    :withdrawal => "notice {number}, withdrawn"
  })
}

fn Sender.attach_full_size(edit self, at: Size, picture: Picture) {
  @desk.attach_full_size(picture)
  @store.record(at, :full_size_confirmed)
  tell(picture, "full size delivered")
}

fn tell(picture: Picture, news: Str) {
  Console.print(printf.replace_control_chars("{picture.file}: {news}"))
}

fn warn(message: Str) { Log.line("sideline: {system.unquoted_line(message)}") }
