// Works in rounds. Each one looks at the folder, chooses the most urgent step, and makes at most
// one call to the desk, so no call is based on older ratings than it has to be.
import printf
import system
import ./desk { Desk, Standing, Upload }
import ./folder { Folder }
import ./intake { Policy }
import ./picture { Picture }
import ./plan { Step }
import ./preview
import ./store { Store, Version }
import ./uploads { Uploads }

pub type Sender {
  folder: Folder,
  store: Store,
  desk: Desk,
  policy: Policy,
  uploads: Uploads = Uploads.new(),
  pub readonly problems: List<Text> = [],
}

pub fn Sender.new(path: Path, take desk: Desk, policy: Policy) -> Sender {
  Sender { folder: Folder(path), store: Store.open(path), desk, policy }
}

// Returns once nothing more can be sent.
pub fn Sender.run(edit self) {
  while @next_step() is some(step) { @perform(step) }
  @store.tidy()
}

fn Sender.next_step(edit self) -> Step? {
  look = @folder.look()
  policy = @policy
  @report(@store.change((edit ledger) => intake.apply(edit ledger, look, policy)))
  plan.next_step(@store.ledger.pictures, Set())
}

fn Sender.report(edit self, take problems: List<Text>) {
  if problems == @problems { return }

  known = Set.of(@problems)
  for problem in problems {
    if not known.has(problem) { warn(problem) }
  }

  @problems = problems
}

fn Sender.perform(edit self, step: Step) {
  picture = copy @store.ledger.pictures[step.at]
  match step.task {
    :cancellation => @settle(step.at, @desk.cancel(picture))
    :withdrawal | :correction => @notify(step.at, picture)
    :first_preview | :stand_in | :alternative => if picture.stage is :waiting {
      @start(step.at, picture)
    } else if @upload(picture, :preview) is some(upload) {
      @offer(step.at, picture, upload)
    }
    :full_size => if @upload(picture, :full_size) is not none {
      @desk.attach_full_size(picture)
      @store.record(step.at, :full_size_confirmed)
      tell(picture, "full size delivered")
    }
  }
}

fn Sender.start(edit self, at: Size, picture: Picture) {
  original = @folder.read_picture(picture) else return
  @store.keep(picture, :preview, preview.make(original))
  @store.keep(picture, :full_size, original)
  @store.record(at, :started)
}

fn Sender.upload(edit self, picture: Picture, version: Version) -> Upload? {
  @uploads.advance(@desk, "{version.name} {picture.shot.id}", @store.outbox_path(picture, version))
}

fn Sender.offer(edit self, at: Size, picture: Picture, upload: Upload) {
  :send(pick) = picture.wish else panic("only a wanted picture is planned")
  @store.record(at, :offered)
  @settle(at, @desk.publish(picture, pick.caption, upload))
}

fn Sender.settle(edit self, at: Size, standing: Standing) {
  picture = copy @store.ledger.pictures[at]
  match standing {
    :published(answer) => {
      @store.record(at, :published(answer.caption))
      tell(picture, "published in play {picture.play}")
    }
    :canceled => {
      @store.record(at, :canceled)
      tell(picture, "stopped before it was published")
    }
  }
}

fn Sender.notify(edit self, at: Size, picture: Picture) {
  (number, notice) = picture.owed_notice() else panic("a notice is planned only if it's owed")
  @store.record(at, :notice_sent)
  confirmed = @desk.notify(picture, number, notice)
  @store.record(at, :notice_confirmed(confirmed))
  tell(picture, match confirmed {
    :correction(_) => "notice {number}, a correction"
    :withdrawal => "notice {number}, withdrawn"
  })
}

fn tell(picture: Picture, news: Str) {
  Console.print(printf.replace_control_chars("{picture.file}: {news}"))
}

pub fn warn(message: Str) { Log.line("sideline: {system.unquoted_line(message)}") }
