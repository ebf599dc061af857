// Works in rounds. Each one looks at the folder, chooses the most urgent step, and makes at most
// one call to the desk, so no call is based on older ratings than it has to be. Rejects are also
// watched for during calls and between tries, since their files may be gone by the next round.
import io
import tasks
import web
import ./desk { Desk, Standing, Trouble, Upload }
import ./folder { Folder }
import ./intake { Look, Policy }
import ./jpeg
import ./messages { warn }
import ./outcome { outcome_of, value_of }
import ./picks
import ./picture { Event, Picture }
import ./plan { Step }
import ./preview
import ./ratings { name_of }
import ./rejects
import ./retries { Retries }
import ./setbacks { Setbacks }
import ./store { Store, Version }
import ./uploads { Advance, Uploads }

const idle_time = 1s
const time_between_glances = 500ms

pub type Ending = all_sent | needs_attention | desk_unavailable

pub type Sender {
  folder: Folder,
  store: Store,
  desk: Desk,
  policy: Policy,
  uploads: Uploads = Uploads.new(),
  retries: Retries = Retries.new(),
  problems: List<Text> = [],
  doubts: List<Text> = [],  // The rejects that were in doubt at the latest glance.
  changing: Set<Text> = Set(),  // The names whose XMP was being saved at the latest look.
  is_idle: Bool = true,  // The last round found nothing to send, so a look can afford to wait.
}

// A call that's worth making again soon.
data Failure { reason: Text, is_server_error: Bool }

pub fn Sender.new(path: Path, take desk: Desk, policy: Policy) -> Sender {
  Sender { folder: Folder(path, policy.reads_xmp), store: Store.open(path), desk, policy }
}

// This returns only if `is_once` is set. A run can be killed at any moment without harm.
pub fn Sender.run(edit self, is_once: Bool) -> Ending {
  @store.save_problems(@problems)
  loop {
    next = @next_step(is_once)
    @is_idle = next is none
    step = next else {
      if is_once and not @changing.is_empty() { continue }

      @store.tidy()
      if is_once and @retries.stalls.sleeping.is_empty() {
        return if @problems.is_empty() { :all_sent } else { :needs_attention }
      }

      if is_once and not @retries.pace.looks_like_outage() { return :desk_unavailable }
      if not @retries.wake_stalled() { _ = tasks.sleep(idle_time) }
      continue
    }

    failure = @attempt(step) else continue
    if is_once and @retries.pace.is_on_last_try() { return give_up(failure.reason) }
    @wait_to_retry(step, failure.reason)

    // A few failing pictures can use up the tries, so the last one asks if it's the whole desk.
    if is_once
        and @retries.pace.is_on_last_try()
        and failure.is_server_error
        and @has_unstalled_work() {
      desk = copy @desk
      if @while_watching(() => desk.outage()) is some(reason) { return give_up(reason) }
      @retries.renew_tries()
    }
  }
}

fn Sender.attempt(edit self, step: Step) -> Failure? {
  // A second call would be based on older ratings than it has to be.
  claim web.Client.send.calls.size <= 1

  picture = copy @store.ledger.pictures[step.at]
  @perform(step, picture) catch e {
    reason = match e {
      Trouble(:unavailable(why)) => return Failure { reason: why, is_server_error: false }
      Trouble(:server_error(why)) => {
        if step.task is :first_preview { @record_if_wanted(step.at, :stays_first) }
        @retries.note_server_error(picture, why)
        return Failure { reason: why, is_server_error: true }
      }
      Trouble(:refused(why)) => "the desk refused it: {why}"
      jpeg.Flaw(flaw) => "the file {flaw.message}"
      io.Error(error) => if error.reason is :missing {
        "its copy has gone: {error}"
      } else {
        fail error
      }
    }

    @retries.note_setback(picture, reason)
  }

  none
}

fn Sender.wait_to_retry(edit self, step: Step, reason: Str) {
  delay = @retries.note_failed_call(@store.ledger.pictures[step.at], reason)
  _ = @while_watching(() => tasks.sleep(delay))
}

fn Sender.has_unstalled_work(self) -> Bool {
  pictures = @store.ledger.pictures
  plan.next_step(pictures, @retries.setbacks.set_aside(pictures, none), @retries.stalls.ids())
    is not none
}

fn give_up(reason: Str) -> Ending {
  warn("gave up on the desk for now: {reason}")
  :desk_unavailable
}

fn Sender.next_step(edit self, is_once: Bool) -> Step? {
  // The step is the plan's choice, from a fresh look at the folder and the current setbacks.
  claim before picks.apply(_, look, _) {
    last Folder.look returned some(seen) and identical(seen, look)
  }

  claim before Setbacks.set_aside(_, _, now) { (now is none) == is_once }
  claim before plan.next_step(pictures, set_aside, _) {
    picks.apply returned _
      and last Setbacks.set_aside(_, listed, _) returned ids
      and listed == pictures
      and identical(ids, set_aside)
  }

  claim if succeeds {
    last plan.next_step(pictures, _, resting) returned step
      and pictures == @store.ledger.pictures
      and resting == @resting()
      and last Folder.look returned some(seen)
      and @changing == seen.changing
      and result == step
  }

  policy = @policy
  look = @look()
  mistakes = @store.change((edit ledger) => picks.apply(edit ledger, look, policy))
  @changing = look.changing
  @retries.end_outdated(@store.ledger.pictures)
  @report(mistakes + @retries.problems(@store.ledger.pictures))

  // A single run doesn't retry a refusal, or it might never end.
  now: MonotonicTime? = if is_once { none } else { Clock.monotonic() }
  plan.next_step(
    @store.ledger.pictures,
    @retries.setbacks.set_aside(@store.ledger.pictures, now),
    @resting(),
  )
}

fn Sender.look(edit self) -> Look {
  loop {
    if @folder.look(@policy.min_stars, @store.ledger.pictures, can_wait: @is_idle) is some(look) {
      return look
    }

    @glance()
  }
}

// The ids of the pictures that wait without losing their turn: stalled ones that are sleeping, and
// those whose XMP is being saved, since they may be about to be rejected.
fn Sender.resting(self) -> Set<Text> {
  claim every id: Text {
    result.has(id)
      == (@retries.stalls.sleeping.has(id) or any picture in @store.ledger.pictures {
        picture.shot.id == id
          and picture.wish is not :withdraw
          and @changing.has(name_of(picture.file))
      })
  }

  var ids = copy @retries.stalls.sleeping
  for picture in @store.ledger.pictures {
    if picture.wish is not :withdraw and @changing.has(name_of(picture.file)) {
      ids.add(picture.shot.id)
    }
  }

  ids
}

fn Sender.report(edit self, take problems: List<Text>) {
  if problems == @problems { return }

  messages.warn_of_new(problems, earlier: @problems)
  @store.save_problems(problems)
  @problems = problems
}

fn Sender.perform(edit self, step: Step, picture: Picture) {
  proved require @store.ledger.pictures.get(step.at) == picture

  match step.task {
    :cancellation | :precaution => @cancel(step.at, picture)
    :withdrawal | :correction => @notify(step.at, picture)
    :first_preview | :stand_in | :alternative => {
      // A picture that's been retagged since it started has a new id, and no copies under that.
      if picture.stage is :waiting
          or (picture.stage is :started and not @store.has_copies(picture)) {
        return @start(step.at, picture)
      }

      match @upload(step.at, picture, :preview) {
        :asked => return @retries.note_answer()
        :sent_piece => return @retries.note_success(picture)
        :complete(upload) => @offer(step.at, picture, upload)
      }
    }
    :full_size => match @upload(step.at, picture, :full_size) {
      :asked => return @retries.note_answer()
      :sent_piece => return @retries.note_success(picture)
      :complete(_) => @attach_full_size(step.at, picture)
    }
  }

  @retries.note_progress(picture)
  @retries.note_success(picture)
}

fn Sender.start(edit self, at: Size, picture: Picture) {
  original = @folder.read_picture(picture) else return
  @store.keep(picture, :preview, preview.make(original))
  @store.keep(picture, :full_size, original)
  if picture.stage is not :waiting { return }

  @keep_first_preview(picture)
  @store.record(at, :started)
}

// A play's first preview is passed by a rush, or while its XMP is being saved. Once another had
// started beside it, it would count as a second picture, and other plays' could pass them both.
fn Sender.keep_first_preview(edit self, passing: Picture) {
  for at in 0..@store.ledger.pictures.size {
    pictures = @store.ledger.pictures
    if pictures[at].play == passing.play
        and (passing.rush_line is not none or @changing.has(name_of(pictures[at].file)))
        and pictures[at].has_started()
        and plan.task_for(pictures, at, Set()) is some(:first_preview) {
      @store.record(at, :stays_first)
    }
  }
}

fn Sender.upload(edit self, at: Size, picture: Picture, version: Version) -> Advance {
  name = "{version.name} {picture.shot.id}"
  reached = @uploads.furthest(name)

  // The call runs in a task of its own, which can change only a copy.
  (desk, earlier, path) = (copy @desk, copy @uploads, @store.outbox_path(picture, version))
  (outcome, later) = @while_watching(() => {
    var uploads = earlier
    (outcome_of(() => uploads.advance(desk, name, path)), uploads)
  })

  @uploads = later
  advance = value_of(outcome)
  if @uploads.furthest(name) > reached { @retries.note_progress(picture) }
  if version is :preview and @uploads.was_lacking(name) { @record_if_wanted(at, :found_new) }
  advance
}

fn Sender.offer(edit self, at: Size, picture: Picture, upload: Upload) {
  proved require @store.ledger.pictures.get(at)?.shot == picture.shot

  :send(pick) = picture.wish else panic("only a wanted picture is planned")
  @store.record(at, :offered)
  standing = @call(desk => desk.publish(picture, pick.caption, upload))
  prove @store.ledger.pictures[at].shot == picture.shot
  @settle(at, standing)
}

fn Sender.cancel(edit self, at: Size, picture: Picture) {
  proved require @store.ledger.pictures.get(at) == picture

  standing = @call(desk => desk.cancel(picture))
  prove @store.ledger.pictures[at].shot == picture.shot
  @settle(at, standing)
}

fn Sender.settle(edit self, at: Size, standing: Standing) {
  picture = copy @store.ledger.pictures[at]
  @store.record(at, match standing {
    :published(answer) => :published(answer.caption)
    :canceled => :canceled
  })

  messages.tell_standing(picture, standing)
}

fn Sender.notify(edit self, at: Size, picture: Picture) {
  proved require @store.ledger.pictures.get(at) == picture

  (number, notice) = picture.owed_notice() else panic("a notice is planned only if it's owed")
  @store.record(at, :notice_sent)
  confirmed = @call(desk => desk.notify(picture, number, notice))
  prove @store.ledger.pictures[at].shot == picture.shot
    and @store.ledger.pictures[at].notices == picture.notices
  @store.record(at, :notice_confirmed(confirmed))
  messages.tell_notice(picture, number, confirmed)
}

fn Sender.attach_full_size(edit self, at: Size, picture: Picture) {
  @call(desk => desk.attach_full_size(picture))
  @store.record(at, :full_size_confirmed)
  messages.tell_full_size(picture)
}

// ## Watching for rejects while waiting

fn Sender.call<T: Owned>(edit self, request: concurrent fn(Desk) -> T fails Trouble) -> T {
  desk = copy @desk
  value_of(@while_watching(() => outcome_of(() => request(desk))))
}

fn Sender.while_watching<T: Owned>(edit self, wait: concurrent fn() -> T) -> T {
  claim @store.ledger.has_progress_of((old @store).ledger)

  (failure, value) = tasks.race(() => @watch(), wait)
  if failure is some(error) { fail error }
  prove @store.ledger.has_progress_of((old @store).ledger)
  value
}

// Runs until it's canceled, or until what it has seen can't be saved.
fn Sender.watch(edit self) -> io.Error? {
  claim @store.ledger.has_progress_of((old @store).ledger)

  while tasks.sleep(time_between_glances) is :woke {
    tasks.uncanceled(forever, () => @glance()) catch error { return error }
  }

  none
}

fn Sender.glance(edit self) {
  claim @store.ledger.has_progress_of((old @store).ledger)

  // If the folder still can't be read at the next look, that ends the run.
  look = (@folder.glance(@store.ledger.pictures) catch io.Error(_) { none }) else return
  doubts = @store.change((edit ledger) => rejects.remember(edit ledger, look))

  // A doubt that's seen only once may come from a browser that's saving two files in turn.
  @report(@problems + doubts.filter(doubt => @doubts.has(doubt) and not @problems.has(doubt)))
  @doubts = doubts
}

// A reject may have withdrawn the picture during its call.
fn Sender.record_if_wanted(edit self, at: Size, event: Event) {
  if @store.ledger.pictures[at].wish is :send(_) { @store.record(at, event) }
}
