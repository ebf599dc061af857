// Works in rounds. Each one looks at the folder, chooses the most urgent step, and makes at most
// one call to the desk, so no call is based on older ratings than it has to be. A run can be killed
// at any moment without harm.
part sender_steps, sender_watch

import io
import tasks
import web
import ./desk { Desk, Standing, Trouble, Upload }
import ./folder { Folder }
import ./intake { Policy }
import ./jpeg
import ./look { Look }
import ./messages { warn }
import ./outcome { outcome_of, value_of }
import ./picture { Event, Picture }
import ./plan { Step }
import ./preview
import ./ratings { name_of }
import ./rejects
import ./retries { Retries }
import ./setbacks { Setbacks }
import ./store { Store, Version }
import ./update
import ./uploads { Advance, Uploads }

const idle_time = 1s

pub type Sender {
  folder: Folder,
  store: Store,
  desk: Desk,
  policy: Policy,
  uploads: Uploads = Uploads.new(),
  retries: Retries = Retries.new(),
  problems: List<Text> = [],
  doubts: List<Text> = [],  // The rejects that were in doubt at the latest glance.
  changing: Set<Text> = Set(),  // The names whose XMP was being saved at the latest look.
  is_idle: Bool = true,  // The last round found nothing to send, so a look can afford to wait.
}

pub fn Sender.new(path: Path, take desk: Desk, policy: Policy) -> Sender {
  store = Store.open(path)
  store.save_problems([])
  Sender { folder: Folder(path, policy.reads_xmp), store, desk, policy }
}

// ## A run that keeps going

pub fn Sender.run_forever(edit self) -> never {
  loop {
    if @next_step(is_once: false) is some(step) {
      if @attempt(step) is some(failure) { @wait_to_retry(step, failure.reason) }
    } else {
      @store.tidy()
      @wait_for_work()
    }
  }
}

// ## A single run
// It ends when it's out of steps or out of tries.

pub type Ending = all_sent | needs_attention | desk_unavailable

pub fn Sender.run_once(edit self) -> Ending {
  loop {
    if @next_step(is_once: true) is some(step) {
      failure = @attempt(step) else continue
      if @retry_or_give_up(step, failure) is some(ending) { return ending }
    } else if @changing.is_empty() {  // Otherwise the next look waits for the XMP to settle.
      @store.tidy()
      if @ending_without_steps() is some(ending) { return ending }
      @wait_for_work()
    }
  }
}

// Returns none if the stalled pictures are worth another try, since the whole desk may be out.
fn Sender.ending_without_steps(self) -> Ending? {
  if @retries.stalls.sleeping.is_empty() {
    return if @problems.is_empty() { :all_sent } else { :needs_attention }
  }

  if @retries.pace.looks_like_outage() { none } else { :desk_unavailable }
}

// Returns none once it's time for the next try.
fn Sender.retry_or_give_up(edit self, step: Step, failure: Failure) -> Ending? {
  if @retries.pace.is_on_last_try() { return give_up(failure.reason) }
  @wait_to_retry(step, failure.reason)

  // A few failing pictures can use up the tries, so the last one asks if it's the whole desk.
  if @retries.pace.is_on_last_try() and failure.is_server_error and @has_unstalled_work() {
    desk = copy @desk
    if @while_watching(() => desk.outage()) is some(reason) { return give_up(reason) }
    @retries.renew_tries()
  }

  none
}

fn Sender.has_unstalled_work(self) -> Bool {
  pictures = @store.ledger.pictures
  plan.next_step(pictures, @retries.setbacks.set_aside(pictures, none), @retries.stalls.ids())
    is not none
}

fn give_up(reason: Str) -> Ending {
  warn("gave up on the desk for now: {reason}")
  :desk_unavailable
}

// ## A round

fn Sender.wait_to_retry(edit self, step: Step, reason: Str) {
  delay = @retries.note_failed_call(@store.ledger.pictures[step.at], reason)
  _ = @while_watching(() => tasks.sleep(delay))
}

fn Sender.wait_for_work(edit self) {
  if not @retries.wake_stalled() { _ = tasks.sleep(idle_time) }
}

fn Sender.next_step(edit self, is_once: Bool) -> Step? {
  // The step is the plan's choice, from a fresh look at the folder and the current setbacks.
  claim before update.apply(_, look, _) {
    last Folder.look returned some(seen) and identical(seen, look)
  }

  claim before Setbacks.set_aside(_, _, now) { (now is none) == is_once }
  claim before plan.next_step(pictures, set_aside, _) {
    update.apply returned _
      and last Setbacks.set_aside(_, listed, _) returned ids
      and listed == pictures
      and identical(ids, set_aside)
  }

  claim if succeeds {
    last plan.next_step(pictures, _, resting) returned step
      and pictures == @store.ledger.pictures
      and resting == @resting()
      and last Folder.look returned some(seen)
      and @changing == seen.changing
      and result == step
  }

  policy = @policy
  look = @look()
  mistakes = @store.change((edit ledger) => update.apply(edit ledger, look, policy))
  @changing = look.changing
  @retries.end_outdated(@store.ledger.pictures)
  @report(mistakes + @retries.problems(@store.ledger.pictures))

  // A single run doesn't retry a refusal, or it might never end.
  now: MonotonicTime? = if is_once { none } else { Clock.monotonic() }
  next = plan.next_step(
    @store.ledger.pictures,
    @retries.setbacks.set_aside(@store.ledger.pictures, now),
    @resting(),
  )

  @is_idle = next is none
  next
}

fn Sender.look(edit self) -> Look {
  loop {
    if @folder.look(@policy.min_stars, @store.ledger.pictures, can_wait: @is_idle) is some(look) {
      return look
    }

    @glance()
  }
}

// The ids of the pictures that wait without losing their turn: stalled ones that are sleeping, and
// those whose XMP is being saved, since they may be about to be rejected.
fn Sender.resting(self) -> Set<Text> {
  claim every id: Text {
    result.has(id)
      == (@retries.stalls.sleeping.has(id) or any picture in @store.ledger.pictures {
        picture.shot.id == id
          and picture.wish is not :withdraw
          and @changing.has(name_of(picture.file))
      })
  }

  var ids = copy @retries.stalls.sleeping
  for picture in @store.ledger.pictures {
    if picture.wish is not :withdraw and @changing.has(name_of(picture.file)) {
      ids.add(picture.shot.id)
    }
  }

  ids
}

fn Sender.report(edit self, take problems: List<Text>) {
  if problems == @problems { return }

  messages.warn_of_new(problems, earlier: @problems)
  @store.save_problems(problems)
  @problems = problems
}
