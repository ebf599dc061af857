// Carries out one step of the plan, with at most one call to the desk, and records what came of it.
part of sender

// A call that's worth making again soon.
data Failure { reason: Text, is_server_error: Bool }

fn Sender.attempt(edit self, step: Step) -> Failure? {
  // A second call would be based on older ratings than it has to be.
  claim web.Client.send.calls.size <= 1

  picture = copy @store.ledger.pictures[step.at]
  @perform(step, picture) catch e {
    reason = match e {
      Trouble(:unavailable(why)) => return Failure { reason: why, is_server_error: false }
      Trouble(:server_error(why)) => {
        if step.task is :first_preview { @record_if_wanted(step.at, :stays_first) }
        @retries.note_server_error(picture, why)
        return Failure { reason: why, is_server_error: true }
      }
      Trouble(:refused(why)) => "the desk refused it: {why}"
      jpeg.Flaw(flaw) => "the file {flaw.message}"
      io.Error(error) => if error.reason is :missing {
        "its copy has gone: {error}"
      } else {
        fail error
      }
    }

    @retries.note_setback(picture, reason)
  }

  none
}

fn Sender.perform(edit self, step: Step, picture: Picture) {
  proved require @store.ledger.pictures.get(step.at) == picture

  match step.task {
    :cancellation | :precaution => @cancel(step.at, picture)
    :withdrawal | :correction => @notify(step.at, picture)
    :first_preview | :stand_in | :alternative => {
      // A picture that's been retagged since it started has a new id, and no copies under that.
      if picture.stage is :waiting
          or (picture.stage is :started and not @store.has_copies(picture)) {
        return @start(step.at, picture)
      }

      match @upload(step.at, picture, :preview) {
        :asked => return @retries.note_answer()
        :sent_piece => return @retries.note_success(picture)
        :complete(upload) => @offer(step.at, picture, upload)
      }
    }
    :full_size => match @upload(step.at, picture, :full_size) {
      :asked => return @retries.note_answer()
      :sent_piece => return @retries.note_success(picture)
      :complete(_) => @attach_full_size(step.at, picture)
    }
  }

  @retries.note_progress(picture)
  @retries.note_success(picture)
}

fn Sender.start(edit self, at: Size, picture: Picture) {
  original = @folder.read_picture(picture) else return
  @store.keep(picture, :preview, preview.make(original))
  @store.keep(picture, :full_size, original)
  if picture.stage is not :waiting { return }

  @keep_first_preview(picture)
  @store.record(at, :started)
}

// A play's first preview is passed by a rush, or while its XMP is being saved. Once another had
// started beside it, it would count as a second picture, and other plays' could pass them both.
fn Sender.keep_first_preview(edit self, passing: Picture) {
  for at in 0..@store.ledger.pictures.size {
    pictures = @store.ledger.pictures
    if pictures[at].play == passing.play
        and (passing.rush_line is not none or @changing.has(name_of(pictures[at].file)))
        and pictures[at].has_started()
        and plan.task_for(pictures, at, Set()) is some(:first_preview) {
      @store.record(at, :stays_first)
    }
  }
}

fn Sender.upload(edit self, at: Size, picture: Picture, version: Version) -> Advance {
  name = "{version.name} {picture.shot.id}"
  reached = @uploads.furthest(name)

  // The call runs in a task of its own, which can change only a copy.
  (desk, earlier, path) = (copy @desk, copy @uploads, @store.outbox_path(picture, version))
  (outcome, later) = @while_watching(() => {
    var uploads = earlier
    (outcome_of(() => uploads.advance(desk, name, path)), uploads)
  })

  @uploads = later
  advance = value_of(outcome)
  if @uploads.furthest(name) > reached { @retries.note_progress(picture) }
  if version is :preview and @uploads.was_lacking(name) { @record_if_wanted(at, :found_new) }
  advance
}

fn Sender.offer(edit self, at: Size, picture: Picture, upload: Upload) {
  proved require @store.ledger.pictures.get(at)?.shot == picture.shot

  :send(pick) = picture.wish else panic("only a wanted picture is planned")
  @store.record(at, :offered)
  standing = @call(desk => desk.publish(picture, pick.caption, upload))
  prove @store.ledger.pictures[at].shot == picture.shot
  @settle(at, standing)
}

fn Sender.cancel(edit self, at: Size, picture: Picture) {
  proved require @store.ledger.pictures.get(at) == picture

  standing = @call(desk => desk.cancel(picture))
  prove @store.ledger.pictures[at].shot == picture.shot
  @settle(at, standing)
}

fn Sender.settle(edit self, at: Size, standing: Standing) {
  picture = copy @store.ledger.pictures[at]
  @store.record(at, match standing {
    :published(answer) => :published(answer.caption)
    :canceled => :canceled
  })

  messages.tell_standing(picture, standing)
}

fn Sender.notify(edit self, at: Size, picture: Picture) {
  proved require @store.ledger.pictures.get(at) == picture

  (number, notice) = picture.owed_notice() else panic("a notice is planned only if it's owed")
  @store.record(at, :notice_sent)
  confirmed = @call(desk => desk.notify(picture, number, notice))
  prove @store.ledger.pictures[at].shot == picture.shot
    and @store.ledger.pictures[at].notices == picture.notices
  @store.record(at, :notice_confirmed(confirmed))
  messages.tell_notice(picture, number, confirmed)
}

fn Sender.attach_full_size(edit self, at: Size, picture: Picture) {
  @call(desk => desk.attach_full_size(picture))
  @store.record(at, :full_size_confirmed)
  messages.tell_full_size(picture)
}

// A reject may have withdrawn the picture during its call.
fn Sender.record_if_wanted(edit self, at: Size, event: Event) {
  if @store.ledger.pictures[at].wish is :send(_) { @store.record(at, event) }
}
