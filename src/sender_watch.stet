// Watches for rejects during calls and between tries, since their files may be gone by the next
// round.
part of sender

const time_between_glances = 500ms

fn Sender.call<T: Owned>(edit self, request: concurrent fn(Desk) -> T fails Trouble) -> T {
  desk = copy @desk
  value_of(@while_watching(() => outcome_of(() => request(desk))))
}

fn Sender.while_watching<T: Owned>(edit self, wait: concurrent fn() -> T) -> T {
  claim @store.ledger.has_progress_of((old @store).ledger)

  (failure, value) = tasks.race(() => @watch(), wait)
  if failure is some(error) { fail error }
  prove @store.ledger.has_progress_of((old @store).ledger)
  value
}

// Runs until it's canceled, or until what it has seen can't be saved.
fn Sender.watch(edit self) -> io.Error? {
  claim @store.ledger.has_progress_of((old @store).ledger)

  while tasks.sleep(time_between_glances) is :woke {
    tasks.uncanceled(forever, () => @glance()) catch error { return error }
  }

  none
}

fn Sender.glance(edit self) {
  claim @store.ledger.has_progress_of((old @store).ledger)

  if not @folder.reads_xmp() { return }

  // If the folder still can't be read at the next look, that ends the run.
  seen = (@folder.glance(@store.ledger.pictures) catch io.Error(_) { none }) else return
  doubts = @store.change((edit ledger) => rejects.remember(edit ledger, seen))

  // A doubt that's seen only once may come from a browser that's saving two files in turn.
  @report(@problems + doubts.filter(doubt => @doubts.has(doubt) and not @problems.has(doubt)))
  @doubts = doubts
}
