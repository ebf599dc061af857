// sideline send FOLDER [--once] [--xmp]
// sideline status FOLDER
//
// Sends a photographer's best pictures to the desk at DESK_URL, with the token in DESK_TOKEN if it
// needs one.
import cli
import client
import error
import io
import settings
import web
import ./desk { Desk, Standing, Trouble }
import ./intake { Policy }
import ./picture { Event, Picture }
import ./ratings { Stars }
import ./sender { Ending, Sender }
import ./setbacks { Setbacks }
import ./stalls { Stalls }
import ./status
import ./store

// The desk is asked to publish only a picture that's wanted, and that it hasn't answered about.
claim before Desk.publish(_, picture, caption, _) {
  picture.wish is :send(pick) and caption == pick.caption and picture.stage is :started | :offered
}

// The offer is saved first, so that a later withdrawal knows to chase it.
claim before Desk.publish(_, _, _, _) inside Sender.perform {
  store.Store.record(event: :offered) returned _
}

// A notice has the next number of a live picture, and is marked as sent first.
claim before Desk.notify(_, picture, number, _) inside Sender.perform {
  picture.is_live()
    and number == picture.notices.size + 1
    and store.Store.record(event: :notice_sent) returned _
}

// Editors are sent just the notice that they're owed, and only a withdrawn picture is canceled.
claim before Desk.notify(_, picture, number, notice) { picture.owed_notice() == (number, notice) }
claim before Desk.cancel(_, picture) { picture.wish is :withdraw }

// Editors are recorded as having something only when the desk has just said so of that picture.
claim before Picture.record(picture, event) inside Sender.attempt {
  if event is :published(_) | :canceled {
    (last Desk.publish(_, offered, _, _) returned answer
        and offered.shot.id == picture.shot.id
        and is_reported(answer, event))
      or (last Desk.cancel(_, canceled) returned standing
        and canceled.shot.id == picture.shot.id
        and is_reported(standing, event))
  }
}

claim before Picture.record(picture, event) inside Sender.attempt {
  if event is :notice_confirmed(notice) {
    last Desk.notify(_, sent, number, _) returned standing
      and sent.shot.id == picture.shot.id
      and number == picture.notices.size + 1
      and standing == notice
  }
}

claim before Picture.record(picture, event) inside Sender.attempt {
  if event is :full_size_confirmed {
    last Desk.attach_full_size(_, sent) returned _ and sent.shot.id == picture.shot.id
  }
}

spec fn is_reported(standing: Standing, event: Event) -> Bool {
  match standing {
    :published(answer) => event is :published(caption) and caption == answer.caption
    :canceled => event is :canceled
  }
}

// A picture is set aside only when a step of its own has failed, and never for a bad connection
// or a 5xx.
claim before Setbacks.add(_, picture, _, _) inside Sender.attempt {
  any Sender.perform(_, _, tried) failed _ { tried == picture }
    and not Sender.perform failed Trouble(:unavailable(_) | :server_error(_))
}

// Only a 5xx to a picture's own call counts toward letting others pass it.
claim before Stalls.add_error(_, picture, _, _) inside Sender.attempt {
  any Sender.perform(_, _, tried) failed Trouble(:server_error(_)) { tried == picture }
}

// Files a match's pictures with a picture desk.
data Options { command: Command }

type Command =
  | send(folder: cli.File, Send)  // send the folder's rated pictures to DESK_URL
  | status(folder: cli.File)      // list what editors have

data Send {
  once: Bool,            // stop when nothing is left to send, instead of watching the folder
  xmp: Bool,             // also take stars, captions and rejects from the pictures' XMP
  min_stars: Stars = 3,  // send pictures that have at least this many stars
  gap: Gap = 10s,        // pictures that were taken within this time belong to one play
}

type Gap = Duration where it >= 0s

Options is cli.Cli { command as "COMMAND" }
Send is cli.Cli

const cannot_run: u8 = 2

table exit_code(ending: Ending) -> u8 {
  :all_sent         => 0
  :needs_attention  => 1
  :desk_unavailable => 3
}

fn configured_desk() -> Desk {
  url = settings.url("DESK_URL") else fail error.other("DESK_URL isn't set")
  Desk(url, if settings.has("DESK_TOKEN") { web.bearer_from_env("DESK_TOKEN", url) } else { none })
}

fn send(folder: Path, options: Send) -> u8 {
  policy = Policy { min_stars: options.min_stars, gap: options.gap, reads_xmp: options.xmp }
  var sender = Sender(folder, configured_desk(), policy)

  // The client would otherwise log every call that fails.
  with Http = client.new_pool(quiet: true) {
    if options.once { exit_code(sender.run_once()) } else { sender.run_forever() }
  }
}

fn print_status(folder: Path) -> u8 {
  io.write_stdout(status.list(store.read_ledger(folder).pictures, store.read_problems(folder)))
  0
}

fn main() -> u8 {
  options = cli.read<Options>("sideline") catch e { return cli.report(e) }
  match options.command {
    :send(folder, send_options) => send(folder.path(), send_options)
    :status(folder) => print_status(folder.path())
  } catch e {
    io.report(cannot_run, "sideline: {e}")
  }
}
