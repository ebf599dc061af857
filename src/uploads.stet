// Uploads files a piece at a time. Only the desk remembers how far each one has got.
import io
import ./desk { Desk, Upload }
import ./folder

const smallest_piece = 2 << 10
const largest_piece = 1 << 20

type PieceSize = Int where smallest_piece <= it <= largest_piece

// Asking the desk where an upload is also times a round trip, and that goes out of date.
const ask_again_after = 30s

// One very slow answer mustn't let pieces grow until they time out.
const longest_round_trip = 8s

data Transfer { upload: Upload, received: Size, asked_at: MonotonicTime, round_trip: Duration }

pub type Uploads {
  by_name: Map<Text, Transfer> = Map(),
  most_received: Map<Text, Size> = Map(),
  lacked_digests: Set<Text> = Set(),
  piece_size: PieceSize = 32 << 10,
}

pub type Advance = asked | sent_piece | complete(Upload)

pub fn Uploads.new() -> Uploads { Uploads {} }

// Makes one call toward uploading the file, or none if the desk has it all. `name` is the same for
// every call about one file.
pub fn Uploads.advance(edit self, desk: Desk, name: Str, path: Path) -> Advance {
  // A transfer is put back only if its call succeeds. Otherwise the desk is asked where it is.
  transfer = @by_name.swap_remove(name) else {
    contents = io.read(path)
    @put_back(name, ask(desk, Upload { digest: folder.digest(contents), size: contents.size }))
    return :asked
  }

  left = transfer.upload.size - transfer.received
  if left == 0 { return :complete(transfer.upload) }

  if Clock.monotonic() - transfer.asked_at > ask_again_after {
    @put_back(name, ask(desk, transfer.upload))
    return :asked
  }

  piece = io.open(path).read_exact(transfer.received, min(left, @piece_size))
    else fail io.error(path, :changed)
  began = Clock.monotonic()
  received = desk.add_piece(transfer.upload, transfer.received, piece) catch trouble {
    @piece_size = max(@piece_size / 4, smallest_piece)
    fail trouble
  }

  // A file's last piece may be too short to say anything about the connection.
  if piece.size == @piece_size {
    @piece_size = resized(@piece_size, Clock.monotonic() - began - transfer.round_trip)
  }

  @put_back(name, Transfer { ..transfer, received })
  :sent_piece
}

fn Uploads.put_back(edit self, name: Str, take transfer: Transfer) {
  @most_received[name] = max(@furthest(name), transfer.received)
  if transfer.received < transfer.upload.size { @lacked_digests.add(transfer.upload.digest) }
  @by_name[name] = transfer
}

// The most bytes of the file that the desk has had, so sending again what it has lost doesn't
// count.
pub fn Uploads.furthest(self, name: Str) -> Size { @most_received.get(name) else 0 }

// Whether the desk has lacked a transfer's file during this run, even as another picture's.
pub fn Uploads.was_lacking(self, name: Str) -> Bool {
  @by_name.get(name) is some(transfer) and @lacked_digests.has(transfer.upload.digest)
}

fn ask(desk: Desk, upload: Upload) -> Transfer {
  began = Clock.monotonic()
  received = desk.received(upload)
  asked_at = Clock.monotonic()
  Transfer { upload, received, asked_at, round_trip: min(asked_at - began, longest_round_trip) }
}

// A piece should take a few seconds more than a round trip. Longer ones lose more when the
// connection drops, and keep a withdrawal waiting. Shorter ones spend their time on round trips.
fn resized(size: PieceSize, took: Duration) -> PieceSize {
  if took < 2s { return min(size * 2, largest_piece) }
  if took > 5s { max(size / 2, smallest_piece) } else { size }
}

expect resized(4096, 1s) == 8192 and resized(4096, 3s) == 4096 and resized(4096, 6s) == 2048
