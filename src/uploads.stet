// Uploads files a piece at a time. Only the desk remembers how far each one has got.
import io
import ./desk { Desk, Upload }
import ./folder

const piece_size = 32 << 10

data Transfer { upload: Upload, received: Size }

pub type Uploads { by_name: Map<Text, Transfer> = Map() }

pub fn Uploads.new() -> Uploads { Uploads {} }

// Makes one call toward uploading the file, and returns none. Once the desk has it all, it makes no
// call, and returns the upload. `name` is the same for every call about one file.
pub fn Uploads.advance(edit self, desk: Desk, name: Str, path: Path) -> Upload? {
  // A transfer is put back only if its call succeeds. Otherwise the desk is asked where it is.
  transfer = @by_name.swap_remove(name) else {
    contents = io.read(path)
    upload = Upload { digest: folder.digest(contents), size: contents.size }
    @by_name[name] = Transfer { upload, received: desk.received(upload) }
    return none
  }

  left = transfer.upload.size - transfer.received
  if left == 0 { return transfer.upload }

  piece = io.open(path).read_exact(transfer.received, min(left, piece_size))
    else fail io.error(path, :changed)
  received = desk.add_piece(transfer.upload, transfer.received, piece)
  @by_name[name] = Transfer { ..transfer, received }
  none
}
