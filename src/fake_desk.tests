// A picture desk for scenes, written from DESK.md. It checks SPEC.md's rules at every call.
import codec
import json
import sha256
import server/scenarios { FakeResponse, PeerRequest, Peers }

// `notices` has each notice's JSON. `captions` has the first caption, and then each correction's.
pub data Item {
  file: Text,
  play: Int,
  captions: List<Text>,
  caption: Text,
  notices: List<Text> = [],
  is_withdrawn: Bool = false,
  has_full_size: Bool = false,
}

pub data Link { round_trip_ms: Int where 0 <= it <= 8000, kb_per_second: Int where 1 <= it <= 8 }

pub type CallKind = question | piece | publication | cancellation | notice | attachment

// What the desk does to a caption. DESK.md allows only the first.
pub type Editing = exact | squeezes_spaces | cuts_short | adds_serial_number

// `feed` is what editors have seen, in order. `broken` has the calls that get a 500, each with the
// hash in its path.
pub shared type FakeDesk {
  pub uploads: Map<Text, List<u8>> = Map(),
  pub items: Map<Text, Item> = Map(),
  pub canceled: Set<Text> = Set(),
  pub feed: List<Text> = [],
  pub bytes_sent: Int = 0,
  pub last_piece_size: Int = 0,
  pub banned_word: Text? = none,
  pub link: Link? = none,
  pub editing: Editing = :exact,
  pub takes_full_sizes: Bool = true,
  pub broken: Set<(CallKind, Text)> = Set(),
  pub loses_uploads_on_failing: Bool = false,
  pub fails_after_keeping_pieces: Bool = false,
}

pub FakeDesk is Peers {
  fn respond(edit self, request: PeerRequest) -> FakeResponse {
    if @banned_word is some(word) and request.body.contains(word) {
      return FakeResponse { status: 422, body: `{"error":"mind your language"}` }
    }

    (kind, id) = (kind_of(request), request.route[2])
    response = match kind {
      _ if @broken.has((kind, id)) => @server_error()
      :question => @progress(id)
      :piece => @add_piece(id, request)
      :publication => @publish(id, request)
      :cancellation => {
        if not @items.has(id) { @canceled.add(id) }
        @standing(id)
      }
      :notice => @notify(id, number_in(request.route[4]), request)
      :attachment => @attach(id)
    }

    link = @link else return response
    size = request.binary_body?.size else request.body.size
    FakeResponse { ..response, delay_ms: link.round_trip_ms + size / link.kb_per_second }
  }
}

fn kind_of(request: PeerRequest) -> CallKind {
  match request.route {
    ["GET", "uploads", _] => :question
    ["PUT", "uploads", _] => :piece
    ["PUT", "pictures", _] => :publication
    ["PUT", "pictures", _, "cancellation"] => :cancellation
    ["PUT", "pictures", _, "notices", _] => :notice
    ["PUT", "pictures", _, "full-size"] => :attachment
    else => panic("the desk has no such call")
  }
}

pub fn Editing.apply(self, caption: Str, serial_number: Int) -> Text {
  match self {
    :exact => caption
    :squeezes_spaces => caption.words().list().join(" ")
    :cuts_short => caption.first_bytes(9)
    :adds_serial_number => "{caption} ({serial_number})"
  }
}

fn number_in(text: Str?) -> Int { text?.to_int() else panic("it's a number") }

fn hash(bytes: [u8]) -> Text { codec.hex(sha256.sha256(bytes)) }

fn FakeDesk.server_error(edit self) -> FakeResponse {
  if @loses_uploads_on_failing { @uploads = Map() }
  FakeResponse { status: 500, body: "Oops" }
}

fn FakeDesk.is_uploaded(self, digest: Str) -> Bool {
  @uploads.get(digest) is some(bytes) and hash(bytes) == digest
}

fn FakeDesk.progress(self, digest: Str) -> FakeResponse {
  FakeResponse { body: json.object().put("received", @uploads.get(digest)?.size else 0).finish() }
}

fn FakeDesk.add_piece(edit self, digest: Str, request: PeerRequest) -> FakeResponse {
  piece = request.binary_body else copy request.body.bytes
  @bytes_sent += piece.size
  @last_piece_size = piece.size

  edit bytes = @uploads.get_or_insert(digest, [])
  if bytes.size == number_in(request.query.get("offset")) { bytes.extend(piece) }
  if bytes.size >= number_in(request.query.get("size")) { expect hash(bytes) == digest }
  if @fails_after_keeping_pieces { @server_error() } else { @progress(digest) }
}

fn FakeDesk.standing(self, id: Str) -> FakeResponse {
  item = @items.get(id) else return FakeResponse { body: `{"state":"canceled"}` }
  FakeResponse {
    body: json.object().put("state", "published").put("caption", item.captions[0]).finish(),
  }
}

fn FakeDesk.publish(edit self, id: Str, request: PeerRequest) -> FakeResponse {
  if not @items.has(id) and not @canceled.has(id) {
    (file, caption) =
      (request.text_at("file"), @editing.apply(request.text_at("caption"), @feed.size))
    expect @is_uploaded(request.text_at("preview"))
    expect not @items.values().any(item => item.file == file)  // A picture is published once.

    play = request.int_at("play")
    @items[id] = Item { file, play, captions: [caption], caption }
    @feed.push("{file} in play {play}: {caption}")
  }

  @standing(id)
}

fn FakeDesk.notify(edit self, id: Str, number: Int, request: PeerRequest) -> FakeResponse {
  edit item = @items.get(id) else panic("a notice came before its picture")
  expect 1 <= number <= item.notices.size + 1  // The numbers have no gaps.

  if number > item.notices.size {
    expect not item.is_withdrawn
    expect @editing is :exact or number < 200  // This stops a run that would never end.
    item.is_withdrawn = request.text_at("kind") == "withdrawal"
    if item.is_withdrawn {
      item.notices.push(request.body)
    } else {
      item.caption = @editing.apply(request.text_at("caption"), @feed.size)
      item.captions.push(item.caption)
      item.notices.push(
        json.object().put("kind", "correction").put("caption", item.caption).finish()
      )
    }

    @feed.push(
      "{item.file} notice {number}: {if item.is_withdrawn { "withdrawn" } else { item.caption }}"
    )
  }

  FakeResponse { body: item.notices[number - 1] }
}

fn FakeDesk.attach(edit self, id: Str) -> FakeResponse {
  expect @is_uploaded(id)
  edit item = @items.get(id) else panic("a full size came before its preview")
  if item.is_withdrawn {
    return FakeResponse { status: 409, body: `{"error":"withdrawn"}` }
  }

  if not @takes_full_sizes { return FakeResponse { body: `{"has_full_size":false}` } }

  if not item.has_full_size { @feed.push("{item.file} full size") }
  item.has_full_size = true
  FakeResponse { body: `{"has_full_size":true}` }
}
