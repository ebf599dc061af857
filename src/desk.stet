// The picture desk's API, which DESK.md describes. Every call is safe to repeat.
import json { Json }
import time
import web
import ./picture { Notice, Picture }

pub type Desk { api: web.Client }

// After any of these, the call may still have been carried out. A refusal concerns one picture. A
// server error, which is any 5xx, may concern one picture or the whole desk.
pub type Trouble = unavailable(reason: Text) | server_error(reason: Text) | refused(reason: Text)

pub fn Desk.new(url: Url, take auth: web.Auth?) -> Desk {
  Desk { api: web.Client { site: web.site(url), auth, timeout: 20s } }
}

data Complaint is Json { error: Text }

fn Desk.call<T: Json + Owned>(self, path: Url, request: web.Request) -> T {
  sent = @api.send(path, request)
  :response(response) = sent else fail Trouble.unavailable(sent.describe())
  if response.ok() {
    return decoded<T>(response) else fail Trouble.unavailable("the answer isn't the desk's")
  }

  complaint = decoded<Complaint>(response)
  status = "status {response.status}"
  reason = complaint.map(given => "{given.error} ({status})") else status
  if response.status is 500..=599 { fail Trouble.server_error(reason) }
  if complaint is not none
      and response.status is 400..=499
      and response.status is not 401 | 408 | 429 {
    fail Trouble.refused(reason)
  }

  fail Trouble.unavailable(reason)
}

fn decoded<T: Json + Owned>(response: web.Response) -> T? {
  json.try_decode<T>(try response.body.utf8())
}

// ## Uploads

pub data Upload { digest: Text, size: Size }

data Progress is Json { received: Size }

fn Progress.within(self, upload: Upload) -> Size {
  if @received > upload.size {
    fail Trouble.refused("it counts more bytes than the file has")
  }

  @received
}

// Returns how many of the file's bytes the desk has.
pub fn Desk.received(self, upload: Upload) -> Size {
  @call<Progress>("/uploads/{upload.digest}", web.Request {}).within(upload)
}

const empty_file_digest = "e3b0c44298fc1c149afbf4c8996fb92427ae41e4649b934ca495991b7852b855"

// Asks a question that concerns no picture, and returns why the desk can't answer it, if it can't.
pub fn Desk.outage(self) -> Text? {
  _ = @received(Upload { digest: empty_file_digest, size: 0 }) catch trouble {
    if trouble is :unavailable(reason) | :server_error(reason) { return reason }
  }

  none
}

// Returns how many bytes the desk now has, which counts any earlier piece that arrived late.
pub fn Desk.add_piece(self, upload: Upload, offset: Size, piece: [u8]) -> Size {
  claim if succeeds { offset < result <= upload.size }

  request = web.Request { method: "PUT", body: :bytes("application/octet-stream", piece) }
  path: Url = "/uploads/{upload.digest}?size={upload.size}&offset={offset}"
  received = @call<Progress>(path, request).within(upload)
  if received <= offset { fail Trouble.refused("it didn't keep the upload") }
  received
}

// ## Pictures

pub data Caption is Json { caption: Text }

pub type Standing = published(Caption) | canceled
Standing is Json { tag = :member("state") }

data Publication is Json { file: Text, play: Int, taken: Text?, caption: Text, preview: Text }

pub fn Desk.publish(self, picture: Picture, caption: Str, preview: Upload) -> Standing {
  taken = picture.shot.taken.map(moment => copy time.format_ms(moment).trim_suffix("Z"))
  body = json.encode(Publication {
    file: picture.file,
    play: picture.play,
    taken,
    caption,
    preview: preview.digest,
  })

  @call<Standing>("/pictures/{picture.shot.id}", web.Request { method: "PUT", body: :json(body) })
}

pub fn Desk.cancel(self, picture: Picture) -> Standing {
  @call<Standing>("/pictures/{picture.shot.id}/cancellation", web.Request { method: "PUT" })
}

type NoticeBody = correction(Caption) | withdrawal
NoticeBody is Json { tag = :member("kind") }

// Returns the notice that has this number, which may be from an earlier try.
pub fn Desk.notify(self, picture: Picture, number: Int, notice: Notice) -> Notice {
  body = json.encode(match notice {
    :correction(caption) => NoticeBody.correction(Caption { caption })
    :withdrawal => NoticeBody.withdrawal
  })

  request = web.Request { method: "PUT", body: :json(body) }
  match @call<NoticeBody>("/pictures/{picture.shot.id}/notices/{number}", request) {
    :correction(answer) => :correction(answer.caption)
    :withdrawal => :withdrawal
  }
}

data FullSize is Json { has_full_size: Bool }

pub fn Desk.attach_full_size(self, picture: Picture) {
  answer = @call<FullSize>("/pictures/{picture.shot.id}/full-size", web.Request { method: "PUT" })
  if not answer.has_full_size { fail Trouble.refused("it didn't take the full size") }
}
