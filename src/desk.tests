import ./picture { Shot }
import ./ratings { Pick }

fn a_desk() -> Desk { Desk("https://desk.example", none) }

fn a_picture() -> Picture {
  shot = Shot { id: "a1", taken: time.parse("2027-03-01T15:00:00.25Z") }
  Picture("A.JPG", shot, 2, Pick { stars: 5, caption: "Goal" })
}

fn answering(status: u16, body: Str) -> web.FakeHttp {
  web.FakeHttp { replies: [web.reply(status, body)] }
}

const upload = Upload { digest: "b2", size: 10 }

test "a publication returns the caption that stands" {
  var http = answering(200, `{"state":"published","caption":"Earlier"}`)
  with Http = edit http {
    expect a_desk().publish(a_picture(), "Goal", upload)
      == :published(Caption { caption: "Earlier" })
  }

  expect http.sent[0].body
    == `{"file":"A.JPG","play":2,"taken":"2027-03-01T15:00:00.250","caption":"Goal","preview":"b2"}`.bytes
}

test "a notice returns the one that stands" {
  var http = answering(200, `{"kind":"correction","caption":"Earlier"}`)
  with Http = edit http {
    expect a_desk().notify(a_picture(), 3, :withdrawal) == :correction("Earlier")
  }

  expect http.sent[0].body == `{"kind":"withdrawal"}`.bytes
}

test "a sign-in page confirms nothing and refuses nothing" {
  with Http = answering(each(200, 302, 403, 404), "<html>Welcome to the stadium</html>") {
    expect a_desk().attach_full_size(a_picture()) fails :unavailable(_)
  }

  with Http = answering(511, "<html>Welcome to the stadium</html>") {
    expect a_desk().attach_full_size(a_picture()) fails :server_error("status 511")
  }
}

test "only a complaint about the call itself is a refusal" {
  with Http = answering(413, `{"error":"too large"}`) {
    expect a_desk().received(upload) fails :refused("too large (status 413)")
  }

  with Http = answering(each(401, 408, 429), `{"error":"not now"}`) {
    expect a_desk().received(upload) fails :unavailable(_)
  }

  with Http = answering(each(500, 503, 599), `{"error":"not now"}`) {
    expect a_desk().received(upload) fails :server_error(_)
  }
}

test "a piece has to take the upload forward, and not past its end" {
  with Http = answering(200, json.encode(Progress { received: each(0, 4, 11) })) {
    expect a_desk().add_piece(upload, 4, "abc") fails :refused(_)
  }
}
