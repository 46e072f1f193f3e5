fn camera() -> CameraApi { CameraApi(web.site("http://camera.example")) }

test "a status has to say whether the camera is held" {
  var http = web.FakeHttp {
    replies: [
      web.reply(200, `{"clock_ms": 9, "resting": null, "held": true}`),
      web.reply(200, `{"clock_ms": 9, "resting": null}`),
    ],
  }

  with Http = edit http {
    expect camera().status() == Status { clock_ms: 9, resting: none, held: true }
    expect camera().status() fails error.Error { .. }
  }
}

test "a move is sent once, and expires by the camera's own clock" {
  (status, has_started) = each((200, true), (204, true), (202, false), (409, false), (429, false))
  var http = web.FakeHttp { replies: [web.reply(u16(status)), web.reply(200)] }
  with Http = edit http {
    expect camera().move(3, Status { clock_ms: 500, resting: none, held: false }) == has_started
  }

  expect http.sent.size == 1
  expect http.sent[0].body == `{"preset":3,"expires_ms":10500}`.bytes
}

test "a picture that doesn't say when it was taken is refused" {
  var http = web.FakeHttp { replies: [web.reply(200, "P5 32 32 255\n" + "az".repeat(512))] }
  with Http = edit http { expect camera().photo() fails error.Error { .. } }
}
