const message = Message { id: "r-1", household: "a", to: "+15555550101", text: "Closed." }
const confirmed = `{"kind": "confirmed", "message": "r-1", "from": "+15555550101"}`
const confirmation: Event = :confirmation("r-1", "+15555550101")

fn texts() -> Service {
  site = web.site("https://texts.example") catch _ { panic("that's a valid address") }
  Service.new(:text, web.Client { site }, "r")
}

fn trouble_after(reply: web.SendResult) -> Trouble? {
  with Http = web.FakeHttp { replies: [reply] } {
    texts().send(message) catch trouble { return trouble }
  }

  none
}

test "a message is one POST" {
  var http = web.FakeHttp { replies: [web.reply(202)] }
  with Http = edit http { texts().send(message) }
  expect http.sent.size == 1
  expect http.sent[0].url == "https://texts.example/runs/r/messages"
  expect http.sent[0].body == `{"id":"r-1","to":"+15555550101","text":"Closed."}`.bytes
}

test "a refusal is certain, and a server's error or silence isn't" {
  expect trouble_after(web.reply(each(400, 401, 422, 429)))?.in_doubt == false
  expect trouble_after(:not_sent(:timed_out))?.in_doubt == false
  expect trouble_after(web.reply(each(500, 502, 504)))?.in_doubt == true
  expect trouble_after(:timed_out)?.in_doubt == true
}

test "a 429 asks for a pause" {
  expect trouble_after(web.reply(429))?.pause == 5s
  expect trouble_after(:too_large(429, :headers))?.pause == 5s
  expect trouble_after(web.reply(422))?.pause == 0s
}

test "Retry-After is obeyed for up to a day" {
  (asked, pause) = each(("0", 0s), ("90", 90s), ("86400", 24h), ("999999", 24h), ("soon", 5s))
  expect trouble_after(web.reply(429, headers: [("retry-after", asked)]))?.pause == pause
}

test "only a whole event of the kind confirmed is a confirmation" {
  body = """
    \{"cursor": "c9", "more": true, "events": [
      \{"kind": "delivered", "message": "r-1", "from": "+15555550101"},
      \{"kind": "something new"},
      \{"kind": "confirmed", "message": "r-1"},
      \{"kind": "confirmed", "message": "r-1", "from": "+15555550101"}
    ]}
    """
  var http = web.FakeHttp { replies: [web.reply(200, body)] }
  with Http = edit http {
    expect texts().poll("c 5") == Page {
      events: [:receipt, :receipt, :unreadable, :confirmation("r-1", "+15555550101")],
      cursor: "c9",
      has_more: true,
    }
  }

  expect http.sent[0].url == "https://texts.example/runs/r/events?after=c%205"
}

fn poll_of(body: [u8]) -> Page {
  :response(response) = web.reply(200) else panic("a reply is a response")
  with Http = web.FakeHttp { replies: [:response(web.Response { ..response, body })] } {
    texts().poll("0")
  }
}

test "an event that can't be read doesn't hide the others on its page" {
  odd = each(
    `{"kind": 7}`,
    `{"kind": null}`,
    `{"message": "r-1", "from": "+15555550101"}`,
    `{"kind": "confirmed", "message": 1, "from": "+15555550101"}`,
    `{"kind": "confirmed", "message": "r-1", "from": 15555550101}`,
    `{"kind": "delivered", "kind": "confirmed", "message": "r-1", "from": "+15555550101"}`,
    `"confirmed"`,
    "null",
    "[".repeat(500) + "]".repeat(500),
  )
  page = poll_of(`{"cursor": "c3", "events": [` + [confirmed, odd, confirmed].join(",") + "]}")
  expect page.events == [confirmation, :unreadable, confirmation] and page.cursor == "c3"
}

test "nor does a reply in another encoding, which an event quotes" {
  latin1: [u8] = [0x53, 0xed]
  quoting = concat([`{"kind": "replied", "text": "`, latin1, `"}`])
  page = poll_of(concat([`{"cursor": "c2", "events": [`, quoting, ",", confirmed, "]}"]))
  expect page.events == [:receipt, confirmation]
}

test "a page that can't be read is trouble" {
  with Http = web.FakeHttp { replies: [web.reply(200, each("", "<html>", `{"events": []}`))] } {
    expect texts().poll("0") fails Trouble { .. }
  }
}
