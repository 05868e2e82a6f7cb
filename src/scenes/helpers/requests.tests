// What a scene sends by hand. The publisher's connection is the one named "press".
import time
import server/scenarios { close, write_bytes }

pub fn token(name: Str) -> Text { "{name}-0123456789abcdef" }

// Sends a line on the named connection, which stays open, and returns the reply.
pub fn send(connection: Str, line: Str) -> Text {
  write_bytes(connection, "{line}\n", 10s).bytes().utf8_lossy().trim_end()
}

pub fn sign_in_publisher(connection: Str = "press") {
  expect send(connection, "HELLO {token("press")}") == "OK publisher press"
}

pub fn reconnect_publisher() {
  close("press")
  sign_in_publisher()
}

// Schedules a release with no closing time, and returns when its window opens.
pub fn schedule(name: Str, after: Duration) -> Moment {
  opens = Clock.now() + after
  schedule_at(name, opens)
  opens
}

pub fn schedule_at(name: Str, opens: Moment) {
  expect send("press", "RELEASE {name} {time.format(opens)} Edition of 40")
    == "OK {time.format(opens)}"
}

pub fn schedule_window(name: Str, opens: Moment, length: Duration = 60s) {
  window = "{time.format(opens)}/{time.format(opens + length)}"
  expect send("press", "RELEASE {name} {window} Edition of 40") == "OK {time.format(opens)}"
}

// Sends a `CLOSE`, and returns when it did and when it had the reply.
pub fn expect_close(name: Str, reply: Str) -> (Moment, Moment) {
  sent_at = Clock.now()
  expect send("press", "CLOSE {name}") == reply
  (sent_at, Clock.now())
}
