// These tests run the real main on a simulated network, disk and clock.
import tasks
import server/scenarios { power_loss, set_disk_fault, start, write_bytes }

with scenarios

fn token(name: Str) -> Text { "{name}-0123456789abcdef" }

fn with_server(scenario: fn()) {
  scenarios.run(
    main,
    settings: ["--listen", "127.0.0.1:8090", "PUBLISHERS=press:{token("press")}"],
    scenario,
  )
}

// Sends a line on the named connection, which stays open, and returns the reply.
fn send(connection: Str, line: Str) -> Text {
  write_bytes(connection, "{line}\n", 10s).bytes().utf8_lossy().trim_end()
}

fn sign_in_publisher(connection: Str = "press") {
  expect send(connection, "HELLO {token("press")}") == "OK publisher press"
}

// ## Signing in

test "a client that hasn't signed in can't schedule a release" {
  with_server(() => {
    for (line, answer) in [("HELLO guess", "ERR denied\n"), ("RELEASE a now x", "ERR unknown\n")] {
      reply = write_bytes(line, "{line}\nRELEASE a now x\n", 1s)
      expect reply.bytes() == answer and reply.is_closed()
    }

    sign_in_publisher()
    expect send("press", "RELEASE a now x").starts_with("OK ")
  })
}

test "a client that's silent, or sends too long a line, is told why it's disconnected" {
  with_server(() => {
    expect write_bytes("silent", "", 12s).bytes() == "ERR timeout\n"
    expect send("long", "x".repeat(3_000)) == "ERR long"
  })
}

// ## Scheduling

test "a confirmed release survives a power failure, and its name can't be used again" {
  with_server(() => {
    sign_in_publisher()
    expect send("press", "RELEASE heron 9000-01-01T13:00:00+01:00 x")
      == "OK 9000-01-01T12:00:00.000Z"
    power_loss()
    start([])
    sign_in_publisher("later")
    expect send("later", "RELEASE heron now y") == "ERR exists"
  })
}

test "a time in the past is refused" {
  with_server(() => {
    sign_in_publisher()
    expect send("press", "RELEASE heron 1999-01-01T12:00:00Z x") == "ERR past"
  })
}

test "a release that can't be saved isn't confirmed" {
  with_server(() => {
    sign_in_publisher()
    set_disk_fault(:full)
    expect send("press", "RELEASE heron now x") == "ERR down"
    set_disk_fault(:ok)
    expect send("press", "RELEASE heron now x").starts_with("OK ")
  })
}

test "when two publishers use one name at once, only one succeeds" {
  with_server(() => {
    for connection in ["a", "b"] { sign_in_publisher(connection) }
    request = "RELEASE heron 9000-01-01T12:00:00Z x"
    replies = simulate(only: [], () => tasks.map(["a", "b"], each => send(each, request)))
    expect replies.sorted() == ["ERR exists", "OK 9000-01-01T12:00:00.000Z"]
  })
}
