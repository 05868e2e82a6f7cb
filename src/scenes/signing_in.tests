// Who may sign in, and what each kind of client may then do.
import server/scenarios { kill, start, write_bytes }
import ./helpers/broker { roster_of, with_server }
import ./helpers/records { entries }
import ./helpers/requests { schedule, send, sign_in_publisher, token }

with scenarios

test "a client that hasn't signed in can't schedule a release" {
  with_server(() => {
    for (line, answer) in [("HELLO guess", "ERR denied\n"), ("RELEASE a now x", "ERR unknown\n")] {
      reply = write_bytes(line, "{line}\nRELEASE a now x\n", 1s)
      expect reply.bytes() == answer and reply.is_closed()
    }

    sign_in_publisher()
    expect send("press", "RELEASE a now x").starts_with("OK ")
  })
}

test "a client that's silent, or sends too long a line, is told why it's disconnected" {
  with_server(() => {
    expect write_bytes("silent", "", 12s).bytes() == "ERR timeout\n"
    expect send("long", "x".repeat(3_000)) == "ERR long"
  })
}

test "a gallery can't use a publisher's commands" {
  with_server(() => {
    reply = write_bytes("oslo", "HELLO {token("oslo")}\n{each("RELEASE a now x", "CLOSE a")}\n", 1s)
    expect reply.bytes() == "OK gallery oslo\nPING 1\nERR unknown\n" and reply.is_closed()
  })
}

test "every publisher sees the same releases, and may cancel another's" {
  with_server(() => {
    kill()
    start(["PUBLISHERS={roster_of(["press", "studio"])}"])
    expect send("studio", "HELLO {token("studio")}") == "OK publisher studio"
    sign_in_publisher()
    _ = schedule("ibis", 1h)
    expect send("studio", "RELEASE ibis now x") == "ERR exists"
    expect send("studio", "RECORD ibis").lines()[1] == "status scheduled"
    expect send("studio", "CANCEL ibis") == "OK"
    expect entries("ibis", "status") == ["canceled"]
  })
}

test "a publisher that's silent for ten minutes is disconnected, and no sooner" {
  with_server(() => {
    signed_in = Clock.now()
    sign_in_publisher()
    expect write_bytes("press", "", signed_in + 10m - 1ms - Clock.now()).bytes() == ""
    reply = write_bytes("press", "", 1s)
    expect reply.bytes() == "ERR timeout\n" and reply.is_closed()
  })
}
