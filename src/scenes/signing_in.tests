// Who may sign in, and what each kind of client may then do.
import server/scenarios { write_bytes }
import ./helpers/broker { with_server }
import ./helpers/requests { send, sign_in_publisher, token }

with scenarios

test "a client that hasn't signed in can't schedule a release" {
  with_server(() => {
    for (line, answer) in [("HELLO guess", "ERR denied\n"), ("RELEASE a now x", "ERR unknown\n")] {
      reply = write_bytes(line, "{line}\nRELEASE a now x\n", 1s)
      expect reply.bytes() == answer and reply.is_closed()
    }

    sign_in_publisher()
    expect send("press", "RELEASE a now x").starts_with("OK ")
  })
}

test "a client that's silent, or sends too long a line, is told why it's disconnected" {
  with_server(() => {
    expect write_bytes("silent", "", 12s).bytes() == "ERR timeout\n"
    expect send("long", "x".repeat(3_000)) == "ERR long"
  })
}

test "a gallery can't use a publisher's commands" {
  with_server(() => {
    reply = write_bytes("oslo", "HELLO {token("oslo")}\n{each("RELEASE a now x", "CLOSE a")}\n", 1s)
    expect reply.bytes() == "OK gallery oslo\nPING 1\nERR unknown\n" and reply.is_closed()
  })
}
