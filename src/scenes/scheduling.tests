// The replies to `RELEASE`.
import tasks
import server/scenarios { power_loss, set_disk_fault }
import ./helpers/broker { restart, with_server }
import ./helpers/requests { send, sign_in_publisher }

with scenarios

test "a confirmed release survives a power failure, and its name can't be used again" {
  with_server(() => {
    sign_in_publisher()
    expect send("press", "RELEASE heron 9000-01-01T13:00:00+01:00 x")
      == "OK 9000-01-01T12:00:00.000Z"
    power_loss()
    restart()
    expect send("press", "RELEASE heron now y") == "ERR exists"
  })
}

test "a time in the past is refused" {
  with_server(() => {
    sign_in_publisher()
    expect send("press", "RELEASE heron 1999-01-01T12:00:00Z x") == "ERR past"
  })
}

test "a release that can't be saved isn't confirmed" {
  with_server(() => {
    sign_in_publisher()
    set_disk_fault(:full)
    expect send("press", "RELEASE heron now x") == "ERR down"
    set_disk_fault(:ok)
    expect send("press", "RELEASE heron now x").starts_with("OK ")
  })
}

test "when two publishers use one name at once, only one succeeds" {
  with_server(() => {
    for connection in ["a", "b"] { sign_in_publisher(connection) }
    request = "RELEASE heron 9000-01-01T12:00:00Z x"
    replies = simulate(only: [], () => tasks.map(["a", "b"], each => send(each, request)))
    expect replies.sorted() == ["ERR exists", "OK 9000-01-01T12:00:00.000Z"]
  })
}
