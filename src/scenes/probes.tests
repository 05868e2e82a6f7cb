// Measuring a gallery's connections.
import tasks
import server/scenarios { close, wait, write_bytes }
import ./helpers/broker { with_server }
import ./helpers/galleries { Visit, visit, with_galleries }
import ./helpers/requests { send, sign_in_publisher, token }

with scenarios

test "each connection's delay is half of its usual round trip" {
  with_server(() => {
    jittery = Visit { gallery: "kyoto", round_trips: [200ms, 3s, 200ms] }
    _ = with_galleries([jittery, visit("oslo", 40ms), visit("oslo", 90ms)], () => {
      wait(30s)
      sign_in_publisher()
      expect send("press", "GALLERIES") == "OK 3\nkyoto 100ms\noslo 20ms 45ms\nparis offline"
    })
  })
}

test "a gallery that stops answering, or answers out of turn, is disconnected" {
  with_server(() => {
    expect send("oslo", "HELLO {token("oslo")}") == "OK gallery oslo\nPING 1"
    expect send("oslo", "PONG 1\nPONG 2") == "ERR unknown"

    _ = send("paris", "HELLO {token("paris")}")
    expect write_bytes("paris", "", 9s).bytes() == ""
    expect write_bytes("paris", "", 2s).bytes() == "ERR timeout\n"

    sign_in_publisher()
    expect send("press", "GALLERIES") == "OK 3\nkyoto offline\noslo offline\nparis offline"
  })
}

test "a gallery may have four connections, even if it opens them all at once" {
  with_server(() => {
    hello = "HELLO {token("oslo")}"
    replies = simulate(only: [], () => tasks.map_index(5, i => send("oslo-{i}", hello)))
    expect replies.count(reply => reply == "ERR many") == 1

    for i in 0..5 { close("oslo-{i}") }
    expect send("again", hello).starts_with("OK gallery oslo")
  })
}
