// The settings and data folders with which the broker refuses to start.
import server/scenarios { checkpoint, kill, run_command, start }
import ./helpers/broker { with_server }
import ./helpers/requests { send, sign_in_publisher, token }

with scenarios

test "the broker doesn't start with a shared token or a malformed name" {
  with_server(() => {
    kill()
    since = checkpoint()
    start(["GALLERIES=oslo:{token("press")}"])
    start(["GALLERIES=os/lo:{token("oslo")}"])
    expect since.exit_codes() == [2, 2]
  })
}

test "the broker doesn't start with a cap of over 2000 ms" {
  with_server(() => {
    kill()
    since = checkpoint()
    start(["--listen", "127.0.0.1:8090", "--cap-ms", "2001"])
    expect since.exit_codes() == [2]
  })
}

test "a second broker doesn't start on the data of one that's running, which carries on" {
  with_server(() => {
    sign_in_publisher()
    expect run_command("--listen 127.0.0.1:8091").exit_code == 3
    expect send("press", "GALLERIES") == "OK 3\nkyoto offline\noslo offline\nparis offline"
  })
}
