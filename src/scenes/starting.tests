// The settings and data folders with which the broker refuses to start.
import server/scenarios { checkpoint, kill, start }
import ./helpers/broker { with_server }
import ./helpers/requests { token }

with scenarios

test "the broker doesn't start with a shared token or a malformed name" {
  with_server(() => {
    kill()
    since = checkpoint()
    start(["GALLERIES=oslo:{token("press")}"])
    start(["GALLERIES=os/lo:{token("oslo")}"])
    expect since.exit_codes() == [2, 2]
  })
}
