// Runs the real main on a simulated network, disk and clock.
import sim
import time
import server/scenarios { start, wait }
import /src/main
import ./requests { reconnect_publisher, token }

pub const usual_galleries: List<Text> = ["kyoto", "oslo", "paris"]

pub fn with_server(flags: [Str] = [], more_galleries: [Text] = [], scenario: fn()) {
  sim.set_max_delay(0ms)  // The only delays are those that a test asks for.
  scenarios.run(
    main.main,
    settings: [
      "--listen",
      "127.0.0.1:8090",
      "PUBLISHERS={roster_of(["press"])}",
      "GALLERIES={roster_of(usual_galleries + more_galleries)}",
    ] + flags,
    scenario,
  )
}

// The value of `PUBLISHERS` or `GALLERIES` that has these names.
pub fn roster_of(names: [Text]) -> Text { names.map(name => "{name}:{token(name)}").join(",") }

// Starts the broker again after a kill or a power failure, and signs the publisher back in.
// `settings` are as for `start`.
pub fn restart(settings: [Text] = []) {
  start(settings)
  reconnect_publisher()
}

pub fn wait_until(moment: Moment) { wait(moment - Clock.now()) }

// Sets the clock to 15 s before noon on 2030-03-01, and returns that noon. It's for the tests that
// spell times out.
pub fn approach_noon() -> Moment {
  noon = time.parse("2030-03-01T12:00:00Z") else panic("that's a time")
  scenarios.move_clock(noon - 15s - Clock.now())
  noon
}

// A moment by which a broker that has just started is ready to send.
pub fn after_warm_up() -> Moment { Clock.now() + 15s }
