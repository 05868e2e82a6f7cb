// The small types from which tests draw their inputs, and how those are played out in a scene.
import server/scenarios { set_disk_fault, wait }
import ./broker { usual_galleries, wait_until }
import ./galleries { Visit, visit }
import ./requests { schedule_window, sign_in_publisher }

pub type OneOfThree = Int where 0 <= it < 3
pub type Seconds = Int where 0 <= it <= 8
pub type Tenths = Int where 0 <= it <= 15

pub type Disk = working | full | failing | slow

pub fn fault_of(disk: Disk) -> scenarios.DiskFault {
  match disk {
    :working => :ok
    :full => :full
    :failing => :error
    :slow => :slow(400ms)
  }
}

// One connection. `lag` counts half seconds, from just before the first round is planned.
pub data Stay { gallery: OneOfThree, is_far: Bool, lag: Tenths, stays: Seconds }

pub fn Stay.arrives(self, opens: Moment) -> Moment { opens - 1500ms + 500ms * @lag }

pub fn Stay.as_visit(self, opens: Moment) -> Visit {
  Visit {
    ..near_or_far(usual_galleries[@gallery], @is_far),
    arrives: @arrives(opens),
    stays: 300ms + 1s * @stays,
  }
}

pub fn near_or_far(gallery: Str, is_far: Bool) -> Visit {
  visit(gallery, if is_far { 240ms } else { 0ms })
}

// The disk gets into this condition, and after a pause the publisher may close the window.
pub data Phase { disk: Disk, pause: Tenths, closes: OneOfThree }

// Schedules "heron", and goes through the phases from just after it's planned. Calls `close_window`
// in each one that closes it.
pub fn play_phases(opens: Moment, length: Duration, phases: [Phase], close_window: fn()) {
  sign_in_publisher()
  schedule_window("heron", opens, length)
  wait_until(opens - 500ms)
  for phase in phases {
    set_disk_fault(fault_of(phase.disk), optional: true)
    wait(200ms * phase.pause)
    if phase.closes == 0 { close_window() }
  }
}
