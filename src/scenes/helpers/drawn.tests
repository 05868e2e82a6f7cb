// The small types from which tests draw their inputs.
import server/scenarios

pub type OneOfThree = Int where 0 <= it < 3

pub type Seconds = Int where 0 <= it <= 8

pub type Tenths = Int where 0 <= it <= 15

pub type Disk = working | full | failing | slow

pub fn fault_of(disk: Disk) -> scenarios.DiskFault {
  match disk {
    :working => :ok
    :full => :full
    :failing => :error
    :slow => :slow(400ms)
  }
}

// One connection. `arrives` counts half seconds, from just before the first round is planned.
pub data Stay { gallery: OneOfThree, is_far: Bool, arrives: Tenths, stays: Seconds }

// The disk gets into this condition, and after a pause the publisher may close the window.
pub data Phase { disk: Disk, pause: Tenths, closes: OneOfThree }
