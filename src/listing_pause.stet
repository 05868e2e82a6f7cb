// Makes the galleries' listings wait while a round's copies are leaving, since the work of making
// them would make the later copies late. `dispatch.send_copies` begins and ends the pause.
//
// A panic in a method that edits it would end the process.
must only panic explicitly

import tasks

pub shared port ListingPause = Pause { begin, end, is_on }

pub const pause_ended = tasks.Notify.new()

pub type Pause { has_begun: Bool = false }

pub fn Pause.new() -> Pause { Pause {} }

pub fn Pause.begin(edit self) { @has_begun = true }

pub fn Pause.end(edit self) {
  @has_begun = false
  pause_ended.wake_all()
}

pub fn Pause.is_on(self) -> Bool { @has_begun }
