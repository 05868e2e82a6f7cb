// One release as it's saved, and what follows from that alone.
part of state

// A plan starts at least this far ahead, so that it's on disk in time.
const time_to_save = 250ms

pub type Status =
  | scheduled    // It has no plan yet.
  | canceled     // The publisher withdrew it before it was planned.
  | sending      // Its plan is saved, and copies may have left.
  | sent         // Its outcome is saved.
  | interrupted  // The broker failed while it was sending, so nobody knows which copies left.
  | expired      // Its first round no longer fitted before its closing time.

// What a `CLOSE` came to. One that came too late to stop any round isn't in the record, but is
// saved so that setting the clock back can't reopen the window.
pub type Closure = early(Moment) | too_late

pub data Release {
  opens: Moment,
  text: Announcement,
  status: Status = :scheduled,
  closes: Moment? = none,
  closure: Closure? = none,
  round_being_sent: Int? = none,  // The number of a later round. `status` is about the first.
  // The `plan_count` of its latest round, or 0 if an older broker planned that.
  last_plan: Size = 0,
}

// Which rounds a release may still have, leaving aside whether they fit.
pub type Stage =
  | scheduled    // Its first round is still to be planned.
  | first_round  // That's being sent, and later rounds may follow.
  | standing     // It has ended, and later rounds may follow.
  | over         // No more will be planned, though one may still be being sent.

pub fn Release.stage(self) -> Stage {
  claim (result is :over) == @is_over()

  stays_open = @closes is not none and @closure is none
  match @status {
    :scheduled => :scheduled
    :sending if stays_open => :first_round
    :sent | :interrupted if stays_open => :standing
    else => :over
  }
}

// No round is ever planned for it, whatever the time.
pub spec fn Release.is_over(self) -> Bool {
  @status is :canceled | :expired
    or (@status is not :scheduled and (@closes is none or @closure is not none))
}

// The closing time, unless that has come or the window was closed early. This is about the window,
// which `OPEN` lists, and not about rounds, so it holds even when no more of those would fit.
pub fn Release.open_until(self, now: Moment) -> Moment? {
  closes = try @closes
  if @closure is none and now < closes { closes } else { none }
}

// When a round that's planned now would start.
pub fn Release.start(self, now: Moment) -> Moment { max(@opens, now + time_to_save) }

// Whether all of a round's copies would be due before the closing time.
pub fn Release.fits(self, start: Moment, cap: Cap) -> Bool {
  closes = @closes else return true
  start + Duration.from_ms(cap) < closes
}

pub fn Release.closure_at(self, cap: Cap, now: Moment) -> Closure {
  if @fits(@start(now), cap) { :early(now) } else { :too_late }
}
