// Sends the copies of one release, each at its planned time.
//
// One task writes to all of the sockets. If each connection's own task did, the order within a tie
// would be up to the scheduler.
import clock
import ./links { Link, LinkId, Links }
import ./plan { Plan }
import ./protocol { Announcement, Name }
import ./state { Outcome, Send }

// `newest_link` is the last connection that had signed in when the plan was made.
pub type Job {
  pub readonly name: Name,
  pub readonly text: Announcement,
  pub readonly plan: Plan,
  pub readonly newest_link: LinkId,
}
  claim @plan.is_in_order() and @plan.has_one_slot_each()

pub fn Job.new(name: Name, text: Announcement, plan: Plan, newest_link: LinkId) -> Job {
  proved require plan.is_in_order() and plan.has_one_slot_each()

  Job { name, text, plan, newest_link }
}

// The task was canceled, so some copies weren't sent.
pub data Stopped {}

// One instant on both clocks. Copies are timed on the steady one, so that setting the wall clock
// can't stretch a head start.
data Origin { wall: Moment, steady: MonotonicTime }

pub fn send_all(job: Job, galleries: [Text]) -> Outcome fails Stopped {
  // Nothing is written until the clock has reached the plan's start.
  claim before Net.write_some(_, _) {
    any Clock.now() returned now { now >= job.plan.start }
  }

  // If the start is late, every copy moves by as much, and their arrivals still line up.
  origin = wait_for_start(job.plan.start)
  line = "ANNOUNCE {job.name} {job.text}"
  var sends = List<Send>()
  for slot in job.plan.slots {
    wait_until(origin.steady + job.plan.offset(slot))
    for link in Links.of(slot.gallery) {
      if link.id <= job.newest_link { send_copy(link, line, origin, edit sends) }
    }
  }

  // A newer connection comes last. If it shared its gallery's slot, a gallery could be measured on
  // a slow connection, and then collect its copy on a quick one.
  wait_until(origin.steady + Duration.from_ms(job.plan.cap))
  for link in Links.newer_than(job.newest_link) { send_copy(link, line, origin, edit sends) }

  reached = Set.of(sends.map(send => send.gallery))
  Outcome { sends, missed: galleries.filter(gallery => not reached.has(gallery)) }
}

fn send_copy(link: Link, line: Str, origin: Origin, edit sends: List<Send>) {
  at = origin.wall + (Clock.monotonic() - origin.steady)
  if links.write_line(link.socket, line) { sends.push(Send { gallery: link.gallery, at }) }
}

fn wait_for_start(start: Moment) -> Origin fails Stopped {
  loop {
    wall = Clock.now()
    if wall >= start { return Origin { wall, steady: Clock.monotonic() } }
    if clock.sleep_until(start, check_every: 1s) is not :woke { fail Stopped {} }
  }
}

fn wait_until(due: MonotonicTime) fails Stopped {
  remaining = due - Clock.monotonic()
  if remaining > 0s and Timer.sleep(remaining) is not :woke { fail Stopped {} }
}
