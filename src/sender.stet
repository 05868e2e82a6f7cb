// Sends the copies of one round, each at its planned time.
//
// One task writes to all of the sockets. If each connection's own task did, the order within a tie
// would be up to the scheduler.
import clock
import ./delay { Milliseconds }
import ./links { Link, LinkId, Links }
import ./plan { Plan, Slot }
import ./protocol { Announcement, Name }
import ./state { admits, Later, Outcome, Release, Send }

// `newest_link` is the last connection that had signed in when the plan was made. A first
// round has no `later`.
pub type Job {
  pub readonly name: Name,
  pub readonly text: Announcement,
  pub readonly closes: Moment?,
  pub readonly plan: Plan,
  pub readonly later: Later?,
  pub readonly newest_link: LinkId,
}
  claim @plan.is_in_order() and @plan.has_one_slot_each()
  claim every slot in @plan.slots { admits(@later, slot.gallery) }

pub fn Job.new(
  name: Name,
  release: Release,
  plan: Plan,
  later: Later?,
  newest_link: LinkId,
) -> Job {
  proved require plan.is_in_order() and plan.has_one_slot_each()
  proved require every slot in plan.slots { admits(later, slot.gallery) }

  Job { name, text: release.text, closes: release.closes, plan, later, newest_link }
}

// The task was canceled, so some copies weren't sent.
pub data Stopped {}

// One instant on both clocks. Copies are timed on the steady one, so that setting the wall clock
// can't stretch a head start.
data Origin { wall: Moment, steady: MonotonicTime }

// Calls `on_start` once the plan's start has come, just before the first copy.
pub fn send_all(job: Job, galleries: [Text], on_start: fn()) -> Outcome fails Stopped {
  // Nothing is written until the clock has reached the plan's start.
  claim before Net.write_some(_, _) {
    any Clock.now() returned now { now >= job.plan.start }
  }

  // Nor once it has reached the closing time.
  claim before Net.write_some(_, _) {
    if job.closes is some(closes) { last Clock.now() returned now and now < closes }
  }

  claim before send_copy(_, _, _, closes) { closes == job.closes }

  claim never uses network except [send_copy]
  claim never uses Timer except [wait_for_start, wait_until]
  claim never uses tasks

  // Every copy is timed from one instant, which isn't before the plan's start.
  claim wait_for_start.calls.size <= 1
  claim before send_copy(_, _, origin, _) { wait_for_start(job.plan.start) returned origin }

  // No copy leaves before it's due, so none gets more than its head start.
  claim before send_copy(link, _, origin, _) {
    any Clock.monotonic() returned now { now >= job.due(link, origin) }
  }

  // Nor is one held back for any later time, which would add to the others' head starts.
  claim before send_copy(link, _, origin, _) {
    every wait_until(due) returned _ { due <= job.due(link, origin) }
  }

  // So only a busy machine can put two copies more than the cap apart.
  claim before send_copy(_, _, origin, _) {
    every wait_until(due) returned _ { due <= origin.steady + Duration.from_ms(job.plan.cap) }
  }

  // They leave in the plan's order, and none follows a copy that has a smaller head start.
  claim before send_copy(link, _, _, _) {
    every send_copy(earlier, _, _, _) returned _ {
      job.place(earlier) <= job.place(link) and job.head_start(earlier) >= job.head_start(link)
    }
  }

  claim before send_copy(_, line, _, _) { line == "ANNOUNCE {job.name} {job.text}" }

  // A later round's copies only go to its audience, whichever connections are open.
  claim before send_copy(link, _, _, _) {
    if job.later is some(round) { round.audience.has(link.gallery) }
  }

  // No other connection is left out.
  claim if succeeds {
    every slot in job.plan.slots { job.has_served(slot) }
  }

  claim if succeeds {
    any Links.newer_than(asked) returned found {
      asked == job.newest_link and every link in found {
        (job.later is some(round) and not round.audience.has(link.gallery))
          or send_copy(link) called
      }
    }
  }

  // The outcome has each copy that was accepted, in order, and each gallery that had none.
  claim if succeeds { result.sends == accepted_copies() }

  claim if succeeds {
    every gallery: Text {
      result.missed.has(gallery)
        == (galleries.has(gallery) and not result.sends.any(send => send.gallery == gallery))
    }
  }

  // If the start is late, every copy moves by as much, and their arrivals still line up.
  origin = wait_for_start(job.plan.start)
  on_start()
  line = "ANNOUNCE {job.name} {job.text}"
  var sends = List<Send>()
  for done, slot in job.plan.slots {
    invariant every send_copy(earlier, _, _, _) returned _ { job.place(earlier) < done }
    invariant every wait_until(due) returned _ {
      any i in 0..done { due == origin.steady + job.plan.offset(job.plan.slots[i]) }
    }

    invariant every i in 0..done { job.has_served(job.plan.slots[i]) }
    invariant sends == accepted_copies()

    wait_until(origin.steady + job.plan.offset(slot))
    connections = Links.of(slot.gallery)
    for at, link in connections {
      invariant every i in 0..at {
        connections[i].id > job.newest_link or send_copy(connections[i]) called
      }

      invariant sends == accepted_copies()
      invariant every send_copy(earlier, _, _, _) returned _ { job.place(earlier) <= done }

      prove if link.id <= job.newest_link { job.place(link) == done }
      if link.id <= job.newest_link and send_copy(link, line, origin, job.closes) is some(send) {
        sends.push(send)
      }
    }

    prove job.has_served(slot)
  }

  // A newer connection comes last. If it shared its gallery's slot, a gallery could be measured on
  // a slow connection, and then collect its copy on a quick one.
  wait_until(origin.steady + Duration.from_ms(job.plan.cap))
  newcomers = Links.newer_than(job.newest_link).filter(link => admits(job.later, link.gallery))
  for at, link in newcomers {
    invariant every i in 0..at { send_copy(newcomers[i]) called }
    invariant sends == accepted_copies()

    if send_copy(link, line, origin, job.closes) is some(send) { sends.push(send) }
  }

  reached = Set.of(sends.map(send => send.gallery))
  Outcome { sends, missed: galleries.filter(gallery => not reached.has(gallery)) }
}

// Where a connection comes in the order. One that's newer than the plan comes after every slot.
spec fn Job.place(self, link: Link) -> Int {
  if link.id > @newest_link { return @plan.slots.size }
  @plan.slots.find_where(slot => slot.gallery == link.gallery) else @plan.slots.size
}

spec fn Job.head_start(self, link: Link) -> Milliseconds {
  @plan.slots.get(@place(link))?.head_start else 0
}

spec fn Job.due(self, link: Link, origin: Origin) -> MonotonicTime {
  origin.steady + Duration.from_ms(@plan.cap - @head_start(link))
}

spec fn Job.has_served(self, slot: Slot) -> Bool {
  any Links.of(asked) returned found {
    asked == slot.gallery
      and every link in found { link.id > @newest_link or send_copy(link) called }
  }
}

spec fn accepted_copies() -> [Send] { send_copy.calls.filter_map(call => call.result else none) }

// Returns none if the window or the connection has closed, or the connection has no room.
fn send_copy(link: Link, line: Str, origin: Origin, closes: Moment?) -> Send? {
  // It's written once, unless a listing is in the way or one of the clocks has reached the closing
  // time.
  claim Net.write_some.calls.size <= 1
  claim if link.is_backed_up { Net.write_some never called }
  claim Net.write_some called
    or link.is_backed_up
    or (closes is some(end)
      and ((any Clock.now() returned now { now >= end })
        or any Clock.monotonic() returned now { origin.wall + (now - origin.steady) >= end }))
  claim before Net.write_some(_, _) {
    if closes is some(end) { last Clock.now() returned now and now < end }
  }

  claim if result is some(send) and closes is some(end) { send.at < end }
  claim before Net.write_some(socket, bytes) {
    socket == link.socket and bytes == line.bytes + ['\n']
  }

  // A copy is recorded if the system took all of it, with the time just before it did.
  claim (result is not none) == (Net.write_some returned :sent(line.size + 1))
  claim if result is some(send) {
    send.gallery == link.gallery
      and any Clock.monotonic() returned now { send.at == origin.wall + (now - origin.steady) }
  }

  claim before Clock.monotonic { Net.write_some never called }

  at = origin.wall + (Clock.monotonic() - origin.steady)

  // The wall clock may have been set either way since the origin, so both times have to be early.
  if closes is some(end) and max(at, Clock.now()) >= end { return none }
  if link.is_backed_up {
    Net.close(link.socket)
    return none
  }

  if links.write_line(link.socket, line) { Send { gallery: link.gallery, at } } else { none }
}

fn wait_for_start(start: Moment) -> Origin fails Stopped {
  // The steady clock is read only once the wall clock has reached the start.
  claim before Clock.monotonic { last Clock.now() returned now and now >= start }
  claim if succeeds {
    last Clock.now returned result.wall and Clock.monotonic returned result.steady
  }

  claim if succeeds { result.wall >= start }

  loop {
    wall = Clock.now()
    if wall >= start { return Origin { wall, steady: Clock.monotonic() } }
    if clock.sleep_until(start, check_every: 1s) is not :woke { fail Stopped {} }
  }
}

fn wait_until(due: MonotonicTime) fails Stopped {
  claim before Timer.sleep(time) { last Clock.monotonic() returned now and time == due - now }

  loop {
    remaining = due - Clock.monotonic()
    if remaining <= 0s { return }
    if Timer.sleep(remaining) is not :woke { fail Stopped {} }
  }
}
