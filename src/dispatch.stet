// Takes each release from its schedule to its record. For each round it saves the plan, has the
// copies sent, and saves what happened. No copy is sent without a saved plan.
//
// Each of those steps is isolated, so that a panic in one can't leave a round `sending` for good.
import error
import tasks
import server/listener
import server/rules
import server/saved_state
import ./backlog { Backlog }
import ./copies { Copies }
import ./damage
import ./expiry
import ./holds { Holds }
import ./links { Link, Links }
import ./listing_pause { ListingPause }
import ./outcomes
import ./plan { Cap, Plan }
import ./protocol { Name }
import ./sender { Job }
import ./state { admits, Attendee, database, Later, Outcome, State }
import ./upcoming
import ./windows

// How long before its window a release is planned.
const planning_lead = 1s

// After a start, the galleries get this long to connect and be measured.
const warm_up = 10s

const poll_interval = 100ms
const retry_interval = 1s

// How long the galleries' connections have to stay open after SIGTERM, so that a release that has
// been planned can finish. The last part is for a slow disk.
pub fn time_to_finish(cap: Cap) -> Duration { planning_lead + Duration.from_ms(cap) + 1s }

// Runs until the broker stops.
pub fn run(galleries: [Text], cap: Cap) {
  proved require galleries.all_distinct(gallery => gallery)

  // The copies are all that it sends to anyone.
  claim never uses network except [sender.send_all, saved_state.Store]

  // No round is planned until the one before it has ended. So turns are used in the order that the
  // galleries see, and no copy waits behind another round's, which would stretch a head start.
  claim before prepare {
    every prepare returned planned {
      if planned is some(job) { carry_out(job) returned _ }
    }
  }

  for name in database.state().being_sent() { outcomes.save(name, none) }

  ready = Clock.monotonic() + warm_up
  while Clock.monotonic() < ready {
    expiry.expire_overdue(cap)
    if tasks.sleep(poll_interval) is not :woke { return }
  }

  var debts = Backlog.new()
  while next_job(edit debts, galleries, cap) is some(job) { carry_out(job, galleries) }
}

// Waits for a round to be due, and plans it. Returns none once the broker is stopping.
fn next_job(edit debts: Backlog, galleries: [Text], cap: Cap) -> Job? {
  proved require galleries.all_distinct(gallery => gallery)

  while not listener.is_stopping() {
    expiry.expire_overdue(cap)
    if upcoming.next_release() is some((name, release))
        and release.opens <= Clock.now() + planning_lead {
      if prepare(name, galleries, cap, none) is some(job) { return job }
    } else if debts.next(galleries, cap) is some((name, later)) {
      debts.forget(name)
      if prepare(name, galleries, cap, later) is some(job) { return job }
    }

    if tasks.sleep(min(poll_interval, debts.patience())) is not :woke { break }
  }

  none
}

fn prepare(name: Name, galleries: [Text], cap: Cap, later: Later?) -> Job? {
  proved require galleries.all_distinct(gallery => gallery)

  // The plan is made from the round's galleries that are connected, each with all of its
  // connections.
  claim before State.begin(_, _, given, _, _, _) {
    every gallery in galleries {
      (later is some(round) and not round.audience.has(gallery)) or is_counted(gallery, given)
    }
  }

  claim before State.begin(_, _, given, _, _, _) {
    every each in given { was_found(each) }
  }

  // The newest connection is noted first, so none up to that one can be left out of the plan.
  claim before Links.newest_id { Links.of never called }
  claim if result is some(job) { Links.newest_id returned job.newest_link }

  // A job has its own release's text and closing time.
  claim if result is some(job) {
    any State.release(_, asked) returned found {
      asked == name and found is some(row) and job.text == row.text and job.closes == row.closes
    }
  }

  // Its audience is the one that was checked against the record, as the plan was made.
  claim before State.begin(_, _, _, _, _, given) { given == later }
  claim if result is some(job) { job.later == later }

  // A job has the plan that was made for its release, and that plan is on disk.
  claim if result is some(job) {
    job.name == name
      and any State.begin(_, begun, _, used_cap, _, _) returned plan {
        begun == name and used_cap == cap and plan == job.plan
      }
  }

  claim if result is some(job) {
    any saved_state.Database<State>.change<Plan?>(_, _) returned saved { saved == job.plan }
  }

  // No held release is planned, and none can be held while its plan is being saved.
  claim before State.begin(_, begun, _, _, _, _) { Holds.lock(begun) returned true }
  claim before save_plan { Holds.unlock_all never called }
  claim after Holds.lock(_) returned true { Holds.unlock_all called }

  release = database.state().release(name) else panic("a release is never removed")
  if not Holds.lock(name) { return none }

  // Nothing waits between these two, so they see the same connections.
  newest_link = Links.newest_id()
  attendees = connected(galleries, later)
  saved = save_plan(name, attendees, cap, later) catch e {
    Holds.unlock_all()
    Log.line("can't save the plan for {name}: {e}")

    // If the plan was saved after all, nothing else would end the round.
    had_no_effect = e is error.Error(failure) and failure.had_no_effect()
    if not had_no_effect { outcomes.save(name, none) }
    if damage.is_readable(name) { _ = tasks.sleep(retry_interval) }
    return none
  }

  Holds.unlock_all()
  Job(name, release, try saved, later, newest_link)
}

fn save_plan(name: Name, attendees: [Attendee], cap: Cap, later: Later?) -> Plan? {
  tasks.isolated(
    () => database.change(
      rules.no_caller(),
      (state, _) => state.begin(name, attendees, cap, Clock.now(), later),
    )
  )
}

spec fn is_for(given: Attendee, gallery: Str, connections: [Link]) -> Bool {
  given.gallery == gallery and given.delays == connections.map(link => link.delay)
}

fn connected(galleries: [Text], later: Later?) -> List<Attendee> {
  proved require galleries.all_distinct(gallery => gallery)

  claim result.all_distinct(each => each.gallery)
  claim every each in result { admits(later, each.gallery) and was_found(each) }
  claim every gallery in galleries {
    if admits(later, gallery) { is_counted(gallery, result) }
  }

  var attendees = List<Attendee>()
  for gallery in galleries {
    if not admits(later, gallery) { continue }
    delays = Links.of(gallery).map(link => link.delay)
    if not delays.is_empty() { attendees.push(Attendee { gallery, delays }) }
  }

  attendees
}

spec fn was_found(given: Attendee) -> Bool {
  any Links.of(asked) returned found { is_for(given, asked, found) }
}

spec fn is_counted(gallery: Str, given: [Attendee]) -> Bool {
  any Links.of(asked) returned found {
    asked == gallery and (found.is_empty() or given.any(each => is_for(each, gallery, found)))
  }
}

fn carry_out(job: Job, galleries: [Text]) {
  // A job is sent once, and what's saved under its name is what the sender reported.
  claim sender.send_all.calls.size <= 1
  claim outcomes.save(job.name) called
  claim before State.finish(_, name, outcome) {
    name == job.name
      and if outcome is some(reported) { sender.send_all(job, galleries) returned reported }
  }

  // Listings wait for the copies, and not for the disk as well.
  claim before outcomes.save { ListingPause.end called }

  outcome = send_copies(job, galleries) else {
    Log.line("the sending of {job.name} was interrupted")
    return outcomes.save(job.name, none)
  }

  outcomes.save(job.name, outcome)
  windows.forget_closed()
}

// Pauses the listings for as long as the copies are leaving. Returns none if that was interrupted.
fn send_copies(job: Job, galleries: [Text]) -> Outcome? {
  // The pause covers every copy, and doesn't begin while the round is still waiting for its start.
  claim before sender.send_copy { ListingPause.begin called and ListingPause.end never called }
  claim before ListingPause.begin {
    any Clock.now() returned now { now >= job.plan.start }
  }

  // A release is only listed to a gallery once the sending is over, and if that gallery had a copy.
  claim before Copies.end_round(name, reached) {
    name == job.name and any sender.send_all(_, _, _) returned reported {
      reached == reported.sends.map(send => send.gallery)
    }
  }

  outcome: Outcome? = tasks.isolated(
    () => sender.send_all(job, galleries, () => ListingPause.begin())
  ) catch _ {
    none
  }

  if outcome is some(reported) {
    Copies.end_round(job.name, reported.sends.map(send => send.gallery))
  }

  ListingPause.end()
  outcome
}
