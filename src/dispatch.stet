// Takes each release from its schedule to its record: it saves the plan, has the copies sent, and
// saves what happened. No copy is sent without a saved plan.
//
// Each of those steps is isolated, so that a panic in one can't leave a release `sending` for good.
import error
import tasks
import server/listener
import server/rules
import ./links { Links }
import ./plan { Cap }
import ./protocol { Announcement, Name }
import ./sender { Job }
import ./state { Attendee, database, Outcome }

// How long before its window a release is planned.
const planning_lead = 1s

// After a start, the galleries get this long to connect and be measured.
const warm_up = 10s

// This keeps a burst of announcements small enough for any socket's buffer.
const max_releases_at_once = 8

const poll_interval = 100ms
const retry_interval = 1s

// How long the galleries' connections have to stay open after SIGTERM, so that a release that has
// been planned can finish. The last part is for a slow disk.
pub fn time_to_finish(cap: Cap) -> Duration { planning_lead + Duration.from_ms(cap) + 1s }

// Runs until the broker stops.
pub fn run(galleries: [Text], cap: Cap) {
  for name in database.state().being_sent() { save_outcome(name, none) }

  if tasks.sleep(warm_up) is not :woke { return }
  tasks.workers(
    max_tasks: max_releases_at_once,
    () => next_job(galleries, cap),
    job => carry_out(job, galleries),
  )
}

fn next_job(galleries: [Text], cap: Cap) -> tasks.Next<Job> {
  while not listener.is_stopping() {
    if database.state().next_release() is some((name, release))
        and release.opens <= Clock.now() + planning_lead {
      if prepare(name, release.text, galleries, cap) is some(job) { return :ok(job) }
    }

    if tasks.sleep(poll_interval) is not :woke { break }
  }

  :done
}

fn prepare(name: Name, text: Announcement, galleries: [Text], cap: Cap) -> Job? {
  // Nothing waits between these two, so they see the same connections.
  newest_link = Links.newest_id()
  attendees = galleries.filter_map(gallery => attendee(gallery))
  saved = tasks.isolated(
    () => database.change(
      rules.no_caller(),
      (state, tx) => state.begin(name, attendees, cap, tx.now),
    )
  ) catch e {
    Log.line("can't save the plan for {name}: {e}")

    // If the plan was saved after all, nothing else would end the release.
    had_no_effect = e is error.Error(failure) and failure.had_no_effect()
    if not had_no_effect { save_outcome(name, none) }
    _ = tasks.sleep(retry_interval)
    return none
  }

  Job { name, text, plan: try saved, newest_link }
}

fn attendee(gallery: Str) -> Attendee? {
  delays = Links.of(gallery).map(link => link.delay)
  if delays.is_empty() { none } else { Attendee { gallery, delays } }
}

fn carry_out(job: Job, galleries: [Text]) {
  outcome = tasks.isolated(() => sender.send_all(job, galleries)) catch _ {
    Log.line("the sending of {job.name} was interrupted")
    return save_outcome(job.name, none)
  }

  save_outcome(job.name, outcome)
}

// Records something that has already happened, and so tries until it's saved or the broker stops.
fn save_outcome(name: Name, outcome: Outcome?) {
  loop {
    tasks.uncanceled(2s, () => tasks.isolated(() => try_to_save(name, outcome))) catch e {
      Log.line("can't save the outcome of {name}: {e}")
      if tasks.sleep(retry_interval) is :woke { continue }
    }

    return
  }
}

fn try_to_save(name: Name, outcome: Outcome?) {
  database.change(rules.no_caller(), (state, tx) => {
    tx.allow_when_full()
    state.finish(name, outcome)
  })
}
