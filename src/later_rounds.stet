// The rounds after a release's first, for the galleries that it hasn't reached.
part of state

// This counts the first round's plan.
const max_plans_per_gallery = 5

// How long a later round leaves free before another release's window, besides the cap. That's a
// second each for saving its plan, its sends and the other's plan, so a disk that's quick enough
// for the other to be on time is quick enough for all three.
const clearance = 3s

// Asks for a later round, whose copies may only go to `audience`. It needn't give way to the
// releases that are `passed_over`.
pub data Later { audience: Set<Text>, passed_over: Set<Name> }

// Whether a round is for this gallery. A first round, which has no `later`, is for all of them.
pub fn admits(later: Later?, gallery: Str) -> Bool { later?.audience.has(gallery) else true }

// Tells which of two plans was made first. That goes by their numbers, since the clock can be set
// back, and by their starts only if an older broker made both, and so gave them no numbers.
pub data PlanOrder { number: Size, start: Moment }

pub PlanOrder is Ordered

// What a release's later rounds still have to do.
pub data Debt {
  owed_to: List<Text>,     // the galleries that one may be planned for
  not_before: Moment,      // when the first round's last copy was due
  latest_plan: PlanOrder,  // of any of its rounds
}

// Those of these galleries that a later round may be planned for.
fn Record.owed(self, galleries: [Text]) -> List<Text> {
  claim every gallery: Text {
    result.has(gallery)
      == (galleries.has(gallery)
        and not @has_sent_line(gallery)
        and @slots().count(slot => slot.gallery == gallery) < 5)
  }

  var plan_counts = Map<Text, Int>()
  slots = @slots()
  for done, slot in slots {
    invariant every gallery: Text {
      (plan_counts.get(gallery) else 0) == slots[..done].count(each => each.gallery == gallery)
    }

    plan_counts.increment(slot.gallery)
  }

  reached = @reached()
  galleries.filter(gallery => {
    not reached.has(gallery) and (plan_counts.get(gallery) else 0) < max_plans_per_gallery
  })
}

// The slots of all its rounds.
fn Record.slots(self) -> List<Slot> {
  (@plan?.slots else []) + @later_rounds.flat_map(round => round.plan.slots)
}

// The releases that could still fit a later round in.
pub fn State.standing(self, cap: Cap, now: Moment) -> List<Name> {
  @standing_after(earliest_end(cap, now))
}

pub fn State.debt(self, name: Name, galleries: [Text]) -> Debt {
  record = @record_of(name, @releases.get(name) else panic("a release is never removed"))
  first = record.plan else panic("a standing release has had its first round")
  latest_start = record.later_rounds.last()?.plan.start else first.start
  Debt {
    owed_to: record.owed(galleries),
    not_before: first.end(),
    latest_plan: PlanOrder { number: record.release.last_plan, start: latest_start },
  }
}

// Whether a later round that's planned now would be over before any scheduled release needs the
// broker.
pub fn State.has_room(self, passed_over: Set<Name>, cap: Cap, now: Moment) -> Bool {
  claim if result { @leaves_room(passed_over, now + Duration.from_ms(cap)) }

  (_, next) = @next_release(passed_over) else return true
  now + Duration.from_ms(cap) + clearance <= next.opens
}

// No scheduled release opens until three seconds after this, unless it's passed over.
spec fn State.leaves_room(self, passed_over: Set<Name>, moment: Moment) -> Bool {
  every name: Name {
    if @releases.row(name) is some(other)
        and other.status is :scheduled
        and not passed_over.has(name) {
      moment + 3s <= other.opens
    }
  }
}

fn State.allows_later_round(
  self,
  name: Name,
  attendees: [Attendee],
  later: Later,
  cap: Cap,
  now: Moment,
) -> Bool {
  claim if result {
    @releases.row(name) is some(release)
      and release.stage() is :standing
      and @plans.row(name) is some(first)
      and now >= max(release.opens, first.end())
  }

  claim if result { @leaves_room(later.passed_over, now + Duration.from_ms(cap)) }
  claim if result and @has_no_gaps() {
    every gallery in later.audience { not @has_sent_line(name, gallery) }
  }

  release = @releases.get(name) else return false
  if release.stage() is not :standing or release.round_being_sent is not none { return false }
  record = @record_of(name, release)

  // A first round that was cut off may have ended before its copies were due.
  first = record.plan else return false
  if now < max(release.opens, first.end()) or not @has_room(later.passed_over, cap, now) {
    return false
  }

  owed = Set.of(record.owed(later.audience.keys()))
  owed.has_all(later.audience)
    and attendees.all(attendee => owed.has(attendee.gallery))
    and not attendees.is_empty()
}

fn State.add_later_round(edit self, name: Name, plan: Plan) {
  number = @later_rounds_of(name).size + 2
  @later_rounds.insert((name, number), LaterRound { plan })
  @update_release(name, release => { release.round_being_sent = number })
}

fn State.finish_later_round(edit self, name: Name, number: Int, outcome: Outcome?) {
  if not @later_rounds.update((name, number), round => { round.sends = outcome?.sends }) {
    panic("a round is never removed")
  }

  @update_release(name, release => { release.round_being_sent = none })
}
