// The rounds after a release's first, for the galleries that it hasn't reached.
part of state

// This counts the first round's plan.
const max_plans_per_gallery = 5

// How long a later round leaves free before another release's window, besides the cap. That's a
// second each for saving its plan, its sends and the other's plan, so a disk that's quick enough
// for the other to be on time is quick enough for all three.
const clearance = 3s

// It has no `sends` while it's being sent, or if it was interrupted.
pub data LaterRound { plan: Plan, sends: List<Send>? = none }

// Asks for a later round, whose copies may only go to `audience`. It needn't give way to the
// releases that are `passed_over`.
pub data Later { audience: List<Text>, passed_over: Set<Name> }

// The lower a release's rank, the longer ago its latest round was planned. That goes by the plan's
// number, since the clock can be set back, and by its start only among plans that have none.
pub type Rank = (Size, Moment)

// The galleries that a release's later rounds are for, and how soon one may be planned.
pub data Debt { galleries: List<Text>, due: Moment, rank: Rank }

pub fn Release.has_ended_first_round(self) -> Bool { @status is :sent | :interrupted }

// Whether later rounds may follow, for as long as they fit.
fn Release.is_standing(self) -> Bool {
  @has_ended_first_round() and @closes is not none and @closure is none
}

// Whether its first round has been planned, and only the time would keep others from following.
pub fn Release.needs_closing(self) -> Bool {
  @status is :sending | :sent | :interrupted and @closes is not none and @closure is none
}

pub fn Release.has_no_more_rounds(self) -> Bool {
  @status is not :scheduled and not @needs_closing()
}

// The closing time, unless that has come or the window was closed early.
pub fn Release.open_until(self, now: Moment) -> Moment? {
  closes = try @closes
  if @closure is none and now < closes { closes } else { none }
}

pub fn Release.closure_at(self, cap: Cap, now: Moment) -> Closure {
  if @fits(@start(now), cap) { :early(now) } else { :too_late }
}

pub fn State.close(edit self, name: Name, closure: Closure) {
  claim if succeeds { @releases.row(name) is some(release) and release.is_over() }

  release = @releases.get(name) else fail Rejection.missing
  if release.status is :scheduled { fail Rejection.early }
  if release.needs_closing() {
    @update_release(name, row => { row.closure = closure })
  }
}

// No round is ever planned for it, whatever the time.
pub spec fn Release.is_over(self) -> Bool {
  @status is :canceled | :expired
    or (@status is not :scheduled and (@closes is none or @closure is not none))
}

// The galleries that have a `sent` line.
pub fn Record.reached(self) -> Set<Text> {
  claim every gallery: Text { result.has(gallery) == @has_sent_line(gallery) }

  first = @outcome?.sends else []
  later = @later_rounds.flat_map(round => round.sends else [])
  Set.of((first + later).map(send => send.gallery))
}

pub spec fn Record.has_sent_line(self, gallery: Str) -> Bool {
  (@outcome is some(outcome) and any send in outcome.sends { send.gallery == gallery })
    or any round in @later_rounds {
      round.sends is some(sends) and any send in sends { send.gallery == gallery }
    }
}

// Each release's later rounds are numbered from 2, and no number is left out.
spec fn State.has_no_gaps(self) -> Bool {
  every name: Name, number: Int, lower: Int {
    if @later_rounds.row((name, number)) is not none {
      number >= 2 and if 2 <= lower <= number { @later_rounds.row((name, lower)) is not none }
    }
  }
}

// This asks for each round by its number. A walk would also read other releases' rows, and fail if
// those were damaged.
fn State.later_rounds_of(self, name: Name) -> List<LaterRound> {
  claim every i, round in result { @later_rounds.row((name, i + 2)) == round }
  claim @later_rounds.row((name, result.size + 2)) is none
  claim if @has_no_gaps() { @has_later_rounds(name, result) }

  var rounds = List<LaterRound>()
  while @later_rounds.get((name, rounds.size + 2)) is some(round) {
    invariant every i, each in rounds { @later_rounds.row((name, i + 2)) == each }

    rounds.push(round)
  }

  prove if @has_no_gaps() {
    every key: (Name, Int) {
      if key.0 == name and @later_rounds.row(key) is some(round) {
        2 <= key.1 < rounds.size + 2 and rounds[key.1 - 2] == round
      }
    }
  }

  rounds
}

// These are all of the release's later rounds, and no other's.
spec fn State.has_later_rounds(self, name: Name, rounds: [LaterRound]) -> Bool {
  (every key: (Name, Int) {
    if key.0 == name and @later_rounds.row(key) is some(round) { rounds.has(round) }
  })
    and every round in rounds {
      any key: (Name, Int) { key.0 == name and @later_rounds.row(key) == round }
    }
}

spec fn State.has_sent_line(self, name: Name, gallery: Str) -> Bool {
  (@outcomes.row(name) is some(outcome) and any send in outcome.sends { send.gallery == gallery })
    or any key: (Name, Int) {
      key.0 == name
        and @later_rounds.row(key)?.sends is some(sends)
        and any send in sends { send.gallery == gallery }
    }
}

// Those of these galleries that a later round may be planned for.
fn Record.owed(self, galleries: [Text]) -> List<Text> {
  claim every gallery: Text {
    result.has(gallery)
      == (galleries.has(gallery)
        and not @has_sent_line(gallery)
        and @slots().count(slot => slot.gallery == gallery) < 5)
  }

  var plan_counts = Map<Text, Int>()
  slots = @slots()
  for done, slot in slots {
    invariant every gallery: Text {
      (plan_counts.get(gallery) else 0) == slots[..done].count(each => each.gallery == gallery)
    }

    plan_counts.increment(slot.gallery)
  }

  reached = @reached()
  galleries.filter(gallery => {
    not reached.has(gallery) and (plan_counts.get(gallery) else 0) < max_plans_per_gallery
  })
}

// The slots of all its rounds.
fn Record.slots(self) -> List<Slot> {
  (@plan?.slots else []) + @later_rounds.flat_map(round => round.plan.slots)
}

// The releases that could still fit a later round in.
pub fn State.standing(self, cap: Cap, now: Moment) -> List<Name> {
  @standing_after(earliest_end(cap, now))
}

// The releases that have had their first round, and whose windows are open after this moment.
pub fn State.standing_after(self, moment: Moment) -> List<Name> {
  @releases.all_by(it => it.standing).after(moment).keys()
}

// The galleries that have a `sent` line.
pub fn State.reached(self, name: Name) -> Set<Text> {
  claim if @has_no_gaps() {
    every gallery: Text { result.has(gallery) == @has_sent_line(name, gallery) }
  }

  @record_of(name, @releases.get(name) else panic("a release is never removed")).reached()
}

pub fn State.debt(self, name: Name, galleries: [Text]) -> Debt {
  record = @record_of(name, @releases.get(name) else panic("a release is never removed"))
  first = record.plan else panic("a standing release has had its first round")
  latest_start = record.later_rounds.last()?.plan.start else first.start
  Debt {
    galleries: record.owed(galleries),
    due: first.end(),
    rank: (record.release.last_plan, latest_start),
  }
}

// Whether a later round that's planned now would be over before any scheduled release needs the
// broker.
pub fn State.has_room(self, passed_over: Set<Name>, cap: Cap, now: Moment) -> Bool {
  claim if result { @leaves_room(passed_over, now + Duration.from_ms(cap)) }

  (_, next) = @next_release(passed_over) else return true
  now + Duration.from_ms(cap) + clearance <= next.opens
}

// No scheduled release opens until three seconds after this, unless it's passed over.
spec fn State.leaves_room(self, passed_over: Set<Name>, moment: Moment) -> Bool {
  every name: Name {
    if @releases.row(name) is some(other)
        and other.status is :scheduled
        and not passed_over.has(name) {
      moment + 3s <= other.opens
    }
  }
}

fn State.allows_later_round(
  self,
  name: Name,
  attendees: [Attendee],
  later: Later,
  cap: Cap,
  now: Moment,
) -> Bool {
  claim if result {
    @releases.row(name) is some(release)
      and release.is_standing()
      and @plans.row(name) is some(first)
      and now >= max(release.opens, first.end())
  }

  claim if result { @leaves_room(later.passed_over, now + Duration.from_ms(cap)) }
  claim if result and @has_no_gaps() {
    every gallery in later.audience { not @has_sent_line(name, gallery) }
  }

  release = @releases.get(name) else return false
  if not release.is_standing() or release.round_being_sent is not none { return false }
  record = @record_of(name, release)

  // A first round that was cut off may have ended before its copies were due.
  first = record.plan else return false
  if now < max(release.opens, first.end()) or not @has_room(later.passed_over, cap, now) {
    return false
  }

  owed = Set.of(record.owed(later.audience))
  later.audience.all(gallery => owed.has(gallery))
    and attendees.all(attendee => owed.has(attendee.gallery))
    and not attendees.is_empty()
}

fn State.add_later_round(edit self, name: Name, plan: Plan) {
  number = @later_rounds_of(name).size + 2
  @later_rounds.insert((name, number), LaterRound { plan })
  @update_release(name, release => { release.round_being_sent = number })
}

fn State.finish_later_round(edit self, name: Name, number: Int, outcome: Outcome?) {
  if not @later_rounds.update((name, number), round => { round.sends = outcome?.sends }) {
    panic("a round is never removed")
  }

  @update_release(name, release => { release.round_being_sent = none })
}
