// The saved data, and the changes that can be made to it.
part fairness, later_rounds, release, save_rules, saved_record, secrecy

import server/saved_state
import server/store
import ./delay { Milliseconds }
import ./plan { Candidate, Cap, Plan, Slot }
import ./protocol { Announcement, Name, Opening, Rejection }

const shortest_window = 5s

data LastTurn { plan_number: Size }

data ReleaseIndexes {
  scheduled: store.Index<Moment>,  // by opening
  expiring: store.Index<Moment>,   // those that are scheduled, by closing time
  standing: store.Index<Moment>,   // those that may have later rounds, by closing time
}

ReleaseIndexes is store.Indexes<Name, Release> {
  fn add_keys(edit self, _name: Name, release: Release) {
    if release.status is :scheduled { @scheduled.add(release.opens) }
    closes = release.closes else return
    if release.status is :scheduled { @expiring.add(closes) }
    if release.stage() is :standing { @standing.add(closes) }
  }
}

// Plans and outcomes have an entry for each gallery, and are kept for good, so they're on disk.
pub type State {
  releases: store.Table<Name, Release, store.InMemory, ReleaseIndexes> = store.Table(),
  plans: store.Table<Name, Plan, store.OnDisk> = store.Table(),
  outcomes: store.Table<Name, Outcome, store.OnDisk> = store.Table(),
  later_rounds: store.Table<(Name, Int), LaterRound, store.OnDisk> = store.Table(),  // from 2
  last_turns: store.Table<Text, LastTurn> = store.Table(),
  plan_count: Size = 0,
}

pub State is store.Tables

pub const database = saved_state.Database<State>.new()

// Returns when the window opens. A name is only used once, so it's safe to repeat a request.
pub fn State.schedule(
  edit self,
  name: Name,
  opening: Opening,
  text: Announcement,
  now: Moment,
  closes: Moment? = none,
) -> Moment {
  // It's refused only if the name is taken, the time has passed or the window is too short, and is
  // saved as it was given.
  claim fails
    == ((old @releases).row(name) is not none
      or (opening is :at(asked) and asked < now)
      or (closes is some(end) and end - (if opening is :at(asked) { asked } else { now }) < 5s))
  claim if succeeds {
    result == (if opening is :at(asked) { asked } else { now })
      and @releases.row(name) == Release { opens: result, text, status: :scheduled, closes }
  }

  if @releases.has(name) { fail Rejection.exists }
  opens = match opening {
    :now => now
    :at(moment) => moment
  }

  // A mistyped date mustn't send an announcement at once.
  if opens < now { fail Rejection.past }
  if closes is some(end) and end - opens < shortest_window { fail Rejection.window }
  @releases.insert(name, Release { opens, text, closes })
  opens
}

pub fn State.cancel(edit self, name: Name) {
  claim succeeds == ((old @releases).row(name)?.status is some(:scheduled | :canceled))
  claim if succeeds { @releases.row(name)?.status == :canceled }

  if needs_canceling(@status(name)) { @set_status(name, :canceled) }
}

// Returns false for a release that's canceled already, and fails for one that can't be.
pub fn needs_canceling(status: Status?) -> Bool {
  known = status else fail Rejection.missing
  match known {
    :scheduled => true
    :canceled => false
    :sending | :sent | :interrupted | :expired => fail Rejection.late
  }
}

pub fn State.close(edit self, name: Name, closure: Closure) {
  claim if succeeds { @releases.row(name) is some(release) and release.is_over() }

  release = @releases.get(name) else fail Rejection.missing
  match release.stage() {
    :scheduled => fail Rejection.early
    :first_round | :standing => @update_release(name, row => { row.closure = closure })
    :over => {}
  }
}

pub fn State.release(self, name: Name) -> Release? { @releases.get(name) }

pub fn State.status(self, name: Name) -> Status? { @releases.get(name)?.status }

// The releases that have had their first round, and whose windows are open after this moment.
pub fn State.standing_after(self, moment: Moment) -> List<Name> {
  @releases.all_by(it => it.standing).after(moment).keys()
}

// The scheduled release that opens first, of those that aren't passed over.
pub fn State.next_release(self, passed_over: Set<Name>) -> (Name, Release)? {
  // A release that's later, is passed over or was canceled can't hold up one that's due.
  claim if result is some((name, release)) {
    @releases.row(name) == release and release.status is :scheduled and not passed_over.has(name)
  }

  claim every name: Name {
    if @releases.row(name) is some(other)
        and other.status is :scheduled
        and not passed_over.has(name) {
      result is some((_, release)) and release.opens <= other.opens
    }
  }

  // This looks further only while all that it has found are passed over.
  var count: Size = 1
  loop {
    earliest = @releases.all_by(it => it.scheduled).limit(count).keys()
    if earliest.first_where(name => not passed_over.has(name)) is some(next) {
      return (next, @releases.get(next) else panic("the index only has saved releases"))
    }

    if earliest.size < count { return none }
    count *= 2
  }
}

// The soonest that a round could end, if it's planned now.
fn earliest_end(cap: Cap, now: Moment) -> Moment { now + time_to_save + Duration.from_ms(cap) }

// The scheduled releases whose first rounds no longer fit.
pub fn State.overdue(self, cap: Cap, now: Moment) -> List<Name> {
  @releases.all_by(it => it.expiring).through(earliest_end(cap, now)).keys()
}

pub fn State.expire(edit self, names: [Name], cap: Cap, now: Moment) {
  // A release expires only if it's scheduled and can't be planned.
  claim every name: Name {
    @releases.row(name) == expired_if(names.has(name), (old @releases).row(name), cap, now)
  }

  for name in names {
    release = @releases.get(name) else continue
    if release.status is :scheduled and not release.fits(release.start(now), cap) {
      @set_status(name, :expired)
    }
  }
}

spec fn expired_if(is_named: Bool, row: Release?, cap: Cap, now: Moment) -> Release? {
  was = try row
  if is_named and was.status is :scheduled and not was.fits(was.start(now), cap) {
    Release { ..was, status: :expired }
  } else {
    was
  }
}

pub fn State.being_sent(self) -> List<Name> {
  claim every name: Name {
    result.has(name)
      == (@releases.row(name) is some(release)
        and (release.status is :sending or release.round_being_sent is not none))
  }

  var names = List<Name>()
  for row in @releases.all() {
    release = row.value()
    if release.status is :sending or release.round_being_sent is not none { names.push(row.key()) }
  }

  names
}

// A gallery that's connected, with the delay of each of its connections.
pub data Attendee { gallery: Text, delays: List<Milliseconds> } where delays.size > 0

// The slot has the delay of the attendee's quickest connection, and that much head start, up to the
// cap.
pub spec fn is_slot_of(slot: Slot, attendee: Attendee, cap: Cap) -> Bool {
  slot.gallery == attendee.gallery
    and attendee.delays.has(slot.delay)
    and (every delay in attendee.delays { slot.delay <= delay })
    and slot.head_start == min(slot.delay, cap)
}

spec fn State.last_turn(self, gallery: Str) -> Int { @last_turns.row(gallery)?.plan_number else 0 }

// Plans a release's first round, or a later one, and uses up the turns that it gives. Returns none
// if the release can't have that round now.
pub fn State.begin(
  edit self,
  name: Name,
  attendees: [Attendee],
  cap: Cap,
  now: Moment,
  later: Later? = none,
) -> Plan? {
  // Every scheduled release that fits gets a plan, and the one that's returned is the one that's
  // saved.
  claim if later is none {
    (result is not none)
      == ((old @releases).row(name) is some(release)
        and release.status is :scheduled
        and release.fits(release.start(now), cap))
  }

  claim if result is some(plan) and later is none {
    @plans.row(name) == plan and @releases.row(name)?.status == :sending
  }

  claim if result is some(plan) and later is not none {
    @releases.row(name)?.round_being_sent is some(number)
      and @later_rounds.row((name, number)) == LaterRound { plan }
  }

  // The plan never starts before the release's window opens.
  claim if result is some(plan) {
    (old @releases).row(name) is some(release) and plan.start >= release.opens and plan.cap == cap
  }

  // Its last copy is due before the closing time.
  claim if result is some(plan) and (old @releases).row(name)?.closes is some(closes) {
    plan.start + Duration.from_ms(cap) < closes
  }

  // A later round is only for galleries that have no `sent` line.
  claim if result is not none and later is some(round) and (old self).has_no_gaps() {
    every gallery in round.audience { not (old self).has_sent_line(name, gallery) }
  }

  // It follows a first round that has ended, and starts after all of that one's planned copies.
  claim if result is some(plan) and later is not none {
    (old @releases).row(name)?.status is some(:sent | :interrupted)
      and (old @plans).row(name) is some(first)
      and plan.start > first.start + Duration.from_ms(first.cap)
  }

  // It gives way to the releases that are already scheduled.
  claim if result is some(plan) and later is some(round) {
    (old self).leaves_room(round.passed_over, now + Duration.from_ms(cap))
      and plan.start == now + 250ms
  }

  // There's no round of either kind once the release is canceled, has expired or is closed.
  claim if (old @releases).row(name) is some(release) and release.is_over() { result is none }

  // Each attendee has a slot, which is timed by all of its connections, and there are no others.
  claim if result is some(plan) {
    plan.slots.size == attendees.size
      and (every attendee in attendees {
        any slot in plan.slots { is_slot_of(slot, attendee, cap) }
      })
      and (every slot in plan.slots {
        any attendee in attendees { is_slot_of(slot, attendee, cap) }
      })
  }

  claim if result is some(plan) and attendees.all_distinct(attendee => attendee.gallery) {
    plan.has_one_slot_each()
  }

  // The farthest goes first.
  claim if result is some(plan) { plan.is_in_order() }

  // Ties are settled by the saved turns, and only those who go first in one use up theirs.
  claim if result is some(plan) {
    every slot in plan.slots { slot.last_turn == (old self).last_turn(slot.gallery) }
  }

  claim @plan_count == old @plan_count + if result is none { 0 } else { 1 }
  claim every gallery: Text {
    @last_turn(gallery)
      == if result is some(plan) and plan.is_tie_winner(gallery) {
        @plan_count
      } else {
        (old self).last_turn(gallery)
      }
  }

  // Its release goes to the back of the line for later rounds, and no other moves.
  claim every each: Name {
    @releases.row(each)?.last_plan
      == if result is not none and each == name {
        some(@plan_count)
      } else {
        (old @releases).row(each)?.last_plan
      }
  }

  // The slots depend on nothing else that's saved, which `keeps_secret` relies on.
  claim if result is some(plan) {
    plan == make_plan(attendees, old @last_turns, plan.start, cap)
      and (old @releases).row(name)?.start(now) == plan.start
  }

  release = try @releases.get(name)
  start = release.start(now)
  is_allowed = match later {
    none => release.status is :scheduled
    some(asked) => @allows_later_round(name, attendees, asked, cap, now)
  }

  if not is_allowed or not release.fits(start, cap) { return none }

  plan = make_plan(attendees, @last_turns, start, cap)
  @use_turns(plan.tie_winners())
  number = @plan_count
  @update_release(name, row => { row.last_plan = number })
  if later is none {
    @plans.insert(name, plan)
    @set_status(name, :sending)
  } else {
    @add_later_round(name, plan)
  }

  plan
}

// Of the saved data, this is given only the turns, so no other release can affect a plan.
fn make_plan(
  attendees: [Attendee],
  last_turns: store.Table<Text, LastTurn>,
  start: Moment,
  cap: Cap,
) -> Plan {
  candidates = attendees.map(attendee => Candidate {
    gallery: attendee.gallery,
    delays: attendee.delays,
    last_turn: last_turns.get(attendee.gallery)?.plan_number else 0,
  })

  Plan(candidates, start, cap)
}

// Counts another plan, and sends these galleries to the back of any tie.
fn State.use_turns(edit self, winners: [Text]) {
  claim @plan_count == old @plan_count + 1
  claim every gallery: Text {
    @last_turn(gallery)
      == if winners.has(gallery) { @plan_count } else { (old self).last_turn(gallery) }
  }

  @plan_count += 1
  for winner in winners {
    @last_turns.put(winner, LastTurn { plan_number: @plan_count })
  }
}

// Ends the round that's being sent, which was interrupted if there's no outcome. It's safe to
// repeat this after a save whose result is unknown.
pub fn State.finish(edit self, name: Name, outcome: Outcome?) {
  claim if (old @releases).row(name)?.status == :sending {
    if outcome is none {
      @releases.row(name)?.status == :interrupted
    } else {
      @releases.row(name)?.status == :sent and @outcomes.row(name) == outcome
    }
  }

  claim if (old @releases).row(name) is some(was)
      and was.status is not :sending
      and was.round_being_sent is some(number) {
    @releases.row(name) == Release { ..was, round_being_sent: none }
      and @later_rounds.row((name, number)) is some(round)
      and round.sends == outcome?.sends
  }

  release = @releases.get(name) else return
  if release.status is :sending {
    @finish_first_round(name, outcome)
  } else if release.round_being_sent is some(number) {
    @finish_later_round(name, number, outcome)
  }
}

fn State.finish_first_round(edit self, name: Name, outcome: Outcome?) {
  match outcome {
    none => @set_status(name, :interrupted)
    some(known) => {
      @outcomes.insert(name, known)
      @set_status(name, :sent)
    }
  }
}

fn State.set_status(edit self, name: Name, status: Status) {
  @update_release(name, release => { release.status = status })
}

fn State.update_release(edit self, name: Name, change: fn(edit Release)) {
  if not @releases.update(name, change) { panic("a release is never removed") }
}
