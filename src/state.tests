const noon = Moment.from_seconds(43_200)

// Schedules and begins another release, and returns its galleries in the order of sending.
fn next_order(edit state: State, delays: [(Str, Milliseconds)]) -> List<Text> {
  name: Name = "release-{state.releases.size()}"
  _ = state.schedule(name, :now, "x", noon)
  attendees = delays.map(((gallery, delay)) => Attendee { gallery, delays: [delay] })
  plan = state.begin(name, attendees, 100, noon) else panic("it's scheduled")
  plan.slots.map(slot => slot.gallery)
}

test "releases come up in the order of their times, and each is planned once" {
  var state = State {}
  _ = state.schedule("a-later", :at(noon + 2h), "x", noon)
  _ = state.schedule("b-sooner", :at(noon + 1h), "x", noon)
  expect state.next_release(Set()) is some(("b-sooner", _))
  expect state.begin("b-sooner", [], 100, noon)?.start == noon + 1h
  expect state.begin("b-sooner", [], 100, noon) is none
  expect state.next_release(Set()) is some(("a-later", _))
  expect state.begin("a-later", [], 100, noon + 3h)?.start == noon + 3h + 250ms
}

test "the next release is the earliest that isn't passed over, however many are" {
  var state = State {}, passed_over = Set<Name>()
  for i in 0..9 {
    _ = state.schedule("print-{i}", :at(noon + 1h * (i / 2)), "x", noon)
  }

  for i in 0..9 {
    expect state.next_release(passed_over) is some((name, _)) and name == "print-{i}"
    passed_over.add("print-{i}")
  }

  expect state.next_release(passed_over) is none
}

test "each tie rotates by itself" {
  var state = State {}
  for expected in ["xyabc", "yxbca", "xycab", "yxabc"] {
    order = next_order(edit state, [("a", 5), ("b", 5), ("c", 5), ("x", 100), ("y", 900)])
    expect order.join("") == expected
  }
}

type Presence = absent | near | far

// This looks only at the orders, as the galleries would.
test "whoever comes and goes, nobody goes first twice in a tie with one that hasn't had a turn since" (
  releases: List<[Presence; 4]>,
) {
  var state = State {}, owed = Set<(Text, Text)>()
  for presence in releases {
    var delays = List<(Str, Milliseconds)>()
    for i, gallery in ["a", "b", "c", "d"] {
      if presence[i] is not :absent {
        delays.push((gallery, if presence[i] is :far { 9 } else { 2 }))
      }
    }

    order = next_order(edit state, delays)
    for delay in [9, 2] {
      tied = order.filter(gallery => delays.has((gallery, delay)))
      [first, _, ..] = tied else continue
      for other in tied[1..] { expect owed.add((first, other)) }
      owed.retain(((_, waiting)) => waiting != first)
    }
  }
}

// Returns the rule that this edit breaks, in a State where "heron" has been sent, "egret" is being
// sent and "crane" is scheduled.
fn broken_rule(make_edit: fn(edit State)) -> Text? {
  var before = State {}
  for name in ["heron", "egret", "crane"] { _ = before.schedule(name, :now, "x", noon) }
  for name in ["heron", "egret"] { _ = before.begin(name, [], 100, noon) }
  before.finish("heron", Outcome { sends: [], missed: ["oslo"] })
  rule_broken_by(before, make_edit)
}

fn rule_broken_by(before: State, make_edit: fn(edit State)) -> Text? {
  var after = copy before, tx = saved_state.fake_tx("", noon)
  make_edit(edit after)
  saved_state.run_rules(before, after, edit tx)
  "{try tx.broken_rule}"
}

fn is_allowed(make_edit: fn(edit State)) -> Bool { broken_rule(make_edit) is none }

test "a release can't be sent again, and its record can't be changed" {
  expect is_allowed(state => state.finish("heron", Outcome { sends: [], missed: [] }))
  expect not is_allowed(state => state.set_status("heron", :scheduled))
  expect not is_allowed(state => state.releases.remove("heron"))
  expect not is_allowed(state => state.plans.remove("heron"))
  expect not is_allowed(state => state.outcomes.put("heron", Outcome { sends: [], missed: [] }))
}

test "a release's status can't be saved without its plan or outcome, or those without the status" {
  rule = "a release has the plan and the outcome that its status calls for"
  outcome = Outcome { sends: [], missed: [] }
  expect broken_rule(state => state.set_status("crane", :sending)) == rule
  expect broken_rule(state => state.set_status("egret", :sent)) == rule
  expect broken_rule(state => state.plans.put("crane", Plan([], noon, 100))) == rule
  expect broken_rule(state => state.outcomes.put("egret", outcome)) == rule
  expect broken_rule(state => state.outcomes.put("unknown", outcome)) == rule
  expect broken_rule(state => state.releases.put("new", Release {
    opens: noon,
    text: "x",
    status: :sent,
  })) == rule
}

fn begin_crane_at(edit state: State, start: Moment) {
  state.plans.put("crane", Plan([], start, 100))
  state.set_status("crane", :sending)
}

test "a plan that starts before its window opens can't be saved" {
  expect is_allowed(state => begin_crane_at(edit state, noon))
  expect broken_rule(state => begin_crane_at(edit state, noon - 1us))
    == "a plan lies inside its release's window"
}

test "a release is either planned or overdue, and which changes as the cap reaches its closing time" {
  cap = each(0, 150, 2_000)
  last_chance = noon + 5s - 250ms - Duration.from_ms(cap) - 1us
  for now in [noon - 1h, last_chance, last_chance + 1us, noon + 24h] {
    var state = State {}
    _ = state.schedule("heron", :now, "x", noon, noon + 5s)
    _ = state.schedule("wren", :now, "x", noon)
    fits = now <= last_chance
    expect state.overdue(cap, now).size == if fits { 0 } else { 1 }
    var expired = copy state
    expired.expire(["heron", "wren"], cap, now)
    expect (expired.status("heron") == :scheduled) == fits and expired.status("wren") == :scheduled
    expect (state.begin("heron", [], cap, now) is not none) == fits
  }
}

test "a plan that runs up to the closing time can't be saved" {
  plan_at = each(noon + 4899ms, noon + 4900ms)
  rule = broken_rule(state => {
    _ = state.schedule("ibis", :now, "x", noon, noon + 5s)
    state.plans.put("ibis", Plan([], plan_at, 100))
    state.set_status("ibis", :sending)
  })

  expect (rule == "a plan lies inside its release's window") == (plan_at == noon + 4900ms)
}

// ## Later rounds

// "heron" stands for a minute from noon, and its first round reached oslo but not kyoto.
fn after_first_round() -> State {
  var state = State {}
  _ = state.schedule("heron", :at(noon), "x", noon - 1h, noon + 1m)
  _ = state.begin("heron", attendees(["kyoto", "oslo"]), 100, noon - 1s)
  state.finish("heron", outcome_for("oslo"))
  state
}

fn attendees(galleries: [Text]) -> List<Attendee> {
  galleries.map(gallery => Attendee { gallery, delays: [0] })
}

fn outcome_for(gallery: Str) -> Outcome {
  Outcome { sends: [Send { gallery, at: noon }], missed: [] }
}

fn State.offer(edit self, galleries: [Text], now: Moment, passed_over: [Name] = []) -> Bool {
  later = Later { audience: Set.of(galleries), passed_over: Set.of(passed_over) }
  @begin("heron", attendees(galleries), 100, now, later) is not none
}

test "a later round is only for galleries with no sent line, and waits for the one before it" {
  var state = after_first_round()
  expect not state.offer([], noon + 1s) and not state.offer(["kyoto", "oslo"], noon + 1s)
  expect state.offer(["kyoto"], noon + 1s) and state.being_sent() == ["heron"]
  expect not state.offer(["paris"], noon + 2s)
  state.finish("heron", outcome_for("kyoto"))
  expect state.being_sent() == [] and not state.offer(["kyoto"], noon + 3s)
  expect state.record("heron").owed(["kyoto", "oslo", "paris"]) == ["paris"]
}

test "a later round comes after the first one's planned copies, and fits before the closing time" {
  for (now, is_planned) in [
    (noon - 1h, false),
    (noon + 99ms, false),
    (noon + 100ms, true),
    (noon + 59649ms, true),
    (noon + 59650ms, false),
  ] {
    var state = after_first_round()
    expect state.offer(["paris"], now) == is_planned
  }
}

test "a later round gives way to a scheduled release, unless that's passed over" {
  var state = after_first_round()
  _ = state.schedule("ibis", :at(noon + 20s), "x", noon)
  expect not state.offer(["paris"], noon + 16901ms) and not state.offer(["paris"], noon + 30s)
  expect state.offer(["paris"], noon + 16900ms)
  state.finish("heron", none)
  expect state.offer(["paris"], noon + 19s, passed_over: ["ibis"])
}

test "a gallery is planned five times at most, counting the first round and interrupted ones" {
  for (gallery, later_plans) in [("kyoto", 4), ("paris", 5)] {
    var state = after_first_round()
    for i in 0..later_plans {
      expect state.offer([gallery], noon + 1s)
      state.finish("heron", if i % 2 == 0 { none } else { Outcome { sends: [], missed: [] } })
    }

    expect not state.offer([gallery], noon + 1s) and state.offer(["rome"], noon + 1s)
  }
}

test "windows whose rounds an older broker planned go first, in the order of their latest ones" {
  var state = after_first_round()
  for (name, opens) in [("ibis", noon + 5s), ("wren", noon + 10s)] {
    _ = state.schedule(name, :at(opens), "x", opens, noon + 1m)
    _ = state.begin(name, [], 100, opens)
    state.finish(name, none)
  }

  expect state.offer(["paris"], noon + 20s)
  for name in ["heron", "wren"] {
    state.update_release(name, row => { row.last_plan = 0 })
  }

  names: List<Name> = ["heron", "ibis", "wren"]
  expect names.sorted_by(name => state.debt(name, []).latest_plan) == ["wren", "heron", "ibis"]
}

test "a later round's record can't be changed once it has ended, nor its plan before" {
  var sending = after_first_round()
  expect sending.offer(["paris"], noon + 1s)
  var ended = copy sending
  ended.finish("heron", each(none, outcome_for("paris")))

  rule = "a record is never changed or removed"
  expect rule_broken_by(sending, state => state.finish("heron", outcome_for("paris"))) is none
  expect rule_broken_by(ended, state => state.later_rounds.remove(("heron", 2))) == rule
  expect rule_broken_by(ended, state => state.finish_later_round("heron", 2, outcome_for("rome")))
    == rule
  expect rule_broken_by(sending, state => {
    state.finish("heron", none)
    state.later_rounds.put(("heron", 2), LaterRound { plan: Plan([], noon, 100) })
  }) == rule

  expect rule_broken_by(ended, state => state.add_later_round("heron", Plan([], noon + 1m, 0)))
    == "a plan lies inside its release's window"
}

test "a closed release can't be reopened, or be given another round" {
  var closed = after_first_round()
  closed.close("heron", each(Closure.early(noon + 1s), :too_late))
  expect not closed.offer(["paris"], noon + 1s) and closed.standing(100, noon + 1s) == []

  rule = "a closed release stays so, and has no new round"
  expect rule_broken_by(closed, state => state.close("heron", :early(noon + 2s))) is none
  expect rule_broken_by(closed, state => state.update_release("heron", row => {
    row.closure = none
  })) == rule

  expect rule_broken_by(closed, state => state.add_later_round("heron", Plan([], noon + 2s, 0)))
    == rule
}
