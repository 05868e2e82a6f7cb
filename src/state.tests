const noon = Moment.from_seconds(43_200)

// Schedules and begins another release, and returns its galleries in the order of sending.
fn next_order(edit state: State, delays: [(Str, Milliseconds)]) -> List<Text> {
  name: Name = "release-{state.releases.size()}"
  _ = state.schedule(name, :now, "x", noon)
  attendees = delays.map(((gallery, delay)) => Attendee { gallery, delays: [delay] })
  plan = state.begin(name, attendees, 100, noon) else panic("it's scheduled")
  plan.slots.map(slot => slot.gallery)
}

test "releases come up in the order of their times, and each is planned once" {
  var state = State {}
  _ = state.schedule("a-later", :at(noon + 2h), "x", noon)
  _ = state.schedule("b-sooner", :at(noon + 1h), "x", noon)
  expect state.next_release() is some(("b-sooner", _))
  expect state.begin("b-sooner", [], 100, noon)?.start == noon + 1h
  expect state.begin("b-sooner", [], 100, noon) is none
  expect state.next_release() is some(("a-later", _))
  expect state.begin("a-later", [], 100, noon + 3h)?.start == noon + 3h + 250ms
}

test "each tie rotates by itself" {
  var state = State {}
  for expected in ["xyabc", "yxbca", "xycab", "yxabc"] {
    order = next_order(edit state, [("a", 5), ("b", 5), ("c", 5), ("x", 100), ("y", 900)])
    expect order.join("") == expected
  }
}

type Presence = absent | near | far

// This looks only at the orders, as the galleries would.
test "whoever comes and goes, nobody goes first twice in a tie with one that hasn't had a turn since" (
  releases: List<[Presence; 4]>,
) {
  var state = State {}, owed = Set<(Text, Text)>()
  for presence in releases {
    var delays = List<(Str, Milliseconds)>()
    for i, gallery in ["a", "b", "c", "d"] {
      if presence[i] is not :absent {
        delays.push((gallery, if presence[i] is :far { 9 } else { 2 }))
      }
    }

    order = next_order(edit state, delays)
    for delay in [9, 2] {
      tied = order.filter(gallery => delays.has((gallery, delay)))
      [first, _, ..] = tied else continue
      for other in tied[1..] { expect owed.add((first, other)) }
      owed.retain(((_, waiting)) => waiting != first)
    }
  }
}

// Returns whether the rules allow this edit, in a State where "heron" has been sent.
fn is_allowed(make_edit: fn(edit State)) -> Bool {
  var before = State {}
  _ = before.schedule("heron", :now, "x", noon)
  _ = before.begin("heron", [], 100, noon)
  before.finish("heron", Outcome { sends: [], missed: ["oslo"] })

  var after = copy before, tx = saved_state.fake_tx("", noon)
  make_edit(edit after)
  saved_state.run_rules(before, after, edit tx)
  tx.broken_rule is none
}

test "a release can't be sent again, and its record can't be changed" {
  expect is_allowed(state => state.finish("heron", Outcome { sends: [], missed: [] }))
  expect not is_allowed(state => state.set_status("heron", :scheduled))
  expect not is_allowed(state => state.releases.remove("heron"))
  expect not is_allowed(state => state.plans.remove("heron"))
  expect not is_allowed(state => state.outcomes.put("heron", Outcome { sends: [], missed: [] }))
}
