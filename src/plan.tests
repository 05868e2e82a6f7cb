fn candidate(gallery: Str, delays: [Milliseconds], last_turn: Size = 0) -> Candidate {
  Candidate { gallery, delays: copy delays, last_turn }
}

// Describes the plan for a cap of 100 ms.
fn timetable(candidates: [Candidate]) -> Text {
  plan = Plan(candidates, Moment.epoch(), 100)
  plan.slots.map(slot => "{slot.gallery}@{plan.offset(slot).ms()}").join(" ")
}

test "the farthest goes first, by as much as it's farther" {
  expect timetable([]) == ""
  expect timetable([candidate("near", [0]), candidate("far", [80]), candidate("mid", [30])])
    == "far@20 mid@70 near@100"
}

test "beyond the cap, a slower answer earns neither time nor first place" {
  expect timetable([candidate("stalls", [5_000], last_turn: 1), candidate("far", [100])])
    == "far@0 stalls@0"
}

test "a gallery with several connections has one slot, timed by the quickest" {
  expect timetable([candidate("decoy", [90, 5, 90]), candidate("honest", [20])])
    == "honest@80 decoy@95"
}

test "only the first gallery of a tie uses up its turn" {
  candidates = [
    candidate("a", [7], last_turn: 2),
    candidate("b", [7], last_turn: 1),
    candidate("alone", [50]),
    candidate("c", [0]),
    candidate("d", [0]),
  ]
  expect Plan(candidates, Moment.epoch(), 100).tie_winners() == ["b", "c"]
}

type SmallDelay = Int where 0 <= it <= 120

test "an extra connection never moves a gallery up the order" (
  others: List<(SmallDelay, u8)>,
  own: SmallDelay,
  extra: SmallDelay,
  last_turn: u8,
) {
  rivals = others.map(((delay, turn)) => candidate("rival", [delay], Int(turn)))
  alone = Plan(rivals + [candidate("me", [own], Int(last_turn))], Moment.epoch(), 100)
  with_more = Plan(rivals + [candidate("me", [own, extra], Int(last_turn))], Moment.epoch(), 100)
  expect position_of("me", with_more) >= position_of("me", alone)
}

fn position_of(gallery: Str, plan: Plan) -> Int {
  plan.slots.find_where(slot => slot.gallery == gallery) else panic("every gallery has a slot")
}
