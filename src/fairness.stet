// What holds across several releases. Nothing calls these functions. Each plays out a rule, and is
// proved to return true whatever it's given.
part of state

// The arguments for making one plan.
pub data Round { name: Name, attendees: List<Attendee>, cap: Cap, now: Moment, later: Later? }

fn State.play(edit self, round: Round) -> Plan? {
  @begin(round.name, round.attendees, round.cap, round.now, round.later)
}

// Once a gallery has gone first in a tie, it's behind any other that it ties with, until that one
// has had a turn too. That holds whoever comes and goes, and however the delays and the cap change.
pub fn winner_waits_for_others(
  edit state: State,
  first: Round,
  later: [Round],
  winner: Text,
  other: Text,
) -> Bool {
  proved require state.has_valid_turns()

  claim result

  winners = (state.play(first) else return true).tie_winners()
  if not winners.has(winner) or winners.has(other) { return true }
  for round in later {
    invariant state.last_turn(other) < state.last_turn(winner) <= state.plan_count

    plan = state.play(round) else continue
    if is_ahead_in_tie(plan.slots, winner, other) { return false }
    if plan.tie_winners().has(other) { break }
  }

  true
}

fn is_ahead_in_tie(slots: [Slot], gallery: Str, other: Str) -> Bool {
  ahead = slots.find_where(slot => slot.gallery == gallery) else return false
  behind = slots.find_where(slot => slot.gallery == other) else return false
  ahead < behind and slots[ahead].head_start == slots[behind].head_start
}
