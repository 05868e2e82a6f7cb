// A release that's still to be planned leaves no trace in another's plan, and so none in the order
// or the times of its copies. Nothing calls this. It's proved to return true whatever it's given.
part of state

// Makes the same plan with and without another release, which may also be canceled.
pub fn keeps_secret(
  edit state: State,
  round: Round,
  secret: Name,
  opening: Opening,
  closes: Moment?,
  text: Announcement,
  now: Moment,
  is_canceled: Bool,
) -> Bool fails nothing {
  claim result

  if secret == round.name { return true }
  var without = copy state
  _ = state.schedule(secret, opening, text, now, closes) catch _ {}
  if is_canceled {
    state.cancel(secret) catch _ {}
  }

  plan = state.play(round)

  // allow(lost-edit): it's only there to be compared.
  other_plan = without.play(round)

  // A later round may have to give way to the other release. If it doesn't, its plan is the same.
  if round.later is not none and (plan is none or other_plan is none) { return true }
  plan == other_plan
}
