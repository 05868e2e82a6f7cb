// The rules that every change to the saved data has to follow.
part of state

pub State is saved_state.Stored {
  fn rules(before: State, after: State, edit tx: saved_state.Tx) {
    kept_moves_forward = tx.keeps_rule(
      "a release keeps its time and its text, and has one first round",
      moves_forward(before, after),
    )
    proved require kept_moves_forward

    kept_record_fixed =
      tx.keeps_rule("a record is never changed or removed", keeps_records(before, after))
    proved require kept_record_fixed

    kept_window =
      tx.keeps_rule("a plan lies inside its release's window", plans_in_windows(before, after))
    proved require kept_window

    kept_closed =
      tx.keeps_rule("a closed release stays so, and has no new round", stays_closed(before, after))
    proved require kept_closed

    is_complete = leaves_complete(before, after)
    tx.guard_rule("a release has the plan and the outcome that its status calls for", is_complete)

    if not tx.skips_proof {
      proved require if before.has_valid_records() { after.has_valid_records() and is_complete }

      // No change can give a turn, take one back or save a plan without using up its turns.
      proved require every gallery: Text {
        after.last_turn(gallery)
          == if wins_new_tie(before, after, gallery) {
            after.plan_count
          } else {
            before.last_turn(gallery)
          }
      }

      proved require if before.has_valid_turns() { after.has_valid_turns() }
      proved require if before.has_no_gaps() { after.has_no_gaps() }
    }
  }
}

fn moves_forward(before: State, after: State) -> Bool {
  after.releases.all_changes(before.releases, (_, was, is_now) => {
    old_release = was else return true
    is_now is some(release)
      and release.opens == old_release.opens
      and release.closes == old_release.closes
      and release.text == old_release.text
      and (release.status == old_release.status or may_follow(old_release.status, release.status))
  })
}

table may_follow(before: Status, after: Status) -> Bool {
  :scheduled | :sending or :canceled or :expired => true
  :sending   | :sent or :interrupted             => true
  _          | _                                 => false
}

fn keeps_records(before: State, after: State) -> Bool {
  after.plans.all_old_rows(before.plans, _ => false)
    and after.outcomes.all_old_rows(before.outcomes, _ => false)
    and after.later_rounds.all_changes(before.later_rounds, ((name, number), was, is_now) => {
      old_round = was else return true
      before.releases.get(name)?.round_being_sent == number
        and after.releases.get(name)?.round_being_sent != number
        and is_now?.plan == old_round.plan
    })
}

fn plans_in_windows(before: State, after: State) -> Bool {
  after.plans.all_changes(before.plans, (name, _, is_now) => {
    after.is_in_window(name, is_now else return true)
  })
    and after.later_rounds.all_changes(before.later_rounds, ((name, _), was, is_now) => {
      was is not none or after.is_in_window(name, is_now?.plan else return true)
    })
}

fn State.is_in_window(self, name: Name, plan: Plan) -> Bool {
  release = @releases.get(name) else return false
  plan.start >= release.opens and release.fits(plan.start, plan.cap)
}

fn stays_closed(before: State, after: State) -> Bool {
  after.releases.all_changes(before.releases, (_, was, is_now) => {
    is_now?.closure == (was?.closure else return true)
  })
    and after.later_rounds.all_changes(before.later_rounds, ((name, _), was, _) => {
      was is not none or before.releases.get(name)?.closure is none
    })
}

// A change that calls for no new plan or outcome doesn't look for them, so a release can be
// canceled, expire or be closed though its record can't be read.
fn leaves_complete(before: State, after: State) -> Bool {
  after.releases.all_changes(before.releases, (name, was, is_now) => {
    was?.parts() == is_now?.parts() or after.is_complete(name)
  })
    and after.plans.all_changes(before.plans, (name, _, _) => after.is_complete(name))
    and after.outcomes.all_changes(before.outcomes, (name, _, _) => after.is_complete(name))
}

fn State.is_complete(self, name: Name) -> Bool {
  (@plans.has(name), @outcomes.has(name)) == (@releases.get(name)?.parts() else (false, false))
}

// Whether it should have a first plan, and a first outcome.
fn Release.parts(self) -> (Bool, Bool) {
  (@status is :sending | :sent | :interrupted, @status is :sent)
}

// Each release that has begun has a plan that starts inside its window, and each that's sent has an
// outcome. There are no other plans or outcomes.
spec fn State.has_valid_records(self) -> Bool {
  every name: Name {
    match (@releases.row(name), @plans.row(name), @outcomes.row(name)) {
      (none, none, none) => true
      (some(release), none, none) => release.status is :scheduled | :canceled | :expired
      (some(release), some(plan), none) =>
        release.status is :sending | :interrupted and plan.start >= release.opens
      (some(release), some(plan), some(_)) =>
        release.status is :sent and plan.start >= release.opens
      else => false
    }
  }
}

spec fn wins_new_tie(before: State, after: State, gallery: Str) -> Bool {
  (any name: Name {
    before.plans.row(name) is none
      and after.plans.row(name) is some(plan)
      and plan.is_tie_winner(gallery)
  })
    or any key: (Name, Int) {
      before.later_rounds.row(key) is none
        and after.later_rounds.row(key) is some(round)
        and round.plan.is_tie_winner(gallery)
    }
}

// No turn is from a plan that's still to come, so whoever has the next one goes to the very back.
pub spec fn State.has_valid_turns(self) -> Bool {
  every gallery: Text { @last_turn(gallery) <= @plan_count }
}

pub proof fn new_state_is_valid() {
  claim State {}.has_valid_records() and State {}.has_valid_turns() and State {}.has_no_gaps()
}
