// A release's record, and how it's read from the tables. record.stet words it for the publisher.
part of state

// A copy that the system accepted for one of a gallery's connections.
pub data Send { gallery: Text, at: Moment }

// `missed` has the galleries that weren't sent any copy.
pub data Outcome { sends: List<Send>, missed: List<Text> }

// It has no `sends` while it's being sent, or if it was interrupted.
pub data LaterRound { plan: Plan, sends: List<Send>? = none }

// `plan` and `outcome` are the first round's.
pub data Record { release: Release, plan: Plan?, outcome: Outcome?, later_rounds: List<LaterRound> }

// The galleries that have a `sent` line.
pub fn Record.reached(self) -> Set<Text> {
  claim every gallery: Text { result.has(gallery) == @has_sent_line(gallery) }

  first = @outcome?.sends else []
  later = @later_rounds.flat_map(round => round.sends else [])
  Set.of((first + later).map(send => send.gallery))
}

pub spec fn Record.has_sent_line(self, gallery: Str) -> Bool {
  (@outcome is some(outcome) and any send in outcome.sends { send.gallery == gallery })
    or any round in @later_rounds {
      round.sends is some(sends) and any send in sends { send.gallery == gallery }
    }
}

pub fn State.record(self, name: Name) -> Record {
  claim fails == (@releases.row(name) is none)
  claim if succeeds {
    @releases.row(name) == result.release
      and @plans.row(name) == result.plan
      and @outcomes.row(name) == result.outcome
      and if @has_no_gaps() { @has_later_rounds(name, result.later_rounds) }
  }

  @record_of(name, @releases.get(name) else fail Rejection.missing)
}

// Reads all of a release's record, just to find out whether it can be.
pub fn State.try_reading(self, name: Name) {
  _ = @record_of(name, @releases.get(name) else panic("a release is never removed"))
}

// The galleries that have a `sent` line.
pub fn State.reached(self, name: Name) -> Set<Text> {
  claim if @has_no_gaps() {
    every gallery: Text { result.has(gallery) == @has_sent_line(name, gallery) }
  }

  @record_of(name, @releases.get(name) else panic("a release is never removed")).reached()
}

spec fn State.has_sent_line(self, name: Name, gallery: Str) -> Bool {
  (@outcomes.row(name) is some(outcome) and any send in outcome.sends { send.gallery == gallery })
    or any key: (Name, Int) {
      key.0 == name
        and @later_rounds.row(key)?.sends is some(sends)
        and any send in sends { send.gallery == gallery }
    }
}

fn State.record_of(self, name: Name, release: Release) -> Record {
  claim result.release == release
    and @plans.row(name) == result.plan
    and @outcomes.row(name) == result.outcome
  claim if @has_no_gaps() { @has_later_rounds(name, result.later_rounds) }

  later_rounds = @later_rounds_of(name)
  Record { release, plan: @plans.get(name), outcome: @outcomes.get(name), later_rounds }
}

// This asks for each round by its number. A walk would also read other releases' rows, and fail if
// those were damaged.
fn State.later_rounds_of(self, name: Name) -> List<LaterRound> {
  claim every i, round in result { @later_rounds.row((name, i + 2)) == round }
  claim @later_rounds.row((name, result.size + 2)) is none
  claim if @has_no_gaps() { @has_later_rounds(name, result) }

  var rounds = List<LaterRound>()
  while @later_rounds.get((name, rounds.size + 2)) is some(round) {
    invariant every i, each in rounds { @later_rounds.row((name, i + 2)) == each }

    rounds.push(round)
  }

  prove if @has_no_gaps() {
    every key: (Name, Int) {
      if key.0 == name and @later_rounds.row(key) is some(round) {
        2 <= key.1 < rounds.size + 2 and rounds[key.1 - 2] == round
      }
    }
  }

  rounds
}

// These are all of the release's later rounds, and no other's.
spec fn State.has_later_rounds(self, name: Name, rounds: [LaterRound]) -> Bool {
  (every key: (Name, Int) {
    if key.0 == name and @later_rounds.row(key) is some(round) { rounds.has(round) }
  })
    and every round in rounds {
      any key: (Name, Int) { key.0 == name and @later_rounds.row(key) == round }
    }
}

// Each release's later rounds are numbered from 2, and no number is left out.
spec fn State.has_no_gaps(self) -> Bool {
  every name: Name, number: Int, lower: Int {
    if @later_rounds.row((name, number)) is not none {
      number >= 2 and if 2 <= lower <= number { @later_rounds.row((name, lower)) is not none }
    }
  }
}
