// Looks ahead to the scheduled releases, which get their first rounds in order of opening, and
// which later rounds give way to.
import ./damage { Damage }
import ./holds { Holds }
import ./plan { Cap }
import ./protocol { Name }
import ./state { database, Release }

// The releases that can have no round for now, since they're held or their records can't be read.
// No other release waits for them.
pub fn passed_over() -> Set<Name> { Holds.names().union(Damage.names()) }

pub fn next_release() -> (Name, Release)? { database.state().next_release(passed_over()) }

// Whether a later round that's planned now would be over before the next release needs the broker.
pub fn has_room(cap: Cap) -> Bool { database.state().has_room(passed_over(), cap, Clock.now()) }
