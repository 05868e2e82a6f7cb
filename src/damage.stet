// The releases whose records can't be read. They have no rounds and aren't listed, so that the
// others can go on. This isn't saved. Records are read through this module, which notes a failure.
//
// A panic in a method that edits these would end the process.
must only panic explicitly

import error
import tasks
import server/marks
import server/store
import ./protocol { Name }
import ./state { database, Outcome, State }

pub shared port Damage = DamageList { add, put_off, unsaved, mark_saved, remove, has, names }

// How a round ended, which couldn't be saved without reading its record.
pub data Ending { outcome: Outcome? }

pub type DamageList { unreadable: Set<Name> = Set(), endings: Map<Name, Ending> = Map() }
  // No round can begin before the last one's ending is saved, or that would end the wrong one.
  claim every name, _ in @endings { @unreadable.has(name) }

pub fn DamageList.new() -> DamageList { DamageList {} }

// Returns false if it's there already.
pub fn DamageList.add(edit self, name: Name) -> Bool { @unreadable.add(name) }

pub fn DamageList.put_off(edit self, name: Name, ending: Ending) {
  @unreadable.add(name)
  @endings[name] = ending
}

pub fn DamageList.unsaved(self, name: Name) -> Ending? { @endings.get(name) }

pub fn DamageList.mark_saved(edit self, name: Name) { @endings.swap_remove(name) }

pub fn DamageList.remove(edit self, name: Name) {
  if not @endings.has(name) { @unreadable.swap_remove(name) }
}

pub fn DamageList.has(self, name: Name) -> Bool { @unreadable.has(name) }

pub fn DamageList.names(self) -> Set<Name> { @unreadable }

// Runs `look`, which reads this release's record. If the store can't read it, this notes the damage
// and fails with the store's error. A bug in `look` still panics, and so ends the caller's task.
pub fn read<T: Copy + Owned, E: Copy>(
  name: Name,
  look: pure fn(State) -> T fails E allowing marks.Rows,
) -> T {
  store.read_state(database.state(), look) catch error.Error(failure) {
    note(name, "{failure}")
    fail failure
  }
}

// The same for a background task, where a panic would stop every release's rounds. Any failure then
// counts as damage, and gives none. A connection uses plain `read`, since a panic there ends only
// that connection, and isolation would copy the whole record.
pub fn read_isolated<T: Copy + Owned>(
  name: Name,
  look: pure fn(State) -> T allowing marks.Rows,
) -> T? {
  tasks.isolated(() => read(name, look)) catch e {
    note(name, "{e}")
    none
  }
}

pub fn is_readable(name: Name) -> Bool {
  read_isolated(name, state => state.try_reading(name)) is not none
}

// A read that was canceled says nothing about the record.
fn note(name: Name, reason: LogLine) {
  if not tasks.is_canceled() and Damage.add(name) {
    Log.line("can't read the record of {name}: {reason}")
  }
}
