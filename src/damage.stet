// The releases whose records can't be read. They have no rounds and aren't listed, so that the
// others can go on. This isn't saved, and whoever fails to read a record notes it here.
//
// A panic in a method that edits these would end the process.
must only panic explicitly

import tasks
import server/saved_state
import server/store
import ./dispatch
import ./protocol { Name }
import ./state { database, Outcome }

const retry_interval = 1s

pub shared port Damage = DamageList { add, put_off, unsaved, mark_saved, remove, has, names }

// How a round ended, which couldn't be saved without reading its record.
pub data Ending { outcome: Outcome? }

pub type DamageList { unreadable: Set<Name> = Set(), endings: Map<Name, Ending> = Map() }
  // No round can begin before the last one's ending is saved, or that would end the wrong one.
  claim every name, _ in @endings { @unreadable.has(name) }

pub fn DamageList.new() -> DamageList { DamageList {} }

// Returns false if it's there already.
pub fn DamageList.add(edit self, name: Name) -> Bool { @unreadable.add(name) }

pub fn DamageList.put_off(edit self, name: Name, ending: Ending) {
  @unreadable.add(name)
  @endings[name] = ending
}

pub fn DamageList.unsaved(self, name: Name) -> Ending? { @endings.get(name) }

pub fn DamageList.mark_saved(edit self, name: Name) { @endings.swap_remove(name) }

pub fn DamageList.remove(edit self, name: Name) {
  if not @endings.has(name) { @unreadable.swap_remove(name) }
}

pub fn DamageList.has(self, name: Name) -> Bool { @unreadable.has(name) }

pub fn DamageList.names(self) -> Set<Name> { @unreadable }

// Call this when a read of a release's record fails. One that was canceled says nothing about it.
pub fn note(name: Name, reason: LogLine) {
  if not tasks.is_canceled() and Damage.add(name) {
    Log.line("can't read the record of {name}: {reason}")
  }
}

pub fn is_readable(name: Name) -> Bool {
  tasks.isolated(
    () => store.read_state(database.state(), state => state.try_reading(name))
  ) catch e {
    note(name, "{e}")
    return false
  }

  true
}

// Lets each release go on once its record can be read again. Runs until it's canceled.
pub fn recheck() {
  claim never uses network except [saved_state.Store]

  while tasks.sleep(retry_interval) is :woke {
    for name in Damage.names() {
      if not is_readable(name) { continue }
      if Damage.unsaved(name) is some(ending) {
        dispatch.try_to_save(name, ending.outcome) catch _ { continue }
        Damage.mark_saved(name)
      }

      Damage.remove(name)
    }
  }
}
