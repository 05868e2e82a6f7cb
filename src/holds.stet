// The releases that are held: a `CANCEL` or a `CLOSE` has named them, and that may not be on disk
// yet, so they mustn't be planned or expire. The holds themselves aren't saved.
//
// A panic in a method that edits them would end the process.
must only panic explicitly

import tasks
import ./protocol { Name }
import ./state { Closure }

pub shared port Holds = HoldList {
  names,
  add_cancellation,
  remove_cancellation,
  has_cancellation,
  cancellations,
  add_closure,
  remove_closure,
  closure,
  closures,
  lock,
  unlock_all,
}

pub const unlocked = tasks.Notify.new()

// A release is `locked` while its plan or its expiry is being saved.
pub type HoldList {
  to_cancel: Set<Name> = Set(),
  to_close: Map<Name, Closure> = Map(),
  locked: Set<Name> = Set(),
}
  // Whichever comes first, a hold or a lock, shuts the other out.
  claim every name in @locked { not @to_cancel.has(name) and not @to_close.has(name) }

pub fn HoldList.new() -> HoldList {
  claim result.to_cancel.is_empty() and result.to_close.is_empty() and result.locked.is_empty()

  HoldList {}
}

// Every release that's held, for either reason.
pub fn HoldList.names(self) -> Set<Name> {
  claim every name: Name {
    result.has(name) == (@to_cancel.has(name) or @to_close.has(name))
  }

  @to_cancel.union(Set.of(@to_close.keys()))
}

// Returns false, and holds nothing, while this release is locked.
pub fn HoldList.add_cancellation(edit self, name: Name) -> Bool {
  claim result == not @locked.has(name) and @locked == old @locked and @to_close == old @to_close
  claim every each: Name {
    @to_cancel.has(each) == ((old @to_cancel).has(each) or (result and each == name))
  }

  if @locked.has(name) { return false }
  @to_cancel.add(name)
  true
}

pub fn HoldList.remove_cancellation(edit self, name: Name) {
  claim @locked == old @locked and @to_close == old @to_close
  claim every each: Name {
    @to_cancel.has(each) == ((old @to_cancel).has(each) and each != name)
  }

  @to_cancel.swap_remove(name)
}

pub fn HoldList.has_cancellation(self, name: Name) -> Bool { @to_cancel.has(name) }

pub fn HoldList.cancellations(self) -> List<Name> { @to_cancel.keys() }

// Returns the closure that's now held, which is an earlier one if there was one. Returns none, and
// holds nothing, while this release is locked.
pub fn HoldList.add_closure(edit self, name: Name, closure: Closure) -> Closure? {
  claim (result is none) == @locked.has(name) and result == @to_close.get(name)
  claim @locked == old @locked and @to_cancel == old @to_cancel
  claim every each: Name {
    if each != name or (old @to_close).has(each) {
      @to_close.get(each) == (old @to_close).get(each)
    }
  }

  if @locked.has(name) { return none }
  @to_close.get_or_insert(name, closure)
}

pub fn HoldList.remove_closure(edit self, name: Name) {
  claim @locked == old @locked and @to_cancel == old @to_cancel
  claim every each: Name {
    @to_close.get(each) == if each == name { none } else { (old @to_close).get(each) }
  }

  @to_close.swap_remove(name)
}

pub fn HoldList.closure(self, name: Name) -> Closure? { @to_close.get(name) }

pub fn HoldList.closures(self) -> List<Name> { @to_close.keys() }

// Keeps a release from being held until `unlock_all`. Returns false if it's held already.
pub fn HoldList.lock(edit self, name: Name) -> Bool {
  claim result == not (@to_cancel.has(name) or @to_close.has(name))
  claim @to_cancel == old @to_cancel and @to_close == old @to_close
  claim every each: Name {
    @locked.has(each) == ((old @locked).has(each) or (result and each == name))
  }

  if @to_cancel.has(name) or @to_close.has(name) { return false }
  @locked.add(name)
  true
}

pub fn HoldList.unlock_all(edit self) {
  claim @locked.is_empty() and @to_cancel == old @to_cancel and @to_close == old @to_close

  @locked = Set()
  unlocked.wake_all()
}
