// The releases that mustn't be planned, because their cancellations may not be on disk yet. These
// aren't saved.
//
// A panic in a method that edits them would end the process.
must only panic explicitly

import tasks
import ./protocol { Name }

pub shared port Holds = HoldList { add, remove, has, names, start_planning, end_planning }

pub const planning_ended = tasks.Notify.new()

// `planning` has the release whose plan is being saved, or those whose expiry is.
pub type HoldList { held: Set<Name> = Set(), planning: Set<Name> = Set() }
  // Whichever comes first, a hold or a plan, shuts the other out.
  claim every name in @planning { not @held.has(name) }

pub fn HoldList.new() -> HoldList {
  claim result.held.is_empty() and result.planning.is_empty()

  HoldList {}
}

// Returns false, and holds nothing, while this release's plan is being saved.
pub fn HoldList.add(edit self, name: Name) -> Bool {
  claim result == not @planning.has(name) and @planning == old @planning
  claim every each: Name {
    @held.has(each) == ((old @held).has(each) or (result and each == name))
  }

  if @planning.has(name) { return false }
  @held.add(name)
  true
}

pub fn HoldList.remove(edit self, name: Name) {
  claim @planning == old @planning
  claim every each: Name { @held.has(each) == ((old @held).has(each) and each != name) }

  @held.swap_remove(name)
}

pub fn HoldList.has(self, name: Name) -> Bool { @held.has(name) }

pub fn HoldList.names(self) -> Set<Name> { @held }

// Returns false if the release is held.
pub fn HoldList.start_planning(edit self, name: Name) -> Bool {
  claim result == not @held.has(name) and @held == old @held
  claim every each: Name {
    @planning.has(each) == ((old @planning).has(each) or (result and each == name))
  }

  if @held.has(name) { return false }
  @planning.add(name)
  true
}

pub fn HoldList.end_planning(edit self) {
  claim @planning.is_empty() and @held == old @held

  @planning = Set()
  planning_ended.wake_all()
}
