// The releases that mustn't be planned, because their cancellations or closures may not be on disk
// yet. These aren't saved.
//
// A panic in a method that edits them would end the process.
must only panic explicitly

import tasks
import ./protocol { Name }
import ./state { Closure }

pub shared port Holds = HoldList {
  add,
  remove,
  has,
  names,
  add_closure,
  remove_closure,
  closure,
  closing,
  start_planning,
  end_planning,
}

pub const planning_ended = tasks.Notify.new()

// `held` has the releases to cancel, and `closures` those to close. `planning` has the release
// whose plan is being saved, or those whose expiry is.
pub type HoldList {
  held: Set<Name> = Set(),
  closures: Map<Name, Closure> = Map(),
  planning: Set<Name> = Set(),
}
  // Whichever comes first, a hold or a plan, shuts the other out.
  claim every name in @planning { not @held.has(name) and not @closures.has(name) }

pub fn HoldList.new() -> HoldList {
  claim result.held.is_empty() and result.closures.is_empty() and result.planning.is_empty()

  HoldList {}
}

// Returns false, and holds nothing, while this release's plan is being saved.
pub fn HoldList.add(edit self, name: Name) -> Bool {
  claim result == not @planning.has(name)
    and @planning == old @planning
    and @closures == old @closures
  claim every each: Name {
    @held.has(each) == ((old @held).has(each) or (result and each == name))
  }

  if @planning.has(name) { return false }
  @held.add(name)
  true
}

pub fn HoldList.remove(edit self, name: Name) {
  claim @planning == old @planning and @closures == old @closures
  claim every each: Name { @held.has(each) == ((old @held).has(each) and each != name) }

  @held.swap_remove(name)
}

pub fn HoldList.has(self, name: Name) -> Bool { @held.has(name) }

pub fn HoldList.names(self) -> Set<Name> { @held }

// Returns the closure that's now held, which is an earlier one if there was one. Returns none, and
// holds nothing, while this release's plan is being saved.
pub fn HoldList.add_closure(edit self, name: Name, closure: Closure) -> Closure? {
  claim (result is none) == @planning.has(name) and result == @closures.get(name)
  claim @planning == old @planning and @held == old @held
  claim every each: Name {
    if each != name or (old @closures).has(each) {
      @closures.get(each) == (old @closures).get(each)
    }
  }

  if @planning.has(name) { return none }
  @closures.get_or_insert(name, closure)
}

pub fn HoldList.remove_closure(edit self, name: Name) {
  claim @planning == old @planning and @held == old @held
  claim every each: Name {
    @closures.get(each) == if each == name { none } else { (old @closures).get(each) }
  }

  @closures.swap_remove(name)
}

pub fn HoldList.closure(self, name: Name) -> Closure? { @closures.get(name) }

pub fn HoldList.closing(self) -> List<Name> { @closures.keys() }

// Returns false if the release is held, for either reason.
pub fn HoldList.start_planning(edit self, name: Name) -> Bool {
  claim result == not (@held.has(name) or @closures.has(name))
  claim @held == old @held and @closures == old @closures
  claim every each: Name {
    @planning.has(each) == ((old @planning).has(each) or (result and each == name))
  }

  if @held.has(name) or @closures.has(name) { return false }
  @planning.add(name)
  true
}

pub fn HoldList.end_planning(edit self) {
  claim @planning.is_empty() and @held == old @held and @closures == old @closures

  @planning = Set()
  planning_ended.wake_all()
}
