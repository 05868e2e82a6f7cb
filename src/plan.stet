// Decides when each gallery's copy leaves, and in what order.
//
// Every copy should arrive `cap` after the plan's start, so one leaves its head start before that.
// That point doesn't depend on who is connected, so no gallery can move another's copy.
import server/store
import ./delay { Milliseconds }

pub const max_cap = 2_000

// The largest head start that a gallery can earn, in milliseconds.
pub type Cap = Int where 0 <= it <= max_cap

// A gallery that's connected, with the delay of each of its connections. `last_turn` is the number
// of the latest plan in which it went first in a tie, or 0 if it never has.
pub data Candidate { gallery: Text, delays: List<Milliseconds>, last_turn: Size }
  where delays.size > 0

pub data Slot { gallery: Text, delay: Milliseconds, head_start: Milliseconds, last_turn: Size }

// The slots are in the order of sending.
pub type Plan { pub readonly start: Moment, pub readonly cap: Cap, pub readonly slots: List<Slot> }
  // No head start exceeds the cap.
  claim every slot in @slots { slot.head_start <= @cap }

pub Plan is store.Row

// A gallery is as near as its quickest connection, so a slow decoy earns it nothing.
fn slot_for(candidate: Candidate, cap: Cap) -> Slot {
  claim result.gallery == candidate.gallery and result.last_turn == candidate.last_turn
  claim candidate.delays.has(result.delay)
  claim every each in candidate.delays { result.delay <= each }
  claim result.head_start == if result.delay < cap { result.delay } else { cap }

  delay = candidate.delays.min() else panic("a candidate has a connection")
  Slot {
    gallery: candidate.gallery,
    delay,
    head_start: min(delay, cap),
    last_turn: candidate.last_turn,
  }
}

// Whatever an extra connection's delay is, the gallery's head start doesn't grow.
pub proof fn extra_connection_earns_nothing(alone: Candidate, with_more: Candidate, cap: Cap) {
  require every delay in alone.delays { with_more.delays.has(delay) }

  claim slot_for(with_more, cap).head_start <= slot_for(alone, cap).head_start
}

pub fn Plan.new(candidates: [Candidate], start: Moment, cap: Cap) -> Plan {
  claim result.start == start and result.cap == cap

  // Each gallery has one slot.
  claim is_permutation(result.slots, candidates.map(candidate => slot_for(candidate, cap)))
  claim if candidates.all_distinct(candidate => candidate.gallery) { result.has_one_slot_each() }

  // The farthest goes first, and in a tie, the one that has waited longest for its turn.
  claim result.is_in_order()

  var slots = candidates.map(candidate => slot_for(candidate, cap))
  slots.sort_by(slot => (-slot.head_start, slot.last_turn))
  Plan { start, cap, slots }
}

pub spec fn Plan.has_one_slot_each(self) -> Bool { @slots.all_distinct(slot => slot.gallery) }

pub spec fn Plan.is_in_order(self) -> Bool {
  every i in 0..@slots.size {
    every j in i + 1..@slots.size { may_precede(@slots[i], @slots[j]) }
  }
}

spec fn may_precede(first: Slot, second: Slot) -> Bool {
  first.head_start > second.head_start
    or (first.head_start == second.head_start and first.last_turn <= second.last_turn)
}

// How long after the start a slot's copy leaves.
pub fn Plan.offset(self, slot: Slot) -> Duration {
  proved require @slots.has(slot)

  // No copy is planned before the start, or more than the cap ahead of another.
  claim 0 <= result.micros() <= @cap * 1_000

  // The expected arrivals line up, for every gallery within the cap.
  claim result.micros() + slot.head_start * 1_000 == @cap * 1_000

  Duration.from_ms(@cap - slot.head_start)
}

// No copy is planned for later than this.
pub fn Plan.end(self) -> Moment { @start + Duration.from_ms(@cap) }

// The galleries that go first in a tie, and so use up their turn.
pub fn Plan.tie_winners(self) -> List<Text> {
  proved require @is_in_order()

  claim every gallery: Text { result.has(gallery) == @is_tie_winner(gallery) }

  var winners = List<Text>()
  for i, slot in @slots {
    invariant every gallery: Text {
      winners.has(gallery) == any j in 0..i { @slots[j].gallery == gallery and @leads_a_tie(j) }
    }

    is_first = @slots.get(i - 1)?.head_start != slot.head_start
    is_tied = @slots.get(i + 1)?.head_start == slot.head_start
    if is_first and is_tied { winners.push(slot.gallery) }
  }

  winners
}

pub spec fn Plan.is_tie_winner(self, gallery: Str) -> Bool {
  any i in 0..@slots.size { @slots[i].gallery == gallery and @leads_a_tie(i) }
}

// No earlier slot has the same head start as this one, and a later one does.
spec fn Plan.leads_a_tie(self, at: Int) -> Bool {
  require 0 <= at < @slots.size

  (every i in 0..at { @slots[i].head_start != @slots[at].head_start })
    and any i in at + 1..@slots.size { @slots[i].head_start == @slots[at].head_start }
}
