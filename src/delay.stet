// Estimates how long a line takes to reach a gallery, from the round trips of recent probes.

// Delays are whole milliseconds. With a finer unit, jitter would decide between neighbors, who
// should tie and take turns.
pub type Milliseconds = Size

pub const min_round_trips = 3  // With fewer, an outlier couldn't be told from the rest.
const max_round_trips = 9

// The latest round trips of one connection, oldest first.
pub type RoundTrips { pub readonly recent: List<Milliseconds> = [] }
  where recent.size <= max_round_trips

pub fn RoundTrips.new() -> RoundTrips { RoundTrips {} }

pub fn RoundTrips.add(edit self, round_trip: Milliseconds) {
  if @recent.size == max_round_trips { _ = @recent.remove(0) }
  @recent.push(round_trip)
}

// Half of the median round trip, or 0 until there are enough of them. Of two middle ones it takes
// the quicker, since a slow answer is the kind that can be faked.
pub fn RoundTrips.delay(self) -> Milliseconds {
  claim if @recent.size < 3 { result == 0 }

  // Slow answers can't raise the estimate unless they're the majority.
  claim if @recent.size >= 3 { 2 * @recent.count(trip => trip / 2 >= result) > @recent.size }

  // Quick ones can't lower it unless they're at least half.
  claim if @recent.size >= 3 {
    2 * @recent.count(trip => trip / 2 <= result) >= @recent.size
  }

  if @recent.size < min_round_trips { return 0 }
  @recent.sorted()[(@recent.size - 1) / 2] / 2
}
