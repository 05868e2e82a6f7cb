fn delay_after(round_trips: [Milliseconds]) -> Milliseconds {
  var trips = RoundTrips.new()
  for round_trip in round_trips { trips.add(round_trip) }
  trips.delay()
}

test "a connection has no delay until it has answered three probes" {
  expect delay_after([]) == 0
  expect delay_after([80, 80]) == 0
  expect delay_after([80, 80, 80]) == 40
}

test "outliers on either side are discounted" {
  expect delay_after([80, 5_000, 82]) == 41
  expect delay_after([0, 80, 80]) == 40
  expect delay_after([80, 900, 80, 900]) == 40
  expect delay_after([900, 80, 900, 80, 900, 80, 900, 80, 80]) == 40
}

test "a lasting change shows after five round trips" {
  expect delay_after(List.filled(50, 200) + List.filled(4, 20)) == 100
  expect delay_after(List.filled(50, 200) + List.filled(5, 20)) == 10
}

test "only the latest nine round trips count" (
  older: List<Milliseconds>,
  latest: [Milliseconds; 9],
) {
  expect delay_after(older + latest) == latest.sorted()[4] / 2
}
