import ./frame { Row }

fn arrival_at(clock: Counter) -> Arrival {
  row = Row { stream_id: 1, time: 0, position: 0, size: 0 }
  Arrival { marker: Marker { lane: 0, lane_count: 1, row }, clock }
}

test "a run starts again after a break of more than the limit and two frames" {
  run = Run(arrival_at(0), previous_stream: none)
  longest = 8448 + 1000 + 2 * 8448
  expect run.then(arrival_at(longest), 1000).first == 0
  expect run.then(arrival_at(longest + 1), 1000).first == longest + 1
}
