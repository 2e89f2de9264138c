// A fiber's lag was `old_lag` up to its frame 9, and it has just had a good frame 12.
fn slip(old_lag: Int, new_lag: Int) -> (Break, Run) {
  own = run_to(12, new_lag)
  (Break { end: own.last, before_slip: run_to(9, old_lag) }, own)
}

fn run_to(frame: Int, lag: Int) -> Run {
  Run { stream_id: 1, first: 0, last: frame * frame_bits + lag, lag, previous_stream: none }
}

test "a fiber that seems late waits for the witness to reach its first row after the break" {
  (last_break, own) = slip(0, 5000)
  expect not last_break.is_passed_by(run_to(11, 0), own, 1000)
  expect last_break.is_passed_by(run_to(12, 0), own, 1000)
}

test "it also waits for the witness to pass the latest moment at which samples could be added" {
  // That's when frame 12 would have come, at the old lag.
  (last_break, own) = slip(frame_bits - block_bits, 50_000)
  expect not last_break.is_passed_by(run_to(12, 0), own, 1000)
  expect last_break.is_passed_by(run_to(12, 1), own, 1000)
}

test "but it only waits three frames for that" {
  (last_break, _) = slip(10 * frame_bits, 20 * frame_bits)
  expect not last_break.is_passed_by(run_to(15, 0), run_to(14, 20 * frame_bits), 1000)
  expect last_break.is_passed_by(run_to(15, 0), run_to(15, 20 * frame_bits), 1000)
}

test "a fiber that seems early waits for the witness to pass the moment of an overrun" {
  (last_break, own) = slip(5000, 0)
  expect not last_break.is_passed_by(run_to(11, block_bits), own, 1000)
  expect last_break.is_passed_by(run_to(11, block_bits + 1), own, 1000)
}

test "it also waits for the witness to pass the row that was cut, or else for the limit" {
  (last_break, own) = slip(5000, 0)
  expect not last_break.is_passed_by(run_to(10, frame_bits + block_bits + 1000), own, 1000)
  expect last_break.is_passed_by(run_to(10, frame_bits + block_bits + 1001), own, 1000)
  expect last_break.is_passed_by(run_to(11, 500), own, 1000)
}
