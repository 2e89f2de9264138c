// The join between a row that's sent at 84,480 with bytes 100..150, and the next one.
fn join_to(time: Int, position: Int) -> Join {
  var progress = Progress { stream_id: 1 }
  _ = progress.pass(Row { stream_id: 1, time: 84_480, position: 100, size: 50 })
  progress.pass(Row { stream_id: 1, time, position, size: 7 })
}

test join_to {
  92_928, 150  => :seamless
  101_376, 150 => :seamless
  92_928, 151  => :gap(Gap { position: 150, size: 1 })
  92_928, 149  => :rewound
  92_927, 150  => :rewound
  0, 9000      => :rewound
}

test "an empty row that comes twice has gone back, though its position hasn't" {
  var progress = Progress { stream_id: 1 }
  row = Row { stream_id: 1, time: each(0, 8448), position: 0, size: 0 }
  expect progress.pass(row) == :seamless
  expect progress.pass(row) == :rewound
}
