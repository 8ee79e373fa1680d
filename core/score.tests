fn part_at(ticks: [u32]) -> Part {
  Part { instrument: :bell, wind_up_ms: 100, notes: ticks.map(tick => Note { tick, pitch: 60 }) }
}

test "a part may be empty or have chords, but can't go back in time" {
  expect part_at([]).misplaced_note() is none
  expect part_at([0, 480, 480, 481]).misplaced_note() is none
  expect part_at([0, 480, 479, 0]).misplaced_note() == 2
}
