const open = Pipe { length: 1_000 }
const capped = Pipe { length: 1_000, is_capped: true }

test "a meter of open pipe sounds 171.5 Hz, and a cap drops that an octave" {
  expect open.lowest_frequency() == 171_500
  expect capped.lowest_frequency() == 85_750
}

test "a meter of pipe speaks at 10 knots, and jumps at 30 and 50" {
  winds: List<Knots> = [0, 9, 10, 29, 30, 49, 50, 60]
  expect winds.map(wind => open.tone_in(wind)?.multiple else 0) == [0, 0, 1, 1, 2, 2, 3, 3]
  expect winds.map(wind => capped.tone_in(wind)?.multiple else 0) == [0, 0, 1, 1, 3, 3, 5, 5]
  expect capped.tone_in(30)?.frequency == 257_250
}

test "the longest pipe needs more wind than the shortest" {
  expect Pipe { length: min_length }.knots_to_speak() == 8
  expect Pipe { length: max_length }.knots_to_speak() == 18
}
