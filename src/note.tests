test "frequencies get their usual names" {
  expect describe(440_000) == "A4 (440.0 Hz)"
  expect describe(261_626) == "C4 (261.6 Hz)"
  expect describe(246_942) == "B3 (246.9 Hz)"
  expect describe(27_500) == "A0 (27.5 Hz)"
  expect nearest(452_000).name() == "A4" and nearest(454_000).name() == "A#4"
}

test "a frequency between two notes is called sharp or flat" {
  expect describe(452_000) == "A4 (452.0 Hz, 47 cents sharp)"
  expect describe(550_000) == "C#5 (550.0 Hz, 14 cents flat)"
}

test "a pitch that's just short of halfway is named by the note below" {
  // An open pipe of 637 mm is 49.6 cents above C4, and 50.4 below C#4.
  expect describe(Pipe { length: 637 }.lowest_frequency()) == "C4 (269.2 Hz, 50 cents sharp)"
}

// How far `frequency` is above the note, as a ratio. This takes no logarithm, and doesn't round.
fn ratio_to(note: Note, frequency: Millihertz) -> F64 {
  F64(frequency) / (440_000.0 * 2.0.pow(F64(note.semitones - 57) / 12.0))
}

test "whatever a pipe sounds, it's named by the nearest note, and is out of tune from 10 cents" {
  is_capped = each(false, true)
  jumps = each(0..=2)
  for length in pipe.min_length..=pipe.max_length {
    frequency = Pipe { length, is_capped }.tone_after(jumps).frequency
    ratio = ratio_to(nearest(frequency), frequency)
    expect 2.0.pow(-50.0 / 1_200.0) <= ratio <= 2.0.pow(50.0 / 1_200.0)
    expect describe(frequency).starts_with("{nearest(frequency).name()} (")
    expect describe(frequency).ends_with(" sharp)") == (ratio >= 2.0.pow(10.0 / 1_200.0))
    expect describe(frequency).ends_with(" flat)") == (ratio <= 2.0.pow(-10.0 / 1_200.0))
  }
}

test "sharps and flats are read, even across an octave" {
  expect parse("a4") == concert_a
  expect ["f#3", "gb3", "bb2", "b2", "cb4", "b#3"].filter_map(word => parse(word)?.name())
    == ["F#3", "F#3", "A#2", "B2", "B3", "C4"]
  expect parse(each("", "a", "h4", "a#", "a44", "a##4", "#4", "é4")) is none
}

test "open pipes run from F1 to G#6, and capped ones an octave lower" {
  is_capped = each(false, true)
  var in_range = List<Text>()
  for semitones in -1..=120 {
    wanted = Note { semitones }
    cut = wanted.cut_pipe(is_capped) else continue
    expect nearest(cut.lowest_frequency()) == wanted
    expect not describe(cut.lowest_frequency()).contains("cents")
    in_range.push(wanted.name())
  }

  expect in_range.size == 64
  expect (in_range[0], in_range[63]) == if is_capped { ("F0", "G#5") } else { ("F1", "G#6") }
}

test "a pipe that's out of tune is transposed from its note's name" {
  expect transposed(Pipe { length: 500 }, 1) == Pipe { length: 464 }

  // The shortest pipe is a flat A6, which is beyond the notes that a pipe is cut to.
  expect transposed(Pipe { length: 100 }, -1) == Pipe { length: 103 }
  expect transposed(Pipe { length: 103 }, 1) is none
}

test "every pipe moves by just the interval, unless that takes it beyond F1 to G#6" {
  is_capped = each(false, true)
  interval: Interval = each(1..=12) * each(1, -1)
  lowest = if is_capped { 5 } else { 17 }  // A cap drops F1 to F0.
  for length in pipe.min_length..=pipe.max_length {
    tower = Pipe { length, is_capped }
    wanted = Note { semitones: nearest(tower.lowest_frequency()).semitones + interval }
    moved = transposed(tower, interval)
    expect (moved is not none) == (lowest <= wanted.semitones < lowest + 64)
    if moved is some(cut) {
      exact_length = ratio_to(wanted, 343_000_000) / (if is_capped { 4.0 } else { 2.0 })
      expect cut.is_capped == is_capped and (F64(cut.length) - exact_length).abs() <= 0.5
    }
  }
}

test "going one way and then back restores every pipe that was cut to a note" {
  // Its cap may have been put on or taken off since it was cut.
  (was_capped, is_capped) = (each(false, true), each(false, true))
  interval: Interval = each(1..=12) * each(1, -1)
  var restored = 0
  for semitones in -1..=120 {
    cut = Note { semitones }.cut_pipe(was_capped) else continue
    tower = Pipe { ..cut, is_capped }
    moved = transposed(tower, interval) else continue
    expect transposed(moved, -interval) == tower
    restored += 1
  }

  expect restored == 64 - interval.abs()
}
