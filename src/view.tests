import ./moor { at, moor_of, scattered_moor }
import ./pipe { Pipe }
import ./score { modeled_songs, song_in }

fn sample() -> Moor {
  moor_of([
    (at(2, 3), :tower(Pipe { length: 780 })),
    (at(2, 5), :tower(Pipe { length: 4_000, is_capped: true })),
    (at(2, 8), :shutter(50)),
    (at(2, 10), :tower(Pipe { length: 2_000 })),
    (at(2, 12), :shutter(50)),
    (at(8, 32), :tower(Pipe { length: 100 })),
  ])
}

test "the map shows what stands, and the shelter behind it" {
  expect map(sample()).lines()[..9].join("\n") == """
    step    1       5       9       13      17      21      25      29
    lane 1  ~ ~ ~ ~ ~ ~ ~ ~ ~ ~ ~ ~ ~ ~ ~ ~ ~ ~ ~ ~ ~ ~ ~ ~ ~ ~ ~ ~ ~ ~ ~ ~
    lane 2  = = O = C ~ ~ # - o - # . . . . . . . . . . . . . . . . . . . .
    lane 3  = = = = = = = = = = = = = = = = = = = = = = = = = = = = = = = =
    lane 4  = = = = = = = = = = = = = = = = = = = = = = = = = = = = = = = =
    lane 5  = = = = = = = = = = = = = = = = = = = = = = = = = = = = = = = =
    lane 6  = = = = = = = = = = = = = = = = = = = = = = = = = = = = = = = =
    lane 7  = = = = = = = = = = = = = = = = = = = = = = = = = = = = = = = =
    lane 8  = = = = = = = = = = = = = = = = = = = = = = = = = = = = = = = O
    """
}

test "the map shows the moor's own wind" {
  var built = sample()
  built.weather.patterns[0] = [none; 32]
  built.weather.patterns[2] = [:puff; 32]
  expect map(built).lines()[1] == "lane 1 {" .".repeat(32)}"
  expect map(built).lines()[3] == "lane 3 {" -".repeat(32)}"
}

test "a lane's details say what each pipe sings" {
  expect lane_details(:common, sample(), 2, _ => false).lines()[2..].join("\n") == """
    2:3   ann's open pipe of 780 mm, lowest note A3 (219.9 Hz)
          sings A3 on beats 3 11 27, and A4 on beat 19
    2:5   ann's capped pipe of 4000 mm, lowest note F0 (21.4 Hz, 31 cents flat)
          sings F0 on beats 5 21
    2:8   ann's shutter, 50% open
    2:10  ann's open pipe of 2000 mm, lowest note F2 (85.8 Hz, 31 cents flat)
          never sounds
    2:12  ann's shutter, 50% open
    """
}

test "the map's symbols for wind mean what the legend says" {
  wind = each(0..=pipe.max_knots)
  shortest = Pipe { length: pipe.min_length }.tone_in(wind)
  longest = Pipe { length: pipe.max_length }.tone_in(wind)
  expect (wind_symbol(wind) == ".") == (shortest is none)
  expect (wind_symbol(wind) is "~" | "=") == (longest is not none)
  expect (wind_symbol(wind) == "=") == (shortest is some(tone) and tone.multiple > 1)
}

test "the map and a lane's list agree with the score about each pipe" (seed: u64, lane: Lane) {
  built = scattered_moor(seed)
  songs = modeled_songs(built)
  lines = lane_details(:common, built, lane, _ => false).lines()
  for step in 1..=32 {
    place = at(lane, step)
    tower = built.pipe_at(place) else continue
    entry =
      lines.find_where(line => line.starts_with("{place.name()} ")) else panic("a pipe is listed")
    expect song_in(lines[entry + 1]) == songs.get(place)

    letter = if tower.is_capped { "C" } else { "O" }
    expect lines[1].words().get(1 + step)
      == if songs.has(place) { letter } else { letter.lower_ascii() }
  }
}

test "the fullest moors come first, with ties in alphabetical order" {
  expect moors([("cy", 9), ("dee", 0), ("bob", 10), ("anna", 9), ("ann", 9)])
    == "bob 10\nann 9\nanna 9\ncy 9\ndee 0"
}

test "twenty moors are listed, and the rest are counted" {
  founded = each(1, 19, 20, 21, 25, 1_000)
  census = List<(Name, Int)>.filled_by(founded, i => ("name-{i}", i))
  var expected = List.filled_by(min(founded, 20), i => "name-{founded - 1 - i} {founded - 1 - i}")
  if founded > 20 { expected.push("and {founded - 20} more") }
  expect moors(census) == expected.join("\n")
}
