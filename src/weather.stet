// The gusts, which repeat every cycle. Each keeps to its lane, and moves one step on every beat.
import ./pipe { Knots }
import ./square { Lane, Square }

pub const beats = 32  // In one cycle.

pub type Beat = Int where 1 <= it <= beats

pub table Gust | symbol: Str | knots: Knots {
  puff         | "p"         | 16
  breeze       | "b"         | 26
  squall       | "s"         | 40
  gale         | "G"         | 58
}

// What enters one lane on each beat. None is a lull.
pub type Pattern = [Gust?; beats]

pub data Weather { patterns: [Pattern; square.lanes] }

// The quiet lanes suit melodies, and the busy ones rhythms.
const common_symbols: [Str; square.lanes] = [
  "b...............b...............",
  "b.......p.......s.......p.......",
  "b...p...b...p...s...p...b...p...",
  "s..p..b.b..p..b.s..p..b.b..p..b.",
  "..b...p...b...p...b...p...s...p.",
  "b.....b......s.....b......p.....",
  "s...............s.......b.......",
  "G...............................",
]

pub const common: Weather = parse_common()

fn parse_common() -> Weather {
  var patterns: [Pattern; square.lanes] = [[none; beats]; square.lanes]
  for index, row in common_symbols {
    patterns[index] = parse_pattern(row) else panic("the common's symbols are patterns")
  }

  Weather { patterns }
}

// Reads 1 to 32 symbols, in either case. Any beats that remain are lulls.
pub fn parse_pattern(word: Str) -> Pattern? {
  if not 1 <= word.size <= beats { return none }
  var pattern: Pattern = [none; beats]
  for index, symbol in word.bytes {
    if symbol == '.' { continue }
    pattern[index] = try Gust.all.first_where(gust => gust.symbol.equals_no_case_ascii([symbol]))
  }

  pattern
}

pub fn symbols(pattern: Pattern) -> Text { pattern.map(gust => gust?.symbol else ".").join("") }

pub fn Weather.entering(self, lane: Lane, beat: Beat) -> Gust? { @patterns[lane - 1][beat - 1] }

pub fn Weather.strongest(self, lane: Lane) -> Knots {
  var knots: Knots = 0
  for beat in 1..=beats {
    if @entering(lane, beat) is some(gust) { knots = max(knots, gust.knots) }
  }

  knots
}

// Returns the beat of the cycle, once `elapsed` beats have gone by since the first.
pub fn beat_after(elapsed: Size) -> Beat { elapsed % beats + 1 }

// Returns the beat on which a gust entered its lane, if it crosses `place` on `beat`.
pub fn entry_beat(place: Square, beat: Beat) -> Beat { (beat - place.step).floor_mod(beats) + 1 }

pub fn Weather.crossing(self, place: Square, beat: Beat) -> Gust? {
  @entering(place.lane, entry_beat(place, beat))
}

// **Timing.** A gust is as many beats later at a square as that square is steps further downwind.
pub proof fn distance_sets_the_timing(weather: Weather, near: Square, far: Square, elapsed: u32) {
  require near.lane == far.lane, near.step <= far.step

  claim weather.crossing(far, beat_after(Int(elapsed) + far.step - near.step))
    == weather.crossing(near, beat_after(elapsed))
}

pub fn Weather.chart(self) -> Text {
  var lines: List<Text> = [
    "Gusts enter at step 1 on these beats, and move one step a beat.",
    "  beat    1       9       17      25",
  ]
  for index, pattern in @patterns { lines.push("  lane {index + 1}  {symbols(pattern)}") }
  strengths = Gust.all.map(gust => "{gust.symbol} {gust.name} {gust.knots}")
  lines.push("In knots: {strengths.join(", ")}.")
  lines.join("\n")
}

test "the common's weather has a gust or a lull for every lane and beat" {
  expect common_symbols.all(row => row.size == beats)
  lane = each(1..=square.lanes)
  for beat in 1..=beats {
    expect (common.entering(lane, beat)?.symbol else ".").bytes
      == [common_symbols[lane - 1][beat - 1]]
  }
}

test "a gust is at step 1 on the beat that it enters, and may finish in the next cycle" {
  expect common.crossing(Square { lane: 8, step: 1 }, 1) == :gale
  expect common.crossing(Square { lane: 8, step: 32 }, 32) == :gale
  expect common.crossing(Square { lane: 8, step: 2 }, 1) is none
  expect common.crossing(Square { lane: 2, step: 20 }, 4) == :squall  // It entered on beat 17.
}

test "a pattern is read back from its symbols, in either case" (pattern: Pattern) {
  expect parse_pattern(symbols(pattern)) == pattern
  expect parse_pattern(symbols(pattern).lower_ascii()) == pattern
}
