// The gusts, which repeat every cycle. Each keeps to its lane, and moves one step on every beat.
import ./pipe { Knots }
import ./square { Lane, Square }

pub const beats = 32  // In one cycle.

pub type Beat = Int where 1 <= it <= beats

pub table Gust | symbol: Str | knots: Knots {
  puff         | "p"         | 16
  breeze       | "b"         | 26
  squall       | "s"         | 40
  gale         | "G"         | 58
}

// What enters each lane on each beat. The quiet lanes suit melodies, and the busy ones rhythms.
const pattern: List<Text> = [
  "b...............b...............",
  "b.......p.......s.......p.......",
  "b...p...b...p...s...p...b...p...",
  "s..p..b.b..p..b.s..p..b.b..p..b.",
  "..b...p...b...p...b...p...s...p.",
  "b.....b......s.....b......p.....",
  "s...............s.......b.......",
  "G...............................",
]

pub fn entering(lane: Lane, beat: Beat) -> Gust? {
  symbol = pattern[lane - 1][beat - 1]
  Gust.all.first_where(gust => gust.symbol[0] == symbol)
}

pub fn strongest(lane: Lane) -> Knots {
  var knots: Knots = 0
  for beat in 1..=beats {
    if entering(lane, beat) is some(gust) { knots = max(knots, gust.knots) }
  }

  knots
}

// Returns the beat of the cycle, once `elapsed` beats have gone by since the first.
pub fn beat_after(elapsed: Size) -> Beat { elapsed % beats + 1 }

// Returns the beat on which a gust entered its lane, if it crosses `place` on `beat`.
pub fn entry_beat(place: Square, beat: Beat) -> Beat { (beat - place.step).floor_mod(beats) + 1 }

pub fn crossing(place: Square, beat: Beat) -> Gust? {
  entering(place.lane, entry_beat(place, beat))
}

// **Timing.** A gust is as many beats later at a square as that square is steps further downwind.
pub proof fn distance_sets_the_timing(near: Square, far: Square, elapsed: u32) {
  require near.lane == far.lane, near.step <= far.step

  claim crossing(far, beat_after(Int(elapsed) + far.step - near.step))
    == crossing(near, beat_after(elapsed))
}

pub fn chart() -> Text {
  var lines: List<Text> = [
    "Gusts enter at step 1 on these beats, and move one step a beat.",
    "  beat    1       9       17      25",
  ]
  for index, row in pattern { lines.push("  lane {index + 1}  {row}") }
  strengths = Gust.all.map(gust => "{gust.symbol} {gust.name} {gust.knots}")
  lines.push("In knots: {strengths.join(", ")}.")
  lines.join("\n")
}

test "the pattern has a gust or a lull for every lane and beat" {
  expect pattern.size == square.lanes and pattern.all(row => row.size == beats)
  lane = each(1..=square.lanes)
  for beat in 1..=beats {
    expect (entering(lane, beat)?.symbol else ".").bytes == [pattern[lane - 1][beat - 1]]
  }
}

test "a gust is at step 1 on the beat that it enters, and may finish in the next cycle" {
  expect crossing(Square { lane: 8, step: 1 }, 1) == :gale
  expect crossing(Square { lane: 8, step: 32 }, 32) == :gale
  expect crossing(Square { lane: 8, step: 2 }, 1) is none
  expect crossing(Square { lane: 2, step: 20 }, 4) == :squall  // It entered on beat 17.
}
