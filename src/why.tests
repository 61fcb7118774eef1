import ./moor { at, blow, moor_of, scattered_moor, Structure }
import ./score
import ./square { Lane, Step }

fn sample() -> Moor {
  moor_of([
    (at(2, 1), :tower(Pipe { length: 4_000 })),
    (at(2, 2), :shutter(90)),
    (at(2, 9), :tower(Pipe { length: 1_200, is_capped: true })),
  ])
}

test "each gust of the cycle is listed, with what's left of it" {
  expect whole_cycle(sample(), at(2, 9)) == """
    2:9 has ann's capped pipe of 1200 mm, lowest note D2 (71.5 Hz, 47 cents flat).
    Its cap drops it an octave from D3, and allows only odd multiples.
    It speaks at 11 knots, and jumps to A3 at 31 and F4 at 51.
      beat 1   9 of a puff's 16 knots      silent
      beat 9   16 of a breeze's 26 knots   D2
      beat 17  9 of a puff's 16 knots      silent
      beat 25  25 of a squall's 40 knots   D2
    It's sheltered by 2:1, 2:2.
    To follow one gust, add its beat: why 2:9 BEAT
    """
}

test "a silence is traced to those who took the wind" {
  expect one_beat(sample(), at(2, 9), 17).lines()[2..].join("\n") == """
    A puff of 16 knots enters on beat 9, and gets here on beat 17.
      2:1   ann's open pipe takes 5, leaving 11
      2:2   ann's shutter takes 2, leaving 9
    It's silent: it needs 11 knots, and gets 9.
    With nothing upwind, it would sound.
    """
}

test "a silence may be nobody's fault" {
  expect one_beat(sample(), at(2, 1), 9).ends_with("""
    It's silent: it needs 18 knots, and gets 16.
    This gust would be too weak even with nothing upwind.
    """)
  expect one_beat(sample(), at(2, 1), 2).ends_with("""
    It's silent on beat 2, as no gust is there.
    Gusts cross it on beats 1 9 17 25.
    """)
}

test "a wrong note is put down to too much wind" {
  expect one_beat(sample(), at(2, 1), 17).ends_with("""
    It sounds F2 (85.8 Hz, 31 cents flat), overblown to 2 times its lowest frequency.
    It gets 40 knots, and keeps to its lowest note from 18 to 37.
    """)
  expect one_beat(sample(), at(2, 1), 1)
    .contains("It sounds F1 (42.9 Hz, 31 cents flat), as it was built to.")
}

test "a lane without gusts is said to have none" {
  var built = sample()
  built.weather.patterns[1] = [none; 32]
  expect whole_cycle(built, at(2, 9)).lines()[3..5]
    == ["No gust blows down lane 2.", "It's sheltered by 2:1, 2:2."]
  expect one_beat(built, at(2, 9), 17).ends_with("""
    It's silent on beat 17, as no gust is there.
    No gust blows down lane 2.
    """)
}

test "only a pipe can be asked about" {
  place = at(2, each(2, 3))
  expect whole_cycle(sample(), place) fails Refusal { .. }
  expect one_beat(sample(), place, 1) fails Refusal { .. }
}

test "works in other lanes, or downwind, are never blamed" {
  built = moor_of([
    (at(2, 1), :shutter(0)),
    (at(3, 5), :tower(Pipe { length: 780 })),
    (at(3, 6), :shutter(0)),
    (at(4, 4), :shutter(0)),
  ])
  expect whole_cycle(built, at(3, 5)).contains("\nNothing shelters it.\n")
  expect not one_beat(built, at(3, 5), 5).contains("shutter")
}

test "a shutter that's fully open isn't blamed for a silence" {
  built = moor_of([(at(3, 1), :shutter(100)), (at(3, 5), :tower(Pipe { length: 4_000 }))])
  expect whole_cycle(built, at(3, 5)).contains("16 of a puff's 16 knots     silent")
  expect not whole_cycle(built, at(3, 5)).contains("sheltered by")
}

test "a work is said to shelter a pipe exactly if, by itself, it would take some of its wind" (
  seed: u64,
  place: Square,
  tower: Pipe,
) {
  var built = scattered_moor(seed), shelters = List<Text>()
  built.works[place] = moor.Work { builder: "bob", structure: :tower(tower) }
  for other in built.works.keys().sorted() {
    alone = moor_of([(other, built.works[other].structure)])
    if alone.wind_at(place, 16) < 16 { shelters.push(other.name()) }
  }

  blame = if shelters.is_empty() {
    "Nothing shelters it."
  } else {
    "It's sheltered by {shelters.join(", ")}."
  }

  expect whole_cycle(built, place).lines().filter(line => line.contains("shelter")) == [blame]
}

test "an explanation names the note that's in the score, and is silent when the score is" (
  lane: Lane,
  step: Step,
  tower: Pipe,
  others: List<(Step, Structure)>,
) {
  place = at(lane, step)
  var built = moor_of(others.map(((other, structure)) => (at(lane, other), structure)))
  built.works[place] = moor.Work { builder: "bob", structure: :tower(tower) }
  expect_why_to_match_score(built, place)
}

// This compares the two texts that a player reads.
fn expect_why_to_match_score(built: Moor, place: Square) {
  summary = whole_cycle(built, place).lines().map(line => line.words().list().join(" "))
  calm = "No gust blows down lane {place.lane}."
  is_calm = built.weather.patterns[place.lane - 1].all(gust => gust is none)
  expect summary.has(calm) == is_calm

  for beat in 1..=32 {
    labels = score.line_after(built, beat - 1).cut_last('|').1 else panic("a line has a roll")
    story = one_beat(built, place, beat)
    expect story.contains(calm) == is_calm
    row = summary.first_where(line => line.starts_with("beat {beat} "))
    match labels.split(',').first_where(label => label.ends_with(" {place.name()}")) {
      none => {
        expect story.contains("It's silent") and not story.contains("It sounds")
        expect row?.ends_with("silent") else story.contains("no gust is there")
      }
      some(label) => {
        name = label.trim().cut(' ').0.cut('^').0.trim_suffix("c")
        expect story.contains("It sounds {name} (") and not story.contains("It's silent")
        expect story.contains("overblown") == label.contains("^")
        expect row?.trim_suffix(", overblown").ends_with(" {name}") == true
      }
    }
  }
}

// Returns the number that follows the first `words` in the text.
fn number_after(text: Str, words: Str) -> Int {
  rest = text.cut_text(words).1 else panic("the words aren't there")
  rest.words().first()?.trim_chars(ascii_set(",.")).to_int() else panic("no number follows")
}

test "with every lane in use, an explanation matches the score and accounts for all of the wind" (
  seed: u64,
  lane: Lane,
  step: Step,
  tower: Pipe,
) {
  place = at(lane, step)
  var built = scattered_moor(seed)
  built.works[place] = moor.Work { builder: "bob", structure: :tower(tower) }
  expect_why_to_match_score(built, place)

  var upwind = List<Text>()
  for earlier in 1..step {
    if built.works.has(at(lane, earlier)) { upwind.push("{lane}:{earlier}") }
  }

  for index, sounds in blow(built, lane, 64)[32..] {
    story = one_beat(built, place, index + 1)
    if story.contains("no gust is there") { continue }
    thefts = story.lines().filter(line => line.contains(" takes "))
    expect thefts.map(line => "{line.trim().cut(' ').0}") == upwind

    var wind = number_after(story.cut_text("\nA ").1 else "", " of ")
    for line in thefts {
      expect number_after(line, " takes ") >= 0
      wind -= number_after(line, " takes ")
      expect number_after(line, " leaving ") == wind
    }

    match sounds.first_where(sound => sound.0 == step) {
      some((_, modeled, _)) => expect number_after(story, "It gets ") == wind and wind == modeled
      none => expect story.contains(" knots, and gets {wind}.\n")
        and wind < number_after(story, "it needs ")
    }
  }
}
