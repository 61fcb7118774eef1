// Explains why a pipe sounds as it does. The verdict always comes from `Moor.sound_at`, which the
// score uses too.
import ./moor { Moor, Sound }
import ./note
import ./pipe { Jumps, Knots, Pipe }
import ./refusal { Refusal }
import ./square { Lane, Square }
import ./weather { Beat }
import ./wording

// Goes through every gust that crosses the pipe in a cycle.
pub fn whole_cycle(moor: Moor, place: Square) -> Text {
  // **Why.** Any pipe can be asked about, and the answer has a row for each gust.
  claim succeeds == (moor.pipe_at(place) is not none)
  claim if succeeds {
    every beat: Beat {
      if moor.weather.crossing(place, beat) is not none {
        result.contains(gust_row(moor, place, beat))
      }
    }
  }

  claim if succeeds and is_becalmed(moor, place.lane) { result.contains(no_gust(place.lane)) }

  (tower, introduction) = introduce(moor, place)
  var lines: List<Text> = [introduction, thresholds(tower)]
  gusty = gusty_beats(moor, place)
  if gusty.is_empty() { lines.push(no_gust(place.lane)) }
  lines.append(gusty.map(beat => gust_row(moor, place, beat)))

  shelters = shelters_of(moor, place).map(other => other.name())
  lines.push(
    if shelters.is_empty() {
      "Nothing shelters it."
    } else {
      "It's sheltered by {shelters.join(", ")}."
    }
  )
  lines.push("To follow one gust, add its beat: why {place.name()} BEAT")
  lines.join("\n")
}

fn gust_row(moor: Moor, place: Square, beat: Beat) -> Text {
  // A row ends with the note that the score has on that beat, or says that there's none.
  claim match moor.sound_at(place, beat)?.tone {
    none => result.ends_with(" silent")
    some(tone) if tone.multiple == 1 => result.ends_with(" {note.nearest(tone.frequency).name()}")
    some(tone) => result.ends_with(" {note.nearest(tone.frequency).name()}, overblown")
  }

  gust = moor.weather.crossing(place, beat) else panic("a gusty beat has a gust")
  wind = "{moor.wind_at(place, gust.knots)} of a {gust.name}'s {gust.knots} knots"
  "  beat {"{beat}".pad_end(3)} {wind.pad_end(27)} {outcome(moor.sound_at(place, beat))}"
}

// Follows one gust from the edge of the moor to the pipe.
pub fn one_beat(moor: Moor, place: Square, beat: Beat) -> Text {
  // **Why.** The answer gives the pitch that the score has on that beat, or says that there's none.
  claim succeeds == (moor.pipe_at(place) is not none)
  claim if succeeds {
    match moor.sound_at(place, beat) {
      some(sound) => result.contains("It sounds {note.describe(sound.tone.frequency)}")
      none => result.contains("It's silent")
    }
  }

  claim if succeeds and is_becalmed(moor, place.lane) { result.contains(no_gust(place.lane)) }

  (tower, introduction) = introduce(moor, place)
  gust = moor.weather.crossing(place, beat) else {
    gusty = gusty_beats(moor, place)
    gusts = if gusty.is_empty() {
      no_gust(place.lane)
    } else {
      "Gusts cross it on {wording.beats(gusty)}."
    }

    return "{introduction}\nIt's silent on beat {beat}, as no gust is there.\n{gusts}"
  }

  entry = "A {gust.name} of {gust.knots} knots enters on beat {weather.entry_beat(place, beat)}"
  var lines: List<Text> = [introduction, "{entry}, and gets here on beat {beat}."]
  for other in upwind_of(moor, place) {
    work = moor.works[other]
    arriving = moor.wind_at(other, gust.knots)
    left = work.structure.wind_behind(arriving)
    lines.push(
      "  {other.name().pad_end(5)} {wording.title(work)} takes {arriving - left}, leaving {left}"
    )
  }

  lines.push(match moor.sound_at(place, beat) {
    none => explain_silence(tower, gust.knots, moor.wind_at(place, gust.knots))
    some(sound) => explain_sound(tower, sound)
  })

  lines.join("\n")
}

fn introduce(moor: Moor, place: Square) -> (Pipe, Text) {
  tower = moor.pipe_at(place) else fail Refusal { reason: "There's no pipe at {place.name()}." }
  var text = "{place.name()} has {wording.description(moor.works[place])}."
  if tower.is_capped {
    uncapped = note.nearest(Pipe { ..tower, is_capped: false }.lowest_frequency()).name()
    text.add("\nIts cap drops it an octave from {uncapped}, and allows only odd multiples.")
  }

  (tower, text)
}

spec fn is_becalmed(moor: Moor, lane: Lane) -> Bool {
  every beat: Beat { moor.weather.entering(lane, beat) is none }
}

fn no_gust(lane: Lane) -> Text { "No gust blows down lane {lane}." }

fn thresholds(tower: Pipe) -> Text {
  jump = "{jump_to(tower, 1)} and {jump_to(tower, 2)}"
  "It speaks at {tower.knots_to_speak()} knots, and jumps to {jump}."
}

fn jump_to(tower: Pipe, jumps: Jumps) -> Text {
  "{note.nearest(tower.tone_after(jumps).frequency).name()} at {tower.knots_for(jumps)}"
}

fn outcome(heard: Sound?) -> Text {
  tone = heard?.tone else return "silent"
  name = note.nearest(tone.frequency).name()
  if tone.multiple == 1 { name } else { "{name}, overblown" }
}

fn explain_silence(tower: Pipe, unsheltered: Knots, wind: Knots) -> Text {
  cause = if tower.tone_in(unsheltered) is none {
    "This gust would be too weak even with nothing upwind."
  } else {
    "With nothing upwind, it would sound."
  }

  "It's silent: it needs {tower.knots_to_speak()} knots, and gets {wind}.\n{cause}"
}

fn explain_sound(tower: Pipe, sound: Sound) -> Text {
  pitch = note.describe(sound.tone.frequency)
  range = "from {tower.knots_to_speak()} to {tower.knots_for(1) - 1}"
  wind = "It gets {sound.wind} knots, and keeps to its lowest note {range}."
  if sound.tone.multiple == 1 { return "It sounds {pitch}, as it was built to.\n{wind}" }
  "It sounds {pitch}, overblown to {sound.tone.multiple} times its lowest frequency.\n{wind}"
}

fn gusty_beats(moor: Moor, place: Square) -> List<Beat> {
  claim every beat: Beat {
    result.has(beat) == (moor.weather.crossing(place, beat) is not none)
  }

  var found = List<Beat>()
  for beat in 1..=weather.beats {
    if moor.weather.crossing(place, beat) is not none { found.push(beat) }
  }

  found
}

fn shelters_of(moor: Moor, place: Square) -> List<Square> {
  // The works that get the blame are just those upwind that would take some of even a puff.
  claim every other: Square {
    result.has(other)
      == (other.lane == place.lane
        and other.step < place.step
        and moor.works.get(other) is some(work)
        and work.structure.wind_behind(16) < 16)
  }

  upwind_of(moor, place).filter(other => moor.works[other].structure.lets_by() < 100)
}

fn upwind_of(moor: Moor, place: Square) -> List<Square> {
  // These are just the works that the pipe's gusts have passed, in that order.
  claim every other: Square {
    result.has(other)
      == (moor.works.has(other) and other.lane == place.lane and other.step < place.step)
  }

  claim every i in 1..result.size { result[i - 1].step < result[i].step }

  moor.works.keys().filter(other => other.lane == place.lane and other.step < place.step).sorted()
}
