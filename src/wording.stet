// Phrases that the replies and the news share.
import ./moor { Work }
import ./note { Interval }
import ./pipe { Tone }
import ./square { Lane }
import ./weather { Beat, Pattern }

// As in "ann's capped pipe".
pub fn title(work: Work) -> Text {
  kind = match work.structure {
    :tower(pipe) => if pipe.is_capped { "capped pipe" } else { "open pipe" }
    :shutter(_) => "shutter"
  }

  "{work.builder}'s {kind}"
}

// As in "ann's shutter, 40% open".
pub fn description(work: Work) -> Text {
  match work.structure {
    :tower(pipe) => {
      "{title(work)} of {pipe.length} mm, lowest note {note.describe(pipe.lowest_frequency())}"
    }
    :shutter(opening) => "{title(work)}, {opening}% open"
  }
}

// As in "sings A3 on beats 3 11 27, and A4 on beat 19".
pub fn song(tones: [(Beat, Tone)]) -> Text {
  if tones.is_empty() { return "never sounds" }
  var parts = List<Text>()
  by_pitch = tones.sorted_by(((_, tone)) => tone.frequency).group_by(((_, tone)) => tone.frequency)
  for frequency, group in by_pitch {
    parts.push("{note.nearest(frequency).name()} on {beats(group.map(((beat, _)) => beat))}")
  }

  "sings {parts.join(", and ")}"
}

// As in "beats 3 11 27".
pub fn beats(list: [Beat]) -> Text {
  "{if list.size == 1 { "beat" } else { "beats" }} {list.map(beat => "{beat}").join(" ")}"
}

pub fn new_gusts(lane: Lane, pattern: Pattern) -> Text {
  "Lane {lane} now has {weather.symbols(pattern)}"
}

pub fn new_key(lane: Lane, interval: Interval) -> Text {
  direction = if interval > 0 { "higher" } else { "lower" }
  "Lane {lane} is {interval.abs().with_noun("semitone", "semitones")} {direction}."
}
