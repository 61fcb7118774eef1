// What stands on the moor, how it shelters what's downwind, and what sounds as a result. A Moor
// holds its weather but no time, so the same beat of every cycle comes out the same.
import ./name { Name }
import ./pipe { Knots, Pipe, Tone }
import ./square { Lane, Square, Step }
import ./weather { Beat, Weather }

pub type Percent = Int where 0 <= it <= 100

pub type Structure = tower(Pipe) | shutter(opening: Percent)

pub data Work { builder: Name, structure: Structure }

pub data Moor { works: Map<Square, Work> = Map(), weather: Weather = weather.common }

pub data Sound { place: Square, is_capped: Bool, wind: Knots, tone: Tone }

// ## Shelter

// How much of the wind gets by. A taller tower takes more, whether or not its pipe sounds.
pub fn Structure.lets_by(self) -> Percent {
  match self {
    :tower(pipe) => 92 - pipe.length / 200
    :shutter(opening) => opening
  }
}

pub fn Structure.wind_behind(self, wind: Knots) -> Knots {
  // **No gain.** Nothing strengthens a gust, and a tower always steals some if there's any.
  claim result <= wind
  claim if self is :tower(_) and wind > 0 { result < wind }

  // It takes no more than its share, apart from rounding down to whole knots.
  spec percent_taken = match self {
    :tower(pipe) => 8 + pipe.length / 200
    :shutter(opening) => 100 - opening
  }

  claim 100 * result <= wind * (100 - percent_taken) < 100 * (result + 1)

  wind * @lets_by() / 100
}

// What's left of a gust once it has passed the first `passed` squares of a lane.
spec fn Moor.wind_past(self, lane: Lane, passed: Int, knots: Knots) -> Knots {
  decreases passed

  step = Step.of(passed) else return knots
  arriving = @wind_past(lane, passed - 1, knots)
  work = @works.get(Square { lane, step }) else return arriving
  work.structure.wind_behind(arriving)
}

// What reaches `place` of a gust that entered its lane at `knots`.
pub fn Moor.wind_at(self, place: Square, knots: Knots) -> Knots {
  claim result == @wind_past(place.lane, place.step - 1, knots)
  claim result <= knots

  var wind: Knots = knots
  for step in 1..place.step {
    if @works.get(Square { lane: place.lane, step }) is some(work) {
      wind = work.structure.wind_behind(wind)
    }
  }

  wind
}

// **No gain, along a whole lane.** A gust is never stronger further downwind.
pub proof fn a_gust_never_gains(moor: Moor, near: Square, far: Square, knots: Knots) {
  require near.lane == far.lane, near.step <= far.step

  claim moor.wind_at(far, knots) <= moor.wind_at(near, knots)

  weakens(moor, near.lane, near.step - 1, far.step - 1, knots)
}

proof fn weakens(moor: Moor, lane: Lane, near: Int, far: Int, knots: Knots) {
  require 0 <= near <= far <= square.steps
  decreases far

  claim moor.wind_past(lane, far, knots) <= moor.wind_past(lane, near, knots)

  if near < far { weakens(moor, lane, near, far - 1, knots) }
}

// Building on an empty square gives no square more wind, and takes it only from those downwind.
pub proof fn building_only_shelters(
  before: Moor,
  after: Moor,
  site: Square,
  place: Square,
  knots: Knots,
) {
  require differs_by_building(before, after, site)

  claim after.wind_at(place, knots) <= before.wind_at(place, knots)
  claim if place.lane != site.lane or place.step <= site.step {
    after.wind_at(place, knots) == before.wind_at(place, knots)
  }

  shelters(before, after, site, place.lane, place.step - 1, knots)
}

spec fn differs_by_building(before: Moor, after: Moor, site: Square) -> Bool {
  not before.works.has(site) and every other: Square {
    other == site or after.works.get(other) == before.works.get(other)
  }
}

proof fn shelters(before: Moor, after: Moor, site: Square, lane: Lane, passed: Int, knots: Knots) {
  require differs_by_building(before, after, site)
  decreases passed

  claim after.wind_past(lane, passed, knots) <= before.wind_past(lane, passed, knots)
  claim if lane != site.lane or passed < site.step {
    after.wind_past(lane, passed, knots) == before.wind_past(lane, passed, knots)
  }

  if passed > 0 { shelters(before, after, site, lane, passed - 1, knots) }
}

// ## Sound

pub fn Moor.pipe_at(self, place: Square) -> Pipe? {
  claim match @works.get(place)?.structure {
    some(:tower(pipe)) => result == pipe
    else => result is none
  }

  :tower(pipe) = (try @works.get(place)).structure else return none
  pipe
}

pub fn Moor.sound_at(self, place: Square, beat: Beat) -> Sound? {
  // **Enough wind.** A square sounds exactly when it has a pipe, a gust is crossing it, and enough
  // of that gust is left. It sounds what that pipe does in that wind.
  claim if @pipe_at(place) is some(pipe) and @weather.crossing(place, beat) is some(gust) {
    (result is not none) == (@wind_at(place, gust.knots) >= pipe.knots_to_speak())
      and result?.tone == pipe.tone_in(@wind_at(place, gust.knots))
  } else {
    result is none
  }

  // The score and `why` describe a sound from these fields.
  claim if result is some(sound) {
    sound.place == place
      and sound.is_capped == @pipe_at(place)?.is_capped
      and @weather.crossing(place, beat) is some(gust)
      and sound.wind == @wind_at(place, gust.knots)
  }

  pipe = try @pipe_at(place)
  gust = try @weather.crossing(place, beat)
  wind = @wind_at(place, gust.knots)
  Sound { place, is_capped: pipe.is_capped, wind, tone: try pipe.tone_in(wind) }
}

pub fn Moor.sounds_on(self, beat: Beat) -> List<Sound> {
  // A beat has every pipe that sounds on it, once, and nothing else.
  claim every sound in result { @sound_at(sound.place, beat) == sound }
  claim every place: Square {
    if @sound_at(place, beat) is some(sound) { result.has(sound) }
  }

  claim every i in 0..result.size {
    every j in 0..i { result[j].place != result[i].place }
  }

  // Each sound is from its own square, and no square comes twice.
  prove every place: Square {
    if @sound_at(place, beat) is some(sound) { sound.place == place }
  }

  prove @works.keys().all_distinct(place => place)
  @works.keys().filter_map(place => @sound_at(place, beat))
}

// The beats on which the pipe at `place` sounds, in order, and what it sounds on each.
pub fn Moor.song(self, place: Square) -> List<(Beat, Tone)> {
  claim every (beat, tone) in result { @sound_at(place, beat)?.tone == tone }
  claim every beat: Beat {
    if @sound_at(place, beat) is some(sound) { result.has((beat, sound.tone)) }
  }

  var song = List<(Beat, Tone)>()
  for beat in 1..=weather.beats {
    if @sound_at(place, beat) is some(sound) { song.push((beat, sound.tone)) }
  }

  song
}
