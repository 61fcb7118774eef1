// How one organ pipe answers the wind.
must not panic

pub const min_length = 100
pub const max_length = 4_000
pub const max_knots = 60
const speed_of_sound = 343_000  // In millimeters per second.
const knots_per_jump = 20

pub type Length = Int where min_length <= it <= max_length  // In millimeters.
pub type Knots = Int where 0 <= it <= max_knots
pub type Millihertz = Int where it > 0

// How many overtones a pipe has jumped. At 0, it sounds its lowest note.
pub type Jumps = Int where 0 <= it <= max_knots / knots_per_jump

pub data Pipe { length: Length, is_capped: Bool = false }

// What a pipe sounds, which is `multiple` times its lowest frequency.
pub data Tone { multiple: Int, frequency: Millihertz }

// An open pipe holds half a wave, and a capped one a quarter.
pub fn Pipe.lowest_frequency(self) -> Millihertz {
  // Sound covers 343 meters a second, and the frequency is rounded down.
  spec wave = if @is_capped { 4 * @length } else { 2 * @length }
  claim result * wave <= 343_000_000 < (result + 1) * wave

  wavelength = @length * (if @is_capped { 4 } else { 2 })
  1_000 * speed_of_sound / wavelength
}

// The least wind in which the pipe speaks. A longer pipe has more air to move.
pub fn Pipe.knots_to_speak(self) -> Knots {
  // It's 8 knots, and 1 more for each whole 400 mm.
  claim (result - 8) * 400 <= @length < (result - 7) * 400

  8 + @length / 400
}

// The least wind in which the pipe has jumped that many times.
pub fn Pipe.knots_for(self, jumps: Jumps) -> Int { @knots_to_speak() + jumps * knots_per_jump }

pub fn Pipe.tone_after(self, jumps: Jumps) -> Tone {
  multiple = if @is_capped { 2 * jumps + 1 } else { jumps + 1 }
  Tone { multiple, frequency: multiple * @lowest_frequency() }
}

// Returns none if the pipe stays silent.
pub fn Pipe.tone_in(self, wind: Knots) -> Tone? {
  // **Enough wind.** A pipe sounds exactly when the wind is enough for it, and never in a calm.
  claim (result is not none) == (wind >= @knots_to_speak())
  claim if wind == 0 { result is none }

  // **Odd multiples.** A capped pipe only sounds odd multiples of its lowest frequency.
  claim if result is some(tone) {
    tone.multiple >= 1
      and tone.frequency == tone.multiple * @lowest_frequency()
      and (not @is_capped or tone.multiple % 2 == 1)
  }

  // Each jump comes at just the wind that `knots_for` tells players to expect.
  claim every jumps: Jumps {
    if @knots_for(jumps) <= wind < @knots_for(jumps) + knots_per_jump {
      result == @tone_after(jumps)
    }
  }

  spare = wind - @knots_to_speak()
  if spare < 0 { return none }
  @tone_after(spare / knots_per_jump)
}

// **Longer is lower.** This holds even in a wind that makes one or both of them jump.
pub proof fn a_longer_pipe_sounds_lower(short: Pipe, long: Pipe, wind: Knots) {
  require short.length < long.length, short.is_capped == long.is_capped

  claim if long.tone_in(wind) is some(low) {
    short.tone_in(wind) is some(high) and low.frequency < high.frequency
  }
}

pub proof fn more_wind_never_silences_or_lowers(pipe: Pipe, weak: Knots, strong: Knots) {
  require weak <= strong

  claim if pipe.tone_in(weak) is some(low) {
    pipe.tone_in(strong) is some(high) and low.frequency <= high.frequency
  }
}
