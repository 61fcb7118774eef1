// Names frequencies as notes of the equal-tempered scale, and cuts pipes to sound them.
import ./pipe { Length, Millihertz, Pipe }

const names: List<Text> = ["C", "C#", "D", "D#", "E", "F", "F#", "G", "G#", "A", "A#", "B"]
const concert_a = Note { semitones: 4 * 12 + 9 }
const concert_a_frequency = 440_000.0
const audible_cents = 10.0  // A cent is a hundredth of a semitone.

// A note, counted up from C0.
pub data Note { semitones: Int }

// How many semitones higher a note moves, or lower if it's negative.
pub type Interval = Int where -12 <= it <= 12 and it != 0

fn semitones_above_c0(frequency: Millihertz) -> F64 {
  F64(concert_a.semitones) + 12.0 * (F64(frequency) / concert_a_frequency).log2()
}

fn rounded(interval: F64) -> Int {
  interval.round().to_int(-100_000, 100_000) else panic("an Int spans just 64 octaves")
}

pub fn nearest(frequency: Millihertz) -> Note {
  Note { semitones: rounded(semitones_above_c0(frequency)) }
}

pub fn Note.name(self) -> Text {
  "{names[@semitones.floor_mod(12)]}{@semitones.floor_div(12)}"
}

// Reads a name in lower case, such as "a3", "f#4" or "bb2".
pub fn parse(word: Str) -> Note? {
  (letter, accidental, octave) = match word.bytes {
    [first, last] => (first, 0, last)
    [first, '#', last] => (first, 1, last)
    [first, 'b', last] => (first, -1, last)
    else => return none
  }

  natural = try names.find_where(name => name.lower_ascii().bytes == [letter])
  Note { semitones: 12 * Int(try octave.to_digit(10)) + natural + accidental }
}

// Returns the pipe whose lowest note this is, or none if it would be too long or too short.
pub fn Note.cut_pipe(self, is_capped: Bool) -> Pipe? {
  frequency = concert_a_frequency * 2.0.pow(F64(@semitones - concert_a.semitones) / 12.0)
  meter = Pipe { length: 1_000, is_capped }
  length = F64(meter.length * meter.lowest_frequency()) / frequency
  Pipe { length: try Length.of(try length.round().to_int()), is_capped }
}

// Recuts a pipe, starting from the name of its lowest note, so one that was sharp or flat comes out
// in tune. Returns none if no pipe has the new note.
pub fn transposed(tower: Pipe, interval: Interval) -> Pipe? {
  claim if result is some(cut) { cut.is_capped == tower.is_capped }

  named = nearest(tower.lowest_frequency())
  Note { semitones: named.semitones + interval }.cut_pipe(tower.is_capped)
}

// As in "A3 (219.9 Hz)" or "D2 (71.5 Hz, 47 cents flat)".
pub fn describe(frequency: Millihertz) -> Text {
  closest = nearest(frequency)
  off = 100.0 * (semitones_above_c0(frequency) - F64(closest.semitones))
  tuning = if off.abs() < audible_cents {
    ""
  } else {
    ", {rounded(off.abs())} cents {if off < 0.0 { "flat" } else { "sharp" }}"
  }

  "{closest.name()} ({(F64(frequency) / 1_000.0).to_fixed(1)} Hz{tuning})"
}
