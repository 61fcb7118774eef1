// Writes the score as a piano roll, with a line for each beat and low notes on the left.
import ./moor { Moor, Sound }
import ./note
import ./square { Square }
import ./weather { Beat }

// Each column is a whole tone, from C1 to C7. The few notes beyond those are drawn at the edges.
const lowest_drawn = 12
const columns = 37
const beats_per_bar = 8

const piece_size = 4 << 10  // A piece ends with the line that reaches this many bytes.

pub const heading = """
  O open, C capped, ^ jumped. E4c^3 2:9 is the capped pipe at 2:9, at 3 times
  its lowest frequency. Ask about any note or silence with: why SQUARE BEAT
      C1    C2    C3    C4    C5    C6    C7
  """

// A moor, and the lines of its score that have been written so far. Its copies share those.
pub type Sheet { pub readonly moor: Frozen<Moor>, lines: Map<Beat, Frozen<Text>> = Map() }
  // A line that's kept is the one that the moor gives.
  claim every beat, kept in @lines { kept.value == line(@moor.value, beat) }

pub fn Sheet.new(take moor: Moor) -> Sheet { Sheet { moor: Frozen.of(moor) } }

pub fn Sheet.write(edit self, first: Size, end: Size) {
  for elapsed in first..end {
    beat = weather.beat_after(elapsed)
    if not @lines.has(beat) { @lines[beat] = Frozen.of(line(@moor.value, beat)) }
  }
}

fn Sheet.line_after(self, elapsed: Size) -> Text {
  claim result == line_after(@moor.value, elapsed)

  kept = @lines.get(weather.beat_after(elapsed)) else return line_after(@moor.value, elapsed)
  kept.value
}

// Lines of the score that have yet to be sent, from the beat `next` up to but not including `end`.
// A cycle of the loudest moor takes about 60 KB, which is too much to copy for each slow client, so
// they're sent a piece at a time.
pub data Passage { sheet: Sheet, next: Size, end: Size }

pub spec fn Passage.remaining(self) -> [u8] { lines_between(@sheet.moor.value, @next, @end) }

pub spec fn lines_between(moor: Moor, first: Size, end: Size) -> [u8] {
  decreases end - first

  if end <= first { return [] }
  line_after(moor, first) + "\n" + lines_between(moor, first + 1, end)
}

pub fn Passage.next_piece(edit self) -> Text? {
  // The pieces add up to the passage, with no line left out, repeated or out of order.
  claim match result {
    some(piece) => (old self).remaining() == piece + @remaining() and @next > old @next
    none => (old self).remaining().is_empty()
  }

  if @next >= @end { return none }
  var piece = ""
  while @next < @end and piece.size < piece_size {
    piece.add("{@sheet.line_after(@next)}\n")
    @next += 1
  }

  piece
}

pub fn whole_cycle(take sheet: Sheet) -> Passage {
  // It has the 32 lines that a listener gets in a cycle.
  claim result.remaining() == lines_between((old sheet).moor.value, 0, 32)

  Passage { sheet, next: 0, end: weather.beats }
}

// The line that listeners get, once `elapsed` beats have gone by since the first.
pub fn line_after(moor: Moor, elapsed: Size) -> Text {
  claim result == line(moor, elapsed % 32 + 1)

  line(moor, weather.beat_after(elapsed))
}

// **The loop.** An unchanged moor gives the same line at the same point of any two cycles.
pub proof fn every_cycle_is_the_same(moor: Moor, earlier: Size, later: Size) {
  require (later - earlier) % weather.beats == 0

  claim line_after(moor, later) == line_after(moor, earlier)
}

fn line(moor: Moor, beat: Beat) -> Text {
  // **Enough wind, as it's printed.** A line ends with a label for each sound of its beat, however
  // many there are, and has nothing else after the roll.
  spec heard = low_to_high(moor, beat)
  claim result
    == if heard.is_empty() {
      beat_and_roll(heard, beat)
    } else {
      beat_and_roll(heard, beat) + " " + heard.map(sound => label(sound)).join(", ")
    }

  claim every place: Square {
    if moor.sound_at(place, beat) is some(sound) { result.contains(label(sound)) }
  }

  sounds = low_to_high(moor, beat)
  if sounds.is_empty() { return beat_and_roll(sounds, beat) }
  "{beat_and_roll(sounds, beat)} {sounds.map(sound => label(sound)).join(", ")}"
}

fn low_to_high(moor: Moor, beat: Beat) -> List<Sound> {
  claim is_permutation(result, moor.sounds_on(beat))
  claim every i in 1..result.size { result[i - 1].tone.frequency <= result[i].tone.frequency }

  moor.sounds_on(beat).sorted_by(sound => sound.tone.frequency)
}

fn beat_and_roll(sounds: [Sound], beat: Beat) -> Text {
  "{"{beat}".pad_start(2)} |{roll(sounds, beat)}|"
}

fn roll(sounds: [Sound], beat: Beat) -> Text {
  starts_bar = (beat - 1) % beats_per_bar == 0
  var cells: List<Text> =
    List.filled_by(columns, at => if starts_bar or at % 6 == 0 { "." } else { " " })
  for sound in sounds {
    column = (note.nearest(sound.tone.frequency).semitones - lowest_drawn) / 2
    cells[column.clamp(0, columns - 1)] = mark(sound)
  }

  cells.join("")
}

fn mark(sound: Sound) -> Text {
  if sound.tone.multiple > 1 { "^" } else if sound.is_capped { "C" } else { "O" }
}

fn label(sound: Sound) -> Text {
  claim result.ends_with(" {sound.place.lane}:{sound.place.step}")

  voice = if sound.is_capped { "c" } else { "" }
  jump = if sound.tone.multiple > 1 { "^{sound.tone.multiple}" } else { "" }
  "{note.nearest(sound.tone.frequency).name()}{voice}{jump} {sound.place.name()}"
}
