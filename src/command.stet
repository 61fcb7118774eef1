// Reads a player's line as a command. Every number's range is checked here.
import ./building { Order }
import ./moor { Percent }
import ./name { Name }
import ./note { Interval }
import ./pipe { Length, Pipe }
import ./refusal { Refusal }
import ./square { Lane, Square }
import ./state { Decree }
import ./venue { Venue }
import ./weather { Beat, Pattern }

pub type Command =
  | help
  | quit
  | look(Lane?)
  | weather
  | score
  | listen
  | hush
  | why(Square, Beat?)
  | join(name: Name, key: Text?)
  | build(Square, Order)
  | transpose(Lane, Interval)
  | moors
  | visit(Venue)
  | found
  | decree(Decree)

table Verb  | arguments: Str = ""    | purpose: Str {
  look      | "[LANE]"               | "draw the moor, or list what stands in a lane"
  weather   | ""                     | "show when the gusts come"
  score     | ""                     | "show one whole cycle of the score"
  listen    | ""                     | "follow the score as it plays"
  hush      | ""                     | "stop following it"
  why       | "SQUARE [BEAT]"        | "ask why a pipe is silent, or sings as it does"
  join      | "NAME [KEY]"           | "take a new name, or come back to yours"
  pipe      | "SQUARE SIZE [capped]" | "raise a pipe: pipe 3:5 A3, or pipe 3:5 780mm"
  shutter   | "SQUARE PERCENT"       | "raise a shutter that lets that much wind by"
  cap       | "SQUARE"               | "cap a pipe: an octave lower, odd overtones only"
  uncap     | "SQUARE"               | "take its cap off"
  remove    | "SQUARE"               | "take down a pipe or a shutter"
  transpose | "LANE SEMITONES"       | "recut a lane's pipes in a new key: transpose 3 -2"
  moors     | ""                     | "list the moors that builders have founded"
  visit     | "[NAME]"               | "go to that builder's moor, or to the common"
  found     | ""                     | "found a moor of your own, and go there"
  gusts     | "LANE PATTERN"         | "set a lane's wind on your moor: gusts 1 b...p.s.G"
  invite    | "NAME"                 | "let someone build on your moor"
  dismiss   | "NAME"                 | "stop them, and make ruins of what they built"
  help      | ""                     | "show this list"
  quit      | ""                     | "leave"
}

fn Verb.usage(self) -> Text { "{@name} {@arguments}".trim_end() }

const introduction = """
  Gusts blow down 8 lanes of 32 steps, one step a beat, and play each pipe that
  they pass. The square 3:5 is lane 3, step 5. A longer pipe sounds lower, and a
  strong gust makes it jump to an overtone. Whatever you raise takes wind from
  all that stands behind it. To start, try: join NAME, pipe 3:5 A3, listen
  """

pub fn help() -> Text {
  verbs = Verb.all.map(verb => "  {verb.usage().pad_end(28)}{verb.purpose}")
  "{introduction}\n{verbs.join("\n")}"
}

// Drops the byte order marks and telnet options that a client may send ahead of what was typed.
pub fn typed_part(line: [u8]) -> [u8] {
  var start = 0
  while starts_with_mark_or_option(line[start..]) { start += 3 }
  line[start..]
}

fn starts_with_mark_or_option(bytes: [u8]) -> Bool {
  match bytes {
    [239, 187, 191, ..] => true
    [255, 251..=254, option, ..] => option is not '\n' | '\r'
    else => false
  }
}

// The name of the command that a line begins with, whatever follows it.
pub fn verb_of(line: [u8]) -> Text? {
  word = (try line.words().first()).lower_ascii()
  (try Verb.from_name(try word.utf8())).name
}

// Returns none if the line doesn't begin with a command's name, and is refused if the rest of it is
// wrong. Capitals make no difference.
pub fn parse(line: [u8]) -> Command? fails Refusal {
  text = (try line.utf8()).lower_ascii()
  words = text.words().list()
  verb = try Verb.from_name(try words.first())
  match (verb, words[1..]) {
    (:help, _) => :help
    (:quit, []) => :quit
    (:look, []) => :look(none)
    (:look, [lane]) => :look(parse_lane(lane))
    (:weather, []) => :weather
    (:score, []) => :score
    (:listen, []) => :listen
    (:hush, []) => :hush
    (:why, [place]) => :why(parse_square(place), none)
    (:why, [place, beat]) => :why(parse_square(place), parse_beat(beat))
    (:join, [name]) => :join(parse_name(name), none)
    (:join, [name, key]) => :join(parse_name(name), key)
    (:pipe, [place, size]) => :build(parse_square(place), parse_pipe(size, is_capped: false))
    (:pipe, [place, size, "capped"]) =>
      :build(parse_square(place), parse_pipe(size, is_capped: true))
    (:shutter, [place, opening]) => :build(parse_square(place), parse_shutter(opening))
    (:cap, [place]) => :build(parse_square(place), :set_cap(true))
    (:uncap, [place]) => :build(parse_square(place), :set_cap(false))
    (:remove, [place]) => :build(parse_square(place), :remove)
    (:transpose, [lane, interval]) => :transpose(parse_lane(lane), parse_interval(interval))
    (:moors, []) => :moors
    (:visit, []) => :visit(:common)
    (:visit, [keeper]) => :visit(:kept_by(parse_name(keeper)))
    (:found, []) => :found
    (:gusts, [lane, pattern]) => :decree(:gusts(parse_lane(lane), parse_pattern(pattern)))
    (:invite, [name]) => :decree(:invite(parse_name(name)))
    (:dismiss, [name]) => :decree(:dismiss(parse_name(name)))
    else => fail Refusal { reason: "Type it as: {verb.usage()}" }
  }
}

fn parse_name(word: Str) -> Name {
  Name.of(word) else fail Refusal { reason: "A name is 1 to 16 letters, digits or dashes." }
}

fn parse_lane(word: Str) -> Lane {
  if word.parse_digits(10) is some(number) and Lane.of(number) is some(lane) { return lane }
  fail Refusal { reason: "A lane is a number from 1 to {square.lanes}." }
}

fn parse_beat(word: Str) -> Beat {
  if word.parse_digits(10) is some(number) and Beat.of(number) is some(beat) { return beat }
  fail Refusal { reason: "A beat is a number from 1 to {weather.beats}." }
}

fn parse_interval(word: Str) -> Interval {
  if word.to_int() is some(number) and Interval.of(number) is some(interval) { return interval }
  fail Refusal { reason: "Give 1 to 12 semitones to go up, or -1 to -12 to go down." }
}

fn parse_pattern(word: Str) -> Pattern {
  weather.parse_pattern(word) else fail Refusal {
    reason: "A pattern is 1 to {weather.beats} of p, b, s and G, with a dot for each lull.",
  }
}

fn parse_square(word: Str) -> Square {
  square.parse(word) else fail Refusal {
    reason: "A square is LANE:STEP, from 1:1 to {square.lanes}:{square.steps}.",
  }
}

fn parse_pipe(size: Str, is_capped: Bool) -> Order {
  if pipe_of_size(size, is_capped) is some(cut) { return :raise(:tower(cut)) }
  lengths = "{pipe.min_length}mm to {pipe.max_length}mm"
  notes = if is_capped { "F0 to G#5" } else { "F1 to G#6" }
  fail Refusal { reason: "Give a length from {lengths}, or a note from {notes}." }
}

fn pipe_of_size(size: Str, is_capped: Bool) -> Pipe? {
  if note.parse(size) is some(wanted) { return wanted.cut_pipe(is_capped) }
  Pipe { length: try Length.of(try size.trim_suffix("mm").parse_digits(10)), is_capped }
}

fn parse_shutter(word: Str) -> Order {
  if word.trim_suffix("%").parse_digits(10) is some(number)
      and Percent.of(number) is some(opening) {
    return :raise(:shutter(opening))
  }

  fail Refusal { reason: "A shutter is from 0 to 100 percent open." }
}
