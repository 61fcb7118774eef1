import ./moor { at, blow, moor_of, scattered_moor, Structure }
import ./pipe { Pipe }
import ./square

pub fn in_full(take passage: Passage) -> Text {
  var text = ""
  while passage.next_piece() is some(piece) { text.add(piece) }
  text
}

fn printed_score(built: Moor) -> Text { "{heading}\n{in_full(whole_cycle(Sheet(built)))}" }

test "even the loudest moor's score comes in small pieces" {
  var loudest = Moor { weather: weather.Weather { patterns: [[:gale; 32]; 8] } }
  for lane in 1..=8 {
    for step in 1..=32 {
      tower = Pipe { length: 100 + step, is_capped: true }
      loudest.works[at(lane, step)] = moor.Work { builder: "ann", structure: :tower(tower) }
    }
  }

  var passage = whole_cycle(Sheet(loudest))
  while passage.next_piece() is some(piece) { expect piece.size < 7_000 and piece.ends_with("\n") }
  expect printed_score(loudest).lines()[3..].map(printed => labels_in(printed))
    == modeled_labels(loudest)
}

test "a sheet gives the same score, whichever lines were written ahead" (
  seed: u64,
  first: u8,
  count: Beat,
) {
  var sheet = Sheet(scattered_moor(seed))
  sheet.write(first, first + count)
  expect sheet.lines.size == count
  expect "{heading}\n{in_full(whole_cycle(sheet))}" == printed_score(scattered_moor(seed))
}

test "a line shows each note's pitch, voice and square, from low to high" {
  chord = moor_of([
    (at(1, 1), :tower(Pipe { length: 390 })),
    (at(2, 1), :tower(Pipe { length: 780, is_capped: true })),
    (at(7, 1), :tower(Pipe { length: 780, is_capped: true })),
    (at(8, 2), :tower(Pipe { length: 780 })),
  ])
  expect printed_score(chord).lines()[2..6].join("\n") == """
        C1    C2    C3    C4    C5    C6    C7
     1 |..........C.........^.O..............| A2c 2:1, E4c^3 7:1, A4 1:1
     2 |.     .     .     .     . ^   .     .| E5^3 8:2
     3 |.     .     .     .     .     .     .|
    """
  expect printed_score(chord).lines().size == 3 + 32
}

test "notes beyond the roll are drawn at its edges, and keep their names" {
  extremes = moor_of([
    (at(1, 1), :tower(Pipe { length: 4_000, is_capped: true })),
    (at(8, 1), :tower(Pipe { length: 100 })),
  ])
  expect line_after(extremes, 0) == " 1 |C...................................^| F0c 1:1, E8^3 8:1"
}

// The labels that each beat of a cycle should have, by the plain model in moor.tests.
pub fn modeled_labels(built: Moor) -> List<List<Text>> {
  var beats = List.filled(32, List<(Int, Text)>())
  for lane in 1..=8 {
    for index, sounds in blow(built, lane, 64)[32..] {
      for (step, _, multiple) in sounds {
        :tower(tower) = built.works[at(lane, step)].structure else panic("only a pipe sounds")
        frequency =
          multiple * (343_000_000 / (tower.length * (if tower.is_capped { 4 } else { 2 })))
        var text = note.nearest(frequency).name()
        if tower.is_capped { text.add("c") }
        if multiple > 1 { text.add("^{multiple}") }
        beats[index].push((frequency, "{text} {lane}:{step}"))
      }
    }
  }

  beats.map(sounds => sounds.sorted_by(sound => sound.0).map(sound => sound.1))
}

// Reads the labels back from a line of the score.
pub fn labels_in(printed: Str) -> List<Text> {
  labels = printed.cut_last('|').1 else panic("a line has a roll")
  if labels.is_empty() { [] } else { labels.split(',').map(label => "{label.trim()}") }
}

fn note_in(label: Str) -> Str { label.cut(' ').0.cut('^').0.trim_suffix("c") }

// The note that each pipe sings on each beat, by the plain model. One that never sounds is left
// out.
pub fn modeled_songs(built: Moor) -> Map<Square, Map<Int, Text>> {
  var songs = Map<Square, Map<Int, Text>>()
  for index, labels in modeled_labels(built) {
    for label in labels {
      place = square.parse(label.cut(' ').1 else "") else panic("a label ends with a square")
      songs.get_or_insert(place, Map())[index + 1] = note_in(label)
    }
  }

  songs
}

// Reads a phrase such as "sings A3 on beats 3 11, and A4 on beat 19" back into a note for each
// beat.
pub fn song_in(phrase: Str) -> Map<Int, Text>? {
  var song = Map<Int, Text>()
  for part in (try phrase.trim_suffix(".").cut_text("sings ").1).split_text(", and ") {
    words = part.words().list()
    for word in words[3..] {
      song[word.to_int() else panic("that isn't a beat")] = words[0]
    }
  }

  song
}

test "the printed score of any moor has each sound once, and a mark for each pitch" (seed: u64) {
  built = scattered_moor(seed)
  expected = modeled_labels(built)
  for index, printed in printed_score(built).lines()[3..] {
    expect printed[..2].trim() == "{index + 1}"
    expect labels_in(printed).sorted() == expected[index].sorted()

    // Where sounds share a column, the highest is drawn.
    var marks = List.filled(37, u8(' '))
    for label in labels_in(printed) {
      pitch = note.parse(note_in(label).lower_ascii()) else panic("a label begins with a note")
      column = ((pitch.semitones - 12) / 2).clamp(0, 36)
      marks[column] = if label.has('^') { '^' } else if label.contains("c ") { 'C' } else { 'O' }
    }

    expect printed[4..41].replace(".", " ").bytes == marks
  }
}

test "a beat on which every gust meets a pipe lists them all" {
  var structures = List<(Square, Structure)>()
  for lane in 1..=8 {
    for step in 1..=32 {
      place = at(lane, step)
      if weather.common.crossing(place, 1) is not none {
        structures.push((place, :tower(Pipe { length: 100 })))
      }
    }
  }

  built = moor_of(structures)
  labels = labels_in(line_after(built, 0))
  expect labels.size > 32 and labels == modeled_labels(built)[0]
}
