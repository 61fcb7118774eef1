import ./moor { scattered_moor, Structure }
import ./score { modeled_songs, song_in }
import ./weather { Pattern }

test "a builder is told the new song of every pipe that the score has changed for, and no other" (
  seed: u64,
  place: Square,
  structure: Structure?,
) {
  before = scattered_moor(seed)
  var after = copy before
  match structure {
    some(raised) => after.works[place] = Work { builder: "bob", structure: raised }
    none => after.works.swap_remove(place)
  }

  (old_songs, new_songs) = (modeled_songs(before), modeled_songs(after))
  order: Order = if structure is some(raised) { :raise(raised) } else { :remove }
  lines = to_order(:common, before, after, place, order).lines()
  if after.pipe_at(place) is not none { expect song_in(lines[1]) == new_songs.get(place) }
  for other in before.works.keys() {
    told = lines.first_where(line => line.contains(" at {other.name()} now "))
    expect (told is not none) == (other != place and old_songs.get(other) != new_songs.get(other))
    if told is some(line) { expect song_in(line) == new_songs.get(other) }
  }
}

test "a keeper is told the new song of every pipe that new gusts have changed, and no other" (
  seed: u64,
  lane: Lane,
  pattern: Pattern,
) {
  before = scattered_moor(seed)
  var after = copy before
  after.weather.patterns[lane - 1] = pattern

  (old_songs, new_songs) = (modeled_songs(before), modeled_songs(after))
  changed = after.works.keys().filter(place => old_songs.get(place) != new_songs.get(place))
  lines = to_gusts(before, after, lane).lines()
  expect lines.size == 1 + changed.size
  for index, place in changed {
    expect lines[1 + index].contains(" at {place.name()} now ")
    expect song_in(lines[1 + index]) == new_songs.get(place)
  }
}

test "a builder who transposes is told the song of each pipe in the lane, in order of step" (
  seed: u64,
  lane: Lane,
) {
  after = scattered_moor(seed)
  songs = modeled_songs(after)
  pipes = after.works.keys()
    .sorted()
    .filter(place => place.lane == lane and after.works[place].structure is :tower(_))
  lines = to_transposition(after, lane, -1).lines()
  expect lines[0] == "Lane {lane} is 1 semitone lower." and lines.size == 1 + pipes.size
  for index, place in pipes {
    expect lines[1 + index].starts_with("{place.name()} ")
    expect song_in(lines[1 + index]) == songs.get(place)
  }
}
