import ./moor { scattered_moor, Structure }
import ./score { modeled_songs, song_in }

test "a builder is told the new song of every pipe that the score has changed for, and no other" (
  seed: u64,
  place: Square,
  structure: Structure?,
) {
  before = scattered_moor(seed)
  var after = copy before
  match structure {
    some(raised) => after.works[place] = Work { builder: "bob", structure: raised }
    none => after.works.swap_remove(place)
  }

  (old_songs, new_songs) = (modeled_songs(before), modeled_songs(after))
  lines = report(before, after, place).lines()
  if after.pipe_at(place) is not none { expect song_in(lines[1]) == new_songs.get(place) }
  for other in before.works.keys() {
    told = lines.first_where(line => line.contains(" at {other.name()} now "))
    expect (told is not none) == (other != place and old_songs.get(other) != new_songs.get(other))
    if told is some(line) { expect song_in(line) == new_songs.get(other) }
  }
}
