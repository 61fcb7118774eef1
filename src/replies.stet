// Words the replies to builders.
import ./building { Order }
import ./moor { Moor, Work }
import ./note { Interval }
import ./square { Lane, Square }
import ./venue { Venue }
import ./wording

// Says what an accepted order left on its square, what that did to each pipe's song, and last of
// all what it replaced or removed.
pub fn to_order(venue: Venue, before: Moor, after: Moor, place: Square, order: Order) -> Text {
  var text = match after.works.get(place) {
    some(work) => "{place.name()} now has {wording.description(work)}."
    none => "{place.name()} is now bare."
  }

  if after.pipe_at(place) is not none { text.add("\nIt {wording.song(after.song(place))}.") }
  text.add(changed_songs(before, after, place.lane, past: place.step))
  if before.works.get(place) is some(work) and takes_away(order, work) {
    text.add("\nBefore, {place.name()} on {venue.title()} had {wording.description(work)}.")
  }

  text
}

fn takes_away(order: Order, standing: Work) -> Bool {
  match order {
    :raise(structure) => structure != standing.structure
    :set_cap(_) => false
    :remove => true
  }
}

// Gives the song of every pipe in the lane, changed or not.
pub fn to_transposition(after: Moor, lane: Lane, interval: Interval) -> Text {
  var text = wording.new_key(lane, interval)
  for step in 1..=square.steps {
    place = Square { lane, step }
    if after.pipe_at(place) is none { continue }
    text.add("\n{place.name()} {wording.song(after.song(place))}.")
  }

  text
}

pub fn to_gusts(before: Moor, after: Moor, lane: Lane) -> Text {
  wording.new_gusts(lane, after.weather.patterns[lane - 1])
    + changed_songs(before, after, lane, past: 0)
}

// Begins a new line for each pipe beyond the step `past` whose song has changed.
fn changed_songs(before: Moor, after: Moor, lane: Lane, past: Int) -> Text {
  var text = ""
  for other, work in after.works {
    if other.lane != lane or other.step <= past { continue }
    song = after.song(other)
    if song != before.song(other) {
      text.add("\nDownwind, {wording.title(work)} at {other.name()} now {wording.song(song)}.")
    }
  }

  text
}
