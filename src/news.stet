// Tells builders and listeners what has changed on a moor.
import server/store
import ./building { Order }
import ./moor { Moor, Work }
import ./name { Name }
import ./note { Interval }
import ./square { Lane, Square }
import ./venue { Venue }
import ./weather { Pattern }
import ./wording

const max_kept = 8  // Listeners get no more than this on one beat, so it can't drown the score.

pub type Change =
  | built(builder: Name, place: Square, work: Work?)
  | gusts(lane: Lane, pattern: Pattern)
  | transposed(lane: Lane, interval: Interval)

// How many changes there have ever been, and the last few of them.
pub data News { count: Size = 0, latest: List<Change> = [] }

pub News is store.Row {
  version = 2
  fn upgrade(take old: NewsV1) -> News {
    News {
      count: old.count,
      latest: old.latest.map(was => Change.built(was.builder, was.place, was.work)),
    }
  }
}

// The news as it was saved when only squares could change.
data NewsV1 { count: Size = 0, latest: List<ChangeV1> = [] }
data ChangeV1 { builder: Name, place: Square, work: Work? }
pub NewsV1 is store.Row

pub fn News.record(edit self, take change: Change) {
  @count += 1
  @latest.push(change)
  if @latest.size > max_kept { _ = @latest.remove(0) }
}

// Whether this is the `earlier` news, with just `change` recorded since.
pub spec fn News.follows(self, earlier: News, change: Change) -> Bool {
  kept = if earlier.latest.size < 8 { earlier.latest } else { earlier.latest[1..] }
  @count == earlier.count + 1 and @latest == kept + [change]
}

// Returns the lines for a listener who has been told of the first `known` changes.
pub fn News.since(self, known: Size) -> Text {
  require known <= @count

  told = @latest.last_items(@count - known)
  untold = @count - known - told.size
  var text = if untold > 0 { "* {untold.with_noun("change", "changes")}, and then:\n" } else { "" }
  for change in told {
    text.add(match change {
      :built(_, place, some(work)) => "* {place.name()} now has {wording.description(work)}.\n"
      :built(builder, place, none) => "* {builder} cleared {place.name()}.\n"
      :gusts(lane, pattern) => "* {new_gusts(lane, pattern)}\n"
      :transposed(lane, interval) => "* {new_key(lane, interval)}\n"
    })
  }

  text
}

// The reply to a builder who changed `place`, which says what that did to each pipe's song.
pub fn report(before: Moor, after: Moor, place: Square) -> Text {
  var text = match after.works.get(place) {
    some(work) => "{place.name()} now has {wording.description(work)}."
    none => "{place.name()} is now bare."
  }

  if after.pipe_at(place) is not none { text.add("\nIt {wording.song(after.song(place))}.") }
  text + changed_songs(before, after, place.lane, past: place.step)
}

// Begins a last line for that reply, if an accepted order replaced or removed what was `standing`.
pub fn report_loss(venue: Venue, place: Square, standing: Work?, order: Order) -> Text {
  work = standing else return ""
  if order is :set_cap(_) or order == :raise(work.structure) { return "" }
  "\nBefore, {place.name()} on {venue.title()} had {wording.description(work)}."
}

// Like `report`, for a keeper who set a lane's gusts.
pub fn report_gusts(before: Moor, after: Moor, lane: Lane) -> Text {
  new_gusts(lane, after.weather.patterns[lane - 1]) + changed_songs(before, after, lane, past: 0)
}

fn new_gusts(lane: Lane, pattern: Pattern) -> Text {
  "Lane {lane} now has {weather.symbols(pattern)}"
}

// The reply to a builder who transposed a lane, which gives every pipe's song, changed or not.
pub fn report_transposition(after: Moor, lane: Lane, interval: Interval) -> Text {
  var text = new_key(lane, interval)
  for step in 1..=square.steps {
    place = Square { lane, step }
    if after.pipe_at(place) is none { continue }
    text.add("\n{place.name()} {wording.song(after.song(place))}.")
  }

  text
}

fn new_key(lane: Lane, interval: Interval) -> Text {
  direction = if interval > 0 { "higher" } else { "lower" }
  "Lane {lane} is {interval.abs().with_noun("semitone", "semitones")} {direction}."
}

// Begins a new line for each pipe beyond the step `past` whose song has changed.
fn changed_songs(before: Moor, after: Moor, lane: Lane, past: Int) -> Text {
  var text = ""
  for other, work in after.works {
    if other.lane != lane or other.step <= past { continue }
    song = after.song(other)
    if song != before.song(other) {
      text.add("\nDownwind, {wording.title(work)} at {other.name()} now {wording.song(song)}.")
    }
  }

  text
}

test "a flood of changes is cut down to the last eight" {
  var news = News {}
  for step in 1..=11 { news.record(:built("ann", Square { lane: 1, step }, none)) }

  expect news.since(11) == ""
  expect news.since(9) == "* ann cleared 1:10.\n* ann cleared 1:11.\n"
  expect news.since(3).lines().size == 8
  expect news.since(0) == "* 3 changes, and then:\n{news.since(3)}"
}
