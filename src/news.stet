// Tells builders and listeners what has changed on the moor.
import ./moor { Moor, Work }
import ./name { Name }
import ./square { Square }
import ./wording

const max_kept = 8  // Listeners get no more than this on one beat, so it can't drown the score.

pub data Change { builder: Name, place: Square, work: Work? }

// How many changes there have ever been, and the last few of them.
pub data News { count: Size = 0, latest: List<Change> = [] }

pub fn News.record(edit self, take change: Change) {
  @count += 1
  @latest.push(change)
  if @latest.size > max_kept { _ = @latest.remove(0) }
}

// Returns the lines for a listener who has been told of the first `known` changes.
pub fn News.since(self, known: Size) -> Text {
  require known <= @count

  told = @latest.last_items(@count - known)
  untold = @count - known - told.size
  var text = if untold > 0 { "* {untold.with_noun("change", "changes")}, and then:\n" } else { "" }
  for change in told {
    text.add(match change.work {
      some(work) => "* {change.place.name()} now has {wording.description(work)}.\n"
      none => "* {change.builder} cleared {change.place.name()}.\n"
    })
  }

  text
}

// The reply to a builder who changed `place`, which says what that did to each pipe's song.
pub fn report(before: Moor, after: Moor, place: Square) -> Text {
  var text = match after.works.get(place) {
    some(work) => "{place.name()} now has {wording.description(work)}."
    none => "{place.name()} is now bare."
  }

  if after.pipe_at(place) is not none { text.add("\nIt {wording.song(after.song(place))}.") }
  for other, work in after.works {
    if other.lane != place.lane or other.step <= place.step { continue }
    song = after.song(other)
    if song != before.song(other) {
      text.add("\nDownwind, {wording.title(work)} at {other.name()} now {wording.song(song)}.")
    }
  }

  text
}

test "a flood of changes is cut down to the last eight" {
  var news = News {}
  for step in 1..=11 {
    news.record(Change { builder: "ann", place: Square { lane: 1, step }, work: none })
  }

  expect news.since(11) == ""
  expect news.since(9) == "* ann cleared 1:10.\n* ann cleared 1:11.\n"
  expect news.since(3).lines().size == 8
  expect news.since(0) == "* 3 changes, and then:\n{news.since(3)}"
}
