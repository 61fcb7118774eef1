// The saved record of a moor's changes, and the lines that tell its listeners of them.
import server/store
import ./moor { Work }
import ./name { Name }
import ./note { Interval }
import ./square { Lane, Square }
import ./weather { Pattern }
import ./wording

const max_kept = 8  // Listeners get no more than this on one beat, so it can't drown the score.

pub type Change =
  | built(builder: Name, place: Square, work: Work?)
  | gusts(lane: Lane, pattern: Pattern)
  | transposed(lane: Lane, interval: Interval)

// How many changes there have ever been to one moor, and the last few of them.
//
// `count` is also how src/sheets.stet knows that a score which it has kept is stale. So whatever
// changes a moor's works or wind has to be recorded here, even if listeners needn't be told.
pub data News { count: Size = 0, latest: List<Change> = [] }

pub News is store.Row {
  version = 2
  fn upgrade(take old: NewsV1) -> News {
    News {
      count: old.count,
      latest: old.latest.map(was => Change.built(was.builder, was.place, was.work)),
    }
  }
}

// The news as it was saved when only squares could change.
data NewsV1 { count: Size = 0, latest: List<ChangeV1> = [] }
data ChangeV1 { builder: Name, place: Square, work: Work? }
pub NewsV1 is store.Row

pub fn News.record(edit self, take change: Change) {
  @count += 1
  @latest.push(change)
  if @latest.size > max_kept { _ = @latest.remove(0) }
}

// Whether this is the `earlier` news, with just `change` recorded since.
pub spec fn News.follows(self, earlier: News, change: Change) -> Bool {
  kept = if earlier.latest.size < 8 { earlier.latest } else { earlier.latest[1..] }
  @count == earlier.count + 1 and @latest == kept + [change]
}

// Returns the lines for a listener who has been told of the first `known` changes.
pub fn News.since(self, known: Size) -> Text {
  require known <= @count

  told = @latest.last_items(@count - known)
  untold = @count - known - told.size
  var text = if untold > 0 { "* {untold.with_noun("change", "changes")}, and then:\n" } else { "" }
  for change in told {
    text.add(match change {
      :built(_, place, some(work)) => "* {place.name()} now has {wording.description(work)}.\n"
      :built(builder, place, none) => "* {builder} cleared {place.name()}.\n"
      :gusts(lane, pattern) => "* {wording.new_gusts(lane, pattern)}\n"
      :transposed(lane, interval) => "* {wording.new_key(lane, interval)}\n"
    })
  }

  text
}

test "a flood of changes is cut down to the last eight" {
  var news = News {}
  for step in 1..=11 { news.record(:built("ann", Square { lane: 1, step }, none)) }

  expect news.since(11) == ""
  expect news.since(9) == "* ann cleared 1:10.\n* ann cleared 1:11.\n"
  expect news.since(3).lines().size == 8
  expect news.since(0) == "* 3 changes, and then:\n{news.since(3)}"
}
