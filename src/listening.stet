// One listener's place in the running score.
import ./moor { Moor }
import ./news { News }
import ./score
import ./weather

// Times are counts of beats since the server's first.
pub type Listener { last_heard: Size, changes_known: Size }

pub fn Listener.new(news: News, now: Size) -> Listener {
  Listener { last_heard: now, changes_known: news.count }
}

pub fn Listener.is_behind(self, now: Size) -> Bool { @last_heard < now }

// Follows another moor's news from now on, and keeps the listener's place in the beat.
pub fn Listener.move(edit self, news: News) {
  claim @last_heard == old @last_heard and @changes_known == news.count

  @changes_known = news.count
}

// Returns the news, and then a line for each beat that this listener hasn't had. One that's more
// than a cycle behind is told so, and skips to the present.
pub fn Listener.catch_up(edit self, moor: Moor, news: News, now: Size) -> Text {
  require @last_heard <= now

  // No beat is left out, repeated or out of order, unless more than a cycle's worth are owed.
  claim @last_heard == now
  claim if now - old @last_heard <= 32 {
    result == news.since(old @changes_known) + lines_between(moor, old @last_heard, now)
  }

  // No change is announced again on a later beat.
  claim @changes_known == news.count

  var text = news.since(@changes_known)
  @changes_known = news.count
  if now - @last_heard > weather.beats {
    text.add("* You fell behind, and missed {now - @last_heard - 1} beats.\n")
    @last_heard = now - 1
  }

  for elapsed in @last_heard + 1..=now { text.add("{score.line_after(moor, elapsed)}\n") }
  @last_heard = now
  text
}

// The score's lines after the beat `heard`, up to and including `now`.
spec fn lines_between(moor: Moor, heard: Size, now: Size) -> [u8] {
  decreases now

  if now <= heard { return [] }
  lines_between(moor, heard, now - 1) + score.line_after(moor, now) + "\n"
}

test "a late listener gets each beat once, and a very late one skips ahead" {
  var listener = Listener(News {}, 29)
  expect listener.catch_up(Moor {}, News {}, 29) == ""
  expect listener.catch_up(Moor {}, News {}, 32).lines().map(line => line[..2])
    == ["31", "32", " 1"]
  expect listener.catch_up(Moor {}, News {}, 64).lines().size == 32
  expect listener.catch_up(Moor {}, News {}, 97)
    == "* You fell behind, and missed 32 beats.\n{score.line_after(Moor {}, 97)}\n"
  expect not listener.is_behind(97) and listener.is_behind(98)
}
