// One listener's place in the running score.
import ./news { News }
import ./score { Passage, Sheet }
import ./weather

// Times are counts of beats since the server's first.
pub type Listener { last_heard: Size, changes_known: Size }

pub fn Listener.new(news: News, now: Size) -> Listener {
  Listener { last_heard: now, changes_known: news.count }
}

pub fn Listener.is_behind(self, now: Size) -> Bool { @last_heard < now }

pub fn Listener.first_owed(self, now: Size) -> Size {
  if now - @last_heard > weather.beats { now } else { @last_heard + 1 }
}

// Follows another moor's news from now on, and keeps the listener's place in the beat.
pub fn Listener.move(edit self, news: News) {
  claim @last_heard == old @last_heard and @changes_known == news.count

  @changes_known = news.count
}

// Returns the news, and then a line for each beat that this listener hasn't had. One that's more
// than a cycle behind is told so, and skips to the present.
pub fn Listener.catch_up(edit self, take sheet: Sheet, news: News, now: Size) -> (Text, Passage) {
  require @last_heard <= now

  // No beat is left out, repeated or out of order, unless more than a cycle's worth are owed.
  claim @last_heard == now
  claim if now - old @last_heard <= 32 {
    result.0 == news.since(old @changes_known)
      and result.1.remaining()
        == score.lines_between((old sheet).moor.value, old @last_heard + 1, now + 1)
  }

  // No change is announced again on a later beat.
  claim @changes_known == news.count

  var text = news.since(@changes_known)
  @changes_known = news.count
  owed = Passage { sheet, next: @first_owed(now), end: now + 1 }
  missed = owed.next - @last_heard - 1
  if missed > 0 { text.add("* You fell behind, and missed {missed} beats.\n") }
  @last_heard = now
  (text, owed)
}
