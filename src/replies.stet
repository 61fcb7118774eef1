// Words the replies to players. A Refusal's reason is given where it's refused, and what players
// ask about a moor is worded in src/view.stet, src/score.stet and src/why.stet.
import server/listener as tcp
import ./building { Order }
import ./moor { Moor, Work }
import ./name { Name }
import ./note { Interval }
import ./refusal { Refusal }
import ./score
import ./square { Lane, Square }
import ./state { FailedSave }
import ./venue { Venue }
import ./wording

// ## Connections

pub const greeting = "The Gale Organ. Wind is crossing the moor. Type help to begin."
pub const farewell = "The wind plays on without you."
pub const not_a_command = "! That isn't a command. Type help for a list."
pub const first_line_not_a_command = "! That isn't a command. Connect again, and begin with help."

// The last line for a player whom the server lets go, if they can still be sent one.
pub fn goodbye(reason: tcp.EndReason) -> Text? {
  match reason {
    :full => "! The moor is crowded. Try again later."
    :idle => "! You've been quiet for a long time. Goodbye."
    :too_long => "! That line is too long. Goodbye."
    :draining => "! The server is stopping. Goodbye."
    :stopped(_) | :closed | :aborted => none
  }
}

// ## Commands that fail

pub fn refused(refusal: Refusal) -> Text { "! {refusal.reason}" }

pub fn failed_save(failure: FailedSave) -> Text {
  match failure {
    :not_saved => "! That couldn't be saved, so nothing has changed. Try again later."
    :maybe_saved => "! That may or may not have been saved. Check before you try again."
  }
}

// ## Joining

pub const wrong_key = "! That isn't the key to that name."

pub fn welcome(name: Name, key: Str) -> Text {
  "Welcome, {name}. Keep this line, which is how you come back:\n  join {name} {key}"
}

pub fn unconfirmed_join(name: Name, key: Str) -> Text {
  "! That may or may not have been saved. Keep this line, in case it was:\n  join {name} {key}"
}

pub fn welcome_back(name: Name) -> Text { "Welcome back, {name}." }

// ## Listening and visiting

pub const listening =
  "Listening. You can still type commands, and hush stops the score.\n{score.heading}"

pub const hushed = "Hushed."

pub fn arrival(venue: Venue, guests: [Name]) -> Text {
  listed = if guests.is_empty() { "" } else { " Guests: {guests.join(", ")}." }
  "You're on {venue.title()}.{listed}"
}

// ## Changing a moor

pub fn invited(guest: Name) -> Text { "{guest} is a guest." }

pub fn dismissed(guest: Name) -> Text { "{guest} is no longer a guest." }

// Says what an accepted order left on its square, what that did to each pipe's song, and last of
// all what it replaced or removed.
pub fn to_order(venue: Venue, before: Moor, after: Moor, place: Square, order: Order) -> Text {
  var text = match after.works.get(place) {
    some(work) => "{place.name()} now has {wording.description(work)}."
    none => "{place.name()} is now bare."
  }

  if after.pipe_at(place) is not none { text.add("\nIt {wording.song(after.song(place))}.") }
  text.add(changed_songs(before, after, place.lane, past: place.step))
  if before.works.get(place) is some(work) and takes_away(order, work) {
    text.add("\nBefore, {place.name()} on {venue.title()} had {wording.description(work)}.")
  }

  text
}

fn takes_away(order: Order, standing: Work) -> Bool {
  match order {
    :raise(structure) => structure != standing.structure
    :set_cap(_) => false
    :remove => true
  }
}

// Gives the song of every pipe in the lane, changed or not.
pub fn to_transposition(after: Moor, lane: Lane, interval: Interval) -> Text {
  var text = wording.new_key(lane, interval)
  for step in 1..=square.steps {
    place = Square { lane, step }
    if after.pipe_at(place) is none { continue }
    text.add("\n{place.name()} {wording.song(after.song(place))}.")
  }

  text
}

pub fn to_gusts(before: Moor, after: Moor, lane: Lane) -> Text {
  wording.new_gusts(lane, after.weather.patterns[lane - 1])
    + changed_songs(before, after, lane, past: 0)
}

// Begins a new line for each pipe beyond the step `past` whose song has changed.
fn changed_songs(before: Moor, after: Moor, lane: Lane, past: Int) -> Text {
  var text = ""
  for other, work in after.works {
    if other.lane != lane or other.step <= past { continue }
    song = after.song(other)
    if song != before.song(other) {
      text.add("\nDownwind, {wording.title(work)} at {other.name()} now {wording.song(song)}.")
    }
  }

  text
}
