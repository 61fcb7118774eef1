// These tests run the real main on a simulated network, disk and clock.
import tasks
import time
import server/scenarios { start }
import ./score { labels_in }
import ./scenes/helpers {
  ann_raises_a_chord, ann_raises_a_pipe, beat_of, first_line, found, guests_only, hang_up, hear,
  heard_after, is_anns, is_refusal, join, keepers_only, lengths, not_joined, send, tune,
  with_server, with_server_on_disk,
}

with scenarios

// ## Founding and visiting

// The last program without founded moors wrote this on 7 January 2027, when ann, bob and cy joined
// and ann typed `pipe 1:1 D4`.
const old_journal: [u8] = embed "../test/data/before_moors.journal"

const old_keys: Map<Text, Text> = Map.of_pairs([
  ("ann", "25dce08a14902d9a917cf29b72ff634d"),
  ("bob", "3a74b4c3b0f98c1712e8c663c99da3ea"),
  ("cy", "c75266095de18cb1fe10c71afcf02f8c"),
])

fn come_back_with_old_key(name: Str) {
  expect send(name, "join {name} {old_keys[name]}") == "Welcome back, {name}."
}

fn the_old_moor_is_the_common() {
  expect send("ann", "found") == not_joined
  for name in ["ann", "bob", "cy"] { come_back_with_old_key(name) }
  expect tune("ann") == ["1 D4 1:1", "17 D4 1:1"]
  expect send("ann", "moors") == "No moors have been founded."
  expect send("ann", "gusts 1 b") == keepers_only
  expect send("ann", "visit ann") == "! Nobody of that name has a moor."
}

fn ann_founds_a_moor() {
  expect send("ann", "found") == "You're on ann's moor."
  expect tune("ann") == []
  expect send("ann", "pipe 1:3 C4").ends_with("\nIt sings C4 on beats 3 19.")
  expect send("ann", "found") == "You're on ann's moor."
  expect tune("ann") == ["3 C4 1:3", "19 C4 1:3"]
  expect tune("bob") == ["1 D4 1:1", "17 D4 1:1"]
}

fn ann_sets_the_wind() {
  commons_weather = send("bob", "weather")
  expect send("ann", "gusts 1 B...P...s") == """
    Lane 1 now has b...p...s.......................
    Downwind, ann's open pipe at 1:3 now sings C4 on beats 3 7, and C5 on beat 11.
    """
  expect send("ann", "weather")
    == commons_weather.replace("1  b...............b", "1  b...p...s........")
  expect send("ann", "why 1:3 11").contains("A squall of 40 knots enters on beat 9,")
  for line in ["gusts 9 b", "gusts 1 bx", "gusts 1 {"b".repeat(33)}"] {
    expect is_refusal(send("ann", line))
  }

  expect send("ann", "gusts 1 .").ends_with(" at 1:3 now never sounds.")
  for line in ["why 1:3", "why 1:3 3"] {
    expect send("ann", line).contains("No gust blows down lane 1.")
  }

  expect send("bob", "weather") == commons_weather
}

// The lane, the first step and the notes of each phrase.
const phrases: List<(Int, Int, Text)> = [
  (1, 1, "C4 C4 G4 G4 A4 A4 G4"),
  (2, 9, "F4 F4 E4 E4 D4 D4 C4"),
  (3, 17, "G4 G4 F4 F4 E4 E4 D4"),
  (4, 25, "G4 G4 F4 F4 E4 E4 D4"),
]

// Returns the tune.
fn ann_builds_a_tune() -> List<Text> {
  var written = List<Text>()
  for (lane, first, notes) in phrases {
    _ = send("ann", "gusts {lane} b")
    for index, name in notes.words().list() {
      _ = send("ann", "pipe {lane}:{first + index} {name}")
      written.push("{first + index} {name} {lane}:{first + index}")
    }
  }

  expect written.size == 28 and tune("ann") == written
  expect send("ann", "moors") == "ann 28"
  for step in 1..=5 { expect not is_refusal(send("ann", "shutter 8:{step} 100")) }
  expect send("ann", "moors") == "ann 33"
  written
}

fn bob_is_a_guest(whole_tune: [Text]) {
  expect send("bob", "visit ann") == "You're on ann's moor."
  expect tune("bob") == whole_tune
  expect send("bob", "shutter 2:1 0") == guests_only
  for name in ["cy", "bob"] { expect send("ann", "invite {name}") == "{name} is a guest." }
  for name in ["nobody", "ann", "bob"] { expect is_refusal(send("ann", "invite {name}")) }
  expect send("bob", "visit ann") == "You're on ann's moor. Guests: bob, cy."
  expect not is_refusal(send("bob", "shutter 2:1 0"))
  expect tune("bob") == whole_tune[..7] + whole_tune[14..]
  expect send("bob", "remove 1:1") == is_anns
  for line in ["gusts 1 G", "dismiss cy"] { expect send("bob", line) == keepers_only }
  expect send("ann", "remove 2:1") == "! That's bob's, so you can't change it."
}

fn bob_is_dismissed(whole_tune: [Text]) {
  expect send("ann", "dismiss bob") == "bob is no longer a guest."
  for name in ["nobody", "ann", "bob"] { expect is_refusal(send("ann", "dismiss {name}")) }
  for line in ["remove 2:1", "pipe 5:1 C4"] { expect send("bob", line) == guests_only }
  expect send("bob", "look 2")
    .contains("bob's shutter, 0% open\n      a ruin, which the keeper or a guest may remove\n")
  expect tune("bob") == whole_tune[..7] + whole_tune[14..]
  _ = send("ann", "invite bob")
  expect not send("bob", "look 2").contains("ruin")
  _ = send("ann", "dismiss bob")
  _ = send("cy", "visit ann")
  expect first_line("cy", "remove 2:1") == "2:1 is now bare."
  expect tune("cy") == whole_tune
}

fn a_stranger_comes_to_listen() {
  _ = send("stranger", "listen")
  _ = send("ann", "gusts 5 p")
  loop {
    heard = hear("stranger", 1)
    expect heard.size == 1 and not heard[0].starts_with("*")
    if beat_of(heard[0]) == 4 { break }
  }

  expect send("stranger", "visit ann") == "You're on ann's moor. Guests: cy."
  next = hear("stranger", 1)
  expect next.size == 1 and beat_of(next[0]) == 5 and labels_in(next[0]) == ["A4 1:5"]
  _ = send("ann", "gusts 5 .")
  expect hear("stranger", 2)[0] == "* Lane 5 now has {".".repeat(32)}"
}

fn eight_days_pass() {
  (played, wind) = (send("ann", "score"), send("ann", "weather"))
  scenarios.kill()
  scenarios.move_clock(scenarios.day * 8)
  start([])
  hang_up("cy")
  come_back_with_old_key("cy")
  expect send("cy", "remove 1:1") == """
    1:1 is now bare.
    Before, 1:1 on the common had ann's open pipe of 584 mm, lowest note D4 (293.7 Hz).
    """
  expect send("cy", "visit ann") == "You're on ann's moor. Guests: cy."
  expect send("cy", "score") == played and send("cy", "weather") == wind
  expect send("cy", "remove 1:1") == is_anns
}

test "a server that had one moor gains another" {
  files: List<(Str, [u8])> = [("data/state.1", old_journal)]
  with_server_on_disk(files, () => {
    scenarios.move_clock(
      (time.parse("2027-01-08T00:00:00Z") else panic("that's a date")) - Clock.now()
    )
    the_old_moor_is_the_common()
    ann_founds_a_moor()
    ann_sets_the_wind()
    whole_tune = ann_builds_a_tune()
    bob_is_a_guest(whole_tune)
    bob_is_dismissed(whole_tune)
    a_stranger_comes_to_listen()
    eight_days_pass()
  })
}

test "a builder who is named common has a moor like any other" {
  with_server(() => {
    _ = found("common")
    _ = send("common", "pipe 1:1 A3")
    expect send("visitor", "visit common") == "You're on common's moor."
    expect tune("visitor").size == 2
    expect send("visitor", "visit") == "You're on the common."
    expect tune("visitor") == []
  })
}

test "a builder who founds on several connections at once gets one moor" {
  with_server(() => {
    come_back = join("ann")
    for i in 0..3 { _ = send("ann-{i}", come_back) }
    replies = simulate(only: [], () => tasks.map_index(3, i => send("ann-{i}", "found")))
    expect replies.all(reply => reply == "You're on ann's moor.")
    expect send("visitor", "moors") == "ann 0"
  })
}

// Ann keeps a moor with a pipe at 3:5, where bob is a guest. Both are there.
fn ann_hosts_bob() -> Text {
  come_back = found("ann")
  _ = join("bob")
  for line in ["pipe 3:5 A3", "invite bob"] { expect not is_refusal(send("ann", line)) }
  _ = send("bob", "visit ann")
  come_back
}

test "a connection that takes a second name stays where it is, without the first one's rights" {
  with_server(() => {
    _ = ann_hosts_bob()
    expect send("ann", "join cy").starts_with("Welcome, cy.")
    expect send("ann", "remove 3:5") == guests_only
    for line in ["gusts 1 G", "invite cy", "dismiss bob"] {
      expect send("ann", line) == keepers_only
    }
  })
}

test "a guest who builds while being dismissed is refused, or leaves a ruin" {
  with_server(() => {
    _ = ann_hosts_bob()
    lines: List<(Text, Text)> = [("bob", "shutter 3:1 0"), ("ann", "dismiss bob")]
    replies = simulate(only: [], () => tasks.map(lines, ((name, line)) => send(name, line)))
    expect replies[1] == "bob is no longer a guest."
    expect send("ann", "look 3").contains("a ruin") == (replies[0] != guests_only)
    expect send("bob", "shutter 3:1 0") == guests_only
  })
}

test "invitations that are sent at once don't make a 17th guest" {
  with_server(() => {
    come_back = ann_hosts_bob()
    for i in 0..17 { _ = send("other", "join guest-{i}") }
    for i in 3..17 { _ = send("ann", "invite guest-{i}") }
    for i in 0..3 {
      for line in [come_back, "visit ann"] { _ = send("ann-{i}", line) }
    }

    replies = simulate(only: [], () => tasks.map_index(3, i => send("ann-{i}", "invite guest-{i}")))
    expect replies.count(reply => reply.ends_with(" is a guest.")) == 1
    expect send("ann", "visit ann").count(",") == 15
  })
}

// This runs many times, with a crash, a power loss or a bad disk at each write and sync in turn.
test "whatever fails, a confirmed change to a founded moor is kept, and a refused one isn't" {
  set_time_limit(120s)
  (name, line, query, sign) = each(
    ("cy", "found", "moors", "cy 0"),
    ("ann", "gusts 1 GG", "weather", "lane 1  GG."),
    ("ann", "invite cy", "visit ann", "Guests: bob, cy."),
    ("ann", "dismiss bob", "look 3", "a ruin"),
    ("bob", "pipe 3:9 C4", "look 3", "bob's open pipe"),
  )
  with_server(() => {
    _ = ann_hosts_bob()
    _ = join("cy")
    _ = send("bob", "shutter 3:1 50")
    reply = simulate(() => send(name, line))

    expect send("later", "visit ann").starts_with("You're on ann's moor.")
    expect send("later", "look 3").contains("3:5   ann's open pipe")
    is_kept = send("later", query).contains(sign)
    if reply.contains("nothing has changed") {
      expect not is_kept
    } else if not reply.is_empty() and not is_refusal(reply) {
      expect is_kept
    }
  })
}

// ## Transposing

// The last program without `transpose` wrote this, with the same names and keys as `old_journal`.
// The common is bare, and ann's moor has her `phrases`, and shutters in lane 8.
const journal_with_tune: [u8] = embed "../test/data/before_transposing.journal"

const lengths_in_c: List<Int> = [656, 656, 438, 438, 390, 390, 438]

const phrase_in_d: List<Text> = [
  "1 D4 1:1", "2 D4 1:2", "3 A4 1:3", "4 A4 1:4", "5 B4 1:5", "6 B4 1:6", "7 A4 1:7",
]

fn ann_goes_up_a_tone_and_back() {
  in_c = tune("ann")
  expect send("ann", "transpose 1 +2") == """
    Lane 1 is 2 semitones higher.
    1:1 sings D4 on beat 1.
    1:2 sings D4 on beat 2.
    1:3 sings A4 on beat 3.
    1:4 sings A4 on beat 4.
    1:5 sings B4 on beat 5.
    1:6 sings B4 on beat 6.
    1:7 sings A4 on beat 7.
    """
  expect in_c.size == 28 and tune("ann") == phrase_in_d + in_c[7..]
  expect lengths("ann", 1) == [584, 584, 390, 390, 347, 347, 390]
  expect first_line("ann", "transpose 1 -2") == "Lane 1 is 2 semitones lower."
  expect lengths("ann", 1) == lengths_in_c
}

fn taller_towers_take_more_wind() {
  expect send("ann", "transpose 1 -12").ends_with("\n1:6 sings A3 on beat 6.\n1:7 never sounds.")
  expect send("ann", "why 1:7 7").contains("and gets 9.")
  expect send("ann", "transpose 1 12").ends_with("\n1:7 sings G4 on beat 7.")
}

fn caps_and_shutters_are_kept() {
  for line in ["gusts 6 b", "shutter 6:1 90", "pipe 6:2 D3 capped", "pipe 6:3 500mm"] {
    _ = send("ann", line)
  }

  expect send("ann", "transpose 6 1")
    == "Lane 6 is 1 semitone higher.\n6:2 sings D#3 on beat 2.\n6:3 sings F#4 on beat 3."
  expect lengths("ann", 6) == [551, 464]
  expect send("ann", "look 6").contains("6:1   ann's shutter, 90% open\n6:2   ann's capped pipe")
  expect first_line("ann", "transpose 6 -1") == "Lane 6 is 1 semitone lower."
  expect lengths("ann", 6) == [584, 491]
}

fn a_note_out_of_range_stops_the_lane() {
  for line in ["pipe 6:4 G6", "pipe 6:5 G#6"] { _ = send("ann", line) }
  before = send("ann", "look 6")
  for (interval, place) in [(2, "6:4"), (1, "6:5")] {
    expect send("ann", "transpose 6 {interval}") == "! The pipe at {place} can't be cut that high."
    expect send("ann", "look 6") == before
  }
}

fn senseless_transpositions_are_refused() {
  expect send("ann", "transpose 8 1") == "! Lane 8 has no pipes."
  for arguments in ["9 1", "1 0", "1 13", "1 -13", "1 1.5", "1"] {
    expect is_refusal(send("ann", "transpose {arguments}"))
  }

  _ = send("stranger", "visit ann")
  expect send("stranger", "transpose 1 2") == not_joined
  expect lengths("ann", 1) == lengths_in_c
}

fn news_for(listener: Str) -> List<Text> {
  heard_after(listener, "").filter(line => line.starts_with("*"))
}

fn only_anns_listeners_are_told() {
  _ = send("near", "visit ann")
  for listener in ["near", "far"] {
    expect not send(listener, "listen").contains("*") and news_for(listener) == []
  }

  _ = send("ann", "transpose 1 2")
  expect news_for("near") == ["* Lane 1 is 2 semitones higher."]
  expect news_for("far") == []
}

fn cy_transposes_on_the_common() {
  anns_lane = send("ann", "look 2")
  come_back_with_old_key("cy")
  _ = send("cy", "pipe 2:1 A3")
  expect send("cy", "transpose 2 3")
    == "Lane 2 is 3 semitones higher.\n2:1 sings C4 on beats 1 9 25, and C5 on beat 17."
  expect send("ann", "look 2") == anns_lane
}

fn the_new_keys_outlast_a_crash() {
  scenarios.kill()
  start([])
  expect lengths("later", 2) == [656]
  _ = send("later", "visit ann")
  expect tune("later").filter(sound => sound.contains(" 1:")) == phrase_in_d
}

test "a tune that an older program saved is put into other keys" {
  files: List<(Str, [u8])> = [("data/state.0", journal_with_tune)]
  with_server_on_disk(files, () => {
    come_back_with_old_key("ann")
    _ = send("ann", "visit ann")
    ann_goes_up_a_tone_and_back()
    taller_towers_take_more_wind()
    caps_and_shutters_are_kept()
    a_note_out_of_range_stops_the_lane()
    senseless_transpositions_are_refused()
    only_anns_listeners_are_told()
    cy_transposes_on_the_common()
    the_new_keys_outlast_a_crash()
  })
}

test "nobody can transpose another builder's pipe, until it's a ruin" {
  with_server(() => {
    _ = ann_raises_a_pipe()
    _ = join("bob")
    _ = send("bob", "pipe 3:1 C4")
    expect send("bob", "transpose 3 12") == "! The pipe at 3:5 is ann's, so you can't change it."
    expect lengths("bob", 3) == [656, 780]

    scenarios.move_clock(scenarios.day * 7)
    expect first_line("bob", "transpose 3 12") == "Lane 3 is 12 semitones higher."
    expect lengths("bob", 3) == [328, 390]
  })
}

// This runs many times, with a crash, a power loss or a bad disk at each write and sync in turn.
test "whatever fails, a lane is transposed whole or not at all" {
  set_time_limit(120s)
  visit = each("visit", "visit ann")
  with_server(() => {
    _ = ann_raises_a_chord(visit)
    reply = simulate(() => send("ann", "transpose 4 2"))

    _ = send("later", visit)
    is_kept = lengths("later", 4) == [584, 464, 390]
    expect is_kept or lengths("later", 4) == [656, 520, 438]
    if reply.starts_with("Lane 4 is") { expect is_kept }
    if reply.contains("nothing has changed") { expect not is_kept }
  })
}

test "transpositions that are sent at once all count" {
  with_server(() => {
    come_back = ann_raises_a_chord("visit")
    intervals = [5, -7, 4]
    for interval in intervals { _ = send("ann{interval}", come_back) }
    replies = simulate(only: [], () => tasks.map(intervals, interval => {
      send("ann{interval}", "transpose 4 {interval}")
    }))

    expect replies.all(reply => reply.starts_with("Lane 4 is"))
    expect lengths("ann", 4) == [584, 464, 390]
  })
}

test "a pipe that's raised just as someone else transposes its lane is left alone" {
  with_server(() => {
    _ = ann_raises_a_pipe()
    _ = join("bob")
    lines: List<(Text, Text)> = [("bob", "pipe 3:9 C4"), ("ann", "transpose 3 12")]
    replies = simulate(only: [], () => tasks.map(lines, ((name, line)) => send(name, line)))
    expect lengths("ann", 3) == [if is_refusal(replies[1]) { 780 } else { 390 }, 656]
  })
}

// ## Coming home, and being told what was lost

// Returns the replies to what dee pastes.
fn dee_pastes(connection: Str) -> List<Text> {
  lines: List<Text> = ["found", "gusts 5 b", "pipe 5:1 C4"]
  replies = lines.map(line => send(connection, line))
  expect replies.all(reply => not is_refusal(reply) and not reply.contains("Before"))
  replies
}

test "a keeper who pastes their founding again goes home, and is told of all that she replaces" {
  with_server(() => {
    _ = join("cy")
    come_back = join("dee")
    expect not send("dee", "pipe 5:1 D4").contains("Before")
    _ = dee_pastes("dee")
    _ = send("again", come_back)
    expect dee_pastes("again")[0] == "You're on dee's moor."
    expect lengths("visitor", 5) == [584] and send("visitor", "moors") == "dee 1"
    _ = send("again", "invite cy")
    expect send("again", "found") == "You're on dee's moor. Guests: cy."
    expect send("again", "weather").contains("lane 5  b{".".repeat(31)}\n")

    expect send("again", "pipe 5:1 E4") == """
      5:1 now has dee's open pipe of 520 mm, lowest note E4 (329.8 Hz).
      It sings E4 on beat 1.
      Before, 5:1 on dee's moor had dee's open pipe of 656 mm, lowest note C4 (261.4 Hz).
      """
    expect not send("again", "cap 5:1").contains("Before")
    _ = send("again", "visit")
    expect send("again", "shutter 5:1 70").ends_with(
      "\nBefore, 5:1 on the common had dee's open pipe of 584 mm, lowest note D4 (293.7 Hz)."
    )
    expect send("again", "remove 5:1")
      == "5:1 is now bare.\nBefore, 5:1 on the common had dee's shutter, 70% open."
  })
}
