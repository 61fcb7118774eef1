// These tests run the real main on a simulated network, disk and clock.
import tasks
import time
import server/scenarios { start }
import ./scenes/helpers {
  ann_raises_a_chord, ann_raises_a_pipe, first_line, hang_up, heard_after, is_refusal, join,
  lengths, not_joined, send, tune, with_server, with_server_on_disk,
}

with scenarios

const old_keys: Map<Text, Text> = Map.of_pairs([
  ("ann", "25dce08a14902d9a917cf29b72ff634d"),
  ("bob", "3a74b4c3b0f98c1712e8c663c99da3ea"),
  ("cy", "c75266095de18cb1fe10c71afcf02f8c"),
])

fn come_back_with_old_key(name: Str) {
  expect send(name, "join {name} {old_keys[name]}") == "Welcome back, {name}."
}

// The last program without founded moors wrote this on 7 January 2027, when ann, bob and cy joined
// and ann typed `pipe 1:1 D4`.
const old_journal: [u8] = embed "../test/data/before_moors.journal"

test "a server that had one moor gains another" {
  files: List<(Str, [u8])> = [("data/state.1", old_journal)]
  with_server_on_disk(files, () => {
    scenarios.move_clock(
      (time.parse("2027-01-08T00:00:00Z") else panic("that's a date")) - Clock.now()
    )
    for name in ["ann", "bob", "cy"] { come_back_with_old_key(name) }
    expect tune("ann") == ["1 D4 1:1", "17 D4 1:1"]
    expect send("ann", "moors") == "No moors have been founded."
    expect send("ann", "found") == "You're on ann's moor."
    for line in ["gusts 1 b", "pipe 1:3 C4", "invite cy"] { _ = send("ann", line) }
    expect tune("bob") == ["1 D4 1:1", "17 D4 1:1"]

    scenarios.kill()
    scenarios.move_clock(scenarios.day * 8)
    start([])
    hang_up("cy")
    come_back_with_old_key("cy")
    expect send("cy", "remove 1:1") == """
      1:1 is now bare.
      Before, 1:1 on the common had ann's open pipe of 584 mm, lowest note D4 (293.7 Hz).
      """
    expect send("cy", "visit ann") == "You're on ann's moor. Guests: cy."
    expect tune("cy") == ["3 C4 1:3"]
  })
}

// ## Transposing

// The last program without `transpose` wrote this, with the same names and keys as `old_journal`.
// The common is bare, and ann's moor is as `ann_builds_a_tune` leaves it.
const journal_with_tune: [u8] = embed "../test/data/before_transposing.journal"

const lengths_in_c: List<Int> = [656, 656, 438, 438, 390, 390, 438]

const phrase_in_d: List<Text> = [
  "1 D4 1:1", "2 D4 1:2", "3 A4 1:3", "4 A4 1:4", "5 B4 1:5", "6 B4 1:6", "7 A4 1:7",
]

fn ann_goes_up_a_tone_and_back() {
  in_c = tune("ann")
  expect send("ann", "transpose 1 +2") == """
    Lane 1 is 2 semitones higher.
    1:1 sings D4 on beat 1.
    1:2 sings D4 on beat 2.
    1:3 sings A4 on beat 3.
    1:4 sings A4 on beat 4.
    1:5 sings B4 on beat 5.
    1:6 sings B4 on beat 6.
    1:7 sings A4 on beat 7.
    """
  expect in_c.size == 28 and tune("ann") == phrase_in_d + in_c[7..]
  expect lengths("ann", 1) == [584, 584, 390, 390, 347, 347, 390]
  expect first_line("ann", "transpose 1 -2") == "Lane 1 is 2 semitones lower."
  expect lengths("ann", 1) == lengths_in_c
}

fn taller_towers_take_more_wind() {
  expect send("ann", "transpose 1 -12").ends_with("\n1:6 sings A3 on beat 6.\n1:7 never sounds.")
  expect send("ann", "why 1:7 7").contains("and gets 9.")
  expect send("ann", "transpose 1 12").ends_with("\n1:7 sings G4 on beat 7.")
}

fn caps_and_shutters_are_kept() {
  for line in ["gusts 6 b", "shutter 6:1 90", "pipe 6:2 D3 capped", "pipe 6:3 500mm"] {
    _ = send("ann", line)
  }

  expect send("ann", "transpose 6 1")
    == "Lane 6 is 1 semitone higher.\n6:2 sings D#3 on beat 2.\n6:3 sings F#4 on beat 3."
  expect lengths("ann", 6) == [551, 464]
  expect send("ann", "look 6").contains("6:1   ann's shutter, 90% open\n6:2   ann's capped pipe")
  expect first_line("ann", "transpose 6 -1") == "Lane 6 is 1 semitone lower."
  expect lengths("ann", 6) == [584, 491]
}

fn a_note_out_of_range_stops_the_lane() {
  for line in ["pipe 6:4 G6", "pipe 6:5 G#6"] { _ = send("ann", line) }
  before = send("ann", "look 6")
  for (interval, place) in [(2, "6:4"), (1, "6:5")] {
    expect send("ann", "transpose 6 {interval}") == "! The pipe at {place} can't be cut that high."
    expect send("ann", "look 6") == before
  }
}

fn senseless_transpositions_are_refused() {
  expect send("ann", "transpose 8 1") == "! Lane 8 has no pipes."
  for arguments in ["9 1", "1 0", "1 13", "1 -13", "1 1.5", "1"] {
    expect is_refusal(send("ann", "transpose {arguments}"))
  }

  _ = send("stranger", "visit ann")
  expect send("stranger", "transpose 1 2") == not_joined
  expect lengths("ann", 1) == lengths_in_c
}

fn news_for(listener: Str) -> List<Text> {
  heard_after(listener, "").filter(line => line.starts_with("*"))
}

fn only_anns_listeners_are_told() {
  _ = send("near", "visit ann")
  for listener in ["near", "far"] {
    expect not send(listener, "listen").contains("*") and news_for(listener) == []
  }

  _ = send("ann", "transpose 1 2")
  expect news_for("near") == ["* Lane 1 is 2 semitones higher."]
  expect news_for("far") == []
}

fn cy_transposes_on_the_common() {
  anns_lane = send("ann", "look 2")
  come_back_with_old_key("cy")
  _ = send("cy", "pipe 2:1 A3")
  expect send("cy", "transpose 2 3")
    == "Lane 2 is 3 semitones higher.\n2:1 sings C4 on beats 1 9 25, and C5 on beat 17."
  expect send("ann", "look 2") == anns_lane
}

fn the_new_keys_outlast_a_crash() {
  scenarios.kill()
  start([])
  expect lengths("later", 2) == [656]
  _ = send("later", "visit ann")
  expect tune("later").filter(sound => sound.contains(" 1:")) == phrase_in_d
}

test "a tune that an older program saved is put into other keys" {
  files: List<(Str, [u8])> = [("data/state.0", journal_with_tune)]
  with_server_on_disk(files, () => {
    come_back_with_old_key("ann")
    _ = send("ann", "visit ann")
    ann_goes_up_a_tone_and_back()
    taller_towers_take_more_wind()
    caps_and_shutters_are_kept()
    a_note_out_of_range_stops_the_lane()
    senseless_transpositions_are_refused()
    only_anns_listeners_are_told()
    cy_transposes_on_the_common()
    the_new_keys_outlast_a_crash()
  })
}

test "nobody can transpose another builder's pipe, until it's a ruin" {
  with_server(() => {
    _ = ann_raises_a_pipe()
    _ = join("bob")
    _ = send("bob", "pipe 3:1 C4")
    expect send("bob", "transpose 3 12") == "! The pipe at 3:5 is ann's, so you can't change it."
    expect lengths("bob", 3) == [656, 780]

    scenarios.move_clock(scenarios.day * 7)
    expect first_line("bob", "transpose 3 12") == "Lane 3 is 12 semitones higher."
    expect lengths("bob", 3) == [328, 390]
  })
}

// This runs many times, with a crash, a power loss or a bad disk at each write and sync in turn.
test "whatever fails, a lane is transposed whole or not at all" {
  set_time_limit(120s)
  visit = each("visit", "visit ann")
  with_server(() => {
    _ = ann_raises_a_chord(visit)
    reply = simulate(() => send("ann", "transpose 4 2"))

    _ = send("later", visit)
    is_kept = lengths("later", 4) == [584, 464, 390]
    expect is_kept or lengths("later", 4) == [656, 520, 438]
    if reply.starts_with("Lane 4 is") { expect is_kept }
    if reply.contains("nothing has changed") { expect not is_kept }
  })
}

test "transpositions that are sent at once all count" {
  with_server(() => {
    come_back = ann_raises_a_chord("visit")
    intervals = [5, -7, 4]
    for interval in intervals { _ = send("ann{interval}", come_back) }
    replies = simulate(only: [], () => tasks.map(intervals, interval => {
      send("ann{interval}", "transpose 4 {interval}")
    }))

    expect replies.all(reply => reply.starts_with("Lane 4 is"))
    expect lengths("ann", 4) == [584, 464, 390]
  })
}

test "a pipe that's raised just as someone else transposes its lane is left alone" {
  with_server(() => {
    _ = ann_raises_a_pipe()
    _ = join("bob")
    lines: List<(Text, Text)> = [("bob", "pipe 3:9 C4"), ("ann", "transpose 3 12")]
    replies = simulate(only: [], () => tasks.map(lines, ((name, line)) => send(name, line)))
    expect lengths("ann", 3) == [if is_refusal(replies[1]) { 780 } else { 390 }, 656]
  })
}
