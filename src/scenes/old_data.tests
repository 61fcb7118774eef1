// Journals that earlier versions of the program wrote.
import time
import server/scenarios { start }
import ./helpers { anns_tune, hang_up, lengths, news_for, send, tune, with_server_on_disk }

with scenarios

// Both journals have these builders.
const old_keys: Map<Text, Text> = Map.of_pairs([
  ("ann", "25dce08a14902d9a917cf29b72ff634d"),
  ("bob", "3a74b4c3b0f98c1712e8c663c99da3ea"),
  ("cy", "c75266095de18cb1fe10c71afcf02f8c"),
])

fn come_back_with_old_key(name: Str) {
  expect send(name, "join {name} {old_keys[name]}") == "Welcome back, {name}."
}

// The last program without founded moors wrote this on 7 January 2027, when ann, bob and cy joined
// and ann typed `pipe 1:1 D4`.
const old_journal: [u8] = embed "../../test/data/before_moors.journal"

test "a server that had one moor gains another" {
  files: List<(Str, [u8])> = [("data/state.1", old_journal)]
  with_server_on_disk(files, () => {
    scenarios.move_clock(
      (time.parse("2027-01-08T00:00:00Z") else panic("that's a date")) - Clock.now()
    )
    for name in ["ann", "bob", "cy"] { come_back_with_old_key(name) }
    expect tune("ann") == ["1 D4 1:1", "17 D4 1:1"]
    expect send("ann", "moors") == "No moors have been founded."
    expect send("ann", "found") == "You're on ann's moor."
    for line in ["gusts 1 b", "pipe 1:3 C4", "invite cy"] { _ = send("ann", line) }
    expect tune("bob") == ["1 D4 1:1", "17 D4 1:1"]

    scenarios.kill()
    scenarios.move_clock(scenarios.day * 8)
    start([])
    hang_up("cy")
    come_back_with_old_key("cy")
    expect send("cy", "remove 1:1") == """
      1:1 is now bare.
      Before, 1:1 on the common had ann's open pipe of 584 mm, lowest note D4 (293.7 Hz).
      """
    expect send("cy", "visit ann") == "You're on ann's moor. Guests: cy."
    expect tune("cy") == ["3 C4 1:3"]
  })
}

// The last program without `transpose` wrote this. The common is bare, and ann's moor is as
// `ann_builds_a_tune` leaves it.
const journal_with_tune: [u8] = embed "../../test/data/before_transposing.journal"

test "a tune that an older program saved is put into other keys" {
  files: List<(Str, [u8])> = [("data/state.0", journal_with_tune)]
  with_server_on_disk(files, () => {
    for name in ["ann", "cy"] { come_back_with_old_key(name) }
    for connection in ["ann", "near"] { _ = send(connection, "visit ann") }
    expect tune("ann") == anns_tune() and send("ann", "moors") == "ann 33"
    expect not send("near", "listen").contains("*")

    _ = send("ann", "transpose 1 2")
    expect news_for("near") == ["* Lane 1 is 2 semitones higher."]
    in_d = tune("ann")
    for line in ["pipe 2:1 A3", "transpose 2 3"] { _ = send("cy", line) }

    scenarios.kill()
    start([])
    expect lengths("later", 2) == [656]
    _ = send("later", "visit ann")
    expect lengths("later", 1) == [584, 584, 390, 390, 347, 347, 390] and tune("later") == in_d
  })
}
