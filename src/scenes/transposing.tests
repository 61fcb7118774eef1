// Putting a lane into another key.
import tasks
import server/scenarios
import ./helpers {
  ann_builds_a_tune, ann_raises_a_chord, ann_raises_a_pipe, first_line, found, is_refusal, join,
  lengths, not_joined, send, tune, with_server,
}

with scenarios

const lengths_in_c: List<Int> = [656, 656, 438, 438, 390, 390, 438]

const phrase_in_d: List<Text> = [
  "1 D4 1:1", "2 D4 1:2", "3 A4 1:3", "4 A4 1:4", "5 B4 1:5", "6 B4 1:6", "7 A4 1:7",
]

test "a lane goes up a tone and back, and no other lane moves" {
  with_server(() => {
    ann_builds_a_tune()
    in_c = tune("ann")
    expect send("ann", "transpose 1 +2") == """
      Lane 1 is 2 semitones higher.
      1:1 sings D4 on beat 1.
      1:2 sings D4 on beat 2.
      1:3 sings A4 on beat 3.
      1:4 sings A4 on beat 4.
      1:5 sings B4 on beat 5.
      1:6 sings B4 on beat 6.
      1:7 sings A4 on beat 7.
      """
    expect in_c.size == 28 and tune("ann") == phrase_in_d + in_c[7..]
    expect lengths("ann", 1) == [584, 584, 390, 390, 347, 347, 390]
    expect first_line("ann", "transpose 1 -2") == "Lane 1 is 2 semitones lower."
    expect lengths("ann", 1) == lengths_in_c
  })
}

test "a lower key has taller towers, which take more wind" {
  with_server(() => {
    ann_builds_a_tune()
    expect send("ann", "transpose 1 -12").ends_with("\n1:6 sings A3 on beat 6.\n1:7 never sounds.")
    expect send("ann", "why 1:7 7").contains("and gets 9.")
    expect send("ann", "transpose 1 12").ends_with("\n1:7 sings G4 on beat 7.")
  })
}

test "a transposition keeps caps and shutters, and puts each pipe in tune" {
  with_server(() => {
    _ = found("ann")
    for line in ["gusts 6 b", "shutter 6:1 90", "pipe 6:2 D3 capped", "pipe 6:3 500mm"] {
      _ = send("ann", line)
    }

    expect send("ann", "transpose 6 1")
      == "Lane 6 is 1 semitone higher.\n6:2 sings D#3 on beat 2.\n6:3 sings F#4 on beat 3."
    expect lengths("ann", 6) == [551, 464]
    expect send("ann", "look 6").contains("6:1   ann's shutter, 90% open\n6:2   ann's capped pipe")
    expect first_line("ann", "transpose 6 -1") == "Lane 6 is 1 semitone lower."
    expect lengths("ann", 6) == [584, 491]
  })
}

test "a transposition on the common leaves the same lane of a founded moor alone" {
  with_server(() => {
    ann_builds_a_tune()
    anns_lane = send("ann", "look 2")
    _ = join("cy")
    _ = send("cy", "pipe 2:1 A3")
    expect send("cy", "transpose 2 3")
      == "Lane 2 is 3 semitones higher.\n2:1 sings C4 on beats 1 9 25, and C5 on beat 17."
    expect send("ann", "look 2") == anns_lane
  })
}

test "a dismissed guest's pipe is transposed with its lane, and is still theirs" {
  with_server(() => {
    _ = found("ann")
    _ = join("bob")
    for line in ["gusts 2 b", "pipe 2:1 780 capped", "invite bob"] { _ = send("ann", line) }
    for line in ["visit ann", "pipe 2:3 C4"] { _ = send("bob", line) }
    _ = send("ann", "dismiss bob")

    expect send("ann", "transpose 2 1") == """
      Lane 2 is 1 semitone higher.
      2:1 sings A#2 on beat 1.
      2:3 sings C#4 on beat 3.
      """
    expect send("ann", "remove 2:3") == """
      2:3 is now bare.
      Before, 2:3 on ann's moor had bob's open pipe of 619 mm, lowest note C#4 (277.1 Hz).
      """
  })
}

// ## Refusals

test "a note that would be out of range stops the whole lane" {
  with_server(() => {
    _ = found("ann")
    for line in ["pipe 6:3 E4", "pipe 6:4 G6", "pipe 6:5 G#6"] { _ = send("ann", line) }
    before = send("ann", "look 6")
    for (interval, place) in [(2, "6:4"), (1, "6:5")] {
      expect send("ann", "transpose 6 {interval}")
        == "! The pipe at {place} can't be cut that high."
      expect send("ann", "look 6") == before
    }
  })
}

test "a transposition that makes no sense, or comes from a stranger, is refused" {
  with_server(() => {
    ann_builds_a_tune()
    expect send("ann", "transpose 8 1") == "! Lane 8 has no pipes."
    for arguments in ["9 1", "1 0", "1 13", "1 -13", "1 1.5", "1"] {
      expect is_refusal(send("ann", "transpose {arguments}"))
    }

    _ = send("stranger", "visit ann")
    expect send("stranger", "transpose 1 2") == not_joined
    expect lengths("ann", 1) == lengths_in_c
  })
}

test "nobody can transpose another builder's pipe, until it's a ruin" {
  with_server(() => {
    _ = ann_raises_a_pipe()
    _ = join("bob")
    _ = send("bob", "pipe 3:1 C4")
    expect send("bob", "transpose 3 12") == "! The pipe at 3:5 is ann's, so you can't change it."
    expect lengths("bob", 3) == [656, 780]

    scenarios.move_clock(scenarios.day * 7)
    expect first_line("bob", "transpose 3 12") == "Lane 3 is 12 semitones higher."
    expect lengths("bob", 3) == [328, 390]
  })
}

// ## Races

test "transpositions that are sent at once all count" {
  with_server(() => {
    come_back = ann_raises_a_chord("visit")
    intervals = [5, -7, 4]
    for interval in intervals { _ = send("ann{interval}", come_back) }
    replies = simulate(only: [], () => tasks.map(intervals, interval => {
      send("ann{interval}", "transpose 4 {interval}")
    }))

    expect replies.all(reply => reply.starts_with("Lane 4 is"))
    expect lengths("ann", 4) == [584, 464, 390]
  })
}

test "a pipe that's raised just as someone else transposes its lane is left alone" {
  with_server(() => {
    _ = ann_raises_a_pipe()
    _ = join("bob")
    lines: List<(Text, Text)> = [("bob", "pipe 3:9 C4"), ("ann", "transpose 3 12")]
    replies = simulate(only: [], () => tasks.map(lines, ((name, line)) => send(name, line)))
    expect lengths("ann", 3) == [if is_refusal(replies[1]) { 780 } else { 390 }, 656]
  })
}

// ## Crashes and failing disks

// This runs many times, with a crash, a power loss or a bad disk at each write and sync in turn.
test "whatever fails, a lane is transposed whole or not at all" {
  set_time_limit(120s)
  visit = each("visit", "visit ann")
  with_server(() => {
    _ = ann_raises_a_chord(visit)
    reply = simulate(() => send("ann", "transpose 4 2"))

    _ = send("later", visit)
    is_kept = lengths("later", 4) == [584, 464, 390]
    expect is_kept or lengths("later", 4) == [656, 520, 438]
    if reply.starts_with("Lane 4 is") { expect is_kept }
    if reply.contains("nothing has changed") { expect not is_kept }
  })
}
