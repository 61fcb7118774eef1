// The running score and its news, as listeners get them.
import tasks
import server/scenarios { checkpoint, set_disk_fault, wait, write_bytes }
import ../score { labels_in }
import ./helpers {
  ann_builds_a_tune, ann_raises_a_chord, beat_of, bob_visits_a_moor_of_gales, found, hear,
  heard_after, is_refusal, join, news_for, score_lines, send, with_server,
}

with scenarios

// ## The running score

test "listeners get the score two beats a second, and the same in each cycle" {
  with_server(() => {
    _ = join("ann")
    for line in ["pipe 4:3 A3", "pipe 4:30 D3 capped", "pipe 8:9 E4"] { _ = send("ann", line) }
    written = score_lines("ann")

    names: List<Text> = ["bob", "cy"]
    since = checkpoint()
    heard = tasks.map(names, name => {
      expect send(name, "listen").starts_with("Listening.")
      hear(name, 96)
    })

    expect 47_500 <= checkpoint().at - since.at <= 48_500

    expect heard[0].size == 96 and heard[0] == heard[1]
    first = beat_of(heard[0][0]) - 1
    for index, line in heard[0] { expect line == written[(first + index) % 32] }
  })
}

test "a listener hears a new pipe, keeps the beat when the date changes, and can hush" {
  with_server(() => {
    _ = join("ann")
    _ = send("bob", "listen")
    last = beat_of(hear("bob", 1)[0])
    _ = send("ann", "pipe 1:9 A3")
    scenarios.move_clock(-1h)

    heard = hear("bob", 33)
    expect heard[0] == "* 1:9 now has ann's open pipe of 780 mm, lowest note A3 (219.9 Hz)."
    beats = heard[1..]
    expect beat_of(beats[0]) == last + 1
    expect beats.filter(line => line.ends_with("A3 1:9")).map(line => beat_of(line)) == [9, 25]

    expect send("bob", "hush") == "Hushed."
    expect write_bytes("bob", "", 5s).bytes() == ""
  })
}

test "a listener can ask who silenced a pipe" {
  with_server(() => {
    for name in ["ann", "bob"] { _ = join(name) }
    _ = send("ann", "pipe 1:9 A3")
    _ = send("bob", "shutter 1:4 25")
    _ = send("cy", "listen")
    expect send("cy", "why 1:9").contains("It's sheltered by 1:4.")
    expect send("cy", "why 1:9 25").contains("1:4   bob's shutter takes 20, leaving 6\nIt's silent")
    expect send("cy", "why 1:4").contains("! There's no pipe at 1:4.")
  })
}

// ## Moving and transposing

test "a listener who comes to a moor hears its next beat, and its new gusts from then on" {
  with_server(() => {
    ann_builds_a_tune()
    _ = send("stranger", "listen")
    _ = send("ann", "gusts 5 p")
    loop {
      heard = hear("stranger", 1)
      expect heard.size == 1 and not heard[0].starts_with("*")
      if beat_of(heard[0]) == 4 { break }
    }

    expect send("stranger", "visit ann") == "You're on ann's moor."
    next = hear("stranger", 1)
    expect next.size == 1 and beat_of(next[0]) == 5 and labels_in(next[0]) == ["A4 1:5"]
    _ = send("ann", "gusts 5 .")
    expect hear("stranger", 2)[0] == "* Lane 5 now has {".".repeat(32)}"
  })
}

test "a listener who moves keeps the beat, and gets only the new moor's score and later news" {
  with_server(() => {
    _ = found("ann")
    _ = join("bob")
    for step in 1..=12 { _ = send("ann", "pipe 4:{step} 100mm") }
    _ = send("bob", "pipe 4:1 A3")
    _ = send("cy", "join cy")
    var heard = heard_after("cy", "listen")[4..].map(line => "{line}")
    for move in ["visit ann", "visit", "found", "visit nobody", "visit ann"] {
      heard.append(heard_after("cy", move))
    }

    _ = send("bob", "remove 4:1")
    _ = send("ann", "shutter 8:1 50")
    heard.append(heard_after("cy", ""))

    anns_score = score_lines("ann")
    var beat = beat_of(heard[0]) - 1, last_move = ""
    for line in heard.filter(line => not line.starts_with("* ") and not is_refusal(line)) {
      if line.starts_with("You're on") {
        last_move = line
        continue
      }

      beat = beat % 32 + 1
      expect beat_of(line) == beat
      match last_move {
        "You're on ann's moor." => expect line == anns_score[beat - 1]
        "You're on cy's moor." => expect labels_in(line) == []
        else => expect labels_in(line).all(label => label.ends_with(" 4:1"))
      }
    }

    expect heard.size > 30
    expect heard.filter(line => line.starts_with("* "))
      == ["* 8:1 now has ann's shutter, 50% open."]
  })
}

test "only a moor's own listeners are told of a transposition" {
  with_server(() => {
    ann_builds_a_tune()
    _ = send("near", "visit ann")
    for listener in ["near", "far"] {
      expect not send(listener, "listen").contains("*") and news_for(listener) == []
    }

    _ = send("ann", "transpose 1 2")
    expect news_for("near") == ["* Lane 1 is 2 semitones higher."]
    expect news_for("far") == []
  })
}

test "a listener hears each chord in one key, which is the one that the news last gave" {
  with_server(() => {
    _ = ann_raises_a_chord("visit ann")
    _ = send("ann", "gusts 4 {"b".repeat(32)}")
    for line in ["visit ann", "listen"] { _ = send("bob", line) }
    set_disk_fault(:slow(700ms))  // Beats go by during each save.
    _ = write_bytes("ann", "transpose 4 2\ntranspose 4 -2\n".repeat(3), 10ms)

    heard = hear("bob", 64)
    expect heard.count(line => line.starts_with("* ")) == 6
    var is_in_d = false
    for line in heard {
      match line {
        "* Lane 4 is 2 semitones higher." => is_in_d = true
        "* Lane 4 is 2 semitones lower." => is_in_d = false
        _ if is_in_d => expect line.ends_with("| D4 4:1, F#4 4:9, A4 4:17")
        else => expect line.ends_with("| C4 4:1, E4 4:9, G4 4:17")
      }
    }
  })
}

// ## Listeners who pause

// Bob listens, and reads nothing for that long. He has to get each beat in order, up to the
// present, or else be told that he missed it. Returns how many he missed.
fn beats_missed_in(pause: Duration) -> Int {
  written = bob_visits_a_moor_of_gales()
  _ = send("bob", "listen")
  last_heard = beat_of(hear("bob", 1)[0])
  since = checkpoint()
  wait(pause)

  var heard = 0, missed = 0
  for line in heard_after("bob", "") {
    if line.strip_prefix("* You fell behind, and missed ") is some(rest) {
      missed += rest.trim_suffix(" beats.").to_int() else panic("that isn't a count")
    } else {
      expect line == written[(last_heard + heard + missed) % 32]
      heard += 1
    }
  }

  expect (500 * (heard + missed) - (checkpoint().at - since.at)).abs() <= 500
  expect send("bob", "hush").ends_with("Hushed.")
  missed
}

test "a listener who reads nothing for ten minutes is told so, and skips to the present" {
  with_server(() => { expect beats_missed_in(10m) > 1_000 })
}

type UnderHalfAnHour = Int where 0 <= it < 1_800

test "after any pause of under half an hour, a listener has had each beat or been told of it" (
  seconds: UnderHalfAnHour,
) {
  with_server(() => { _ = beats_missed_in(1s * seconds) })
}
