// What the scenes share. A scene is a test that runs the real main on a simulated network, disk and
// clock. Each connection has a name, opens when it's first used, and stays open.
import server/scenarios { write_bytes }
import ../main
import ../score { labels_in }
import ../square { Lane }

// ## The server

pub fn with_server(scene: fn()) { with_server_on_disk([], scene) }

// The disk starts with these files, each a path and its contents.
pub fn with_server_on_disk(files: [(Str, [u8])], scene: fn()) {
  scenarios.run(main.main, settings: ["--listen", "127.0.0.1:8090"], files: files, scene)
}

// ## Replies

pub const greeting = "The Gale Organ. Wind is crossing the moor. Type help to begin.\n"
pub const not_joined = "! To build, first take a name: join NAME"
pub const is_anns = "! That's ann's, so you can't change it."
pub const keepers_only = "! Only a keeper may do that, on their own moor."
pub const guests_only = "! Only this moor's keeper and guests may change it."

pub fn is_refusal(reply: Str) -> Bool { reply.starts_with("! ") }

// ## Typing and hearing

// Returns what arrives after `text` is sent.
pub fn exchange(connection: Str, text: Str) -> Text {
  reply = scenarios.write_bytes_until(connection, text, 10s, so_far => so_far.bytes() != greeting)
  reply.bytes().utf8_lossy().trim_prefix(greeting).trim_end()
}

pub fn send(connection: Str, line: Str) -> Text { exchange(connection, "{line}\n") }

pub fn first_line(connection: Str, line: Str) -> Text { send(connection, line).cut('\n').0 }

// Returns the next `count` lines, or more if they arrive together.
pub fn hear(connection: Str, count: Int) -> List<Text> {
  reply = scenarios.write_bytes_until(
    connection,
    "",
    1m,
    so_far => so_far.bytes().count(byte => byte == '\n') >= count,
  )
  reply.bytes().utf8_lossy().lines().map(line => "{line}")
}

// Sends a listener's line, and returns all that they get in the next two seconds.
pub fn heard_after(connection: Str, line: Str) -> List<Text> {
  reply = scenarios.write_bytes_until(connection, "{line}\n", 2s, _ => false)
  reply.bytes().utf8_lossy().lines().map(heard => "{heard}")
}

// The news that a listener gets in the next two seconds.
pub fn news_for(listener: Str) -> List<Text> {
  heard_after(listener, "").filter(line => line.starts_with("*"))
}

pub fn hang_up(connection: Str) {
  _ = write_bytes(connection, "", 10ms)  // A scene can only close a connection that it has opened.
  scenarios.close(connection)
}

// ## Reading the moor where a connection is

// The score's line for each beat, without its heading.
pub fn score_lines(connection: Str) -> List<Text> {
  lines = send(connection, "score").strip_prefix("{score.heading}\n")?.lines()
    else panic("a score begins with its heading")
  expect lines.size == 32
  lines.map(line => "{line}")
}

pub fn beat_of(line: Str) -> Int { line[..2].trim().to_int() else panic("that isn't a beat") }

// Each sound in the score, with its beat, as in "3 C4 1:3".
pub fn tune(connection: Str) -> List<Text> {
  score_lines(connection).flat_map(line => labels_in(line).map(label => "{beat_of(line)} {label}"))
}

// The lengths of a lane's pipes, as `look` gives them.
pub fn lengths(connection: Str, lane: Lane) -> List<Int> {
  send(connection, "look {lane}")
    .lines()
    .filter_map(line => (try line.cut_text(" pipe of ").1).cut(' ').0.to_int())
}

// ## Setting a scene

// Joins on a connection of the same name, and returns the line to come back with.
pub fn join(name: Str) -> Text {
  reply = send(name, "join {name}")
  expect reply.starts_with("Welcome, {name}.")
  reply.lines()[1].trim()
}

// Like `join`, and then founds a moor.
pub fn found(keeper: Str) -> Text {
  come_back = join(keeper)
  expect send(keeper, "found") == "You're on {keeper}'s moor."
  come_back
}

// Gives ann a pipe at 3:5 on the common, and returns her line to come back with.
pub fn ann_raises_a_pipe() -> Text {
  come_back = join("ann")
  expect send("ann", "pipe 3:5 A3").starts_with("3:5 now has ann's")
  come_back
}

pub const had_anns_pipe =
  "Before, 3:5 on the common had ann's open pipe of 780 mm, lowest note A3 (219.9 Hz)."

pub const anns_pipe_removed = "3:5 is now bare.\n{had_anns_pipe}"

// Gives ann a C4, an E4 and a G4 in lane 4, on the moor that `visit` leads to. Returns her line to
// come back with.
pub fn ann_raises_a_chord(visit: Str) -> Text {
  come_back = found("ann")
  for line in [visit, "pipe 4:1 C4", "pipe 4:9 E4", "pipe 4:17 G4"] {
    expect not is_refusal(send("ann", line))
  }

  come_back
}

// Gives ann a moor whose score soon fills a connection, takes bob there, and returns that score.
pub fn bob_visits_a_moor_of_gales() -> List<Text> {
  _ = found("ann")
  for lane in 1..=2 {
    for step in 1..=20 { _ = send("ann", "pipe {lane}:{step} 100mm") }
    _ = send("ann", "gusts {lane} {"G".repeat(32)}")
  }

  _ = send("bob", "visit ann")
  score_lines("ann")
}

// The lane, the first step and the notes of each phrase.
const phrases: List<(Int, Int, Text)> = [
  (1, 1, "C4 C4 G4 G4 A4 A4 G4"),
  (2, 9, "F4 F4 E4 E4 D4 D4 C4"),
  (3, 17, "G4 G4 F4 F4 E4 E4 D4"),
  (4, 25, "G4 G4 F4 F4 E4 E4 D4"),
]

// Ann founds a moor, where each phrase has a lane with one breeze, and lane 8 has five open
// shutters.
pub fn ann_builds_a_tune() {
  _ = found("ann")
  for (lane, first, notes) in phrases {
    _ = send("ann", "gusts {lane} b")
    for index, name in notes.words().list() {
      _ = send("ann", "pipe {lane}:{first + index} {name}")
    }
  }

  for step in 1..=5 { expect not is_refusal(send("ann", "shutter 8:{step} 100")) }
}

// What `tune` should give for her moor.
pub fn anns_tune() -> List<Text> {
  var written = List<Text>()
  for (lane, first, notes) in phrases {
    for index, name in notes.words().list() {
      written.push("{first + index} {name} {lane}:{first + index}")
    }
  }

  written
}
