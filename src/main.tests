// These tests run the real main on a simulated network, disk and clock.
import codec
import sha256
import tasks
import time
import server/scenarios {
  checkpoint, power_loss, send_sigterm, set_disk_fault, start, wait, write_bytes,
}
import ./score { labels_in }
import ./scenes/helpers {
  ann_raises_a_chord, ann_raises_a_pipe, anns_pipe_removed, beat_of, exchange, first_line, found,
  greeting, guests_only, had_anns_pipe, hang_up, hear, heard_after, is_anns, is_refusal, join,
  keepers_only, lengths, not_joined, send, tune, with_server, with_server_on_disk,
}

with scenarios

// ## Joining

test "only its key gets a name back, even after a power failure" {
  with_server(() => {
    come_back = join("ann")
    bobs_key = join("bob").trim_prefix("join bob ")
    power_loss()
    start([])

    expect send("thief", "join ann") == "! That name is taken. If it's yours, type: join ann KEY"
    reply = write_bytes("thief", "join ann {bobs_key}\n", 1s)
    expect reply.bytes() == "! That isn't the key to that name.\n" and reply.is_closed()
    expect send("later", come_back) == "Welcome back, ann."
  })
}

test "a key is 32 hex digits, is new each time, and is never saved or logged" {
  with_server(() => {
    since = checkpoint()
    come_back = join("annabel")
    _ = send("annabel", "pipe 3:5 A3")
    power_loss()
    start([])
    expect send("later", come_back) == "Welcome back, annabel."

    key = come_back.trim_prefix("join annabel ")
    expect key.size == 32 and key.bytes.all(c => c is '0'..='9' | 'a'..='f')
    expect not join("bob").ends_with(key)

    set_disk_fault(:full)
    expect send("later", come_back).starts_with("! That couldn't be saved")
    expect since.was_logged("can't save a change") and since.places_reached(key) == []
    expect scenarios.count_writes_containing("annabel") > 0
    expect scenarios.count_writes_containing(key) == 0
  })
}

test "neither part of a key nor its saved hash gets a name back" {
  with_server(() => {
    key = join("ann").trim_prefix("join ann ")
    guess: Text = each(key[..31], key[1..], "{key}0", codec.hex(sha256.sha256(key.bytes)))
    expect send("thief", "join ann {guess}") == "! That isn't the key to that name."
  })
}

// Whatever `join ann` was told, the name is either still free, or hers by a key in that reply.
fn expect_key_if_taken(reply: Str) {
  is_taken = not send("rival", "join ann").starts_with("Welcome, ann.")
  if reply.starts_with("Welcome, ann.") { expect is_taken }
  if reply.contains("nothing has changed") { expect not is_taken and reply.lines().size == 1 }
  if is_taken and reply.lines().last() is some(come_back) {
    expect send("later", come_back) == "Welcome back, ann."
  }
}

// This runs many times, with a crash, a power loss or a bad disk at each write and sync in turn.
test "whatever fails, a reply to a join that took the name has a key that works" {
  with_server(() => {
    _ = join("bob")
    expect_key_if_taken(simulate(() => send("ann", "join ann")))
  })
}

test "a reply has the key even if the server ends while its disk is still failing" {
  fault: scenarios.DiskFault = each(:full, :error, :slow(8s))
  ending = each("kill", "power loss", "stop")
  with_server(() => {
    _ = join("bob")
    set_disk_fault(fault)
    var reply = write_bytes("ann", "join ann\n", 1s).bytes()
    match ending {
      "kill" => scenarios.kill()
      "power loss" => power_loss()
      else => send_sigterm()
    }

    reply.append(write_bytes("ann", "", 1s).bytes())
    set_disk_fault(:ok)
    start([])
    text = reply.utf8_lossy().replace("! The server is stopping. Goodbye.\n", "")
    expect_key_if_taken(text.trim_prefix(greeting))
  })
}

test "a player who pastes a tune has their key before any of it is saved" {
  with_server(() => {
    _ = join("bob")
    reply = simulate(() => exchange("ann", "join ann\npipe 3:5 A3\n"))

    if send("visitor", "look 3").contains("ann's open pipe") {
      expect reply.starts_with("Welcome, ann.")
      expect send("later", reply.lines()[1]) == "Welcome back, ann."
    }
  })
}

test "when several players ask for one name at once, one gets it" {
  with_server(() => {
    replies = simulate(only: [], () => tasks.map_index(3, i => send("player-{i}", "join ann")))
    expect replies.count(reply => reply.starts_with("Welcome, ann.")) == 1
    expect replies.count(reply => reply.starts_with("! That name is taken.")) == 2
  })
}

test "one address gets 60 new names an hour" {
  with_server(() => {
    for i in 0..60 {
      expect send("greedy", "join name-{i}").starts_with("Welcome")
    }

    expect send("other", "join more").starts_with("! Your address has asked for too many names.")
    wait(2h)
    expect send("later", "join more").starts_with("Welcome")
  })
}

test "a name that can't be saved isn't taken" {
  with_server(() => {
    _ = join("bob")
    set_disk_fault(:full)
    expect send("ann", "join ann")
      == "! That couldn't be saved, so nothing has changed. Try again later."
    set_disk_fault(:ok)
    _ = join("ann")
  })
}

const keep_in_case = "! That may or may not have been saved. Keep this line, in case it was:"

test "a name that may have been saved comes with its key, but isn't given to the connection" {
  with_server(() => {
    _ = join("bob")
    since = checkpoint()
    set_disk_fault(:error)
    reply = send("eve", "join eve").lines()
    expect reply[0] == keep_in_case
    expect reply.size == 2 and reply[1].starts_with("  join eve ")
    expect send("eve", "pipe 5:2 C4") == not_joined
    expect since.was_logged("can't save a change")
    expect since.places_reached(reply[1].trim_prefix("  join eve ")) == []

    scenarios.kill()
    set_disk_fault(:ok)
    start([])
    expect send("later", reply[1]) == "Welcome back, eve."
      or send("anew", "join eve").starts_with("Welcome, eve.")
  })
}

test "on a failing disk, only a new name gets a key, and a builder keeps the name that they had" {
  with_server(() => {
    come_back = join("ann")
    _ = join("bob")
    (line, reply): (Text, Text) = each(
      ("join eve", keep_in_case),
      ("join ann", "! That name is taken. If it's yours, type: join ann KEY"),
      (come_back, "! That may or may not have been saved. Check before you try again."),
    )
    set_disk_fault(:error, optional: true)
    expect first_line("bob", line) == reply
    set_disk_fault(:ok)
    wait(1m)
    expect send("bob", "shutter 1:1 50") == "1:1 now has bob's shutter, 50% open."
  })
}

// ## Building

test "a builder raises, caps, replaces and removes" {
  with_server(() => {
    expect send("ann", "pipe 3:5 A3") == "! To build, first take a name: join NAME"
    _ = join("ann")
    open_pipe = "3:5 now has ann's open pipe of 780 mm, lowest note A3 (219.9 Hz)."
    expect first_line("ann", "pipe 3:5 A3") == open_pipe
    expect first_line("ann", "cap 3:5")
      == "3:5 now has ann's capped pipe of 780 mm, lowest note A2 (109.9 Hz)."
    expect first_line("ann", "uncap 3:5") == open_pipe
    expect send("ann", "shutter 3:5 40") == "3:5 now has ann's shutter, 40% open.\n{had_anns_pipe}"
    expect send("ann", "cap 3:5") == "! There's no pipe there."
    expect send("ann", "remove 3:5")
      == "3:5 is now bare.\nBefore, 3:5 on the common had ann's shutter, 40% open."
    expect send("ann", "remove 3:5") == "! There's nothing there."
  })
}

test "a visitor sees what's been built, from upwind to downwind" {
  with_server(() => {
    _ = join("ann")
    for line in ["pipe 1:10 A3", "shutter 1:2 40"] { _ = send("ann", line) }
    expect send("visitor", "look").contains("\nlane 1  ~ # - - - - - - - O - ")
    expect send("visitor", "look 1").lines()[2..].join("\n") == """
      1:2   ann's shutter, 40% open
      1:10  ann's open pipe of 780 mm, lowest note A3 (219.9 Hz)
            sings A3 on beats 10 26
      """
  })
}

test "a builder is told whose songs a change has altered" {
  with_server(() => {
    for name in ["ann", "bob"] { _ = join(name) }
    expect send("ann", "pipe 7:9 A3").ends_with("\nIt sings A3 on beat 1, and A4 on beats 9 25.")
    for line in ["pipe 7:20 C3", "pipe 6:9 A3"] { _ = send("ann", line) }
    expect send("bob", "shutter 7:2 99") == "7:2 now has bob's shutter, 99% open."
    expect send("bob", "shutter 7:2 30") == """
      7:2 now has bob's shutter, 30% open.
      Downwind, ann's open pipe at 7:9 now sings A3 on beats 9 25.
      Downwind, ann's open pipe at 7:20 now never sounds.
      Before, 7:2 on the common had bob's shutter, 99% open.
      """
  })
}

test "nobody can change another builder's pipe" {
  with_server(() => {
    for name in ["ann", "bob"] { _ = join(name) }
    _ = send("ann", "pipe 3:5 A3")
    for line in ["pipe 3:5 C4", "shutter 3:5 0", "cap 3:5", "uncap 3:5", "remove 3:5"] {
      expect send("bob", line) == "! That's ann's, so you can't change it."
    }
  })
}

test "a refused join leaves a stranger without a name, and a builder with their own" {
  with_server(() => {
    _ = ann_raises_a_pipe()
    _ = join("bob")
    for attempt in ["join ann", "join ANN", "join ann two keys"] {
      for connection in ["stranger", "bob"] { expect is_refusal(send(connection, attempt)) }
      expect send("stranger", "remove 3:5") == not_joined
      expect send("bob", "remove 3:5") == is_anns
    }

    expect send("bob", "shutter 1:1 50") == "1:1 now has bob's shutter, 50% open."
  })
}

test "an order that's sent along with a wrong key isn't carried out" {
  with_server(() => {
    _ = ann_raises_a_pipe()
    reply = write_bytes("thief", "join {each("ann", "nobody")} 00\nremove 3:5\n", 1s)
    expect reply.bytes() == "{greeting}! That isn't the key to that name.\n" and reply.is_closed()
    expect send("later", "look 3").contains("3:5   ann's open pipe")
  })
}

test "a join that's over the limit, or can't be saved, gives no name" {
  with_server(() => {
    come_back = ann_raises_a_pipe()
    set_disk_fault(:full)
    for attempt in ["join bob", "{come_back}"] {
      expect send("stranger", attempt).starts_with("! That couldn't be saved")
      expect send("stranger", "remove 3:5") == not_joined
    }

    set_disk_fault(:ok)
    for _ in 0..60 { _ = send("stranger", "join ann") }
    expect send("stranger", "join ann").starts_with("! Your address has asked for too many names.")
    expect send("stranger", "remove 3:5") == not_joined
  })
}

test "a connection that takes a second name gives up the first" {
  with_server(() => {
    come_back = ann_raises_a_pipe()
    expect send("ann", "join cy").starts_with("Welcome, cy.")
    expect send("ann", "remove 3:5") == is_anns
    expect send("ann", come_back) == "Welcome back, ann."
    expect send("ann", "remove 3:5") == anns_pipe_removed
  })
}

test "a ruin sounds until it's removed, and stops being one if its builder comes back" {
  with_server(() => {
    come_back = join("ann")
    for line in ["pipe 1:1 A3", "pipe 2:1 C4"] { _ = send("ann", line) }
    before = send("ann", "score")
    _ = join("bob")
    scenarios.move_clock(scenarios.day * 7)

    expect send("bob", "score") == before
    expect send("bob", "look 1").ends_with("a ruin, which anyone may remove")
    expect send("bob", "cap 1:1") == "! That's ann's, but it's a ruin, so you may remove it."
    expect send("bob", "remove 1:1") == """
      1:1 is now bare.
      Before, 1:1 on the common had ann's open pipe of 780 mm, lowest note A3 (219.9 Hz).
      """

    expect send("later", come_back) == "Welcome back, ann."
    expect send("bob", "remove 2:1") == "! That's ann's, so you can't change it."
  })
}

test "coming back while the date is set wrong doesn't cut a builder's week short" {
  with_server(() => {
    come_back = ann_raises_a_pipe()
    _ = join("bob")
    scenarios.move_clock(scenarios.day * -8)
    expect send("later", come_back) == "Welcome back, ann."
    scenarios.move_clock(scenarios.day * 8)
    expect send("bob", "remove 3:5") == is_anns
  })
}

test "when several builders want one square at once, one gets it" {
  with_server(() => {
    names: List<Text> = ["ann", "bob", "cy"]
    for name in names { _ = join(name) }
    replies = simulate(only: [], () => tasks.map(names, name => send(name, "shutter 1:1 50")))
    winner = replies.find_where(reply => reply.starts_with("1:1 now has")) else panic("nobody won")
    expect replies.count(reply => reply == "! That's {names[winner]}'s, so you can't change it.")
      == 2
  })
}

test "of two who race to take over a ruin, neither removes what the other has built" {
  with_server(() => {
    _ = ann_raises_a_pipe()
    names: List<Text> = ["bob", "cy"]
    for name in names { _ = join(name) }
    scenarios.move_clock(scenarios.day * 7)
    replies = simulate(only: [], () => tasks.map(names, name => {
      (send(name, "remove 3:5"), send(name, "shutter 3:5 50"))
    }))

    expect replies.count(((removal, _)) => removal == anns_pipe_removed) == 1
    builders = names.filter(name => replies.any(((_, raising)) => raising.contains("has {name}'s")))
    expect builders.size == 1
    expect send("visitor", "look 3").ends_with("3:5   {builders[0]}'s shutter, 50% open")
  })
}

// This runs many times, with a crash, a power loss or a bad disk at each write and sync in turn.
test "whatever fails, a pipe that was confirmed is still standing" {
  with_server(() => {
    come_back = join("ann")
    reply = simulate(() => send("ann", "pipe 3:5 A3"))

    expect send("later", come_back) == "Welcome back, ann."
    removal = send("later", "remove 3:5")
    if reply.starts_with("3:5 now has") {
      expect removal == anns_pipe_removed
    } else if reply.contains("nothing has changed") {
      expect removal == "! There's nothing there."
    } else {
      expect removal == anns_pipe_removed or removal == "! There's nothing there."
    }
  })
}

type PastedOrders = Int where 1 <= it <= 8

test "a crash during a paste leaves at most one order saved but not confirmed" (
  orders: PastedOrders,
  tenths_of_a_second: u8,
) {
  with_server(() => {
    _ = join("ann")
    set_disk_fault(:slow(3s))
    var paste = ""
    for step in 1..=orders { paste.add("shutter 1:{step} 50\n") }
    time_to_crash = 100ms * (1 + Int(tenths_of_a_second))
    replies = scenarios.write_bytes_until("ann", paste, time_to_crash, _ => false)
    scenarios.kill()
    set_disk_fault(:ok)
    start([])

    confirmed = replies.bytes().utf8_lossy().count("now has ann's shutter")
    expect confirmed <= send("visitor", "look 1").count("ann's shutter") <= confirmed + 1
  })
}

// ## Founding and visiting

// The last program without founded moors wrote this on 7 January 2027, when ann, bob and cy joined
// and ann typed `pipe 1:1 D4`.
const old_journal: [u8] = embed "../test/data/before_moors.journal"

const old_keys: Map<Text, Text> = Map.of_pairs([
  ("ann", "25dce08a14902d9a917cf29b72ff634d"),
  ("bob", "3a74b4c3b0f98c1712e8c663c99da3ea"),
  ("cy", "c75266095de18cb1fe10c71afcf02f8c"),
])

fn come_back_with_old_key(name: Str) {
  expect send(name, "join {name} {old_keys[name]}") == "Welcome back, {name}."
}

fn the_old_moor_is_the_common() {
  expect send("ann", "found") == not_joined
  for name in ["ann", "bob", "cy"] { come_back_with_old_key(name) }
  expect tune("ann") == ["1 D4 1:1", "17 D4 1:1"]
  expect send("ann", "moors") == "No moors have been founded."
  expect send("ann", "gusts 1 b") == keepers_only
  expect send("ann", "visit ann") == "! Nobody of that name has a moor."
}

fn ann_founds_a_moor() {
  expect send("ann", "found") == "You're on ann's moor."
  expect tune("ann") == []
  expect send("ann", "pipe 1:3 C4").ends_with("\nIt sings C4 on beats 3 19.")
  expect send("ann", "found") == "You're on ann's moor."
  expect tune("ann") == ["3 C4 1:3", "19 C4 1:3"]
  expect tune("bob") == ["1 D4 1:1", "17 D4 1:1"]
}

fn ann_sets_the_wind() {
  commons_weather = send("bob", "weather")
  expect send("ann", "gusts 1 B...P...s") == """
    Lane 1 now has b...p...s.......................
    Downwind, ann's open pipe at 1:3 now sings C4 on beats 3 7, and C5 on beat 11.
    """
  expect send("ann", "weather")
    == commons_weather.replace("1  b...............b", "1  b...p...s........")
  expect send("ann", "why 1:3 11").contains("A squall of 40 knots enters on beat 9,")
  for line in ["gusts 9 b", "gusts 1 bx", "gusts 1 {"b".repeat(33)}"] {
    expect is_refusal(send("ann", line))
  }

  expect send("ann", "gusts 1 .").ends_with(" at 1:3 now never sounds.")
  for line in ["why 1:3", "why 1:3 3"] {
    expect send("ann", line).contains("No gust blows down lane 1.")
  }

  expect send("bob", "weather") == commons_weather
}

// The lane, the first step and the notes of each phrase.
const phrases: List<(Int, Int, Text)> = [
  (1, 1, "C4 C4 G4 G4 A4 A4 G4"),
  (2, 9, "F4 F4 E4 E4 D4 D4 C4"),
  (3, 17, "G4 G4 F4 F4 E4 E4 D4"),
  (4, 25, "G4 G4 F4 F4 E4 E4 D4"),
]

// Returns the tune.
fn ann_builds_a_tune() -> List<Text> {
  var written = List<Text>()
  for (lane, first, notes) in phrases {
    _ = send("ann", "gusts {lane} b")
    for index, name in notes.words().list() {
      _ = send("ann", "pipe {lane}:{first + index} {name}")
      written.push("{first + index} {name} {lane}:{first + index}")
    }
  }

  expect written.size == 28 and tune("ann") == written
  expect send("ann", "moors") == "ann 28"
  for step in 1..=5 { expect not is_refusal(send("ann", "shutter 8:{step} 100")) }
  expect send("ann", "moors") == "ann 33"
  written
}

fn bob_is_a_guest(whole_tune: [Text]) {
  expect send("bob", "visit ann") == "You're on ann's moor."
  expect tune("bob") == whole_tune
  expect send("bob", "shutter 2:1 0") == guests_only
  for name in ["cy", "bob"] { expect send("ann", "invite {name}") == "{name} is a guest." }
  for name in ["nobody", "ann", "bob"] { expect is_refusal(send("ann", "invite {name}")) }
  expect send("bob", "visit ann") == "You're on ann's moor. Guests: bob, cy."
  expect not is_refusal(send("bob", "shutter 2:1 0"))
  expect tune("bob") == whole_tune[..7] + whole_tune[14..]
  expect send("bob", "remove 1:1") == is_anns
  for line in ["gusts 1 G", "dismiss cy"] { expect send("bob", line) == keepers_only }
  expect send("ann", "remove 2:1") == "! That's bob's, so you can't change it."
}

fn bob_is_dismissed(whole_tune: [Text]) {
  expect send("ann", "dismiss bob") == "bob is no longer a guest."
  for name in ["nobody", "ann", "bob"] { expect is_refusal(send("ann", "dismiss {name}")) }
  for line in ["remove 2:1", "pipe 5:1 C4"] { expect send("bob", line) == guests_only }
  expect send("bob", "look 2")
    .contains("bob's shutter, 0% open\n      a ruin, which the keeper or a guest may remove\n")
  expect tune("bob") == whole_tune[..7] + whole_tune[14..]
  _ = send("ann", "invite bob")
  expect not send("bob", "look 2").contains("ruin")
  _ = send("ann", "dismiss bob")
  _ = send("cy", "visit ann")
  expect first_line("cy", "remove 2:1") == "2:1 is now bare."
  expect tune("cy") == whole_tune
}

fn a_stranger_comes_to_listen() {
  _ = send("stranger", "listen")
  _ = send("ann", "gusts 5 p")
  loop {
    heard = hear("stranger", 1)
    expect heard.size == 1 and not heard[0].starts_with("*")
    if beat_of(heard[0]) == 4 { break }
  }

  expect send("stranger", "visit ann") == "You're on ann's moor. Guests: cy."
  next = hear("stranger", 1)
  expect next.size == 1 and beat_of(next[0]) == 5 and labels_in(next[0]) == ["A4 1:5"]
  _ = send("ann", "gusts 5 .")
  expect hear("stranger", 2)[0] == "* Lane 5 now has {".".repeat(32)}"
}

fn eight_days_pass() {
  (played, wind) = (send("ann", "score"), send("ann", "weather"))
  scenarios.kill()
  scenarios.move_clock(scenarios.day * 8)
  start([])
  hang_up("cy")
  come_back_with_old_key("cy")
  expect send("cy", "remove 1:1") == """
    1:1 is now bare.
    Before, 1:1 on the common had ann's open pipe of 584 mm, lowest note D4 (293.7 Hz).
    """
  expect send("cy", "visit ann") == "You're on ann's moor. Guests: cy."
  expect send("cy", "score") == played and send("cy", "weather") == wind
  expect send("cy", "remove 1:1") == is_anns
}

test "a server that had one moor gains another" {
  files: List<(Str, [u8])> = [("data/state.1", old_journal)]
  with_server_on_disk(files, () => {
    scenarios.move_clock(
      (time.parse("2027-01-08T00:00:00Z") else panic("that's a date")) - Clock.now()
    )
    the_old_moor_is_the_common()
    ann_founds_a_moor()
    ann_sets_the_wind()
    whole_tune = ann_builds_a_tune()
    bob_is_a_guest(whole_tune)
    bob_is_dismissed(whole_tune)
    a_stranger_comes_to_listen()
    eight_days_pass()
  })
}

test "a builder who is named common has a moor like any other" {
  with_server(() => {
    _ = found("common")
    _ = send("common", "pipe 1:1 A3")
    expect send("visitor", "visit common") == "You're on common's moor."
    expect tune("visitor").size == 2
    expect send("visitor", "visit") == "You're on the common."
    expect tune("visitor") == []
  })
}

test "a builder who founds on several connections at once gets one moor" {
  with_server(() => {
    come_back = join("ann")
    for i in 0..3 { _ = send("ann-{i}", come_back) }
    replies = simulate(only: [], () => tasks.map_index(3, i => send("ann-{i}", "found")))
    expect replies.all(reply => reply == "You're on ann's moor.")
    expect send("visitor", "moors") == "ann 0"
  })
}

// Ann keeps a moor with a pipe at 3:5, where bob is a guest. Both are there.
fn ann_hosts_bob() -> Text {
  come_back = found("ann")
  _ = join("bob")
  for line in ["pipe 3:5 A3", "invite bob"] { expect not is_refusal(send("ann", line)) }
  _ = send("bob", "visit ann")
  come_back
}

test "a connection that takes a second name stays where it is, without the first one's rights" {
  with_server(() => {
    _ = ann_hosts_bob()
    expect send("ann", "join cy").starts_with("Welcome, cy.")
    expect send("ann", "remove 3:5") == guests_only
    for line in ["gusts 1 G", "invite cy", "dismiss bob"] {
      expect send("ann", line) == keepers_only
    }
  })
}

test "a guest who builds while being dismissed is refused, or leaves a ruin" {
  with_server(() => {
    _ = ann_hosts_bob()
    lines: List<(Text, Text)> = [("bob", "shutter 3:1 0"), ("ann", "dismiss bob")]
    replies = simulate(only: [], () => tasks.map(lines, ((name, line)) => send(name, line)))
    expect replies[1] == "bob is no longer a guest."
    expect send("ann", "look 3").contains("a ruin") == (replies[0] != guests_only)
    expect send("bob", "shutter 3:1 0") == guests_only
  })
}

test "invitations that are sent at once don't make a 17th guest" {
  with_server(() => {
    come_back = ann_hosts_bob()
    for i in 0..17 { _ = send("other", "join guest-{i}") }
    for i in 3..17 { _ = send("ann", "invite guest-{i}") }
    for i in 0..3 {
      for line in [come_back, "visit ann"] { _ = send("ann-{i}", line) }
    }

    replies = simulate(only: [], () => tasks.map_index(3, i => send("ann-{i}", "invite guest-{i}")))
    expect replies.count(reply => reply.ends_with(" is a guest.")) == 1
    expect send("ann", "visit ann").count(",") == 15
  })
}

// This runs many times, with a crash, a power loss or a bad disk at each write and sync in turn.
test "whatever fails, a confirmed change to a founded moor is kept, and a refused one isn't" {
  set_time_limit(120s)
  (name, line, query, sign) = each(
    ("cy", "found", "moors", "cy 0"),
    ("ann", "gusts 1 GG", "weather", "lane 1  GG."),
    ("ann", "invite cy", "visit ann", "Guests: bob, cy."),
    ("ann", "dismiss bob", "look 3", "a ruin"),
    ("bob", "pipe 3:9 C4", "look 3", "bob's open pipe"),
  )
  with_server(() => {
    _ = ann_hosts_bob()
    _ = join("cy")
    _ = send("bob", "shutter 3:1 50")
    reply = simulate(() => send(name, line))

    expect send("later", "visit ann").starts_with("You're on ann's moor.")
    expect send("later", "look 3").contains("3:5   ann's open pipe")
    is_kept = send("later", query).contains(sign)
    if reply.contains("nothing has changed") {
      expect not is_kept
    } else if not reply.is_empty() and not is_refusal(reply) {
      expect is_kept
    }
  })
}

// ## Transposing

// The last program without `transpose` wrote this, with the same names and keys as `old_journal`.
// The common is bare, and ann's moor has her `phrases`, and shutters in lane 8.
const journal_with_tune: [u8] = embed "../test/data/before_transposing.journal"

const lengths_in_c: List<Int> = [656, 656, 438, 438, 390, 390, 438]

const phrase_in_d: List<Text> = [
  "1 D4 1:1", "2 D4 1:2", "3 A4 1:3", "4 A4 1:4", "5 B4 1:5", "6 B4 1:6", "7 A4 1:7",
]

fn ann_goes_up_a_tone_and_back() {
  in_c = tune("ann")
  expect send("ann", "transpose 1 +2") == """
    Lane 1 is 2 semitones higher.
    1:1 sings D4 on beat 1.
    1:2 sings D4 on beat 2.
    1:3 sings A4 on beat 3.
    1:4 sings A4 on beat 4.
    1:5 sings B4 on beat 5.
    1:6 sings B4 on beat 6.
    1:7 sings A4 on beat 7.
    """
  expect in_c.size == 28 and tune("ann") == phrase_in_d + in_c[7..]
  expect lengths("ann", 1) == [584, 584, 390, 390, 347, 347, 390]
  expect first_line("ann", "transpose 1 -2") == "Lane 1 is 2 semitones lower."
  expect lengths("ann", 1) == lengths_in_c
}

fn taller_towers_take_more_wind() {
  expect send("ann", "transpose 1 -12").ends_with("\n1:6 sings A3 on beat 6.\n1:7 never sounds.")
  expect send("ann", "why 1:7 7").contains("and gets 9.")
  expect send("ann", "transpose 1 12").ends_with("\n1:7 sings G4 on beat 7.")
}

fn caps_and_shutters_are_kept() {
  for line in ["gusts 6 b", "shutter 6:1 90", "pipe 6:2 D3 capped", "pipe 6:3 500mm"] {
    _ = send("ann", line)
  }

  expect send("ann", "transpose 6 1")
    == "Lane 6 is 1 semitone higher.\n6:2 sings D#3 on beat 2.\n6:3 sings F#4 on beat 3."
  expect lengths("ann", 6) == [551, 464]
  expect send("ann", "look 6").contains("6:1   ann's shutter, 90% open\n6:2   ann's capped pipe")
  expect first_line("ann", "transpose 6 -1") == "Lane 6 is 1 semitone lower."
  expect lengths("ann", 6) == [584, 491]
}

fn a_note_out_of_range_stops_the_lane() {
  for line in ["pipe 6:4 G6", "pipe 6:5 G#6"] { _ = send("ann", line) }
  before = send("ann", "look 6")
  for (interval, place) in [(2, "6:4"), (1, "6:5")] {
    expect send("ann", "transpose 6 {interval}") == "! The pipe at {place} can't be cut that high."
    expect send("ann", "look 6") == before
  }
}

fn senseless_transpositions_are_refused() {
  expect send("ann", "transpose 8 1") == "! Lane 8 has no pipes."
  for arguments in ["9 1", "1 0", "1 13", "1 -13", "1 1.5", "1"] {
    expect is_refusal(send("ann", "transpose {arguments}"))
  }

  _ = send("stranger", "visit ann")
  expect send("stranger", "transpose 1 2") == not_joined
  expect lengths("ann", 1) == lengths_in_c
}

fn news_for(listener: Str) -> List<Text> {
  heard_after(listener, "").filter(line => line.starts_with("*"))
}

fn only_anns_listeners_are_told() {
  _ = send("near", "visit ann")
  for listener in ["near", "far"] {
    expect not send(listener, "listen").contains("*") and news_for(listener) == []
  }

  _ = send("ann", "transpose 1 2")
  expect news_for("near") == ["* Lane 1 is 2 semitones higher."]
  expect news_for("far") == []
}

fn cy_transposes_on_the_common() {
  anns_lane = send("ann", "look 2")
  come_back_with_old_key("cy")
  _ = send("cy", "pipe 2:1 A3")
  expect send("cy", "transpose 2 3")
    == "Lane 2 is 3 semitones higher.\n2:1 sings C4 on beats 1 9 25, and C5 on beat 17."
  expect send("ann", "look 2") == anns_lane
}

fn the_new_keys_outlast_a_crash() {
  scenarios.kill()
  start([])
  expect lengths("later", 2) == [656]
  _ = send("later", "visit ann")
  expect tune("later").filter(sound => sound.contains(" 1:")) == phrase_in_d
}

test "a tune that an older program saved is put into other keys" {
  files: List<(Str, [u8])> = [("data/state.0", journal_with_tune)]
  with_server_on_disk(files, () => {
    come_back_with_old_key("ann")
    _ = send("ann", "visit ann")
    ann_goes_up_a_tone_and_back()
    taller_towers_take_more_wind()
    caps_and_shutters_are_kept()
    a_note_out_of_range_stops_the_lane()
    senseless_transpositions_are_refused()
    only_anns_listeners_are_told()
    cy_transposes_on_the_common()
    the_new_keys_outlast_a_crash()
  })
}

test "nobody can transpose another builder's pipe, until it's a ruin" {
  with_server(() => {
    _ = ann_raises_a_pipe()
    _ = join("bob")
    _ = send("bob", "pipe 3:1 C4")
    expect send("bob", "transpose 3 12") == "! The pipe at 3:5 is ann's, so you can't change it."
    expect lengths("bob", 3) == [656, 780]

    scenarios.move_clock(scenarios.day * 7)
    expect first_line("bob", "transpose 3 12") == "Lane 3 is 12 semitones higher."
    expect lengths("bob", 3) == [328, 390]
  })
}

// This runs many times, with a crash, a power loss or a bad disk at each write and sync in turn.
test "whatever fails, a lane is transposed whole or not at all" {
  set_time_limit(120s)
  visit = each("visit", "visit ann")
  with_server(() => {
    _ = ann_raises_a_chord(visit)
    reply = simulate(() => send("ann", "transpose 4 2"))

    _ = send("later", visit)
    is_kept = lengths("later", 4) == [584, 464, 390]
    expect is_kept or lengths("later", 4) == [656, 520, 438]
    if reply.starts_with("Lane 4 is") { expect is_kept }
    if reply.contains("nothing has changed") { expect not is_kept }
  })
}

test "transpositions that are sent at once all count" {
  with_server(() => {
    come_back = ann_raises_a_chord("visit")
    intervals = [5, -7, 4]
    for interval in intervals { _ = send("ann{interval}", come_back) }
    replies = simulate(only: [], () => tasks.map(intervals, interval => {
      send("ann{interval}", "transpose 4 {interval}")
    }))

    expect replies.all(reply => reply.starts_with("Lane 4 is"))
    expect lengths("ann", 4) == [584, 464, 390]
  })
}

test "a pipe that's raised just as someone else transposes its lane is left alone" {
  with_server(() => {
    _ = ann_raises_a_pipe()
    _ = join("bob")
    lines: List<(Text, Text)> = [("bob", "pipe 3:9 C4"), ("ann", "transpose 3 12")]
    replies = simulate(only: [], () => tasks.map(lines, ((name, line)) => send(name, line)))
    expect lengths("ann", 3) == [if is_refusal(replies[1]) { 780 } else { 390 }, 656]
  })
}

// ## Coming home, and being told what was lost

// Returns the replies to what dee pastes.
fn dee_pastes(connection: Str) -> List<Text> {
  lines: List<Text> = ["found", "gusts 5 b", "pipe 5:1 C4"]
  replies = lines.map(line => send(connection, line))
  expect replies.all(reply => not is_refusal(reply) and not reply.contains("Before"))
  replies
}

test "a keeper who pastes their founding again goes home, and is told of all that she replaces" {
  with_server(() => {
    _ = join("cy")
    come_back = join("dee")
    expect not send("dee", "pipe 5:1 D4").contains("Before")
    _ = dee_pastes("dee")
    _ = send("again", come_back)
    expect dee_pastes("again")[0] == "You're on dee's moor."
    expect lengths("visitor", 5) == [584] and send("visitor", "moors") == "dee 1"
    _ = send("again", "invite cy")
    expect send("again", "found") == "You're on dee's moor. Guests: cy."
    expect send("again", "weather").contains("lane 5  b{".".repeat(31)}\n")

    expect send("again", "pipe 5:1 E4") == """
      5:1 now has dee's open pipe of 520 mm, lowest note E4 (329.8 Hz).
      It sings E4 on beat 1.
      Before, 5:1 on dee's moor had dee's open pipe of 656 mm, lowest note C4 (261.4 Hz).
      """
    expect not send("again", "cap 5:1").contains("Before")
    _ = send("again", "visit")
    expect send("again", "shutter 5:1 70").ends_with(
      "\nBefore, 5:1 on the common had dee's open pipe of 584 mm, lowest note D4 (293.7 Hz)."
    )
    expect send("again", "remove 5:1")
      == "5:1 is now bare.\nBefore, 5:1 on the common had dee's shutter, 70% open."
  })
}
