// Moors of builders' own: founding and visiting them, their wind, and their guests.
import tasks
import server/scenarios { start }
import ../square { Lane }
import ./helpers {
  ann_builds_a_tune, anns_tune, first_line, found, guests_only, is_anns, is_refusal, join,
  keepers_only, lengths, not_joined, send, tune, with_server,
}

with scenarios

// ## Founding and visiting

test "until a builder founds a moor, there's only the common" {
  with_server(() => {
    expect send("ann", "found") == not_joined
    _ = join("ann")
    expect send("ann", "moors") == "No moors have been founded."
    expect send("ann", "gusts 1 b") == keepers_only
    expect send("ann", "visit ann") == "! Nobody of that name has a moor."
  })
}

test "a new moor is empty, is apart from the common, and is only founded once" {
  with_server(() => {
    _ = join("ann")
    _ = send("ann", "pipe 1:1 D4")
    expect send("ann", "found") == "You're on ann's moor."
    expect tune("ann") == []
    expect send("ann", "pipe 1:3 C4").ends_with("\nIt sings C4 on beats 3 19.")
    expect send("ann", "found") == "You're on ann's moor."
    expect tune("ann") == ["3 C4 1:3", "19 C4 1:3"]
    expect tune("visitor") == ["1 D4 1:1", "17 D4 1:1"]
  })
}

test "a keeper may raise more than 32 things, and a visitor hears their tune" {
  with_server(() => {
    ann_builds_a_tune()
    expect send("visitor", "moors") == "ann 33"
    expect send("visitor", "visit ann") == "You're on ann's moor."
    expect anns_tune().size == 28 and tune("visitor") == anns_tune()
    for step in 1..=5 { _ = send("ann", "remove 8:{step}") }
    expect send("visitor", "moors") == "ann 28" and tune("ann") == anns_tune()
  })
}

test "a builder who is named common has a moor like any other" {
  with_server(() => {
    _ = found("common")
    _ = send("common", "pipe 1:1 A3")
    expect send("visitor", "visit common") == "You're on common's moor."
    expect tune("visitor").size == 2
    expect send("visitor", "visit") == "You're on the common."
    expect tune("visitor") == []
  })
}

test "a builder who founds on several connections at once gets one moor" {
  with_server(() => {
    come_back = join("ann")
    for i in 0..3 { _ = send("ann-{i}", come_back) }
    replies = simulate(only: [], () => tasks.map_index(3, i => send("ann-{i}", "found")))
    expect replies.all(reply => reply == "You're on ann's moor.")
    expect send("visitor", "moors") == "ann 0"
  })
}

// Returns the replies to what dee pastes.
fn dee_pastes(connection: Str) -> List<Text> {
  lines: List<Text> = ["found", "gusts 5 b", "pipe 5:1 C4"]
  replies = lines.map(line => send(connection, line))
  expect replies.all(reply => not is_refusal(reply) and not reply.contains("Before"))
  replies
}

test "a keeper who pastes their founding again goes home, and is told of all that she replaces" {
  with_server(() => {
    _ = join("cy")
    come_back = join("dee")
    expect not send("dee", "pipe 5:1 D4").contains("Before")
    _ = dee_pastes("dee")
    _ = send("again", come_back)
    expect dee_pastes("again")[0] == "You're on dee's moor."
    expect lengths("visitor", 5) == [584] and send("visitor", "moors") == "dee 1"
    _ = send("again", "invite cy")
    expect send("again", "found") == "You're on dee's moor. Guests: cy."
    expect send("again", "weather").contains("lane 5  b{".".repeat(31)}\n")

    expect send("again", "pipe 5:1 E4") == """
      5:1 now has dee's open pipe of 520 mm, lowest note E4 (329.8 Hz).
      It sings E4 on beat 1.
      Before, 5:1 on dee's moor had dee's open pipe of 656 mm, lowest note C4 (261.4 Hz).
      """
    expect not send("again", "cap 5:1").contains("Before")
    _ = send("again", "visit")
    expect send("again", "shutter 5:1 70").ends_with(
      "\nBefore, 5:1 on the common had dee's open pipe of 584 mm, lowest note D4 (293.7 Hz)."
    )
    expect send("again", "remove 5:1")
      == "5:1 is now bare.\nBefore, 5:1 on the common had dee's shutter, 70% open."
  })
}

// ## Wind

test "a keeper sets the wind of one lane, and only on their own moor" {
  with_server(() => {
    _ = found("ann")
    _ = send("ann", "pipe 1:3 C4")
    commons_weather = send("visitor", "weather")
    expect send("ann", "gusts 1 B...P...s") == """
      Lane 1 now has b...p...s.......................
      Downwind, ann's open pipe at 1:3 now sings C4 on beats 3 7, and C5 on beat 11.
      """
    expect send("ann", "weather")
      == commons_weather.replace("1  b...............b", "1  b...p...s........")
    expect send("ann", "why 1:3 11").contains("A squall of 40 knots enters on beat 9,")
    for line in ["gusts 9 b", "gusts 1 bx", "gusts 1 {"b".repeat(33)}"] {
      expect is_refusal(send("ann", line))
    }

    expect send("ann", "gusts 1 .").ends_with(" at 1:3 now never sounds.")
    for line in ["why 1:3", "why 1:3 3"] {
      expect send("ann", line).contains("No gust blows down lane 1.")
    }

    expect send("visitor", "weather") == commons_weather
  })
}

// ## Guests

// Ann keeps a moor with a pipe at 3:5, where bob is a guest. Both are there.
fn ann_hosts_bob() -> Text {
  come_back = found("ann")
  _ = join("bob")
  for line in ["pipe 3:5 A3", "invite bob"] { expect not is_refusal(send("ann", line)) }
  _ = send("bob", "visit ann")
  come_back
}

test "a keeper is told why an invitation or a dismissal makes no sense" {
  with_server(() => {
    _ = ann_hosts_bob()
    expect send("ann", "invite ann") == "! You're the keeper, so you can't be a guest."
    expect send("ann", "invite zed") == "! Nobody has that name."
    expect send("ann", "dismiss zed") == "! zed isn't a guest."
    expect send("ann", "invite bob") == "! bob is already a guest."

    for i in 2..=17 { _ = send("other", "join guest-{i}") }
    for i in 2..=16 {
      expect send("ann", "invite guest-{i}") == "guest-{i} is a guest."
    }

    expect send("ann", "invite guest-17") == "! You have 16 guests. Dismiss one first."
  })
}

fn without_second_phrase() -> List<Text> { anns_tune().filter(sound => not sound.contains(" 2:")) }

test "a guest may build, but can't change the keeper's things, wind or guests" {
  with_server(() => {
    ann_builds_a_tune()
    for name in ["bob", "cy"] { _ = join(name) }
    _ = send("bob", "visit ann")
    expect send("bob", "shutter 2:1 0") == guests_only
    for name in ["cy", "bob"] { expect send("ann", "invite {name}") == "{name} is a guest." }
    expect send("bob", "visit ann") == "You're on ann's moor. Guests: bob, cy."

    expect not is_refusal(send("bob", "shutter 2:1 0"))
    expect tune("bob") == without_second_phrase()
    expect send("bob", "remove 1:1") == is_anns
    for line in ["gusts 1 G", "dismiss cy"] { expect send("bob", line) == keepers_only }
    expect send("ann", "remove 2:1") == "! That's bob's, so you can't change it."
  })
}

test "a dismissed guest can't build, and leaves ruins unless they're invited back" {
  with_server(() => {
    ann_builds_a_tune()
    for name in ["bob", "cy"] {
      _ = join(name)
      _ = send("ann", "invite {name}")
      _ = send(name, "visit ann")
    }

    _ = send("bob", "shutter 2:1 0")
    expect send("ann", "dismiss bob") == "bob is no longer a guest."
    for name in ["nobody", "ann", "bob"] { expect is_refusal(send("ann", "dismiss {name}")) }
    for line in ["remove 2:1", "pipe 5:1 C4"] { expect send("bob", line) == guests_only }
    expect send("bob", "look 2")
      .contains("bob's shutter, 0% open\n      a ruin, which the keeper or a guest may remove\n")
    expect tune("bob") == without_second_phrase()

    _ = send("ann", "invite bob")
    expect not send("bob", "look 2").contains("ruin")
    _ = send("ann", "dismiss bob")
    expect send("bob", "visit ann") == "You're on ann's moor. Guests: cy."
    expect first_line("cy", "remove 2:1") == "2:1 is now bare."
    expect tune("cy") == anns_tune()
  })
}

test "a connection that takes a second name stays where it is, without the first one's rights" {
  with_server(() => {
    _ = ann_hosts_bob()
    expect send("ann", "join cy").starts_with("Welcome, cy.")
    expect send("ann", "remove 3:5") == guests_only
    for line in ["gusts 1 G", "invite cy", "dismiss bob"] {
      expect send("ann", line) == keepers_only
    }
  })
}

test "a guest who builds while being dismissed is refused, or leaves a ruin" {
  with_server(() => {
    _ = ann_hosts_bob()
    lines: List<(Text, Text)> = [("bob", "shutter 3:1 0"), ("ann", "dismiss bob")]
    replies = simulate(only: [], () => tasks.map(lines, ((name, line)) => send(name, line)))
    expect replies[1] == "bob is no longer a guest."
    expect send("ann", "look 3").contains("a ruin") == (replies[0] != guests_only)
    expect send("bob", "shutter 3:1 0") == guests_only
  })
}

test "invitations that are sent at once don't make a 17th guest" {
  with_server(() => {
    come_back = ann_hosts_bob()
    for i in 0..17 { _ = send("other", "join guest-{i}") }
    for i in 3..17 { _ = send("ann", "invite guest-{i}") }
    for i in 0..3 {
      for line in [come_back, "visit ann"] { _ = send("ann-{i}", line) }
    }

    replies = simulate(only: [], () => tasks.map_index(3, i => send("ann-{i}", "invite guest-{i}")))
    expect replies.count(reply => reply.ends_with(" is a guest.")) == 1
    expect send("ann", "visit ann").count(",") == 15
  })
}

// ## Crashes and failing disks

test "after a crash and eight days, a keeper's moor is as it was, and has no ruins of theirs" {
  with_server(() => {
    ann_builds_a_tune()
    come_back = join("cy")
    _ = send("ann", "invite cy")
    (played, wind) = (send("ann", "score"), send("ann", "weather"))
    scenarios.kill()
    scenarios.move_clock(scenarios.day * 8)
    start([])

    expect send("later", come_back) == "Welcome back, cy."
    expect send("later", "visit ann") == "You're on ann's moor. Guests: cy."
    expect send("later", "score") == played and send("later", "weather") == wind
    expect send("later", "remove 1:1") == is_anns
  })
}

// This runs many times, with a crash, a power loss or a bad disk at each write and sync in turn.
test "whatever fails, a confirmed change to a founded moor is kept, and a refused one isn't" {
  set_time_limit(120s)
  (name, line, query, sign) = each(
    ("cy", "found", "moors", "cy 0"),
    ("ann", "gusts 1 GG", "weather", "lane 1  GG."),
    ("ann", "invite cy", "visit ann", "Guests: bob, cy."),
    ("ann", "dismiss bob", "look 3", "a ruin"),
    ("bob", "pipe 3:9 C4", "look 3", "bob's open pipe"),
  )
  with_server(() => {
    _ = ann_hosts_bob()
    _ = join("cy")
    _ = send("bob", "shutter 3:1 50")
    reply = simulate(() => send(name, line))

    expect send("later", "visit ann").starts_with("You're on ann's moor.")
    expect send("later", "look 3").contains("3:5   ann's open pipe")
    is_kept = send("later", query).contains(sign)
    if reply.contains("nothing has changed") {
      expect not is_kept
    } else if not reply.is_empty() and not is_refusal(reply) {
      expect is_kept
    }
  })
}
