// Raising, changing and removing things.
import tasks
import server/scenarios { set_disk_fault, start }
import ./helpers {
  ann_raises_a_pipe, anns_pipe_removed, first_line, found, had_anns_pipe, is_anns, is_refusal, join,
  send, with_server,
}

with scenarios

// ## Orders

test "a builder raises, caps, replaces and removes" {
  with_server(() => {
    expect send("ann", "pipe 3:5 A3") == "! To build, first take a name: join NAME"
    _ = join("ann")
    open_pipe = "3:5 now has ann's open pipe of 780 mm, lowest note A3 (219.9 Hz)."
    expect first_line("ann", "pipe 3:5 A3") == open_pipe
    expect first_line("ann", "cap 3:5")
      == "3:5 now has ann's capped pipe of 780 mm, lowest note A2 (109.9 Hz)."
    expect first_line("ann", "uncap 3:5") == open_pipe
    expect send("ann", "shutter 3:5 40") == "3:5 now has ann's shutter, 40% open.\n{had_anns_pipe}"
    expect send("ann", "cap 3:5") == "! There's no pipe there."
    expect send("ann", "remove 3:5")
      == "3:5 is now bare.\nBefore, 3:5 on the common had ann's shutter, 40% open."
    expect send("ann", "remove 3:5") == "! There's nothing there."
  })
}

test "a visitor sees what's been built, from upwind to downwind" {
  with_server(() => {
    _ = join("ann")
    for line in ["pipe 1:10 A3", "shutter 1:2 40"] { _ = send("ann", line) }
    expect send("visitor", "look").contains("\nlane 1  ~ # - - - - - - - O - ")
    expect send("visitor", "look 1").lines()[2..].join("\n") == """
      1:2   ann's shutter, 40% open
      1:10  ann's open pipe of 780 mm, lowest note A3 (219.9 Hz)
            sings A3 on beats 10 26
      """
  })
}

test "a builder is told whose songs a change has altered" {
  with_server(() => {
    for name in ["ann", "bob"] { _ = join(name) }
    expect send("ann", "pipe 7:9 A3").ends_with("\nIt sings A3 on beat 1, and A4 on beats 9 25.")
    for line in ["pipe 7:20 C3", "pipe 6:9 A3"] { _ = send("ann", line) }
    expect send("bob", "shutter 7:2 99") == "7:2 now has bob's shutter, 99% open."
    expect send("bob", "shutter 7:2 30") == """
      7:2 now has bob's shutter, 30% open.
      Downwind, ann's open pipe at 7:9 now sings A3 on beats 9 25.
      Downwind, ann's open pipe at 7:20 now never sounds.
      Before, 7:2 on the common had bob's shutter, 99% open.
      """
  })
}

test "raising just what was there replaces nothing, but raising it with a cap does" {
  with_server(() => {
    _ = found("ann")
    for line in ["gusts 2 b", "pipe 2:1 A3"] { _ = send("ann", line) }
    expect send("ann", "pipe 2:1 780mm") == """
      2:1 now has ann's open pipe of 780 mm, lowest note A3 (219.9 Hz).
      It sings A3 on beat 1.
      """
    expect send("ann", "pipe 2:1 780 capped").ends_with(
      "\nBefore, 2:1 on ann's moor had ann's open pipe of 780 mm, lowest note A3 (219.9 Hz)."
    )
  })
}

test "a builder's 33rd thing on the common is refused" {
  with_server(() => {
    _ = join("ann")
    for step in 1..=32 { expect not is_refusal(send("ann", "shutter 1:{step} 50")) }
    expect send("ann", "shutter 2:1 50") == "! You have 32 things standing. Remove one first."
  })
}

test "nobody can change another builder's pipe" {
  with_server(() => {
    for name in ["ann", "bob"] { _ = join(name) }
    _ = send("ann", "pipe 3:5 A3")
    for line in ["pipe 3:5 C4", "shutter 3:5 0", "cap 3:5", "uncap 3:5", "remove 3:5"] {
      expect send("bob", line) == "! That's ann's, so you can't change it."
    }
  })
}

test "when several builders want one square at once, one gets it" {
  with_server(() => {
    names: List<Text> = ["ann", "bob", "cy"]
    for name in names { _ = join(name) }
    replies = simulate(only: [], () => tasks.map(names, name => send(name, "shutter 1:1 50")))
    winner = replies.find_where(reply => reply.starts_with("1:1 now has")) else panic("nobody won")
    expect replies.count(reply => reply == "! That's {names[winner]}'s, so you can't change it.")
      == 2
  })
}

// ## Ruins

test "a ruin sounds until it's removed, and stops being one if its builder comes back" {
  with_server(() => {
    come_back = join("ann")
    for line in ["pipe 1:1 A3", "pipe 2:1 C4"] { _ = send("ann", line) }
    before = send("ann", "score")
    _ = join("bob")
    scenarios.move_clock(scenarios.day * 7)

    expect send("bob", "score") == before
    expect send("bob", "look 1").ends_with("a ruin, which anyone may remove")
    expect send("bob", "cap 1:1") == "! That's ann's, but it's a ruin, so you may remove it."
    expect send("bob", "remove 1:1") == """
      1:1 is now bare.
      Before, 1:1 on the common had ann's open pipe of 780 mm, lowest note A3 (219.9 Hz).
      """

    expect send("later", come_back) == "Welcome back, ann."
    expect send("bob", "remove 2:1") == "! That's ann's, so you can't change it."
  })
}

test "coming back while the date is set wrong doesn't cut a builder's week short" {
  with_server(() => {
    come_back = ann_raises_a_pipe()
    _ = join("bob")
    scenarios.move_clock(scenarios.day * -8)
    expect send("later", come_back) == "Welcome back, ann."
    scenarios.move_clock(scenarios.day * 8)
    expect send("bob", "remove 3:5") == is_anns
  })
}

test "of two who race to take over a ruin, neither removes what the other has built" {
  with_server(() => {
    _ = ann_raises_a_pipe()
    names: List<Text> = ["bob", "cy"]
    for name in names { _ = join(name) }
    scenarios.move_clock(scenarios.day * 7)
    replies = simulate(only: [], () => tasks.map(names, name => {
      (send(name, "remove 3:5"), send(name, "shutter 3:5 50"))
    }))

    expect replies.count(((removal, _)) => removal == anns_pipe_removed) == 1
    builders = names.filter(name => replies.any(((_, raising)) => raising.contains("has {name}'s")))
    expect builders.size == 1
    expect send("visitor", "look 3").ends_with("3:5   {builders[0]}'s shutter, 50% open")
  })
}

// ## Crashes and failing disks

// This runs many times, with a crash, a power loss or a bad disk at each write and sync in turn.
test "whatever fails, a pipe that was confirmed is still standing" {
  with_server(() => {
    come_back = join("ann")
    reply = simulate(() => send("ann", "pipe 3:5 A3"))

    expect send("later", come_back) == "Welcome back, ann."
    removal = send("later", "remove 3:5")
    if reply.starts_with("3:5 now has") {
      expect removal == anns_pipe_removed
    } else if reply.contains("nothing has changed") {
      expect removal == "! There's nothing there."
    } else {
      expect removal == anns_pipe_removed or removal == "! There's nothing there."
    }
  })
}

type PastedOrders = Int where 1 <= it <= 8

test "a crash during a paste leaves at most one order saved but not confirmed" (
  orders: PastedOrders,
  tenths_of_a_second: u8,
) {
  with_server(() => {
    _ = join("ann")
    set_disk_fault(:slow(3s))
    var paste = ""
    for step in 1..=orders { paste.add("shutter 1:{step} 50\n") }
    time_to_crash = 100ms * (1 + Int(tenths_of_a_second))
    replies = scenarios.write_bytes_until("ann", paste, time_to_crash, _ => false)
    scenarios.kill()
    set_disk_fault(:ok)
    start([])

    confirmed = replies.bytes().utf8_lossy().count("now has ann's shutter")
    expect confirmed <= send("visitor", "look 1").count("ann's shutter") <= confirmed + 1
  })
}
