// Taking a name, and coming back to it.
import codec
import sha256
import tasks
import server/scenarios {
  checkpoint, power_loss, send_sigterm, set_disk_fault, start, wait, write_bytes,
}
import ./helpers {
  ann_raises_a_pipe, anns_pipe_removed, exchange, first_line, greeting, is_anns, is_refusal, join,
  not_joined, send, with_server,
}

with scenarios

// ## Names and keys

test "only its key gets a name back, even after a power failure" {
  with_server(() => {
    come_back = join("ann")
    bobs_key = join("bob").trim_prefix("join bob ")
    power_loss()
    start([])

    expect send("thief", "join ann") == "! That name is taken. If it's yours, type: join ann KEY"
    reply = write_bytes("thief", "join ann {bobs_key}\n", 1s)
    expect reply.bytes() == "! That isn't the key to that name.\n" and reply.is_closed()
    expect send("later", come_back) == "Welcome back, ann."
  })
}

test "a key is 32 hex digits, is new each time, and is never saved or logged" {
  with_server(() => {
    since = checkpoint()
    come_back = join("annabel")
    _ = send("annabel", "pipe 3:5 A3")
    power_loss()
    start([])
    expect send("later", come_back) == "Welcome back, annabel."

    key = come_back.trim_prefix("join annabel ")
    expect key.size == 32 and key.bytes.all(c => c is '0'..='9' | 'a'..='f')
    expect not join("bob").ends_with(key)

    set_disk_fault(:full)
    expect send("later", come_back).starts_with("! That couldn't be saved")
    expect since.was_logged("can't save a change") and since.places_reached(key) == []
    expect scenarios.count_writes_containing("annabel") > 0
    expect scenarios.count_writes_containing(key) == 0
  })
}

test "neither part of a key nor its saved hash gets a name back" {
  with_server(() => {
    key = join("ann").trim_prefix("join ann ")
    guess: Text = each(key[..31], key[1..], "{key}0", codec.hex(sha256.sha256(key.bytes)))
    expect send("thief", "join ann {guess}") == "! That isn't the key to that name."
  })
}

test "when several players ask for one name at once, one gets it" {
  with_server(() => {
    replies = simulate(only: [], () => tasks.map_index(3, i => send("player-{i}", "join ann")))
    expect replies.count(reply => reply.starts_with("Welcome, ann.")) == 1
    expect replies.count(reply => reply.starts_with("! That name is taken.")) == 2
  })
}

test "one address gets 60 new names an hour" {
  with_server(() => {
    for i in 0..60 {
      expect send("greedy", "join name-{i}").starts_with("Welcome")
    }

    expect send("other", "join more").starts_with("! Your address has asked for too many names.")
    wait(2h)
    expect send("later", "join more").starts_with("Welcome")
  })
}

// ## The name that a connection builds under

test "a refused join leaves a stranger without a name, and a builder with their own" {
  with_server(() => {
    _ = ann_raises_a_pipe()
    _ = join("bob")
    for attempt in ["join ann", "join ANN", "join ann two keys"] {
      for connection in ["stranger", "bob"] { expect is_refusal(send(connection, attempt)) }
      expect send("stranger", "remove 3:5") == not_joined
      expect send("bob", "remove 3:5") == is_anns
    }

    expect send("bob", "shutter 1:1 50") == "1:1 now has bob's shutter, 50% open."
  })
}

test "an order that's sent along with a wrong key isn't carried out" {
  with_server(() => {
    _ = ann_raises_a_pipe()
    reply = write_bytes("thief", "join {each("ann", "nobody")} 00\nremove 3:5\n", 1s)
    expect reply.bytes() == "{greeting}! That isn't the key to that name.\n" and reply.is_closed()
    expect send("later", "look 3").contains("3:5   ann's open pipe")
  })
}

test "a join that's over the limit, or can't be saved, gives no name" {
  with_server(() => {
    come_back = ann_raises_a_pipe()
    set_disk_fault(:full)
    for attempt in ["join bob", "{come_back}"] {
      expect send("stranger", attempt).starts_with("! That couldn't be saved")
      expect send("stranger", "remove 3:5") == not_joined
    }

    set_disk_fault(:ok)
    for _ in 0..60 { _ = send("stranger", "join ann") }
    expect send("stranger", "join ann").starts_with("! Your address has asked for too many names.")
    expect send("stranger", "remove 3:5") == not_joined
  })
}

test "a connection that takes a second name gives up the first" {
  with_server(() => {
    come_back = ann_raises_a_pipe()
    expect send("ann", "join cy").starts_with("Welcome, cy.")
    expect send("ann", "remove 3:5") == is_anns
    expect send("ann", come_back) == "Welcome back, ann."
    expect send("ann", "remove 3:5") == anns_pipe_removed
  })
}

// ## Crashes and failing disks

// Whatever `join ann` was told, the name is either still free, or hers by a key in that reply.
fn expect_key_if_taken(reply: Str) {
  is_taken = not send("rival", "join ann").starts_with("Welcome, ann.")
  if reply.starts_with("Welcome, ann.") { expect is_taken }
  if reply.contains("nothing has changed") { expect not is_taken and reply.lines().size == 1 }
  if is_taken and reply.lines().last() is some(come_back) {
    expect send("later", come_back) == "Welcome back, ann."
  }
}

// This runs many times, with a crash, a power loss or a bad disk at each write and sync in turn.
test "whatever fails, a reply to a join that took the name has a key that works" {
  with_server(() => {
    _ = join("bob")
    expect_key_if_taken(simulate(() => send("ann", "join ann")))
  })
}

test "a reply has the key even if the server ends while its disk is still failing" {
  fault: scenarios.DiskFault = each(:full, :error, :slow(8s))
  ending = each("kill", "power loss", "stop")
  with_server(() => {
    _ = join("bob")
    set_disk_fault(fault)
    var reply = write_bytes("ann", "join ann\n", 1s).bytes()
    match ending {
      "kill" => scenarios.kill()
      "power loss" => power_loss()
      else => send_sigterm()
    }

    reply.append(write_bytes("ann", "", 1s).bytes())
    set_disk_fault(:ok)
    start([])
    text = reply.utf8_lossy().replace("! The server is stopping. Goodbye.\n", "")
    expect_key_if_taken(text.trim_prefix(greeting))
  })
}

test "a player who pastes a tune has their key before any of it is saved" {
  with_server(() => {
    _ = join("bob")
    reply = simulate(() => exchange("ann", "join ann\npipe 3:5 A3\n"))

    if send("visitor", "look 3").contains("ann's open pipe") {
      expect reply.starts_with("Welcome, ann.")
      expect send("later", reply.lines()[1]) == "Welcome back, ann."
    }
  })
}

test "a name that can't be saved isn't taken" {
  with_server(() => {
    _ = join("bob")
    set_disk_fault(:full)
    expect send("ann", "join ann")
      == "! That couldn't be saved, so nothing has changed. Try again later."
    set_disk_fault(:ok)
    _ = join("ann")
  })
}

const keep_in_case = "! That may or may not have been saved. Keep this line, in case it was:"

test "a name that may have been saved comes with its key, but isn't given to the connection" {
  with_server(() => {
    _ = join("bob")
    since = checkpoint()
    set_disk_fault(:error)
    reply = send("eve", "join eve").lines()
    expect reply[0] == keep_in_case
    expect reply.size == 2 and reply[1].starts_with("  join eve ")
    expect send("eve", "pipe 5:2 C4") == not_joined
    expect since.was_logged("can't save a change")
    expect since.places_reached(reply[1].trim_prefix("  join eve ")) == []

    scenarios.kill()
    set_disk_fault(:ok)
    start([])
    expect send("later", reply[1]) == "Welcome back, eve."
      or send("anew", "join eve").starts_with("Welcome, eve.")
  })
}

test "on a failing disk, only a new name gets a key, and a builder keeps the name that they had" {
  with_server(() => {
    come_back = join("ann")
    _ = join("bob")
    (line, reply): (Text, Text) = each(
      ("join eve", keep_in_case),
      ("join ann", "! That name is taken. If it's yours, type: join ann KEY"),
      (come_back, "! That may or may not have been saved. Check before you try again."),
    )
    set_disk_fault(:error, optional: true)
    expect first_line("bob", line) == reply
    set_disk_fault(:ok)
    wait(1m)
    expect send("bob", "shutter 1:1 50") == "1:1 now has bob's shutter, 50% open."
  })
}
