// How a connection begins, how its lines are read, and how it ends.
import server/scenarios { checkpoint, send_sigterm, wait, write_bytes }
import ../command
import ./helpers { bob_visits_a_moor_of_gales, exchange, greeting, join, send, with_server }

with scenarios

// ## First lines, and slips

test "a player is greeted, and can type in capitals and end lines as telnet does" {
  with_server(() => {
    expect write_bytes("ann", "", 1s).bytes() == greeting
    expect exchange("ann", "\r\n  HELP \r\n").contains("join NAME [KEY]")
    reply = write_bytes("ann", "quit\nhelp\n", 1s)
    expect reply.bytes() == "The wind plays on without you.\n" and reply.is_closed()
  })
}

test "a client that opens with something else is closed, but a later slip is forgiven" {
  with_server(() => {
    expect exchange("stranger", "EHLO there\njoin ann\n")
      == "! That isn't a command. Connect again, and begin with help."
    _ = join("ann")
    expect send("ann", "dance") == "! That isn't a command. Type help for a list."
    expect send("ann", "join") == "! Type it as: join NAME [KEY]"
    expect send("ann", "x".repeat(300)) == "! That line is too long. Goodbye."
  })
}

test "a first line that's a command with a wrong argument is a slip like any other" {
  with_server(() => {
    expect send("ann", "pipe 9:1 C4") == "! A square is LANE:STEP, from 1:1 to 8:32."
    expect send("ann", "dance") == "! That isn't a command. Type help for a list."
  })
}

const wrong_arguments: List<(Text, Text)> = [
  ("look 9", "! A lane is a number from 1 to 8."),
  ("why 1:1 33", "! A beat is a number from 1 to 32."),
  ("join a_b", "! A name is 1 to 16 letters, digits or dashes."),
  ("pipe 1:1 A6", "! Give a length from 100mm to 4000mm, or a note from F1 to G#6."),
  ("pipe 1:1 A5 capped", "! Give a length from 100mm to 4000mm, or a note from F0 to G#5."),
  ("shutter 1:1 101", "! A shutter is from 0 to 100 percent open."),
  ("transpose 1 0", "! Give 1 to 12 semitones to go up, or -1 to -12 to go down."),
  ("gusts 1 x", "! A pattern is 1 to 32 of p, b, s and G, with a dot for each lull."),
]

test "a player who gives a wrong argument is told what would be right, with a name or without" {
  with_server(() => {
    _ = join("ann")
    for (line, refusal) in wrong_arguments {
      for connection in ["ann", "stranger"] { expect send(connection, line) == refusal }
    }
  })
}

// ## Bytes that the player didn't type

const byte_order_mark: List<u8> = [239, 187, 191]
const telnet_options: List<u8> = [255, 251, 31, 255, 253, 3]

test "a client that opens with a byte order mark or telnet's options gets the help" {
  lead: List<u8> = each(byte_order_mark, telnet_options, concat([telnet_options, "\r\n"]))
  with_server(() => {
    expect write_bytes("ann", concat([lead, "help\n"]), 1s).bytes()
      == "{greeting}{command.help()}\n"
  })
}

test "telnet's options don't excuse a first line that isn't a command" {
  rest = each("dance\n", "\ndance\n", "POST / HTTP/1.1\r\nHost: a\r\n\r\n")
  with_server(() => {
    reply = write_bytes("stranger", concat([telnet_options, rest, "join ann\n"]), 1s)
    expect reply.bytes()
      == "{greeting}! That isn't a command. Connect again, and begin with help.\n"
    expect reply.is_closed()
    _ = join("ann")
  })
}

type TelnetVerb = u8 where 251 <= it <= 254
type TelnetOption = u8 where it != 10 and it != 13

// What a client may send that its player didn't type.
type Untyped = mark | option(TelnetVerb, TelnetOption)
type UntypedRun = List<Untyped> where it.size <= 80

fn bytes_of(run: [Untyped]) -> List<u8> {
  var bytes = List<u8>()
  for untyped in run {
    match untyped {
      :mark => bytes.extend(byte_order_mark)
      :option(verb, option) => bytes.extend([255, verb, option])
    }
  }

  bytes
}

test "whatever marks and options begin its lines, a client gets the same replies" (
  runs: [UntypedRun; 5],
) {
  lines: List<Text> = ["\r\n", "weather\n", " \n", "dance\n", " look 1\r\n"]
  var sent = List<u8>()
  for index, line in lines { sent.append(concat([bytes_of(runs[index]), line])) }
  with_server(() => {
    expect write_bytes("telnet", sent, 1s).bytes() == write_bytes("nc", lines.join(""), 1s).bytes()
  })
}

test "only whole marks and options are ignored, and only at the start of a line" {
  lead: List<u8> = each(
    [255, 250, 31],
    [255, 255, 31],
    [255, 251, 13],
    [255, 251],
    [239, 187],
    [' ', 239, 187, 191],
  )
  with_server(() => {
    _ = send("ann", "hush")
    expect write_bytes("ann", concat([lead, "hush\n"]), 1s).bytes()
      == "! That isn't a command. Type help for a list.\n"
  })
}

test "marks and options count toward a line's 256 bytes" {
  lead = bytes_of(List.filled(84, each(Untyped.mark, Untyped.option(254, ' '))))
  with_server(() => {
    expect write_bytes("ann", concat([lead, "hush\n"]), 1s).bytes() == "{greeting}Hushed.\n"
    expect write_bytes("ann", concat([lead, "hush \n"]), 1s).bytes()
      == "! That line is too long. Goodbye.\n"
  })
}

// ## Being let go

test "a silent player is let go after half an hour, but a listener stays" {
  with_server(() => {
    _ = send("idler", "help")
    _ = send("listener", "listen")
    for _ in 0..4 {
      wait(8m)
      expect not write_bytes("listener", "", 1s).is_closed()
    }

    expect exchange("idler", "") == "! You've been quiet for a long time. Goodbye."
  })
}

test "even a listener is let go after leaving a line unfinished for five minutes" {
  with_server(() => {
    _ = send("bob", "listen")
    _ = write_bytes("bob", "wh", 1s)
    wait(4m)
    expect not write_bytes("bob", "", 1s).is_closed()
    wait(2m)
    expect exchange("bob", "").ends_with("! You've been quiet for a long time. Goodbye.")
  })
}

test "one who doesn't read is let go after half an hour if they're listening, or else a minute" {
  (lines, pause) = each(("listen\n", 31m), ("", 2m), ("listen\nhush\n", 2m))
  with_server(() => {
    _ = bob_visits_a_moor_of_gales()
    _ = write_bytes("bob", "{lines}{"score\n".repeat(500)}", 0s)
    wait(pause)
    expect write_bytes("bob", "", 1s).is_closed()
  })
}

// ## Stopping the server

test "a shutdown doesn't wait for an idle player or a listener" {
  with_server(() => {
    _ = join("ann")
    _ = send("bob", "listen")
    since = checkpoint()
    send_sigterm()
    expect since.exit_codes() == [0]
    expect checkpoint().at - since.at < 1000
    for name in ["ann", "bob"] {
      expect exchange(name, "").lines().last() == "! The server is stopping. Goodbye."
    }
  })
}

test "a shutdown doesn't wait for a listener who has paused" {
  pause = each(10s, 2m, 10m)
  with_server(() => {
    _ = bob_visits_a_moor_of_gales()
    _ = send("bob", "listen")
    wait(pause)
    since = checkpoint()
    send_sigterm()
    expect since.exit_codes() == [0]
    expect checkpoint().at - since.at < 1000
  })
}
