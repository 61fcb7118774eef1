// Handles one connection: it reads each line, waits for that line's turn, has the Session carry it
// out, and sends the reply.
import net
import tasks
import server/listener as tcp
import server/saved_state
import ./command
import ./metronome { Metronome }
import ./replies
import ./score
import ./sending { Message }
import ./session { has_joined_as, Session }
import ./state
import ./turns

const max_line_size = 256

pub const options: tcp.Options = tcp.Options {
  idle_timeout: 30m,
  read_timeout: 5m,
  request_read_timeout: 5m,
  write_timeout: sending.max_pause,
  shutdown_timeout: 4s,
  // Otherwise a player who asks for a score may be put in line behind every busy connection, and
  // those needn't ever finish.
  queues_new_callers: false,
  files_per_connection: 0,
  memory_per_connection: 128 << 10,  // Lines sent ahead, and a sheet that nobody else shares.
}

pub fn handle_connection(edit connection: tcp.Connection, beat: Metronome) {
  // **Identity.** A connection only builds under a name that it was given, or showed the key to.
  claim before state.State.build(_, _, builder, _, _, _) { has_joined_as(builder) }
  claim before state.State.transpose(_, _, builder, _, _, _) { has_joined_as(builder) }
  claim before state.State.found(_, keeper, _) { has_joined_as(keeper) }
  claim before state.State.decree(_, _, keeper, _, _) { has_joined_as(keeper) }

  // Nothing is saved while an earlier reply, which may hold a key, has yet to go out.
  claim before saved_state.Database.change { sending.has_sent_everything() }

  // Once `score` is parsed, the next thing sent is its heading.
  claim before tcp.Connection.send(_, bytes) {
    has_begun_every_score() or bytes == score.heading + "\n"
  }

  var session = Session(connection.source(), beat)
  var patience = turns.newcomers_patience, answered = Clock.monotonic()
  sending.send(edit connection, Message.reply(replies.greeting), session.is_listening())
  while not session.is_over {
    invariant if session.builder is some(builder) { has_joined_as(builder) }
    invariant sending.has_sent_everything()

    send_running_score(edit connection, edit session)

    // A listener may never type again. TCP keepalive drops a dead one.
    connection.idle_timeout = if session.is_listening() { forever } else { options.idle_timeout }
    connection.mark_idle()  // A shutdown doesn't wait for a connection that is between requests.
    line = connection.read_line_or(max_line_size, metronome.new_beat, () => session.is_beat_due())
      else continue
    typed = command.typed_part(line)
    patience = turns.after_pause(patience, Clock.monotonic() - answered)
    ticket = wait_for_turn(edit connection, edit session, typed, patience)
    if not typed.trim().is_empty() {
      reply = ticket.carry_out(() => session.respond(typed))
      sending.send(edit connection, reply, session.is_listening())
    }

    answered = Clock.monotonic()
  }
}

// A listener goes on getting their beats while their line waits.
fn wait_for_turn(
  edit connection: tcp.Connection,
  edit session: Session,
  line: [u8],
  patience: turns.Patience,
) -> turns.Ticket {
  ticket = turns.take_ticket(turns.Caller {
    venue: session.venue,
    verb: command.verb_of(line),
    patience,
    source: session.source,
    builder: session.builder,
  })

  loop {
    invariant sending.has_sent_everything()

    if ticket.is_called_within(session.time_until_beat_is_due()) { return ticket }
    if tasks.is_canceled() { fail tcp.EndReason.draining }
    send_running_score(edit connection, edit session)
  }
}

fn send_running_score(edit connection: tcp.Connection, edit session: Session) {
  if session.running_score() is some(owed) {
    sending.send(edit connection, owed, is_listening: true)
  }
}

spec fn has_begun_every_score() -> Bool {
  after command.parse returned some(:score) { tcp.Connection.send called }
}

pub fn send_goodbye(socket: net.Conn, reason: tcp.EndReason) {
  if replies.goodbye(reason) is some(text) { _ = Net.write(socket, "{text}\n") }
}
