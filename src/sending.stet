// Sends to one player, as fast as they read.
import tasks
import server/listener as tcp
import ./score { Passage }

// How long a player whose connection is full may go without reading.
pub const max_pause = 1m
const max_listeners_pause = 30m

const stopping = tasks.Notify.new()

// All that's to be sent at one time: some whole lines, and then any lines of the score.
pub data Message { text: Text, passage: Passage? = none }

// `text` is the reply without its last line's ending.
pub fn Message.reply(text: Str, take passage: Passage? = none) -> Message {
  Message { text: "{text}\n", passage }
}

// Returns once all of the message has gone out.
pub fn send(edit connection: tcp.Connection, take message: Message, is_listening: Bool) {
  if not is_listening {
    connection.write_timeout = max_pause
    return send_in_pieces(edit connection, edit message)
  }

  // A listener may stop reading for long, but a shutdown doesn't wait for them.
  connection.write_timeout = max_listeners_pause
  tasks.cancel_on_wake(stopping, () => send_in_pieces(edit connection, edit message))
}

fn send_in_pieces(edit connection: tcp.Connection, edit message: Message) {
  connection.send(message.text)
  connection.flush()  // If more lines have arrived already, `send` holds its bytes back.
  edit passage = message.passage else return
  while passage.next_piece() is some(piece) {
    invariant has_sent_everything()

    connection.send(piece)
    connection.flush()
  }
}

pub spec fn has_sent_everything() -> Bool {
  after tcp.Connection.send returned _ { tcp.Connection.flush returned _ }
}

// Once the server is told to stop, this cuts short what's being sent to listeners.
pub fn watch_for_shutdown() {
  if Signal.wait_for_term() is :stop { stopping.wake_all() }
}
