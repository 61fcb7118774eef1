// Decides whose line is carried out next. Only a few are let through at a time, so the beat and the
// disk never wait behind a crowd's commands.
import tasks
import ./venue { Venue }

const turns_at_once = 8
const spell = 40ms
const rest = 10ms
const max_underway = 64
const max_hold = 100ms
const short_pause = 250ms
const max_patience = 6
const arrived = tasks.Notify.new()
const finished = tasks.Notify.new()

// How much a connection has lately paused before its lines. The server's own delays don't count,
// or a crowd would seem patient once it had slowed the server down.
pub type Patience = Int where 0 <= it <= max_patience

pub const newcomers_patience: Patience = 2

// A pause counts double, since one slow answer leaves a steady typist no time to pause.
pub fn after_pause(patience: Patience, pause: Duration) -> Patience {
  if pause < short_pause { max(patience - 1, 0) } else { min(patience + 2, max_patience) }
}

// Those who are waiting, in groups within groups. At each level, the groups take turns, so one of
// any size gets no more than its neighbor does.
type Rota<T: Owned> { order: Deque<Entry<T>> = Deque(), groups: Map<Text, Rota<T>> = Map() }
type Entry<T: Owned> = member(T) | group(Text)

// `path` names the groups to wait in, from the widest to the narrowest.
fn Rota.add(edit self, path: [Text], take member: T) {
  decreases path.size

  [name, ..] = path else return @order.push_back(:member(member))
  if not @groups.has(name) { @order.push_back(:group(name)) }

  // allow(deep-input): A path has a few names, whatever a player types.
  @groups.get_or_insert(name, Rota {}).add(path[1..], member)
}

fn Rota.next(edit self) -> T? {
  match take try @order.pop_front() {
    :member(member) => member
    :group(name) => {
      edit group = @groups[name]
      member = group.next()
      if group.order.is_empty() {
        _ = @groups.swap_remove(name)
      } else {
        @order.push_back(:group(name))
      }

      member
    }
  }
}

// A line waits behind a whole crowd only if it's like the crowd's lines in all of these ways.
pub data Caller { venue: Venue, verb: Text?, patience: Patience, sender: Text }

// A ticket is woken when its turn comes. It needn't be used, so a connection that ends or stalls
// holds nobody up.
pub type Lobby {
  rota: Rota<tasks.Notify> = Rota {},
  waiting: Set<tasks.Notify> = Set(),
  underway: Set<tasks.Notify> = Set(),
}

pub shared port Turns = Lobby { enter, is_waiting, is_empty, call_next, begin, finish, has_room }

pub fn Lobby.new() -> Lobby { Lobby {} }

// A patient player whose moor has nobody waiting doesn't wait for every crowded moor to have a
// turn.
fn Lobby.enter(edit self, caller: Caller, ticket: tasks.Notify) {
  moor = caller.venue.title()
  is_crowded = @rota.groups.any((_, side) => side.groups.has(moor))
  side = if caller.patience > 0 and not is_crowded { "quiet" } else { "busy" }
  @rota.add([side, moor, caller.verb else "", "{caller.patience}", caller.sender], ticket)
  @waiting.add(ticket)
  arrived.wake_all()
}

fn Lobby.is_waiting(self, ticket: tasks.Notify) -> Bool { @waiting.has(ticket) }

fn Lobby.is_empty(self) -> Bool { @waiting.is_empty() }

fn Lobby.call_next(edit self) {
  ticket = @rota.next() else return
  @waiting.swap_remove(ticket)
  ticket.wake_all()
}

fn Lobby.begin(edit self, ticket: tasks.Notify) -> Underway {
  @underway.add(ticket)
  Underway { ticket }
}

fn Lobby.finish(edit self, ticket: tasks.Notify) {
  @underway.swap_remove(ticket)
  finished.wake_all()
}

fn Lobby.has_room(self) -> Bool { @underway.size < max_underway }

unique type Underway { ticket: tasks.Notify } cleanup Turns.finish(ticket)

pub type Ticket { key: tasks.Notify }

pub fn take_ticket(caller: Caller) -> Ticket {
  key = tasks.Notify.new()
  Turns.enter(caller, key)
  Ticket { key }
}

pub fn Ticket.is_called_within(self, timeout: Duration) -> Bool {
  @key.wait_until(timeout, () => not Turns.is_waiting(@key))
}

pub inline fn Ticket.carry_out<T>(self, work: fn() -> T) -> T {
  _underway = Turns.begin(@key)
  work()
}

// Calls tickets until it's canceled.
pub fn run() {
  while arrived.wait_until(forever, () => not Turns.is_empty()) {
    call_for_a_spell()

    // Unless the core is sometimes idle, lines from a crowded address take seconds to be read.
    if not Turns.is_empty() and tasks.sleep(rest) is not :woke { return }
  }
}

// Lets all else that's ready run after every few tickets.
fn call_for_a_spell() {
  end = Clock.monotonic() + spell
  while Clock.monotonic() < end {
    // Changes mustn't pile up in the store, whose line isn't fair. But if the disk is stuck,
    // players can still look and listen.
    _ = finished.wait_until(max_hold, () => Turns.has_room())
    for _ in 0..turns_at_once { Turns.call_next() }
    if Turns.is_empty() or tasks.sleep(0s) is not :woke { return }
  }
}
