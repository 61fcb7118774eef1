// Decides whose line is carried out next. Only a few are let through at a time, so the beat and the
// disk never wait behind a crowd's commands.
import tasks
import ./name { Name }
import ./venue { Venue }

// How many lines are let through before other work runs. With more, less time goes on switching
// between tasks, but beats and finished saves wait behind more commands.
const turns_at_once = 8

// While lines are waiting, the server calls them for `busy_time`, and then calls none for
// `idle_time`. Unless the core is sometimes idle, lines from a crowded address take seconds to be
// read. More idleness gets a new line its ticket sooner, but leaves less of the core for commands.
const busy_time = 40ms
const idle_time = 10ms

// Turns are held back while this many commands are unfinished, which means waiting for the disk.
// With more, each sync saves more changes, but more can get ahead of a builder in the store's own
// line, which isn't fair.
const max_underway = 64

// Turns are held back for no longer than this at a time. If the disk is stuck, a shorter hold lets
// players look and listen sooner, but lets changes pile up in the store faster.
const max_hold = 100ms

// A line that comes sooner than this after the last answer is hasty. A longer time would catch
// slower floods, but would take quick typists for them too.
const short_pause = 250ms

// How many hasty lines in a row use up a patient player's standing. More would forgive a longer
// paste, but would let a crowd that paused first pass as patient for longer.
const max_patience = 6

const line_arrived = tasks.Notify.new()
const line_finished = tasks.Notify.new()

// ## Patience

// How much a connection has lately paused before its lines. The server's own delays don't count,
// or a crowd would seem patient once it had slowed the server down.
pub type Patience = Int where 0 <= it <= max_patience

pub const newcomers_patience: Patience = 2

// A pause counts double, since one slow answer leaves a steady typist no time to pause.
pub fn after_pause(patience: Patience, pause: Duration) -> Patience {
  if pause < short_pause { max(patience - 1, 0) } else { min(patience + 2, max_patience) }
}

// ## The order of service

// Those who are waiting, in groups within groups. At each level, the groups take turns, so one of
// any size gets no more than its neighbor does. A `G` names a group, and a `T` is a member.
type Rota<G: Key + Copy + Owned, T: Owned> {
  order: Deque<Entry<G, T>> = Deque(),
  groups: Map<G, Rota<G, T>> = Map(),
}

type Entry<G: Owned, T: Owned> = member(T) | group(G)

// `path` names the groups to wait in, from the widest to the narrowest.
fn Rota.add(edit self, path: [G], take member: T) {
  decreases path.size

  [name, ..] = path else return @order.push_back(:member(member))
  if not @groups.has(name) { @order.push_back(:group(name)) }

  // allow(deep-input): A path has a few names, whatever a player types.
  @groups.get_or_insert(name, Rota {}).add(path[1..], member)
}

fn Rota.next(edit self) -> T? {
  match take try @order.pop_front() {
    :member(member) => member
    :group(name) => {
      edit group = @groups[name]
      member = group.next()
      if group.order.is_empty() {
        _ = @groups.swap_remove(name)
      } else {
        @order.push_back(:group(name))
      }

      member
    }
  }
}

// A line waits behind a whole crowd only if it's like the crowd's lines in all of these ways.
pub data Caller {
  venue: Venue,
  verb: Text?,  // None if the line isn't a command.
  patience: Patience,
  source: u64,  // Stands for the player's address.
  builder: Name?,
}

// Every line waits in one of two tracks, so each gets half of the turns. The express track is for a
// patient player on a moor where nobody else is waiting, who would otherwise wait for every crowded
// moor to have a turn.
type Track = express | ordinary

type Group =
  | track(Track)
  | moor(Venue)
  | verb(Text?)
  | patience(Patience)
  | sender(source: u64, builder: Name?)

// The tracks take turns. Within a track the moors do, within a moor the commands, and so on down.
// Lines that are alike in every way go in the order that they came.
fn Caller.groups(self, is_moor_crowded: Bool) -> [Group; 5] {
  track: Track = if @patience > 0 and not is_moor_crowded { :express } else { :ordinary }
  [:track(track), :moor(@venue), :verb(@verb), :patience(@patience), :sender(@source, @builder)]
}

// ## Tickets

// A line's place in the Lobby. It needn't be used, so a connection that ends or stalls holds nobody
// up.
pub type Ticket { bell: Bell }

// This is woken when its ticket's turn comes, and is also how the Lobby knows that ticket.
type Bell = tasks.Notify

pub type Lobby {
  rota: Rota<Group, Bell> = Rota {},
  waiting: Set<Bell> = Set(),
  underway: Set<Bell> = Set(),
}

pub shared port Turns = Lobby { enter, is_waiting, is_empty, call_next, begin, finish, has_room }

pub fn Lobby.new() -> Lobby { Lobby {} }

fn Lobby.enter(edit self, caller: Caller, bell: Bell) {
  moor = Group.moor(caller.venue)
  is_moor_crowded = @rota.groups.any((_, track) => track.groups.has(moor))
  @rota.add(caller.groups(is_moor_crowded), bell)
  @waiting.add(bell)
  line_arrived.wake_all()
}

fn Lobby.is_waiting(self, bell: Bell) -> Bool { @waiting.has(bell) }

fn Lobby.is_empty(self) -> Bool { @waiting.is_empty() }

fn Lobby.call_next(edit self) {
  bell = @rota.next() else return
  @waiting.swap_remove(bell)
  bell.wake_all()
}

fn Lobby.begin(edit self, bell: Bell) -> Underway {
  @underway.add(bell)
  Underway { bell }
}

fn Lobby.finish(edit self, bell: Bell) {
  @underway.swap_remove(bell)
  line_finished.wake_all()
}

fn Lobby.has_room(self) -> Bool { @underway.size < max_underway }

// A command counts as underway until this is dropped, however it ends.
unique type Underway { bell: Bell } cleanup Turns.finish(bell)

pub fn take_ticket(caller: Caller) -> Ticket {
  bell = tasks.Notify.new()
  Turns.enter(caller, bell)
  Ticket { bell }
}

pub fn Ticket.is_called_within(self, timeout: Duration) -> Bool {
  @bell.wait_until(timeout, () => not Turns.is_waiting(@bell))
}

pub inline fn Ticket.carry_out<T>(self, work: fn() -> T) -> T {
  _underway = Turns.begin(@bell)
  work()
}

// Calls tickets until it's canceled.
pub fn run() {
  while line_arrived.wait_until(forever, () => not Turns.is_empty()) {
    call_for(busy_time)
    if not Turns.is_empty() and tasks.sleep(idle_time) is not :woke { return }
  }
}

// Calls tickets for that long, or until none is left.
fn call_for(time: Duration) {
  end = Clock.monotonic() + time
  while Clock.monotonic() < end {
    _ = line_finished.wait_until(max_hold, () => Turns.has_room())
    for _ in 0..turns_at_once { Turns.call_next() }

    // Sleeping for no time lets all else that's ready run.
    if Turns.is_empty() or tasks.sleep(0s) is not :woke { return }
  }
}
