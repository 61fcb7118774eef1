// What the server knows of one connection, and how it carries out that player's commands. A change
// gets its reply only once it's safely on disk.
import ./building { Order }
import ./command { Command }
import ./joining
import ./listening { Listener }
import ./metronome { Metronome }
import ./name { Name }
import ./note { Interval }
import ./refusal { Refusal }
import ./replies
import ./score
import ./sending { Message }
import ./sheets
import ./square { Lane, Square }
import ./state { database, Decree, FailedSave }
import ./venue { Venue }
import ./view
import ./weather
import ./why

pub type Session {
  pub readonly source: u64,  // Stands for the player's address.
  beat: Metronome,
  pub readonly venue: Venue = :common,
  listener: Listener? = none,
  pub readonly builder: Name? = none,
  has_sent_command: Bool = false,
  pub readonly is_over: Bool = false,
}

pub fn Session.new(source: u64, beat: Metronome) -> Session { Session { source, beat } }

pub spec fn has_joined_as(builder: Name) -> Bool {
  joining.sign_up(name: builder) returned _ or joining.sign_in(name: builder) returned true
}

// ## The running score

pub fn Session.is_listening(self) -> Bool { @listener is not none }

pub fn Session.is_beat_due(self) -> Bool { @listener?.is_behind(@beat.elapsed()) else false }

pub fn Session.time_until_beat_is_due(self) -> Duration {
  if @is_listening() { @beat.time_to_next() } else { forever }
}

// The news and the beats that a listener is owed, if there are any.
pub fn Session.running_score(edit self) -> Message? {
  now = @beat.elapsed()
  edit listener = @listener else return none
  if not listener.is_behind(now) { return none }
  saved = database.state()
  sheet = sheets.written(saved.value, @venue, listener.first_owed(now), now + 1)
  (notices, passage) = listener.catch_up(sheet, saved.news_of(@venue), now)
  Message { text: notices, passage }
}

// ## Commands

pub fn Session.respond(edit self, line: [u8]) -> Message {
  @parse_and_run(line) catch e {
    // Even with a wrong argument, it was a command.
    if e is Refusal(_) { @has_sent_command = true }
    text = match e {
      Refusal(refusal) => replies.refused(refusal)
      FailedSave(failure) => replies.failed_save(failure)
      joining.Unconfirmed(unconfirmed) =>
        replies.unconfirmed_join(unconfirmed.name, unconfirmed.key)
    }

    Message.reply(text)
  }
}

fn Session.parse_and_run(edit self, line: [u8]) -> Message {
  request = command.parse(line) else return Message.reply(@unknown_command())
  @has_sent_command = true
  @run(request)
}

// A player's slips are forgiven. But a client that opens with one may be speaking another protocol,
// so its later lines mustn't run as commands.
fn Session.unknown_command(edit self) -> Text {
  if @has_sent_command { return replies.not_a_command }
  @end(replies.first_line_not_a_command)
}

fn Session.run(edit self, request: Command) -> Message {
  // Only an order builds. It's passed on as it was given, under the connection's present name and
  // on its present moor, and it's only confirmed if it was accepted.
  claim before state.State.build(_, venue, builder, place, order, _) {
    request == :build(place, order) and builder == old @builder and venue == old @venue
  }

  claim if succeeds and request is :build(_, _) { state.State.build returned _ }

  // The same goes for a transposition, a keeper's decree, and founding.
  claim before state.State.transpose(_, venue, builder, lane, interval, _) {
    request == :transpose(lane, interval) and builder == old @builder and venue == old @venue
  }

  claim if succeeds and request is :transpose(_, _) { state.State.transpose returned _ }
  claim before state.State.decree(_, venue, keeper, given, _) {
    request == :decree(given) and keeper == old @builder and venue == old @venue
  }

  claim if succeeds and request is :decree(_) { state.State.decree returned _ }
  claim before state.State.found(_, keeper, _) { request is :found and keeper == old @builder }
  claim if succeeds and request is :found { state.State.found returned _ }

  // `score` replies with its heading, and then the whole cycle.
  claim if request is :score {
    succeeds
      and result.text == score.heading + "\n"
      and result.passage?.next == 0
      and result.passage?.end == 32
  }

  // A connection moves only when it asks to, and isn't refused.
  claim match request {
    :visit(venue) if succeeds => @venue == venue
    :found if succeeds => @builder is some(keeper) and @venue == :kept_by(keeper)
    else => @venue == old @venue
  }

  // Only a join that's accepted changes the connection's name.
  claim if fails { @builder == old @builder }
  claim @builder == old @builder or (@builder is some(name) and has_joined_as(name))

  // A join that's welcomed gives the connection the name that it asked for.
  claim if succeeds and not @is_over and request is :join(asked, _) { @builder == asked }

  text = match request {
    :help => command.help()
    :quit => @end(replies.farewell)
    :look(none) => view.map(state.saved_moor(@venue))
    :look(some(lane)) => {
      saved = database.state()
      now = Clock.now()
      view.lane_details(@venue, saved.moor(@venue), lane, work => saved.is_ruin(@venue, work, now))
    }
    :weather => database.state().weather_of(@venue).chart()
    :score => {
      sheet = sheets.written(database.state().value, @venue, 0, weather.beats)
      return Message.reply(score.heading, score.whole_cycle(sheet))
    }
    :listen => {
      if @listener is none {
        @listener = Listener(database.state().news_of(@venue), @beat.elapsed())
      }

      replies.listening
    }
    :hush => {
      @listener = none
      replies.hushed
    }
    :why(place, none) => why.whole_cycle(state.saved_moor(@venue), place)
    :why(place, some(beat)) => why.one_beat(state.saved_moor(@venue), place, beat)
    :join(name, none) => {
      key = joining.sign_up(name, @source)
      @builder = name
      replies.welcome(name, key)
    }
    :join(name, some(key)) => {
      if not joining.sign_in(name, key) { return Message.reply(@end(replies.wrong_key)) }
      @builder = name
      replies.welcome_back(name)
    }
    :build(place, order) => build(@venue, @joined_name(), place, order)
    :transpose(lane, interval) => transpose(@venue, @joined_name(), lane, interval)
    :moors => view.moors(database.state().census())
    :visit(venue) => @visit(venue)
    :found => {
      keeper = @joined_name()
      state.change((draft, now) => draft.found(keeper, now))
      @visit(:kept_by(keeper))
    }
    :decree(given) => decree(@venue, @joined_name(), given)
  }

  Message.reply(text)
}

fn Session.joined_name(self) -> Name {
  @builder else fail Refusal { reason: "To build, first take a name: join NAME" }
}

fn Session.visit(edit self, venue: Venue) -> Text {
  saved = database.state()
  if not saved.has_moor(venue) { fail Refusal { reason: "Nobody of that name has a moor." } }
  if venue != @venue and edit @listener is some(listener) { listener.move(saved.news_of(venue)) }
  @venue = venue
  guests: List<Name> = if venue is :kept_by(keeper) { saved.guests_of(keeper) } else { [] }
  replies.arrival(venue, guests)
}

// These word their replies inside the change. Otherwise each of a crowd of builders would hold two
// whole moors while it waited for the disk.
fn build(venue: Venue, builder: Name, place: Square, order: Order) -> Text {
  state.change((draft, now) => {
    before = draft.moor(venue)
    draft.build(venue, builder, place, order, now)
    replies.to_order(venue, before, draft.moor(venue), place, order)
  })
}

fn transpose(venue: Venue, builder: Name, lane: Lane, interval: Interval) -> Text {
  state.change((draft, now) => {
    draft.transpose(venue, builder, lane, interval, now)
    replies.to_transposition(draft.moor(venue), lane, interval)
  })
}

fn decree(venue: Venue, keeper: Name, given: Decree) -> Text {
  state.change((draft, now) => {
    before = draft.moor(venue)
    draft.decree(venue, keeper, given, now)
    match given {
      :gusts(lane, _) => replies.to_gusts(before, draft.moor(venue), lane)
      :invite(name) => replies.invited(name)
      :dismiss(name) => replies.dismissed(name)
    }
  })
}

fn Session.end(edit self, last_words: Str) -> Text {
  @is_over = true
  last_words
}
