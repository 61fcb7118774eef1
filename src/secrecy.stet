// Proves that what the State tells players gives away nothing about a builder's key. Nothing calls
// this code.
part of state

// Every way in which a command consults the State, apart from `transpose` below. Add a case for
// each new one.
pub type Question =
  | moor(Venue)
  | weather_of(Venue)
  | news_of(Venue)
  | has_moor(Venue)
  | guests_of(Name)
  | census
  | is_ruin(Venue, Work, Moment)
  | add_builder(Name, KeyHash, Moment)
  | is_key_of(Name, guess: KeyHash)
  | mark_active(Name, Moment)
  | build(Venue, builder: Name, Square, Order, Moment)
  | found(keeper: Name, Moment)
  | decree(Venue, keeper: Name, Decree, Moment)

type Answer =
  | moor(Moor)
  | weather(Weather)
  | news(News)
  | census(List<(Name, Int)>)
  | names(List<Name>)
  | truth(Bool)
  | changed(Moor, News)
  | refused(Refusal)

fn answer(state: State, question: Question) -> Answer fails nothing {
  var draft = copy state
  match question {
    :moor(venue) => :moor(state.moor(venue))
    :weather_of(venue) => :weather(state.weather_of(venue))
    :news_of(venue) => :news(state.news_of(venue))
    :has_moor(venue) => :truth(state.has_moor(venue))
    :guests_of(keeper) => :names(state.guests_of(keeper))
    :census => :census(state.census())
    :is_ruin(venue, work, now) => :truth(state.is_ruin(venue, work, now))
    :is_key_of(name, guess) => :truth(state.is_key_of(name, guess))
    :add_builder(name, key_hash, now) => {
      // allow(lost-edit): Each question is tried on a copy, and only its answer is kept.
      draft.add_builder(name, key_hash, now) catch refusal { return :refused(refusal) }
      changed(draft, :common)
    }
    :mark_active(name, now) => {
      draft.mark_active(name, now)
      changed(draft, :common)
    }
    :build(venue, builder, place, order, now) => {
      draft.build(venue, builder, place, order, now) catch refusal { return :refused(refusal) }
      changed(draft, venue)
    }
    :found(keeper, now) => {
      draft.found(keeper, now) catch refusal { return :refused(refusal) }
      changed(draft, :kept_by(keeper))
    }
    :decree(venue, keeper, decree, now) => {
      draft.decree(venue, keeper, decree, now) catch refusal { return :refused(refusal) }
      changed(draft, venue)
    }
  }
}

fn changed(draft: State, venue: Venue) -> Answer {
  :changed(draft.moor(venue), draft.news_of(venue))
}

// Giving a name another key changes no answer and no refusal, except to a guess of one of the two.
pub fn no_answer_depends_on_a_key(
  edit state: State,
  question: Question,
  name: Name,
  other_hash: KeyHash,
) -> ProofOnly<Bool> fails nothing {
  claim result

  builder = state.builders.get(name) else return proof_only(true)
  if question is :is_key_of(_, guess) and (guess == builder.key_hash or guess == other_hash) {
    return proof_only(true)
  }

  before = answer(state, question)
  state.builders.put(name, Builder { ..builder, key_hash: other_hash })
  after = answer(state, question)
  proof_only(before == after)
}

fn transposition_answer(
  state: State,
  venue: Venue,
  builder: Name,
  lane: Lane,
  interval: Interval,
  now: Moment,
) -> Answer fails nothing {
  var draft = copy state

  // allow(lost-edit): It's tried on a copy, and only its answer is kept.
  draft.transpose(venue, builder, lane, interval, now) catch refusal { return :refused(refusal) }
  changed(draft, venue)
}

// The same for `transpose`, which is too much to prove along with the rest.
pub fn no_transposition_depends_on_a_key(
  edit state: State,
  venue: Venue,
  asker: Name,
  lane: Lane,
  interval: Interval,
  now: Moment,
  name: Name,
  other_hash: KeyHash,
) -> ProofOnly<Bool> fails nothing {
  claim result

  builder = state.builders.get(name) else return proof_only(true)
  before = transposition_answer(state, venue, asker, lane, interval, now)
  state.builders.put(name, Builder { ..builder, key_hash: other_hash })
  after = transposition_answer(state, venue, asker, lane, interval, now)
  prove every place: Square {
    state.work_at(venue, place) == (old state).work_at(venue, place)
  }

  prove every work: Work {
    state.is_abandoned(venue, work, now) == (old state).is_abandoned(venue, work, now)
  }

  prove state.may_transpose(venue, asker, lane, interval, now)
    == (old state).may_transpose(venue, asker, lane, interval, now)
  prove if before is :refused(a) and after is :refused(b) { a == b }
  proof_only(before == after)
}
