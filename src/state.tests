import ./moor { at }
import ./pipe { Length, Pipe }

const shutter: Order = :raise(:shutter(50))
const start = Moment.epoch()

fn with_builders() -> State {
  var state = State {}
  state.add_builder("ann", [1; 32], start)
  state.add_builder("bob", [2; 32], start)
  state
}

test "a builder at the limit can still rebuild, and removing makes room" {
  var state = with_builders()
  for step in 1..=32 { state.build(:common, "ann", at(1, step), shutter, start) }
  expect state.build(:common, "ann", at(2, 1), shutter, start) fails Refusal { .. }
  state.build(:common, "bob", at(3, 1), shutter, start)
  state.build(:common, "ann", at(1, 1), :raise(:shutter(60)), start)
  state.build(:common, "ann", at(1, 2), :remove, start)
  state.build(:common, "ann", at(2, 1), shutter, start)
  expect state.moor(:common).works.size == 33
}

test "an order that changes nothing isn't news" {
  var state = with_builders()
  for _ in 0..2 { state.build(:common, "ann", at(1, 1), shutter, start) }
  expect state.news.count == 1
}

test "a work is a ruin from a week after its builder last built, and not if the clock goes back" {
  var state = with_builders()
  state.build(:common, "ann", at(1, 1), shutter, start)
  state.build(:common, "ann", at(1, 2), shutter, start + 24h)
  too_soon = each(start - 1_000h, start + 168h, start + 192h - 1ms)
  expect state.build(:common, "bob", at(1, 1), :remove, too_soon) fails Refusal { .. }
  state.build(:common, "bob", at(1, 1), :remove, start + 192h)
  expect state.moor(:common).works.keys() == [at(1, 2)]
}

test "there's room for 100,000 names" {
  var state = with_builders()
  for i in 2..100_000 { state.add_builder("name-{i}", [0; 32], start) }
  expect state.add_builder("late", [0; 32], start) fails Refusal {
    reason: "There's no room for new names.",
  }
}

// ## Founded moors

const anns: Venue = :kept_by("ann")

pub fn with_anns_moor() -> State {
  var state = with_builders()
  state.found("ann", start)
  state
}

test "there's room for 1,000 moors, and their keepers can still go home" {
  var state = with_builders()
  for i in 0..1_000 {
    keeper: Name = "name-{i}"
    state.add_builder(keeper, [0; 32], start)
    state.found(keeper, start)
  }

  expect state.found("ann", start) fails Refusal { reason: "There's no room for new moors." }
  state.found("name-0", start + 1h)
  expect state.builders.get("name-0")?.last_active == start + 1h
}

test "a keeper may fill their own moor, and that doesn't count on the common" {
  var state = with_anns_moor()
  for lane in 1..=8 {
    for step in 1..=32 { state.build(anns, "ann", at(lane, step), shutter, start) }
  }

  for step in 1..=32 { state.build(:common, "ann", at(1, step), shutter, start) }
  expect state.build(:common, "ann", at(2, 1), shutter, start) fails Refusal { .. }
  expect state.moor(anns).works.size == 256
}

test "a keeper's name may begin with another's" {
  var state = with_anns_moor()
  state.add_builder("anna", [3; 32], start)
  state.found("anna", start)
  state.build(:kept_by("anna"), "anna", at(1, 1), shutter, start)
  expect state.moor(anns) == Moor {} and state.news_of(anns).count == 0
  expect state.census() == [("ann", 0), ("anna", 1)]
}

test "gusts that change nothing aren't news" {
  var state = with_anns_moor()
  state.decree(anns, "ann", :gusts(1, weather.common.patterns[0]), start)
  for _ in 0..2 { state.decree(anns, "ann", :gusts(1, [:gale; 32]), start) }
  expect state.news_of(anns).count == 1 and state.news_of(:common).count == 0
}

test "a moor has room for 16 guests, who are listed in alphabetical order" {
  var state = with_anns_moor()
  guests = List<Name>.filled_by(16, i => "guest-{(i + 10)}")
  for guest in guests.reversed() {
    state.add_builder(guest, [0; 32], start)
    state.decree(anns, "ann", :invite(guest), start)
  }

  expect state.decree(anns, "ann", :invite("bob"), start) fails Refusal { .. }
  state.decree(anns, "ann", :dismiss(guests[15]), start)
  state.decree(anns, "ann", :invite("bob"), start)
  expect state.guests_of("ann")[0] == "bob" and state.guests_of("ann")[1..] == guests[..15]
}

test "a guest may have 32 things on each moor, even one who keeps a moor too" {
  var state = with_anns_moor()
  state.found("bob", start)
  state.decree(anns, "ann", :invite("bob"), start)
  state.build(:kept_by("bob"), "bob", at(1, 1), shutter, start)
  for venue in [Venue.common, anns] {
    for step in 1..=32 { state.build(venue, "bob", at(1, step), shutter, start) }
    expect state.build(venue, "bob", at(2, 1), shutter, start) fails Refusal { .. }
  }
}

test "a guest's things last a week from the guest's own activity, on whichever moor" {
  var state = with_anns_moor()
  state.decree(anns, "ann", :invite("bob"), start)
  state.build(anns, "bob", at(1, 1), shutter, start)
  state.build(:common, "bob", at(1, 1), shutter, start + 24h)
  for decree in [Decree.dismiss("bob"), :invite("bob")] {
    state.decree(anns, "ann", decree, start + 48h)
  }

  expect state.build(anns, "ann", at(1, 1), :remove, start + 192h - 1ms) fails Refusal { .. }
  state.build(anns, "ann", at(1, 1), :remove, start + 192h)
}

test "dismissal makes no ruins on any other moor" {
  var state = with_anns_moor()
  state.decree(anns, "ann", :invite("bob"), start)
  state.build(:common, "bob", at(1, 1), shutter, start)
  state.decree(anns, "ann", :dismiss("bob"), start)
  expect state.build(:common, "ann", at(1, 1), :remove, start) fails Refusal { .. }
}

// ## Transposing

fn open_pipe(length: Length) -> Order { :raise(:tower(Pipe { length })) }

fn State.lengths(self, venue: Venue) -> List<Length> {
  built = @moor(venue)
  built.works.keys().filter_map(place => built.pipe_at(place)?.length)
}

// Bob is ann's guest. On both her moor and the common, she has a C4 at 1:2 and another at 2:2.
fn with_anns_pipes() -> State {
  var state = with_anns_moor()
  state.decree(anns, "ann", :invite("bob"), start)
  for venue in [Venue.common, anns] {
    for lane in 1..=2 {
      state.build(venue, "ann", at(lane, 2), open_pipe(656), start)
    }
  }

  state
}

test "a transposition recuts one lane of one moor, past anyone's shutter, and is one change" {
  (venue, elsewhere) = each((Venue.common, anns), (anns, Venue.common))
  var state = with_anns_pipes()
  state.build(venue, "bob", at(1, 1), shutter, start)
  state.build(venue, "ann", at(1, 32), open_pipe(438), start)
  state.transpose(venue, "ann", 1, 2, start + 1h)

  expect state.lengths(venue) == [584, 390, 656] and state.lengths(elsewhere) == [656, 656]
  expect state.work_at(venue, at(1, 1)) == Work { builder: "bob", structure: :shutter(50) }
  expect state.news_of(venue).since(4) == "* Lane 1 is 2 semitones higher.\n"
  expect state.news_of(elsewhere).count == 2
  expect state.builders.get("ann")?.last_active == start + 1h
}

test "a lane that has another active builder's pipe is refused whole, even to the keeper" {
  venue = each(Venue.common, anns)
  var state = with_anns_pipes()
  state.build(venue, "bob", at(1, 1), open_pipe(438), start)
  now = start + each(-1_000h, 168h - 1ms)
  expect state.transpose(venue, "bob", 1, 2, now) fails Refusal {
    reason: "The pipe at 1:2 is ann's, so you can't change it.",
  }

  expect state.transpose(venue, "ann", 1, 2, now) fails Refusal {
    reason: "The pipe at 1:1 is bob's, so you can't change it.",
  }

  expect state.lengths(venue) == [438, 656, 656]
}

test "a ruin is recut with the rest of its lane, and is still its builder's ruin" {
  (venue, wait) = each((Venue.common, 168h), (anns, 168h), (anns, 1h))
  var state = with_anns_pipes()
  state.build(venue, "bob", at(1, 1), open_pipe(438), start)
  if wait < 168h { state.decree(anns, "ann", :dismiss("bob"), start) }
  state.transpose(venue, "ann", 1, 2, start + wait)

  ruin = Work { builder: "bob", structure: :tower(Pipe { length: 390 }) }
  expect state.work_at(venue, at(1, 1)) == ruin and state.is_ruin(venue, ruin, start + wait)
  expect state.lengths(venue) == [390, 584, 656]
}

test "a guest can't transpose the keeper's pipes, however long the keeper is away" {
  var state = with_anns_pipes()
  expect state.transpose(anns, "bob", 1, 2, start + 10_000h) fails Refusal { .. }
}

test "the first note that's out of range is named, even behind someone else's pipe" {
  var state = with_anns_pipes()
  for step in reverse 9..=10 {
    state.build(anns, "bob", at(1, step), open_pipe(4_000), start)
  }

  expect state.transpose(anns, "bob", 1, -1, start) fails Refusal {
    reason: "The pipe at 1:9 can't be cut that low.",
  }
}

test "a dismissed guest can't transpose even their own pipes" {
  var state = with_anns_pipes()
  state.build(anns, "bob", at(3, 1), open_pipe(656), start)
  state.transpose(anns, "bob", 3, 2, start)
  state.decree(anns, "ann", :dismiss("bob"), start)
  expect state.transpose(anns, "bob", 3, -2, start) fails Refusal { .. }
}

// ## The store's rules

// Returns the rule that's broken if `change` is made at `now`, after ann has built at 1:1 on the
// common. On her own moor, she has built at 1:1, her guest bob at 1:2, and dee, who has since been
// dismissed, at 1:3. Those are shutters, and each has a pipe beside it in lane 2.
fn broken_rule(now: Moment, change: fn(edit State)) -> Text? {
  var before = with_anns_moor()
  before.build(:common, "ann", at(1, 1), shutter, start)
  before.build(:common, "ann", at(2, 1), open_pipe(656), start)
  before.add_builder("dee", [4; 32], start)
  builders: List<Name> = ["ann", "bob", "dee"]
  for index, builder in builders {
    if builder != "ann" { before.decree(anns, "ann", :invite(builder), start) }
    before.build(anns, builder, at(1, 1 + index), shutter, start)
    before.build(anns, builder, at(2, 1 + index), open_pipe(656), start)
  }

  before.decree(anns, "ann", :dismiss("dee"), start)
  var after = copy before, tx = saved_state.fake_tx("", now)
  change(edit after)
  saved_state.run_rules(before, after, edit tx)
  (try tx.broken_rule).text()
}

test "the store refuses to give a name a new key" {
  broken = broken_rule(start, state => {
    _ = state.builders.update("ann", builder => { builder.key_hash = [3; 32] })
  })

  expect broken == "a name never passes to someone else"
}

test "the store refuses to free a name" {
  expect broken_rule(start, state => state.builders.remove("bob"))
    == "a name never passes to someone else"
}

test "the store refuses to forget that a builder was active" {
  broken = broken_rule(start, state => {
    _ = state.builders.update("ann", builder => { builder.last_active = start - 1ms })
  })

  expect broken == "a builder's week is never cut short"
}

test "the store refuses activity at any time but the change's own" {
  now = start + 2h
  other_time = now + each(-1h, 1ms, 24h * 365)
  rule = "activity is recorded at the time of the change"
  expect broken_rule(now, state => state.mark_active("ann", other_time)) == rule
  expect broken_rule(now, state => state.add_builder("cy", [3; 32], other_time)) == rule
  expect broken_rule(now, state => state.add_builder("cy", [3; 32], now)) is none
}

const common_rule =
  "a work on the common keeps its builder, and others may only remove or recut a ruin"

test "the store lets a change that isn't the builder's do nothing to a shutter but remove a ruin" {
  expect broken_rule(start + 168h - 1ms, state => state.works.remove(at(1, 1))) == common_rule
  expect broken_rule(start + 168h, state => state.works.remove(at(1, 1))) is none

  work = Work { builder: each("ann", "bob"), structure: :shutter(0) }
  expect broken_rule(start + each(1ms, 168h), state => state.works.put(at(1, 1), work))
    == common_rule
}

test "the store lets a builder change their own work, but not give it away" {
  now = start + 1h
  expect broken_rule(now, state => state.build(:common, "ann", at(1, 1), :raise(:shutter(0)), now))
    is none
  expect broken_rule(now, state => state.build(:common, "ann", at(1, 1), :remove, now)) is none

  broken = broken_rule(now, state => {
    state.mark_active("ann", now)
    state.works.put(at(1, 1), Work { builder: "bob", structure: :shutter(50) })
  })

  expect broken == common_rule
}

test "the store never frees a moor, and lets only its keeper change its wind or guests" {
  rule = "a moor is never freed, and only its keeper sets its wind and guests"
  now = start + 1_000h
  actor: Name = each("ann", "bob")
  edited = each(
    Estate { weather: weather.common },
    Estate { weather: Weather { patterns: [[none; 32]; 8] }, guests: Set.of(["bob"]) },
  )
  broken = broken_rule(now, state => {
    state.mark_active(actor, now)
    state.estates.put("ann", edited)
  })

  expect broken == if actor == "ann" { none } else { rule }
  expect broken_rule(start, state => state.estates.remove("ann")) == rule
}

const estate_rule = "only a keeper and guests build on a founded moor, and fairly"

test "the store lets a work on a founded moor be removed only by those whom the rules allow" {
  (step, wait, allowed) = each(
    (1, 1h, "ann"),
    (1, 168h, "ann"),
    (2, 168h - 1ms, "bob"),
    (2, 168h, "ann bob"),
    (3, 1h, "ann bob"),
  )
  actor: Name = each("ann", "bob", "dee")
  broken = broken_rule(start + wait, state => {
    state.mark_active(actor, start + wait)
    state.estate_works.remove(("ann", at(1, step)))
  })

  expect broken == if allowed.contains(actor) { none } else { estate_rule }
}

test "the store lets only a keeper or a guest raise a work there, on a bare square or their own" {
  now = start + 168h
  actor: Name = each("ann", "bob", "dee")
  builder: Name = each("ann", "bob", "dee")
  step = each(1..=4)
  broken = broken_rule(now, state => {
    state.mark_active(actor, now)
    state.estate_works.put(("ann", at(1, step)), Work { builder, structure: :shutter(0) })
  })

  is_allowed = actor == builder and (builder, step) is ("ann", 1 | 4) | ("bob", 2 | 4)
  expect broken == if is_allowed { none } else { estate_rule }
}

test "the store lets a pipe on the common be recut once it's a ruin, but not capped or taken" {
  wait = each(168h - 1ms, 168h)
  is_capped = each(false, true)
  structure: moor.Structure = each(:tower(Pipe { length: 584, is_capped }), :shutter(0))
  work = Work { builder: each("ann", "bob"), structure }
  is_allowed = wait == 168h and work.builder == "ann" and structure is :tower(_) and not is_capped
  expect broken_rule(start + wait, state => state.works.put(at(2, 1), work))
    == if is_allowed { none } else { common_rule }
}

test "the store lets a pipe on a founded moor be recut only by those who could remove it" {
  (step, builder, wait, allowed): (Int, Name, Duration, Text) = each(
    (1, "ann", 168h, "ann"),
    (2, "bob", 168h - 1ms, "bob"),
    (2, "bob", 168h, "ann bob"),
    (3, "dee", 1h, "ann bob"),
  )
  actor: Name = each("ann", "bob", "dee")
  is_capped = each(false, true)
  work = Work { builder, structure: :tower(Pipe { length: 584, is_capped }) }
  broken = broken_rule(start + wait, state => {
    state.mark_active(actor, start + wait)
    state.estate_works.put(("ann", at(2, step)), work)
  })

  is_allowed = allowed.contains(actor) and (actor == builder or not is_capped)
  expect broken == if is_allowed { none } else { estate_rule }
}
