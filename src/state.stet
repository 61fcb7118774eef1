// What's saved, and the ways of changing it.
//
// Three types have to do with a moor:
// - A Venue says which moor is meant, as a name would. It's the common, or a keeper's.
// - An Estate is the saved row of a founded moor, with its weather and its guests. Its works and
//   its news are in tables beside it. The common has no Estate.
// - A Moor is the works and the weather of any one venue, which is all that decides its sound. It
//   isn't saved, and `State.moor` puts it together when it's needed.
part estates, secrecy, store_rules, transposing

import error
import server/rules
import server/saved_state
import server/store
import ./building { Order }
import ./moor { Moor, Work }
import ./name { Name }
import ./news { Change, News }
import ./note { Interval }
import ./refusal { Refusal }
import ./square { Lane, Square }
import ./venue { Venue }
import ./weather { Pattern, Weather }

const max_builders = 100_000
const max_works_each = 32  // On one moor, for anyone but its keeper.
const time_to_ruin = 24h * 7

pub type KeyHash = [u8; 32]

// `last_active` is when the builder last joined, or changed any moor. They're active for a week.
data Builder { key_hash: KeyHash, last_active: Moment }

pub type State {
  builders: store.Table<Name, Builder> = store.Table(max_rows: max_builders),

  // The common.
  works: store.Table<Square, Work> = store.Table(max_rows: square.lanes * square.steps),
  news: News = News {},

  // The founded moors, by their keepers' names.
  estates: store.Table<Name, Estate> = store.Table(max_rows: max_moors),
  estate_works: store.Table<(Name, Square), Work> =
    store.Table(max_rows: max_moors * square.lanes * square.steps),
  estate_news: store.Table<Name, News> = store.Table(max_rows: max_moors),
}

pub State is store.Tables

pub const database = saved_state.Database<State>.new()

// All that's known of a change that wasn't refused, but that the store couldn't confirm.
pub type FailedSave = not_saved | maybe_saved

// Runs `apply` on a draft of the State and the time, and waits until its edits are on disk. If it's
// refused, they're discarded. If the store fails, that's logged, and this fails with a FailedSave.
pub fn change<T: Copy + Owned>(
  apply: pure fn(edit State, Moment) -> T fails Refusal uses nothing,
) -> T {
  claim if fails FailedSave(failure) {
    any sort_failure returned sorted { sorted == failure }
  }

  database.change(
    rules.no_caller(),
    (state, tx) => apply(edit state, tx.now),
  ) catch error.Error(failure) {
    Log.line("can't save a change: {failure}")
    fail sort_failure(failure)
  }
}

fn sort_failure(failure: error.Error) -> FailedSave {
  // A change is only called unsaved if it certainly had no effect.
  claim (result is :not_saved) == failure.had_no_effect()

  if failure.had_no_effect() { :not_saved } else { :maybe_saved }
}

// ## Builders

pub fn State.add_builder(edit self, name: Name, key_hash: KeyHash, now: Moment) {
  // A name is given out exactly when it's free and there's room, and no other name is touched.
  claim succeeds == (not (old @builders).has(name) and (old @builders).size() < 100_000)
  claim if succeeds {
    @builders.get(name) == Builder { key_hash, last_active: now }
  }

  claim @builders.differs_only_at(old @builders, name)

  if @builders.has(name) {
    fail Refusal { reason: "That name is taken. If it's yours, type: join {name} KEY" }
  }

  if @builders.size() >= max_builders { fail Refusal { reason: "There's no room for new names." } }
  @builders.insert(name, Builder { key_hash, last_active: now })
}

pub fn State.is_key_of(self, name: Name, key_hash: KeyHash) -> Bool {
  claim result == (@builders.get(name) is some(builder) and builder.key_hash == key_hash)

  @builders.get(name)?.key_hash == key_hash
}

// The later time is kept, or a clock that's been set back could turn fresh works into ruins.
pub fn State.mark_active(edit self, name: Name, now: Moment) {
  claim (old @builders).get(name) is some(was)
    and @builders.get(name) == Builder { ..was, last_active: max(was.last_active, now) }
  claim @builders.differs_only_at(old @builders, name)

  was_found =
    @builders.update(name, builder => { builder.last_active = max(builder.last_active, now) })
  if not was_found { panic("only a builder who has joined can act") }
}

// A builder who stays away leaves ruins, which go on sounding until somebody removes them. Without
// that, the moor would fill up for good. A keeper's own moor is theirs to fill, and a guest who
// is dismissed from it leaves ruins at once.
pub fn State.is_ruin(self, venue: Venue, work: Work, now: Moment) -> Bool {
  claim result == @is_abandoned(venue, work, now)

  if venue == :kept_by(work.builder) { return false }
  if not @may_build(venue, work.builder) { return true }
  owner = @builders.get(work.builder) else panic("a builder is never removed")
  now - owner.last_active >= time_to_ruin
}

// ## The moors

pub fn State.moor(self, venue: Venue) -> Moor {
  // The moor that players see and hear has the saved works and weather, and no others.
  claim every place: Square { result.works.get(place) == @work_at(venue, place) }
  claim result.weather == @weather_of(venue)

  :kept_by(keeper) = venue
    else return Moor { works: @works.all().to_map(), weather: @weather_of(venue) }

  var works = Map<Square, Work>()
  works.reserve(@estate_works.count_under(keeper))
  for row in @estate_works.all().under(keeper) {
    invariant every place: Square {
      works.get(place)
        == if _rest.rows_left().get((keeper, place)) is none {
          @estate_works.row((keeper, place))
        } else {
          none
        }
    }

    works[row.key().1] = row.value()
  }

  Moor { works, weather: @weather_of(venue) }
}

pub fn State.weather_of(self, venue: Venue) -> Weather {
  claim match venue {
    :common => result == weather.common
    :kept_by(keeper) => result == @estates.get(keeper)?.weather
  }

  if venue is :kept_by(keeper) { @estate(keeper).weather } else { weather.common }
}

pub fn saved_moor(venue: Venue) -> Moor { database.state().moor(venue) }

fn State.work_at(self, venue: Venue, place: Square) -> Work? {
  match venue {
    :common => @works.get(place)
    :kept_by(keeper) => @estate_works.get((keeper, place))
  }
}

fn State.set_work(edit self, venue: Venue, place: Square, work: Work?) {
  match (venue, work) {
    (:common, some(built)) => @works.put(place, built)
    (:common, none) => @works.remove(place)
    (:kept_by(keeper), some(built)) => @estate_works.put((keeper, place), built)
    (:kept_by(keeper), none) => @estate_works.remove((keeper, place))
  }
}

pub fn State.news_of(self, venue: Venue) -> News {
  match venue {
    :common => @news
    :kept_by(keeper) => @estate_news.get(keeper) else News {}
  }
}

fn State.announce(edit self, venue: Venue, take change: Change) {
  claim @news_of(venue).follows((old self).news_of(venue), old change)
  claim every elsewhere: Venue {
    elsewhere == venue or @news_of(elsewhere) == (old self).news_of(elsewhere)
  }

  var told = copy @news_of(venue)
  told.record(change)
  match venue {
    :common => @news = told
    :kept_by(keeper) => @estate_news.put(keeper, told)
  }
}

pub fn State.build(
  edit self,
  venue: Venue,
  builder: Name,
  place: Square,
  order: Order,
  now: Moment,
) {
  spec was = (old self).work_at(venue, place)

  // **Ownership.** An order leaves every other square alone, on every moor. It leaves another
  // builder's work alone too, unless it's abandoned.
  claim every elsewhere: Venue {
    every other: Square {
      (elsewhere == venue and other == place)
        or @work_at(elsewhere, other) == (old self).work_at(elsewhere, other)
    }
  }

  claim identical(@estates, old @estates)
  claim every elsewhere: Venue {
    elsewhere == venue or @news_of(elsewhere) == (old self).news_of(elsewhere)
  }

  claim if was is some(work) and work.builder != builder {
    @work_at(venue, place) == work
      or ((old self).is_abandoned(venue, work, now) and @work_at(venue, place) is none)
  }

  // An accepted order leaves what was asked for on its square, and a refused one, what was there.
  claim if succeeds {
    order.is_fulfilled(builder, was, @work_at(venue, place))
  } else {
    @work_at(venue, place) == was
  }

  // The news counts any change, which is how a shared score is known to be out of date.
  claim @work_at(venue, place) == was or @news_of(venue).count > (old self).news_of(venue).count

  // Building keeps the builder's works from ruin, and nobody else's.
  claim if succeeds {
    @builders.get(builder) is some(row) and row.last_active >= now
  }

  claim @builders.differs_only_at(old @builders, builder)

  // A fair order is accepted, from one who is welcome there. The limit of 32 only stops a builder
  // from taking another square, and never at home.
  spec has_room = venue == :kept_by(builder) or (old self).count_works_of(venue, builder) < 32
  spec is_fair = match was {
    none => order is :raise(_) and has_room
    some(work) if work.builder == builder => order.suits(work)
    some(work) => order is :remove and (old self).is_abandoned(venue, work, now)
  }

  claim succeeds == ((old self).is_welcome(venue, builder) and is_fair)

  // It keeps the store's rules on works.
  claim if succeeds and @has_moor(venue) { is_fair_everywhere(old self, self, now) }

  @check_may_build(venue, builder)
  standing = @work_at(venue, place)
  is_ruin = standing is some(existing) and @is_ruin(venue, existing, now)
  work = building.outcome(standing, is_ruin, builder, order)
  @mark_active(builder, now)
  if work == standing { return }
  is_at_home = venue == :kept_by(builder)
  if standing is none and not is_at_home and @count_works_of(venue, builder) >= max_works_each {
    fail Refusal { reason: "You have {max_works_each} things standing. Remove one first." }
  }

  @set_work(venue, place, work)
  @announce(venue, :built(builder, place, work))
}

// Who may build, and what's a ruin, as README.md has them. These don't call `may_build` or
// `is_ruin`, so that a slip there can't change the claims too.
spec fn State.is_welcome(self, venue: Venue, builder: Name) -> Bool {
  :kept_by(keeper) = venue else return true
  builder == keeper or (@estates.get(keeper) is some(estate) and estate.guests.has(builder))
}

spec fn State.is_abandoned(self, venue: Venue, work: Work, now: Moment) -> Bool {
  if venue == :kept_by(work.builder) { return false }
  not @is_welcome(venue, work.builder)
    or (@builders.get(work.builder) is some(owner) and now - owner.last_active >= 168h)
}

fn State.count_works_of(self, venue: Venue, builder: Name) -> Int {
  claim result == match venue {
    :common => @works.entries().count(((_, work)) => work.builder == builder)
    :kept_by(_) => @moor(venue).works.values().count(work => work.builder == builder)
  }

  standing = if venue is :common { @works.all().values() } else { @moor(venue).works.values() }
  standing.count(work => work.builder == builder)
}
