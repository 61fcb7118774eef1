// Founded moors, and who may do what on them.
part of state

const max_moors = 1_000
const max_guests = 16

// What a keeper decides about their moor, apart from what stands there.
data Estate { weather: Weather, guests: Set<Name> = Set() }

pub fn State.found(edit self, keeper: Name, now: Moment) {
  // A keeper is never refused, and keeps their moor as it is. Anyone else gets one if there's room.
  claim succeeds == ((old @estates).has(keeper) or (old @estates).size() < 1_000)
  claim if succeeds {
    @estates.get(keeper) == ((old @estates).get(keeper) else Estate { weather: weather.common })
  }

  // Founding touches no other moor, and raises nothing. It renews only the keeper's week.
  claim @estates.differs_only_at(old @estates, keeper)
  claim identical(self, State { ..old self, estates: @estates, builders: @builders })
  claim if succeeds { is_acting(self, keeper, now) }
  claim @builders.differs_only_at(old @builders, keeper)
  claim if fails { identical(self, old self) }

  if not @estates.has(keeper) {
    if @estates.size() >= max_moors { fail Refusal { reason: "There's no room for new moors." } }
    @estates.insert(keeper, Estate { weather: weather.common })
  }

  @mark_active(keeper, now)
}

// What only a keeper may do.
pub type Decree = gusts(Lane, Pattern) | invite(Name) | dismiss(Name)

// Whether `after` has what this decree asked for, and is otherwise as it was `before`.
spec fn Decree.is_fulfilled(self, before: Estate, after: Estate) -> Bool {
  has_lanes = every lane: Lane {
    after.weather.patterns[lane - 1] == match self {
      :gusts(chosen, pattern) if chosen == lane => pattern
      else => before.weather.patterns[lane - 1]
    }
  }

  has_guests = every name: Name {
    after.guests.has(name)
      == (self == :invite(name) or (before.guests.has(name) and self != :dismiss(name)))
  }

  has_lanes and has_guests
}

pub fn State.decree(edit self, venue: Venue, keeper: Name, decree: Decree, now: Moment) {
  // **Keeping.** Only a keeper at home is obeyed, and then any decree that makes sense is.
  claim succeeds
    == (venue == :kept_by(keeper) and (old @estates).get(keeper) is some(was) and match decree {
      :gusts(_, _) => true
      :invite(name) => (old @builders).has(name)
        and name != keeper
        and not was.guests.has(name)
        and was.guests.size < 16
      :dismiss(name) => was.guests.has(name)
    })

  claim if succeeds {
    (old @estates).get(keeper) is some(was)
      and @estates.get(keeper) is some(estate)
      and decree.is_fulfilled(was, estate)
  }

  // The news counts any change to the wind, which is how a shared score is known to be out of date.
  claim @estates.get(keeper)?.weather == (old @estates).get(keeper)?.weather
    or @news_of(venue).count > (old self).news_of(venue).count

  // It touches no other moor, and nothing that stands. It renews only the keeper's week.
  claim @estates.differs_only_at(old @estates, keeper)
  claim @estate_news.differs_only_at(old @estate_news, keeper)
  claim identical(@works, old @works)
    and identical(@estate_works, old @estate_works)
    and @news == old @news
  claim if succeeds { is_acting(self, keeper, now) }
  claim @builders.differs_only_at(old @builders, keeper)
  claim if fails { identical(self, old self) }

  if venue != :kept_by(keeper) {
    fail Refusal { reason: "Only a keeper may do that, on their own moor." }
  }

  var estate = @estate(keeper)
  match decree {
    :gusts(lane, pattern) => {
      if estate.weather.patterns[lane - 1] != pattern { @announce(venue, :gusts(lane, pattern)) }
      estate.weather.patterns[lane - 1] = pattern
    }
    :invite(name) => {
      if not @builders.has(name) { fail Refusal { reason: "Nobody has that name." } }
      if name == keeper {
        fail Refusal { reason: "You're the keeper, so you can't be a guest." }
      }

      if estate.guests.has(name) { fail Refusal { reason: "{name} is already a guest." } }
      if estate.guests.size >= max_guests {
        fail Refusal { reason: "You have {max_guests} guests. Dismiss one first." }
      }

      estate.guests.add(name)
    }
    :dismiss(name) => {
      if not estate.guests.has(name) { fail Refusal { reason: "{name} isn't a guest." } }
      estate.guests.swap_remove(name)
    }
  }

  @estates.put(keeper, estate)
  @mark_active(keeper, now)
}

pub fn State.has_moor(self, venue: Venue) -> Bool {
  match venue {
    :common => true
    :kept_by(keeper) => @estates.has(keeper)
  }
}

// In alphabetical order.
pub fn State.guests_of(self, keeper: Name) -> List<Name> {
  claim every name: Name { result.has(name) == @estates.get(keeper)?.guests.has(name) }

  @estate(keeper).guests.keys().sorted()
}

// The keeper of each founded moor, and how many things stand there.
pub fn State.census(self) -> List<(Name, Int)> {
  @estates.all().keys().map(keeper => (keeper, @estate_works.count_under(keeper)))
}

fn State.estate(self, keeper: Name) -> Estate {
  @estates.get(keeper) else panic("only a founded moor is visited, and none is freed")
}

fn State.may_build(self, venue: Venue, builder: Name) -> Bool {
  match venue {
    :common => true
    :kept_by(keeper) => builder == keeper or @estate(keeper).guests.has(builder)
  }
}

fn State.check_may_build(self, venue: Venue, builder: Name) {
  if not @may_build(venue, builder) {
    fail Refusal { reason: "Only this moor's keeper and guests may change it." }
  }
}
