// Founded moors, and who may do what on them.
part of state

const max_moors = 1_000
const max_guests = 16

// What a keeper decides about their moor.
data Estate { weather: Weather, guests: Set<Name> = Set() }

pub fn State.found(edit self, keeper: Name, now: Moment) {
  // A builder gets a moor exactly when they have none and there's room.
  claim succeeds == (not (old @estates).has(keeper) and (old @estates).size() < 1_000)
  claim if succeeds { @estates.get(keeper) == Estate { weather: weather.common } }

  if @estates.has(keeper) {
    fail Refusal { reason: "You have a moor already. To go there, type: visit {keeper}" }
  }

  if @estates.size() >= max_moors { fail Refusal { reason: "There's no room for new moors." } }
  @estates.insert(keeper, Estate { weather: weather.common })
  @mark_active(keeper, now)
}

// What only a keeper may do.
pub type Decree = gusts(Lane, Pattern) | invite(Name) | dismiss(Name)

pub fn State.decree(edit self, venue: Venue, keeper: Name, decree: Decree, now: Moment) {
  if venue != :kept_by(keeper) {
    fail Refusal { reason: "Only a keeper may do that, on their own moor." }
  }

  var estate = @estate(keeper)
  match decree {
    :gusts(lane, pattern) => {
      if estate.weather.patterns[lane - 1] != pattern { @announce(venue, :gusts(lane, pattern)) }
      estate.weather.patterns[lane - 1] = pattern
    }
    :invite(name) => {
      if not @builders.has(name) { fail Refusal { reason: "Nobody has that name." } }
      if name == keeper {
        fail Refusal { reason: "You're the keeper, so you can't be a guest." }
      }

      if estate.guests.has(name) { fail Refusal { reason: "{name} is already a guest." } }
      if estate.guests.size >= max_guests {
        fail Refusal { reason: "You have {max_guests} guests. Dismiss one first." }
      }

      estate.guests.add(name)
    }
    :dismiss(name) => {
      if not estate.guests.has(name) { fail Refusal { reason: "{name} isn't a guest." } }
      estate.guests.swap_remove(name)
    }
  }

  @estates.put(keeper, estate)
  @mark_active(keeper, now)
}

pub fn State.has_moor(self, venue: Venue) -> Bool {
  match venue {
    :common => true
    :kept_by(keeper) => @estates.has(keeper)
  }
}

// In alphabetical order.
pub fn State.guests_of(self, keeper: Name) -> List<Name> { @estate(keeper).guests.keys().sorted() }

// The keeper of each founded moor, and how many things stand there.
pub fn State.census(self) -> List<(Name, Int)> {
  @estates.all().keys().map(keeper => (keeper, @estate_works.count_under(keeper)))
}

fn State.estate(self, keeper: Name) -> Estate {
  @estates.get(keeper) else panic("only a founded moor is visited, and none is freed")
}

fn State.may_build(self, venue: Venue, builder: Name) -> Bool {
  match venue {
    :common => true
    :kept_by(keeper) => builder == keeper or @estate(keeper).guests.has(builder)
  }
}
