// Puts a lane into another key.
part of state

pub fn State.transpose(
  edit self,
  venue: Venue,
  builder: Name,
  lane: Lane,
  interval: Interval,
  now: Moment,
) {
  // **Whole or not at all.** Every pipe in the lane is recut and nothing else changes, on any moor.
  claim if fails { identical(self, old self) }
  claim if succeeds {
    every anywhere: Venue {
      every place: Square {
        if anywhere == venue and place.lane == lane {
          is_transposed((old self).work_at(venue, place), @work_at(venue, place), interval)
        } else {
          @work_at(anywhere, place) == (old self).work_at(anywhere, place)
        }
      }
    }
  }

  // **Ownership.** Another builder's work is left alone, unless it's abandoned.
  claim every place: Square {
    if (old self).work_at(venue, place) is some(work) and work.builder != builder {
      @work_at(venue, place) == work or (old self).is_abandoned(venue, work, now)
    }
  }

  // A fair one is accepted, and the check is all that words a refusal.
  claim succeeds == (old self).may_transpose(venue, builder, lane, interval, now)
  claim if fails refusal {
    (old self).check_transposition(venue, builder, lane, interval, now) fails given
      and given == refusal
  }

  // It's one change in this moor's news, and renews only this builder's week.
  claim identical(@estates, old @estates)
  claim if succeeds {
    @news_of(venue).follows((old self).news_of(venue), :transposed(lane, interval))
  }

  claim every elsewhere: Venue {
    elsewhere == venue or @news_of(elsewhere) == (old self).news_of(elsewhere)
  }

  claim if succeeds { is_acting(self, builder, now) }
  claim @builders.differs_only_at(old @builders, builder)

  // It keeps the store's rules on works, whose proofs can't see into the loops.
  claim if succeeds and @has_moor(venue) { is_fair_everywhere(old self, self, now) } by {
    transposing_is_fair(old self, self, venue, builder, lane, interval, now)
  }

  @check_transposition(venue, builder, lane, interval, now)
  @mark_active(builder, now)
  @recut_lane(venue, lane, interval)
  @announce(venue, :transposed(lane, interval))
}

// It's accepted from one who is welcome there, if the lane has pipes and each may be recut.
spec fn State.may_transpose(
  self,
  venue: Venue,
  builder: Name,
  lane: Lane,
  interval: Interval,
  now: Moment,
) -> Bool {
  has_pipes = any place: Square {
    place.lane == lane and @work_at(venue, place)?.structure is some(:tower(_))
  }

  may_recut_each = every place: Square {
    if place.lane == lane
        and @work_at(venue, place) is some(work)
        and work.structure is :tower(tower) {
      note.transposed(tower, interval) is not none
        and (work.builder == builder or @is_abandoned(venue, work, now))
    }
  }

  @is_welcome(venue, builder) and has_pipes and may_recut_each
}

fn State.check_transposition(
  self,
  venue: Venue,
  builder: Name,
  lane: Lane,
  interval: Interval,
  now: Moment,
) {
  claim succeeds == @may_transpose(venue, builder, lane, interval, now)

  @check_may_build(venue, builder)
  if @first_pipe(venue, lane, _ => true) is none {
    fail Refusal { reason: "Lane {lane} has no pipes." }
  }

  if @first_pipe(venue, lane, work => recut(work, interval) is none) is some((place, _)) {
    extreme = if interval > 0 { "high" } else { "low" }
    fail Refusal { reason: "The pipe at {place.name()} can't be cut that {extreme}." }
  }

  protected =
    @first_pipe(venue, lane, work => work.builder != builder and not @is_ruin(venue, work, now))
  if protected is some((place, owner)) {
    fail Refusal { reason: "The pipe at {place.name()} is {owner}'s, so you can't change it." }
  }
}

// The square and the builder of the lane's first pipe that passes `test`.
fn State.first_pipe(
  self,
  venue: Venue,
  lane: Lane,
  test: pure fn(Work) -> Bool,
) -> (Square, Name)? {
  claim if result is some((found, builder)) {
    found.lane == lane
      and @work_at(venue, found) is some(work)
      and work.structure is :tower(_)
      and work.builder == builder
      and test(work)
  }

  claim every place: Square {
    if place.lane == lane and @work_at(venue, place) is some(work) and work.structure is :tower(_) {
      (result is some((found, _)) and found.step <= place.step) or not test(work)
    }
  }

  for passed in 0..square.steps {
    // No earlier pipe passed. The proof takes far longer if it has to find this for itself.
    invariant every place: Square {
      if place.lane == lane and place.step <= passed and @work_at(venue, place) is some(work) {
        work.structure is not :tower(_) or not test(work)
      }
    }

    place = Square { lane, step: passed + 1 }
    if @work_at(venue, place) is some(work) and work.structure is :tower(_) and test(work) {
      return (place, work.builder)
    }
  }

  none
}

fn State.recut_lane(edit self, venue: Venue, lane: Lane, interval: Interval) {
  claim is_recut_up_to(old self, self, venue, lane, interval, square.steps)
  claim identical(self, State { ..old self, works: @works, estate_works: @estate_works })

  for passed in 0..square.steps {
    invariant is_recut_up_to(old self, self, venue, lane, interval, passed)

    place = Square { lane, step: passed + 1 }
    if recut(@work_at(venue, place), interval) is some(work) { @set_work(venue, place, work) }
  }
}

// Whether the lane has been recut as far as `last_step`, and no other square has changed.
spec fn is_recut_up_to(
  before: State,
  after: State,
  venue: Venue,
  lane: Lane,
  interval: Interval,
  last_step: Int,
) -> Bool {
  every anywhere: Venue {
    every place: Square {
      was = before.work_at(anywhere, place)
      is_reached = anywhere == venue and place.lane == lane and place.step <= last_step
      after.work_at(anywhere, place) == if is_reached { recut(was, interval) else was } else { was }
    }
  }
}

// Returns none unless this is a pipe that can be cut for its new note.
fn recut(standing: Work?, interval: Interval) -> Work? {
  work = try standing
  :tower(tower) = work.structure else return none
  Work { builder: work.builder, structure: :tower(try note.transposed(tower, interval)) }
}

// Whether a square that had `before` has what a transposition of its lane should leave there.
spec fn is_transposed(before: Work?, after: Work?, interval: Interval) -> Bool {
  some(:tower(was)) = before?.structure else return after == before
  after?.builder == before?.builder
    and after?.structure is some(:tower(cut))
    and cut == note.transposed(was, interval)
    and cut.is_capped == was.is_capped
}

proof fn transposing_is_fair(
  before: State,
  after: State,
  venue: Venue,
  builder: Name,
  lane: Lane,
  interval: Interval,
  time: Moment,
) {
  require before.has_moor(venue), before.may_transpose(venue, builder, lane, interval, time)
  require is_recut_up_to(before, after, venue, lane, interval, square.steps)
  require is_acting(after, builder, time)

  claim is_fair_everywhere(before, after, time)

  prove every place: Square {
    after.works.get(place) == after.work_at(:common, place)
      and before.works.get(place) == before.work_at(:common, place)
  }

  prove every key: (Name, Square) {
    after.estate_works.get(key) == after.work_at(:kept_by(key.0), key.1)
      and before.estate_works.get(key) == before.work_at(:kept_by(key.0), key.1)
  }
}
