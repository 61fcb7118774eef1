// Puts a lane into another key.
part of state

pub fn State.transpose(
  edit self,
  venue: Venue,
  builder: Name,
  lane: Lane,
  interval: Interval,
  now: Moment,
) {
  @check_may_build(venue, builder)
  pipes = @moor(venue).pipes_in(lane)
  if pipes.is_empty() { fail Refusal { reason: "Lane {lane} has no pipes." } }

  if pipes.first_where(place => recut(@work_at(venue, place), interval) is none) is some(place) {
    extreme = if interval > 0 { "high" } else { "low" }
    fail Refusal { reason: "The pipe at {place.name()} can't be cut that {extreme}." }
  }

  for place in pipes {
    if @work_at(venue, place) is some(work)
        and work.builder != builder
        and not @is_ruin(venue, work, now) {
      fail Refusal {
        reason: "The pipe at {place.name()} is {work.builder}'s, so you can't change it.",
      }
    }
  }

  @mark_active(builder, now)
  for place in pipes {
    @set_work(venue, place, recut(@work_at(venue, place), interval))
  }

  @announce(venue, :transposed(lane, interval))
}

// Returns none unless this is a pipe that can be cut for its new note.
fn recut(standing: Work?, interval: Interval) -> Work? {
  work = try standing
  :tower(tower) = work.structure else return none
  Work { builder: work.builder, structure: :tower(try note.transposed(tower, interval)) }
}
