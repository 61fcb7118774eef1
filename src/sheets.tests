import ./moor { at }
import ./pipe { Pipe }
import ./score { in_full }

test "each moor gets its own present score, even if the shelf has room for just one" {
  now = Moment.epoch()
  var saved = state.with_anns_moor()
  with Sheets = Shelf(each(8, 16)) {
    for step in 1..=6 {
      venues: List<Venue> = [:common, :kept_by("ann")]
      saved.build(venues[step % 2], "ann", at(4, step), :raise(:tower(Pipe { length: 100 })), now)
      for venue in venues {
        expect in_full(score.whole_cycle(written(saved, venue, 0, 32)))
          == in_full(score.whole_cycle(Sheet(saved.moor(venue))))
      }
    }
  }
}
