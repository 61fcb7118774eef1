// Shares each moor's score among all who read it, so that a crowd costs no more to write it for
// than one player does.
import lru { Lru }
import ./score { Sheet }
import ./state { State }
import ./venue { Venue }

// A sheet takes up to 100 KB, which comes out of the memory that connections aren't given.
const connections_per_sheet = 8

// A moor's sheet, as of that many changes to the moor.
data Edition { changes: Size, sheet: Sheet }

pub type Shelf { latest: Lru<Venue, Edition> }

pub shared port Sheets = Shelf { find, keep }

pub fn Shelf.new(max_connections: Int) -> Shelf {
  Shelf { latest: Lru.new(max_entries: max_connections / connections_per_sheet, max_weight: 0) }
}

fn Shelf.find(edit self, venue: Venue, changes: Size) -> Sheet? {
  edition = try @latest.get(venue)
  if edition.changes == changes { edition.sheet } else { none }
}

fn Shelf.keep(edit self, venue: Venue, changes: Size, take sheet: Sheet) {
  _ = @latest.put(venue, Edition { changes, sheet }, weight: 0)
}

// Returns the sheet of a moor as it's saved, with its lines written from the beat `first` up to but
// not including `end`.
pub fn written(saved: State, venue: Venue, first: Size, end: Size) -> Sheet {
  changes = saved.news_of(venue).count
  var sheet = Sheets.find(venue, changes) else Sheet(saved.moor(venue))
  sheet.write(first, end)
  Sheets.keep(venue, changes, sheet)
  sheet
}
