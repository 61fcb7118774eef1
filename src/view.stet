// Draws a moor, lists what stands in a lane, and lists the founded moors.
import ./moor { Moor, Work }
import ./name { Name }
import ./pipe { Knots }
import ./square { Lane, Square }
import ./venue { Venue }
import ./wording

const max_listed = 20
const ruler = "step    1       5       9       13      17      21      25      29"
const legend = """
  O open pipe, C capped pipe (o and c never sound), # shutter
  Wind, from the left: = may overblow, ~ plays any pipe, - weak, . plays none
  """

pub fn map(moor: Moor) -> Text {
  var lines: List<Text> = [ruler]
  for lane in 1..=square.lanes { lines.push(row(moor, lane)) }
  lines.push(legend)
  lines.join("\n")
}

pub fn lane_details(venue: Venue, moor: Moor, lane: Lane, is_ruin: fn(Work) -> Bool) -> Text {
  remover = if venue is :common { "anyone" } else { "the keeper or a guest" }
  var lines: List<Text> = [ruler, row(moor, lane)]
  for place, work in moor.works {
    if place.lane != lane { continue }
    lines.push("{place.name().pad_end(5)} {wording.description(work)}")
    if work.structure is :tower(_) { lines.push("      {wording.song(moor.song(place))}") }
    if is_ruin(work) { lines.push("      a ruin, which {remover} may remove") }
  }

  lines.join("\n")
}

// Lists the fullest moors, given each keeper and how many things stand on their moor.
pub fn moors(census: [(Name, Int)]) -> Text {
  if census.is_empty() { return "No moors have been founded." }
  ranked = census.sorted_by(((keeper, things)) => (-things, keeper[..]))
  var lines = ranked.first_items(max_listed).map(((keeper, things)) => "{keeper} {things}")
  if ranked.size > max_listed { lines.push("and {ranked.size - max_listed} more") }
  lines.join("\n")
}

fn row(moor: Moor, lane: Lane) -> Text {
  var line = "lane {lane} "
  for step in 1..=square.steps { line.add(" {symbol(moor, Square { lane, step })}") }
  line
}

fn symbol(moor: Moor, place: Square) -> Text {
  work = moor.works.get(place)
    else return wind_symbol(moor.wind_at(place, moor.weather.strongest(place.lane)))
  match work.structure {
    :shutter(_) => "#"
    :tower(tower) => pipe_symbol(tower.is_capped, not moor.song(place).is_empty())
  }
}

// No pipe speaks below 8 knots, every pipe does at 18, and the shortest jump at 28.
table wind_symbol(wind: Knots) -> Str {
  0..=7   => "."
  8..=17  => "-"
  18..=27 => "~"
  else    => "="
}

table pipe_symbol(is_capped: Bool, ever_sounds: Bool) -> Str {
  false | true  => "O"
  true  | true  => "C"
  false | false => "o"
  true  | false => "c"
}
