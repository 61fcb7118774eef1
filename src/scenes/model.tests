// Plays generated sessions on both the server and a plain model of it. The model is written from
// the rules, and is kept apart from the code that it checks.
import server/scenarios { power_loss, start }
import ../building { Order }
import ../command { typed }
import ../moor { at, Moor, Work }
import ../name { Name }
import ../note { Interval }
import ../pipe { Pipe }
import ../score { labels_in, modeled_labels }
import ../square { Lane, Square }
import ../venue { Venue }
import ../view
import ../weather
import ../why
import ../wording
import ./helpers { hang_up, is_refusal, score_lines, send, with_server }

with scenarios

type Player = ann | bob | cy  // Each is both a name, and a connection that may ask for any name.
type Site = head | tail | beside

table Wind | symbols: Str {
  calm     | "."
  sparse   | "..b.............s"
  stormy   | "GsbpGGGGsbp.GGGGGGGGpppp....GGGb"
}

type Action =
  | ask_for(Player, name: Player)
  | show_key(Player, name: Player, key_of: Player)
  | give(Player, Site, Order)
  | transpose(Player, lane_of: Site, Interval)
  | found(Player)
  | visit(Player, keeper: Player?)
  | set_gusts(Player, Wind)
  | invite(Player, guest: Player)
  | dismiss(Player, guest: Player)
  | hang_up(Player)
  | pass_four_days
  | set_date_back
  | cut_power

type Actions = List<Action> where it.size <= 24

table Site.square(self) -> Square {
  :head   => at(3, 1)
  :tail   => at(3, 5)
  :beside => at(4, 2)
}

// What the server should know, going by README.md and NOTES.md.
type Model {
  keys: Map<Player, Text> = Map(),
  last_active: Map<Text, Int> = Map(),
  joined_as: Map<Player, Player> = Map(),
  visiting: Map<Player, Player> = Map(),  // A connection that isn't listed is on the common.
  moors: Map<Player?, Moor> = Map.of_pairs([(none, Moor {})]),  // By keeper.
  guests: Set<(Player, Text)> = Set(),  // Each with their host.
  today: Int = 0,
}

fn Model.note_activity(edit self, name: Player) {
  @last_active[name.name] = max(@last_active.get(name.name) else @today, @today)
}

fn Model.is_welcome(self, keeper: Player?, name: Str) -> Bool {
  host = keeper else return true
  host.name == name or @guests.has((host, name))
}

fn Model.is_ruin(self, keeper: Player?, work: Work) -> Bool {
  if not @is_welcome(keeper, work.builder) { return true }
  keeper?.name != work.builder and @today - @last_active[work.builder] >= 7
}

fn Model.arrival(self, keeper: Player?) -> Text {
  host = keeper else return "You're on the common."
  guests = Player.all.filter(guest => @guests.has((host, guest.name))).map(guest => guest.name)
  if guests.is_empty() { return "You're on {host.name}'s moor." }
  "You're on {host.name}'s moor. Guests: {guests.join(", ")}."
}

fn visit_line(keeper: Player?) -> Text { "visit {keeper?.name else ""}" }

// Returns whether the order should be accepted.
fn Model.obey(edit self, player: Player, place: Square, order: Order) -> Bool {
  name = @joined_as.get(player) else return false
  builder = Name.of(name.name) else panic("each player has a valid name")
  keeper: Player? = @visiting.get(player)
  if not @is_welcome(keeper, builder) { return false }
  standing = copy @moors[keeper].works.get(place)
  if standing is some(work) and work.builder != builder {
    if order is not :remove or not @is_ruin(keeper, work) { return false }
  }

  edit works = @moors[keeper].works
  match order {
    :raise(structure) => works[place] = Work { builder, structure }
    :set_cap(is_capped) => {
      some(:tower(tower)) = standing?.structure else return false
      works[place] = Work { builder, structure: :tower(Pipe { length: tower.length, is_capped }) }
    }
    :remove => if works.swap_remove(place) is none { return false }
  }

  @note_activity(name)
  true
}

// Begins a new line for each work, on any moor, that no longer stands as it did.
fn Model.losses_since(self, earlier: Map<Player?, Moor>) -> List<Text> {
  var losses = List<Text>()
  for keeper, built in earlier {
    title = if keeper is some(host) { "{host.name}'s moor" } else { "the common" }
    for place, work in built.works {
      if @moors[keeper].works.get(place) == work { continue }
      losses.push("\nBefore, {place.name()} on {title} had {wording.description(work)}.")
    }
  }

  losses
}

// Counts semitones from the A that's nearly 390 mm long. A cap moves every note by an octave, so it
// makes no difference to the lengths.
fn modeled_recut(tower: Pipe, interval: Interval) -> Pipe? {
  length_of_a = 343_000.0 / (2.0 * 440.0)
  semitones = (12.0 * (length_of_a / F64(tower.length)).log2()).round() + F64(interval)
  length = try (length_of_a / 2.0.pow(semitones / 12.0)).round().to_int(100, 4_000)
  Pipe { ..tower, length }
}

// Returns whether the transposition should be accepted.
fn Model.transpose(edit self, player: Player, lane: Lane, interval: Interval) -> Bool {
  name = @joined_as.get(player) else return false
  keeper: Player? = @visiting.get(player)
  if not @is_welcome(keeper, name.name) { return false }
  var recut = Map<Square, Work>()
  for place, work in @moors[keeper].works {
    if place.lane == lane and work.structure is :tower(tower) {
      if work.builder != name.name and not @is_ruin(keeper, work) { return false }
      cut = modeled_recut(tower, interval) else return false
      recut[place] = Work { ..work, structure: :tower(cut) }
    }
  }

  if recut.is_empty() { return false }
  for place, work in recut { @moors[keeper].works[place] = work }
  @note_activity(name)
  true
}

// Returns the player's name if they're on the moor that they keep.
fn Model.keeper_at_home(self, player: Player) -> Player? {
  name = try @joined_as.get(player)
  if @visiting.get(player) == name { name } else { none }
}

// Takes the action on both the server and the model, and compares their answers.
fn Model.play(edit self, action: Action) {
  match action {
    :ask_for(player, name) => {
      reply = send(player.name, "join {name.name}")
      expect reply.starts_with("Welcome, {name.name}.") == not @keys.has(name)
      if @keys.has(name) { return }
      @keys[name] = reply.cut_last(' ').1 else panic("a welcome ends with a key")
      @joined_as[player] = name
      @note_activity(name)
    }
    :show_key(player, name, key_of) => {
      reply = send(player.name, "join {name.name} {@keys.get(key_of) else "0"}")
      if key_of == name and @keys.has(name) {
        expect reply == "Welcome back, {name.name}."
        @joined_as[player] = name
        @note_activity(name)
      } else {
        expect reply == "! That isn't the key to that name."
        @play(:hang_up(player))
      }
    }
    :give(player, site, order) => {
      reply = send(player.name, typed(site.square(), order))
      earlier = copy @moors
      is_accepted = @obey(player, site.square(), order)
      expect reply.starts_with(if is_accepted { "{site.square().name()} " } else { "! " })
      losses: List<Text> = if order is :set_cap(_) { [] } else { @losses_since(earlier) }
      expect reply.count("Before") == losses.size and reply.ends_with(losses.join(""))
    }
    :transpose(player, site, interval) => {
      lane = site.square().lane
      reply = send(player.name, "transpose {lane} {interval}")
      is_accepted = @transpose(player, lane, interval)
      expect reply.starts_with(if is_accepted { "Lane {lane} is {interval.abs()} " } else { "! " })
    }
    :found(player) => {
      reply = send(player.name, "found")
      expect is_refusal(reply) == not @joined_as.has(player)
      name = @joined_as.get(player) else return
      if not @moors.has(name) { @moors[name] = Moor {} }
      @visiting[player] = name
      @note_activity(name)
      expect reply == @arrival(name)
    }
    :visit(player, keeper) => {
      reply = send(player.name, visit_line(keeper))
      if @moors.has(keeper) {
        expect reply == @arrival(keeper)
        if keeper is some(host) { @visiting[player] = host } else { @visiting.swap_remove(player) }
      } else {
        expect is_refusal(reply)
      }
    }
    :set_gusts(player, wind) => {
      reply = send(player.name, "gusts 3 {wind.symbols}")
      if @keeper_at_home(player) is some(keeper) {
        symbols = wind.symbols.pad_end(32, '.')
        expect reply.lines()[0] == "Lane 3 now has {symbols}"
        for index, edit gust in @moors[keeper].weather.patterns[2] {
          gust = weather.Gust.all.first_where(each => each.symbol[0] == symbols[index])
        }

        @note_activity(keeper)
      } else {
        expect is_refusal(reply)
      }
    }
    :invite(player, guest) => {
      reply = send(player.name, "invite {guest.name}")
      if @keeper_at_home(player) is some(keeper)
          and @keys.has(guest)
          and not @is_welcome(keeper, guest.name) {
        expect reply == "{guest.name} is a guest."
        @guests.add((keeper, guest.name))
        @note_activity(keeper)
      } else {
        expect is_refusal(reply)
      }
    }
    :dismiss(player, guest) => {
      reply = send(player.name, "dismiss {guest.name}")
      if @keeper_at_home(player) is some(keeper) and @guests.has((keeper, guest.name)) {
        expect reply == "{guest.name} is no longer a guest."
        @guests.swap_remove((keeper, guest.name))
        @note_activity(keeper)
      } else {
        expect is_refusal(reply)
      }
    }
    :hang_up(player) => {
      hang_up(player.name)
      @visiting.swap_remove(player)
      @joined_as.swap_remove(player)
    }
    :pass_four_days => @move_date(4)
    :set_date_back => @move_date(-4)
    :cut_power => {
      power_loss()
      start([])
      for player in Player.all { @play(:hang_up(player)) }
      hang_up("visitor")
    }
  }
}

fn Model.move_date(edit self, days: Int) {
  scenarios.move_clock(scenarios.day * days)
  @today += days
}

fn Model.expect_same_moors(self) {
  var census = List<(Int, Text)>()
  for keeper, built in @moors {
    @expect_same_moor(keeper)
    if keeper is some(host) {
      census.push((-built.works.size, "{host.name} {built.works.size}"))
    }
  }

  listed = census.sorted().map(entry => entry.1).join("\n")
  expect send("visitor", "moors")
    == if census.is_empty() { "No moors have been founded." } else { listed }
}

// A visitor is shown the model's works, and hears them.
fn Model.expect_same_moor(self, keeper: Player?) {
  expect send("visitor", visit_line(keeper)) == @arrival(keeper)
  modeled = @moors[keeper]
  works = Map.of(modeled.works.keys().sorted(), place => (place, copy modeled.works[place]))
  built = Moor { works, weather: modeled.weather }
  expect send("visitor", "weather") == built.weather.chart()
  venue: Venue = if keeper is some(host) { :kept_by(host.name) } else { :common }
  lanes: List<Lane> = [3, 4]
  for lane in lanes {
    expect send("visitor", "look {lane}")
      == view.lane_details(venue, built, lane, work => @is_ruin(keeper, work))
  }

  expect score_lines("visitor").map(line => labels_in(line)) == modeled_labels(built)
  if built.pipe_at(at(3, 5)) is not none {
    expect send("visitor", "why 3:5") == why.whole_cycle(built, at(3, 5))
    expect send("visitor", "why 3:5 21") == why.one_beat(built, at(3, 5), 21)
  }
}

// Four days ago, ann and bob each joined and raised a pipe.
const opening: List<Action> = [
  :ask_for(:ann, :ann),
  :ask_for(:bob, :bob),
  :give(:ann, :tail, :raise(:tower(Pipe { length: 780 }))),
  :give(:bob, :beside, :raise(:tower(Pipe { length: 390 }))),
  :pass_four_days,
]

fn expect_server_to_follow_model(actions: [Action]) {
  with_server(() => {
    var model = Model {}
    for action in opening { model.play(action) }
    for action in actions {
      model.play(action)
      model.expect_same_moors()
    }
  })
}

test "whatever three players do, the server agrees with a plain model" (actions: Actions) {
  expect_server_to_follow_model(actions)
}

// Ann founds a moor and invites bob, and each of them builds there.
const founding: List<Action> = [
  :found(:ann),
  :give(:ann, :tail, :raise(:tower(Pipe { length: 584 }))),
  :invite(:ann, :bob),
  :visit(:bob, :ann),
  :give(:bob, :head, :raise(:shutter(60))),
]

test "whatever three players do on a founded moor, the server agrees with the model" (
  actions: Actions,
) {
  expect_server_to_follow_model(founding + actions)
}

test "only an accepted join or change keeps works from ruin, and a power cut doesn't undo that" {
  attempt: Action = each(
    :show_key(:cy, :ann, :ann),
    :give(:ann, :tail, :set_cap(false)),
    :give(:ann, :beside, :remove),
    :transpose(:ann, :tail, 1),
    :transpose(:ann, :beside, 1),
    :show_key(:cy, :ann, :bob),
    :ask_for(:cy, :ann),
    :found(:ann),
    :visit(:ann, none),
  )
  expect_server_to_follow_model([
    attempt,
    :cut_power,
    :pass_four_days,
    :show_key(:bob, :bob, :bob),
    :give(:bob, :tail, :remove),
  ])
}

test "a keeper's week on the common is renewed by found or a decree, and not by a refused one" {
  attempt: Action = each(
    :set_gusts(:ann, :calm),
    :invite(:ann, :cy),
    :dismiss(:ann, :bob),
    :invite(:ann, :bob),
    :dismiss(:ann, :cy),
    :found(:ann),
  )
  later: List<Action> = [
    :ask_for(:cy, :cy),
    :pass_four_days,
    attempt,
    :cut_power,
    :pass_four_days,
    :show_key(:cy, :cy, :cy),
    :give(:cy, :tail, :remove),
  ]
  expect_server_to_follow_model(founding + later)
}
