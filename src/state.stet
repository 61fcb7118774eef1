// What's saved, and the rules for changing it.
import server/rules
import server/saved_state
import server/store
import ./building { Order }
import ./moor { Moor, Work }
import ./name { Name }
import ./news { Change, News }
import ./refusal { Refusal }
import ./square { Square }

const max_builders = 100_000
const max_works_each = 32

pub type KeyHash = [u8; 32]

data Builder { key_hash: KeyHash }

pub type State {
  builders: store.Table<Name, Builder> = store.Table(max_rows: max_builders),
  works: store.Table<Square, Work> = store.Table(max_rows: square.lanes * square.steps),
  pub readonly news: News = News {},
}

pub State is store.Tables

pub const database = saved_state.Database<State>.new()

pub State is saved_state.Stored {
  // This runs after every change, and nothing is saved if a rule is broken.
  fn rules(before: State, after: State, edit tx: saved_state.Tx) {
    keys_are_fixed = after.builders.all_changes(
      before.builders,
      (_, was, now) => was is none or was?.key_hash == now?.key_hash,
    )
    tx.guard_rule("a name never passes to someone else", keys_are_fixed)
  }
}

// Runs `apply` on a draft of the State, and waits until its edits are on disk. If it's refused,
// they're discarded.
pub fn change<T: Copy + Owned>(apply: pure fn(edit State) -> T fails Refusal uses nothing) -> T {
  database.change(rules.no_caller(), (state, _) => apply(edit state))
}

// ## Builders

pub fn State.add_builder(edit self, name: Name, key_hash: KeyHash) {
  if @builders.has(name) {
    fail Refusal { reason: "That name is taken. If it's yours, type: join {name} KEY" }
  }

  if @builders.size() >= max_builders { fail Refusal { reason: "There's no room for new names." } }
  @builders.insert(name, Builder { key_hash })
}

pub fn State.is_key_of(self, name: Name, key_hash: KeyHash) -> Bool {
  @builders.get(name)?.key_hash == key_hash
}

// ## The moor

pub fn State.moor(self) -> Moor { Moor { works: @works.all().to_map() } }

pub fn saved_moor() -> Moor { database.state().moor() }

pub fn State.build(edit self, builder: Name, place: Square, order: Order) {
  // **Ownership.** An order leaves every other square alone, and other builders' works too.
  claim every other: Square {
    other == place or @works.get(other) == (old @works).get(other)
  }

  claim if (old @works).get(place) is some(work) and work.builder != builder {
    @works.get(place) == work
  }

  standing = @works.get(place)
  work = building.outcome(standing, builder, order)
  if work == standing { return }
  if standing is none and @count_works_of(builder) >= max_works_each {
    fail Refusal { reason: "You have {max_works_each} things standing. Remove one first." }
  }

  if work is some(built) { @works.put(place, built) } else { @works.remove(place) }
  @news.record(Change { builder, place, work })
}

fn State.count_works_of(self, builder: Name) -> Int {
  @works.all().values().count(work => work.builder == builder)
}
