import ./moor { at }

const shutter: Order = :raise(:shutter(50))
const start = Moment.epoch()

fn with_builders() -> State {
  var state = State {}
  state.add_builder("ann", [1; 32], start)
  state.add_builder("bob", [2; 32], start)
  state
}

test "a builder at the limit can still rebuild, and removing makes room" {
  var state = with_builders()
  for step in 1..=32 { state.build("ann", at(1, step), shutter, start) }
  expect state.build("ann", at(2, 1), shutter, start) fails Refusal { .. }
  state.build("bob", at(3, 1), shutter, start)
  state.build("ann", at(1, 1), :raise(:shutter(60)), start)
  state.build("ann", at(1, 2), :remove, start)
  state.build("ann", at(2, 1), shutter, start)
  expect state.moor().works.size == 33
}

test "an order that changes nothing isn't news" {
  var state = with_builders()
  for _ in 0..2 { state.build("ann", at(1, 1), shutter, start) }
  expect state.news.count == 1
}

test "a work is a ruin from a week after its builder last built, and not if the clock goes back" {
  var state = with_builders()
  state.build("ann", at(1, 1), shutter, start)
  state.build("ann", at(1, 2), shutter, start + 24h)
  too_soon = each(start - 1_000h, start + 168h, start + 192h - 1ms)
  expect state.build("bob", at(1, 1), :remove, too_soon) fails Refusal { .. }
  state.build("bob", at(1, 1), :remove, start + 192h)
  expect state.moor().works.keys() == [at(1, 2)]
}

test "the store refuses to give a name a new key" {
  before = with_builders()
  var after = copy before, tx = saved_state.fake_tx("", Moment.epoch())
  _ = after.builders.update("ann", builder => { builder.key_hash = [3; 32] })
  saved_state.run_rules(before, after, edit tx)
  expect tx.broken_rule is not none
}
