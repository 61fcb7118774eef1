import ./moor { at }

const shutter: Order = :raise(:shutter(50))

fn with_builders() -> State {
  var state = State {}
  state.add_builder("ann", [1; 32])
  state.add_builder("bob", [2; 32])
  state
}

test "a builder at the limit can still rebuild, and removing makes room" {
  var state = with_builders()
  for step in 1..=32 { state.build("ann", at(1, step), shutter) }
  expect state.build("ann", at(2, 1), shutter) fails Refusal { .. }
  state.build("bob", at(3, 1), shutter)
  state.build("ann", at(1, 1), :raise(:shutter(60)))
  state.build("ann", at(1, 2), :remove)
  state.build("ann", at(2, 1), shutter)
  expect state.moor().works.size == 33
}

test "an order that changes nothing isn't news" {
  var state = with_builders()
  for _ in 0..2 { state.build("ann", at(1, 1), shutter) }
  expect state.news.count == 1
}

test "the store refuses to give a name a new key" {
  before = with_builders()
  var after = copy before, tx = saved_state.fake_tx("", Moment.epoch())
  _ = after.builders.update("ann", builder => { builder.key_hash = [3; 32] })
  saved_state.run_rules(before, after, edit tx)
  expect tx.broken_rule is not none
}
