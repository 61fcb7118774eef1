type Side = left | right
type Sides = [Side; 3]

test "each is called once, and the groups at every level take turns" (steps: List<Sides?>) {
  var rota = Rota<Side, Int> {}, waiting = Map<Int, Sides>()

  // For each who's waiting, the levels at which a neighbor has gone since their own group last did.
  var passed = Set<(Int, Int)>()
  for number, step in steps + List.filled(steps.size, none) {
    if step is some(path) {
      rota.add(path, number)
      waiting[number] = path
      continue
    }

    called = rota.next() else {
      expect waiting.is_empty()
      continue
    }

    path = waiting.swap_remove(called) else panic("nobody is called twice")
    for other, others_path in waiting {
      if others_path == path { expect called < other }
      for level in 0..3 {
        if others_path[level] != path[level] {
          expect passed.add((other, level))
          break
        }

        passed.swap_remove((other, level))
      }
    }
  }

  expect waiting.is_empty() and rota.groups.is_empty()
}

const one_of_a_crowd = Caller {
  venue: :common,
  verb: "score",
  patience: 1,
  source: 1,
  builder: none,
}

test "anyone who is unlike a crowd goes ahead of it, and tickets that nobody uses cause no delay"
    with Turns = Lobby() {
  crowd = List.filled_by(1_000, _ => take_ticket(one_of_a_crowd))
  latecomer = take_ticket(
    each(
      Caller { ..one_of_a_crowd, venue: :kept_by("ann") },
      Caller { ..one_of_a_crowd, verb: "pipe" },
      Caller { ..one_of_a_crowd, patience: 4 },
      Caller { ..one_of_a_crowd, source: 2 },
      Caller { ..one_of_a_crowd, builder: "ann" },
    )
  )
  tasks.cancel_when(() => {
    expect latecomer.is_called_within(1s) and Turns.is_waiting(crowd[100].bell)
    expect crowd[999].is_called_within(1s)
  }, run)
}

test "a player on a quiet moor doesn't wait for every crowded one" with Turns = Lobby() {
  on_each_moor = List.filled_by(100, i => Caller { ..one_of_a_crowd, venue: :kept_by("name-{i}") })
  for _ in 0..3 {
    for caller in on_each_moor { _ = take_ticket(caller) }
  }

  for _ in 0..200 { Turns.call_next() }
  latecomer = take_ticket(one_of_a_crowd)
  for _ in 0..2 { Turns.call_next() }
  expect not Turns.is_waiting(latecomer.bell)
}

test "while saves are stuck, few of a crowd join them, and others still get a turn"
    with Turns = Lobby() {
  tasks.cancel_when(
    () => {
      _ = tasks.sleep(200ms)
      latecomer = take_ticket(Caller { ..one_of_a_crowd, verb: "look" })
      expect latecomer.is_called_within(200ms) and not Turns.is_empty()
      _ = tasks.sleep(1m)
      expect Turns.is_empty() and Turns.has_room()
    },
    () => {
      _ = tasks.all(run, () => tasks.each_index(200, _ => save_slowly()))
    },
  )
}

fn save_slowly() {
  ticket = take_ticket(one_of_a_crowd)
  expect ticket.is_called_within(forever)
  _ = ticket.carry_out(() => "{tasks.sleep(1s)}")
}

test "a paste uses up a connection's patience, and a line a second restores it" {
  var patience: Patience = each(0..=max_patience)
  for _ in 0..6 { patience = after_pause(patience, 10ms) }
  expect patience == 0
  for _ in 0..4 { patience = after_pause(patience, 900ms) }
  expect patience == max_patience
}

test "a steady typist keeps some patience after one slow answer" {
  expect after_pause(after_pause(0, 1s), 0s) > 0
}
