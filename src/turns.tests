type Side = left | right
type Sides = [Side; 3]

test "each is called once, and the groups at every level take turns" (steps: List<Sides?>) {
  var rota = Rota<Int> {}, waiting = Map<Int, Sides>()

  // For each who's waiting, the levels at which a neighbor has gone since their own group last did.
  var passed = Set<(Int, Int)>()
  for number, step in steps + List.filled(steps.size, none) {
    if step is some(path) {
      rota.add(path.map(side => "{side.name}"), number)
      waiting[number] = path
      continue
    }

    called = rota.next() else {
      expect waiting.is_empty()
      continue
    }

    path = waiting.swap_remove(called) else panic("nobody is called twice")
    for other, others_path in waiting {
      if others_path == path { expect called < other }
      for level in 0..3 {
        if others_path[level] != path[level] {
          expect passed.add((other, level))
          break
        }

        passed.swap_remove((other, level))
      }
    }
  }

  expect waiting.is_empty() and rota.groups.is_empty()
}

test "a latecomer goes ahead of a crowd, and those who left without their turn delay nobody"
    with Turns = Lobby() {
  crowd = List.filled_by(1_000, _ => take_ticket(["crowd"]))
  latecomer = take_ticket(["latecomer"])
  tasks.cancel_when(() => {
    expect latecomer.is_called_within(1s) and Turns.is_waiting(crowd[100].key)
    expect crowd[999].is_called_within(1s)
  }, run)
}

test "a paste uses up a connection's patience, and a line a second restores it" {
  var patience: Patience = each(0..=max_patience)
  for _ in 0..4 { patience = after_pause(patience, 10ms) }
  expect patience == 0
  for _ in 0..4 { patience = after_pause(patience, 900ms) }
  expect patience == max_patience
}
