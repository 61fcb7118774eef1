import ./moor { at, moor_of }
import ./pipe { Pipe }

test "a line shows each note's pitch, voice and square, from low to high" {
  chord = moor_of([
    (at(1, 1), :tower(Pipe { length: 390 })),
    (at(2, 1), :tower(Pipe { length: 780, is_capped: true })),
    (at(7, 1), :tower(Pipe { length: 780, is_capped: true })),
    (at(8, 2), :tower(Pipe { length: 780 })),
  ])
  expect whole_cycle(chord).lines()[2..6].join("\n") == """
        C1    C2    C3    C4    C5    C6    C7
     1 |..........C.........^.O..............| A2c 2:1, E4c^3 7:1, A4 1:1
     2 |.     .     .     .     . ^   .     .| E5^3 8:2
     3 |.     .     .     .     .     .     .|
    """
  expect whole_cycle(chord).lines().size == 3 + 32
}

test "notes beyond the roll are drawn at its edges, and keep their names" {
  extremes = moor_of([
    (at(1, 1), :tower(Pipe { length: 4_000, is_capped: true })),
    (at(8, 1), :tower(Pipe { length: 100 })),
  ])
  expect line_after(extremes, 0) == " 1 |C...................................^| F0c 1:1, E8^3 8:1"
}
