import ./moor { Moor }
import ./score { in_full }

fn heard_by(edit listener: Listener, now: Size) -> Text {
  (notices, owed) = listener.catch_up(Sheet(Moor {}), News {}, now)
  notices + in_full(owed)
}

test "a late listener gets each beat once, and a very late one skips ahead" {
  var listener = Listener(News {}, 29)
  expect heard_by(edit listener, 29) == ""
  expect heard_by(edit listener, 32).lines().map(line => line[..2]) == ["31", "32", " 1"]
  expect heard_by(edit listener, 64).lines().size == 32
  expect heard_by(edit listener, 97)
    == "* You fell behind, and missed 32 beats.\n{score.line_after(Moor {}, 97)}\n"
  expect not listener.is_behind(97) and listener.is_behind(98)
}
