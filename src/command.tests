import ./moor { at }

test "a pipe is given by its note or by its length" {
  expect parse("pipe 3:5 A3") == :build(at(3, 5), :raise(:tower(Pipe { length: 780 })))
  expect parse(each("pipe 3:5 390mm capped", "pipe 3:5 390 capped", "PIPE 3:5 a3 Capped"))
    == :build(at(3, 5), :raise(:tower(Pipe { length: 390, is_capped: true })))
}

// What a player types to give this order.
pub fn typed(place: Square, order: Order) -> Text {
  name = "{place.lane}:{place.step}"
  match order {
    :raise(:tower(tower)) =>
      "pipe {name} {tower.length}mm {if tower.is_capped { "capped" } else { "" }}"
    :raise(:shutter(opening)) => "shutter {name} {opening}"
    :set_cap(true) => "cap {name}"
    :set_cap(false) => "uncap {name}"
    :remove => "remove {name}"
  }
}

test "any order that's typed is read as that order, for that square" (place: Square, order: Order) {
  expect parse(typed(place, order)) == :build(place, order)
}

test "a pattern starts at beat 1, in either case, and the rest is lulls" {
  var pattern: Pattern = [none; 32]
  pattern[1] = :gale
  pattern[2] = :puff
  expect parse(each("gusts 8 .Gp", "GUSTS 8 .gP", "gusts 8 .Gp............................."))
    == :decree(:gusts(8, pattern))
}

test "an interval goes down with a minus, and up with a plus or no sign" {
  semitones = each(1..=12)
  expect parse("transpose 8 {each("", "+")}{semitones}") == :transpose(8, semitones)
  expect parse("transpose 1 -{semitones}") == :transpose(1, -semitones)
}

test "the ends of each range are accepted" {
  line = each("pipe 1:1 100mm", "pipe 8:32 4000mm", "shutter 1:1 0", "shutter 1:1 100%")
  expect parse(line) is some(:build(_, _))
}

test "a wrong argument is refused" {
  line = each(
    "pipe 1:1 99mm",
    "pipe 1:1 4001",
    "pipe 1:1 99999999999999999999999mm",
    "pipe 1:1 E1",
    "pipe 1:1 A5 capped",
    "pipe 1:1 H3",
    "pipe 1:1 A3 loud",
    "pipe 9:1 A3",
    "shutter 1:1 101",
    "shutter 1:1 -1",
    "remove",
    "look 0",
    "look 9",
    "why 1:1 0",
    "why 1:1 33",
    "gusts 9 b",
    "gusts 1",
    "gusts 1 bx",
    "gusts 1 b b",
    "gusts 1 b................................",
    "transpose 1 -0",
    "transpose 1 +-2",
    "transpose 1 --2",
    "transpose 1 - 2",
    "transpose 1 +",
    "transpose 1 -9223372036854775808",
    "visit a_b",
    "join a_b",
    "join abcdefghijklmnopq",
  )
  expect parse(line) fails Refusal { .. }
}

test "a line's verb is found in either case, and only if it's a command" {
  expect verb_of(each("look", " LOOK 9")) == "look"
  expect verb_of(each("", " ", "dance look")) is none
}

test "no line makes the parser panic" (verb: Verb, place: Square, rest: Text, noise: List<u8>) {
  _ = parse(noise) catch _ {}
  _ = parse("{verb.name} {rest}") catch _ {}
  _ = parse("{verb.name} {place.lane} {rest}") catch _ {}
  _ = parse("{verb.name} {place.name()} {rest}") catch _ {}
}

test "the help fits a terminal, and gives every command" {
  expect help().lines().all(line => line.size <= 80)
  expect Verb.all.all(verb => help().contains("\n  {verb.name} "))
}
