// Places on the moor. The wind blows along each lane, from step 1 to the last.
must not panic

pub const lanes = 8
pub const steps = 32

pub type Lane = Int where 1 <= it <= lanes
pub type Step = Int where 1 <= it <= steps

pub data Square { lane: Lane, step: Step }

pub Square is Ordered

pub fn Square.name(self) -> Text { "{@lane}:{@step}" }

// Reads a name such as "3:12".
pub fn parse(word: Str) -> Square? {
  (lane, step) = word.cut(':')
  Square {
    lane: try Lane.of(try lane.parse_digits(10)),
    step: try Step.of(try (try step).parse_digits(10)),
  }
}

expect parse("3:12") == Square { lane: 3, step: 12 }
expect parse("8:32")?.name() == "8:32"

test "a square that's off the moor or misspelled isn't read" {
  expect parse(each("0:1", "9:1", "1:0", "1:33", "1", "1:", ":1", "1:2:3", "-1:1")) is none
}
