import random

pub fn moor_of(structures: [(Square, Structure)]) -> Moor {
  var built = Moor {}
  for (place, structure) in structures { built.works[place] = Work { builder: "ann", structure } }
  built
}

pub fn at(lane: Lane, step: Step) -> Square { Square { lane, step } }

// A moor with works in every lane, from a few to one on each square. They're put there in no order,
// and most let so much by that the wind carries a long way. Each lane has the common's gusts, or
// others, from none to one on every beat.
pub fn scattered_moor(seed: u64) -> Moor {
  var rng = random.new(seed), structures = List<(Square, Structure)>()
  crowding = 1 + rng.below(8)
  for lane in 1..=8 {
    for step in 1..=32 {
      if rng.below(8) >= crowding { continue }
      length = 100 + rng.below(if rng.below(4) == 0 { 3_901 } else { 300 })
      structures.push(
        (
          at(lane, step),
          match rng.below(8) {
            0 => :shutter(rng.below(101))
            1 | 2 => :shutter(100)
            else => :tower(Pipe { length, is_capped: rng.below(2) == 0 })
          },
        )
      )
    }
  }

  rng.shuffle(edit structures)
  var built = moor_of(structures)
  for edit pattern in built.weather.patterns {
    if rng.below(3) == 0 { continue }
    gustiness = rng.below(5)
    for edit gust in pattern {
      gust = if rng.below(4) < gustiness { rng.choice(weather.Gust.all) } else { none }
    }
  }

  built
}

const meter: Structure = :tower(Pipe { length: 1_000 })

test "towers and shutters shelter the rest of their own lane" {
  built = moor_of([(at(3, 2), meter), (at(3, 5), :shutter(50)), (at(3, 9), :shutter(0))])
  steps: List<Step> = [1, 2, 3, 5, 6, 9, 10, 32]
  expect steps.map(step => built.wind_at(at(3, step), 40)) == [40, 40, 34, 34, 17, 17, 0, 0]
  expect built.wind_at(at(each(2, 4), 32), 40) == 40
}

test "a taller tower steals more" {
  expect Structure.tower(Pipe { length: 100 }).wind_behind(50) == 46
  expect Structure.tower(Pipe { length: 4_000 }).wind_behind(50) == 36
}

test "a pipe that the gale overblows comes down to its own note behind a shutter" {
  expect moor_of([(at(8, 4), meter)]).sounds_on(4).map(sound => sound.tone.multiple) == [3]
  sheltered = moor_of([(at(8, 1), :shutter(40)), (at(8, 4), meter)])
  expect sheltered.sounds_on(4).map(sound => (sound.wind, sound.tone.multiple)) == [(23, 1)]
  expect sheltered.sounds_on(each(1, 3, 5)) == []
}

// A plain model, which blows each gust across the moor a beat at a time and shares no arithmetic
// with the code. Returns the step, the wind and the multiple of each sound on each beat.
pub fn blow(built: Moor, lane: Lane, beats: Int) -> List<List<(Int, Int, Int)>> {
  var air = List.filled(32, 0), heard = List<List<(Int, Int, Int)>>()
  for elapsed in 0..beats {
    _ = air.pop()
    air.insert(0, built.weather.patterns[lane - 1][elapsed % 32]?.knots else 0)
    var sounds = List<(Int, Int, Int)>()
    for index in 0..32 {
      work = built.works.get(at(lane, index + 1)) else continue
      match work.structure {
        :shutter(opening) => air[index] = air[index] * opening / 100
        :tower(tower) => {
          var multiple = -1, needed = 8 + tower.length / 400
          for candidate in 1..=9 {
            if (tower.is_capped and candidate % 2 == 0) or air[index] < needed { continue }
            multiple = candidate
            needed += 20
          }

          if multiple > 0 { sounds.push((index + 1, air[index], multiple)) }
          air[index] = air[index] * (100 - 8 - tower.length / 200) / 100
        }
      }
    }

    heard.push(sounds)
  }

  heard
}

test "a lane sounds as it would if each gust were blown across it" (
  lane: Lane,
  structures: List<(Step, Structure)>,
  gusts: weather.Pattern?,
) {
  var built = moor_of(structures.map(((step, structure)) => (at(lane, step), structure)))
  if gusts is some(pattern) { built.weather.patterns[lane - 1] = pattern }
  heard = blow(built, lane, 96)

  // The model's first cycle starts in still air.
  for elapsed in 32..96 {
    sounds = built.sounds_on(weather.beat_after(elapsed))
    found: List<(Int, Int, Int)> =
      sounds.map(s => (Int(s.place.step), Int(s.wind), s.tone.multiple))
    expect found.sorted() == heard[elapsed]
  }
}
