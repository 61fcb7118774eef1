// Keeps the beat that all listeners share. It goes by the steady clock, so a change of date doesn't
// disturb it.
import tasks

const beat_length = 500ms

pub const new_beat = tasks.Notify.new()

pub data Metronome { started: MonotonicTime }

pub fn start() -> Metronome { Metronome { started: Clock.monotonic() } }

// How many beats have gone by since the first.
pub fn Metronome.elapsed(self) -> Size { (Clock.monotonic() - @started).ms() / beat_length.ms() }

pub fn Metronome.time_to_next(self) -> Duration {
  @started + beat_length * (@elapsed() + 1) - Clock.monotonic()
}

// Wakes the listeners on each beat, until it's canceled. Each wait is measured from the start, so
// late wakes don't add up.
pub fn Metronome.run(self) {
  loop {
    if tasks.sleep(@time_to_next()) is not :woke { return }
    new_beat.wake_all()
  }
}
