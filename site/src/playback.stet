// Runs the clock through the end of the show, quickly at first and then slowly into the news.
import ./rules/timing { hour }

const milliseconds = 3600.0

// The bars slide to their places before the clock moves.
const lead_in = 400ms

// The time that the playback has reached, or none if nothing is playing.
pub var clock: Int? = none

// The playback goes on until the show has ended and the news has begun.
pub fn last_second(lateness: Int) -> Int { hour + max(lateness, 0) }

pub action play(from: Int, to: Int) {
  restart if running

  @clock = from
  await sleep(lead_in)
  started = await Window.next_frame()
  loop {
    remaining = 1.0 - ((await Window.next_frame()) - started) / milliseconds
    if remaining <= 0.0 { break }
    @clock = to - (F64(to - from) * remaining * remaining).ceil().to_int_clamped(0, to - from)
  }

  @clock = none
  settle()
}

// Just after a verdict appears unasked, a press was probably meant for the control that it
// replaced.
pub live is_settling = settle.running

pub action settle() {
  restart if running

  await sleep(750ms)
}

pub fn stop() {
  play.stop()
  @clock = none
}
