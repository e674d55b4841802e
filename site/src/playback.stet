// The race's clock. The race is already decided when it starts, and this only plays it back.
import ./session

// The clock starts below zero, which holds the balls at the top for a moment.
const start_ms = -800.0
const slow_motion = 0.75

pub var clock_ms = start_ms
pub var is_playing = true

// Whether the race has been seen to its end. This stays true while it's watched again.
pub var has_result = false

pub live end_ms = if session.race is some(race) {
  F64(max(race.yours.total_ms(), race.rivals.total_ms()))
} else {
  0.0
}

task run_clock {
  run while session.race is not none and @is_playing

  var last_frame = await Window.next_frame()
  while @clock_ms < @end_ms {
    now = await Window.next_frame()

    // A hidden tab gets no frames, and the race waits for it.
    @clock_ms = min(@clock_ms + min(now - last_frame, 250.0) * slow_motion, @end_ms)
    last_frame = now
  }

  finish()
}

pub fn finish() {
  @clock_ms = @end_ms
  @is_playing = false
  @has_result = true
  session.note_result_shown()
}

pub fn rewind() {
  @clock_ms = start_ms
  @is_playing = true
}

pub fn pause_at(ms: Int) {
  @clock_ms = F64(ms)
  @is_playing = false
}

pub fn reset() {
  rewind()
  @has_result = false
}
