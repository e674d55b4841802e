// Galileo is said to have hung bells along his ramp, to hear a ball speed up. Here each ball rings
// one at the end of every section, and yours are an octave higher.
import browser
import ./motion
import ./physics { Run }
import ./playback
import ./session

// A rising pentatonic scale, in hertz.
const notes = [261.63, 293.66, 329.63, 392.0, 440.0, 523.25, 587.33, 659.25]

pub var is_on = false

// A browser allows sound only after a click, so this is made when the sound is first turned on.
var audio: AudioContext? = none

live your_bells = bells_passed(session.race?.yours)
live rivals_bells = bells_passed(session.race?.rivals)
live turn_count = session.current.turns.size

pub fn toggle() {
  @is_on = not @is_on
  if @audio is none and window.supports("AudioContext") { @audio = AudioContext() }
  ring(notes[5])
}

fn bells_passed(run: read Run?) -> Int {
  started = run else return 0
  motion.along_at(started, playback.clock_ms).floor().to_int_clamped()
}

task ring_yours {
  restart on @your_bells

  if @your_bells > 0 { ring(2.0 * notes[@your_bells - 1]) }
}

task ring_rivals {
  restart on @rivals_bells

  if @rivals_bells > 0 { ring(notes[@rivals_bells - 1]) }
}

// A steeper drop lands with a deeper knock.
task knock {
  restart on @turn_count

  if session.current.turns.last() is some(turn) { ring(notes[6 - turn.roll], seconds: 0.15) }
}

fn ring(frequency: F64, seconds: F64 = 0.7) {
  if not @is_on { return }
  context = @audio else return
  now = context.current_time
  volume = GainNode(context)
  volume.gain.set_value_at_time(0.15, now)
  volume.gain.exponential_ramp_to_value_at_time(0.001, now + seconds)
  volume.connect(context.destination)

  tone = OscillatorNode(context, frequency: frequency, type: :triangle)
  tone.connect(volume)
  tone.start(now)
  tone.stop(now + seconds)
}
