// The sound of the bells. The twelve rooms share eight notes, from a scale in which any of them
// ring well together.
import browser
import ./playback
import ./rules/house { Spot }

const pentatonic = [0.0, 2.0, 4.0, 7.0, 9.0]
const most_at_once = 12

pub var is_on = false

// A browser allows sound only after a click or a key press, so this is made when it's turned on.
var audio: AudioContext? = none

pub fn toggle() {
  if @audio is none and window.supports("AudioContext") { @audio = AudioContext() }
  @is_on = not @is_on
}

// A bell sounds when it joins the board, whether a guest rang it or the player did.
task sound_new_bells {
  run while @is_on

  var heard = playback.calls.map(call => call.bell)
  loop {
    await sleep(120ms)
    on_board = playback.calls.map(call => call.bell)
    fresh = on_board.filter(bell => not heard.has(bell))
    for index, bell in fresh[..min(fresh.size, most_at_once)] {
      strike(pitch_of(bell.spot()), F64(index) * 0.05)
    }

    heard = on_board
  }
}

// In hertz. Notes rise to the right along a floor, and each floor starts higher than the one below.
fn pitch_of(spot: Spot) -> F64 {
  step = spot.floor * 3 + spot.bay
  330.0 * 2.0.pow(F64(step / 5) + pentatonic[step % 5] / 12.0)
}

// A small bell's overtone isn't a whole multiple of its note, and dies away sooner.
fn strike(pitch: F64, delay: F64) {
  context = @audio else return
  start = context.current_time + delay
  for (ratio, loudness, seconds) in [(1.0, 0.06, 1.2), (2.76, 0.02, 0.4)] {
    tone = OscillatorNode(context, frequency: pitch * ratio, type: :sine)
    volume = GainNode(context)
    volume.gain.set_value_at_time(loudness, start)
    volume.gain.exponential_ramp_to_value_at_time(0.0005, start + seconds)
    tone.connect(volume)
    volume.connect(context.destination)
    tone.start(start)
    tone.stop(start + seconds)
  }
}

expect pitch_of(house.cellar) == 330.0 and pitch_of(Spot { floor: 1, bay: 2 }) == 660.0
expect Set.of(house.Room.all.map(room => pitch_of(room.spot()).to_fixed(0))).size == 8
