// A knock as the listener would hear it, at its true speed.
import browser
import ../rules/reflection { Path }
import ../rules/timing { Journey }

// The share of the sound's pressure that a hard surface gives back.
const reflectance = 0.9

// The knock is played by itself, and this many seconds later with its reflections.
const pause = 0.8

pub data Knock { seconds: F64, volume: F64 }

// The paths are all between the same two people. In the open hall, something may be between them.
pub fn has_direct_sound(paths: [Path]) -> Bool {
  paths.first() is some(path) and reflection.is_in_sight(path.speaker, path.listener)
}

fn knocks(paths: [Path]) -> List<Knock> {
  var played: List<Knock> = [Knock { seconds: 0.0, volume: 1.0 }]
  if has_direct_sound(paths) { played.push(Knock { seconds: pause, volume: 1.0 }) }
  for path in paths {
    journey = Journey(path)
    played.push(Knock {
      seconds: pause + F64(journey.delay_ms) / 1000.0,
      volume: reflectance * F64(journey.direct) / F64(journey.full()),
    })
  }

  played
}

pub action listen(paths: List<Path>) {
  skip if running

  if Loudspeaker.play(knocks(paths)) { await sleep(1.4s) }
}

// This is a port so that a test can hear what's played. `play` is false if there's no sound.
pub port Loudspeaker {
  play(played: [Knock]) -> Bool
}

pub data WebAudio {}

pub WebAudio is Loudspeaker {
  fn play(self, played: [Knock]) -> Bool { schedule(played) }
}

// A browser allows sound only after a click or a key press, so this is made when it's first needed.
var audio: AudioContext? = none

fn schedule(played: [Knock]) -> Bool {
  if @audio is none and window.supports("AudioContext") { @audio = AudioContext() }
  context = @audio else return false
  start = context.current_time + 0.1
  for knock in played { sound(context, start + knock.seconds, 0.25 * knock.volume) }

  true
}

// It's over in a few milliseconds, so that a late copy stands apart from it.
fn sound(context: AudioContext, time: F64, volume: F64) {
  tone = OscillatorNode(context, frequency: 1100, type: :triangle)
  gain = GainNode(context)
  tone.frequency.set_value_at_time(1100, time)
  tone.frequency.exponential_ramp_to_value_at_time(400, time + 0.04)
  gain.gain.set_value_at_time(volume, time)
  gain.gain.exponential_ramp_to_value_at_time(volume / 500.0, time + 0.05)
  tone.connect(gain)
  gain.connect(context.destination)
  tone.start(time)
  tone.stop(time + 0.05)
}
