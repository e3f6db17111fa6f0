// The sounds, which are all filtered noise. They're off until they're asked for.
import browser
import shading { random }

import ./session

const noise_samples = 1 << 17

// `pitch` is the middle of the band that's let through, and `focus` is how narrow that is.
pub table Sound | pitch: F64 | focus: F64 | loudness: F64 | fade_seconds: F64 {
  rumble        | 60.0       | 1.2        | 2.2           | 0.4
  hiss          | 5200.0     | 0.6        | 0.16          | 0.7
  crunch        | 900.0      | 0.8        | 0.6           | 0.09
  pop           | 260.0      | 3.0        | 1.2           | 0.06
  clink         | 2600.0     | 30.0       | 5.0           | 0.03
  thud          | 140.0      | 2.0        | 3.0           | 0.04
  splash        | 1700.0     | 0.9        | 0.35          | 0.16
  slurp         | 480.0      | 7.0        | 2.4           | 0.22
  plop          | 110.0      | 3.0        | 4.0           | 0.12
}

// There's a volume for each sound, in order.
data Mixer { context: AudioContext, volumes: List<GainNode> }

// A browser allows sound only after a click or a key press, so this is made when it's turned on.
var mixer: Mixer? = none

pub var is_on = false

pub fn toggle() {
  if @mixer is none and window.supports("AudioContext") { @mixer = make_mixer() }
  @is_on = not @is_on and @mixer is not none
}

pub fn play(sound: Sound, level: F64 = 1.0) {
  // It starts the sound if the sound is on and the page isn't paused, and never otherwise.
  claim Speaker.start.calls.size == if old @is_on and not old session.is_paused { 1 } else { 0 }

  if not @is_on { return }
  if session.is_paused { return }
  Speaker.start(sound, level)
}

// This is a port so that a test can hear what's played.
pub port Speaker {
  start(sound: Sound, level: F64)
}

pub data WebSpeaker {}

pub WebSpeaker is Speaker {
  // A sound dies away unless it's played again, so a paused or hidden page falls silent by itself.
  fn start(self, sound: Sound, level: F64) {
    desk = audio.mixer else return
    (gain, now) = (desk.volumes[Int(sound)].gain, desk.context.current_time)
    gain.cancel_scheduled_values(now)
    gain.set_target_at_time(sound.loudness * level, now, sound.fade_seconds / 10.0)
    gain.set_target_at_time(0, now + sound.fade_seconds / 3.0, sound.fade_seconds)
  }
}

fn make_mixer() -> Mixer {
  context = AudioContext()
  buffer = AudioBuffer(length: noise_samples, sample_rate: context.sample_rate)
  buffer.copy_to_channel(List.filled_by(noise_samples, i => random(i) * 2 - 1), 0)
  noise = AudioBufferSourceNode(context, buffer: buffer, loop_value: true)
  var volumes = List<GainNode>()
  for sound in Sound.all {
    band = BiquadFilterNode(context, type: :bandpass, frequency: sound.pitch, q: sound.focus)
    volume = GainNode(context, gain: 0)
    noise.connect(band)
    band.connect(volume)
    volume.connect(context.destination)
    volumes.push(volume)
  }

  noise.start()
  Mixer { context, volumes }
}
