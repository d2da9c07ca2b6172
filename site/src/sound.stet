// The sound of rain and thunder, both made from noise.
import browser
import random
import ./world { Rumble }

const noise_seconds = 4
const rumble_seconds = 6.0

// Tests listen for thunder here.
pub port Speaker {
  play(rumble: Rumble)
}

// Every rumble goes through `thunder`, so that they can all be cut off at once.
type Audio { context: AudioContext, volume: GainNode, thunder: GainNode, noise: AudioBuffer }

// A browser allows sound only after a click or a key press, so this is made at the first of those.
var audio: Audio? = none
pub var is_on = false

// Starts the sound, or brings it back if the device has suspended it, as a phone does for a call.
pub fn wake() {
  if @audio is some(made) {
    if @is_on and made.context.state != :running { resume(made.context) }
    return
  }

  if not window.supports("AudioContext") { return }
  context = AudioContext()
  (volume, limiter) = (GainNode(context), DynamicsCompressorNode(context))
  volume.connect(limiter)
  limiter.connect(context.destination)
  made = Audio { context, volume, thunder: input_to(context, volume), noise: white_noise(context) }
  start_rain(made)
  (@audio, @is_on) = (made, true)
}

pub fn toggle() {
  made = @audio else return wake()
  @is_on = not @is_on
  made.volume.gain.set_target_at_time(
    if @is_on { 1.0 } else { 0.0 },
    made.context.current_time,
    0.05,
  )
  wake()
}

// A device may refuse, or never answer, while its call goes on. The next touch then asks again.
action resume(context: AudioContext) {
  restart if running

  await context.resume() catch _ { return }
}

// A suspended sound's clock stands still, so thunder that was rolling would go on after the call.
task cut_off_thunder {
  run while @audio is some(made)

  loop {
    _ = await made.context.next_statechange()
    if made.context.state != :running and edit @audio is some(current) {
      current.thunder.disconnect()
      current.thunder = input_to(current.context, current.volume)
    }
  }
}

fn input_to(context: AudioContext, volume: GainNode) -> GainNode {
  input = GainNode(context)
  input.connect(volume)
  input
}

fn white_noise(context: AudioContext) -> AudioBuffer {
  length = context.sample_rate.to_int_clamped(1, 400_000) * noise_seconds
  noise = AudioBuffer(length: length, sample_rate: context.sample_rate)
  var rng = random.new(1)
  noise.copy_to_channel(List.filled_by(length, _ => F32(rng.float() * 2.0 - 1.0)), 0)
  noise
}

fn start_rain(made: Audio) {
  source = AudioBufferSourceNode(made.context, buffer: made.noise, loop_value: true)
  hiss = BiquadFilterNode(made.context, type: :bandpass, frequency: 2400, q: 0.4)
  level = GainNode(made.context, gain: 0.035)
  source.connect(hiss)
  hiss.connect(level)
  level.connect(made.volume)
  source.start()
}

pub data BrowserSpeaker {}

pub BrowserSpeaker is Speaker {
  fn play(self, rumble: Rumble) {
    // Thunder that can't be heard now is never heard.
    if sound.audio is some(made) and made.context.state == :running { start_thunder(made, rumble) }
  }
}

// Near thunder opens with a crack, and far thunder is all growl.
fn start_thunder(made: Audio, rumble: Rumble) {
  now = made.context.current_time
  nearness = (F64(rumble.paces) / -350.0).exp()
  source =
    AudioBufferSourceNode(made.context, buffer: made.noise, loop_value: true, playback_rate: 0.3)
  muffle = BiquadFilterNode(made.context, type: :lowpass)
  muffle.frequency.set_value_at_time(260.0 + nearness * 3200.0, now)
  muffle.frequency.exponential_ramp_to_value_at_time(170.0, now + 1.1)
  muffle.frequency.exponential_ramp_to_value_at_time(60.0, now + rumble_seconds)
  level = GainNode(made.context, gain: 0)
  roll(level.gain, (1.6 + nearness) * (if rumble.is_echo { 0.35 } else { 1.0 }), now)
  source.connect(muffle)
  muffle.connect(level)
  level.connect(made.thunder)
  source.start(now, F64(Random.below(noise_seconds * 100)) / 100.0)
  source.stop(now + rumble_seconds)
}

// Thunder starts at once, and dies away in uneven swells.
fn roll(gain: AudioParam, loudness: F64, now: F64) {
  swells = 24
  gain.set_value_at_time(0.0, now)
  gain.linear_ramp_to_value_at_time(loudness, now + 0.02)
  for k in 1..=swells {
    progress = F64(k) / F64(swells)
    swell = F64(35 + Random.below(65)) / 100.0 * (1.0 - progress).powi(2)
    gain.linear_ramp_to_value_at_time(loudness * swell, now + progress * rumble_seconds)
  }
}
