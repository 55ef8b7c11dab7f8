// The kitchen's sounds, which are all made from a falling tone and a burst of noise.
import browser
import random
import ./kitchen/kitchen { Cue }

pub var is_on = true

var speaker: Speaker? = none

data Speaker { context: AudioContext, noise: AudioBuffer }

pub fn toggle() {
  @is_on = not @is_on
  wake()
}

// A browser allows sound to start only during a click or a key press.
pub action wake() {
  overlap if running

  if not @is_on or not window.supports("AudioContext") { return }
  if @speaker is none { @speaker = new_speaker() }
  if @speaker is some(speaker) and speaker.context.state != :running {
    // If it refuses, the next press will ask again.
    await speaker.context.resume() catch _ { return }
  }
}

fn new_speaker() -> Speaker {
  length = 88_200
  noise = AudioBuffer(length: length, sample_rate: 44_100)
  var rng = random.new(1)
  noise.copy_to_channel(List.filled_by(length, _ => F32(rng.float() * 2.0 - 1.0)), 0)
  Speaker { context: AudioContext(), noise }
}

// Sounds that were sent to a context that isn't running would all play at once when it started.
fn working_speaker() -> Speaker? {
  found = try @speaker
  if @is_on and found.context.state == :running { found } else { none }
}

pub fn play(cue: Cue) {
  out = working_speaker() else return
  match cue {
    :touch(:hand, _) => {
      out.thump(150.0 + F64(Random.below(50)), 0.4)
      out.hiss(900.0, 0.35, 0.09)
    }
    :touch(:fingertip, _) => out.thump(300.0, 0.15)
    :touch(:water, _) => out.thump(700.0 + F64(Random.below(500)), 0.05)
    :touch(:flour, _) => out.hiss(3000.0, 0.06, 0.25)
    :slap => {
      out.thump(130.0, 0.5)
      out.hiss(1400.0, 0.8, 0.14)
      out.hiss(6000.0, 0.2, 2.0)
    }
    :press_on => {
      out.thump(170.0, 0.08)
      out.hiss(5000.0, 0.06, 0.3)
    }
    :fall => out.hiss(350.0, 0.8, 1.6)
  }
}

// The oven crackles about a dozen times a second.
pub fn crackle(seconds: F64) {
  out = working_speaker() else return
  if F64(Random.below(1000)) < 12_000.0 * seconds {
    out.hiss(2000.0 + F64(Random.below(5000)), 0.02 + F64(Random.below(10)) / 100.0, 0.05)
  }
}

fn Speaker.thump(self, pitch: F64, volume: F64) {
  tone = OscillatorNode(@context)
  tone.frequency.set_value_at_time(pitch, @context.current_time)
  tone.frequency.exponential_ramp_to_value_at_time(pitch / 3.0, @context.current_time + 0.16)
  @sound(tone, tone, volume, 0.16)
}

fn Speaker.hiss(self, pitch: F64, volume: F64, seconds: F64) {
  source = AudioBufferSourceNode(@context, buffer: @noise)
  band = BiquadFilterNode(@context, frequency: pitch, type: :bandpass)
  source.connect(band)
  @sound(source, band, volume, seconds)
}

fn Speaker.sound(
  self,
  source: AudioScheduledSourceNode,
  output: AudioNode,
  volume: F64,
  seconds: F64,
) {
  now = @context.current_time
  fade = GainNode(@context)
  fade.gain.set_value_at_time(volume, now)
  fade.gain.exponential_ramp_to_value_at_time(0.001, now + seconds)
  output.connect(fade)
  fade.connect(@context.destination)
  source.start(now)
  source.stop(now + seconds)
}
