// The sign's buzz, which fades as its circuits go, and the crack of a cut.
import browser
import storage
import ./play

const full_buzz = 0.022

live preference = storage.slot("sound", true)
pub live is_on = @preference.value

data Speaker { context: AudioContext, buzz: GainNode }

// A browser allows sound only after a click or a key press, so this is made for the first one.
var speaker: Speaker? = none
var is_tab_visible = true

live buzz_level = if @is_on and @is_tab_visible { full_buzz * share_lit() } else { 0.0 }

// The front desk is quiet.
fn share_lit() -> F64 {
  round = play.current else return 0.0
  F64(round.game.live_circuits().size) / F64(round.game.deal.circuit_count)
}

pub fn toggle() { @preference.set(not @is_on) }

pub fn wake() {
  if @speaker is not none or not window.supports("AudioContext") { return }
  context = AudioContext()

  // A transformer on 60 Hz mains hums at twice that.
  hum = OscillatorNode(context, frequency: 120, type: :sawtooth)
  muffler = BiquadFilterNode(context, frequency: 900, type: :lowpass)
  buzz = GainNode(context, gain: 0)
  hum.connect(muffler)
  muffler.connect(buzz)
  buzz.connect(context.destination)
  hum.start()
  @speaker = Speaker { context, buzz }
}

task follow_visibility {
  loop {
    await Window.wait_for(["visibilitychange"])
    @is_tab_visible = Window.is_visible()
  }
}

task set_buzz {
  restart on @buzz_level, @speaker is none

  if @speaker is some(speaker) {
    speaker.buzz.gain.set_target_at_time(@buzz_level, speaker.context.current_time, 0.15)
  }
}

task sound_cuts {
  restart on play.cuts_made

  context = @speaker?.context else return
  round = play.current else return
  if not @is_on { return }
  crackle(context)
  if round.game.outcome() is none { return }

  // The bell at the front desk rings for a person's win, and there are two low notes otherwise.
  is_cheerful = round.game.winner() is some(side) and round.is_person(side)
  ring(context, if is_cheerful { 1319.0 } else { 294.0 }, 0.5)
  ring(context, if is_cheerful { 1760.0 } else { 220.0 }, 0.75)
}

// A harsh tone that jumps about at random sounds like an arc.
fn crackle(context: AudioContext) {
  now = context.current_time
  arc = OscillatorNode(context, type: :square)
  for step in 0..50 {
    arc.frequency.set_value_at_time(
      50 + Random.below(40) * Random.below(40),
      now + 0.007 * F64(step),
    )
  }

  fade_out(context, arc, now, 0.08, 0.4)
}

fn ring(context: AudioContext, frequency: F64, delay: F64) {
  bell = OscillatorNode(context, frequency: frequency, type: :triangle)
  fade_out(context, bell, context.current_time + delay, 0.12, 1.6)
}

fn fade_out(context: AudioContext, tone: OscillatorNode, start: F64, loudness: F64, seconds: F64) {
  volume = GainNode(context)
  volume.gain.set_value_at_time(loudness, start)
  volume.gain.exponential_ramp_to_value_at_time(0.001, start + seconds)
  tone.connect(volume)
  volume.connect(context.destination)
  tone.start(start)
  tone.stop(start + seconds)
}
