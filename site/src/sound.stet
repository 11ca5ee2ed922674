// A few notes, as if on a harp, for each thing that happens.
import browser
import icons { Icon }
import storage
import ./game
import ./rules/evening { Phase }
import ./rules/rides { Outcome }

// If this can't be saved it still lasts the visit, which isn't worth a notice over the controls.
live is_on = storage.slot("sound", true, shows_notice: false)

// A browser allows sound only after a click or a key press, so this is made for the first note.
var audio: AudioContext? = none

// The notes are in semitones above the D by middle C, and `beat` is the seconds between them.
data Tune { notes: List<Int>, beat: F64 }

const crossing_air: List<Int> = [
  0, 4, 7, 9, 12, 9, 7, 4, 7, 9, 12, 14, 16, 14, 12, 9, 12, 16, 19, 16, 14, 12, 9, 7, 12,
]

table tune_for(phase: Phase) -> Tune? {
  :bolting            => Tune { notes: [6, 0, -6], beat: 0.07 }
  :shifted(_, _)      => Tune { notes: [0, 4, 7, 12, 16, 19, 24], beat: 0.09 }
  // Honest offers and tricks sound alike.
  :offering(_)        => Tune { notes: [0, 7, 10, 14], beat: 0.28 }
  :riding(verdict, _) => if verdict.outcome == :crossed { Tune { notes: crossing_air, beat: 0.33 } } else { none }
  :judged(verdict)    => closing_tune(verdict.outcome)
  :leaving            => Tune { notes: [12, 9, 7, 4, 0], beat: 0.4 }
  else                => none
}

table closing_tune(outcome: Outcome) -> Tune {
  :soaked                              => Tune { notes: [19, 15, 12, 6, 3, 0, -6, -12], beat: 0.05 }
  :snubbed                             => Tune { notes: [7, 3, 2], beat: 0.3 }
  :saw_through or :carried or :crossed => Tune { notes: [0, 7, 12, 16], beat: 0.1 }
}

task mark_phases {
  restart on game.tonight.phase

  play(tune_for(game.tonight.phase) else return)
}

task mark_lessons {
  restart on game.tonight.lessons.size

  lesson = game.tonight.lessons.last() else return
  play(Tune { notes: if lesson.behavior.is_lesson { [12, 19] } else { [-4, -5] }, beat: 0.11 })
}

fn play(tune: Tune) {
  if not @is_on.value { return }
  if @audio is none and window.supports("AudioContext") { @audio = AudioContext() }
  context = @audio else return
  for index, note in tune.notes {
    pluck(context, note, context.current_time + F64(index) * tune.beat)
  }
}

fn pluck(context: AudioContext, note: Int, start: F64) {
  tone = OscillatorNode(context, frequency: 293.66 * (F64(note) / 12.0).exp2(), type: :triangle)
  volume = GainNode(context, gain: 0.0)
  volume.gain.set_value_at_time(0.0, start)
  volume.gain.linear_ramp_to_value_at_time(0.11, start + 0.01)
  volume.gain.exponential_ramp_to_value_at_time(0.001, start + 1.4)
  tone.connect(volume)
  volume.connect(context.destination)
  tone.start(start)
  tone.stop(start + 1.4)
}

// Closing the context silences a tune that's still playing.
action switch() {
  overlap if running

  @is_on.set(not @is_on.value)
  if @audio.take() is some(context) { await context.close() }
}

pub view Switch() {
  <button aria-label={if @is_on.value { "Mute" } else { "Unmute" }} on.click={switch()}>
    <Icon name={if @is_on.value { icons.volume_2 } else { icons.volume_x }}/>
  </button>
}
