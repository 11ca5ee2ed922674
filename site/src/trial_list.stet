// The list from which a trial is started. The evening waits while it's open.
import icons { Icon }
import widgets/shortcuts { Command }
import ./coaching
import ./controls
import ./game
import ./pause { Reading }
import ./rules/attempts
import ./rules/play
import ./rules/trials { Trial }

pub const commands: List<Command<Reading>> = [
  Command { id: :trial_list, label: "Ask for a trial", keys: "t" },
]

var listener = shortcuts.Listener()

fn open() {
  if game.tonight.phase is not :on_trial(_, _) { pause.open(:trial_list) }
}

pub fn press_key(event: KeyEvent) {
  if @listener.press(event, commands) == :trial_list and not event.repeat { open() }
}

fn start(trial: Trial) {
  play.start_trial(trial)
  pause.close()
}

pub view Opener() {
  <controls.ThumbButton aria-label="Trial" aria-haspopup="dialog" on.press={open()}>
    <Icon name={icons.flag}/>
    "Trial" <kbd>"T"</kbd>
  </controls.ThumbButton>
}

pub view TrialList() {
  <pause.Dialog class="trial-list" aria-label="Trials" heading="Three trials">
    <ul>
      for trial in Trial.all { <Entry trial={trial}/> }
    </ul>
  </pause.Dialog>
}

view Entry(trial: Trial) {
  live bond = game.tonight.bond
  live obstacles = attempts.obstacles(game.tonight, trial)
  live best = @bond.best_times.ms(trial).map(ms => "Best: {coaching.seconds(ms)} s")

  <li>
    <h3>{trial.title}</h3>
    <button
      class="primary"
      aria-label="Start {trial.title}"
      disabled={not @obstacles.is_empty()}
      on.click={start(trial)}
    >
      "Start"
    </button>
    <p class="times">
      "Allowed: {F64(trial.attention_ms(@bond.habits)) / 1000.0} s · {@best else "Not yet passed"}"
    </p>
    <p>{coaching.request(trial)}</p>
    if not @obstacles.is_empty() {
      <p class="missing">
        {@obstacles.map(obstacle => coaching.missing(obstacle, trial, game.tonight)).join(" ")}
      </p>
    }
  </li>
}
