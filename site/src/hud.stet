// The figures that are shown during an evening.
import icons { Icon }
import ./coaching
import ./controls
import ./game
import ./narration
import ./rules/bond { crossing_trust }
import ./rules/evening { daylight_ms }
import ./rules/habits { Behavior, learned_strength }
import ./rules/play
import ./rules/pressure { noticed_pressure }
import ./rules/trials { Trial }
import ./trial_list

// A figure out of a hundred, with a notch at its goal if it has one.
pub view Bar(label: Str, amount: Int, goal: Int? = none) {
  <div
    class="bar"
    class.reached={goal is some(needed) and amount >= needed}
    class.vice={goal is none}
  >
    <dt>{label}</dt>
    <dd>
      <span class="track">
        <span class="fill" style.width="{amount}%"></span>
        if goal is some(needed) { <span class="notch" style.left="{needed}%"></span> }
      </span>
      <span class="number">"{amount}"</span>
    </dd>
  </div>
}

pub view SaveWarning() {
  if play.is_unsaved {
    <p class="unsaved" role="alert">"Your progress can't be saved on this device."</p>
  }
}

// In a short window it folds down to its heading and the trust. A tall one has no button to fold
// it.
pub view Progress() {
  var is_unfolded = false

  // The reason for a failure makes the controls too tall to leave room for the whole of it.
  live is_folded = not @is_unfolded or coaching.fresh_failure(game.tonight) is not none
  live seconds_left = max(0, daylight_ms - game.tonight.elapsed_ms).ceil_div(1000)

  <section class="progress panel" class.folded={@is_folded} aria-label="Progress">
    <header>
      <h2>"Evening {game.tonight.bond.evenings}"</h2>
      <p>"It's {game.tonight.mood.name} · {@seconds_left}s of light"</p>
    </header>
    <controls.ThumbButton
      class="fold"
      aria-label="Lessons and goal"
      aria-expanded={not @is_folded}
      on.press={@is_unfolded = not @is_unfolded}
    >
      <Icon name={if @is_folded { icons.chevron_down } else { icons.chevron_up }}/>
    </controls.ThumbButton>
    <dl>
      <Bar label="Trust" amount={game.tonight.bond.trust} goal={crossing_trust}/>
      for behavior in Behavior.all if behavior.is_lesson {
        <Bar
          label={behavior.title}
          amount={game.tonight.bond.habits.strength(behavior)}
          goal={learned_strength}
        />
      }
    </dl>
    <ul class="passes" aria-label="Trials">
      for trial in Trial.all {
        is_passed = game.tonight.bond.has_passed(trial)
        <li class.passed={is_passed}>
          <Icon name={if is_passed { icons.circle_check } else { icons.circle_dashed }}/>
          {trial.title}
          <span class="sr-only">
            if is_passed { "passed" } else { "not yet passed" }
          </span>
        </li>
      }
    </ul>
    <p class="goal">{narration.goal(game.tonight.bond)}</p>
    <SaveWarning/>
  </section>
}

// The bands are too little pressure to notice, enough to work with, and enough to frighten.
view Gauge() {
  live pressure = game.tonight.tension.pressure
  live tolerance = game.tonight.tolerance()

  <div
    class="gauge {game.tonight.nerves().name}"
    role="meter"
    aria-label="Pressure"
    aria-valuenow={@pressure}
  >
    <span style.width="{noticed_pressure}%">"Unfelt"</span>
    <span style.width="{@tolerance - noticed_pressure}%">"Felt"</span>
    <span style.width="{100 - @tolerance}%">"Fear"</span>
    <i style.left="{@pressure}%"></i>
  </div>
}

view Attention(trial: Trial, spent_ms: Int) {
  live allowed_ms = trial.attention_ms(game.tonight.bond.habits)
  live left_ms = @allowed_ms - spent_ms

  <div class="attention" class.vice={@left_ms < 3000} role="timer">
    "Attention {coaching.seconds(@left_ms)} s"
    <span class="track">
      <span class="fill" style.width="{100.0 * F64(@left_ms) / F64(@allowed_ms)}%"></span>
    </span>
  </div>
}

pub view Dock() {
  <section class="dock panel" aria-label="Controls">
    <p class="advice" role="status">{narration.advice(game.tonight)}</p>
    <div class="meters">
      <Gauge/>
      if game.tonight.phase is :on_trial(step, spent_ms) {
        <Attention trial={step.trial()} spent_ms={spent_ms}/>
      } else {
        <trial_list.Opener/>
      }
    </div>
    <controls.Buttons/>
  </section>
}
