// The cards that open and close an evening.
import ./controls
import ./game
import ./hud { SaveWarning }
import ./rules/habits { Behavior }
import ./rules/play
import ./rules/rides { Outcome }

fn begin() {
  controls.relax()
  play.begin_evening()
}

pub view Title() {
  <section class="title">
    <h1><small>"Gentling"</small> " the Kelpie"</h1>
    <p>
      "Each dusk a water horse comes ashore. Your nearness, your pace and your gaze all press on it, and "
      <strong>"it learns whatever it was doing when you eased off."</strong>
    </p>
    if game.tonight.bond.evenings == 0 {
      <p>"It will offer you a ride. Look it over first."</p>
    } else {
      <p>
        "After {Int(game.tonight.bond.evenings).with_noun("evening", "evenings")}, it knows your step."
      </p>
    }
    <SaveWarning/>
    <button class="primary" autofocus on.click={begin()}>"Go down to the shore"</button>
  </section>
}

table parting(outcome: Outcome?) -> Str {
  some(:soaked)  => "You squelch home. Behind you, the loch sounds very much as if it's laughing."
  some(:crossed) => "You have gentled the kelpie. It will still come ashore at dusk, now for the company."
  else           => "The ripples close over its ears, and you walk home by lantern."
}

view Change(label: Str, amount: Int, is_welcome: Bool) {
  <li class.unwelcome={not is_welcome}>
    "{label} {if amount < 0 { "−" } else { "+" }}{amount.abs()}"
  </li>
}

pub view Nightfall() {
  live trust_change = game.tonight.bond.trust - game.tonight.trust_at_dusk

  <section class="dock panel story" aria-label="Nightfall">
    <h2>"The end of evening {game.tonight.bond.evenings}"</h2>
    <p>{parting(game.tonight.phase.verdict()?.outcome)}</p>
    <ul class="changes">
      <Change label="Trust" amount={@trust_change} is_welcome={@trust_change > 0}/>
      for behavior in Behavior.all if game.tonight.taught(behavior) > 0 {
        <Change
          label={behavior.title}
          amount={game.tonight.taught(behavior)}
          is_welcome={behavior.is_lesson}
        />
      }
    </ul>
    if game.tonight.lessons.is_empty() and not game.tonight.bond.is_schooled() {
      <p>"It learned nothing tonight. Press until it feels you, and then ease off."</p>
    }
    <SaveWarning/>
    <div class="buttons">
      <button class="primary" autofocus on.click={begin()}>"Come back tomorrow"</button>
    </div>
  </section>
}
