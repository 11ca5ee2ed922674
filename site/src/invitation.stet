// The question of a ride, and what came of the answer.
import widgets/shortcuts { Command }
import ./game
import ./portrait { Portrait }
import ./rules/play
import ./rules/rides { Outcome, Verdict }

pub const answers: List<Command<Bool>> = [
  Command { id: true, label: "Accept a ride", keys: "y" },
  Command { id: false, label: "Refuse a ride", keys: "n" },
]

var listener = shortcuts.Listener()

// A key that was held down before the offer isn't an answer to it.
pub fn press_key(event: KeyEvent) {
  if @listener.press(event, answers) is some(is_accepted) and not event.repeat {
    play.answer(is_accepted)
  }
}

// This view isn't given the offer, so it can't give anything away.
pub view Question() {
  live is_new = not rides.awaits_answer(game.tonight)

  <section class="dock panel story question" aria-label="An offer">
    <h2 role="alert">"It offers you its back"</h2>
    <p>
      "Study its "
      <strong>"ears"</strong>
      ", its "
      <strong>"tail"</strong>
      " and its "
      <strong>"weight"</strong>
      ". If one looks tense or restless, that may only be midges. If two do, it's a trick."
    </p>
    <div class="buttons">
      <button aria-label="Climb on" disabled={@is_new} on.click={play.answer(true)}>
        "Climb on" <kbd>"Y"</kbd>
      </button>
      <button aria-label="Not this time" disabled={@is_new} on.click={play.answer(false)}>
        "Not this time" <kbd>"N"</kbd>
      </button>
    </div>
  </section>
}

table headline(outcome: Outcome) -> Str {
  :soaked      => "Drookit!"
  :saw_through => "You saw through it"
  :snubbed     => "It meant it"
  :carried     => "An honest ride"
  :crossed     => "Across the loch"
}

table tale(outcome: Outcome) -> Str {
  :soaked      => "It was a trick. You're soaked to the bone, and it thinks the less of you."
  :saw_through => "It was a trick. It snorts, and respects you for knowing."
  :snubbed     => "The offer was honest, and its feelings are hurt."
  :carried     => "It carries you along the shore, and sets you down dry."
  :crossed     => "It runs on the water as if it were turf, and not one drop touches you."
}

table in_words(warnings: Int) -> Str {
  0    => "no warnings"
  1    => "only one warning"
  2    => "two warnings"
  else => "three warnings"
}

pub view Reckoning(verdict: Verdict) {
  <section class="dock panel story reckoning" aria-label="What came of it">
    <h2>{headline(verdict.outcome)}</h2>
    <p role="status">"{tale(verdict.outcome)} It showed {in_words(verdict.offer.warnings())}."</p>
    <ul class="signs">
      for sign in verdict.offer.signs() { <Portrait sign={sign}/> }
    </ul>
    <div class="buttons">
      <button class="primary" autofocus on.click={play.carry_on()}>"Carry on"</button>
    </div>
  </section>
}
