// Gentling the Kelpie: a game of pressure and release, on the shore of a loch.
import icons { Icon }
import widgets/dialog
import ./cards
import ./controls
import ./game
import ./hud
import ./invitation
import ./notebook { Notebook }
import ./pause
import ./rules/attempts
import ./rules/bond { Bond }
import ./rules/evening { Evening }
import ./rules/habits { Habits }
import ./rules/offer { Offer }
import ./rules/rides
import ./sound
import ./stage { Stage }
import ./trial_list { TrialList }

// No handler teaches the kelpie, passes a trial or makes up its mind, except by letting a moment
// pass.
claim never uses Habits.reinforce except [Evening.advance]
claim never uses Bond.pass except [Evening.advance]
claim never uses Offer.decide except [Evening.advance]

// Nor does one take a step of the evening out of turn.
claim never uses Evening.break_off except [Evening.advance]
claim never uses rides.sidle except [Evening.advance]
claim never uses rides.ride except [Evening.advance]
claim never uses attempts.judge except [Evening.advance]
claim never uses Evening.resume_work except [Evening.advance, rides.carry_on]

fn press_key(event: KeyEvent) {
  if not game.is_afoot { return invitation.press_key(event) }
  controls.press_key(event)
  trial_list.press_key(event)
}

view Page() {
  <main class="dark" on.keydown={press_key(event)} on.keyup={controls.release_key(event)}>
    <Stage/>
    match game.tonight.phase {
      :waiting => <cards.Title/>
      :offering(_) => <invitation.Question/>
      :judged(verdict) => <invitation.Reckoning verdict={verdict}/>
      :over(_) => <cards.Nightfall/>
      else => {}
    }
    if game.is_afoot {
      <hud.Progress/>
      <hud.Dock/>
    }
    <Tools/>
    if pause.reading == :notebook { <Notebook/> }
    if pause.reading == :trial_list { <TrialList/> }
    <dialog.ConfirmDialog/>
  </main>
}

view Tools() {
  <div class="tools">
    <button aria-label="Notebook" on.click={notebook.open()}>
      <Icon name={icons.book_open}/>
      <span class="wide-only">"Notebook"</span>
    </button>
    <sound.Switch/>
  </div>
}
