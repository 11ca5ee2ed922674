// Whatever stops play without the player's choosing to stand still: a dialog, or leaving the page.
import icons { Icon }
import widgets/dialog
import ./controls
import ./rules/play

// The evening waits while one of these is open.
pub type Reading = notebook | trial_list

pub var reading: Reading? = none

pub fn open(chosen: Reading) {
  stop_player()
  @reading = chosen
}

pub fn close() { @reading = none }

task stop_on_leaving {
  loop {
    await Window.wait_for(["blur", "visibilitychange"])
    stop_player()
  }
}

// A key that's let go in a dialog or another window is never reported, so everything is let go now.
// Halting from a stride would be a release, so the evening is told that the player didn't choose
// it.
fn stop_player() {
  controls.let_go()
  play.interrupt()
}

pub view Dialog(heading: Str, children: view(), ...dialog) {
  <dialog.Dialog on.close={close()} ...>
    <header>
      <h2>{heading}</h2>
      <button class="icon" aria-label="Close" on.click={close()}>
        <Icon name={icons.x}/>
      </button>
    </header>
    children()
  </dialog.Dialog>
}
