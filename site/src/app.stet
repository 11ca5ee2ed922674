// Gentling the Kelpie: a game of pressure and release, on the shore of a loch.
import ./cards
import ./controls
import ./game
import ./hud
import ./stage { Stage }

view Page() {
  <main class="dark" on.keydown={controls.press_key(event)} on.keyup={controls.release_key(event)}>
    <Stage/>
    if game.tonight.phase == :waiting { <cards.Title/> }
    if game.is_afoot {
      <hud.Progress/>
      <hud.Dock/>
    }
  </main>
}
