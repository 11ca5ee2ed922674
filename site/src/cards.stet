// The cards that open and close an evening.
import ./controls
import ./game

fn begin() {
  controls.relax()
  game.begin_evening()
}

pub view Title() {
  <section class="title">
    <h1><small>"Gentling"</small> " the Kelpie"</h1>
    <p>
      "Each dusk a water horse comes ashore. Your nearness, your pace and your gaze all press on it, and "
      <strong>"it learns whatever it was doing when you eased off."</strong>
    </p>
    <p>"It will offer you a ride. Look it over first."</p>
    <button class="primary" autofocus on.click={begin()}>"Go down to the shore"</button>
  </section>
}
