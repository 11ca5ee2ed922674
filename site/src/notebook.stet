// The player's notebook. The evening waits while it's open.
import widgets/dialog
import widgets/shortcuts
import widgets/tabs
import ./controls
import ./game
import ./hud { Bar }
import ./invitation
import ./pause
import ./portrait { Portrait, ShapePortrait }
import ./rules/bond { Bond, crossing_trust }
import ./rules/habits { Behavior, learned_strength }
import ./rules/play
import ./rules/signs { Part, Sign }
import ./rules/trials { BestTimes, Trial, opening_strength }
import ./trial_list

table Chapter | title: Str {
  method      | "How to play"
  signs       | "Signs"
  shapes      | "Shapes"
  habits      | "Habits"
}

var chapter = Chapter.method

pub fn open() {
  if game.tonight.phase is :offering(_) { @chapter = :signs }
  pause.open(:notebook)
}

pub view Notebook() {
  <pause.Dialog class="notebook" aria-label="Your notebook" heading="Your notebook">
    <tabs.Tabs
      id="chapters"
      aria-label="Chapters"
      items={Chapter.all}
      selected={@chapter}
      on.select={@chapter = value}
    >
      view label(item) { {item.title} }
    </tabs.Tabs>
    <tabs.Panel id="chapters">
      match @chapter {
        :method => <Method/>
        :signs => <KnownSigns known={game.tonight.bond.known_signs}/>
        :shapes => <KnownShapes best_times={game.tonight.bond.best_times}/>
        :habits => <Record bond={game.tonight.bond}/>
      }
    </tabs.Panel>
  </pause.Dialog>
}

view Method() {
  <div class="two-pages">
    <ol>
      <li>
        <strong>"Press. "</strong>
        "It feels you more when you're near, when you hurry toward it, and when you look at it. "
        "Standing behind it, or between it and the loch, presses harder still."
      </li>
      <li>
        <strong>"Wait. "</strong>
        "Hold the pressure until the ring under it fills, and it does something that you want. "
        "Too much will send it bolting."
      </li>
      <li>
        <strong>"Ease off. "</strong>
        "Back away or look away. It learns whatever it's doing at that moment, good or bad."
      </li>
      <li>
        <strong>"Come back. "</strong>
        "It takes in only so much in one evening. Bring all three lessons to {learned_strength} "
        "and its trust to {crossing_trust}."
      </li>
      <li>
        <strong>"Ask. "</strong>
        "Each lesson opens a trial at {opening_strength}. Pass all three as well, "
        "and an honest ride will take you across the loch."
      </li>
    </ol>
    <div>
      <p>"Walk with the arrow keys or W, A, S and D, or press and hold on the beach."</p>
      <shortcuts.Sheet commands={controls.beach_commands}/>
      <shortcuts.Sheet commands={trial_list.commands}/>
      <shortcuts.Sheet commands={invitation.answers}/>
      <p>"You'll bring the brush once it has learned to stand."</p>
    </div>
  </div>
}

view KnownSigns(known: [Sign]) {
  <p>
    "You've noted {known.size} of its {Sign.all.size} signs. "
    "A trick always shows two warnings or more, and an honest offer never does."
  </p>
  <div class="three-pages">
    for part in Part.all {
      <ul class="signs" aria-label={part.title}>
        for sign in Sign.all if sign.part == part {
          if known.has(sign) {
            <Portrait sign={sign}/>
          } else {
            <li class="sign unknown">
              <span aria-hidden="true">"?"</span><p>"{part.title}: not yet noted"</p>
            </li>
          }
        }
      </ul>
    }
  </div>
}

view KnownShapes(best_times: BestTimes) {
  <p>"For each trial that you pass, it shows you another of its shapes."</p>
  <ul class="signs">
    for trial in Trial.all {
      if best_times.ms(trial) is some(best_ms) {
        <ShapePortrait trial={trial} best_ms={best_ms}/>
      } else {
        <li class="sign unknown">
          <span aria-hidden="true">"?"</span><p>"{trial.title}: not yet passed"</p>
        </li>
      }
    }
  </ul>
}

view Record(bond: Bond) {
  <div class="two-pages">
    <dl class="strengths">
      <Bar label="Trust" amount={bond.trust} goal={crossing_trust}/>
      for behavior in Behavior.all {
        goal = if behavior.is_lesson { some(learned_strength) } else { none }
        <Bar label={behavior.title} amount={bond.habits.strength(behavior)} goal={goal}/>
      }
    </dl>
    <div>
      <p>
        "The stronger a habit, the more it's repeated. The bad ones that you've taught fade a little each night."
      </p>
      <ul class="tally">
        <li>"Evenings on the shore: {bond.evenings}"</li>
        <li>"Offers read rightly: {bond.offers_read_right} of {bond.offers}"</li>
        <li>"Soakings: {bond.soakings}"</li>
      </ul>
      <button on.click={start_over()}>"Start over"</button>
    </div>
  </div>
}

action start_over() {
  skip if running

  detail = "You'll lose its trust, everything it has learned, your trials and your notes."
  if await dialog.confirm(
    "Start over with a wild kelpie?",
    detail: detail,
    accept: "Let it go",
    is_destructive: true,
  ) {
    play.start_over()
    pause.close()
  }
}
