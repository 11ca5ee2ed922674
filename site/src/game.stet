// The evening that's being played, as the page sees it. Only rules/play.stet can change it.
import ./rules/play

pub live tonight = play.tonight

// Whether the player has the controls, which wait with them while the kelpie shows a shape.
pub live is_afoot =
  @tonight.phase is :arriving | :working | :on_trial(_, _) | :shifted(_, _) | :bolting | :leaving
