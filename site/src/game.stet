// The evening that's being played, as the page sees it. Only rules/play.stet can change it.
import ./rules/play

pub live tonight = play.tonight
pub live is_afoot = @tonight.phase.is_afoot()
