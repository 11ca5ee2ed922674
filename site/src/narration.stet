// What the page says about an evening.
import ./rules/evening { Evening }

// The picture in words, for someone who can't see it.
pub fn description(evening: Evening) -> Text {
  kelpie = evening.kelpie
  meters = kelpie.distance_to(evening.player).to_fixed(0)
  side = if kelpie.position.x < evening.player.position.x { "left" } else { "right" }
  match evening.phase {
    :waiting => "A pale horse with a mane of weed stands in the shallows of a loch at dusk."
    :arriving => "The kelpie is wading ashore."
    :working => "The kelpie is {meters} meters to your {side}, {kelpie.behavior.doing}."
    :bolting | :leaving => "The kelpie is going into the loch."
    :sidling(_) => "The kelpie is sidling up to you."
    :offering(offer) =>
      "The kelpie offers you its back. {offer.signs().map(sign => sign.title).join(". ")}."
    :riding(_, _) => "You are riding the kelpie."
    :judged(_) | :over => "The loch, under the moon."
  }
}
