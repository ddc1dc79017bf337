import ./figures { Figure }

// Why a figure is worked out as it is, where its arithmetic doesn't make that plain. `first` is
// the first figure in that arithmetic.
pub fn reason(figure: Figure, first: Figure?) -> Str? {
  if figure is not :weight(_) { return usual_reason(figure) }
  match first {
    some(:as_marked(_)) => "This bowl is made, so nothing changes what it holds."
    some(:remainder(_)) => "The tub is made and can’t grow, so each bowl gets a share by its need."
    some(:typed(:written(_))) => "Its box holds more than its share of a made tub, and keeps that."
    some(:from_stores(_)) => "The stores share out all that the tubs don’t supply."
    else => usual_reason(figure)
  }
}

table usual_reason(figure: Figure) -> Str? {
  :piece(_)                              => "A loaf loses water in the oven, so it goes in heavier than it’s sold."
  :most_per_load(_)                      => "A loaf is never split between two loads."
  :weight(_) or :full_need(_)            => "Its share of the bowl is its share of the whole formula."
  :from_stores(_)                        => "A bowl that goes short still makes its full weight."
  :remainder(_)                          => "What made bowls took, what’s in a box that’s over its share, and any starter that’s kept back or to sell, comes off first."
  :asked(_)                              => "A box that’s over its share keeps what it holds, so it isn’t counted here."
  :loaves_made(_)                        => "Each made load counts for the whole loaves in its dough, less scrapings."
  :margin(_)                             => "A little more than is needed, which is what a rescue can draw on."
  :fresh_feed                            => "If the jar is low, flour and water make up the difference."
  :wanted(_)                             => "Nothing can come out of the bowl, so everything catches up with the worst overpour."
  :for_top_ups(_)                        => "What the bowls hold has left the tub, and an empty box counts as weighed as planned."
  :top_up(_)                             => "Top-ups come before rescues, in the sheet’s order, for as long as the tub lasts."
  :available(_, _)                       => "Each overpour queues by itself, and gets what the turns before it have left."
  :spare(:starter)                       => "What’s kept back or to sell comes off first, so no rescue can reach it."
  :others_short(:starter)                => "What a rescue goes short above that doesn’t count, and nor does what the shop goes short."
  :others_short(_)                       => "What a rescue goes short above that doesn’t count."
  :to_pot                                => "The shop comes ahead of the levains, but can’t have what’s kept back or already poured."
  :tucked(_, _) or :tucked_percent(_, _) => "A scoop from a tub is made of the same things as the whole tub."
  :true_hydration(_)                     => "This counts the flour and water inside starter, levains and soakers too."
  else                                   => none
}
