import ./figures { Figure }

// Why a figure is worked out as it is, where its arithmetic doesn't make that plain.
pub table reason(figure: Figure) -> Str? {
  :piece(_)                              => "A loaf loses water in the oven, so it goes in heavier than it’s sold."
  :most_per_load(_)                      => "A loaf is never split between two loads."
  :weight(_)                             => "Its share of the bowl is its share of the whole formula."
  :loaves_made(_)                        => "Each made load counts for the whole loaves in its dough, less scrapings."
  :margin(_)                             => "A little more than is needed, which is what a rescue can draw on."
  :fresh_feed                            => "If the jar is low, flour and water make up the difference."
  :wanted(_)                             => "Nothing can come out of the bowl, so everything catches up with the worst overpour."
  :available(_, _)                       => "Each overpour queues by itself, and gets what the turns before it have left."
  :spare(:starter)                       => "What’s kept back comes off first, so no rescue can reach it."
  :tucked(_, _) or :tucked_percent(_, _) => "A scoop from a tub is made of the same things as the whole tub."
  :true_hydration(_)                     => "This counts the flour and water inside starter, levains and soakers too."
  else                                   => none
}
