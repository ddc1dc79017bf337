// What the sheet says about a tub that runs short. It depends on the sort of tub, and for the feed
// on whether there's starter to sell.
import ../rules/book { Book, Kind }

pub type TubSort = jar | feed | feed_with_sale | levain | soaker

pub fn sort_of(book: Book, kind: Kind) -> TubSort {
  match kind {
    :jar => :jar
    :starter => if book.starter.to_sell > 0 { :feed_with_sale } else { :feed }
    :prep(id) if book.prep(id)?.is_levain() == false => :soaker
    else => :levain
  }
}

// On a bowl that goes short in its additions.
pub table consolation(sort: TubSort) -> Str {
  :feed or :feed_with_sale => "The starter that’s kept back isn’t touched, so give it longer."
  :soaker                  => "The dough will be a little plainer."
  :jar or :levain          => "Give it longer to rise."
}

// On each bowl that draws on an overdrawn tub that isn't made.
pub table overdraft_advice(sort: TubSort) -> Str {
  :jar               => "That’s more than you said the jar held."
  :feed              => "Set the kept-back starter aside first, and let the last levain that’s weighed go short."
  :feed_with_sale    => "Set the kept-back starter aside first, then what’s to sell, and let the last levain that’s weighed go short."
  :levain or :soaker => "The last dough that’s weighed will go short."
}

// On a made tub that's overdrawn.
pub table overdraft_outcome(sort: TubSort) -> Str {
  :feed           => "It can’t give all that’s in levains and that’s kept back, so the others get none."
  :feed_with_sale => "It can’t give all that’s in levains and that’s kept back or to sell, so the others get none."
  else            => "Doughs hold more than it can give, so the others get none."
}

// On a made tub that has less left than its bowls need.
pub table withholding(sort: TubSort) -> Str? {
  :feed           => "They get none of what’s kept back."
  :feed_with_sale => "They get none of what’s kept back or to sell."
  else            => none
}

// In the list of where the feed goes, on the line for what's left of it.
pub table leftover_title(is_overdrawn: Bool, is_made: Bool) -> Str {
  false | _     => "Spare, for a rescue"
  true  | false => "Overpoured, so the last levain goes short"
  true  | true  => "More than the feed can give"
}
