// Marking a bowl as made, and taking that back.
import ./book { Book, is_well_formed }
import ./bowls { Bake, Bowl, BowlId }
import ./marks { Mark }

pub type Refusal = has_additions(List<BowlId>) | flourless(formula: Text)

// Does nothing if it's refused. `bake` is the sheet as it stands.
pub fn mark(edit book: Book, bake: Bake, id: BowlId) {
  if refusal_to_mark(book, bake, id) is not none { return }
  book.marks.append(bowls_to_mark(book, bake, id).map(bowl => Mark(bowl)))
}

pub fn refusal_to_mark(book: Book, bake: Bake, id: BowlId) -> Refusal? {
  if book.flourless() is some(name) { return :flourless(name) }
  unfinished = bowls_to_mark(book, bake, id).filter(bowl => bowl.has_additions())
  if unfinished.is_empty() { none } else { :has_additions(unfinished.map(bowl => bowl.id)) }
}

// The bowl and the tubs behind it, back to the feed, apart from those that are made already.
fn bowls_to_mark(book: Book, bake: Bake, id: BowlId) -> List<Bowl> {
  chosen = bake.bowl(id) else return []
  if chosen.total == 0 or book.is_marked(id) { return [] }
  held = Mark(chosen)
  var bowls = bake.bowls.filter(bowl => bowl.id == id or held.draws_on(bowl.id))
  if id == bake.feed.id or bowls.any(bowl => Mark(bowl).draws_on(bake.feed.id)) {
    bowls.push(bake.feed)
  }

  bowls.filter(bowl => not book.is_marked(bowl.id))
}

// A tub stays made for as long as a made bowl draws on it.
pub fn unmark(edit book: Book, id: BowlId) {
  claim if is_well_formed(old book) { is_well_formed(book) }

  if made_with(book, id).is_empty() { book.marks.retain(mark => mark.bowl != id) }
}

pub fn made_with(book: Book, tub: BowlId) -> List<BowlId> {
  book.marks.filter(mark => mark.draws_on(tub)).map(mark => mark.bowl)
}
