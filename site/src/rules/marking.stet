// Marking a bowl as made, and taking that back.
import ./bake { work_out }
import ./book { Book, is_well_formed, suits_its_bowl }
import ./bowls { Bake, Bowl, BowlId }
import ./marks { Mark }
import ./promises/edits { has_marked, has_unmarked, holds_all_of }
import ./promises/planning { follows_a_formula, is_tonights_feed }
import ./weighings { Weighing }

pub type Refusal = has_additions(List<BowlId>) | flourless(formula: Text)

// Does nothing if it's refused.
pub fn mark(edit book: Book, weighings: [Weighing], id: BowlId) {
  claim has_marked(old book, book, work_out(old book, weighings))
  claim if is_well_formed(old book) { is_well_formed(book) }

  bake = work_out(book, weighings)
  if refusal_to_mark(book, bake, id) is not none { return }
  bowls = bowls_to_mark(book, bake, id)
  marks = bowls.map(bowl => Mark(bowl))
  prove every at, it in marks { holds_all_of(it, bowls[at]) }
  proof if is_well_formed(book) {
    prove every at, it in marks { suits_its_bowl(it, book) } by {
      planned_bowls_can_be_marked(book, bake, bowls[at], it)
    }

    prove bowls.all_distinct(bowl => bowl.id)
    prove (book.marks + marks).all_distinct(it => it.bowl)
  }

  book.marks.append(marks)
}

proof fn planned_bowls_can_be_marked(book: Book, bake: Bake, bowl: Bowl, it: Mark) {
  require is_well_formed(book) and not book.is_marked(bowl.id) and holds_all_of(it, bowl)
  require follows_a_formula(book, bowl)
    or (bowl == bake.feed and is_tonights_feed(book, bowl, bake.bowls))
  claim suits_its_bowl(it, book)
}

pub fn refusal_to_mark(book: Book, bake: Bake, id: BowlId) -> Refusal? {
  if book.flourless() is some(name) { return :flourless(name) }
  unfinished = bowls_to_mark(book, bake, id).filter(bowl => bowl.has_additions())
  if unfinished.is_empty() { none } else { :has_additions(unfinished.map(bowl => bowl.id)) }
}

// The bowl and the tubs behind it, back to the feed, apart from those that are made already.
fn bowls_to_mark(book: Book, bake: Bake, id: BowlId) -> List<Bowl> {
  claim every bowl in result {
    (bowl == bake.feed or bake.bowls.has(bowl)) and not book.is_marked(bowl.id)
  }

  claim if bake.bowls.all_distinct(bowl => bowl.id)
      and every bowl in bake.bowls { bowl.id != bake.feed.id } {
    result.all_distinct(bowl => bowl.id)
  }

  chosen = bake.bowl(id) else return []
  if chosen.total == 0 or book.is_marked(id) { return [] }
  held = Mark(chosen)
  var bowls = bake.bowls.filter(bowl => bowl.id == id or held.draws_on(bowl.id))
  if id == bake.feed.id or bowls.any(bowl => Mark(bowl).draws_on(bake.feed.id)) {
    bowls.push(bake.feed)
  }

  bowls.filter(bowl => not book.is_marked(bowl.id))
}

// A tub stays made for as long as a made bowl draws on it.
pub fn unmark(edit book: Book, id: BowlId) {
  claim has_unmarked(old book, book, id)
  claim if is_well_formed(old book) { is_well_formed(book) }

  if made_with(book, id).is_empty() { book.marks.retain(mark => mark.bowl != id) }
}

pub fn made_with(book: Book, tub: BowlId) -> List<BowlId> {
  book.marks.filter(mark => mark.draws_on(tub)).map(mark => mark.bowl)
}
